// Scenes in which a request is sent again under its idempotency key.
import tasks
import server/scenarios { anonymous, Reply, wait }
import ./stall {
  answer, in_rounds, is_refused, log_in, odd_code, open_stall, restart, restart_after_power_loss,
  sign_up, Stall, stall_in_rounds, stall_of, ticket_path, two_cheeses, with_server, wrong_code,
}

with scenarios

test "a helper's key is shown once, even to a repeat of the request" {
  with_server(() => {
    ann = sign_up("ann")
    key_path = "/tastings/{ann.post("/tastings", two_cheeses).text_at("id")}/helper-key"
    repeater = ann.with_header("idempotency-key", "1")
    key = repeater.post(key_path, "").text_at("key")
    repeat = repeater.post(key_path, "")
    expect repeat.status() == 409 and not repeat.contains(key)
  })
}

test "a repeated request for a plate doesn't hand out its canceled ticket" {
  with_server(() => {
    var ann = open_stall()
    expect ann.under_key("zoe").serve("Zoe").status() == 201
    first = ann.under_key("max").serve("Max")
    expect ann.cancel(1).status() == 200
    expect is_refused(ann.under_key("zoe").serve("Zoe"), "ticket_canceled")
    expect ann.under_key("max").serve("Max").body == first.body
    expect ann.seller.get(ann.path).int_at("plates") == 2

    ann.replace_key()
    expect is_refused(ann.under_key("max").serve("Max"), "ticket_canceled")
    fresh = ann.under_key("zoe again").serve("Zoe")
    expect fresh.int_at("number") == 3 and answer(fresh, odd_code(fresh)).status() == 204
  })
}

test "a key that served a plate or closed a tasting lapses after a day" {
  with_server(() => {
    ann = open_stall()
    (for_zoe, for_max, done) = (ann.under_key("zoe"), ann.under_key("max"), ann.under_key("done"))
    first = for_zoe.serve("Zoe")
    expect for_max.serve("Max").int_at("number") == 2 and ann.cancel(2).status() == 200

    wait(23h)
    repeat = for_zoe.serve("Zoe")
    expect repeat.status() == 201 and repeat.body == first.body
    expect is_refused(for_max.serve("Max"), "ticket_canceled")

    wait(2h)
    expect is_refused(for_zoe.serve("Zoe"), "already_served")
    expect for_max.serve("Max").int_at("number") == 3

    (closed, again) = (done.close(), done.close())
    expect closed.status() == 200 and again.status() == 200 and again.body == closed.body
    wait(25h)
    expect is_refused(done.close(), "closed")
  })
}

test "a repeated request to cancel a plate is refused once the tasting has closed" {
  with_server(() => {
    ann = open_stall()
    retrying = ann.under_key("1")
    expect ann.serve("Zoe").status() == 201
    for _ in 0..2 { expect retrying.cancel(1).status() == 200 }
    expect ann.close().status() == 200 and is_refused(retrying.cancel(1), "closed")
  })
}

test "an idempotency key can't be used to find out what was picked" {
  with_server(() => {
    plate = open_stall().serve("Zoë")
    client = anonymous().with_header("idempotency-key", "1")
    replies = [odd_code(plate), odd_code(plate), wrong_code(plate)].map(
      code => client.post("{ticket_path(plate)}/answer", "\{\"code\":{code}}")
    )
    expect replies[0].status() == 204 and replies[1].body == replies[2].body
  })
}

test "a repeated request doesn't end another round" {
  with_server(() => {
    ann = stall_in_rounds(4)
    retrying = ann.under_key("monday")
    ann.taste(right: 1, wrong: 1)
    first = retrying.end_round()
    ann.taste(right: 1, wrong: 1)
    expect retrying.end_round().body == first.body
    expect ann.seller.get(ann.path).json_at("undecided_rounds") == "[2]"
  })
}

fn progress(tasting: Reply) -> (Int, Text, Int) {
  (
    tasting.int_at("answers"),
    tasting.json_at("undecided_rounds"),
    tasting.int_at("further_tasters"),
  )
}

test "a request that's repeated days later doesn't end another round" {
  with_server(() => {
    var ann = stall_in_rounds(3)
    ann.taste(right: 10, wrong: 14)
    first = ann.under_key("monday").end_round()
    expect progress(first) == (24, "[24]", 49)
    wait(25h)
    ann.taste(right: 1, wrong: 1)
    expect ann.under_key("monday").end_round().body == first.body
    expect progress(ann.seller.get(ann.path)) == (26, "[24]", 47)

    restart()
    wait(30 * 24h)
    ann.seller = log_in("ann")
    expect ann.under_key("monday").end_round().body == first.body
    expect progress(ann.seller.get(ann.path)) == (26, "[24]", 47)
    expect progress(ann.under_key("tuesday").end_round()) == (26, "[24,26]", 56)
    expect ann.under_key("monday").end_round().body == first.body
  })
}

test "an idempotency key isn't used up by a round that's refused" {
  with_server(() => {
    ann = stall_in_rounds(3)
    monday = ann.under_key("monday")
    expect is_refused(monday.end_round(), "no_new_answers")

    ann.taste(right: 10, wrong: 14)
    first = monday.end_round()
    expect first.status() == 200 and progress(first) == (24, "[24]", 49)
    expect is_refused(monday.seller.post("{ann.path}/end-round?x=1", ""), "key_reused")
    repeat = monday.end_round()
    expect repeat.status() == 200 and repeat.body == first.body
  })
}

test "a reused idempotency key is refused before the tasting is looked for" {
  with_server(() => {
    (ann, bo) = (stall_in_rounds(3), open_stall("bo").under_key("monday"))
    expect bo.close().status() == 200
    for path in [ann.path, "/tastings/none"] {
      expect is_refused(bo.seller.post("{path}/end-round", ""), "key_reused")
    }
  })
}

test "a round's idempotency key belongs to one request, in one seller's tasting" {
  with_server(() => {
    ann = stall_in_rounds(3)
    other = stall_of(ann.seller, in_rounds(3))
    for each_stall in [ann, other] { each_stall.taste(right: 1, wrong: 1) }
    monday = ann.under_key("monday")
    first = monday.end_round()
    for reply in [other.under_key("monday").end_round(), monday.close()] {
      expect is_refused(reply, "key_reused")
    }

    wait(25h)
    ann.taste(right: 1, wrong: 1)
    expect is_refused(monday.seller.post("{ann.path}/end-round", "\{}"), "key_reused")
    expect Stall { ..ann, seller: sign_up("bo") }.under_key("monday").end_round().status() == 404
    expect other.under_key("monday").end_round().text_at("id") == other.id
    repeat = monday.end_round()
    expect repeat.body == first.body and repeat.header("x-already-done") == "1"
  })
}

type Day = monday | tuesday | wednesday
type Step = ends_round(Day) | takes_answers(Bool) | serves | closes | waits_a_day | restarts
type Steps = List<Step> where it.size <= 10

// A key is in `replies` once a round has been ended under it.
test "whatever has happened since, a round's repeat gets its first reply and changes nothing" (
  steps: Steps,
) {
  with_server(() => {
    ann = stall_in_rounds(4)
    ann.taste(right: 2, wrong: 2)
    var replies = Map<Day, Text>()
    for at, step in [Step.ends_round(:monday)] + steps + [:waits_a_day] {
      match step {
        :ends_round(day) => {
          reply = ann.under_key(day.name).end_round()
          if reply.status() != 409 and not replies.has(day) { replies[day] = reply.body }
        }
        :takes_answers(are_right) => if ann.seller.get(ann.path).json_at("result") == "null" {
          ann.taste(right: if are_right { 6 } else { 1 }, wrong: 1)
        }
        :serves => _ = ann.serve("visitor {at}")
        :closes => _ = ann.close()
        :waits_a_day => wait(25h)
        :restarts => restart()
      }

      before = ann.seller.get(ann.path).body
      for day, first in replies { expect ann.under_key(day.name).end_round().body == first }
      expect ann.seller.get(ann.path).body == before
    }
  })
}

test "whatever fails, twin requests and a late repeat end one round between them" {
  with_server(() => {
    ann = stall_in_rounds(4)
    ann.taste(right: 1, wrong: 1)
    twins = simulate(() => tasks.map_index(2, _ => ann.under_key("monday").end_round()))
    restart_after_power_loss()
    wait(25h)

    ann.taste(right: 1, wrong: 1)
    late = ann.under_key("monday").end_round()
    expect ann.seller.get(ann.path).int_at("undecided_rounds.size") == 1
    for twin in twins {
      expect twin.end is not :status(200) or twin.body == late.body
    }
  })
}
