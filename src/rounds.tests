// Scenes of a tasting that's run in rounds.
import json
import tasks
import server/scenarios { kill, power_loss, set_disk_fault, start, wait }
import ./stall {
  answer, chance_at, in_rounds, is_refused, log_in, open_stall, restart, restart_after_power_loss,
  sign_up, Stall, stall_in_rounds, stall_of, verdict_of, with_design, with_server, wrong_code,
}

with scenarios

fn progress(tasting: scenarios.Reply) -> (Int, Text, Int) {
  (
    tasting.int_at("answers"),
    tasting.json_at("undecided_rounds"),
    tasting.int_at("further_tasters"),
  )
}

test "a round that has a verdict closes the tasting for good" {
  (right, expected) = each((14, "different 0.0103407"), (7, "similar_enough 0.0146316"))
  with_server(() => {
    ann = stall_in_rounds(3)
    ann.taste(right, wrong: 24 - right)
    ended = ann.end_round()
    expect ended.status() == 200 and verdict_of(ended) == expected
    expect chance_at(ended, "difference_test.allowed") == "0.0166667"
    expect chance_at(ended, "similarity_test.allowed") == "0.0166667"
    expect ended.json_at("undecided_rounds") == "[]" and ended.int_at("further_tasters") == 0

    expect ann.seller.get("{ann.path}/answers").int_at("items.size") == 24
    for reply in [ann.serve("Yann"), ann.end_round(), ann.close()] {
      expect is_refused(reply, "closed")
    }

    expect ann.seller.get(ann.path).body == ended.body
  })
}

test "an undecided round leaves the tasting open, and looks the same whatever the score" {
  with_server(() => {
    low = stall_in_rounds(3)
    high = stall_of(low.seller, in_rounds(3))
    replies = [(low, 8), (high, 13)].map(((ann, right)) => {
      ann.taste(right, wrong: 24 - right)
      expect ann.seller.get(ann.path).int_at("further_tasters") == 42
      ended = ann.end_round()
      expect ended.json_at("result") == "null" and ended.json_at("undecided_rounds") == "[24]"
      expect ended.int_at("further_tasters") == 49
      expect is_refused(ann.seller.get("{ann.path}/answers"), "still_open")
      expect is_refused(ann.end_round(), "no_new_answers")
      ended.body.replace(ann.id, "")
    })

    expect replies[0] == replies[1]
    closed = high.close()
    expect verdict_of(closed) == "different 0.0284411"
    expect closed.json_at("result.difference_test.allowed") == "0.05"
  })
}

// The first round is undecided with 10 right of 24, and the second has reached 48 answers.
fn second_evening(right: Int) -> Stall {
  ann = stall_in_rounds(3)
  ann.taste(right: 10, wrong: 14)
  waiting = [ann.serve("Zoë"), ann.serve("Yann")]
  expect ann.end_round().json_at("undecided_rounds") == "[24]"
  restart()

  for plate in waiting { expect answer(plate, wrong_code(plate)).status() == 204 }
  ann.taste(right: right - 10, wrong: 32 - right)
  ann
}

test "the key, tickets, blocks and who has been served carry on into the next round" {
  with_server(() => {
    ann = second_evening(right: 20)
    expect is_refused(ann.serve("taster 0"), "already_served")
    newest_first = ann.helper.get("/helper/plates")
    expect newest_first.int_at("items.18.number") == 30
    orders = List.filled_by(6, at => newest_first.text_at("items.{18 + at}.order"))
    expect orders.sorted() == ["aab", "aba", "abb", "baa", "bab", "bba"]
  })
}

test "a second round's verdict counts the first try" {
  (right, expected) = each((23, "different 0.0308476"), (18, "similar_enough 0.0292812"))
  with_server(() => {
    ended = second_evening(right).end_round()
    expect verdict_of(ended) == expected and ended.json_at("undecided_rounds") == "[24]"
    expect chance_at(ended, "difference_test.allowed") == "0.0333333"
  })
}

test "a second round can be undecided too" {
  right = each(19..=22)
  with_server(() => {
    ended = second_evening(right).end_round()
    expect ended.json_at("result") == "null" and ended.json_at("undecided_rounds") == "[24,48]"
    expect ended.int_at("further_tasters") == 39
  })
}

test "only closing ends the last round" {
  right = each(27..=30)
  with_server(() => {
    ann = second_evening(right: 20)
    expect ann.end_round().status() == 200
    ann.taste(right: right - 20, wrong: 38 - right)
    expect is_refused(ann.end_round(), "last_round")

    closed = ann.close()
    match right {
      27 => expect verdict_of(closed) == "similar_enough 0.0447419"
      28 => expect closed.text_at("result.verdict") == "undecided"
      29 => expect verdict_of(closed) == "undecided 0.0585194"
      else => expect verdict_of(closed) == "different 0.0434997"
    }

    expect closed.int_at("further_tasters") == if right is 28 | 29 { 21 } else { 0 }
  })
}

test "rounds that were planned but never ended cost nothing" {
  with_server(() => {
    ann = stall_in_rounds(3)
    ann.taste(right: 29, wrong: 37)
    expect verdict_of(ann.close()) == "different 0.0469199"
  })
}

const loosest: Text = with_design(`{"alpha":0.2,"beta":0.2,"noticing_share":0.9,"rounds":2}`)

test "a round that could give its score away is refused, whatever the score is" {
  with_server(() => {
    seller = sign_up("ann")
    refusals = List.filled_by(4, right => {
      ann = stall_of(seller, loosest)
      ann.taste(right, wrong: 3 - right)
      (before, refusal) = (seller.get(ann.path), ann.end_round())
      expect is_refused(refusal, "would_show_score") and seller.get(ann.path).body == before.body
      refusal.body
    })

    expect refusals.all(body => body == refusals[0])
  })
}

test "a round in which no score is undecided can end" {
  (right, expected) = each((3, "similar_enough"), (4, "different"))
  with_server(() => {
    ann = open_stall(tasting: loosest)
    ann.taste(right, wrong: 5 - right)
    expect ann.end_round().text_at("result.verdict") == expected
  })
}

test "a round needs its seller, a round to follow it, and from 1 to 300 answers" {
  with_server(() => {
    (ann, bo) = (stall_in_rounds(2), open_stall("bo"))
    expect is_refused(bo.end_round(), "last_round")
    expect is_refused(ann.end_round(), "no_new_answers")

    ann.taste(right: 100, wrong: 201)
    expect is_refused(ann.end_round(), "too_many_answers")
    expect bo.seller.post("{ann.path}/end-round", "").status() == 404
    expect ann.helper.post("{ann.path}/end-round", "").status() == 401
  })
}

test "a repeated request doesn't end another round" {
  with_server(() => {
    ann = stall_in_rounds(4)
    retrying = ann.under_key("monday")
    ann.taste(right: 1, wrong: 1)
    first = retrying.end_round()
    ann.taste(right: 1, wrong: 1)
    expect retrying.end_round().body == first.body
    expect ann.seller.get(ann.path).json_at("undecided_rounds") == "[2]"
  })
}

test "nor does one that comes days late" {
  with_server(() => {
    var ann = stall_in_rounds(3)
    ann.taste(right: 10, wrong: 14)
    first = ann.under_key("monday").end_round()
    expect progress(first) == (24, "[24]", 49)
    wait(25h)
    ann.taste(right: 1, wrong: 1)
    expect ann.under_key("monday").end_round().body == first.body
    expect progress(ann.seller.get(ann.path)) == (26, "[24]", 47)

    restart()
    wait(30 * 24h)
    ann.seller = log_in("ann")
    expect ann.under_key("monday").end_round().body == first.body
    expect progress(ann.seller.get(ann.path)) == (26, "[24]", 47)
    expect progress(ann.under_key("tuesday").end_round()) == (26, "[24,26]", 56)
    expect ann.under_key("monday").end_round().body == first.body
  })
}

test "a round's key belongs to one request, in one seller's tasting" {
  with_server(() => {
    ann = stall_in_rounds(3)
    other = stall_of(ann.seller, in_rounds(3))
    for each_stall in [ann, other] { each_stall.taste(right: 1, wrong: 1) }
    monday = ann.under_key("monday")
    first = monday.end_round()
    for reply in [other.under_key("monday").end_round(), monday.close()] {
      expect is_refused(reply, "key_reused")
    }

    wait(25h)
    ann.taste(right: 1, wrong: 1)
    expect is_refused(monday.seller.post("{ann.path}/end-round", "\{}"), "key_reused")
    expect Stall { ..ann, seller: sign_up("bo") }.under_key("monday").end_round().status() == 404
    expect other.under_key("monday").end_round().text_at("id") == other.id
    repeat = monday.end_round()
    expect repeat.body == first.body and repeat.header("x-already-done") == "1"
  })
}

type Day = monday | tuesday | wednesday
type Step = ends_round(Day) | takes_answers(Bool) | serves | closes | waits_a_day | restarts
type Steps = List<Step> where it.size <= 10

// A key is in `replies` once a round has been ended under it.
test "whatever has happened since, a repeat gets its first reply and changes nothing" (
  steps: Steps,
) {
  with_server(() => {
    ann = stall_in_rounds(4)
    ann.taste(right: 2, wrong: 2)
    var replies = Map<Day, Text>()
    for at, step in [Step.ends_round(:monday)] + steps + [:waits_a_day] {
      match step {
        :ends_round(day) => {
          reply = ann.under_key(day.name).end_round()
          if reply.status() != 409 and not replies.has(day) { replies[day] = reply.body }
        }
        :takes_answers(are_right) => if ann.seller.get(ann.path).json_at("result") == "null" {
          ann.taste(right: if are_right { 6 } else { 1 }, wrong: 1)
        }
        :serves => _ = ann.serve("visitor {at}")
        :closes => _ = ann.close()
        :waits_a_day => wait(25h)
        :restarts => restart()
      }

      before = ann.seller.get(ann.path).body
      for day, first in replies { expect ann.under_key(day.name).end_round().body == first }
      expect ann.seller.get(ann.path).body == before
    }
  })
}

test "whatever fails, twin requests and a late repeat end one round between them" {
  with_server(() => {
    ann = stall_in_rounds(4)
    ann.taste(right: 1, wrong: 1)
    twins = simulate(() => tasks.map_index(2, _ => ann.under_key("monday").end_round()))
    restart_after_power_loss()
    wait(25h)

    ann.taste(right: 1, wrong: 1)
    late = ann.under_key("monday").end_round()
    expect ann.seller.get(ann.path).int_at("undecided_rounds.size") == 1
    for twin in twins {
      expect twin.end is not :status(200) or twin.body == late.body
    }
  })
}

test "each try that races with an answer and with closing is saved, or else refused" {
  with_server(() => {
    ann = stall_in_rounds(4)
    ann.taste(right: 1, wrong: 1)
    plate = ann.serve("Zoë")
    tries = simulate(only: [], () => tasks.map([0, 1, 2, 3], at => match at {
      0 | 2 => ann.end_round()
      1 => answer(plate, wrong_code(plate))
      else => ann.close()
    }))

    ended = [tries[0], tries[2]].filter(it => it.status() != 409).map(it => it.int_at("answers"))
    expect tries[3].json_at("undecided_rounds") == json.encode(ended.sorted())
    expect ann.seller.get(ann.path).body == tries[3].body
  })
}

// Otherwise a seller could try for a verdict again and again, at no cost. A look at the tasting, or
// the refusal of a second try, would tell her as much as the first try's reply.
test "whatever fails, a seller learns how a round ended only if that was saved" {
  right = each(2, 4)
  with_server(() => {
    ann = stall_in_rounds(3)
    ann.taste(right, wrong: 4 - right)
    (first, second, look) = simulate(() => {
      tasks.all(() => ann.end_round(), () => ann.end_round(), () => ann.seller.get(ann.path))
    })

    restart_after_power_loss()
    is_told = [first, second, look].any(reply => {
      reply.end is :status(_)
        and ["[4]", "no_new_answers", "verdict", `"closed"`].any(sign => reply.body.contains(sign))
    })

    if is_told {
      saved = ann.seller.get(ann.path)
      if right == 2 {
        expect saved.json_at("undecided_rounds") == "[4]"
      } else {
        expect saved.text_at("result.verdict") == "different"
      }
    }
  })
}

test "a round that the disk can't save gets the same refusal, whatever its score" {
  with_server(() => {
    undecided = stall_in_rounds(3)
    decided = stall_of(undecided.seller, in_rounds(3))
    undecided.taste(right: 2, wrong: 2)
    decided.taste(right: 4, wrong: 0)
    set_disk_fault(:full)
    refusal = undecided.end_round()
    expect refusal.status() == 507 and decided.end_round().body == refusal.body
  })
}
