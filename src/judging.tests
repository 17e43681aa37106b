// Scenes in which a try at a verdict meets a race or a fault, and may be saved without how it
// ended.
import json
import tasks
import server/scenarios {
  anonymous, power_loss, Reply, set_disk_fault, start, stored_rows, TestClient,
}
import ./stall {
  answer, in_rounds, is_refused, odd_code, open_stall, restart_after_power_loss, Stall,
  stall_in_rounds, stall_of, ticket_path, with_server, wrong_code,
}

with scenarios

// A round is undecided with 2 right, and different with 4. Zoe's plate is waiting.
fn stall_with_four_answers(right: Int) -> (Stall, Reply) {
  ann = stall_in_rounds(3)
  ann.taste(right, wrong: 4 - right)
  (ann, ann.serve("Zoe"))
}

// The disk takes the try, and fails before it takes how that ended.
fn left_unjudged(make_try: fn() -> Reply) -> Reply {
  set_disk_fault(:error_after(1))
  reply = make_try()
  power_loss()
  set_disk_fault(:ok)
  start([])
  expect reply.status() == 200 and stored_rows("unjudged").size == 1
  reply
}

test "every read shows how a try ended, before and after that's saved" {
  (right, route) = (each(2, 4), each("end-round", "close"))
  with_server(() => {
    (ann, zoe) = stall_with_four_answers(right)
    retrying = ann.under_key("monday").seller
    reply = left_unjudged(() => retrying.post("{ann.path}/{route}", ""))
    expect ann.seller.get(ann.path).body == reply.body

    reads: List<(TestClient, Text)> = [
      (ann.seller, ann.path),
      (ann.seller, "/tastings"),
      (ann.seller, "{ann.path}/answers"),
      (ann.helper, "/helper/plates"),
      (anonymous(), ticket_path(zoe)),
    ]

    before = reads.map(((client, path)) => client.get(path).body)
    repeat = retrying.post("{ann.path}/{route}", "")
    expect repeat.body == reply.body and repeat.header("x-already-done") == "1"
    expect stored_rows("unjudged").is_empty()
    expect reads.map(((client, path)) => client.get(path).body) == before
  })
}

type Write = answering | serving | canceling | ending_round | closing

test "a write goes by how the round ended, even if that wasn't saved" {
  (right, write) = (each(2, 4), each(Write.all))
  with_server(() => {
    (ann, zoe) = stall_with_four_answers(right)
    ended = left_unjudged(() => ann.end_round())
    (reply, status_if_open) = match write {
      :answering => (answer(zoe, wrong_code(zoe)), 204)
      :serving => (ann.under_key("max").serve("Max"), 201)
      :canceling => (ann.cancel(5), 200)
      :ending_round => (ann.end_round(), 409)
      :closing => (ann.close(), 200)
    }

    if right == 4 {
      expect is_refused(reply, "closed") and ann.seller.get(ann.path).body == ended.body
    } else {
      expect reply.status() == status_if_open
      expect ann.seller.get(ann.path).json_at("undecided_rounds") == "[4]"
    }
  })
}

test "whatever fails, an answer that races with a round is in its verdict if it was accepted" {
  with_server(() => {
    (ann, zoe) = stall_with_four_answers(right: 4)
    (_, answered) =
      simulate(() => tasks.all(() => ann.end_round(), () => answer(zoe, odd_code(zoe))))
    restart_after_power_loss()

    _ = ann.end_round()
    saved = ann.seller.get(ann.path)
    expect saved.text_at("result.verdict") == "different"
    expect saved.int_at("result.tasters") == saved.int_at("answers")
    if answered.end is :status(204) { expect saved.int_at("answers") == 5 }
  })
}

test "each try that races with an answer and with closing is saved, or else refused" {
  with_server(() => {
    ann = stall_in_rounds(4)
    ann.taste(right: 1, wrong: 1)
    plate = ann.serve("Zoë")
    tries = simulate(only: [], () => tasks.map([0, 1, 2, 3], at => match at {
      0 | 2 => ann.end_round()
      1 => answer(plate, wrong_code(plate))
      else => ann.close()
    }))

    ended = [tries[0], tries[2]].filter(it => it.status() != 409).map(it => it.int_at("answers"))
    expect tries[3].json_at("undecided_rounds") == json.encode(ended.sorted())
    expect ann.seller.get(ann.path).body == tries[3].body
  })
}

// Otherwise a seller could try for a verdict again and again, at no cost. A look at the tasting, or
// the refusal of a second try, would tell her as much as the first try's reply.
test "whatever fails, a seller learns how a round ended only if that was saved" {
  right = each(2, 4)
  with_server(() => {
    ann = stall_in_rounds(3)
    ann.taste(right, wrong: 4 - right)
    (first, second, look) = simulate(() => {
      tasks.all(() => ann.end_round(), () => ann.end_round(), () => ann.seller.get(ann.path))
    })

    restart_after_power_loss()
    is_told = [first, second, look].any(reply => {
      reply.end is :status(_)
        and ["[4]", "no_new_answers", "verdict", `"closed"`].any(sign => reply.body.contains(sign))
    })

    if is_told {
      saved = ann.seller.get(ann.path)
      if right == 2 {
        expect saved.json_at("undecided_rounds") == "[4]"
      } else {
        expect saved.text_at("result.verdict") == "different"
      }
    }
  })
}

// Otherwise a seller could see the score, and then carry on.
test "whatever fails, a score is shown only if the closing was saved" {
  with_server(() => {
    ann = open_stall()
    ann.taste(right: 2, wrong: 1)
    closed = simulate(() => ann.close())

    restart_after_power_loss()
    is_shown = closed.end is :status(_) and closed.contains("correct")  // A crash sends no reply.
    if is_shown { expect ann.seller.get(ann.path).body == closed.body }
  })
}

test "a round that the disk can't save gets the same refusal, whatever its score" {
  with_server(() => {
    undecided = stall_in_rounds(3)
    decided = stall_of(undecided.seller, in_rounds(3))
    undecided.taste(right: 2, wrong: 2)
    decided.taste(right: 4, wrong: 0)
    set_disk_fault(:full)
    refusal = undecided.end_round()
    expect refusal.status() == 507 and decided.end_round().body == refusal.body
  })
}
