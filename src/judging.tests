// Scenes in which a try has been saved, and how it ended hasn't yet.
import tasks
import server/scenarios { Reply, anonymous, power_loss, set_disk_fault, start, stored_rows }
import ./stall {
  answer, is_refused, restart_after_power_loss, Stall, stall_in_rounds, ticket_path, with_server,
  wrong_code,
}

with scenarios

// A round is undecided with 2 right, and different with 4. Zoe's plate is waiting.
fn stall_with_four_answers(right: Int) -> (Stall, Reply) {
  ann = stall_in_rounds(3)
  ann.taste(right, wrong: 4 - right)
  (ann, ann.serve("Zoe"))
}

fn left_unjudged(make_try: fn() -> Reply) -> Reply {
  set_disk_fault(:error_after(1))
  reply = make_try()
  power_loss()
  set_disk_fault(:ok)
  start([])
  expect reply.status() == 200 and stored_rows("unjudged").size == 1
  reply
}

test "every read shows how a try ended, before and after that's saved" {
  (right, route) = (each(2, 4), each("end-round", "close"))
  with_server(() => {
    (ann, zoe) = stall_with_four_answers(right)
    retrying = ann.under_key("monday").seller
    reply = left_unjudged(() => retrying.post("{ann.path}/{route}", ""))
    expect ann.seller.get(ann.path).body == reply.body

    reads: List<(scenarios.TestClient, Text)> = [
      (ann.seller, ann.path),
      (ann.seller, "/tastings"),
      (ann.seller, "{ann.path}/answers"),
      (ann.helper, "/helper/plates"),
      (anonymous(), ticket_path(zoe)),
    ]

    before = reads.map(((client, path)) => client.get(path).body)
    repeat = retrying.post("{ann.path}/{route}", "")
    expect repeat.body == reply.body and repeat.header("x-already-done") == "1"
    expect stored_rows("unjudged").is_empty()
    expect reads.map(((client, path)) => client.get(path).body) == before
  })
}

type Write = answering | serving | canceling | ending_round | closing

test "a write goes by how the round ended, even if that wasn't saved" {
  (right, write) = (each(2, 4), each(Write.all))
  with_server(() => {
    (ann, zoe) = stall_with_four_answers(right)
    ended = left_unjudged(() => ann.end_round())
    (reply, status_if_open) = match write {
      :answering => (answer(zoe, wrong_code(zoe)), 204)
      :serving => (ann.under_key("max").serve("Max"), 201)
      :canceling => (ann.cancel(5), 200)
      :ending_round => (ann.end_round(), 409)
      :closing => (ann.close(), 200)
    }

    if right == 4 {
      expect is_refused(reply, "closed") and ann.seller.get(ann.path).body == ended.body
    } else {
      expect reply.status() == status_if_open
      expect ann.seller.get(ann.path).json_at("undecided_rounds") == "[4]"
    }
  })
}

test "whatever fails, an answer that races with a round is in its verdict if it was accepted" {
  with_server(() => {
    (ann, zoe) = stall_with_four_answers(right: 4)
    (_, answered) =
      simulate(() => tasks.all(() => ann.end_round(), () => answer(zoe, stall.odd_code(zoe))))
    restart_after_power_loss()

    _ = ann.end_round()
    saved = ann.seller.get(ann.path)
    expect saved.text_at("result.verdict") == "different"
    expect saved.int_at("result.tasters") == saved.int_at("answers")
    if answered.end is :status(204) { expect saved.int_at("answers") == 5 }
  })
}
