// Scenes in which a taster uses a ticket.
import tasks
import server/scenarios { anonymous, checkpoint, stored_rows }
import ./stall {
  answer, is_refused, odd_code, open_stall, restart_after_power_loss, ticket_path, with_server,
  wrong_code,
}

with scenarios

test "a ticket shows the three codes, and nothing about the cheeses" {
  with_server(() => {
    plate = open_stall().serve("Zoë")
    codes = List.filled_by(3, at => plate.json_at("samples.{at}.code")).join(",")
    expect anonymous().get(ticket_path(plate)).body
      == "\{\"codes\":[{codes}],\"is_answered\":false,\"is_canceled\":false,\"is_closed\":false}"
    expect anonymous().get("/tickets/{"0".repeat(32)}").status() == 404
  })
}

// Nothing limits guesses. A ticket from a counter or the clock would have digits that hardly vary.
test "a ticket is too long and too random to guess" {
  with_server(() => {
    ann = open_stall()
    tickets = List.filled_by(40, at => ann.serve("taster {at}").text_at("ticket"))
    expect tickets.all(ticket => ticket.size == 32)
    for at in 0..32 { expect Set.of(tickets.map(ticket => ticket[at])).size >= 8 }
  })
}

test "a second answer is refused in the same words, whatever it picks" {
  with_server(() => {
    ann = open_stall()
    plate = ann.serve("Zoë")
    expect answer(plate, wrong_code(plate)).status() == 204
    expect anonymous().get(ticket_path(plate)).json_at("is_answered") == "true"
    expect ann.helper.get("/helper/plates").json_at("items.0.is_answered") == "true"

    first = stored_rows("answers")
    (same, other) = (answer(plate, wrong_code(plate)), answer(plate, odd_code(plate)))
    expect is_refused(same, "already_answered") and same.body == other.body
    expect first.size == 1 and stored_rows("answers") == first
  })
}

test "a mistyped code or too long a description doesn't use up the answer" {
  with_server(() => {
    plate = open_stall().serve("Zoë")
    expect is_refused(answer(plate, 42), "unknown_code", status: 400)
    expect answer(plate, odd_code(plate), "é".repeat(501)).status() == 400
    expect answer(plate, odd_code(plate), "é".repeat(500)).status() == 204
  })
}

test "an answer's refusals come in order: closed, canceled, unknown code, already answered" {
  with_server(() => {
    ann = open_stall()
    (answered, canceled, waiting) = (ann.serve("Zoe"), ann.serve("Max"), ann.serve("Ida"))
    expect answer(answered, odd_code(answered)).status() == 204 and ann.cancel(2).status() == 200
    expect is_refused(answer(answered, 42), "unknown_code", status: 400)
    expect is_refused(answer(canceled, 42), "ticket_canceled")

    expect ann.close().status() == 200
    for plate in [answered, canceled, waiting] {
      for code in [42, odd_code(plate)] { expect is_refused(answer(plate, code), "closed") }
    }

    expect is_refused(ann.serve("Zoe"), "closed")
  })
}

test "a stranger at the same address can't lock the tasters out" {
  set_time_limit(120s)
  with_server(() => {
    plate = open_stall().serve("Zoë")
    for _ in 0..10_000 {
      _ = anonymous().post("/tickets/made-up/answer", `{"code":123}`)
    }

    expect answer(plate, odd_code(plate)).status() == 204
  })
}

test "of two answers at the same time, one is accepted" {
  with_server(() => {
    plate = open_stall().serve("Zoë")
    codes = [odd_code(plate), wrong_code(plate)]
    statuses = simulate(only: [], () => tasks.map_index(2, i => answer(plate, codes[i]).status()))
    expect statuses.sorted() == [204, 409]
  })
}

test "whatever fails, an accepted answer is kept, and a retry doesn't count twice" {
  with_server(() => {
    plate = open_stall().serve("Zoë")
    first = simulate(() => answer(plate, odd_code(plate)))
    retry = answer(plate, odd_code(plate))
    if first.end is :status(204) { expect retry.status() == 409 }

    restart_after_power_loss()
    expect stored_rows("answers").size == 1
  })
}

test "the log has no taster's name, ticket or description" {
  with_server(() => {
    ann = open_stall()
    since = checkpoint()
    plate = ann.serve("Wilhelmina")
    for _ in 0..2 { _ = answer(plate, odd_code(plate), "like a barnyard") }
    expect since.was_logged("/helper/plates")
    for secret in ["Wilhelmina", plate.text_at("ticket"), "barnyard"] {
      expect not since.was_logged(secret)
    }
  })
}
