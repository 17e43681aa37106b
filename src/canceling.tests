// Scenes in which plates are canceled: one at a time by the helper, or all that are waiting when
// the seller revokes her key.
import tasks
import server/scenarios { anonymous, stored_rows }
import ./stall {
  answer, expect_whole_blocks, hire_helper, is_refused, odd_code, open_stall, restart,
  restart_after_power_loss, Stall, stall_in_rounds, stall_of, ticket_path, verdict_of, with_server,
}

with scenarios

// The table `canceled_by_helper` has this name on disk.
fn saved_cancellations() -> Int { stored_rows("spoiled").size }

test "a helper cancels one plate, and serves its taster again with the same key" {
  with_server(() => {
    ann = open_stall()
    (zoe, dropped, ida) = (ann.serve("Zoe"), ann.serve("Max"), ann.serve("Ida"))
    canceled = ann.cancel(2)
    expect canceled.status() == 200 and canceled.json_at("is_canceled") == "true"
    expect canceled.body == dropped.body.replace(`"is_canceled":false`, `"is_canceled":true`)
    expect ann.helper.get("/helper/plates").json_at("items")
      == "[{ida.body},{canceled.body},{zoe.body}]"
    expect anonymous().get(ticket_path(dropped)).json_at("is_canceled") == "true"
    expect is_refused(answer(dropped, odd_code(dropped)), "ticket_canceled")
    for plate in [zoe, ida] { expect answer(plate, odd_code(plate)).status() == 204 }
    tasting = ann.seller.get(ann.path)
    expect tasting.int_at("plates") == 3 and tasting.int_at("answers") == 2

    fresh = ann.serve("Max")
    expect fresh.int_at("number") == 4 and fresh.text_at("ticket") != dropped.text_at("ticket")
    again = ann.cancel(2)
    expect again.status() == 200 and again.body == canceled.body
    expect anonymous().get(ticket_path(fresh)).json_at("is_canceled") == "false"
    expect is_refused(ann.serve("Max"), "already_served")
    for name in ["Xia", "Wim"] { expect ann.serve(name).status() == 201 }
    expect_whole_blocks(ann, 6)
  })
}

test "a canceled plate isn't in the verdict, and none is canceled after closing" {
  with_server(() => {
    ann = open_stall()
    plates = List.filled_by(4, at => ann.serve("taster {at}"))
    expect ann.cancel(2).status() == 200
    for at in [0, 2, 3] {
      expect answer(plates[at], odd_code(plates[at])).status() == 204
    }

    closed = ann.close()
    expect verdict_of(closed) == "different 0.0370370"
    expect closed.int_at("result.correct") == 3 and closed.int_at("result.tasters") == 3
    answers = ann.seller.get("{ann.path}/answers")
    expect List.filled_by(answers.int_at("items.size"), at => answers.int_at("items.{at}.plate"))
      == [1, 3, 4]
    for number in 1..=4 { expect is_refused(ann.cancel(number), "closed") }
    expect ann.cancel(5).status() == 404
  })
}

test "a plate from an earlier round stays canceled through a restart, and is no new answer" {
  with_server(() => {
    ann = stall_in_rounds(3)
    ann.taste(right: 10, wrong: 14)
    (zoe, yan) = (ann.serve("Zoe"), ann.serve("Yan"))
    expect ann.end_round().status() == 200 and ann.cancel(25).status() == 200
    restart()

    expect anonymous().get(ticket_path(zoe)).json_at("is_canceled") == "true"
    tasting = ann.seller.get(ann.path)
    expect tasting.json_at("undecided_rounds") == "[24]" and tasting.int_at("further_tasters") == 49
    expect is_refused(ann.end_round(), "no_new_answers")
    expect answer(yan, odd_code(yan)).status() == 204
    expect ann.serve("Zoe").int_at("number") == 27
  })
}

test "a helper can only cancel a plate of her own tasting" {
  with_server(() => {
    ann = open_stall()
    other = stall_of(ann.seller)
    for at in 0..3 { expect ann.serve("taster {at}").status() == 201 }
    plates = List.filled_by(4, at => other.serve("taster {at}"))
    for number in ["0", "4", "-1", "1.5", "one", "99999999999999999999"] {
      refusal = ann.helper.post("/helper/plates/{number}/cancel", "")
      expect is_refused(refusal, "not_found", status: 404)
      expect not refusal.text_at("message").is_empty()
    }

    for client in [ann.seller, anonymous()] {
      for number in ["1", "4", "one"] {
        expect client.post("/helper/plates/{number}/cancel", "").status() == 401
      }
    }

    expect saved_cancellations() == 0
    expect answer(plates[3], odd_code(plates[3])).status() == 204
  })
}

test "canceling a revoked key's plate takes the new key, and changes nothing" {
  with_server(() => {
    var ann = open_stall()
    expect ann.serve("Zoe").status() == 201
    dismissed = ann
    ann.replace_key()
    expect dismissed.cancel(1).status() == 401
    canceled = ann.cancel(1)
    expect canceled.status() == 200 and canceled.json_at("is_canceled") == "true"
    expect saved_cancellations() == 0
  })
}

// Otherwise a helper who overheard the picks could drop the wrong ones.
test "an answered plate can't be canceled, whether it's right or wrong" {
  with_server(() => {
    ann = open_stall()
    ann.taste(right: 1, wrong: 1)
    (right, wrong) = (ann.cancel(1), ann.cancel(2))
    expect is_refused(right, "already_answered") and right.body == wrong.body
    expect is_refused(ann.serve("taster 1"), "already_served")
    closed = ann.close()
    expect closed.int_at("result.correct") == 1 and closed.int_at("result.tasters") == 2
  })
}

test "a taster whose answer races with two cancels and a new plate still has one turn" {
  with_server(() => {
    ann = open_stall()
    plate = ann.serve("Zoe")
    (answered, canceled, served) = simulate(
      only: [],
      () => tasks.all(
        () => answer(plate, odd_code(plate)).status(),
        () => ann.cancel(1).status(),
        () => (ann.cancel(1).status(), ann.serve("Zoe").status()),
      ),
    )

    counted = ann.close().int_at("result.tasters")
    expect (answered, canceled, served, counted) is (204, 409, (409, 409), 1)
      | (409, 200, (200, 201), 0)
  })
}

test "no plate is canceled once a revocation or a closing has been saved" {
  is_closing = each(false, true)
  with_server(() => {
    ann = open_stall()
    expect ann.serve("Zoe").status() == 201
    (reply, canceled_by_then) = simulate(
      only: [],
      () => tasks.all(
        () => ann.cancel(1),
        () => {
          if is_closing { expect ann.close().status() == 200 } else { ann.revoke_key() }
          saved_cancellations()
        },
      ),
    )

    expect reply.status()
      == if canceled_by_then == 1 { 200 } else if is_closing { 409 } else { 401 }
  })
}

// The second request writes nothing if it finds the first one's change, which may not be saved yet.
test "whatever fails, a plate that the helper was told is canceled stays so" {
  with_server(() => {
    ann = open_stall()
    (zoe, yan) = (ann.serve("Zoe"), ann.serve("Yan"))
    replies = simulate(() => tasks.map_index(2, _ => ann.cancel(1)))
    restart_after_power_loss()

    if replies.any(reply => reply.end is :status(200)) {
      expect is_refused(answer(zoe, odd_code(zoe)), "ticket_canceled")
    }

    expect ann.cancel(1).status() == 200 and answer(yan, odd_code(yan)).status() == 204
  })
}

test "a taster whose plate was canceled with its key is served again under her own name" {
  with_server(() => {
    var ann = open_stall()
    (zoe, yan) = (ann.serve("Zoe"), ann.serve("Yan"))
    expect answer(yan, odd_code(yan)).status() == 204

    ann.replace_key()
    expect is_refused(ann.serve("Yan"), "already_served")
    second = ann.serve("zoe")
    expect second.status() == 201 and second.int_at("number") == 3
    expect is_refused(ann.serve("zoe"), "already_served")

    ann.replace_key()
    restart()
    third = ann.serve("Zoe")
    expect third.int_at("number") == 4
    for canceled in [zoe, second] {
      expect is_refused(answer(canceled, odd_code(canceled)), "ticket_canceled")
    }

    expect answer(third, odd_code(third)).status() == 204
    for name in ["Xia", "Wim"] { expect ann.serve(name).status() == 201 }
    expect_whole_blocks(ann, 6)
    closed = ann.close()
    expect closed.int_at("plates") == 6 and closed.int_at("answers") == 2
    expect closed.int_at("result.tasters") == 2
  })
}

test "a ticket and the helper's list show which plates were canceled" {
  with_server(() => {
    ann = open_stall()
    (zoe, yan) = (ann.serve("Zoe"), ann.serve("Yan"))
    for plate in [zoe, yan] {
      expect plate.json_at("is_canceled") == "false"
      expect anonymous().get(ticket_path(plate)).json_at("is_canceled") == "false"
    }

    expect answer(yan, odd_code(yan)).status() == 204
    ann.revoke_key()
    expect anonymous().get(ticket_path(zoe)).json_at("is_canceled") == "true"
    expect anonymous().get(ticket_path(yan)).json_at("is_canceled") == "false"

    newest_first = hire_helper(ann.seller, ann.id).get("/helper/plates")
    expect newest_first.json_at("items.0.is_canceled") == "false"
    expect newest_first.json_at("items.1.is_canceled") == "true"
  })
}

test "after a revocation, only a taster who hadn't answered is sent for a new plate" {
  with_server(() => {
    ann = open_stall()
    (early, late) = (ann.serve("Zoë"), ann.serve("Yann"))
    expect answer(early, odd_code(early)).status() == 204
    ann.revoke_key()
    expect is_refused(answer(early, odd_code(early)), "already_answered")
    expect is_refused(answer(late, odd_code(late)), "ticket_canceled")
  })
}

test "a taster whose answer races with a new key and two new plates still has one turn" {
  with_server(() => {
    ann = open_stall()
    plate = ann.serve("Jo Lee")
    (answered, served) = simulate(
      only: [],
      () => tasks.all(
        () => answer(plate, odd_code(plate)).status(),
        () => {
          ann.revoke_key()
          next = Stall { ..ann, helper: hire_helper(ann.seller, ann.id) }
          tasks.map_index(2, i => next.serve(["Jo Lee", "jo  lee"][i]).status())
        },
      ),
    )

    expect (served + [answered]).sorted() == [if answered == 204 { 204 } else { 201 }, 409, 409]
  })
}
