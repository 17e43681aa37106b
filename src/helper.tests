import tasks
import server/scenarios { anonymous, kill, start }
import ./stall {
  answer, expect_whole_blocks, hire_helper, is_refused, odd_code, open_stall, restart, sign_up,
  Stall, ticket_path, two_cheeses, with_server,
}

with scenarios

test "a helper's key opens the helper's routes, and no others" {
  with_server(() => {
    ann = open_stall()
    expect ann.helper.get("/helper/tasting").body == two_cheeses
    expect ann.helper.get(ann.path).status() == 401
    expect ann.helper.post("/tastings", two_cheeses).status() == 401
    expect ann.seller.get("/helper/tasting").status() == 401
    expect anonymous().get("/helper/tasting").status() == 401
  })
}

test "only the seller issues a key, and it works until she revokes it" {
  with_server(() => {
    ann = open_stall()
    (bo, key_path) = (sign_up("bo"), "{ann.path}/helper-key")
    expect bo.post(key_path, "").status() == 404 and bo.delete(key_path).status() == 404
    expect is_refused(ann.seller.post(key_path, ""), "key_exists")
    expect ann.helper.get("/helper/tasting").status() == 200

    expect ann.seller.delete(key_path).status() == 204
    replacement = hire_helper(ann.seller, ann.id)
    expect ann.helper.get("/helper/tasting").status() == 401
    expect replacement.get("/helper/tasting").status() == 200
  })
}

test "a key is shown once, even to a repeat of the request" {
  with_server(() => {
    ann = sign_up("ann")
    key_path = "/tastings/{ann.post("/tastings", two_cheeses).text_at("id")}/helper-key"
    repeater = ann.with_header("idempotency-key", "1")
    key = repeater.post(key_path, "").text_at("key")
    repeat = repeater.post(key_path, "")
    expect repeat.status() == 409 and not repeat.contains(key)
  })
}

test "a dismissed helper can't make up a verdict with the tickets that they kept" {
  with_server(() => {
    ann = open_stall()
    kept = List.filled_by(6, at => ann.serve("nobody {at}"))
    ann.revoke_key()
    for plate in kept { _ = answer(plate, odd_code(plate)) }
    expect ann.close().text_at("result.verdict") == "undecided"
  })
}

test "a taster whose plate was canceled is served again under her own name" {
  with_server(() => {
    var ann = open_stall()
    (zoe, yan) = (ann.serve("Zoe"), ann.serve("Yan"))
    expect answer(yan, odd_code(yan)).status() == 204

    ann.replace_key()
    expect is_refused(ann.serve("Yan"), "already_served")
    second = ann.serve("zoe")
    expect second.status() == 201 and second.int_at("number") == 3
    expect is_refused(ann.serve("zoe"), "already_served")

    ann.replace_key()
    restart()
    third = ann.serve("Zoe")
    expect third.int_at("number") == 4
    for canceled in [zoe, second] {
      expect is_refused(answer(canceled, odd_code(canceled)), "ticket_canceled")
    }

    expect answer(third, odd_code(third)).status() == 204
    for name in ["Xia", "Wim"] { expect ann.serve(name).status() == 201 }
    expect_whole_blocks(ann, 6)
    closed = ann.close()
    expect closed.int_at("plates") == 6 and closed.int_at("answers") == 2
    expect closed.int_at("result.tasters") == 2
  })
}

test "a ticket and the helper's list show which plates were canceled" {
  with_server(() => {
    ann = open_stall()
    (zoe, yan) = (ann.serve("Zoe"), ann.serve("Yan"))
    for plate in [zoe, yan] {
      expect plate.json_at("is_canceled") == "false"
      expect anonymous().get(ticket_path(plate)).json_at("is_canceled") == "false"
    }

    expect answer(yan, odd_code(yan)).status() == 204
    ann.revoke_key()
    expect anonymous().get(ticket_path(zoe)).json_at("is_canceled") == "true"
    expect anonymous().get(ticket_path(yan)).json_at("is_canceled") == "false"

    newest_first = hire_helper(ann.seller, ann.id).get("/helper/plates")
    expect newest_first.json_at("items.0.is_canceled") == "false"
    expect newest_first.json_at("items.1.is_canceled") == "true"
  })
}

type Step = serve | cancel(u8) | revoke | replace_key | try_every_ticket | restart
type Steps = List<Step> where it.size <= 12

// `waiting` has the plates of the helper who is at work, until they're answered or canceled.
test "a first answer counts if, and only if, its plate hasn't been canceled" (steps: Steps) {
  with_server(() => {
    var ann = open_stall(), has_key = true, counted = 0
    var plates: List<scenarios.Reply> = [ann.serve("Zoë")], waiting = Set.of([1])
    for step in steps + [:try_every_ticket] {
      match step {
        :serve => if has_key {
          plates.push(ann.serve("taster {plates.size}"))
          waiting.add(plates.size)
        }
        :cancel(choice) => {
          number = Int(choice) % plates.size + 1
          _ = ann.cancel(number)
          waiting.retain(other => other != number)
        }
        :revoke | :replace_key => {
          ann.revoke_key()
          waiting.clear()
          has_key = step is :replace_key
          if has_key { ann.helper = hire_helper(ann.seller, ann.id) }
        }
        :try_every_ticket => {
          for plate in plates {
            expect answer(plate, odd_code(plate)).status()
              == if waiting.has(plate.int_at("number")) { 204 } else { 409 }
          }

          counted += waiting.size
          waiting.clear()
        }
        :restart => restart()
      }
    }

    expect ann.close().int_at("result.correct") == counted
  })
}

type Regular = zoe | yan
type Visit = asks(Regular) | answers(Regular) | drops(Regular) | finds_new_helper | finds_restart
type Visits = List<Visit> where it.size <= 12

// A taster's plate stays in `held` until it's canceled, which it never is once she has answered.
test "a taster is served if, and only if, she has no answer and no live ticket" (visits: Visits) {
  with_server(() => {
    var ann = open_stall(), held = Map<Regular, scenarios.Reply>(), answered = Set<Regular>()
    for visit in [Visit.asks(:zoe)] + visits + [:asks(:zoe), :asks(:yan)] {
      match visit {
        :asks(taster) => {
          plate = ann.serve(taster.name)
          expect plate.status() == if held.has(taster) { 409 } else { 201 }
          if not held.has(taster) { held[taster] = plate }
        }
        :answers(taster) => if held.get(taster) is some(plate) and answered.add(taster) {
          expect answer(plate, odd_code(plate)).status() == 204
        }
        :drops(taster) => if held.get(taster) is some(plate) {
          expect ann.cancel(plate.int_at("number")).status()
            == if answered.has(taster) { 409 } else { 200 }
          held.retain((other, _) => other != taster or answered.has(taster))
        }
        :finds_new_helper => {
          ann.replace_key()
          held.retain((taster, _) => answered.has(taster))
        }
        :finds_restart => restart()
      }
    }

    expect ann.close().int_at("result.tasters") == answered.size
  })
}

test "a plate tells the helper which cheese goes under each code" {
  with_server(() => {
    ann = open_stall()
    for number in 1..=6 {
      plate = ann.serve("taster {number}")
      expect plate.status() == 201 and plate.int_at("number") == number
      for at, position in ["left", "middle", "right"] {
        cheese = if plate.text_at("order")[at] == 'a' { "Aged" } else { "Young" }
        expect plate.text_at("samples.{at}.position") == position
        expect plate.text_at("samples.{at}.cheese") == cheese
      }

      expect ann.helper.get("/helper/plates").json_at("items.0") == plate.body
    }
  })
}

test "each block has all six orders, across a restart and beside another tasting" {
  with_server(() => {
    (ann, bo) = (open_stall("ann"), open_stall("bo"))
    for number in 1..=18 {
      expect ann.serve("taster {number}").status() == 201
      expect bo.serve("taster {number}").status() == 201
      if number == 8 { restart() }
    }

    expect_whole_blocks(ann, 18)
    expect_whole_blocks(bo, 18)
  })
}

test "plates that are asked for at the same time still make a whole block" {
  with_server(() => {
    ann = open_stall()
    _ = simulate(only: [], () => tasks.map_index(6, i => ann.serve("taster {i}")))
    expect_whole_blocks(ann, 6)
  })
}

test "a taster whose answer races with a new key and two new plates still has one turn" {
  with_server(() => {
    ann = open_stall()
    plate = ann.serve("Jo Lee")
    (answered, served) = simulate(
      only: [],
      () => tasks.all(
        () => answer(plate, odd_code(plate)).status(),
        () => {
          ann.revoke_key()
          next = Stall { ..ann, helper: hire_helper(ann.seller, ann.id) }
          tasks.map_index(2, i => next.serve(["Jo Lee", "jo  lee"][i]).status())
        },
      ),
    )

    expect (served + [answered]).sorted() == [if answered == 204 { 204 } else { 201 }, 409, 409]
  })
}

test "no plate is served once the key's revocation has been saved" {
  with_server(() => {
    ann = open_stall()
    (plate, served_by_then) = simulate(
      only: [],
      () => tasks.all(
        () => ann.serve("Zoë"),
        () => {
          _ = ann.seller.delete("{ann.path}/helper-key")
          scenarios.stored_rows("plates").size
        },
      ),
    )

    expect plate.status() == if served_by_then == 1 { 201 } else { 401 }
  })
}

test "the helper is shown the same cheeses whether 31 tasters are all right or all wrong" {
  with_server(() => {
    (ann, bo) = (open_stall("ann"), open_stall("bo"))
    ann.taste(right: 31, wrong: 0)
    bo.taste(right: 0, wrong: 31)
    expect ann.helper.get("/helper/tasting").body == two_cheeses
    expect bo.helper.get("/helper/tasting").body == two_cheeses
  })
}
