// Scenes in which the helper serves plates.
import tasks
import server/scenarios
import ./stall {
  answer, expect_whole_blocks, hire_helper, odd_code, open_stall, restart, two_cheeses, with_server,
}

with scenarios

type Step = serve | cancel(u8) | revoke | replace_key | try_every_ticket | restart
type Steps = List<Step> where it.size <= 12

// `waiting` has the plates of the helper who is at work, until they're answered or canceled.
test "a first answer counts if, and only if, its plate hasn't been canceled" (steps: Steps) {
  with_server(() => {
    var ann = open_stall(), has_key = true, counted = 0
    var plates: List<scenarios.Reply> = [ann.serve("Zoë")], waiting = Set.of([1])
    for step in steps + [:try_every_ticket] {
      match step {
        :serve => if has_key {
          plates.push(ann.serve("taster {plates.size}"))
          waiting.add(plates.size)
        }
        :cancel(choice) => {
          number = Int(choice) % plates.size + 1
          _ = ann.cancel(number)
          waiting.retain(other => other != number)
        }
        :revoke | :replace_key => {
          ann.revoke_key()
          waiting.clear()
          has_key = step is :replace_key
          if has_key { ann.helper = hire_helper(ann.seller, ann.id) }
        }
        :try_every_ticket => {
          for plate in plates {
            expect answer(plate, odd_code(plate)).status()
              == if waiting.has(plate.int_at("number")) { 204 } else { 409 }
          }

          counted += waiting.size
          waiting.clear()
        }
        :restart => restart()
      }
    }

    expect ann.close().int_at("result.correct") == counted
  })
}

type Regular = zoe | yan
type Visit = asks(Regular) | answers(Regular) | drops(Regular) | finds_new_helper | finds_restart
type Visits = List<Visit> where it.size <= 12

// A taster's plate stays in `held` until it's canceled, which it never is once she has answered.
test "a taster is served if, and only if, she has no answer and no live ticket" (visits: Visits) {
  with_server(() => {
    var ann = open_stall(), held = Map<Regular, scenarios.Reply>(), answered = Set<Regular>()
    for visit in [Visit.asks(:zoe)] + visits + [:asks(:zoe), :asks(:yan)] {
      match visit {
        :asks(taster) => {
          plate = ann.serve(taster.name)
          expect plate.status() == if held.has(taster) { 409 } else { 201 }
          if not held.has(taster) { held[taster] = plate }
        }
        :answers(taster) => if held.get(taster) is some(plate) and answered.add(taster) {
          expect answer(plate, odd_code(plate)).status() == 204
        }
        :drops(taster) => if held.get(taster) is some(plate) {
          expect ann.cancel(plate.int_at("number")).status()
            == if answered.has(taster) { 409 } else { 200 }
          held.retain((other, _) => other != taster or answered.has(taster))
        }
        :finds_new_helper => {
          ann.replace_key()
          held.retain((taster, _) => answered.has(taster))
        }
        :finds_restart => restart()
      }
    }

    expect ann.close().int_at("result.tasters") == answered.size
  })
}

test "a plate tells the helper which cheese goes under each code" {
  with_server(() => {
    ann = open_stall()
    for number in 1..=6 {
      plate = ann.serve("taster {number}")
      expect plate.status() == 201 and plate.int_at("number") == number
      for at, position in ["left", "middle", "right"] {
        cheese = if plate.text_at("order")[at] == 'a' { "Aged" } else { "Young" }
        expect plate.text_at("samples.{at}.position") == position
        expect plate.text_at("samples.{at}.cheese") == cheese
      }

      expect ann.helper.get("/helper/plates").json_at("items.0") == plate.body
    }
  })
}

test "each block has all six orders, across a restart and beside another tasting" {
  with_server(() => {
    (ann, bo) = (open_stall("ann"), open_stall("bo"))
    for number in 1..=18 {
      expect ann.serve("taster {number}").status() == 201
      expect bo.serve("taster {number}").status() == 201
      if number == 8 { restart() }
    }

    expect_whole_blocks(ann, 18)
    expect_whole_blocks(bo, 18)
  })
}

test "plates that are asked for at the same time still make a whole block" {
  with_server(() => {
    ann = open_stall()
    _ = simulate(only: [], () => tasks.map_index(6, i => ann.serve("taster {i}")))
    expect_whole_blocks(ann, 6)
  })
}

test "the helper is shown the same cheeses whether 31 tasters are all right or all wrong" {
  with_server(() => {
    (ann, bo) = (open_stall("ann"), open_stall("bo"))
    ann.taste(right: 31, wrong: 0)
    bo.taste(right: 0, wrong: 31)
    expect ann.helper.get("/helper/tasting").body == two_cheeses
    expect bo.helper.get("/helper/tasting").body == two_cheeses
  })
}
