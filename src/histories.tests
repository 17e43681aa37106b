// Generated histories of a stall. They share their words for what happens, but each draws the kinds
// of event that bear on its rule, and has its own expectations.
import server/scenarios { anonymous, Reply }
import ./stall {
  answer, hire_helper, is_refused, odd_code, open_stall, restart, Stall, ticket_path, with_server,
}

with scenarios

// A number chooses among the plates, or among the tasters, by its remainder.
type Event =
  | serves(u8)
  | answers(u8)
  | tries_every_ticket
  | cancels(u8)
  | revokes_key
  | replaces_key
  | closes
  | restarts

type TicketEvent = Event where it is not :answers(_) | :closes
type TicketHistory = List<TicketEvent> where it.size <= 12

// `waiting` has the plates of the helper who is at work, until they're answered or canceled.
test "a first answer counts if, and only if, its plate hasn't been canceled" (
  history: TicketHistory,
) {
  with_server(() => {
    var ann = open_stall(), has_key = true, counted = 0
    var plates: List<Reply> = [ann.serve("Zoë")], waiting = Set.of([1])
    for event in history + [:tries_every_ticket] {
      match event {
        :serves(_) => if has_key {
          plates.push(ann.serve("taster {plates.size}"))
          waiting.add(plates.size)
        }
        :tries_every_ticket => {
          for plate in plates {
            expect answer(plate, odd_code(plate)).status()
              == if waiting.has(plate.int_at("number")) { 204 } else { 409 }
          }

          counted += waiting.size
          waiting.clear()
        }
        :cancels(choice) => {
          number = Int(choice) % plates.size + 1
          _ = ann.cancel(number)
          waiting.retain(other => other != number)
        }
        :revokes_key | :replaces_key => {
          ann.revoke_key()
          waiting.clear()
          has_key = event is :replaces_key
          if has_key { ann.helper = hire_helper(ann.seller, ann.id) }
        }
        :restarts => restart()
        :answers(_) | :closes => panic("not in this history")
      }
    }

    expect ann.close().int_at("result.correct") == counted
  })
}

type TasterEvent = Event where it is not :tries_every_ticket | :revokes_key | :closes
type TasterHistory = List<TasterEvent> where it.size <= 12

// With only two tasters, events often befall the same one.
fn regular(choice: u8) -> Text {
  if choice % 2 == 0 { "zoe" } else { "yan" }
}

// A taster's plate stays in `held` until it's canceled, which it never is once she has answered.
test "a taster is served if, and only if, she has no answer and no live ticket" (
  history: TasterHistory,
) {
  with_server(() => {
    var ann = open_stall(), held = Map<Text, Reply>(), answered = Set<Text>()
    for event in [Event.serves(0)] + history + [:serves(0), :serves(1)] {
      match event {
        :serves(choice) => {
          taster = regular(choice)
          plate = ann.serve(taster)
          expect plate.status() == if held.has(taster) { 409 } else { 201 }
          if not held.has(taster) { held[taster] = plate }
        }
        :answers(choice) => {
          taster = regular(choice)
          plate = held.get(taster) else continue
          if answered.add(taster) { expect answer(plate, odd_code(plate)).status() == 204 }
        }
        :cancels(choice) => {
          taster = regular(choice)
          plate = held.get(taster) else continue
          expect ann.cancel(plate.int_at("number")).status()
            == if answered.has(taster) { 409 } else { 200 }
          held.retain((other, _) => other != taster or answered.has(taster))
        }
        :replaces_key => {
          ann.replace_key()
          held.retain((taster, _) => answered.has(taster))
        }
        :restarts => restart()
        :tries_every_ticket | :revokes_key | :closes => panic("not in this history")
      }
    }

    expect ann.close().int_at("result.tasters") == answered.size
  })
}

type RepeatEvent = Event where it is not :tries_every_ticket | :revokes_key
type RepeatHistory = List<RepeatEvent> where it.size <= 10

fn request_plate(stall: Stall, at: Int) -> Reply { stall.under_key("{at}").serve("taster {at}") }

test "a repeat is refused if its ticket is canceled, and otherwise gets its first reply" (
  history: RepeatHistory,
) {
  with_server(() => {
    var ann = open_stall()
    var plates = List.filled_by(2, at => request_plate(ann, at))
    for event in history {
      match event {
        :serves(_) => {
          plate = request_plate(ann, plates.size)
          if not is_refused(plate, "closed") { plates.push(plate) }
        }
        :answers(choice) => {
          plate = plates[Int(choice) % plates.size]
          _ = answer(plate, odd_code(plate))
        }
        :cancels(choice) => _ = ann.cancel(Int(choice) % plates.size + 1)
        :replaces_key => ann.replace_key()
        :closes => _ = ann.close()
        :restarts => restart()
        :tries_every_ticket | :revokes_key => panic("not in this history")
      }

      for at, first in plates {
        repeat = request_plate(ann, at)
        if anonymous().get(ticket_path(first)).json_at("is_canceled") == "true" {
          expect is_refused(repeat, "ticket_canceled")
        } else {
          expect repeat.status() == 201 and repeat.body == first.body
        }
      }

      expect ann.seller.get(ann.path).int_at("plates") == plates.size
    }
  })
}
