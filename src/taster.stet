// The taster's routes. A taster has no account, only the ticket that came with their plate.
//
// The helper knows every ticket and every odd sample. So nothing here may show a pick, or say
// whether it was right, even to the ticket's holder.
import error
import json { Json }
import server/http { Anyone, NoLimit, Request, Response }
import server/rate
import server/rules
import server/verbs { Verbs }
import ./access
import ./answer { Answer, Description }
import ./judging
import ./state { database, PlateKey, State }
import ./triangle { Codes, Position }

pub fn add_routes(edit router: http.Router<Text>) {
  // A whole market may share one address, so one stranger could use up every taster's allowance.
  claim never uses rate.Rates

  router.read("GET /tickets/:ticket", show)
  router.write("POST /tickets/:ticket/answer", take_answer)
}

// The codes are from left to right.
pub data TicketView is Json {
  codes: List<Int>,
  is_answered: Bool,
  is_canceled: Bool,
  is_closed: Bool,
}

fn tasting_id(state: State, ticket: Str) -> Text {
  ((id, _), _) = access.ticketed_plate(state, ticket)
  id
}

fn show(_: Anyone, request: Request, ticket: Str) -> TicketView {
  database.read(request, state => ticket_view(state.as_judged([tasting_id(state, ticket)]), ticket))
}

pub fn ticket_view(state: State, ticket: Str) -> TicketView {
  claim succeeds == any key: PlateKey {
    state.plates.row(key) is some(plate) and plate.ticket == ticket
  }

  claim every key: PlateKey {
    if succeeds and state.plates.row(key) is some(plate) and plate.ticket == ticket {
      Codes { left, middle, right } = plate.layout.codes

      // A new field won't compile until it's listed here.
      TicketView { codes, is_answered, is_canceled, is_closed } = result
      codes == [left, middle, right]
        and is_answered == (state.saved_answer(key) is not none)
        and is_canceled == state.is_canceled(key)
        and is_closed == state.is_closed(key.0)
    }
  }

  (key, plate) = access.ticketed_plate(state, ticket)
  TicketView {
    codes: Position.all.map(position => Int(plate.layout.codes.at(position))),
    is_answered: state.is_answered(key),
    is_canceled: state.is_canceled(key),
    is_closed: state.is_closed(key.0),
  }
}

pub data NewAnswer is Json { code: Int, description: Description = "" }

// The ticket is the limit, since it saves just one answer.
fn take_answer(_: Anyone<NoLimit>, request: Request, ticket: Str, new: NewAnswer) -> Response {
  // Whether a request matches the one that's stored under its key would give the pick away.
  nobody = rules.no_caller().ignore_idempotency_key()
  judging.write(
    request,
    nobody,
    (state, _) => tasting_id(state, ticket),
    (state, _) => {
      save_answer(edit state, ticket, new)
      http.empty(204)
    },
  )
}

pub fn save_answer(edit state: State, ticket: Str, new: NewAnswer) {
  // In an open tasting, it takes the first answer for a ticket in force, with a code on its plate,
  // unless the helper has canceled that.
  claim succeeds == any key: PlateKey {
    (old state).plates.row(key) is some(plate)
      and plate.ticket == ticket
      and not (old state).is_closed(key.0)
      and (old state).tastings.row(key.0) is some(tasting)
      and tasting.is_ticket_in_force(key.1)
      and (old state).canceled_by_helper.row(key) is none
      and (old state).saved_answer(key) is none
      and plate.layout.codes.has(new.code)
  }

  // That plate's pick is then the position of the code, and no other plate's answer changes.
  claim every key: PlateKey {
    if succeeds and state.plates.row(key) is some(plate) and plate.ticket == ticket {
      state.saved_answer(key) is some(answer)
        and plate.layout.codes.at(answer.reveal_pick()) == new.code
        and answer.reveal_description() == new.description
    } else {
      state.saved_answer(key) == (old state).saved_answer(key)
    }
  }

  (key, plate) = access.ticketed_plate(state, ticket)
  access.check_open(state, key.0)
  if state.is_canceled(key) {
    fail error.conflict("This ticket was canceled. Ask for a new plate.", code: "ticket_canceled")
  }

  pick = plate.layout.codes.position_of(new.code)
    else fail error.bad_request("That code isn't on your plate.", code: "unknown_code")
  if not state.record_answer(key, Answer(pick, new.description)) {
    fail error.conflict("Only your first answer counts.", code: "already_answered")
  }
}
