// A try at a verdict, which is ending a round or closing, from its request to its reply:
// 1. `add_try` saves the try. It reads no pick, and from then on the try counts.
// 2. `save_ending` judges the answers, and saves how the try ended.
// 3. `view_after` shows the seller that ending.
//
// The first two are separate changes because the store may refuse a change for its size, and an
// ending's size depends on the score. In one change, a refusal would give a try away for free.
//
// On a full server, step 2 may come much later. Until then, a read works the ending out with
// `State.as_judged`, and a write has to save it first, which `write` sees to.
import error
import json
import server/http { Request, Response, SignedIn }
import server/rules
import server/saved_state
import server/verbs { Verbs }
import ./access
import ./round_keys { RoundKey }
import ./state { database, State, Tasting, Try }
import ./tasting_view { TastingView }
import ./verdict { Ending }

pub fn add_routes(edit router: http.Router<Text>) {
  // A slow machine mustn't give up on judging a large tasting.
  router.with(http.Options { cpu: 10s }, group => {
    group.write("POST /tastings/:id/close", close)
    group.write("POST /tastings/:id/end-round", end_round)
  })
}

fn close(caller: SignedIn<Text>, request: Request, id: Str) -> Response {
  receipt = save_closing_try(caller, request, id)
  finish_from_receipt(caller, request, id, receipt)
}

fn end_round(caller: SignedIn<Text>, request: Request, id: Str, body: http.Body) -> Response {
  key = RoundKey.sent_with(request, body)
  if key is some(sent) {
    // A twin that's still being saved isn't found here, but the store's own key catches that.
    earlier = access.read_as(request, caller, state => sent.earlier_try(state, caller.id, id))
    if earlier is some(tried) { return finish(caller, request, id, tried).as_repeat() }
  }

  receipt = save_round_try(caller, request, id, key)
  finish_from_receipt(caller, request, id, receipt)
}

// Step 1: save the try.

fn save_closing_try(caller: SignedIn<Text>, request: Request, id: Str) -> Response {
  write_try(caller, request, id, (state, tx) => {
    tx.allow_when_full()  // It's her only way to the answers.
    add_try(edit state, tx.user_id, id, :closing)
  })
}

fn save_round_try(caller: SignedIn<Text>, request: Request, id: Str, key: RoundKey?) -> Response {
  write_try(caller, request, id, (state, tx) => {
    tried = add_try(edit state, tx.user_id, id, :round)
    if key is some(sent) { sent.remember(edit state, id, tried) }
    tried
  })
}

// A write has to return a response, which the store saves with it under any idempotency key, and
// hands back for a repeat. That mustn't depend on the score either, so it's only a receipt that
// holds the try, and no client is sent it. Receipts are on disk, so their status has to stay.
const receipt_status = 202

inline fn write_try(
  caller: SignedIn<Text>,
  request: Request,
  id: Str,
  make_try: saved_state.Edit<State, Try>,
) -> Response {
  write(
    request,
    rules.caller(caller),
    (state, seller) => {
      _ = access.own_tasting(state, seller, id)  // A stranger gets 404, and starts no judging.
      id
    },
    (state, tx) => http.json_of(receipt_status, make_try(edit state, edit tx)),
  )
}

// The five refusals of `check_round`, stated afresh for the claim of `add_try`.
pub spec fn may_end_round(state: State, seller: Str, id: Str) -> Bool {
  tasting = state.tastings.row(id) else return false
  (ended, answers) = (tasting.undecided_rounds, state.saved_answer_count(id))
  tasting.seller == seller
    and not state.is_closed(id)
    and ended.size + 1 < tasting.design.rounds
    and (ended.last() else 0) < answers <= 300
    and range_list(0, answers + 1)
        .count(correct => verdict.is_undecided(tasting.design, ended, :round, answers, correct))
      != 1
}

// Neither what this saves nor whether it refuses depends on the picks.
pub fn add_try(edit state: State, seller: Str, id: Str, ending: Ending) -> Try {
  claim succeeds == match ending {
    :round => may_end_round(old state, seller, id)
    :closing => (old state).is_seller_of(seller, id) and not (old state).is_closed(id)
  }

  claim if fails { identical(state, old state) }

  tasting = access.own_tasting(state, seller, id)
  match ending {
    :round => check_round(tasting, state.is_closed(id), state.answer_count(id))
    :closing => access.check_open(state, id)
  }

  tried = Try {
    ending,
    round: tasting.undecided_rounds.size + 1,
    plates: state.plates.count_under(id),
  }

  state.record_try(id, tried)
  tried
}

const max_answers_to_end_round = 300

fn check_round(tasting: Tasting, is_closed: Bool, answers: Size) {
  Tasting { design, undecided_rounds, .. } = tasting
  if is_closed {
    fail error.conflict(
      "This tasting has closed. Look at its result, or start another.",
      code: "closed",
    )
  }

  if undecided_rounds.size + 1 >= design.rounds {
    fail error.conflict("This is the last round. Close the tasting to end it.", code: "last_round")
  }

  if answers <= (undecided_rounds.last() else 0) {
    fail error.conflict(
      "This round has no answers yet. Take some first, or close the tasting.",
      code: "no_new_answers",
    )
  }

  if answers > max_answers_to_end_round {
    fail error.conflict(
      "A round can't end with more than {max_answers_to_end_round} answers. Close the tasting to get a verdict.",
      code: "too_many_answers",
    )
  }

  if verdict.undecided_scores(design, undecided_rounds, answers) == 1 {
    fail error.conflict(
      "Staying open now would give the score away. Take more answers, or close the tasting.",
      code: "would_show_score",
    )
  }
}

// Steps 2 and 3: save how it ended, and show that.

fn finish_from_receipt(
  caller: SignedIn<Text>,
  request: Request,
  id: Str,
  stored: Response,
) -> Response {
  // Releases from before there were receipts stored the whole reply, which a repeat still gets.
  if stored.status != receipt_status { return stored }

  // allow(mass-assignment): the text is what `write_try` returned.
  tried = json.decode<Try>(stored.bytes() else panic("a receipt has no token"))
  reply = finish(caller, request, id, tried)
  if stored.is_repeat { reply.as_repeat() } else { reply }
}

fn finish(caller: SignedIn<Text>, request: Request, id: Str, tried: Try) -> Response {
  // The try counts even if this is refused, so she's told how it ended all the same.
  save_ending(id) catch _ {}
  view = database.read(request, state => view_after(state.as_judged([id]), caller.id, id, tried))
  http.json_of(200, view)
}

// This is for no caller, since any request that finds the try waiting may run it.
pub fn save_ending(id: Str) {
  // A try that isn't on the disk yet could be written along with this change, and refused with it.
  on_disk = database.state().unjudged.get(id) else return
  database.change(rules.no_caller(), (state, tx) => {
    tx.allow_when_full()  // It swaps one small row for another, or for a number.
    if state.unjudged.get(id) == on_disk { state.judge_try(id) }
  })
}

// The tasting as a try left it, once that's judged.
pub fn view_after(state: State, seller: Str, id: Str, tried: Try) -> TastingView {
  claim succeeds == state.is_seller_of(seller, id)

  var tasting = access.own_tasting(state, seller, id)
  if not left_open(tasting, tried) { return TastingView.of(state, id, tasting) }

  // It may have gone on since, so wind it back to the end of that round.
  tasting.undecided_rounds.truncate(tried.round)
  answers = tasting.undecided_rounds[tried.round - 1]
  TastingView(id, tasting, tried.plates, answers, none)
}

// A judged try either added its round to the undecided ones, or closed the tasting for good.
fn left_open(tasting: Tasting, tried: Try) -> Bool { tried.round <= tasting.undecided_rounds.size }

// Later writes: each plate, answer, cancellation and try has to go by how the last try ended.

// Like `database.write`, but if the tasting has a try whose ending isn't saved, it saves that
// first. `tasting_of` is given the user, and finds that tasting's id.
//
// It looks for such a try inside the change. Any earlier look could miss one, and would come before
// the store has checked the caller or answered a repeat.
pub inline fn write(
  request: Request,
  actor: rules.Actor<Text>,
  tasting_of: pure fn(State, Str) -> Text fails error.Error,
  make_change: saved_state.Edit<State, Response>,
) -> Response {
  loop {
    return database.write(request, actor, (state, tx) => {
      if state.unjudged.has(tasting_of(state, tx.user_id)) {
        tx.rollback()  // Without this, the store wouldn't let the request write again.
        fail error.conflict(code: ending_not_saved)
      }

      make_change(edit state, edit tx)
    }) catch refusal {
      if refusal.code != ending_not_saved { fail refusal }
      save_ending(tasting_of(database.state(), rules.name_and_role(actor).0))
      continue
    }
  }
}

// A write can only fail with an `error.Error`, so this is a code. No client is sent it.
const ending_not_saved = "ending_not_saved"
