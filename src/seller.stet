// The seller's routes.
import codec
import error
import json { Json }
import server/http { Created, Reply, Request, Response, SignedIn }
import server/rules
import server/verbs { Verbs }
import ./access
import ./design { Design }
import ./judging
import ./names { name_key, NewName }
import ./state { database, RoundRequest, State, Tasting, Try }
import ./tasting_view { TastingView }
import ./verdict { Ending }

pub fn add_routes(edit router: http.Router<Text>) {
  router.write("POST /tastings", create)
  router.read("GET /tastings/:id", show)

  // A slow machine mustn't give up on judging a large tasting.
  router.with(http.Options { cpu: 10s }, group => {
    group.write("POST /tastings/:id/end-round", end_round)
    group.write("POST /tastings/:id/close", close)
  })
}

pub data NewTasting is Json { cheese_a: NewName, cheese_b: NewName, design: Design = Design {} }

fn create(caller: SignedIn<Text>, request: Request, new: NewTasting) -> Response {
  database.write(request, caller, (state, tx) => {
    id = tx.new_id()
    Created(start_tasting(edit state, tx.user_id, id, new)).respond()
  })
}

pub fn start_tasting(edit state: State, seller: Str, id: Str, new: NewTasting) -> TastingView {
  claim succeeds == (name_key(new.cheese_a) != name_key(new.cheese_b))
  claim if succeeds {
    result.is_as_saved(state, id)
      and (result.cheese_a, result.cheese_b, result.design)
        == (new.cheese_a, new.cheese_b, new.design)
  }

  NewTasting { cheese_a, cheese_b, design } = new
  if name_key(cheese_a) == name_key(cheese_b) {
    fail error.bad_request("Give the two cheeses different names.", code: "same_cheese")
  }

  tasting = Tasting { seller, cheese_a, cheese_b, design }
  state.tastings.insert(id, tasting)
  TastingView.of(state, id, tasting)
}

fn show(caller: SignedIn<Text>, request: Request, id: Str) -> TastingView {
  access.read_as(request, caller, state => look_at_tasting(state.as_judged([id]), caller.id, id))
}

pub fn look_at_tasting(state: State, seller: Str, id: Str) -> TastingView {
  claim succeeds == state.is_seller_of(seller, id)
  claim if succeeds { result.is_as_saved(state, id) }

  TastingView.of(state, id, access.own_tasting(state, seller, id))
}

fn close(caller: SignedIn<Text>, request: Request, id: Str) -> Response {
  try_for_verdict(caller, request, id, :closing, none)
}

// The hashes of an idempotency key, and of the request that it came with.
data Fingerprint { key: Text, request: Text }

fn fingerprint_of(request: Request, body: http.Body) -> Fingerprint? {
  key = try request.header("idempotency-key")
  Fingerprint {
    key: rules.hash_key(key),
    request: rules.hash_key("{request.target()} {codec.hex(body.bytes)}"),
  }
}

fn end_round(caller: SignedIn<Text>, request: Request, id: Str, body: http.Body) -> Response {
  fingerprint = fingerprint_of(request, body)

  // A twin that's still being saved isn't found here, but the store's own key catches that.
  if fingerprint is some(sent)
      and access.read_as(request, caller, state => earlier_try(state, caller.id, id, sent))
        is some(tried) {
    return reply_to_try(caller, request, id, tried).as_repeat()
  }

  try_for_verdict(caller, request, id, :round, fingerprint)
}

fn earlier_try(state: State, seller: Str, id: Str, sent: Fingerprint) -> Try? {
  if not access.is_own_tasting(state, seller, id) { return none }
  earlier = try state.round_requests.get((id, sent.key))
  if earlier.hash != sent.request {
    fail error.conflict("this key was already used for a different request", code: "key_reused")
  }

  earlier.tried
}

fn try_for_verdict(
  caller: SignedIn<Text>,
  request: Request,
  id: Str,
  ending: Ending,
  to_remember: Fingerprint?,
) -> Response {
  // This reply is stored under any idempotency key, so it mustn't depend on the score either.
  receipt = judging.write(
    request,
    rules.caller(caller),
    (state, seller) => {
      _ = access.own_tasting(state, seller, id)
      id
    },
    (state, tx) => {
      if ending is :closing { tx.allow_when_full() }  // It's her only way to the answers.
      tried = add_try(edit state, tx.user_id, id, ending)
      if to_remember is some(sent) {
        state.round_requests.insert((id, sent.key), RoundRequest { hash: sent.request, tried })
      }

      http.json_of(202, tried)
    },
  )

  if receipt.status != 202 { return receipt }  // An earlier release stored the whole reply.

  // allow(mass-assignment): the text is what the write above returned.
  tried = json.decode<Try>(receipt.bytes() else panic("a try has no token"))
  reply = reply_to_try(caller, request, id, tried)
  if receipt.is_repeat { reply.as_repeat() } else { reply }
}

fn reply_to_try(caller: SignedIn<Text>, request: Request, id: Str, tried: Try) -> Response {
  // The try counts even if this is refused, so she's told how it ended all the same.
  judging.save_judgment(id) catch _ {}
  view = database.read(request, state => view_after(state.as_judged([id]), caller.id, id, tried))
  http.json_of(200, view)
}

// None of this depends on the picks.
pub spec fn may_end_round(state: State, seller: Str, id: Str) -> Bool {
  tasting = state.tastings.row(id) else return false
  (ended, answers) = (tasting.undecided_rounds, state.saved_answer_count(id))
  tasting.seller == seller
    and not state.is_closed(id)
    and ended.size + 1 < tasting.design.rounds
    and (ended.last() else 0) < answers <= 300
    and range_list(0, answers + 1)
        .count(correct => verdict.is_undecided(tasting.design, ended, :round, answers, correct))
      != 1
}

pub fn add_try(edit state: State, seller: Str, id: Str, ending: Ending) -> Try {
  claim succeeds == match ending {
    :round => may_end_round(old state, seller, id)
    :closing => (old state).is_seller_of(seller, id) and not (old state).is_closed(id)
  }

  claim if fails { identical(state, old state) }

  tasting = access.own_tasting(state, seller, id)
  match ending {
    :round => check_round(tasting, state.is_closed(id), state.answer_count(id))
    :closing => access.check_open(state, id)
  }

  tried = Try {
    ending,
    round: tasting.undecided_rounds.size + 1,
    plates: state.plates.count_under(id),
  }

  state.record_try(id, tried)
  tried
}

// The tasting as a try left it, once that's judged. If it stayed open, it may have gone on since.
pub fn view_after(state: State, seller: Str, id: Str, tried: Try) -> TastingView {
  claim succeeds == state.is_seller_of(seller, id)

  var tasting = access.own_tasting(state, seller, id)
  answers =
    tasting.undecided_rounds.get(tried.round - 1) else return TastingView.of(state, id, tasting)
  tasting.undecided_rounds.truncate(tried.round)
  TastingView(id, tasting, tried.plates, answers, none)
}

const max_answers_to_end_round = 300

fn check_round(tasting: Tasting, is_closed: Bool, answers: Size) {
  Tasting { design, undecided_rounds, .. } = tasting
  if is_closed {
    fail error.conflict(
      "This tasting has closed. Look at its result, or start another.",
      code: "closed",
    )
  }

  if undecided_rounds.size + 1 >= design.rounds {
    fail error.conflict("This is the last round. Close the tasting to end it.", code: "last_round")
  }

  if answers <= (undecided_rounds.last() else 0) {
    fail error.conflict(
      "This round has no answers yet. Take some first, or close the tasting.",
      code: "no_new_answers",
    )
  }

  if answers > max_answers_to_end_round {
    fail error.conflict(
      "A round can't end with more than {max_answers_to_end_round} answers. Close the tasting to get a verdict.",
      code: "too_many_answers",
    )
  }

  if verdict.undecided_scores(design, undecided_rounds, answers) == 1 {
    fail error.conflict(
      "Staying open now would give the score away. Take more answers, or close the tasting.",
      code: "would_show_score",
    )
  }
}
