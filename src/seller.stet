// The seller's routes.
import codec
import error
import json { Json }
import server/auth
import server/http { Created, Reply, Request, Response, SignedIn }
import server/rules
import server/verbs { Verbs }
import ./access
import ./design { Design, Risk, RoundSizes, Rounds }
import ./judging
import ./names { name_key, NewName }
import ./paging { Page, Wanted }
import ./state { database, RoundRequest, State, Tasting, Try }
import ./triangle { Order, Position }
import ./verdict { Ending, Outcome, Test, Verdict }

pub fn add_routes(edit router: http.Router<Text>) {
  router.write("POST /tastings", create)
  router.read("GET /tastings", list)
  router.read("GET /tastings/:id", show)
  router.write("POST /tastings/:id/helper-key", issue_helper_key)
  router.write("DELETE /tastings/:id/helper-key", revoke_helper_key)
  router.read("GET /tastings/:id/answers", list_answers)

  // A slow machine mustn't give up on judging a large tasting.
  router.with(http.Options { cpu: 10s }, group => {
    group.write("POST /tastings/:id/end-round", end_round)
    group.write("POST /tastings/:id/close", close)
  })
}

// `allowed` is the float nearest to the highest chance that would have passed.
pub data TestView { p_value: F64, allowed: F64, passed: Bool }

pub data ResultView {
  verdict: Verdict,
  tasters: Int,
  correct: Int,
  difference_test: TestView,
  similarity_test: TestView,
}

spec fn TestView.is_of(self, test: Test) -> Bool {
  identical(@p_value, test.p_value) and @passed == test.passed
}

spec fn ResultView.is_of(self, outcome: Outcome) -> Bool {
  @verdict == outcome.verdict
    and @tasters == outcome.tasters
    and @correct == outcome.correct
    and @difference_test.is_of(outcome.difference_test)
    and @similarity_test.is_of(outcome.similarity_test)
}

fn test_view(test: Test, risk: Risk, parts: Rounds, rounds: Rounds) -> TestView {
  allowed = F64(parts * risk.units) / F64(1_000 * rounds)
  TestView { p_value: test.p_value, allowed, passed: test.passed }
}

fn result_view(tasting: Tasting, outcome: Outcome) -> ResultView {
  Design { alpha, beta, rounds, .. } = tasting.design
  parts = verdict.parts_allowed(tasting.design, tasting.undecided_rounds, outcome.ending)
  ResultView {
    verdict: outcome.verdict,
    tasters: outcome.tasters,
    correct: outcome.correct,
    difference_test: test_view(outcome.difference_test, alpha, parts, rounds),
    similarity_test: test_view(outcome.similarity_test, beta, parts, rounds),
  }
}

// The result is null until the tasting closes.
pub data TastingView {
  id: Text,
  cheese_a: Text,
  cheese_b: Text,
  design: Design,
  plates: Int,
  answers: Size,
  undecided_rounds: RoundSizes,
  further_tasters: Int,
  result: ResultView?,
}

pub TastingView is Json { writes_null = true }

pub spec fn TastingView.is_as_saved(self, state: State, id: Str) -> Bool {
  state.tastings.row(id) is some(tasting)
    and @plates == state.plates.count_in(:under(id))
    and @answers == state.saved_answer_count(id)
    and @is_of(id, tasting, state.outcome(id))
}

// Unless there's a verdict, `further_tasters` is the fewest more answers after which closing leaves
// no score undecided.
spec fn TastingView.is_of(self, id: Str, tasting: Tasting, saved: Outcome?) -> Bool {
  @id == id
    and @cheese_a == tasting.cheese_a
    and @cheese_b == tasting.cheese_b
    and @design == tasting.design
    and @undecided_rounds == tasting.undecided_rounds
    and match (@result, saved) {
      (some(shown), some(outcome)) => shown.is_of(outcome)
      (shown, outcome) => shown is none and outcome is none
    }
    and if @result?.verdict is some(:different | :similar_enough) {
      @further_tasters == 0
    } else {
      @further_tasters >= 0
        and verdict.always_decides(@design, @undecided_rounds, @answers + @further_tasters)
        and every size in @answers..@answers + @further_tasters {
          not verdict.always_decides(@design, @undecided_rounds, size)
        }
    }
}

fn view_of(state: State, id: Str, tasting: Tasting) -> TastingView {
  TastingView(id, tasting, state.plates.count_under(id), state.answer_count(id), state.outcome(id))
}

fn TastingView.new(
  id: Str,
  tasting: Tasting,
  plates: Size,
  answers: Size,
  outcome: Outcome?,
) -> TastingView {
  claim result.is_of(id, tasting, outcome) and (result.plates, result.answers) == (plates, answers)

  Tasting { cheese_a, cheese_b, design, undecided_rounds, .. } = tasting
  is_decided = outcome is some(known) and known.verdict is not :undecided
  TastingView {
    id,
    cheese_a,
    cheese_b,
    design,
    plates,
    answers,
    undecided_rounds,
    further_tasters: if is_decided {
      0
    } else {
      verdict.further_tasters(design, undecided_rounds, answers)
    },
    result: outcome.map(known => result_view(tasting, known)),
  }
}

pub data NewTasting is Json { cheese_a: NewName, cheese_b: NewName, design: Design = Design {} }

fn create(caller: SignedIn<Text>, request: Request, new: NewTasting) -> Response {
  database.write(request, caller, (state, tx) => {
    id = tx.new_id()
    Created(start_tasting(edit state, tx.user_id, id, new)).respond()
  })
}

pub fn start_tasting(edit state: State, seller: Str, id: Str, new: NewTasting) -> TastingView {
  claim succeeds == (name_key(new.cheese_a) != name_key(new.cheese_b))
  claim if succeeds {
    result.is_as_saved(state, id)
      and (result.cheese_a, result.cheese_b, result.design)
        == (new.cheese_a, new.cheese_b, new.design)
  }

  NewTasting { cheese_a, cheese_b, design } = new
  if name_key(cheese_a) == name_key(cheese_b) {
    fail error.bad_request("Give the two cheeses different names.", code: "same_cheese")
  }

  tasting = Tasting { seller, cheese_a, cheese_b, design }
  state.tastings.insert(id, tasting)
  view_of(state, id, tasting)
}

// A list leaves out `further_tasters`, which takes a search to find.
pub data TastingSummary { id: Text, cheese_a: Text, cheese_b: Text, verdict: Verdict? }
pub TastingSummary is Json { writes_null = true }

fn list(caller: SignedIn<Text>, request: Request, wanted: Wanted) -> Page<TastingSummary> {
  access.read_as(request, caller, state => {
    ids = state.unjudged.all().keys().filter(id => state.tastings.get(id)?.seller == caller.id)
    tastings_page(state.as_judged(ids), caller.id, wanted)
  })
}

pub fn tastings_page(state: State, seller: Str, wanted: Wanted) -> Page<TastingSummary> {
  claim every item in result.items {
    state.tastings.row(item.id) is some(tasting)
      and tasting.seller == seller
      and (item.cheese_a, item.cheese_b) == (tasting.cheese_a, tasting.cheese_b)
      and item.verdict == state.outcome(item.id)?.verdict
  }

  newest_first = state.tastings.all_with_key(it => it.seller, seller).reversed()
  page = newest_first.page(wanted.from, wanted.limit, (id, tasting) => {
    Tasting { cheese_a, cheese_b, .. } = tasting
    some(TastingSummary { id, cheese_a, cheese_b, verdict: state.outcome(id)?.verdict })
  })

  Page { items: page.items, next: page.next }
}

fn show(caller: SignedIn<Text>, request: Request, id: Str) -> TastingView {
  access.read_as(request, caller, state => tasting_view(state.as_judged([id]), caller.id, id))
}

pub fn tasting_view(state: State, seller: Str, id: Str) -> TastingView {
  claim succeeds == state.is_seller_of(seller, id)
  claim if succeeds { result.is_as_saved(state, id) }

  view_of(state, id, access.own_tasting(state, seller, id))
}

// The key is shown just this once. It doesn't replace an earlier one, or a repeated request would
// lock the helper out in the middle of a market.
fn issue_helper_key(caller: SignedIn<Text>, request: Request, id: Str) -> Response {
  key = auth.new_token()
  database.write(request, caller, (state, tx) => {
    tasting = access.own_tasting(state, tx.user_id, id)
    if tasting.helper_key_hash is not none {
      fail error.conflict("Revoke the helper's key first.", code: "key_exists")
    }

    (helper_key_hash, plates_before_key) = (codec.hex(key.hash), state.plates.count_under(id))
    state.tastings.put(id, Tasting { ..tasting, helper_key_hash, plates_before_key })
    http.json(201, "\{}").with_token("key", key)
  })
}

fn revoke_helper_key(caller: SignedIn<Text>, request: Request, id: Str) -> Response {
  database.write(request, caller, (state, tx) => {
    tasting = access.own_tasting(state, tx.user_id, id)
    state.tastings.put(id, Tasting { ..tasting, helper_key_hash: none })
    http.empty(204)
  })
}

fn close(caller: SignedIn<Text>, request: Request, id: Str) -> Response {
  try_for_verdict(caller, request, id, :closing, none)
}

// The hashes of an idempotency key, and of the request that it came with.
data Fingerprint { key: Text, request: Text }

fn fingerprint_of(request: Request, body: http.Body) -> Fingerprint? {
  key = try request.header("idempotency-key")
  Fingerprint {
    key: rules.hash_key(key),
    request: rules.hash_key("{request.target()} {codec.hex(body.bytes)}"),
  }
}

fn end_round(caller: SignedIn<Text>, request: Request, id: Str, body: http.Body) -> Response {
  fingerprint = fingerprint_of(request, body)

  // A twin that's still being saved isn't found here, but the store's own key catches that.
  if fingerprint is some(sent)
      and access.read_as(request, caller, state => earlier_try(state, caller.id, id, sent))
        is some(tried) {
    return reply_to_try(caller, request, id, tried).as_repeat()
  }

  try_for_verdict(caller, request, id, :round, fingerprint)
}

fn earlier_try(state: State, seller: Str, id: Str, sent: Fingerprint) -> Try? {
  if state.tastings.get(id)?.seller != seller { return none }
  earlier = try state.round_requests.get((id, sent.key))
  if earlier.hash != sent.request {
    fail error.conflict("this key was already used for a different request", code: "key_reused")
  }

  earlier.tried
}

fn try_for_verdict(
  caller: SignedIn<Text>,
  request: Request,
  id: Str,
  ending: Ending,
  to_remember: Fingerprint?,
) -> Response {
  // This reply is stored under any idempotency key, so it mustn't depend on the score either.
  receipt = judging.write(
    request,
    rules.caller(caller),
    (state, seller) => {
      _ = access.own_tasting(state, seller, id)
      id
    },
    (state, tx) => {
      if ending is :closing { tx.allow_when_full() }  // It's her only way to the answers.
      tried = add_try(edit state, tx.user_id, id, ending)
      if to_remember is some(sent) {
        state.round_requests.insert((id, sent.key), RoundRequest { hash: sent.request, tried })
      }

      http.json_of(202, tried)
    },
  )

  if receipt.status != 202 { return receipt }  // An earlier release stored the whole reply.

  // allow(mass-assignment): the text is what the write above returned.
  tried = json.decode<Try>(receipt.bytes() else panic("a try has no token"))
  reply = reply_to_try(caller, request, id, tried)
  if receipt.is_repeat { reply.as_repeat() } else { reply }
}

fn reply_to_try(caller: SignedIn<Text>, request: Request, id: Str, tried: Try) -> Response {
  // The try counts even if this is refused, so she's told how it ended all the same.
  judging.save_judgment(id) catch _ {}
  view = database.read(request, state => view_after(state.as_judged([id]), caller.id, id, tried))
  http.json_of(200, view)
}

// None of this depends on the picks.
pub spec fn may_end_round(state: State, seller: Str, id: Str) -> Bool {
  tasting = state.tastings.row(id) else return false
  (ended, answers) = (tasting.undecided_rounds, state.saved_answer_count(id))
  tasting.seller == seller
    and not state.is_closed(id)
    and ended.size + 1 < tasting.design.rounds
    and (ended.last() else 0) < answers <= 300
    and range_list(0, answers + 1)
        .count(correct => verdict.is_undecided(tasting.design, ended, :round, answers, correct))
      != 1
}

pub fn add_try(edit state: State, seller: Str, id: Str, ending: Ending) -> Try {
  claim succeeds == match ending {
    :round => may_end_round(old state, seller, id)
    :closing => (old state).is_seller_of(seller, id) and not (old state).is_closed(id)
  }

  claim if fails { identical(state, old state) }

  tasting = access.own_tasting(state, seller, id)
  match ending {
    :round => check_round(tasting, state.is_closed(id), state.answer_count(id))
    :closing => access.check_open(state, id)
  }

  tried = Try {
    ending,
    round: tasting.undecided_rounds.size + 1,
    plates: state.plates.count_under(id),
  }

  state.record_try(id, tried)
  tried
}

// The tasting as a try left it, once that's judged. If it stayed open, it may have gone on since.
pub fn view_after(state: State, seller: Str, id: Str, tried: Try) -> TastingView {
  claim succeeds == state.is_seller_of(seller, id)

  var tasting = access.own_tasting(state, seller, id)
  answers = tasting.undecided_rounds.get(tried.round - 1) else return view_of(state, id, tasting)
  tasting.undecided_rounds.truncate(tried.round)
  TastingView(id, tasting, tried.plates, answers, none)
}

const max_answers_to_end_round = 300

fn check_round(tasting: Tasting, is_closed: Bool, answers: Size) {
  Tasting { design, undecided_rounds, .. } = tasting
  if is_closed {
    fail error.conflict(
      "This tasting has closed. Look at its result, or start another.",
      code: "closed",
    )
  }

  if undecided_rounds.size + 1 >= design.rounds {
    fail error.conflict("This is the last round. Close the tasting to end it.", code: "last_round")
  }

  if answers <= (undecided_rounds.last() else 0) {
    fail error.conflict(
      "This round has no answers yet. Take some first, or close the tasting.",
      code: "no_new_answers",
    )
  }

  if answers > max_answers_to_end_round {
    fail error.conflict(
      "A round can't end with more than {max_answers_to_end_round} answers. Close the tasting to get a verdict.",
      code: "too_many_answers",
    )
  }

  if verdict.undecided_scores(design, undecided_rounds, answers) == 1 {
    fail error.conflict(
      "Staying open now would give the score away. Take more answers, or close the tasting.",
      code: "would_show_score",
    )
  }
}

pub data AnswerView is Json {
  plate: Int,
  order: Order,
  pick: Position,
  picked_cheese: Text,
  is_correct: Bool,
  description: Text,
}

spec fn AnswerView.is_as_saved(self, state: State, id: Str) -> Bool {
  state.tastings.row(id) is some(tasting)
    and state.plates.row((id, @plate)) is some(plate)
    and state.saved_answer((id, @plate)) is some(answer)
    and @order == plate.layout.order
    and @pick == answer.reveal_pick()
    and @picked_cheese
      == (if @order.cheese_at(@pick) is :a { tasting.cheese_a } else { tasting.cheese_b })
    and @is_correct == state.is_right((id, @plate), answer)
    and @description == answer.reveal_description()
}

fn list_answers(
  caller: SignedIn<Text>,
  request: Request,
  id: Str,
  wanted: Wanted,
) -> Page<AnswerView> {
  access.read_as(
    request,
    caller,
    state => answers_page(state.as_judged([id]), caller.id, id, wanted),
  )
}

pub fn answers_page(state: State, seller: Str, id: Str, wanted: Wanted) -> Page<AnswerView> {
  claim succeeds == (state.is_seller_of(seller, id) and state.is_closed(id))
  claim if succeeds {
    every view in result.items { view.is_as_saved(state, id) }
  }

  tasting = access.own_tasting(state, seller, id)
  if not state.is_closed(id) {
    fail error.conflict("The answers are sealed until the tasting closes.", code: "still_open")
  }

  page = state.plates.all().under(id).page(wanted.from, wanted.limit, (key, plate) => {
    answer = try state.unsealed_answer(key)
    order = plate.layout.order
    AnswerView {
      plate: key.1,
      order,
      pick: answer.reveal_pick(),
      picked_cheese: tasting.name_of(order.cheese_at(answer.reveal_pick())),
      is_correct: order.is_odd(answer.reveal_pick()),
      description: answer.reveal_description(),
    }
  })

  Page { items: page.items, next: page.next }
}
