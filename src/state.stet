// The stored data, and the rules that every change to it has to pass.
part proofs/seal

import json { Json }
import server/saved_state { Tx }
import server/store
import ./access
import ./answer { Answer }
import ./design { Design, Rounds, RoundSizes }
import ./names { Name, name_key }
import ./sealed { Sealed }
import ./triangle { block_size, Layout, Position }
import ./verdict { Ending, Outcome }

pub data Tasting {
  seller: Text,
  cheese_a: Name,
  cheese_b: Name,
  design: Design,
  helper_key_hash: Text? = none,
  plates_before_key: Size = 0,  // How many had been served when the latest key was issued.
  undecided_rounds: RoundSizes = [],
}

// A helper knows every ticket and every odd sample, so a ticket mustn't outlast their key.
pub fn Tasting.is_ticket_in_force(self, plate_number: Int) -> Bool {
  @helper_key_hash is not none and plate_number > @plates_before_key
}

pub fn Tasting.name_of(self, cheese: triangle.Cheese) -> Str {
  match cheese {
    :a => @cheese_a
    :b => @cheese_b
  }
}

pub data TastingIndexes { seller: store.Index<Text>, helper_key_hash: store.Index<Text> }

TastingIndexes is store.Indexes<Text, Tasting> {
  fn add_keys(edit self, _id: Text, tasting: Tasting) {
    @seller.add(tasting.seller)
    if tasting.helper_key_hash is some(hash) { @helper_key_hash.add_unique(hash) }
  }
}

// Whoever holds the ticket can answer for the plate.
pub data Plate { taster: Name, layout: Layout, ticket: Text }

// A tasting's id, and a plate's number in it, which starts at 1.
pub type PlateKey = (Text, Int)

pub data PlateIndexes { taster: store.Index<(Text, Text)>, ticket: store.Index<Text> }

PlateIndexes is store.Indexes<PlateKey, Plate> {
  fn add_keys(edit self, key: PlateKey, plate: Plate) {
    @taster.add(taster_key(key.0, plate.taster))
    @ticket.add_unique(plate.ticket)
  }
}

fn taster_key(id: Str, name: Str) -> (Text, Text) { (id, name_key(name)) }

// A try at a verdict: which round it ends and how, and how many plates had been served by then.
pub data Try is Json { ending: Ending, round: Rounds, plates: Size }

// A request that ended a round under an idempotency key. The hash is of its target and body.
pub data RoundRequest { hash: Text, tried: Try }

type Answers = Sealed<store.Table<PlateKey, Answer>>

pub type State {
  pub tastings: store.Table<Text, Tasting, store.InMemory, TastingIndexes> = store.Table(),
  pub plates: store.Table<PlateKey, Plate, store.InMemory, PlateIndexes> = store.Table(),

  // The plates that a helper canceled. Revoking a key cancels plates without adding rows here.
  pub spoiled: store.Table<PlateKey, ()> = store.Table(),

  // A tasting's latest try, until how it ended is saved. See src/judging.stet.
  pub readonly unjudged: store.Table<Text, Try> = store.Table(),

  // By a tasting's id and the hash of an idempotency key. The store's own keys lapse after a day.
  pub round_requests: store.Table<(Text, Text), RoundRequest> = store.Table(),

  // Only the methods that src/main.stet lists can reach these, so no route shows a running score.
  answers: Answers = Sealed(store.Table()),

  // A tasting is closed if it has a row here.
  outcomes: store.Table<Text, Outcome> = store.Table(),
}

pub State is store.Tables { answers as store.flat }

pub const database = saved_state.Database<State>.new()

pub spec fn State.is_seller_of(self, seller: Str, id: Str) -> Bool {
  @tastings.row(id) is some(tasting) and tasting.seller == seller
}

// These two are for other modules' claims. Code can't call them.
pub spec fn State.saved_answer(self, key: PlateKey) -> Answer? { @answers.unseal().row(key) }

pub spec fn State.saved_answer_count(self, id: Str) -> Int {
  @answers.unseal().count_in(:under(id))
}

pub spec fn State.differs_only_in_spoiled(self, other: State) -> Bool {
  identical(self, State { ..other, spoiled: @spoiled })
}

pub fn State.is_closed(self, id: Str) -> Bool {
  claim result == (@outcomes.row(id) is not none)

  @outcomes.has(id)
}

pub fn State.outcome(self, id: Str) -> Outcome? {
  claim identical(result, @outcomes.row(id))

  @outcomes.get(id)
}

pub fn State.answer_count(self, id: Str) -> Size { @answers.unseal().count_under(id) }

pub fn State.is_answered(self, key: PlateKey) -> Bool {
  claim never panics

  @answers.unseal().has(key)
}

// A plate is canceled when it has no answer, and it's spoiled or the key that served it has been
// revoked.
pub fn State.is_canceled(self, key: PlateKey) -> Bool {
  claim result
    == (@saved_answer(key) is none
      and (@spoiled.row(key) is not none
        or not (@tastings.row(key.0) is some(tasting) and tasting.is_ticket_in_force(key.1))))

  is_in_force = @tastings.get(key.0) is some(tasting) and tasting.is_ticket_in_force(key.1)
  (not is_in_force or @spoiled.has(key)) and not @is_answered(key)
}

// Whether this taster has a plate in the tasting that isn't canceled.
pub fn State.has_served(self, id: Str, taster: Str) -> Bool {
  claim result == any key: PlateKey {
    @plates.row(key) is some(plate)
      and taster_key(key.0, plate.taster) == taster_key(id, taster)
      and not @is_canceled(key)
  }

  keys = @plates.all_with_key(it => it.taster, taster_key(id, taster)).keys()
  keys.any(key => not @is_canceled(key))
}

// Returns false, and changes nothing, if the plate already has an answer.
pub fn State.record_answer(edit self, key: PlateKey, answer: Answer) -> Bool {
  claim never panics
  claim result == ((old self).answers.unseal().row(key) is none)
  claim @answers.unseal().row(key) == some((old self).answers.unseal().row(key) else answer)

  if @is_answered(key) { return false }
  @answers.change(answers => answers.insert(key, answer))
  true
}

// The only way for another module to read an answer.
pub fn State.unsealed_answer(self, key: PlateKey) -> Answer? {
  claim never panics
  claim result == if @outcomes.row(key.0) is none { none } else { @answers.unseal().row(key) }

  if @is_closed(key.0) { @answers.unseal().get(key) } else { none }
}

pub spec fn State.is_right(self, key: PlateKey, answer: Answer) -> Bool {
  @plates.row(key) is some(plate) and plate.layout.order.is_odd(answer.reveal_pick())
}

pub spec fn State.score(self, id: Str) -> Int {
  @answers.unseal().all().under(id).to_list().count(((key, answer)) => @is_right(key, answer))
}

// The saved outcome is what the tasting's design and rounds make of its saved answers.
pub spec fn State.is_fairly_judged(self, id: Str, ending: Ending) -> Bool {
  @outcomes.row(id) is some(outcome)
    and @tastings.row(id) is some(tasting)
    and outcome.tasters == @saved_answer_count(id)
    and outcome.correct == @score(id)
    and outcome.ending == ending
    and verdict.is_fair(tasting.design, tasting.undecided_rounds, outcome)
}

// Whether the saved answers would pass neither test, if the round ended now.
pub spec fn State.is_round_undecided(self, id: Str) -> Bool {
  @tastings.row(id) is some(tasting)
    and verdict.is_undecided(
      tasting.design,
      tasting.undecided_rounds,
      :round,
      @saved_answer_count(id),
      @score(id),
    )
}

// Counts the right picks, and tests them. A plate that got no answer isn't counted.
inline fn State.judge(self, id: Str, ending: Ending) -> Outcome {
  tasting = @tastings.get(id) else panic("the caller found this tasting")
  answers = @answers.unseal().all().under(id).to_list()
  correct = answers.count(((key, answer)) => {
    plate = @plates.get(key) else panic("an answer is for a plate that was served")
    plate.layout.order.is_odd(answer.reveal_pick())
  })

  verdict.judge(tasting.design, tasting.undecided_rounds, ending, answers.size, correct)
}

pub fn State.record_try(edit self, id: Str, tried: Try) { @unjudged.insert(id, tried) }

// Replaces the tasting's unjudged try, if it has one, with its outcome or its undecided round.
pub fn State.judge_try(edit self, id: Str) {
  claim if (old self).unjudged.row(id) is some(tried) and (old self).tastings.row(id) is some(was) {
    if tried.ending is :round and (old self).is_round_undecided(id) {
      identical(@outcomes, old @outcomes)
        and @tastings.row(id) is some(now)
        and now.undecided_rounds == was.undecided_rounds + [@saved_answer_count(id)]
    } else {
      @is_fairly_judged(id, tried.ending)
    }
  }

  Try { ending, .. } = @unjudged.get(id) else return
  outcome = @judge(id, ending)
  @unjudged.remove(id)
  if ending is :closing or outcome.verdict is not :undecided {
    return @outcomes.insert(id, outcome)
  }

  var tasting = @tastings.get(id) else panic("a try is for a tasting")
  ended = tasting.undecided_rounds
  if @is_closed(id)
      or ended.size + 1 >= tasting.design.rounds
      or outcome.tasters <= (ended.last() else 0) {
    panic("a round's try is only saved if that round may end")
  }

  tasting.undecided_rounds.push(outcome.tasters)
  @tastings.put(id, tasting)
}

// The State as it will be once these tastings' tries are judged.
pub fn State.as_judged(self, ids: [Text]) -> State {
  var judged = copy self
  for id in ids { judged.judge_try(id) }
  judged
}

const max_tastings = 1_000

// This many answers always give a verdict, even with the strictest design.
pub const max_plates = 3_000

// Every row stays in memory, where a plate and its answer take up to 3 KB.
pub const max_plates_per_seller = 20_000

pub fn State.plate_count_of(self, seller: Str) -> Int {
  @tastings.all_with_key(it => it.seller, seller).keys().sum(id => Int(@plates.count_under(id)))
}

pub State is saved_state.Stored {
  keeps_members = true

  fn check_caller(self, user: saved_state.AppUser, _now: Moment) { access.check_writer(self, user) }

  fn rules(before: State, after: State, edit tx: Tx) {
    // A new table won't compile until it's listed here.
    State { tastings, plates, spoiled, unjudged, round_requests, answers, outcomes } = after

    // Anyone may save how her try ended.
    by_its_seller = tastings.all_changes(before.tastings, (id, old_row, new_row) => {
      was = old_row else return true
      was.seller == tx.user_id
        or (before.unjudged.has(id)
          and new_row is some(now)
          and now == Tasting { ..was, undecided_rounds: now.undecided_rounds })
    }) and tastings.all_new_values(before.tastings, row => row.seller, id => id == tx.user_id)

    kept_by_its_seller = tx.keeps_rule("only its seller changes a tasting", by_its_seller)
    proved require kept_by_its_seller

    none_is_removed = tastings.all_changes(before.tastings, (_, _, new_row) => new_row is not none)
    kept_none_is_removed = tx.keeps_rule("a tasting is never removed", none_is_removed)
    proved require kept_none_is_removed

    question_is_fixed = tastings.all_changes(before.tastings, (_, old_row, new_row) => {
      (some(was), some(now)) = (old_row, new_row) else return true
      was.cheese_a == now.cheese_a and was.cheese_b == now.cheese_b and was.design == now.design
    })

    kept_question_is_fixed =
      tx.keeps_rule("a tasting's cheeses and risks never change", question_is_fixed)
    proved require kept_question_is_fixed

    // The helper is told the cheeses by name.
    cheeses_differ = tastings.all_changes(before.tastings, (_, old_row, new_row) => {
      (none, some(tasting)) = (old_row, new_row) else return true
      name_key(tasting.cheese_a) != name_key(tasting.cheese_b)
    })

    kept_cheeses_differ = tx.keeps_rule("a tasting's cheeses have different names", cheeses_differ)
    proved require kept_cheeses_differ

    plates_are_fixed = plates.all_old_rows(before.plates, _ => false)
    kept_plates_are_fixed = tx.keeps_rule("a plate never changes", plates_are_fixed)
    proved require kept_plates_are_fixed

    served_by_helper = plates.all_changes(before.plates, ((id, _), old_row, _) => {
      old_row is not none or (tastings.has(id) and tx.user_id == access.helper_of(id))
    })

    kept_served_by_helper =
      tx.keeps_rule("only its helper serves a tasting's plates", served_by_helper)
    proved require kept_served_by_helper

    one_turn_each = plates.all_changes(before.plates, ((id, _), old_row, new_row) => {
      (none, some(plate)) = (old_row, new_row) else return true
      not before.has_served(id, plate.taster)
    })

    kept_one_turn_each = tx.keeps_rule("a taster's earlier plates are all canceled", one_turn_each)
    proved require kept_one_turn_each

    blocks_are_balanced = plates.all_changes(before.plates, ((id, number), old_row, new_row) => {
      (none, some(plate)) = (old_row, new_row) else return true
      before.has_room_in_block(id, number, plate.layout.order)
    })

    kept_blocks_are_balanced =
      tx.keeps_rule("no block has a serving order twice", blocks_are_balanced)
    proved require kept_blocks_are_balanced

    has_no_gaps = plates.all_changes(before.plates, ((id, number), old_row, _) => {
      old_row is not none or number == before.plates.count_under(id) + 1
    })

    kept_has_no_gaps = tx.keeps_rule("plates are numbered without gaps", has_no_gaps)
    proved require kept_has_no_gaps

    within_quota = plates.all_changes(before.plates, ((id, _), old_row, _) => {
      (none, some(tasting)) = (old_row, before.tastings.get(id)) else return true
      before.plate_count_of(tasting.seller) < max_plates_per_seller
    })

    kept_within_quota = tx.keeps_rule("a seller at her quota gets no more plates", within_quota)
    proved require kept_within_quota

    first_answer_stands =
      all_changed_keys(answers, before.answers, key => not before.is_answered(key))
    kept_first_answer_stands = tx.keeps_rule("an answer never changes", first_answer_stands)
    proved require kept_first_answer_stands

    answers_have_plates = all_changed_keys(answers, before.answers, key => before.plates.has(key))
    kept_answers_have_plates =
      tx.keeps_rule("an answer is for a plate that was served", answers_have_plates)
    proved require kept_answers_have_plates

    tickets_are_in_force = all_changed_keys(answers, before.answers, ((id, number)) => {
      before.tastings.get(id) is some(tasting)
        and tasting.helper_key_hash is not none
        and number > tasting.plates_before_key
    })

    kept_tickets_are_in_force =
      tx.keeps_rule("an answer's plate was served under the key in force", tickets_are_in_force)
    proved require kept_tickets_are_in_force

    none_is_revived = tastings.all_changes(before.tastings, (id, old_row, new_row) => {
      (some(was), some(now)) = (old_row, new_row) else return true
      has_new_key = now.helper_key_hash is not none and now.helper_key_hash != was.helper_key_hash
      now.plates_before_key
        == if has_new_key { before.plates.count_under(id) } else { was.plates_before_key }
    })

    kept_none_is_revived = tx.keeps_rule("a key covers just the plates after it", none_is_revived)
    proved require kept_none_is_revived

    stays_spoiled = spoiled.all_old_rows(before.spoiled, _ => false)
    kept_stays_spoiled = tx.keeps_rule("a spoiled plate stays spoiled", stays_spoiled)
    proved require kept_stays_spoiled

    canceled_by_helper = spoiled.all_changes(before.spoiled, (key, _, _) => {
      before.plates.has(key) and tx.user_id == access.helper_of(key.0)
    })

    kept_canceled_by_helper =
      tx.keeps_rule("only its helper cancels a plate, once it's served", canceled_by_helper)
    proved require kept_canceled_by_helper

    spoiled_is_unanswered = spoiled.all_changes(
      before.spoiled,
      (key, _, _) => not after.is_answered(key),
    ) and all_changed_keys(answers, before.answers, key => not spoiled.has(key))
    kept_spoiled_is_unanswered =
      tx.keeps_rule("no plate is both spoiled and answered", spoiled_is_unanswered)
    proved require kept_spoiled_is_unanswered

    tried_by_seller = unjudged.all_changes(before.unjudged, (id, _, new_row) => {
      new_row is none or (before.tastings.get(id) is some(tasting) and tasting.seller == tx.user_id)
    })

    kept_tried_by_seller = tx.keeps_rule("only its seller tries for a verdict", tried_by_seller)
    proved require kept_tried_by_seller

    try_comes_first = outcomes.all_changes(before.outcomes, (id, _, new_row) => {
      before.unjudged.get(id) is some(tried) and new_row?.ending == tried.ending
    })
      and tastings.all_changes(before.tastings, (id, old_row, new_row) => {
        (some(was), some(now)) = (old_row, new_row) else return true
        now.undecided_rounds == was.undecided_rounds
          or before.unjudged.get(id)?.ending == Ending.round
      })

    kept_try_comes_first = tx.keeps_rule("a try is saved before how it ended", try_comes_first)
    proved require kept_try_comes_first

    try_stands = unjudged.all_changes(before.unjudged, (id, old_row, new_row) => {
      has_new_round =
        tastings.get(id)?.undecided_rounds != before.tastings.get(id)?.undecided_rounds
      old_row is none or (new_row is none and (outcomes.has(id) or has_new_round))
    })

    kept_try_stands = tx.keeps_rule("a try stands until it's judged", try_stands)
    proved require kept_try_stands

    waiting = before.unjudged
    waits_for_judging = plates.all_changes(before.plates, ((id, _), _, _) => not waiting.has(id))
      and spoiled.all_changes(before.spoiled, ((id, _), _, _) => not waiting.has(id))
      and all_changed_keys(answers, before.answers, ((id, _)) => not waiting.has(id))
    kept_waits_for_judging =
      tx.keeps_rule("a tasting waits for its try to be judged", waits_for_judging)
    proved require kept_waits_for_judging

    requests_stand = round_requests.all_old_rows(before.round_requests, _ => false)
    kept_requests_stand =
      tx.keeps_rule("a round's idempotency key is kept for good", requests_stand)
    proved require kept_requests_stand

    rounds_stand = tastings.all_changes(before.tastings, (_, old_row, new_row) => {
      (some(was), some(now)) = (old_row, new_row) else return true
      now.undecided_rounds.first_items(was.undecided_rounds.size) == was.undecided_rounds
    })

    kept_rounds_stand = tx.keeps_rule("an undecided round is never lost or changed", rounds_stand)
    proved require kept_rounds_stand

    rounds_are_planned = tastings.all_changes(before.tastings, (id, old_row, new_row) => {
      now = new_row else return true
      was = old_row else return now.undecided_rounds.is_empty()
      (earlier, ended) = (was.undecided_rounds, now.undecided_rounds)
      ended.size <= earlier.size
        or (ended.size == earlier.size + 1
          and ended.size < now.design.rounds
          and ended[earlier.size] > (earlier.last() else 0)
          and not outcomes.has(id))
    })

    kept_rounds_are_planned = tx.keeps_rule(
      "an undecided round has new answers, and leaves another open",
      rounds_are_planned,
    )
    proved require kept_rounds_are_planned

    closing_is_final = outcomes.all_old_rows(before.outcomes, _ => false)
      and plates.all_changes(before.plates, ((id, _), _, _) => not outcomes.has(id))
      and spoiled.all_changes(before.spoiled, ((id, _), _, _) => not outcomes.has(id))
      and all_changed_keys(answers, before.answers, ((id, _)) => not outcomes.has(id))
    kept_closing_is_final = tx.keeps_rule("closing is final", closing_is_final)
    proved require kept_closing_is_final

    // These are only proved, since testing them would visit every plate, or work the verdict out a
    // second time.
    if not tx.skips_proof {
      // However a plate was canceled, it stays so, and never gets an answer.
      proved require every key: PlateKey {
        if before.tastings.row(key.0) is not none
            and key.1 <= before.plates.count_in(:under(key.0))
            and before.is_canceled(key) {
          after.is_canceled(key) and after.saved_answer(key) is none
        }
      }

      proved require every id: Text {
        if after.is_closed(id) and not before.is_closed(id) {
          after.is_fairly_judged(id, :closing) or after.is_fairly_judged(id, :round)
        }
      }

      proved require every id: Text {
        if before.tastings.row(id) is some(was)
            and tastings.row(id) is some(now)
            and now.undecided_rounds != was.undecided_rounds {
          before.is_round_undecided(id)
            and now.undecided_rounds.last() is some(size)
            and size == before.saved_answer_count(id)
        }
      }
    }

    tx.guard_rule(
      "a seller has at most 1,000 tastings",
      tastings.count_by(it => it.seller, tx.user_id) <= max_tastings,
      message: "You have too many tastings.",
    )
  }
}

// Whether all the plates before this number in its block were served, in other orders than this.
fn State.has_room_in_block(self, id: Str, number: Int, order: triangle.Order) -> Bool {
  number >= 1 and every earlier in number - (number - 1) % block_size..number {
    @plates.get((id, earlier)) is some(plate) and plate.layout.order != order
  }
}

// Whether the rule holds for the key of each answer that was added, edited or removed. A broken
// rule changes the reply, so none is shown the answer itself.
inline fn all_changed_keys(after: Answers, before: Answers, rule: fn(PlateKey) -> Bool) -> Bool {
  after.unseal().all_changes(before.unseal(), (key, _, _) => rule(key))
}
