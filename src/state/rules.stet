// The rules that every change to the tables has to pass, in groups. Each `keeps_rule` is tested on
// every write, and the `proved require` after it has `stet prove` show that no route can break it.
part of state

pub State is saved_state.Stored {
  keeps_members = true

  fn check_caller(self, user: saved_state.AppUser, _now: Moment) { access.check_writer(self, user) }

  fn rules(before: State, after: State, edit tx: Tx) {
    // A new table won't compile until it's listed here, so give it its rules.
    State {
      tastings: _,
      plates: _,
      canceled_by_helper: _,
      unjudged: _,
      round_requests: _,
      answers: _,
      outcomes: _,
    } = after

    tasting_rules(before, after, edit tx)
    plate_rules(before, after, edit tx)
    answer_rules(before, after, edit tx)
    canceling_rules(before, after, edit tx)
    try_rules(before, after, edit tx)
    ending_rules(before, after, edit tx)

    // These are only proved, since testing them would visit every plate, or work the verdict out a
    // second time. At least one has to stay in this function, or the prover would ask it, and not
    // each route, to meet the rules above.
    if not tx.skips_proof {
      // However a plate was canceled, it stays so, and never gets an answer.
      proved require every key: PlateKey {
        if before.tastings.row(key.0) is not none
            and key.1 <= before.plates.count_in(:under(key.0))
            and before.is_canceled(key) {
          after.is_canceled(key) and after.saved_answer(key) is none
        }
      }

      // A new outcome is what the answers give.
      proved require every id: Text {
        if after.is_closed(id) and not before.is_closed(id) {
          after.is_fairly_judged(id, :closing) or after.is_fairly_judged(id, :round)
        }
      }

      // So is a new undecided round.
      proved require every id: Text {
        if before.tastings.row(id) is some(was)
            and after.tastings.row(id) is some(now)
            and now.undecided_rounds != was.undecided_rounds {
          before.is_round_undecided(id)
            and now.undecided_rounds.last() is some(size)
            and size == before.saved_answer_count(id)
        }
      }
    }
  }
}

const max_tastings = 1_000

// A tasting is its seller's, and its question is fixed.
inline fn tasting_rules(before: State, after: State, edit tx: Tx) {
  State { tastings, .. } = after

  by_its_seller = tastings.all_changes(before.tastings, (id, old_row, new_row) => {
    was = old_row else return true
    was.seller == tx.user_id or only_saves_ending(before, id, was, new_row)
  }) and tastings.all_new_values(before.tastings, row => row.seller, id => id == tx.user_id)

  kept_by_its_seller = tx.keeps_rule("only its seller changes a tasting", by_its_seller)
  proved require kept_by_its_seller

  none_is_removed = tastings.all_changes(before.tastings, (_, _, new_row) => new_row is not none)
  kept_none_is_removed = tx.keeps_rule("a tasting is never removed", none_is_removed)
  proved require kept_none_is_removed

  question_is_fixed = tastings.all_changes(before.tastings, (_, old_row, new_row) => {
    (some(was), some(now)) = (old_row, new_row) else return true
    was.cheese_a == now.cheese_a and was.cheese_b == now.cheese_b and was.design == now.design
  })

  kept_question_is_fixed =
    tx.keeps_rule("a tasting's cheeses and risks never change", question_is_fixed)
  proved require kept_question_is_fixed

  // The helper is told the cheeses by name.
  cheeses_differ = tastings.all_changes(before.tastings, (_, old_row, new_row) => {
    (none, some(tasting)) = (old_row, new_row) else return true
    name_key(tasting.cheese_a) != name_key(tasting.cheese_b)
  })

  kept_cheeses_differ = tx.keeps_rule("a tasting's cheeses have different names", cheeses_differ)
  proved require kept_cheeses_differ

  tx.guard_rule(
    "a seller has at most 1,000 tastings",
    tastings.count_by(it => it.seller, tx.user_id) <= max_tastings,
    message: "You have too many tastings.",
  )
}

// The one change to a tasting that needn't be its seller's. Once she has made a try, anyone's
// request may save how it ended (src/judging.stet). That touches only the undecided rounds, and
// `ending_rules` says how.
inline fn only_saves_ending(before: State, id: Str, was: Tasting, new_row: Tasting?) -> Bool {
  before.unjudged.has(id)
    and new_row is some(now)
    and now == Tasting { ..was, undecided_rounds: now.undecided_rounds }
}

// Who serves a plate, to whom, and in which order.
inline fn plate_rules(before: State, after: State, edit tx: Tx) {
  State { tastings, plates, .. } = after

  plates_are_fixed = plates.all_old_rows(before.plates, _ => false)
  kept_plates_are_fixed = tx.keeps_rule("a plate never changes", plates_are_fixed)
  proved require kept_plates_are_fixed

  served_by_helper = plates.all_changes(before.plates, ((id, _), old_row, _) => {
    old_row is not none or (tastings.has(id) and tx.user_id == access.helper_of(id))
  })

  kept_served_by_helper =
    tx.keeps_rule("only its helper serves a tasting's plates", served_by_helper)
  proved require kept_served_by_helper

  one_turn_each = plates.all_changes(before.plates, ((id, _), old_row, new_row) => {
    (none, some(plate)) = (old_row, new_row) else return true
    not before.has_served(id, plate.taster)
  })

  kept_one_turn_each = tx.keeps_rule("a taster's earlier plates are all canceled", one_turn_each)
  proved require kept_one_turn_each

  blocks_are_balanced = plates.all_changes(before.plates, ((id, number), old_row, new_row) => {
    (none, some(plate)) = (old_row, new_row) else return true
    before.has_room_in_block(id, number, plate.layout.order)
  })

  kept_blocks_are_balanced =
    tx.keeps_rule("no block has a serving order twice", blocks_are_balanced)
  proved require kept_blocks_are_balanced

  has_no_gaps = plates.all_changes(before.plates, ((id, number), old_row, _) => {
    old_row is not none or number == before.plates.count_under(id) + 1
  })

  kept_has_no_gaps = tx.keeps_rule("plates are numbered without gaps", has_no_gaps)
  proved require kept_has_no_gaps

  within_quota = plates.all_changes(before.plates, ((id, _), old_row, _) => {
    (none, some(tasting)) = (old_row, before.tastings.get(id)) else return true
    before.plate_count_of(tasting.seller) < max_plates_per_seller
  })

  kept_within_quota = tx.keeps_rule("a seller at her quota gets no more plates", within_quota)
  proved require kept_within_quota
}

// Whether all the plates before this number in its block were served, in other orders than this.
fn State.has_room_in_block(self, id: Str, number: Int, order: triangle.Order) -> Bool {
  number >= 1 and every earlier in number - (number - 1) % block_size..number {
    @plates.get((id, earlier)) is some(plate) and plate.layout.order != order
  }
}

// Only the first answer to a ticket in force is saved.
inline fn answer_rules(before: State, after: State, edit tx: Tx) {
  State { answers, .. } = after

  first_answer_stands =
    all_changed_keys(answers, before.answers, key => not before.is_answered(key))
  kept_first_answer_stands = tx.keeps_rule("an answer never changes", first_answer_stands)
  proved require kept_first_answer_stands

  answers_have_plates = all_changed_keys(answers, before.answers, key => before.plates.has(key))
  kept_answers_have_plates =
    tx.keeps_rule("an answer is for a plate that was served", answers_have_plates)
  proved require kept_answers_have_plates

  tickets_are_in_force = all_changed_keys(answers, before.answers, ((id, number)) => {
    before.tastings.get(id) is some(tasting)
      and tasting.helper_key_hash is not none
      and number > tasting.plates_before_key
  })

  kept_tickets_are_in_force =
    tx.keeps_rule("an answer's plate was served under the key in force", tickets_are_in_force)
  proved require kept_tickets_are_in_force
}

// Whether the rule holds for the key of each answer that was added, edited or removed. A broken
// rule changes the reply, so none is shown the answer itself.
inline fn all_changed_keys(after: Answers, before: Answers, rule: fn(PlateKey) -> Bool) -> Bool {
  after.unseal().all_changes(before.unseal(), (key, _, _) => rule(key))
}

// A plate is canceled for good, whether by the helper or with her key.
inline fn canceling_rules(before: State, after: State, edit tx: Tx) {
  State { tastings, canceled_by_helper, answers, .. } = after

  none_is_revived = tastings.all_changes(before.tastings, (id, old_row, new_row) => {
    (some(was), some(now)) = (old_row, new_row) else return true
    has_new_key = now.helper_key_hash is not none and now.helper_key_hash != was.helper_key_hash
    now.plates_before_key
      == if has_new_key { before.plates.count_under(id) } else { was.plates_before_key }
  })

  kept_none_is_revived = tx.keeps_rule("a key covers just the plates after it", none_is_revived)
  proved require kept_none_is_revived

  stays_canceled = canceled_by_helper.all_old_rows(before.canceled_by_helper, _ => false)
  kept_stays_canceled =
    tx.keeps_rule("a plate that the helper canceled stays canceled", stays_canceled)
  proved require kept_stays_canceled

  by_its_helper = canceled_by_helper.all_changes(before.canceled_by_helper, (key, _, _) => {
    before.plates.has(key) and tx.user_id == access.helper_of(key.0)
  })

  kept_by_its_helper =
    tx.keeps_rule("only its helper cancels a plate, once it's served", by_its_helper)
  proved require kept_by_its_helper

  has_no_answer = canceled_by_helper.all_changes(
    before.canceled_by_helper,
    (key, _, _) => not after.is_answered(key),
  ) and all_changed_keys(answers, before.answers, key => not canceled_by_helper.has(key))
  kept_has_no_answer =
    tx.keeps_rule("no plate is both canceled by the helper and answered", has_no_answer)
  proved require kept_has_no_answer
}

// Every try at a verdict counts, and is judged on the answers that it was made with.
inline fn try_rules(before: State, after: State, edit tx: Tx) {
  State { tastings, plates, canceled_by_helper, unjudged, round_requests, answers, outcomes } =
    after

  tried_by_seller = unjudged.all_changes(before.unjudged, (id, _, new_row) => {
    new_row is none or (before.tastings.get(id) is some(tasting) and tasting.seller == tx.user_id)
  })

  kept_tried_by_seller = tx.keeps_rule("only its seller tries for a verdict", tried_by_seller)
  proved require kept_tried_by_seller

  try_comes_first = outcomes.all_changes(before.outcomes, (id, _, new_row) => {
    before.unjudged.get(id) is some(tried) and new_row?.ending == tried.ending
  })
    and tastings.all_changes(before.tastings, (id, old_row, new_row) => {
      (some(was), some(now)) = (old_row, new_row) else return true
      now.undecided_rounds == was.undecided_rounds
        or before.unjudged.get(id)?.ending == Ending.round
    })

  kept_try_comes_first = tx.keeps_rule("a try is saved before how it ended", try_comes_first)
  proved require kept_try_comes_first

  try_stands = unjudged.all_changes(before.unjudged, (id, old_row, new_row) => {
    has_new_round = tastings.get(id)?.undecided_rounds != before.tastings.get(id)?.undecided_rounds
    old_row is none or (new_row is none and (outcomes.has(id) or has_new_round))
  })

  kept_try_stands = tx.keeps_rule("a try stands until it's judged", try_stands)
  proved require kept_try_stands

  waiting = before.unjudged
  waits_for_judging = plates.all_changes(before.plates, ((id, _), _, _) => not waiting.has(id))
    and canceled_by_helper.all_changes(
      before.canceled_by_helper,
      ((id, _), _, _) => not waiting.has(id),
    )
    and all_changed_keys(answers, before.answers, ((id, _)) => not waiting.has(id))
  kept_waits_for_judging =
    tx.keeps_rule("a tasting waits for its try to be judged", waits_for_judging)
  proved require kept_waits_for_judging

  requests_stand = round_requests.all_old_rows(before.round_requests, _ => false)
  kept_requests_stand = tx.keeps_rule("a round's idempotency key is kept for good", requests_stand)
  proved require kept_requests_stand
}

// A try ends as an undecided round or as the outcome, and either one stands.
inline fn ending_rules(before: State, after: State, edit tx: Tx) {
  State { tastings, plates, canceled_by_helper, answers, outcomes, .. } = after

  rounds_stand = tastings.all_changes(before.tastings, (_, old_row, new_row) => {
    (some(was), some(now)) = (old_row, new_row) else return true
    now.undecided_rounds.first_items(was.undecided_rounds.size) == was.undecided_rounds
  })

  kept_rounds_stand = tx.keeps_rule("an undecided round is never lost or changed", rounds_stand)
  proved require kept_rounds_stand

  rounds_are_planned = tastings.all_changes(before.tastings, (id, old_row, new_row) => {
    now = new_row else return true
    was = old_row else return now.undecided_rounds.is_empty()
    (earlier, ended) = (was.undecided_rounds, now.undecided_rounds)
    ended.size <= earlier.size
      or (ended.size == earlier.size + 1
        and ended.size < now.design.rounds
        and ended[earlier.size] > (earlier.last() else 0)
        and not outcomes.has(id))
  })

  kept_rounds_are_planned =
    tx.keeps_rule("an undecided round has new answers, and leaves another open", rounds_are_planned)
  proved require kept_rounds_are_planned

  closing_is_final = outcomes.all_old_rows(before.outcomes, _ => false)
    and plates.all_changes(before.plates, ((id, _), _, _) => not outcomes.has(id))
    and canceled_by_helper.all_changes(
      before.canceled_by_helper,
      ((id, _), _, _) => not outcomes.has(id),
    )
    and all_changed_keys(answers, before.answers, ((id, _)) => not outcomes.has(id))
  kept_closing_is_final = tx.keeps_rule("closing is final", closing_is_final)
  proved require kept_closing_is_final
}
