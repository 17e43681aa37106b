// These tests break each rule in src/state/rules.stet on purpose. The routes never do, so nothing
// else would notice if a rule were weakened or removed.

fn tasting_of(seller: Str) -> Tasting {
  Tasting { seller, cheese_a: "Aged", cheese_b: "Young", design: Design {}, helper_key_hash: "key" }
}

fn add_plate(edit state: State, number: Int, order: triangle.Order) {
  layout = Layout { order, codes: triangle.Codes { left: 101, middle: 202, right: 303 } }
  state.plates.put(("t", number), Plate { taster: "taster {number}", layout, ticket: "{number}" })
}

// Ann has the tasting "t", which has had one plate.
fn open_stall() -> State {
  var state = State {}
  state.tastings.insert("t", tasting_of("ann"))
  add_plate(edit state, 1, :aab)
  state
}

fn is_allowed(before: State, user_id: Str, make_edit: fn(edit State)) -> Bool {
  var after = copy before, tx = saved_state.fake_tx(user_id, Moment.epoch())
  make_edit(edit after)
  saved_state.run_rules(before, after, edit tx)
  tx.broken_rule is none
}

fn may_edit_tasting(before: State, user_id: Str, make_edit: fn(edit Tasting)) -> Bool {
  is_allowed(before, user_id, state => { _ = state.tastings.update("t", make_edit) })
}

test "only its seller changes a tasting" {
  before = if each(false, true) { with_try(open_stall(), :round) } else { open_stall() }
  for user_id in ["ann", "bo", "helper:t", ""] {
    is_edited = may_edit_tasting(before, user_id, it => { it.helper_key_hash = none })
    expect is_edited == (user_id == "ann")
  }

  expect not is_allowed(open_stall(), "bo", state => state.tastings.insert("u", tasting_of("ann")))
  expect not may_edit_tasting(open_stall(), "ann", tasting => { tasting.seller = "bo" })
}

// Otherwise a seller could remove one, and put it back with other risks over the same answers.
test "a tasting is never removed" {
  for before in [open_stall(), closed_stall()] {
    for user_id in ["ann", "bo"] {
      expect not is_allowed(before, user_id, state => state.tastings.remove("t"))
    }
  }
}

test "a tasting's cheeses and risks never change" {
  expect not may_edit_tasting(open_stall(), "ann", tasting => { tasting.design.alpha = 0.2 })
  expect not may_edit_tasting(open_stall(), "ann", tasting => { tasting.design.beta = 0.2 })
  expect not may_edit_tasting(open_stall(), "ann", it => { it.design.noticing_share = 0.9 })
  expect not may_edit_tasting(open_stall(), "ann", tasting => { tasting.design.rounds = 2 })
  expect not may_edit_tasting(open_stall(), "ann", tasting => { tasting.cheese_a = "Raw" })
  expect not may_edit_tasting(open_stall(), "ann", tasting => { tasting.cheese_b = "Raw" })
}

test "a tasting's cheeses have different names" {
  alike = Tasting { ..tasting_of("ann"), cheese_b: each("Aged", "A\u{200b}GED") }
  expect not is_allowed(State {}, "ann", state => state.tastings.insert("t", alike))
}

fn may_have_tastings(count: Int) -> Bool {
  is_allowed(State {}, "ann", state => {
    for number in 0..count { state.tastings.insert("{number}", tasting_of("ann")) }
  })
}

test "a seller has at most 1,000 tastings" {
  expect may_have_tastings(1_000) and not may_have_tastings(1_001)
}

test "a plate never changes" {
  expect not is_allowed(open_stall(), "helper:t", state => add_plate(edit state, 1, :bba))
  expect not is_allowed(open_stall(), "ann", state => state.plates.remove(("t", 1)))
}

test "only its helper serves a tasting's plates" {
  for user_id in ["helper:t", "helper:u", "ann", ""] {
    is_served = is_allowed(open_stall(), user_id, state => add_plate(edit state, 2, :bba))
    expect is_served == (user_id == "helper:t")
  }
}

test "no block has a serving order twice" {
  expect not is_allowed(open_stall(), "helper:t", state => add_plate(edit state, 2, :aab))
  expect not is_allowed(open_stall(), "helper:t", state => add_plate(edit state, 3, :bba))

  var whole_block = open_stall()
  for at, order in triangle.Order.all { add_plate(edit whole_block, at + 1, order) }
  expect is_allowed(whole_block, "helper:t", state => add_plate(edit state, 7, :abb))
}

// Otherwise a block could be left short, or a new key could cover an earlier helper's plate.
test "plates are numbered without gaps" {
  expect not is_allowed(open_stall(), "helper:t", state => add_plate(edit state, 7, :aab))
}

test "a seller at her quota gets no more plates, however they're spread over her tastings" {
  (per_tasting, owner) = (each(21, max_plates), each("ann", "bo"))
  var before = open_stall()
  plate = before.plates.get(("t", 1)) else panic("the stall has had a plate")
  for at in 0..19_999 {
    if at == 19_998 {
      expect is_allowed(before, "helper:t", state => add_plate(edit state, 2, :bba))
    }

    (id, number) = ("{at / per_tasting}", at % per_tasting + 1)
    if number == 1 { before.tastings.insert(id, tasting_of(owner)) }
    before.plates.insert((id, number), Plate { ..plate, taster: "{at}", ticket: "other {at}" })
  }

  expect is_allowed(before, "helper:t", state => add_plate(edit state, 2, :bba)) == (owner == "bo")
}

const first_answer = Answer(:left, "nutty")

fn answered_stall() -> State {
  var state = open_stall()
  state.answers.change(it => it.insert(("t", 1), first_answer))
  state
}

test "an answer never changes" {
  second_answer = Answer(:right, "nutty")
  expect not is_allowed(
    answered_stall(),
    "",
    state => state.answers.change(it => it.put(("t", 1), second_answer)),
  )
  expect not is_allowed(
    answered_stall(),
    "ann",
    state => state.answers.change(it => it.remove(("t", 1))),
  )
}

test "an answer is for a plate that was served" {
  expect is_allowed(
    open_stall(),
    "",
    state => state.answers.change(it => it.put(("t", 1), first_answer)),
  )
  expect not is_allowed(
    open_stall(),
    "",
    state => state.answers.change(it => it.put(("t", 2), first_answer)),
  )
}

test "an answer's plate was served under the key in force" {
  revoked = Tasting { ..tasting_of("ann"), helper_key_hash: none }
  for tasting in [revoked, Tasting { ..revoked, helper_key_hash: "new", plates_before_key: 1 }] {
    var before = open_stall()
    before.tastings.put("t", tasting)
    expect not is_allowed(
      before,
      "",
      state => state.answers.change(it => it.put(("t", 1), first_answer)),
    )
  }
}

test "a key covers just the plates after it" {
  (hash, plates_before_key) = (each("key", "new"), each(0, 1, 2))
  edited = Tasting { ..tasting_of("ann"), helper_key_hash: hash, plates_before_key }
  expect is_allowed(open_stall(), "ann", state => state.tastings.put("t", edited))
    == ((hash, plates_before_key) is ("key", 0) | ("new", 1))
}

test "a taster's earlier plates are all canceled" {
  (is_answered, is_key_replaced) = (each(false, true), each(false, true))
  var before = if is_answered { answered_stall() } else { open_stall() }
  if is_key_replaced {
    before.tastings.put("t", Tasting { ..tasting_of("ann"), plates_before_key: 1 })
  }

  is_served_again = is_allowed(before, "helper:t", state => {
    add_plate(edit state, 2, :bba)
    _ = state.plates.update(("t", 2), plate => { plate.taster = "TASTER 1" })
  })

  expect is_served_again == (is_key_replaced and not is_answered)
}

fn cancel(edit state: State, number: Int) { state.canceled_by_helper.insert(("t", number), ()) }

fn stall_with_canceled_plate() -> State {
  var state = open_stall()
  cancel(edit state, 1)
  state
}

test "a plate that the helper canceled stays canceled" {
  for user_id in ["helper:t", "ann", ""] {
    expect not is_allowed(
      stall_with_canceled_plate(),
      user_id,
      state => state.canceled_by_helper.remove(("t", 1)),
    )
  }
}

test "only its helper cancels a plate, once it's served" {
  (user_id, number) = (each("helper:t", "helper:u", "ann", ""), each(0, 1, 2))
  expect is_allowed(open_stall(), user_id, state => cancel(edit state, number))
    == (user_id == "helper:t" and number == 1)
}

test "no plate is both canceled by the helper and answered" {
  expect not is_allowed(answered_stall(), "helper:t", state => cancel(edit state, 1))
  expect not is_allowed(
    stall_with_canceled_plate(),
    "",
    state => state.answers.change(it => it.put(("t", 1), first_answer)),
  )
}

fn add_try(edit state: State, ending: Ending) {
  state.unjudged.put("t", Try { ending, round: 1, plates: 1 })
}

fn with_try(before: State, ending: Ending) -> State {
  var state = copy before
  add_try(edit state, ending)
  state
}

fn closed_stall() -> State { with_try(open_stall(), :closing).as_judged(["t"]) }

test "only its seller tries for a verdict" {
  (user_id, ending) = (each("ann", "bo", "helper:t", ""), each(Ending.all))
  expect is_allowed(open_stall(), user_id, state => add_try(edit state, ending))
    == (user_id == "ann")
}

test "a try is saved before how it ended" {
  ending = each(Ending.all)
  var before = stall_in_rounds(2, [])
  _ = before.record_answer(("t", 1), first_answer)
  expect is_allowed(with_try(before, ending), "", state => state.judge_try("t"))
  for earlier in [before, with_try(before, if ending is :round { :closing } else { :round })] {
    expect not is_allowed(earlier, "ann", state => {
      add_try(edit state, ending)
      state.judge_try("t")
    })
  }
}

test "a try stands until it's judged" {
  before = with_try(open_stall(), :round)
  expect not is_allowed(before, "ann", state => state.unjudged.remove("t"))
  expect not is_allowed(before, "ann", state => add_try(edit state, :closing))
}

test "a tasting waits for its try to be judged" {
  before = with_try(open_stall(), each(Ending.all))
  expect not is_allowed(before, "helper:t", state => add_plate(edit state, 2, :bba))
  expect not is_allowed(before, "helper:t", state => cancel(edit state, 1))
  expect not is_allowed(before, "", state => { _ = state.record_answer(("t", 1), first_answer) })
}

test "a round's idempotency key is kept for good" {
  key: (Text, Text) = ("t", "monday")
  first = RoundRequest { hash: "", tried: Try { ending: :round, round: 1, plates: 1 } }
  var before = open_stall()
  expect is_allowed(before, "ann", state => state.round_requests.insert(key, first))

  before.round_requests.insert(key, first)
  second = RoundRequest { ..first, tried: Try { ..first.tried, round: 2 } }
  expect not is_allowed(before, "ann", state => state.round_requests.put(key, second))
  expect not is_allowed(before, "ann", state => state.round_requests.remove(key))
}

test "closing is final" {
  other_outcome = verdict.judge(Design {}, [], :closing, 6, 6)
  expect not is_allowed(closed_stall(), "ann", state => state.outcomes.remove("t"))
  expect not is_allowed(
    with_try(closed_stall(), :closing),
    "ann",
    state => state.outcomes.put("t", other_outcome),
  )
  expect not is_allowed(closed_stall(), "helper:t", state => add_plate(edit state, 2, :bba))
  expect not is_allowed(closed_stall(), "helper:t", state => cancel(edit state, 1))
  expect not is_allowed(
    closed_stall(),
    "",
    state => state.answers.change(it => it.put(("t", 1), first_answer)),
  )
}

fn stall_in_rounds(rounds: design.Rounds, undecided_rounds: RoundSizes) -> State {
  var state = open_stall()
  state.tastings.put("t", Tasting {
    ..tasting_of("ann"),
    design: Design { rounds },
    undecided_rounds,
  })

  state
}

fn may_save_rounds(before: State, ended: RoundSizes) -> Bool {
  may_edit_tasting(with_try(before, :round), "ann", tasting => { tasting.undecided_rounds = ended })
}

test "an undecided round is never lost or changed" {
  before = stall_in_rounds(4, [24])
  expect may_save_rounds(before, [24]) and may_save_rounds(before, [24, 48])
  expect not may_save_rounds(before, [])
  expect not may_save_rounds(before, [25]) and not may_save_rounds(before, [23, 48])
}

test "an undecided round has new answers, and leaves another open" {
  expect may_save_rounds(stall_in_rounds(2, []), [1])
  expect not may_save_rounds(stall_in_rounds(2, []), [0])
  expect not may_save_rounds(stall_in_rounds(3, [24]), [24, 24])
  expect not may_save_rounds(stall_in_rounds(3, []), [24, 48])
  expect not may_save_rounds(stall_in_rounds(2, [24]), [24, 48])

  closed = with_try(stall_in_rounds(2, []), :closing).as_judged(["t"])
  expect not may_save_rounds(closed, [1])

  begun = Tasting { ..tasting_of("ann"), design: Design { rounds: 2 }, undecided_rounds: [1] }
  expect not is_allowed(State {}, "ann", state => state.tastings.insert("t", begun))
}
