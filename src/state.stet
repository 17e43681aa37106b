// The stored data. src/state/rules.stet has the rules that every change to it has to pass.
part state/rules, state/tries, proofs/seal

import json { Json }
import server/saved_state { Tx }
import server/store
import ./access
import ./answer { Answer }
import ./design { Design, Rounds, RoundSizes }
import ./names { Name, name_key }
import ./sealed { Sealed }
import ./triangle { block_size, Layout, Position }
import ./verdict { Ending, Outcome }

pub data Tasting {
  seller: Text,
  cheese_a: Name,
  cheese_b: Name,
  design: Design,
  helper_key_hash: Text? = none,
  plates_before_key: Size = 0,  // How many had been served when the latest key was issued.
  undecided_rounds: RoundSizes = [],
}

// A helper knows every ticket and every odd sample, so a ticket mustn't outlast their key.
pub fn Tasting.is_ticket_in_force(self, plate_number: Int) -> Bool {
  @helper_key_hash is not none and plate_number > @plates_before_key
}

pub fn Tasting.name_of(self, cheese: triangle.Cheese) -> Str {
  match cheese {
    :a => @cheese_a
    :b => @cheese_b
  }
}

pub data TastingIndexes { seller: store.Index<Text>, helper_key_hash: store.Index<Text> }

TastingIndexes is store.Indexes<Text, Tasting> {
  fn add_keys(edit self, _id: Text, tasting: Tasting) {
    @seller.add(tasting.seller)
    if tasting.helper_key_hash is some(hash) { @helper_key_hash.add_unique(hash) }
  }
}

// Whoever holds the ticket can answer for the plate.
pub data Plate { taster: Name, layout: Layout, ticket: Text }

// A tasting's id, and a plate's number in it, which starts at 1.
pub type PlateKey = (Text, Int)

pub data PlateIndexes { taster: store.Index<(Text, Text)>, ticket: store.Index<Text> }

PlateIndexes is store.Indexes<PlateKey, Plate> {
  fn add_keys(edit self, key: PlateKey, plate: Plate) {
    @taster.add(taster_key(key.0, plate.taster))
    @ticket.add_unique(plate.ticket)
  }
}

fn taster_key(id: Str, name: Str) -> (Text, Text) { (id, name_key(name)) }

// A try at a verdict: which round it ends and how, and how many plates had been served by then.
pub data Try is Json { ending: Ending, round: Rounds, plates: Size }

// A request that ended a round under an idempotency key. The hash is of its target and body.
pub data RoundRequest { hash: Text, tried: Try }

type Answers = Sealed<store.Table<PlateKey, Answer>>

pub type State {
  pub tastings: store.Table<Text, Tasting, store.InMemory, TastingIndexes> = store.Table(),
  pub plates: store.Table<PlateKey, Plate, store.InMemory, PlateIndexes> = store.Table(),

  // Revoking a key cancels plates too, without adding rows here, so ask `is_canceled`.
  pub canceled_by_helper: store.Table<PlateKey, ()> = store.Table(),

  // A tasting's latest try, until how it ended is saved. See src/judging.stet.
  pub readonly unjudged: store.Table<Text, Try> = store.Table(),

  // By a tasting's id and the hash of an idempotency key. The store's own keys lapse after a day.
  pub round_requests: store.Table<(Text, Text), RoundRequest> = store.Table(),

  // Only the methods that src/main.stet lists can reach these, so no route shows a running score.
  answers: Answers = Sealed(store.Table()),

  // A tasting is closed if it has a row here.
  outcomes: store.Table<Text, Outcome> = store.Table(),
}

pub State is store.Tables {
  answers as store.flat
  canceled_by_helper as "spoiled"  // That's its name on disk.
}

pub const database = saved_state.Database<State>.new()

pub spec fn State.is_seller_of(self, seller: Str, id: Str) -> Bool {
  @tastings.row(id) is some(tasting) and tasting.seller == seller
}

// These two are for other modules' claims. Code can't call them.
pub spec fn State.saved_answer(self, key: PlateKey) -> Answer? { @answers.unseal().row(key) }

pub spec fn State.saved_answer_count(self, id: Str) -> Int {
  @answers.unseal().count_in(:under(id))
}

pub spec fn State.differs_only_in_canceling(self, other: State) -> Bool {
  identical(self, State { ..other, canceled_by_helper: @canceled_by_helper })
}

pub fn State.is_closed(self, id: Str) -> Bool {
  claim result == (@outcomes.row(id) is not none)

  @outcomes.has(id)
}

pub fn State.outcome(self, id: Str) -> Outcome? {
  claim identical(result, @outcomes.row(id))

  @outcomes.get(id)
}

pub fn State.answer_count(self, id: Str) -> Size { @answers.unseal().count_under(id) }

pub fn State.is_answered(self, key: PlateKey) -> Bool {
  claim never panics

  @answers.unseal().has(key)
}

// A plate that has no answer is canceled in either of two ways: the helper cancels it, or the
// seller revokes the key that served it.
pub fn State.is_canceled(self, key: PlateKey) -> Bool {
  claim result
    == (@saved_answer(key) is none
      and (@canceled_by_helper.row(key) is not none
        or not (@tastings.row(key.0) is some(tasting) and tasting.is_ticket_in_force(key.1))))

  is_in_force = @tastings.get(key.0) is some(tasting) and tasting.is_ticket_in_force(key.1)
  (not is_in_force or @canceled_by_helper.has(key)) and not @is_answered(key)
}

// Whether this taster has a plate in the tasting that isn't canceled.
pub fn State.has_served(self, id: Str, taster: Str) -> Bool {
  claim result == any key: PlateKey {
    @plates.row(key) is some(plate)
      and taster_key(key.0, plate.taster) == taster_key(id, taster)
      and not @is_canceled(key)
  }

  keys = @plates.all_with_key(it => it.taster, taster_key(id, taster)).keys()
  keys.any(key => not @is_canceled(key))
}

// Returns false, and changes nothing, if the plate already has an answer.
pub fn State.record_answer(edit self, key: PlateKey, answer: Answer) -> Bool {
  claim never panics
  claim result == ((old self).answers.unseal().row(key) is none)
  claim @answers.unseal().row(key) == some((old self).answers.unseal().row(key) else answer)

  if @is_answered(key) { return false }
  @answers.change(answers => answers.insert(key, answer))
  true
}

// The only way for another module to read an answer.
pub fn State.unsealed_answer(self, key: PlateKey) -> Answer? {
  claim never panics
  claim result == if @outcomes.row(key.0) is none { none } else { @answers.unseal().row(key) }

  if @is_closed(key.0) { @answers.unseal().get(key) } else { none }
}

// This many answers always give a verdict, even with the strictest design.
pub const max_plates = 3_000

// Every row stays in memory, where a plate and its answer take up to 3 KB.
pub const max_plates_per_seller = 20_000

pub fn State.plate_count_of(self, seller: Str) -> Int {
  @tastings.all_with_key(it => it.seller, seller).keys().sum(id => Int(@plates.count_under(id)))
}
