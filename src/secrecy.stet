// Proves that no reply gives away a pick, a description or a score of a tasting that's open,
// except that a round was undecided. Nothing calls this code, and `stet prove` proves it.
//
// Each function runs one step of a route, with any arguments and as any user, on two States that
// differ only under the seal. src/main.stet keeps all other code away from the answers.
import error
import ./access
import ./helper
import ./judging
import ./paging { Wanted }
import ./seller { NewTasting }
import ./seller_lists
import ./state { Plate, PlateKey, State, Try }
import ./taster { NewAnswer }
import ./verdict { Ending }

type Reply<T> = sent(T) | refused(error.Error)

inline fn reply_to<T>(edit state: State, call: fn(edit State) -> T fails error.Error) -> Reply<T> {
  :sent(call(edit state) catch refusal { return :refused(refusal) })
}

// Both get the same reply or the same refusal. Afterward they still differ only under the seal, so
// no write has copied a secret to where a later request could find it.
inline fn are_alike<T>(
  edit a: State,
  edit b: State,
  call: fn(edit State) -> T fails error.Error,
) -> ProofOnly<Bool> {
  in_a = reply_to(edit a, call)
  in_b = reply_to(edit b, call)
  proof_only(identical(in_a, in_b) and a.differs_only_under_seal(b))
}

pub fn starting_tells_nothing(
  edit a: State,
  edit b: State,
  user: Str,
  id: Str,
  new: NewTasting,
) -> ProofOnly<Bool> fails nothing {
  proved require a.differs_only_under_seal(b)
  claim result

  are_alike(edit a, edit b, (edit state) => seller.start_tasting(edit state, user, id, new))
}

pub fn listing_tastings_tells_nothing(
  edit a: State,
  edit b: State,
  user: Str,
  wanted: Wanted,
) -> ProofOnly<Bool> fails nothing {
  proved require a.differs_only_under_seal(b)
  claim result

  are_alike(edit a, edit b, (edit state) => seller_lists.tastings_page(state, user, wanted))
}

pub fn showing_a_tasting_tells_nothing(
  edit a: State,
  edit b: State,
  user: Str,
  id: Str,
) -> ProofOnly<Bool> fails nothing {
  proved require a.differs_only_under_seal(b)
  claim result

  are_alike(edit a, edit b, (edit state) => seller.look_at_tasting(state, user, id))
}

// The store may refuse a write for its size. So the write that makes a try count has to save the
// same rows, and the same reply, whatever the score is.
pub fn trying_tells_nothing(
  edit a: State,
  edit b: State,
  user: Str,
  id: Str,
  ending: Ending,
) -> ProofOnly<Bool> fails nothing {
  proved require a.differs_only_under_seal(b)
  claim result

  are_alike(edit a, edit b, (edit state) => judging.add_try(edit state, user, id, ending))
}

// Without a try nothing is judged, and an undecided round is the same for every score that leaves
// it undecided.
pub fn staying_open_tells_nothing_more(edit a: State, edit b: State, id: Str) -> ProofOnly<Bool>
    fails nothing {
  proved require a.differs_only_under_seal(b)
  proved require if a.unjudged.row(id) is some(tried) {
    tried.ending is :round and a.is_round_undecided(id) and b.is_round_undecided(id)
  }

  claim result

  a.judge_try(id)
  b.judge_try(id)

  // Neither saves an outcome, and both add the same round.
  prove identical(a.outcome(id), (old a).outcome(id))
    and identical(b.outcome(id), (old b).outcome(id))
  prove identical(a.tastings.row(id), b.tastings.row(id))
  proof_only(a.differs_only_under_seal(b))
}

// If a try closes a tasting, that brings out its score, and nothing about any other.
pub fn judging_tells_nothing_more(edit a: State, edit b: State, id: Str) -> ProofOnly<Bool>
    fails nothing {
  proved require a.differs_only_under_seal(b) and a.has_same_answers(b, id)
  claim result

  proof state.same_answers_are_listed_alike(a, b, id)
  a.judge_try(id)
  b.judge_try(id)

  // Both count the same score, so they save the same outcome, or none.
  prove a.outcome(id)?.tasters == b.outcome(id)?.tasters
  prove a.outcome(id)?.correct == b.outcome(id)?.correct
  prove identical(a.outcome(id), b.outcome(id))
  prove identical(a.tastings, b.tastings) and identical(a.unjudged, b.unjudged)
  proof_only(a.differs_only_under_seal(b))
}

pub fn replying_to_a_try_tells_nothing(
  edit a: State,
  edit b: State,
  user: Str,
  id: Str,
  tried: Try,
) -> ProofOnly<Bool> fails nothing {
  proved require a.differs_only_under_seal(b)
  claim result

  are_alike(edit a, edit b, (edit state) => judging.view_after(state, user, id, tried))
}

// This leaves out a closed tasting's own seller. `answers_page` claims that she's shown only that
// tasting's answers.
pub fn listing_answers_tells_nothing(
  edit a: State,
  edit b: State,
  user: Str,
  id: Str,
  wanted: Wanted,
) -> ProofOnly<Bool> fails nothing {
  proved require a.differs_only_under_seal(b)
  proved require not (a.is_closed(id) and a.is_seller_of(user, id))
  claim result

  are_alike(edit a, edit b, (edit state) => seller_lists.answers_page(state, user, id, wanted))
}

pub fn asking_for_a_plate_tells_nothing(
  edit a: State,
  edit b: State,
  user: Str,
  name: Str,
) -> ProofOnly<Bool> fails nothing {
  proved require a.differs_only_under_seal(b)
  claim result

  are_alike(edit a, edit b, (edit state) => {
    helper.check_may_serve(state, user, name)
    helper.unfinished_block(state, access.helped_tasting(state, user).0)
  })
}

pub fn serving_tells_nothing(
  edit a: State,
  edit b: State,
  user: Str,
  plate: Plate,
) -> ProofOnly<Bool> fails nothing {
  proved require a.differs_only_under_seal(b)
  claim result

  are_alike(edit a, edit b, (edit state) => helper.add_plate(edit state, user, plate))
}

pub fn repeating_a_plate_tells_nothing(
  edit a: State,
  edit b: State,
  user: Str,
  number: Int,
) -> ProofOnly<Bool> fails nothing {
  proved require a.differs_only_under_seal(b)
  claim result

  are_alike(edit a, edit b, (edit state) => helper.check_not_canceled(state, user, number))
}

pub fn canceling_tells_nothing(
  edit a: State,
  edit b: State,
  user: Str,
  number: Int,
) -> ProofOnly<Bool> fails nothing {
  proved require a.differs_only_under_seal(b)
  claim result

  are_alike(edit a, edit b, (edit state) => helper.cancel_plate(edit state, user, number))
}

pub fn listing_plates_tells_nothing(
  edit a: State,
  edit b: State,
  user: Str,
  wanted: Wanted,
) -> ProofOnly<Bool> fails nothing {
  proved require a.differs_only_under_seal(b)
  claim result

  are_alike(edit a, edit b, (edit state) => helper.plates_page(state, user, wanted))
}

pub fn showing_a_ticket_tells_nothing(edit a: State, edit b: State, ticket: Str) -> ProofOnly<Bool>
    fails nothing {
  proved require a.differs_only_under_seal(b)
  claim result

  are_alike(edit a, edit b, (edit state) => taster.ticket_view(state, ticket))
}

// The taster may also send a right pick to one State and a wrong pick to the other, with any two
// descriptions. So the reply doesn't say which was right, and what's sent is only saved under seal.
pub fn answering_tells_nothing(
  edit a: State,
  edit b: State,
  ticket: Str,
  sent_to_a: NewAnswer,
  sent_to_b: NewAnswer,
) -> ProofOnly<Bool> fails nothing {
  proved require a.differs_only_under_seal(b)
  proved require every key: PlateKey {
    if a.plates.row(key) is some(plate) and plate.ticket == ticket {
      plate.layout.codes.has(sent_to_a.code) == plate.layout.codes.has(sent_to_b.code)
    }
  }

  claim result

  in_a = reply_to(edit a, (edit state) => taster.save_answer(edit state, ticket, sent_to_a))
  in_b = reply_to(edit b, (edit state) => taster.save_answer(edit state, ticket, sent_to_b))
  proof_only(identical(in_a, in_b) and a.differs_only_under_seal(b))
}
