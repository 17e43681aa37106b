// Proves what takes several steps: that only the odd cheese scores, that no taster scores twice,
// and that every try at a verdict counts. Nothing calls this code, and `stet prove` proves it.
import ./access
import ./answer { Description }
import ./helper { PlateView }
import ./judging
import ./state { PlateKey, State }
import ./tasting_view { TastingView }
import ./taster { NewAnswer }
import ./verdict { Ending }

pub type SampleIndex = Int where 0 <= it < 3

// A taster who sends a sample's code is counted as right if, and only if, the helper was told to
// put that cheese on the plate just once.
pub fn only_the_odd_cheese_scores(
  edit state: State,
  id: Str,
  shown: PlateView,
  chosen: SampleIndex,
  description: Description,
) -> ProofOnly<Bool> fails nothing {
  proved require shown.is_as_saved(state, id)
  proved require state.tastings.row(id) is some(tasting)
    and tasting.cheese_a != tasting.cheese_b
    and tasting.is_ticket_in_force(shown.number)
  proved require state.canceled_by_helper.row((id, shown.number)) is none
  claim result

  sample = shown.samples[chosen]
  taster.save_answer(edit state, shown.ticket, NewAnswer {
    code: sample.code,
    description,
  }) catch _ {
    return proof_only(state.is_closed(id) or shown.is_answered)
  }

  key = (id, shown.number)
  is_alone = shown.samples.count(other => other.cheese == sample.cheese) == 1
  proof_only(state.saved_answer(key) is some(answer) and state.is_right(key, answer) == is_alone)
}

// If a plate's taster could be served again, that plate has no answer, and its ticket gives none.
pub fn no_taster_scores_twice(
  edit state: State,
  user: Str,
  key: PlateKey,
  sent: NewAnswer,
) -> ProofOnly<Bool> fails nothing {
  proved require access.tasting_helped_by(user) is some(id) and id == key.0
  claim result

  plate = state.plates.get(key) else return proof_only(true)
  helper.check_may_serve(state, user, plate.taster) catch _ { return proof_only(true) }
  taster.save_answer(edit state, plate.ticket, sent) catch _ {}
  proof_only(state.saved_answer(key) is none)
}

// Every try ends either as one more undecided round or as the outcome, and its reply shows which.
// This runs the three steps of src/judging.stet in order. That its routes do so is only tested.
pub fn every_try_counts(edit state: State, user: Str, id: Str, ending: Ending) -> TastingView {
  claim if succeeds { result.is_as_saved(state, id) }
  claim if succeeds and (old state).tastings.row(id) is some(was) {
    if ending is :round and (old state).is_round_undecided(id) {
      not state.is_closed(id) and result.undecided_rounds == was.undecided_rounds + [result.answers]
    } else {
      state.is_fairly_judged(id, ending) and result.undecided_rounds == was.undecided_rounds
    }
  }

  tried = judging.add_try(edit state, user, id, ending)
  state.judge_try(id)
  judging.view_after(state, user, id, tried)
}
