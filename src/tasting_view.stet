// What a seller is shown of one tasting, when she starts it, looks at it or tries for a verdict.
import json { Json }
import ./design { Design, Risk, Rounds, RoundSizes }
import ./state { State, Tasting }
import ./verdict { Outcome, Test, Verdict }

// `allowed` is the float nearest to the highest chance that would have passed.
pub data TestView { p_value: F64, allowed: F64, passed: Bool }

pub data ResultView {
  verdict: Verdict,
  tasters: Int,
  correct: Int,
  difference_test: TestView,
  similarity_test: TestView,
}

spec fn TestView.is_of(self, test: Test) -> Bool {
  identical(@p_value, test.p_value) and @passed == test.passed
}

spec fn ResultView.is_of(self, outcome: Outcome) -> Bool {
  @verdict == outcome.verdict
    and @tasters == outcome.tasters
    and @correct == outcome.correct
    and @difference_test.is_of(outcome.difference_test)
    and @similarity_test.is_of(outcome.similarity_test)
}

fn test_view(test: Test, risk: Risk, parts: Rounds, rounds: Rounds) -> TestView {
  allowed = F64(parts * risk.units) / F64(1_000 * rounds)
  TestView { p_value: test.p_value, allowed, passed: test.passed }
}

fn result_view(tasting: Tasting, outcome: Outcome) -> ResultView {
  Design { alpha, beta, rounds, .. } = tasting.design
  parts = verdict.parts_allowed(tasting.design, tasting.undecided_rounds, outcome.ending)
  ResultView {
    verdict: outcome.verdict,
    tasters: outcome.tasters,
    correct: outcome.correct,
    difference_test: test_view(outcome.difference_test, alpha, parts, rounds),
    similarity_test: test_view(outcome.similarity_test, beta, parts, rounds),
  }
}

// The result is null until the tasting closes.
pub data TastingView {
  id: Text,
  cheese_a: Text,
  cheese_b: Text,
  design: Design,
  plates: Int,
  answers: Size,
  undecided_rounds: RoundSizes,
  further_tasters: Int,
  result: ResultView?,
}

pub TastingView is Json { writes_null = true }

pub spec fn TastingView.is_as_saved(self, state: State, id: Str) -> Bool {
  state.tastings.row(id) is some(tasting)
    and @plates == state.plates.count_in(:under(id))
    and @answers == state.saved_answer_count(id)
    and @is_of(id, tasting, state.outcome(id))
}

// Unless there's a verdict, `further_tasters` is the fewest more answers after which closing leaves
// no score undecided.
spec fn TastingView.is_of(self, id: Str, tasting: Tasting, saved: Outcome?) -> Bool {
  @id == id
    and @cheese_a == tasting.cheese_a
    and @cheese_b == tasting.cheese_b
    and @design == tasting.design
    and @undecided_rounds == tasting.undecided_rounds
    and match (@result, saved) {
      (some(shown), some(outcome)) => shown.is_of(outcome)
      (shown, outcome) => shown is none and outcome is none
    }
    and if @result?.verdict is some(:different | :similar_enough) {
      @further_tasters == 0
    } else {
      @further_tasters >= 0
        and verdict.always_decides(@design, @undecided_rounds, @answers + @further_tasters)
        and every size in @answers..@answers + @further_tasters {
          not verdict.always_decides(@design, @undecided_rounds, size)
        }
    }
}

pub fn TastingView.of(state: State, id: Str, tasting: Tasting) -> TastingView {
  TastingView(id, tasting, state.plates.count_under(id), state.answer_count(id), state.outcome(id))
}

pub fn TastingView.new(
  id: Str,
  tasting: Tasting,
  plates: Size,
  answers: Size,
  outcome: Outcome?,
) -> TastingView {
  claim result.is_of(id, tasting, outcome) and (result.plates, result.answers) == (plates, answers)

  Tasting { cheese_a, cheese_b, design, undecided_rounds, .. } = tasting
  is_decided = outcome is some(known) and known.verdict is not :undecided
  TastingView {
    id,
    cheese_a,
    cheese_b,
    design,
    plates,
    answers,
    undecided_rounds,
    further_tasters: if is_decided {
      0
    } else {
      verdict.further_tasters(design, undecided_rounds, answers)
    },
    result: outcome.map(known => result_view(tasting, known)),
  }
}
