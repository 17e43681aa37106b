// The two tests that a round or a tasting ends with, and the verdict that they give. `ended` is
// always the rounds that were undecided before it.
part proofs/undecided

import ./binomial { Odds }
import ./design { Design, Rounds, RoundSizes, Share }
import ./sequential { SequentialTest, Threshold }

// Someone who can't tell the cheeses apart picks the odd sample one time in three.
const guessing = Odds { right: 1, wrong: 2 }
claim 3 * guessing.right == guessing.right + guessing.wrong

// A taster's odds when this share of customers always finds the odd sample, and the rest guess.
fn noticing(share: Share) -> Odds {
  // In hundredths, the chance of being right is share + (100 - share) / 3.
  claim 300 * result.right
    == (3 * share.units + (100 - share.units)) * (result.right + result.wrong)

  Odds { right: 50 + share.units, wrong: 100 - share.units }
}

// The two ways to ask for a verdict. Ending round r allows r parts of each risk, and closing allows
// them all.
pub type Ending = round | closing

// The difference test: guessing would have passed it at an earlier round, or does this well or
// better, with a chance of at most the allowed part of alpha.
pub spec fn shows_difference(
  design: Design,
  ended: [Size],
  ending: Ending,
  tasters: Int,
  correct: Int,
) -> Bool {
  test = SequentialTest { odds: guessing, risk: design.alpha, rounds: design.rounds }
  test.passes(
    ended,
    if ending is :round { ended.size + 1 } else { design.rounds },
    tasters,
    correct,
  )
}

// The similarity test: if the design's share of customers could tell the cheeses apart, tasters
// would have passed it at an earlier round, or get this many wrong or more, with a chance of at
// most the allowed part of beta.
pub spec fn shows_similarity(
  design: Design,
  ended: [Size],
  ending: Ending,
  tasters: Int,
  correct: Int,
) -> Bool {
  Odds { right, wrong } = noticing(design.noticing_share)
  test = SequentialTest {
    odds: Odds { right: wrong, wrong: right },
    risk: design.beta,
    rounds: design.rounds,
  }

  test.passes(
    ended,
    if ending is :round { ended.size + 1 } else { design.rounds },
    tasters,
    tasters - correct,
  )
}

fn difference_test(design: Design) -> SequentialTest {
  SequentialTest { odds: guessing, risk: design.alpha, rounds: design.rounds }
}

// This test's score is the number of wrong answers.
fn similarity_test(design: Design) -> SequentialTest {
  Odds { right, wrong } = noticing(design.noticing_share)
  SequentialTest {
    odds: Odds { right: wrong, wrong: right },
    risk: design.beta,
    rounds: design.rounds,
  }
}

pub fn parts_allowed(design: Design, ended: RoundSizes, ending: Ending) -> Rounds {
  match ending {
    :round => ended.size + 1
    :closing => design.rounds
  }
}

pub type Verdict = different | similar_enough | undecided

// `passed` comes from the exact chance, of which `p_value` is the nearest float.
pub data Test { p_value: F64, passed: Bool }

pub data Outcome {
  verdict: Verdict,
  tasters: Size,
  correct: Size,
  difference_test: Test,
  similarity_test: Test,
  ending: Ending = :closing,
}

// The outcome says what the two tests say of its score.
pub spec fn is_fair(design: Design, ended: [Size], outcome: Outcome) -> Bool {
  is_different = shows_difference(design, ended, outcome.ending, outcome.tasters, outcome.correct)
  is_similar = shows_similarity(design, ended, outcome.ending, outcome.tasters, outcome.correct)
  outcome.difference_test.passed == is_different
    and outcome.similarity_test.passed == is_similar
    and (outcome.verdict is :different) == is_different
    and (outcome.verdict is :similar_enough) == (is_similar and not is_different)
}

pub fn judge(
  design: Design,
  ended: RoundSizes,
  ending: Ending,
  tasters: Size,
  correct: Size,
) -> Outcome {
  require correct <= tasters
  claim result.tasters == tasters and result.correct == correct and result.ending == ending
  claim is_fair(design, ended, result)

  // Whatever the tests say, an empty stall decides nothing, cheeses that everyone told apart are
  // never similar enough, and cheeses that nobody told apart are never different.
  claim if tasters == 0 { result.verdict is :undecided }
  claim if correct == tasters { result.verdict is not :similar_enough }
  claim if correct == 0 { result.verdict is not :different }

  parts = parts_allowed(design, ended, ending)
  (by_guessing, is_different) = difference_test(design).run(ended, parts, tasters, correct)
  (by_noticing, is_similar) = similarity_test(design).run(ended, parts, tasters, tasters - correct)
  Outcome {
    verdict: verdict_of(is_different, is_similar),
    tasters,
    correct,
    difference_test: Test { p_value: by_guessing.to_float(), passed: is_different },
    similarity_test: Test { p_value: by_noticing.to_float(), passed: is_similar },
    ending,
  }
}

// Both tests pass when a difference is real but few notice it.
table verdict_of(is_different: Bool, is_similar: Bool) -> Verdict {
  true  | _     => :different
  false | true  => :similar_enough
  false | false => :undecided
}

pub spec fn is_undecided(
  design: Design,
  ended: [Size],
  ending: Ending,
  tasters: Int,
  correct: Int,
) -> Bool {
  not shows_difference(design, ended, ending, tasters, correct)
    and not shows_similarity(design, ended, ending, tasters, correct)
}

// How many scores would leave this round undecided. It isn't given the real one, so it tells
// nothing of that.
pub fn undecided_scores(design: Design, ended: RoundSizes, tasters: Size) -> Size {
  claim result == range_list(0, tasters + 1)
    .count(correct => is_undecided(design, ended, :round, tasters, correct))

  parts = parts_allowed(design, ended, :round)
  most_right = Threshold(difference_test(design), ended, parts, tasters)
  most_wrong = Threshold(similarity_test(design), ended, parts, tasters)
  proof undecided_is_between(design, ended, :round, most_right, most_wrong)
  proof count_between(
    design,
    ended,
    tasters,
    tasters - most_wrong.tail.score,
    most_right.tail.score,
    tasters + 1,
  )
  max(most_right.tail.score + most_wrong.tail.score + 1 - tasters, 0)
}

// On closing with this many tasters, every score passes at least one of the tests.
pub spec fn always_decides(design: Design, ended: [Size], tasters: Int) -> Bool {
  every correct in 0..=tasters { not is_undecided(design, ended, :closing, tasters, correct) }
}

// The fewest tasters to add so that closing can't be undecided, whatever they answer. It isn't
// given the score, so it can be shown while a tasting is open.
pub fn further_tasters(design: Design, ended: RoundSizes, tasters: Size) -> Size {
  claim always_decides(design, ended, tasters + result)
  claim every size in tasters..tasters + result { not always_decides(design, ended, size) }

  // These follow the most right answers that fail the difference test, and the most wrong ones that
  // fail the similarity test. No score fails both once there are more tasters than the two
  // together.
  var most_right = Threshold(difference_test(design), ended, design.rounds, tasters)
  var most_wrong = Threshold(similarity_test(design), ended, design.rounds, tasters)
  loop {
    // Every size that the search has passed leaves some score undecided.
    invariant every size in tasters..most_right.tail.tasters {
      not always_decides(design, ended, size)
    }

    size = most_right.tail.tasters
    proof undecided_is_between(design, ended, :closing, most_right, most_wrong)
    if size > most_right.tail.score + most_wrong.tail.score { return size - tasters }
    prove is_undecided(design, ended, :closing, size, most_right.tail.score)
    most_right.add_taster()
    most_wrong.add_taster()
  }
}
