// The two tests that a tasting ends with, and the verdict that they give.
import json { Json }
import ./binomial { all_ways, Odds, Tail, ways_at_least, ways_at_most }
import ./design { Design, Share }

// Someone who can't tell the cheeses apart picks the odd sample one time in three.
const guessing = Odds { right: 1, wrong: 2 }
claim 3 * guessing.right == guessing.right + guessing.wrong

// A taster's odds when this share of customers always finds the odd sample, and the rest guess.
fn noticing(share: Share) -> Odds {
  // In hundredths, the chance of being right is share + (100 - share) / 3.
  claim 300 * result.right
    == (3 * share.units + (100 - share.units)) * (result.right + result.wrong)

  Odds { right: 50 + share.units, wrong: 100 - share.units }
}

// The difference test: guessing does this well, or better, with a chance of at most alpha.
pub spec fn shows_difference(design: Design, tasters: Int, correct: Int) -> Bool {
  1_000 * ways_at_least(guessing, [], tasters, correct)
    <= design.alpha.units * all_ways(guessing, tasters)
}

// The similarity test: if the design's share of customers could tell the cheeses apart, tasters
// would do this badly, or worse, with a chance of at most beta.
pub spec fn shows_similarity(design: Design, tasters: Int, correct: Int) -> Bool {
  odds = noticing(design.noticing_share)
  1_000 * ways_at_most(odds, [], tasters, correct) <= design.beta.units * all_ways(odds, tasters)
}

pub type Verdict = different | similar_enough | undecided

// `passed` comes from the exact chance, of which `p_value` is the nearest float.
pub data Test { p_value: F64, passed: Bool }

pub data Outcome is Json {
  verdict: Verdict,
  tasters: Size,
  correct: Size,
  difference_test: Test,
  similarity_test: Test,
}

// The outcome says what the two tests say of its score.
pub spec fn is_fair(design: Design, outcome: Outcome) -> Bool {
  is_different = shows_difference(design, outcome.tasters, outcome.correct)
  is_similar = shows_similarity(design, outcome.tasters, outcome.correct)
  outcome.difference_test.passed == is_different
    and outcome.similarity_test.passed == is_similar
    and (outcome.verdict is :different) == is_different
    and (outcome.verdict is :similar_enough) == (is_similar and not is_different)
}

pub fn judge(design: Design, tasters: Size, correct: Size) -> Outcome {
  require correct <= tasters
  claim result.tasters == tasters and result.correct == correct
  claim is_fair(design, result)

  // Whatever the tests say, an empty stall decides nothing, cheeses that everyone told apart are
  // never similar enough, and cheeses that nobody told apart are never different.
  claim if tasters == 0 { result.verdict is :undecided }
  claim if correct == tasters { result.verdict is not :similar_enough }
  claim if correct == 0 { result.verdict is not :different }

  proof binomial.scores_add_up(noticing(design.noticing_share), tasters)
  by_guessing = Tail(guessing, [], tasters, correct).at_least()
  by_noticing = Tail(noticing(design.noticing_share), [], tasters, correct).at_most()
  is_different = by_guessing.is_at_most(design.alpha.units, 1_000)
  is_similar = by_noticing.is_at_most(design.beta.units, 1_000)
  Outcome {
    verdict: verdict_of(is_different, is_similar),
    tasters,
    correct,
    difference_test: Test { p_value: by_guessing.to_float(), passed: is_different },
    similarity_test: Test { p_value: by_noticing.to_float(), passed: is_similar },
  }
}

// Both tests pass when a difference is real but few notice it.
table verdict_of(is_different: Bool, is_similar: Bool) -> Verdict {
  true  | _     => :different
  false | true  => :similar_enough
  false | false => :undecided
}

// With this many tasters, every score passes at least one of the tests.
pub spec fn always_decides(design: Design, tasters: Int) -> Bool {
  every correct in 0..=tasters {
    shows_difference(design, tasters, correct) or shows_similarity(design, tasters, correct)
  }
}

// The fewest tasters to add so that the verdict can't be undecided, whatever they answer. It isn't
// given the score, so it can be shown while a tasting is open.
pub fn further_tasters(design: Design, tasters: Size) -> Size {
  claim always_decides(design, tasters + result)
  claim every size in tasters..tasters + result { not always_decides(design, size) }

  // Both tails follow the highest score that fails the difference test. If that one passes the
  // similarity test, so do all below it.
  odds = noticing(design.noticing_share)
  var by_guessing = Tail(guessing, [], tasters, 0), by_noticing = Tail(odds, [], tasters, 0)
  loop {
    invariant by_noticing.tasters == by_guessing.tasters and by_noticing.score == by_guessing.score
    invariant not shows_difference(design, by_guessing.tasters, by_guessing.score)

    // Every size that the search has passed leaves some score undecided.
    invariant every size in tasters..by_guessing.tasters { not always_decides(design, size) }

    (size, score) = (by_guessing.tasters, by_guessing.score)
    if not by_guessing.above().is_at_most(design.alpha.units, 1_000) {
      by_guessing.raise_score()
      by_noticing.raise_score()
    } else if by_noticing.at_most().is_at_most(design.beta.units, 1_000) {
      proof no_score_is_left_between(design, size, score)
      return size - tasters
    } else {
      proof binomial.at_most_with_one_more(guessing, [], size + 1, score - 1)
      by_guessing.add_taster()
      by_noticing.add_taster()
    }
  }
}

proof fn no_score_is_left_between(design: Design, tasters: Int, score: Int) {
  require shows_similarity(design, tasters, score), shows_difference(design, tasters, score + 1)
  claim always_decides(design, tasters)

  prove every correct in 0..=tasters {
    shows_difference(design, tasters, correct) or shows_similarity(design, tasters, correct)
  } by {
    binomial.at_most_grows(noticing(design.noticing_share), [], tasters, correct, score)
    binomial.at_most_grows(guessing, [], tasters, score, correct - 1)
  }
}
