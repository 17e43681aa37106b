// Why one score divides those that fail a test from those that pass.
part of sequential

proof fn higher_scores_pass(
  test: SequentialTest,
  ceilings: [Ceiling],
  parts: Int,
  n: Int,
  low: Int,
  high: Int,
) {
  claim if low <= high and test.passes_under(ceilings, parts, n, low) {
    test.passes_under(ceilings, parts, n, high)
  }
}

pub proof fn passes_above(threshold: Threshold, score: Int) {
  claim threshold.test.passes(threshold.ended, threshold.parts, threshold.tail.tasters, score)
    == (score > threshold.tail.score)

  Threshold { test, parts, tail, .. } = threshold
  higher_scores_pass(test, tail.ceilings, parts, tail.tasters, score, tail.score)
  higher_scores_pass(test, tail.ceilings, parts, tail.tasters, tail.score + 1, score)
}

proof fn is_highest_failing(
  test: SequentialTest,
  ceilings: [Ceiling],
  parts: Int,
  n: Int,
  k: Int,
  top: Int,
) {
  require 0 <= k <= top
  require not test.passes_under(ceilings, parts, n, k), test.passes_under(ceilings, parts, n, k + 1)
  claim test.highest_failing(ceilings, parts, n, top) == k

  if top > k { is_highest_failing(test, ceilings, parts, n, k, top - 1) }
}

// A taster who doesn't score can't make the test pass.
proof fn still_fails(test: SequentialTest, ceilings: [Ceiling], parts: Int, n: Int, k: Int) {
  require n >= 0, every ceiling in ceilings { ceiling.tasters <= n }
  require not test.passes_under(ceilings, parts, n, k)
  claim not test.passes_under(ceilings, parts, n + 1, k)

  binomial.at_most_with_one_more(test.odds, ceilings, n + 1, k - 1)
}
