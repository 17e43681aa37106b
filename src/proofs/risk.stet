// Proves that all of a test's tries together keep to its risk. This counts the ways to answer
// afresh, from nothing but which scores pass, so it doesn't take the p-values or the ceilings on
// trust.
part of sequential

// The seller ends a round at each of these sizes, and then closes, unless there's a verdict first.
// She learns nothing else meanwhile, so whatever she does comes to such a plan.
pub data Plan { ended: RoundSizes, closed_at: Size }

spec fn is_rising(sizes: [Size]) -> Bool {
  every later in 0..sizes.size {
    every earlier in 0..later { sizes[earlier] < sizes[later] }
  }
}

spec fn passes_a_round(test: SequentialTest, ended: [Size], n: Int, k: Int) -> Bool {
  tasters = ended.last() else return false
  earlier = ended[..ended.size - 1]
  passes_a_round(test, earlier, n, k) or (n == tasters and test.passes(earlier, ended.size, n, k))
}

// In how many ways `n` tasters score `k`, and no try so far has passed.
spec fn ways_unpassed(test: SequentialTest, plan: Plan, n: Int, k: Int) -> Int {
  if passes_a_round(test, plan.ended, n, k) { return 0 }
  if n == plan.closed_at and test.passes(plan.ended, test.rounds, n, k) { return 0 }
  if n <= 0 {
    return if k == 0 { 1 } else { 0 }
  }

  test.odds.right * ways_unpassed(test, plan, n - 1, k - 1)
    + test.odds.wrong * ways_unpassed(test, plan, n - 1, k)
}

spec fn ways_never_passed(test: SequentialTest, plan: Plan, up_to: Int) -> Int {
  if up_to < 0 { return 0 }
  ways_never_passed(test, plan, up_to - 1) + ways_unpassed(test, plan, plan.closed_at, up_to)
}

// Whenever the rounds end, luck passes any try at all with a chance of at most the risk.
pub proof fn luck_rarely_passes(test: SequentialTest, plan: Plan) {
  require plan.ended.size < test.rounds, is_rising(plan.ended)
  require every tasters in plan.ended { tasters <= plan.closed_at }

  spec all = all_ways(test.odds, plan.closed_at)
  claim 1_000 * (all - ways_never_passed(test, plan, plan.closed_at)) <= test.risk.units * all

  never_passed_is_at_most(test, plan, plan.closed_at)
  stays_within_parts(test, plan.ended, test.rounds, plan.closed_at)
}

// Even if every score fails a try, the rounds before it haven't used more than it's allowed.
proof fn stays_within_parts(test: SequentialTest, ended: [Size], parts: Int, n: Int) {
  require is_rising(ended), ended.size <= parts, n >= 0, every tasters in ended { tasters <= n }

  spec ceilings = test.ceilings_of(ended)
  claim test.passes_under(ceilings, parts, n, test.highest_failing(ceilings, parts, n, n) + 1)

  decreases (ended.size, n, 1)

  earlier_rounds_fit(test, ended, n)
  passes_above_highest(test, ceilings, parts, n, n)
}

proof fn earlier_rounds_fit(test: SequentialTest, ended: [Size], n: Int) {
  require is_rising(ended), n >= 0, every tasters in ended { tasters <= n }

  spec ceilings = test.ceilings_of(ended)
  claim test.passes_under(ceilings, ended.size, n, n + 1)

  decreases (ended.size, n, 0)

  last = ended.last() else return binomial.scores_add_up(test.odds, n)
  earlier = ended[..ended.size - 1]
  if n > last {
    earlier_rounds_fit(test, ended, n - 1)
    binomial.at_most_with_one_more(test.odds, ceilings, n, n)
    prove ways_at_least(test.odds, ceilings, n, n + 1)
      == (test.odds.right + test.odds.wrong) * ways_at_least(test.odds, ceilings, n - 1, n)
  } else {
    stays_within_parts(test, earlier, ended.size, n)
    cuts_the_total(test.odds, test.ceilings_of(earlier), ceilings[earlier.size], n)
  }
}

proof fn passes_above_highest(
  test: SequentialTest,
  ceilings: [Ceiling],
  parts: Int,
  n: Int,
  top: Int,
) {
  require top >= 0, test.passes_under(ceilings, parts, n, top + 1)
  claim test.passes_under(ceilings, parts, n, test.highest_failing(ceilings, parts, n, top) + 1)
}

// A new ceiling takes away just the scores above it.
proof fn cuts_the_total(odds: Odds, earlier: [Ceiling], added: Ceiling, k: Int) {
  claim ways_at_most(odds, earlier + [added], added.tasters, k)
    == ways_at_most(odds, earlier, added.tasters, min(k, added.score))

  if k >= 0 { cuts_the_total(odds, earlier, added, k - 1) }
}

proof fn passes_just_above_highest(
  test: SequentialTest,
  ended: [Size],
  parts: Int,
  n: Int,
  k: Int,
) {
  require is_rising(ended), ended.size <= parts <= test.rounds
  require n >= 0, every tasters in ended { tasters <= n }

  spec ceilings = test.ceilings_of(ended)
  spec top = test.highest_failing(ceilings, parts, n, n)
  claim test.passes(ended, parts, n, k) == (k > top)

  stays_within_parts(test, ended, parts, n)
  highest_fails(test, ceilings, parts, n, n)
  higher_scores_pass(test, ceilings, parts, n, k, top)
  higher_scores_pass(test, ceilings, parts, n, top + 1, k)
}

proof fn highest_fails(test: SequentialTest, ceilings: [Ceiling], parts: Int, n: Int, top: Int) {
  require 0 <= parts <= test.rounds
  claim not test.passes_under(ceilings, parts, n, test.highest_failing(ceilings, parts, n, top))

  if top > 0 { highest_fails(test, ceilings, parts, n, top - 1) }
}

// Going over a ceiling is the same as passing at the end of a round.
pub proof fn ceilings_are_the_rounds(test: SequentialTest, ended: [Size], n: Int, k: Int) {
  require is_rising(ended), ended.size <= test.rounds
  claim is_over(test.ceilings_of(ended), n, k) == passes_a_round(test, ended, n, k)

  if ended.last() is some(last) {
    earlier = ended[..ended.size - 1]
    ceilings_are_the_rounds(test, earlier, n, k)
    passes_just_above_highest(test, earlier, ended.size, last, k)
  }
}

proof fn unpassed_is_under_ceilings(test: SequentialTest, plan: Plan, n: Int, k: Int) {
  require is_rising(plan.ended), plan.ended.size <= test.rounds, n <= plan.closed_at
  claim ways_unpassed(test, plan, n, k)
    == if n == plan.closed_at and test.passes(plan.ended, test.rounds, n, k) {
      0
    } else {
      ways_exactly(test.odds, test.ceilings_of(plan.ended), n, k)
    }

  ceilings_are_the_rounds(test, plan.ended, n, k)
  if n > 0 {
    unpassed_is_under_ceilings(test, plan, n - 1, k - 1)
    unpassed_is_under_ceilings(test, plan, n - 1, k)
  }
}

proof fn never_passed_is_at_most(test: SequentialTest, plan: Plan, k: Int) {
  require is_rising(plan.ended), plan.ended.size <= test.rounds
  require every tasters in plan.ended { tasters <= plan.closed_at }

  spec ceilings = test.ceilings_of(plan.ended)
  spec top = test.highest_failing(ceilings, test.rounds, plan.closed_at, plan.closed_at)
  claim ways_never_passed(test, plan, k)
    == ways_at_most(test.odds, ceilings, plan.closed_at, min(k, top))

  unpassed_is_under_ceilings(test, plan, plan.closed_at, k)
  passes_just_above_highest(test, plan.ended, test.rounds, plan.closed_at, k)
  if k >= 0 { never_passed_is_at_most(test, plan, k - 1) }
}
