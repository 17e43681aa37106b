// Facts about the numbers of ways to answer.
part of binomial

proof fn all_ways_is_a_power(odds: Odds, n: Int) {
  claim all_ways(odds, n) == big.power(odds.right + odds.wrong, n)
}

proof fn paths_weigh_the_same(odds: Odds, ceilings: [Ceiling], n: Int, k: Int) {
  require n >= 0
  claim ways_exactly(odds, ceilings, n, k) == path_count(ceilings, n, k) * weight_of(odds, n, k)

  if n > 0 {
    paths_weigh_the_same(odds, ceilings, n - 1, k - 1)
    paths_weigh_the_same(odds, ceilings, n - 1, k)

    // The last taster multiplies a path's weight by her ways to be right,
    prove if k > 0 {
      weight_of(odds, n, k) == odds.right * weight_of(odds, n - 1, k - 1)
    }

    // or by her ways to be wrong.
    prove if k < n {
      weight_of(odds, n, k) == odds.wrong * weight_of(odds, n - 1, k)
    }
  }
}

proof fn weight_along_a_row(odds: Odds, n: Int, k: Int) {
  require 0 <= k < n
  claim weight_of(odds, n, k + 1) * odds.wrong == weight_of(odds, n, k) * odds.right
}

// These two relate neighbors in Pascal's triangle, and show that Tail's divisions are exact.
proof fn along_a_row(odds: Odds, n: Int, k: Int) {
  require n >= 0
  claim ways_exactly(odds, [], n, k + 1) * (odds.wrong * (k + 1))
    == ways_exactly(odds, [], n, k) * (odds.right * (n - k))

  if n > 0 {
    along_a_row(odds, n - 1, k - 1)
    along_a_row(odds, n - 1, k)
  }
}

proof fn down_a_column(odds: Odds, n: Int, k: Int) {
  require n >= 1
  claim ways_exactly(odds, [], n, k) * (n - k)
    == ways_exactly(odds, [], n - 1, k) * (odds.wrong * n)
}

// The last taster only takes the score above `k` if it was exactly `k` and they're right.
pub proof fn at_most_with_one_more(odds: Odds, ceilings: [Ceiling], n: Int, k: Int) {
  require n >= 1, not is_over(ceilings, n, k)
  claim ways_at_most(odds, ceilings, n, k)
    == (odds.right + odds.wrong) * ways_at_most(odds, ceilings, n - 1, k)
      - odds.right * ways_exactly(odds, ceilings, n - 1, k)

  if k >= 0 { at_most_with_one_more(odds, ceilings, n, k - 1) }
}

// Every way to answer has some score from 0 to `n`.
pub proof fn scores_add_up(odds: Odds, n: Int) {
  require n >= 0
  claim ways_at_most(odds, [], n, n) == all_ways(odds, n)

  if n > 0 {
    scores_add_up(odds, n - 1)
    at_most_with_one_more(odds, [], n, n)
  }
}

pub proof fn at_most_grows(odds: Odds, ceilings: [Ceiling], n: Int, low: Int, high: Int) {
  claim if low <= high {
    ways_at_most(odds, ceilings, n, low) <= ways_at_most(odds, ceilings, n, high)
  }

  decreases max(high - low, 0)

  if low < high { at_most_grows(odds, ceilings, n, low, high - 1) }
}
