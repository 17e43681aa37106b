// Exact binomial probabilities, as fractions of whole numbers. The spec functions define them by
// counting, and the code is proved to agree.
import big { Integer }

pub type Ways = Int where 1 <= it <= 1_000

// One taster is right in `right` of `right + wrong` equally likely ways.
pub data Odds { right: Ways, wrong: Ways }

// The number of equally likely ways for `n` tasters to answer.
pub spec fn all_ways(odds: Odds, n: Int) -> Int {
  claim result > 0

  if n <= 0 { 1 } else { (odds.right + odds.wrong) * all_ways(odds, n - 1) }
}

// In how many of those exactly `k` are right. The last taster is either right or wrong.
pub spec fn ways_exactly(odds: Odds, n: Int, k: Int) -> Int {
  claim result >= 0
  claim if k < 0 or k > max(n, 0) { result == 0 }

  if n <= 0 {
    return if k == 0 { 1 } else { 0 }
  }

  odds.right * ways_exactly(odds, n - 1, k - 1) + odds.wrong * ways_exactly(odds, n - 1, k)
}

pub spec fn ways_at_most(odds: Odds, n: Int, k: Int) -> Int {
  if k < 0 { 0 } else { ways_at_most(odds, n, k - 1) + ways_exactly(odds, n, k) }
}

pub spec fn ways_at_least(odds: Odds, n: Int, k: Int) -> Int {
  all_ways(odds, n) - ways_at_most(odds, n, k - 1)
}

pub data Chance { ways: Integer, out_of: Integer }

pub fn Chance.is_at_most(self, thousandths: Int) -> Bool {
  claim result == (1_000 * @ways.value() <= thousandths * @out_of.value())

  @ways.mul_int(1_000).compare(@out_of.mul_int(thousandths)) <= 0
}

// This rounds, so it's for showing a chance and never for deciding by one.
pub fn Chance.to_float(self) -> F64 {
  @ways.divide_to_float(@out_of) else panic("a chance is between 0 and 1")
}

// The chances around one score, which is a number of right answers. Adding a taster or raising the
// score takes a few operations, so a search over sizes never has to start again.
pub type Tail {
  pub readonly odds: Odds,
  pub readonly tasters: Size,
  pub readonly score: Size,
  all: Integer,
  up_to_score: Integer,
  at_score: Integer,
}
  claim @score <= @tasters
  claim @all.value() == all_ways(@odds, @tasters)
  claim @up_to_score.value() == ways_at_most(@odds, @tasters, @score)
  claim @at_score.value() == ways_exactly(@odds, @tasters, @score)

pub fn Tail.new(odds: Odds, tasters: Size, score: Size) -> Tail {
  require score <= tasters
  claim result.odds == odds and result.tasters == tasters and result.score == score

  one = Integer.from_int(1)
  var tail = Tail { odds, tasters: 0, score: 0, all: one, up_to_score: one, at_score: one }
  for _ in 0..tasters { tail.add_taster() }
  for _ in 0..score { tail.raise_score() }
  tail
}

// The chance of this score or a lower one.
pub fn Tail.at_most(self) -> Chance {
  claim result.ways.value() == ways_at_most(@odds, @tasters, @score)
  claim result.out_of.value() == all_ways(@odds, @tasters)

  Chance { ways: @up_to_score, out_of: @all }
}

// The chance of this score or a higher one.
pub fn Tail.at_least(self) -> Chance {
  claim result.ways.value() == ways_at_least(@odds, @tasters, @score)
  claim result.out_of.value() == all_ways(@odds, @tasters)

  Chance { ways: @all.sub(@up_to_score).add(@at_score), out_of: @all }
}

// The chance of a higher score than this one.
pub fn Tail.above(self) -> Chance {
  claim result.ways.value() == ways_at_least(@odds, @tasters, @score + 1)
  claim result.out_of.value() == all_ways(@odds, @tasters)

  Chance { ways: @all.sub(@up_to_score), out_of: @all }
}

pub fn Tail.add_taster(edit self) {
  claim @odds == old @odds and @tasters == old @tasters + 1 and @score == old @score

  (n, k) = (@tasters + 1, @score)
  proof at_most_with_one_more(@odds, n, k)
  proof down_a_column(@odds, n, k)
  ways_for_one = @odds.right + @odds.wrong
  @all = @all.mul_int(ways_for_one)
  @up_to_score = @up_to_score.mul_int(ways_for_one).sub(@at_score.mul_int(@odds.right))
  @at_score = divide(@at_score.mul_int(@odds.wrong * n), n - k)
  @tasters = n
}

pub fn Tail.raise_score(edit self) {
  require @score < @tasters
  claim @odds == old @odds and @tasters == old @tasters and @score == old @score + 1

  (n, k) = (@tasters, @score)
  proof along_a_row(@odds, n, k)
  @at_score = divide(@at_score.mul_int(@odds.right * (n - k)), @odds.wrong * (k + 1))
  @up_to_score = @up_to_score.add(@at_score)
  @score = k + 1
}

fn divide(number: Integer, divisor: Int) -> Integer {
  require divisor > 0
  claim result.value() * divisor <= number.value() < (result.value() + 1) * divisor

  division = number.div_rem_floor(Integer.from_int(divisor)) else panic("the divisor is positive")
  division.quotient
}

// These two relate neighbors in Pascal's triangle, and show that the divisions above are exact.
proof fn along_a_row(odds: Odds, n: Int, k: Int) {
  require n >= 0
  claim ways_exactly(odds, n, k + 1) * (odds.wrong * (k + 1))
    == ways_exactly(odds, n, k) * (odds.right * (n - k))

  if n > 0 {
    along_a_row(odds, n - 1, k - 1)
    along_a_row(odds, n - 1, k)
  }
}

proof fn down_a_column(odds: Odds, n: Int, k: Int) {
  require n >= 1
  claim ways_exactly(odds, n, k) * (n - k) == ways_exactly(odds, n - 1, k) * (odds.wrong * n)
}

// The last taster only takes the score above `k` if it was exactly `k` and they're right.
pub proof fn at_most_with_one_more(odds: Odds, n: Int, k: Int) {
  require n >= 1
  claim ways_at_most(odds, n, k)
    == (odds.right + odds.wrong) * ways_at_most(odds, n - 1, k)
      - odds.right * ways_exactly(odds, n - 1, k)

  if k >= 0 { at_most_with_one_more(odds, n, k - 1) }
}

// Every way to answer has some score from 0 to `n`.
pub proof fn scores_add_up(odds: Odds, n: Int) {
  require n >= 0
  claim ways_at_most(odds, n, n) == all_ways(odds, n)

  if n > 0 {
    scores_add_up(odds, n - 1)
    at_most_with_one_more(odds, n, n)
  }
}

pub proof fn at_most_grows(odds: Odds, n: Int, low: Int, high: Int) {
  claim if low <= high { ways_at_most(odds, n, low) <= ways_at_most(odds, n, high) }
  decreases max(high - low, 0)

  if low < high { at_most_grows(odds, n, low, high - 1) }
}
