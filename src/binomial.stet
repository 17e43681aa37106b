// Exact binomial probabilities, as fractions of whole numbers. The spec functions define them by
// counting, and the code is proved to agree.
part proofs/counting

import big { Integer }
import ./paths { Ceiling, divide, is_over, path_count, Paths }

pub type Ways = Int where 1 <= it <= 1_000

// One taster is right in `right` of `right + wrong` equally likely ways.
pub data Odds { right: Ways, wrong: Ways }

// The number of equally likely ways for `n` tasters to answer.
pub spec fn all_ways(odds: Odds, n: Int) -> Int {
  claim result > 0

  if n <= 0 { 1 } else { (odds.right + odds.wrong) * all_ways(odds, n - 1) }
}

// In how many of those exactly `k` are right, and the score stayed under every ceiling. The last
// taster is either right or wrong.
pub spec fn ways_exactly(odds: Odds, ceilings: [Ceiling], n: Int, k: Int) -> Int {
  claim result >= 0
  claim if k < 0 or k > max(n, 0) { result == 0 }

  if is_over(ceilings, n, k) { return 0 }
  if n <= 0 {
    return if k == 0 { 1 } else { 0 }
  }

  odds.right * ways_exactly(odds, ceilings, n - 1, k - 1)
    + odds.wrong * ways_exactly(odds, ceilings, n - 1, k)
}

pub spec fn ways_at_most(odds: Odds, ceilings: [Ceiling], n: Int, k: Int) -> Int {
  if k < 0 {
    0
  } else {
    ways_at_most(odds, ceilings, n, k - 1) + ways_exactly(odds, ceilings, n, k)
  }
}

// In how many `k` or more are right, or the score went over a ceiling.
pub spec fn ways_at_least(odds: Odds, ceilings: [Ceiling], n: Int, k: Int) -> Int {
  all_ways(odds, n) - ways_at_most(odds, ceilings, n, k - 1)
}

pub data Chance { ways: Integer, out_of: Integer }

pub fn Chance.is_at_most(self, ways: Int, out_of: Int) -> Bool {
  claim result == (out_of * @ways.value() <= ways * @out_of.value())

  @ways.mul_int(out_of).compare(@out_of.mul_int(ways)) <= 0
}

// This rounds, so it's for showing a chance and never for deciding by one.
pub fn Chance.to_float(self) -> F64 {
  @ways.divide_to_float(@out_of) else panic("a chance is between 0 and 1")
}

// The chances around one score, which is a number of right answers. Adding a taster or raising the
// score builds on the last step, so a search over sizes never has to start again.
pub type Tail {
  pub readonly odds: Odds,
  pub readonly ceilings: List<Ceiling>,
  pub readonly tasters: Size,
  pub readonly score: Size,
  all: Integer,
  up_to_score: Integer,
  at_score: Integer,
  weighted: WeightedPaths?,  // Without ceilings, there's a quicker way to the next `at_score`.
}
  claim @score <= @tasters and every ceiling in @ceilings { ceiling.tasters <= @tasters }
  claim @all.value() == all_ways(@odds, @tasters)
  claim @up_to_score.value() == ways_at_most(@odds, @ceilings, @tasters, @score)
  claim @at_score.value() == ways_exactly(@odds, @ceilings, @tasters, @score)
  claim if @weighted is some(weighted) {
    (weighted.odds, weighted.paths.tasters, weighted.paths.score) == (@odds, @tasters, @score)
      and weighted.paths.ceilings == @ceilings
  } else {
    @ceilings == []
  }

pub fn Tail.new(odds: Odds, ceilings: [Ceiling], tasters: Size, score: Size) -> Tail {
  require score <= tasters
  claim result.odds == odds and result.ceilings == ceilings
  claim result.tasters == tasters and result.score == score

  proof all_ways_is_a_power(odds, tasters)
  proof paths_weigh_the_same(odds, ceilings, tasters, 0)
  all_wrong = Integer.from_int(odds.wrong).pow(tasters)
  var tail = Tail {
    odds,
    ceilings,
    tasters,
    score: 0,
    all: Integer.from_int(odds.right + odds.wrong).pow(tasters),
    up_to_score: all_wrong,
    at_score: all_wrong,
    weighted: if ceilings.is_empty() {
      none
    } else {
      WeightedPaths { odds, paths: Paths(ceilings, tasters), weight: all_wrong }
    },
  }

  for _ in 0..score { tail.raise_score() }
  tail
}

// The chance of this score or a higher one, or of having gone over a ceiling.
pub fn Tail.at_least(self) -> Chance {
  claim result.ways.value() == ways_at_least(@odds, @ceilings, @tasters, @score)
  claim result.out_of.value() == all_ways(@odds, @tasters)

  Chance { ways: @all.sub(@up_to_score).add(@at_score), out_of: @all }
}

// The chance of a higher score than this one, or of having gone over a ceiling.
pub fn Tail.above(self) -> Chance {
  claim result.ways.value() == ways_at_least(@odds, @ceilings, @tasters, @score + 1)
  claim result.out_of.value() == all_ways(@odds, @tasters)

  Chance { ways: @all.sub(@up_to_score), out_of: @all }
}

pub fn Tail.add_taster(edit self) {
  claim @odds == old @odds and @tasters == old @tasters + 1 and @score == old @score

  (n, k) = (@tasters + 1, @score)
  proof at_most_with_one_more(@odds, @ceilings, n, k)
  proof down_a_column(@odds, n, k)
  ways_for_one = @odds.right + @odds.wrong
  @all = @all.mul_int(ways_for_one)
  @up_to_score = @up_to_score.mul_int(ways_for_one).sub(@at_score.mul_int(@odds.right))
  @at_score = if edit @weighted is some(weighted) {
    weighted.add_taster()
    weighted.ways()
  } else {
    divide(@at_score.mul_int(@odds.wrong * n), n - k)
  }

  @tasters = n
}

pub fn Tail.raise_score(edit self) {
  require @score < @tasters
  claim @odds == old @odds and @tasters == old @tasters and @score == old @score + 1

  (n, k) = (@tasters, @score)
  proof along_a_row(@odds, n, k)
  @at_score = if edit @weighted is some(weighted) {
    weighted.raise_score()
    weighted.ways()
  } else {
    divide(@at_score.mul_int(@odds.right * (n - k)), @odds.wrong * (k + 1))
  }

  @up_to_score = @up_to_score.add(@at_score)
  @score = k + 1
}

// Each path to a score can happen in the same number of ways, which is its weight.
type WeightedPaths { odds: Odds, paths: Paths, weight: Integer }
  claim @paths.score <= @paths.tasters
  claim @weight.value() == weight_of(@odds, @paths.tasters, @paths.score)

spec fn weight_of(odds: Odds, n: Int, k: Int) -> Int {
  big.power(odds.right, k) * big.power(odds.wrong, n - k)
}

fn WeightedPaths.ways(self) -> Integer {
  claim result.value() == ways_exactly(@odds, @paths.ceilings, @paths.tasters, @paths.score)

  proof paths_weigh_the_same(@odds, @paths.ceilings, @paths.tasters, @paths.score)
  @paths.count().mul(@weight)
}

fn WeightedPaths.add_taster(edit self) {
  @paths.add_taster()
  @weight = @weight.mul_int(@odds.wrong)
}

fn WeightedPaths.raise_score(edit self) {
  require @paths.score < @paths.tasters

  proof weight_along_a_row(@odds, @paths.tasters, @paths.score)
  @paths.raise_score()
  @weight = divide(@weight.mul_int(@odds.right), @odds.wrong)
}
