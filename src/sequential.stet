// A test that may be tried at the end of each round, and passes a score that's too high to be luck.
// Each try counts the chance of having passed an earlier one, so together they keep to one risk.
part proofs/risk, proofs/thresholds

import ./binomial { all_ways, Chance, Odds, Tail, ways_at_least, ways_at_most, ways_exactly }
import ./design { Risk, Rounds, RoundSizes }
import ./paths { Ceiling, is_over }

// `odds` are a taster's odds of scoring by luck. The risk has an equal part for each round, and a
// try is allowed some number of `parts`.
pub data SequentialTest { odds: Odds, risk: Risk, rounds: Rounds }

// Luck would have passed at one of the `ended` rounds, or would score this much or more, with a
// chance of at most what's allowed.
pub spec fn SequentialTest.passes(
  self,
  ended: [Size],
  parts: Int,
  tasters: Int,
  score: Int,
) -> Bool {
  @passes_under(@ceilings_of(ended), parts, tasters, score)
}

spec fn SequentialTest.passes_under(self, ceilings: [Ceiling], parts: Int, n: Int, k: Int) -> Bool {
  1_000 * @rounds * ways_at_least(@odds, ceilings, n, k) <= parts * @risk.units * all_ways(@odds, n)
}

// A round's ceiling is the highest score that failed there, and round r was allowed r parts.
spec fn SequentialTest.ceilings_of(self, ended: [Size]) -> [Ceiling] {
  claim result.size == ended.size and every at in 0..ended.size { result[at].tasters == ended[at] }

  tasters = ended.last() else return []
  earlier = @ceilings_of(ended[..ended.size - 1])
  earlier + [Ceiling { tasters, score: @highest_failing(earlier, ended.size, tasters, tasters) }]
}

spec fn SequentialTest.highest_failing(
  self,
  ceilings: [Ceiling],
  parts: Int,
  n: Int,
  top: Int,
) -> Int {
  claim 0 <= result <= max(top, 0)

  if top <= 0 { return 0 }
  if not @passes_under(ceilings, parts, n, top) { return top }
  @highest_failing(ceilings, parts, n, top - 1)
}

// Returns the p-value, and whether the score passes.
pub fn SequentialTest.run(
  self,
  ended: RoundSizes,
  parts: Rounds,
  tasters: Size,
  score: Size,
) -> (Chance, Bool) {
  require score <= tasters
  claim result.1 == @passes(ended, parts, tasters, score)
  claim if score == 0 { not result.1 }

  chance = Tail(@odds, @find_ceilings(ended), tasters, score).at_least()
  (chance, @allows(parts, chance))
}

fn SequentialTest.allows(self, parts: Rounds, chance: Chance) -> Bool {
  chance.is_at_most(parts * @risk.units, out_of: 1_000 * @rounds)
}

fn SequentialTest.find_ceilings(self, ended: RoundSizes) -> List<Ceiling> {
  claim result == @ceilings_of(ended)

  var ceilings = List<Ceiling>()
  for at, tasters in ended {
    var tail = Tail(@odds, ceilings, tasters, 0)
    @climb(edit tail, at + 1)
    proof is_highest_failing(self, ceilings, at + 1, tasters, tail.score, tasters)
    ceilings.push(Ceiling { tasters, score: tail.score })
  }

  ceilings
}

spec fn SequentialTest.is_at_threshold(self, tail: Tail, parts: Int) -> Bool {
  not @passes_under(tail.ceilings, parts, tail.tasters, tail.score)
    and @passes_under(tail.ceilings, parts, tail.tasters, tail.score + 1)
}

// Raises a score that fails to the highest one that does.
fn SequentialTest.climb(self, edit tail: Tail, parts: Rounds) {
  proved require tail.odds == @odds
  proved require not @passes_under(tail.ceilings, parts, tail.tasters, tail.score)
  claim tail.odds == @odds and tail.ceilings == old tail.ceilings
  claim tail.tasters == old tail.tasters and @is_at_threshold(tail, parts)

  while not @allows(parts, tail.above()) {
    invariant not @passes_under(tail.ceilings, parts, tail.tasters, tail.score)

    tail.raise_score()
  }
}

// Follows the highest score that would fail one try, as tasters are added. That's the tail's score.
pub type Threshold {
  pub readonly test: SequentialTest,
  pub readonly ended: RoundSizes,
  pub readonly parts: Rounds,
  pub readonly tail: Tail,
}
  claim @tail.odds == @test.odds and @tail.ceilings == @test.ceilings_of(@ended)
  claim @test.is_at_threshold(@tail, @parts)

pub fn Threshold.new(
  test: SequentialTest,
  ended: RoundSizes,
  parts: Rounds,
  tasters: Size,
) -> Threshold {
  claim result.test == test and result.ended == ended and result.parts == parts
  claim result.tail.tasters == tasters

  var tail = Tail(test.odds, test.find_ceilings(ended), tasters, 0)
  test.climb(edit tail, parts)
  Threshold { test, ended, parts, tail }
}

pub fn Threshold.add_taster(edit self) {
  claim @tail.tasters == old @tail.tasters + 1

  proof still_fails(@test, @tail.ceilings, @parts, @tail.tasters, @tail.score)
  @tail.add_taster()
  @test.climb(edit @tail, @parts)
}
