type Step = Int where 1 <= it <= 3

// One way for every taster to guess, with the running score after each, and whether it has passed.
data Guesses { scores: List<Int>, ways: Int, has_passed: Bool = false }

fn every_way_to_guess(tasters: Size) -> List<Guesses> {
  var all: List<Guesses> = [Guesses { scores: [0], ways: 1 }]
  for at in 0..tasters {
    all = all.flat_map(it => [
      Guesses { scores: it.scores + [it.scores[at] + 1], ways: it.ways },
      Guesses { scores: it.scores + [it.scores[at]], ways: 2 * it.ways },
    ])
  }

  all
}

test "each try's chances are those found by listing every way to guess" (
  risk: Risk,
  rounds: Rounds,
  steps: [Step; 4],
) {
  test = SequentialTest { odds: Odds { right: 1, wrong: 2 }, risk, rounds }
  var all = every_way_to_guess(steps[..rounds].sum(step => Int(step)))
  var ended = List<Size>()
  var tasters = 0
  out_of = all.sum(it => it.ways)
  for round in 1..=rounds {
    var threshold = Threshold(test, ended, round, tasters)
    for _ in 0..steps[round - 1] { threshold.add_taster() }
    tasters += steps[round - 1]

    var passes = List<Bool>()
    for score in 0..=tasters {
      ways = all.sum(it => if it.has_passed or it.scores[tasters] >= score { it.ways } else { 0 })
      passes.push(1_000 * rounds * ways <= round * risk.units * out_of)
      (chance, passed) = test.run(ended, round, tasters, score)
      expect chance.to_float() == F64(ways) / F64(out_of) and passed == passes[score]
      expect passed == (score > threshold.tail.score)
    }

    for edit it in all { it.has_passed = it.has_passed or passes[it.scores[tasters]] }
    ended.push(tasters)
  }
}

test "a chance that's exactly what's allowed passes, though no decimal can show it" {
  one_in_thirty = SequentialTest { odds: Odds { right: 1, wrong: 29 }, risk: 0.1, rounds: 3 }
  expect one_in_thirty.run([], 1, 1, 1).1
  expect not SequentialTest { ..one_in_thirty, risk: 0.099 }.run([], 1, 1, 1).1
}
