// The expected numbers here were worked out separately, with Python's exact fractions.
import ./state

fn verdict_at(tasters: Size, correct: Size) -> Verdict {
  judge(Design {}, [], :closing, tasters, correct).verdict
}

test "different takes the fewest right answers that a triangle test's table gives" {
  // Each row has the tasters, and the right answers needed at an alpha of 0.05, 0.01 and 0.001.
  rows = [(12, [8, 9, 10]), (24, [13, 15, 16]), (60, [27, 30, 33]), (102, [43, 46, 50])]
  alphas: List<design.Risk> = [0.05, 0.01, 0.001]
  for (tasters, needed) in rows {
    for column, alpha in alphas {
      expect judge(Design { alpha }, [], :closing, tasters, needed[column]).verdict is :different
      expect judge(Design { alpha }, [], :closing, tasters, needed[column] - 1).verdict
        is not :different
    }
  }
}

test "similar enough takes a low score, and not just the lack of a difference" {
  for (tasters, most) in [(18, 5), (24, 8), (36, 13), (48, 19), (60, 25)] {
    expect verdict_at(tasters, most) is :similar_enough
    expect verdict_at(tasters, most + 1) is :undecided
  }
}

test "the p-values are the floats nearest to the exact chances" {
  outcome = judge(Design {}, [], :closing, 24, 10)
  expect outcome.difference_test == Test { p_value: 0.25383488018372635, passed: false }
  expect outcome.similarity_test == Test { p_value: 0.17332570416061752, passed: false }
}

test "a difference that few notice passes both tests, and is reported as different" {
  outcome = judge(Design {}, [], :closing, 600, 240)
  expect outcome.difference_test.passed and outcome.similarity_test.passed
  expect outcome.verdict is :different
}

// The chance of each score, in floats and by another route than the code's.
fn score_chances(tasters: Size, right: F64) -> List<F64> {
  var chances: List<F64> = [1.0]
  for _ in 0..tasters {
    var next = List.filled(chances.size + 1, 0.0)
    for score, chance in chances {
      next[score] += chance * (1.0 - right)
      next[score + 1] += chance * right
    }

    chances = next
  }

  chances
}

// How often a tasting ends in `verdict`, if this share of customers really can tell.
fn chance_of(verdict: Verdict, design: Design, tasters: Size, share: F64) -> F64 {
  var total = 0.0
  for score, chance in score_chances(tasters, share + (1.0 - share) / 3.0) {
    if judge(design, [], :closing, tasters, score).verdict == verdict { total += chance }
  }

  total
}

type FewTasters = Int where 0 <= it <= 40

test "a seller is misled no more often than she accepted" (design: Design, tasters: FewTasters) {
  rounding = 1e-12
  alpha = F64(design.alpha.units) / 1_000.0
  expect chance_of(:different, design, tasters, 0.0) <= alpha + rounding

  (beta, share) = (F64(design.beta.units) / 1_000.0, F64(design.noticing_share.units) / 100.0)
  for real_share in [share, (share + 1.0) / 2.0] {
    expect chance_of(:similar_enough, design, tasters, real_share) <= beta + rounding
  }
}

test "a new tasting needs the tasters that a triangle test's table gives" {
  expect further_tasters(Design {}, [], 0) == 66
  expect further_tasters(Design { beta: 0.1 }, [], 0) == 53
  expect further_tasters(Design { noticing_share: 0.5 }, [], 0) == 23
  expect further_tasters(Design { noticing_share: 0.2 }, [], 0) == 147
  expect further_tasters(Design { alpha: 0.2, beta: 0.2, noticing_share: 0.9 }, [], 0) == 2
}

test "just past a size that always decides, there can be some that don't" {
  expect [65, 66, 67, 71, 72, 73].map(size => further_tasters(Design {}, [], size))
    == [1, 0, 4, 0, 1, 0]
}

test "after an undecided score, the further tasters decide it, and no fewer are sure to" {
  design = Design { noticing_share: 0.5 }
  for tasters in 0..=25 {
    further = further_tasters(design, [], tasters)
    for correct in 0..=tasters {
      if judge(design, [], :closing, tasters, correct).verdict is not :undecided { continue }
      for added in 0..=further {
        verdicts = List.filled_by(
          added + 1,
          i => judge(design, [], :closing, tasters + added, correct + i).verdict,
        )
        expect verdicts.has(:undecided) == (added < further)
      }
    }
  }
}

test "a full tasting always has a verdict, even with the strictest design" {
  strictest = Design { alpha: 0.001, beta: 0.001, noticing_share: 0.1 }
  expect further_tasters(strictest, [], state.max_plates) == 0
  expect further_tasters(Design { ..strictest, rounds: 4 }, [100, 200, 300], state.max_plates) == 0
}

type RoundLength = Int where 1 <= it <= 12

// How often a tasting ends in `verdict`, if the seller goes on after each undecided round, and
// closes after the last of these.
fn chance_over_rounds(verdict: Verdict, design: Design, lengths: [RoundLength], share: F64) -> F64 {
  var still_open: List<F64> = [1.0], ended = List<Size>(), total = 0.0
  for at, length in lengths {
    var chances = List.filled(still_open.size + length, 0.0)
    for added, chance in score_chances(length, share + (1.0 - share) / 3.0) {
      for score, so_far in still_open { chances[score + added] += so_far * chance }
    }

    tasters = chances.size - 1
    ending: Ending = if at == lengths.size - 1 { :closing } else { :round }
    for score in 0..=tasters {
      given = judge(design, ended, ending, tasters, score).verdict
      if given == verdict { total += chances[score] }
      if given is not :undecided { chances[score] = 0.0 }
    }

    still_open = chances
    ended.push(tasters)
  }

  total
}

test "a seller is misled no more often over several rounds" (
  design: Design,
  lengths: [RoundLength; 4],
  closed_in: Rounds,
) {
  (used, rounding) = (lengths[..min(closed_in, design.rounds)], 1e-12)
  alpha = F64(design.alpha.units) / 1_000.0
  expect chance_over_rounds(:different, design, used, 0.0) <= alpha + rounding

  (beta, share) = (F64(design.beta.units) / 1_000.0, F64(design.noticing_share.units) / 100.0)
  for real_share in [share, (share + 1.0) / 2.0] {
    expect chance_over_rounds(:similar_enough, design, used, real_share) <= beta + rounding
  }
}

test "each undecided round raises the tasters that closing needs" {
  design = Design { rounds: 3 }
  expect further_tasters(design, [], 24) == 42
  expect further_tasters(design, [24], 24) == 49
  expect further_tasters(design, [24, 48], 48) == 39
}

test "a round can leave several scores undecided, or one, or none" {
  expect undecided_scores(Design { rounds: 3 }, [], 24) == 6
  expect undecided_scores(Design { rounds: 3 }, [24], 48) == 4

  loosest = Design { alpha: 0.2, beta: 0.2, noticing_share: 0.9, rounds: 2 }
  expect undecided_scores(loosest, [], 3) == 1 and undecided_scores(loosest, [], 5) == 0
}
