// The expected numbers here were worked out separately, with Python's exact fractions.
import ./state

fn verdict_at(tasters: Size, correct: Size) -> Verdict {
  judge(Design {}, tasters, correct).verdict
}

test "different takes the fewest right answers that a triangle test's table gives" {
  // Each row has the tasters, and the right answers needed at an alpha of 0.05, 0.01 and 0.001.
  rows = [(12, [8, 9, 10]), (24, [13, 15, 16]), (60, [27, 30, 33]), (102, [43, 46, 50])]
  alphas: List<design.Risk> = [0.05, 0.01, 0.001]
  for (tasters, needed) in rows {
    for column, alpha in alphas {
      expect judge(Design { alpha }, tasters, needed[column]).verdict is :different
      expect judge(Design { alpha }, tasters, needed[column] - 1).verdict is not :different
    }
  }
}

test "similar enough takes a low score, and not just the lack of a difference" {
  for (tasters, most) in [(18, 5), (24, 8), (36, 13), (48, 19), (60, 25)] {
    expect verdict_at(tasters, most) is :similar_enough
    expect verdict_at(tasters, most + 1) is :undecided
  }
}

test "the p-values are the floats nearest to the exact chances" {
  outcome = judge(Design {}, 24, 10)
  expect outcome.difference_test == Test { p_value: 0.25383488018372635, passed: false }
  expect outcome.similarity_test == Test { p_value: 0.17332570416061752, passed: false }
}

test "a difference that few notice passes both tests, and is reported as different" {
  outcome = judge(Design {}, 600, 240)
  expect outcome.difference_test.passed and outcome.similarity_test.passed
  expect outcome.verdict is :different
}

// The chance of each score, in floats and by another route than the code's.
fn score_chances(tasters: Size, right: F64) -> List<F64> {
  var chances: List<F64> = [1.0]
  for _ in 0..tasters {
    var next = List.filled(chances.size + 1, 0.0)
    for score, chance in chances {
      next[score] += chance * (1.0 - right)
      next[score + 1] += chance * right
    }

    chances = next
  }

  chances
}

// How often a tasting ends in `verdict`, if this share of customers really can tell.
fn chance_of(verdict: Verdict, design: Design, tasters: Size, share: F64) -> F64 {
  var total = 0.0
  for score, chance in score_chances(tasters, share + (1.0 - share) / 3.0) {
    if judge(design, tasters, score).verdict == verdict { total += chance }
  }

  total
}

type FewTasters = Int where 0 <= it <= 40

test "a seller is misled no more often than she accepted" (design: Design, tasters: FewTasters) {
  rounding = 1e-12
  alpha = F64(design.alpha.units) / 1_000.0
  expect chance_of(:different, design, tasters, 0.0) <= alpha + rounding

  (beta, share) = (F64(design.beta.units) / 1_000.0, F64(design.noticing_share.units) / 100.0)
  for real_share in [share, (share + 1.0) / 2.0] {
    expect chance_of(:similar_enough, design, tasters, real_share) <= beta + rounding
  }
}

test "a new tasting needs the tasters that a triangle test's table gives" {
  expect further_tasters(Design {}, 0) == 66
  expect further_tasters(Design { beta: 0.1 }, 0) == 53
  expect further_tasters(Design { noticing_share: 0.5 }, 0) == 23
  expect further_tasters(Design { noticing_share: 0.2 }, 0) == 147
  expect further_tasters(Design { alpha: 0.2, beta: 0.2, noticing_share: 0.9 }, 0) == 2
}

test "just past a size that always decides, there can be some that don't" {
  expect [65, 66, 67, 71, 72, 73].map(size => further_tasters(Design {}, size))
    == [1, 0, 4, 0, 1, 0]
}

test "after an undecided score, the further tasters decide it, and no fewer are sure to" {
  design = Design { noticing_share: 0.5 }
  for tasters in 0..=25 {
    further = further_tasters(design, tasters)
    for correct in 0..=tasters {
      if judge(design, tasters, correct).verdict is not :undecided { continue }
      for added in 0..=further {
        verdicts =
          List.filled_by(added + 1, i => judge(design, tasters + added, correct + i).verdict)
        expect verdicts.has(:undecided) == (added < further)
      }
    }
  }
}

test "a full tasting always has a verdict, even with the strictest design" {
  strictest = Design { alpha: 0.001, beta: 0.001, noticing_share: 0.1 }
  expect further_tasters(strictest, state.max_plates) == 0
}
