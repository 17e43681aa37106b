const one_in_three = Odds { right: 1, wrong: 2 }

fn fraction(chance: Chance) -> Text { "{chance.ways}/{chance.out_of}" }

// Writes out every way for the tasters to pick one of three samples, where sample 0 is the odd one.
fn every_score(tasters: Size) -> List<Int> {
  var scores: List<Int> = [0]
  for _ in 0..tasters { scores = scores.flat_map(score => [score + 1, score, score]) }
  scores
}

test "the chances are those found by listing every way to guess" {
  for tasters in 0..=7 {
    scores = every_score(tasters)
    for score in 0..=tasters {
      tail = Tail(one_in_three, [], tasters, score)
      expect fraction(tail.at_least()) == "{scores.count(it => it >= score)}/{scores.size}"
      expect fraction(tail.above()) == "{scores.count(it => it > score)}/{scores.size}"
    }
  }
}

test "going over a ceiling counts toward the chance of any later score" {
  ceiling = Ceiling { tasters: 3, score: each(0..=3) }
  var tail = Tail(Odds { right: 2, wrong: 4 }, [ceiling], 3, each(0..=3))
  for more in 1..=4 {
    tail.add_taster()
    if each(false, true) { tail.raise_score() }
    listed = every_score(3).sum(first => {
      Int(every_score(more).count(rest => first > ceiling.score or first + rest >= tail.score))
    })

    // These odds count each taster's guesses twice.
    expect tail.at_least().ways.to_int() == listed << tail.tasters
  }
}

test "a chance is compared exactly, and a tie is within the limit" {
  eighth = Tail(Odds { right: 1, wrong: 1 }, [], 3, 3).at_least()
  expect eighth.is_at_most(125, 1_000) and not eighth.is_at_most(124, 1_000)
  expect eighth.to_float() == 0.125
}

test "a chance that's too small for a float is still above zero" {
  all_right = Tail(one_in_three, [], 1_000, 1_000).at_least()
  expect all_right.to_float() == 0.0 and not all_right.is_at_most(0, 1_000)
}
