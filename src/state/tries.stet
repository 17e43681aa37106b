// What a try at a verdict needs of the private tables. src/judging.stet has its steps in order.
part of state

pub fn State.record_try(edit self, id: Str, tried: Try) { @unjudged.insert(id, tried) }

pub spec fn State.is_right(self, key: PlateKey, answer: Answer) -> Bool {
  @plates.row(key) is some(plate) and plate.layout.order.is_odd(answer.reveal_pick())
}

pub spec fn State.score(self, id: Str) -> Int {
  @answers.unseal().all().under(id).to_list().count(((key, answer)) => @is_right(key, answer))
}

// The saved outcome is what the tasting's design and rounds make of its saved answers.
pub spec fn State.is_fairly_judged(self, id: Str, ending: Ending) -> Bool {
  @outcomes.row(id) is some(outcome)
    and @tastings.row(id) is some(tasting)
    and outcome.tasters == @saved_answer_count(id)
    and outcome.correct == @score(id)
    and outcome.ending == ending
    and verdict.is_fair(tasting.design, tasting.undecided_rounds, outcome)
}

// Whether the saved answers would pass neither test, if the round ended now.
pub spec fn State.is_round_undecided(self, id: Str) -> Bool {
  @tastings.row(id) is some(tasting)
    and verdict.is_undecided(
      tasting.design,
      tasting.undecided_rounds,
      :round,
      @saved_answer_count(id),
      @score(id),
    )
}

// Replaces the tasting's unjudged try, if it has one, with its outcome or its undecided round.
pub fn State.judge_try(edit self, id: Str) {
  claim if (old self).unjudged.row(id) is some(tried) and (old self).tastings.row(id) is some(was) {
    if tried.ending is :round and (old self).is_round_undecided(id) {
      identical(@outcomes, old @outcomes)
        and @tastings.row(id) is some(now)
        and now.undecided_rounds == was.undecided_rounds + [@saved_answer_count(id)]
    } else {
      @is_fairly_judged(id, tried.ending)
    }
  }

  Try { ending, .. } = @unjudged.get(id) else return
  outcome = @judge(id, ending)
  @unjudged.remove(id)
  if ending is :closing or outcome.verdict is not :undecided {
    return @outcomes.insert(id, outcome)
  }

  var tasting = @tastings.get(id) else panic("a try is for a tasting")
  ended = tasting.undecided_rounds
  if @is_closed(id)
      or ended.size + 1 >= tasting.design.rounds
      or outcome.tasters <= (ended.last() else 0) {
    panic("a round's try is only saved if that round may end")
  }

  tasting.undecided_rounds.push(outcome.tasters)
  @tastings.put(id, tasting)
}

// Counts the right picks, and tests them. A plate that got no answer isn't counted.
inline fn State.judge(self, id: Str, ending: Ending) -> Outcome {
  tasting = @tastings.get(id) else panic("the caller found this tasting")
  answers = @answers.unseal().all().under(id).to_list()
  correct = answers.count(((key, answer)) => {
    plate = @plates.get(key) else panic("an answer is for a plate that was served")
    plate.layout.order.is_odd(answer.reveal_pick())
  })

  verdict.judge(tasting.design, tasting.undecided_rounds, ending, answers.size, correct)
}

// The State as it will be once these tastings' tries are judged.
pub fn State.as_judged(self, ids: [Text]) -> State {
  var judged = copy self
  for id in ids { judged.judge_try(id) }
  judged
}
