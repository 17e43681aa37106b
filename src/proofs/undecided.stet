// The undecided scores are those between the two tests' thresholds.
part of verdict

spec fn are_thresholds(
  design: Design,
  ended: RoundSizes,
  ending: Ending,
  most_right: Threshold,
  most_wrong: Threshold,
) -> Bool {
  parts = parts_allowed(design, ended, ending)
  most_right.test == difference_test(design)
    and most_wrong.test == similarity_test(design)
    and (most_right.ended, most_right.parts) == (ended, parts)
    and (most_wrong.ended, most_wrong.parts) == (ended, parts)
    and most_right.tail.tasters == most_wrong.tail.tasters
}

proof fn undecided_is_between(
  design: Design,
  ended: RoundSizes,
  ending: Ending,
  most_right: Threshold,
  most_wrong: Threshold,
) {
  require are_thresholds(design, ended, ending, most_right, most_wrong)

  spec tasters = most_right.tail.tasters
  claim every correct in 0..=tasters {
    is_undecided(design, ended, ending, tasters, correct)
      == (tasters - most_wrong.tail.score <= correct <= most_right.tail.score)
  } by {
    sequential.passes_above(most_right, correct)
    sequential.passes_above(most_wrong, tasters - correct)
  }
}

proof fn count_between(
  design: Design,
  ended: RoundSizes,
  tasters: Int,
  low: Int,
  high: Int,
  limit: Int,
) {
  require low >= 0, 0 <= limit <= tasters + 1
  require every correct in 0..=tasters {
    is_undecided(design, ended, :round, tasters, correct) == (low <= correct <= high)
  }

  claim range_list(0, limit).count(correct => is_undecided(design, ended, :round, tasters, correct))
    == max(min(high + 1, limit) - low, 0)

  if limit > 0 { count_between(design, ended, tasters, low, high, limit - 1) }
}
