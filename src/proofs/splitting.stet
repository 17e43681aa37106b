// Why `Paths` can count from the last ceiling.
part of paths

// The paths to a score of `k` on which the first `split` tasters score below `limit`, and `more`
// tasters follow.
spec fn split_count(ceilings: [Ceiling], split: Int, limit: Int, more: Int, k: Int) -> Int {
  if limit <= 0 { return 0 }
  split_count(ceilings, split, limit - 1, more, k)
    + path_count(ceilings, split, limit - 1) * choose(more, k - (limit - 1))
}

proof fn splitting_loses_none(ceilings: [Ceiling], split: Int, limit: Int, more: Int, k: Int) {
  require split >= 0, limit >= 0, more >= 0
  require every ceiling in ceilings { ceiling.tasters <= split }
  require every score in limit..=split { path_count(ceilings, split, score) == 0 }
  claim split_count(ceilings, split, limit, more, k) == path_count(ceilings, split + more, k)

  if more > 0 {
    split_with_one_more(ceilings, split, limit, more, k)
    splitting_loses_none(ceilings, split, limit, more - 1, k - 1)
    splitting_loses_none(ceilings, split, limit, more - 1, k)
  }
}

proof fn split_with_one_more(ceilings: [Ceiling], split: Int, limit: Int, more: Int, k: Int) {
  require more >= 1
  claim split_count(ceilings, split, limit, more, k)
    == split_count(ceilings, split, limit, more - 1, k - 1)
      + split_count(ceilings, split, limit, more - 1, k)

  if limit > 0 { split_with_one_more(ceilings, split, limit - 1, more, k) }
}

// These two relate neighbors in Pascal's triangle, and show that the divisions above are exact.
proof fn along_a_row(n: Int, k: Int) {
  require n >= 0
  claim choose(n, k + 1) * (k + 1) == choose(n, k) * (n - k)

  if n > 0 {
    along_a_row(n - 1, k - 1)
    along_a_row(n - 1, k)
  }
}

proof fn down_a_column(n: Int, k: Int) {
  require n >= 1
  claim choose(n, k) * (n - k) == choose(n - 1, k) * n
}
