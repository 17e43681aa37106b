// Counts the paths to a score, where a path says which of the tasters scored. With no ceilings,
// these counts are Pascal's triangle.
part proofs/splitting

import big { Integer }

// A path is under this ceiling if its first `tasters` tasters have at most this score.
pub data Ceiling { tasters: Size, score: Size }

pub spec fn is_over(ceilings: [Ceiling], n: Int, k: Int) -> Bool {
  any ceiling in ceilings { ceiling.tasters == n and k > ceiling.score }
}

// The number of paths on which `n` tasters score `k`, and stay under every ceiling.
pub spec fn path_count(ceilings: [Ceiling], n: Int, k: Int) -> Int {
  claim if k < 0 or k > max(n, 0) { result == 0 }
  claim if k == 0 { result == 1 }

  if is_over(ceilings, n, k) { return 0 }
  if n <= 0 {
    return if k == 0 { 1 } else { 0 }
  }

  path_count(ceilings, n - 1, k - 1) + path_count(ceilings, n - 1, k)
}

spec fn choose(n: Int, k: Int) -> Int {
  claim if k < 0 or k > max(n, 0) { result == 0 }
  claim if k == 0 or k == max(n, 0) { result == 1 }

  if n <= 0 {
    return if k == 0 { 1 } else { 0 }
  }

  choose(n - 1, k - 1) + choose(n - 1, k)
}

// The paths to one score, split at the last ceiling. For each score that a path can have there,
// `before` counts the paths that lead to it, and `after` those that lead on from it. So a step
// takes no more operations as tasters are added.
pub type Paths {
  pub readonly ceilings: List<Ceiling>,
  pub readonly tasters: Size,
  pub readonly score: Size,
  split: Size,
  before: List<Integer>,
  after: List<Integer>,
}
  claim @split <= @tasters and every ceiling in @ceilings { ceiling.tasters <= @split }
  claim is_row(@before, @ceilings, @split)
  claim @after.size == @before.size
  claim every at in 0..@after.size { @after[at].value() == choose(@tasters - @split, @score - at) }

// Starts at a score of 0.
pub fn Paths.new(ceilings: [Ceiling], tasters: Size) -> Paths {
  require every ceiling in ceilings { ceiling.tasters <= tasters }
  claim result.ceilings == ceilings and result.tasters == tasters and result.score == 0

  split = ceilings.max_by(ceiling => ceiling.tasters)?.tasters else 0
  before = row_of(ceilings, split)
  var after = List.filled(before.size, Integer.from_int(0))
  after[0] = Integer.from_int(1)
  Paths { ceilings, tasters, score: 0, split, before, after }
}

pub fn Paths.count(self) -> Integer {
  claim result.value() == path_count(@ceilings, @tasters, @score)

  var total = Integer.from_int(0)
  for at in 0..@before.size {
    invariant total.value() == split_count(@ceilings, @split, at, @tasters - @split, @score)

    total = total.add(@before[at].mul(@after[at]))
  }

  proof splitting_loses_none(@ceilings, @split, @before.size, @tasters - @split, @score)
  total
}

pub fn Paths.add_taster(edit self) {
  claim @ceilings == old @ceilings and @tasters == old @tasters + 1 and @score == old @score

  (n, last) = (@tasters + 1 - @split, @after.size - 1)
  for at in 0..last {
    invariant every i in 0..at { @after[i].value() == choose(n, @score - i) }
    invariant every i in at..=last { @after[i].value() == choose(n - 1, @score - i) }

    @after[at] = @after[at].add(@after[at + 1])
  }

  // The last has no neighbor to add.
  k = @score - last
  proof down_a_column(n, k)
  @after[last] = if k < n {
    divide(@after[last].mul_int(n), n - k)
  } else {
    Integer.from_int(if k == n { 1 } else { 0 })
  }

  @tasters += 1
}

pub fn Paths.raise_score(edit self) {
  claim @ceilings == old @ceilings and @tasters == old @tasters and @score == old @score + 1

  (n, k) = (@tasters - @split, @score)
  proof along_a_row(n, k)
  @after.insert(0, divide(@after[0].mul_int(n - k), k + 1))
  @after.truncate(@before.size)
  @score = k + 1
}

// The row has the count for each score that `n` tasters can have.
spec fn is_row(row: [Integer], ceilings: [Ceiling], n: Int) -> Bool {
  row.size >= 1
    and (every k in 0..row.size { row[k].value() == path_count(ceilings, n, k) })
    and every k in row.size..=n { path_count(ceilings, n, k) == 0 }
}

fn row_of(ceilings: [Ceiling], tasters: Size) -> List<Integer> {
  claim is_row(result, ceilings, tasters)

  var row: List<Integer> = [Integer.from_int(1)]
  for n in 0..tasters { row = next_row(row, ceilings, n + 1) }
  row
}

fn next_row(above: [Integer], ceilings: [Ceiling], n: Size) -> List<Integer> {
  proved require n >= 1 and is_row(above, ceilings, n - 1)
  claim is_row(result, ceilings, n)

  var row: List<Integer> = [Integer.from_int(1)]
  for k in 1..above.size + 1 {
    if ceilings.any(ceiling => ceiling.tasters == n and k > ceiling.score) { break }
    row.push(if k < above.size { above[k - 1].add(above[k]) } else { above[k - 1] })
  }

  row
}

pub fn divide(number: Integer, divisor: Int) -> Integer {
  require divisor > 0
  claim result.value() * divisor <= number.value() < (result.value() + 1) * divisor

  division = number.div_rem_floor(Integer.from_int(divisor)) else panic("the divisor is positive")
  division.quotient
}
