type Few = Int where 0 <= it <= 8

// A path is written as a number, with a bit for each taster.
fn score_of(path: Int, tasters: Size) -> Int {
  List.filled_by(tasters, at => (path >> at) & 1).sum()
}

test "the counts are those found by listing every path" (
  limits: List<(Few, Few)>,
  steps: [Bool; 12],
) {
  ceilings = limits.first_items(3).map(((tasters, score)) => Ceiling { tasters, score })
  var paths = Paths(ceilings, ceilings.map(it => it.tasters).max() else 0)
  for adds_taster in steps {
    if adds_taster and paths.tasters < 10 { paths.add_taster() } else { paths.raise_score() }
    listed = List.filled_by(1 << paths.tasters, path => path).count(path => {
      score_of(path, paths.tasters) == paths.score
        and ceilings.all(ceiling => score_of(path, ceiling.tasters) <= ceiling.score)
    })

    expect paths.count().to_int() == listed
  }
}
