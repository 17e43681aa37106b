fn deal_block() -> List<Layout> {
  var block = List<Layout>()
  for _ in 0..block_size { block.push(deal(block)) }
  block
}

test "an order's name spells out its cheeses" {
  for order in Order.all {
    expect Position.all.map(position => order.cheese_at(position).name).join("") == order.name
  }
}

test "a block has all six orders, and no code twice" {
  for _ in 0..100 {
    block = deal_block()
    orders = block.map(layout => layout.order.name).sorted()
    expect orders == ["aab", "aba", "abb", "baa", "bab", "bba"]

    codes = block.flat_map(layout => Position.all.map(position => layout.codes.at(position)))
    expect Set.of(codes).size == 18
  }
}

// Each count is expected to be 100, with a standard deviation of 9.
test "neither a plate's place in its block nor its lowest code gives the odd sample away" {
  var by_place = Map<(Int, Text), Int>(), lowest_is_odd = 0
  for _ in 0..600 {
    for place, layout in deal_block() {
      by_place.increment((place, layout.order.name))
      lowest = Position.all.min_by(position => layout.codes.at(position))
      if lowest == some(layout.order.odd_position) { lowest_is_odd += 1 }
    }
  }

  expect by_place.size == 36 and by_place.all((_, count) => 40 <= count <= 160)
  expect 1_000 <= lowest_is_odd <= 1_400
}
