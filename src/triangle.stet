// What goes on a plate: three coded samples, two alike and one different.

pub type Cheese = a | b
pub type Position = left | middle | right

// A serving order says which cheese is in each position.
pub table Order | odd_cheese: Cheese | odd_position: Position {
  aab           | :b                 | :right
  aba           | :b                 | :middle
  baa           | :b                 | :left
  bba           | :a                 | :right
  bab           | :a                 | :middle
  abb           | :a                 | :left
}

pub const block_size = 6

pub fn Order.cheese_at(self, position: Position) -> Cheese {
  if position == @odd_position { @odd_cheese } else if @odd_cheese is :a { :b } else { :a }
}

// A pick is right if the other two samples are both of the other cheese.
pub fn Order.is_odd(self, pick: Position) -> Bool {
  claim result == every other: Position { other == pick or @cheese_at(other) != @cheese_at(pick) }

  pick == @odd_position
}

// Every plate has just one right pick.
claim every order: Order { Position.all.count(pick => order.is_odd(pick)) == 1 }

pub type Code = Int where 100 <= it <= 999

pub data Codes { left: Code, middle: Code, right: Code }
  where left != middle and left != right and middle != right

pub fn Codes.at(self, position: Position) -> Code {
  match position {
    :left => @left
    :middle => @middle
    :right => @right
  }
}

pub spec fn Codes.has(self, code: Int) -> Bool {
  code == @left or code == @middle or code == @right
}

pub fn Codes.position_of(self, code: Int) -> Position? {
  claim every position: Position { (result == some(position)) == (@at(position) == code) }

  if code == @left { return :left }
  if code == @middle { return :middle }
  if code == @right { :right } else { none }
}

pub data Layout { order: Order, codes: Codes }

// Lays out the next plate of a block, with an order and codes that the block hasn't had.
pub fn deal(block_so_far: [Layout]) -> Layout {
  require block_so_far.size < block_size
  claim every earlier in block_so_far { earlier.order != result.order }

  orders = Order.all.filter(order => not block_so_far.any(earlier => earlier.order == order))
  codes = draw_codes(block_so_far.map(earlier => earlier.codes))
  Layout { order: orders[Random.below(orders.size)], codes }
}

// This isn't given the order, so a code can't hint at which sample is odd.
fn draw_codes(used: [Codes]) -> Codes {
  var unused = List<Code>()
  for code in 100..=999 {
    if used.all(codes => codes.position_of(code) is none) { unused.push(code) }
  }

  left = unused.swap_remove(Random.below(unused.size))
  middle = unused.swap_remove(Random.below(unused.size))
  Codes { left, middle, right: unused[Random.below(unused.size)] }
}

// Six plates with no order twice have every order.
pub proof fn a_block_leaves_no_order_out(block: [Order], wanted: Order) {
  require block.size == block_size
  require every i in 0..block_size {
    every j in 0..i { block[i] != block[j] }
  }

  claim block.has(wanted)
}
