// The passes of a recipe. Each one counts the floor in the 3 by 3 block around every cell, itself
// included, and decides from that count whether the cell is floor.
import ./field { Field, bit }

pub type Rule = smooth | melt | grow | shrink

// Applies a rule once. The result is a cell smaller on every side.
pub fn apply(cells: Field, rule: Rule) -> Field {
  require cells.side >= 2

  // Each arm gets its own copy of the loop, with only its rule's operations in it.
  match rule {
    :smooth => smoothed(cells)
    :melt => melted(cells)
    :grow => grown(cells)
    :shrink => shrunk(cells)
  }
}

simd fn smoothed(cells: Field) -> Field { sweep(cells, :smooth) }
simd fn melted(cells: Field) -> Field { sweep(cells, :melt) }
simd fn grown(cells: Field) -> Field { sweep(cells, :grow) }
simd fn shrunk(cells: Field) -> Field { sweep(cells, :shrink) }

inline fn sweep(cells: Field, rule: Rule) -> Field {
  // Each row is added up once, and then used by the three rows of the result that it touches.
  var ones = List.filled(cells.side, u64(0)), twos = List.filled(cells.side, u64(0))
  Field.build(cells.side - 2, (index, edit out) => {
    add_rows(cells.strip(index), cells.strip(index + 1), edit ones, edit twos)
    decide_rows(rule, ones, twos, edit out)
  })
}

inline fn add_rows(west: [u64], east: [u64], edit ones: [u64], edit twos: [u64]) {
  require east.size == west.size, ones.size == west.size, twos.size == west.size

  for y in 0..west.size {
    sum = add_across(west[y], east[y])
    ones[y] = sum.ones
    twos[y] = sum.twos
  }
}

inline fn decide_rows(rule: Rule, ones: [u64], twos: [u64], edit out: [u64]) {
  require ones.size == out.size + 2, twos.size == out.size + 2

  for y in 0..out.size {
    above = Sum { ones: ones[y], twos: twos[y] }
    middle = Sum { ones: ones[y + 1], twos: twos[y + 1] }
    below = Sum { ones: ones[y + 2], twos: twos[y + 2] }
    out[y] = decide(rule, add_down(above, middle, below))
  }
}

// 64 numbers from 0 to 3, with a word for each binary digit.
type Sum { ones: u64, twos: u64 }

// 64 numbers from 0 to 9, in the same form.
type Count { ones: u64, twos: u64, fours: u64, eights: u64 }

inline fn full_adder(a: u64, b: u64, c: u64) -> Sum {
  Sum { ones: a ^ b ^ c, twos: (a & b) | ((a ^ b) & c) }
}

// Adds each cell of a word to the two cells to its east.
inline fn add_across(west: u64, east: u64) -> Sum {
  claim every i in 0..64 {
    result.at(i) == cell(west, east, i) + cell(west, east, i + 1) + cell(west, east, i + 2)
  } by bits

  full_adder(west, field.window(west, east, 1), field.window(west, east, 2))
}

inline fn add_down(above: Sum, middle: Sum, below: Sum) -> Count {
  claim every i in 0..64 { result.at(i) == above.at(i) + middle.at(i) + below.at(i) } by bits

  low = full_adder(above.ones, middle.ones, below.ones)
  high = full_adder(above.twos, middle.twos, below.twos)
  carry = low.twos & high.ones
  Count {
    ones: low.ones,
    twos: low.twos ^ high.ones,
    fours: high.twos ^ carry,
    eights: high.twos & carry,
  }
}

inline fn decide(rule: Rule, count: Count) -> u64 {
  claim every i in 0..64 {
    if count.at(i) <= 9 { (bit(result, i) == 1) == makes_floor(rule, count.at(i)) }
  } by bits

  match rule {
    :smooth => count.eights | (count.fours & (count.twos | count.ones))
    :melt => count.eights | (count.fours & (count.twos | ~count.ones))
    :grow => count.eights | count.fours | count.twos | count.ones
    :shrink => count.eights & count.ones
  }
}

// The rules, a cell at a time.
spec fn makes_floor(rule: Rule, count: Int) -> Bool {
  match rule {
    :smooth => count >= 5
    :melt => count == 4 or count >= 6
    :grow => count >= 1
    :shrink => count == 9
  }
}

spec fn cell(west: u64, east: u64, i: Int) -> Int { bit(west, i) + bit(east, i - 64) }

spec fn Sum.at(self, i: Int) -> Int { bit(@ones, i) + 2 * bit(@twos, i) }

spec fn Count.at(self, i: Int) -> Int {
  bit(@ones, i) + 2 * bit(@twos, i) + 4 * bit(@fours, i) + 8 * bit(@eights, i)
}
