// The passes of a recipe. Each one counts the floor in the 3 by 3 block around every cell, itself
// included, and decides from that count whether the cell is floor.
import ./field { Field, Length, bit }
import ./vector { Patch, patch }

pub type Rule = smooth | melt | grow | shrink

// Applies each rule in turn. Each leaves the field a cell smaller on every side.
//
// The work is done on squares of 32 by 32 cells, with the even rows in one patch and the odd rows
// in the next. So each lane has two rows that are neighbors, and they share most of their counting.
pub simd fn apply(edit cells: Field, rules: [Rule]) {
  require cells.side >= 2 * rules.size
  claim cells.side == old cells.side - 2 * rules.size

  reorder_rows(edit cells, k => k % 16 * 2 + k / 16)
  for rule in rules {
    cells.trim(2)

    // Each arm gets its own copy of the loop, with only its rule's operations in it.
    match rule {
      :smooth => sweep(edit cells, :smooth)
      :melt => sweep(edit cells, :melt)
      :grow => sweep(edit cells, :grow)
      :shrink => sweep(edit cells, :shrink)
    }
  }

  reorder_rows(edit cells, k => k % 2 * 16 + k / 2)
}

// Gives each row k of every square the cells of its row `source(k)`.
inline fn reorder_rows(edit cells: Field, source: fn(Int) -> Int) {
  for strip in 0..cells.side.ceil_div(32) {
    for y in 0..cells.side by 32 {
      (upper, lower) = (cells.load(strip, y), cells.load(strip, y + 16))
      cells.store(strip, y, patch(k => row_of(upper, lower, source(k))))
      cells.store(strip, y + 16, patch(k => row_of(upper, lower, source(16 + k))))
    }
  }
}

inline fn row_of(upper: Patch, lower: Patch, k: Int) -> u32 {
  if k < 16 { upper[k] } else { lower[k - 16] }
}

// Each cell of the result takes the place of the northwest cell of its block.
inline fn sweep(edit cells: Field, rule: Rule) {
  count = cells.side.ceil_div(32)
  for strip in 0..count {
    var even = sums_at(cells, strip, 0), odd = sums_at(cells, strip, 16)
    for square in 0..count {
      y = 32 * square
      (next_even, next_odd) = (sums_at(cells, strip, y + 32), sums_at(cells, strip, y + 48))
      (third, fourth) = (even.moved_up(next_even), odd.moved_up(next_odd))
      cells.store(strip, y, patch(k => decide(rule, odd.row(k), third.row(k), even.row(k))))
      cells.store(strip, y + 16, patch(k => decide(rule, odd.row(k), third.row(k), fourth.row(k))))
      (even, odd) = (next_even, next_odd)
    }
  }
}

// 32 numbers from 0 to 3, with a word for each binary digit.
type Sum { ones: u32, twos: u32 }

// The same for each row of a patch.
type Sums { ones: Patch, twos: Patch }

inline fn Sums.row(self, k: vector.Lane16) -> Sum { Sum { ones: @ones[k], twos: @twos[k] } }

inline fn Sums.moved_up(self, next: Sums) -> Sums {
  Sums {
    ones: patch(k => row_of(@ones, next.ones, k + 1)),
    twos: patch(k => row_of(@twos, next.twos, k + 1)),
  }
}

inline fn sums_at(cells: Field, strip: Length, y: Size) -> Sums {
  (west, east) = (cells.load(strip, y), cells.load(strip + 1, y))
  Sums {
    ones: patch(k => add_across(west[k], east[k]).ones),
    twos: patch(k => add_across(west[k], east[k]).twos),
  }
}

inline fn majority(a: u32, b: u32, c: u32) -> u32 { (a & b) | ((a | b) & c) }

inline fn full_adder(a: u32, b: u32, c: u32) -> Sum {
  // The carry is worked out without `a`, so that the sum can overwrite its register.
  ones = a ^ b ^ c
  Sum { ones, twos: majority(~ones, b, c) }
}

// Adds each cell of a word to the two cells to its east.
inline fn add_across(west: u32, east: u32) -> Sum {
  claim every i in 0..32 {
    result.at(i) == cell(west, east, i) + cell(west, east, i + 1) + cell(west, east, i + 2)
  } by bits

  full_adder(west, (west >> 1) | (east <<% 31), (west >> 2) | (east <<% 30))
}

// Adds up a block's three rows, as far as the rule needs. Whatever depends only on `a` and `b` is
// shared with the other block that has those rows.
inline fn decide(rule: Rule, a: Sum, b: Sum, other: Sum) -> u32 {
  claim every i in 0..32 {
    (bit(result, i) == 1) == makes_floor(rule, a.at(i) + b.at(i) + other.at(i))
  } by bits

  match rule {
    :smooth => {
      // The count is 5 or more if it has three twos, once any odd one is rounded up.
      pairs = full_adder(a.ones & b.ones, a.twos, b.twos)
      rounded = (a.ones ^ b.ones) | other.ones
      majority(pairs.ones, pairs.twos, majority(rounded, other.twos, pairs.twos))
    }
    :melt => {
      // The first two votes differ when the count is 4 or 5, and then its parity decides. This
      // circuit came from a search for the one with the fewest gates of three inputs.
      lent = a.twos ^ ((a.ones ^ b.twos) & (b.ones ^ b.twos))
      is_even = ~(other.ones ^ a.ones ^ b.ones)
      majority(majority(a.twos, b.twos, ~lent), majority(other.ones, other.twos, lent), is_even)
    }
    :grow => a.ones | a.twos | b.ones | b.twos | other.ones | other.twos
    :shrink => a.ones & a.twos & b.ones & b.twos & other.ones & other.twos
  }
}

// The rules, a cell at a time.
spec fn makes_floor(rule: Rule, count: Int) -> Bool {
  match rule {
    :smooth => count >= 5
    :melt => count == 4 or count >= 6
    :grow => count >= 1
    :shrink => count == 9
  }
}

spec fn cell(west: u32, east: u32, i: Int) -> Int { bit(west, i) + bit(east, i - 32) }

spec fn Sum.at(self, i: Int) -> Int { bit(@ones, i) + 2 * bit(@twos, i) }
