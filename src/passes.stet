// The passes of a recipe. Each one counts the floor in the 3 by 3 block around every cell, itself
// included, and decides from that count whether the cell is floor.
import ./field { Field, Length, bit }
import ./points { Point }
import ./vector { Patch, patch }

part proofs/passes

pub type Rule = smooth | melt | grow | shrink

// Applies each rule in turn. Each leaves the field a cell smaller on every side.
//
// The work is done on squares of 32 by 32 cells, with the even rows in one patch and the odd rows
// in the next. So each lane has two rows that are neighbors, and they share most of their counting.
pub simd fn apply(edit cells: Field, rules: [Rule]) {
  require cells.side >= 2 * rules.size
  claim cells.side == old cells.side - 2 * rules.size
  claim every p: Point {
    if p.is_between(0, cells.side) {
      cells.has(p) == is_floor_after(old cells, rules, rules.size, p)
    }
  }

  claim never panics
  claim terminates

  reorder_rows(edit cells, k => k % 16 * 2 + k / 16)
  proof weaves(old cells, cells, rules)
  for done, rule in rules {
    // The cells have had the rules so far, and their rows are still reordered.
    invariant cells.side == old cells.side - 2 * done and has_had(old cells, rules, done, cells)

    spec before = cells
    cells.trim(2)
    spec trimmed = cells

    // Each arm gets its own copy of the loop, with only its rule's operations in it.
    match rule {
      :smooth => sweep(edit cells, :smooth)
      :melt => sweep(edit cells, :melt)
      :grow => sweep(edit cells, :grow)
      :shrink => sweep(edit cells, :shrink)
    }

    proof has_one_more(old cells, rules, done, before, trimmed, cells)
  }

  spec woven = cells
  reorder_rows(edit cells, k => k % 2 * 16 + k / 2)
  proof unweaves(old cells, rules, woven, cells)
}

type SquareRow = Int where 0 <= it < 32

// Gives each row k of every square the cells of its row `source(k)`.
inline fn reorder_rows(edit cells: Field, source: fn(SquareRow) -> SquareRow) {
  claim cells.side == old cells.side and cells.stride == old cells.stride
  claim every s in 0..cells.side.ceil_div(32) {
    every y in 0..cells.side.round_up(32) {
      cells.word(s, y) == (old cells).word(s, y / 32 * 32 + source(y % 32))
    }
  }

  count = cells.side.ceil_div(32)
  for strip in 0..count {
    for square in 0..count {
      invariant every s in 0..count {
        every y in 0..32 * count {
          cells.word(s, y) == (old cells).word(
            s,
            if s < strip or (s == strip and y < 32 * square) {
              y / 32 * 32 + source(y % 32)
            } else {
              y
            },
          )
        }
      }

      y = 32 * square
      (upper, lower) = (cells.load(strip, y), cells.load(strip, y + 16))
      cells.store(strip, y, patch(k => row_of(upper, lower, source(k))))
      cells.store(strip, y + 16, patch(k => row_of(upper, lower, source(16 + k))))
    }
  }
}

inline fn row_of(upper: Patch, lower: Patch, k: Int) -> u32 {
  if k < 16 { upper[k] } else { lower[k - 16] }
}

// Each cell of the result takes the place of the northwest cell of its block.
inline fn sweep(edit cells: Field, rule: Rule) {
  claim cells.side == old cells.side and cells.stride == old cells.stride
  claim is_swept(old cells, cells, rule, cells.side.ceil_div(32), 0)

  count = cells.side.ceil_div(32)
  for strip in 0..count {
    var even = sums_at(cells, strip, 0), odd = sums_at(cells, strip, 16)
    proof reads_the_old_rows(old cells, cells, rule, strip, 0, 0, even, odd)
    for square in 0..count {
      invariant is_swept(old cells, cells, rule, strip, 32 * square)

      y = 32 * square
      spec before = cells
      (next_even, next_odd) = (sums_at(cells, strip, y + 32), sums_at(cells, strip, y + 48))
      proof reads_the_old_rows(old cells, cells, rule, strip, y, y + 32, next_even, next_odd)
      (third, fourth) = (even.moved_up(next_even), odd.moved_up(next_odd))
      upper = patch(k => decide(rule, odd.row(k), third.row(k), even.row(k)))
      cells.store(strip, y, upper)
      lower = patch(k => decide(rule, odd.row(k), third.row(k), fourth.row(k)))
      cells.store(strip, y + 16, lower)
      proof decides_a_square(
        old cells,
        rule,
        strip,
        y,
        even,
        odd,
        next_even,
        next_odd,
        upper,
        lower,
      )
      proof sweeps_a_square(old cells, before, cells, rule, strip, y, upper, lower)
      (even, odd) = (next_even, next_odd)
    }
  }
}

// 32 numbers from 0 to 3, with a word for each binary digit.
type Sum { ones: u32, twos: u32 }

// The same for each row of a patch.
type Sums { ones: Patch, twos: Patch }

inline fn Sums.row(self, k: vector.Lane16) -> Sum { Sum { ones: @ones[k], twos: @twos[k] } }

inline fn Sums.moved_up(self, next: Sums) -> Sums {
  Sums {
    ones: patch(k => row_of(@ones, next.ones, k + 1)),
    twos: patch(k => row_of(@twos, next.twos, k + 1)),
  }
}

inline fn sums_at(cells: Field, strip: Length, y: Size) -> Sums {
  proved require 32 * strip < cells.stride, y <= cells.stride + 16
  claim every k in 0..16 {
    is_sum_across(result.row(k), cells.word(strip, y + k), cells.word(strip + 1, y + k))
  }

  (west, east) = (cells.load(strip, y), cells.load(strip + 1, y))
  Sums {
    ones: patch(k => add_across(west[k], east[k]).ones),
    twos: patch(k => add_across(west[k], east[k]).twos),
  }
}

inline fn majority(a: u32, b: u32, c: u32) -> u32 { (a & b) | ((a | b) & c) }

inline fn full_adder(a: u32, b: u32, c: u32) -> Sum {
  // The carry is worked out without `a`, so that the sum can overwrite its register.
  ones = a ^ b ^ c
  Sum { ones, twos: majority(~ones, b, c) }
}

// Adds each cell of a word to the two cells to its east.
inline fn add_across(west: u32, east: u32) -> Sum {
  claim is_sum_across(result, west, east) by bits

  full_adder(west, (west >> 1) | (east <<% 31), (west >> 2) | (east <<% 30))
}

// Adds up a block's three rows, as far as the rule needs. Whatever depends only on `a` and `b` is
// shared with the other block that has those rows.
inline fn decide(rule: Rule, a: Sum, b: Sum, other: Sum) -> u32 {
  claim every i in 0..32 {
    (bit(result, i) == 1) == makes_floor(rule, a.at(i) + b.at(i) + other.at(i))
  } by bits

  match rule {
    :smooth => {
      // The count is 5 or more if it has three twos, once any odd one is rounded up.
      pairs = full_adder(a.ones & b.ones, a.twos, b.twos)
      rounded = (a.ones ^ b.ones) | other.ones
      majority(pairs.ones, pairs.twos, majority(rounded, other.twos, pairs.twos))
    }
    :melt => {
      // The first two votes differ when the count is 4 or 5, and then its parity decides. This
      // circuit came from a search for the one with the fewest gates of three inputs.
      lent = a.twos ^ ((a.ones ^ b.twos) & (b.ones ^ b.twos))
      is_even = ~(other.ones ^ a.ones ^ b.ones)
      majority(majority(a.twos, b.twos, ~lent), majority(other.ones, other.twos, lent), is_even)
    }
    :grow => a.ones | a.twos | b.ones | b.twos | other.ones | other.twos
    :shrink => a.ones & a.twos & b.ones & b.twos & other.ones & other.twos
  }
}

// The rules, a cell at a time.
pub spec fn makes_floor(rule: Rule, count: Int) -> Bool {
  match rule {
    :smooth => count >= 5
    :melt => count == 4 or count >= 6
    :grow => count >= 1
    :shrink => count == 9
  }
}

// True if a cell is floor after the first `done` rules. Each rule moves the cells one step west and
// north, as it leaves out the outermost ones.
pub spec fn is_floor_after(cells: Field, rules: [Rule], done: Int, p: Point) -> Bool {
  opaque

  decreases (max(done, 0), 0)

  if done <= 0 or done > rules.size { return cells.has(p) }
  count = three_after(cells, rules, done - 1, p)
    + three_after(cells, rules, done - 1, p.moved(0, 1))
    + three_after(cells, rules, done - 1, p.moved(0, 2))
  makes_floor(rules[done - 1], count)
}

// Counts the floor in a cell and the two to its east.
pub spec fn three_after(cells: Field, rules: [Rule], done: Int, p: Point) -> Int {
  decreases (max(done, 0), 1)

  Int(is_floor_after(cells, rules, done, p))
    + Int(is_floor_after(cells, rules, done, p.moved(1, 0)))
    + Int(is_floor_after(cells, rules, done, p.moved(2, 0)))
}

spec fn is_sum_across(sum: Sum, west: u32, east: u32) -> Bool {
  every i in 0..32 {
    sum.at(i) == cell(west, east, i) + cell(west, east, i + 1) + cell(west, east, i + 2)
  }
}

spec fn cell(west: u32, east: u32, i: Int) -> Int { bit(west, i) + bit(east, i - 32) }

spec fn Sum.at(self, i: Int) -> Int { bit(@ones, i) + 2 * bit(@twos, i) }
