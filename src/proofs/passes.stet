// Why a sweep over the reordered rows, in place, is a pass over the cells.
part of passes

// Where a row is stored while the passes run.
spec fn woven_row(y: Int) -> Int { y / 32 * 32 + y % 2 * 16 + y % 32 / 2 }

spec fn is_woven_floor(cells: Field, p: Point) -> Bool {
  opaque

  p.x >= 0 and p.y >= 0 and has_bit32(cells.word(p.x / 32, woven_row(p.y)), p.x % 32)
}

// True if `cells` is what the first `done` rules make of `start`, with its rows reordered.
spec fn has_had(start: Field, rules: [Rule], done: Int, cells: Field) -> Bool {
  opaque

  every p: Point {
    if p.is_between(0, cells.side) {
      is_woven_floor(cells, p) == is_floor_after(start, rules, done, p)
    }
  }
}

proof fn weaves(start: Field, cells: Field, rules: [Rule]) {
  require cells.side == start.side
  require every s in 0..cells.side.ceil_div(32) {
    every y in 0..cells.side.round_up(32) {
      cells.word(s, y) == start.word(s, y / 32 * 32 + y % 32 % 16 * 2 + y % 32 / 16)
    }
  }

  claim has_had(start, rules, 0, cells)

  prove every p: Point {
    if p.is_between(0, cells.side) {
      is_woven_floor(cells, p) == is_floor_after(start, rules, 0, p)
    }
  }
}

proof fn unweaves(start: Field, rules: [Rule], woven: Field, cells: Field) {
  require cells.side == woven.side, has_had(start, rules, rules.size, woven)
  require every s in 0..cells.side.ceil_div(32) {
    every y in 0..cells.side.round_up(32) {
      cells.word(s, y) == woven.word(s, y / 32 * 32 + y % 32 % 2 * 16 + y % 32 / 2)
    }
  }

  claim every p: Point {
    if p.is_between(0, cells.side) { cells.has(p) == is_floor_after(start, rules, rules.size, p) }
  }
}

spec fn count_across(cells: Field, p: Point) -> Int {
  Int(is_woven_floor(cells, p))
    + Int(is_woven_floor(cells, p.moved(1, 0)))
    + Int(is_woven_floor(cells, p.moved(2, 0)))
}

spec fn is_next_floor(cells: Field, rule: Rule, p: Point) -> Bool {
  opaque

  makes_floor(
    rule,
    count_across(cells, p)
      + count_across(cells, p.moved(0, 1))
      + count_across(cells, p.moved(0, 2)),
  )
}

// True if the sweep has got as far as this row of this strip, and has left the rest alone.
spec fn is_swept(start: Field, cells: Field, rule: Rule, strip: Int, row: Int) -> Bool {
  opaque

  (every p: Point {
    if p.is_between(0, start.side)
        and p.y + 2 < start.stride
        and field.comes_before(p, strip, row) {
      is_woven_floor(cells, p) == is_next_floor(start, rule, p)
    }
  })
    and every s in strip..64 {
      every y in 0..start.stride {
        (s == strip and y < row) or cells.word(s, y) == start.word(s, y)
      }
    }
}

// True if `sum` has the count for each cell of a word of the field and the two to its east.
spec fn is_sum_of(cells: Field, strip: Int, y: Int, sum: Sum) -> Bool {
  opaque

  y >= cells.stride or every i in 0..32 {
    sum.at(i) == count_across(cells, Point { x: 32 * strip + i, y })
  }
}

spec fn are_sums_of(cells: Field, strip: Int, y: Int, even: Sums, odd: Sums) -> Bool {
  every k in 0..16 {
    is_sum_of(cells, strip, y + 2 * k, even.row(k))
      and is_sum_of(cells, strip, y + 2 * k + 1, odd.row(k))
  }
}

proof fn reads_the_old_rows(
  start: Field,
  cells: Field,
  rule: Rule,
  strip: Int,
  row: Int,
  y: Int,
  even: Sums,
  odd: Sums,
) {
  require is_swept(start, cells, rule, strip, row), 0 <= row <= y, y % 32 == 0, 0 <= strip < 32
  require every k in 0..16 {
    is_sum_across(even.row(k), cells.word(strip, y + k), cells.word(strip + 1, y + k))
  }

  require every k in 0..16 {
    is_sum_across(odd.row(k), cells.word(strip, y + 16 + k), cells.word(strip + 1, y + 16 + k))
  }

  claim are_sums_of(start, strip, y, even, odd)

  prove every k in 0..16 { is_sum_of(start, strip, y + 2 * k, even.row(k)) } by {
    if y < start.stride { sums_a_row(start, strip, y + 2 * k, y + k, even.row(k)) }
  }

  prove every k in 0..16 { is_sum_of(start, strip, y + 2 * k + 1, odd.row(k)) } by {
    if y < start.stride {
      sums_a_row(start, strip, y + 2 * k + 1, y + 16 + k, odd.row(k))
    }
  }
}

proof fn sums_a_row(cells: Field, strip: Int, y: Int, stored: Int, sum: Sum) {
  spec (west, east) = (cells.word(strip, stored), cells.word(strip + 1, stored))

  require strip >= 0, y >= 0, stored == woven_row(y), is_sum_across(sum, west, east)

  claim is_sum_of(cells, strip, y, sum)
}

spec fn is_next_row(cells: Field, rule: Rule, strip: Int, y: Int, row: u32) -> Bool {
  opaque

  y + 2 >= cells.stride or every i in 0..32 {
    has_bit32(row, i) == is_next_floor(cells, rule, Point { x: 32 * strip + i, y })
  }
}

proof fn decides_a_row(
  cells: Field,
  rule: Rule,
  strip: Int,
  y: Int,
  first: Sum,
  second: Sum,
  third: Sum,
  row: u32,
) {
  require is_sum_of(cells, strip, y, first),
    is_sum_of(cells, strip, y + 1, second),
    is_sum_of(cells, strip, y + 2, third)
  require row == decide(rule, second, third, first) or row == decide(rule, first, second, third)
  claim is_next_row(cells, rule, strip, y, row)
}

spec fn is_next_square(
  cells: Field,
  rule: Rule,
  strip: Int,
  y: Int,
  upper: Patch,
  lower: Patch,
) -> Bool {
  every k in 0..16 {
    is_next_row(cells, rule, strip, y + 2 * k, upper[k])
      and is_next_row(cells, rule, strip, y + 2 * k + 1, lower[k])
  }
}

proof fn decides_a_square(
  cells: Field,
  rule: Rule,
  strip: Int,
  y: Int,
  even: Sums,
  odd: Sums,
  next_even: Sums,
  next_odd: Sums,
  upper: Patch,
  lower: Patch,
) {
  spec (third, fourth) = (even.moved_up(next_even), odd.moved_up(next_odd))

  require are_sums_of(cells, strip, y, even, odd),
    are_sums_of(cells, strip, y + 32, next_even, next_odd)
  require every k in 0..16 {
    upper[k] == decide(rule, odd.row(k), third.row(k), even.row(k))
  }

  require every k in 0..16 {
    lower[k] == decide(rule, odd.row(k), third.row(k), fourth.row(k))
  }

  claim is_next_square(cells, rule, strip, y, upper, lower)

  prove every k in 0..16 {
    is_next_row(cells, rule, strip, y + 2 * k, upper[k])
      and is_next_row(cells, rule, strip, y + 2 * k + 1, lower[k])
  } by {
    decides_a_row(cells, rule, strip, y + 2 * k, even.row(k), odd.row(k), third.row(k), upper[k])
    decides_a_row(
      cells,
      rule,
      strip,
      y + 2 * k + 1,
      odd.row(k),
      third.row(k),
      fourth.row(k),
      lower[k],
    )
  }
}

proof fn sweeps_a_square(
  start: Field,
  before: Field,
  cells: Field,
  rule: Rule,
  strip: Int,
  y: Int,
  upper: Patch,
  lower: Patch,
) {
  require is_swept(start, before, rule, strip, y),
    is_next_square(start, rule, strip, y, upper, lower),
    y >= 0,
    y % 32 == 0,
    0 <= strip < 32
  require every s in 0..64 {
    every row in 0..start.stride {
      cells.word(s, row)
        == if s != strip or row < y or row >= y + 32 {
          before.word(s, row)
        } else if row < y + 16 {
          upper[row - y]
        } else {
          lower[row - y - 16]
        }
    }
  }

  claim is_swept(start, cells, rule, strip, y + 32)

  prove every p: Point {
    if p.is_between(0, start.side)
        and p.y + 2 < start.stride
        and field.comes_before(p, strip, y + 32) {
      is_woven_floor(cells, p) == is_next_floor(start, rule, p)
    }
  } by {
    unfold is_woven_floor(cells, p)
    unfold is_woven_floor(before, p)
    if not field.comes_before(p, strip, y) {
      k = p.y % 32 / 2
      row = if p.y % 2 == 0 { upper[k] } else { lower[k] }
      prove is_next_row(start, rule, strip, p.y, row)
    }
  }
}

proof fn has_one_more(
  start: Field,
  rules: [Rule],
  done: Int,
  before: Field,
  trimmed: Field,
  cells: Field,
) {
  require 0 <= done < rules.size, has_had(start, rules, done, before)
  require trimmed.words == before.words,
    trimmed.stride == before.stride,
    trimmed.side == before.side - 2,
    cells.side == trimmed.side
  require is_swept(trimmed, cells, rules[done], cells.side.ceil_div(32), 0)
  claim has_had(start, rules, done + 1, cells)

  prove every p: Point {
    if p.is_between(0, before.side) {
      is_woven_floor(trimmed, p) == is_floor_after(start, rules, done, p)
    }
  }

  prove every p: Point {
    if p.is_between(0, cells.side) {
      is_woven_floor(cells, p) == is_floor_after(start, rules, done + 1, p)
    }
  } by {
    unfold is_next_floor(trimmed, rules[done], p)
    unfold three_after(start, rules, done, p.moved(0, 1))
    unfold three_after(start, rules, done, p.moved(0, 2))
  }
}
