// Why the carries mark every top, and why every pocket has one.
part of tops

// True if there's no floor just north of a cell, or of the rest of its run to the west.
spec fn is_bare_to(cells: Field, margin: Int, p: Point) -> Bool {
  opaque

  decreases max(p.x + 1, 0)
  claim if result { is_inner(cells, margin, p) }

  if not is_inner(cells, margin, p) or is_inner(cells, margin, p.moved(0, -1)) { return false }
  not is_inner(cells, margin, p.moved(-1, 0)) or is_bare_to(cells, margin, p.moved(-1, 0))
}

spec fn is_top(cells: Field, margin: Int, p: Point) -> Bool {
  is_bare_to(cells, margin, p) and not is_inner(cells, margin, p.moved(1, 0))
}

spec fn is_in(tops: [Top], p: Point) -> Bool {
  any top in tops { top.cell() == p }
}

spec fn is_row_of_marks(cells: Field, margin: Int, strip: Int, y: Int, marks: u32) -> Bool {
  opaque

  every i in 0..32 {
    has_bit32(marks, i) == is_top(cells, margin, Point { x: 32 * strip + i - 1, y })
  }
}

// True if `west` and `carry` tell of the cell just west of a word.
spec fn comes_from_west(
  cells: Field,
  margin: Int,
  strip: Int,
  y: Int,
  west: u32,
  carry: u32,
) -> Bool {
  opaque

  last = Point { x: 32 * strip - 1, y }
  has_bit32(west, 31) == is_inner(cells, margin, last)
    and carry == Int(is_bare_to(cells, margin, last))
}

proof fn starts_a_band(cells: Field, margin: Int, strip: Int, y: Int) {
  require 32 * strip <= margin
  claim every k in 0..16 { comes_from_west(cells, margin, strip, y + k, 0, 0) }
}

proof fn masks_the_margin(margin: Length, end: Length, strip: Int, columns: u32) {
  spec from_first = if strip == margin / 32 {
    u32.max_value() <<% (margin % 32)
  } else {
    u32.max_value()
  }

  require margin / 32 <= strip <= end / 32
  require columns
    == if strip == end / 32 { from_first & ((u32(1) << (end % 32)) - 1) } else { from_first }

  claim every i in 0..32 { has_bit32(columns, i) == (margin <= 32 * strip + i < end) }
}

spec fn is_row_of(cells: Field, margin: Int, strip: Int, y: Int, floor: u32, bare: u32) -> Bool {
  every i in 0..32 {
    has_bit32(floor, i) == is_inner(cells, margin, Point { x: 32 * strip + i, y })
      and has_bit32(bare, i)
        == (has_bit32(floor, i)
          and not is_inner(cells, margin, Point { x: 32 * strip + i, y: y - 1 }))
  }
}

proof fn reads_a_row(
  cells: Field,
  margin: Int,
  strip: Int,
  y: Int,
  columns: u32,
  floor: u32,
  bare: u32,
) {
  require 1 <= margin <= y,
    strip >= 0,
    every i in 0..32 {
      has_bit32(columns, i) == (margin <= 32 * strip + i < cells.side - margin)
    }

  require floor == if y < cells.side - margin { cells.word(strip, y) & columns } else { 0 }
  require bare == if y > margin { floor & ~cells.word(strip, y - 1) } else { floor }
  claim is_row_of(cells, margin, strip, y, floor, bare)
}

// `run` has the cells that a carry passes through.
proof fn carries_go_east(floor: u32, bare: u32, west: u32, carry: u32) {
  spec sum = carried(floor, bare, west, carry)
  spec run = bare & ~sum

  require bare & ~floor == 0, carry <= 1, carry <= west >> 31

  claim every i in 0..32 {
    has_bit32(run, i)
      == (has_bit32(bare, i)
        and if i == 0 {
          carry == 1 or not has_bit32(west, 31)
        } else {
          has_bit32(run, i - 1) or not has_bit32(floor, i - 1)
        })
  } by bits

  claim every i in 0..32 {
    has_bit32(sum & ~floor, i)
      == (not has_bit32(floor, i) and if i == 0 { carry == 1 } else { has_bit32(run, i - 1) })
  } by bits
}

proof fn carries_follow_bare_runs(
  cells: Field,
  margin: Int,
  strip: Int,
  y: Int,
  floor: u32,
  bare: u32,
  west: u32,
  carry: u32,
  count: Int,
) {
  spec run = bare & ~carried(floor, bare, west, carry)

  require is_row_of(cells, margin, strip, y, floor, bare),
    comes_from_west(cells, margin, strip, y, west, carry),
    0 <= count <= 32

  claim every i in 0..count {
    has_bit32(run, i) == is_bare_to(cells, margin, Point { x: 32 * strip + i, y })
  }

  if count > 0 {
    carries_follow_bare_runs(cells, margin, strip, y, floor, bare, west, carry, count - 1)
    carries_go_east(floor, bare, west, carry)
    prove has_bit32(run, count - 1)
      == is_bare_to(cells, margin, Point { x: 32 * strip + count - 1, y })
  }
}

proof fn marks_a_row(
  cells: Field,
  margin: Int,
  strip: Int,
  y: Int,
  floor: u32,
  bare: u32,
  west: u32,
  carry: u32,
) {
  spec sum = carried(floor, bare, west, carry)

  require is_row_of(cells, margin, strip, y, floor, bare),
    comes_from_west(cells, margin, strip, y, west, carry)

  claim is_row_of_marks(cells, margin, strip, y, sum & ~floor)
  claim comes_from_west(cells, margin, strip + 1, y, floor, (bare & ~sum) >> 31)

  carries_go_east(floor, bare, west, carry)
  carries_follow_bare_runs(cells, margin, strip, y, floor, bare, west, carry, 32)
}

spec fn strip_count(cells: Field, margin: Int) -> Int {
  (cells.side - margin) / 32 + 1 - margin / 32
}

// True if the rows before `row` are marked, and so are the next sixteen in the strips before
// `strip`.
spec fn are_marked(
  cells: Field,
  margin: Int,
  height: Int,
  marks: [u32],
  row: Int,
  strip: Int,
) -> Bool {
  opaque

  used = strip_count(cells, margin) * height
  0 <= used <= marks.size
    and (every at in used..marks.size { marks[at] == 0 })
    and every s in 0..strip_count(cells, margin) {
      every r in 0..(if s < strip { row + 16 } else { row }) {
        is_row_of_marks(
          cells,
          margin,
          margin / 32 + s,
          margin + r,
          field.word_in(marks, height, s, r),
        )
      }
    }
}

proof fn band_is_inside(
  cells: Field,
  margin: Int,
  height: Int,
  marks: [u32],
  row: Int,
  strip: Int,
) {
  require are_marked(cells, margin, height, marks, row, strip),
    0 <= strip < strip_count(cells, margin),
    height >= 0
  claim 0 <= strip * height
    and strip * height + height <= strip_count(cells, margin) * height <= marks.size
}

proof fn marks_a_patch(
  cells: Field,
  margin: Int,
  height: Int,
  before: [u32],
  marks: [u32],
  row: Int,
  strip: Int,
) {
  spec start = strip * height + row

  require are_marked(cells, margin, height, before, row, strip),
    0 <= strip < strip_count(cells, margin),
    0 <= row <= height - 16
  require marks.size == before.size,
    every at in 0..marks.size {
      if start <= at < start + 16 {
        is_row_of_marks(cells, margin, margin / 32 + strip, margin + row + at - start, marks[at])
      } else {
        marks[at] == before[at]
      }
    }

  claim are_marked(cells, margin, height, marks, row, strip + 1)
}

// The top that a mark stands for.
spec fn marked_top(margin: Int, height: Int, at: Int, i: Int) -> Point {
  if height <= 0 { return Point { x: 0, y: 0 } }
  Point { x: 32 * (margin / 32 + at / height) + i - 1, y: margin + at % height }
}

spec fn is_listed(found: [Top], margin: Int, height: Int, at: Int, marks: u32) -> Bool {
  opaque

  every i in 0..32 {
    if has_bit32(marks, i) { is_in(found, marked_top(margin, height, at, i)) }
  }
}

proof fn marks_are_inside(cells: Field, margin: Int, height: Int, marks: [u32], at: Int) {
  require are_marked(cells, margin, height, marks, height, 0),
    0 <= at < marks.size,
    marks[at] != 0,
    height >= 0,
    margin >= 0
  claim height > 0
    and 0 <= at / height < strip_count(cells, margin)
    and margin + at % height < cells.side
  claim every i in 0..32 {
    if has_bit32(marks[at], i) { is_inner(cells, margin, marked_top(margin, height, at, i)) }
  }

  unfold are_marked(cells, margin, height, marks, height, 0)
  unfold is_row_of_marks(cells, margin, margin / 32 + at / height, margin + at % height, marks[at])
}

proof fn lists_every_top(cells: Field, margin: Int, height: Int, marks: [u32], found: [Top]) {
  require are_marked(cells, margin, height, marks, height, 0),
    margin >= 0,
    height >= cells.side - 2 * margin
  require every at in 0..marks.size { is_listed(found, margin, height, at, marks[at]) }
  claim every p: Point {
    if is_top(cells, margin, p) { is_in(found, p) }
  } by {
    (strip, row) = ((p.x + 1) / 32 - margin / 32, p.y - margin)
    at = strip * height + row
    unfold field.word_in(marks, height, strip, row)
    prove has_bit32(marks[at], (p.x + 1) % 32)
      and marked_top(margin, height, at, (p.x + 1) % 32) == p
  }
}

proof fn clears_the_lowest(word: u64) {
  require word != 0
  claim word & (word - 1) < word and has_bit(word, word.trailing_zeros()) by bits
  claim every i in 0..64 {
    has_bit(word & (word - 1), i) == (has_bit(word, i) and i != word.trailing_zeros())
  } by bits
}

// A cell leads north, if its run isn't bare, or else east to its run's end, which is a top.
proof fn finds_a_top(cells: Field, margin: Int, tops: [Top], p: Point) {
  require is_inner(cells, margin, p),
    every q: Point {
      if is_top(cells, margin, q) { is_in(tops, q) }
    }

  decreases (p.y, if is_bare_to(cells, margin, p) { 1024 + cells.side - p.x } else { p.x })
  claim has_a_top(cells, tops, p)

  if not is_top(cells, margin, p) {
    next = if is_bare_to(cells, margin, p) {
      p.moved(1, 0)
    } else if is_inner(cells, margin, p.moved(0, -1)) {
      p.moved(0, -1)
    } else {
      p.moved(-1, 0)
    }

    finds_a_top(cells, margin, tops, next)
  }
}
