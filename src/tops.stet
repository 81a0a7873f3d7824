// Finds the tops of pockets. A top is a run of floor with none just north of it, so every pocket
// has one, and few have many.
import ./field { Field, Length }
import ./hollows { are_joined }
import ./points { Point }
import ./runs
import ./vector { Patch, patch }

part proofs/tops

// The cell at a top's east end.
pub data Top { x: Length, y: Length }

// Returns the tops that the floor would have if the margin were rock.
pub simd fn inside(cells: Field, margin: Length) -> List<Top> {
  require margin >= 1, 2 * margin <= cells.side
  claim every top in result { top.cell().is_between(margin, cells.side - margin) }

  // No pocket that shows inside the margin is missed.
  claim every p: Point {
    if is_inner(cells, margin, p) { has_a_top(cells, result, p) }
  }

  claim never panics
  claim terminates

  // Marking them all first keeps the unpredictable branches apart from the vector code.
  height = (cells.side - 2 * margin).round_up(16)
  marks = mark_all(cells, margin, height)
  var found = List<Top>()
  found.reserve(64)
  for block in 0..marks.size / 64 {
    start = 64 * block
    var marked = nonzero_words(marks[start..start + 64])
    while marked != 0 {
      invariant every top in found { top.cell().is_between(margin, cells.side - margin) }
      invariant every at in 0..start + 64 {
        has_bit(marked, at - start) or is_listed(found, margin, height, at, marks[at])
      }

      invariant every i in 0..64 { not has_bit(marked, i) or marks[start + i] != 0 }
      decreases marked

      at = start + marked.trailing_zeros()
      proof clears_the_lowest(marked)
      marked &= marked - 1
      proof marks_are_inside(cells, margin, height, marks, at)
      spec before = found
      list_word(edit found, margin / 32 + at / height, margin + at % height, marks[at])

      // This word is now listed, and the earlier ones still are.
      prove is_listed(found, margin, height, at, marks[at]) and every other in 0..marks.size {
        if is_listed(before, margin, height, other, marks[other]) {
          is_listed(found, margin, height, other, marks[other])
        }
      }
    }
  }

  proof lists_every_top(cells, margin, height, marks, found)
  prove every p: Point {
    if is_inner(cells, margin, p) { has_a_top(cells, found, p) }
  } by {
    finds_a_top(cells, margin, found, p)
  }

  found
}

// Returns a bit for each of 64 words that isn't zero.
inline fn nonzero_words(words: [u32]) -> u64 {
  require words.size == 64
  claim every i in 0..64 { has_bit(result, i) == (words[i] != 0) }

  var found: u64 = 0
  for part in 0..4 {
    invariant every i in 0..64 { has_bit(found, i) == (i < 16 * part and words[i] != 0) }

    rows = vector.nonzero_rows(patch(k => words[16 * part + k]))
    found |= u64(rows) << (16 * part)
  }

  found
}

// Adds the top that's just west of each mark in a word.
inline fn list_word(edit found: List<Top>, strip: Length, y: Length, marks: u32) {
  proved require every i in 0..32 {
    if has_bit32(marks, i) { 1 <= 32 * strip + i < 1024 }
  }

  claim found.size >= old found.size and every i, top in old found { found[i] == top }
  claim every i in old found.size..found.size {
    found[i].y == y and has_bit32(marks, found[i].x + 1 - 32 * strip)
  }

  claim every i in 0..32 {
    if has_bit32(marks, i) { is_in(found, Point { x: 32 * strip + i - 1, y }) }
  }

  var bits = marks
  while bits != 0 {
    invariant every i in 0..32 {
      if has_bit32(bits, i) {
        has_bit32(marks, i)
      } else {
        not has_bit32(marks, i) or is_in(found, Point { x: 32 * strip + i - 1, y })
      }
    }

    decreases bits

    found.push(Top { x: 32 * strip + bits.trailing_zeros() - 1, y })
    prove found[found.size - 1].cell() == Point { x: 32 * strip + bits.trailing_zeros() - 1, y }
    bits &= bits - 1
  }
}

// Marks the cell just east of each top, in strips of `height` words that begin at the margin.
inline fn mark_all(cells: Field, margin: Length, height: Length) -> List<u32> {
  proved require margin >= 1, 2 * margin <= cells.side
  proved require height % 16 == 0, height - 16 < cells.side - 2 * margin <= height
  claim result.size % 64 == 0 and are_marked(cells, margin, height, result, height, 0)

  (first_strip, end) = (margin / 32, cells.side - margin)
  strips = end / 32 + 1 - first_strip
  var marks = List.filled((strips * height).round_up(64), u32(0))
  (first_columns, last_columns) = (u32.max_value() <<% (margin % 32), (u32(1) << (end % 32)) - 1)
  proof { unfold are_marked(cells, margin, height, marks, 0, 0) }
  for band in 0..height / 16 {
    invariant marks.size % 64 == 0 and are_marked(cells, margin, height, marks, 16 * band, 0)

    row = 16 * band
    var west = [u32(0); 16], carry = [u32(0); 16], columns = first_columns
    proof starts_a_band(cells, margin, first_strip, margin + row)
    for strip in 0..strips {
      invariant marks.size % 64 == 0 and are_marked(cells, margin, height, marks, row, strip)
      invariant columns == if strip == 0 { first_columns } else { u32.max_value() }
      invariant every k in 0..16 {
        comes_from_west(cells, margin, first_strip + strip, margin + row + k, west[k], carry[k])
      }

      if strip == strips - 1 { columns &= last_columns }
      y = margin + row
      (here, north) = (cells.load(first_strip + strip, y), cells.load(first_strip + strip, y - 1))
      floor = patch(k => if u32(k) < u32(end - margin - row) { here[k] & columns } else { 0 })
      bare = patch(k => if u32(k) + u32(row) > 0 { floor[k] & ~north[k] } else { floor[k] })
      sum = patch(k => carried(floor[k], bare[k], west[k], carry[k]))
      proof masks_the_margin(margin, end, first_strip + strip, columns)
      prove every k in 0..16 {
        is_row_of_marks(cells, margin, first_strip + strip, y + k, sum[k] & ~floor[k])
          and comes_from_west(
            cells,
            margin,
            first_strip + strip + 1,
            y + k,
            floor[k],
            (bare[k] & ~sum[k]) >> 31,
          )
      } by {
        reads_a_row(cells, margin, first_strip + strip, y + k, columns, floor[k], bare[k])
        marks_a_row(cells, margin, first_strip + strip, y + k, floor[k], bare[k], west[k], carry[k])
      }

      spec before = marks
      proof band_is_inside(cells, margin, height, marks, row, strip)
      edit out = marks[strip * height + row..][..16]
      for k in 0..16 { out[k] = sum[k] & ~floor[k] }
      proof marks_a_patch(cells, margin, height, before, marks, row, strip)
      (west, carry, columns) = (floor, patch(k => (bare[k] & ~sum[k]) >> 31), u32.max_value())
    }

    proof {
      unfold are_marked(cells, margin, height, marks, row, strips)
      unfold are_marked(cells, margin, height, marks, row + 16, 0)
    }
  }

  marks
}

// A carry from the start of a run gets to the rock beyond it only if the whole run is bare.
inline fn carried(floor: u32, bare: u32, west: u32, carry: u32) -> u32 {
  starts = floor & ~((floor <<% 1) | (west >> 31))
  bare +% (starts | carry)
}

// The rest is what the claims on `inside` mean.

pub spec fn Top.cell(self) -> Point { Point { x: @x, y: @y } }

pub spec fn is_inner(cells: Field, margin: Int, p: Point) -> Bool {
  p.is_between(margin, cells.side - margin) and cells.has(p)
}

pub spec fn has_a_top(cells: Field, tops: [Top], p: Point) -> Bool {
  opaque

  any top in tops { are_joined(cells.floor(), top.cell(), p) }
}
