// Finds the tops of pockets. A top is a run of floor with none just north of it, so every pocket
// has one, and few have many.
import ./field { Field, Length }
import ./vector { patch }

// The cell at a top's east end.
pub data Top { x: Length, y: Length }

// Returns the tops that the floor would have if the margin were rock.
pub simd fn inside(cells: Field, margin: Length) -> List<Top> {
  require margin >= 1, 2 * margin <= cells.side

  // Marking them all first keeps the unpredictable branches apart from the vector code.
  height = (cells.side - 2 * margin).round_up(16)
  marks = mark_all(cells, margin, height)
  var found = List<Top>()
  found.reserve(64)
  for start in 0..marks.size by 64 {
    words = marks[start..start + 64]
    var marked: u64 = 0
    for part in 0..4 {
      marked |= u64(vector.nonzero_rows(patch(k => words[16 * part + k]))) << (16 * part)
    }

    while marked != 0 {
      at = start + marked.trailing_zeros()
      marked &= marked - 1
      (strip, y) = (margin / 32 + at / height, margin + at % height)
      var bits = marks[at]
      while bits != 0 {
        found.push(Top { x: 32 * strip + bits.trailing_zeros() - 1, y })
        bits &= bits - 1
      }
    }
  }

  found
}

// Marks the cell just east of each top, in strips of `height` words that begin at the margin.
inline fn mark_all(cells: Field, margin: Length, height: Int) -> List<u32> {
  (first_strip, end) = (margin / 32, cells.side - margin)
  strips = end / 32 + 1 - first_strip
  var marks = List.filled((strips * height).round_up(64), u32(0))
  (first_columns, last_columns) = (u32.max_value() <<% (margin % 32), (u32(1) << (end % 32)) - 1)
  for row in 0..height by 16 {
    var west = [u32(0); 16], carry = [u32(0); 16], columns = first_columns
    for strip in 0..strips {
      if strip == strips - 1 { columns &= last_columns }
      y = margin + row
      (here, north) = (cells.load(first_strip + strip, y), cells.load(first_strip + strip, y - 1))
      floor = patch(k => if u32(k) < u32(end - margin - row) { here[k] & columns } else { 0 })
      bare = patch(k => if u32(k) + u32(row) > 0 { floor[k] & ~north[k] } else { floor[k] })

      // A carry from the start of a run gets to the rock beyond it only if the whole run is bare.
      starts = patch(k => floor[k] & ~((floor[k] <<% 1) | (west[k] >> 31)))
      sum = patch(k => bare[k] +% (starts[k] | carry[k]))
      edit out = marks[strip * height + row..][..16]
      for k in 0..16 { out[k] = sum[k] & ~floor[k] }
      (west, carry, columns) = (floor, patch(k => (bare[k] & ~sum[k]) >> 31), u32.max_value())
    }
  }

  marks
}
