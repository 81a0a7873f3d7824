// Widens the floor wherever it's too narrow for the player.
import ./field { Field }

// The side of the player's square. The widest is the one that fits between a chunk's corner cells.
pub type PlayerWidth = Int where 1 <= it <= 62

// How far from a cell it has to look: to a pinch whose brush covers the cell, and from there to the
// far side of a player who covers the pinch.
pub fn reach(width: PlayerWidth) -> Int { width / 2 + width - 1 }

// A pinch is a floor cell that the player can't cover, however they stand. This clears a square
// that's centered on each one, and is the smallest such square that holds the player. The result is
// smaller by `reach` on every side.
pub simd fn widen(cells: Field, width: PlayerWidth) -> Field {
  require cells.side >= 2 * reach(width)

  if width == 1 { return cells }
  standing = fold_squares(cells, width, (a, b) => a & b)
  covered = fold_squares(standing, width, (a, b) => a | b)
  pinches = merge(cells.cropped(width - 1), covered, (floor, is_covered) => floor & ~is_covered)
  cleared = fold_squares(pinches, 2 * (width / 2) + 1, (a, b) => a | b)
  merge(cells.cropped(reach(width)), cleared, (a, b) => a | b)
}

// Each cell of the result combines the square whose northwest corner is at that cell. The squares
// double in size at each step, and overlap at the last.
inline fn fold_squares(cells: Field, width: Int, combine: fn(u64, u64) -> u64) -> Field {
  require 2 <= width < 64

  var folded = fold_corners(cells, 1, combine), size = 2
  while size < width {
    step = min(size, width - size)
    folded = fold_corners(folded, step, combine)
    size += step
  }

  folded
}

inline fn fold_corners(cells: Field, step: Int, combine: fn(u64, u64) -> u64) -> Field {
  require 1 <= step < 64

  Field.build(cells.side - step, (index, edit out) => {
    (west, east) = (cells.strip(index), cells.strip(index + 1))
    (upper_west, lower_west) = (west[..out.size], west[step..step + out.size])
    (upper_east, lower_east) = (east[..out.size], east[step..step + out.size])
    for y in 0..out.size {
      near = combine(upper_west[y], lower_west[y])
      out[y] = combine(near, field.window(near, combine(upper_east[y], lower_east[y]), step))
    }
  })
}

inline fn merge(take first: Field, second: Field, combine: fn(u64, u64) -> u64) -> Field {
  require first.side == second.side, first.words.size == second.words.size

  for at in 0..first.words.size { first.words[at] = combine(first.words[at], second.words[at]) }
  first
}
