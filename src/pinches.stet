// Widens the floor wherever it's too narrow for the player.
import ./field { Field, Length }
import ./vector { Patch, patch }

// The side of the player's square. The widest is the one that fits between a chunk's corner cells.
pub type PlayerWidth = Int where 1 <= it <= 62

// How far from a cell it has to look: to a pinch whose brush covers the cell, and from there to the
// far side of a player who covers the pinch.
pub fn reach(width: PlayerWidth) -> Int { width / 2 + width - 1 }

// A pinch is a floor cell that the player can't cover, however they stand. This clears a square
// that's centered on each one, and is the smallest such square that holds the player. The field
// ends up smaller by `reach` on every side.
pub simd fn widen(edit cells: Field, width: PlayerWidth) {
  require cells.side >= 2 * reach(width)
  claim cells.side == old cells.side - 2 * reach(width)

  if width == 1 { return }

  // This is where the player can stand, then what they cover, then the pinches, and then what's
  // cleared around those.
  var work = copy cells
  fold_squares(edit work, width, (a, b) => a & b)
  fold_squares(edit work, width, (a, b) => a | b)
  merge(edit work, cells, (is_covered, floor) => floor & ~is_covered)
  fold_squares(edit work, 2 * (width / 2) + 1, (a, b) => a | b)
  merge(edit work, cells, (a, b) => a | b)
  cells = work
}

// Each cell becomes a combination of the square whose northwest corner is at that cell. The squares
// double in size at each step, and overlap at the last.
inline fn fold_squares(edit cells: Field, width: Int, combine: fn(u32, u32) -> u32) {
  require 2 <= width < 64

  var size = 1
  while size < width {
    invariant size <= width and cells.side == old cells.side - (size - 1)

    step = min(size, width - size)
    fold_corners(edit cells, step, combine)
    size += step
  }
}

inline fn fold_corners(edit cells: Field, step: Int, combine: fn(u32, u32) -> u32) {
  require 1 <= step < 32

  cells.trim(step)
  field.each_patch(cells.side, (strip, y) => {
    (upper_west, lower_west) = (cells.load(strip, y), cells.load(strip, y + step))
    (upper_east, lower_east) = (cells.load(strip + 1, y), cells.load(strip + 1, y + step))
    cells.store(strip, y, patch(k => {
      near = combine(upper_west[k], lower_west[k])
      combine(near, field.window(near, combine(upper_east[k], lower_east[k]), step))
    }))
  })
}

// Combines a field with the middle of a larger one.
inline fn merge(edit cells: Field, larger: Field, combine: fn(u32, u32) -> u32) {
  require cells.side <= larger.side, cells.stride == larger.stride

  margin = (larger.side - cells.side) / 2
  field.each_patch(cells.side, (strip, y) => {
    (own, other) = (cells.load(strip, y), larger.patch_at(32 * strip + margin, y + margin))
    cells.store(strip, y, patch(k => combine(own[k], other[k])))
  })
}
