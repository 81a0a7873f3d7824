// Widens the floor wherever it's too narrow for the player.
import ./field { Field, Length, comes_before, is_in_patch, patch_has }
import ./points { Point }
import ./vector { Patch, patch }

part proofs/pinches

// The side of the player's square. The widest is the one that fits between a chunk's corner cells.
pub type PlayerWidth = Int where 1 <= it <= 62

// How far from a cell it has to look: to a pinch whose brush covers the cell, and from there to the
// far side of a player who covers the pinch.
pub fn reach(width: PlayerWidth) -> Int { width / 2 + width - 1 }

// A pinch is a floor cell that the player can't cover, however they stand. This clears a square
// that's centered on each one, and is the smallest such square that holds the player. The field
// ends up smaller by `reach` on every side.
pub simd fn widen(edit cells: Field, width: PlayerWidth) {
  require cells.side >= 2 * reach(width)
  claim cells.side == old cells.side - 2 * reach(width)
  claim every p: Point {
    if p.is_between(0, cells.side) {
      cells.has(p) == is_widened(old cells, width, p.moved(reach(width), reach(width)))
    }
  }

  claim never panics
  claim terminates

  if width == 1 { return }

  // This is where the player can stand, then what they cover, then the pinches, and then what's
  // cleared around those.
  var work = copy cells
  fold_squares(edit work, width, :both)
  spec places = work
  fold_squares(edit work, width, :either)
  spec covered = work
  merge(edit work, cells, :only_second)
  spec pinches = work
  proof finds_the_pinches(cells, width, places, covered, pinches)
  fold_squares(edit work, 2 * (width / 2) + 1, :either)
  spec cleared = work
  merge(edit work, cells, :either)
  proof clears_the_pinches(cells, width, pinches, cleared, work)
  cells = work
}

// Which of two cells have to be floor, for the cell that's made of them to be.
type Gate = both | either | only_second

inline fn Gate.combine(self, a: u32, b: u32) -> u32 {
  claim every i in 0..32 {
    has_bit32(result, i) == @passes(has_bit32(a, i), has_bit32(b, i))
  }

  match self {
    :both => a & b
    :either => a | b
    :only_second => b & ~a
  }
}

// Each cell becomes a combination of the square whose northwest corner is at that cell. The squares
// double in size at each step, and overlap at the last.
inline fn fold_squares(edit cells: Field, width: Int, gate: Gate) {
  require 2 <= width < 64, width - 1 <= cells.side, gate is :both | :either
  claim cells.side == old cells.side - (width - 1) and cells.stride == old cells.stride
  claim has_squares(old cells, cells, width, gate)

  var size = 1
  while size < width {
    // Each cell stands for its square of this size.
    invariant has_squares(old cells, cells, size, gate)
    invariant 1 <= size <= width
      and cells.side == old cells.side - (size - 1)
      and cells.stride == old cells.stride

    step = min(size, width - size)
    spec before = cells
    fold_corners(edit cells, step, gate)
    proof squares_grow(old cells, before, cells, size, step, gate)
    size += step
  }
}

inline fn fold_corners(edit cells: Field, step: Int, gate: Gate) {
  require 1 <= step < 32, step <= cells.side
  claim cells.side == old cells.side - step and cells.stride == old cells.stride
  claim every p: Point {
    if p.is_between(0, cells.side) { cells.bit_at(p) == of_corners(old cells, step, gate, p) }
  }

  cells.trim(step)
  field.each_patch(cells.side, (strip, y) => {
    invariant every p: Point {
      if p.is_between(0, cells.side) and comes_before(p, strip, y) {
        cells.bit_at(p) == of_corners(old cells, step, gate, p)
      }
    }

    (upper_west, lower_west) = (cells.load(strip, y), cells.load(strip, y + step))
    (upper_east, lower_east) = (cells.load(strip + 1, y), cells.load(strip + 1, y + step))
    made =
      patch(k => fold_row(upper_west[k], lower_west[k], upper_east[k], lower_east[k], step, gate))
    proof folds_a_patch(old cells, cells, step, gate, strip, y, made)
    cells.store(strip, y, made)
  })
}

inline fn fold_row(
  upper_west: u32,
  lower_west: u32,
  upper_east: u32,
  lower_east: u32,
  step: Int,
  gate: Gate,
) -> u32 {
  require 1 <= step < 32

  near = gate.combine(upper_west, lower_west)
  gate.combine(near, field.window(near, gate.combine(upper_east, lower_east), step))
}

// Combines a field with the middle of a larger one.
inline fn merge(edit cells: Field, larger: Field, gate: Gate) {
  spec inset = (larger.side - (old cells).side) / 2

  require cells.side <= larger.side, cells.stride == larger.stride
  claim cells.side == old cells.side and cells.stride == old cells.stride
  claim every p: Point {
    if p.is_between(0, cells.side) {
      cells.has(p) == gate.passes((old cells).has(p), larger.has(p.moved(inset, inset)))
    }
  }

  margin = (larger.side - cells.side) / 2
  field.each_patch(cells.side, (strip, y) => {
    invariant cells.side == old cells.side
      and cells.stride == old cells.stride
      and cells.is_untouched_from(strip, y, old cells)
    invariant every p: Point {
      if p.is_between(0, cells.side) and comes_before(p, strip, y) {
        cells.bit_at(p)
          == gate.passes((old cells).bit_at(p), larger.bit_at(p.moved(margin, margin)))
      }
    }

    // This saves a long search for why the store is in range.
    proof field.patch_is_inside(cells.stride, y)
    (own, other) = (cells.load(strip, y), larger.patch_at(32 * strip + margin, y + margin))
    made = patch(k => gate.combine(own[k], other[k]))
    proof merges_a_patch(cells, larger, gate, margin, strip, y, other, made)
    cells.store(strip, y, made)
  })
}

// The rest is what the claim on `widen` means.

// True if a cell is floor, or is in the square that's centered on a pinch.
pub spec fn is_widened(cells: Field, width: Int, p: Point) -> Bool {
  opaque

  cells.has(p) or any pinch: Point {
    pinch.is_within(width / 2, p) and is_pinch(cells, width, pinch)
  }
}

pub spec fn is_pinch(cells: Field, width: Int, p: Point) -> Bool {
  opaque

  cells.has(p)
    and not any place: Point { p.is_in_square(place, width) and fits(cells, width, place) }
}

pub spec fn fits(cells: Field, width: Int, place: Point) -> Bool {
  opaque

  every p: Point {
    if p.is_in_square(place, width) { cells.has(p) }
  }
}
