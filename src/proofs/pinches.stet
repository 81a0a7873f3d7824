// Why combining squares of cells finds the pinches, and clears around them.
part of pinches

spec fn Gate.passes(self, a: Bool, b: Bool) -> Bool {
  match self {
    :both => a and b
    :either => a or b
    :only_second => b and not a
  }
}

spec fn of_corners(cells: Field, step: Int, gate: Gate, p: Point) -> Bool {
  opaque

  gate.passes(
    gate.passes(cells.bit_at(p), cells.bit_at(p.moved(0, step))),
    gate.passes(cells.bit_at(p.moved(step, 0)), cells.bit_at(p.moved(step, step))),
  )
}

proof fn folds_a_patch(
  start: Field,
  cells: Field,
  step: Int,
  gate: Gate,
  strip: Int,
  y: Int,
  made: Patch,
) {
  spec corner = Point { x: 32 * strip, y }

  require 1 <= step < 32,
    strip >= 0,
    y >= 0,
    cells.side + step <= cells.stride,
    cells.is_untouched_from(strip, y, start)
  require every k in 0..16 {
    made[k] == fold_row(
      cells.word(strip, y + k),
      cells.word(strip, y + step + k),
      cells.word(strip + 1, y + k),
      cells.word(strip + 1, y + step + k),
      step,
      gate,
    )
  }

  claim every p: Point {
    if p.is_between(0, cells.side) and is_in_patch(p, corner) {
      patch_has(made, corner, p) == of_corners(start, step, gate, p)
    }
  } by {
    (west, east) = (
      gate.combine(cells.word(strip, p.y), cells.word(strip, p.y + step)),
      gate.combine(cells.word(strip + 1, p.y), cells.word(strip + 1, p.y + step)),
    )
    i = p.x - 32 * strip
    field.window_bits(west, east, step, i)
    prove has_bit32(west, i) == gate.passes(cells.bit_at(p), cells.bit_at(p.moved(0, step)))
  }
}

proof fn merges_a_patch(
  cells: Field,
  larger: Field,
  gate: Gate,
  margin: Int,
  strip: Int,
  y: Int,
  other: Patch,
  made: Patch,
) {
  spec corner = Point { x: 32 * strip, y }

  require strip >= 0, y >= 0, margin >= 0, cells.side + margin <= larger.stride
  require every k in 0..16 { made[k] == gate.combine(cells.word(strip, y + k), other[k]) }
  require every p: Point {
    if is_in_patch(p, corner.moved(margin, margin)) and p.y < larger.stride {
      patch_has(other, corner.moved(margin, margin), p) == larger.bit_at(p)
    }
  }

  claim every p: Point {
    if p.is_between(0, cells.side) and is_in_patch(p, corner) {
      patch_has(made, corner, p)
        == gate.passes(cells.bit_at(p), larger.bit_at(p.moved(margin, margin)))
    }
  }
}

// True if all of a square is floor, for the gate `both`, or else if any of it is.
spec fn of_square(cells: Field, size: Int, gate: Gate, corner: Point) -> Bool {
  opaque

  if gate is :both {
    every p: Point {
      if p.is_in_square(corner, size) { cells.has(p) }
    }
  } else {
    any p: Point { p.is_in_square(corner, size) and cells.has(p) }
  }
}

spec fn has_squares(start: Field, cells: Field, size: Int, gate: Gate) -> Bool {
  every p: Point {
    if p.is_between(0, cells.side) { cells.has(p) == of_square(start, size, gate, p) }
  }
}

proof fn squares_grow(start: Field, before: Field, cells: Field, size: Int, step: Int, gate: Gate) {
  require 1 <= step <= size,
    gate is :both | :either,
    has_squares(start, before, size, gate),
    cells.side == before.side - step
  require every p: Point {
    if p.is_between(0, cells.side) { cells.bit_at(p) == of_corners(before, step, gate, p) }
  }

  claim has_squares(start, cells, size + step, gate)

  prove every p: Point {
    if p.is_between(0, cells.side) { cells.has(p) == of_square(start, size + step, gate, p) }
  }
}

proof fn finds_the_pinches(
  cells: Field,
  width: PlayerWidth,
  places: Field,
  covered: Field,
  pinches: Field,
) {
  spec inset = width - 1

  require places.side == cells.side - inset,
    covered.side == places.side - inset,
    pinches.side == covered.side
  require has_squares(cells, places, width, :both), has_squares(places, covered, width, :either)
  require every p: Point {
    if p.is_between(0, pinches.side) {
      pinches.has(p) == (cells.has(p.moved(inset, inset)) and not covered.has(p))
    }
  }

  claim every p: Point {
    if p.is_between(0, pinches.side) {
      pinches.has(p) == is_pinch(cells, width, p.moved(inset, inset))
    }
  }
}

proof fn clears_the_pinches(
  cells: Field,
  width: PlayerWidth,
  pinches: Field,
  cleared: Field,
  made: Field,
) {
  spec (inset, brush) = (width - 1, 2 * (width / 2) + 1)

  require cleared.side == pinches.side - (brush - 1),
    made.side == cleared.side,
    has_squares(pinches, cleared, brush, :either)
  require every p: Point {
    if p.is_between(0, pinches.side) {
      pinches.has(p) == is_pinch(cells, width, p.moved(inset, inset))
    }
  }

  require every p: Point {
    if p.is_between(0, made.side) {
      made.has(p) == (cleared.has(p) or cells.has(p.moved(reach(width), reach(width))))
    }
  }

  claim every p: Point {
    if p.is_between(0, made.side) {
      made.has(p) == is_widened(cells, width, p.moved(reach(width), reach(width)))
    }
  } by {
    middle = p.moved(reach(width), reach(width))
    prove every q: Point {
      if q.is_within(width / 2, middle) and is_pinch(cells, width, q) {
        pinches.has(q.moved(-inset, -inset)) and q.moved(-inset, -inset).is_in_square(p, brush)
      }
    }
  }
}
