// Why each step turns a square of the sheet into a smaller square of the sheet after that step.
part of sheet

spec fn Sheet.shows_passes(self, cells: Field, corner: Point, done: Int) -> Bool {
  every p: Point {
    if p.is_between(0, cells.side) {
      cells.has(p) == @is_floor_after(done, p.moved(corner.x, corner.y))
    }
  }
}

spec fn Sheet.shows_what_is_left(self, cells: Field, corner: Point) -> Bool {
  every p: Point {
    if p.is_between(0, cells.side) { cells.has(p) == @is_left(p.moved(corner.x, corner.y)) }
  }
}

// The four fields are what the steps make in turn, and `slack` is the margin for pockets.
pub proof fn steps_show_the_sheet(
  sheet: Sheet,
  chunk: Point,
  drawn: Field,
  smoothed: Field,
  filled: Field,
  widened: Field,
  margin: Int,
  slack: Int,
) {
  require 1 <= sheet.player_width <= 62, slack >= 0

  spec around = Noise {
    seed: sheet.seed,
    floor_percent: sheet.floor_percent,
    layers: sheet.layers,
    chunk_x: noise.wrapped(chunk.x),
    chunk_y: noise.wrapped(chunk.y),
  }

  spec passed = sheet.rules.size
  spec reach = pinches.reach(sheet.player_width)
  spec corner = Point { x: 64 * chunk.x - margin, y: 64 * chunk.y - margin }

  require smoothed.side == drawn.side - 2 * passed,
    filled.side == smoothed.side - 2 * slack,
    widened.side == filled.side - 2 * reach
  require every p: Point {
    if p.is_between(0, drawn.side) { drawn.has(p) == around.has(p.moved(-margin, -margin)) }
  }

  require every p: Point {
    if p.is_between(0, smoothed.side) {
      smoothed.has(p) == passes.is_floor_after(drawn, sheet.rules, passed, p)
    }
  }

  require pockets.is_filled(smoothed, filled, sheet.min_pocket, slack)
  require every p: Point {
    if p.is_between(0, widened.side) {
      widened.has(p) == pinches.is_widened(filled, sheet.player_width, p.moved(reach, reach))
    }
  }

  claim sheet.is_shown_by(widened, corner.moved(passed + slack + reach, passed + slack + reach))

  prove every p: Point {
    if p.is_between(0, drawn.side) {
      drawn.has(p) == sheet.is_floor_after(0, p.moved(corner.x, corner.y))
    }
  }

  passes_show_the_sheet(sheet, drawn, corner, passed)
  filling_shows_the_sheet(sheet, smoothed, filled, corner.moved(passed, passed), slack)
  prove every p: Point {
    if p.is_between(0, widened.side) {
      widened.has(p)
        == sheet.has(p.moved(corner.x + passed + slack + reach, corner.y + passed + slack + reach))
    }
  } by {
    widening_shows_the_sheet(
      sheet,
      filled,
      corner.moved(passed + slack, passed + slack),
      p.moved(reach, reach),
    )
  }
}

proof fn passes_show_the_sheet(sheet: Sheet, cells: Field, corner: Point, done: Int) {
  require sheet.shows_passes(cells, corner, 0), 0 <= done <= sheet.rules.size
  claim every p: Point {
    if p.is_between(0, cells.side - 2 * done) {
      passes.is_floor_after(cells, sheet.rules, done, p)
        == sheet.is_floor_after(done, p.moved(corner.x + done, corner.y + done))
    }
  } by {
    if done > 0 {
      middle = p.moved(corner.x + done, corner.y + done)
      passes_show_the_sheet(sheet, cells, corner, done - 1)
      prove every row in 0..3 {
        passes.three_after(cells, sheet.rules, done - 1, p.moved(0, row))
          == sheet.three_after(done - 1, middle.moved(0, row - 1))
      }
    }
  }
}

proof fn filling_shows_the_sheet(
  sheet: Sheet,
  before: Field,
  after: Field,
  corner: Point,
  slack: Int,
) {
  require sheet.shows_passes(before, corner, sheet.rules.size),
    pockets.is_filled(before, after, sheet.min_pocket, slack)
  require slack >= 0, after.side == before.side - 2 * slack
  claim sheet.shows_what_is_left(after, corner.moved(slack, slack))

  prove every p: Point {
    if p.is_between(0, after.side) {
      after.has(p) == sheet.is_left(p.moved(corner.x + slack, corner.y + slack))
    }
  } by {
    inner = p.moved(slack, slack)
    if after.has(p) {
      large_is_left(sheet, before, corner, inner)
    } else if before.has(inner) {
      tiny_is_filled(sheet, before, corner, inner)
    }
  }
}

proof fn large_is_left(sheet: Sheet, field: Field, corner: Point, p: Point) {
  spec place = p.moved(corner.x, corner.y)

  require sheet.shows_passes(field, corner, sheet.rules.size),
    field.has(p),
    hollows.is_large(field.floor(), sheet.min_pocket, p)

  claim sheet.is_left(place)

  prove every cells: CellSet {
    if cells.has(place) and sheet.is_walled_in(cells) { cells.size() >= sheet.min_pocket }
  } by {
    part = shifted(cells, -corner.x, -corner.y).intersection(field.floor())
    prove every from: Point {
      every to: Point {
        if part.has(from) and field.floor().has(to) and to.is_beside(from) { part.has(to) }
      }
    }
  }
}

proof fn tiny_is_filled(sheet: Sheet, field: Field, corner: Point, p: Point) {
  spec place = p.moved(corner.x, corner.y)

  require sheet.shows_passes(field, corner, sheet.rules.size),
    hollows.is_tiny(field.floor(), field.side, sheet.min_pocket, p)

  claim not sheet.is_left(place)

  prove every part: CellSet {
    if part.has(p) and hollows.is_tiny_hollow(part, field.floor(), field.side, sheet.min_pocket) {
      not sheet.is_left(place)
    }
  } by {
    cells = shifted(part, corner.x, corner.y)
    unfold hollows.is_hollow(part, field.floor())
    prove every from: Point {
      every to: Point {
        if cells.has(from) and to.is_beside(from) and sheet.is_floor_after(sheet.rules.size, to) {
          cells.has(to)
        }
      }
    }
  }
}

spec fn shifted(cells: CellSet, east: Int, south: Int) -> CellSet {
  opaque

  claim result.size() <= cells.size()
  claim every p: Point { result.has(p) == cells.has(p.moved(-east, -south)) }

  SpecSet.of(cells.keys().map(p => p.moved(east, south)))
}

proof fn widening_shows_the_sheet(sheet: Sheet, cells: Field, corner: Point, p: Point) {
  spec (width, place) = (sheet.player_width, p.moved(corner.x, corner.y))
  spec reach = width / 2 + width - 1

  require sheet.shows_what_is_left(cells, corner),
    width >= 1,
    p.is_between(reach, cells.side - reach)

  claim pinches.is_widened(cells, width, p) == sheet.has(place)

  prove every q: Point {
    if q.is_within(width / 2, p) {
      pinches.is_pinch(cells, width, q) == sheet.is_pinch(q.moved(corner.x, corner.y))
    }
  } by {
    pinches_are_the_same(sheet, cells, corner, q)
  }

  prove every q: Point {
    if q.is_within(width / 2, place) and sheet.is_pinch(q) {
      pinches.is_pinch(cells, width, q.moved(-corner.x, -corner.y))
    }
  }
}

proof fn pinches_are_the_same(sheet: Sheet, cells: Field, corner: Point, p: Point) {
  spec (width, place) = (sheet.player_width, p.moved(corner.x, corner.y))

  require sheet.shows_what_is_left(cells, corner),
    width >= 1,
    p.is_between(width - 1, cells.side - (width - 1))

  claim pinches.is_pinch(cells, width, p) == sheet.is_pinch(place)

  prove every q: Point {
    if p.is_in_square(q, width) {
      pinches.fits(cells, width, q) == sheet.fits(q.moved(corner.x, corner.y))
    }
  } by {
    fits_are_the_same(sheet, cells, corner, q)
  }

  prove every q: Point {
    if place.is_in_square(q, width) and sheet.fits(q) {
      pinches.fits(cells, width, q.moved(-corner.x, -corner.y))
    }
  }
}

proof fn fits_are_the_same(sheet: Sheet, cells: Field, corner: Point, p: Point) {
  spec (width, place) = (sheet.player_width, p.moved(corner.x, corner.y))

  require sheet.shows_what_is_left(cells, corner), p.is_between(0, cells.side - (width - 1))

  claim pinches.fits(cells, width, p) == sheet.fits(place)

  prove every q: Point {
    if q.is_in_square(place, width) { sheet.is_left(q) == cells.has(q.moved(-corner.x, -corner.y)) }
  }
}
