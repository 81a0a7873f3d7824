// What a recipe makes of one endless sheet of noise, a cell at a time. It knows nothing of chunks,
// margins or words, and is only for claims.
import ./field { Field }
import ./hollows { CellSet }
import ./layers { Layer }
import ./noise { Noise, Percent }
import ./passes { Rule }
import ./pinches
import ./pockets
import ./points { Point }

part proofs/sheet

pub spec data Sheet {
  seed: u64,
  floor_percent: Percent,
  layers: List<Layer>,
  rules: List<Rule>,
  min_pocket: Int,
  player_width: Int,
}

// True if a cell is floor in the finished terrain: it was left as floor, or is cleared around a
// pinch.
pub spec fn Sheet.has(self, p: Point) -> Bool {
  opaque

  @is_left(p) or any pinch: Point { pinch.is_within(@player_width / 2, p) and @is_pinch(pinch) }
}

// True if the player fits at a place in the finished terrain.
pub spec fn Sheet.has_room(self, place: Point) -> Bool {
  every p: Point {
    if p.is_in_square(place, @player_width) { @has(p) }
  }
}

// True if it's floor that the player can't cover.
spec fn Sheet.is_pinch(self, p: Point) -> Bool {
  opaque

  @is_left(p) and not any place: Point { p.is_in_square(place, @player_width) and @fits(place) }
}

spec fn Sheet.fits(self, place: Point) -> Bool {
  opaque

  every p: Point {
    if p.is_in_square(place, @player_width) { @is_left(p) }
  }
}

// True if it's still floor once the tiny pockets are filled.
spec fn Sheet.is_left(self, p: Point) -> Bool {
  opaque

  @is_floor_after(@rules.size, p) and not any cells: CellSet {
    cells.has(p) and cells.size() < @min_pocket and @is_walled_in(cells)
  }
}

// True if, after the passes, no step along the floor leaves these cells.
spec fn Sheet.is_walled_in(self, cells: CellSet) -> Bool {
  opaque

  every from: Point {
    every to: Point {
      if cells.has(from) and to.is_beside(from) and @is_floor_after(@rules.size, to) {
        cells.has(to)
      }
    }
  }
}

// True if it's floor after the first `done` passes.
spec fn Sheet.is_floor_after(self, done: Int, p: Point) -> Bool {
  opaque

  decreases (max(done, 0), 0)

  if done <= 0 or done > @rules.size {
    return Noise {
      seed: @seed,
      floor_percent: @floor_percent,
      layers: @layers,
      chunk_x: 0,
      chunk_y: 0,
    }.has(p)
  }

  count = @three_after(done - 1, p.moved(0, -1))
    + @three_after(done - 1, p)
    + @three_after(done - 1, p.moved(0, 1))
  passes.makes_floor(@rules[done - 1], count)
}

// Counts the floor in a cell and the two to its west and east.
spec fn Sheet.three_after(self, done: Int, p: Point) -> Int {
  decreases (max(done, 0), 1)

  Int(@is_floor_after(done, p.moved(-1, 0)))
    + Int(@is_floor_after(done, p))
    + Int(@is_floor_after(done, p.moved(1, 0)))
}

// True if a field is the square of the finished terrain that has this northwest cell.
pub spec fn Sheet.is_shown_by(self, cells: Field, corner: Point) -> Bool {
  opaque

  every p: Point {
    if p.is_between(0, cells.side) { cells.has(p) == @has(p.moved(corner.x, corner.y)) }
  }
}
