// Why there's always a place to start, the player can leave it, and the search finds the nearest.
part of caves

proof fn lists_the_places(rows: tile.Rows, width: PlayerWidth, places: tile.Tile) {
  require places == tile.places(tile.of_rows(rows), width)
  claim every p: Point { tile.has(places, p) == fits(rows, width, p) }
}

proof fn has_a_place(rows: tile.Rows, width: PlayerWidth) {
  require every side: Side { is_open(rows, width, side) }
  claim any p: Point { p.is_between(0, 64) and fits(rows, width, p) }

  prove is_open(rows, width, :north)
}

// Returns a chunk's floor with any vault counted as rock.
spec fn Chunk.locked_rows(self) -> tile.Rows {
  if @vault is some(placed) { area_of(placed).locked(@rows) } else { @rows }
}

proof fn is_sound_when_locked(chunk: Chunk) {
  spec (locked, width) = (chunk.locked_rows(), chunk.player_width)

  claim is_in_one_piece(locked, width)
  claim every side: Side {
    is_open(locked, width, side) and floor_along(locked, side) == floor_along(chunk.rows, side)
  } by {
    runs.same_bits(floor_along(locked, side), floor_along(chunk.rows, side))
  }

  claim every place: Point {
    fits(locked, width, place)
      == (fits(chunk.rows, width, place) and not is_over(chunk.vault, width, place))
  } by {
    if chunk.vault is some(placed) and area_of(placed).is_under(place, width) {
      cell = area_of(placed).nearest(place)
      prove cell.is_in_square(place, width) and not has_floor(locked, cell)
    }
  }
}

proof fn has_a_start(chunk: Chunk, cell: Point) {
  claim any p: Point { chunk.can_start_at(p, cell) }

  if not is_in(chunk.vault, cell) {
    is_sound_when_locked(chunk)
    has_a_place(chunk.locked_rows(), chunk.player_width)
  }
}

proof fn can_be_left(chunk: Chunk) {
  spec (locked, width) = (chunk.locked_rows(), chunk.player_width)

  claim every place: Point {
    if fits(chunk.rows, width, place) and not is_over(chunk.vault, width, place) {
      chunk.can_leave_from(place)
    }
  }

  is_sound_when_locked(chunk)
  prove every from: Point {
    every to: Point {
      if fits(locked, width, from) and fits(locked, width, to) { chunk.can_walk_outside(from, to) }
    }
  }
}

// True if `nearest` is the best of the places that come before `next`, in order of rows.
spec fn is_nearest_so_far(
  places: tile.Rows,
  cell: Point,
  next: Point,
  nearest: (Offset, Offset)?,
  least: Int,
) -> Bool {
  (if nearest is some((x, y)) {
    has_floor(places, Point { x, y })
      and 64 * y + x < 64 * next.y + next.x
      and least == square_distance(Point { x, y }, cell)
  } else {
    least == Int.max_value()
  })
    and every p: Point {
      if has_floor(places, p) and 64 * p.y + p.x < 64 * next.y + next.x {
        nearest is some((x, y)) and is_as_good(Point { x, y }, p, cell)
      }
    }
}
