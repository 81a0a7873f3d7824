// A rectangle of a chunk's cells. A `vault_area` is all of a vault: its walls, floor and doorways.
import ./pinches { PlayerWidth }
import ./points { Point }
import ./runs
import ./tile { Rows, Tile }

// A column or a row of a chunk.
pub type Offset = Int where 0 <= it < 64

// It has the columns west..east of the rows north..south.
pub data Area { west: Offset, north: Offset, east: Offset, south: Offset }
  where west < east, north < south

// Returns the places where a player would be over one of its cells.
pub inline fn Area.places_over(self, width: PlayerWidth) -> Tile {
  claim every p: Point {
    tile.has(result, p) == (p.is_between(0, 64) and @is_under(p, width))
  }

  row = runs.span(@west - width + 1, @east)
  tile.build((v, k) => if @north - width < 8 * k + v < @south { row } else { 0 })
}

// Returns the places where a player would be wholly inside it.
pub inline fn Area.places_within(self, width: PlayerWidth) -> Tile {
  claim every p: Point {
    tile.has(result, p) == (@has(p) and @has(p.moved(width - 1, width - 1)))
  }

  row = runs.span(@west, @east - width + 1)
  tile.build((v, k) => if @north <= 8 * k + v <= @south - width { row } else { 0 })
}

// The rest is for claims.

pub spec fn Area.has(self, p: Point) -> Bool { @west <= p.x < @east and @north <= p.y < @south }

// True if a player at this place is over one of its cells.
pub spec fn Area.is_under(self, place: Point, width: Int) -> Bool {
  @west - width < place.x < @east and @north - width < place.y < @south
}

// True if the player can pass it on each side, clear of the chunk's outermost cells.
pub spec fn Area.leaves_room(self, width: Int) -> Bool {
  width < @west and @east < 64 - width and width < @north and @south < 64 - width
}

pub spec fn Area.is_rock_in(self, floor: Tile) -> Bool {
  every p: Point {
    if tile.has(floor, p) { not @has(p) }
  }
}

pub spec fn Area.has_on_edge(self, p: Point) -> Bool {
  @has(p) and (p.x == @west or p.x == @east - 1 or p.y == @north or p.y == @south - 1)
}

// The cell of the area that's nearest to `p`.
pub spec fn Area.nearest(self, p: Point) -> Point {
  Point { x: min(max(p.x, @west), @east - 1), y: min(max(p.y, @north), @south - 1) }
}

// True if `p` is straight outward from its nearest cell, by at most so many.
pub spec fn Area.faces(self, p: Point, depth: Int) -> Bool {
  not @has(p)
    and ((@west <= p.x < @east and @north - depth <= p.y < @south + depth)
      or (@north <= p.y < @south and @west - depth <= p.x < @east + depth))
}

// Returns the floor with the whole area counted as rock.
pub spec fn Area.locked(self, rows: Rows) -> Rows {
  opaque

  claim every p: Point {
    tile.rows_have(result, p) == (tile.rows_have(rows, p) and not @has(p))
  }

  tile.to_rows(tile.difference(tile.of_rows(rows), @places_over(1)))
}
