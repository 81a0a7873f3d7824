// A rectangle of a chunk's cells.
import ./pinches { PlayerWidth }
import ./runs
import ./tile { Tile }

// A column or a row of a chunk.
pub type Offset = Int where 0 <= it < 64

// It has the columns west..east of the rows north..south.
pub data Area { west: Offset, north: Offset, east: Offset, south: Offset }
  where west < east, north < south

// Returns the places where a player would be over one of its cells.
pub inline fn Area.places_over(self, width: PlayerWidth) -> Tile {
  row = runs.span(@west - width + 1, @east)
  tile.build((v, k) => if @north - width < 8 * k + v < @south { row } else { 0 })
}
