// Sets of cells within one chunk.
import ./pinches { PlayerWidth }
import ./runs

// Cell (x, y) is bit x of row y.
pub type Tile = [u64; 64]

pub const empty: Tile = [0; 64]

pub inline fn has(tile: Tile, x: Int, y: Int) -> Bool {
  0 <= x < 64 and 0 <= y < 64 and (tile[y] >> x) & 1 == 1
}

// Returns a column as a word, with its northmost cell in bit 0.
pub fn column(tile: Tile, x: Int) -> u64 {
  require 0 <= x < 64

  var cells: u64 = 0
  for y in 0..64 { cells |= ((tile[y] >> x) & 1) << y }
  cells
}

// Returns the westmost cell of the northmost row that has one.
pub fn first(tile: Tile) -> (Int, Int)? {
  y = try tile.find_where(row => row != 0)
  (tile[y].trailing_zeros(), y)
}

// Returns the places where the player fits. A place is the northwest cell of the player's square.
pub simd fn places(floor: Tile, width: PlayerWidth) -> Tile {
  // The spare rows are rock, and let every loop have the same length.
  var rows = [u64(0); 96]
  rows[..64].copy_from(floor)
  runs.each_doubling(width, step => {
    var next = empty
    for y in 0..64 {
      both = rows[y] & rows[y + step]
      next[y] = both & (both >> step)
    }

    rows[..64].copy_from(next)
  })

  var found = empty
  found.copy_from(rows[..64])
  found
}

// Returns the cells that the player covers from any of these places.
pub simd fn covered(places: Tile, width: PlayerWidth) -> Tile {
  var rows = [u64(0); 96]
  rows[32..].copy_from(places)
  runs.each_doubling(width, step => {
    var next = empty
    for y in 0..64 {
      either = rows[32 + y] | rows[32 + y - step]
      next[y] = either | (either <<% step)
    }

    rows[32..].copy_from(next)
  })

  var cells = empty
  cells.copy_from(rows[32..])
  cells
}

// Returns the cells of a row that are in the tile or share a side with a cell that is.
inline fn near(tile: Tile, y: Int) -> u64 {
  require 0 <= y < 64

  above = if y > 0 { tile[y - 1] } else { 0 }
  below = if y < 63 { tile[y + 1] } else { 0 }
  above | below | tile[y] | (tile[y] <<% 1) | (tile[y] >> 1)
}

// Returns the same for every row. The first and last are done apart, so that the rest vectorize.
pub inline fn with_neighbors(tile: Tile) -> Tile {
  var grown = empty
  grown[0] = near(tile, 0)
  for y in 1..63 { grown[y] = near(tile, y) }
  grown[63] = near(tile, 63)
  grown
}

// Adds to `reached` every open cell that a walk over open cells can get to from it.
pub fn flood(open: Tile, edit reached: Tile) {
  // A row is looked at again only when the one above or below it has gained a cell.
  var stale_rows = u64.max_value()
  while stale_rows != 0 {
    y = stale_rows.trailing_zeros()
    row_bit = runs.lowest_bit(stale_rows)
    stale_rows ^= row_bit
    seeds = near(reached, y) & open[y] & ~reached[y]
    if seeds != 0 {
      reached[y] |= runs.containing(open[y], seeds)
      stale_rows |= (row_bit <<% 1) | (row_bit >> 1)
    }
  }
}
