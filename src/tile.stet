// Sets of cells within one chunk.
import ./pinches { PlayerWidth }
import ./runs
import ./vector { Lane8, Words, words }

// Cell (x, y) is bit x of row y.
pub type Rows = [u64; 64]

// The same rows as eight vectors. Row y is `tile[y % 8][y / 8]`, so each lane has a band of eight
// rows, and a row's neighbors are in the same lane unless it's at the edge of its band.
pub type Tile = [Words; 8]

// Cell (x, y) has the number 64 * y + x.
pub type Cell = Int where 0 <= it < 4096

pub const empty: Tile = [[0; 8]; 8]

// Makes a tile from the word for each vector and lane.
pub inline fn build(word_at: fn(Lane8, Lane8) -> u64) -> Tile {
  var made = [[u64(0); 8]; 8]
  for v in 0..8 { made[v] = words(k => word_at(v, k)) }
  made
}

// These move a tile between memory and registers. An assignment would copy it through the stack.
pub inline fn load(stored: Tile) -> Tile { build((v, k) => stored[v][k]) }

pub inline fn store(edit stored: Tile, tile: Tile) {
  for v in 0..8 {
    for k in 0..8 { stored[v][k] = tile[v][k] }
  }
}

pub inline fn of_cell(cell: Cell) -> Tile {
  row = u64(1) << (cell % 64)
  build((v, k) => if 8 * k + v == cell / 64 { row } else { 0 })
}

pub inline fn of_rows(rows: Rows) -> Tile { transposed(build((v, k) => rows[8 * v + k])) }

pub inline fn to_rows(tile: Tile) -> Rows {
  bands = transposed(tile)
  var rows = [u64(0); 64]
  for v in 0..8 {
    for k in 0..8 { rows[8 * v + k] = bands[v][k] }
  }

  rows
}

// Swaps vectors with lanes, by three perfect shuffles.
inline fn transposed(tile: Tile) -> Tile { shuffled(shuffled(shuffled(tile))) }

inline fn shuffled(tile: Tile) -> Tile {
  var made = [[u64(0); 8]; 8]
  for v in 0..4 {
    (a, b) = (tile[v], tile[v + 4])
    made[2 * v] = [a[0], b[0], a[1], b[1], a[2], b[2], a[3], b[3]]
    made[2 * v + 1] = [a[4], b[4], a[5], b[5], a[6], b[6], a[7], b[7]]
  }

  made
}

// Returns a column as a word, with its northmost cell in bit 0.
pub simd fn column(rows: Rows, x: Int) -> u64 {
  require 0 <= x < 64

  var cells: u64 = 0
  for v in 0..8 {
    cells |= u64(vector.nonzero(words(k => rows[8 * v + k] & (u64(1) << x)))) << (8 * v)
  }

  cells
}

pub inline fn union(a: Tile, b: Tile) -> Tile { build((v, k) => a[v][k] | b[v][k]) }

pub inline fn intersection(a: Tile, b: Tile) -> Tile { build((v, k) => a[v][k] & b[v][k]) }

pub inline fn difference(a: Tile, b: Tile) -> Tile { build((v, k) => a[v][k] & ~b[v][k]) }

pub inline fn overlaps(a: Tile, b: Tile) -> Bool {
  var even = [u64(0); 8], odd = [u64(0); 8]
  for v in 0..4 {
    even = words(k => even[k] | (a[2 * v][k] & b[2 * v][k]))
    odd = words(k => odd[k] | (a[2 * v + 1][k] & b[2 * v + 1][k]))
  }

  vector.nonzero(words(k => even[k] | odd[k])) != 0
}

pub inline fn is_empty(tile: Tile) -> Bool { not overlaps(tile, tile) }

// Returns the westmost cell of the northmost row that has one.
pub inline fn first(tile: Tile) -> Cell? {
  var top = tile[7], depth = [u64(7); 8]
  for v in reverse 0..7 {
    top = words(k => if tile[v][k] != 0 { tile[v][k] } else { top[k] })
    depth = words(k => if tile[v][k] != 0 { u64(v) } else { depth[k] })
  }

  band = vector.nonzero(top).trailing_zeros()
  if band >= 8 { return none }
  64 * (8 * band + Int(depth[band])) + top[band].trailing_zeros()
}

// Returns the rows that are just north of a vector's.
inline fn above(tile: Tile, v: Lane8) -> Words {
  rows = tile[(v + 7) % 8]
  if v > 0 {
    rows
  } else {
    [0, rows[0], rows[1], rows[2], rows[3], rows[4], rows[5], rows[6]]
  }
}

inline fn below(tile: Tile, v: Lane8) -> Words {
  rows = tile[(v + 1) % 8]
  if v < 7 {
    rows
  } else {
    [rows[1], rows[2], rows[3], rows[4], rows[5], rows[6], rows[7], 0]
  }
}

// Returns the places where the player fits. A place is the northwest cell of the player's square.
pub inline fn places(floor: Tile, width: PlayerWidth) -> Tile {
  var found = floor
  for _ in 1..width {
    var south = empty
    for v in 0..8 { south[v] = below(found, v) }
    found = build((v, k) => {
      both = found[v][k] & south[v][k]
      both & (both >> 1)
    })
  }

  found
}

// Returns the cells that the player covers from any of these places.
pub inline fn covered(places: Tile, width: PlayerWidth) -> Tile {
  var cells = places
  for _ in 1..width {
    var north = empty
    for v in 0..8 { north[v] = above(cells, v) }
    cells = build((v, k) => {
      either = cells[v][k] | north[v][k]
      either | (either <<% 1)
    })
  }

  cells
}

// Returns the cells that share a side with one of the tile's. Doubling a row moves it east, and
// leaves the processor's shifters free to move it west.
pub inline fn neighbors(tile: Tile) -> Tile {
  var near = empty
  for v in 0..8 {
    (north, rows, south) = (above(tile, v), tile[v], below(tile, v))
    near[v] = words(k => north[k] | south[k] | (rows[k] +% rows[k]) | (rows[k] >> 1))
  }

  near
}

// Returns the tile with those of its neighbors that are allowed.
pub inline fn spread(tile: Tile, allowed: Tile) -> Tile {
  near = neighbors(tile)
  build((v, k) => tile[v][k] | (near[v][k] & allowed[v][k]))
}

// Adds to some open cells every other that a walk over open cells can get to from them.
pub simd fn flood(open: Tile, edit cells: Tile) {
  var reached = load(cells)
  loop {
    reached = flood_round(open, reached)
    if not can_spread(reached, open) { break }
  }

  store(edit cells, reached)
}

pub inline fn can_spread(tile: Tile, open: Tile) -> Bool {
  overlaps(neighbors(tile), difference(open, tile))
}

// Does part of a flood, by walking in each direction in turn.
pub inline fn flood_round(open: Tile, reached: Tile) -> Tile {
  walk_north_and_south(open, walk_west(open, walk_east(open, reached)))
}

inline fn walk_east(open: Tile, starts: Tile) -> Tile {
  build((v, k) => runs.spread_east(open[v][k], starts[v][k]))
}

// It stops after 15 cells, since a longer stride seldom saves a round.
inline fn walk_west(open: Tile, starts: Tile) -> Tile {
  build((v, k) => runs.stride_west(open[v][k], starts[v][k], 4))
}

// It goes into the next band and across that one, and no further.
inline fn walk_north_and_south(open: Tile, starts: Tile) -> Tile {
  var reached = starts
  var north = above(reached, 0), south = below(reached, 7)
  for v in 0..8 {
    reached[v] = words(k => reached[v][k] | (open[v][k] & north[k]))
    reached[7 - v] = words(k => reached[7 - v][k] | (open[7 - v][k] & south[k]))
    (north, south) = (reached[v], reached[7 - v])
  }

  reached
}
