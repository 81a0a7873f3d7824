// Sets of cells within one chunk.
import ./pinches { PlayerWidth }
import ./points { Point }
import ./regions { grows_from }
import ./runs
import ./vector { Lane8, Words, words }

part proofs/tile

// Cell (x, y) is bit x of row y.
pub type Rows = [u64; 64]

// The same rows as eight vectors. Row y is `tile[y % 8][y / 8]`, so each lane has a band of eight
// rows, and a row's neighbors are in the same lane unless it's at the edge of its band.
pub type Tile = [Words; 8]

// Cell (x, y) has the number 64 * y + x.
pub type Cell = Int where 0 <= it < 4096

pub const empty: Tile = [[0; 8]; 8]

// Makes a tile from the word for each vector and lane.
pub inline fn build(word_at: fn(Lane8, Lane8) -> u64) -> Tile {
  claim every v in 0..8 {
    every k in 0..8 { result[v][k] == word_at(v, k) }
  }

  var made = [[u64(0); 8]; 8]
  for v in 0..8 { made[v] = words(k => word_at(v, k)) }
  made
}

// These move a tile between memory and registers. An assignment would copy it through the stack.
pub inline fn load(stored: Tile) -> Tile {
  claim result == stored

  build((v, k) => stored[v][k])
}

pub inline fn store(edit stored: Tile, tile: Tile) {
  claim stored == tile

  for v in 0..8 {
    for k in 0..8 { stored[v][k] = tile[v][k] }
  }
}

pub inline fn of_cell(cell: Cell) -> Tile {
  claim every p: Point { has(result, p) == (p == point_of(cell)) }

  row = u64(1) << (cell % 64)
  build((v, k) => if 8 * k + v == cell / 64 { row } else { 0 })
}

pub inline fn of_rows(rows: Rows) -> Tile {
  claim every p: Point { has(result, p) == rows_have(rows, p) }

  transposed(build((v, k) => rows[8 * v + k]))
}

pub inline fn to_rows(tile: Tile) -> Rows {
  claim every p: Point { rows_have(result, p) == has(tile, p) }

  bands = transposed(tile)
  var rows = [u64(0); 64]
  for v in 0..8 {
    for k in 0..8 { rows[8 * v + k] = bands[v][k] }
  }

  rows
}

// Swaps vectors with lanes, by three perfect shuffles.
inline fn transposed(tile: Tile) -> Tile {
  claim every v in 0..8 {
    every k in 0..8 { result[v][k] == tile[k][v] }
  }

  shuffled(shuffled(shuffled(tile)))
}

inline fn shuffled(tile: Tile) -> Tile {
  var made = [[u64(0); 8]; 8]
  for v in 0..4 {
    (a, b) = (tile[v], tile[v + 4])
    made[2 * v] = [a[0], b[0], a[1], b[1], a[2], b[2], a[3], b[3]]
    made[2 * v + 1] = [a[4], b[4], a[5], b[5], a[6], b[6], a[7], b[7]]
  }

  made
}

// Returns a column as a word, with its northmost cell in bit 0.
pub simd fn column(rows: Rows, x: Int) -> u64 {
  require 0 <= x < 64
  claim every y in 0..64 { has_bit(result, y) == has_bit(rows[y], x) }

  var cells: u64 = 0
  for v in 0..8 {
    // The rows so far are done, and the other bits are clear.
    invariant every y in 0..64 { has_bit(cells, y) == (y < 8 * v and has_bit(rows[y], x)) }

    found = vector.nonzero(words(k => rows[8 * v + k] & (u64(1) << x)))
    prove every k in 0..8 { has_bit(found, k) == has_bit(rows[8 * v + k], x) }
    cells |= u64(found) << (8 * v)
  }

  cells
}

pub inline fn union(a: Tile, b: Tile) -> Tile {
  claim every p: Point { has(result, p) == (has(a, p) or has(b, p)) }

  build((v, k) => a[v][k] | b[v][k])
}

pub inline fn intersection(a: Tile, b: Tile) -> Tile {
  claim every p: Point { has(result, p) == (has(a, p) and has(b, p)) }

  build((v, k) => a[v][k] & b[v][k])
}

pub inline fn difference(a: Tile, b: Tile) -> Tile {
  claim every p: Point { has(result, p) == (has(a, p) and not has(b, p)) }

  build((v, k) => a[v][k] & ~b[v][k])
}

pub inline fn overlaps(a: Tile, b: Tile) -> Bool {
  claim result == any p: Point { has(a, p) and has(b, p) }

  var even = [u64(0); 8], odd = [u64(0); 8]
  for v in 0..4 {
    even = words(k => even[k] | (a[2 * v][k] & b[2 * v][k]))
    odd = words(k => odd[k] | (a[2 * v + 1][k] & b[2 * v + 1][k]))
  }

  prove every k in 0..8 {
    (even[k] | odd[k] == 0) == every v in 0..8 { a[v][k] & b[v][k] == 0 }
  }

  proof overlap_by_words(a, b)
  vector.nonzero(words(k => even[k] | odd[k])) != 0
}

pub inline fn is_empty(tile: Tile) -> Bool {
  claim result == every p: Point { not has(tile, p) }

  not overlaps(tile, tile)
}

// Returns the westmost cell of the northmost row that has one.
pub inline fn first(tile: Tile) -> Cell? {
  claim if result is some(cell) { has(tile, point_of(cell)) }
  claim if result is none {
    every p: Point { not has(tile, p) }
  }

  var top = tile[7], depth = [u64(7); 8]
  for v in reverse 0..7 {
    invariant every k in 0..8 { depth[k] < 8 and top[k] == tile[Int(depth[k])][k] }
    invariant every k in 0..8 {
      top[k] != 0 or every later in v..8 { tile[later][k] == 0 }
    }

    top = words(k => if tile[v][k] != 0 { tile[v][k] } else { top[k] })
    depth = words(k => if tile[v][k] != 0 { u64(v) } else { depth[k] })
  }

  band = vector.nonzero(top).trailing_zeros()
  if band >= 8 { return none }
  64 * (8 * band + Int(depth[band])) + top[band].trailing_zeros()
}

// Returns the rows that are just north of a vector's.
inline fn above(tile: Tile, v: Lane8) -> Words {
  claim every k in 0..8 { result[k] == row_at(tile, 8 * k + v - 1) }

  rows = tile[(v + 7) % 8]
  if v > 0 {
    rows
  } else {
    [0, rows[0], rows[1], rows[2], rows[3], rows[4], rows[5], rows[6]]
  }
}

inline fn below(tile: Tile, v: Lane8) -> Words {
  claim every k in 0..8 { result[k] == row_at(tile, 8 * k + v + 1) }

  rows = tile[(v + 1) % 8]
  if v < 7 {
    rows
  } else {
    [rows[1], rows[2], rows[3], rows[4], rows[5], rows[6], rows[7], 0]
  }
}

// Returns the places where the player fits. A place is the northwest cell of the player's square.
pub inline fn places(floor: Tile, width: PlayerWidth) -> Tile {
  claim every p: Point { has(result, p) == fits(floor, width, p) }

  var found = floor
  for size in 1..width {
    invariant every p: Point { has(found, p) == fits(floor, size, p) }

    found = shrunk(found)
  }

  found
}

// Keeps the cells that are the northwest of a square of four.
inline fn shrunk(tile: Tile) -> Tile {
  claim every p: Point { has(result, p) == are_four_set(tile, p) }

  var south = empty
  for v in 0..8 { south[v] = below(tile, v) }
  made = build((v, k) => {
    both = tile[v][k] & south[v][k]
    both & (both >> 1)
  })

  prove every p: Point { has(made, p) == are_four_set(tile, p) } by {
    both = row_at(tile, p.y) & row_at(tile, p.y + 1)
    prove row_at(made, p.y) == both & (both >> 1)
    shrunk_bits(row_at(tile, p.y), row_at(tile, p.y + 1), p.x)
  }

  made
}

// Returns the cells that the player covers from any of these places.
pub inline fn covered(places: Tile, width: PlayerWidth) -> Tile {
  claim every p: Point {
    has(result, p) == (p.is_between(0, 64) and is_covered(places, width, p))
  }

  var cells = places
  for size in 1..width {
    invariant every p: Point {
      has(cells, p) == (p.is_between(0, 64) and is_covered(places, size, p))
    }

    cells = grown(cells)
  }

  cells
}

// Makes each cell the northwest of a square of four.
inline fn grown(tile: Tile) -> Tile {
  claim every p: Point {
    has(result, p) == (p.is_between(0, 64) and is_one_of_four_set(tile, p))
  }

  var north = empty
  for v in 0..8 { north[v] = above(tile, v) }
  made = build((v, k) => {
    either = tile[v][k] | north[v][k]
    either | (either <<% 1)
  })

  prove every p: Point {
    has(made, p) == (p.is_between(0, 64) and is_one_of_four_set(tile, p))
  } by {
    either = row_at(tile, p.y) | row_at(tile, p.y - 1)
    prove if p.y < 64 { row_at(made, p.y) == either | (either <<% 1) }
    grown_bits(row_at(tile, p.y), row_at(tile, p.y - 1), p.x)
  }

  made
}

// Returns the cells that share a side with one of the tile's. Doubling a row moves it east, and
// leaves the processor's shifters free to move it west.
pub inline fn neighbors(tile: Tile) -> Tile {
  claim every p: Point {
    has(result, p) == (p.is_between(0, 64) and is_next_to(tile, p))
  }

  var near = empty
  for v in 0..8 {
    (north, rows, south) = (above(tile, v), tile[v], below(tile, v))
    near[v] = words(k => north[k] | south[k] | (rows[k] +% rows[k]) | (rows[k] >> 1))
  }

  // Without the lemma, the search for this proof is too long to succeed in a game's project.
  proof neighbors_by_rows(tile, near)
  near
}

// Returns the tile with those of its neighbors that are allowed.
pub inline fn spread(tile: Tile, allowed: Tile) -> Tile {
  claim every p: Point {
    has(result, p) == (has(tile, p) or (has(allowed, p) and is_next_to(tile, p)))
  }

  near = neighbors(tile)
  build((v, k) => tile[v][k] | (near[v][k] & allowed[v][k]))
}

// Adds to some open cells every other that a walk over open cells can get to from them.
pub simd fn flood(open: Tile, edit cells: Tile) {
  proved require is_within(cells, open)
  claim is_within(cells, open) and grows_from(old cells, cells) and regions.is_flooded(cells, open)
  claim terminates

  var reached = load(cells)
  loop {
    invariant is_within(reached, open) and grows_from(cells, reached)
    decreases regions.missing(reached)

    spec before = reached
    reached = flood_round(open, reached)
    proof regions.fewer_missing(before, reached)
    if not can_spread(reached, open) { break }
  }

  store(edit cells, reached)
}

pub inline fn can_spread(tile: Tile, open: Tile) -> Bool {
  claim result == not regions.is_flooded(tile, open)

  overlaps(neighbors(tile), difference(open, tile))
}

// Does part of a flood, by walking in each direction in turn.
pub inline fn flood_round(open: Tile, reached: Tile) -> Tile {
  proved require is_within(reached, open)
  claim is_within(result, open) and grows_from(reached, result)
  claim every p: Point {
    if has(open, p) and is_next_to(reached, p) { has(result, p) }
  }

  east = walk_east(open, reached)
  west = walk_west(open, east)
  all = walk_north_and_south(open, west)
  all
}

inline fn walk_east(open: Tile, starts: Tile) -> Tile {
  proved require is_within(starts, open)
  claim is_within(result, open) and grows_from(starts, result)
  claim every p: Point {
    if has(open, p) and has(starts, p.moved(-1, 0)) { has(result, p) }
  }

  made = build((v, k) => runs.spread_east(open[v][k], starts[v][k]))
  prove every y in 0..64 {
    runs.walks(row_at(open, y), row_at(starts, y), row_at(made, y), -1)
  } by {
    row_is_within(starts, open, y)
    runs.east_is_a_walk(row_at(open, y), row_at(starts, y))
  }

  proof walks_in_each_row(open, starts, made, -1)
  made
}

// It stops after 15 cells, since a longer stride seldom saves a round.
inline fn walk_west(open: Tile, starts: Tile) -> Tile {
  proved require is_within(starts, open)
  claim is_within(result, open) and grows_from(starts, result)
  claim every p: Point {
    if has(open, p) and has(starts, p.moved(1, 0)) { has(result, p) }
  }

  made = build((v, k) => runs.stride_west(open[v][k], starts[v][k], 4))
  prove every y in 0..64 {
    runs.walks(row_at(open, y), row_at(starts, y), row_at(made, y), 1)
  } by {
    row_is_within(starts, open, y)
    runs.west_is_a_walk(row_at(open, y), row_at(starts, y))
  }

  proof walks_in_each_row(open, starts, made, 1)
  made
}

// It goes into the next band and across that one, and no further.
inline fn walk_north_and_south(open: Tile, starts: Tile) -> Tile {
  proved require is_within(starts, open)
  claim is_within(result, open) and grows_from(starts, result)
  claim every p: Point {
    if has(open, p) and (has(starts, p.moved(0, -1)) or has(starts, p.moved(0, 1))) {
      has(result, p)
    }
  }

  var reached = starts
  var north = above(reached, 0), south = below(reached, 7)
  proof regions.grows_by_a_step(starts, reached)
  for v in 0..8 {
    invariant lies_between(starts, north, reached, v - 1)
    invariant lies_between(starts, south, reached, 8 - v)
    invariant every p: Point {
      if p.y % 8 < v and has(open, p) and has(starts, p.moved(0, -1)) { has(reached, p) }
    }

    invariant every p: Point {
      if p.y % 8 > 7 - v and has(open, p) and has(starts, p.moved(0, 1)) { has(reached, p) }
    }

    spec before = reached
    reached[v] = words(k => reached[v][k] | (open[v][k] & north[k]))
    proof enters_rows(open, starts, before, reached, v, north, -1)
    spec halfway = reached
    reached[7 - v] = words(k => reached[7 - v][k] | (open[7 - v][k] & south[k]))
    proof enters_rows(open, starts, halfway, reached, 7 - v, south, 1)
    (north, south) = (reached[v], reached[7 - v])
  }

  reached
}

// The rest is for claims.

// True if the tile has a cell. It has none that are outside the chunk.
pub spec fn has(tile: Tile, p: Point) -> Bool {
  opaque

  claim if result { p.is_between(0, 64) }

  has_bit(row_at(tile, p.y), p.x)
}

pub spec fn row_at(tile: Tile, y: Int) -> u64 {
  if 0 <= y < 64 { tile[y % 8][y / 8] } else { 0 }
}

pub spec fn rows_have(rows: Rows, p: Point) -> Bool { 0 <= p.y < 64 and has_bit(rows[p.y], p.x) }

pub spec fn is_of_rows(tile: Tile, rows: Rows) -> Bool {
  every p: Point { has(tile, p) == rows_have(rows, p) }
}

pub spec fn point_of(cell: Int) -> Point { Point { x: cell % 64, y: cell / 64 } }

pub spec fn is_next_to(tile: Tile, p: Point) -> Bool {
  has(tile, p.moved(-1, 0))
    or has(tile, p.moved(1, 0))
    or has(tile, p.moved(0, -1))
    or has(tile, p.moved(0, 1))
}

pub spec fn is_within(part: Tile, whole: Tile) -> Bool {
  every p: Point {
    if has(part, p) { has(whole, p) }
  }
}

// True if a player whose northwest cell is at `place` has only floor under them.
pub spec fn fits(floor: Tile, width: Int, place: Point) -> Bool {
  every p: Point {
    if p.is_in_square(place, width) { has(floor, p) }
  }
}

// True if a player at one of these places is over the cell.
pub spec fn is_covered(places: Tile, width: Int, p: Point) -> Bool {
  any place: Point { has(places, place) and p.is_in_square(place, width) }
}
