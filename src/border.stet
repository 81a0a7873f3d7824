// Decides where a chunk is open to its neighbors. The two chunks at a seam work it out separately,
// from the same cells of terrain and the same key, so they get the same answer.
import ./field { Field }
import ./noise
import ./pinches { PlayerWidth }
import ./points { Point }
import ./runs { is_in_run, is_run }
import ./terrain { ringed_side }
import ./tile { Rows, Tile, fits, has }
import ./tunnels
import ./vector

part proofs/border

// The floor along each side of a chunk. Bit 0 is at the side's west or north end.
pub data Border { north: u64, south: u64, west: u64, east: u64 }

// True if a side has an opening, and none that's narrower than the player. One that takes in a
// corner has a cell to spare.
pub spec fn is_passable(side: u64, width: Int) -> Bool {
  side != 0
    and (every x in 0..64 {
      if has_bit(side, x) { is_in_run(side, width, x) }
    })
    and (not has_bit(side, 0) or is_run(side, 0, width + 1))
    and (not has_bit(side, 63) or is_run(side, 63 - width, width + 1))
}

// True if each side is passable, and the two at each corner agree about it.
pub spec fn Border.is_sound(self, width: Int) -> Bool {
  is_passable(@north, width)
    and is_passable(@south, width)
    and is_passable(@west, width)
    and is_passable(@east, width)
    and has_bit(@north, 0) == has_bit(@west, 0)
    and has_bit(@north, 63) == has_bit(@east, 0)
    and has_bit(@south, 0) == has_bit(@west, 63)
    and has_bit(@south, 63) == has_bit(@east, 63)
}

// True if the outermost cells are floor at the openings, and nowhere else.
pub spec fn Border.is_around(self, floor: Tile) -> Bool {
  every at in 0..64 {
    has(floor, Point { x: at, y: 0 }) == has_bit(@north, at)
      and has(floor, Point { x: at, y: 63 }) == has_bit(@south, at)
      and has(floor, Point { x: 0, y: at }) == has_bit(@west, at)
      and has(floor, Point { x: 63, y: at }) == has_bit(@east, at)
  }
}

// True if the player can stand anywhere along each opening.
pub spec fn Border.is_cleared_in(self, floor: Tile, width: Int) -> Bool {
  every at in 0..64 {
    (not is_run(@north, at, width) or fits(floor, width, Point { x: at, y: 0 }))
      and (not is_run(@south, at, width) or fits(floor, width, Point { x: at, y: 64 - width }))
      and (not is_run(@west, at, width) or fits(floor, width, Point { x: 0, y: at }))
      and (not is_run(@east, at, width) or fits(floor, width, Point { x: 64 - width, y: at }))
  }
}

// True if the player fits wherever they do in the ringed terrain, clear of the outermost cells.
pub spec fn has_the_rooms(floor: Tile, terrain: Field, width: Int) -> Bool {
  opaque

  every place: Point {
    if place.is_between(1, 64 - width) and has_room(terrain, width, place) {
      fits(floor, width, place)
    }
  }
}

pub spec fn has_room(terrain: Field, width: Int, place: Point) -> Bool {
  every p: Point {
    if p.is_in_square(place, width) { terrain.has(p.moved(1, 1)) }
  }
}

// `terrain` is the chunk's, with a ring of its neighbors' cells around it.
pub simd fn Border.of(terrain: Field, seed: u64, x: Int, y: Int, width: PlayerWidth) -> Border {
  require terrain.side == ringed_side
  claim result.is_sound(width)

  northwest = is_corner_open(terrain, 0, 0)
  northeast = is_corner_open(terrain, 64, 0)
  southwest = is_corner_open(terrain, 0, 64)
  southeast = is_corner_open(terrain, 64, 64)

  // A seam's key is that of the chunk to its south or east.
  north_key = noise.key(seed, :north_door, x, y)
  south_key = noise.key(seed, :north_door, x, y +% 1)
  west_key = noise.key(seed, :west_door, x, y)
  east_key = noise.key(seed, :west_door, x +% 1, y)
  Border {
    north: openings(floor_in_rows(terrain, 0), northwest, northeast, width, north_key),
    south: openings(floor_in_rows(terrain, 64), southwest, southeast, width, south_key),
    west: openings(floor_in_columns(terrain, 0), northwest, southwest, width, west_key),
    east: openings(floor_in_columns(terrain, 64), northeast, southeast, width, east_key),
  }
}

// Returns a seam's openings, given where the terrain has floor on both sides of it.
fn openings(
  floor: u64,
  is_start_open: Bool,
  is_end_open: Bool,
  width: PlayerWidth,
  key: u64,
) -> u64 {
  claim is_passable(result, width)
  claim has_bit(result, 0) == is_start_open and has_bit(result, 63) == is_end_open

  // Wherever the player could cross the terrain between the corners, they still can.
  claim every start in 1..64 - width {
    if is_run(floor, start, width) { is_run(result, start, width) }
  }

  // A corner cell is on two seams, so all four seams that meet there have to treat it alike. An
  // open one gets a cell more than the player needs, so that they can always step out of it.
  var open = floor & runs.span(1, 63)
  if is_start_open { open |= runs.span(0, width + 1) }
  if is_end_open { open |= runs.span(63 - width, 64) }

  prove every x in 0..64 {
    has_bit(open, x)
      == ((has_bit(floor, x) and 1 <= x < 63)
        or (is_start_open and x <= width)
        or (is_end_open and x >= 63 - width))
  }

  wide_enough = runs.at_least(open, width)
  proof keeps_wide_runs(open, wide_enough, width)
  if wide_enough != 0 { return wide_enough }

  // The terrain has no way across, so a door is cut somewhere between the corners.
  door = 1 + Int(key.mul_high(u64(63 - width)))
  proof door_is_passable(door, width)
  runs.span(door, door + width)
}

inline fn is_corner_open(terrain: Field, x: Int, y: Int) -> Bool {
  terrain.is_floor(x, y)
    and terrain.is_floor(x + 1, y)
    and terrain.is_floor(x, y + 1)
    and terrain.is_floor(x + 1, y + 1)
}

// Returns where this row and the next are both floor, leaving out the ring's columns.
inline fn floor_in_rows(terrain: Field, y: Int) -> u64 {
  require y == 0 or y == 64, terrain.side == ringed_side
  claim every at in 0..64 {
    has_bit(result, at)
      == (terrain.has(Point { x: at + 1, y }) and terrain.has(Point { x: at + 1, y: y + 1 }))
  }

  row_of(terrain, y) & row_of(terrain, y + 1)
}

inline fn row_of(terrain: Field, y: Int) -> u64 {
  require 0 <= y < ringed_side, terrain.side == ringed_side
  claim every at in 0..64 { has_bit(result, at) == terrain.has(Point { x: at + 1, y }) }

  (west, middle, east) = (terrain.row(0, y), terrain.row(1, y), terrain.row(2, y))
  without_ring(west, middle, east)
}

inline fn without_ring(west: u64, middle: u64, east: u64) -> u64 {
  (west >> 1) | (middle <<% 31) | (east <<% 63)
}

// The same for a column and the next. They're the first two of a strip.
inline fn floor_in_columns(terrain: Field, x: Int) -> u64 {
  require x == 0 or x == 64, terrain.side == ringed_side
  claim every at in 0..64 { has_bit(result, at) == is_floor_across(terrain, x, at + 1) }

  var floor: u64 = 0
  for part in 0..4 {
    invariant every at in 0..64 {
      has_bit(floor, at) == (at < 16 * part and is_floor_across(terrain, x, at + 1))
    }

    rows = terrain.load(x / 32, 1 + 16 * part)
    found = vector.nonzero_rows(vector.patch(k => rows[k] & (rows[k] >> 1) & 1))
    prove every k in 0..16 {
      has_bit(found, k) == is_floor_across(terrain, x, 1 + 16 * part + k)
    } by {
      reads_two_columns(terrain, x, 1 + 16 * part + k)
    }

    floor |= u64(found) << (16 * part)
  }

  floor
}

// Returns the chunk's terrain with exactly these openings in its sides. Each is cleared far enough
// in for the player to stand in it, wholly inside the chunk.
pub simd fn Border.cut(self, terrain: Field, width: PlayerWidth) -> Rows {
  require terrain.side == ringed_side
  proved require @is_sound(width)
  claim @is_around(tile.of_rows(result)) and @is_cleared_in(tile.of_rows(result), width)
  claim tunnels.has_no_pinch(tile.of_rows(result), width)
    and tunnels.has_no_nook(tile.of_rows(result), width)
  claim has_the_rooms(tile.of_rows(result), terrain, width)

  (words, stride) = (terrain.words[1..], terrain.stride)
  (west, middle, east) = (words[..64], words[stride..][..64], words[2 * stride..][..64])
  (west_step, east_step) = (runs.span(0, width), runs.span(64 - width, 64))
  var floor = [u64(0); 64]
  for y in 0..64 {
    // The rows so far have all of their terrain.
    invariant every done in 0..y { has_the_row(floor[done], terrain, done) }

    inside = if 0 < y < 63 {
      without_ring(west[y], middle[y], east[y]) & runs.span(1, 63)
    } else {
      0
    }

    floor[y] = inside
      | (if y < width { @north } else { 0 })
      | (if y >= 64 - width { @south } else { 0 })
      | (if (@west >> y) & 1 == 1 { west_step } else { 0 })
      | (if (@east >> y) & 1 == 1 { east_step } else { 0 })
    proof copies_a_row(terrain, y, west[y], middle[y], east[y], floor[y])
  }

  // Closing the rest of a side can leave a sliver of floor behind it that's too thin to enter.
  rooms = tile.covered(tile.places(tile.of_rows(floor), width), width)
  proof {
    cuts_the_openings(self, floor, width)
    trims_only_slivers(tile.of_rows(floor), rooms, width)
    keeps_the_openings(self, tile.of_rows(floor), rooms, width)
    keeps_the_rooms(terrain, floor, rooms, width)
    tile.same_cells(tile.of_rows(tile.to_rows(rooms)), rooms)
  }

  tile.to_rows(rooms)
}
