// Decides where a chunk is open to its neighbors. The two chunks at a seam work it out separately,
// from the same cells of terrain and the same key, so they get the same answer.
import ./field { Field }
import ./noise
import ./pinches { PlayerWidth }
import ./runs
import ./tile { Rows }
import ./vector

// The floor along each side of a chunk. Bit 0 is at the side's west or north end.
pub data Border { north: u64, south: u64, west: u64, east: u64 }

// `terrain` is the chunk's, with a ring of its neighbors' cells around it.
pub simd fn Border.of(terrain: Field, seed: u64, x: Int, y: Int, width: PlayerWidth) -> Border {
  require terrain.side == 66

  northwest = is_corner_open(terrain, 0, 0)
  northeast = is_corner_open(terrain, 64, 0)
  southwest = is_corner_open(terrain, 0, 64)
  southeast = is_corner_open(terrain, 64, 64)

  // A seam's key is that of the chunk to its south or east.
  north_key = noise.key(seed, :north_door, x, y)
  south_key = noise.key(seed, :north_door, x, y +% 1)
  west_key = noise.key(seed, :west_door, x, y)
  east_key = noise.key(seed, :west_door, x +% 1, y)
  Border {
    north: openings(floor_in_rows(terrain, 0), northwest, northeast, width, north_key),
    south: openings(floor_in_rows(terrain, 64), southwest, southeast, width, south_key),
    west: openings(floor_in_columns(terrain, 0), northwest, southwest, width, west_key),
    east: openings(floor_in_columns(terrain, 64), northeast, southeast, width, east_key),
  }
}

// Returns a seam's openings, given where the terrain has floor on both sides of it.
fn openings(
  floor: u64,
  is_start_open: Bool,
  is_end_open: Bool,
  width: PlayerWidth,
  key: u64,
) -> u64 {
  claim result != 0 by bits
  claim (result & 1 == 1) == is_start_open and (result >> 63 == 1) == is_end_open by bits

  // A corner cell is on two seams, so all four seams that meet there have to treat it alike. An
  // open one gets a cell more than the player needs, so that they can always step out of it.
  var open = floor & runs.span(1, 63)
  if is_start_open { open |= runs.span(0, width + 1) }
  if is_end_open { open |= runs.span(63 - width, 64) }

  wide_enough = runs.at_least(open, width)
  if wide_enough != 0 { return wide_enough }

  // The terrain has no way across, so a door is cut somewhere between the corners.
  door = 1 + Int(key.mul_high(u64(63 - width)))
  runs.span(door, door + width)
}

inline fn is_corner_open(terrain: Field, x: Int, y: Int) -> Bool {
  terrain.is_floor(x, y)
    and terrain.is_floor(x + 1, y)
    and terrain.is_floor(x, y + 1)
    and terrain.is_floor(x + 1, y + 1)
}

// Returns where this row and the next are both floor, leaving out the ring's columns.
inline fn floor_in_rows(terrain: Field, y: Int) -> u64 {
  row_of(terrain, y) & row_of(terrain, y + 1)
}

inline fn row_of(terrain: Field, y: Int) -> u64 {
  (words, stride) = (terrain.words[..], terrain.stride)
  without_ring(words[y], words[stride + y], words[2 * stride + y])
}

inline fn without_ring(west: u64, middle: u64, east: u64) -> u64 {
  (west >> 1) | (middle <<% 31) | (east <<% 63)
}

// The same for a column and the next. They're the first two of a strip.
inline fn floor_in_columns(terrain: Field, x: Int) -> u64 {
  require x == 0 or x == 64

  var floor: u64 = 0
  for part in 0..4 {
    rows = terrain.load(x / 32 * terrain.stride + 1 + 16 * part)
    floor |= u64(vector.nonzero_rows(vector.patch(k => rows[k] & (rows[k] >> 1) & 1)))
      << (16 * part)
  }

  floor
}

// Returns the chunk's terrain with exactly these openings in its sides. Each is cleared far enough
// in for the player to stand in it, wholly inside the chunk.
pub simd fn Border.cut(self, terrain: Field, width: PlayerWidth) -> Rows {
  require terrain.side == 66

  (words, stride) = (terrain.words[1..], terrain.stride)
  (west, middle, east) = (words[..64], words[stride..][..64], words[2 * stride..][..64])
  (west_step, east_step) = (runs.span(0, width), runs.span(64 - width, 64))
  var floor = [u64(0); 64]
  for y in 0..64 {
    inside = if 0 < y < 63 {
      without_ring(west[y], middle[y], east[y]) & runs.span(1, 63)
    } else {
      0
    }

    floor[y] = inside
      | (if y < width { @north } else { 0 })
      | (if y >= 64 - width { @south } else { 0 })
      | (if (@west >> y) & 1 == 1 { west_step } else { 0 })
      | (if (@east >> y) & 1 == 1 { east_step } else { 0 })
  }

  // Closing the rest of a side can leave a sliver of floor behind it that's too thin to enter.
  tile.to_rows(tile.covered(tile.places(tile.of_rows(floor), width), width))
}
