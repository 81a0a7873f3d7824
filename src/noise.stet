// Seeded noise that can be read anywhere in the world, 64 cells at a time.
//
// Every saved seed depends on these functions. Changing one changes everybody's caves.
import ./field { Field, Length }
import ./layers { Layer, Layers }
import ./points { Point }
import ./vector { Lane8, Words, patch, words }

part proofs/noise

pub type Percent = Int where 0 <= it <= 100

// Each cell draws a number of this many bits, and is floor if that's under a threshold.
const draw_bits = 8

type Threshold = Int where 0 <= it <= 256

// Noise is drawn in whole chunks. This is the most that a field has room for, on each side of the
// middle one.
const max_reach = (field.max_side - 64) / 128

// One for each row of chunks in a field.
type Thresholds = [Threshold; 2 * max_reach + 1]

// The first part of a key, which keeps the random numbers for different jobs unrelated.
pub type Purpose = terrain | north_door | west_door | tunnels | vaults

// Returns the key for one job in one chunk.
pub fn key(seed: u64, purpose: Purpose, chunk_x: Int, chunk_y: Int) -> u64 {
  mix(mix(word(mix(seed), Int(purpose)) ^ u64.wrap(chunk_x)) ^ u64.wrap(chunk_y))
}

const gamma: u64 = 0x9e37_79b9_7f4a_7c15

// Returns the word at an index of a key's random sequence. This is SplitMix64.
pub inline fn word(key: u64, index: Int) -> u64 { mix(key +% (u64.wrap(index) +% 1) *% gamma) }

inline fn mix(n: u64) -> u64 {
  a = (n ^ (n >> 30)) *% 0xbf58_476d_1ce4_e5b9
  b = (a ^ (a >> 27)) *% 0x94d0_49bb_1331_11eb
  b ^ (b >> 31)
}

// Returns the noise in a chunk and in `margin` cells all around it. Chunk coordinates wrap around,
// so that even the last chunk has neighbors. Each cell has the floor percent of the chunk that it
// lies in, and not of the one that asks, or two neighbors would see different noise.
pub simd fn around(
  seed: u64,
  floor_percent: Percent,
  layers: Layers,
  chunk_x: Int,
  chunk_y: Int,
  margin: Length,
) -> Field {
  spec noise = Noise { seed, floor_percent, layers: layers.list, chunk_x, chunk_y }

  require margin <= 64 * max_reach
  claim result.side == 64 + 2 * margin
  claim every p: Point {
    if p.is_between(0, result.side) { result.has(p) == noise.has(p.moved(-margin, -margin)) }
  }

  claim never panics
  claim terminates

  // It's drawn in whole words, and eight rows at a time, and then cut down to size.
  (reach, tall_margin) = (margin.ceil_div(64), margin.round_up(8))
  thresholds = thresholds_around(floor_percent, layers, chunk_y, reach)
  var cells = Field.new(64 + 128 * reach)
  spec corner = Point { x: -64 * reach, y: -tall_margin }
  spec height = 64 + 2 * tall_margin
  for column in 0..2 * reach + 1 {
    var rows = RowCursor.new(seed, chunk_x +% (column - reach), chunk_y, -tall_margin)
    for part in 0..4 + tall_margin / 8 {
      invariant rows.seed == seed
        and rows.chunk_x == chunk_x +% (column - reach)
        and rows.chunk_y == chunk_y
        and rows.y == 16 * part - tall_margin
        and rows.has_its_key()

      row = 16 * part
      spec before = cells
      (upper_states, lower_states) = (rows.next_eight(), rows.next_eight())
      upper_threshold = thresholds[reach + ((row - tall_margin) >> 6)]
      lower_threshold = thresholds[reach + ((row + 8 - tall_margin) >> 6)]
      var (upper, lower) = draw(upper_states, lower_states, upper_threshold)

      // A layer can begin between the two. That's rare, so all sixteen rows are drawn again to keep
      // eight. Drawing eight at a time would waste none, but makes every cave slower, since the two
      // vectors would no longer share their branches and overlap their multiplications.
      if lower_threshold != upper_threshold {
        lower = draw(upper_states, lower_states, lower_threshold).1
      }

      proof draws_eight_rows(noise, column - reach, row - tall_margin, upper_states, upper)
      proof draws_eight_rows(noise, column - reach, row + 8 - tall_margin, lower_states, lower)
      store_words(edit cells, column, row, upper, lower)
      proof draws_more(noise, before, cells, corner, height, column, row, upper, lower)
    }
  }

  cells.keep_square(64 * reach - margin, tall_margin - margin, 64 + 2 * margin)

  cells
}

// Returns the threshold of each row of chunks, from `reach` north of `chunk_y` to as many south.
inline fn thresholds_around(
  floor_percent: Percent,
  layers: Layers,
  chunk_y: Int,
  reach: Int,
) -> Thresholds {
  require 0 <= reach <= max_reach
  claim every at in 0..=2 * reach {
    result[at] == threshold_in(layers.list, floor_percent, chunk_y + at - reach)
  }

  var thresholds: Thresholds = [0; 2 * max_reach + 1]
  for at in 0..2 * reach + 1 {
    percent = layers.percent_in(chunk_y +% (at - reach), floor_percent)
    thresholds[at] = ((percent << draw_bits) + 50) / 100
  }

  thresholds
}

// Stores sixteen rows of 64 cells, which take two strips.
inline fn store_words(edit cells: Field, column: Length, row: Length, upper: Words, lower: Words) {
  proved require 64 * column < cells.stride, row + 16 <= cells.stride
  claim cells.stride == old cells.stride and cells.side == old cells.side
  claim has_stored(old cells, cells, column, row, upper, lower)

  cells.store(2 * column, row, patch(k => u32.wrap(if k < 8 { upper[k] } else { lower[k - 8] })))
  cells.store(
    2 * column + 1,
    row,
    patch(k => u32((if k < 8 { upper[k] } else { lower[k - 8] }) >> 32)),
  )
}

// Goes south through a column of chunks. `y` counts from the top of the one at `chunk_y`, and `key`
// is that of the one that it's in.
type RowCursor { seed: u64, chunk_x: Int, chunk_y: Int, y: Int, key: u64 }

inline fn RowCursor.new(seed: u64, chunk_x: Int, chunk_y: Int, y: Int) -> RowCursor {
  RowCursor { seed, chunk_x, chunk_y, y, key: key(seed, :terrain, chunk_x, chunk_y +% (y >> 6)) }
}

// Returns what `word` would mix to give the first word of each row.
inline fn RowCursor.next_eight(edit self) -> Words {
  proved require @y % 8 == 0, -1024 < @y < 1024
  claim @y == old @y + 8
  claim if (old self).has_its_key() { @has_its_key() }
  claim @seed == old @seed and @chunk_x == old @chunk_x and @chunk_y == old @chunk_y
  claim every k in 0..8 { result[k] == state_of(old @key, (old @y).floor_mod(64) + k) }

  first = @key +% u64(@y & 63) *% gamma
  @y += 8
  if @y & 63 == 0 { self = RowCursor.new(@seed, @chunk_x, @chunk_y, @y) }
  proof rows_follow(old @key, (old @y).floor_mod(64))
  words(k => first +% u64(k + 1) *% gamma)
}

// Compares the draws of sixteen rows with the threshold at once. Each random word holds one bit of
// 64 cells' draws, and the highest bit that differs from the threshold's decides.
inline fn draw(upper_states: Words, lower_states: Words, threshold: Int) -> (Words, Words) {
  require 0 <= threshold <= 256
  claim every k in 0..8 {
    is_compared(result.0[k], upper_states[k], threshold, 8)
      and is_compared(result.1[k], lower_states[k], threshold, 8)
  }

  start = if threshold == 1 << draw_bits { u64.max_value() } else { 0 }
  var upper = [start; 8], lower = [start; 8]

  proof starts_comparing(threshold)

  // No draw can be under the threshold on account of the threshold's lowest zeros.
  for place in threshold.trailing_zeros()..draw_bits {
    invariant threshold == 0 or every k in 0..8 {
      is_compared(upper[k], upper_states[k], threshold, place)
        and is_compared(lower[k], lower_states[k], threshold, place)
    }

    proof compares_a_place(upper, upper_states, threshold, place)
    proof compares_a_place(lower, lower_states, threshold, place)
    skip = u64(64 * place) *% gamma
    if (threshold >> place) & 1 == 1 {
      upper = words(k => upper[k] | ~mix(upper_states[k] +% skip))
      lower = words(k => lower[k] | ~mix(lower_states[k] +% skip))
    } else {
      upper = words(k => upper[k] & ~mix(upper_states[k] +% skip))
      lower = words(k => lower[k] & ~mix(lower_states[k] +% skip))
    }
  }

  (upper, lower)
}

// The rest is what the claims mean.

// The endless noise, with cell (0, 0) at the northwest of one chunk.
pub spec data Noise {
  seed: u64,
  floor_percent: Percent,
  layers: List<Layer>,
  chunk_x: Int,
  chunk_y: Int,
}

pub spec fn Noise.has(self, p: Point) -> Bool {
  opaque

  drawn(
    @key_at(p.x.floor_div(64), p.y.floor_div(64)),
    p.x.floor_mod(64),
    p.y.floor_mod(64),
    draw_bits,
  ) < @threshold(p.y.floor_div(64))
}

// The threshold of the chunks that are so many south.
spec fn Noise.threshold(self, south: Int) -> Int {
  threshold_in(@layers, @floor_percent, @chunk_y + south)
}

// The percentage of a row of chunks, to the nearest 256th.
spec fn threshold_in(list: [Layer], north: Percent, row: Int) -> Int {
  opaque

  (256 * layers.percent_of(list, wrapped(row), north) + 50) / 100
}

// The key of the chunk that's so many east and south.
spec fn Noise.key_at(self, east: Int, south: Int) -> u64 {
  terrain_key(@seed, wrapped(@chunk_x + east), wrapped(@chunk_y + south))
}

spec fn terrain_key(seed: u64, chunk_x: Int, chunk_y: Int) -> u64 {
  opaque

  key(seed, :terrain, wrapped(chunk_x), wrapped(chunk_y))
}

pub spec fn wrapped(n: Int) -> Int { (n + (1 << 63)).floor_mod(1 << 64) - (1 << 63) }

// The lowest bits of the number that a cell of a chunk draws.
spec fn drawn(key: u64, x: Int, y: Int, bits: Int) -> Int {
  opaque

  if bits <= 0 or bits > 8 or y < 0 or y >= 64 { return 0 }
  drawn(key, x, y, bits - 1)
    + if has_bit(word(key, 64 * (bits - 1) + y), x) { 1 << (bits - 1) } else { 0 }
}
