// Seeded noise that can be read anywhere in the world, 64 cells at a time.
//
// Every saved seed depends on these functions. Changing one changes everybody's caves.
import ./field { Field, Length }
import ./vector { Words, patch, words }

pub type Percent = Int where 0 <= it <= 100

// Each cell draws a number of this many bits, and is floor if that's under a threshold.
const draw_bits = 8

// The first part of a key, which keeps the random numbers for different jobs unrelated.
pub type Purpose = terrain | north_door | west_door | tunnels

// Returns the key for one job in one chunk.
pub fn key(seed: u64, purpose: Purpose, chunk_x: Int, chunk_y: Int) -> u64 {
  mix(mix(word(mix(seed), Int(purpose)) ^ u64.wrap(chunk_x)) ^ u64.wrap(chunk_y))
}

const gamma: u64 = 0x9e37_79b9_7f4a_7c15

// Returns the word at an index of a key's random sequence. This is SplitMix64.
pub inline fn word(key: u64, index: Int) -> u64 { mix(key +% (u64.wrap(index) +% 1) *% gamma) }

inline fn mix(n: u64) -> u64 {
  a = (n ^ (n >> 30)) *% 0xbf58_476d_1ce4_e5b9
  b = (a ^ (a >> 27)) *% 0x94d0_49bb_1331_11eb
  b ^ (b >> 31)
}

// Returns the noise in a chunk and in `margin` cells all around it. Chunk coordinates wrap around,
// so that even the last chunk has neighbors.
pub simd fn around(
  seed: u64,
  floor_percent: Percent,
  chunk_x: Int,
  chunk_y: Int,
  margin: Length,
) -> Field {
  claim result.side == 64 + 2 * margin

  threshold = ((floor_percent << draw_bits) + 50) / 100

  // It's drawn in whole words, and eight rows at a time, and then cut down to size.
  (reach, tall_margin) = (margin.ceil_div(64), margin.round_up(8))
  var cells = Field.new(64 + 128 * reach)
  for column in 0..=2 * reach {
    var rows = RowCursor.new(seed, chunk_x +% (column - reach), chunk_y, -tall_margin)
    for row in 0..64 + 2 * tall_margin by 16 {
      (upper, lower) = draw(rows.next_eight(), rows.next_eight(), threshold)
      cells.store(
        2 * column,
        row,
        patch(k => u32.wrap(if k < 8 { upper[k] } else { lower[k - 8] })),
      )
      cells.store(
        2 * column + 1,
        row,
        patch(k => u32((if k < 8 { upper[k] } else { lower[k - 8] }) >> 32)),
      )
    }
  }

  cells.keep_square(64 * reach - margin, tall_margin - margin, 64 + 2 * margin)
  cells
}

// Goes south through a column of chunks. `y` counts from the top of the one at `chunk_y`, and `key`
// is that of the one that it's in.
type RowCursor { seed: u64, chunk_x: Int, chunk_y: Int, y: Int, key: u64 }

inline fn RowCursor.new(seed: u64, chunk_x: Int, chunk_y: Int, y: Int) -> RowCursor {
  RowCursor { seed, chunk_x, chunk_y, y, key: key(seed, :terrain, chunk_x, chunk_y +% (y >> 6)) }
}

// Returns what `word` would mix to give the first word of each row.
inline fn RowCursor.next_eight(edit self) -> Words {
  first = @key +% u64(@y & 63) *% gamma
  @y += 8
  if @y & 63 == 0 { self = RowCursor.new(@seed, @chunk_x, @chunk_y, @y) }
  words(k => first +% u64(k + 1) *% gamma)
}

// Compares the draws of sixteen rows with the threshold at once. Each random word holds one bit of
// 64 cells' draws, and the highest bit that differs from the threshold's decides.
inline fn draw(upper_states: Words, lower_states: Words, threshold: Int) -> (Words, Words) {
  start = if threshold == 1 << draw_bits { u64.max_value() } else { 0 }
  var upper = [start; 8], lower = [start; 8]

  // No draw can be under the threshold on account of the threshold's lowest zeros.
  for place in threshold.trailing_zeros()..draw_bits {
    skip = u64(64 * place) *% gamma
    if (threshold >> place) & 1 == 1 {
      upper = words(k => upper[k] | ~mix(upper_states[k] +% skip))
      lower = words(k => lower[k] | ~mix(lower_states[k] +% skip))
    } else {
      upper = words(k => upper[k] & ~mix(upper_states[k] +% skip))
      lower = words(k => lower[k] & ~mix(lower_states[k] +% skip))
    }
  }

  (upper, lower)
}
