// Seeded noise that can be read anywhere in the world, 64 cells at a time.
//
// Every saved seed depends on these functions. Changing one changes everybody's caves.
import ./field { Field }

pub type Percent = Int where 0 <= it <= 100

// Each cell draws a number of this many bits, and is floor if that's under a threshold.
const draw_bits = 8

// The first part of a key, which keeps the random numbers for different jobs unrelated.
pub type Purpose = terrain | north_door | west_door | tunnels

// Returns the key for one job in one chunk.
pub fn key(seed: u64, purpose: Purpose, chunk_x: Int, chunk_y: Int) -> u64 {
  mix(mix(word(mix(seed), Int(purpose)) ^ u64.wrap(chunk_x)) ^ u64.wrap(chunk_y))
}

// Returns the word at an index of a key's random sequence. This is SplitMix64.
pub inline fn word(key: u64, index: Int) -> u64 {
  mix(key +% (u64.wrap(index) +% 1) *% 0x9e37_79b9_7f4a_7c15)
}

inline fn mix(n: u64) -> u64 {
  a = (n ^ (n >> 30)) *% 0xbf58_476d_1ce4_e5b9
  b = (a ^ (a >> 27)) *% 0x94d0_49bb_1331_11eb
  b ^ (b >> 31)
}

// Returns the noise in a chunk and in `margin` cells all around it. Chunk coordinates wrap around,
// so that even the last chunk has neighbors.
pub fn around(
  seed: u64,
  floor_percent: Percent,
  chunk_x: Int,
  chunk_y: Int,
  margin: Size,
) -> Field {
  threshold = ((floor_percent << draw_bits) + 50) / 100
  side = 64 + 2 * margin

  // The field starts `offset` cells into the chunk that's `reach` chunks to the northwest.
  reach = margin.ceil_div(64)
  offset = (-margin).floor_mod(64)
  west_x = chunk_x -% reach
  north_y = chunk_y -% reach

  var west = List.filled(side, u64(0)), east = List.filled(side, u64(0))
  fill_column(seed, threshold, west_x, north_y, offset, edit east)
  Field.build(side, (index, edit out) => {
    swap(edit west, edit east)
    if 64 * (index + 1) < offset + side {
      fill_column(seed, threshold, west_x +% index +% 1, north_y, offset, edit east)
    }

    for y in 0..side { out[y] = field.window(west[y], east[y], offset) }
  })
}

// Fills `out` with rows of noise, going south from a row of one chunk into those below it.
fn fill_column(seed: u64, threshold: Int, chunk_x: Int, chunk_y: Int, row: Int, edit out: [u64]) {
  for top in -row..out.size by 64 {
    chunk_key = key(seed, :terrain, chunk_x, chunk_y +% (top + row) / 64)
    start = max(top, 0)
    fill_rows(chunk_key, threshold, start - top, edit out[start..min(top + 64, out.size)])
  }
}

// Compares the draws of 64 cells with the threshold at once. Each random word holds one bit of
// every cell's draw, and the highest bit that differs from the threshold's decides.
simd fn fill_rows(chunk_key: u64, threshold: Int, first_row: Int, edit out: [u64]) {
  if threshold == 1 << draw_bits {
    out.fill(u64.max_value())
    return
  }

  // No draw can be under the threshold on account of the threshold's lowest zeros.
  out.fill(0)
  for place in threshold.trailing_zeros()..draw_bits {
    is_set = (threshold >> place) & 1 == 1
    first_index = 64 * place + first_row
    for y in 0..out.size {
      zeros = ~word(chunk_key, first_index +% y)
      out[y] = if is_set { out[y] | zeros } else { out[y] & zeros }
    }
  }
}
