// Why the vectors hold the draws of the right cells.
part of noise

spec fn RowCursor.has_its_key(self) -> Bool {
  @key == terrain_key(@seed, @chunk_x, wrapped(@chunk_y + @y.floor_div(64)))
}

// What `word` mixes.
spec fn state_of(key: u64, index: Int) -> u64 {
  opaque

  if 0 <= index < 512 { key +% u64(index + 1) *% gamma } else { 0 }
}

proof fn rows_follow(key: u64, y: Int) {
  require 0 <= y <= 56
  claim every k in 0..8 {
    key +% u64(y) *% gamma +% u64(k + 1) *% gamma == state_of(key, y + k)
  }
}

// The word that has one bit of each draw in a row.
spec fn bits_of(state: u64, place: Int) -> u64 {
  opaque

  if 0 <= place < 8 { mix(state +% u64(64 * place) *% gamma) } else { 0 }
}

spec fn low_bits(state: u64, x: Int, bits: Int) -> Int {
  opaque

  claim result >= 0 and if 0 <= bits <= 8 { result < 1 << bits }

  if bits <= 0 or bits > 8 { return 0 }
  low_bits(state, x, bits - 1)
    + if has_bit(bits_of(state, bits - 1), x) { 1 << (bits - 1) } else { 0 }
}

// True if the row has the cells whose draws are under the threshold, going by their lowest bits.
spec fn is_compared(row: u64, state: u64, threshold: Int, bits: Int) -> Bool {
  opaque

  0 <= bits <= 8 and every x in 0..64 {
    has_bit(row, x) == (threshold == 256 or low_bits(state, x, bits) < threshold % (1 << bits))
  }
}

proof fn starts_comparing(threshold: Int) {
  require 0 <= threshold <= 256

  spec bits = min(threshold.trailing_zeros(), 8)
  spec start = if threshold == 256 { u64.max_value() } else { u64(0) }
  claim every state: u64 { is_compared(start, state, threshold, bits) }
}

proof fn compares_a_place(rows: Words, states: Words, threshold: Int, place: Int) {
  require 0 < threshold < 256,
    0 <= place < 8,
    every k in 0..8 { is_compared(rows[k], states[k], threshold, place) }
  claim every k in 0..8 {
    is_compared(
      next_row(rows[k], mix(states[k] +% u64(64 * place) *% gamma), threshold, place),
      states[k],
      threshold,
      place + 1,
    )
  } by {
    compares_a_row(rows[k], states[k], threshold, place)
  }
}

spec fn next_row(row: u64, bits: u64, threshold: Int, place: Lane8) -> u64 {
  if (threshold >> place) & 1 == 1 { row | ~bits } else { row & ~bits }
}

proof fn compares_a_row(row: u64, state: u64, threshold: Int, place: Lane8) {
  require 0 < threshold < 256, is_compared(row, state, threshold, place)

  spec next = next_row(row, bits_of(state, place), threshold, place)
  claim is_compared(next, state, threshold, place + 1)

  prove threshold % (1 << (place + 1))
    == threshold % (1 << place) + if (threshold >> place) & 1 == 1 { 1 << place } else { 0 }
}

proof fn draws_are_the_same(key: u64, x: Int, y: Int, bits: Int) {
  require 0 <= y < 64, 0 <= bits <= 8
  claim low_bits(state_of(key, y), x, bits) == drawn(key, x, y, bits)

  if bits > 0 { draws_are_the_same(key, x, y, bits - 1) }
}

// True if these are eight rows of the noise, in the column of chunks that's so many east.
spec fn Noise.has_rows(self, east: Int, y: Int, rows: Words) -> Bool {
  every p: Point {
    if 0 <= p.x - 64 * east < 64 and 0 <= p.y - y < 8 {
      @has(p) == has_bit(rows[p.y - y], p.x - 64 * east)
    }
  }
}

proof fn draws_eight_rows(noise: Noise, east: Int, y: Int, states: Words, rows: Words) {
  spec key = noise.key_at(east, y.floor_div(64))

  require y.floor_mod(8) == 0
  require every k in 0..8 {
    states[k] == state_of(key, y.floor_mod(64) + k)
      and is_compared(rows[k], states[k], noise.threshold(y.floor_div(64)), 8)
  }

  claim noise.has_rows(east, y, rows)

  prove every p: Point {
    if 0 <= p.x - 64 * east < 64 and 0 <= p.y - y < 8 {
      noise.has(p) == has_bit(rows[p.y - y], p.x - 64 * east)
    }
  } by {
    unfold is_compared(rows[p.y - y], states[p.y - y], noise.threshold(y.floor_div(64)), 8)
    draws_are_the_same(key, p.x - 64 * east, p.y.floor_mod(64), 8)
  }
}

spec fn stored_bit(
  before: Field,
  column: Int,
  row: Int,
  upper: Words,
  lower: Words,
  p: Point,
) -> Bool {
  (x, k) = (p.x - 64 * column, p.y - row)
  if 0 <= x < 64 and 0 <= k < 16 {
    has_bit(if k < 8 { upper[k] } else { lower[k - 8] }, x)
  } else {
    before.bit_at(p)
  }
}

spec fn has_stored(
  before: Field,
  after: Field,
  column: Int,
  row: Int,
  upper: Words,
  lower: Words,
) -> Bool {
  every p: Point {
    after.bit_at(p) == stored_bit(before, column, row, upper, lower, p)
  }
}

// True if the field has the noise from `corner` on, as far as this row of this column of words.
spec fn Noise.is_drawn(
  self,
  cells: Field,
  corner: Point,
  height: Int,
  column: Int,
  row: Int,
) -> Bool {
  opaque

  claim if column == 0 and row == 0 { result }

  every p: Point {
    if 0 <= p.x < 64 * column + 64 and 0 <= p.y < (if p.x < 64 * column { height } else { row }) {
      cells.bit_at(p) == @has(p.moved(corner.x, corner.y))
    }
  }
}

proof fn draws_more(
  noise: Noise,
  before: Field,
  after: Field,
  corner: Point,
  height: Int,
  column: Int,
  row: Int,
  upper: Words,
  lower: Words,
) {
  require corner.x.floor_mod(64) == 0,
    noise.is_drawn(before, corner, height, column, row),
    has_stored(before, after, column, row, upper, lower)
  require noise.has_rows(column + corner.x.floor_div(64), row + corner.y, upper),
    noise.has_rows(column + corner.x.floor_div(64), row + corner.y + 8, lower)
  claim noise.is_drawn(after, corner, height, column, row + 16)
}
