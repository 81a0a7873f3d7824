// Arrays of 64 bytes, which a `simd fn` keeps in vector registers.

// Eight rows of a chunk.
pub type Words = [u64; 8]

// Sixteen rows of a field, each of 32 cells.
pub type Patch = [u32; 16]

pub type Lane8 = Int where 0 <= it < 8
pub type Lane16 = Int where 0 <= it < 16

pub inline fn words(word_at: fn(Lane8) -> u64) -> Words {
  claim every k in 0..8 { result[k] == word_at(k) }

  var made = [u64(0); 8]
  for k in 0..8 { made[k] = word_at(k) }
  made
}

pub inline fn patch(row_at: fn(Lane16) -> u32) -> Patch {
  claim every k in 0..16 { result[k] == row_at(k) }

  var made = [u32(0); 16]
  for k in 0..16 { made[k] = row_at(k) }
  made
}

// Returns a bit for each lane that isn't zero.
pub inline fn nonzero(lanes: Words) -> u8 {
  claim (result == 0) == every k in 0..8 { lanes[k] == 0 }
  claim every k in 0..8 { has_bit(result, k) == (lanes[k] != 0) }

  var found: u8 = 0
  for k in 0..8 {
    found |= if lanes[k] != 0 { u8(1) << k } else { 0 }
  }

  found
}

pub inline fn nonzero_rows(rows: Patch) -> u16 {
  claim (result == 0) == every k in 0..16 { rows[k] == 0 }
  claim every k in 0..16 { has_bit(result, k) == (rows[k] != 0) }

  var found: u16 = 0
  for k in 0..16 {
    found |= if rows[k] != 0 { u16(1) << k } else { 0 }
  }

  found
}
