// Arrays of 64 bytes, which a `simd fn` keeps in vector registers.

pub type Words = [u64; 8]

pub type Lane8 = Int where 0 <= it < 8

pub inline fn words(word_at: fn(Lane8) -> u64) -> Words {
  var made = [u64(0); 8]
  for k in 0..8 { made[k] = word_at(k) }
  made
}

// Returns a bit for each lane that isn't zero.
pub inline fn nonzero(lanes: Words) -> u8 {
  var found: u8 = 0
  for k in 0..8 {
    found |= if lanes[k] != 0 { u8(1) << k } else { 0 }
  }

  found
}
