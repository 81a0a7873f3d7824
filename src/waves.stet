// The record of a search that spreads through a chunk, and the way back through it.
import hint
import ./noise
import ./tile { Tile }

// The way back looks at this many earlier waves at once, so as many empty ones come first.
const lookback = 4
const first_wave = 64 * lookback

// Each wave is a tile's 64 words, and has every place that the search had got to by then. The words
// from `end` on are spare.
pub type Waves { words: List<u64>, end: Size = first_wave }

pub fn Waves.new() -> Waves { Waves { words: List.filled(first_wave + 64 * 24, u64(0)) } }

pub inline fn Waves.clear(edit self) { @end = first_wave }

// Growing is kept apart from `push`, since a call in a loop drives its vectors out of registers.
pub inline fn Waves.make_room(edit self, count: u8) {
  if @words.size < @end + 64 * Int(count) {
    hint.cold_path()
    @words.grow_to(@end + 64 * Int(count), 0)
  }
}

pub inline fn Waves.push(edit self, seen: Tile) {
  edit wave = @words[@end..@end + 64]
  for v in 0..8 {
    for k in 0..8 { wave[8 * v + k] = seen[v][k] }
  }

  @end += 64
}

// Returns the last wave, or the one that's `back` before it.
pub inline fn Waves.last(self, back: u8 = 0) -> Tile {
  start = @end - 64 * (Int(back) + 1)
  wave = @words[start..start + 64]
  tile.build((v, k) => wave[8 * v + k])
}

pub inline fn Waves.drop_last(edit self, count: u8) { @end -= 64 * Int(count) }

// Follows the waves back to the first, from a place next to the last one, and adds each place on
// the way to a tile.
pub simd fn Waves.mark_way_back(self, goal: tile.Cell, key: u64, edit way: Tile) {
  hint.no_inline()
  var place = goal, start = @end - 64 - first_wave
  while start >= 0 {
    recent = @words[start..start + first_wave + 64]
    (x, rows) = (place % 64, slots[place / 64])
    here = recent[first_wave + Int(rows.here)]
    ways = bit(here >> 1, x)
      + 2 * bit(recent[first_wave + Int(rows.south)], x)
      + 4 * (bit(here <<% 1, x) + 2 * bit(recent[first_wave + Int(rows.north)], x))
    way[rows.here / 8][rows.here % 8] |= u64(1) << x

    // Ties are broken at random, or every tunnel would bend the same way.
    place += steps[Int(noise.word(key, 64 + place) % 4)][ways]

    // The next step is into the last wave that doesn't have this place.
    (next_x, slot) = (place % 64, Int(slots[place / 64].here))
    older = (bit(recent[slot], next_x) + bit(recent[64 + slot], next_x))
      + (bit(recent[128 + slot], next_x) + bit(recent[192 + slot], next_x))
    start -= 64 + 64 * older
    if older == lookback {
      while bit(@words[start + first_wave + slot], next_x) == 1 { start -= 64 }
    }
  }
}

inline fn bit(row: u64, x: Int) -> Int { Int((row >> x) & 1) }

// Where a row and its neighbors are among a wave's words. A row stands in for a neighbor that it
// doesn't have, which is harmless, since a place is never in the wave that it steps into.
type Slots { north: Slot, here: Slot, south: Slot }
type Slot = u8 where it < 64

const slots = all_slots()

fn all_slots() -> [Slots; 64] {
  var all = [Slots { north: 0, here: 0, south: 0 }; 64]
  for y in 0..64 {
    all[y] = Slots {
      north: slot_of(max(y - 1, 0)),
      here: slot_of(y),
      south: slot_of(min(y + 1, 63)),
    }
  }

  all
}

fn slot_of(y: Int) -> Slot { u8(y % 8 * 8 + y / 8) }

// What a step east, south, west or north adds to a cell's number.
const directions: [i8; 4] = [1, 64, -1, -64]

// The step to take, by the direction to try first, and a bit for each direction that's possible.
const steps = all_steps()

fn all_steps() -> [[i8; 16]; 4] {
  var all = [[i8(0); 16]; 4]
  for first_choice in 0..4 {
    for ways in 1..16 {
      turns = (u8(ways + 16 * ways) >> first_choice).trailing_zeros()
      all[first_choice][ways] = directions[(first_choice + turns) % 4]
    }
  }

  all
}
