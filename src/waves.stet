// The record of a search that spreads through a chunk, and the way back through it.
import ./noise
import ./tile { Tile }

// The way back looks at this many earlier waves at once, so as many empty ones come first.
const lookback = 4
const first_wave = 64 * lookback

// Each wave is a tile's 64 words, and has every place that the search had got to by then. The words
// from `end` on are spare.
pub type Waves { words: List<u64>, end: Size = first_wave }

// Few searches have more waves than this, so the list seldom has to move. Only those that are used
// are ever written to.
const usual_count = 56

// There's room for the first wave already.
pub fn Waves.new() -> Waves {
  var words = List<u64>()
  words.reserve_exact(first_wave + 64 * usual_count)
  words.grow_to(first_wave + 64, 0)
  Waves { words }
}

pub inline fn Waves.clear(edit self) { @end = first_wave }

// Growing is kept apart from `push`, since a call in a loop drives its vectors out of registers.
pub inline fn Waves.make_room(edit self, count: u8) {
  if @words.size < @end + 64 * Int(count) { @words.grow_to(@end + 64 * Int(count), 0) }
}

pub inline fn Waves.push(edit self, seen: Tile) {
  edit wave = @words[@end..@end + 64]
  for v in 0..8 {
    for k in 0..8 { wave[8 * v + k] = seen[v][k] }
  }

  @end += 64
}

pub inline fn Waves.last(self) -> Tile {
  wave = @words[@end - 64..@end]
  tile.build((v, k) => wave[8 * v + k])
}

// A walk back through the waves. `slot` is where its place's row is among a wave's words, and
// `start` is where the waves that it looks at next begin.
pub type Walk { place: Int, slot: Slot, start: Int }

// Starts from a place next to the last wave.
pub inline fn Waves.walk_from(self, goal: tile.Cell) -> Walk {
  Walk { place: goal, slot: slot_of(goal / 64), start: @end - 64 - first_wave }
}

pub inline fn Walk.is_done(self) -> Bool { @start < 0 }

// Adds the walk's place to `way`, and steps into the last wave that doesn't have that place.
pub inline fn Walk.step(edit self, waves: Waves, key: u64, edit way: Tile) {
  recent = waves.words[@start..@start + first_wave + 64]
  (x, beside) = (@place & 63, rows_beside[@slot])
  here = recent[first_wave + @slot]
  ways = (bit(here >> 1, x) + 2 * bit(recent[first_wave + Int(beside.south)], x))
    + 4 * (bit(here <<% 1, x) + 2 * bit(recent[first_wave + Int(beside.north)], x))
  way[@slot / 8][@slot % 8] |= u64(1) << x

  // Ties are broken at random, or every tunnel would bend the same way.
  move = moves[@slot / 8][Int(noise.word(key, 64 + @place) % 4)][ways]
  @place += move.place
  @slot += move.slot

  next_x = @place & 63
  older = (bit(recent[@slot], next_x) + bit(recent[64 + @slot], next_x))
    + (bit(recent[128 + @slot], next_x) + bit(recent[192 + @slot], next_x))
  @start = @start - 64 - 64 * older
  if older == lookback {
    while bit(waves.words[@start + first_wave + @slot], next_x) == 1 { @start -= 64 }
  }
}

inline fn bit(row: u64, x: Int) -> Int { Int((row >> x) & 1) }

type Slot = Int where 0 <= it < 64

fn slot_of(y: Slot) -> Slot { y % 8 * 8 + y / 8 }

// The slots of the rows beside each slot's. A row stands in for a neighbor that it doesn't have,
// which is harmless, since a place is never in the wave that it steps into.
const rows_beside = all_rows_beside()

type Beside { north: u8, south: u8 } where north < 64, south < 64

fn all_rows_beside() -> [Beside; 64] {
  var all = [Beside { north: 0, south: 0 }; 64]
  for y in 0..64 {
    all[slot_of(y)] = Beside {
      north: u8(slot_of(max(y - 1, 0))),
      south: u8(slot_of(min(y + 1, 63))),
    }
  }

  all
}

const directions = [(1, 0), (0, 1), (-1, 0), (0, -1)]

// What a step adds to a walk. It's found by the row within its band, the direction to try first,
// and a bit for each direction that's possible.
const moves = all_moves()

type Move { place: i8 = 0, slot: i8 = 0 }

fn all_moves() -> [[[Move; 16]; 4]; 8] {
  var all = [[[Move {}; 16]; 4]; 8]
  for y in 8..16 {
    for first_choice in 0..4 {
      for ways in 1..16 {
        turns = (u8(ways + 16 * ways) >> first_choice).trailing_zeros()
        (dx, dy) = directions[(first_choice + turns) % 4]
        all[y % 8][first_choice][ways] = Move {
          place: i8(64 * dy + dx),
          slot: i8(slot_of(y + dy) - slot_of(y)),
        }
      }
    }
  }

  all
}
