// The record of a search that spreads through a chunk, and the way back through it.
import ./noise
import ./points { Point }
import ./tile { Tile, has, is_next_to, is_within }

part proofs/waves

// The way back looks at this many earlier waves at once, so as many empty ones come first.
const lookback = 4
const first_wave = 64 * lookback

// Each wave is a tile's 64 words, and has every place that the search had got to by then. The words
// from `end` on are spare.
pub type Waves {
  words: List<u64>,
  end: Size = first_wave,
  pub readonly starts: ProofOnly<Tile> = proof_only(tile.empty),
  pub readonly diggable: ProofOnly<Tile> = proof_only(tile.empty),
  pub readonly newest: ProofOnly<Tile> = proof_only(tile.empty),
}
  claim @end % 64 == 0 and first_wave <= @end <= @words.size and first_wave + 64 <= @words.size
  claim every at in 0..first_wave { @words[at] == 0 }
  claim @end == first_wave or is_record(@words, @count(), @starts, @diggable, @newest)
  claim every p: Point {
    if has(@newest, p) { has(@starts, p) or has(@diggable, p) }
  }

pub spec fn Waves.count(self) -> Int { (@end - first_wave) / 64 }

// How many more waves fit.
pub spec fn Waves.room(self) -> Int { (@words.size - @end) / 64 }

// True if both are records of the search from the same starts, through the same ground.
pub spec fn Waves.continues(self, earlier: Waves) -> Bool {
  @starts == earlier.starts
    and @diggable == earlier.diggable
    and @count() >= earlier.count()
    and is_within(earlier.newest, @newest)
}

// True if `after` has all of `before`, and nothing else but some diggable places next to it.
pub spec fn is_step(before: Tile, after: Tile, diggable: Tile) -> Bool {
  is_within(before, after) and every p: Point {
    if has(after, p) {
      has(before, p) or (has(diggable, p) and is_next_to(before, p))
    }
  }
}

// Few searches have more waves than this, so the list seldom has to move. Only those that are used
// are ever written to.
const usual_count = 56

// There's room for the first wave already.
pub fn Waves.new() -> Waves {
  var words = List<u64>()
  words.reserve_exact(first_wave + 64 * usual_count)
  words.grow_to(first_wave + 64, 0)
  Waves { words }
}

// Forgets the last search, and starts another that only spreads into `diggable`.
pub inline fn Waves.restart(edit self, starts: Tile, diggable: Tile) {
  proved require every p: Point {
    if has(diggable, p) { p.is_between(1, 63) }
  }

  claim @starts == starts and @diggable == diggable and @newest == starts and @count() == 1

  write(edit @words, first_wave, starts)
  @end = first_wave + 64
  @starts = proof_only(starts)
  @diggable = proof_only(diggable)
  @newest = proof_only(starts)
  proof starts_a_record(@words, starts, diggable)
}

// Growing is kept apart from `push`, since a call in a loop drives its vectors out of registers.
pub inline fn Waves.make_room(edit self, count: u8) {
  claim @room() >= count
  claim @continues(old self) and @count() == (old self).count() and @newest == old @newest

  spec before = @words
  if @words.size < @end + 64 * Int(count) { @words.grow_to(@end + 64 * Int(count), 0) }
  proof if @count() > 0 {
    record_is_kept(before, @words, @count(), @starts, @diggable, @newest)
  }
}

pub inline fn Waves.push(edit self, seen: Tile) {
  proved require @count() >= 1, @room() >= 1, is_step(@newest, seen, @diggable)
  claim @continues(old self) and @newest == seen
  claim @count() == (old self).count() + 1 and @room() == (old self).room() - 1

  spec before = @words
  write(edit @words, @end, seen)
  proof record_is_kept(before, @words, @count(), @starts, @diggable, @newest)
  proof extends_a_record(@words, @count(), @starts, @diggable, @newest, seen)
  @end += 64
  @newest = proof_only(seen)
}

inline fn write(edit words: [u64], at: Size, seen: Tile) {
  proved require at + 64 <= words.size
  claim holds_at(words, at, seen)
  claim every earlier in 0..at { words[earlier] == (old words)[earlier] }

  edit wave = words[at..at + 64]
  for v in 0..8 {
    for k in 0..8 { wave[8 * v + k] = seen[v][k] }
  }
}

pub inline fn Waves.last(self) -> Tile {
  proved require @count() >= 1
  claim result == @newest

  wave = @words[@end - 64..@end]
  tile.build((v, k) => wave[8 * v + k])
}

// A walk back through the waves. `slot` is where its place's row is among a wave's words, and
// `start` is where the waves that it looks at next begin.
pub type Walk { place: Int, slot: Slot, start: Int }

pub spec fn Walk.point(self) -> Point { tile.point_of(@place) }

// The most steps that it may still take.
pub spec fn Walk.steps_left(self) -> Int { (@start + 64) / 64 }

// True if it has got back to the starts and is done, or else has a wave beside it to step into.
pub spec fn Walk.is_on_way(self, waves: Waves) -> Bool {
  opaque

  claim if result {
    @point().is_between(0, 64) and @steps_left() >= 0 and @is_done() == has(waves.starts, @point())
  }

  // `slot_of` is written out, since a `proved require` mustn't call ordinary code (see AGENTS.md).
  0 <= @place < 4096
    and @slot == @point().y % 8 * 8 + @point().y / 8
    and @start % 64 == 0
    and 0 <= @steps_left() <= waves.count()
    and waves.count() >= 1
    and (@start < 0) == has(waves.starts, @point())
    and (@start < 0 or is_next_to_wave(waves.words, @start / 64, @point()))
}

// Starts from a place next to the last wave.
pub inline fn Waves.walk_from(self, goal: tile.Cell) -> Walk {
  proved require @count() >= 1
  proved require is_next_to(@newest, tile.point_of(goal)), not has(@starts, tile.point_of(goal))
  claim result.is_on_way(self) and result.point() == tile.point_of(goal)

  proof newest_wave(@words, @count(), @starts, @diggable, @newest)
  Walk { place: goal, slot: slot_of(goal / 64), start: @end - 64 - first_wave }
}

pub inline fn Walk.is_done(self) -> Bool { @start < 0 }

// Adds the walk's place to `way`, and steps into the last wave that doesn't have that place.
pub inline fn Walk.step(edit self, waves: Waves, key: u64, edit way: Tile) {
  proved require @is_on_way(waves), @steps_left() > 0
  claim @is_on_way(waves) and @steps_left() < (old self).steps_left()
  claim @point().is_beside((old self).point()) and (@is_done() or has(waves.diggable, @point()))
  claim every p: Point { has(way, p) == (has(old way, p) or p == (old self).point()) }
  claim never panics
  claim terminates

  spec (n, from, count) = (@start / 64, @point(), waves.count())
  recent = waves.words[@start..@start + first_wave + 64]
  (x, beside) = (@place & 63, rows_beside[@slot])
  here = recent[first_wave + @slot]
  ways = (bit(here >> 1, x) + 2 * bit(recent[first_wave + Int(beside.south)], x))
    + 4 * (bit(here <<% 1, x) + 2 * bit(recent[first_wave + Int(beside.north)], x))
  proof rows_beside_are_right(from.y)
  proof shifted_bits(here, x)
  prove not wave_has(waves.words, n, from) or 0 < from.y < 63
  prove ways == ways_into(waves.words, n, from)
  add_place(edit way, @slot, x)

  // Ties are broken at random, or every tunnel would bend the same way. The key's first 64 words
  // are skipped, since `Ground.new` chose each row's soft places with them. Every saved seed
  // depends on this index.
  first_choice = Int(noise.word(key, 64 + @place) % 4)
  move = moves[@slot / 8][first_choice][ways]
  proof moves_into_the_wave(waves.words, n, @place, first_choice)
  @place += move.place
  @slot += move.slot

  next_x = @place & 63
  older = (bit(recent[@slot], next_x) + bit(recent[64 + @slot], next_x))
    + (bit(recent[128 + @slot], next_x) + bit(recent[192 + @slot], next_x))
  spec to = @point()
  prove older
    == Int(wave_has(waves.words, n - 4, to))
      + Int(wave_has(waves.words, n - 3, to))
      + Int(wave_has(waves.words, n - 2, to))
      + Int(wave_has(waves.words, n - 1, to))
  prove wave_has(waves.words, n - older, to)
  prove older == lookback or not wave_has(waves.words, n - older - 1, to)
  @start = @start - 64 - 64 * older
  if older == lookback {
    while bit(waves.words[@start + first_wave + @slot], next_x) == 1 {
      invariant @start % 64 == 0
        and -64 <= @start < 64 * n
        and wave_has(waves.words, @start / 64 + 1, to)
      decreases @start + 64

      @start -= 64
    }
  }

  prove wave_has(waves.words, @start / 64 + 1, to) and not wave_has(waves.words, @start / 64, to)
}

inline fn add_place(edit way: Tile, slot: Slot, x: Int) {
  require 0 <= x < 64
  claim every p: Point {
    has(way, p) == (has(old way, p) or p == Point { x, y: slot_of(slot) })
  }

  way[slot / 8][slot % 8] |= u64(1) << x
}

inline fn bit(row: u64, x: Int) -> Int {
  claim result == Int(has_bit(row, x))

  Int((row >> x) & 1)
}

type Slot = Int where 0 <= it < 64

fn slot_of(y: Slot) -> Slot { y % 8 * 8 + y / 8 }

// The slots of the rows beside each slot's. A row stands in for a neighbor that it doesn't have,
// which is harmless, since a place is never in the wave that it steps into.
const rows_beside = all_rows_beside()

type Beside { north: u8, south: u8 } where north < 64, south < 64

fn all_rows_beside() -> [Beside; 64] {
  var all = [Beside { north: 0, south: 0 }; 64]
  for y in 0..64 {
    all[slot_of(y)] = Beside {
      north: u8(slot_of(max(y - 1, 0))),
      south: u8(slot_of(min(y + 1, 63))),
    }
  }

  all
}

const directions = [(1, 0), (0, 1), (-1, 0), (0, -1)]

// What a step adds to a walk. It's found by the row within its band, the direction to try first,
// and a bit for each direction that's possible.
const moves = all_moves()

type Move { place: i8 = 0, slot: i8 = 0 }

fn all_moves() -> [[[Move; 16]; 4]; 8] {
  var all = [[[Move {}; 16]; 4]; 8]
  for y in 8..16 {
    for first_choice in 0..4 {
      for ways in 1..16 {
        turns = (u8(ways + 16 * ways) >> first_choice).trailing_zeros()
        (dx, dy) = directions[(first_choice + turns) % 4]
        all[y % 8][first_choice][ways] = Move {
          place: i8(64 * dy + dx),
          slot: i8(slot_of(y + dy) - slot_of(y)),
        }
      }
    }
  }

  all
}
