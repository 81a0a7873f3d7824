// What the words of a search hold, and why the way back through them arrives.
part of waves

spec fn holds_at(words: [u64], at: Int, wave: Tile) -> Bool {
  0 <= at <= words.size - 64
    and every slot in 0..64 { words[at + slot] == wave[slot / 8][slot % 8] }
}

// True if wave `n` has a place. The empty ones that come first have negative numbers.
spec fn wave_has(words: [u64], n: Int, p: Point) -> Bool {
  opaque

  claim if result { p.is_between(0, 64) }

  at = first_wave + 64 * n + p.y % 8 * 8 + p.y / 8
  0 <= p.y < 64 and 0 <= at < words.size and has_bit(words[at], p.x)
}

spec fn is_next_to_wave(words: [u64], n: Int, p: Point) -> Bool {
  wave_has(words, n, p.moved(-1, 0))
    or wave_has(words, n, p.moved(1, 0))
    or wave_has(words, n, p.moved(0, -1))
    or wave_has(words, n, p.moved(0, 1))
}

// True if the first wave is the starts, and each of the others is a step on from the one before.
spec fn is_record(words: [u64], count: Int, starts: Tile, diggable: Tile, newest: Tile) -> Bool {
  opaque

  count >= 1
    and holds_at(words, first_wave + 64 * (count - 1), newest)
    and (every p: Point {
      if has(diggable, p) { p.is_between(1, 63) }
    })
    and (every p: Point { wave_has(words, 0, p) == has(starts, p) })
    and waves_grow(words, count)
    and waves_keep_to(words, count, starts, diggable)
    and waves_are_steps(words, count)
}

spec fn waves_grow(words: [u64], count: Int) -> Bool {
  every later in 0..count {
    every n in 0..later {
      every p: Point {
        if wave_has(words, n, p) { wave_has(words, later, p) }
      }
    }
  }
}

spec fn waves_keep_to(words: [u64], count: Int, starts: Tile, diggable: Tile) -> Bool {
  every n in 0..count {
    every p: Point {
      if wave_has(words, n, p) { has(starts, p) or has(diggable, p) }
    }
  }
}

spec fn waves_are_steps(words: [u64], count: Int) -> Bool {
  opaque

  every n in 1..count {
    every p: Point {
      if wave_has(words, n, p) and not wave_has(words, n - 1, p) {
        is_next_to_wave(words, n - 1, p)
      }
    }
  }
}

proof fn wave_is_tile(words: [u64], n: Int, wave: Tile) {
  require holds_at(words, first_wave + 64 * n, wave)
  claim every p: Point { wave_has(words, n, p) == has(wave, p) }
}

proof fn newest_wave(words: [u64], count: Int, starts: Tile, diggable: Tile, newest: Tile) {
  require is_record(words, count, starts, diggable, newest)
  claim every p: Point { wave_has(words, count - 1, p) == has(newest, p) }
}

proof fn starts_a_record(words: [u64], starts: Tile, diggable: Tile) {
  require holds_at(words, first_wave, starts),
    every p: Point {
      if has(diggable, p) { p.is_between(1, 63) }
    }

  claim is_record(words, 1, starts, diggable, starts)
}

proof fn record_is_kept(
  before: [u64],
  after: [u64],
  count: Int,
  starts: Tile,
  diggable: Tile,
  newest: Tile,
) {
  require is_record(before, count, starts, diggable, newest),
    first_wave + 64 * count <= before.size <= after.size
  require every at in 0..first_wave + 64 * count { after[at] == before[at] }
  claim is_record(after, count, starts, diggable, newest)

  prove every n in 0..count {
    every p: Point { wave_has(after, n, p) == wave_has(before, n, p) }
  }

  prove waves_are_steps(after, count)
}

proof fn extends_a_record(
  words: [u64],
  count: Int,
  starts: Tile,
  diggable: Tile,
  newest: Tile,
  seen: Tile,
) {
  require is_record(words, count, starts, diggable, newest), is_step(newest, seen, diggable)
  require holds_at(words, first_wave + 64 * count, seen)
  claim is_record(words, count + 1, starts, diggable, seen)

  wave_is_tile(words, count - 1, newest)
  wave_is_tile(words, count, seen)
}

// A bit for each of the `directions` in which a step enters wave `n`.
spec fn ways_into(words: [u64], n: Int, p: Point) -> Int {
  Int(wave_has(words, n, p.moved(1, 0)))
    + 2 * Int(wave_has(words, n, p.moved(0, 1)))
    + 4 * Int(wave_has(words, n, p.moved(-1, 0)))
    + 8 * Int(wave_has(words, n, p.moved(0, -1)))
}

proof fn shifted_bits(row: u64, x: Int) {
  require 0 <= x < 64
  claim has_bit(row >> 1, x) == has_bit(row, x + 1) and has_bit(row <<% 1, x) == has_bit(row, x - 1)
}

proof fn rows_beside_are_right(y: Slot) {
  claim rows_beside[slot_of(y)].north == slot_of(max(y - 1, 0))
  claim rows_beside[slot_of(y)].south == slot_of(min(y + 1, 63))
}

proof fn moves_are_possible(row: Int, first_choice: Int, ways: Int) {
  require 0 <= row < 8, 0 <= first_choice < 4, 1 <= ways < 16
  claim is_possible(moves[row][first_choice][ways], row, ways)
}

spec fn is_possible(move: Move, row: Int, ways: Int) -> Bool {
  (move.place == 1 and move.slot == 0 and ways % 2 == 1)
    or (move.place == 64 and move.slot == (if row < 7 { 8 } else { -55 }) and ways / 2 % 2 == 1)
    or (move.place == -1 and move.slot == 0 and ways / 4 % 2 == 1)
    or (move.place == -64 and move.slot == (if row > 0 { -8 } else { 55 }) and ways / 8 == 1)
}

proof fn moves_into_the_wave(words: [u64], n: Int, place: tile.Cell, first_choice: Int) {
  require 0 <= first_choice < 4, is_next_to_wave(words, n, tile.point_of(place))

  spec move = moves[place / 64 % 8][first_choice][ways_into(words, n, tile.point_of(place))]
  spec to = tile.point_of(place + move.place)

  claim 0 <= place + move.place < 4096
    and wave_has(words, n, to)
    and to.is_beside(tile.point_of(place))
  claim slot_of(place / 64) + move.slot == slot_of(to.y)

  moves_are_possible(place / 64 % 8, first_choice, ways_into(words, n, tile.point_of(place)))
}
