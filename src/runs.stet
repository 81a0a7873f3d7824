// Runs of floor within one word.
part proofs/runs

// Returns the whole of each run of floor that has a seed in it.
pub inline fn containing(floor: u64, seeds: u64) -> u64 {
  spread_east(floor, seeds) | spread_west(floor, seeds)
}

pub inline fn spread_east(floor: u64, seeds: u64) -> u64 {
  // A cell is reached if it's floor, and it's a seed or its neighbor to the west is reached.
  claim result == floor & (seeds | (result <<% 1)) by bits

  // Adding a seed to its run sends a carry along the rest of the run.
  starts = seeds & floor
  (((floor +% starts) ^ floor) | starts) & floor
}

pub inline fn spread_west(floor: u64, seeds: u64) -> u64 {
  claim result == floor & (seeds | (result >> 1)) by bits

  stride_west(floor, seeds & floor, 6)
}

// A carry can't go west, so this spreads some floor that way by strides that double in length.
pub inline fn stride_west(floor: u64, starts: u64, strides: Int) -> u64 {
  require 0 <= strides <= 6

  var reached = starts, clear = floor
  for power in 0..strides {
    reached |= clear & (reached >> (1 << power))
    clear &= clear >> (1 << power)
  }

  reached
}

// Returns a word with the bits from start up to end set, as far as they lie within it.
pub inline fn span(start: Int, end: Int) -> u64 {
  claim every x in 0..64 { has_bit(result, x) == (start <= x < end) }

  below(end) & ~below(start)
}

inline fn below(end: Int) -> u64 {
  if end <= 0 { 0 } else if end >= 64 { u64.max_value() } else { (u64(1) << end) - 1 }
}

// Returns the runs of floor that have at least `width` cells.
pub fn at_least(floor: u64, width: Int) -> u64 {
  require 1 <= width < 64
  claim every x in 0..64 { has_bit(result, x) == is_in_run(floor, width, x) }

  extended(starts(floor, width), width)
}

// Returns the cells at which `width` cells of floor begin, going east. Each step doubles the
// length, apart from the last, which may overlap.
inline fn starts(floor: u64, width: Int) -> u64 {
  require 1 <= width < 64
  claim every x in 0..64 { has_bit(result, x) == is_run(floor, x, width) }

  var found = floor
  for power in 0..6 {
    invariant every x in 0..64 {
      has_bit(found, x) == is_run(floor, x, min(1 << power, width))
    }

    length = 1 << power
    if length < width { found &= found >> min(length, width - length) }
  }

  found
}

// Returns the `width` cells that begin at each of the starts, going east.
inline fn extended(starts: u64, width: Int) -> u64 {
  require 1 <= width < 64
  claim every x in 0..64 { has_bit(result, x) == has_one_behind(starts, x, width) }

  var cells = starts
  for power in 0..6 {
    invariant every x in 0..64 {
      has_bit(cells, x) == has_one_behind(starts, x, min(1 << power, width))
    }

    length = 1 << power
    if length < width { cells |= cells <<% min(length, width - length) }
  }

  cells
}

// The rest is for claims.

// True if `made` is some floor that a walk along the row can get to from the starts, and has at
// least each cell whose neighbor at `from` is a start.
pub spec fn walks(floor: u64, starts: u64, made: u64, from: Int) -> Bool {
  (every x in 0..64 {
    if has_bit(made, x) { has_bit(floor, x) }
  })
    and (every x in 0..64 {
      if has_bit(floor, x) and (has_bit(starts, x) or has_bit(starts, x + from)) {
        has_bit(made, x)
      }
    })
    and starts & ~made == 0
    and every piece: u64 {
      if starts & ~piece == 0 and (every x in 0..63 { is_sealed_at(piece, made, x) }) {
        made & ~piece == 0
      }
    }
}

// True if a step between the open cells x and x + 1 doesn't leave `piece`.
pub spec fn is_sealed_at(piece: u64, open: u64, x: Int) -> Bool {
  not (has_bit(open, x) and has_bit(open, x + 1)) or has_bit(piece, x) == has_bit(piece, x + 1)
}

// True if `width` cells of floor begin at `start`.
pub spec fn is_run(floor: u64, start: Int, width: Int) -> Bool {
  0 <= start <= 64 - width and every x in start..start + width { has_bit(floor, x) }
}

// True if cell x is one of `width` cells of floor in a row.
pub spec fn is_in_run(floor: u64, width: Int, x: Int) -> Bool {
  any start in x - width + 1..x + 1 { is_run(floor, start, width) }
}
