// Lemmas about the runs in one word.
part of runs

pub proof fn east_is_a_walk(floor: u64, starts: u64) {
  require starts & ~floor == 0
  claim walks(floor, starts, spread_east(floor, starts), -1) by bits
}

pub proof fn west_is_a_walk(floor: u64, starts: u64) {
  require starts & ~floor == 0
  claim walks(floor, starts, stride_west(floor, starts, 4), 1)

  made = stride_west(floor, starts, 4)
  steps_west_are_a_walk(floor, starts, made)
}

proof fn steps_west_are_a_walk(floor: u64, starts: u64, made: u64) {
  require starts & ~floor == 0
  require made & ~(floor & (starts | (made >> 1))) == 0,
    floor & (starts | (starts >> 1)) & ~made == 0
  claim walks(floor, starts, made, 1) by bits
}

pub proof fn same_bits(a: u64, b: u64) {
  require every x in 0..64 { has_bit(a, x) == has_bit(b, x) }
  claim a == b by bits
}

spec fn has_one_behind(starts: u64, x: Int, width: Int) -> Bool {
  any start in x - width + 1..x + 1 { has_bit(starts, start) }
}
