// Why each pair of bits is the next whole stretch of floor, and none is too narrow.
part of openings

// True if `rest` is the floor from `done` on, and that doesn't cut a run in two.
spec fn is_rest(floor: u64, rest: u64, done: Int) -> Bool {
  (done == 0 or not has_bit(floor, done))
    and every x in 0..64 { has_bit(rest, x) == (x >= done and has_bit(floor, x)) }
}

spec fn without_first_run(floor: u64) -> u64 { floor & (floor +% (floor & ~(floor -% 1))) }

spec fn lists_up_to(floor: u64, openings: [Opening], done: Int) -> Bool {
  (every opening in openings { opening.is_of(floor) and opening.start < done })
    and (every i in 1..openings.size { openings[i - 1].start < openings[i].start })
    and every at in 0..done {
      if has_bit(floor, at) {
        any opening in openings { opening.start <= at < opening.start + opening.width }
      }
    }
}

proof fn takes_a_run(floor: u64, rest: u64, done: Int) {
  spec starts = rest & ~(rest <<% 1)
  spec ends = rest & ~(rest >> 1)
  spec start = starts.trailing_zeros()
  spec end = ends.trailing_zeros() + 1
  spec next = without_first_run(rest)

  require is_rest(floor, rest, done), starts != 0, 0 <= done <= 64

  claim done <= start < end <= 64 and ends != 0
  claim Opening { start, width: end - start }.is_of(floor)
    and every at in done..start { not has_bit(floor, at) }
  claim is_rest(floor, next, end)
  claim starts & (starts -% 1) == next & ~(next <<% 1) and ends & (ends -% 1) == next & ~(next >> 1)

  first_run(rest)
  prove every x in start..end { has_bit(floor, x) } by { prove has_bit(rest, x) }
}

proof fn first_run(floor: u64) {
  spec starts = floor & ~(floor <<% 1)
  spec ends = floor & ~(floor >> 1)
  spec start = starts.trailing_zeros()
  spec end = ends.trailing_zeros() + 1
  spec next = without_first_run(floor)

  require starts != 0

  claim start < end <= 64 and ends != 0 by bits
  claim every x in 0..64 {
    if x <= end { has_bit(floor, x) == (start <= x < end) }
  } by bits

  claim every x in 0..64 { has_bit(next, x) == (x >= end and has_bit(floor, x)) } by bits
  claim starts & (starts -% 1) == next & ~(next <<% 1)
    and ends & (ends -% 1) == next & ~(next >> 1) by bits
}

pub proof fn are_wide(floor: u64, width: Int, found: [Opening]) {
  require floor != 0, is_list_of(floor, found)
  require every at in 0..64 {
    if has_bit(floor, at) { runs.is_in_run(floor, width, at) }
  }

  claim found.size >= 1 and every opening in found { opening.width >= width }

  prove every opening in found { opening.width >= width } by {
    prove opening.is_of(floor) and has_bit(floor, opening.start)
  }
}
