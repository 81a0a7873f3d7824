// Lists the openings along one side of a chunk, given that side's floor as a word.
import ./area { Offset }
import ./runs

part proofs/openings

// A stretch of floor along a side. `start` is an x for north and south, and a y for west and east.
pub data Opening { start: Offset, width: Int }

// The first and the last cell of each stretch are marked in two words, and the lowest bits of those
// are taken off in pairs.
pub inline fn openings_in(floor: u64) -> List<Opening> {
  claim is_list_of(floor, result)

  var starts = floor & ~(floor <<% 1), ends = floor & ~(floor >> 1), found = List<Opening>()
  found.reserve(starts.count_ones())
  spec var rest = floor
  spec var done = 0
  while starts != 0 {
    invariant is_rest(floor, rest, done)
      and starts == rest & ~(rest <<% 1)
      and ends == rest & ~(rest >> 1)
    invariant lists_up_to(floor, found, done)
    decreases 64 - done

    start = starts.trailing_zeros()
    spec end = ends.trailing_zeros() + 1
    proof takes_a_run(floor, rest, done)
    found.push(Opening { start, width: ends.trailing_zeros() + 1 - start })
    starts &= starts - 1
    ends &= ends - 1
    spec rest = without_first_run(rest)
    spec done = end
  }

  prove rest == 0
  found
}

// The rest is what the claims mean.

// True if it's the whole of a stretch of floor, with rock or a corner at each end.
spec fn Opening.is_of(self, floor: u64) -> Bool {
  @width >= 1
    and runs.is_run(floor, @start, @width)
    and not has_bit(floor, @start - 1)
    and not has_bit(floor, @start + @width)
}

// True if these are all the stretches of floor, in order.
pub spec fn is_list_of(floor: u64, openings: [Opening]) -> Bool {
  (every opening in openings { opening.is_of(floor) })
    and (every i in 1..openings.size { openings[i - 1].start < openings[i].start })
    and every at in 0..64 {
      if has_bit(floor, at) {
        any opening in openings { opening.start <= at < opening.start + opening.width }
      }
    }
}
