// Fills each pocket of floor that has too few cells. Cells are joined by their sides, and not by
// their corners.
//
// Every pocket has a top: a run of floor with none just north of it. A probe floods a patch around
// each top, and a survey follows the few pockets that leave their patches with too few cells.
import ./field { Field, Length }
import ./hollows { CellSet, is_settled, is_thinned }
import ./points { Point }
import ./probe { Probe }
import ./survey { Survey }
import ./tops { Top }
import ./vector { Patch, patch }

part proofs/pockets

// How far from a cell it has to look. A pocket that gets this far has enough cells already.
pub fn reach(min_cells: Int) -> Int {
  require min_cells >= 1

  min_cells - 1
}

// Fills the tiny pockets, and leaves the field smaller by `margin` on every side. Returns false if
// it can't tell whether one is tiny, which only happens if the margin is less than `reach`. The
// field is then of no use.
pub fn fill_tiny(edit cells: Field, min_cells: Int, margin: Length) -> Bool {
  require min_cells >= 1, 2 * margin <= cells.side, cells.side >= 32, margin > 0 or min_cells == 1
  claim result or margin < reach(min_cells)
  claim if result {
    cells.side == old cells.side - 2 * margin and is_filled(old cells, cells, min_cells, margin)
  }

  claim never panics
  claim terminates

  if min_cells > 1 {
    // Only the pockets that show in the result are explored.
    starts = tops.inside(cells, margin)
    unsettled = probe_all(edit cells, starts, min_cells)
    spec probed = cells
    if not unsettled.is_empty() and not survey_all(edit cells, unsettled, min_cells) {
      return false
    }

    proof {
      hollows.thins_further(
        (old cells).floor(),
        probed.floor(),
        cells.floor(),
        cells.side,
        min_cells,
      )
      settles_every_pocket(old cells, cells, starts, min_cells, margin)
    }
  } else {
    proof no_pocket_is_tiny(cells, margin)
  }

  cells.crop(margin)
  true
}

// These only affect the speed.
const batch_size = 16
const first_steps = 9
const later_steps = 4

// Fills the tiny pockets that fit in their patches. Returns the tops that it can't settle.
simd fn probe_all(edit cells: Field, starts: [Top], min_cells: Int) -> List<Top> {
  spec floor = (old cells).floor()
  spec side = (old cells).side

  require cells.side >= 32
  proved require every top in starts { top.cell().is_between(0, cells.side) }
  claim cells.side == side and is_thinned(floor, cells.floor(), side, min_cells)
  claim every top in starts {
    is_settled(floor, cells.floor(), min_cells, top.cell()) or result.has(top)
  }

  claim every top in result { starts.has(top) }
  claim never panics
  claim terminates

  var unsettled = List<Top>(), small = [Probe {}; batch_size], next = 0
  while next < starts.size {
    // Only tiny pockets have been filled.
    invariant cells.side == side and is_thinned(floor, cells.floor(), side, min_cells)

    // No top has been forgotten.
    invariant every j in 0..next {
      is_settled(floor, cells.floor(), min_cells, starts[j].cell()) or unsettled.has(starts[j])
    }

    decreases starts.size - next

    // The probes that are still small are set aside without a branch, so that several overlap.
    var count = 0
    while next < starts.size and count < batch_size {
      invariant every i in 0..count {
        is_waiting(small[i], floor, cells) and starts.has(small[i].top)
      }

      var each = Probe.new(cells, starts[next])
      proof probe.shows_whole_pockets(each, cells, floor)
      each.spread(first_steps)
      proof probe.finds_a_large_pocket(each, floor, side, min_cells)
      small[count] = each
      count += Int(each.size() < min_cells)
      next += 1
    }

    for i in 0..count {
      invariant cells.side == side and is_thinned(floor, cells.floor(), side, min_cells)
      invariant every later in i..count { is_waiting(small[later], floor, cells) }
      invariant every j in 0..next {
        is_settled(floor, cells.floor(), min_cells, starts[j].cell())
          or unsettled.has(starts[j])
          or any later in i..count { small[later].top == starts[j] }
      }

      var each = copy small[i]
      flood(edit each, min_cells)
      is_small = each.size() < min_cells
      if is_small & each.is_at_edge() {
        unsettled.push(each.top)
      } else {
        mask = u32(is_small) * u32.max_value()
        spec before = cells
        filled = patch(k => each.reached[k] & mask)
        cells.fill_at(each.x, each.y, filled)
        proof settles_a_top(floor, before, cells, each, filled, min_cells)
      }
    }
  }

  unsettled
}

// Spreads a probe until it has enough cells, or has nowhere left to go.
inline fn flood(edit each: Probe, min_cells: Int) {
  proved require each.is_sound()
  claim each.is_sound()
    and each.floor == old each.floor
    and each.corner() == (old each).corner()
    and each.top == old each.top
  claim each.pocket().size() >= min_cells or each.is_flooded()

  loop {
    // Each round adds a cell, except that the first may find the probe flooded already.
    decreases 2 * max(min_cells - each.pocket().size(), 0) + Int(each.is_flooded())

    each.spread(later_steps)
    if (each.size() >= min_cells) | (not each.can_spread()) { break }
  }
}

fn survey_all(edit cells: Field, starts: [Top], min_cells: Int) -> Bool {
  spec floor = (old cells).floor()
  spec side = (old cells).side

  proved require min_cells >= 1, every top in starts { top.cell().is_between(0, cells.side) }
  claim if result {
    cells.side == side
      and is_thinned(floor, cells.floor(), side, min_cells)
      and every top in starts { is_settled(floor, cells.floor(), min_cells, top.cell()) }
  } else {
    any top in starts { hollows.depth(top.cell(), side) < reach(min_cells) }
  }

  claim never panics
  claim terminates

  var search = Survey.new(edit cells, min_cells)
  for done, top in starts {
    invariant every i in 0..done { is_settled(floor, search.floor, min_cells, starts[i].cell()) }

    spec before = search.floor
    if not search.explore(edit cells, top) { return false }
    proof hollows.thins_further(floor, before, search.floor, side, min_cells)
  }

  search.restore_kept(edit cells)
  proof hollows.thins_nothing(search.floor, cells.floor(), side, min_cells)

  true
}

// True if `after` is what's inside the margin of `before`, and has just the floor of its large
// pockets. The rest of the floor is in pockets that are tiny, whatever lies beyond `before`.
pub spec fn is_filled(before: Field, after: Field, min_cells: Int, margin: Int) -> Bool {
  opaque

  every p: Point {
    if p.is_between(0, after.side) {
      is_verdict(before, min_cells, p.moved(margin, margin), after.has(p))
    }
  }
}

pub spec fn is_verdict(cells: Field, min_cells: Int, p: Point, is_kept: Bool) -> Bool {
  if is_kept {
    cells.has(p) and hollows.is_large(cells.floor(), min_cells, p)
  } else {
    not cells.has(p) or hollows.is_tiny(cells.floor(), cells.side, min_cells, p)
  }
}
