// Fills each pocket of floor that has too few cells. Cells are joined by their sides, and not by
// their corners.
//
// Every pocket has a top: a run of floor with none just north of it. A probe floods a patch around
// each top, and a survey follows the few pockets that leave their patches with too few cells.
import ./field { Field, Length }
import ./probe { Probe }
import ./survey { Piece, Survey }
import ./tops { Top }
import ./vector { patch }

// How far from a cell it has to look. A pocket that gets this far has enough cells already.
pub fn reach(min_cells: Int) -> Int { min_cells - 1 }

// Fills the tiny pockets, and leaves the field smaller by `margin` on every side. Returns false if
// it can't tell whether one is tiny, which only happens if the margin is less than `reach`. The
// field is then of no use.
pub fn fill_tiny(edit cells: Field, min_cells: Int, margin: Length) -> Bool {
  require min_cells >= 1, 2 * margin <= cells.side, cells.side >= 32, margin > 0 or min_cells == 1
  claim if result { cells.side == old cells.side - 2 * margin }

  if min_cells > 1 {
    // Only the pockets that show in the result are explored.
    unsettled = probe_all(edit cells, tops.inside(cells, margin), min_cells)
    if not unsettled.is_empty() and not survey_all(edit cells, unsettled, min_cells) {
      return false
    }
  }

  cells.crop(margin)
  true
}

// These only affect the speed.
const batch_size = 16
const first_steps = 9
const later_steps = 4

// Fills the tiny pockets that fit in their patches. Returns the tops that it can't settle.
simd fn probe_all(edit cells: Field, starts: [Top], min_cells: Int) -> List<Top> {
  var unsettled = List<Top>(), small = [Probe {}; batch_size], next = 0
  while next < starts.size {
    // The probes that are still small are set aside without a branch, so that several overlap.
    var count = 0
    while next < starts.size and count < batch_size {
      var each = Probe.new(cells, starts[next])
      each.spread(first_steps)
      small[count] = each
      count += Int(each.size() < min_cells)
      next += 1
    }

    for i in 0..count {
      var each = copy small[i]
      loop {
        each.spread(later_steps)
        if (each.size() >= min_cells) | (not each.can_spread()) { break }
      }

      is_small = each.size() < min_cells
      if is_small & each.is_at_edge() {
        unsettled.push(each.top)
      } else {
        mask = u32(is_small) * u32.max_value()
        cells.fill_at(each.x, each.y, patch(k => each.reached[k] & mask))
      }
    }
  }

  unsettled
}

fn survey_all(edit cells: Field, starts: [Top], min_cells: Int) -> Bool {
  var search = Survey.new(edit cells)
  for Top { x, y } in starts {
    seed = Piece { strip: x / 32, y, cells: u32(1) << (x % 32) }
    if not search.explore(edit cells, seed, min_cells) { return false }
  }

  search.restore_kept(edit cells)
  true
}
