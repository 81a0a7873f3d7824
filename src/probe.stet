// Floods a pocket within one patch, which is nearly always enough to tell whether it's tiny.
import ./field { Field, Length }
import ./tops { Top }
import ./vector { Patch, patch }

// `floor` is the patch whose northwest cell is (x, y), and `reached` is part of the top's pocket.
pub data Probe {
  floor: Patch = [0; 16],
  reached: Patch = [0; 16],
  x: Length = 0,
  y: Length = 0,
  top: Top = Top { x: 0, y: 0 },
}

// A pocket lies mostly south of its top, so the patch has only this many rows to the north.
const headroom = 4

// A top is known by its east end, so that goes a little east of the middle.
const top_column = 18

pub inline fn Probe.new(cells: Field, top: Top) -> Probe {
  x = (top.x - top_column).clamp(0, cells.side - 32)
  y = (top.y - headroom).clamp(0, cells.side - 16)

  // The flood starts from the top's whole run, or from as much of it as the patch has. That's
  // nothing if the pocket has been filled from another of its tops.
  row = (u64(cells.row(x / 32, top.y)) | (u64(cells.row(x / 32 + 1, top.y)) << 32)) >> (x % 32)
  up_to_end = (u64(2) << (top.x - x)) - 1
  start = (up_to_end & ~row).bit_width()
  run = u32.wrap((up_to_end >> start) <<% start)
  lane = u32.wrap(top.y - y)
  Probe {
    floor: cells.patch_at(x, y),
    reached: patch(k => if u32(k) == lane { run } else { 0 }),
    x,
    y,
    top,
  }
}

inline fn Probe.floor_next_to(self, cells: Patch) -> Patch {
  north = patch(k => if k > 0 { cells[k - 1] } else { 0 })
  south = patch(k => if k < 15 { cells[k + 1] } else { 0 })
  patch(k => ((cells[k] <<% 1) | (cells[k] >> 1) | north[k] | south[k]) & @floor[k])
}

pub inline fn Probe.spread(edit self, steps: Int) {
  // After the first step, each cell is next to another, unless it's the whole pocket.
  near = @floor_next_to(@reached)
  var cells = patch(k => @reached[k] | near[k])
  for _ in 1..steps { cells = @floor_next_to(cells) }
  @reached = patch(k => @reached[k] | cells[k])
}

pub inline fn Probe.can_spread(self) -> Bool {
  near = @floor_next_to(@reached)
  vector.nonzero_rows(patch(k => near[k] & ~@reached[k])) != 0
}

pub inline fn Probe.size(self) -> Int {
  var total: u32 = 0
  for k in 0..16 { total += u32(@reached[k].count_ones()) }
  total
}

pub inline fn Probe.is_at_edge(self) -> Bool {
  edge = patch(k => if 0 < k < 15 { 1 | (1 << 31) } else { u32.max_value() })
  vector.nonzero_rows(patch(k => @reached[k] & edge[k])) != 0
}
