// Floods a pocket within one patch, which is nearly always enough to tell whether it's tiny.
import ./field { Field, Length, is_in_patch, patch_has }
import ./hollows { CellSet, are_joined }
import ./points { Point }
import ./tops { Top }
import ./vector { Patch, patch }

part proofs/probe

// `floor` is the patch whose northwest cell is (x, y), and `reached` is part of the top's pocket.
pub data Probe {
  floor: Patch = [0; 16],
  reached: Patch = [0; 16],
  x: Length = 0,
  y: Length = 0,
  top: Top = Top { x: 0, y: 0 },
}

// A pocket lies mostly south of its top, so the patch has only this many rows to the north.
const headroom = 4

// A top is known by its east end, so that goes a little east of the middle.
const top_column = 18

pub inline fn Probe.new(cells: Field, top: Top) -> Probe {
  require cells.side >= 32, top.x < cells.side, top.y < cells.side
  claim result.top == top and result.is_sound() and result.shows(cells)

  x = (top.x - top_column).clamp(0, cells.side - 32)
  y = (top.y - headroom).clamp(0, cells.side - 16)

  // The flood starts from the top's whole run, or from as much of it as the patch has. That's
  // nothing if the pocket has been filled from another of its tops.
  run = run_up_to(cells.row(x / 32, top.y), cells.row(x / 32 + 1, top.y), x % 32, top.x - x)
  lane = u32.wrap(top.y - y)
  made = Probe {
    floor: cells.patch_at(x, y),
    reached: patch(k => if u32(k) == lane { run } else { 0 }),
    x,
    y,
    top,
  }

  proof starts_with_a_run(made, cells, run)
  made
}

// Of the 32 cells that start `offset` cells into two words, returns the floor that leads east to
// `end`.
inline fn run_up_to(west: u32, east: u32, offset: Int, end: Int) -> u32 {
  require 0 <= offset < 32, 0 <= end < 32
  claim is_run_up_to(result, field.window(west, east, offset), end)

  row = (u64(west) | (u64(east) << 32)) >> offset
  up_to_end = (u64(2) << end) - 1
  start = (up_to_end & ~row).bit_width()
  prove u32.wrap(row) == field.window(west, east, offset) by bits
  proof cuts_out_a_run(row, end)
  u32.wrap((up_to_end >> start) <<% start)
}

inline fn Probe.floor_next_to(self, cells: Patch) -> Patch {
  claim every p: Point {
    patch_has(result, @corner(), p)
      == (patch_has(@floor, @corner(), p) and is_next_to(cells, @corner(), p))
  }

  north = patch(k => if k > 0 { cells[k - 1] } else { 0 })
  south = patch(k => if k < 15 { cells[k + 1] } else { 0 })
  near = patch(k => ((cells[k] <<% 1) | (cells[k] >> 1) | north[k] | south[k]) & @floor[k])
  prove every p: Point {
    if is_in_patch(p, @corner()) {
      patch_has(near, @corner(), p)
        == (patch_has(@floor, @corner(), p) and is_next_to(cells, @corner(), p))
    }
  } by {
    k = p.y - @y
    spreads_a_row(cells[k], north[k], south[k], @floor[k], p.x - @x)
  }

  near
}

pub inline fn Probe.spread(edit self, steps: Int) {
  require steps >= 1
  proved require @is_sound()
  claim @is_sound() and @floor == old @floor and @x == old @x and @y == old @y and @top == old @top
  claim @pocket().size() >= (old self).pocket().size() + Int(not (old self).is_flooded())

  // After the first step, each cell is next to another, unless it's the whole pocket.
  near = @floor_next_to(@reached)
  var cells = patch(k => @reached[k] | near[k])
  proof takes_the_first_step(self, near, cells)
  for _ in 1..steps {
    spec before = cells
    cells = @floor_next_to(cells)
    proof takes_another_step(self, before, cells)
  }

  @reached = patch(k => @reached[k] | cells[k])
  proof keeps_the_steps(old self, cells, self)
}

pub inline fn Probe.can_spread(self) -> Bool {
  claim result == not @is_flooded()

  near = @floor_next_to(@reached)
  fresh = patch(k => near[k] & ~@reached[k])
  proof has_no_cell_if_zero(fresh, @corner())

  vector.nonzero_rows(fresh) != 0
}

pub inline fn Probe.size(self) -> Int {
  claim result == @pocket().size()

  var total: u32 = 0
  for k in 0..16 {
    proof counts_a_row(@reached, @corner(), k)
    total += u32(@reached[k].count_ones())
  }

  total
}

pub inline fn Probe.is_at_edge(self) -> Bool {
  claim result or @is_clear_of_edges()

  edge = patch(k => if 0 < k < 15 { 1 | (1 << 31) } else { u32.max_value() })
  vector.nonzero_rows(patch(k => @reached[k] & edge[k])) != 0
}

// The rest is what the claims mean.

pub spec fn Probe.corner(self) -> Point { Point { x: @x, y: @y } }

pub spec fn Probe.open(self) -> CellSet { of_rows(@floor, @corner(), 16) }

pub spec fn Probe.pocket(self) -> CellSet { of_rows(@reached, @corner(), 16) }

// True if its patch is inside the field, has the top, and has just the field's floor.
pub spec fn Probe.shows(self, cells: Field) -> Bool {
  @x + 32 <= cells.side
    and @y + 16 <= cells.side
    and is_in_patch(@top.cell(), @corner())
    and every p: Point {
      @open().has(p) == (is_in_patch(p, @corner()) and cells.has(p))
    }
}

// True if it has reached the top, unless that's rock, and nothing that isn't joined to the top.
pub spec fn Probe.is_sound(self) -> Bool {
  opaque

  @pocket().has(@top.cell()) == @open().has(@top.cell()) and every p: Point {
    if @pocket().has(p) { are_joined(@open(), @top.cell(), p) }
  }
}

pub spec fn Probe.is_flooded(self) -> Bool {
  opaque

  every p: Point {
    if patch_has(@floor, @corner(), p) and is_next_to(@reached, @corner(), p) {
      patch_has(@reached, @corner(), p)
    }
  }
}

pub spec fn Probe.is_clear_of_edges(self) -> Bool {
  every p: Point {
    if patch_has(@reached, @corner(), p) { @x < p.x < @x + 31 and @y < p.y < @y + 15 }
  }
}

spec fn is_next_to(cells: Patch, corner: Point, p: Point) -> Bool {
  patch_has(cells, corner, p.moved(-1, 0))
    or patch_has(cells, corner, p.moved(1, 0))
    or patch_has(cells, corner, p.moved(0, -1))
    or patch_has(cells, corner, p.moved(0, 1))
}

// The cells in the first rows of a patch.
spec fn of_rows(cells: Patch, corner: Point, count: Int) -> CellSet {
  opaque

  claim every p: Point {
    result.has(p) == (p.y < corner.y + count and patch_has(cells, corner, p))
  }

  claim count > 0 or result.size() == 0

  if count <= 0 { return SpecSet<Point>() }
  if count > 16 { return of_rows(cells, corner, count - 1) }
  of_rows(cells, corner, count - 1)
    .union(hollows.of_word(cells[count - 1], corner.moved(0, count - 1)))
}
