// Why a probe stays in its top's pocket, and what it shows of that pocket's size.
part of probe

spec fn is_run_up_to(run: u32, floor: u32, end: Int) -> Bool {
  every i in 0..32 {
    has_bit32(run, i) == (i <= end and has_bit32(floor, i) and (i == end or has_bit32(run, i + 1)))
  }
}

proof fn cuts_out_a_run(row: u64, end: Int) {
  require 0 <= end < 32

  spec up_to_end = (u64(2) << end) - 1
  spec start = (up_to_end & ~row).bit_width()

  claim start <= 32
    and is_run_up_to(u32.wrap((up_to_end >> start) <<% start), u32.wrap(row), end) by bits
}

proof fn starts_with_a_run(probe: Probe, cells: Field, run: u32) {
  spec (top, corner) = (probe.top.cell(), probe.corner())
  spec row = field.window(
    cells.word(corner.x / 32, top.y),
    cells.word(corner.x / 32 + 1, top.y),
    corner.x % 32,
  )

  require corner.x + 32 <= cells.side, corner.y + 16 <= cells.side, is_in_patch(top, corner)
  require every p: Point {
    if is_in_patch(p, corner) { patch_has(probe.floor, corner, p) == cells.bit_at(p) }
  }

  require is_run_up_to(run, row, top.x - corner.x),
    every k in 0..16 {
      probe.reached[k] == if k == top.y - corner.y { run } else { 0 }
    }

  claim probe.is_sound() and probe.shows(cells)

  west = Point { x: corner.x, y: top.y }
  prove every i in 0..32 { has_bit32(row, i) == probe.open().has(west.moved(i, 0)) } by {
    field.window_bits(
      cells.word(corner.x / 32, top.y),
      cells.word(corner.x / 32 + 1, top.y),
      corner.x % 32,
      i,
    )
    unfold field.bit_in(cells.words, cells.stride, west.moved(i, 0))
  }

  hollows.joins_spread(probe.open(), top)
  prove has_bit32(run, top.x - corner.x) == probe.open().has(top)
  prove every p: Point {
    if probe.pocket().has(p) { are_joined(probe.open(), top, p) }
  } by {
    hollows.joins_along_a_word(probe.open(), top, west, run, 1, p.x - corner.x)
  }
}

proof fn spreads_a_row(cells: u32, north: u32, south: u32, floor: u32, i: Int) {
  require 0 <= i < 32
  claim has_bit32(((cells <<% 1) | (cells >> 1) | north | south) & floor, i)
    == (has_bit32(floor, i)
      and (has_bit32(cells, i - 1)
        or has_bit32(cells, i + 1)
        or has_bit32(north, i)
        or has_bit32(south, i)))
}

// True if these cells are joined to the top, and have both ends of each step from what was reached.
spec fn Probe.has_spread_to(self, cells: Patch) -> Bool {
  opaque

  (every p: Point {
    if patch_has(cells, @corner(), p) { are_joined(@open(), @top.cell(), p) }
  })
    and every from: Point {
      every to: Point {
        if @pocket().has(from) and @open().has(to) and to.is_beside(from) {
          patch_has(cells, @corner(), from) and patch_has(cells, @corner(), to)
        }
      }
    }
}

proof fn takes_the_first_step(probe: Probe, near: Patch, cells: Patch) {
  spec corner = probe.corner()

  require probe.is_sound(), every k in 0..16 { cells[k] == probe.reached[k] | near[k] }
  require every p: Point {
    patch_has(near, corner, p)
      == (patch_has(probe.floor, corner, p) and is_next_to(probe.reached, corner, p))
  }

  claim probe.has_spread_to(cells)

  hollows.joins_spread(probe.open(), probe.top.cell())
  prove every p: Point {
    patch_has(cells, corner, p) == (probe.pocket().has(p) or patch_has(near, corner, p))
  }

  prove every p: Point {
    if patch_has(near, corner, p) { are_joined(probe.open(), probe.top.cell(), p) }
  } by {
    prove probe.open().has(p)
    prove probe.pocket().has(p.moved(-1, 0))
      or probe.pocket().has(p.moved(1, 0))
      or probe.pocket().has(p.moved(0, -1))
      or probe.pocket().has(p.moved(0, 1))
  }
}

proof fn takes_another_step(probe: Probe, before: Patch, cells: Patch) {
  spec corner = probe.corner()

  require probe.has_spread_to(before)
  require every p: Point {
    patch_has(cells, corner, p)
      == (patch_has(probe.floor, corner, p) and is_next_to(before, corner, p))
  }

  claim probe.has_spread_to(cells)

  hollows.joins_spread(probe.open(), probe.top.cell())
  prove every p: Point {
    if patch_has(cells, corner, p) { are_joined(probe.open(), probe.top.cell(), p) }
  } by {
    prove probe.open().has(p)
  }
}

proof fn keeps_the_steps(before: Probe, cells: Patch, after: Probe) {
  spec corner = before.corner()

  require before.is_sound(),
    before.has_spread_to(cells),
    after.floor == before.floor,
    after.corner() == corner,
    after.top == before.top
  require every k in 0..16 { after.reached[k] == before.reached[k] | cells[k] }

  claim after.is_sound()
    and after.pocket().size() >= before.pocket().size() + Int(not before.is_flooded())

  prove every p: Point {
    after.pocket().has(p) == (before.pocket().has(p) or patch_has(cells, corner, p))
  }

  hollows.part_is_no_larger(before.pocket(), after.pocket())
  prove every p: Point {
    if patch_has(before.floor, corner, p) and is_next_to(before.reached, corner, p) {
      after.pocket().has(p)
    }
  } by {
    prove before.pocket().has(p.moved(-1, 0))
      or before.pocket().has(p.moved(1, 0))
      or before.pocket().has(p.moved(0, -1))
      or before.pocket().has(p.moved(0, 1))
  }
}

proof fn has_no_cell_if_zero(cells: Patch, corner: Point) {
  claim (every k in 0..16 { cells[k] == 0 }) == every p: Point { not patch_has(cells, corner, p) }

  prove every k in 0..16 {
    cells[k] == 0 or patch_has(cells, corner, corner.moved(cells[k].trailing_zeros(), k))
  }
}

proof fn counts_a_row(cells: Patch, corner: Point, k: Int) {
  require 0 <= k < 16
  claim of_rows(cells, corner, k + 1).size()
    == of_rows(cells, corner, k).size() + cells[k].count_ones()

  hollows.sizes_add_up(of_rows(cells, corner, k), hollows.of_word(cells[k], corner.moved(0, k)))
}

// True if its patch is inside a field, and has whole pockets of this floor as far as the patch
// goes.
pub spec fn Probe.is_in(self, floor: CellSet, side: Int) -> Bool {
  is_window(@open(), @corner(), floor, side)
}

spec fn is_window(open: CellSet, corner: Point, floor: CellSet, side: Int) -> Bool {
  opaque

  claim if result { corner.x + 32 <= side and corner.y + 16 <= side }

  corner.x + 32 <= side
    and corner.y + 16 <= side
    and (every p: Point {
      if open.has(p) { floor.has(p) }
    })
    and every from: Point {
      every to: Point {
        if open.has(from) and floor.has(to) and to.is_beside(from) and is_in_patch(to, corner) {
          open.has(to)
        }
      }
    }
}

pub proof fn shows_whole_pockets(probe: Probe, cells: Field, floor: CellSet) {
  require probe.shows(cells), hollows.is_hollow(cells.floor(), floor)
  claim probe.is_in(floor, cells.side)
}

pub proof fn finds_a_large_pocket(probe: Probe, floor: CellSet, side: Int, min_cells: Int) {
  require probe.is_sound(), probe.is_in(floor, side)
  claim if probe.pocket().size() >= min_cells {
    hollows.is_large(floor, min_cells, probe.top.cell())
  }

  hollows.joined_in_more(probe.open(), floor, probe.top.cell())
  if probe.pocket().size() >= min_cells {
    hollows.many_are_large(floor, min_cells, probe.top.cell(), probe.pocket())
  }
}

pub proof fn finds_a_tiny_pocket(probe: Probe, floor: CellSet, side: Int, min_cells: Int) {
  require probe.is_sound(),
    probe.is_in(floor, side),
    probe.is_flooded(),
    probe.is_clear_of_edges(),
    probe.pocket().size() < min_cells
  claim hollows.is_tiny_hollow(probe.pocket(), floor, side, min_cells)
  claim probe.pocket().has(probe.top.cell()) == probe.open().has(probe.top.cell())

  prove every from: Point {
    every to: Point {
      if probe.pocket().has(from) and floor.has(to) and to.is_beside(from) {
        probe.pocket().has(to)
      }
    }
  }
}
