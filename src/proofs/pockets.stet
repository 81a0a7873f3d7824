// Why settling each top settles every pocket.
part of pockets

// True if a probe can still settle its top, though other pockets have been filled since it began.
spec fn is_waiting(each: Probe, floor: CellSet, cells: Field) -> Bool {
  each.is_sound()
    and each.is_in(floor, cells.side)
    and (each.open().has(each.top.cell()) or not cells.floor().has(each.top.cell()))
}

proof fn settles_a_top(
  floor: CellSet,
  before: Field,
  after: Field,
  each: Probe,
  filled: Patch,
  min_cells: Int,
) {
  spec is_small = each.pocket().size() < min_cells

  require is_thinned(floor, before.floor(), before.side, min_cells), is_waiting(each, floor, before)
  require not is_small or (each.is_flooded() and each.is_clear_of_edges())
  require every k in 0..16 {
    filled[k] == if is_small { each.reached[k] } else { 0 }
  }

  require every p: Point {
    after.has(p) == (before.has(p) and not field.patch_has(filled, each.corner(), p))
  }

  claim is_thinned(floor, after.floor(), before.side, min_cells)
    and is_settled(floor, after.floor(), min_cells, each.top.cell())
  claim every p: Point {
    if after.floor().has(p) { before.floor().has(p) }
  }

  if is_small {
    probe.finds_a_tiny_pocket(each, floor, before.side, min_cells)

    hollows.fills_a_hollow(
      floor,
      before.floor(),
      after.floor(),
      each.pocket(),
      before.side,
      min_cells,
    )
  } else {
    probe.finds_a_large_pocket(each, floor, before.side, min_cells)
    hollows.thins_nothing(before.floor(), after.floor(), before.side, min_cells)
  }
}

spec fn is_judged(before: Field, after: Field, min_cells: Int, margin: Int) -> Bool {
  every p: Point {
    if p.is_between(margin, before.side - margin) { is_verdict(before, min_cells, p, after.has(p)) }
  }
}

proof fn settles_every_pocket(
  before: Field,
  after: Field,
  starts: [Top],
  min_cells: Int,
  margin: Int,
) {
  spec (floor, left) = (before.floor(), after.floor())

  require is_thinned(floor, left, before.side, min_cells),
    every top in starts { is_settled(floor, left, min_cells, top.cell()) }
  require every p: Point {
    if tops.is_inner(before, margin, p) { tops.has_a_top(before, starts, p) }
  }

  claim is_judged(before, after, min_cells, margin)

  prove every p: Point {
    if p.is_between(margin, before.side - margin) { is_verdict(before, min_cells, p, after.has(p)) }
  }
}

proof fn no_pocket_is_tiny(cells: Field, margin: Int) { claim is_judged(cells, cells, 1, margin) }
