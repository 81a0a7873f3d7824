// Why the openings are wide enough, and are cut just as they were chosen.
part of border

proof fn keeps_wide_runs(open: u64, kept: u64, width: PlayerWidth) {
  require every x in 0..64 { has_bit(kept, x) == is_in_run(open, width, x) }
  claim every start in 0..64 {
    if is_run(open, start, width) { is_run(kept, start, width) }
  }

  claim every x in 0..64 {
    if has_bit(kept, x) { has_bit(open, x) and is_in_run(kept, width, x) }
  }

  claim if is_run(open, 0, width + 1) { is_run(kept, 0, width + 1) and has_bit(kept, 0) }
  claim if is_run(open, 63 - width, width + 1) {
    is_run(kept, 63 - width, width + 1) and has_bit(kept, 63)
  }

  prove every start in 0..64 {
    if is_run(open, start, width) { is_run(kept, start, width) and has_bit(kept, start) }
  }

  prove if is_run(open, 0, width + 1) { is_run(open, 0, width) and is_run(open, 1, width) }
  prove if is_run(open, 63 - width, width + 1) {
    is_run(open, 63 - width, width) and is_run(open, 64 - width, width)
  }
}

proof fn door_is_passable(door: Int, width: PlayerWidth) {
  require 1 <= door < 64 - width

  spec side = runs.span(door, door + width)

  claim is_passable(side, width) and not has_bit(side, 0) and not has_bit(side, 63)

  prove has_bit(side, door) and is_run(side, door, width)
}

// True if the cell is in an opening, or is cleared for the player to stand in one.
spec fn Border.clears(self, p: Point, width: Int) -> Bool {
  (p.y < width and has_bit(@north, p.x))
    or (p.y >= 64 - width and has_bit(@south, p.x))
    or (p.x < width and has_bit(@west, p.y))
    or (p.x >= 64 - width and has_bit(@east, p.y))
}

spec fn Border.is_cut_into(self, row: u64, y: Int, width: Int) -> Bool {
  opaque

  every x in 0..64 {
    if @clears(Point { x, y }, width) {
      has_bit(row, x)
    } else {
      not has_bit(row, x) or Point { x, y }.is_between(1, 63)
    }
  }
}

proof fn cuts_a_row(border: Border, inside: u64, y: Int, width: PlayerWidth) {
  require 0 <= y < 64, not has_bit(inside, 0), not has_bit(inside, 63), inside == 0 or 0 < y < 63

  spec row = inside
    | (if y < width { border.north } else { 0 })
    | (if y >= 64 - width { border.south } else { 0 })
    | (if (border.west >> y) & 1 == 1 { runs.span(0, width) } else { 0 })
    | (if (border.east >> y) & 1 == 1 { runs.span(64 - width, 64) } else { 0 })

  claim border.is_cut_into(row, y, width)

  prove every x in 0..64 {
    has_bit(row, x) == (has_bit(inside, x) or border.clears(Point { x, y }, width))
  }

  unfold border.is_cut_into(row, y, width)
}

proof fn cuts_the_openings(border: Border, rows: Rows, width: PlayerWidth) {
  require border.is_sound(width), every y in 0..64 { border.is_cut_into(rows[y], y, width) }

  spec floor = tile.of_rows(rows)

  claim border.is_around(floor) and border.is_cleared_in(floor, width)

  prove every p: Point {
    if p.is_between(0, 64) {
      if border.clears(p, width) { has(floor, p) } else { not has(floor, p) or p.is_between(1, 63) }
    }
  } by {
    unfold border.is_cut_into(rows[p.y], p.y, width)
    prove has(floor, p) == has_bit(rows[p.y], p.x)
  }

  prove border.is_around(floor)
}

proof fn trims_only_slivers(floor: Tile, rooms: Tile, width: PlayerWidth) {
  require rooms == tile.covered(tile.places(floor, width), width)
  claim tile.is_within(rooms, floor) and tunnels.has_no_pinch(rooms, width)
  claim every p: Point {
    if fits(floor, width, p) { fits(rooms, width, p) }
  }

  prove every p: Point {
    if fits(floor, width, p) { fits(rooms, width, p) }
  } by {
    prove has(tile.places(floor, width), p)
  }

  unfold tunnels.has_no_pinch(rooms, width)
}

proof fn keeps_the_openings(border: Border, floor: Tile, rooms: Tile, width: PlayerWidth) {
  require border.is_sound(width), border.is_around(floor), border.is_cleared_in(floor, width)
  require tile.is_within(rooms, floor),
    every p: Point {
      if fits(floor, width, p) { fits(rooms, width, p) }
    }

  claim border.is_around(rooms)
    and border.is_cleared_in(rooms, width)
    and tunnels.has_no_nook(rooms, width)

  prove border.is_cleared_in(rooms, width)
  prove every at in 0..64 {
    if has_bit(border.north, at) { has(rooms, Point { x: at, y: 0 }) }
  }

  prove every at in 0..64 {
    if has_bit(border.south, at) { has(rooms, Point { x: at, y: 63 }) }
  }

  prove every at in 0..64 {
    if has_bit(border.west, at) { has(rooms, Point { x: 0, y: at }) }
  }

  prove every at in 0..64 {
    if has_bit(border.east, at) { has(rooms, Point { x: 63, y: at }) }
  }

  prove border.is_around(rooms)
  prove if has_bit(border.north, 0) { is_run(border.north, 1, width) }
  prove if has_bit(border.south, 0) { is_run(border.south, 1, width) }
  prove if has_bit(border.north, 63) { is_run(border.north, 63 - width, width) }
  prove if has_bit(border.south, 63) { is_run(border.south, 63 - width, width) }

  unfold tunnels.has_no_nook(rooms, width)
}
