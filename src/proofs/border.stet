// Why the openings are wide enough, are the same for both neighbors, and are cut just as chosen.
part of border

proof fn keeps_wide_runs(open: u64, kept: u64, width: PlayerWidth) {
  require every x in 0..64 { has_bit(kept, x) == is_in_run(open, width, x) }
  claim every start in 0..64 {
    if is_run(open, start, width) { is_run(kept, start, width) }
  }

  claim every x in 0..64 {
    if has_bit(kept, x) { has_bit(open, x) and is_in_run(kept, width, x) }
  }

  claim if is_run(open, 0, width + 1) { is_run(kept, 0, width + 1) and has_bit(kept, 0) }
  claim if is_run(open, 63 - width, width + 1) {
    is_run(kept, 63 - width, width + 1) and has_bit(kept, 63)
  }

  prove if is_run(open, 0, width + 1) { is_run(open, 0, width) and is_run(open, 1, width) }
  prove if is_run(open, 63 - width, width + 1) {
    is_run(open, 63 - width, width) and is_run(open, 64 - width, width)
  }
}

proof fn door_is_passable(door: Int, width: PlayerWidth) {
  require 1 <= door < 64 - width

  spec side = runs.span(door, door + width)

  claim is_passable(side, width) and not has_bit(side, 0) and not has_bit(side, 63)

  prove has_bit(side, door) and is_run(side, door, width)
}

// True if the cell is in an opening, or is cleared for the player to stand in one.
spec fn Border.clears(self, p: Point, width: Int) -> Bool {
  (p.y < width and has_bit(@north, p.x))
    or (p.y >= 64 - width and has_bit(@south, p.x))
    or (p.x < width and has_bit(@west, p.y))
    or (p.x >= 64 - width and has_bit(@east, p.y))
}

spec fn Border.is_cut_into(self, row: u64, y: Int, width: Int) -> Bool {
  opaque

  every x in 0..64 {
    if @clears(Point { x, y }, width) {
      has_bit(row, x)
    } else {
      not has_bit(row, x) or Point { x, y }.is_between(1, 63)
    }
  }
}

proof fn cuts_the_openings(border: Border, rows: Rows, width: PlayerWidth) {
  require border.is_sound(width), every y in 0..64 { border.is_cut_into(rows[y], y, width) }

  spec floor = tile.of_rows(rows)

  claim border.is_around(floor) and border.is_cleared_in(floor, width)

  prove every p: Point {
    if p.is_between(0, 64) {
      if border.clears(p, width) { has(floor, p) } else { not has(floor, p) or p.is_between(1, 63) }
    }
  }
}

pub proof fn trims_only_slivers(floor: Tile, rooms: Tile, width: PlayerWidth) {
  require rooms == tile.covered(tile.places(floor, width), width)
  claim tile.is_within(rooms, floor) and tunnels.has_no_pinch(rooms, width)
  claim every p: Point {
    if fits(floor, width, p) { fits(rooms, width, p) }
  }
}

proof fn keeps_the_openings(border: Border, floor: Tile, rooms: Tile, width: PlayerWidth) {
  require border.is_sound(width), border.is_around(floor), border.is_cleared_in(floor, width)
  require tile.is_within(rooms, floor),
    every p: Point {
      if fits(floor, width, p) { fits(rooms, width, p) }
    }

  claim border.is_around(rooms)
    and border.is_cleared_in(rooms, width)
    and tunnels.has_no_nook(rooms, width)

  prove border.is_cleared_in(rooms, width)
  prove every at in 0..64 {
    if has_bit(border.north, at) { has(rooms, Point { x: at, y: 0 }) }
  }

  prove every at in 0..64 {
    if has_bit(border.south, at) { has(rooms, Point { x: at, y: 63 }) }
  }

  prove every at in 0..64 {
    if has_bit(border.west, at) { has(rooms, Point { x: 0, y: at }) }
  }

  prove every at in 0..64 {
    if has_bit(border.east, at) { has(rooms, Point { x: 63, y: at }) }
  }
}

// True if a row has all the terrain's floor, apart from the chunk's outermost cells.
spec fn has_the_row(row: u64, terrain: Field, y: Int) -> Bool {
  opaque

  every x in 1..63 {
    if 0 < y < 63 and terrain.has(Point { x: x + 1, y: y + 1 }) { has_bit(row, x) }
  }
}

proof fn copies_a_row(terrain: Field, y: Int, west: u32, middle: u32, east: u32, row: u64) {
  require terrain.side == ringed_side,
    west == terrain.word(0, y + 1),
    middle == terrain.word(1, y + 1)
  require if 0 < y < 63 {
    without_ring(west, middle, east) & runs.span(1, 63) & ~row == 0
  }

  claim has_the_row(row, terrain, y)
}

proof fn keeps_the_rooms(terrain: Field, rows: Rows, rooms: Tile, width: PlayerWidth) {
  spec floor = tile.of_rows(rows)

  require every y in 0..64 { has_the_row(rows[y], terrain, y) }
  require every p: Point {
    if fits(floor, width, p) { fits(rooms, width, p) }
  }

  claim has_the_rooms(rooms, terrain, width)
}

spec fn is_floor_across(terrain: Field, x: Int, y: Int) -> Bool {
  terrain.has(Point { x, y }) and terrain.has(Point { x: x + 1, y })
}

proof fn reads_two_columns(terrain: Field, x: Int, y: Int) {
  spec row = terrain.word(x / 32, y)

  require x == 0 or x == 64, terrain.side == ringed_side, 0 <= y < ringed_side

  claim (row & (row >> 1) & 1 != 0) == is_floor_across(terrain, x, y)
}

// True if two chunks' terrain is the same where it overlaps, given how far apart they are in cells.
pub spec fn overlap_is_the_same(a: Field, b: Field, east: Int, south: Int) -> Bool {
  a.side == ringed_side and b.side == ringed_side and every p: Point {
    if p.is_between(0, ringed_side) and p.moved(east, south).is_between(0, ringed_side) {
      b.has(p) == a.has(p.moved(east, south))
    }
  }
}

pub proof fn east_meets_west(a: Field, b: Field, seed: u64, x: Int, y: Int, width: PlayerWidth) {
  require overlap_is_the_same(a, b, 64, 0), noise.wrapped(x) == x, noise.wrapped(y) == y
  claim Border.of(a, seed, x, y, width).east
    == Border.of(b, seed, noise.wrapped(x + 1), y, width).west

  prove is_corner_open(a, 64, 0) == is_corner_open(b, 0, 0)
    and is_corner_open(a, 64, 64) == is_corner_open(b, 0, 64)

  runs.same_bits(floor_in_columns(a, 64), floor_in_columns(b, 0))
}

pub proof fn south_meets_north(a: Field, b: Field, seed: u64, x: Int, y: Int, width: PlayerWidth) {
  require overlap_is_the_same(a, b, 0, 64), noise.wrapped(x) == x, noise.wrapped(y) == y
  claim Border.of(a, seed, x, y, width).south
    == Border.of(b, seed, x, noise.wrapped(y + 1), width).north

  prove is_corner_open(a, 0, 64) == is_corner_open(b, 0, 0)
    and is_corner_open(a, 64, 64) == is_corner_open(b, 64, 0)

  runs.same_bits(floor_in_rows(a, 64), floor_in_rows(b, 0))
}
