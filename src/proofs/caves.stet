// Turns what's proved of each step into the promises about a chunk.
part of caves

proof fn fits_are_the_same(rows: tile.Rows, width: Int) {
  claim every p: Point { has_floor(rows, p) == tile.has(tile.of_rows(rows), p) }
  claim every p: Point {
    fits(rows, width, p) == tile.fits(tile.of_rows(rows), width, p)
  }
}

proof fn keeps_its_promises(
  cave: Cave,
  x: Int,
  y: Int,
  cells: field.Field,
  sides: Border,
  cut: tile.Rows,
  chosen: Site?,
  rows: tile.Rows,
  report: PlacedVault?,
) {
  spec (seed, width) = (cave.terrain.seed, cave.terrain.player_width)
  spec rooms = tile.of_rows(cut)

  require terrain.is_named(Point { x, y }, x, y),
    cells.side == ringed_side,
    cave.terrain.is_around(cells, x, y)
  require sides == Border.of(cells, seed, x, y, width)
  require sides.is_around(rooms),
    sides.is_cleared_in(rooms, width),
    border.has_the_rooms(rooms, cells, width)
  require cut == sides.cut(cells, width), finishing.is_finished(rooms, chosen, width, rows, report)
  require if report is none {
    rows == tunnels.connected(cut, width, noise.key(seed, :tunnels, x, y))
  }

  claim is_in_one_piece(rows, width) and has_no_pinch(rows, width)
  claim every side: Side { is_open(rows, width, side) }
  claim cave.has_sides_from(cells, x, y, rows) and cave.keeps_the_rooms(x, y, rows, report)
  claim if report is none { rows == rows_without_vault(cave.terrain, cells, x, y) }
  claim if chosen is some(site) {
    report is some(placed)
      and site.is_reported_by(placed)
      and is_as_drawn(rows, site)
      and can_be_locked(rows, width, placed)
      and has_room_inside(rows, width, placed)
  } else {
    report is none
  }

  if chosen is some(site) and report is some(placed) {
    (vault_area, inside) = (area_of(placed), tile.of_rows(site.floor()))
    stands_as_drawn(site, vault_area, rows, width)
    makes_room_inside(vault_area, inside, rows, width)
    makes_a_lockable_vault(sides, rooms, rows, width, vault_area, inside)
    makes_a_chunk(sides, rooms, rows, width, vault_area)
    rooms_are_kept(cave, x, y, cells, rooms, rows, vault_area, placed)
  } else {
    makes_a_chunk(sides, rooms, rows, width, none)
    rooms_are_kept(cave, x, y, cells, rooms, rows, none, none)
  }
}

proof fn makes_a_chunk(
  sides: Border,
  rooms: tile.Tile,
  rows: tile.Rows,
  width: PlayerWidth,
  vault_area: Area?,
) {
  spec floor = tile.of_rows(rows)

  require sides.is_sound(width), sides.is_around(rooms), sides.is_cleared_in(rooms, width)
  require doorways.keeps_the_rest(rooms, floor, width, vault_area),
    if vault_area is some(area) { area.leaves_room(width) },
    tunnels.has_no_pinch(floor, width),
    regions.is_joined(tile.places(floor, width))

  claim is_in_one_piece(rows, width) and has_no_pinch(rows, width)
  claim every side: Side {
    floor_along(rows, side) == side.of(sides) and is_open(rows, width, side)
  }

  joined_is_one_piece(rows, width)
  fits_are_the_same(rows, width)

  prove every side: Side {
    floor_along(rows, side) == side.of(sides) and is_open(rows, width, side)
  } by {
    side_is_kept(sides, rooms, rows, width, vault_area, side)
  }
}

proof fn stands_as_drawn(site: Site, vault_area: Area, rows: tile.Rows, width: PlayerWidth) {
  require every p: Point { vault_area.has(p) == site.has(p) }
  require doorways.is_set_in(tile.of_rows(rows), vault_area, tile.of_rows(site.floor()), width)
  claim is_as_drawn(rows, site)
}

proof fn makes_room_inside(
  vault_area: Area,
  inside: tile.Tile,
  rows: tile.Rows,
  width: PlayerWidth,
) {
  require doorways.is_set_in(tile.of_rows(rows), vault_area, inside, width)
  require doorways.can_be_visited(vault_area, inside, width)

  claim every placed: PlacedVault {
    if is_area_of(placed, vault_area) { has_room_inside(rows, width, placed) }
  }

  fits_are_the_same(rows, width)
  prove every place: Point {
    if tile.fits(inside, width, place) {
      fits(rows, width, place)
        and vault_area.has(place)
        and vault_area.has(place.moved(width - 1, width - 1))
    }
  }
}

proof fn makes_a_lockable_vault(
  sides: Border,
  rooms: tile.Tile,
  rows: tile.Rows,
  width: PlayerWidth,
  vault_area: Area,
  inside: tile.Tile,
) {
  spec locked = tile.of_rows(vault_area.locked(rows))

  require sides.is_sound(width), sides.is_around(rooms), sides.is_cleared_in(rooms, width)
  require vault_area.leaves_room(width),
    doorways.is_walkable(locked, width),
    doorways.keeps_the_rest(rooms, locked, width, vault_area)
  require doorways.is_set_in(tile.of_rows(rows), vault_area, inside, width)

  claim every placed: PlacedVault {
    if is_area_of(placed, vault_area) { can_be_locked(rows, width, placed) }
  }

  makes_a_chunk(sides, rooms, vault_area.locked(rows), width, vault_area)
  fits_are_the_same(rows, width)
  prove every p: Point {
    if vault_area.faces(p, width) and has_floor(rows, vault_area.nearest(p)) { has_floor(rows, p) }
  }
}

proof fn rooms_are_kept(
  cave: Cave,
  x: Int,
  y: Int,
  cells: field.Field,
  rooms: tile.Tile,
  rows: tile.Rows,
  vault_area: Area?,
  placed: PlacedVault?,
) {
  spec (sheet, width) = (cave.terrain.sheet(), cave.terrain.player_width)

  require terrain.is_named(Point { x, y }, x, y),
    cells.side == ringed_side,
    cave.terrain.is_around(cells, x, y)
  require border.has_the_rooms(rooms, cells, width),
    doorways.keeps_the_rest(rooms, tile.of_rows(rows), width, vault_area)
  require if vault_area is some(area) { placed is some(found) and is_area_of(found, area) }

  claim cave.keeps_the_rooms(x, y, rows, placed)

  prove sheet.is_shown_by(cells, terrain.ring_corner(Point { x, y }))
}

proof fn side_is_kept(
  sides: Border,
  rooms: tile.Tile,
  rows: tile.Rows,
  width: PlayerWidth,
  vault_area: Area?,
  side: Side,
) {
  require sides.is_sound(width), sides.is_around(rooms), sides.is_cleared_in(rooms, width)
  require doorways.keeps_the_rest(rooms, tile.of_rows(rows), width, vault_area)
  require if vault_area is some(area) { area.leaves_room(width) }
  claim floor_along(rows, side) == side.of(sides) and is_open(rows, width, side)

  fits_are_the_same(rows, width)

  runs.same_bits(floor_along(rows, side), side.of(sides))
  prove border.is_passable(side.of(sides), width)
}

proof fn joined_is_one_piece(rows: tile.Rows, width: PlayerWidth) {
  spec places = tile.places(tile.of_rows(rows), width)

  require regions.is_joined(places)

  claim is_in_one_piece(rows, width)

  fits_are_the_same(rows, width)
  prove every from: Point {
    every to: Point {
      if fits(rows, width, from) and fits(rows, width, to) { can_walk(rows, width, from, to) }
    }
  } by {
    regions.joined_cells_have_paths(places, from)
  }
}

proof fn east_seam_agrees(cave: Cave, x: Int, y: Int, here: tile.Rows, next: tile.Rows) {
  require noise.wrapped(x) == x, noise.wrapped(y) == y

  spec east = noise.wrapped(x + 1)
  spec (a, b) = (cave.terrain.around(x, y), cave.terrain.around(east, y))

  require cave.has_sides_from(a, x, y, here), cave.has_sides_from(b, east, y, next)

  claim floor_along(here, :east) == floor_along(next, :west)

  unfold cave.has_sides_from(a, x, y, here)
  unfold cave.has_sides_from(b, east, y, next)
  overlap_is_one_sheet(cave.terrain, a, b, Point { x, y }, Point { x: x + 1, y })
  border.east_meets_west(a, b, cave.terrain.seed, x, y, cave.terrain.player_width)
}

proof fn south_seam_agrees(cave: Cave, x: Int, y: Int, here: tile.Rows, next: tile.Rows) {
  require noise.wrapped(x) == x, noise.wrapped(y) == y

  spec south = noise.wrapped(y + 1)
  spec (a, b) = (cave.terrain.around(x, y), cave.terrain.around(x, south))

  require cave.has_sides_from(a, x, y, here), cave.has_sides_from(b, x, south, next)

  claim floor_along(here, :south) == floor_along(next, :north)

  unfold cave.has_sides_from(a, x, y, here)
  unfold cave.has_sides_from(b, x, south, next)
  overlap_is_one_sheet(cave.terrain, a, b, Point { x, y }, Point { x, y: y + 1 })
  border.south_meets_north(a, b, cave.terrain.seed, x, y, cave.terrain.player_width)
}

proof fn overlap_is_one_sheet(
  ground: Terrain,
  a: field.Field,
  b: field.Field,
  first: Point,
  second: Point,
) {
  require a.side == ringed_side, ground.is_around(a, noise.wrapped(first.x), noise.wrapped(first.y))
  require b.side == ringed_side,
    ground.is_around(b, noise.wrapped(second.x), noise.wrapped(second.y))
  claim border.overlap_is_the_same(a, b, 64 * (second.x - first.x), 64 * (second.y - first.y))
}
