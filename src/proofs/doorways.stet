// Why a vault cuts nothing off, and the player can get into it.
part of doorways

spec fn is_floor_outside(
  rooms: Rows,
  vault_area: Area,
  inside: Rows,
  width: Int,
  p: Point,
) -> Bool {
  (rows_have(rooms, p) and not vault_area.has(p))
    or (vault_area.faces(p, width) and rows_have(inside, vault_area.nearest(p)))
}

spec fn is_row_outside(
  row: u64,
  y: Int,
  rooms: Rows,
  vault_area: Area,
  inside: Rows,
  width: Int,
) -> Bool {
  opaque

  every x in 0..64 {
    has_bit(row, x) == is_floor_outside(rooms, vault_area, inside, width, Point { x, y })
  }
}

proof fn is_ready_to_dig(
  rooms: Tile,
  vault_area: Area,
  inside: Tile,
  cleared: Tile,
  trimmed: Tile,
  width: PlayerWidth,
) {
  require vault_area.leaves_room(width),
    has_no_nook(rooms, width),
    has_no_pinch(rooms, width),
    has_no_pinch(inside, width)
  require every p: Point {
    if has(inside, p) { vault_area.has(p) }
  }

  require every p: Point {
    has(cleared, p)
      == ((has(rooms, p) and not vault_area.has(p))
        or (vault_area.faces(p, width) and has(inside, vault_area.nearest(p))))
  }

  require trimmed == tile.covered(tile.places(cleared, width), width)
  claim has_no_pinch(trimmed, width) and tunnels.keeps_out(trimmed, width, vault_area)
  claim keeps_the_rest(rooms, trimmed, width, vault_area) and has_no_nook(trimmed, width)
  claim every p: Point {
    if vault_area.faces(p, width) and has(inside, vault_area.nearest(p)) { has(trimmed, p) }
  }

  border.trims_only_slivers(cleared, trimmed, width)

  sides_are_kept(rooms, trimmed, vault_area, width)
  prove every p: Point {
    if vault_area.faces(p, width) and has(inside, vault_area.nearest(p)) { has(trimmed, p) }
  } by {
    doorstep_is_no_sliver(vault_area, inside, cleared, width, p)
  }
}

// A player who is over one of the outermost cells is clear of the vault.
proof fn sides_are_kept(rooms: Tile, floor: Tile, vault_area: Area, width: PlayerWidth) {
  require vault_area.leaves_room(width), has_no_nook(rooms, width), has_no_pinch(rooms, width)
  require every p: Point {
    if has(floor, p) { has(rooms, p) or p.is_between(1, 63) }
  }

  require every place: Point {
    if fits(rooms, width, place) and not vault_area.is_under(place, width) {
      fits(floor, width, place)
    }
  }

  claim keeps_the_rest(rooms, floor, width, vault_area) and has_no_nook(floor, width)
}

proof fn stands_inside(vault_area: Area, inside: Tile, width: PlayerWidth, place: Point) {
  require fits(inside, width, place),
    every p: Point {
      if has(inside, p) { vault_area.has(p) }
    }

  claim vault_area.has(place) and vault_area.has(place.moved(width - 1, width - 1))
}

// The player can cover the doorway from inside, and so they fit right outside that place.
proof fn doorstep_is_no_sliver(
  vault_area: Area,
  inside: Tile,
  floor: Tile,
  width: PlayerWidth,
  cell: Point,
) {
  require has_no_pinch(inside, width),
    every p: Point {
      if has(inside, p) { vault_area.has(p) }
    }

  require every p: Point {
    if vault_area.faces(p, width) and has(inside, vault_area.nearest(p)) { has(floor, p) }
  }

  require vault_area.faces(cell, width), has(inside, vault_area.nearest(cell))
  claim any place: Point {
    cell.is_in_square(place, width) and fits(floor, width, place)
  }

  door = vault_area.nearest(cell)
  prove every within: Point {
    if door.is_in_square(within, width) and fits(inside, width, within) {
      any place: Point {
        cell.is_in_square(place, width) and fits(floor, width, place)
      }
    }
  } by {
    stands_inside(vault_area, inside, width, within)
    step = within.moved(toward(cell.x - door.x, width), toward(cell.y - door.y, width))
    prove every p: Point {
      if p.is_in_square(step, width) { has(floor, p) }
    }
  }
}

spec fn toward(direction: Int, length: Int) -> Int {
  if direction < 0 { -length } else if direction > 0 { length } else { 0 }
}

proof fn digging_keeps_the_rest(
  rooms: Tile,
  before: Tile,
  after: Tile,
  width: PlayerWidth,
  vault_area: Area?,
) {
  require keeps_the_rest(rooms, before, width, vault_area), tunnels.is_dug_from(before, after)
  claim keeps_the_rest(rooms, after, width, vault_area)
}

// A finished chunk, and some of its places that no step leads out of.
spec data Visit {
  floor: Tile,
  places: Tile,
  vault_area: Area,
  inside: Tile,
  width: PlayerWidth,
  reached: Tile,
}

// True if every place that's clear of the vault has been reached. Then the rest have too.
spec fn Visit.has_begun(self) -> Bool {
  is_set_in(@floor, @vault_area, @inside, @width)
    and has_no_pinch(@inside, @width)
    and (every p: Point { has(@places, p) == fits(@floor, @width, p) })
    and regions.is_sealed(@reached, @places)
    and every p: Point {
      if has(@places, p) and not @vault_area.is_under(p, @width) { has(@reached, p) }
    }
}

proof fn opens_the_doors(
  floor: Tile,
  vault_area: Area,
  inside: Tile,
  outside: Tile,
  width: PlayerWidth,
) {
  require is_set_in(floor, vault_area, inside, width),
    can_be_visited(vault_area, inside, width),
    is_walkable(outside, width)
  require every p: Point { has(floor, p) == (has(outside, p) or has(inside, p)) }
  claim is_walkable(floor, width)

  (places, outer, inner) =
    (tile.places(floor, width), tile.places(outside, width), tile.places(inside, width))
  prove is_walkable(inside, width)
  prove tile.is_within(outer, places) and tile.is_within(inner, places)
  prove has_no_pinch(floor, width)
  prove every p: Point {
    if has(places, p) and not vault_area.is_under(p, width) { has(outer, p) }
  }

  prove every reached: Tile {
    if regions.is_sealed(reached, places) and tile.is_within(outer, reached) {
      tile.is_within(places, reached)
    }
  } by {
    reaches_every_place(Visit { floor, places, vault_area, inside, width, reached }, inner)
  }

  regions.growth_stays_joined(outer, places)
}

proof fn reaches_every_place(visit: Visit, inner: Tile) {
  spec vault_area = visit.vault_area
  spec width = visit.width

  require visit.has_begun(), any p: Point { has(visit.inside, p) and vault_area.has_on_edge(p) }
  require is_joined(inner), tile.is_within(inner, visit.places)
  require every p: Point { has(inner, p) == fits(visit.inside, width, p) }

  claim tile.is_within(visit.places, visit.reached)

  prove every p: Point {
    if has(visit.places, p) and not is_deep_inside(vault_area, width, p) { has(visit.reached, p) }
  } by {
    walks_out(visit, p)
  }

  prove regions.meets(visit.reached, inner)
  prove regions.is_sealed(visit.reached, inner)
  prove every p: Point {
    if has(visit.places, p) and is_deep_inside(vault_area, width, p) { has(inner, p) }
  }
}

// True if the player is in the vault, and not over its edge.
spec fn is_deep_inside(vault_area: Area, width: Int, place: Point) -> Bool {
  vault_area.west < place.x < vault_area.east - width
    and vault_area.north < place.y < vault_area.south - width
}

// A player who sticks out past a corner is over the corner's cell. That can be covered from inside,
// so there's a whole doorway beside it for them to step across to.
proof fn walks_out(visit: Visit, from: Point) {
  require visit.has_begun(),
    has(visit.places, from),
    not is_deep_inside(visit.vault_area, visit.width, from)
  claim has(visit.reached, from)

  (vault_area, width) = (visit.vault_area, visit.width)
  if vault_area.is_under(from, width) {
    if is_in_line(vault_area, width, from) {
      walks_straight_out(visit, from)
    } else {
      (is_west, is_north) = (from.x < vault_area.west, from.y < vault_area.north)
      corner = corner_place(vault_area, width, is_west, is_north)
      fits_in_the_corner(vault_area, visit.inside, width, is_west, is_north)
      across = Point { x: corner.x, y: from.y }

      // They step across to the doorway.
      slides(visit, from, across)
      walks_straight_out(visit, across)  // They're in line with the vault by now.
    }
  }
}

spec fn corner_place(vault_area: Area, width: Int, is_west: Bool, is_north: Bool) -> Point {
  Point {
    x: if is_west { vault_area.west } else { vault_area.east - width },
    y: if is_north { vault_area.north } else { vault_area.south - width },
  }
}

proof fn fits_in_the_corner(
  vault_area: Area,
  inside: Tile,
  width: PlayerWidth,
  is_west: Bool,
  is_north: Bool,
) {
  spec cell = corner_place(vault_area, 1, is_west, is_north)
  spec corner = corner_place(vault_area, width, is_west, is_north)

  require has_no_pinch(inside, width),
    has(inside, cell),
    every p: Point {
      if has(inside, p) { vault_area.has(p) }
    }

  claim fits(inside, width, corner)
    and vault_area.has(corner)
    and vault_area.has(corner.moved(width - 1, width - 1))

  prove every place: Point {
    if cell.is_in_square(place, width) and fits(inside, width, place) { place == corner }
  } by {
    stands_inside(vault_area, inside, width, place)
  }
}

// True if the player is within the vault's columns, or within its rows.
spec fn is_in_line(vault_area: Area, width: Int, place: Point) -> Bool {
  vault_area.west <= place.x <= vault_area.east - width
    or vault_area.north <= place.y <= vault_area.south - width
}

// The part of the edge that's under the player is a doorway, so all that's beyond it is cleared.
proof fn walks_straight_out(visit: Visit, from: Point) {
  spec vault_area = visit.vault_area
  spec width = visit.width

  require visit.has_begun(), has(visit.places, from), vault_area.is_under(from, width)
  require is_in_line(vault_area, width, from), not is_deep_inside(vault_area, width, from)

  claim has(visit.reached, from)

  is_in_columns = vault_area.west <= from.x <= vault_area.east - width
  out = if is_in_columns and from.y <= vault_area.north {
    Point { x: from.x, y: vault_area.north - width }
  } else if is_in_columns and from.y >= vault_area.south - width {
    Point { x: from.x, y: vault_area.south }
  } else if from.x <= vault_area.west {
    Point { x: vault_area.west - width, y: from.y }
  } else {
    Point { x: vault_area.east, y: from.y }
  }

  slides(visit, from, out)
}

// True if the cell is under the player at some point on a straight way between two places.
spec fn is_swept(from: Point, to: Point, width: Int, p: Point) -> Bool {
  min(from.x, to.x) <= p.x < max(from.x, to.x) + width
    and min(from.y, to.y) <= p.y < max(from.y, to.y) + width
}

proof fn slides(visit: Visit, from: Point, to: Point) {
  require visit.has_begun(),
    every p: Point {
      if is_swept(from, to, visit.width, p) { has(visit.floor, p) }
    }

  claim has(visit.places, to) and has(visit.reached, from) == has(visit.reached, to)

  regions.box_is_not_split(visit.reached, visit.places, from, to)
}
