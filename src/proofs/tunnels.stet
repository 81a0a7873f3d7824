// Why each tunnel joins its goal to what was reached, and harms nothing.
part of tunnels

// True if `places` is right, and `reached` is the whole of one region of them.
spec fn Dig.is_sound(self, width: Int) -> Bool {
  (every p: Point { has(@places, p) == fits(@floor, width, p) })
    and is_within(@reached, @places)
    and is_joined(@reached)
    and regions.is_flooded(@reached, @places)
}

proof fn all_are_joined(dig: Dig, rows: Rows, width: PlayerWidth) {
  require dig.is_sound(width), is_within(dig.places, dig.reached), tile.of_rows(rows) == dig.floor
  claim is_joined(tile.places(tile.of_rows(rows), width))
}

proof fn nooks_stay_away(rooms: Tile, floor: Tile, places: Tile, width: PlayerWidth) {
  require has_no_nook(rooms, width),
    is_dug_from(rooms, floor),
    every p: Point { has(places, p) == fits(floor, width, p) }
  claim ground.has_ways_out(places, width)

  prove every p: Point {
    if has(places, p) {
      p.is_between(0, 65 - width) and has(places, ground.out_of_corner(width, p))
    }
  } by {
    far = width - 1
    prove has(floor, p)
      and has(floor, p.moved(far, 0))
      and has(floor, p.moved(0, far))
      and has(floor, p.moved(far, far))
  }
}

// The places that a walk has added to its starts, and the one that it's at.
spec fn trail(starts: Tile, way: Tile, at: Point) -> Tile {
  opaque

  claim if at.is_between(0, 64) {
    every p: Point {
      has(result, p) == (p == at or (has(way, p) and not has(starts, p)))
    }
  }

  if not at.is_between(0, 64) { return way }
  tile.union(tile.difference(way, starts), tile.of_cell(64 * at.y + at.x))
}

// True if `way` is the starts, and an unbroken trail of diggable places from the goal up to `at`.
spec fn is_trail(waves: Waves, way: Tile, goal: Point, at: Point) -> Bool {
  opaque

  dug = trail(waves.starts, way, at)
  at.is_between(0, 64)
    and not has(waves.starts, goal)
    and is_within(waves.starts, way)
    and is_joined(dug)
    and has(dug, goal)
    and every p: Point {
      if has(dug, p) { p == goal or has(waves.starts, p) or has(waves.diggable, p) }
    }
}

proof fn extends_a_trail(
  waves: Waves,
  before: Tile,
  after: Tile,
  goal: Point,
  from: Point,
  to: Point,
) {
  require is_trail(waves, before, goal, from), not has(waves.starts, from), to.is_beside(from)
  require has(waves.starts, to) or has(waves.diggable, to)
  require every p: Point { has(after, p) == (has(before, p) or p == from) }
  claim is_trail(waves, after, goal, to)

  (shorter, longer) = (trail(waves.starts, before, from), trail(waves.starts, after, to))
  regions.growth_stays_joined(shorter, longer)
}

proof fn ends_a_trail(waves: Waves, way: Tile, goal: Point, at: Point) {
  require is_trail(waves, way, goal, at), has(waves.starts, at), is_joined(waves.starts)
  claim is_joined(way) and is_within(waves.starts, way) and has(way, goal)
  claim every p: Point {
    if has(way, p) { p == goal or has(waves.starts, p) or has(waves.diggable, p) }
  }

  dug = trail(waves.starts, way, at)
  regions.joins_up(waves.starts, dug, way)
}

proof fn digs_a_way(before: Tile, after: Tile, way: Tile, diggable: Tile, width: PlayerWidth) {
  require every p: Point {
    if has(diggable, p) { ground.is_diggable(width, p) }
  }

  require every p: Point {
    if has(way, p) { fits(before, width, p) or has(diggable, p) }
  }

  require every p: Point {
    has(after, p) == (has(before, p) or (p.is_between(0, 64) and tile.is_covered(way, width, p)))
  }

  claim is_dug_from(before, after) and is_dug_within(before, after, diggable, width)
  claim every p: Point {
    if has(way, p) or fits(before, width, p) { fits(after, width, p) }
  }

  claim if has_no_pinch(before, width) { has_no_pinch(after, width) }
}

// True if all the new floor is under a player at one of the diggable places.
spec fn is_dug_within(before: Tile, after: Tile, diggable: Tile, width: Int) -> Bool {
  opaque

  every p: Point {
    if has(after, p) { has(before, p) or tile.is_covered(diggable, width, p) }
  }
}

proof fn places_keep_out(floor: Tile, places: Tile, width: PlayerWidth, vault_area: Area?) {
  require keeps_out(floor, width, vault_area),
    every p: Point { has(places, p) == fits(floor, width, p) }
  claim ground.can_go_around(places, width, vault_area)

  if vault_area is some(area) {
    prove every p: Point {
      if has(places, p) { not area.is_under(p, width) }
    } by {
      shared = Point { x: max(p.x, area.west), y: max(p.y, area.north) }
      prove if area.is_under(p, width) { has(floor, shared) and area.has(shared) }
    }
  }
}

proof fn tunnel_keeps_out(
  before: Tile,
  after: Tile,
  diggable: Tile,
  width: PlayerWidth,
  vault_area: Area?,
) {
  require keeps_out(before, width, vault_area), is_dug_within(before, after, diggable, width)
  require every p: Point { has(diggable, p) == ground.can_dig(width, vault_area, p) }
  claim keeps_out(after, width, vault_area)
}
