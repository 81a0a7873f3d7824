// Why a search arrives. The diggable places are a square, so a search that enters them all spreads
// like a diamond. A vault makes a hole in that square, but leaves it in one piece.
part of ground

spec fn Ground.is_searched_by(self, waves: Waves) -> Bool {
  waves.count() >= 1 and waves.diggable == @diggable
}

// True if the place is diggable, or beside one that is.
spec fn is_way_in(width: Int, p: Point) -> Bool {
  p.is_between(0, 65 - width) and out_of_corner(width, p) == p
}

spec fn has_way_in(places: Tile, width: Int) -> Bool {
  any p: Point { has(places, p) and is_way_in(width, p) }
}

spec fn way_in(places: Tile, width: Int) -> Point {
  opaque

  claim if has_way_in(places, width) { has(places, result) and is_way_in(width, result) }

  ways = range_list(0, 4096)
    .find_where(cell => has(places, tile.point_of(cell)) and is_way_in(width, tile.point_of(cell)))
  prove every p: Point {
    if has(places, p) and is_way_in(width, p) { ways is not none }
  } by {
    prove tile.point_of(range_list(0, 4096)[64 * p.y + p.x]) == p
  }

  tile.point_of(ways else 0)
}

spec fn some_point(places: Tile) -> Point {
  opaque

  claim every p: Point {
    if has(places, p) { has(places, result) }
  }

  tile.point_of(tile.first(places) else 0)
}

// True if `seen` has the place `from`, and each diggable one within so many steps of it.
spec fn has_all_within(seen: Tile, width: Int, from: Point, steps: Int) -> Bool {
  has(seen, from) and every p: Point {
    if is_diggable(width, p) and from.distance(p) <= steps { has(seen, p) }
  }
}

// True if each of the places is within so many steps of a start.
spec fn is_no_further(places: Tile, starts: Tile, steps: Int) -> Bool {
  every p: Point {
    if has(places, p) {
      any start: Point { has(starts, start) and p.distance(start) <= steps }
    }
  }
}

// True if `after` has all of `before`, and each diggable place next to it.
spec fn has_spread(before: Tile, after: Tile, width: Int, vault_area: Area?) -> Bool {
  is_within(before, after) and every p: Point {
    if can_dig(width, vault_area, p) and is_next_to(before, p) { has(after, p) }
  }
}

proof fn spreads_a_step(before: Tile, after: Tile, width: PlayerWidth, from: Point, steps: Int) {
  require is_way_in(width, from),
    steps >= 0,
    has_all_within(before, width, from, steps),
    has_spread(before, after, width, none)
  claim has_all_within(after, width, from, steps + 1)
}

proof fn goes_one_further(before: Tile, after: Tile, starts: Tile, steps: Int) {
  require is_no_further(before, starts, steps),
    every p: Point {
      if has(after, p) { has(before, p) or is_next_to(before, p) }
    }

  claim is_no_further(after, starts, steps + 1)
}

// The diggable or inner place that's nearest to `p`.
spec fn nearest(p: Point, start: Int, end: Int) -> Point {
  Point { x: min(max(p.x, start), end - 1), y: min(max(p.y, start), end - 1) }
}

// The rim is either narrow, or all that there is, and then it's small.
proof fn rim_is_crossed(
  before: Tile,
  after: Tile,
  ends: Tile,
  width: PlayerWidth,
  from: Point,
  to: Point,
) {
  require is_way_in(width, from), is_way_in(width, to), has(ends, to)
  require has_all_within(before, width, from, 4 * rim_width - 1), is_within(before, after)
  require if is_next_to(before, to) { has(after, to) }
  require every p: Point {
    if p.is_between(rim_width, 65 - width - rim_width) { has(ends, p) }
  }

  claim meets(after, ends)

  if rim_width < 65 - width - rim_width {
    inner = nearest(from, rim_width, 65 - width - rim_width)
    prove has(before, inner) and has(ends, inner)
  }
}

proof fn search_has_two_ends(
  places: Tile,
  reached: Tile,
  goals: Tile,
  near_goals: Tile,
  width: PlayerWidth,
  vault_area: Area?,
) {
  require can_go_around(places, width, vault_area)
  require has_ways_out(places, width),
    is_within(reached, places),
    regions.is_flooded(reached, places)
  require meets(reached, places), not is_within(places, reached)
  require every p: Point { has(goals, p) == (has(places, p) and not has(reached, p)) }
  require every p: Point {
    has(near_goals, p) == (can_dig(width, vault_area, p) and is_next_to(goals, p))
  }

  spec from = out_of_corner(width, some_point(reached))

  claim has_ways_out(reached, width) and has(reached, from) and is_way_in(width, from)
  claim is_clear(width, vault_area, from)
  claim if vault_area is some(area) { area.leaves_room(width) }
  claim has(near_goals, some_point(near_goals))

  goal = out_of_corner(width, some_point(goals))
  prove has(goals, goal) and is_way_in(width, goal)
  prove has(reached, from) and is_way_in(width, from)
  prove not from.is_beside(goal) and from != goal
  prove is_next_to(near_goals, goal)
}

proof fn search_gains_ground(rock: Ground, before: Tile, after: Tile, from: Point, to: Point) {
  spec width = rock.width

  require if rock.vault_area is some(area) { area.leaves_room(width) }
  require has(before, from), is_way_in(width, from), is_clear(width, rock.vault_area, from)
  require has(rock.diggable, to),
    not has(before, to),
    has_spread(before, after, width, rock.vault_area)

  claim regions.missing(after) < regions.missing(before)

  regions.fewer_missing(before, after)
  if is_within(after, before) {
    start = nearest(from, 1, 64 - width)
    prove has(rock.diggable, start) and has(before, start)
    leads_to_the_northwest(rock, before, start)

    // A search that gained nothing would have that corner, and so would have `to` already.
    leads_to_the_northwest(rock, before, to)
  }
}

// From south of a vault, the way is west and then north. Otherwise it's north and then west.
proof fn leads_to_the_northwest(rock: Ground, piece: Tile, from: Point) {
  spec northwest = Point { x: 1, y: 1 }

  require if rock.vault_area is some(area) { area.leaves_room(rock.width) }
  require regions.is_sealed(piece, rock.diggable), has(rock.diggable, from)

  claim has(piece, from) == has(piece, northwest)

  is_south_of_it = rock.vault_area is some(area) and from.y >= area.south
  bend = if is_south_of_it { Point { x: 1, y: from.y } } else { Point { x: from.x, y: 1 } }
  regions.box_is_not_split(piece, rock.diggable, from, bend)
  regions.box_is_not_split(piece, rock.diggable, bend, northwest)
}

proof fn approach_arrives(
  reached: Tile,
  met: Tile,
  last: Tile,
  near_goals: Tile,
  approach: Tile,
  steps: Int,
  width: PlayerWidth,
) {
  require has_ways_out(reached, width),
    is_within(reached, met),
    meets(met, approach),
    is_no_further(approach, near_goals, steps)
  require every p: Point {
    if has(met, p) { has(reached, p) or is_diggable(width, p) }
  }

  require every p: Point {
    if has(near_goals, p) { is_diggable(width, p) }
  }

  require every p: Point {
    if has(met, p) and is_way_in(width, p) { has_all_within(last, width, p, steps) }
  }

  claim meets(last, near_goals)

  prove every p: Point {
    if has(met, p) and has(approach, p) { meets(last, near_goals) }
  }
}

proof fn goal_is_beside(last: Tile, near_goals: Tile, goals: Tile, arrivals: Tile) {
  require meets(last, near_goals),
    every p: Point {
      if has(near_goals, p) { is_next_to(goals, p) }
    }

  require every p: Point {
    if has(goals, p) and is_next_to(last, p) { has(arrivals, p) }
  }

  claim any p: Point { has(arrivals, p) }
}
