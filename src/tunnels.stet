// Digs tunnels until the player can walk between any two places in a chunk.
//
// The work is done on the player's places and not on cells, so a tunnel is always wide enough, and
// a gap that the player can't get through counts as a wall.
import ./area { Area }
import ./ground { Ground }
import ./pinches { PlayerWidth }
import ./points { Point }
import ./regions { is_joined }
import ./tile { Rows, Tile, fits, has, is_within }
import ./waves { Waves }

part proofs/tunnels

// True if the player can stand over each cell of floor.
pub spec fn has_no_pinch(floor: Tile, width: Int) -> Bool {
  opaque

  every p: Point {
    if has(floor, p) {
      any place: Point { p.is_in_square(place, width) and fits(floor, width, place) }
    }
  }
}

// True if a player who is over a corner cell can always take a step along the north or south side.
pub spec fn has_no_nook(floor: Tile, width: Int) -> Bool {
  opaque

  (not has(floor, Point { x: 0, y: 0 }) or fits(floor, width, Point { x: 1, y: 0 }))
    and (not has(floor, Point { x: 63, y: 0 }) or fits(floor, width, Point { x: 63 - width, y: 0 }))
    and (not has(floor, Point { x: 0, y: 63 }) or fits(floor, width, Point { x: 1, y: 64 - width }))
    and (not has(floor, Point { x: 63, y: 63 })
      or fits(floor, width, Point { x: 63 - width, y: 64 - width }))
}

// True if no floor is lost, and the outermost cells are as they were.
pub spec fn is_dug_from(rooms: Tile, floor: Tile) -> Bool {
  is_within(rooms, floor) and every p: Point {
    if has(floor, p) { has(rooms, p) or p.is_between(1, 63) }
  }
}

// True if any vault's area is all rock, and a tunnel can go around it.
pub spec fn keeps_out(floor: Tile, width: Int, vault_area: Area?) -> Bool {
  opaque

  area = vault_area else return true
  area.leaves_room(width) and area.is_rock_in(floor)
}

// No tunnel touches the chunk's outermost cells, since the neighbors wouldn't know of it. So each
// part of the floor needs a place that's clear of those cells, or is one step from being so. Nor
// does one touch a vault's area.
pub simd fn connected(rooms: Rows, width: PlayerWidth, key: u64, vault_area: Area? = none) -> Rows {
  spec before = tile.of_rows(rooms)

  // This is about `before`, but a `proved require` mustn't call ordinary code (see AGENTS.md).
  proved require every cells: Tile {
    if tile.is_of_rows(cells, rooms) {
      has_no_nook(cells, width) and keeps_out(cells, width, vault_area)
    }
  }

  claim is_joined(tile.places(tile.of_rows(result), width))
  claim is_dug_from(before, tile.of_rows(result))
    and keeps_out(tile.of_rows(result), width, vault_area)
  claim if has_no_pinch(before, width) { has_no_pinch(tile.of_rows(result), width) }
  claim never panics
  claim terminates

  // This is what the `proved require` comes to.
  prove tile.is_of_rows(before, rooms)
    and has_no_nook(before, width)
    and keeps_out(before, width, vault_area)
  var dig = Dig {}
  tile.store(edit dig.floor, tile.of_rows(rooms))
  tile.store(edit dig.places, tile.places(tile.load(dig.floor), width))
  start = tile.first(dig.places) else return rooms

  tile.store(edit dig.reached, tile.of_cell(start))
  tile.flood(dig.places, edit dig.reached)
  proof regions.growth_stays_joined(tile.of_cell(start), dig.reached)
  if dig.is_done() {
    proof all_are_joined(dig, rooms, width)
    return rooms
  }

  rock = Ground.new(width, key, vault_area)
  var waves = Waves.new()
  loop {
    decreases regions.missing(dig.reached)

    proof nooks_stay_away(before, dig.floor, dig.places, width)
    proof places_keep_out(dig.floor, dig.places, width, vault_area)
    goal = rock.nearest_goal(dig.places, dig.reached, edit waves)
    spec (floor, reached) = (dig.floor, dig.reached)
    dig.tunnel_to(goal, waves, width, key)
    proof regions.fewer_missing(reached, dig.reached)
    proof tunnel_keeps_out(floor, dig.floor, waves.diggable, width, vault_area)
    if dig.is_done() {
      rows = tile.to_rows(dig.floor)
      proof tile.same_cells(tile.of_rows(rows), dig.floor)
      return rows
    }
  }
}

// `reached` has every place that the player can walk to from the first one.
type Dig { floor: Tile = tile.empty, places: Tile = tile.empty, reached: Tile = tile.empty }

// Nothing is returned until this is so, and so no chunk is returned in pieces.
inline fn Dig.is_done(self) -> Bool {
  claim result == is_within(@places, @reached)

  tile.is_empty(tile.difference(@places, @reached))
}

simd fn Dig.tunnel_to(edit self, goal: tile.Cell, waves: Waves, width: PlayerWidth, key: u64) {
  spec target = tile.point_of(goal)

  proved require @is_sound(width), has(@places, target), not has(@reached, target)
  proved require waves.count() >= 1, waves.starts == @reached, tile.is_next_to(waves.newest, target)
  proved require every p: Point {
    if has(waves.diggable, p) { ground.is_diggable(width, p) }
  }

  claim @is_sound(width) and is_within(old @reached, @reached) and has(@reached, target)
  claim is_dug_from(old @floor, @floor) and is_dug_within(old @floor, @floor, waves.diggable, width)
  claim if has_no_pinch(old @floor, width) { has_no_pinch(@floor, width) }

  // Each step of the walk has to wait for the last, so the goal's region is flooded meanwhile.
  open = tile.load(@places)
  var walk = waves.walk_from(goal), region = tile.of_cell(goal)
  loop {
    invariant is_joined(region) and is_within(region, open) and has(region, target)
    decreases walk.steps_left()

    spec (way, at, flooded) = (@reached, walk.point(), region)
    walk.step(waves, key, edit @reached)
    proof extends_a_trail(waves, way, @reached, target, at, walk.point())
    region = tile.flood_round(open, region)
    proof regions.growth_stays_joined(flooded, region)
    if walk.is_done() { break }
    spec (next_way, next_at) = (@reached, walk.point())
    walk.step(waves, key, edit @reached)
    proof extends_a_trail(waves, next_way, @reached, target, next_at, walk.point())
    if walk.is_done() { break }
  }

  proof ends_a_trail(waves, @reached, target, walk.point())
  floor = tile.union(@floor, tile.covered(tile.load(@reached), width))
  proof digs_a_way(@floor, floor, @reached, waves.diggable, width)
  tile.store(edit @floor, floor)
  places = tile.places(floor, width)
  tile.store(edit @places, places)

  // The tunnel may have made new places beside itself, and the flood may not have finished.
  both = tile.union(@reached, region)
  reached = tile.spread(both, places)
  proof {
    regions.joins_up(@reached, region, both)
    regions.grows_by_a_step(both, reached)
    regions.growth_stays_joined(both, reached)
  }

  tile.store(edit @reached, reached)
  if tile.can_spread(reached, places) {
    tile.flood(@places, edit @reached)
    proof regions.growth_stays_joined(reached, @reached)
  }
}
