// Digs tunnels until the player can walk between any two places in a chunk.
//
// The work is done on the player's places and not on cells, so a tunnel is always wide enough, and
// a gap that the player can't get through counts as a wall.
import ./ground { Ground }
import ./pinches { PlayerWidth }
import ./tile { Rows, Tile }
import ./waves { Waves }

// No tunnel touches the chunk's outermost cells, since the neighbors wouldn't know of it. So each
// part of the floor needs a place that's clear of those cells, or is one step from being so.
pub simd fn connected(rooms: Rows, width: PlayerWidth, key: u64) -> Rows {
  var dig = Dig {}
  tile.store(edit dig.floor, tile.of_rows(rooms))
  tile.store(edit dig.places, tile.places(tile.load(dig.floor), width))
  tile.store(edit dig.reached, tile.of_cell(tile.first(dig.places) else return rooms))
  tile.flood(dig.places, edit dig.reached)
  if dig.is_done() { return rooms }

  rock = Ground.new(width, key)
  var waves = Waves.new()
  loop {
    goal = rock.nearest_goal(dig.places, dig.reached, edit waves)
    dig.tunnel_to(goal, waves, width, key)
    if dig.is_done() { return tile.to_rows(dig.floor) }
  }
}

// `reached` has every place that the player can walk to from the first one.
type Dig { floor: Tile = tile.empty, places: Tile = tile.empty, reached: Tile = tile.empty }

// Nothing is returned until this is so, and so no chunk is returned in pieces.
inline fn Dig.is_done(self) -> Bool { tile.is_empty(tile.difference(@places, @reached)) }

simd fn Dig.tunnel_to(edit self, goal: tile.Cell, waves: Waves, width: PlayerWidth, key: u64) {
  // Each step of the walk has to wait for the last, so the goal's region is flooded meanwhile.
  open = tile.load(@places)
  var walk = waves.walk_from(goal), region = tile.of_cell(goal)
  loop {
    walk.step(waves, key, edit @reached)
    region = tile.flood_round(open, region)
    if walk.is_done() { break }
    walk.step(waves, key, edit @reached)
    if walk.is_done() { break }
  }

  floor = tile.union(@floor, tile.covered(tile.load(@reached), width))
  tile.store(edit @floor, floor)
  places = tile.places(floor, width)
  tile.store(edit @places, places)

  // The tunnel may have made new places beside itself, and the flood may not have finished.
  reached = tile.spread(tile.union(@reached, region), places)
  tile.store(edit @reached, reached)
  if tile.can_spread(reached, places) { tile.flood(@places, edit @reached) }
}
