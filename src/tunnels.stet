// Digs tunnels until the player can walk between any two places in a chunk.
//
// The work is done on the player's places and not on cells, so a tunnel is always wide enough, and
// a gap that the player can't get through counts as a wall.
import ./noise
import ./pinches { PlayerWidth }
import ./runs
import ./tile { Tile }

// A search enters a hard place only on every so many waves. Half of the places are hard, at random,
// so a tunnel wanders along the soft ones.
const hard_period = 4

// No tunnel touches the chunk's outermost cells, since the neighbors wouldn't know of it. So each
// part of the floor needs a place that's clear of those cells, or is one step from being so.
pub fn connect(edit floor: Tile, width: PlayerWidth, key: u64) {
  var places = tile.places(floor, width), reached = tile.empty
  (start_x, start_y) = tile.first(places) else return
  reached[start_y] = u64(1) << start_x

  var search = Search.new(width, key)
  loop {
    // This is the only way out of the loop, so no chunk is returned in pieces.
    tile.flood(places, edit reached)
    if reached == places { return }

    cleared = tile.covered(search.nearest_tunnel(places, reached), width)
    for y in 0..64 { floor[y] |= cleared[y] }
    places = tile.places(floor, width)
  }
}

// `waves[i]` has every place that the search had got to after i waves.
type Search { key: u64, diggable: Tile, soft: Tile, waves: List<Tile> = [] }

fn Search.new(width: PlayerWidth, key: u64) -> Search {
  var diggable = tile.empty, soft = tile.empty
  for y in 1..64 - width {
    diggable[y] = runs.span(1, 64 - width)
    soft[y] = diggable[y] & noise.word(key, y)
  }

  Search { key, diggable, soft }
}

// Spreads from everything that's reached at once, and returns the places on the way to the first
// one that isn't.
simd fn Search.nearest_tunnel(edit self, places: Tile, reached: Tile) -> Tile {
  var seen = reached, goals = tile.empty
  for y in 0..64 { goals[y] = places[y] & ~reached[y] }

  @waves.clear()
  loop {
    @waves.push(seen)
    is_hard_wave = @waves.size % hard_period == 0
    near = tile.with_neighbors(seen)
    var arrivals = tile.empty, any_arrival: u64 = 0, any_progress: u64 = 0
    for y in 0..64 {
      dug = near[y] & (if is_hard_wave { @diggable[y] } else { @soft[y] })
      arrivals[y] = near[y] & goals[y]
      any_arrival |= arrivals[y]
      any_progress |= dug & ~seen[y]
      seen[y] |= dug
    }

    if any_arrival != 0 and tile.first(arrivals) is some((x, y)) { return @way_back(x, y) }
    if is_hard_wave and any_progress == 0 { panic("no tunnel can reach some of the floor") }
  }
}

const steps = [(1, 0), (0, 1), (-1, 0), (0, -1)]

// Follows the waves back to where they started, from a place next to the last one.
fn Search.way_back(self, goal_x: Int, goal_y: Int) -> Tile {
  var way = tile.empty, x = goal_x, y = goal_y
  for wave in reverse @waves {
    if tile.has(wave, x, y) { continue }

    // Ties are broken at random, or every tunnel would bend the same way.
    first_choice = Int(noise.word(@key, 64 + 64 * y + x) % 4)
    for turn in 0..4 {
      (dx, dy) = steps[(first_choice + turn) % 4]
      if tile.has(wave, x + dx, y + dy) {
        (x, y) = (x + dx, y + dy)
        break
      }
    }

    way[y] |= u64(1) << x
  }

  way
}
