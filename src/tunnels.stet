// Digs tunnels until the player can walk between any two places in a chunk.
//
// The work is done on the player's places and not on cells, so a tunnel is always wide enough, and
// a gap that the player can't get through counts as a wall.
import ./noise
import ./pinches { PlayerWidth }
import ./runs
import ./tile { Tile }

// A search enters a hard place only on every so many waves. Half of the places are hard, at random,
// so a tunnel wanders along the soft ones.
const hard_period = 4

// The places in a rim along the sides are harder still. Otherwise two neighbors often join the same
// pair of openings by twin tunnels along their seam, which gives the seam away.
const rim_width = 7
const rim_period = 4 * hard_period

// No tunnel touches the chunk's outermost cells, since the neighbors wouldn't know of it. So each
// part of the floor needs a place that's clear of those cells, or is one step from being so.
pub fn connect(edit floor: Tile, width: PlayerWidth, key: u64) {
  var places = tile.places(floor, width), reached = tile.empty
  (start_x, start_y) = tile.first(places) else return
  reached[start_y] = u64(1) << start_x

  var search = Search.new(width, key)
  loop {
    // This is the only way out of the loop, so no chunk is returned in pieces.
    tile.flood(places, edit reached)
    if reached == places { return }

    cleared = tile.covered(search.nearest_tunnel(places, reached), width)
    for y in 0..64 { floor[y] |= cleared[y] }
    places = tile.places(floor, width)
  }
}

// Each of `diggable`, `inner` and `soft` is part of the one before. `waves[i]` has every place that
// the search had got to after i waves.
type Search { key: u64, diggable: Tile, inner: Tile, soft: Tile, waves: List<Tile> = [] }

fn Search.new(width: PlayerWidth, key: u64) -> Search {
  inner = places_clear_of_sides(width, rim_width)
  var soft = tile.empty
  for y in 0..64 { soft[y] = inner[y] & noise.word(key, y) }
  Search { key, diggable: places_clear_of_sides(width, 1), inner, soft }
}

fn places_clear_of_sides(width: PlayerWidth, gap: Int) -> Tile {
  end = 64 - width - gap + 1
  var places = tile.empty
  for y in gap..end { places[y] = runs.span(gap, end) }
  places
}

// Spreads from everything that's reached at once, and returns the places on the way to the first
// one that isn't.
simd fn Search.nearest_tunnel(edit self, places: Tile, reached: Tile) -> Tile {
  var seen = reached, goals = tile.empty
  for y in 0..64 { goals[y] = places[y] & ~reached[y] }

  @waves.clear()
  loop {
    @waves.push(seen)
    is_rim_wave = @waves.size % rim_period == 0
    is_hard_wave = @waves.size % hard_period == 0
    allowed = if is_rim_wave { @diggable } else if is_hard_wave { @inner } else { @soft }
    near = tile.with_neighbors(seen)
    var arrivals = tile.empty, any_arrival: u64 = 0, any_progress: u64 = 0
    for y in 0..64 {
      dug = near[y] & allowed[y]
      arrivals[y] = near[y] & goals[y]
      any_arrival |= arrivals[y]
      any_progress |= dug & ~seen[y]
      seen[y] |= dug
    }

    if any_arrival != 0 and tile.first(arrivals) is some((x, y)) { return @way_back(x, y) }
    if is_rim_wave and any_progress == 0 { panic("no tunnel can reach some of the floor") }
  }
}

const steps = [(1, 0), (0, 1), (-1, 0), (0, -1)]

// Follows the waves back to where they started, from a place next to the last one.
fn Search.way_back(self, goal_x: Int, goal_y: Int) -> Tile {
  var way = tile.empty, x = goal_x, y = goal_y
  for wave in reverse @waves {
    if tile.has(wave, x, y) { continue }

    // Ties are broken at random, or every tunnel would bend the same way.
    first_choice = Int(noise.word(@key, 64 + 64 * y + x) % 4)
    for turn in 0..4 {
      (dx, dy) = steps[(first_choice + turn) % 4]
      if tile.has(wave, x + dx, y + dy) {
        (x, y) = (x + dx, y + dy)
        break
      }
    }

    way[y] |= u64(1) << x
  }

  way
}
