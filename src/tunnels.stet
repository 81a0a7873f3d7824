// Digs tunnels until the player can walk between any two places in a chunk.
//
// The work is done on the player's places and not on cells, so a tunnel is always wide enough, and
// a gap that the player can't get through counts as a wall.
import hint
import ./noise
import ./pinches { PlayerWidth }
import ./runs
import ./tile { Rows, Tile }
import ./waves { Waves }

// A search enters a hard place only on every so many waves. Half of the places are hard, at random,
// so a tunnel wanders along the soft ones.
const hard_period = 4

// The places in a rim along the sides are harder still. Otherwise two neighbors often join the same
// pair of openings by twin tunnels along their seam, which gives the seam away.
const rim_width = 7
const rim_period = 4 * hard_period

// No tunnel touches the chunk's outermost cells, since the neighbors wouldn't know of it. So each
// part of the floor needs a place that's clear of those cells, or is one step from being so.
pub simd fn connected(rooms: Rows, width: PlayerWidth, key: u64) -> Rows {
  var floor = tile.of_rows(rooms), places = tile.places(floor, width)
  var reached = tile.of_cell(tile.first(places) else return rooms)
  ground = Ground.new(width, key)
  var waves = Waves.new()
  loop {
    // This is the only way out of the loop, so no chunk is returned in pieces.
    tile.flood(places, edit reached)
    goals = tile.build((v, k) => places[v][k] & ~reached[v][k])
    if tile.is_empty(goals) { return tile.to_rows(floor) }

    goal = ground.nearest_goal(reached, goals, edit waves)
    waves.mark_way_back(goal, key, edit reached)
    floor = tile.union(floor, tile.covered(reached, width))
    places = tile.places(floor, width)
  }
}

// Each of `diggable`, `inner` and `soft` is part of the one before. `near_inner` has the inner
// places and those next to them.
type Ground { diggable: Tile, inner: Tile, soft: Tile, near_inner: Tile }

inline fn Ground.new(width: PlayerWidth, key: u64) -> Ground {
  diggable = places_clear_of_sides(width, 1)
  inner = places_clear_of_sides(width, rim_width)
  soft = tile.build((v, k) => inner[v][k] & noise.word(key, 8 * k + v))
  Ground { diggable, inner, soft, near_inner: tile.spread(inner, diggable) }
}

inline fn places_clear_of_sides(width: PlayerWidth, gap: Int) -> Tile {
  end = 64 - width - gap + 1
  row = runs.span(gap, end)
  tile.build((v, k) => if gap <= 8 * k + v < end { row } else { 0 })
}

// Spreads from everything that's reached at once, until a wave is next to a goal, and returns the
// first such goal. It leaves out any waves that can't affect the way back from there.
simd fn Ground.nearest_goal(self, reached: Tile, goals: Tile, edit waves: Waves) -> tile.Cell {
  hint.no_inline()
  waves.clear()
  waves.push(reached)
  near_goals = tile.intersection(tile.neighbors(goals), @diggable)

  // Until the search gets to the inner places, only the rim's waves move it.
  var seen = reached
  if not tile.overlaps(seen, @near_inner) {
    hint.cold_path()
    @add_rim_waves(@cross_rim(seen, near_goals).steps, edit waves)
    seen = waves.last()
  }

  // Once it's nearer to a goal than any inner place is, only those matter again.
  approach = @cross_rim(near_goals, seen)
  if not tile.overlaps(seen, approach.places) {
    loop {
      waves.make_room(rim_period)
      if @add_period(approach.places, edit waves) { break }
    }
  }

  if approach.steps > 0 {
    @add_rim_waves(approach.steps, edit waves)
  } else {
    // The last few waves may have come after the one that arrived.
    var late: u8 = 0
    for back in 1..hard_period { late += u8(tile.overlaps(waves.last(u8(back)), near_goals)) }
    waves.drop_last(late)
  }

  arrivals = tile.intersection(tile.neighbors(waves.last()), goals)
  tile.first(arrivals) else panic("a wave is next to a goal")
}

type Crossing { places: Tile, steps: u8 }

// Spreads from some places until they meet some others, or are next to an inner one.
inline fn Ground.cross_rim(self, starts: Tile, others: Tile) -> Crossing {
  (ends, allowed) = (tile.union(others, @near_inner), tile.union(others, @diggable))
  var places = starts, steps: u8 = 0
  while not tile.overlaps(places, ends) {
    // That's from one corner to the opposite one, for a player so wide that there's only rim.
    if steps == 4 * rim_width { panic("no tunnel can reach some of the floor") }
    places = tile.spread(places, allowed)
    steps += 1
  }

  Crossing { places, steps }
}

inline fn Ground.add_rim_waves(self, count: u8, edit waves: Waves) {
  waves.make_room(count)
  var seen = waves.last()
  for _ in 0..count {
    seen = tile.spread(seen, @diggable)
    waves.push(seen)
  }
}

// Adds waves up to the next one that enters the rim. Returns true if they meet a target, and then
// stops at the first hard wave that has done so.
simd fn Ground.add_period(self, targets: Tile, edit waves: Waves) -> Bool {
  hint.no_inline()
  var seen = waves.last()
  for left in reverse 0..rim_period / hard_period {
    for _ in 1..hard_period {
      seen = tile.spread(seen, @soft)
      waves.push(seen)
    }

    seen = tile.spread(seen, if left == 0 { @diggable } else { @inner })
    waves.push(seen)
    if tile.overlaps(seen, targets) { return true }
  }

  false
}
