// How hard each of a chunk's places is to dig, and the search for the easiest tunnel through them.
import ./noise
import ./pinches { PlayerWidth }
import ./runs
import ./tile { Tile }
import ./waves { Waves }

// A search enters a hard place only on every so many waves. Half of the places are hard, at random,
// so a tunnel wanders along the soft ones.
const hard_period = 4

// The places in a rim along the sides are harder still. Otherwise two neighbors often join the same
// pair of openings by twin tunnels along their seam, which gives the seam away.
const rim_width = 7
const rim_period = 4 * hard_period

// Each of `diggable`, `inner` and `soft` is part of the one before. `near_inner` has the inner
// places and those next to them.
pub type Ground { diggable: Tile, inner: Tile, soft: Tile, near_inner: Tile }

pub inline fn Ground.new(width: PlayerWidth, key: u64) -> Ground {
  diggable = places_clear_of_sides(width, 1)
  inner = places_clear_of_sides(width, rim_width)
  soft = tile.build((v, k) => inner[v][k] & noise.word(key, 8 * k + v))
  Ground { diggable, inner, soft, near_inner: tile.spread(inner, diggable) }
}

inline fn places_clear_of_sides(width: PlayerWidth, gap: Int) -> Tile {
  end = 64 - width - gap + 1
  row = runs.span(gap, end)
  tile.build((v, k) => if gap <= 8 * k + v < end { row } else { 0 })
}

// Spreads from everything that's reached at once, until a wave is next to a goal, which is a place
// that isn't. Returns the first such goal. It leaves out any waves that can't affect the way back
// from there.
pub simd fn Ground.nearest_goal(self, places: Tile, reached: Tile, edit waves: Waves) -> tile.Cell {
  waves.restart(reached, @diggable)
  near_goals = tile.intersection(tile.neighbors(tile.difference(places, reached)), @diggable)

  // Until the search gets to the inner places, only the rim's waves move it.
  if not tile.overlaps(reached, @near_inner) {
    @add_rim_waves(@cross_rim(tile.load(reached), near_goals).steps, edit waves)
  }

  if tile.overlaps(near_goals, @inner) {
    loop {
      waves.make_room(rim_period)
      if @add_period_until(near_goals, edit waves) { break }
    }
  } else {
    // Only a wave of the rim can arrive. And once the search is nearer to a goal than any inner
    // place is, the other waves can't catch up.
    approach = @cross_rim(tile.load(near_goals), waves.last())
    while not tile.overlaps(waves.last(), approach.places) {
      waves.make_room(rim_period)
      @add_period(edit waves)
    }

    @add_rim_waves(approach.steps, edit waves)
  }

  arrivals = tile.intersection(tile.neighbors(waves.last()), tile.difference(places, reached))
  tile.first(arrivals) else panic("a wave is next to a goal")
}

type Crossing { places: Tile, steps: u8 }

// Spreads from some places until they meet some others, or are next to an inner one.
inline fn Ground.cross_rim(self, starts: Tile, others: Tile) -> Crossing {
  (ends, allowed) = (tile.union(others, @near_inner), tile.union(others, @diggable))
  var places = starts, steps: u8 = 0
  while not tile.overlaps(places, ends) {
    // That's from one corner to the opposite one, for a player so wide that there's only rim.
    if steps == 4 * rim_width { panic("no tunnel can reach some of the floor") }
    places = tile.spread(places, allowed)
    steps += 1
  }

  Crossing { places, steps }
}

inline fn Ground.add_rim_waves(self, count: u8, edit waves: Waves) {
  waves.make_room(count)
  var seen = waves.last()
  for _ in 0..count {
    seen = tile.spread(seen, @diggable)
    waves.push(seen)
  }
}

simd fn Ground.add_period(self, edit waves: Waves) {
  _ = @spread_for_period(edit waves, _ => false)
}

simd fn Ground.add_period_until(self, targets: Tile, edit waves: Waves) -> Bool {
  @spread_for_period(edit waves, seen => tile.overlaps(seen, targets))
}

// Adds waves up to the next one that enters the rim. Returns true if it arrives before that.
inline fn Ground.spread_for_period(self, edit waves: Waves, has_arrived: fn(Tile) -> Bool) -> Bool {
  var seen = waves.last()
  for left in reverse 0..rim_period / hard_period {
    for _ in 1..hard_period {
      if has_arrived(seen) { return true }
      seen = tile.spread(seen, @soft)
      waves.push(seen)
    }

    if has_arrived(seen) { return true }
    seen = tile.spread(seen, if left == 0 { @diggable } else { @inner })
    waves.push(seen)
  }

  false
}
