// Digs tunnels until the player can walk between any two places in a chunk.
//
// The work is done on the player's places and not on cells, so a tunnel is always wide enough, and
// a gap that the player can't get through counts as a wall.
import hint
import ./noise
import ./pinches { PlayerWidth }
import ./runs
import ./tile { Rows, Tile }
import ./waves { Waves }

// A search enters a hard place only on every so many waves. Half of the places are hard, at random,
// so a tunnel wanders along the soft ones.
const hard_period = 4

// The places in a rim along the sides are harder still. Otherwise two neighbors often join the same
// pair of openings by twin tunnels along their seam, which gives the seam away.
const rim_width = 7
const rim_period = 4 * hard_period

// No tunnel touches the chunk's outermost cells, since the neighbors wouldn't know of it. So each
// part of the floor needs a place that's clear of those cells, or is one step from being so.
pub simd fn connected(rooms: Rows, width: PlayerWidth, key: u64) -> Rows {
  var dig = Dig {}
  tile.store(edit dig.floor, tile.of_rows(rooms))
  tile.store(edit dig.places, tile.places(tile.load(dig.floor), width))
  tile.store(edit dig.reached, tile.of_cell(tile.first(dig.places) else return rooms))
  tile.flood(dig.places, edit dig.reached)
  if dig.is_done() { return rooms }

  ground = Ground.new(width, key)
  var waves = Waves.new(1 + rim_period)
  loop {
    goal = ground.nearest_goal(dig, edit waves)
    dig.tunnel_to(goal, waves, width, key)
    if dig.is_done() { return tile.to_rows(dig.floor) }
  }
}

// `reached` has every place that the player can walk to from the first one.
type Dig { floor: Tile = tile.empty, places: Tile = tile.empty, reached: Tile = tile.empty }

inline fn Dig.goals(self) -> Tile { tile.difference(@places, @reached) }

// Nothing is returned until this is so, and so no chunk is returned in pieces.
inline fn Dig.is_done(self) -> Bool { tile.is_empty(@goals()) }

simd fn Dig.tunnel_to(edit self, goal: tile.Cell, waves: Waves, width: PlayerWidth, key: u64) {
  hint.no_inline()

  // Each step of the walk has to wait for the last, so the goal's region is flooded meanwhile.
  open = tile.load(@places)
  var walk = waves.walk_from(goal), region = tile.of_cell(goal)
  loop {
    walk.step(waves, key, edit @reached)
    region = tile.flood_round(open, region)
    if walk.is_done() { break }
    walk.step(waves, key, edit @reached)
    if walk.is_done() { break }
  }

  floor = tile.union(@floor, tile.covered(tile.load(@reached), width))
  tile.store(edit @floor, floor)
  places = tile.places(floor, width)
  tile.store(edit @places, places)

  // The tunnel may have made new places beside itself, and the flood may not have finished.
  reached = tile.spread(tile.union(@reached, region), places)
  tile.store(edit @reached, reached)
  if tile.can_spread(reached, places) { tile.flood(@places, edit @reached) }
}

// Each of `diggable`, `inner` and `soft` is part of the one before. `near_inner` has the inner
// places and those next to them.
type Ground { diggable: Tile, inner: Tile, soft: Tile, near_inner: Tile }

inline fn Ground.new(width: PlayerWidth, key: u64) -> Ground {
  diggable = places_clear_of_sides(width, 1)
  inner = places_clear_of_sides(width, rim_width)
  soft = tile.build((v, k) => inner[v][k] & noise.word(key, 8 * k + v))
  Ground { diggable, inner, soft, near_inner: tile.spread(inner, diggable) }
}

inline fn places_clear_of_sides(width: PlayerWidth, gap: Int) -> Tile {
  end = 64 - width - gap + 1
  row = runs.span(gap, end)
  tile.build((v, k) => if gap <= 8 * k + v < end { row } else { 0 })
}

// Spreads from everything that's reached at once, until a wave is next to a goal, and returns the
// first such goal. It leaves out any waves that can't affect the way back from there.
simd fn Ground.nearest_goal(self, dig: Dig, edit waves: Waves) -> tile.Cell {
  hint.no_inline()
  waves.clear()
  waves.push(dig.reached)
  near_goals = tile.intersection(tile.neighbors(dig.goals()), @diggable)

  // Until the search gets to the inner places, only the rim's waves move it.
  if not tile.overlaps(dig.reached, @near_inner) {
    hint.cold_path()
    @add_rim_waves(@cross_rim(tile.load(dig.reached), near_goals).steps, edit waves)
  }

  if tile.overlaps(near_goals, @inner) {
    loop {
      waves.make_room(rim_period)
      if @add_period_until(near_goals, edit waves) { break }
    }
  } else {
    // Once it's nearer to a goal than any inner place is, only those matter again.
    approach = @cross_rim(tile.load(near_goals), waves.last())
    while not tile.overlaps(waves.last(), approach.places) {
      waves.make_room(rim_period)
      @add_period(edit waves)
    }

    @add_rim_waves(approach.steps, edit waves)
  }

  arrivals = tile.intersection(tile.neighbors(waves.last()), dig.goals())
  tile.first(arrivals) else panic("a wave is next to a goal")
}

type Crossing { places: Tile, steps: u8 }

// Spreads from some places until they meet some others, or are next to an inner one.
inline fn Ground.cross_rim(self, starts: Tile, others: Tile) -> Crossing {
  (ends, allowed) = (tile.union(others, @near_inner), tile.union(others, @diggable))
  var places = starts, steps: u8 = 0
  while not tile.overlaps(places, ends) {
    // That's from one corner to the opposite one, for a player so wide that there's only rim.
    if steps == 4 * rim_width { panic("no tunnel can reach some of the floor") }
    places = tile.spread(places, allowed)
    steps += 1
  }

  Crossing { places, steps }
}

inline fn Ground.add_rim_waves(self, count: u8, edit waves: Waves) {
  waves.make_room(count)
  var seen = waves.last()
  for _ in 0..count {
    seen = tile.spread(seen, @diggable)
    waves.push(seen)
  }
}

simd fn Ground.add_period(self, edit waves: Waves) {
  hint.no_inline()
  _ = @spread_for_period(edit waves, _ => false)
}

simd fn Ground.add_period_until(self, targets: Tile, edit waves: Waves) -> Bool {
  hint.no_inline()
  @spread_for_period(edit waves, seen => tile.overlaps(seen, targets))
}

// Adds waves up to the next one that enters the rim. Returns true if it arrives before that.
inline fn Ground.spread_for_period(self, edit waves: Waves, has_arrived: fn(Tile) -> Bool) -> Bool {
  var seen = waves.last()
  for left in reverse 0..rim_period / hard_period {
    for _ in 1..hard_period {
      if has_arrived(seen) { return true }
      seen = tile.spread(seen, @soft)
      waves.push(seen)
    }

    if has_arrived(seen) { return true }
    seen = tile.spread(seen, if left == 0 { @diggable } else { @inner })
    waves.push(seen)
  }

  false
}
