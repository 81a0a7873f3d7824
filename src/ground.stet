// How hard each of a chunk's places is to dig, and the search for the easiest tunnel through them.
import ./area { Area }
import ./noise
import ./pinches { PlayerWidth }
import ./points { Point }
import ./regions { meets }
import ./runs
import ./tile { Tile, has, is_next_to, is_within }
import ./waves { Waves }

part proofs/ground

// A search enters a hard place only on every so many waves. Half of the places are hard, at random,
// so a tunnel wanders along the soft ones.
const hard_period = 4

// The places in a rim along the sides are harder still. Otherwise two neighbors often join the same
// pair of openings by twin tunnels along their seam, which gives the seam away.
const rim_width = 7
const rim_period = 4 * hard_period

// Each of `diggable`, `inner` and `soft` is part of the one before. `near_inner` has the inner
// places and those next to them.
pub type Ground {
  diggable: Tile,
  inner: Tile,
  soft: Tile,
  near_inner: Tile,
  pub readonly vault_area: Area?,
  pub readonly width: ProofOnly<PlayerWidth>,
}
  claim every p: Point { has(@diggable, p) == can_dig(@width, @vault_area, p) }
  claim every p: Point {
    has(@inner, p)
      == (p.is_between(rim_width, 65 - @width - rim_width) and is_clear(@width, @vault_area, p))
  }
  claim is_within(@soft, @inner) and is_within(@inner, @near_inner)

// True if a player at this place is clear of the chunk's outermost cells.
pub spec fn is_diggable(width: Int, p: Point) -> Bool { p.is_between(1, 64 - width) }

pub spec fn is_clear(width: Int, vault_area: Area?, p: Point) -> Bool {
  not (vault_area is some(area) and area.is_under(p, width))
}

pub spec fn can_dig(width: Int, vault_area: Area?, p: Point) -> Bool {
  is_diggable(width, p) and is_clear(width, vault_area, p)
}

// True if none of the places is over the area, and a tunnel can go around it.
pub spec fn can_go_around(places: Tile, width: Int, vault_area: Area?) -> Bool {
  opaque

  area = vault_area else return true
  area.leaves_room(width) and every p: Point {
    if has(places, p) { not area.is_under(p, width) }
  }
}

// A place in a corner is the only kind that has no diggable one beside it. For such a place, this
// is the next along the north or south side.
pub spec fn out_of_corner(width: Int, p: Point) -> Point {
  if p.y != 0 and p.y != 64 - width { return p }
  if p.x == 0 { p.moved(1, 0) } else if p.x == 64 - width { p.moved(-1, 0) } else { p }
}

// True if a tunnel can start from each region of these places.
pub spec fn has_ways_out(places: Tile, width: Int) -> Bool {
  opaque

  every p: Point {
    if has(places, p) {
      p.is_between(0, 65 - width) and has(places, out_of_corner(width, p))
    }
  }
}

pub inline fn Ground.new(width: PlayerWidth, key: u64, vault_area: Area?) -> Ground {
  claim result.width == width and result.vault_area == vault_area

  blocked = if vault_area is some(area) { area.places_over(width) } else { tile.empty }
  diggable = tile.difference(places_clear_of_sides(width, 1), blocked)
  inner = tile.difference(places_clear_of_sides(width, rim_width), blocked)
  soft = tile.build((v, k) => inner[v][k] & noise.word(key, 8 * k + v))
  prove every p: Point {
    if has(soft, p) { has(inner, p) }
  } by {
    unfold has(soft, p)
  }

  Ground {
    diggable,
    inner,
    soft,
    near_inner: tile.spread(inner, diggable),
    vault_area,
    width: proof_only(width),
  }
}

inline fn places_clear_of_sides(width: PlayerWidth, gap: Int) -> Tile {
  require 0 < gap < 64
  claim every p: Point { has(result, p) == p.is_between(gap, 65 - width - gap) }

  end = 64 - width - gap + 1
  row = runs.span(gap, end)
  tile.build((v, k) => if gap <= 8 * k + v < end { row } else { 0 })
}

// Spreads from everything that's reached at once, until a wave is next to a goal, which is a place
// that isn't. Returns the first such goal. If there's nothing to go around, it leaves out any
// waves that can't affect the way back from there.
pub simd fn Ground.nearest_goal(self, places: Tile, reached: Tile, edit waves: Waves) -> tile.Cell {
  proved require has_ways_out(places, @width),
    is_within(reached, places),
    regions.is_flooded(reached, places)
  proved require meets(reached, places), not is_within(places, reached)
  proved require can_go_around(places, @width, @vault_area)
  claim has(places, tile.point_of(result)) and not has(reached, tile.point_of(result))
  claim waves.count() >= 1
    and waves.starts == reached
    and is_next_to(waves.newest, tile.point_of(result))
  claim every p: Point { has(waves.diggable, p) == can_dig(@width, @vault_area, p) }
  claim never panics
  claim terminates

  waves.restart(reached, @diggable)
  goals = tile.difference(places, reached)
  near_goals = tile.intersection(tile.neighbors(goals), @diggable)

  // The search ends, at the latest, when it has got from `from` to `to`.
  spec (from, to) = (out_of_corner(@width, some_point(reached)), some_point(near_goals))
  proof search_has_two_ends(places, reached, goals, near_goals, @width, @vault_area)

  // `cross_rim` expects a short way across the rim, and a vault can make that a long one.
  can_skip = @vault_area is none

  // Until the search gets to the inner places, only the rim's waves move it.
  if can_skip and not tile.overlaps(reached, @near_inner) {
    @add_rim_waves(@cross_rim(tile.load(reached), near_goals).steps, edit waves)
  }

  if not can_skip or tile.overlaps(near_goals, @inner) {
    loop {
      // A search that has `from` gains some ground in each period, until it has `to`.
      invariant has(waves.newest, from)
      decreases regions.missing(waves.newest)

      waves.make_room(rim_period)
      spec before = waves.newest
      if @add_period_until(near_goals, edit waves) { break }
      proof search_gains_ground(self, before, waves.newest, from, to)
    }
  } else {
    // Only a wave of the rim can arrive. And once the search is nearer to a goal than any inner
    // place is, the other waves can't catch up.
    prove has(near_goals, to) and has(waves.newest, from)
    approach = @cross_rim(tile.load(near_goals), waves.last())
    spec var periods = 0
    while not tile.overlaps(waves.last(), approach.places) {
      // The search has all that's within `periods` steps of `from`, so it can't go on beyond `to`.
      invariant periods >= 0 and has_all_within(waves.newest, @width, from, periods)
      decreases from.distance(to) - periods

      waves.make_room(rim_period)
      spec before = waves.newest
      @add_period(edit waves)

      // Without the lemma, a game's search for this proof is a long one.
      proof spreads_a_step(before, waves.newest, @width, from, periods)
      spec periods += 1
    }

    spec met = waves.newest
    @add_rim_waves(approach.steps, edit waves)
    proof approach_arrives(
      reached, met, waves.newest, near_goals, approach.places, approach.steps, @width,
    )
  }

  arrivals = tile.intersection(tile.neighbors(waves.last()), tile.difference(places, reached))
  proof goal_is_beside(waves.newest, near_goals, goals, arrivals)
  tile.first(arrivals) else panic("a wave is next to a goal")
}

type Crossing { places: Tile, steps: u8 }

// Spreads from some places until they meet some others, or are next to an inner one.
inline fn Ground.cross_rim(self, starts: Tile, others: Tile) -> Crossing {
  proved require @vault_area is none, has_way_in(starts, @width), has_way_in(others, @width)
  claim is_within(starts, result.places) and is_no_further(result.places, starts, result.steps)
  claim never panics
  claim terminates

  (ends, allowed) = (tile.union(others, @near_inner), tile.union(others, @diggable))
  var places = starts, steps: u8 = 0
  spec (from, to) = (way_in(starts, @width), way_in(others, @width))
  while not tile.overlaps(places, ends) {
    // The places have all that's within `steps` of `from`, which is why the limit is enough.
    invariant has_all_within(places, @width, from, steps)
    invariant steps <= 4 * rim_width and (steps < 4 * rim_width or meets(places, ends))
    decreases 4 * rim_width - steps

    // That's from one corner to the opposite one, for a player so wide that there's only rim.
    if steps == 4 * rim_width { panic("no tunnel can reach some of the floor") }
    spec before = places
    places = tile.spread(places, allowed)
    proof spreads_a_step(before, places, @width, from, steps)
    proof goes_one_further(before, places, starts, steps)
    proof if steps == 4 * rim_width - 1 { rim_is_crossed(before, places, ends, @width, from, to) }
    steps += 1
  }

  Crossing { places, steps }
}

inline fn Ground.add_rim_waves(self, count: u8, edit waves: Waves) {
  proved require @vault_area is none, @is_searched_by(waves)
  claim waves.continues(old waves)
  claim every p: Point {
    if has(old waves.newest, p) and is_way_in(@width, p) {
      has_all_within(waves.newest, @width, p, count)
    }
  }

  waves.make_room(count)
  var seen = waves.last()
  for done in 0..count {
    invariant waves.continues(old waves) and waves.newest == seen and waves.room() >= count - done
    invariant every p: Point {
      if has(old waves.newest, p) and is_way_in(@width, p) { has_all_within(seen, @width, p, done) }
    }

    spec before = seen
    seen = tile.spread(seen, @diggable)
    waves.push(seen)
    prove every p: Point {
      if has(old waves.newest, p) and is_way_in(@width, p) {
        has_all_within(seen, @width, p, done + 1)
      }
    } by {
      spreads_a_step(before, seen, @width, p, done)
    }
  }
}

simd fn Ground.add_period(self, edit waves: Waves) {
  proved require @is_searched_by(waves), waves.room() >= rim_period
  claim waves.continues(old waves)
    and has_spread(old waves.newest, waves.newest, @width, @vault_area)

  _ = @spread_for_period(edit waves, _ => false)
}

simd fn Ground.add_period_until(self, targets: Tile, edit waves: Waves) -> Bool {
  proved require @is_searched_by(waves), waves.room() >= rim_period
  claim waves.continues(old waves)
  claim if result {
    meets(waves.newest, targets)
  } else {
    has_spread(old waves.newest, waves.newest, @width, @vault_area)
      and not meets(old waves.newest, targets)
  }

  @spread_for_period(edit waves, seen => tile.overlaps(seen, targets))
}

// Adds waves up to the next one that enters the rim. Returns true if it arrives before that.
inline fn Ground.spread_for_period(self, edit waves: Waves, has_arrived: fn(Tile) -> Bool) -> Bool {
  proved require @is_searched_by(waves), waves.room() >= rim_period
  claim waves.continues(old waves)
  claim if result {
    has_arrived(waves.newest)
  } else {
    has_spread(old waves.newest, waves.newest, @width, @vault_area)
      and not has_arrived(old waves.newest)
  }

  var seen = waves.last()
  for left in reverse 0..rim_period / hard_period {
    invariant left > 0
      or (has_spread(old waves.newest, seen, @width, @vault_area)
        and not has_arrived(old waves.newest))

    for step in 1..hard_period {
      invariant waves.continues(old waves)
        and waves.newest == seen
        and waves.room() > hard_period * (left + 1) - step

      if has_arrived(seen) { return true }
      seen = tile.spread(seen, @soft)
      waves.push(seen)
    }

    if has_arrived(seen) { return true }
    seen = tile.spread(seen, if left == 0 { @diggable } else { @inner })
    waves.push(seen)
  }

  false
}
