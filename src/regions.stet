// What it means for some of a chunk's cells to be joined, and the lemmas about that.
//
// Callers are told of paths. The proofs use a test that's easier to carry through bitwise code:
// cells are joined if no part of them is sealed off from the rest.
import ./points { Point }
import ./tile { Tile, has, is_next_to, is_within }

pub spec data Path { points: List<Point> }

// True if it goes from one cell to the other, and each of its steps is to a cell beside the last.
pub spec fn Path.goes(self, from: Point, to: Point) -> Bool {
  @points.size >= 1
    and @points[0] == from
    and @points[@points.size - 1] == to
    and every i in 1..@points.size { @points[i].is_beside(@points[i - 1]) }
}

pub spec fn has_path(open: Tile, from: Point, to: Point) -> Bool {
  opaque

  any path: Path {
    path.goes(from, to) and every p in path.points { has(open, p) }
  }
}

// True if no step between two open cells leaves `piece`.
pub spec fn is_sealed(piece: Tile, open: Tile) -> Bool {
  every from: Point {
    every to: Point {
      if has(piece, from) and has(open, from) and has(open, to) and to.is_beside(from) {
        has(piece, to)
      }
    }
  }
}

pub spec fn meets(a: Tile, b: Tile) -> Bool {
  any p: Point { has(a, p) and has(b, p) }
}

pub spec fn is_joined(cells: Tile) -> Bool {
  opaque

  every piece: Tile {
    if is_sealed(piece, cells) and meets(piece, cells) { is_within(cells, piece) }
  }
}

// True if `cells` has all of `starts`, and each of the rest is joined to one of those.
pub spec fn grows_from(starts: Tile, cells: Tile) -> Bool {
  opaque

  claim if result { is_within(starts, cells) }

  is_within(starts, cells) and every piece: Tile {
    if is_sealed(piece, cells) and is_within(starts, piece) { is_within(cells, piece) }
  }
}

// True if a flood has nowhere left to go.
pub spec fn is_flooded(cells: Tile, open: Tile) -> Bool {
  every p: Point {
    if has(open, p) and is_next_to(cells, p) { has(cells, p) }
  }
}

// How many of the chunk's cells a tile lacks. Each loop that grows a tile ends because this falls.
pub spec fn missing(cells: Tile) -> Int {
  opaque

  claim result >= 0

  range_list(0, 4096).count(cell => not has(cells, tile.point_of(cell)))
}

pub proof fn fewer_missing(before: Tile, after: Tile) {
  require is_within(before, after)
  claim missing(after) <= missing(before)
  claim is_within(after, before) or missing(after) < missing(before)

  fewer_missing_up_to(before, after, 4096)
  prove every p: Point {
    if has(after, p) and not has(before, p) { missing(after) < missing(before) }
  } by {
    prove tile.point_of(64 * p.y + p.x) == p
  }
}

proof fn fewer_missing_up_to(before: Tile, after: Tile, end: Int) {
  require is_within(before, after), end >= 0

  spec now = range_list(0, end).count(cell => not has(after, tile.point_of(cell)))
  spec then = range_list(0, end).count(cell => not has(before, tile.point_of(cell)))

  claim now <= then
  claim every cell in 0..end {
    if has(after, tile.point_of(cell)) and not has(before, tile.point_of(cell)) { now < then }
  }

  if end > 0 { fewer_missing_up_to(before, after, end - 1) }
}

pub proof fn grows_by_a_step(starts: Tile, cells: Tile) {
  require is_within(starts, cells)
  require every p: Point {
    if has(cells, p) { has(starts, p) or is_next_to(starts, p) }
  }

  claim grows_from(starts, cells)
}

pub proof fn growth_stays_joined(starts: Tile, cells: Tile) {
  require is_joined(starts), grows_from(starts, cells)
  claim is_joined(cells)

  unfold is_joined(starts)
  unfold is_joined(cells)
  unfold grows_from(starts, cells)
  prove every piece: Tile {
    if is_sealed(piece, cells) and meets(piece, cells) { is_within(cells, piece) }
  } by {
    rest = tile.difference(cells, piece)
    prove is_sealed(piece, starts)
    prove is_sealed(rest, cells)
    prove if not meets(piece, starts) { is_within(starts, rest) and is_within(cells, rest) }
    prove is_within(starts, piece)
  }
}

// Two joined sets make one, if they share a cell.
pub proof fn joins_up(a: Tile, b: Tile, both: Tile) {
  require is_joined(a), is_joined(b), meets(a, b)
  require every p: Point { has(both, p) == (has(a, p) or has(b, p)) }
  claim is_joined(both)
}

// A rectangle of open cells is all on one side of a seal.
pub proof fn box_is_not_split(piece: Tile, open: Tile, from: Point, to: Point) {
  require is_sealed(piece, open)
  require every p: Point {
    if p.is_in_box(from, to) { has(open, p) }
  }

  decreases from.distance(to)
  claim has(piece, from) == has(piece, to)

  if from != to {
    next = if from.x != to.x {
      from.moved(if from.x < to.x { 1 } else { -1 }, 0)
    } else {
      from.moved(0, if from.y < to.y { 1 } else { -1 })
    }

    box_is_not_split(piece, open, next, to)
  }
}

// So is a path over open cells.
pub proof fn path_is_not_split(piece: Tile, open: Tile, from: Point, to: Point) {
  require is_sealed(piece, open), has_path(open, from, to), has(piece, from)
  claim has(piece, to)

  prove every path: Path {
    if path.goes(from, to) and (every p in path.points { has(open, p) }) { has(piece, to) }
  } by {
    steps_stay_in(piece, open, path, path.points.size - 1)
  }
}

proof fn steps_stay_in(piece: Tile, open: Tile, path: Path, steps: Int) {
  require 0 <= steps < path.points.size, is_sealed(piece, open), has(piece, path.points[0])
  require every p in path.points { has(open, p) }
  require every i in 1..path.points.size { path.points[i].is_beside(path.points[i - 1]) }
  claim has(piece, path.points[steps])

  if steps > 0 { steps_stay_in(piece, open, path, steps - 1) }
}

pub proof fn cells_with_paths_are_joined(cells: Tile) {
  require every from: Point {
    every to: Point {
      if has(cells, from) and has(cells, to) { has_path(cells, from, to) }
    }
  }

  claim is_joined(cells)

  prove every piece: Tile {
    every from: Point {
      every to: Point {
        if is_sealed(piece, cells) and has(piece, from) and has(cells, from) and has(cells, to) {
          has(piece, to)
        }
      }
    }
  } by {
    path_is_not_split(piece, cells, from, to)
  }
}

pub proof fn joined_cells_have_paths(cells: Tile, from: Point) {
  require is_joined(cells), has(cells, from)
  claim every to: Point {
    if has(cells, to) { has_path(cells, from, to) }
  }

  prove Path { points: [from] }.goes(from, from)

  paths_spread(cells, from, tile.of_cell(64 * from.y + from.x))
}

proof fn paths_spread(cells: Tile, from: Point, seen: Tile) {
  require is_joined(cells), has(seen, from), is_within(seen, cells)
  require every p: Point {
    if has(seen, p) { has_path(cells, from, p) }
  }

  decreases missing(seen)
  claim every to: Point {
    if has(cells, to) { has_path(cells, from, to) }
  }

  next = tile.spread(seen, cells)
  fewer_missing(seen, next)
  if is_within(next, seen) {
    prove is_sealed(seen, cells)
  } else {
    prove every p: Point {
      if has(next, p) { has_path(cells, from, p) }
    } by {
      path_takes_a_step(cells, from, p.moved(-1, 0), p)
      path_takes_a_step(cells, from, p.moved(1, 0), p)
      path_takes_a_step(cells, from, p.moved(0, -1), p)
      path_takes_a_step(cells, from, p.moved(0, 1), p)
    }

    paths_spread(cells, from, next)
  }
}

proof fn path_takes_a_step(open: Tile, from: Point, last: Point, to: Point) {
  require to.is_beside(last), has(open, to)
  claim if has_path(open, from, last) { has_path(open, from, to) }

  prove every path: Path {
    if path.goes(from, last) and (every p in path.points { has(open, p) }) {
      has_path(open, from, to)
    }
  } by {
    longer = Path { points: path.points + [to] }
    prove longer.goes(from, to) and every p in longer.points { has(open, p) }
  }
}
