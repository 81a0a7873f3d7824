// What the claims about pockets mean, and the lemmas about that.
//
// No pocket is ever named. The claims speak of hollows, which are any number of whole pockets, and
// a cell's pocket is the smallest hollow that has it.
import ./points { Point }

pub type CellSet = SpecSet<Point>

// True if it's floor, and no step along the floor leaves it.
pub spec fn is_hollow(part: CellSet, floor: CellSet) -> Bool {
  opaque

  claim if result {
    every p: Point {
      if part.has(p) { floor.has(p) }
    }
  }

  (every p: Point {
    if part.has(p) { floor.has(p) }
  })
    and every from: Point {
      every to: Point {
        if part.has(from) and floor.has(to) and to.is_beside(from) { part.has(to) }
      }
    }
}

// True if two cells are in the same pocket.
pub spec fn are_joined(floor: CellSet, a: Point, b: Point) -> Bool {
  opaque

  claim if result { floor.has(a) and floor.has(b) }

  floor.has(a) and floor.has(b) and every part: CellSet {
    if is_hollow(part, floor) { part.has(a) == part.has(b) }
  }
}

// True if a cell's pocket has enough cells, whatever lies beyond this floor.
pub spec fn is_large(floor: CellSet, min_cells: Int, p: Point) -> Bool {
  opaque

  every part: CellSet {
    if is_hollow(part, floor) and part.has(p) { part.size() >= min_cells }
  }
}

// True if a hollow has too few cells, and stays clear of a field's edges, so it can't go on.
pub spec fn is_tiny_hollow(part: CellSet, floor: CellSet, side: Int, min_cells: Int) -> Bool {
  is_hollow(part, floor) and part.size() < min_cells and every p: Point {
    if part.has(p) { p.is_between(1, side - 1) }
  }
}

pub spec fn is_tiny(floor: CellSet, side: Int, min_cells: Int, p: Point) -> Bool {
  opaque

  any part: CellSet { part.has(p) and is_tiny_hollow(part, floor, side, min_cells) }
}

// True if `left` is the floor without some of its tiny pockets.
pub spec fn is_thinned(floor: CellSet, left: CellSet, side: Int, min_cells: Int) -> Bool {
  opaque

  claim if result { is_hollow(left, floor) }

  is_hollow(left, floor) and every p: Point {
    if floor.has(p) and not left.has(p) { is_tiny(floor, side, min_cells, p) }
  }
}

// True if a cell has been filled, or needn't be.
pub spec fn is_settled(floor: CellSet, left: CellSet, min_cells: Int, p: Point) -> Bool {
  not left.has(p) or is_large(floor, min_cells, p)
}

// All the cells of a rectangle whose northwest one is (0, 0).
pub spec fn rows(width: Int, height: Int) -> CellSet {
  opaque

  claim every p: Point { result.has(p) == (0 <= p.x < width and 0 <= p.y < height) }
  claim width > 1024 or result.size() <= 1024 * max(height, 0)

  if height <= 0 { SpecSet<Point>() } else { rows(width, height - 1).union(row(width, height - 1)) }
}

spec fn row(width: Int, y: Int) -> CellSet {
  opaque

  claim every p: Point { result.has(p) == (0 <= p.x < width and p.y == y) }
  claim result.size() <= max(width, 0)

  if width <= 0 { SpecSet<Point>() } else { row(width - 1, y).with_key(Point { x: width - 1, y }) }
}

// The cells of a word, given where its westmost one is.
pub spec fn of_word(word: u32, west: Point) -> CellSet {
  opaque

  claim every p: Point {
    result.has(p) == (p.y == west.y and has_bit32(word, p.x - west.x))
  }

  claim result.size() == word.count_ones()

  of_low_bits(word, west, 32)
}

spec fn of_low_bits(word: u32, west: Point, count: Int) -> CellSet {
  opaque

  claim every p: Point {
    result.has(p) == (p.y == west.y and p.x - west.x < count and has_bit32(word, p.x - west.x))
  }

  claim if 0 <= count <= 32 { result.size() == low_bits(word, count).count_ones() }

  if count <= 0 { return SpecSet<Point>() }
  proof counts_a_bit(word, count - 1)
  rest = of_low_bits(word, west, count - 1)
  if has_bit32(word, count - 1) { rest.with_key(west.moved(count - 1, 0)) } else { rest }
}

spec fn low_bits(word: u32, count: Int) -> u32 {
  if count <= 0 { 0 } else if count >= 32 { word } else { word & ((u32(1) << count) - 1) }
}

proof fn counts_a_bit(word: u32, i: Int) {
  claim if 0 <= i < 32 {
    low_bits(word, i + 1).count_ones() == low_bits(word, i).count_ones() + Int(has_bit32(word, i))
  } by bits
}

pub proof fn sizes_add_up(a: CellSet, b: CellSet) {
  require every p: Point { not (a.has(p) and b.has(p)) }
  claim a.union(b).size() == a.size() + b.size()
}

pub proof fn part_is_no_larger(part: CellSet, whole: CellSet) {
  require every p: Point {
    if part.has(p) { whole.has(p) }
  }

  claim part.size() <= whole.size()
  claim every p: Point {
    if whole.has(p) and not part.has(p) { part.size() < whole.size() }
  } by {
    prove whole.without(p).has_all(part)
  }
}

pub proof fn joins_spread(floor: CellSet, start: Point) {
  claim floor.has(start) == are_joined(floor, start, start)

  claim every from: Point {
    every to: Point {
      if are_joined(floor, start, from) and floor.has(to) and to.is_beside(from) {
        are_joined(floor, start, to)
      }
    }
  }
}

// A word's cell is joined to the start, if each one is or else has another at `step` from it.
pub proof fn joins_along_a_word(
  floor: CellSet,
  start: Point,
  west: Point,
  word: u32,
  step: Int,
  i: Int,
) {
  require step == 1 or step == -1, has_bit32(word, i)
  require every j in 0..32 {
    if has_bit32(word, j) {
      floor.has(west.moved(j, 0))
        and (are_joined(floor, start, west.moved(j, 0)) or has_bit32(word, j + step))
    }
  }

  decreases if step == 1 { 32 - i } else { i }
  claim are_joined(floor, start, west.moved(i, 0))

  if not are_joined(floor, start, west.moved(i, 0)) {
    joins_along_a_word(floor, start, west, word, step, i + step)
  }
}

proof fn hollow_of_less(part: CellSet, floor: CellSet, less: CellSet) {
  require is_hollow(part, floor),
    every p: Point {
      if less.has(p) { floor.has(p) }
    }

  claim is_hollow(part.intersection(less), less) and part.intersection(less).size() <= part.size()
}

proof fn hollow_of_a_hollow(part: CellSet, left: CellSet, floor: CellSet) {
  require is_hollow(part, left), is_hollow(left, floor)
  claim is_hollow(part, floor)
}

pub proof fn joined_in_more(less: CellSet, floor: CellSet, start: Point) {
  require every p: Point {
    if less.has(p) { floor.has(p) }
  }

  claim every p: Point {
    if are_joined(less, start, p) { are_joined(floor, start, p) }
  } by {
    prove every part: CellSet {
      if is_hollow(part, floor) { part.has(start) == part.has(p) }
    } by {
      hollow_of_less(part, floor, less)
    }
  }
}

pub proof fn many_are_large(floor: CellSet, min_cells: Int, start: Point, seen: CellSet) {
  require seen.size() >= min_cells,
    every p: Point {
      if seen.has(p) { are_joined(floor, start, p) }
    }

  claim is_large(floor, min_cells, start)

  prove every part: CellSet {
    if is_hollow(part, floor) and part.has(start) { part.size() >= min_cells }
  } by {
    part_is_no_larger(seen, part)
  }
}

pub proof fn joined_are_alike(floor: CellSet, min_cells: Int, start: Point) {
  claim every p: Point {
    if are_joined(floor, start, p) {
      is_large(floor, min_cells, p) == is_large(floor, min_cells, start)
    }
  }
}

pub proof fn thins_nothing(floor: CellSet, left: CellSet, side: Int, min_cells: Int) {
  require every p: Point { left.has(p) == floor.has(p) }
  claim is_thinned(floor, left, side, min_cells)
}

pub proof fn fills_a_hollow(
  floor: CellSet,
  before: CellSet,
  after: CellSet,
  part: CellSet,
  side: Int,
  min_cells: Int,
) {
  require is_thinned(floor, before, side, min_cells), is_tiny_hollow(part, floor, side, min_cells)
  require every p: Point { after.has(p) == (before.has(p) and not part.has(p)) }
  claim is_thinned(floor, after, side, min_cells)
}

pub proof fn thinning_keeps_sizes(floor: CellSet, left: CellSet, min_cells: Int) {
  require is_hollow(left, floor)
  claim every p: Point {
    if left.has(p) {
      is_large(left, min_cells, p) == is_large(floor, min_cells, p)
    }
  } by {
    prove every part: CellSet {
      if is_large(left, min_cells, p) and is_hollow(part, floor) and part.has(p) {
        part.size() >= min_cells
      }
    } by {
      hollow_of_less(part, floor, left)
    }
  }
}

pub proof fn thins_further(
  floor: CellSet,
  before: CellSet,
  after: CellSet,
  side: Int,
  min_cells: Int,
) {
  require is_thinned(floor, before, side, min_cells), is_thinned(before, after, side, min_cells)
  claim is_thinned(floor, after, side, min_cells)
  claim every p: Point {
    if is_settled(floor, before, min_cells, p) or is_settled(before, after, min_cells, p) {
      is_settled(floor, after, min_cells, p)
    }
  }

  hollow_of_a_hollow(after, before, floor)
  thinning_keeps_sizes(floor, before, min_cells)
}

// How many cells lie between a cell and the nearest edge of a field.
pub spec fn depth(p: Point, side: Int) -> Int {
  min(min(p.x, side - 1 - p.x), min(p.y, side - 1 - p.y))
}

// A pocket that gets from some depth to the edge has a cell at each depth on the way.
pub proof fn crosses_each_depth(
  floor: CellSet,
  part: CellSet,
  side: Int,
  start: Point,
  end: Point,
  count: Int,
) {
  require is_hollow(part, floor),
    part.has(start),
    are_joined(floor, start, end),
    depth(end, side) <= 0,
    0 <= count <= depth(start, side) + 1
  claim shallower(part, side, count).size() >= count

  if count > 0 {
    crosses_each_depth(floor, part, side, start, end, count - 1)

    // Otherwise the deeper cells would be a hollow that has the start, and not the end.
    prove any p: Point { part.has(p) and depth(p, side) == count - 1 }
    part_is_no_larger(shallower(part, side, count - 1), shallower(part, side, count))
  }
}

pub spec fn shallower(cells: CellSet, side: Int, limit: Int) -> CellSet {
  opaque

  claim result.size() <= cells.size()
  claim every p: Point { result.has(p) == (cells.has(p) and depth(p, side) < limit) }

  cells.filter(p => depth(p, side) < limit)
}
