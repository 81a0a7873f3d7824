// The words that claims use for where a cell is.

pub spec data Point { x: Int, y: Int }

pub spec fn Point.moved(self, east: Int, south: Int) -> Point {
  Point { x: @x + east, y: @y + south }
}

// True if the two cells share a side.
pub spec fn Point.is_beside(self, other: Point) -> Bool {
  (@y == other.y and (@x == other.x + 1 or @x == other.x - 1))
    or (@x == other.x and (@y == other.y + 1 or @y == other.y - 1))
}

// True if both of its coordinates are in start..end.
pub spec fn Point.is_between(self, start: Int, end: Int) -> Bool {
  start <= @x < end and start <= @y < end
}

// True if it's in the square that has this northwest cell.
pub spec fn Point.is_in_square(self, corner: Point, side: Int) -> Bool {
  corner.x <= @x < corner.x + side and corner.y <= @y < corner.y + side
}

// How many steps along x or y it takes to get to another cell.
pub spec fn Point.distance(self, other: Point) -> Int {
  max(@x - other.x, other.x - @x) + max(@y - other.y, other.y - @y)
}

// True if neither of its coordinates is further than this from the other cell's.
pub spec fn Point.is_within(self, radius: Int, other: Point) -> Bool {
  other.x - radius <= @x <= other.x + radius and other.y - radius <= @y <= other.y + radius
}

// True if it's in the rectangle that has these two cells at opposite corners.
pub spec fn Point.is_in_box(self, a: Point, b: Point) -> Bool {
  min(a.x, b.x) <= @x <= max(a.x, b.x) and min(a.y, b.y) <= @y <= max(a.y, b.y)
}
