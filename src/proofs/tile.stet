// Lemmas for the claims on tiles.
part of tile

proof fn overlap_by_words(a: Tile, b: Tile) {
  claim (any p: Point { has(a, p) and has(b, p) }) == any v in 0..8 {
    any k in 0..8 { a[v][k] & b[v][k] != 0 }
  }

  prove every v in 0..8 {
    every k in 0..8 {
      if a[v][k] & b[v][k] != 0 {
        any p: Point { has(a, p) and has(b, p) }
      }
    }
  } by {
    p = Point { x: (a[v][k] & b[v][k]).trailing_zeros(), y: 8 * k + v }
    prove has(a, p) and has(b, p)
  }

  prove every p: Point {
    if has(a, p) and has(b, p) { a[p.y % 8][p.y / 8] & b[p.y % 8][p.y / 8] != 0 }
  }
}

spec fn neighbors_in_row(tile: Tile, y: Int) -> u64 {
  row = row_at(tile, y)
  row_at(tile, y - 1) | row_at(tile, y + 1) | (row +% row) | (row >> 1)
}

proof fn neighbors_by_rows(tile: Tile, near: Tile) {
  require every v in 0..8 {
    every k in 0..8 { near[v][k] == neighbors_in_row(tile, 8 * k + v) }
  }

  claim every p: Point {
    has(near, p) == (p.is_between(0, 64) and is_next_to(tile, p))
  } by {
    // First the cell's row is found among the vectors, and then its bit in that row.
    prove if 0 <= p.y < 64 { row_at(near, p.y) == neighbors_in_row(tile, p.y) }
    neighbor_bits(row_at(tile, p.y - 1), row_at(tile, p.y), row_at(tile, p.y + 1), p.x)
  }
}

proof fn neighbor_bits(north: u64, row: u64, south: u64, x: Int) {
  claim has_bit(north | south | (row +% row) | (row >> 1), x)
    == (0 <= x < 64
      and (has_bit(north, x) or has_bit(south, x) or has_bit(row, x - 1) or has_bit(row, x + 1)))
}

spec fn are_four_set(tile: Tile, p: Point) -> Bool {
  has(tile, p)
    and has(tile, p.moved(1, 0))
    and has(tile, p.moved(0, 1))
    and has(tile, p.moved(1, 1))
}

spec fn is_one_of_four_set(tile: Tile, p: Point) -> Bool {
  has(tile, p)
    or has(tile, p.moved(-1, 0))
    or has(tile, p.moved(0, -1))
    or has(tile, p.moved(-1, -1))
}

proof fn shrunk_bits(a: u64, b: u64, x: Int) {
  claim has_bit((a & b) & ((a & b) >> 1), x)
    == (has_bit(a, x) and has_bit(b, x) and has_bit(a, x + 1) and has_bit(b, x + 1))
}

proof fn grown_bits(a: u64, b: u64, x: Int) {
  claim has_bit((a | b) | ((a | b) <<% 1), x)
    == (0 <= x < 64 and (has_bit(a, x) or has_bit(b, x) or has_bit(a, x - 1) or has_bit(b, x - 1)))
}

proof fn row_is_within(a: Tile, b: Tile, y: Int) {
  require is_within(a, b)
  claim row_at(a, y) & ~row_at(b, y) == 0

  p = Point { x: (row_at(a, y) & ~row_at(b, y)).trailing_zeros(), y }
  prove if has(a, p) { has(b, p) }
}

proof fn walks_in_each_row(open: Tile, starts: Tile, made: Tile, from: Int) {
  require every y in 0..64 {
    runs.walks(row_at(open, y), row_at(starts, y), row_at(made, y), from)
  }

  claim is_within(made, open) and grows_from(starts, made)
  claim every p: Point {
    if has(open, p) and has(starts, p.moved(from, 0)) { has(made, p) }
  }

  prove every piece: Tile {
    if regions.is_sealed(piece, made) and is_within(starts, piece) { is_within(made, piece) }
  } by {
    prove every p: Point {
      if has(made, p) { has(piece, p) }
    } by {
      prove every x in 0..63 { runs.is_sealed_at(row_at(piece, p.y), row_at(made, p.y), x) } by {
        (here, east) = (Point { x, y: p.y }, Point { x: x + 1, y: p.y })
        prove if has(made, here) and has(made, east) { has(piece, here) == has(piece, east) }
      }

      row_is_within(starts, piece, p.y)
    }
  }
}

// True if `rows` has at least the first tile's cells and at most the second's, in one row of each
// band.
spec fn lies_between(least: Tile, rows: Words, most: Tile, row: Int) -> Bool {
  every p: Point {
    if (p.y - row) % 8 == 0 and 0 <= p.y - row < 64 {
      is_set = has_bit(rows[(p.y - row) / 8], p.x)
      (is_set or not has(least, p)) and (has(most, p) or not is_set)
    } else {
      true
    }
  }
}

// Each of a vector's rows takes the open cells of the row that's `from` rows south of it.
proof fn enters_rows(
  open: Tile,
  starts: Tile,
  before: Tile,
  after: Tile,
  v: Int,
  rows: Words,
  from: Int,
) {
  require 0 <= v < 8, from == 1 or from == -1
  require is_within(before, open),
    grows_from(starts, before),
    lies_between(starts, rows, before, v + from)
  require every other in 0..8 { other == v or after[other] == before[other] }
  require every k in 0..8 { after[v][k] == before[v][k] | (open[v][k] & rows[k]) }
  claim is_within(before, after), is_within(after, open), grows_from(starts, after)
  claim every p: Point {
    if p.y % 8 == v and has(open, p) and has(starts, p.moved(0, from)) { has(after, p) }
  }

  prove every p: Point {
    has(after, p)
      == (has(before, p) or (has(open, p) and p.y % 8 == v and has_bit(rows[p.y / 8], p.x)))
  }

  prove every p: Point {
    if has(after, p) { has(before, p) or has(before, p.moved(0, from)) }
  }
}

pub proof fn rows_have_one_tile(rows: Rows) {
  claim every cells: Tile {
    if is_of_rows(cells, rows) { cells == of_rows(rows) }
  } by {
    same_cells(cells, of_rows(rows))
  }
}

pub proof fn same_cells(a: Tile, b: Tile) {
  require every p: Point { has(a, p) == has(b, p) }
  claim a == b

  prove every v in 0..8 {
    every k in 0..8 { a[v][k] == b[v][k] }
  } by {
    row_is_within(a, b, 8 * k + v)
    row_is_within(b, a, 8 * k + v)
  }
}
