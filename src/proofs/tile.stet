// Lemmas for the claims on tiles.
part of tile

proof fn overlap_by_words(a: Tile, b: Tile) {
  claim (any p: Point { has(a, p) and has(b, p) }) == any v in 0..8 {
    any k in 0..8 { a[v][k] & b[v][k] != 0 }
  }

  prove every v in 0..8 {
    every k in 0..8 {
      if a[v][k] & b[v][k] != 0 {
        any p: Point { has(a, p) and has(b, p) }
      }
    }
  } by {
    p = Point { x: (a[v][k] & b[v][k]).trailing_zeros(), y: 8 * k + v }
    prove has(a, p) and has(b, p)
  }

  prove every p: Point {
    if has(a, p) and has(b, p) { a[p.y % 8][p.y / 8] & b[p.y % 8][p.y / 8] != 0 }
  }
}

proof fn neighbor_bits(north: u64, row: u64, south: u64, x: Int) {
  claim has_bit(north | south | (row +% row) | (row >> 1), x)
    == (0 <= x < 64
      and (has_bit(north, x) or has_bit(south, x) or has_bit(row, x - 1) or has_bit(row, x + 1)))
}

proof fn larger_square_fits(floor: Tile, size: Int, p: Point) {
  require size >= 1
  claim fits(floor, size + 1, p)
    == (fits(floor, size, p)
      and fits(floor, size, p.moved(1, 0))
      and fits(floor, size, p.moved(0, 1))
      and fits(floor, size, p.moved(1, 1)))
}

proof fn larger_square_covers(places: Tile, size: Int, p: Point) {
  require size >= 1
  claim is_covered(places, size + 1, p)
    == (is_covered(places, size, p)
      or is_covered(places, size, p.moved(-1, 0))
      or is_covered(places, size, p.moved(0, -1))
      or is_covered(places, size, p.moved(-1, -1)))
}

spec fn are_four_set(tile: Tile, p: Point) -> Bool {
  has(tile, p)
    and has(tile, p.moved(1, 0))
    and has(tile, p.moved(0, 1))
    and has(tile, p.moved(1, 1))
}

spec fn is_one_of_four_set(tile: Tile, p: Point) -> Bool {
  has(tile, p)
    or has(tile, p.moved(-1, 0))
    or has(tile, p.moved(0, -1))
    or has(tile, p.moved(-1, -1))
}

proof fn shrunk_bits(a: u64, b: u64, x: Int) {
  claim has_bit((a & b) & ((a & b) >> 1), x)
    == (has_bit(a, x) and has_bit(b, x) and has_bit(a, x + 1) and has_bit(b, x + 1))
}

proof fn grown_bits(a: u64, b: u64, x: Int) {
  claim has_bit((a | b) | ((a | b) <<% 1), x)
    == (0 <= x < 64 and (has_bit(a, x) or has_bit(b, x) or has_bit(a, x - 1) or has_bit(b, x - 1)))
}
