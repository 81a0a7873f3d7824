import ./plain
import ./samples
import ./terrain { Terrain }

fn border_at(terrain: Terrain, x: Int, y: Int) -> Border {
  Border.of(terrain.around(x, y), terrain.seed, x, y, terrain.player_width)
}

test "neighbors agree about the seam between them" (seed: u64, x: Int, y: Int) {
  terrain = Terrain.new(seed, samples.recipe(seed))
  here = border_at(terrain, x, y)
  expect here.east == border_at(terrain, x +% 1, y).west
  expect here.south == border_at(terrain, x, y +% 1).north
}

fn is_set(word: u64, at: Int) -> Bool { 0 <= at < 64 and (word >> at) & 1 == 1 }

// Returns how many cells the run of floor at a cell has, or 0 if it's rock.
fn run_length(word: u64, at: Int) -> Int {
  if not is_set(word, at) { return 0 }
  var start = at, end = at
  while is_set(word, start - 1) { start -= 1 }
  while is_set(word, end) { end += 1 }
  end - start
}

test "no opening is too narrow" (floor: u64, start: Bool, end: Bool, width: PlayerWidth, key: u64) {
  open = openings(floor, start, end, width, key)
  for at in 0..64 { expect not is_set(open, at) or run_length(open, at) >= width }
}

test "the openings are where the player could cross the terrain" {
  expect openings(0b1111_0110_1110, false, false, 3, 0) == 0b1111_0000_1110
}

test "a closed corner cuts an opening short, and an open one lengthens it" {
  expect openings(0b1111, false, false, 3, 0) == 0b1110
  expect openings(0b1, true, false, 3, 0) == 0b1111
  expect openings(1 << 63, false, true, 3, 0) == 0b1111 << 60
}

test "a seam with no way across gets a door, anywhere between the corners" {
  expect openings(0b0110, false, false, 3, 0) == 0b1110
  expect openings(0, false, false, 3, u64.max_value()) == 0b0111 << 60
  expect openings(0, false, false, 62, each(0, u64.max_value())) == u64.max_value() ^ 1 ^ (1 << 63)
}

test "each side is read from its own two lines of terrain" (seed: u64) {
  cells = plain.random_cells(seed, ringed_side, 80)
  border = Border.of(plain.field_of(cells), seed, 0, 0, 1)
  for at in 2..62 {
    expect is_set(border.north, at) == (cells[0][at + 1] and cells[1][at + 1])
    expect is_set(border.south, at) == (cells[64][at + 1] and cells[65][at + 1])
    expect is_set(border.west, at) == (cells[at + 1][0] and cells[at + 1][1])
    expect is_set(border.east, at) == (cells[at + 1][64] and cells[at + 1][65])
  }
}
