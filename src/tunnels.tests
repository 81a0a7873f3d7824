import random
import ./plain

type SmallWidth = Int where 1 <= it <= 12

// Square rooms that just hold the player, and keep off the outermost cells.
fn scattered_rooms(seed: u64, count: Int, width: Int) -> Tile {
  var rng = random.new(seed), floor = tile.empty
  for _ in 0..count {
    (x, y) = (1 + rng.below(63 - width), 1 + rng.below(63 - width))
    for edit row in floor[y..y + width] { row |= runs.span(x, x + width) }
  }

  floor
}

fn region_count(floor: Tile, width: Int) -> Int {
  plain.regions(plain.standing_places(plain.cells_of_tile(floor), width)).size
}

test "all the rooms are joined, and none is lost" (seed: u64, count: u8, width: SmallWidth) {
  rooms = scattered_rooms(seed, 1 + Int(count), width)
  var floor = copy rooms
  connect(edit floor, width, seed)
  expect region_count(floor, width) == 1
  expect floor[0] == 0 and floor[63] == 0
  for y in 0..64 {
    expect rooms[y] & ~floor[y] == 0 and floor[y] & (1 | (1 << 63)) == 0
  }
}

test "the tunnels are the plain version's" (seed: u64, width: PlayerWidth) {
  var floor = scattered_rooms(seed, 2 + Int(seed % 7), width)
  expected = plain.connected(plain.cells_of_tile(floor), width, seed)
  connect(edit floor, width, seed)
  expect plain.cells_of_tile(floor) == expected
}

test "floor that's joined already is left as it is" (seed: u64, width: SmallWidth) {
  var floor = scattered_rooms(seed, 20, width)
  connect(edit floor, width, seed)
  joined = floor
  connect(edit floor, width, seed +% 1)
  expect floor == joined
}

test "rooms that overlap at a corner are opened up, with very little digging" {
  var floor = tile.empty
  floor[10..13].fill(runs.span(10, 13))
  for edit row in floor[12..15] { row |= runs.span(12, 15) }
  expect region_count(floor, 3) == 2
  connect(edit floor, 3, u64(each(0..20)))
  expect region_count(floor, 3) == 1
  expect floor.sum(row => row.count_ones()) <= 17 + 12
}

test "a checkerboard, which has the most pockets, is joined" {
  checkers = plain.square(63, (x, y) => x > 0 and y > 0 and (x + y) % 2 == 0)
  var floor = plain.tile_of(checkers)
  connect(edit floor, 1, 0)
  expect region_count(floor, 1) == 1
}
