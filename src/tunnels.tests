import random
import ./plain
import ./runs

type SmallWidth = Int where 1 <= it <= 12

// Square rooms that just hold the player, and keep off the outermost cells.
fn scattered_rooms(seed: u64, count: Int, width: Int) -> Rows {
  var rng = random.new(seed), floor = [u64(0); 64]
  for _ in 0..count {
    (x, y) = (1 + rng.below(63 - width), 1 + rng.below(63 - width))
    for edit row in floor[y..y + width] { row |= runs.span(x, x + width) }
  }

  floor
}

fn region_count(floor: Rows, width: Int) -> Int {
  plain.walkable_regions(plain.cells_of_rows(floor), width).size
}

test "all the rooms are joined, and none is lost" (seed: u64, count: u8, width: SmallWidth) {
  rooms = scattered_rooms(seed, 1 + Int(count), width)
  floor = connected(rooms, width, seed)
  expect region_count(floor, width) == 1
  expect floor[0] == 0 and floor[63] == 0
  for y in 0..64 {
    expect rooms[y] & ~floor[y] == 0 and floor[y] & (1 | (1 << 63)) == 0
  }
}

test "the tunnels are the plain version's" (seed: u64, width: PlayerWidth) {
  rooms = scattered_rooms(seed, 2 + Int(seed % 7), width)
  expected = plain.connected(plain.cells_of_rows(rooms), width, seed)
  expect plain.cells_of_rows(connected(rooms, width, seed)) == expected
}

// The search skips waves when it starts or ends in the rim, so each of these rooms is in or near
// it.
fn rooms_by_the_sides(seed: u64, count: Int, width: Int) -> Rows {
  var rng = random.new(seed), floor = [u64(0); 64]
  for _ in 0..count {
    (along, inset) = (1 + rng.below(63 - width), rng.below(10))
    across = if rng.below(2) == 0 { 1 + inset } else { 63 - width - inset }
    (x, y) = if rng.below(2) == 0 { (along, across) } else { (across, along) }
    for edit row in floor[y..y + width] { row |= runs.span(x, x + width) }
  }

  floor
}

test "so are those between rooms by the sides, though waves are skipped" (
  seed: u64,
  width: SmallWidth,
) {
  rooms = rooms_by_the_sides(seed, 2 + Int(seed % 4), width)
  expected = plain.connected(plain.cells_of_rows(rooms), width, seed)
  expect plain.cells_of_rows(connected(rooms, width, seed)) == expected
}

test "floor that's joined already is left as it is" (seed: u64, width: SmallWidth) {
  joined = connected(scattered_rooms(seed, 20, width), width, seed)
  expect connected(joined, width, seed +% 1) == joined
}

test "rooms that overlap at a corner are opened up, with very little digging" {
  var floor = [u64(0); 64]
  floor[10..13].fill(runs.span(10, 13))
  for edit row in floor[12..15] { row |= runs.span(12, 15) }
  expect region_count(floor, 3) == 2
  floor = connected(floor, 3, u64(each(0..20)))
  expect region_count(floor, 3) == 1
  expect floor.sum(row => row.count_ones()) <= 17 + 12
}

test "a checkerboard, which has the most pockets, is joined" {
  checkers = plain.square(63, (x, y) => x > 0 and y > 0 and (x + y) % 2 == 0)
  floor = connected(plain.rows_of(checkers), 1, 0)
  expect region_count(floor, 1) == 1
}

test "the longest tunnel along the rim is dug, for a player with few inner places or none" {
  width = each(49..=52)
  far = 63 - width
  rooms = plain.square(64, (x, y) => {
    (1 <= min(x, y) and max(x, y) <= width) or (far <= min(x, y) and max(x, y) < 63)
  })

  floor = connected(plain.rows_of(rooms), width, 1)
  expect plain.cells_of_rows(floor) == plain.connected(rooms, width, 1)
}

// The widest player that can walk around anything.
type RoamingWidth = Int where 1 <= it <= 30

test "tunnels go around an area, as the plain version's do" (seed: u64, width: RoamingWidth) {
  var rng = random.new(~seed)
  (start, end) = (width + 1, 63 - width)
  (west, north) = (start + rng.below(end - start), start + rng.below(end - start))
  (east, south) = (end - rng.below(end - west), end - rng.below(end - north))
  vault_area = Area { west, north, east, south }

  var rooms = scattered_rooms(seed, 30, width)
  for edit row in rooms[north..south] { row &= ~runs.span(west, east) }
  cells = plain.coverable(plain.cells_of_rows(rooms), width)

  floor = connected(plain.rows_of(cells), width, seed, vault_area)
  expect floor[north..south].all(row => row & runs.span(west, east) == 0)
  expect plain.cells_of_rows(floor) == plain.connected(cells, width, seed, vault_area)
}

test "the longest tunnel around the largest area is dug" {
  width = each(1, 2, 6, 7, 30)
  (start, end) = (width + 1, 63 - width)
  vault_area = Area { west: start, north: start, east: end, south: end }
  rooms = plain.square(64, (x, y) => {
    (1 <= min(x, y) and max(x, y) < start) or (end <= min(x, y) and max(x, y) < 63)
  })

  floor = connected(plain.rows_of(rooms), width, 1, vault_area)
  expect plain.cells_of_rows(floor) == plain.connected(rooms, width, 1, vault_area)
}
