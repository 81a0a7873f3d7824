import ./noise
import ./plain

test "the player's places and what they cover are the plain version's" (
  seed: u64,
  width: PlayerWidth,
) {
  // About one cell of rock in each square of the player's size, so that some places are free.
  cells = plain.square(64, (x, y) => noise.word(seed, 64 * y + x) % u64(width * width + 1) != 0)
  found = places(of_rows(plain.rows_of(cells)), width)
  expect to_rows(found) == plain.rows_of(plain.standing_places(cells, width))
  expect to_rows(covered(found, width)) == plain.rows_of(plain.coverable(cells, width))
}

test "a flood reaches its own region and no other" (seed: u64) {
  cells = plain.random_cells(seed, 64, 60)
  region = plain.regions(cells).max_by(each => each.size) else panic("there's no floor")
  var expected = [u64(0); 64]
  for (x, y) in region { expected[y] |= u64(1) << x }
  (start_x, start_y) = region[region.size / 2]
  var reached = of_cell(64 * start_y + start_x)
  flood(of_rows(plain.rows_of(cells)), edit reached)
  expect to_rows(reached) == expected
}

test "first looks by rows, and then by columns" {
  var cells = [u64(0); 64]
  expect first(of_rows(cells)) is none
  cells[9] = 0b1100
  cells[10] = 1
  expect first(of_rows(cells)) == 64 * 9 + 2
}
