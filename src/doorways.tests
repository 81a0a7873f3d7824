import random
import ./plain
import ./samples

// The widest player that a vault can suit has 20 cells, with 21 on each side.
type VisitorWidth = Int where 1 <= it <= 20

test "a vault is set in as the plain version's is, and the player can get to all the floor" (
  seed: u64,
  width: VisitorWidth,
) {
  var rng = random.new(~seed), rooms = [u64(0); 64]
  for _ in 0..rng.below(60) {
    (x, y) = (1 + rng.below(62 - width), 1 + rng.below(62 - width))
    for edit row in rooms[y..y + width + 1] { row |= runs.span(x, x + width + 1) }
  }

  drawn = plain.drawn(samples.drawing(seed, width).join("\n"))
  west = width + 1 + rng.below(63 - 2 * width - drawn[0].size)
  north = width + 1 + rng.below(63 - 2 * width - drawn.size)
  vault_area = Area { west, north, east: west + drawn[0].size, south: north + drawn.size }
  inside = plain.square(64, (x, y) => drawn.get(y - north)?.get(x - west) else false)

  floor =
    plain.cells_of_rows(connected_around(rooms, vault_area, plain.rows_of(inside), width, seed))
  expect floor == plain.with_vault(plain.cells_of_rows(rooms), drawn, west, north, width, seed)
  expect plain.coverable(floor, width) == floor
  expect plain.walkable_regions(floor, width).size == 1
}
