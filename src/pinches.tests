import random
import ./plain { Cells }

// Rectangles of floor, which are mostly a little wider or narrower than the player.
fn rooms(seed: u64, side: Int, width: Int) -> Cells {
  var rng = random.new(seed), cells = plain.square(side, (_, _) => false)
  for _ in 0..side * side / (8 * width * width) + 4 {
    (x, y) = (rng.below(side), rng.below(side))
    (right, bottom) = (x + 1 + rng.below(3 * width), y + 1 + rng.below(3 * width))
    for edit row in cells[y..min(bottom, side)] { row[x..min(right, side)].fill(true) }
  }

  cells
}

fn widened(cells: Cells, width: PlayerWidth) -> Cells {
  plain.after_step(cells, (edit made) => widen(edit made, width))
}

fn expect_plain_answer(world: Cells, width: PlayerWidth) {
  wider = widened(plain.cropped(world, 3), width)
  expect wider == plain.cropped(plain.widened(world, width), 3 + reach(width))
}

type SmallWidth = Int where 1 <= it <= 9

test "it widens what the plain version widens" (seed: u64, width: SmallWidth) {
  expect_plain_answer(rooms(seed, 100, width), width)
}

test "it does so for the widest players" {
  expect_plain_answer(rooms(each(1, 2), 230, 30), each(31, 32, 33, 61, 62))
}

test "afterward the player can cover all of the floor" (seed: u64, width: SmallWidth) {
  wider = widened(rooms(seed, 100, width), width)
  expect plain.cropped(plain.coverable(wider, width), width) == plain.cropped(wider, width)
}

test "a crack is widened, and the rooms at its ends are left alone" {
  before = plain.drawn("""
    ###########
    ###########
    ###########
    ....###....
    ....###....
    ...........
    ....###....
    ....###....
    ###########
    ###########
    ###########
    """)

  after = plain.drawn("""
    #######
    ..###..
    .......
    .......
    .......
    ..###..
    #######
    """)

  expect widened(before, 2) == after
}
