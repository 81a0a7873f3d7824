import ./plain { Cells }

type MinCells = Int where 1 <= it <= 40
type FloorPercent = Int where 30 <= it <= 70

fn filled_within(cells: Cells, min_cells: Int, margin: Int) -> Cells? {
  var made = plain.field_of(cells)
  if fill_tiny(edit made, min_cells, margin) { plain.cells_of(made) } else { none }
}

fn fill_within_reach(cells: Cells, min_cells: Int) -> Cells {
  filled_within(cells, min_cells, reach(min_cells)) else panic("the reach wasn't enough")
}

// The plain version is given more of the world, so this also shows that the reach is enough.
test "it fills what the plain version fills" (
  seed: u64,
  min_cells: MinCells,
  percent: FloorPercent,
) {
  world = plain.random_cells(seed, 100, percent)
  filled = fill_within_reach(plain.cropped(world, 4), min_cells)
  expected = plain.cropped(plain.without_tiny_pockets(world, min_cells), 4 + reach(min_cells))
  expect filled == expected
}

// A line of floor that starts at the edge of the middle 31 by 31 cells, and leads away from them.
fn line_into_margin(margin: Int, length: Int, dx: Int, dy: Int) -> Cells {
  middle = margin + 15
  var cells = plain.square(2 * middle + 1, (_, _) => false)
  for step in 15..15 + length { cells[middle + step * dy][middle + step * dx] = true }
  cells
}

test "a straight pocket is kept only if it's long enough, though just its tip is in the result" {
  min_cells = each(2, 33, 64, 65, 66)
  (dx, dy) = each((1, 0), (-1, 0), (0, 1), (0, -1))
  length = each(min_cells - 1, min_cells)
  filled = fill_within_reach(line_into_margin(reach(min_cells), length, dx, dy), min_cells)
  expect filled == line_into_margin(0, Int(length == min_cells), dx, dy)
}

test "cells that only touch at a corner are separate pockets" {
  checkers = plain.square(70, (x, y) => (x + y) % 2 == 0)
  expect fill_within_reach(checkers, 2) == plain.square(68, (_, _) => false)
}

test "with a narrower margin, it gives the same answer or none" (seed: u64, min_cells: MinCells) {
  world = plain.random_cells(seed, 120, 30 + Int(seed % 40))
  expected = plain.cropped(plain.without_tiny_pockets(world, min_cells), 42)
  for margin in 1..20 {
    if filled_within(plain.cropped(world, 42 - margin), min_cells, margin) is some(filled) {
      expect filled == expected
    }
  }
}

test "a pocket that leaves the field is settled only if enough of it shows" {
  (dx, dy) = each((1, 0), (-1, 0), (0, 1), (0, -1))
  margin = each(3, 40)
  cells = line_into_margin(margin, margin + 1, dx, dy)
  expect filled_within(cells, margin + 1, margin) is not none
  expect filled_within(cells, margin + 2, margin) is none
}
