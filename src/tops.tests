import ./plain

test "the tops are the runs inside the margin that have no floor just north" (seed: u64) {
  (side, margin) = each((84, 9), (97, 1), (128, 32), (140, 37))
  world = plain.random_cells(seed, side, Int(seed % 101))
  cells = plain.cropped(world, margin)
  var expected = List<(Int, Int)>()
  for y, row in cells {
    for run in plain.regions([row]) {
      if y == 0 or run.all(((x, _)) => not cells[y - 1][x]) {
        expected.push((margin + y, margin + run[0].0 + run.size - 1))
      }
    }
  }

  expect inside(plain.field_of(world), margin).map(top => (Int(top.y), Int(top.x))).sorted()
    == expected
}
