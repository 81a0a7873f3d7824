import ./plain { Cells }

fn applied(cells: Cells, rule: Rule) -> Cells {
  plain.after_step(cells, (edit made) => apply(edit made, [rule]))
}

test "each rule is the plain version's on every 3 by 3 block" {
  rule = each(Rule.all)
  for block in 0..512 {
    cells = plain.square(3, (x, y) => (block >> (3 * y + x)) & 1 == 1)
    expect applied(cells, rule) == plain.after_pass(cells, rule)
  }
}

test "neighbors are counted across the boundaries between words" {
  (rule, percent) = each((Rule.smooth, 50), (Rule.melt, 50), (Rule.grow, 8), (Rule.shrink, 92))
  cells = plain.random_cells(5, each(2, 64, 65, 66, 67, 131), percent)
  expect applied(cells, rule) == plain.after_pass(cells, rule)
}
