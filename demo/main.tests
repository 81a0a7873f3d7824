test "moving the view shows the same cave, across the seams at the origin" {
  style = each(Style.all)
  whole = draw(Options { style, x: -20, y: -10, columns: 40, lines: 10 })
  corner = draw(Options { style, x: -5, y: -4, columns: 25, lines: 7 })
  expect corner.map(line => line.char_list()) == whole[3..].map(line => copy line.char_list()[15..])
}

test "each style takes the widest player" {
  expect draw(Options { style: each(Style.all), player_width: 62, lines: 1 }).size == 1
}
