test "moving the view shows the same cave, across the seams at the origin" {
  style = each(Style.all)
  whole = draw(Options { style, x: -20, y: -10, columns: 40, lines: 10 })
  corner = draw(Options { style, x: -5, y: -4, columns: 25, lines: 7 })
  expect corner.map(line => line.char_list()) == whole[3..].map(line => copy line.char_list()[15..])
}

test "each style takes the widest player" {
  expect draw(Options { style: each(Style.all), player_width: 62, lines: 1 }).size == 1
}

test "--vaults shows the start's mark, in either half of a line" {
  view = Options { vaults: true, x: 30, y: i32(each(30, 31)), columns: 3, lines: 1 }
  expect draw(Options { ..view, player_width: each(1..=4) }) == ["█S█"]
  expect not draw(Options { ..view, vaults: false })[0].has('S')
}

test "it shows a shrine's marks too" {
  shown = draw(Options { vaults: true }).join("")
  expect shown.has('A') and shown.has('B')
}

test "it says which vault is too narrow for a wider player" {
  expect draw(Options { vaults: true, player_width: 5 }) fails caves.VaultRefused {
    name: "start",
    reason: :too_narrow,
  }
}
