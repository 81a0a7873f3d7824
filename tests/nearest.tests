// Placing the player, as a game sees it.
import caves { Cave, Chunk, Layer, Layers, Offset, Opening, Pin, Recipe, Scatter, Side, Vault }
import ./helpers {
  chunk_with, floor_count, hall_rows, is_in, pin_at, position_of, recipe_and_drawing, scatter,
  shrine_pin, solid_rock, vault_of,
}
import /src/plain
import /src/samples

fn start_room() -> Vault {
  Vault.new("start", ["#...###", "#.....#", "#.....#", "#.....#", "#....S#", "#######"])
}

fn cave_with_start(player_width: Int) -> Cave {
  pin = Pin { vault: start_room(), chunk_x: 4, chunk_y: 0, x: 20, y: 30 }
  Cave.with_vaults(2027, Recipe { player_width }, [pin])
}

test "a player who starts at a vault's mark stands on it" {
  expect cave_with_start(3).chunk(4, 0).nearest_place(25, 34) == (23, 32)
  expect cave_with_start(2).chunk(4, 0).nearest_place(25, 34) == (24, 33)
  expect cave_with_start(1).chunk(4, 0).nearest_place(25, 34) == (25, 34)
}

test "they do in a scattered vault too, turned or not" {
  starts = [Scatter { vault: start_room(), one_in: 1 }]
  cave = Cave.with_vaults(2027, Recipe { player_width: 3 }, scattered: starts)
  expect position_of(vault_of(cave.chunk(2, 0))) == (16, 20, 0)
  expect cave.chunk(2, 0).nearest_place(21, 24) == (19, 22)
  expect position_of(vault_of(cave.chunk(1, 0))) == (26, 33, 3)
  expect cave.chunk(1, 0).nearest_place(30, 34) == (28, 34)
}

test "they do even if a place across the vault's inner wall is nearer" {
  rooms = Vault.new("two rooms", [
    "#...#####",
    "#.......#",
    "#.......#",
    "#.......#",
    "#...#...#",
    "#...#...#",
    "#..S#...#",
    "#####...#",
    "#####...#",
    "#########",
  ])

  chunk = Cave.with_vaults(2027, Recipe { player_width: 3 }, [pin_at(rooms, 20, 30)]).chunk(0, 0)
  expect chunk.nearest_place(23, 36) == (21, 34)
  expect chunk.nearest_place(24, 36) == (25, 36)  // This cell is the wall's.
}

test "a player who starts at a vault's wall is put inside it" {
  expect cave_with_start(3).chunk(4, 0).nearest_place(26, 34) == (23, 32)

  chunk = Cave.with_vaults(2027, scattered: [scatter("shrine", 1)]).chunk(69, 0)
  expect position_of(vault_of(chunk)) == (28, 32, 1)
  expect chunk.nearest_place(32, 32) == (31, 33)
}

fn start_in_the_open() -> Chunk {
  open = Recipe { floor_percent: 100, passes: [], player_width: 3 }
  Cave.with_vaults(2027, open, [pin_at(start_room(), 20, 30)]).chunk(0, 0)
}

test "a player who starts in a doorway is wholly inside the vault" {
  chunk = Cave.with_vaults(2027, pinned: [shrine_pin()]).chunk(0, -1)
  expect chunk.nearest_place(22, 35) == (22, 34) and chunk.nearest_place(23, 35) == (22, 34)
  expect chunk.nearest_place(22, 32) == (22, 32)
  expect start_in_the_open().nearest_place(23, 30) == (21, 30)
}

test "a player who starts beside a vault is put outside it, even if a place inside is nearer" {
  scattered = Cave.with_vaults(2027, scattered: [scatter("shrine", 1)]).chunk(23, 0)
  expect position_of(vault_of(scattered)) == (30, 25, 1)
  expect scattered.nearest_place(32, 32) == (38, 32)

  pinned = Cave.with_vaults(2027, pinned: [shrine_pin()]).chunk(0, -1)
  expect pinned.nearest_place(27, 32) == (28, 27)
  expect pinned.nearest_place(22, 36) == (22, 36)
}

test "a player who starts just outside a doorway isn't put halfway through it" {
  expect start_in_the_open().nearest_place(21, 29) == (21, 27)
  expect start_in_the_open().nearest_place(19, 29) == (19, 27)  // It wins a tie with (17, 29).
}

test "in a chunk without a vault, the nearest place needn't cover the cell" {
  chunk = cave_with_start(3).chunk(5, 0)
  expect chunk.vault is none and chunk.nearest_place(25, 34) == (26, 36)
  expect chunk.is_floor(4, 45) and chunk.nearest_place(4, 45) == (4, 46)
}

test "the largest hall has places outside it, in its doorway and near its corners" {
  hall = Vault.new("hall", hall_rows(58))
  chunk = Cave.with_vaults(2027, solid_rock, [pin_at(hall, 3, 3)]).chunk(0, 0)
  expect chunk.nearest_place(32, 0) == (31, 1) and chunk.nearest_place(31, 2) == (31, 1)
  expect chunk.nearest_place(31, 3) == (31, 3)
  expect chunk.nearest_place(3, 3) == (4, 4) and chunk.nearest_place(60, 60) == (58, 58)
}

test "the smallest vault is a doorway in all four edges, and has a place in it and at each" {
  pin = pin_at(Vault.new("spot", ["X"]), 2, 2)
  chunk = Cave.with_vaults(2027, Recipe { ..solid_rock, player_width: 1 }, [pin]).chunk(0, 0)
  expect floor_count(chunk) == 160
  expect vault_of(chunk).marks == [caves.Mark { letter: 'X', x: 2, y: 2 }]
  for (x, y) in [(2, 1), (1, 2), (3, 2), (2, 3), (2, 2)] {
    expect chunk.is_floor(x, y) and chunk.nearest_place(x, y) == (x, y)
  }
}

test "a layer changes the places around a vault, but not the one on its mark" {
  pinned = [Pin { ..shrine_pin(), chunk_y: 20 }]
  layers = Layers.new([Layer { first_row: 20, floor_percent: 47 }])
  layered = Cave.with_vaults(2027, pinned: pinned, layers: layers).chunk(0, 20)
  expect floor_count(layered) == 1302
  expect layered.nearest_place(27, 32) == (23, 36) and layered.nearest_place(32, 0) == (35, 5)

  uniform = Cave.with_vaults(2027, pinned: pinned).chunk(0, 20)
  expect floor_count(uniform) == 1770
  expect uniform.nearest_place(27, 32) == (25, 36) and uniform.nearest_place(32, 0) == (33, 5)

  expect layered.nearest_place(23, 31) == (23, 31) and uniform.nearest_place(23, 31) == (23, 31)
}

test "the widest player in solid rock has one opening a side, and is placed by ties" {
  chunk = Cave.new(2027, Recipe { ..solid_rock, player_width: 62 }).chunk(0, 0)
  expect floor_count(chunk) == 4092
  for side in Side.all {
    expect chunk.openings(side) == [Opening { start: 1, width: 62 }]
  }

  expect chunk.nearest_place(0, 0) == (1, 0) and chunk.nearest_place(63, 63) == (2, 1)
}

test "without a vault, the nearest place is the plain version's" (seed: u64, x: Offset, y: Offset) {
  chunk = Cave.new(seed, samples.recipe(seed)).chunk(0, 0)
  (cells, no_vault) = (plain.cells_of_rows(chunk.rows), plain.square(64, (_, _) => false))
  expect chunk.nearest_place(x, y) == plain.nearest_place(cells, no_vault, chunk.player_width, x, y)
}

test "in and around any vault, the nearest place is the plain version's" (
  seed: u64,
  across: u8,
  down: u8,
) {
  (recipe, rows) = recipe_and_drawing(seed)
  chunk = chunk_with(seed, recipe, rows, 0, 0)
  vault = vault_of(chunk)
  (cells, is_vault) =
    (plain.cells_of_rows(chunk.rows), plain.square(64, (x, y) => is_in(vault, x, y)))

  // It asks about some marks, both sides of each edge, and a cell that may be anywhere.
  (east, south) = (vault.x + vault.width, vault.y + vault.height)
  var asked = vault.marks.first_items(3).map(mark => (mark.x, mark.y))
  for x in [vault.x - 1, vault.x, east - 1, east, Int(across) % 64] {
    for y in [vault.y - 1, vault.y, south - 1, south, Int(down) % 64] { asked.push((x, y)) }
  }

  for (x, y) in asked {
    expect chunk.nearest_place(x, y)
      == plain.nearest_place(cells, is_vault, recipe.player_width, x, y)
  }
}
