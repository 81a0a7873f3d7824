// A game that makes every public call, and whose own claims rely on the package's. So its release
// has to prove those again.
must not panic

import caves { Cave, Layer, Layers, Pin, Recipe, Scatter, Side, Vault }

fn explore(seed: u64, recipe: Recipe, cell_x: Int, cell_y: Int) -> Bool {
  claim fails == (recipe.margin() > caves.max_margin)
  claim never panics
  claim terminates

  (x, column) = caves.locate(cell_x)
  (y, row) = caves.locate(cell_y)
  cave = Cave.new(seed, recipe)
  chunk = cave.chunk(x, y)
  starts_on_floor(chunk, column, row)
    and Side.all.all(side => has_a_way_out(chunk, side))
    and has_no_seam(cave, x, y)
}

fn starts_on_floor(chunk: caves.Chunk, column: caves.Offset, row: caves.Offset) -> Bool {
  claim result

  (x, y) = chunk.nearest_place(column, row)
  chunk.is_floor(x, y)
}

fn starts_on_its_mark(chunk: caves.Chunk, column: caves.Offset, row: caves.Offset) -> Bool {
  claim if is_in_vault(chunk, column, row) and chunk.is_floor(column, row) { result }

  (x, y) = chunk.nearest_place(column, row)
  is_in_vault(chunk, x, y)
    and x <= column < x + chunk.player_width
    and y <= row < y + chunk.player_width
}

// This is the README's way to be sure of starting outside.
fn starts_outside(chunk: caves.Chunk, column: caves.Offset) -> Bool {
  claim result

  (x, y) = chunk.nearest_place(column, 0)
  not is_in_vault(chunk, x, y)
}

fn is_in_vault(chunk: caves.Chunk, x: Int, y: Int) -> Bool {
  chunk.vault is some(found)
    and found.x <= x < found.x + found.width
    and found.y <= y < found.y + found.height
}

fn has_a_way_out(chunk: caves.Chunk, side: Side) -> Bool {
  claim result

  chunk.openings(side)[0].width >= chunk.player_width
}

fn has_no_seam(cave: Cave, x: Int, y: Int) -> Bool {
  claim result

  (here, east, south) = (cave.chunk(x, y), cave.chunk(x +% 1, y), cave.chunk(x, y +% 1))
  proof caves.neighbors_agree(cave, x, y)
  here.openings(:east) == east.openings(:west) and here.openings(:south) == south.openings(:north)
}

fn finds_its_start(seed: u64, rows: [Str], x: Int, y: Int) -> Bool {
  claim if succeeds { result }
  claim never panics
  claim terminates

  start = Vault.new("start", rows)
  pin = Pin { vault: start, chunk_x: x, chunk_y: y, x: 20, y: 30 }
  (pinned, scattered) = ([pin], [Scatter { vault: start, one_in: 3 }])
  (cave, bare) = (Cave.with_vaults(seed, Recipe {}, pinned, scattered), Cave.new(seed))
  (chunk, without) = (cave.chunk(x, y), bare.chunk(x, y))

  // The claim holds without this, but citing it shows that a game can.
  proof caves.pins_stand(cave, pinned, scattered, pinned[0])
  proof caves.vaults_change_nothing_else(cave, bare, x, y)
  chunk.vault?.x == 20 and chunk.openings(:north) == without.openings(:north)
}

fn descends(seed: u64, list: [Layer], x: Int, y: Int) -> Bool {
  claim if succeeds { result }
  claim never panics
  claim terminates

  scattered = [Scatter { vault: Vault.new("well", ["..", ".."]), one_in: 2 }]
  cave = Cave.with_vaults(seed, Recipe {}, [], scattered, Layers.new(list))
  level = Cave.with_vaults(seed, Recipe {}, [], scattered)
  proof caves.layers_move_no_vault(cave, level, x, y)
  has_no_seam(cave, x, y) and cave.chunk(x, y).vault == level.chunk(x, y).vault
}

fn main() -> u8 {
  pin = Pin { vault: Vault.new("start", ["..", ".S"]), chunk_x: 0, chunk_y: 0, x: 20, y: 3 }
  home = Cave.with_vaults(2027, pinned: [pin]).chunk(0, 0)
  is_sound = explore(2027, Recipe {}, -1, 130)
    and finds_its_start(2027, ["S.", ".."], 0, -1)
    and starts_on_its_mark(home, 21, 4)
    and starts_outside(home, 20)
    and descends(2027, [Layer { first_row: 20, floor_percent: 47 }], 0, 19)
  if is_sound { 0 } else { 1 }
}
