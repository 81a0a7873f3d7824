import ./plain
import ./samples

test "the terrain is what a far wider margin would give" (seed: u64, x: Int, y: Int) {
  sample = samples.recipe(seed)
  cells = plain.cells_of(Terrain.new(seed, sample).around(x, y))
  expect cells == plain.terrain(seed, sample, x, y, 1, 60)
}

test "each chunk's terrain is its part of one large sheet" {
  sheet = plain.terrain(9, Recipe {}, 0, 0, 65, 70)
  terrain = Terrain.new(9, Recipe {})
  for y in 0..3 {
    for x in 0..3 {
      part = plain.square(ringed_side, (column, row) => sheet[64 * y + row][64 * x + column])
      expect plain.cells_of(terrain.around(x - 1, y - 1)) == part
    }
  }
}

test "it's still one sheet where layers meet, even at the end of the world" {
  middle = each(0, Int.min_value(), Int.max_value())
  list = samples.layers_near(9, middle)
  sheet = plain.terrain(9, Recipe {}, 0, middle, 65, 70, list)
  terrain = Terrain.new(9, Recipe {}, Layers.new(list))
  for y in 0..3 {
    part = plain.square(ringed_side, (column, row) => sheet[64 * y + row][64 + column])
    expect plain.cells_of(terrain.around(0, middle +% (y - 1))) == part
  }
}

test "the widest margin is accepted, and one more cell is refused" {
  widest = Recipe { passes: [:melt(100)], tiny_pocket: 153, player_width: 2 }
  expect Terrain.new(1, widest).around(0, 0).side == 66
  expect Terrain.new(1, Recipe { ..widest, tiny_pocket: 154 }) fails MarginTooWide { margin: 257 }
}

test "it's the same when a straggling pocket makes it try again with a wider margin" {
  raw = Recipe { floor_percent: 55, passes: [], tiny_pocket: 100 }
  terrain = Terrain.new(1, raw)
  expect terrain.with_slack(0, 0, terrain.first_slack()) is none
  expect plain.cells_of(terrain.around(0, 0)) == plain.terrain(1, raw, 0, 0, 1, 110)
}
