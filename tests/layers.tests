// Layers, as a game sees them.
import caves { Cave, Layer, Layers, Mark, Pin, Recipe, Scatter, Vault }
import parallel
import ./helpers { fingerprint, floor_count, patch, scatter, shrine_pin }
import /src/samples

fn layers_of(pairs: [(Int, caves.Percent)]) -> Layers {
  Layers.new(pairs.map(((first_row, floor_percent)) => Layer { first_row, floor_percent }))
}

const two_layers = layers_of([(20, 47), (40, 52)])
const deepening = Cave.new(2027, layers: two_layers)

// Returns a cave that has no layers, and this percent throughout.
fn uniform_cave(floor_percent: caves.Percent) -> Cave { Cave.new(2027, Recipe { floor_percent }) }

test "north of the first layer, the cave is the recipe's" {
  expect patch(deepening, 10) == patch(Cave.new(2027), 10)
  expect patch(deepening, 10).sum(floor_count) == 185_328
  expect deepening.chunk(-7, -1000) == Cave.new(2027).chunk(-7, -1000)
}

test "it closes in with the first layer" {
  expect patch(deepening, 10, north: 25) == patch(uniform_cave(47), 10, north: 25)
  expect patch(deepening, 10, north: 25).sum(floor_count) == 140_938
}

test "it opens out with the last, which takes all the rows that are left" {
  expect patch(deepening, 10, north: 45) == patch(uniform_cave(52), 10, north: 45)
  expect patch(deepening, 10, north: 45).sum(floor_count) == 258_139
  expect deepening.chunk(-7, 1_000_000) == uniform_cave(52).chunk(-7, 1_000_000)
}

test "a layer holds the vaults that the uniform cave at its percent does" {
  pinned = [Pin { ..shrine_pin(), chunk_y: 30 }]
  scattered = [scatter("shrine", 10)]
  cave = Cave.with_vaults(2027, Recipe {}, pinned, scattered, two_layers)
  expect patch(cave, 10, north: 25)
    == patch(Cave.with_vaults(2027, Recipe { floor_percent: 47 }, pinned, scattered), 10, north: 25)
  expect patch(cave, 10, north: 25).count(chunk => chunk.vault is not none) == 14

  marks: List<Mark> = [Mark { letter: 'A', x: 23, y: 31 }, Mark { letter: 'B', x: 21, y: 33 }]
  expect cave.chunk(0, 30).vault?.marks == marks
}

test "a layer can be all floor or all rock, and can begin north of row 0" {
  cave = Cave.new(2027, Recipe { passes: [] }, layers_of([(-20, 100), (-10, 0)]))
  expect floor_count(cave.chunk(3, -15)) == 64 * 64
  expect cave.chunk(3, 0) == Cave.new(2027, Recipe { passes: [], floor_percent: 0 }).chunk(3, 0)
  expect floor_count(cave.chunk(3, 0)) == 313
}

test "no layers, or one with the recipe's percent, give the default cave" {
  layers = each(layers_of([]), layers_of([(5, 49)]))
  expect patch(Cave.new(2027, layers: layers), 10) == patch(Cave.new(2027), 10)
}

test "layers that are out of order or too many are refused" {
  expect layers_of([(40, 52), (20, 47)]) fails :out_of_order(1)
  expect layers_of([(20, 47), (20, each(47, 52))]) fails :out_of_order(1)
  expect layers_of(List.filled_by(1001, i => (20 * i, 47))) fails :too_many(1001)
}

test "a cave takes 1,000 layers" {
  cave = Cave.new(2027, layers: layers_of(List.filled_by(1000, i => (20 * i, 45 + i % 9))))
  expect cave.chunk(0, 10_010) == uniform_cave(50).chunk(0, 10_010)
  expect cave.chunk(0, 10) == uniform_cave(45).chunk(0, 10)
  expect cave.chunk(0, 19_990) == uniform_cave(45).chunk(0, 19_990)
}

test "a layer begins on the first cell of its first row" {
  raw = Recipe { floor_percent: 0, passes: [], tiny_pocket: 0 }
  cave = Cave.new(2027, raw, layers_of([(20, 100), (21, 0)]))
  for y in [19, 21] { expect cave.chunk(0, y) == Cave.new(2027, raw).chunk(0, y) }
  open = cave.chunk(0, 20)
  for y in 1..63 {
    for x in 1..63 { expect open.is_floor(x, y) }
  }
}

test "a chunk is the uniform cave's if its margin is all in its layer" (
  seed: u64,
  x: Int,
  y: i32,
  north: caves.Percent,
  south: caves.Percent,
) {
  recipe = if seed % 4 == 0 { samples.large_recipe(seed) } else { samples.recipe(seed) }
  (row, reach) = (Int(y), recipe.margin().ceil_div(64))
  layers = layers_of([(row - reach, recipe.floor_percent), (row + reach + 1, south)])
  expect Cave.new(seed, Recipe { ..recipe, floor_percent: north }, layers).chunk(x, row)
    == Cave.new(seed, recipe).chunk(x, row)
}

test "layers never move or turn a vault, even where they meet" (seed: u64, x: Int, y: Int) {
  recipe = samples.recipe(seed)
  vault = Vault.new("sample", samples.drawing(seed, recipe.player_width))
  scattered = [Scatter { vault, one_in: 2 }]
  layers = Layers.new(samples.layers_near(seed, y))
  expect Cave.with_vaults(seed, recipe, [], scattered, layers).chunk(x, y).vault
    == Cave.with_vaults(seed, recipe, [], scattered).chunk(x, y).vault
}

test "threads that share a cave get the layers that one thread would, in either order" {
  rows = [18, 19, 20, 21, 38, 39, 40, 41]
  expect parallel.map(rows, y => deepening.chunk(0, y))
    == rows.reversed().map(y => deepening.chunk(0, y)).reversed()
}

// A game saves no chunks, so a change to this number changes its players' worlds.
test "a seed gives the cave that it always has, where layers meet" {
  chunks = [19, 20, 39, 40, Int.max_value(), Int.min_value()].map(y => deepening.chunk(0, y))
  expect fingerprint(chunks) == 12_401_305_434_425_100_840
}
