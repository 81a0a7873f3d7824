import parallel
import ./demo/styles { Style }
import ./src/plain { Cells }
import ./src/samples
import ./tests/helpers { fingerprint, floor_count, patch }

fn cells_of(chunk: Chunk) -> Cells { plain.square(64, (x, y) => chunk.is_floor(x, y)) }

// Checks all that's promised of one chunk, a cell at a time.
fn expect_playable(chunk: Chunk, width: Int) {
  cells = cells_of(chunk)
  expect plain.coverable(cells, width) == cells
  expect plain.walkable_regions(cells, width).size == 1
  expect cells[0].has(true) and cells[63].has(true)
  expect cells.any(row => row[0]) and cells.any(row => row[63])
}

fn expect_agreement(cave: Cave, x: Int, y: Int) {
  (here, east, south) = (cave.chunk(x, y), cave.chunk(x +% 1, y), cave.chunk(x, y +% 1))
  for at in 0..64 {
    expect here.is_floor(63, at) == east.is_floor(0, at)
    expect here.is_floor(at, 63) == south.is_floor(at, 0)
  }
}

test "a chunk is the plain version's" (seed: u64, x: Int, y: Int) {
  sample = samples.recipe(seed)
  expect cells_of(Cave.new(seed, sample).chunk(x, y)) == plain.chunk(seed, sample, x, y)
}

test "so is a chunk with a wide player or large pockets" (seed: u64, x: Int, y: Int) {
  set_time_limit(120s)
  sample = samples.large_recipe(seed)
  expect cells_of(Cave.new(seed, sample).chunk(x, y)) == plain.chunk(seed, sample, x, y)
}

test "so is a chunk at the limits of the margin" {
  set_time_limit(120s)
  sample = each(
    Recipe { floor_percent: 58, passes: [], tiny_pocket: 163, player_width: 62 },
    Recipe { floor_percent: 55, passes: [], tiny_pocket: 255, player_width: 1 },
    Recipe { floor_percent: 42, passes: [:smooth(2)], tiny_pocket: 224, player_width: 20 },
  )

  expect sample.margin() == max_margin
  expect cells_of(Cave.new(1, sample).chunk(0, 0)) == plain.chunk(1, sample, 0, 0)
}

test "so is a chunk where layers meet" (seed: u64, x: Int, y: Int) {
  (sample, list) = (samples.recipe(seed), samples.layers_near(seed, y))
  expect cells_of(Cave.new(seed, sample, Layers.new(list)).chunk(x, y))
    == plain.chunk(seed, sample, x, y, list)
}

test "so is a chunk whose margin crosses several layers" {
  set_time_limit(120s)
  sample = Recipe { passes: [:melt(70)], tiny_pocket: 0, player_width: 62 }
  list = List.filled_by(9, i => Layer { first_row: i - 4, floor_percent: 47 + i % 3 * 3 })
  expect cells_of(Cave.new(1, sample, Layers.new(list)).chunk(0, 0))
    == plain.chunk(1, sample, 0, 0, list)
}

test "so is a chunk of each of the demo's recipes" {
  sample = each(Style.all).recipe(each(1..=4))
  expect cells_of(Cave.new(3, sample).chunk(-1, 2)) == plain.chunk(3, sample, -1, 2)
}

test "the player can get to all of a chunk's floor, and out by each side" (
  seed: u64,
  x: Int,
  y: Int,
) {
  sample = samples.recipe(seed)
  expect_playable(Cave.new(seed, sample).chunk(x, y), sample.player_width)
}

test "neighbors match cell for cell where they meet" (seed: u64, x: Int, y: Int) {
  expect_agreement(Cave.new(seed, samples.recipe(seed)), x, y)
}

test "both hold for any recipe that's accepted" (seed: u64, any_recipe: Recipe, x: Int, y: Int) {
  cave = Cave.new(seed, any_recipe) catch _ { return }
  expect_playable(cave.chunk(x, y), any_recipe.player_width)
  expect_agreement(cave, x, y)
}

test "both hold for every width, from solid rock to open floor" {
  width = each(1..=62)
  floor_percent = each(0, 50, 100)
  cave = Cave.new(u64(width), Recipe { floor_percent, passes: [:melt(20)], player_width: width })
  expect_playable(cave.chunk(0, 0), width)
  expect_agreement(cave, 0, 0)
}

test "both hold at the ends of the world" {
  (x, y) = (each(Int.min_value(), -1, Int.max_value()), each(Int.min_value(), -1, Int.max_value()))
  expect_playable(Cave.new(1).chunk(x, y), 2)
  expect_agreement(Cave.new(1), x, y)
}

test "both hold where layers meet" (seed: u64, x: Int, y: Int) {
  sample = samples.recipe(seed)
  cave = Cave.new(seed, sample, Layers.new(samples.layers_near(seed, y)))
  expect_playable(cave.chunk(x, y), sample.player_width)
  expect_agreement(cave, x, y)
}

test "both hold between open floor and solid rock, even where the world wraps around" {
  (north, south) = each((0, 100), (100, 0), (47, 52))
  first_row = each(20, Int.min_value() + 1, Int.max_value())
  layers = Layers.new([Layer { first_row, floor_percent: south }])
  cave = Cave.new(1, Recipe { floor_percent: north }, layers)
  for y in [first_row - 1, first_row, Int.max_value()] {
    expect_playable(cave.chunk(0, y), 2)
    expect_agreement(cave, 0, y)
  }
}

test "the player can walk across a patch of chunks" (seed: u64) {
  sample = samples.recipe(seed)
  chunks = patch(Cave.new(seed, sample), 2, west: -1, north: -1)
  cells = plain.square(128, (x, y) => chunks[y / 64 * 2 + x / 64].is_floor(x % 64, y % 64))
  expect plain.walkable_regions(cells, sample.player_width).size == 1
}

test "a chunk is the same whatever was generated before it" (seed: u64, route: List<(i8, i8)>) {
  cave = Cave.new(seed, samples.recipe(seed))
  outward = route.map(((x, y)) => cave.chunk(x, y))
  for step, (x, y) in reverse route {
    expect Cave.new(seed, samples.recipe(seed)).chunk(x, y) == outward[step]
  }
}

test "away from the sides, the terrain is only ever dug into" (seed: u64) {
  sample = samples.recipe(seed)
  (cave, width) = (Cave.new(seed, sample), sample.player_width)
  (before, after) = (cave.terrain.around(0, 0), cave.chunk(0, 0))
  for y in width..64 - width {
    for x in width..64 - width {
      expect after.is_floor(x, y) or not before.is_floor(x + 1, y + 1)
    }
  }
}

test "an open world has no walls or pillars at its seams" {
  expect Cave.new(1, Recipe { floor_percent: 100 }).chunk(3, 4).rows == [u64.max_value(); 64]
}

fn plain_openings(line: [Bool]) -> List<Opening> {
  plain.regions([copy line]).map(run => Opening { start: run[0].0, width: run.size })
}

test "the openings are all the floor along each side" (seed: u64, x: Int, y: Int) {
  chunk = Cave.new(seed, samples.recipe(seed)).chunk(x, y)
  cells = cells_of(chunk)
  expect chunk.openings(:north) == plain_openings(cells[0])
  expect chunk.openings(:south) == plain_openings(cells[63])
  expect chunk.openings(:west) == plain_openings(cells.map(row => row[0]))
  expect chunk.openings(:east) == plain_openings(cells.map(row => row[63]))
}

test "the player can stand anywhere along an opening" (seed: u64, x: Int, y: Int) {
  chunk = Cave.new(seed, samples.recipe(seed)).chunk(x, y)
  width = chunk.player_width
  places = plain.standing_places(cells_of(chunk), width)
  for side in Side.all {
    for opening in chunk.openings(side) {
      expect opening.width >= width
      for at in opening.start..=opening.start + opening.width - width {
        expect match side {
          :north => places[0][at]
          :south => places[64 - width][at]
          :west => places[at][0]
          :east => places[at][64 - width]
        }
      }
    }
  }
}

test locate {
  0               => (0, 0)
  63              => (0, 63)
  64              => (1, 0)
  130             => (2, 2)
  -1              => (-1, 63)
  -64             => (-1, 0)
  -65             => (-2, 63)
  Int.min_value() => (-144_115_188_075_855_872, 0)
  Int.max_value() => (144_115_188_075_855_871, 63)
}

test "a pass can be split, or repeated no times" {
  split = Recipe { passes: [:melt(12), :grow(0), :melt(8), :smooth(3)] }
  expect split.margin() == 66 and Recipe {}.margin() == 66
  chunk = Cave.new(2027, split).chunk(-3, 7)
  expect chunk == Cave.new(2027).chunk(-3, 7) and floor_count(chunk) == 1500
}

test "threads that share a cave get the chunks that one thread would" {
  cave = Cave.new(5)
  spots = List.filled_by(16, i => (i % 4, i / 4))
  expect parallel.map(spots, ((x, y)) => cave.chunk(x, y))
    == spots.map(((x, y)) => cave.chunk(x, y))
}

fn around_origin(cave: Cave) -> List<Chunk> { patch(cave, 3, west: -1, north: -1) }

// A game saves only its seed and recipe, so a change to these numbers changes its players' worlds.
test "a seed gives the cave that it always has" {
  sparse = Recipe { floor_percent: 45, passes: [:melt(9), :shrink(1), :grow(2)], player_width: 3 }
  expect fingerprint(around_origin(Cave.new(2027))) == 7_370_155_141_752_456_854
  expect fingerprint(around_origin(Cave.new(1, sparse))) == 7_971_027_033_057_784_872
}

test "so does a recipe with the most passes, the largest pockets or a wide player" {
  molten = Recipe { floor_percent: 50, passes: [:melt(255)], tiny_pocket: 0, player_width: 1 }
  raw = Recipe { floor_percent: 55, passes: [], tiny_pocket: 255, player_width: 1 }
  expect fingerprint(around_origin(Cave.new(4, molten))) == 17_913_986_447_443_749_846
  expect fingerprint(around_origin(Cave.new(4, raw))) == 4_476_187_466_238_014_516
  expect fingerprint(around_origin(Cave.new(4, Recipe { floor_percent: 44, player_width: 13 })))
    == 17_033_216_279_699_799_739
}

fn floor_in_100_chunks(sample: Recipe) -> Int { patch(Cave.new(2027, sample), 10).sum(floor_count) }

// The README gives these as shares of the 409,600 cells.
test "a wide player dissolves the cave, and shrinking and then growing brings its walls back" {
  expect [2, 4, 8, 16].map(player_width => floor_in_100_chunks(Recipe { player_width }))
    == [185_328, 225_671, 356_223, 407_182]

  walled = Recipe { passes: [:melt(20), :smooth(3), :shrink(4), :grow(4)], player_width: 8 }
  expect floor_in_100_chunks(walled) == 174_026
}

test "for a player of 16, that leaves hardly more floor than solid rock would" {
  walled = Recipe { passes: [:melt(20), :smooth(3), :shrink(8), :grow(8)], player_width: 16 }
  expect floor_in_100_chunks(walled) == 205_567
  expect floor_in_100_chunks(Recipe { floor_percent: 0, player_width: 16 }) == 205_183
}
