import ./layers { no_layers }
import ./plain

// The first outputs of the published SplitMix64, from a state of 0.
expect word(0, 0) == 0xe220_a839_7b1d_cdaf and word(0, 1) == 0x6e78_9e6a_a1b9_65f4

test "noise is the plain version's, for any seed and place" (
  seed: u64,
  percent: Percent,
  x: Int,
  y: Int,
) {
  expect plain.cells_of(around(seed, percent, no_layers, x, y, 2))
    == plain.noise_around(seed, percent, x, y, 2)
}

test "a margin shows the noise of the chunks around, even at the ends of the world" {
  margin = each(0, 1, 32, 63, 64, 65)
  at = each(0, Int.min_value(), Int.max_value())
  expect plain.cells_of(around(7, 47, no_layers, at, at, margin))
    == plain.noise_around(7, 47, at, at, margin)
}

test "each chunk in a margin has its own layer's noise, however the rows are grouped" {
  margin = each(0, 1, 8, 9, 16, 17, 64, 65, 73)
  y = each(0, Int.min_value(), Int.max_value())
  list = [(y -% 1, 0), (y, 47), (y +% 1, 100), (y +% 2, 52)].sorted()
    .map(((first_row, floor_percent)) => Layer { first_row, floor_percent })
  expect plain.cells_of(around(7, 25, Layers.new(list), 3, y, margin))
    == plain.noise_around(7, 25, 3, y, margin, list)
}

fn floor_count(field: Field) -> Int { plain.cells_of(field).sum(row => row.count(cell => cell)) }

test "the share of floor is what was asked for" {
  expect floor_count(around(3, 0, no_layers, 0, 0, 18)) == 0
  expect floor_count(around(3, 100, no_layers, 0, 0, 18)) == 10_000

  // The standard deviation is at most 50 cells, and the threshold is within 20 cells of exact.
  percent = each(1, 25, 47, 50, 99)
  expect (floor_count(around(3, percent, no_layers, 0, 0, 18)) - 100 * percent).abs() < 170
}

test "nearby seeds and places have different keys" {
  var keys = Set<u64>()
  for seed in 0..8 {
    for x in -8..8 {
      for y in -8..8 { keys.add(key(u64(seed), :terrain, x, y)) }
    }
  }

  expect keys.size == 8 * 16 * 16
}
