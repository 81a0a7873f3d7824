// Recipes, layers and drawings of vaults for the tests. All but the shrine are made from a seed.
import random
import ./layers { Layer }
import ./recipe { Pass, Recipe }
import ./terrain

// Returns a recipe with a margin of at most 50. Most of these make a mix of rock and floor, which
// a recipe that was generated field by field seldom would.
pub fn recipe(seed: u64) -> Recipe {
  var rng = random.new(seed), passes = List<Pass>()
  for _ in 0..rng.below(5) {
    times = u16(rng.below(4))
    passes.append(match rng.below(6) {
      0 | 1 => [:smooth(times)]
      2 | 3 => [:melt(times)]
      4 => [:smooth(2), :grow(1)]
      else => [:smooth(2), :shrink(1)]
    })
  }

  Recipe {
    floor_percent: if rng.below(8) == 0 { rng.below(101) } else { 40 + rng.below(20) },
    passes,
    tiny_pocket: u16(rng.below(30)),
    player_width: 1 + rng.below(6),
  }
}

// Returns a recipe that may have any player, and any size of pocket that the margin has room for.
// Half of them have no passes, since raw noise has the most large pockets, and the most straggling.
pub fn large_recipe(seed: u64) -> Recipe {
  var rng = random.new(~seed), made = recipe(seed)
  if rng.below(2) == 0 { made.passes = [] }
  made.player_width = 1 + rng.below(if rng.below(2) == 0 { 62 } else { 12 })
  made.tiny_pocket = 0
  made.tiny_pocket = u16(rng.below(1 + terrain.max_margin - made.margin()))
  made
}

// Returns layers that begin in some of the rows around `y`, which may be past the end of the world.
pub fn layers_near(seed: u64, y: Int) -> List<Layer> {
  var rng = random.new(seed.rotate_left(32)), list = List<Layer>()
  for south in -4..=4 {
    floor_percent = if rng.below(4) == 0 { rng.below(101) } else { 40 + rng.below(20) }
    if rng.below(3) > 0 { list.push(Layer { first_row: y +% south, floor_percent }) }
  }

  list.sorted_by(layer => layer.first_row)
}

pub const shrine_rows: List<Text> = [
  "#######",
  "#..A..#",
  "#.....#",
  "#B....#",
  "#.....#",
  "##..###",
]

// Returns a drawing of any size that fits. Its floor is the trail of a player who wanders in from
// an edge, so it suits them, and may have doorways anywhere. Half of them are nearly the largest.
pub fn drawing(seed: u64, width: Int) -> List<Text> {
  var rng = random.new(seed)
  most_spare = 62 - 3 * width
  least_spare = if rng.below(2) == 0 { 0 } else { max(most_spare - 8, 0) }
  spare = List.filled_by(2, _ => least_spare + rng.below(most_spare - least_spare + 1))
  var rows = List.filled(width + spare[1], List.filled(width + spare[0], u8('#')))

  var at = spare.map(most => rng.below(most + 1))
  entrance = rng.below(2)
  at[entrance] = rng.below(2) * spare[entrance]
  for _ in 0..1 + rng.below(20) {
    (axis, step) = (rng.below(2), 2 * rng.below(2) - 1)
    for _ in 0..1 + rng.below(30) {
      for edit row in rows[at[1]..at[1] + width] { row[at[0]..at[0] + width].fill('.') }
      if rng.below(4) == 0 { rows[at[1]][at[0]] = "ABZ"[rng.below(3)] }
      at[axis] = (at[axis] + step).clamp(0, spare[axis])
    }
  }

  rows.map(row => row.utf8_lossy())
}
