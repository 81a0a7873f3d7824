// Recipes for the tests.
import random
import ./recipe { Pass, Recipe }

// Returns a recipe with a margin of at most 50. Most of these make a mix of rock and floor, which
// a recipe that was generated field by field seldom would.
pub fn recipe(seed: u64) -> Recipe {
  var rng = random.new(seed), passes = List<Pass>()
  for _ in 0..rng.below(5) {
    times = u16(rng.below(4))
    passes.append(match rng.below(6) {
      0 | 1 => [:smooth(times)]
      2 | 3 => [:melt(times)]
      4 => [:smooth(2), :grow(1)]
      else => [:smooth(2), :shrink(1)]
    })
  }

  Recipe {
    floor_percent: if rng.below(8) == 0 { rng.below(101) } else { 40 + rng.below(20) },
    passes,
    tiny_pocket: u16(rng.below(30)),
    player_width: 1 + rng.below(6),
  }
}
