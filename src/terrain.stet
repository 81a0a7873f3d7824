// The cave before any openings or tunnels: noise, then the passes, then tiny pockets filled, then
// pinches widened. None of these steps knows where chunks begin, so the terrain has no seams.
import ./field { Field }
import ./noise { Percent }
import ./passes { Rule }
import ./pinches { PlayerWidth }
import ./pockets
import ./recipe { Recipe }

// A chunk's time grows with the cube of its margin, and this keeps it well within a frame.
pub const max_margin = 256

pub data MarginTooWide { margin: Int }

pub MarginTooWide is Shown {
  fn text(self) -> Text {
    "the recipe needs a margin of {@margin} cells, and the most that fits in a frame is {max_margin}"
  }
}

pub type Terrain {
  pub readonly seed: u64,
  pub readonly player_width: PlayerWidth,
  floor_percent: Percent,
  rules: List<Rule>,
  min_pocket: Size,
  margin: Size,
}
  where min_pocket >= 1,
    margin <= max_margin,
    margin == rules.size + pockets.reach(min_pocket) + pinches.reach(player_width) + recipe.ring

pub fn Terrain.new(seed: u64, recipe: Recipe) -> Terrain fails MarginTooWide {
  claim fails == (recipe.margin() > max_margin)

  margin = recipe.margin()
  if margin > max_margin { fail MarginTooWide { margin } }
  Terrain {
    seed,
    player_width: recipe.player_width,
    floor_percent: recipe.floor_percent,
    rules: recipe.rules(),
    min_pocket: recipe.min_pocket(),
    margin,
  }
}

// Returns a chunk's terrain, with a ring of its neighbors' cells around it.
pub fn Terrain.around(self, chunk_x: Int, chunk_y: Int) -> Field {
  // Each step uses up its own part of the margin, and together they leave just the ring.
  claim result.side == 64 + 2 * recipe.ring

  var cells = noise.around(@seed, @floor_percent, chunk_x, chunk_y, @margin)
  for done, rule in @rules {
    // Each pass takes one cell of margin from every side.
    invariant cells.side == 64 + 2 * (@margin - done)

    cells = passes.apply(cells, rule)
  }

  pinches.widen(pockets.fill_tiny(cells, @min_pocket), @player_width)
}
