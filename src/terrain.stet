// The cave before any openings or tunnels: noise, then the passes, then tiny pockets filled, then
// pinches widened. None of these steps knows where chunks begin, so the terrain has no seams.
import ./field { Field }
import ./layers { Layers, no_layers }
import ./noise { Percent }
import ./passes { Rule }
import ./pinches { PlayerWidth }
import ./pockets
import ./points { Point }
import ./recipe { Recipe }
import ./sheet { Sheet }

// A chunk's time grows with the cube of its margin, and this keeps it well within a frame.
pub const max_margin = 256

// The side of a chunk's terrain, with the ring of its neighbors' cells around it.
pub const ringed_side = 64 + 2 * recipe.ring

pub data MarginTooWide { margin: Int }

pub MarginTooWide is Shown {
  fn text(self) -> Text {
    "the recipe needs a margin of {@margin} cells, and the most that fits in a frame is {max_margin}"
  }
}

pub type Terrain {
  pub readonly seed: u64,
  pub readonly player_width: PlayerWidth,
  floor_percent: Percent,
  layers: Layers,
  rules: List<Rule>,
  min_pocket: Size,
  margin: Size,
}
  where min_pocket >= 1,
    margin <= max_margin,
    margin == rules.size + pockets.reach(min_pocket) + pinches.reach(player_width) + recipe.ring

pub fn Terrain.new(seed: u64, recipe: Recipe, layers: Layers = no_layers) -> Terrain
    fails MarginTooWide {
  claim fails == (recipe.margin() > max_margin)
  claim if succeeds { result.sheet() == sheet_of(seed, recipe, layers) }

  margin = recipe.margin()
  if margin > max_margin { fail MarginTooWide { margin } }
  Terrain {
    seed,
    player_width: recipe.player_width,
    floor_percent: recipe.floor_percent,
    layers,
    rules: recipe.rules(),
    min_pocket: recipe.min_pocket(),
    margin,
  }
}

// Returns a chunk's terrain, with a ring of its neighbors' cells around it.
pub fn Terrain.around(self, chunk_x: Int, chunk_y: Int) -> Field {
  claim result.side == ringed_side and @is_around(result, chunk_x, chunk_y)
  claim never panics
  claim terminates

  // Any slack that settles every pocket gives the same terrain.
  reach = pockets.reach(@min_pocket)
  var slack = @first_slack()
  loop {
    decreases reach - slack

    if @with_slack(chunk_x, chunk_y, slack) is some(cells) { return cells }
    if slack == reach { panic("a pocket is settled within its reach") }
    slack = min(3 * slack, reach)
  }
}

// Only a pocket that's one cell wide needs all of its reach, and most are far rounder.
fn Terrain.first_slack(self) -> Size { min(@min_pocket.isqrt() + 3, pockets.reach(@min_pocket)) }

// Tries to make the terrain by following each pocket only `slack` cells beyond what's needed.
fn Terrain.with_slack(self, chunk_x: Int, chunk_y: Int, slack: Size) -> Field? {
  require slack <= pockets.reach(@min_pocket), slack > 0 or @min_pocket == 1

  // Each step uses up its own part of the margin, and together they leave just the ring.
  claim if result is some(made) { made.side == ringed_side }

  // A narrower margin may give no terrain, but never a different one.
  claim if result is some(made) {
    @is_around(made, chunk_x, chunk_y)
  } else {
    slack < pockets.reach(@min_pocket)
  }

  claim never panics
  claim terminates

  margin = @margin - pockets.reach(@min_pocket) + slack
  var cells = noise.around(@seed, @floor_percent, @layers, chunk_x, chunk_y, margin)
  spec drawn = cells
  passes.apply(edit cells, @rules)
  spec smoothed = cells
  if not pockets.fill_tiny(edit cells, @min_pocket, slack) { return none }
  spec filled = cells
  pinches.widen(edit cells, @player_width)
  prove every chunk: Point {
    if is_named(chunk, chunk_x, chunk_y) { @sheet().is_shown_by(cells, ring_corner(chunk)) }
  } by {
    sheet.steps_show_the_sheet(@sheet(), chunk, drawn, smoothed, filled, cells, margin, slack)
  }

  cells
}

// The rest is what the claims mean.

pub spec fn sheet_of(seed: u64, recipe: Recipe, layers: Layers) -> Sheet {
  Sheet {
    seed,
    floor_percent: recipe.floor_percent,
    layers: layers.list,
    rules: recipe.rules(),
    min_pocket: recipe.tiny_pocket + 1,
    player_width: recipe.player_width,
  }
}

pub spec fn Terrain.sheet(self) -> Sheet {
  Sheet {
    seed: @seed,
    floor_percent: @floor_percent,
    layers: @layers.list,
    rules: @rules,
    min_pocket: @min_pocket,
    player_width: @player_width,
  }
}

// True if a field is the sheet's terrain in and around each chunk that has these coordinates.
pub spec fn Terrain.is_around(self, cells: Field, chunk_x: Int, chunk_y: Int) -> Bool {
  every chunk: Point {
    if is_named(chunk, chunk_x, chunk_y) { @sheet().is_shown_by(cells, ring_corner(chunk)) }
  }
}

// The sheet has no end but the coordinates wrap around, so they name many of its chunks.
pub spec fn is_named(chunk: Point, chunk_x: Int, chunk_y: Int) -> Bool {
  noise.wrapped(chunk.x) == chunk_x and noise.wrapped(chunk.y) == chunk_y
}

pub spec fn ring_corner(chunk: Point) -> Point {
  Point { x: 64 * chunk.x - recipe.ring, y: 64 * chunk.y - recipe.ring }
}
