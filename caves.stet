// Grows an endless cave from a seed, one chunk at a time and in any order.
//
//     cave = Cave.new(2027, Recipe { player_width: 3 })
//     chunk = cave.chunk(0, -1)
//     if chunk.is_floor(10, 20) { … }
//
// x grows to the east and y to the south. The player is a square of cells, which moves a cell at a
// time along x or y.

pub module

import ./src/border { Border }
import ./src/noise
import ./src/pinches
import ./src/recipe
import ./src/terrain { Terrain }
import ./src/tile
import ./src/tunnels

// How many cells a chunk has along each side.
pub const chunk_size = 64

// The widest margin that a recipe may need, so that a chunk is ready within a frame.
pub const max_margin = terrain.max_margin

pub type Recipe = recipe.Recipe
pub type Pass = recipe.Pass
pub type Percent = noise.Percent
pub type PlayerWidth = pinches.PlayerWidth
pub type MarginTooWide = terrain.MarginTooWide

// A column or a row of a chunk.
pub type Offset = Int where 0 <= it < chunk_size

// A cave never changes and remembers no chunks, so any number of threads can share one.
pub type Cave { terrain: Terrain }

pub fn Cave.new(seed: u64, recipe: Recipe = Recipe {}) -> Cave fails MarginTooWide {
  claim fails == (recipe.margin() > max_margin)

  Cave { terrain: Terrain.new(seed, recipe) }
}

// Generates the chunk whose northwest cell is (64 * x, 64 * y).
pub fn Cave.chunk(self, x: Int, y: Int) -> Chunk uses nothing {
  (seed, width) = (@terrain.seed, @terrain.player_width)
  cells = @terrain.around(x, y)
  var rows = Border.of(cells, seed, x, y, width).cut(cells, width)
  tunnels.connect(edit rows, width, noise.key(seed, :tunnels, x, y))
  Chunk { rows }
}

// Cell (x, y) is bit x of `rows[y]`, which is 1 for floor and 0 for rock.
pub data Chunk { rows: [u64; chunk_size] }

pub fn Chunk.is_floor(self, x: Offset, y: Offset) -> Bool { tile.has(@rows, x, y) }
