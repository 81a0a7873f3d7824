// Grows an endless cave from a seed, one chunk at a time and in any order.
//
//     cave = Cave.new(2027, Recipe { player_width: 3 })
//     chunk = cave.chunk(0, -1)
//     if chunk.is_floor(10, 20) { … }
//
// x grows to the east and y to the south. The player is a square of cells, which moves a cell at a
// time along x or y.

pub module

import ./src/border { Border }
import ./src/noise
import ./src/pinches
import ./src/recipe
import ./src/terrain { Terrain }
import ./src/tile
import ./src/tunnels

// How many cells a chunk has along each side.
pub const chunk_size = 64

// The widest margin that a recipe may need, so that a chunk is ready within a frame.
pub const max_margin = terrain.max_margin

pub type Recipe = recipe.Recipe
pub type Pass = recipe.Pass
pub type Percent = noise.Percent
pub type PlayerWidth = pinches.PlayerWidth
pub type MarginTooWide = terrain.MarginTooWide

// A column or a row of a chunk.
pub type Offset = Int where 0 <= it < chunk_size

// A cave never changes and remembers no chunks, so any number of threads can share one.
pub type Cave { terrain: Terrain }

pub fn Cave.new(seed: u64, recipe: Recipe = Recipe {}) -> Cave fails MarginTooWide {
  claim fails == (recipe.margin() > max_margin)

  Cave { terrain: Terrain.new(seed, recipe) }
}

// Generates the chunk whose northwest cell is (64 * x, 64 * y).
pub fn Cave.chunk(self, x: Int, y: Int) -> Chunk uses nothing {
  (seed, width) = (@terrain.seed, @terrain.player_width)
  cells = @terrain.around(x, y)
  rooms = Border.of(cells, seed, x, y, width).cut(cells, width)
  rows = tunnels.connected(rooms, width, noise.key(seed, :tunnels, x, y))
  Chunk { rows, player_width: width }
}

// Splits a cell's x or y in the world into its chunk's, and its offset within that chunk.
pub fn locate(cell: Int) -> (Int, Offset) {
  claim result.0 * chunk_size + result.1 == cell

  (cell.floor_div(chunk_size), cell.floor_mod(chunk_size))
}

// Cell (x, y) is bit x of `rows[y]`, which is 1 for floor and 0 for rock.
pub type Chunk { pub readonly rows: [u64; chunk_size], pub readonly player_width: PlayerWidth }

pub Chunk is Equal

pub fn Chunk.is_floor(self, x: Offset, y: Offset) -> Bool { (@rows[y] >> x) & 1 == 1 }

// Returns a place to put the player, as near to a cell as there is one. It's the northwest cell of
// their square, and they can walk from there to every opening.
pub fn Chunk.nearest_place(self, x: Offset, y: Offset) -> (Offset, Offset) {
  var nearest: (Offset, Offset)? = none, least = Int.max_value()
  for row, places in tile.to_rows(tile.places(tile.of_rows(@rows), @player_width)) {
    for column in 0..chunk_size {
      distance = (column - x) * (column - x) + (row - y) * (row - y)
      if (places >> column) & 1 == 1 and distance < least {
        nearest = (column, row)
        least = distance
      }
    }
  }

  nearest else panic("every chunk has an opening that the player fits in")
}

pub type Side = north | south | west | east

// A stretch of floor along a side. `start` is an x for north and south, and a y for west and east.
pub data Opening { start: Offset, width: Int }

// Returns all the floor along a side, in order. There's at least one opening, each is as wide as
// the player or wider, and the neighbor has the same ones on its facing side.
pub simd fn Chunk.openings(self, side: Side) -> List<Opening> {
  floor = match side {
    :north => @rows[0]
    :south => @rows[chunk_size - 1]
    :west => tile.column(@rows, 0)
    :east => tile.column(@rows, chunk_size - 1)
  }

  var starts = floor & ~(floor <<% 1), ends = floor & ~(floor >> 1), found = List<Opening>()
  found.reserve(starts.count_ones())
  while starts != 0 {
    start = starts.trailing_zeros()
    found.push(Opening { start, width: ends.trailing_zeros() + 1 - start })
    starts &= starts - 1
    ends &= ends - 1
  }

  found
}
