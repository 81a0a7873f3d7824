// Grows an endless cave from a seed, one chunk at a time and in any order.
//
//     cave = Cave.new(2027, Recipe { player_width: 3 })
//     chunk = cave.chunk(0, -1)
//     if chunk.is_floor(10, 20) { … }
//
// x grows to the east and y to the south. The player is a square of cells, which moves a cell at a
// time along x or y. The words that the claims use are defined in src/promises.stet.

pub module
must not panic

import ./src/area { Area }
import ./src/border { Border }
import ./src/doorways
import ./src/field
import ./src/finishing
import ./src/layers { no_layers }
import ./src/noise
import ./src/openings { is_list_of, openings_in }
import ./src/pinches
import ./src/placing { Plan }
import ./src/points { Point }
import ./src/recipe
import ./src/regions { Path }
import ./src/runs
import ./src/site { Site, area_of, is_area_of }
import ./src/terrain { Terrain, ringed_side }
import ./src/tile
import ./src/tunnels
import ./src/vault

part src/nearest, src/promises, src/proofs/caves, src/proofs/nearest

// How many cells a chunk has along each side.
pub const chunk_size = 64

// The widest margin that a recipe may need, so that a chunk is ready within a frame.
pub const max_margin = terrain.max_margin

// The most vaults that a cave can scatter. Pins are unlimited.
pub const max_scattered = vault.max_scattered

// The most layers that a cave can have.
pub const max_layers = layers.max_layers

pub type Recipe = recipe.Recipe
pub type Pass = recipe.Pass
pub type Percent = noise.Percent
pub type PlayerWidth = pinches.PlayerWidth
pub type MarginTooWide = terrain.MarginTooWide

pub type Layer = layers.Layer
pub type Layers = layers.Layers
pub type LayersRefused = layers.LayersRefused

pub type Vault = vault.Vault
pub type Pin = placing.Pin
pub type Scatter = placing.Scatter
pub type PlacedVault = site.PlacedVault
pub type Extent = vault.Extent
pub type Turns = site.Turns
pub type Mark = site.Mark
pub type VaultRefused = vault.VaultRefused
pub type Refusal = vault.Refusal

// A column or a row of a chunk.
pub type Offset = area.Offset

// A cave never changes and remembers no chunks, so any number of threads can share one.
pub type Cave { terrain: Terrain, vaults: Plan }
  claim @vaults.player_width == @terrain.player_width

pub fn Cave.new(seed: u64, recipe: Recipe = Recipe {}, layers: Layers = no_layers) -> Cave
    fails MarginTooWide {
  claim fails == (recipe.margin() > max_margin)
  claim if succeeds {
    result.terrain.sheet() == terrain.sheet_of(seed, recipe, layers)
  }

  claim if succeeds { result.vaults.is_of([], []) }
  claim never panics
  claim terminates

  Cave {
    terrain: Terrain.new(seed, recipe, layers),
    vaults: Plan.without_vaults(recipe.player_width),
  }
}

// This is apart from `new` so that a game without vaults has no second failure to handle.
pub fn Cave.with_vaults(
  seed: u64,
  recipe: Recipe = Recipe {},
  pinned: [Pin] = [],
  scattered: [Scatter] = [],
  layers: Layers = no_layers,
) -> Cave fails MarginTooWide | VaultRefused {
  claim fails
    == (recipe.margin() > max_margin
      or not placing.are_acceptable(pinned, scattered, recipe.player_width))
  claim if succeeds {
    result.terrain.sheet() == terrain.sheet_of(seed, recipe, layers)
  }

  claim if succeeds { result.vaults.is_of(pinned, scattered) }
  claim never panics
  claim terminates

  Cave {
    terrain: Terrain.new(seed, recipe, layers),
    vaults: Plan.new(recipe.player_width, pinned, scattered),
  }
}

// Generates the chunk whose northwest cell is (64 * x, 64 * y).
pub fn Cave.chunk(self, x: Int, y: Int) -> Chunk uses nothing {
  claim result.player_width == @terrain.player_width
  claim @keeps_the_rooms(x, y, result.rows, result.vault)
  claim result.holds(@vaults.site_in(@terrain.seed, x, y))

  // The terrain alone decides its sides, and all the rest too if it has no vault.
  claim @has_sides_from(@terrain.around(x, y), x, y, result.rows)
  claim if result.vault is none {
    result.rows == rows_without_vault(@terrain, @terrain.around(x, y), x, y)
  }

  claim never panics
  claim terminates

  (seed, width) = (@terrain.seed, @terrain.player_width)
  cells = @terrain.around(x, y)
  sides = Border.of(cells, seed, x, y, width)
  rooms = sides.cut(cells, width)
  proof tile.rows_have_one_tile(rooms)
  site = @vaults.site_in(seed, x, y)
  (rows, placed) = finishing.finish(rooms, site, width, noise.key(seed, :tunnels, x, y))
  proof keeps_its_promises(self, x, y, cells, sides, rooms, site, rows, placed)
  Chunk { rows, player_width: width, vault: placed }
}

// Splits a cell's x or y in the world into its chunk's, and its offset within that chunk.
pub fn locate(cell: Int) -> (Int, Offset) {
  claim result.0 * chunk_size + result.1 == cell

  (cell.floor_div(chunk_size), cell.floor_mod(chunk_size))
}

// Cell (x, y) is bit x of `rows[y]`, which is 1 for floor and 0 for rock.
pub type Chunk {
  pub readonly rows: [u64; chunk_size],
  pub readonly player_width: PlayerWidth,
  pub readonly vault: PlacedVault?,
}
  // The player can walk between any two places where they fit, without leaving the chunk.
  claim is_in_one_piece(@rows, @player_width)

  // They can get to all of its floor.
  claim has_no_pinch(@rows, @player_width)

  // Each side has an opening, none is too narrow, and they can stand anywhere along one.
  claim every side: Side { is_open(@rows, @player_width, side) }

  // All of that holds with the whole vault counted as rock too, and its doorways are cleared.
  claim if @vault is some(placed) { can_be_locked(@rows, @player_width, placed) }

  // The vault has floor, and they can cover all of it while wholly inside.
  claim if @vault is some(placed) { has_room_inside(@rows, @player_width, placed) }

pub Chunk is Equal

pub fn Chunk.is_floor(self, x: Offset, y: Offset) -> Bool {
  claim result == has_floor(@rows, Point { x, y })

  (@rows[y] >> x) & 1 == 1
}

// Returns a place to put the player, as near to a cell as there is one. It's the northwest cell of
// their square, and they can walk from there to every opening. For a cell in a vault, they're
// wholly inside it, and on that cell if it's floor. For any other, they're wholly outside it.
pub fn Chunk.nearest_place(self, x: Offset, y: Offset) -> (Offset, Offset) {
  spec cell = Point { x, y }
  spec place = Point { x: result.0, y: result.1 }

  claim fits(@rows, @player_width, place)
  claim @can_start_at(place, cell) and every p: Point {
    if @can_start_at(p, cell) { is_as_good(place, p, cell) }
  }

  // A player who starts in a vault is wholly inside it, and stands on the cell if it's floor.
  claim every p: Point {
    if p.is_in_square(place, @player_width) and is_in(@vault, cell) { is_in(@vault, p) }
  }

  claim if is_in(@vault, cell) and has_floor(@rows, cell) {
    cell.is_in_square(place, @player_width)
  }

  // Any other player is wholly outside it, and can walk to every opening with its doors locked.
  claim every p: Point {
    if p.is_in_square(place, @player_width) and not is_in(@vault, cell) { not is_in(@vault, p) }
  }

  claim if not is_in(@vault, cell) { @can_leave_from(place) }

  claim never panics
  claim terminates

  proof has_a_start(self, cell)
  proof can_be_left(self)
  nearest_among(tile.to_rows(@starting_places(x, y)), x, y)
    else panic("the player fits in every opening, and can cover all of a vault's floor")
}

pub type Side = north | south | west | east

// A stretch of floor along a side. `start` is an x for north and south, and a y for west and east.
pub type Opening = openings.Opening

// Returns all the floor along a side, in order. There's at least one opening, each is as wide as
// the player or wider, and the neighbor has the same ones on its facing side.
pub simd fn Chunk.openings(self, side: Side) -> List<Opening> {
  spec floor = floor_along(@rows, side)

  claim result.size >= 1 and every opening in result { opening.width >= @player_width }
  claim is_list_of(floor, result)
  claim never panics
  claim terminates

  found = openings_in(floor_along(@rows, side))
  proof openings.are_wide(floor, @player_width, found)
  found
}

inline fn floor_along(rows: tile.Rows, side: Side) -> u64 {
  claim every at in 0..64 { has_bit(result, at) == has_floor(rows, side.place(at, 1)) }

  match side {
    :north => rows[0]
    :south => rows[chunk_size - 1]
    :west => tile.column(rows, 0)
    :east => tile.column(rows, chunk_size - 1)
  }
}

// The rest are promises that no one call can claim. A game can cite them in its own proofs.

// Neighbors have the same cells where they meet, and so the same openings, even where the
// coordinates wrap around.
pub proof fn neighbors_agree(cave: Cave, x: Int, y: Int) {
  // A proof's numbers have no limits, and these have to be ones that code can pass.
  require Int.min_value() <= x <= Int.max_value(), Int.min_value() <= y <= Int.max_value()

  claim if cave.chunk(x, y) returns here and cave.chunk(x +% 1, y) returns east {
    (every at in 0..64 { here.is_floor(63, at) == east.is_floor(0, at) })
      and here.openings(:east) == east.openings(:west)
  }

  claim if cave.chunk(x, y) returns here and cave.chunk(x, y +% 1) returns south {
    (every at in 0..64 { here.is_floor(at, 63) == south.is_floor(at, 0) })
      and here.openings(:south) == south.openings(:north)
  }

  if cave.chunk(x, y) returns here {
    if cave.chunk(x +% 1, y) returns east { east_seam_agrees(cave, x, y, here.rows, east.rows) }
    if cave.chunk(x, y +% 1) returns south { south_seam_agrees(cave, x, y, here.rows, south.rows) }
  }
}

// A vault changes none of its chunk's openings, and a chunk without one is as it would be in a cave
// that had none.
pub proof fn vaults_change_nothing_else(cave: Cave, bare: Cave, x: Int, y: Int) {
  require Int.min_value() <= x <= Int.max_value(), Int.min_value() <= y <= Int.max_value()
  require cave.terrain.sheet() == bare.terrain.sheet(), bare.vaults.is_of([], [])

  claim if cave.chunk(x, y) returns here and bare.chunk(x, y) returns without {
    (every side: Side { here.openings(side) == without.openings(side) })
      and (here.vault is not none or here == without)
  }

  prove cave.terrain == bare.terrain

  // Without all of these steps, a game has a long search for this proof.
  if cave.chunk(x, y) returns here and bare.chunk(x, y) returns without {
    prove without.vault is none
    unfold cave.has_sides_from(cave.terrain.around(x, y), x, y, here.rows)
    unfold bare.has_sides_from(bare.terrain.around(x, y), x, y, without.rows)
    prove every side: Side {
      floor_along(here.rows, side) == floor_along(without.rows, side)
    }

    prove here.vault is not none or here.rows == without.rows
  }
}

// Layers never move or turn a vault, since only the seed and the vaults decide that.
pub proof fn layers_move_no_vault(cave: Cave, other: Cave, x: Int, y: Int) {
  require Int.min_value() <= x <= Int.max_value(), Int.min_value() <= y <= Int.max_value()
  require cave.terrain.seed == other.terrain.seed, identical(cave.vaults, other.vaults)

  claim if cave.chunk(x, y) returns here and other.chunk(x, y) returns there {
    here.vault == there.vault
  }
}

// Every pin is in its chunk, where it was put and as it was drawn.
pub proof fn pins_stand(cave: Cave, pinned: [Pin], scattered: [Scatter], pin: Pin) {
  require cave.vaults.is_of(pinned, scattered), pinned.has(pin)

  claim if cave.chunk(pin.chunk_x, pin.chunk_y) returns chunk {
    (chunk.vault is some(placed)
        and placed.name == pin.vault.name
        and (placed.x, placed.y, placed.turns) == (pin.x, pin.y, 0))
      and any site: Site { site.vault == pin.vault and chunk.holds(site) }
  }
}
