// The plain version, which works a cell at a time. The fast code is tested against it.
import ./area { Area }
import ./field { Field }
import ./layers { Layer }
import ./noise
import ./passes { Rule }
import ./recipe { Recipe }
import ./tile { Rows }

// A square of cells, as rows. True is floor.
pub type Cells = List<List<Bool>>

pub fn square(side: Int, is_floor: fn(Int, Int) -> Bool) -> Cells {
  List.filled_by(side, y => List.filled_by(side, x => is_floor(x, y)))
}

pub fn cells_of(field: Field) -> Cells { square(field.side, (x, y) => field.is_floor(x, y)) }

// The bits beyond the east and south sides are set, to show up any code that reads them.
pub fn field_of(cells: Cells) -> Field {
  var made = Field.new(cells.size)
  for strip in 0..=made.stride / 32 {
    for y in 0..made.stride { made.set_row(strip, y, u32.max_value()) }
  }

  for y, row in cells {
    for x, is_floor in row {
      if not is_floor {
        made.set_row(x / 32, y, made.row(x / 32, y) ^ (u32(1) << (x % 32)))
      }
    }
  }

  made
}

// Returns what a step of the fast code makes of some cells.
pub fn after_step(cells: Cells, step: fn(edit Field)) -> Cells {
  var made = field_of(cells)
  step(edit made)
  cells_of(made)
}

pub fn random_cells(seed: u64, side: Int, floor_percent: Int) -> Cells {
  square(side, (x, y) => Int(noise.word(seed, y * side + x) % 100) < floor_percent)
}

pub fn cropped(cells: Cells, margin: Int) -> Cells {
  square(cells.size - 2 * margin, (x, y) => cells[y + margin][x + margin])
}

// A layer runs from its first row until the next one begins, and the last takes all that are left.
pub fn percent_in(layers: [Layer], row: Int, north: Int) -> Int {
  for at, layer in layers {
    is_before_next = at + 1 == layers.size or row < layers[at + 1].first_row
    if layer.first_row <= row and is_before_next { return layer.floor_percent }
  }

  north
}

// Only the hash is shared with the fast code, since that defines the world.
pub fn noise_around(
  seed: u64,
  percent: Int,
  chunk_x: Int,
  chunk_y: Int,
  margin: Int,
  layers: [Layer] = [],
) -> Cells {
  square(64 + 2 * margin, (column, row) => {
    (x, y) = (column - margin, row - margin)
    key = noise.key(seed, :terrain, chunk_x +% x.floor_div(64), chunk_y +% y.floor_div(64))
    var draw = 0
    for place in 0..8 {
      draw += Int((noise.word(key, 64 * place + y.floor_mod(64)) >> x.floor_mod(64)) & 1) << place
    }

    F64(draw) < (F64(percent_in(layers, chunk_y +% y.floor_div(64), percent)) * 2.56).round()
  })
}

pub fn after_pass(cells: Cells, rule: Rule) -> Cells {
  square(cells.size - 2, (x, y) => {
    var count = 0
    for dy in 0..3 {
      for dx in 0..3 { count += Int(cells[y + dy][x + dx]) }
    }

    match rule {
      :smooth => count > 9 - count
      :melt => count is 4 | 6..=9
      :grow => count > 0
      :shrink => count == 9
    }
  })
}

// Returns each group of true cells that are joined by their sides.
pub fn regions(cells: Cells) -> List<List<(Int, Int)>> {
  var left = copy cells, all = List<List<(Int, Int)>>()
  for top in 0..cells.size {
    for start in 0..cells[top].size {
      if not left[top][start] { continue }
      left[top][start] = false
      var region: List<(Int, Int)> = [(start, top)], next = 0
      while next < region.size {
        (x, y) = region[next]
        for (nx, ny) in [(x - 1, y), (x + 1, y), (x, y - 1), (x, y + 1)] {
          if 0 <= ny < left.size and 0 <= nx < left[ny].size and left[ny][nx] {
            left[ny][nx] = false
            region.push((nx, ny))
          }
        }

        next += 1
      }

      all.push(region)
    }
  }

  all
}

// The result is the same size, so it may be wrong about a pocket that the square cuts off.
pub fn without_tiny_pockets(cells: Cells, min_cells: Int) -> Cells {
  var filled = copy cells
  for region in regions(cells) {
    if region.size < min_cells {
      for (x, y) in region { filled[y][x] = false }
    }
  }

  filled
}

// Says where the northwest corner of the player can be.
pub fn standing_places(cells: Cells, width: Int) -> Cells {
  square(cells.size - width + 1, (x, y) => {
    cells[y..y + width].all(row => row[x..x + width].all(is_floor => is_floor))
  })
}

// Returns each group of places that the player can walk between.
pub fn walkable_regions(cells: Cells, width: Int) -> List<List<(Int, Int)>> {
  regions(standing_places(cells, width))
}

// Returns the floor that the player can cover.
pub fn coverable(cells: Cells, width: Int) -> Cells {
  var covered = square(cells.size, (_, _) => false)
  for y, places in standing_places(cells, width) {
    for x, can_stand in places {
      if not can_stand { continue }
      for edit row in covered[y..y + width] { row[x..x + width].fill(true) }
    }
  }

  covered
}

// The result is the same size, so it may be wrong near the sides.
pub fn widened(cells: Cells, width: Int) -> Cells {
  covered = coverable(cells, width)
  radius = width / 2
  var wider = copy cells
  for y in radius..cells.size - radius {
    for x in radius..cells.size - radius {
      if not cells[y][x] or covered[y][x] { continue }
      for edit row in wider[y - radius..y + radius + 1] {
        row[x - radius..x + radius + 1].fill(true)
      }
    }
  }

  wider
}

// Reads a drawing in which # is rock.
pub fn drawn(drawing: Str) -> Cells { drawing.lines().map(line => line.bytes.map(b => b != '#')) }

// Returns a chunk's terrain and `extra` cells around it, given plenty of noise beyond those.
pub fn terrain(
  seed: u64,
  recipe: Recipe,
  x: Int,
  y: Int,
  extra: Int,
  noise_margin: Int,
  layers: [Layer] = [],
) -> Cells {
  var cells = noise_around(seed, recipe.floor_percent, x, y, extra + noise_margin, layers)
  for pass in recipe.passes {
    (rule, times) = match pass {
      :smooth(n) => (Rule.smooth, n)
      :melt(n) => (Rule.melt, n)
      :grow(n) => (Rule.grow, n)
      :shrink(n) => (Rule.shrink, n)
    }

    for _ in 0..times { cells = after_pass(cells, rule) }
  }

  cells = widened(without_tiny_pockets(cells, Int(recipe.tiny_pocket) + 1), recipe.player_width)
  cropped(cells, (cells.size - 64) / 2 - extra)
}

pub fn cells_of_rows(rows: Rows) -> Cells { square(64, (x, y) => (rows[y] >> x) & 1 == 1) }

// Whatever a smaller square doesn't reach is rock.
pub fn rows_of(cells: Cells) -> Rows {
  var rows = [u64(0); 64]
  for y, row in cells {
    for x, is_floor in row { rows[y] |= u64(is_floor) << x }
  }

  rows
}

fn is_set(cells: Cells, x: Int, y: Int) -> Bool {
  0 <= x < cells.size and 0 <= y < cells.size and cells[y][x]
}

// Returns which of a seam's 64 cells are open. `is_crossable` says where the terrain has floor on
// both sides of it, from the cell before its start to the one after its end.
fn seam(width: Int, key: u64, is_crossable: fn(Int) -> Bool) -> List<Bool> {
  var open = List.filled_by(64, at => 0 < at < 63 and is_crossable(at + 1))
  if is_crossable(0) and is_crossable(1) { open[..width + 1].fill(true) }
  if is_crossable(64) and is_crossable(65) { open[63 - width..].fill(true) }

  wide_enough = without_tiny_pockets([open], width)[0]
  if wide_enough.has(true) { return wide_enough }
  door = 1 + Int(key.mul_high(u64(63 - width)))
  List.filled_by(64, at => door <= at < door + width)
}

// Cuts a chunk's openings, given its terrain with a ring of cells around it.
fn with_openings(ringed: Cells, seed: u64, chunk_x: Int, chunk_y: Int, width: Int) -> Cells {
  across = List.filled_by(2, far => {
    key = noise.key(seed, :north_door, chunk_x, chunk_y +% far)
    seam(width, key, x => ringed[64 * far][x] and ringed[64 * far + 1][x])
  })

  down = List.filled_by(2, far => {
    key = noise.key(seed, :west_door, chunk_x +% far, chunk_y)
    seam(width, key, y => ringed[y][64 * far] and ringed[y][64 * far + 1])
  })

  cut = square(64, (x, y) => {
    (0 < x < 63 and 0 < y < 63 and ringed[y + 1][x + 1])
      or (y < width and across[0][x])
      or (y >= 64 - width and across[1][x])
      or (x < width and down[0][y])
      or (x >= 64 - width and down[1][y])
  })

  coverable(cut, width)
}

const steps = [(1, 0), (0, 1), (-1, 0), (0, -1)]
const unseen = Int.max_value()

// A search may enter a place on every so many waves, or never.
fn period_of(x: Int, y: Int, width: Int, key: u64, vault_area: Area?) -> Int? {
  if vault_area is some(area)
      and max(x, area.west) < min(x + width, area.east)
      and max(y, area.north) < min(y + width, area.south) {
    return none
  }

  gap = min(min(x, y), 64 - width - max(x, y))
  if gap < 1 { return none }
  if gap < 7 { 16 } else if (noise.word(key, y) >> x) & 1 == 1 { 1 } else { 4 }
}

// Spreads from the places whose time is 0, and notes the wave that enters each of the others.
// Returns the first place that the waves come next to, of those where the player fits already.
fn search(
  places: Cells,
  edit times: List<List<Int>>,
  width: Int,
  key: u64,
  vault_area: Area?,
) -> (Int, Int) {
  // Each item is the place's y and x, under the wave that enters it.
  var due = Map<Int, List<(Int, Int)>>(), wave = 0
  for y, row in times {
    for x, time in row {
      if time == 0 { due.get_or_insert(0, []).push((y, x)) }
    }
  }

  loop {
    entered = due.swap_remove(wave) else []
    if wave > 0 and entered.filter(((y, x)) => places[y][x]).min() is some((y, x)) { return (x, y) }
    for (from_y, from_x) in entered {
      for (dx, dy) in steps {
        (x, y) = (from_x + dx, from_y + dy)
        period = (if is_set(places, x, y) { 1 } else { period_of(x, y, width, key, vault_area) })
          else continue
        if times[y][x] != unseen { continue }
        times[y][x] = (wave + 1).round_up(period)
        due.get_or_insert(times[y][x], []).push((y, x))
      }
    }

    wave += 1
  }
}

// Digs from the first region of places to the nearest other one, until there's only one.
pub fn connected(take cells: Cells, width: Int, key: u64, vault_area: Area? = none) -> Cells {
  loop {
    places = standing_places(cells, width)
    parts = regions(places)
    if parts.size <= 1 { return cells }

    var times = places.map(row => row.map(_ => unseen))
    for (x, y) in parts[0] { times[y][x] = 0 }
    var at = search(places, edit times, width, key, vault_area)
    while times[at.1][at.0] > 0 {
      (x, y) = at
      first_choice = Int(noise.word(key, 64 + 64 * y + x) % 4)
      for turn in reverse 0..4 {
        (dx, dy) = steps[(first_choice + turn) % 4]
        if (times.get(y + dy)?.get(x + dx) else unseen) < times[y][x] { at = (x + dx, y + dy) }
      }

      for edit row in cells[at.1..at.1 + width] { row[at.0..at.0 + width].fill(true) }
    }
  }
}

// Returns a chunk before any vault or tunnel.
pub fn rooms(seed: u64, recipe: Recipe, x: Int, y: Int, layers: [Layer] = []) -> Cells {
  ringed = terrain(seed, recipe, x, y, 1, recipe.margin(), layers)
  with_openings(ringed, seed, x, y, recipe.player_width)
}

pub fn chunk(seed: u64, recipe: Recipe, x: Int, y: Int, layers: [Layer] = []) -> Cells {
  key = noise.key(seed, :tunnels, x, y)
  connected(rooms(seed, recipe, x, y, layers), recipe.player_width, key)
}

// Turns a drawing clockwise, a quarter at a time.
pub fn turned<T: Plain>(take drawing: List<List<T>>, turns: Int) -> List<List<T>> {
  for _ in 0..turns {
    drawing = List.filled_by(drawing[0].size, x => drawing.map(row => row[x]).reversed())
  }

  drawing
}

// Sets a vault's cells into a chunk's rooms, with its northwest cell at (west, north).
pub fn with_vault(
  take cells: Cells,
  vault: Cells,
  west: Int,
  north: Int,
  width: Int,
  key: u64,
) -> Cells {
  (east, south) = (west + vault[0].size, north + vault.size)
  for y in north..south {
    for x in west..east {
      cells[y][x] = false
      for (dx, dy) in steps {
        is_way_out = not (west <= x + dx < east and north <= y + dy < south)
        if is_way_out and vault[y - north][x - west] {
          for depth in 1..=width { cells[y + depth * dy][x + depth * dx] = true }
        }
      }
    }
  }

  cells = connected(coverable(cells, width), width, key, Area { west, north, east, south })
  for y in north..south {
    for x in west..east { cells[y][x] = vault[y - north][x - west] }
  }

  cells
}

// Returns the nearest place to a cell, on that cell's side of the vault's walls.
pub fn nearest_place(cells: Cells, is_vault: Cells, width: Int, x: Int, y: Int) -> (Int, Int)? {
  var allowed = List<(Int, Int)>()
  for north, places in standing_places(cells, width) {
    for west, can_stand in places {
      if not can_stand { continue }
      under =
        is_vault[north..north + width].sum(row => row[west..west + width].count(is_in => is_in))
      covers_cell = west <= x < west + width and north <= y < north + width
      is_allowed = match (is_vault[y][x], cells[y][x]) {
        (true, true) => under == width * width and covers_cell
        (true, false) => under == width * width
        (false, _) => under == 0
      }

      if is_allowed { allowed.push((west, north)) }
    }
  }

  allowed.min_by(((west, north)) => ((west - x).pow(2) + (north - y).pow(2), north, west))
}
