// What the claims in caves.stet mean. Cells outside the chunk count as rock.
part of caves

// These are about standing and walking.

spec fn has_floor(rows: tile.Rows, p: Point) -> Bool {
  p.is_between(0, 64) and has_bit(rows[p.y], p.x)
}

// True if a player whose northwest cell is at `place` has only floor under them.
spec fn fits(rows: tile.Rows, width: Int, place: Point) -> Bool {
  every p: Point {
    if p.is_in_square(place, width) { has_floor(rows, p) }
  }
}

spec fn can_walk(rows: tile.Rows, width: Int, from: Point, to: Point) -> Bool {
  any path: Path {
    path.goes(from, to) and every place in path.points { fits(rows, width, place) }
  }
}

spec fn is_in_one_piece(rows: tile.Rows, width: Int) -> Bool {
  opaque

  every from: Point {
    every to: Point {
      if fits(rows, width, from) and fits(rows, width, to) { can_walk(rows, width, from, to) }
    }
  }
}

spec fn has_no_pinch(rows: tile.Rows, width: Int) -> Bool {
  opaque

  every p: Point {
    if has_floor(rows, p) {
      any place: Point { p.is_in_square(place, width) and fits(rows, width, place) }
    }
  }
}

// These are about a chunk's sides.

// Where a square of some width is, when it's against this side and `at` cells along it.
spec fn Side.place(self, at: Int, width: Int) -> Point {
  match self {
    :north => Point { x: at, y: 0 }
    :south => Point { x: at, y: 64 - width }
    :west => Point { x: 0, y: at }
    :east => Point { x: 64 - width, y: at }
  }
}

spec fn Side.of(self, sides: Border) -> u64 {
  match self {
    :north => sides.north
    :south => sides.south
    :west => sides.west
    :east => sides.east
  }
}

spec fn is_open(rows: tile.Rows, width: Int, side: Side) -> Bool {
  opaque

  floor = floor_along(rows, side)
  floor != 0
    and (every at in 0..64 {
      if has_bit(floor, at) { runs.is_in_run(floor, width, at) }
    })
    and every at in 0..64 {
      if runs.is_run(floor, at, width) { fits(rows, width, side.place(at, width)) }
    }
}

// These are about what a chunk gets from the terrain.

// True if `cells` is the chunk's part of the sheet, and its sides are the ones chosen for that.
spec fn Cave.has_sides_from(self, cells: field.Field, x: Int, y: Int, rows: tile.Rows) -> Bool {
  opaque

  cells.side == ringed_side and @terrain.is_around(cells, x, y) and every side: Side {
    floor_along(rows, side) == side.of(
      Border.of(cells, @terrain.seed, noise.wrapped(x), noise.wrapped(y), @terrain.player_width)
    )
  }
}

// True if the player fits wherever they do in the endless terrain, clear of the outermost cells
// and of any vault.
spec fn Cave.keeps_the_rooms(self, x: Int, y: Int, rows: tile.Rows, placed: PlacedVault?) -> Bool {
  opaque

  width = @terrain.player_width
  every place: Point {
    if place.is_between(1, 64 - width) and @terrain.sheet().has_room(place.moved(64 * x, 64 * y)) {
      fits(rows, width, place) or is_over(placed, width, place)
    }
  }
}

// It repeats the steps of `Cave.chunk`, but is given no vaults. That's how a claim can say that a
// chunk which holds none doesn't depend on them, as `vaults_change_nothing_else` needs.
spec fn rows_without_vault(ground: Terrain, cells: field.Field, x: Int, y: Int) -> tile.Rows? {
  opaque

  if cells.side != ringed_side { return none }
  (seed, width, chunk_x, chunk_y) =
    (ground.seed, ground.player_width, noise.wrapped(x), noise.wrapped(y))
  rooms = Border.of(cells, seed, chunk_x, chunk_y, width).cut(cells, width)
  proof tile.rows_have_one_tile(rooms)
  tunnels.connected(rooms, width, noise.key(seed, :tunnels, chunk_x, chunk_y))
}

// These are about its vault.

// A vault's walls and doorways are in it.
spec fn is_in(placed: PlacedVault?, p: Point) -> Bool {
  placed is some(found)
    and found.x <= p.x < found.x + found.width
    and found.y <= p.y < found.y + found.height
}

spec fn is_over(placed: PlacedVault?, width: Int, place: Point) -> Bool {
  placed is some(found)
    and found.x - width < place.x < found.x + found.width
    and found.y - width < place.y < found.y + found.height
}

spec fn is_wholly_in(placed: PlacedVault?, width: Int, place: Point) -> Bool {
  is_in(placed, place) and is_in(placed, place.moved(width - 1, width - 1))
}

// True if it has that vault, or none, and tells the truth about it.
spec fn Chunk.holds(self, chosen: Site?) -> Bool {
  site = chosen else return @vault is none
  @vault is some(placed) and site.is_reported_by(placed) and is_as_drawn(@rows, site)
}

spec fn is_as_drawn(rows: tile.Rows, site: Site) -> Bool {
  opaque

  every p: Point {
    if site.has(p) { has_floor(rows, p) == site.has_floor(p) }
  }
}

spec fn can_be_locked(rows: tile.Rows, width: Int, placed: PlacedVault) -> Bool {
  opaque

  any vault_area: Area {
    locked = vault_area.locked(rows)
    is_area_of(placed, vault_area)
      and vault_area.leaves_room(width)
      and is_in_one_piece(locked, width)
      and has_no_pinch(locked, width)
      and (every side: Side { is_open(locked, width, side) })
      and every p: Point {
        if vault_area.faces(p, width) and has_floor(rows, vault_area.nearest(p)) {
          has_floor(rows, p)
        }
      }
  }
}

spec fn has_room_inside(rows: tile.Rows, width: Int, placed: PlacedVault) -> Bool {
  opaque

  (any p: Point { is_in(placed, p) and has_floor(rows, p) }) and every p: Point {
    if is_in(placed, p) and has_floor(rows, p) {
      any place: Point {
        p.is_in_square(place, width)
          and fits(rows, width, place)
          and is_wholly_in(placed, width, place)
      }
    }
  }
}

// These are about placing the player.

// True if the player may be put at a place when a game asks for one near this cell.
spec fn Chunk.can_start_at(self, place: Point, cell: Point) -> Bool {
  opaque

  fits(@rows, @player_width, place)
    and if is_in(@vault, cell) {
      is_wholly_in(@vault, @player_width, place)
        and (cell.is_in_square(place, @player_width) or not has_floor(@rows, cell))
    } else {
      not is_over(@vault, @player_width, place)
    }
}

// True if the player can walk from a place to anywhere along every opening, clear of any vault.
spec fn Chunk.can_leave_from(self, place: Point) -> Bool {
  opaque

  every side: Side {
    every at in 0..64 {
      if runs.is_run(floor_along(@rows, side), at, @player_width) {
        @can_walk_outside(place, side.place(at, @player_width))
      }
    }
  }
}

spec fn Chunk.can_walk_outside(self, from: Point, to: Point) -> Bool {
  opaque

  any path: Path {
    path.goes(from, to) and every place in path.points {
      fits(@rows, @player_width, place) and not is_over(@vault, @player_width, place)
    }
  }
}

// True unless the other place is nearer to the cell, or wins a tie by being north or else west.
spec fn is_as_good(place: Point, other: Point, cell: Point) -> Bool {
  (square_distance(place, cell), place.y, place.x)
    <= (square_distance(other, cell), other.y, other.x)
}

spec fn square_distance(a: Point, b: Point) -> Int {
  opaque

  (a.x - b.x) * (a.x - b.x) + (a.y - b.y) * (a.y - b.y)
}
