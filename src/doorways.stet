// Sets a vault into a chunk, and joins its doorways to the cave around it.
import ./area { Area, Offset }
import ./border
import ./ground
import ./pinches { PlayerWidth }
import ./points { Point }
import ./regions { is_joined }
import ./runs
import ./tile { Rows, Tile, fits, has, rows_have }
import ./tunnels { has_no_nook, has_no_pinch }

part proofs/doorways

// Returns the finished chunk, in which the vault's area has the floor `inside` and no other.
//
// The tunnels are dug while the whole vault is rock. So they can't break into it, and a game that
// locks its doors cuts nothing off.
pub simd fn connected_around(
  rooms: Rows,
  vault_area: Area,
  inside: Rows,
  width: PlayerWidth,
  key: u64,
) -> Rows {
  spec before = tile.of_rows(rooms)
  spec after = tile.of_rows(result)
  spec locked = tile.of_rows(vault_area.locked(result))

  proved require vault_area.leaves_room(width),
    every p: Point {
      if rows_have(inside, p) { vault_area.has(p) }
    }

  proved require every cells: Tile {
    if tile.is_of_rows(cells, rooms) { has_no_nook(cells, width) and has_no_pinch(cells, width) }
  }

  proved require every cells: Tile {
    if tile.is_of_rows(cells, inside) { has_no_pinch(cells, width) }
  }

  claim is_set_in(after, vault_area, tile.of_rows(inside), width)
  claim is_walkable(locked, width)
  claim if can_be_visited(vault_area, tile.of_rows(inside), width) { is_walkable(after, width) }
  claim keeps_the_rest(before, locked, width, vault_area)
    and keeps_the_rest(before, after, width, vault_area)
  claim never panics
  claim terminates

  // This is what the `proved require`s come to.
  prove tile.is_of_rows(before, rooms) and tile.is_of_rows(tile.of_rows(inside), inside)

  // The vault can leave a sliver of floor beside it that's too thin to enter.
  cleared = tile.of_rows(with_doorways(rooms, vault_area, inside, width))
  trimmed = tile.covered(tile.places(cleared, width), width)

  proof is_ready_to_dig(before, vault_area, tile.of_rows(inside), cleared, trimmed, width)
  proof tile.rows_have_one_tile(tile.to_rows(trimmed))
  proof tile.same_cells(tile.of_rows(tile.to_rows(trimmed)), trimmed)
  outside = tile.of_rows(tunnels.connected(tile.to_rows(trimmed), width, key, vault_area))
  rows = tile.to_rows(tile.union(outside, tile.of_rows(inside)))
  proof {
    tile.same_cells(tile.of_rows(vault_area.locked(rows)), outside)

    // The tunnels only add floor within the outermost cells, and then so does the vault.
    digging_keeps_the_rest(before, trimmed, outside, width, vault_area)
    digging_keeps_the_rest(before, outside, tile.of_rows(rows), width, vault_area)
    if can_be_visited(vault_area, tile.of_rows(inside), width) {
      opens_the_doors(tile.of_rows(rows), vault_area, tile.of_rows(inside), outside, width)
    }
  }

  rows
}

// Fills the vault's area with rock, and clears each doorway outward for the player to stand at it.
fn with_doorways(rooms: Rows, vault_area: Area, inside: Rows, width: PlayerWidth) -> Rows {
  proved require vault_area.leaves_room(width)
  claim every p: Point {
    rows_have(result, p) == is_floor_outside(rooms, vault_area, inside, width, p)
  }

  var floor = rooms
  for y in 0..64 {
    invariant every done in 0..y {
      is_row_outside(floor[done], done, rooms, vault_area, inside, width)
    }

    filled = if vault_area.north <= y < vault_area.south {
      runs.span(vault_area.west, vault_area.east)
    } else {
      0
    }

    floor[y] = (rooms[y] & ~filled) | doorsteps_in_row(y, vault_area, inside, width)
  }

  floor
}

// Returns a row's cells that are straight outward from a doorway, as deep as the player is wide.
fn doorsteps_in_row(y: Offset, vault_area: Area, inside: Rows, width: PlayerWidth) -> u64 {
  claim every x in 0..64 {
    has_bit(result, x)
      == (vault_area.faces(Point { x, y }, width)
        and rows_have(inside, vault_area.nearest(Point { x, y })))
  }

  Area { west, north, east, south } = vault_area
  if y < north - width or y >= south + width { return 0 }
  if y < north { return inside[north] & runs.span(west, east) }
  if y >= south { return inside[south - 1] & runs.span(west, east) }
  (if (inside[y] >> west) & 1 == 1 { runs.span(west - width, west) } else { 0 })
    | (if (inside[y] >> (east - 1)) & 1 == 1 { runs.span(east, east + width) } else { 0 })
}

// The rest is what the claims mean.

// True if the player can cover all the floor, and walk between any two places in it.
pub spec fn is_walkable(floor: Tile, width: PlayerWidth) -> Bool {
  has_no_pinch(floor, width) and is_joined(tile.places(floor, width))
}

// True if a vault's own floor is walkable, and has a doorway.
pub spec fn can_be_visited(vault_area: Area, inside: Tile, width: PlayerWidth) -> Bool {
  opaque

  is_walkable(inside, width) and any p: Point { has(inside, p) and vault_area.has_on_edge(p) }
}

// True if the floor in the area is exactly the vault's, and each doorway is cleared outward.
pub spec fn is_set_in(floor: Tile, vault_area: Area, inside: Tile, width: Int) -> Bool {
  opaque

  (every p: Point { has(inside, p) == (has(floor, p) and vault_area.has(p)) }) and every p: Point {
    if vault_area.faces(p, width) and has(inside, vault_area.nearest(p)) { has(floor, p) }
  }
}

// True if the outermost cells are as they were, and the player still fits wherever they did, clear
// of any vault.
pub spec fn keeps_the_rest(rooms: Tile, floor: Tile, width: Int, vault_area: Area?) -> Bool {
  opaque

  (every p: Point { p.is_between(1, 63) or has(floor, p) == has(rooms, p) })
    and every place: Point {
      if fits(rooms, width, place) and ground.is_clear(width, vault_area, place) {
        fits(floor, width, place)
      }
    }
}
