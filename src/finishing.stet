// The last step in making a chunk: its tunnels, and its vault if it has one.
import ./doorways { is_walkable, keeps_the_rest }
import ./pinches { PlayerWidth }
import ./site { PlacedVault, Site, area_of, can_be_visited }
import ./tile { Rows, Tile }
import ./tunnels { has_no_nook, has_no_pinch }

// Returns the chunk's floor, and what the game is told of its vault.
pub inline fn finish(
  rooms: Rows,
  chosen: Site?,
  width: PlayerWidth,
  key: u64,
) -> (Rows, PlacedVault?) {
  proved require if chosen is some(site) { site.suits(width) }
  proved require every cells: Tile {
    if tile.is_of_rows(cells, rooms) { has_no_nook(cells, width) and has_no_pinch(cells, width) }
  }

  claim is_finished(tile.of_rows(rooms), chosen, width, result.0, result.1)
  claim if result.1 is none { result.0 == tunnels.connected(rooms, width, key) }

  site = chosen else return (tunnels.connected(rooms, width, key), none)

  (placed, inside) = (site.report(), site.floor())
  proof can_be_visited(site, placed, tile.of_rows(inside), width)
  proof tile.rows_have_one_tile(inside)
  rows = doorways.connected_around(rooms, area_of(placed), inside, width, key)
  (rows, placed)
}

// True if the rooms are kept and joined, and any vault is set in and reported, and cuts nothing
// off.
pub spec fn is_finished(
  rooms: Tile,
  chosen: Site?,
  width: PlayerWidth,
  rows: Rows,
  report: PlacedVault?,
) -> Bool {
  opaque

  floor = tile.of_rows(rows)
  if not is_walkable(floor, width) { return false }
  site = chosen else return report is none and keeps_the_rest(rooms, floor, width, none)
  placed = report else return false
  if not site.is_reported_by(placed) { return false }

  (vault_area, inside) = (area_of(placed), tile.of_rows(site.floor()))
  locked = tile.of_rows(vault_area.locked(rows))
  vault_area.leaves_room(width)
    and doorways.is_set_in(floor, vault_area, inside, width)
    and doorways.can_be_visited(vault_area, inside, width)
    and keeps_the_rest(rooms, floor, width, vault_area)
    and keeps_the_rest(rooms, locked, width, vault_area)
    and is_walkable(locked, width)
}
