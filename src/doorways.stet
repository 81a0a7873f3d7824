// Sets a vault into a chunk, and joins its doorways to the cave around it.
import ./area { Area }
import ./pinches { PlayerWidth }
import ./runs
import ./tile { Rows }
import ./tunnels

// Returns the finished chunk, in which the vault's area has the floor `inside` and no other.
//
// The tunnels are dug while the whole vault is rock. So they can't break into it, and a game that
// locks its doors cuts nothing off.
pub simd fn connected_around(
  rooms: Rows,
  vault: Area,
  inside: Rows,
  width: PlayerWidth,
  key: u64,
) -> Rows {
  // The vault can leave a sliver of floor beside it that's too thin to enter.
  cleared = tile.of_rows(with_doorways(rooms, vault, inside, width))
  trimmed = tile.covered(tile.places(cleared, width), width)

  outside = tunnels.connected(tile.to_rows(trimmed), width, key, vault)
  tile.to_rows(tile.union(tile.of_rows(outside), tile.of_rows(inside)))
}

// Fills the vault's area with rock, and clears each doorway outward for the player to stand at it.
fn with_doorways(rooms: Rows, vault: Area, inside: Rows, width: PlayerWidth) -> Rows {
  Area { west, north, east, south } = vault
  var floor = rooms
  for y in 0..64 {
    if north - width <= y < north {
      floor[y] |= inside[north]
    } else if south <= y < south + width {
      floor[y] |= inside[south - 1]
    } else if north <= y < south {
      floor[y] &= ~runs.span(west, east)
      if (inside[y] >> west) & 1 == 1 { floor[y] |= runs.span(west - width, west) }
      if (inside[y] >> (east - 1)) & 1 == 1 { floor[y] |= runs.span(east, east + width) }
    }
  }

  floor
}
