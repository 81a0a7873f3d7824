// Checks a game's vaults against its player, and decides which one a chunk holds.
import ./pinches { PlayerWidth }
import ./site { Site }
import ./tile
import ./vault { Refusal, Vault, VaultRefused }

// A vault that stands as drawn in one chunk, with its northwest cell at (x, y) of that chunk.
pub data Pin { vault: Vault, chunk_x: Int, chunk_y: Int, x: Int, y: Int }

// A cave's vaults, all of which have been accepted.
pub type Plan { player_width: PlayerWidth, pinned: Map<(Int, Int), Site> = Map() }

pub fn Plan.without_vaults(player_width: PlayerWidth) -> Plan { Plan { player_width } }

pub fn Plan.new(player_width: PlayerWidth, pins: [Pin]) -> Plan fails VaultRefused {
  Plan { player_width, pinned: pinned_sites(pins, player_width) }
}

pub fn Plan.site_in(self, chunk_x: Int, chunk_y: Int) -> Site? { @pinned.get((chunk_x, chunk_y)) }

fn pinned_sites(pins: [Pin], width: PlayerWidth) -> Map<(Int, Int), Site> fails VaultRefused {
  var sites = Map<(Int, Int), Site>()
  for pin in pins {
    (name, x, y) = (pin.vault.name, pin.chunk_x, pin.chunk_y)
    if refusal_for(pin.vault, width) is some(reason) { fail VaultRefused { name, reason } }
    if pin.is_too_near_a_side(width) { fail VaultRefused { name, reason: :too_near_a_side(x, y) } }
    if sites.has((x, y)) { fail VaultRefused { name, reason: :chunk_taken(x, y) } }
    sites[(x, y)] = Site { vault: pin.vault, x: pin.x, y: pin.y, turns: 0 }
  }

  sites
}

// How many cells a vault leaves on each side: the outermost one, and room for a tunnel inside that.
fn gap(width: PlayerWidth) -> Int { width + 1 }

fn Pin.is_too_near_a_side(self, width: PlayerWidth) -> Bool {
  end = 64 - gap(width)
  min(@x, @y) < gap(width) or @x > end - @vault.width or @y > end - @vault.height
}

// Returns why a vault doesn't suit a player, wherever it stands and however it's turned.
simd fn refusal_for(drawn: Vault, width: PlayerWidth) -> Refusal? {
  if max(drawn.width, drawn.height) > 64 - 2 * gap(width) { return :too_large }

  floor = tile.of_rows(Site { vault: drawn, x: 0, y: 0, turns: 0 }.floor())
  places = tile.places(floor, width)
  if not tile.is_empty(tile.difference(floor, tile.covered(places, width))) { return :too_narrow }

  start = tile.first(places) else panic("the player covers a doorway, so they fit somewhere")
  var reached = tile.of_cell(start)
  tile.flood(places, edit reached)
  if tile.is_empty(tile.difference(places, reached)) { none } else { :in_pieces }
}
