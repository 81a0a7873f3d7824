// Checks a game's vaults against its player, and decides which one a chunk holds.
import ./pinches { PlayerWidth }
import ./site { Site }
import ./tile
import ./vault { Refusal, Vault, VaultRefused }
import ./noise

// A vault that stands as drawn in one chunk, with its northwest cell at (x, y) of that chunk.
pub data Pin { vault: Vault, chunk_x: Int, chunk_y: Int, x: Int, y: Int }

// A vault that appears in about one chunk in so many, wherever the seed and its name choose.
pub data Scatter { vault: Vault, one_in: Int, is_upright: Bool = false }

// A cave's vaults, all of which have been accepted.
pub type Plan {
  player_width: PlayerWidth,
  pinned: Map<(Int, Int), Site> = Map(),
  lotteries: List<Lottery> = [],
}

pub fn Plan.without_vaults(player_width: PlayerWidth) -> Plan { Plan { player_width } }

pub fn Plan.new(width: PlayerWidth, pinned: [Pin], scattered: [Scatter]) -> Plan
    fails VaultRefused {
  Plan {
    player_width: width,
    pinned: pinned_sites(pinned, width),
    lotteries: lotteries_for(scattered, width),
  }
}

// A pin wins, and then the earliest scattered vault that chose the chunk.
pub fn Plan.site_in(self, seed: u64, chunk_x: Int, chunk_y: Int) -> Site? {
  if @pinned.get((chunk_x, chunk_y)) is some(pin) { return pin }

  key = noise.key(seed, :vaults, chunk_x, chunk_y)
  winner = try @lotteries.first_where(lottery => lottery.chooses(key))
  winner.site(key, @player_width)
}

// A scattered vault's choices. They go by nothing but the chunk's key and the vault's name, so that
// a game can add, remove or reorder other vaults. Every saved seed depends on how they're drawn.
type Lottery { scatter: Scatter, name_key: u64 } where scatter.one_in >= 1

type Choice = chunk | turns | x | y

fn key_of(name: Str) -> u64 {
  var key: u64 = 0
  for byte in name.bytes { key = noise.word(key, byte) }
  key
}

// Returns a number that's below `count`.
fn Lottery.draw(self, chunk_key: u64, choice: Choice, count: Int) -> Int {
  require count >= 1
  claim 0 <= result < count

  Int(noise.word(chunk_key ^ @name_key, Int(choice)).mul_high(u64(count)))
}

fn Lottery.chooses(self, chunk_key: u64) -> Bool { @draw(chunk_key, :chunk, @scatter.one_in) == 0 }

fn Lottery.site(self, chunk_key: u64, player_width: PlayerWidth) -> Site {
  turns = if @scatter.is_upright { 0 } else { @draw(chunk_key, :turns, 4) }
  (width, height) = site.size_after(@scatter.vault, turns)
  x = gap(player_width) + @draw(chunk_key, :x, max_extent(player_width) - width + 1)
  y = gap(player_width) + @draw(chunk_key, :y, max_extent(player_width) - height + 1)
  Site { vault: @scatter.vault, x, y, turns }
}

fn lotteries_for(scattered: [Scatter], width: PlayerWidth) -> List<Lottery> fails VaultRefused {
  var lotteries = List<Lottery>()
  for at, scatter in scattered {
    name = scatter.vault.name
    if scatter.refusal(scattered[..at], width) is some(reason) {
      fail VaultRefused { name, reason }
    }

    lotteries.push(Lottery { scatter, name_key: key_of(name) })
  }

  lotteries
}

fn Scatter.refusal(self, earlier: [Scatter], width: PlayerWidth) -> Refusal? {
  if earlier.size >= vault.max_scattered { return :too_many }
  if @one_in < 1 { return :one_in_below_one }
  if earlier.any(other => other.vault.name == @vault.name) { return :name_taken }
  refusal_for(@vault, width)
}

fn pinned_sites(pins: [Pin], width: PlayerWidth) -> Map<(Int, Int), Site> fails VaultRefused {
  var sites = Map<(Int, Int), Site>()
  for pin in pins {
    (name, x, y) = (pin.vault.name, pin.chunk_x, pin.chunk_y)
    if refusal_for(pin.vault, width) is some(reason) { fail VaultRefused { name, reason } }
    if pin.is_too_near_a_side(width) { fail VaultRefused { name, reason: :too_near_a_side(x, y) } }
    if sites.has((x, y)) { fail VaultRefused { name, reason: :chunk_taken(x, y) } }
    sites[(x, y)] = Site { vault: pin.vault, x: pin.x, y: pin.y, turns: 0 }
  }

  sites
}

// How many cells a vault leaves on each side: the outermost one, and room for a tunnel inside that.
fn gap(width: PlayerWidth) -> Int { width + 1 }
fn max_extent(width: PlayerWidth) -> Int { 64 - 2 * gap(width) }

fn Pin.is_too_near_a_side(self, width: PlayerWidth) -> Bool {
  end = 64 - gap(width)
  min(@x, @y) < gap(width) or @x > end - @vault.width or @y > end - @vault.height
}

// Returns why a vault doesn't suit a player, wherever it stands and however it's turned.
simd fn refusal_for(drawn: Vault, width: PlayerWidth) -> Refusal? {
  if max(drawn.width, drawn.height) > max_extent(width) { return :too_large }

  floor = tile.of_rows(Site { vault: drawn, x: 0, y: 0, turns: 0 }.floor())
  places = tile.places(floor, width)
  if not tile.is_empty(tile.difference(floor, tile.covered(places, width))) { return :too_narrow }

  start = tile.first(places) else panic("the player covers a doorway, so they fit somewhere")
  var reached = tile.of_cell(start)
  tile.flood(places, edit reached)
  if tile.is_empty(tile.difference(places, reached)) { none } else { :in_pieces }
}
