// Checks a game's vaults against its player, and decides which one a chunk holds.
import ./noise
import ./pinches { PlayerWidth }
import ./points { Point }
import ./regions
import ./site { Site }
import ./tile { Tile, has }
import ./vault { Refusal, Vault, VaultRefused, gap, max_extent_for }

part proofs/placing

// A vault that stands as drawn in one chunk, with its northwest cell at (x, y) of that chunk.
pub data Pin { vault: Vault, chunk_x: Int, chunk_y: Int, x: Int, y: Int }

// A vault that appears in about one chunk in so many, wherever the seed and its name choose.
pub data Scatter { vault: Vault, one_in: Int, is_upright: Bool = false }

// A cave's vaults, all of which have been accepted.
pub type Plan {
  pub readonly player_width: PlayerWidth,
  pinned: Map<(Int, Int), Site> = Map(),
  lotteries: List<Lottery> = [],
}
  claim every _, pin in @pinned { pin.suits(@player_width) }
  claim every lottery in @lotteries { lottery.scatter.vault.suits(@player_width) }

pub fn Plan.without_vaults(player_width: PlayerWidth) -> Plan {
  claim result.player_width == player_width and result.is_of([], [])

  Plan { player_width }
}

pub fn Plan.new(width: PlayerWidth, pinned: [Pin], scattered: [Scatter]) -> Plan
    fails VaultRefused {
  claim fails == not are_acceptable(pinned, scattered, width)
  claim if succeeds {
    result.player_width == width and result.is_of(pinned, scattered)
  }

  claim never panics
  claim terminates

  Plan {
    player_width: width,
    pinned: pinned_sites(pinned, width),
    lotteries: lotteries_for(scattered, width),
  }
}

// A pin wins, and then the earliest scattered vault that chose the chunk.
pub fn Plan.site_in(self, seed: u64, chunk_x: Int, chunk_y: Int) -> Site? {
  spec is_pinned = @pinned.has((chunk_x, chunk_y))

  claim if result is some(chosen) { chosen.suits(@player_width) }
  claim if is_pinned { result == @pinned.get((chunk_x, chunk_y)) }
  claim if not is_pinned and result is some(chosen) {
    any lottery in @lotteries { is_scattered_by(chosen, lottery.scatter) }
  }

  if @pinned.get((chunk_x, chunk_y)) is some(pin) { return pin }

  key = noise.key(seed, :vaults, chunk_x, chunk_y)
  winner = try @lotteries.first_where(lottery => lottery.chooses(key))
  winner.site(key, @player_width)
}

// A scattered vault's choices. They go by nothing but the chunk's key and the vault's name, so that
// a game can add, remove or reorder other vaults. Every saved seed depends on how they're drawn.
type Lottery { scatter: Scatter, name_key: u64 } where scatter.one_in >= 1

type Choice = chunk | turns | x | y

fn key_of(name: Str) -> u64 {
  var key: u64 = 0
  for byte in name.bytes { key = noise.word(key, byte) }
  key
}

// Returns a number that's below `count`.
fn Lottery.draw(self, chunk_key: u64, choice: Choice, count: Int) -> Int {
  require count >= 1
  claim 0 <= result < count

  Int(noise.word(chunk_key ^ @name_key, Int(choice)).mul_high(u64(count)))
}

fn Lottery.chooses(self, chunk_key: u64) -> Bool { @draw(chunk_key, :chunk, @scatter.one_in) == 0 }

fn Lottery.site(self, chunk_key: u64, player_width: PlayerWidth) -> Site {
  proved require @scatter.vault.suits(player_width)
  claim is_scattered_by(result, @scatter) and result.suits(player_width)

  turns = if @scatter.is_upright { 0 } else { @draw(chunk_key, :turns, 4) }
  (width, height) = site.size_after(@scatter.vault, turns)
  x = gap(player_width) + @draw(chunk_key, :x, max_extent_for(player_width) - width + 1)
  y = gap(player_width) + @draw(chunk_key, :y, max_extent_for(player_width) - height + 1)
  Site { vault: @scatter.vault, x, y, turns }
}

fn lotteries_for(scattered: [Scatter], width: PlayerWidth) -> List<Lottery> fails VaultRefused {
  claim fails == not every at in 0..scattered.size { can_scatter(scattered, at, width) }
  claim if succeeds { are_lotteries_for(result, scattered, scattered.size) }

  var lotteries = List<Lottery>()
  for at, scatter in scattered {
    name = scatter.vault.name
    if scatter.refusal(scattered[..at], width) is some(reason) {
      fail VaultRefused { name, reason }
    }

    lotteries.push(Lottery { scatter, name_key: key_of(name) })
  }

  lotteries
}

fn Scatter.refusal(self, earlier: [Scatter], width: PlayerWidth) -> Refusal? {
  if earlier.size >= vault.max_scattered { return :too_many }
  if @one_in < 1 { return :one_in_below_one }
  if earlier.any(other => other.vault.name == @vault.name) { return :name_taken }
  refusal_for(@vault, width)
}

fn pinned_sites(pins: [Pin], width: PlayerWidth) -> Map<(Int, Int), Site> fails VaultRefused {
  claim fails == not every at in 0..pins.size { can_pin(pins, at, width) }
  claim if succeeds {
    are_sites_of(result, pins, pins.size) and every _, site in result { site.suits(width) }
  }

  var sites = Map<(Int, Int), Site>()
  for at, pin in pins {
    invariant every done in 0..at { can_pin(pins, done, width) }
    invariant are_sites_of(sites, pins, at) and every _, site in sites { site.suits(width) }

    (name, x, y) = (pin.vault.name, pin.chunk_x, pin.chunk_y)
    if refusal_for(pin.vault, width) is some(reason) { fail VaultRefused { name, reason } }
    if pin.is_too_near_a_side(width) { fail VaultRefused { name, reason: :too_near_a_side(x, y) } }
    if sites.has((x, y)) { fail VaultRefused { name, reason: :chunk_taken(x, y) } }
    sites[(x, y)] = Site { vault: pin.vault, x: pin.x, y: pin.y, turns: 0 }
  }

  sites
}

fn Pin.is_too_near_a_side(self, width: PlayerWidth) -> Bool {
  end = 64 - gap(width)
  min(@x, @y) < gap(width) or @x > end - @vault.width or @y > end - @vault.height
}

// Returns why a vault doesn't suit a player, wherever it stands and however it's turned.
simd fn refusal_for(drawn: Vault, width: PlayerWidth) -> Refusal? {
  claim (result is none) == drawn.suits(width)
  claim never panics
  claim terminates

  if max(drawn.width, drawn.height) > max_extent_for(width) { return :too_large }

  floor = tile.of_rows(Site { vault: drawn, x: 0, y: 0, turns: 0 }.floor())
  places = tile.places(floor, width)
  prove every p: Point { has(floor, p) == drawn.has_floor(p) }
  proof finds_any_pinch(drawn, floor, places, width)
  if not tile.is_empty(tile.difference(floor, tile.covered(places, width))) { return :too_narrow }

  start = tile.first(places) else panic("the player covers a doorway, so they fit somewhere")
  var reached = tile.of_cell(start)
  tile.flood(places, edit reached)
  proof finds_any_other_piece(drawn, places, start, reached, width)
  if tile.is_empty(tile.difference(places, reached)) { none } else { :in_pieces }
}

// The rest is what the claims mean.

pub spec fn are_acceptable(pinned: [Pin], scattered: [Scatter], width: Int) -> Bool {
  (every at in 0..pinned.size { can_pin(pinned, at, width) })
    and every at in 0..scattered.size { can_scatter(scattered, at, width) }
}

spec fn can_pin(pins: [Pin], at: Int, width: Int) -> Bool {
  pin = pins.get(at) else return false
  pin.vault.suits(width)
    and min(pin.x, 64 - pin.x - pin.vault.width) >= width + 1
    and min(pin.y, 64 - pin.y - pin.vault.height) >= width + 1
    and every earlier in 0..at { not pins[earlier].is_in(pin.chunk_x, pin.chunk_y) }
}

spec fn can_scatter(scattered: [Scatter], at: Int, width: Int) -> Bool {
  scatter = scattered.get(at) else return false
  scatter.vault.suits(width)
    and scatter.one_in >= 1
    and at < 1000
    and every earlier in 0..at { scattered[earlier].vault.name != scatter.vault.name }
}

spec fn Pin.is_in(self, chunk_x: Int, chunk_y: Int) -> Bool {
  @chunk_x == chunk_x and @chunk_y == chunk_y
}

// True if it has just these vaults.
pub spec fn Plan.is_of(self, pinned: [Pin], scattered: [Scatter]) -> Bool {
  are_sites_of(@pinned, pinned, pinned.size)
    and are_lotteries_for(@lotteries, scattered, scattered.size)
}

// True if each of the first `count` pins stands as drawn where it was put, and nothing else does.
spec fn are_sites_of(sites: Map<(Int, Int), Site>, pins: [Pin], count: Int) -> Bool {
  count <= pins.size
    and (every at in 0..count {
      sites.get((pins[at].chunk_x, pins[at].chunk_y)) is some(site) and is_pinned_by(site, pins[at])
    })
    and every chunk, _ in sites {
      any at in 0..count { pins[at].is_in(chunk.0, chunk.1) }
    }
}

spec fn is_pinned_by(site: Site, pin: Pin) -> Bool {
  site.vault == pin.vault and site.x == pin.x and site.y == pin.y and site.turns == 0
}

spec fn is_scattered_by(site: Site, scatter: Scatter) -> Bool {
  site.vault == scatter.vault and (site.turns == 0 or not scatter.is_upright)
}

spec fn are_lotteries_for(lotteries: [Lottery], scattered: [Scatter], count: Int) -> Bool {
  lotteries.size == count
    and count <= scattered.size
    and every at in 0..count { lotteries[at].scatter == scattered[at] }
}
