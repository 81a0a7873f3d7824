// Vaults, as a game sees them.
import parallel
import caves {
  Cave, Chunk, Mark, Pin, PlacedVault, Recipe, Refusal, Scatter, Side, Vault, VaultRefused,
}
import ./helpers {
  chunk_with, fingerprint, floor_count, hall_rows, is_in, patch, pin_at, position_of,
  recipe_and_drawing, scatter, shrine, shrine_pin, solid_rock, vault_of,
}
import /src/noise
import /src/plain { Cells }
import /src/samples { shrine_rows }

// Returns a chunk's cells with its whole vault counted as rock.
fn locked(chunk: Chunk) -> Cells {
  vault = vault_of(chunk)
  plain.square(64, (x, y) => chunk.is_floor(x, y) and not is_in(vault, x, y))
}

fn expect_as_drawn(chunk: Chunk, rows: [Text]) {
  vault = vault_of(chunk)
  turned = plain.turned(plain.drawn(rows.join("\n")), vault.turns)
  expect (vault.width, vault.height) == (turned[0].size, turned.size)
  for y, row in turned {
    for x, is_floor in row { expect chunk.is_floor(vault.x + x, vault.y + y) == is_floor }
  }
}

test "a pinned shrine stands as drawn, with its doorway cleared, and the chunk tells of it" {
  chunk = Cave.with_vaults(2027, pinned: [shrine_pin()]).chunk(0, -1)
  marks: List<Mark> = [Mark { letter: 'A', x: 23, y: 31 }, Mark { letter: 'B', x: 21, y: 33 }]
  expect chunk.vault
    == PlacedVault { name: "shrine", x: 20, y: 30, width: 7, height: 6, turns: 0, marks }
  expect_as_drawn(chunk, shrine_rows)
  expect [(22, 36), (23, 36), (22, 37), (23, 37)].all(((x, y)) => chunk.is_floor(x, y))
}

test "it changes none of its chunk's openings, and nothing in its neighbors" {
  (cave, bare) = (Cave.with_vaults(2027, pinned: [shrine_pin()]), Cave.new(2027))
  (x, y) = (each(-1..=1), each(-2..=0))
  for side in Side.all {
    expect cave.chunk(x, y).openings(side) == bare.chunk(x, y).openings(side)
  }

  if (x, y) != (0, -1) {
    expect cave.chunk(x, y) == bare.chunk(x, y) and cave.chunk(x, y).vault is none
  }
}

test "in an open world, its walls are the only rock" {
  open = Recipe { floor_percent: 100, passes: [] }
  chunk = Cave.with_vaults(2027, open, [shrine_pin()]).chunk(0, -1)
  expect_as_drawn(chunk, shrine_rows)
  expect floor_count(chunk) == 64 * 64 - 20
}

test "the player can walk around the largest hall, to each opening and doorway" {
  hall = Vault.new("hall", hall_rows(58))
  chunk = Cave.with_vaults(2027, solid_rock, [pin_at(hall, 3, 3)]).chunk(0, 0)
  expect (vault_of(chunk).x, vault_of(chunk).y) == (3, 3)
  expect_as_drawn(chunk, hall_rows(58))

  [outside] = plain.walkable_regions(locked(chunk), 2) else panic("it's in pieces")
  expect outside.has((31, 1)) and outside.has((31, 61))
  expect outside.has((chunk.openings(:north)[0].start, 0))
  expect outside.has((chunk.openings(:south)[0].start, 62))
  expect outside.has((0, chunk.openings(:west)[0].start))
  expect outside.has((62, chunk.openings(:east)[0].start))
}

fn refusal_of(pin: Pin, player_width: Int = 2) -> Refusal? {
  _ = Cave.with_vaults(2027, Recipe { player_width }, [pin]) catch VaultRefused(refused) {
    expect refused.name == pin.vault.name
    return refused.reason
  }

  none
}

test "a pin that's too near any side is refused" {
  hall = Vault.new("hall", hall_rows(58))
  at = each(2, 4, -1, 64, Int.min_value(), Int.max_value())
  expect refusal_of(pin_at(hall, at, 3)) == :too_near_a_side(0, 0)
  expect refusal_of(pin_at(hall, 3, at)) == :too_near_a_side(0, 0)
}

test "a pin's width and height are each held to their own side" {
  expect refusal_of(Pin { ..shrine_pin(), x: 54, y: 55 }) is none
  expect refusal_of(Pin { ..shrine_pin(), x: 55, y: 55 }) == :too_near_a_side(0, -1)
  expect refusal_of(Pin { ..shrine_pin(), x: 54, y: 56 }) == :too_near_a_side(0, -1)
}

test "a hall that's a cell too large is refused" {
  hall = Vault.new("hall", each(hall_rows(59), hall_rows(58, 59)))
  expect refusal_of(pin_at(hall, 3, 3)) == :too_large
}

test "the shrine's doorway is too narrow for a player of width 3" {
  expect refusal_of(shrine_pin(), 1) is none and refusal_of(shrine_pin(), 2) is none
  expect refusal_of(shrine_pin(), 3) == :too_narrow
  expect refusal_of(shrine_pin(), 62) == :too_large
}

test "a vault is refused if the player covers it all, but can't walk between its halves" {
  pin = pin_at(Vault.new("steps", ["..###", "..###", "#..##", "#..##"]), 20, 30)
  expect refusal_of(pin, 1) is none
  expect refusal_of(pin, 2) == :in_pieces
}

test "what the player could do by stepping outside doesn't count" {
  expect refusal_of(pin_at(Vault.new("ledge", ["...."]), 20, 30)) == :too_narrow
  expect refusal_of(pin_at(Vault.new("stalls", ["..#..", "..#.."]), 20, 30)) == :in_pieces
}

test "two pins in one chunk are refused, even if they don't overlap" {
  first = Pin { vault: shrine(), chunk_x: 5, chunk_y: 5, x: 10, y: 10 }
  second = Pin { ..first, vault: Vault.new("well", shrine_rows), x: 40 }
  expect Cave.with_vaults(2027, pinned: [first, shrine_pin(), second]) fails VaultRefused {
    name: "well",
    reason: :chunk_taken(5, 5),
  }
}

test "a recipe's margin is limited as it is without vaults" {
  expect Cave.with_vaults(2027, Recipe { tiny_pocket: 300 }, [
    shrine_pin(),
  ]) fails caves.MarginTooWide { margin: 326 }
}

test "a shrine that's scattered in every chunk takes every turn, and goes as far as it fits" {
  chunks = patch(Cave.with_vaults(2027, scattered: [scatter("shrine", 1)]), 20)
  for chunk in chunks {
    expect_as_drawn(chunk, shrine_rows)
    PlacedVault { name, x, y, width, height, turns, marks } = vault_of(chunk)
    expect name == "shrine"
    if turns == 1 {
      expect (width, height) == (6, 7) and chunk.is_floor(x, y + 2) and chunk.is_floor(x, y + 3)
      expect marks
        == [Mark { letter: 'A', x: x + 4, y: y + 3 }, Mark { letter: 'B', x: x + 2, y: y + 1 }]
    }
  }

  vaults = chunks.map(vault_of)
  for turns in 0..4 { expect vaults.any(vault => vault.turns == turns) }
  expect vaults.map(vault => vault.x).min() == 3 and vaults.map(vault => vault.y).min() == 3
  expect vaults.map(vault => vault.x + vault.width - 1).max() == 60
  expect vaults.map(vault => vault.y + vault.height - 1).max() == 60
}

test "one that's kept upright never turns" {
  upright = Scatter { ..scatter("shrine", 1), is_upright: true }
  chunks = patch(Cave.with_vaults(2027, scattered: [upright]), 20)
  expect chunks.all(chunk => vault_of(chunk).turns == 0)
}

test "a buried shrine gets no moat" {
  var beside_walls = List<Bool>()
  for chunk in patch(Cave.with_vaults(2027, solid_rock, scattered: [scatter("shrine", 1)]), 20) {
    vault = vault_of(chunk)
    for y in vault.y - 1..=vault.y + vault.height {
      for x in vault.x - 1..=vault.x + vault.width {
        if not is_in(vault, x, y) { beside_walls.push(chunk.is_floor(x, y)) }
      }
    }
  }

  expect 2 * beside_walls.count(is_floor => not is_floor) > beside_walls.size
}

fn vaults_of_world(scattered: [Scatter]) -> List<PlacedVault?> {
  patch(Cave.with_vaults(2027, scattered: scattered), 100).map(chunk => chunk.vault)
}

test "about one chunk in N has a shrine, and a well moves none, wherever it's listed" {
  set_time_limit(120s)
  (shrines, wells) = (scatter("shrine", 10), scatter("well", 10))
  alone = vaults_of_world([shrines])
  (well_last, well_first) = (vaults_of_world([shrines, wells]), vaults_of_world([wells, shrines]))

  expect 850 <= alone.count(vault => vault is not none) <= 1150
  expect 750 <= well_last.count(vault => vault?.name == "well") <= 1050
  for at, before in alone {
    expect well_last[at] == before or (before is none and well_last[at]?.name == "well")
    expect well_first[at] == before or well_first[at]?.name == "well"
    if before is none { expect well_first[at] == well_last[at] }
  }

  expect well_first != well_last
}

test "a pin takes a scattered vault's place, and changes no other chunk" {
  shrines = [scatter("shrine", 10)]
  before = patch(Cave.with_vaults(2027, scattered: shrines), 10)
  at = before.find_where(chunk => chunk.vault is not none) else panic("there's no shrine")
  pin = Pin {
    vault: Vault.new("start", shrine_rows),
    chunk_x: at % 10,
    chunk_y: at / 10,
    x: 9,
    y: 9,
  }

  after = patch(Cave.with_vaults(2027, pinned: [pin], scattered: shrines), 10)
  expect after[at] == Cave.with_vaults(2027, pinned: [pin]).chunk(pin.chunk_x, pin.chunk_y)
  expect vault_of(after[at]).name == "start"
  expect after[..at] == before[..at] and after[at + 1..] == before[at + 1..]
}

// Each is so rare that a chunk has to ask them all.
fn rare_vaults(count: Int) -> List<Scatter> {
  List.filled_by(count, i => scatter("vault {i + 1}", Int.max_value()))
}

test "an N below 1, a name that's scattered twice and a 1,001st scattered vault are refused" {
  expect Cave.with_vaults(2027, scattered: [
    scatter("shrine", each(0, -1, Int.min_value())),
  ]) fails VaultRefused { name: "shrine", reason: :one_in_below_one }
  twice = [scatter("shrine", 3), scatter("well", 3), scatter("shrine", 4)]
  expect Cave.with_vaults(2027, scattered: twice) fails VaultRefused {
    name: "shrine",
    reason: :name_taken,
  }

  expect Cave.with_vaults(2027, scattered: rare_vaults(1001)) fails VaultRefused {
    name: "vault 1001",
    reason: :too_many,
  }
}

test "a scattered vault has to fit, and to suit the player" {
  hall = Scatter { vault: Vault.new("hall", hall_rows(59)), one_in: 1000 }
  expect Cave.with_vaults(2027, scattered: [hall]) fails VaultRefused {
    name: "hall",
    reason: :too_large,
  }

  expect Cave.with_vaults(2027, Recipe { player_width: 3 }, scattered: [
    scatter("shrine", 1000),
  ]) fails VaultRefused { name: "shrine", reason: :too_narrow }
}

fn message_for(recipe: Recipe, pinned: [Pin], scattered: [Scatter]) -> Text? {
  _ = Cave.with_vaults(2027, recipe, pinned, scattered) catch refused { return "{refused}" }
  none
}

test "only the first refusal is reported: the recipe's, then a pin's, then a scattered vault's" {
  pins = [
    Pin { vault: shrine(), chunk_x: 0, chunk_y: -1, x: 2, y: 30 },
    Pin { vault: shrine(), chunk_x: 5, chunk_y: 5, x: 20, y: 2 },
  ]

  wells = [scatter("well", 0)]
  expect message_for(Recipe { tiny_pocket: 300 }, pins, wells)
    == "the recipe needs a margin of 326 cells, and the most that fits in a frame is 256"
  expect message_for(Recipe {}, pins, wells)
    == `the vault "shrine" is refused: its pin in chunk (0, -1) is too near a side`
  expect message_for(Recipe {}, [], wells) == `the vault "well" is refused: its one_in is below 1`
}

test "names are compared byte for byte, and may be empty" {
  all = [scatter("shrine", 1), scatter("Shrine", 1), scatter("", 1)]
  expect message_for(Recipe {}, [], all) is none

  alone = all.map(one => vault_of(Cave.with_vaults(2027, scattered: [one]).chunk(0, 0)))
  expect alone.map(position_of) == [(30, 28, 3), (35, 44, 2), (28, 18, 3)]
}

test "one vault can be pinned twice and also scattered" {
  pins = [shrine_pin(), pin_at(shrine(), 5, 6)]
  cave = Cave.with_vaults(2027, pinned: pins, scattered: [scatter("shrine", 1)])
  expect vault_of(cave.chunk(0, -1)).x == 20 and vault_of(cave.chunk(0, 0)).x == 5
}

test "a cave takes 1,000 scattered vaults and 100,000 pins, even at the end of the world" {
  set_time_limit(120s)
  last = Pin { ..shrine_pin(), chunk_x: Int.max_value(), chunk_y: Int.min_value() }
  pins = List.filled_by(99_999, i => Pin { ..last, chunk_x: i % 400, chunk_y: i / 400 }) + [last]
  cave = Cave.with_vaults(2027, pinned: pins, scattered: rare_vaults(1000))
  chunk = cave.chunk(Int.max_value(), Int.min_value())
  expect (vault_of(chunk).x, vault_of(chunk).y) == (20, 30)
  expect_as_drawn(chunk, shrine_rows)
  expect cave.chunk(-1, -1).vault is none
}

test "a chunk with any vault is the plain version's" (seed: u64, x: Int, y: Int) {
  (recipe, rows) = recipe_and_drawing(seed)
  chunk = chunk_with(seed, recipe, rows, x, y)
  vault = vault_of(chunk)
  turned = plain.turned(plain.drawn(rows.join("\n")), vault.turns)
  (rooms, key) = (plain.rooms(seed, recipe, x, y), noise.key(seed, :tunnels, x, y))
  expect plain.cells_of_rows(chunk.rows)
    == plain.with_vault(rooms, turned, vault.x, vault.y, recipe.player_width, key)
}

test "any vault is as drawn, keeps the openings, and cuts nothing off, even when it's locked" (
  seed: u64,
  x: Int,
  y: Int,
) {
  (recipe, rows) = recipe_and_drawing(seed)
  (chunk, bare) = (chunk_with(seed, recipe, rows, x, y), Cave.new(seed, recipe).chunk(x, y))
  expect_as_drawn(chunk, rows)
  for side in Side.all { expect chunk.openings(side) == bare.openings(side) }
  for cells in [plain.cells_of_rows(chunk.rows), locked(chunk)] {
    expect plain.coverable(cells, recipe.player_width) == cells
    expect plain.walkable_regions(cells, recipe.player_width).size == 1
  }
}

test "each drawing of 4 by 4 cells is refused just when the plain version finds fault" {
  width = each(1..=3)
  for bits in 0..1 << 16 {
    cells = plain.square(4, (x, y) => (bits >> (4 * y + x)) & 1 == 1)
    rows = cells.map(row => row.map(is_floor => if is_floor { "." } else { "#" }).join(""))
    drawn = Vault.new("square", rows) catch refused {
      expect refused.reason == :no_doorway and bits & 0b1111_1001_1001_1111 == 0
      continue
    }

    expect refusal_of(pin_at(drawn, 20, 30), width)
      == if plain.coverable(cells, width) != cells {
        :too_narrow
      } else if plain.walkable_regions(cells, width).size > 1 {
        :in_pieces
      } else {
        none
      }
  }
}

test "threads that share a cave get the vaults that one thread would, in either order" {
  cave = Cave.with_vaults(5, pinned: [shrine_pin()], scattered: [scatter("well", 2)])
  spots = List.filled_by(16, i => (i % 4 - 1, i / 4 - 1))
  expect parallel.map(spots, ((x, y)) => cave.chunk(x, y))
    == spots.reversed().map(((x, y)) => cave.chunk(x, y)).reversed()
}

// A game saves no chunks, so a change to this number moves its players' vaults.
test "a seed gives the vaults that it always has" {
  cave = Cave.with_vaults(2027, scattered: [scatter("shrine", 3), scatter("well", 2)])
  expect fingerprint(patch(cave, 6)) == 17_263_248_249_655_587_686
}

const bare_cave = Cave.new(2027)

test "a game without vaults has only the margin to handle, and its cave can be a constant" {
  expect Cave.with_vaults(2027).chunk(3, 4) == bare_cave.chunk(3, 4)
  _ = Cave.new(2027, Recipe { tiny_pocket: 300 }) catch e { expect e.margin == 326 }
}
