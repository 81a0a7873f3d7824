// What the tests of whole chunks share. All of it calls the real code, unlike src/plain.tests.
import caves { Cave, Chunk, Pin, PlacedVault, Recipe, Scatter, Vault }
import /src/noise
import /src/samples { shrine_rows }

// Returns a square of chunks in order of rows, whose northwest one is chunk (west, north).
pub fn patch(cave: Cave, side: Int, west: Int = 0, north: Int = 0) -> List<Chunk> {
  List.filled_by(side * side, i => cave.chunk(west + i % side, north + i / side))
}

pub fn floor_count(chunk: Chunk) -> Int { chunk.rows.sum(row => row.count_ones()) }

// Returns a hash of all their cells.
pub fn fingerprint(chunks: [Chunk]) -> u64 {
  var hash: u64 = 0
  for chunk in chunks {
    for row in chunk.rows { hash = noise.word(hash ^ row, 0) }
  }

  hash
}

pub const solid_rock = Recipe { floor_percent: 0, passes: [] }

pub fn shrine() -> Vault { Vault.new("shrine", shrine_rows) }

pub fn shrine_pin() -> Pin {
  Pin { vault: shrine(), chunk_x: 0, chunk_y: -1, x: 20, y: 30 }
}

// Scatters the shrine's drawing under any name.
pub fn scatter(name: Str, one_in: Int) -> Scatter {
  Scatter { vault: Vault.new(name, shrine_rows), one_in }
}

// A hall has thin walls, and doorways at columns 28 and 29 of its first and last rows.
pub fn hall_rows(width: Int, height: Int = 58) -> List<Text> {
  end = "#".repeat(28) + ".." + "#".repeat(width - 30)
  middle = "#" + ".".repeat(width - 2) + "#"
  List.filled_by(height, y => if y == 0 or y == height - 1 { end } else { middle })
}

pub fn pin_at(vault: Vault, x: Int, y: Int) -> Pin { Pin { vault, chunk_x: 0, chunk_y: 0, x, y } }

pub fn vault_of(chunk: Chunk) -> PlacedVault { chunk.vault else panic("the chunk has no vault") }

pub fn position_of(vault: PlacedVault) -> (Int, Int, Int) { (vault.x, vault.y, vault.turns) }

pub fn is_in(vault: PlacedVault, x: Int, y: Int) -> Bool {
  vault.x <= x < vault.x + vault.width and vault.y <= y < vault.y + vault.height
}

// Returns a recipe for any player that a vault can suit, and a drawing that does.
pub fn recipe_and_drawing(seed: u64) -> (Recipe, List<Text>) {
  var recipe = samples.recipe(seed)
  if seed % 3 == 0 { recipe.player_width = 1 + Int(seed / 3 % 20) }
  (recipe, samples.drawing(seed, recipe.player_width))
}

// Returns a chunk of a cave that has this drawing scattered in every one.
pub fn chunk_with(seed: u64, recipe: Recipe, rows: [Text], x: Int, y: Int) -> Chunk {
  everywhere = Scatter { vault: Vault.new("sample", rows), one_in: 1 }
  Cave.with_vaults(seed, recipe, scattered: [everywhere]).chunk(x, y)
}
