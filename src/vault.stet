// A place that a game draws by hand, and the reasons to refuse one.

// Each chunk may have to ask every scattered vault whether it chose that chunk.
pub const max_scattered = 1000

// The longest side that fits in a chunk, which is for the narrowest player.
const max_extent = 60

// A width or a height, in cells.
pub type Extent = Int where 1 <= it <= max_extent

// Copies share their rows, since a game may pin one vault in any number of chunks.
pub type Vault {
  pub readonly name: Text,
  pub readonly width: Extent,
  pub readonly height: Extent,
  rows: Frozen<List<Text>>,
}

// In each row, `#` is wall, `.` is floor, and a letter from A to Z is floor with a mark. Whether it
// suits the player is decided when a cave is made.
pub fn Vault.new(name: Str, rows: [Str]) -> Vault fails VaultRefused {
  if rows.all(row => row.is_empty()) { fail VaultRefused { name, reason: :empty } }

  // This comes before the lengths are compared, since those count bytes.
  if rows.find_where(row => not row.bytes.all(is_symbol)) is some(row) {
    fail VaultRefused { name, reason: :bad_character(row) }
  }

  if rows.find_where(row => row.size != rows[0].size) is some(row) {
    fail VaultRefused { name, reason: :ragged(row) }
  }

  (width, height) = (rows[0].size, rows.size)
  if max(width, height) > max_extent { fail VaultRefused { name, reason: :too_large } }

  has_doorway = rows[0].bytes.any(is_floor)
    or rows[height - 1].bytes.any(is_floor)
    or rows.any(row => is_floor(row[0]) or is_floor(row[width - 1]))
  if not has_doorway { fail VaultRefused { name, reason: :no_doorway } }

  Vault { name, width, height, rows: Frozen.of(rows.map(row => copy row)) }
}

pub fn Vault.symbol(self, column: Int, row: Int) -> u8 {
  require 0 <= column < @width, 0 <= row < @height

  @rows[row][column]
}

fn is_symbol(byte: u8) -> Bool { byte is '#' | '.' or is_mark(byte) }
pub fn is_floor(symbol: u8) -> Bool { symbol != '#' }
pub fn is_mark(symbol: u8) -> Bool { symbol is 'A'..='Z' }

pub data VaultRefused { name: Text, reason: Refusal }

// Rows count from 0.
pub type Refusal =
  | empty
  | bad_character(row: Int)
  | ragged(row: Int)
  | no_doorway
  | too_large
  | too_narrow
  | in_pieces
  | too_near_a_side(chunk_x: Int, chunk_y: Int)
  | chunk_taken(chunk_x: Int, chunk_y: Int)
  | one_in_below_one
  | name_taken
  | too_many

pub VaultRefused is Shown {
  fn text(self) -> Text {
    why: Text = match @reason {
      :empty => "its drawing is empty"
      :bad_character(row) => "row {row} has a character other than '#', '.' and A to Z"
      :ragged(row) => "rows 0 and {row} have different lengths"
      :no_doorway => "it has no floor along its edge, and so no doorway"
      :too_large => "it doesn't fit in a chunk, with room for the player to walk around it"
      :too_narrow => "it has floor that the player can't cover while wholly inside it"
      :in_pieces => "it has two places that the player can't walk between while wholly inside it"
      :too_near_a_side(x, y) => "its pin in chunk ({x}, {y}) is too near a side"
      :chunk_taken(x, y) => "chunk ({x}, {y}) has a pin already"
      :one_in_below_one => "its one_in is below 1"
      :name_taken => "another scattered vault has its name"
      :too_many => "a cave can scatter at most {max_scattered} vaults"
    }

    "the vault \"{@name}\" is refused: {why}"
  }
}
