// A place that a game draws by hand, and the reasons to refuse one.
import ./pinches { PlayerWidth }
import ./points { Point }
import ./regions { Path }

// Each chunk may have to ask every scattered vault whether it chose that chunk.
pub const max_scattered = 1000

// How many cells a vault leaves on each side: the outermost one, and room for a tunnel inside that.
pub fn gap(width: PlayerWidth) -> Int { width + 1 }

// Returns the longest side that fits in a chunk, between those gaps.
pub fn max_extent_for(width: PlayerWidth) -> Int { 64 - 2 * gap(width) }

// A drawing is read before its player is known, so it's held to the narrowest one's limit.
const max_extent = max_extent_for(1)

// A width or a height, in cells.
pub type Extent = Int where 1 <= it <= max_extent

// Copies share their rows, since a game may pin one vault in any number of chunks.
pub type Vault {
  pub readonly name: Text,
  pub readonly width: Extent,
  pub readonly height: Extent,
  rows: Frozen<List<Text>>,
}
  claim @rows.size == @height and every y in 0..@height { @rows[y].size == @width }
  claim @has_a_doorway()

// In each row, `#` is wall, `.` is floor, and a letter from A to Z is floor with a mark. Whether it
// suits the player is decided when a cave is made.
pub fn Vault.new(name: Str, rows: [Str]) -> Vault fails VaultRefused {
  claim fails == not is_well_drawn(rows)
  claim if succeeds {
    result.name == name and result.width == rows[0].size and result.height == rows.size
  }

  claim if succeeds {
    every p: Point {
      if result.has(p) { result.symbol_at(p) == rows[p.y][p.x] }
    }
  }

  claim never panics
  claim terminates

  if rows.all(row => row.is_empty()) { fail VaultRefused { name, reason: :empty } }

  // This comes before the lengths are compared, since those count bytes.
  if rows.find_where(row => not row.bytes.all(is_symbol)) is some(row) {
    fail VaultRefused { name, reason: :bad_character(row) }
  }

  if rows.find_where(row => row.size != rows[0].size) is some(row) {
    fail VaultRefused { name, reason: :ragged(row) }
  }

  (width, height) = (rows[0].size, rows.size)
  if max(width, height) > max_extent { fail VaultRefused { name, reason: :too_large } }

  has_doorway = rows[0].bytes.any(is_floor)
    or rows[height - 1].bytes.any(is_floor)
    or rows.any(row => is_floor(row[0]) or is_floor(row[width - 1]))
  if not has_doorway { fail VaultRefused { name, reason: :no_doorway } }

  Vault { name, width, height, rows: Frozen.of(rows.map(row => copy row)) }
}

internal fn Vault.symbol(self, column: Int, row: Int) -> u8 {
  require 0 <= column < @width, 0 <= row < @height
  claim result == @symbol_at(Point { x: column, y: row })

  @rows[row][column]
}

fn is_symbol(byte: u8) -> Bool { byte is '#' | '.' or is_mark(byte) }
pub fn is_floor(symbol: u8) -> Bool { symbol != '#' }
pub fn is_mark(symbol: u8) -> Bool { symbol is 'A'..='Z' }

pub data VaultRefused { name: Text, reason: Refusal }

// Rows count from 0.
pub type Refusal =
  | empty
  | bad_character(row: Int)
  | ragged(row: Int)
  | no_doorway
  | too_large
  | too_narrow
  | in_pieces
  | too_near_a_side(chunk_x: Int, chunk_y: Int)
  | chunk_taken(chunk_x: Int, chunk_y: Int)
  | one_in_below_one
  | name_taken
  | too_many

pub VaultRefused is Shown {
  fn text(self) -> Text {
    why: Text = match @reason {
      :empty => "its drawing is empty"
      :bad_character(row) => "row {row} has a character other than '#', '.' and A to Z"
      :ragged(row) => "rows 0 and {row} have different lengths"
      :no_doorway => "it has no floor along its edge, and so no doorway"
      :too_large => "it doesn't fit in a chunk, with room for the player to walk around it"
      :too_narrow => "it has floor that the player can't cover while wholly inside it"
      :in_pieces => "it has two places that the player can't walk between while wholly inside it"
      :too_near_a_side(x, y) => "its pin in chunk ({x}, {y}) is too near a side"
      :chunk_taken(x, y) => "chunk ({x}, {y}) has a pin already"
      :one_in_below_one => "its one_in is below 1"
      :name_taken => "another scattered vault has its name"
      :too_many => "a cave can scatter at most {max_scattered} vaults"
    }

    "the vault \"{@name}\" is refused: {why}"
  }
}

// The rest is what the claims mean. Cells outside a drawing count as wall.

spec fn is_well_drawn(rows: [Str]) -> Bool {
  1 <= rows.size <= 60
    and 1 <= rows[0].size <= 60
    and (every row in rows { row.size == rows[0].size })
    and (every row in rows {
      every byte in row.bytes { byte is '#' | '.' | 'A'..='Z' }
    })
    and any y in 0..rows.size {
      any x in 0..rows[y].size {
        rows[y][x] != '#' and (y == 0 or y == rows.size - 1 or x == 0 or x == rows[y].size - 1)
      }
    }
}

internal spec fn Vault.has(self, p: Point) -> Bool { 0 <= p.x < @width and 0 <= p.y < @height }

internal spec fn Vault.symbol_at(self, p: Point) -> u8 {
  opaque

  if 0 <= p.y < @rows.size and 0 <= p.x < @rows[p.y].size { @rows[p.y][p.x] } else { '#' }
}

internal spec fn Vault.has_floor(self, p: Point) -> Bool { @has(p) and @symbol_at(p) != '#' }

spec fn Vault.has_a_doorway(self) -> Bool {
  any y in 0..@height {
    any x in 0..@width {
      @has_floor(Point { x, y }) and (y == 0 or y == @height - 1 or x == 0 or x == @width - 1)
    }
  }
}

internal spec fn Vault.fits(self, width: Int, place: Point) -> Bool {
  every p: Point {
    if p.is_in_square(place, width) { @has_floor(p) }
  }
}

internal spec fn Vault.has_no_pinch(self, width: Int) -> Bool {
  opaque

  every p: Point {
    if @has_floor(p) {
      any place: Point { p.is_in_square(place, width) and @fits(width, place) }
    }
  }
}

internal spec fn Vault.can_walk(self, width: Int, from: Point, to: Point) -> Bool {
  opaque

  any path: Path {
    path.goes(from, to) and every place in path.points { @fits(width, place) }
  }
}

internal spec fn Vault.is_in_one_piece(self, width: Int) -> Bool {
  opaque

  every from: Point {
    every to: Point {
      if @fits(width, from) and @fits(width, to) { @can_walk(width, from, to) }
    }
  }
}

// True if a player of this width has room to pass it, and can get everywhere inside it.
internal spec fn Vault.suits(self, width: Int) -> Bool {
  max(@width, @height) + 2 * (width + 1) <= 64 and @has_no_pinch(width) and @is_in_one_piece(width)
}
