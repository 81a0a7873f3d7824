// A vault as it stands in a chunk.
import ./area { Area, Offset }
import ./tile { Rows }
import ./vault { Vault }

// Quarter turns clockwise.
pub type Turns = Int where 0 <= it < 4

// (x, y) is the northwest cell, after the turns.
pub data Site { vault: Vault, x: Offset, y: Offset, turns: Turns }
  where x + size_after(vault, turns).0 < 64, y + size_after(vault, turns).1 < 64

// What a chunk tells of its vault. (x, y) is its northwest cell, and the size is as it stands. The
// marks are in the reading order of the drawing, before any turns.
pub data PlacedVault {
  name: Text,
  x: Offset,
  y: Offset,
  width: vault.Extent,
  height: vault.Extent,
  turns: Turns,
  marks: List<Mark>,
}

// (x, y) is a cell of the chunk.
pub data Mark { letter: Char, x: Offset, y: Offset }

// Returns the width and the height.
pub fn size_after(drawn: Vault, turns: Turns) -> (vault.Extent, vault.Extent) {
  if turns % 2 == 0 { (drawn.width, drawn.height) } else { (drawn.height, drawn.width) }
}

pub fn Site.area(self) -> Area {
  (width, height) = size_after(@vault, @turns)
  Area { west: @x, north: @y, east: @x + width, south: @y + height }
}

// Returns a chunk whose only floor is the vault's.
pub fn Site.floor(self) -> Rows {
  var floor = [u64(0); 64]
  for row in 0..@vault.height {
    for column in 0..@vault.width {
      (x, y) = @cell_of(column, row)
      if vault.is_floor(@vault.symbol(column, row)) { floor[y] |= u64(1) << x }
    }
  }

  floor
}

pub fn Site.report(self) -> PlacedVault {
  (width, height) = size_after(@vault, @turns)
  PlacedVault { name: @vault.name, x: @x, y: @y, width, height, turns: @turns, marks: @marks() }
}

fn Site.marks(self) -> List<Mark> {
  var marks = List<Mark>()
  for row in 0..@vault.height {
    for column in 0..@vault.width {
      symbol = @vault.symbol(column, row)
      (x, y) = @cell_of(column, row)
      if vault.is_mark(symbol) { marks.push(Mark { letter: Char(symbol), x, y }) }
    }
  }

  marks
}

// Returns where a cell of the drawing is in the chunk.
fn Site.cell_of(self, column: Int, row: Int) -> (Offset, Offset) {
  require 0 <= column < @vault.width, 0 <= row < @vault.height

  (from_east, from_south) = (@vault.width - 1 - column, @vault.height - 1 - row)
  match @turns {
    0 => (@x + column, @y + row)
    1 => (@x + from_south, @y + column)
    2 => (@x + from_east, @y + from_south)
    3 => (@x + row, @y + from_east)
  }
}
