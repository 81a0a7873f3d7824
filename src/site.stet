// A vault as it stands in a chunk.
//
// A Site has the drawing and where it goes. The chunk keeps only its report, a PlacedVault, which
// is what a game sees. Code that needs just the rectangle gets it from that report, by `area_of`.
import ./area { Area, Offset }
import ./doorways
import ./pinches { PlayerWidth }
import ./points { Point }
import ./regions { Path }
import ./tile { Rows, Tile, rows_have }
import ./tunnels
import ./vault { Vault }

part proofs/site

// Quarter turns clockwise.
pub type Turns = Int where 0 <= it < 4

// (x, y) is the northwest cell, after the turns.
pub data Site { vault: Vault, x: Offset, y: Offset, turns: Turns }
  where x + size_after(vault, turns).0 < 64, y + size_after(vault, turns).1 < 64

// What a chunk tells of its vault. (x, y) is its northwest cell, and the size is as it stands. The
// marks are in the reading order of the drawing, before any turns.
pub data PlacedVault {
  name: Text,
  x: Offset,
  y: Offset,
  width: vault.Extent,
  height: vault.Extent,
  turns: Turns,
  marks: List<Mark>,
}

// (x, y) is a cell of the chunk.
pub data Mark { letter: Char, x: Offset, y: Offset }

// Returns the width and the height.
pub fn size_after(drawn: Vault, turns: Turns) -> (vault.Extent, vault.Extent) {
  if turns % 2 == 0 { (drawn.width, drawn.height) } else { (drawn.height, drawn.width) }
}

// It isn't a method, since a game could then call it.
pub fn area_of(placed: PlacedVault) -> Area {
  proved require placed.x + placed.width < 64, placed.y + placed.height < 64
  claim is_area_of(placed, result)

  Area {
    west: placed.x,
    north: placed.y,
    east: placed.x + placed.width,
    south: placed.y + placed.height,
  }
}

// Returns a chunk whose only floor is the vault's.
pub fn Site.floor(self) -> Rows {
  claim every p: Point { rows_have(result, p) == @has_floor(p) }

  var floor = [u64(0); 64]
  for row in 0..@vault.height {
    for column in 0..@vault.width {
      invariant @has_floor_up_to(floor, Point { x: column, y: row })

      (x, y) = @cell_of(column, row)
      if vault.is_floor(@vault.symbol(column, row)) { floor[y] |= u64(1) << x }
    }
  }

  floor
}

pub fn Site.report(self) -> PlacedVault {
  claim @is_reported_by(result)
  claim every p: Point { area_of(result).has(p) == @has(p) }

  (width, height) = size_after(@vault, @turns)
  PlacedVault { name: @vault.name, x: @x, y: @y, width, height, turns: @turns, marks: @marks() }
}

fn Site.marks(self) -> List<Mark> {
  claim @has_marks_up_to(result, Point { x: 0, y: @vault.height })

  var marks = List<Mark>()
  for row in 0..@vault.height {
    for column in 0..@vault.width {
      invariant @has_marks_up_to(marks, Point { x: column, y: row })

      symbol = @vault.symbol(column, row)
      (x, y) = @cell_of(column, row)
      if vault.is_mark(symbol) { marks.push(Mark { letter: Char(symbol), x, y }) }
    }
  }

  marks
}

// Returns where a cell of the drawing is in the chunk.
fn Site.cell_of(self, column: Int, row: Int) -> (Offset, Offset) {
  require 0 <= column < @vault.width, 0 <= row < @vault.height
  claim every p: Point {
    (@drawn_at(p, 1) == Point { x: column, y: row }) == (p == Point { x: result.0, y: result.1 })
  }

  (from_east, from_south) = (@vault.width - 1 - column, @vault.height - 1 - row)
  match @turns {
    0 => (@x + column, @y + row)
    1 => (@x + from_south, @y + column)
    2 => (@x + from_east, @y + from_south)
    3 => (@x + row, @y + from_east)
  }
}

// The rest is what the claims mean.

// Given a square's northwest cell in the chunk, returns the square's northwest cell in the drawing.
pub spec fn Site.drawn_at(self, p: Point, side: Int) -> Point {
  opaque

  (x, y) = (p.x - @x, p.y - @y)
  (last_x, last_y) = (@vault.width - side, @vault.height - side)
  match @turns {
    0 => Point { x, y }
    1 => Point { x: y, y: last_y - x }
    2 => Point { x: last_x - x, y: last_y - y }
    3 => Point { x: last_x - y, y: x }
  }
}

pub spec fn Site.has(self, p: Point) -> Bool { @vault.has(@drawn_at(p, 1)) }
pub spec fn Site.has_floor(self, p: Point) -> Bool { @vault.has_floor(@drawn_at(p, 1)) }

// True if the vault suits the player, and they can pass it clear of the chunk's outermost cells.
pub spec fn Site.suits(self, player_width: Int) -> Bool {
  (width, height) = if @turns % 2 == 0 {
    (@vault.width, @vault.height)
  } else {
    (@vault.height, @vault.width)
  }

  @vault.suits(player_width)
    and min(@x, @y) > player_width
    and max(@x + width, @y + height) < 64 - player_width
}

pub spec fn is_area_of(placed: PlacedVault, vault_area: Area) -> Bool {
  vault_area.west == placed.x
    and vault_area.north == placed.y
    and vault_area.east == placed.x + placed.width
    and vault_area.south == placed.y + placed.height
}

pub spec fn Site.is_reported_by(self, placed: PlacedVault) -> Bool {
  placed.name == @vault.name
    and (placed.x, placed.y, placed.turns) == (@x, @y, @turns)
    and (placed.width, placed.height) == size_after(@vault, @turns)
    and @has_marks_up_to(placed.marks, Point { x: 0, y: @vault.height })
}

// True if these are all the letters that are read before the drawing's cell `next`, in that order.
spec fn Site.has_marks_up_to(self, marks: [Mark], next: Point) -> Bool {
  opaque

  (every mark in marks {
    cell = @drawn_cell(mark)
    @has_letter(cell) and is_read_before(cell, next) and Int(mark.letter) == @vault.symbol_at(cell)
  })
    and (every i in 1..marks.size {
      is_read_before(@drawn_cell(marks[i - 1]), @drawn_cell(marks[i]))
    })
    and every cell: Point {
      if @has_letter(cell) and is_read_before(cell, next) {
        any mark in marks { @drawn_cell(mark) == cell }
      }
    }
}

spec fn Site.drawn_cell(self, mark: Mark) -> Point { @drawn_at(Point { x: mark.x, y: mark.y }, 1) }

spec fn Site.has_letter(self, cell: Point) -> Bool {
  @vault.has(cell) and @vault.symbol_at(cell) is 'A'..='Z'
}

spec fn is_read_before(a: Point, b: Point) -> Bool { a.y < b.y or (a.y == b.y and a.x < b.x) }
