// A square of cells, with one bit for each: 1 for floor and 0 for rock.
//
// A step that looks at a cell's neighbors leaves a smaller field, without the cells whose neighbors
// it couldn't see. So every cell of a field is exactly what it would be in an endless world, and
// nothing is ever assumed about what lies outside.
import ./hollows { CellSet }
import ./points { Point }
import ./vector { Patch, patch }

part proofs/field

// The widest margin makes a field of 576 cells, and this range lets the compiler drop guards.
pub type Length = Int where 0 <= it < 1024

// A stride is the side rounded up to a multiple of 32, and has to be a Length too.
pub const max_side = 1024 - 32

// The words are stored in vertical strips that are 32 cells wide and `stride` words apart. A word's
// lowest bit is its westmost cell. Bits beyond the east and south sides mean nothing, and there are
// enough of them that a step can always work on whole patches and read the ones beside them.
pub type Field {
  pub readonly side: Length,
  pub readonly stride: Length,
  pub readonly words: List<u32>,
}
  claim @side <= @stride and @stride % 32 == 0 and @words.size == word_count(@stride)

pub inline fn Field.new(side: Length) -> Field {
  require side <= max_side
  claim result.side == side and result.stride == side.round_up(32)
  claim every p: Point { not result.bit_at(p) }

  stride = side.round_up(32)
  words = List.filled((stride / 32 + 1) * stride + 32, u32(0))

  Field { side, stride, words }
}

pub fn Field.is_floor(self, x: Int, y: Int) -> Bool {
  require 0 <= x < @side, 0 <= y < @side
  claim result == @has(Point { x, y })

  (@row(x / 32, y) >> (x % 32)) & 1 == 1
}

pub inline fn Field.row(self, strip: Length, y: Length) -> u32 {
  proved require 32 * strip <= @stride, y < @stride
  claim result == @word(strip, y)
  claim every p: Point {
    if p.y == y and 0 <= p.x - 32 * strip < 32 { @bit_at(p) == has_bit32(result, p.x - 32 * strip) }
  }

  @words[strip * @stride + y]
}

pub inline fn Field.set_row(edit self, strip: Length, y: Length, cells: u32) {
  proved require 32 * strip <= @stride, y < @stride
  claim @stride == old @stride and @side == old @side
  claim every p: Point {
    @bit_at(p)
      == if p.y == y and 0 <= p.x - 32 * strip < 32 {
        has_bit32(cells, p.x - 32 * strip)
      } else {
        (old self).bit_at(p)
      }
  }

  @words[strip * @stride + y] = cells
}

// Returns sixteen rows of a strip. Those beyond the stride mean nothing.
pub inline fn Field.load(self, strip: Length, y: Size) -> Patch {
  proved require 32 * strip <= @stride, y <= @stride + 16
  claim every k in 0..16 { result[k] == @word(strip, y + k) }

  at = strip * @stride + y
  rows = @words[at..at + 16]
  patch(k => rows[k])
}

pub inline fn Field.store(edit self, strip: Length, y: Length, cells: Patch) {
  proved require 32 * strip <= @stride, y + 16 <= @stride
  claim @stride == old @stride and @side == old @side
  claim every s in 0..64 {
    every row in 0..@stride {
      @word(s, row)
        == if s == strip and y <= row < y + 16 { cells[row - y] } else { (old self).word(s, row) }
    }
  }

  claim every p: Point {
    @bit_at(p)
      == if is_in_patch(p, Point { x: 32 * strip, y }) {
        patch_has(cells, Point { x: 32 * strip, y }, p)
      } else {
        (old self).bit_at(p)
      }
  }

  at = strip * @stride + y
  edit rows = @words[at..at + 16]
  for k in 0..16 { rows[k] = cells[k] }
}

// Returns the patch whose northwest cell is (x, y).
pub inline fn Field.patch_at(self, x: Length, y: Length) -> Patch {
  proved require x < @stride, y < @stride
  claim every p: Point {
    if is_in_patch(p, Point { x, y }) and p.y < @stride {
      patch_has(result, Point { x, y }, p) == @bit_at(p)
    }
  }

  (west, east) = (@load(x / 32, y), @load(x / 32 + 1, y))
  cells = patch(k => window(west[k], east[k], x % 32))

  cells
}

// Turns some cells of that patch to rock.
pub inline fn Field.fill_at(edit self, x: Length, y: Length, cells: Patch) {
  proved require x < @stride, y + 16 <= @stride
  claim @stride == old @stride and @side == old @side
  claim every p: Point {
    @has(p) == ((old self).has(p) and not patch_has(cells, Point { x, y }, p))
  }

  (strip, offset) = (x / 32, x % 32)
  (west, east) = (@load(strip, y), @load(strip + 1, y))
  @store(strip, y, patch(k => west[k] & ~(cells[k] <<% offset)))
  @store(strip + 1, y, patch(k => east[k] & ~((cells[k] >> 1) >> (31 - offset))))
  prove every p: Point {
    not p.is_between(0, @side)
      or @bit_at(p) == ((old self).bit_at(p) and not patch_has(cells, Point { x, y }, p))
  } by {
    if y <= p.y < y + 16 {
      cleared_bits(west[p.y - y], east[p.y - y], cells[p.y - y], offset, p.x % 32)
    }
  }
}

// Calls `visit` with the strip and the first row of each patch of a square. A step can work in
// place in this order, so long as it only looks south and east.
pub inline fn each_patch(side: Length, visit: fn(Int, Int)) {
  for strip in 0..side.ceil_div(32) {
    for y in 0..side by 16 { visit(strip, y) }
  }
}

// Removes some cells from the east and south sides.
pub inline fn Field.trim(edit self, count: Length) {
  require count <= @side

  @side -= count
}

// Keeps only the square whose northwest cell is (x, y).
pub simd fn Field.keep_square(edit self, x: Length, y: Length, side: Length) {
  require x + side <= @side, y + side <= @side
  claim @side == side and @stride == old @stride
  claim every p: Point {
    if p.is_between(0, side) { @has(p) == (old self).has(p.moved(x, y)) }
  }

  each_patch(side, (strip, row) => {
    invariant @stride == old @stride and @is_untouched_from(strip, row, old self)
    invariant every p: Point {
      if p.is_between(0, side) and comes_before(p, strip, row) {
        @bit_at(p) == (old self).bit_at(p.moved(x, y))
      }
    }

    // This saves a long search for why the store is in range.
    proof patch_is_inside(@stride, row)
    cells = @patch_at(32 * strip + x, row + y)

    @store(strip, row, cells)
  })

  @side = side
}

// Removes the outer `margin` cells on every side.
pub inline fn Field.crop(edit self, margin: Length) {
  require 2 * margin <= @side
  claim @side == old @side - 2 * margin and @stride == old @stride
  claim every p: Point {
    if p.is_between(0, @side) { @has(p) == (old self).has(p.moved(margin, margin)) }
  }

  @keep_square(margin, margin, @side - 2 * margin)
}

// Returns the 32 cells that start `offset` cells into two words that lie side by side.
pub inline fn window(west: u32, east: u32, offset: Int) -> u32 {
  require 0 <= offset < 32
  claim every i in 0..32 {
    bit(result, i)
      == if i + offset < 32 { bit(west, i + offset) } else { bit(east, i + offset - 32) }
  } by bits

  // The shift is in two parts because the offset may be 0.
  (west >> offset) | ((east <<% 1) <<% (31 - offset))
}

// A word's cell, for claims. It's 0 outside the word.
pub spec fn bit(word: u32, index: Int) -> Int {
  if 0 <= index < 32 and (word >> index) & 1 == 1 { 1 } else { 0 }
}

pub spec fn word_count(stride: Int) -> Int {
  opaque

  (stride / 32 + 1) * stride + 32
}

pub spec fn Field.word(self, strip: Int, y: Int) -> u32 { word_in(@words, @stride, strip, y) }

pub spec fn word_in(words: [u32], stride: Int, strip: Int, y: Int) -> u32 {
  opaque

  at = strip * stride + y
  if 0 <= at < words.size { words[at] } else { 0 }
}

// The bit that's stored for a cell, even if that's beyond the east or south side.
pub spec fn Field.bit_at(self, p: Point) -> Bool { bit_in(@words, @stride, p) }

pub spec fn bit_in(words: [u32], stride: Int, p: Point) -> Bool {
  opaque

  0 <= p.x < stride + 32
    and 0 <= p.y < stride
    and has_bit32(word_in(words, stride, p.x / 32, p.y), p.x % 32)
}

// True if a cell is floor. None is, outside the field.
pub spec fn Field.has(self, p: Point) -> Bool { p.is_between(0, @side) and @bit_at(p) }

pub spec fn Field.floor(self) -> CellSet {
  opaque

  claim every p: Point { result.has(p) == @has(p) }

  hollows.rows(@side, @side).filter(p => @has(p))
}

pub spec fn is_in_patch(p: Point, corner: Point) -> Bool {
  corner.x <= p.x < corner.x + 32 and corner.y <= p.y < corner.y + 16
}

// True if a patch has a cell, given where its northwest one is.
pub spec fn patch_has(cells: Patch, corner: Point, p: Point) -> Bool {
  is_in_patch(p, corner) and has_bit32(cells[p.y - corner.y], p.x - corner.x)
}

// True if `each_patch` gets to a cell before it gets to the patch at this strip and row.
pub spec fn comes_before(p: Point, strip: Int, y: Int) -> Bool {
  p.x < 32 * strip or (p.x < 32 * strip + 32 and p.y < y)
}

pub spec fn Field.is_untouched_from(self, strip: Int, y: Int, before: Field) -> Bool {
  every p: Point { comes_before(p, strip, y) or @bit_at(p) == before.bit_at(p) }
}
