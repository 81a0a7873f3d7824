// A square of cells, with one bit for each: 1 for floor and 0 for rock.
//
// A step that looks at a cell's neighbors leaves a smaller field, without the cells whose neighbors
// it couldn't see. So every cell of a field is exactly what it would be in an endless world, and
// nothing is ever assumed about what lies outside.
import ./points { Point }
import ./vector { Patch, patch }

// The widest margin makes a field of 576 cells, and this range lets the compiler drop guards.
pub type Length = Int where 0 <= it < 1024

// The words are stored in vertical strips that are 32 cells wide and `stride` words apart. A word's
// lowest bit is its westmost cell. Bits beyond the east and south sides mean nothing, and there are
// enough of them that a step can always work on whole patches and read the ones beside them.
pub data Field { side: Length, stride: Length, words: List<u32> }

pub inline fn Field.new(side: Length) -> Field {
  stride = side.round_up(32)
  Field { side, stride, words: List.filled((stride / 32 + 1) * stride + 32, u32(0)) }
}

pub fn Field.is_floor(self, x: Int, y: Int) -> Bool {
  require 0 <= x < @side, 0 <= y < @side
  proved require @is_laid_out()
  claim result == @has(Point { x, y })

  (@words[x / 32 * @stride + y] >> (x % 32)) & 1 == 1
}

pub inline fn Field.load(self, at: Size) -> Patch {
  rows = @words[at..at + 16]
  patch(k => rows[k])
}

pub inline fn Field.store(edit self, at: Size, cells: Patch) {
  edit rows = @words[at..at + 16]
  for k in 0..16 { rows[k] = cells[k] }
}

// Returns the patch whose northwest cell is (x, y).
pub inline fn Field.patch_at(self, x: Length, y: Length) -> Patch {
  at = x / 32 * @stride + y
  (west, east) = (@load(at), @load(at + @stride))
  patch(k => window(west[k], east[k], x % 32))
}

// Turns some cells of that patch to rock.
pub inline fn Field.fill_at(edit self, x: Length, y: Length, cells: Patch) {
  (at, offset) = (x / 32 * @stride + y, x % 32)
  (west, east) = (@load(at), @load(at + @stride))
  @store(at, patch(k => west[k] & ~(cells[k] <<% offset)))
  @store(at + @stride, patch(k => east[k] & ~((cells[k] >> 1) >> (31 - offset))))
}

// Calls `visit` with the strip and the first row of each patch of a square. A step can work in
// place in this order, so long as it only looks south and east.
pub inline fn each_patch(side: Length, visit: fn(Length, Length)) {
  for strip in 0..side.ceil_div(32) {
    for y in 0..side by 16 { visit(strip, y) }
  }
}

// Keeps only the square whose northwest cell is (x, y).
pub simd fn Field.keep_square(edit self, x: Length, y: Length, side: Length) {
  require x + side <= @side, y + side <= @side
  claim @side == side

  stride = @stride
  each_patch(side, (strip, row) => {
    at = strip * stride + row
    from = at + x / 32 * stride + y
    (west, east) = (@load(from), @load(from + stride))
    @store(at, patch(k => window(west[k], east[k], x % 32)))
  })

  @side = side
}

// Removes the outer `margin` cells on every side.
pub inline fn Field.crop(edit self, margin: Length) {
  @keep_square(margin, margin, @side - 2 * margin)
}

// Returns the 32 cells that start `offset` cells into two words that lie side by side.
pub inline fn window(west: u32, east: u32, offset: Int) -> u32 {
  require 0 <= offset < 32
  claim every i in 0..32 {
    bit(result, i)
      == if i + offset < 32 { bit(west, i + offset) } else { bit(east, i + offset - 32) }
  } by bits

  // The shift is in two parts because the offset may be 0.
  (west >> offset) | ((east <<% 1) <<% (31 - offset))
}

// A word's cell, for claims. It's 0 outside the word.
pub spec fn bit(word: u32, index: Int) -> Int {
  if 0 <= index < 32 and (word >> index) & 1 == 1 { 1 } else { 0 }
}

// True if it has all the words that `new` gives a field of its stride.
pub spec fn Field.is_laid_out(self) -> Bool {
  @side <= @stride and @stride % 32 == 0 and @words.size == (@stride / 32 + 1) * @stride + 32
}

pub spec fn Field.word(self, at: Int) -> u32 {
  if 0 <= at < @words.size { @words[at] } else { 0 }
}

// True if a cell is floor. None is, outside the field.
pub spec fn Field.has(self, p: Point) -> Bool {
  opaque

  claim if result { p.is_between(0, @side) }

  p.is_between(0, @side) and has_bit32(@word(p.x / 32 * @stride + p.y), p.x % 32)
}
