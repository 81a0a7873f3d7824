// A square of cells, with one bit for each: 1 for floor and 0 for rock.
//
// A step that looks at a cell's neighbors returns a smaller field, without the cells whose
// neighbors it couldn't see. So every cell of a field is exactly what it would be in an endless
// world, and nothing is ever assumed about what lies outside.

// The words are stored in vertical strips that are 64 cells wide, so that a loop down a strip is
// vectorized. A word's lowest bit is its westmost cell. Bits beyond the east side mean nothing, and
// there's a spare strip of them so that every real strip has one to its east.
pub data Field { side: Size, words: List<u64> }

// Makes a field by having `fill` write each strip, given its index.
pub inline fn Field.build(side: Size, fill: fn(Int, edit [u64])) -> Field {
  strips = side.ceil_div(64)
  var words = List.filled((strips + 1) * side, u64(0))
  for index in 0..strips { fill(index, edit words[index * side..(index + 1) * side]) }
  Field { side, words }
}

// Returns one word for each row, holding the cells from column 64 * index on.
pub inline fn Field.strip(self, index: Int) -> [u64] { @words[index * @side..(index + 1) * @side] }

pub fn Field.is_floor(self, x: Int, y: Int) -> Bool {
  require 0 <= x < @side, 0 <= y < @side

  (@strip(x / 64)[y] >> (x % 64)) & 1 == 1
}

// Returns the field without its outer `margin` cells on every side.
pub simd fn Field.cropped(self, margin: Size) -> Field {
  require 2 * margin <= @side

  Field.build(@side - 2 * margin, (index, edit out) => {
    west = @strip(index + margin / 64)[margin..margin + out.size]
    east = @strip(index + margin / 64 + 1)[margin..margin + out.size]
    for y in 0..out.size { out[y] = window(west[y], east[y], margin % 64) }
  })
}

// Returns the 64 cells that start `offset` cells into two words that lie side by side.
pub inline fn window(west: u64, east: u64, offset: Int) -> u64 {
  require 0 <= offset < 64
  claim every i in 0..64 {
    bit(result, i)
      == if i + offset < 64 { bit(west, i + offset) } else { bit(east, i + offset - 64) }
  } by bits

  // The shift is in two parts because the offset may be 0.
  (west >> offset) | ((east <<% 1) <<% (63 - offset))
}

// A word's cell, for claims. It's 0 outside the word.
pub spec fn bit(word: u64, index: Int) -> Int {
  if 0 <= index < 64 and (word >> index) & 1 == 1 { 1 } else { 0 }
}
