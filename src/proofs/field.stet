// Where a field's cells are among its words.
part of field

pub proof fn patch_is_inside(stride: Int, y: Int) {
  require stride % 32 == 0, y % 16 == 0, y < stride
  claim y + 16 <= stride
}

pub proof fn window_bits(west: u32, east: u32, offset: Int, i: Int) {
  require 0 <= offset < 32, 0 <= i < 32
  claim has_bit32(window(west, east, offset), i)
    == (has_bit32(west, i + offset) or has_bit32(east, i + offset - 32))
}

proof fn cleared_bits(west: u32, east: u32, cells: u32, offset: Int, i: Int) {
  require 0 <= offset < 32, 0 <= i < 32
  claim has_bit32(west & ~(cells <<% offset), i)
    == (has_bit32(west, i) and not has_bit32(cells, i - offset))
  claim has_bit32(east & ~((cells >> 1) >> (31 - offset)), i)
    == (has_bit32(east, i) and not has_bit32(cells, i + 32 - offset))
}
