// Measures pockets of any shape, by following them a word at a time.
import ./field { Field, Length }
import ./runs

// Some cells of one of a field's words.
pub data Piece { strip: Length, y: Length, cells: u32 }

// Floor is taken out of the field as it's explored. `kept` has whatever is known to be in a large
// pocket, laid out as the field's words are, and `found` has the pocket that's being explored.
pub type Survey { kept: List<u32>, found: List<Piece> = [] }

pub fn Survey.new(edit field: Field) -> Survey {
  // The bits beyond the east side mustn't be taken for floor.
  (start, inside) = (field.side / 32 * field.stride, u32(runs.span(0, field.side % 32)))
  for edit word in field.words[start..start + field.side] { word &= inside }
  Survey { kept: List.filled(start + field.side, u32(0)) }
}

// Explores the pocket that has a seed, and keeps what it saw unless the pocket turns out to be
// tiny. Returns false if it seems tiny, but may go on beyond the field.
pub fn Survey.explore(edit self, edit field: Field, seed: Piece, min_cells: Int) -> Bool {
  @found.clear()
  if @visit(edit field, seed) or @is_large(edit field, min_cells) {
    for piece in @found { @kept[piece.strip * field.stride + piece.y] |= piece.cells }
    return true
  }

  not @found.any(piece => piece.is_at_edge(field.side))
}

// Puts the large pockets back in the field.
pub simd fn Survey.restore_kept(self, edit field: Field) {
  edit words = field.words[..@kept.size]
  for at in 0..words.size { words[at] |= @kept[at] }
}

fn Piece.is_at_edge(self, side: Length) -> Bool {
  inside = runs.span(1 - 32 * @strip, side - 1 - 32 * @strip)
  @y == 0 or @y == side - 1 or u64(@cells) & ~inside != 0
}

inline fn Survey.is_large(edit self, edit field: Field, min_cells: Int) -> Bool {
  var size = 0, next = 0
  while next < @found.size {
    Piece { strip, y, cells } = @found[next]
    size += cells.count_ones()
    if size >= min_cells
        or (y > 0 and @visit(edit field, Piece { strip, y: y - 1, cells }))
        or (y + 1 < field.side and @visit(edit field, Piece { strip, y: y + 1, cells }))
        or (strip > 0 and @visit(edit field, Piece { strip: strip - 1, y, cells: cells <<% 31 }))
        or (cells >> 31 != 0 and @visit(edit field, Piece { strip: strip + 1, y, cells: 1 })) {
      return true
    }

    next += 1
  }

  false
}

// Adds any new floor at the seeds to the pocket. Returns true if they lead to a large pocket.
inline fn Survey.visit(edit self, edit field: Field, seeds: Piece) -> Bool {
  at = seeds.strip * field.stride + seeds.y
  if field.words[at] & seeds.cells != 0 {
    cells = u32(runs.containing(field.words[at], seeds.cells))
    field.words[at] &= ~cells
    @found.push(Piece { ..seeds, cells })
  }

  @kept[at] & seeds.cells != 0
}
