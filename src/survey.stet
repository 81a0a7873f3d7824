// Measures pockets of any shape, by following them a word at a time.
import ./field { Field, Length, each_patch }
import ./runs
import ./vector { patch }

// Some cells of one of a field's words.
pub data Piece { strip: Length, y: Length, cells: u32 }

// Floor is taken out of the field as it's explored. `kept` has whatever is known to be in a large
// pocket, and `found` has the pocket that's being explored.
pub type Survey { kept: Field, found: List<Piece> = [] }

pub fn Survey.new(edit field: Field) -> Survey {
  // The bits beyond the east side mustn't be taken for floor.
  (strip, inside) = (field.side / 32, u32(runs.span(0, field.side % 32)))
  for y in 0..field.side { field.set_row(strip, y, field.row(strip, y) & inside) }
  Survey { kept: Field.new(field.side) }
}

// Explores the pocket that has a seed, and keeps what it saw unless the pocket turns out to be
// tiny. Returns false if it seems tiny, but may go on beyond the field.
pub fn Survey.explore(edit self, edit field: Field, seed: Piece, min_cells: Int) -> Bool {
  @found.clear()
  if @visit(edit field, seed) or @is_large(edit field, min_cells) {
    for Piece { strip, y, cells } in @found { @kept.set_row(strip, y, @kept.row(strip, y) | cells) }
    return true
  }

  not @found.any(piece => piece.is_at_edge(field.side))
}

// Puts the large pockets back in the field.
pub simd fn Survey.restore_kept(self, edit field: Field) {
  each_patch(field.side, (strip, y) => {
    (left, kept) = (field.load(strip, y), @kept.load(strip, y))
    field.store(strip, y, patch(k => left[k] | kept[k]))
  })
}

fn Piece.is_at_edge(self, side: Length) -> Bool {
  inside = runs.span(1 - 32 * @strip, side - 1 - 32 * @strip)
  @y == 0 or @y == side - 1 or u64(@cells) & ~inside != 0
}

inline fn Survey.is_large(edit self, edit field: Field, min_cells: Int) -> Bool {
  var size = 0, next = 0
  while next < @found.size {
    Piece { strip, y, cells } = @found[next]
    size += cells.count_ones()
    if size >= min_cells
        or (y > 0 and @visit(edit field, Piece { strip, y: y - 1, cells }))
        or (y + 1 < field.side and @visit(edit field, Piece { strip, y: y + 1, cells }))
        or (strip > 0 and @visit(edit field, Piece { strip: strip - 1, y, cells: cells <<% 31 }))
        or (cells >> 31 != 0 and @visit(edit field, Piece { strip: strip + 1, y, cells: 1 })) {
      return true
    }

    next += 1
  }

  false
}

// Adds any new floor at the seeds to the pocket. Returns true if they lead to a large pocket.
inline fn Survey.visit(edit self, edit field: Field, seeds: Piece) -> Bool {
  floor = field.row(seeds.strip, seeds.y)
  if floor & seeds.cells != 0 {
    cells = u32(runs.containing(floor, seeds.cells))
    field.set_row(seeds.strip, seeds.y, floor & ~cells)
    @found.push(Piece { ..seeds, cells })
  }

  @kept.row(seeds.strip, seeds.y) & seeds.cells != 0
}
