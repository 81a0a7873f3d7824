// Fills each pocket of floor that has too few cells. Cells are joined by their sides, and not by
// their corners.
import ./field { Field }
import ./runs

// How far from a cell it has to look. A pocket that gets this far has enough cells already.
pub fn reach(min_cells: Int) -> Int { min_cells - 1 }

// Returns the field without its tiny pockets, and smaller by `reach` on every side.
pub fn fill_tiny(cells: Field, min_cells: Int) -> Field {
  require 1 <= min_cells <= cells.side / 2 + 1

  margin = reach(min_cells)
  if margin == 0 { return cells }

  // Only the pockets that show in the result are explored, so most of the margin is never read.
  side = cells.side
  var survey = Survey { side, unexplored: cells.words, kept: List.filled(cells.words.size, u64(0)) }

  for strip in margin / 64..(side - margin).ceil_div(64) {
    wanted = runs.span(margin - 64 * strip, side - margin - 64 * strip)
    for at in strip * side + margin..(strip + 1) * side - margin {
      survey.keep_below_kept(at)
      while survey.unexplored[at] & wanted != 0 {
        survey.explore(at, runs.lowest_bit(survey.unexplored[at] & wanted), min_cells)
      }
    }
  }

  Field { side, words: take survey.kept }.cropped(margin)
}

// Some cells of the field's word at an index.
type Piece { at: Int, cells: u64 }

// The words are laid out as a Field's are. `kept` has the floor that's known to be in a large
// pocket, and `found` has the pieces of the pocket that's being explored.
type Survey { side: Size, unexplored: List<u64>, kept: List<u64>, found: List<Piece> = [] }

// Most floor just continues a large pocket from the row above, which settles a word at a time.
inline fn Survey.keep_below_kept(edit self, at: Int) { @kept[at] |= @take_runs(at, @kept[at - 1]) }

// Explores a pocket from one cell, and keeps what it saw unless the pocket turns out to be tiny.
fn Survey.explore(edit self, at: Int, seed: u64, min_cells: Int) {
  @found.clear()
  @found.push(Piece { at, cells: @take_runs(at, seed) })
  if @is_large(min_cells) {
    for piece in @found { @kept[piece.at] |= piece.cells }
  }
}

// A piece's neighbors are read only while the pocket is still too small to have reached the side of
// the field, so they're always inside it.
inline fn Survey.is_large(edit self, min_cells: Int) -> Bool {
  var size = 0, next = 0
  while next < @found.size {
    Piece { at, cells } = @found[next]
    size += cells.count_ones()
    if size >= min_cells
        or @visit(at - 1, cells)
        or @visit(at + 1, cells)
        or (cells & 1 != 0 and @visit(at - @side, 1 << 63))
        or (cells >> 63 != 0 and @visit(at + @side, 1)) {
      return true
    }

    next += 1
  }

  false
}

// Adds any new floor at the seeds to the pocket. Returns true if they lead to a large pocket.
inline fn Survey.visit(edit self, at: Int, seeds: u64) -> Bool {
  if @unexplored[at] & seeds != 0 { @found.push(Piece { at, cells: @take_runs(at, seeds) }) }
  @kept[at] & seeds != 0
}

inline fn Survey.take_runs(edit self, at: Int, seeds: u64) -> u64 {
  cells = runs.containing(@unexplored[at], seeds)
  @unexplored[at] &= ~cells
  cells
}
