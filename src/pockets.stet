// Fills each pocket of floor that has too few cells. Cells are joined by their sides, and not by
// their corners.
import ./field { Field }
import ./runs

// How far from a cell it has to look. A pocket that gets this far has enough cells already.
pub fn reach(min_cells: Int) -> Int { min_cells - 1 }

// Returns the field without its tiny pockets, and smaller by `margin` on every side. Returns none
// if it can't tell whether one is tiny, which only happens if the margin is less than `reach`.
pub fn fill_tiny(cells: Field, min_cells: Int, margin: Size) -> Field? {
  require min_cells >= 1, 2 * margin <= cells.side, margin > 0 or min_cells == 1

  if min_cells == 1 { return cells.cropped(margin) }

  // Only the pockets that show in the result are explored, so most of the margin is never read.
  side = cells.side
  var survey = Survey { side, unexplored: cells.words, kept: List.filled(cells.words.size, u64(0)) }
  for edit word in survey.unexplored[side / 64 * side..] { word &= runs.span(0, side % 64) }

  for strip in margin / 64..(side - margin).ceil_div(64) {
    wanted = runs.span(margin - 64 * strip, side - margin - 64 * strip)
    for at in strip * side + margin..(strip + 1) * side - margin {
      survey.keep_below_kept(at)
      while survey.unexplored[at] & wanted != 0 {
        seed = runs.lowest_bit(survey.unexplored[at] & wanted)
        if not survey.explore(at, seed, min_cells) { return none }
      }
    }
  }

  Field { side, words: take survey.kept }.cropped(margin)
}

// Some cells of the field's word at an index.
type Piece { at: Int, cells: u64 }

// The words are laid out as a Field's are. `kept` has the floor that's known to be in a large
// pocket, and `found` has the pieces of the pocket that's being explored.
type Survey { side: Size, unexplored: List<u64>, kept: List<u64>, found: List<Piece> = [] }

// Most floor just continues a large pocket from the row above, which settles a word at a time.
inline fn Survey.keep_below_kept(edit self, at: Int) { @kept[at] |= @take_runs(at, @kept[at - 1]) }

// Explores a pocket from one cell, and keeps what it saw unless the pocket turns out to be tiny.
// Returns false if it seems tiny, but may go on beyond the field.
fn Survey.explore(edit self, at: Int, seed: u64, min_cells: Int) -> Bool {
  @found.clear()
  @found.push(Piece { at, cells: @take_runs(at, seed) })
  if @is_large(min_cells) {
    for piece in @found { @kept[piece.at] |= piece.cells }
    return true
  }

  not @found.any(piece => @is_at_side(piece))
}

fn Survey.is_at_side(self, piece: Piece) -> Bool {
  (west, y) = (64 * (piece.at / @side), piece.at % @side)
  y == 0 or y == @side - 1 or piece.cells & ~runs.span(1 - west, @side - 1 - west) != 0
}

inline fn Survey.is_large(edit self, min_cells: Int) -> Bool {
  var size = 0, next = 0
  while next < @found.size {
    Piece { at, cells } = @found[next]
    size += cells.count_ones()
    if size >= min_cells
        or (at % @side > 0 and @visit(at - 1, cells))
        or (at % @side < @side - 1 and @visit(at + 1, cells))
        or (cells & 1 != 0 and at >= @side and @visit(at - @side, 1 << 63))
        or (cells >> 63 != 0 and @visit(at + @side, 1)) {
      return true
    }

    next += 1
  }

  false
}

// Adds any new floor at the seeds to the pocket. Returns true if they lead to a large pocket.
inline fn Survey.visit(edit self, at: Int, seeds: u64) -> Bool {
  if @unexplored[at] & seeds != 0 { @found.push(Piece { at, cells: @take_runs(at, seeds) }) }
  @kept[at] & seeds != 0
}

inline fn Survey.take_runs(edit self, at: Int, seeds: u64) -> u64 {
  cells = runs.containing(@unexplored[at], seeds)
  @unexplored[at] &= ~cells
  cells
}
