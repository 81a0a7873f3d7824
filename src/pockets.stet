// Fills each pocket of floor that has too few cells. Cells are joined by their sides, and not by
// their corners.
import ./field { Field, Length }
import ./runs
import ./survey { Piece, Survey }

// How far from a cell it has to look. A pocket that gets this far has enough cells already.
pub fn reach(min_cells: Int) -> Int { min_cells - 1 }

// Fills the tiny pockets, and leaves the field smaller by `margin` on every side. Returns false if
// it can't tell whether one is tiny, which only happens if the margin is less than `reach`. The
// field is then of no use.
pub fn fill_tiny(edit cells: Field, min_cells: Int, margin: Length) -> Bool {
  require min_cells >= 1, 2 * margin <= cells.side
  tested claim if result { cells.side == old cells.side - 2 * margin }

  if min_cells > 1 {
    // Only the pockets that show in the result are explored, so most of the margin is never read.
    var search = Survey.new(edit cells)
    end = cells.side - margin
    for strip in margin / 32..end.ceil_div(32) {
      wanted = u32.wrap(runs.span(margin - 32 * strip, end - 32 * strip))
      for y in margin..end {
        at = strip * cells.stride + y
        while cells.words[at] & wanted != 0 {
          seed = Piece { strip, y, cells: u32(runs.lowest_bit(cells.words[at] & wanted)) }
          if not search.explore(edit cells, seed, min_cells) { return false }
        }
      }
    }

    search.restore_kept(edit cells)
  }

  cells.crop(margin)
  true
}
