// Measures pockets of any shape, by following them a word at a time.
import ./field { Field, Length, comes_before, each_patch }
import ./hollows { CellSet, are_joined }
import ./points { Point }
import ./runs
import ./tops { Top }
import ./vector { Patch, patch }

part proofs/survey

// Some cells of one of a field's words.
data Piece { strip: Length, y: Length, cells: u32 }

// Floor is taken out of the field as it's explored. `kept` has whatever is known to be in a large
// pocket, and `found` has the pocket that's being explored.
pub type Survey {
  pub readonly min_cells: Int,
  kept: Field,
  found: List<Piece> = [],
  pub readonly floor: ProofOnly<CellSet>,  // All that's in the field, kept or found.
  pocket: ProofOnly<CellSet> = proof_only(SpecSet<Point>()),  // The cells of `found`.
  start: ProofOnly<Point> = proof_only(Point { x: 0, y: 0 }),
}

pub fn Survey.new(edit field: Field, min_cells: Int) -> Survey {
  claim field.side == old field.side and result.min_cells == min_cells and result.is_ready(field)
  claim identical(result.floor, (old field).floor())

  // The bits beyond the east side mustn't be taken for floor.
  (strip, inside) = (field.side / 32, u32(runs.span(0, field.side % 32)))
  for y in 0..field.side {
    invariant every p: Point {
      field.bit_at(p) == ((old field).bit_at(p) and not (p.y < y and is_beyond(p, field.side)))
    }

    field.set_row(strip, y, field.row(strip, y) & inside)
  }

  made = Survey { min_cells, kept: Field.new(field.side), floor: proof_only((old field).floor()) }
  proof begins(made, field)
  made
}

// Explores the pocket that has a top, and keeps what it saw unless the pocket turns out to be tiny.
// Returns false if it seems tiny, but may go on beyond the field.
pub fn Survey.explore(edit self, edit field: Field, top: Top) -> Bool {
  proved require @is_ready(field), top.cell().is_between(0, field.side), @min_cells >= 1
  claim field.side == old field.side and @min_cells == old @min_cells
  claim if result {
    @is_ready(field)
      and hollows.is_thinned(old @floor, @floor, field.side, @min_cells)
      and hollows.is_settled(old @floor, @floor, @min_cells, top.cell())
  } else {
    hollows.depth(top.cell(), field.side) + 1 < @min_cells
  }

  claim never panics
  claim terminates

  @start = proof_only(top.cell())
  seed = Piece { strip: top.x / 32, y: top.y, cells: u32(1) << (top.x % 32) }
  if @visit(edit field, seed) or @is_large(edit field) {
    @keep_pocket(field)
  } else if @found.any(piece => piece.is_at_edge(field.side)) {
    proof reaches_the_edge(self, field)
    return false
  } else {
    @drop_pocket(field)
  }

  true
}

// Puts the large pockets back in the field.
pub simd fn Survey.restore_kept(self, edit field: Field) {
  proved require @is_ready(field)
  claim field.side == old field.side and every p: Point { field.has(p) == @floor.has(p) }

  each_patch(field.side, (strip, y) => {
    invariant field.side == old field.side
      and field.stride == old field.stride
      and field.is_untouched_from(strip, y, old field)
    invariant every p: Point {
      if p.is_between(0, field.side) and comes_before(p, strip, y) {
        field.bit_at(p) == ((old field).bit_at(p) or @kept.bit_at(p))
      }
    }

    prove y % 16 == 0 and 0 <= y < field.side
    (left, kept) = (field.load(strip, y), @kept.load(strip, y))
    both = patch(k => left[k] | kept[k])
    proof restores_a_patch(field, @kept, strip, y, both)
    field.store(strip, y, both)
  })
}

inline fn Survey.keep_pocket(edit self, field: Field) {
  proved require @is_sound(field), hollows.is_large(@floor, @min_cells, @start)
  claim @is_ready(field) and @min_cells == old @min_cells and identical(@floor, old @floor)

  for done, piece in @found {
    invariant every p: Point {
      @kept.bit_at(p) == ((old @kept).bit_at(p) or any i in 0..done { @found[i].has(p) })
    }

    Piece { strip, y, cells } = piece
    @kept.set_row(strip, y, @kept.row(strip, y) | cells)
  }

  @found.clear()
  @pocket = proof_only(SpecSet<Point>())
  proof keeps_a_pocket(old self, self, field)
}

inline fn Survey.drop_pocket(edit self, field: Field) {
  proved require @is_sound(field), @has_whole_pocket(), @is_clear_of_edges(field)
  claim @is_ready(field) and @min_cells == old @min_cells
  claim hollows.is_thinned(old @floor, @floor, field.side, @min_cells)
    and not @floor.has(old @start)

  @found.clear()
  @floor = proof_only(@floor.difference(@pocket))
  @pocket = proof_only(SpecSet<Point>())
  proof drops_a_pocket(old self, self, field)
}

fn Piece.is_at_edge(self, side: Length) -> Bool {
  claim @cells == 0
    or @y >= side
    or result == any p: Point { @has(p) and not p.is_between(1, side - 1) }

  inside = runs.span(1 - 32 * @strip, side - 1 - 32 * @strip)
  proof has_a_cell_outside(self, inside)
  proof has_a_cell_outside(self, 0)
  @y == 0 or @y == side - 1 or u64(@cells) & ~inside != 0
}

inline fn Survey.is_large(edit self, edit field: Field) -> Bool {
  proved require @is_sound(field), @min_cells >= 1, @pocket.has(@start) or not @floor.has(@start)
  claim @is_sound(field) and @follows(old self) and field.side == old field.side
  claim if result { hollows.is_large(@floor, @min_cells, @start) } else { @has_whole_pocket() }

  var size = 0, next = 0
  spec var counted = SpecSet<Point>()
  while next < @found.size {
    invariant 0 <= next <= @found.size
      and size == counted.size()
      and size < @min_cells
      and @has_counted(counted, next)
    decreases @min_cells - size

    piece = @found[next]
    proof counts_a_piece(self, field, counted, next)
    size += piece.cells.count_ones()
    spec before = self
    if size >= @min_cells or @visit_around(edit field, piece) { return true }
    proof counts_more(before, self, counted, next)
    spec counted = counted.union(piece.as_set())
    next += 1
  }

  proof counts_all(self, field, counted)
  false
}

// Visits the cells that are beside a piece, but in other words.
inline fn Survey.visit_around(edit self, edit field: Field, piece: Piece) -> Bool {
  proved require @is_sound(field), @found.has(piece)
  claim @is_sound(field) and @follows(old self) and field.side == old field.side
  claim if result { hollows.is_large(@floor, @min_cells, @start) } else { @has_all_around(piece) }

  Piece { strip, y, cells } = piece
  proof sides_are_joined(self, field, piece)
  is_large = (y > 0 and @visit(edit field, Piece { strip, y: y - 1, cells }))
    or (y + 1 < field.side and @visit(edit field, Piece { strip, y: y + 1, cells }))
    or (strip > 0 and @visit(edit field, Piece { strip: strip - 1, y, cells: cells <<% 31 }))
    or (cells >> 31 != 0 and @visit(edit field, Piece { strip: strip + 1, y, cells: 1 }))
  proof {
    if not is_large { has_every_side(self, field, piece) }
  }

  is_large
}

// Adds any new floor at the seeds to the pocket. Returns true if they lead to a large pocket.
inline fn Survey.visit(edit self, edit field: Field, seeds: Piece) -> Bool {
  proved require @is_sound(field),
    seeds.is_inside(field.side),
    is_joined_row(@floor, @start, seeds.west(), seeds.cells)
  claim @is_sound(field) and @follows(old self) and field.side == old field.side
  claim if result {
    hollows.is_large(@floor, @min_cells, @start)
  } else {
    @has_visited(seeds.west(), seeds.cells)
  }

  floor = field.row(seeds.strip, seeds.y)
  if floor & seeds.cells != 0 {
    proof takes_whole_runs(floor, seeds.cells)
    piece = Piece { ..seeds, cells: u32(runs.containing(floor, seeds.cells)) }
    field.set_row(seeds.strip, seeds.y, floor & ~piece.cells)
    @found.push(piece)
    @pocket = proof_only(@pocket.union(piece.as_set()))
    proof takes_a_piece(old self, self, old field, field, seeds, piece)
  }

  proof visits_the_seeds(self, field, seeds)
  @kept.row(seeds.strip, seeds.y) & seeds.cells != 0
}
