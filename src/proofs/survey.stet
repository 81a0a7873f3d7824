// Why a survey counts each cell of a pocket once, and misses none.
part of survey

spec fn Piece.west(self) -> Point { Point { x: 32 * @strip, y: @y } }

spec fn Piece.has(self, p: Point) -> Bool { row_has(@west(), @cells, p) }

spec fn row_has(west: Point, cells: u32, p: Point) -> Bool {
  p.y == west.y and has_bit32(cells, p.x - west.x)
}

spec fn Piece.as_set(self) -> CellSet { hollows.of_word(@cells, @west()) }

spec fn Piece.is_inside(self, side: Int) -> Bool { 32 * @strip <= side and @y < side }

// True if it's east of a field, but in a word that a survey may read.
spec fn is_beyond(p: Point, side: Int) -> Bool {
  side <= p.x < side / 32 * 32 + 32 and 0 <= p.y < side
}

spec fn is_clean(field: Field) -> Bool {
  every p: Point { not (is_beyond(p, field.side) and field.bit_at(p)) }
}

// True if each cell of the floor is in one of three parts, and no run of a word is split.
spec fn is_split(
  floor: CellSet,
  left: CellSet,
  kept: CellSet,
  pocket: CellSet,
  min_cells: Int,
) -> Bool {
  opaque

  (every p: Point {
    Int(floor.has(p)) == Int(left.has(p)) + Int(kept.has(p)) + Int(pocket.has(p))
  })
    and (every p: Point {
      if kept.has(p) { hollows.is_large(floor, min_cells, p) }
    })
    and every a: Point {
      every b: Point {
        if floor.has(a)
            and floor.has(b)
            and a.y == b.y
            and a.is_beside(b)
            and a.x / 32 == b.x / 32 {
          left.has(a) == left.has(b) and pocket.has(a) == pocket.has(b)
        }
      }
    }
}

spec fn is_list_of(pocket: CellSet, pieces: [Piece], side: Int) -> Bool {
  opaque

  (every piece in pieces { piece.is_inside(side) and piece.cells != 0 })
    and (every p: Point {
      pocket.has(p) == any piece in pieces { piece.has(p) }
    })
    and every j in 0..pieces.size {
      every i in 0..j {
        every p: Point { not (pieces[i].has(p) and pieces[j].has(p)) }
      }
    }
}

spec fn Survey.is_sound(self, field: Field) -> Bool {
  opaque

  claim if result { @kept.side == field.side }

  @kept.side == field.side
    and is_clean(field)
    and is_clean(@kept)
    and is_split(@floor, field.floor(), @kept.floor(), @pocket, @min_cells)
    and is_list_of(@pocket, @found, field.side)
    and every p: Point {
      if @pocket.has(p) {
        p.is_between(0, field.side) and are_joined(@floor, @start, p)
      }
    }
}

// True if it isn't in the middle of a pocket.
pub spec fn Survey.is_ready(self, field: Field) -> Bool { @is_sound(field) and @found.size == 0 }

// True if all that has changed is that more of the pocket has been found.
spec fn Survey.follows(self, before: Survey) -> Bool {
  identical(@floor, before.floor)
    and @start == before.start
    and @min_cells == before.min_cells
    and @found.size >= before.found.size
    and (every i, piece in before.found { @found[i] == piece })
    and every p: Point {
      if before.pocket.has(p) { @pocket.has(p) }
    }
}

spec fn Survey.has_whole_pocket(self) -> Bool {
  hollows.is_hollow(@pocket, @floor)
    and @pocket.size() < @min_cells
    and (@pocket.has(@start) or not @floor.has(@start))
}

spec fn is_joined_row(floor: CellSet, start: Point, west: Point, cells: u32) -> Bool {
  opaque

  every p: Point {
    if row_has(west, cells, p) and floor.has(p) { are_joined(floor, start, p) }
  }
}

spec fn Survey.has_visited(self, west: Point, cells: u32) -> Bool {
  every p: Point {
    if row_has(west, cells, p) and @floor.has(p) { @pocket.has(p) }
  }
}

spec fn Survey.has_all_around(self, piece: Piece) -> Bool {
  every from: Point {
    every to: Point {
      if piece.has(from) and @floor.has(to) and to.is_beside(from) { @pocket.has(to) }
    }
  }
}

// True if `counted` is the first pieces' cells, and all the floor beside those has been found.
spec fn Survey.has_counted(self, counted: CellSet, next: Int) -> Bool {
  opaque

  0 <= next <= @found.size
    and (every p: Point {
      counted.has(p) == any i in 0..next { @found[i].has(p) }
    })
    and every from: Point {
      every to: Point {
        if counted.has(from) and @floor.has(to) and to.is_beside(from) { @pocket.has(to) }
      }
    }
}

proof fn begins(survey: Survey, field: Field) {
  require is_clean(field), survey.kept.side == field.side, survey.found.size == 0
  require every p: Point {
    survey.floor.has(p) == field.has(p) and not survey.kept.bit_at(p) and not survey.pocket.has(p)
  }

  claim survey.is_ready(field)
}

proof fn restores_a_patch(left: Field, kept: Field, strip: Int, y: Int, both: Patch) {
  spec corner = Point { x: 32 * strip, y }

  require kept.side == left.side,
    every k in 0..16 { both[k] == left.word(strip, y + k) | kept.word(strip, y + k) }

  claim every p: Point {
    if p.is_between(0, left.side) and field.is_in_patch(p, corner) {
      field.patch_has(both, corner, p) == (left.bit_at(p) or kept.bit_at(p))
    }
  }
}

proof fn takes_whole_runs(floor: u32, seeds: u32) {
  spec (east, west) =
    (u32.wrap(runs.spread_east(floor, seeds)), u32.wrap(runs.spread_west(floor, seeds)))

  claim runs.containing(floor, seeds) == u64(east | west) by bits
  claim floor & seeds == 0 or east | west != 0 by bits
  claim every i in 0..32 {
    has_bit32(east, i) == (has_bit32(floor, i) and (has_bit32(seeds, i) or has_bit32(east, i - 1)))
  } by bits

  claim every i in 0..32 {
    has_bit32(west, i) == (has_bit32(floor, i) and (has_bit32(seeds, i) or has_bit32(west, i + 1)))
  } by bits

  claim every i in 0..31 {
    not (has_bit32(floor, i) and has_bit32(floor, i + 1))
      or has_bit32(east | west, i) == has_bit32(east | west, i + 1)
  } by bits
}

// True if a piece is the whole of each run in its word that has a seed, and is joined to the start.
spec fn Piece.is_taken_from(
  self,
  field: Field,
  seeds: Piece,
  floor: CellSet,
  start: Point,
) -> Bool {
  (every p: Point {
    if @has(p) { field.has(p) and are_joined(floor, start, p) }
  })
    and (every p: Point {
      if seeds.has(p) and field.has(p) { @has(p) }
    })
    and every a: Point {
      every b: Point {
        if @has(a) and field.has(b) and a.y == b.y and a.is_beside(b) and a.x / 32 == b.x / 32 {
          @has(b)
        }
      }
    }
}

proof fn runs_are_joined(field: Field, seeds: Piece, piece: Piece, floor: CellSet, start: Point) {
  spec row = field.word(seeds.strip, seeds.y)

  require is_clean(field),
    seeds.is_inside(field.side),
    is_joined_row(floor, start, seeds.west(), seeds.cells)
  require piece.west() == seeds.west(),
    piece.cells == runs.containing(row, seeds.cells),
    every p: Point {
      if field.has(p) { floor.has(p) }
    }

  claim piece.is_taken_from(field, seeds, floor, start)

  (east, west) =
    (u32.wrap(runs.spread_east(row, seeds.cells)), u32.wrap(runs.spread_west(row, seeds.cells)))
  takes_whole_runs(row, seeds.cells)
  row_is_floor(field, seeds)

  prove every p: Point {
    if piece.has(p) { field.has(p) and are_joined(floor, start, p) }
  } by {
    i = p.x - 32 * seeds.strip
    if has_bit32(east, i) {
      hollows.joins_along_a_word(floor, start, seeds.west(), east, -1, i)
    } else {
      hollows.joins_along_a_word(floor, start, seeds.west(), west, 1, i)
    }
  }
}

proof fn row_is_floor(cells: Field, seeds: Piece) {
  require is_clean(cells), seeds.is_inside(cells.side)
  claim every p: Point {
    if p.y == seeds.y and 0 <= p.x - 32 * seeds.strip < 32 {
      cells.has(p) == row_has(seeds.west(), cells.word(seeds.strip, seeds.y), p)
    }
  }
}

proof fn takes_a_piece(
  before: Survey,
  after: Survey,
  old_field: Field,
  field: Field,
  seeds: Piece,
  piece: Piece,
) {
  require before.is_sound(old_field),
    seeds.is_inside(field.side),
    is_joined_row(before.floor, before.start, seeds.west(), seeds.cells)
  require piece.west() == seeds.west(),
    piece.cells == runs.containing(old_field.word(seeds.strip, seeds.y), seeds.cells),
    piece.cells != 0
  require field.side == old_field.side,
    every p: Point {
      field.bit_at(p) == (old_field.bit_at(p) and not piece.has(p))
    }

  require identical(after, Survey { ..before, found: after.found, pocket: after.pocket }),
    after.found == before.found + [piece]
  require every p: Point {
    after.pocket.has(p) == (before.pocket.has(p) or piece.has(p))
  }

  claim after.is_sound(field) and every p: Point { not (seeds.has(p) and field.has(p)) }

  runs_are_joined(old_field, seeds, piece, before.floor, before.start)
  prove is_split(after.floor, field.floor(), after.kept.floor(), after.pocket, after.min_cells) by {
    prove every p: Point {
      field.floor().has(p) == (old_field.floor().has(p) and not piece.has(p))
    }
  }

  lists_a_piece(before.pocket, after.pocket, before.found, piece, field.side)
}

proof fn lists_a_piece(before: CellSet, after: CellSet, pieces: [Piece], piece: Piece, side: Int) {
  require is_list_of(before, pieces, side), piece.is_inside(side), piece.cells != 0
  require every p: Point { Int(after.has(p)) == Int(before.has(p)) + Int(piece.has(p)) }
  claim is_list_of(after, pieces + [piece], side)
}

proof fn share_a_cell(west: Point, a: u32, b: u32) {
  claim (a & b != 0) == any p: Point { row_has(west, a, p) and row_has(west, b, p) }

  prove a & b == 0
    or (row_has(west, a, west.moved((a & b).trailing_zeros(), 0))
      and row_has(west, b, west.moved((a & b).trailing_zeros(), 0)))
}

proof fn visits_the_seeds(survey: Survey, field: Field, seeds: Piece) {
  require survey.is_sound(field),
    seeds.is_inside(field.side),
    is_joined_row(survey.floor, survey.start, seeds.west(), seeds.cells)
  require field.word(seeds.strip, seeds.y) & seeds.cells == 0
    or every p: Point { not (seeds.has(p) and field.has(p)) }
  claim if survey.kept.word(seeds.strip, seeds.y) & seeds.cells != 0 {
    hollows.is_large(survey.floor, survey.min_cells, survey.start)
  } else {
    survey.has_visited(seeds.west(), seeds.cells)
  }

  row_is_floor(survey.kept, seeds)
  share_a_cell(seeds.west(), field.word(seeds.strip, seeds.y), seeds.cells)
  share_a_cell(seeds.west(), survey.kept.word(seeds.strip, seeds.y), seeds.cells)
  prove every p: Point { not (seeds.has(p) and field.floor().has(p)) }
  prove (survey.kept.word(seeds.strip, seeds.y) & seeds.cells != 0)
    == any p: Point { seeds.has(p) and survey.kept.floor().has(p) }
  hollows.joined_are_alike(survey.floor, survey.min_cells, survey.start)
}

spec fn Survey.is_clear_of_edges(self, field: Field) -> Bool {
  every p: Point {
    if @pocket.has(p) { p.is_between(1, field.side - 1) }
  }
}

proof fn pieces_are_inside(survey: Survey, field: Field) {
  require survey.is_sound(field)
  claim every piece in survey.found { piece.is_inside(field.side) and piece.cells != 0 }
  claim every p: Point {
    survey.pocket.has(p) == any piece in survey.found { piece.has(p) }
  }

  claim every p: Point {
    if survey.floor.has(p) { p.is_between(0, field.side) }
  }

  claim every p: Point {
    if survey.pocket.has(p) { are_joined(survey.floor, survey.start, p) }
  }
}

proof fn ends_of_a_word(cells: u32) {
  claim every i in 0..32 {
    has_bit32(cells <<% 31, i) == (i == 31 and has_bit32(cells, 0)) and has_bit32(1, i) == (i == 0)
  } by bits

  claim (cells >> 31 != 0) == has_bit32(cells, 31)
}

proof fn sides_are_joined(survey: Survey, field: Field, piece: Piece) {
  spec (floor, start, west) = (survey.floor, survey.start, piece.west())

  require survey.is_sound(field), survey.found.has(piece)

  claim piece.is_inside(field.side) and (piece.cells >> 31 == 0 or west.x + 32 <= field.side)
  claim is_joined_row(floor, start, west.moved(0, -1), piece.cells)
    and is_joined_row(floor, start, west.moved(0, 1), piece.cells)
  claim is_joined_row(floor, start, west.moved(-32, 0), piece.cells <<% 31)
  claim piece.cells >> 31 == 0 or is_joined_row(floor, start, west.moved(32, 0), 1)

  pieces_are_inside(survey, field)
  hollows.joins_spread(floor, start)
  ends_of_a_word(piece.cells)

  prove if has_bit32(piece.cells, 31) { are_joined(floor, start, west.moved(31, 0)) }
  prove every p: Point {
    if row_has(west.moved(0, -1), piece.cells, p) { are_joined(floor, start, p.moved(0, 1)) }
  }

  prove every p: Point {
    if row_has(west.moved(0, 1), piece.cells, p) { are_joined(floor, start, p.moved(0, -1)) }
  }
}

proof fn has_every_side(survey: Survey, field: Field, piece: Piece) {
  spec west = piece.west()

  require survey.is_sound(field), survey.found.has(piece)
  require piece.y == 0 or survey.has_visited(west.moved(0, -1), piece.cells)
  require piece.y + 1 >= field.side or survey.has_visited(west.moved(0, 1), piece.cells)
  require piece.strip == 0 or survey.has_visited(west.moved(-32, 0), piece.cells <<% 31)
  require piece.cells >> 31 == 0 or survey.has_visited(west.moved(32, 0), 1)

  claim survey.has_all_around(piece)

  ends_of_a_word(piece.cells)
  prove every from: Point {
    every to: Point {
      if piece.has(from) and survey.floor.has(to) and to.is_beside(from) { survey.pocket.has(to) }
    }
  }
}

proof fn counts_a_piece(survey: Survey, field: Field, counted: CellSet, next: Int) {
  require survey.is_sound(field), survey.has_counted(counted, next), 0 <= next < survey.found.size

  spec piece = survey.found[next]
  spec size = counted.size() + piece.cells.count_ones()

  claim counted.size() < size <= 1 << 20 and counted.union(piece.as_set()).size() == size
  claim if size >= survey.min_cells {
    hollows.is_large(survey.floor, survey.min_cells, survey.start)
  }

  pieces_are_inside(survey, field)
  unfold survey.has_counted(counted, next)
  hollows.sizes_add_up(counted, piece.as_set())

  hollows.part_is_no_larger(counted.union(piece.as_set()), hollows.rows(1024, 1024))
  if size >= survey.min_cells {
    hollows.many_are_large(
      survey.floor,
      survey.min_cells,
      survey.start,
      counted.union(piece.as_set()),
    )
  }
}

proof fn counts_more(before: Survey, after: Survey, counted: CellSet, next: Int) {
  require before.has_counted(counted, next),
    0 <= next < before.found.size,
    after.follows(before),
    after.has_all_around(before.found[next])
  claim after.has_counted(counted.union(before.found[next].as_set()), next + 1)
}

proof fn counts_all(survey: Survey, field: Field, counted: CellSet) {
  require survey.is_sound(field), survey.has_counted(counted, survey.found.size)
  claim hollows.is_hollow(survey.pocket, survey.floor) and survey.pocket.size() <= counted.size()

  pieces_are_inside(survey, field)
  prove every p: Point { survey.pocket.has(p) == counted.has(p) }
}

proof fn has_a_cell_outside(piece: Piece, inside: u64) {
  spec outside = u64(piece.cells) & ~inside

  claim (outside != 0)
    == any p: Point { piece.has(p) and not has_bit(inside, p.x - 32 * piece.strip) }

  prove outside == 0
    or (has_bit(outside, outside.trailing_zeros())
      and piece.has(piece.west().moved(outside.trailing_zeros(), 0)))
}

proof fn reaches_the_edge(survey: Survey, field: Field) {
  require survey.is_sound(field),
    survey.has_whole_pocket(),
    any piece in survey.found { piece.is_at_edge(field.side) }
  claim hollows.depth(survey.start, field.side) + 1 < survey.min_cells

  count = hollows.depth(survey.start, field.side) + 1
  prove every p: Point {
    if survey.pocket.has(p) and not p.is_between(1, field.side - 1) { count < survey.min_cells }
  } by {
    hollows.crosses_each_depth(survey.floor, survey.pocket, field.side, survey.start, p, count)
  }
}

proof fn keeps_a_pocket(before: Survey, after: Survey, field: Field) {
  require before.is_sound(field), hollows.is_large(before.floor, before.min_cells, before.start)
  require identical(after.floor, before.floor),
    after.min_cells == before.min_cells,
    after.found.size == 0,
    after.kept.side == field.side
  require every p: Point {
    not after.pocket.has(p)
      and after.kept.bit_at(p) == (before.kept.bit_at(p) or before.pocket.has(p))
  }

  claim after.is_ready(field)

  hollows.joined_are_alike(before.floor, before.min_cells, before.start)
  prove every p: Point {
    after.kept.floor().has(p) == (before.kept.floor().has(p) or before.pocket.has(p))
  }

  unfold after.is_sound(field)
}

proof fn drops_a_pocket(before: Survey, after: Survey, field: Field) {
  require before.is_sound(field), before.has_whole_pocket(), before.is_clear_of_edges(field)
  require identical(after.kept, before.kept),
    after.min_cells == before.min_cells,
    after.found.size == 0
  require every p: Point {
    not after.pocket.has(p)
      and after.floor.has(p) == (before.floor.has(p) and not before.pocket.has(p))
  }

  claim after.is_ready(field)
    and hollows.is_thinned(before.floor, after.floor, field.side, after.min_cells)

  hollows.fills_a_hollow(
    before.floor, before.floor, after.floor, before.pocket, field.side, before.min_cells,
  )
  hollows.thinning_keeps_sizes(before.floor, after.floor, before.min_cells)
}
