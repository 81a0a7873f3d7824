// Finds where to put the player: first the places that are allowed, and then the nearest of those.
part of caves

// Returns the places that `nearest_place` chooses among for a cell.
fn Chunk.starting_places(self, x: Offset, y: Offset) -> tile.Tile {
  claim every p: Point { tile.has(result, p) == @can_start_at(p, Point { x, y }) }

  width = @player_width
  places = tile.places(tile.of_rows(@rows), width)
  proof lists_the_places(@rows, width, places)
  placed = @vault else return places
  vault_area = area_of(placed)
  is_in_vault = vault_area.west <= x < vault_area.east and vault_area.north <= y < vault_area.south
  if not is_in_vault {
    return tile.difference(places, vault_area.places_over(width))
  }

  inside = tile.intersection(places, vault_area.places_within(width))
  if not @is_floor(x, y) { return inside }
  cell = Area { west: x, north: y, east: x + 1, south: y + 1 }
  tile.intersection(inside, cell.places_over(width))
}

// It looks in order of rows and keeps the first of a tie, which is the northmost and then westmost.
inline fn nearest_among(all_places: tile.Rows, x: Offset, y: Offset) -> (Offset, Offset)? {
  spec cell = Point { x, y }

  claim if result is some((column, row)) { has_floor(all_places, Point { x: column, y: row }) }
  claim every p: Point {
    if has_floor(all_places, p) {
      result is some((column, row)) and is_as_good(Point { x: column, y: row }, p, cell)
    }
  }

  var nearest: (Offset, Offset)? = none, least = Int.max_value()
  for row, places in all_places {
    for column in 0..chunk_size {
      invariant is_nearest_so_far(all_places, cell, Point { x: column, y: row }, nearest, least)

      distance = (column - x) * (column - x) + (row - y) * (row - y)
      prove distance == square_distance(Point { x: column, y: row }, cell)

      if (places >> column) & 1 == 1 and distance < least {
        nearest = (column, row)
        least = distance
      }
    }
  }

  nearest
}
