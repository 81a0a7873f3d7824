// Why a vault that suits the player as it's drawn still does when it's moved and turned.
part of site

spec fn Site.has_floor_up_to(self, floor: Rows, next: Point) -> Bool {
  every p: Point {
    rows_have(floor, p) == (@has_floor(p) and is_read_before(@drawn_at(p, 1), next))
  }
}

// The opposite of `drawn_at`.
spec fn Site.placed_at(self, p: Point, side: Int) -> Point {
  opaque

  claim @drawn_at(result, side) == p

  (last_x, last_y) = (@vault.width - side, @vault.height - side)
  turned = match @turns {
    0 => p
    1 => Point { x: last_y - p.y, y: p.x }
    2 => Point { x: last_x - p.x, y: last_y - p.y }
    3 => Point { x: p.y, y: last_x - p.x }
  }

  turned.moved(@x, @y)
}

pub proof fn can_be_visited(site: Site, placed: PlacedVault, floor: Tile, width: PlayerWidth) {
  require site.is_reported_by(placed)

  spec vault_area = area_of(placed)

  require site.suits(width), every p: Point { tile.has(floor, p) == site.has_floor(p) }

  claim vault_area.leaves_room(width) and every p: Point {
    if site.has_floor(p) { vault_area.has(p) }
  }

  claim tunnels.has_no_pinch(floor, width) and doorways.can_be_visited(vault_area, floor, width)

  keeps_its_places(site, floor, width)
  keeps_its_cover(site, floor, width)
  keeps_its_paths(site, tile.places(floor, width), width)
  keeps_its_doorway(site, placed, floor)
}

proof fn keeps_its_doorway(site: Site, placed: PlacedVault, floor: Tile) {
  require site.is_reported_by(placed)

  spec vault_area = area_of(placed)
  spec drawn = site.vault

  require every p: Point { tile.has(floor, p) == site.has_floor(p) }

  claim any p: Point { tile.has(floor, p) and vault_area.has_on_edge(p) }

  prove every y in 0..drawn.height {
    every x in 0..drawn.width {
      if drawn.has_floor(Point { x, y })
          and (y == 0 or y == drawn.height - 1 or x == 0 or x == drawn.width - 1) {
        any p: Point { tile.has(floor, p) and vault_area.has_on_edge(p) }
      }
    }
  } by {
    door = site.placed_at(Point { x, y }, 1)
    prove tile.has(floor, door) and vault_area.has_on_edge(door)
  }
}

proof fn keeps_a_square(site: Site, cell: Point, place: Point, width: Int) {
  claim cell.is_in_square(place, width)
    == site.drawn_at(cell, 1).is_in_square(site.drawn_at(place, width), width)
}

proof fn keeps_its_places(site: Site, floor: Tile, width: PlayerWidth) {
  require every p: Point { tile.has(floor, p) == site.has_floor(p) }
  claim every place: Point {
    tile.fits(floor, width, place) == site.vault.fits(width, site.drawn_at(place, width))
  } by {
    drawn = site.drawn_at(place, width)
    prove every p: Point {
      if site.vault.fits(width, drawn) and p.is_in_square(place, width) { tile.has(floor, p) }
    } by {
      keeps_a_square(site, p, place, width)
    }

    prove every p: Point {
      if tile.fits(floor, width, place) and p.is_in_square(drawn, width) { site.vault.has_floor(p) }
    } by {
      keeps_a_square(site, site.placed_at(p, 1), place, width)
      prove tile.has(floor, site.placed_at(p, 1))
    }
  }
}

proof fn keeps_its_cover(site: Site, floor: Tile, width: PlayerWidth) {
  require site.vault.has_no_pinch(width), every p: Point { tile.has(floor, p) == site.has_floor(p) }
  require every p: Point {
    tile.fits(floor, width, p) == site.vault.fits(width, site.drawn_at(p, width))
  }

  claim tunnels.has_no_pinch(floor, width)

  prove every p: Point {
    every drawn: Point {
      if site.drawn_at(p, 1).is_in_square(drawn, width) and site.vault.fits(width, drawn) {
        any place: Point {
          p.is_in_square(place, width) and tile.fits(floor, width, place)
        }
      }
    }
  } by {
    keeps_a_square(site, p, site.placed_at(drawn, width), width)
    prove tile.fits(floor, width, site.placed_at(drawn, width))
  }
}

proof fn keeps_its_paths(site: Site, places: Tile, width: PlayerWidth) {
  require site.vault.is_in_one_piece(width)
  require every p: Point {
    tile.has(places, p) == site.vault.fits(width, site.drawn_at(p, width))
  }

  claim regions.is_joined(places)

  prove every from: Point {
    every to: Point {
      if tile.has(places, from) and tile.has(places, to) { regions.has_path(places, from, to) }
    }
  } by {
    (start, end) = (site.drawn_at(from, width), site.drawn_at(to, width))
    prove every path: Path {
      if path.goes(start, end) and (every p in path.points { site.vault.fits(width, p) }) {
        regions.has_path(places, from, to)
      }
    } by {
      placed = Path { points: path.points.map(p => site.placed_at(p, width)) }

      prove placed.goes(from, to) and every p in placed.points { tile.has(places, p) }
    }
  }

  regions.cells_with_paths_are_joined(places)
}
