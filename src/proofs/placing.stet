// Why the checks on a vault's tile refuse just the drawings that don't suit the player.
part of placing

proof fn finds_any_pinch(drawn: Vault, floor: Tile, places: Tile, width: PlayerWidth) {
  require places == tile.places(floor, width),
    every p: Point { has(floor, p) == drawn.has_floor(p) }
  claim every p: Point { has(places, p) == drawn.fits(width, p) }
  claim drawn.has_no_pinch(width) == tile.is_within(floor, tile.covered(places, width))
  claim if drawn.has_no_pinch(width) {
    any p: Point { has(places, p) }
  }
}

proof fn finds_any_other_piece(
  drawn: Vault,
  places: Tile,
  start: tile.Cell,
  reached: Tile,
  width: PlayerWidth,
) {
  require every p: Point { has(places, p) == drawn.fits(width, p) }
  require tile.is_within(reached, places),
    regions.grows_from(tile.of_cell(start), reached),
    regions.is_flooded(reached, places)
  claim drawn.is_in_one_piece(width) == tile.is_within(places, reached)

  first = tile.point_of(start)
  prove has(reached, first)

  if tile.is_within(places, reached) {
    regions.growth_stays_joined(tile.of_cell(start), reached)
    prove every from: Point {
      every to: Point {
        if has(places, from) and has(places, to) { drawn.can_walk(width, from, to) }
      }
    } by {
      regions.joined_cells_have_paths(places, from)
    }
  } else {
    prove every to: Point {
      if drawn.can_walk(width, first, to) { has(reached, to) }
    } by {
      regions.path_is_not_split(reached, places, first, to)
    }
  }
}
