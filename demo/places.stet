// The vaults that --vaults shows. They suit a player of up to 4 cells.
import caves { Cave, Pin, Recipe, Scatter, Vault }

const start = """
  ########....########
  #..................#
  #..................#
  #..................#
  ....................
  .........S..........
  ....................
  ....................
  #..................#
  #..................#
  #..................#
  ####################
  """

const shrine = """
  ###########
  #.........#
  #....A....#
  #.........#
  #.........#
  #.B.......#
  #.........#
  ###....####
  """

// The start is pinned in the chunk at the origin, and each of the others has a shrine.
pub fn cave(seed: u64, recipe: Recipe) -> Cave {
  pin = Pin { vault: Vault.new("start", start.lines()), chunk_x: 0, chunk_y: 0, x: 22, y: 26 }
  shrines = Scatter { vault: Vault.new("shrine", shrine.lines()), one_in: 1 }
  Cave.with_vaults(seed, recipe, [pin], [shrines])
}
