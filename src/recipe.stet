// What the caller asks for, and how much of the world around a chunk that depends on.
import ./noise { Percent }
import ./passes { Rule }
import ./pinches { PlayerWidth }
import ./pockets

// Each pass looks at the 3 by 3 block around every cell, and says how many times it's repeated.
// - smooth: A cell goes with the majority, which rounds walls off and soon settles.
// - melt: Like smooth, but the closest votes go the other way, so rooms and walls keep merging.
// - grow: Floor spreads by a cell in all eight directions.
// - shrink: Rock does.
pub type Pass = smooth(u16) | melt(u16) | grow(u16) | shrink(u16)

pub data Recipe {
  floor_percent: Percent = 49,  // How much of the noise is floor, before any pass.
  passes: List<Pass> = [:melt(20), :smooth(3)],
  tiny_pocket: u16 = 40,  // A pocket of at most this many cells is filled.
  player_width: PlayerWidth = 2,
}

// A chunk also needs the nearest cells of its neighbors, to agree on its openings. The offsets
// and shifts in border.stet rely on there being just one ring of them.
pub const ring = 1

// Returns the most cells of noise that a chunk can need on each of its sides. It stops at the
// largest Int, so that even a recipe of 2^48 passes is refused and doesn't overflow.
pub fn Recipe.margin(self) -> Int {
  claim result == min(
    @passes.sum(pass => pass.times()) + @tiny_pocket + @player_width + @player_width / 2,
    Int.max_value(),
  )

  repeats = @passes.sum(pass => i128(pass.times()))
  others = pockets.reach(@min_pocket()) + pinches.reach(@player_width) + ring
  Int(min(repeats + others, Int.max_value()))
}

internal fn Recipe.min_pocket(self) -> Int { Int(@tiny_pocket) + 1 }

// Returns the passes with their repeats written out.
internal fn Recipe.rules(self) -> List<Rule> {
  claim result.size == @passes.sum(pass => pass.times())

  @passes.flat_map(pass => List.filled(pass.times(), pass.rule()))
}

fn Pass.times(self) -> u16 {
  match self {
    :smooth(times) | :melt(times) | :grow(times) | :shrink(times) => times
  }
}

fn Pass.rule(self) -> Rule {
  match self {
    :smooth(_) => :smooth
    :melt(_) => :melt
    :grow(_) => :grow
    :shrink(_) => :shrink
  }
}
