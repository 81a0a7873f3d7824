// Four recipes to start from.
import caves { PlayerWidth, Recipe }

pub type Style = caverns | warren | grottoes | tunnels

pub fn Style.recipe(self, player_width: PlayerWidth) -> Recipe {
  match self {
    :caverns => Recipe { player_width }
    :warren => Recipe { floor_percent: 48, passes: [:smooth(4)], player_width }
    :grottoes => Recipe {
      floor_percent: 47,
      passes: [:melt(25), :smooth(3), :grow(1), :smooth(2)],
      tiny_pocket: 60,
      player_width,
    }
    :tunnels => Recipe {
      floor_percent: 48,
      passes: [:melt(20), :shrink(2), :smooth(2)],
      player_width,
    }
  }
}
