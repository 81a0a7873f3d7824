// Times chunks of the default recipe and of the costliest ones that are accepted, and fails if a
// recipe's chunks don't fit in a frame.
import caves { Cave, Recipe }

const frame = 16_666us
const chunk_count = 100

fn recipes() -> List<(Text, Recipe)> {
  bare = Recipe { passes: [], tiny_pocket: 0, player_width: 1 }
  [
    ("the default", Recipe {}),
    ("the most passes", Recipe { ..bare, floor_percent: 50, passes: [:melt(255)] }),
    ("the largest pockets", Recipe { ..bare, floor_percent: 55, tiny_pocket: 255 }),
    ("the widest player", Recipe { ..bare, passes: [:melt(163)], player_width: 62 }),
    ("the most tunnels", Recipe { ..bare, floor_percent: 27 }),
    ("the longest tunnels", Recipe { ..bare, floor_percent: 1 }),
  ]
}

// The best of three tries is taken, so that other work on the machine isn't counted.
fn time_chunk(cave: Cave, x: Int, y: Int) -> Duration {
  expected = cave.chunk(x, y)
  var best = 1h
  for _ in 0..3 {
    start = Clock.monotonic()
    chunk = cave.chunk(x, y)
    best = min(best, Clock.monotonic() - start)
    if chunk != expected { panic("a chunk changed") }
  }

  best
}

fn main() -> u8 {
  var is_too_slow = false
  for (name, recipe) in recipes() {
    cave = Cave.new(2027, recipe)
    var total = 0s, slowest = 0s
    for i in 0..chunk_count {
      time = time_chunk(cave, i % 10, i / 10)
      total += time
      slowest = max(slowest, time)
    }

    mean = total / chunk_count
    Console.print(
      "{name}: margin {recipe.margin()}, mean {mean.micros()} us, slowest {slowest.micros()} us"
    )
    if slowest > frame { is_too_slow = true }
  }

  if is_too_slow { 1 } else { 0 }
}
