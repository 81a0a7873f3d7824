// Times chunks of the default recipe and of the costliest ones that are accepted, and fails if a
// recipe's chunks don't fit in a frame.
//
// test/costliest.sh runs it on an optimized build, since a development one is up to 100 times
// slower.
import caves { Cave, Recipe }

const frame = 16_666us
const most_on_average = frame / 4
const chunk_count = 100

fn recipes() -> List<(Text, Recipe)> {
  bare = Recipe { passes: [], tiny_pocket: 0, player_width: 1 }
  [
    ("the default", Recipe {}),
    ("the most passes", Recipe { ..bare, floor_percent: 50, passes: [:melt(255)] }),
    ("the largest pockets", Recipe { ..bare, floor_percent: 55, tiny_pocket: 255 }),
    ("the widest player", Recipe { ..bare, passes: [:melt(163)], player_width: 62 }),
    ("the most tunnels", Recipe { ..bare, floor_percent: 27 }),
    ("the longest tunnels", Recipe { ..bare, floor_percent: 1 }),
  ]
}

fn costliest() -> List<(Text, Recipe)> {
  [
    // A wide player needs a large field, and straggling pockets have it drawn again and again.
    (
      "the most retries",
      Recipe { floor_percent: 58, passes: [], tiny_pocket: 163, player_width: 62 },
    ),
    (
      "the costliest in a sweep",
      sweep().max_by(each => rough_time(each)) else panic("the sweep is empty"),
    ),
  ]
}

// Returns recipes that share out the whole margin in different ways, for every share of floor. A
// change to the code can make another recipe the costliest, so that one is searched for each time.
fn sweep() -> List<Recipe> {
  var all = List<Recipe>()
  for player_width in [1, 2, 8, 31, 62] {
    room = caves.max_margin - Recipe { passes: [], tiny_pocket: 0, player_width }.margin()
    for times in [0, 1, room / 2, room] {
      tiny_pocket = u16(room - times)
      for floor_percent in 0..=100 {
        all.push(Recipe { floor_percent, passes: [:melt(u16(times))], tiny_pocket, player_width })
      }
    }
  }

  all
}

fn rough_time(recipe: Recipe) -> Duration {
  cave = Cave.new(1, recipe) catch _ { panic("the sweep keeps within the margin") }
  time_chunk(cave, 0, 0) + time_chunk(cave, 1, 0) + time_chunk(cave, 2, 0)
}

// The best of three tries is taken, so that other work on the machine isn't counted.
fn time_chunk(cave: Cave, x: Int, y: Int) -> Duration {
  expected = cave.chunk(x, y)
  var best = 1h
  for _ in 0..3 {
    start = Clock.monotonic()
    chunk = cave.chunk(x, y)
    best = min(best, Clock.monotonic() - start)
    if chunk != expected { panic("a chunk changed") }
  }

  best
}

fn main() -> u8 {
  var is_too_slow = false
  for (name, recipe) in recipes() + costliest() {
    cave = Cave.new(2027, recipe)
    var total = 0s, slowest = 0s
    for i in 0..chunk_count {
      time = time_chunk(cave, i % 10, i / 10)
      total += time
      slowest = max(slowest, time)
    }

    mean = total / chunk_count
    Console.print("{name}: mean {mean.micros()} us, slowest {slowest.micros()} us, for {recipe}")
    if slowest > frame or mean > most_on_average { is_too_slow = true }
  }

  if is_too_slow { 1 } else { 0 }
}
