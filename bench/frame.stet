// Times chunks of the default recipe and of the costliest ones that are accepted, with vaults or
// layers and without, and fails if a cave's chunks don't fit in a frame.
//
// test/costliest.sh runs it on an optimized build, since a development one is up to 100 times
// slower.
import caves { Cave, Layer, Layers, Pin, Recipe, Scatter, Vault }

const frame = 16_666us
const most_on_average = frame / 4
const chunk_count = 100

fn recipes() -> List<(Text, Recipe)> {
  bare = Recipe { passes: [], tiny_pocket: 0, player_width: 1 }
  [
    ("the default", Recipe {}),
    ("the most passes", Recipe { ..bare, floor_percent: 50, passes: [:melt(255)] }),
    ("the largest pockets", Recipe { ..bare, floor_percent: 55, tiny_pocket: 255 }),
    ("the widest player", Recipe { ..bare, passes: [:melt(163)], player_width: 62 }),
    ("the most tunnels", Recipe { ..bare, floor_percent: 27 }),
    ("the longest tunnels", Recipe { ..bare, floor_percent: 1 }),
  ]
}

fn costliest() -> List<(Text, Recipe)> {
  [
    // A wide player needs a large field, and straggling pockets have it drawn again and again.
    (
      "the most retries",
      Recipe { floor_percent: 58, passes: [], tiny_pocket: 163, player_width: 62 },
    ),
    (
      "the costliest in a sweep",
      sweep([1, 2, 8, 31, 62]).max_by(each => rough_time(bare_cave(each)))
        else panic("the sweep is empty"),
    ),
  ]
}

// Returns recipes that share out the whole margin in different ways, for every share of floor. A
// change to the code can make another recipe the costliest, so that one is searched for each time.
fn sweep(player_widths: [caves.PlayerWidth]) -> List<Recipe> {
  var all = List<Recipe>()
  for player_width in player_widths {
    room = caves.max_margin - Recipe { passes: [], tiny_pocket: 0, player_width }.margin()
    for times in [0, 1, room / 2, room] {
      tiny_pocket = u16(room - times)
      for floor_percent in 0..=100 {
        all.push(Recipe { floor_percent, passes: [:melt(u16(times))], tiny_pocket, player_width })
      }
    }
  }

  all
}

fn bare_cave(recipe: Recipe) -> Cave {
  Cave.new(1, recipe) catch _ { panic("the sweep keeps within the margin") }
}

// A closet leaves the most pockets to join, a gallery makes the longest detours, and a hall has the
// most marks and leaves only the hardest rock to dig.
type Shape = closet | gallery | hall

fn Shape.vault(self, player_width: Int) -> Vault {
  longest = 62 - 2 * player_width
  width = if self is :closet { player_width } else { longest }
  height = if self is :hall { longest } else { player_width }

  // Its south side has as many separate doorways as fit.
  teeth = ("A".repeat(player_width) + "#").repeat(width / (player_width + 1)).pad_end(width, '#')
  var rows = List.filled(height, "A".repeat(width))
  if self is :hall { rows[height - 1] = teeth }
  Vault.new(@name, rows)
}

fn Shape.everywhere(self, recipe: Recipe) -> Cave {
  (Cave.with_vaults(
    1,
    recipe,
    scattered: [Scatter { vault: @vault(recipe.player_width), one_in: 1 }],
  )) catch _ {
    panic("each shape suits its player")
  }
}

// Half of the chunks that are timed have a pin, and the rest get the last of the scattered vaults.
fn crowded_cave() -> Cave {
  hall = Shape.hall.vault(2)
  last = Pin { vault: hall, chunk_x: Int.max_value(), chunk_y: Int.min_value(), x: 3, y: 3 }
  pins = List.filled_by(99_999, i => Pin { ..last, chunk_x: i % 400 * 2, chunk_y: i / 400 })
  var scattered = List<Scatter>()
  for i in 1..caves.max_scattered {
    scattered.push(Scatter { vault: Vault.new("{i}", ["..", ".."]), one_in: Int.max_value() })
  }

  scattered.push(Scatter { vault: hall, one_in: 1 })
  Cave.with_vaults(2027, Recipe {}, pins + [last], scattered)
}

// It has the most layers, each a row tall, so every margin crosses some. Every other one has the
// recipe's percent, and the rest go through all that there are.
fn striped_cave(recipe: Recipe) -> Cave {
  list = List.filled_by(caves.max_layers, i => {
    change = if i % 2 == 0 { 0 } else { 37 * i }
    Layer { first_row: i - 500, floor_percent: (recipe.floor_percent + change) % 101 }
  })

  layers = Layers.new(list) catch _ { panic("the stripes are in order") }
  Cave.new(1, recipe, layers) catch _ { panic("the sweep keeps within the margin") }
}

fn rough_time(cave: Cave) -> Duration {
  time_chunk(cave, 0, 0) + time_chunk(cave, 1, 0) + time_chunk(cave, 2, 0)
}

// The best of three tries is taken, so that other work on the machine isn't counted.
fn time_chunk(cave: Cave, x: Int, y: Int) -> Duration {
  expected = cave.chunk(x, y)
  var best = 1h
  for _ in 0..3 {
    start = Clock.monotonic()
    chunk = cave.chunk(x, y)
    best = min(best, Clock.monotonic() - start)
    if chunk != expected { panic("a chunk changed") }
  }

  best
}

// Prints a cave's times, and returns true if they leave most of a frame.
fn fits_in_a_frame(name: Str, cave: Cave, recipe: Recipe) -> Bool {
  var total = 0s, slowest = 0s
  for i in 0..chunk_count {
    time = time_chunk(cave, i % 10, i / 10)
    total += time
    slowest = max(slowest, time)
  }

  mean = total / chunk_count
  Console.print("{name}: mean {mean.micros()} us, slowest {slowest.micros()} us, for {recipe}")
  slowest <= frame and mean <= most_on_average
}

fn main() -> u8 {
  var verdicts = List<Bool>()
  for (name, recipe) in recipes() + costliest() {
    verdicts.push(fits_in_a_frame(name, Cave.new(2027, recipe), recipe))
  }

  crowded = crowded_cave()
  verdicts.push(fits_in_a_frame("1,000 scattered vaults and 100,000 pins", crowded, Recipe {}))
  verdicts.push(time_chunk(crowded, Int.max_value(), Int.min_value()) <= frame)

  verdicts.push(fits_in_a_frame("1,000 layers", striped_cave(Recipe {}), Recipe {}))
  striped = sweep([1, 2, 62]).max_by(each => rough_time(striped_cave(each)))
    else panic("the sweep is empty")
  verdicts.push(fits_in_a_frame("the costliest in 1,000 layers", striped_cave(striped), striped))

  for shape in Shape.all {
    recipe = sweep([1, 2, 20]).max_by(each => rough_time(shape.everywhere(each)))
      else panic("the sweep is empty")
    verdicts.push(fits_in_a_frame("the costliest {shape.name}", shape.everywhere(recipe), recipe))
  }

  if verdicts.has(false) { 1 } else { 0 }
}
