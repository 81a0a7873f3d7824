// Times a game that asks for each chunk once, as its player explores outward from the origin.
//
// The checksums go to standard output and the times to standard error, so that `stet profile` can
// compare the answers of two builds.
import caves { Cave, Chunk, Recipe, Side }
import /demo/styles { Style }

// Reads all that a game would: every row, and the openings of every side.
fn checksum(chunk: Chunk) -> u64 {
  var sum: u64 = 0
  for row in chunk.rows { sum = sum.rotate_left(7) +% row }
  for side in Side.all {
    for opening in chunk.openings(side) {
      sum = sum.rotate_left(13) +% u64(128 * opening.start + opening.width)
    }
  }

  sum
}

// Visits a square of chunks that's centered on the origin, a ring at a time.
fn explore(cave: Cave, side: Int) -> u64 {
  var sum: u64 = 0
  for ring in 0..side / 2 {
    (low, high) = (-1 - ring, ring)
    for step in 0..high - low {
      for (x, y) in [
        (low + step, low),
        (high, low + step),
        (high - step, high),
        (low, high - step),
      ] {
        sum = sum *% 31 +% checksum(cave.chunk(x, y))
      }
    }
  }

  sum
}

fn time_region(name: Str, seed: u64, recipe: Recipe, side: Int) {
  start = Clock.monotonic()
  sum = explore(Cave.new(seed, recipe), side)
  time = Clock.monotonic() - start
  Console.print("{name}: {sum.hex(16)}")
  Log.line("{name}: {1000 * time.micros() / (side * side)} ns a chunk")
}

fn main() {
  var seed: u64 = 2027
  time_region("default", seed, Recipe {}, 300)
  for style in Style.all {
    for width in 1..=4 {
      seed += 1
      time_region("{style.name} {width}", seed, style.recipe(width), 100)
    }
  }
}
