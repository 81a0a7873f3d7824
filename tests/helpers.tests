// What the tests of whole chunks share. All of it calls the real code, unlike src/plain.tests.
import caves { Cave, Chunk }
import /src/noise

// Returns a square of chunks in order of rows, whose northwest one is chunk (west, north).
pub fn patch(cave: Cave, side: Int, west: Int = 0, north: Int = 0) -> List<Chunk> {
  List.filled_by(side * side, i => cave.chunk(west + i % side, north + i / side))
}

pub fn floor_count(chunk: Chunk) -> Int { chunk.rows.sum(row => row.count_ones()) }

// Returns a hash of all their cells.
pub fn fingerprint(chunks: [Chunk]) -> u64 {
  var hash: u64 = 0
  for chunk in chunks {
    for row in chunk.rows { hash = noise.word(hash ^ row, 0) }
  }

  hash
}
