import random
import ./plain
import ./samples { shrine_rows }

test "the shrine with one turn has its doorway to the west" {
  turned = Site { vault: Vault.new("shrine", shrine_rows), x: 10, y: 20, turns: 1 }
  marks: List<Mark> = [Mark { letter: 'A', x: 14, y: 23 }, Mark { letter: 'B', x: 12, y: 21 }]
  expect turned.report()
    == PlacedVault { name: "shrine", x: 10, y: 20, width: 6, height: 7, turns: 1, marks }
  expect tile.column(turned.floor(), 10) == 0b11 << 22
}

test "the floor and the marks are those of the plainly turned drawing" (
  seed: u64,
  width: vault.Extent,
  height: vault.Extent,
  turns: Turns,
) {
  var rng = random.new(seed)
  var rows = List.filled_by(height, _ => List.filled_by(width, _ => "##..AZ"[rng.below(6)]))
  rows[0][0] = '.'
  (x, y) = (rng.below(64 - max(width, height)), rng.below(64 - max(width, height)))
  texts = rows.map(row => row.utf8_lossy())
  site = Site { vault: Vault.new("", texts), x, y, turns }

  // Each cell is numbered in reading order, and takes its number along as it turns.
  numbers = List.filled_by(height, row => List.filled_by(width, column => row * width + column))
  var floor = [u64(0); 64], marks = List<(Int, Mark)>()
  for dy, row in plain.turned(numbers, turns) {
    for dx, number in row {
      symbol = rows[number / width][number % width]
      floor[y + dy] |= u64(symbol != '#') << (x + dx)
      if symbol.is_letter() {
        marks.push((number, Mark { letter: Char(symbol), x: x + dx, y: y + dy }))
      }
    }
  }

  expect site.floor() == floor
  expect site.report().marks == marks.sorted_by(mark => mark.0).map(mark => mark.1)
}
