// Draws part of a cave in the terminal, generating only the chunks that are in view.
import caves { Cave, Chunk, PlayerWidth }
import cli
import ./places
import ./styles { Style }

// Draws part of an endless cave. The floor is filled in, and the rock is blank.
data Options {
  seed: u64 = 2027,
  style: Style = :caverns,
  player_width: PlayerWidth = 2,  // how many cells wide the player is
  x: i32 = 0,                     // the view's westmost cell
  y: i32 = 0,                     // the view's northmost cell
  columns: u16 = 96,
  lines: u16 = 32,       // each line shows two rows of cells
  vaults: Bool = false,  // add a start and some shrines, and show their marks
}

Options is cli.Cli { style as "--style", x as "-x", y as "-y" }

// The chunks that have been looked at. A game could drop any of them, and get it back later.
type World { cave: Cave, chunks: Map<(Int, Int), Chunk> = Map() }

type Cell { is_floor: Bool, mark: Char? }

fn World.cell(edit self, x: Int, y: Int) -> Cell {
  (chunk_x, column) = caves.locate(x)
  (chunk_y, row) = caves.locate(y)
  cave = @cave
  chunk = @chunks.get_or_insert_by((chunk_x, chunk_y), () => cave.chunk(chunk_x, chunk_y))
  mark = chunk.vault?.marks.first_where(each => each.x == column and each.y == row)
  Cell { is_floor: chunk.is_floor(column, row), mark: mark?.letter }
}

table symbol(is_upper_floor: Bool, is_lower_floor: Bool) -> Str {
  true  | true  => "█"
  true  | false => "▀"
  false | true  => "▄"
  false | false => " "
}

fn draw(options: Options) -> List<Text> {
  (seed, recipe) = (options.seed, options.style.recipe(options.player_width))
  cave = if options.vaults { places.cave(seed, recipe) } else { Cave.new(seed, recipe) }
  var world = World { cave }

  var lines = List<Text>()
  for line in 0..Int(options.lines) {
    y = Int(options.y) + 2 * line
    var text = ""
    for x in Int(options.x)..Int(options.x) + options.columns {
      (upper, lower) = (world.cell(x, y), world.cell(x, y + 1))
      if (upper.mark else lower.mark) is some(letter) {
        text.push_char(letter)
      } else {
        text.add(symbol(upper.is_floor, lower.is_floor))
      }
    }

    lines.push(text)
  }

  lines
}

fn main() -> u8 {
  options = cli.read<Options>("demo") catch e { return cli.report(e) }
  for line in draw(options) { Console.print(line) }
  0
}
