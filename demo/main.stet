// Draws part of a cave in the terminal, generating only the chunks that are in view.
import caves { Cave, Chunk, PlayerWidth }
import cli
import ./styles { Style }

// Draws part of an endless cave. The floor is filled in, and the rock is blank.
data Options {
  seed: u64 = 2027,
  style: Style = :caverns,
  player_width: PlayerWidth = 2,  // how many cells wide the player is
  x: i32 = 0,                     // the view's westmost cell
  y: i32 = 0,                     // the view's northmost cell
  columns: u16 = 96,
  lines: u16 = 32,  // each line shows two rows of cells
}

Options is cli.Cli { style as "--style", x as "-x", y as "-y" }

// The chunks that have been looked at. A game could drop any of them, and get it back later.
type World { cave: Cave, chunks: Map<(Int, Int), Chunk> = Map() }

fn World.is_floor(edit self, x: Int, y: Int) -> Bool {
  (chunk_x, column) = caves.locate(x)
  (chunk_y, row) = caves.locate(y)
  cave = @cave
  @chunks
    .get_or_insert_by((chunk_x, chunk_y), () => cave.chunk(chunk_x, chunk_y))
    .is_floor(column, row)
}

table symbol(is_upper_floor: Bool, is_lower_floor: Bool) -> Str {
  true  | true  => "█"
  true  | false => "▀"
  false | true  => "▄"
  false | false => " "
}

fn draw(options: Options) -> List<Text> {
  var world = World { cave: Cave.new(options.seed, options.style.recipe(options.player_width)) }

  var lines = List<Text>()
  for line in 0..Int(options.lines) {
    y = Int(options.y) + 2 * line
    var text = ""
    for x in Int(options.x)..Int(options.x) + options.columns {
      text.add(symbol(world.is_floor(x, y), world.is_floor(x, y + 1)))
    }

    lines.push(text)
  }

  lines
}

fn main() -> u8 {
  options = cli.read<Options>("demo") catch e { return cli.report(e) }
  for line in draw(options) { Console.print(line) }
  0
}
