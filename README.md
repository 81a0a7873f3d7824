# caves
This Stet package grows an endless cave from a seed, for a game that only generates what its player goes near. You ask for any chunk of 64 by 64 cells, and within a frame you get its floor and its rock.

- A chunk is the same whatever order the world is generated in.
- Neighboring chunks match cell for cell where they meet, and every side has an opening.
- The player can walk from any opening of a chunk to every other, and to all of its floor, without leaving it.
- A game can add vaults that it has drawn. The player can get into each one, and around it.
- The cave can close in and open out with depth, in layers.

## Your first chunk
Add the package to your project with `stet add PATH/TO/caves local/caves`. Then put this in src/main.stet, and run it with `stet run`. It makes a chunk, finds a place for the player near its middle, and lists the ways east.

```stet
import local/caves { Cave, Recipe }

fn main() {
  recipe = Recipe { passes: [:melt(25), :smooth(3), :grow(1)], floor_percent: 47, player_width: 3 }
  cave = Cave.new(2027, recipe)  // This fails if the recipe needs too wide a margin.
  chunk = cave.chunk(0, -1)

  (x, y) = chunk.nearest_place(32, 32)
  Console.print("the player starts at {x}, {y}")
  for opening in chunk.openings(:east) {
    Console.print("a way east at row {opening.start}, {opening.width} cells wide")
  }
}
```

It prints:

```text
the player starts at 21, 32
a way east at row 0, 21 cells wide
a way east at row 34, 7 cells wide
a way east at row 54, 8 cells wide
```

The [recipe](#recipes) shapes the cave, and `Cave.new(2027)` would use the default one. The player is a square that moves a cell at a time, along x or y, and their place is the square's northwest cell. An opening is a stretch of floor along a chunk's side, which leads into its neighbor.

x grows to the east and y to the south, and a chunk's coordinates can be any Ints. A cave remembers nothing, so keep the chunks that you're using, and share the cave among threads if you like.

Your first `stet release` proves some of the package's claims again, which takes about a minute. Your game can say `must not panic` and `must terminate`.

## The calls
| Call | What it gives |
|-|-|
| `Cave.new(seed, recipe, layers)` | A cave. The recipe and the [layers](#layers) can be left out. |
| `Cave.with_vaults(seed, recipe, pinned, scattered, layers)` | A cave with [vaults](#vaults). All but the seed can be left out. |
| `cave.chunk(x, y)` | The chunk whose northwest cell is (64x, 64y) |
| `chunk.is_floor(x, y)` | One of its cells |
| `chunk.rows` | All of them, as 64 words. Cell (x, y) is bit x of word y, and floor is 1. |
| `chunk.openings(side)` | The stretches of floor along `:north`, `:south`, `:west` or `:east` |
| `chunk.nearest_place(x, y)` | Where the northwest cell of the player can go, [on that cell's side](#placing-the-player) of a vault's walls |
| `chunk.vault` | The vault that it holds, if any |
| `caves.locate(cell)` | The chunk and the offset in it, for a world x or y |
| `recipe.margin()` | The most cells of noise that a chunk can need on each side |

demo/main.stet draws a cave in the terminal, and demo/styles.stet has four recipes to start from:

    stet build demo/main.stet -o tmp/demo
    tmp/demo --style grottoes --seed 7 --player-width 3 -x -50
    tmp/demo --vaults

## Recipes
A cave begins as random noise, and a recipe says how that's turned into rooms.

| Field | Default | Meaning |
|-|-|-|
| `floor_percent` | 49 | How much of the noise is floor. The passes magnify it, so try 45 to 53. |
| `passes` | `[:melt(20), :smooth(3)]` | What's done to the noise, in order, and how many times |
| `tiny_pocket` | 40 | A pocket of at most this many cells is filled. |
| `player_width` | 2 | The side of the player's square, from 1 to 62, but see below. Add 1 if you want elbow room. |

**A wide player dissolves the cave,** since floor that's too narrow for them is widened. The default recipe gives 45% floor for a player of 2, 55% for 4, 87% for 8 and 99% for 16. To get walls again, end with shrinking passes and then growing ones, half the player's width of each, which fills the narrow floor first. For a player of 8, `[:melt(20), :smooth(3), :shrink(4), :grow(4)]` gives 42% floor. By a width of 16 that fills the default recipe's rooms too, and leaves little but tunnels.

A pass counts the floor in the 3 by 3 block around each cell.

| Pass | The cell is floor if the count is | Effect |
|-|-|-|
| `:smooth(n)` | 5 or more | Rounds walls off, and settles after a few repeats |
| `:melt(n)` | 4, or 6 or more | Smooths without settling, so more repeats make larger rooms |
| `:grow(n)` | 1 or more | Floor spreads by a cell |
| `:shrink(n)` | 9 | Rock spreads by a cell |

The margin is how many cells of noise a chunk can need beyond each of its sides. It's the number of repeats, plus `tiny_pocket`, plus one and a half times `player_width`, rounded down. `Cave.new` fails with `MarginTooWide` if that's over 256.

## Vaults
A vault is a place that you draw, such as a start or a shrine. `#` is wall, `.` is floor, and a letter from A to Z is floor with a mark. Any floor along the drawing's edge is a doorway.

```stet
import local/caves { Cave, Pin, Scatter, Vault }

const shrine_drawing = """
  #######
  #..A..#
  #.....#
  #B....#
  #.....#
  ##..###
  """

fn main() {
  shrine = Vault.new("shrine", shrine_drawing.lines())  // This fails if it's badly drawn.

  // This fails if a vault doesn't suit the player, or can't be placed.
  cave = Cave.with_vaults(
    2027,
    pinned: [Pin { vault: shrine, chunk_x: 0, chunk_y: -1, x: 20, y: 30 }],
    scattered: [Scatter { vault: shrine, one_in: 10 }],
  )

  if cave.chunk(0, -1).vault is some(found) {
    Console.print("a {found.name} at {found.x}, {found.y}, with {found.turns} turns")
    for mark in found.marks { Console.print("{mark.letter} is at {mark.x}, {mark.y}") }
  }
}
```

It prints:

```text
a shrine at 20, 30, with 0 turns
A is at 23, 31
B is at 21, 33
```

- A `Pin` stands as drawn, with its northwest cell at (`x`, `y`) of its chunk. Pins are unlimited, and may share names with any vault.
- A `Scatter` appears in about one chunk in `one_in`, anywhere that it fits, with 0 to 3 quarter turns clockwise, or none if you set `is_upright`. The seed and its name choose all that, so renaming a vault moves it, and adding another doesn't.
- A chunk holds one vault at most: its pin, or else the earliest scattered vault that chose it.
- `chunk.vault` has the `name`, the `turns`, and `x`, `y`, `width` and `height` as it stands. Its `marks` have a `letter` and a cell of the chunk each, and come in the unturned drawing's reading order.
- Each doorway is cleared outward, as deep as the player is wide. You can lock the doors, since the rest of the chunk is joined without the vault.

A refusal never depends on the seed. It's a `VaultRefused`, with the vault's `name` and a `reason`:

| Reason | Meaning |
|-|-|
| `:empty`, `:bad_character(row)`, `:ragged(row)` | It's badly drawn. Rows count from 0. |
| `:no_doorway` | Its edge is all wall. |
| `:too_narrow`, `:in_pieces` | While wholly inside it, the player can't cover some floor, or can't walk between two places. |
| `:too_large`, `:too_near_a_side(chunk_x, chunk_y)` | It doesn't leave `player_width` + 1 cells to each side of the chunk. So the default player's largest is 58 by 58. |
| `:chunk_taken(chunk_x, chunk_y)` | An earlier pin is in that chunk. |
| `:one_in_below_one`, `:name_taken`, `:too_many` | A scattered vault needs a `one_in` of 1 or more, and a name that no other scattered one has. There can be 1,000. |

Copies of a `Vault` share their drawing, so pins are cheap. That also means that a `Vault` can't be a `const`, though its text can.

## Placing the player
`chunk.nearest_place(x, y)` gives the nearest place to a cell where the player fits, and there always is one. It measures in a straight line to their northwest cell, and a tie goes to the northmost and then the westmost.

In a chunk that holds a vault, it only chooses among the places below, so the player is never put halfway through a doorway. A cell is in the vault if it's in its rectangle as it stands, walls and doorways included.

| If the cell is | The player is |
|-|-|
| The vault's floor, marks and doorways included | Wholly in the vault, and on that cell |
| The vault's wall | Wholly in the vault |
| Any other | Wholly outside it, and can walk to every opening with its doors locked |

**A scattered vault can land on the very cell that you ask about,** and then the player starts inside it. To be sure of starting outside, ask about a cell along a side of the chunk, where x or y is 0 or 63, since no vault reaches there.

```stet
import local/caves { Cave, Scatter, Vault }

fn main() {
  den = Vault.new("den", ["#..#", "#..#", "#.S#", "####"])
  chunk = Cave.with_vaults(2027, scattered: [Scatter { vault: den, one_in: 1 }]).chunk(0, 0)

  Console.print("to start outside any vault, use {chunk.nearest_place(32, 0)}")
  if chunk.vault?.marks.first() is some(mark) {
    Console.print("to start on the den's mark, use {chunk.nearest_place(mark.x, mark.y)}")
  }
}
```

It prints:

```text
to start outside any vault, use (24, 0)
to start on the den's mark, use (22, 57)
```

## Layers
A layer gives the cave another floor percent, from a row of chunks south until the next layer begins. It runs the whole width of the world, and the last one takes all the rows that are left. North of the first, the recipe's percent is used.

```stet
import local/caves { Cave, Layer, Layers }

fn main() {
  // This fails if they aren't listed from north to south, or if there are over 1,000.
  layers = Layers.new([
    Layer { first_row: 20, floor_percent: 47 },  // The cave closes in,
    Layer { first_row: 40, floor_percent: 52 },  // and then opens into caverns.
  ])

  cave = Cave.new(2027, layers: layers)
  for y in [10, 30, 50] {
    floor = cave.chunk(0, y).rows.sum(row => row.count_ones())
    Console.print("the chunk in row {y} has {floor} cells of floor")
  }
}
```

It prints:

```text
the chunk in row 10 has 2096 cells of floor
the chunk in row 30 has 1427 cells of floor
the chunk in row 50 has 2249 cells of floor
```

- `first_row` is a chunk's y, and can be any Int. The seed, the rest of the recipe and the margin are the same throughout.
- Layers blend where they meet, so chunks still match there. A chunk's own noise has its layer's percent, but the passes also read its neighbors' noise, which has theirs.
- So a chunk is just what a cave with its percent and no layers would give, unless another percent is within `recipe.margin()` cells of it. With the default recipe, that's two rows of chunks on each side of a change.
- A vault has the chunk, the position and the turns that it would have without layers.

A refusal is a `LayersRefused`. It's `:out_of_order(layer)` if that layer, counting from 0, doesn't begin south of the one before it, or `:too_many(count)`.

## How a chunk is made
1. Noise is drawn for the chunk and its margin, with each row of chunks at its own floor percent (src/noise.stet, src/layers.stet). Little of the margin for pockets is drawn at first, and if a pocket turns out to need more, steps 1 to 3 are done again.
2. The passes run, with bitwise adders that count for a vector of 512 cells at once (src/passes.stet).
3. Tiny pockets are filled, and floor that's too narrow for the player is widened (src/pockets.stet, src/pinches.stet). Each step so far uses up some of the margin, and none knows where chunks begin.
4. A side is open wherever the player could cross it between the corners, or else gets a door (src/border.stet).
5. If the chunk holds a vault (src/placing.stet), its area is filled with rock and its doorways are cleared (src/doorways.stet).
6. Tunnels are dug until everything is joined, and go around any vault (src/tunnels.stet, src/ground.stet).
7. The vault's own floor is put in (src/site.stet). src/finishing.stet runs these last three steps.

## Speed
A frame is a sixtieth of a second, on one core. An optimized native or Wasm build makes any chunk in a small part of that. **JavaScript doesn't keep to a frame,** even with the default recipe, so build a browser game as Wasm.

| Build | A chunk of the default recipe | The slowest chunk that's known |
|-|-|-|
| Optimized, with AVX-512 | 4.5 µs | 550 µs |
| Optimized, with AVX2 alone | 11 µs | 930 µs |
| Wasm, in Node | 40 µs | 2 ms |
| `stet run`, or a `--dev` build | 300 µs | 15 ms |
| JavaScript, in Node | 8 ms | 90 ms |

The first two rows were timed on a recent AMD EPYC, and the others on a recent Xeon. Every build gives the same caves, and a native one picks the code for its processor as it runs.

The slowest chunks have the widest player and large, straggling pockets. No chunk that was seen with vaults or layers is slower than those, even among 1,000 scattered vaults, 100,000 pins or 1,000 layers. A cave that has none pays nothing for them that can be measured.

Nothing is kept between chunks, so the benchmark explores 250,000 of them in about half a megabyte. To time your machine, run it and the search for the slowest chunk:

    stet build bench/main.stet -o tmp/bench && tmp/bench
    stet build bench/frame.stet -o tmp/frame && tmp/frame

## What's proved
These are proved of the code that a game runs, for every seed and every chunk, with any recipe, layers and vaults that are accepted. The main claims are in caves.stet, and src/promises.stet says what their words mean.

- **A chunk always arrives.** No call panics or loops forever, so long as there's memory. But your game has to keep its own numbers in range: it panics if it passes a percent of 101, or asks for column 64 of a chunk.
- **Neighbors agree.** Two chunks have the same cells and the same openings where they meet, even where the coordinates wrap around.
- **The player is never shut in.** Every side has an opening, none is narrower than the player, and they can stand anywhere along one. They can walk between any two places where they fit without leaving the chunk, and can cover all of its floor. All of that still holds with a vault counted as rock, and the outside of each doorway is floor.
- **The terrain has no seams, and its rooms are kept.** The terrain is the cave before openings, vaults and tunnels. Each chunk's is its part of one endless sheet, whose noise has each layer's floor percent, or the recipe's to the north of them all. Wherever the player fits in it, clear of the chunk's outermost cells and of its vault, they fit in the finished chunk. Tunnels only add floor, and none in the outermost cells.
- **A vault is exactly as it was drawn,** where and how the chunk says, with just its own marks, in order. It's at least `player_width` + 1 cells from each side, and a pin stands unturned where it was put. A vault changes none of its chunk's openings, and a chunk that holds none is as it would be in a cave without vaults. Layers never move or turn one.
- **The player starts on the right side of a vault's walls.** `nearest_place` gives a place where they fit, and does all that the table under [Placing the player](#placing-the-player) says. It's the nearest such place, with ties settled as described there.
- **The other calls answer as described.** `openings` lists all the floor along a side, in order, and `locate` gives a chunk and an offset that add up to the cell. A vault or a list of layers is refused exactly when it breaks a rule under [Vaults](#vaults) or [Layers](#layers). A recipe is refused exactly when its margin, as given under [Recipes](#recipes), is over `caves.max_margin`.

The compiler also checks that generating a chunk reads nothing but the cave and the coordinates, and can't change the cave. That's why order doesn't matter. No rule depends on a check at run time.

## What's only tested
- **A seed gives the cave that it always has.** test/load.sh checks that on an optimized build, for 250,000 chunks.
- **A chunk has the right cells in all other ways.** Whole chunks are compared with those of a plain version that works a cell at a time (src/plain.tests), for generated recipes, vaults and layers. Only tests show that the passes which run are the ones that the recipe lists, where the openings are, which way a tunnel goes, and that no other rock is dug.
- **A room that crosses a seam stays open there,** and the player can walk across a patch of chunks.
- **The noise looks random,** so its share of floor comes out near the percent.
- **Vaults are scattered as described.** That covers how often, where and with what turns, that the earliest wins, and that one vault never moves another.
- **Layers only blend where they meet.** A chunk whose margin is all in one layer is the same as in a cave with that percent and no layers.
- **A refusal gives the right name and reason,** and `caves.max_margin` is 256.
- **A chunk fits in a frame.** test/costliest.sh times an optimized native build on the costliest recipes that are known, and searches thousands more, with vaults, with layers and with neither. It fails if a chunk takes over a frame, or a recipe's average is over a quarter of one.
- **A game can add the package and be released,** and the examples on this page print what's shown.
