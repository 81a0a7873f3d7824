# caves
A Stet package that grows an endless cave from a seed, in chunks of 64 by 64 cells, for a game that only generates what its player goes near.

- A chunk is the same whatever order the world is generated in.
- Neighboring chunks match cell for cell where they meet, and every side has an opening.
- The player can walk from any opening of a chunk to every other, and to all of its floor, without leaving it.
- A game can add vaults that it has drawn. The player can get into each one, and around it.
- The cave can close in and open out with depth, in layers.

## Using it
Add it to your project with `stet add PATH/TO/caves local/caves`.

```stet
import local/caves { Cave, Recipe }

fn main() {
  recipe = Recipe { passes: [:melt(25), :smooth(3), :grow(1)], floor_percent: 47, player_width: 3 }
  cave = Cave.new(2027, recipe)  // This fails if the recipe needs too wide a margin.
  chunk = cave.chunk(0, -1)

  (x, y) = chunk.nearest_place(32, 32)
  Console.print("the player starts at {x}, {y}")
  for opening in chunk.openings(:east) {
    Console.print("a way east at row {opening.start}, {opening.width} cells wide")
  }
}
```

x grows to the east and y to the south, and a chunk's coordinates can be any Ints. The player is a square that moves a cell at a time, along x or y. A cave remembers nothing, so keep the chunks that you're using, and share the cave among threads if you like.

Your first `stet release` proves some of the package's claims again, which takes about a minute. Your game can say `must not panic` and `must terminate`.

| Call | What it gives |
|-|-|
| `Cave.new(seed, recipe, layers)` | A cave. The recipe and the [layers](#layers) can be left out. |
| `Cave.with_vaults(seed, recipe, pinned, scattered, layers)` | A cave with [vaults](#vaults). All but the seed can be left out. |
| `cave.chunk(x, y)` | The chunk whose northwest cell is (64x, 64y) |
| `chunk.is_floor(x, y)` | One of its cells |
| `chunk.rows` | All of them, as 64 words. Cell (x, y) is bit x of word y, and floor is 1. |
| `chunk.openings(side)` | The stretches of floor along `:north`, `:south`, `:west` or `:east` |
| `chunk.nearest_place(x, y)` | Where the northwest cell of the player can go, [on that cell's side](#placing-the-player) of a vault's walls |
| `chunk.vault` | The vault that it holds, if any |
| `caves.locate(cell)` | The chunk and the offset in it, for a world x or y |
| `recipe.margin()` | The most cells of noise that a chunk can need on each side |

demo/main.stet draws a cave in the terminal, and demo/styles.stet has four recipes to start from:

    stet build demo/main.stet -o tmp/demo
    tmp/demo --style grottoes --seed 7 --player-width 3 -x -50
    tmp/demo --vaults

## Recipes
| Field | Default | Meaning |
|-|-|-|
| `floor_percent` | 49 | How much of the noise is floor. The passes magnify it, so try 45 to 53. |
| `passes` | `[:melt(20), :smooth(3)]` | What's done to the noise, in order, and how many times |
| `tiny_pocket` | 40 | A pocket of at most this many cells is filled. |
| `player_width` | 2 | The side of the player's square, from 1 to 62, but see below. Add 1 if you want elbow room. |

**A wide player dissolves the cave,** since floor that's too narrow for them is widened. The default recipe gives 45% floor for a player of 2, 55% for 4, 87% for 8 and 99% for 16. To get walls again, end with shrinking passes and then growing ones, half the player's width of each, which fills the narrow floor first. For a player of 8, `[:melt(20), :smooth(3), :shrink(4), :grow(4)]` gives 42% floor. By a width of 16 that fills the default recipe's rooms too, and leaves little but tunnels.

A pass counts the floor in the 3 by 3 block around each cell.

| Pass | The cell is floor if the count is | Effect |
|-|-|-|
| `:smooth(n)` | 5 or more | Rounds walls off, and settles after a few repeats |
| `:melt(n)` | 4, or 6 or more | Smooths without settling, so more repeats make larger rooms |
| `:grow(n)` | 1 or more | Floor spreads by a cell |
| `:shrink(n)` | 9 | Rock spreads by a cell |

The margin is the number of repeats, plus `tiny_pocket`, plus one and a half times `player_width`, rounded down. `Cave.new` fails with `MarginTooWide` if that's over 256.

## Vaults
A vault is a place that you draw, such as a start or a shrine. `#` is wall, `.` is floor, and a letter from A to Z is floor with a mark. Any floor along the drawing's edge is a doorway.

```stet
import local/caves { Cave, Pin, Scatter, Vault }

const shrine_drawing = """
  #######
  #..A..#
  #.....#
  #B....#
  #.....#
  ##..###
  """

fn main() {
  shrine = Vault.new("shrine", shrine_drawing.lines())  // This fails if it's badly drawn.

  // This fails if a vault doesn't suit the player, or can't be placed.
  cave = Cave.with_vaults(
    2027,
    pinned: [Pin { vault: shrine, chunk_x: 0, chunk_y: -1, x: 20, y: 30 }],
    scattered: [Scatter { vault: shrine, one_in: 10 }],
  )

  if cave.chunk(0, -1).vault is some(found) {
    Console.print("a {found.name} at {found.x}, {found.y}, with {found.turns} turns")
    for mark in found.marks { Console.print("{mark.letter} is at {mark.x}, {mark.y}") }
  }
}
```

- A `Pin` stands as drawn, with its northwest cell at (`x`, `y`) of its chunk. Pins are unlimited, and may share names with any vault.
- A `Scatter` appears in about one chunk in `one_in`, anywhere that it fits, with 0 to 3 quarter turns clockwise, or none if you set `is_upright`. The seed and its name choose all that, so renaming a vault moves it, and adding another doesn't.
- A chunk holds one vault at most: its pin, or else the earliest scattered vault that chose it.
- `chunk.vault` has the `name`, the `turns`, and `x`, `y`, `width` and `height` as it stands. Its `marks` have a `letter` and a cell of the chunk each, and come in the unturned drawing's reading order.
- Each doorway is cleared outward, as deep as the player is wide. You can lock the doors, since the rest of the chunk is joined without the vault.

A refusal never depends on the seed. It's a `VaultRefused`, with the vault's `name` and a `reason`:

| Reason | Meaning |
|-|-|
| `:empty`, `:bad_character(row)`, `:ragged(row)` | It's badly drawn. Rows count from 0. |
| `:no_doorway` | Its edge is all wall. |
| `:too_narrow`, `:in_pieces` | While wholly inside it, the player can't cover some floor, or can't walk between two places. |
| `:too_large`, `:too_near_a_side(chunk_x, chunk_y)` | It doesn't leave `player_width` + 1 cells to each side of the chunk. So the default player's largest is 58 by 58. |
| `:chunk_taken(chunk_x, chunk_y)` | An earlier pin is in that chunk. |
| `:one_in_below_one`, `:name_taken`, `:too_many` | A scattered vault needs a `one_in` of 1 or more, and a name that no other scattered one has. There can be 1,000. |

Copies of a `Vault` share their drawing, so pins are cheap. That also means that a `Vault` can't be a `const`, though its text can.

## Layers
A layer gives the cave another floor percent, from a row of chunks south until the next layer begins. It runs the whole width of the world, and the last one takes all the rows that are left. North of the first, the recipe's percent is used.

```stet
import local/caves { Cave, Layer, Layers }

fn main() {
  // This fails if they aren't listed from north to south, or if there are over 1,000.
  layers = Layers.new([
    Layer { first_row: 20, floor_percent: 47 },  // The cave closes in,
    Layer { first_row: 40, floor_percent: 52 },  // and then opens into caverns.
  ])

  cave = Cave.new(2027, layers: layers)
  for y in [10, 30, 50] {
    floor = cave.chunk(0, y).rows.sum(row => row.count_ones())
    Console.print("the chunk in row {y} has {floor} cells of floor")
  }
}
```

- `first_row` is a chunk's y, and can be any Int. The seed, the rest of the recipe and the margin are the same throughout.
- Layers blend where they meet, so chunks still match there. A chunk's own noise has its layer's percent, but the passes also read its neighbors' noise, which has theirs.
- So a chunk is just what a cave with its percent and no layers would give, unless another percent is within `recipe.margin()` cells of it. With the default recipe, that's two rows of chunks on each side of a change.
- A vault has the chunk, the position and the turns that it would have without layers.

A refusal is a `LayersRefused`. It's `:out_of_order(layer)` if that layer, counting from 0, doesn't begin south of the one before it, or `:too_many(count)`.

## Placing the player
`chunk.nearest_place(x, y)` gives the nearest place to a cell where the player fits, and there always is one. It measures in a straight line to their northwest cell, and a tie goes to the northmost and then the westmost.

In a chunk that holds a vault, it only chooses among the places below, so the player is never put halfway through a doorway. A cell is in the vault if it's in its rectangle as it stands, walls and doorways included.

| If the cell is | The player is |
|-|-|
| The vault's floor, marks and doorways included | Wholly in the vault, and on that cell |
| The vault's wall | Wholly in the vault |
| Any other | Wholly outside it, and can walk to every opening with its doors locked |

**A scattered vault can land on the very cell that you ask about,** and then the player starts inside it. To be sure of starting outside, ask about a cell along a side of the chunk, where x or y is 0 or 63, since no vault reaches there.

```stet
import local/caves { Cave, Scatter, Vault }

fn main() {
  den = Vault.new("den", ["#..#", "#..#", "#.S#", "####"])
  chunk = Cave.with_vaults(2027, scattered: [Scatter { vault: den, one_in: 1 }]).chunk(0, 0)

  Console.print("to start outside any vault, use {chunk.nearest_place(32, 0)}")
  if chunk.vault?.marks.first() is some(mark) {
    Console.print("to start on the den's mark, use {chunk.nearest_place(mark.x, mark.y)}")
  }
}
```

## How a chunk is made
1. Noise is drawn for the chunk and its margin, with each row of chunks at its own floor percent (src/noise.stet, src/layers.stet). Little of the margin for pockets is drawn at first, and if a pocket turns out to need more, steps 1 to 3 are done again.
2. The passes run, with bitwise adders that count for a vector of 512 cells at once (src/passes.stet).
3. Tiny pockets are filled, and floor that's too narrow for the player is widened (src/pockets.stet, src/pinches.stet). Each step so far uses up some of the margin, and none knows where chunks begin.
4. A side is open wherever the player could cross it between the corners, or else gets a door (src/border.stet).
5. If the chunk holds a vault (src/placing.stet), its area is filled with rock and its doorways are cleared (src/doorways.stet).
6. Tunnels are dug until everything is joined, and go around any vault (src/tunnels.stet, src/ground.stet).
7. The vault's own floor is put in (src/site.stet).

## Speed
These are for one core of a recent AMD EPYC. A program picks the code for its processor as it runs.

| | With AVX-512 | With AVX2 alone |
|-|-|-|
| A chunk of the default recipe | 4.5 µs | 11 µs |
| A chunk with the most passes | 80 µs | 370 µs |
| A chunk of the costliest recipe that's known, with the widest player and straggling pockets | 550 µs | 930 µs |
| bench/main.stet, which explores 250,000 chunks | 1.25 s | 3.0 s |

Vaults cost a cave without them nothing that can be measured. With AVX-512, a default chunk that holds the largest vault takes 15 µs, even among 1,000 scattered vaults and 100,000 pins. The slowest chunk with a vault that was seen takes 130 µs, or 1.3 ms as Wasm.

Layers cost a cave without them nothing that can be measured either. Among 1,000 layers, the slowest chunk that was seen is no slower than the costliest recipe's.

Other builds give the same caves, but more slowly. On a recent Xeon, where the optimized times are much like those above:

| | The default recipe, on average | The slowest chunk that was seen |
|-|-|-|
| Wasm, in Node | 0.04 ms | 2 ms |
| `stet run`, or a `--dev` build | 0.3 ms | 15 ms |
| JavaScript, in Node | 8 ms | 90 ms |

**JavaScript doesn't keep to a frame,** even with the default recipe, so build a browser game as Wasm.

The benchmark's whole process takes about half a megabyte, and nothing is kept between chunks. To time your machine:

    stet build bench/main.stet -o tmp/bench && tmp/bench
    stet build bench/frame.stet -o tmp/frame && tmp/frame

## What's proved, and what isn't
These are proved of the code that a game runs, for every seed and every chunk, with any recipe, layers and vaults that are accepted.

**Proved**
- **Neighbors agree.** Two chunks have the same cells where they meet, and the same `openings` there, even where the coordinates wrap around (`neighbors_agree` in caves.stet).
- **Every side has an opening,** none is narrower than the player, and the player can stand anywhere along one.
- **The player can walk between any two places where they fit,** a cell at a time and without leaving the chunk, so from any opening to every other. They can cover all of its floor.
- **A chunk always arrives.** No call panics or loops forever, so long as there's memory. But your game has to keep its own numbers in range: it panics if it passes a percent of 101, or asks for column 64 of a chunk.
- **The terrain has no seams.** The terrain is the cave before openings, vaults and tunnels (steps 1 to 3). Each chunk's is, cell for cell, its part of one endless sheet (src/sheet.stet), even where layers meet.
- **A chunk's noise has the floor percent of the layer that it lies in,** or the recipe's if it's north of them all.
- **No room is lost inside a chunk.** Wherever the player fits in the terrain, clear of the chunk's outermost cells and of its vault, they fit in the finished chunk.
- **A vault is exactly as it was drawn,** where and how the chunk says. The chunk lists all of its marks and no others, in the drawing's reading order.
- **A vault cuts nothing off.** The player can walk to all of its floor. With the whole vault counted as rock, they can still stand in every opening, walk between any two places and cover all the other floor, which includes the cleared outside of each doorway.
- **A vault changes none of its chunk's openings,** and a chunk that holds none is the same as in a cave without vaults (`vaults_change_nothing_else`).
- **The player starts on the right side of a vault's walls.** For a cell in a vault, `nearest_place` puts them wholly inside it, and on that cell if it's floor. For any other, they're wholly outside it, and can walk to every opening without entering it.
- **Layers never move or turn a vault** (`layers_move_no_vault`).
- Every pin stands unturned where it was put (`pins_stand`). Every vault is at least `player_width` + 1 cells from each side of its chunk.
- A vault or a list of layers is refused exactly when it breaks a rule under [Vaults](#vaults) or [Layers](#layers).
- A recipe's margin is as given under [Recipes](#recipes), and the recipe is refused exactly when that's over `caves.max_margin`.
- Tunnels only add floor, and none in a chunk's outermost cells.
- `openings` lists all the floor along a side, in order.
- `nearest_place` gives a place where the player fits, and it's the nearest that [Placing the player](#placing-the-player) allows, with ties settled as it says.
- `locate` gives a chunk and an offset that add up to the cell.

**Where the proofs stop**

Each of these is only tested:
- That the passes which run are the kinds that the recipe lists, in its order and with its repeats, and that `caves.max_margin` is 256.
- That the noise looks random, and so that its share of floor comes out near the percent.
- Where the openings are, and so that a room which crosses a seam stays open there.
- That rock is only dug for openings, doorways and tunnels, and which way a tunnel goes.
- How vaults are scattered: how often, where and with what turns, that the earliest wins, and that one vault never moves another.
- The name and the reason that a refusal gives.
- How long anything takes.

**Checked by the compiler:** generating a chunk reads nothing but the cave and the coordinates, and can't change the cave. That's why order doesn't matter.

**Checked at run time:** no rule depends on it. Some guards and five calls of `panic` are still in the code, and it's proved that none of them fires.

**Also only tested**
- Whole chunks are the same as those of a plain version (src/plain.tests), which works a cell at a time with a wider margin. That's tried on generated recipes with any player and any size of pocket, at the limits of the margin, and with generated vaults and layers.
- A chunk whose margin is all in one layer is the same as in a cave with that percent and no layers.
- The player can walk across a patch of chunks, over the seams.
- A seed gives the cave that it always has. test/load.sh checks that on an optimized build, for 250,000 chunks.
- Another project can add the package and be released (test/example.sh, test/no_panic.sh, test/game.sh).
- A chunk fits in a frame. test/costliest.sh times an optimized native build on the costliest recipes that are known, and searches some 2,000 more on each run. It does the same with three shapes of vault, and times a cave with 1,000 scattered vaults and 100,000 pins. It searches among 1,000 layers too. It fails if a chunk takes over a frame, or a recipe's average is over a quarter of one.

The claims are beside the code, and most of their lemmas are in src/proofs/.
