# Notes

## Rules that must always hold
1. A chunk is the same whenever I ask for it, whatever I asked for before, and a saved seed keeps its cave in later versions.
2. Two neighboring chunks agree about their shared openings, so I never walk off one chunk into the next one's rock.
3. From any opening of a chunk, or any place that I'm given, I can walk to every opening and to all of a vault's floor, by a passage that's wide enough for me. If I start outside the vault, I can get to every opening and to the outside of every doorway with its doors locked.
4. The cave never ends, and I'm never shut in: every side of every chunk has an opening.
5. The rooms don't break at the seams: before openings and tunnels, the terrain is what the recipe would make of one endless sheet of noise.
6. In an optimized native or Wasm build, a chunk arrives within a frame, for any recipe, layers and vaults that the package accepts.
7. My vault is exactly as I drew it, where and how the chunk says. No tunnel breaks its walls.
8. A vault changes no other chunk, and none of its own chunk's openings.
9. If I ask for a place near a cell in a vault, my player is wholly inside it, and stands on that cell if it's floor. Near any other cell, my player is wholly outside it.
10. A chunk's floor percent is that of the layer that it lies in, or the recipe's if it's north of them all.
11. Layers never move or turn a vault.

## Other rules
- A pinch is a floor cell that the player can't cover. Two rooms that only overlap at a corner have no such cell, so that gap is opened only if the tunnels choose it, and the player may have to go around.
- The chunks' grid shows faintly. With the default recipe, a chunk's outermost cells are 39% floor, its middle is 44%, and tunnels gather about 8 cells in, where it's 50%.
- A pocket's cells are joined by their sides, and not by their corners. It's measured after the passes and before any widening, and as a whole, even if it lies in several chunks.
- A pinch is cleared by a square that's centered on it, so for a player of even width the square is a cell wider than they are.
- Along a seam, floor that isn't part of an opening is filled, along with any floor behind it that the player then can't cover.
- The four cells where chunks' corners meet are floor only if all four are floor in the terrain. Otherwise they're all filled, which can close a narrow way across a seam.
- Each opening is cleared as deep as the player is wide, on both sides of its seam.
- A chunk joins its openings by itself, so it may dig a tunnel between two that a neighbor joins already. Tunnels are steered away from the seams, but some still run beside one.
- A tunnel is just as wide as the player, and isn't always the shortest one.
- The world wraps around: the chunk east of the largest Int is the one at the smallest, and likewise to the south.
- `floor_percent` is rounded to the nearest 256th.

### Vaults
- Floor beside a vault is filled if the player can't cover it without entering the vault.
- Floor at a drawing's corner is a doorway in both edges. Each is cleared straight outward, and the cells diagonally off the corner aren't.
- A piece of a room that a vault cuts off is kept and gets a tunnel if the player fits in it, even if it's no larger than `tiny_pocket`.
- Only the first refusal is reported: the recipe's, then the pins' in order, and then the scattered vaults'. Of two vaults that clash, it names the later one, and of too many, the 1,001st.
- Names are compared byte for byte, and may be empty.

### Layers
- Since the world wraps around, the last layer meets the northmost row of chunks, and blends with it as any two layers do.
- A list that's both too long and out of order is refused as too long. Of several layers that are out of order, the refusal names the first.
