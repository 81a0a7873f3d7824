# Notes

## Open questions
- Does "within a frame" have to hold for a JavaScript build? It doesn't today: a default chunk takes up to 20 ms, and other recipes up to 90. Native and Wasm builds keep to it. JavaScript would need code of its own.
- SPEC.md doesn't give a chunk's size. It's 64 by 64 cells, so that a row is one word.
- SPEC.md doesn't give the player's shape. It's a square that moves a cell at a time, and never diagonally. The widest is 62 cells, which is what fits between a chunk's corners.
- "Within a frame" is taken as a sixtieth of a second, on one core. No recipe of unlimited length could keep to that, so one that needs a margin of over 256 cells is refused. That leaves most of the frame for the game, and room for slower machines.
- "64 cells at once" is taken as the least. The bitwise adders work on vectors of 512 cells.
- SPEC.md doesn't define a pinch. It's a floor cell that the player can't cover. Two rooms that only overlap at a corner have no such cell, so that gap is opened only if the tunnels choose it. The player may have to go around. With the default passes, such a gap costs a detour of over 30 steps within at least 0.4% of chunks for a player of width 2, 4% for width 3 and 15% for width 4. Should those be widened too? That would change the cave of every saved seed.
- Does "seamless" allow the chunks' grid to show faintly? With the default recipe, a chunk's outermost cells are 39% floor and its middle is 44%, and tunnels gather about 8 cells in, where it's 50%. Evening that out would also change every saved seed's cave.

## Rules that must always hold
1. A chunk is the same whenever I ask for it, whatever I asked for before.
2. Two neighboring chunks agree about their shared openings, so I never walk off one chunk into the next one's rock.
3. From any opening of a chunk I can walk to every other, by a passage that's wide enough for me.
4. The cave never ends, and I'm never shut in: every side of every chunk has an opening.
5. The rooms don't break at the seams: before openings and tunnels, the terrain is what the recipe would make of one endless sheet of noise.
6. A chunk arrives within a frame, for any recipe that the package accepts.

## Other rules
- A pocket's cells are joined by their sides, and not by their corners. It's measured after the passes and before any widening, and as a whole, even if it lies in several chunks.
- A pinch is cleared by a square that's centered on it, so for a player of even width the square is a cell wider than they are.
- Along a seam, floor that isn't part of an opening is filled, along with any floor behind it that the player then can't cover.
- The four cells where chunks' corners meet are floor only if all four are floor in the terrain. Otherwise they're all filled, which can close a narrow way across a seam.
- Each opening is cleared as deep as the player is wide, on both sides of its seam.
- A chunk joins its openings by itself, so it may dig a tunnel between two that a neighbor joins already. Tunnels are steered away from the seams, but some still run beside one.
- A tunnel is just as wide as the player, and isn't always the shortest one.
- The world wraps around: the chunk east of the largest Int is the one at the smallest, and likewise to the south.
- `floor_percent` is rounded to the nearest 256th.
