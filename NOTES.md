# Notes

## Open questions
- SPEC.md doesn't give a chunk's size. It's 64 by 64 cells, so that a row is one word.
- SPEC.md doesn't give the player's shape. It's a square that moves a cell at a time, and never diagonally.
- "Within a frame" is taken as a sixtieth of a second, on one core.

## Rules that must always hold
1. A chunk is the same whenever I ask for it, whatever I asked for before.
2. Two neighboring chunks agree about their shared openings, so I never walk off one chunk into the next one's rock.
3. From any opening of a chunk I can walk to every other, by a passage that's wide enough for me.
4. The cave never ends, and I'm never shut in: every side of every chunk has an opening.
5. I can't see the seams: the terrain is what the recipe would make of one endless sheet of noise.
6. A chunk arrives within a frame, for any recipe that the package accepts.
