# Reviews

## 2027-01-08, after layers (2914b2b)
No bug was found.

### What was tried
- 27,840 random caves on an optimized build, against a separate model of the noise, passes, pockets, pinches and openings. They had players of 1 to 62, margins up to 256, layers a row tall, nearly 1,000 layers, the ends of the world, and pinned and turned vaults up to the largest. Each was also checked for matching neighbors, walking with the vault open and locked, marks and `nearest_place`. The slowest took 0.7 ms.
- 7,152 of those chunks on AVX2, `--min` and `--dev` builds, which gave the same answers. The layer tests pass as Wasm and as JavaScript, and the vault tests as Wasm.
- Bad drawings, pins, layers and margins, with the largest and smallest Ints. Each refusal gave the right reason. A game can't build or edit a `Layers` to get around its check.
- Scattering over 19,600 chunks, with empty, accented and nearly equal names. The shares, turns and positions were as the README says.
- Releasing new games with `--fresh`, with `must not panic` and `must terminate`, and as a Wasm library. The demo, at the limits of its options.
- The benchmark before and after layers: the same checksums, in 1.58 s and 1.59 s.

### For the owner to decide
The seed is 2027 and the recipe is the default.
1. **A layer changes the row of chunks north of it,** which is the open question in NOTES.md. With 47 from row 20, 299 of 300 chunks in row 19 differ from the default cave's, and 299 in row 20 from the plain cave's at 47. None differed in rows 18 or 21, and each row's share of floor was within about a point of its plain cave's. It could hurt a game that adds a layer just south of where a saved player has been.
2. **`nearest_place` can put the player inside a vault.** Pin the README's shrine at (20, 30), and `nearest_place(22, 32)` is (22, 32), inside it. With the shrine scattered in every chunk, `nearest_place(32, 32)` was in it or its doorway in 66 of 2,000. The README starts the player with that call, and says that a game can lock the doors, so a game that does both can shut its player in.
3. **A percent that's out of range panics, and isn't refused.** A game that reads 101 from a file into a `Layer`'s `floor_percent` stops with "not a valid Percent", before `Layers.new` is called. That's how Stet's ranged types work, and the game can test the number first.

### What's called proved
These three slips were made together in a scratch copy, and `stet prove` still passed. README.md now says that each is only tested.
- `:grow` passes shrink.
- A room that crosses a seam is walled off there, unless it takes in a corner of the chunk.
- The widest margin is 255.
