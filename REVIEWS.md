# Reviews
The owner has settled every point that the two reviews below left to decide. `nearest_place` now keeps to its cell's side of a vault's walls, README.md warns of wide players, and the rest stays as it was.

## 2027-01-08, after layers (2914b2b)
No bug was found.

### What was tried
- 27,840 random caves on an optimized build, against a separate model of the noise, passes, pockets, pinches and openings. They had players of 1 to 62, margins up to 256, layers a row tall, nearly 1,000 layers, the ends of the world, and pinned and turned vaults up to the largest. Each was also checked for matching neighbors, walking with the vault open and locked, marks and `nearest_place`. The slowest took 0.7 ms.
- 7,152 of those chunks on AVX2, `--min` and `--dev` builds, which gave the same answers. The layer tests pass as Wasm and as JavaScript, and the vault tests as Wasm.
- Bad drawings, pins, layers and margins, with the largest and smallest Ints. Each refusal gave the right reason. A game can't build or edit a `Layers` to get around its check.
- Scattering over 19,600 chunks, with empty, accented and nearly equal names. The shares, turns and positions were as the README says.
- Releasing new games with `--fresh`, with `must not panic` and `must terminate`, and as a Wasm library. The demo, at the limits of its options.
- The benchmark before and after layers: the same checksums, in 1.58 s and 1.59 s.

### For the owner to decide
The seed is 2027 and the recipe is the default.
1. **A layer changes the row of chunks north of it,** which is the open question in NOTES.md. With 47 from row 20, 299 of 300 chunks in row 19 differ from the default cave's, and 299 in row 20 from the plain cave's at 47. None differed in rows 18 or 21, and each row's share of floor was within about a point of its plain cave's. It could hurt a game that adds a layer just south of where a saved player has been.
2. **`nearest_place` can put the player inside a vault.** Pin the README's shrine at (20, 30), and `nearest_place(22, 32)` is (22, 32), inside it. With the shrine scattered in every chunk, `nearest_place(32, 32)` was in it or its doorway in 66 of 2,000. The README starts the player with that call, and says that a game can lock the doors, so a game that does both can shut its player in.
3. **A percent that's out of range panics, and isn't refused.** A game that reads 101 from a file into a `Layer`'s `floor_percent` stops with "not a valid Percent", before `Layers.new` is called. That's how Stet's ranged types work, and the game can test the number first.

### What's called proved
These three slips were made together in a scratch copy, and `stet prove` still passed. README.md now says that each is only tested.
- `:grow` passes shrink.
- A room that crosses a seam is walled off there, unless it takes in a corner of the chunk.
- The widest margin is 255.

## 2027-01-08, a second look (b402379)
No bug was found. This review looked where the one above didn't.

### What was tried
- **Saved seeds.** 60,000 random recipes, each with a seed and a chunk, gave the same cells, openings, nearest places and refusals in five versions: before tuning, after it, before vaults, before layers and today. Today's gave the same as Wasm too.
- **Tunnels,** in 12,000 random chunks, of which 7,115 held a vault, against a separate checker. Every cell that was dug belonged to a tunnel that joins two pieces. Nothing was dug in the 3,867 that were in one piece already.
- **Randomness.** Chunks are no more alike than chance for neighboring seeds, or for neighboring, swapped, negated or far-apart coordinates. 100,000 default chunks over ten seeds were all different. NOTES.md's figures for the faint grid hold.
- **Time as Wasm and JavaScript,** in Node. bench/frame.stet passes as Wasm, where its slowest chunk took 1.9 ms. The first chunk after a cold start took under 5 ms. JavaScript missed the frame in 18 of 100 default chunks, as the README warns.
- **Threads and memory,** on optimized builds. A million chunks with vaults and layers were the same from four cores as from one in reverse. Making 2,000 caves and two million chunks stayed under 14 MB, and Valgrind found nothing in a short run. A C host got the same answers from four threads with 128 KB stacks.
- **Making a large cave.** 100,000 pins took 0.02 to 0.7 s, and a million 0.2 to 7 s, in rows, on diagonals, far apart and with the largest mazes. 1,000 scattered vaults with 10 KB names took 0.2 s.
- **Other kinds of game.** A web page gave the native answers, both as JavaScript and with a Wasm module, and the latter was released with `--fresh`. A recipe and layers came back whole from JSON and bytes, and numbers out of range in the JSON were refused. A cave with layers can be a `const`. Games that pass `Cave.new` by name, as they could before layers, still compile. Drawings with CR LF or a byte order mark are read rightly.

Not tried: a real browser, since there's none here, and running on ARM, a Mac or Windows.

### For the owner to decide
The seed is 2027 and the recipe is the default, apart from the player's width.
1. **`nearest_place` at a vault's mark can put the player outside the vault.** It measures to the player's northwest cell, as the README says, so a place beyond an east or south wall can be nearer than the one that covers the mark. Pin the rows `#...###`, `#.....#`, `#.....#`, `#.....#`, `#....S#` and `#######` at (20, 30), for a player of 3. In chunk (4, 0), `nearest_place` of S at (25, 34) is (27, 34), beyond the wall, though the player would cover S from (23, 32). It was outside in 932 of 2,000 chunks, and in none for a player of 2. A game that starts its player at a mark and locks the doors can shut them out.
2. **A wide player dissolves the cave,** since each pinch is cleared by a square of their size. The default recipe gives 44% floor for a player of 2, 54% for 4, 86% for 8 and 99% for 16. So the README's layer at 47 hardly closes in for a player of 8, with 78% floor. No rule is broken, but the README offers widths up to 62 with no warning of it.
