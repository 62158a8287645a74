# Reviews
The owner has since answered each point that these two reviews raise. NOTES.md has those that stand, as settled.

## 2027-01-09, at 0b6bbe5
**I found no bug.**

### What I tried
All of it was through callers that aren't committed. The first two ran with and without AVX-512.
- **Every edge from 1 to 64.** I compared the links of about 27,000 chunks with the plain flood, and so too the neighbors that an eye inside each one sees when it gives the cells. Eyes were in the middle of a cell, on its wall and one float short of the next, out to the ends of the world.
- **Random worlds that keep changing,** with edges of 1, 2, 3, 7, 16 and 20. I traced 16 million straight lines for 108,000 aims, about half of them along a side of the field, and none reached a chunk that was left out. The cells never added a chunk, `look` always matched `visible`, and a refresh read just the outdated chunks. A copy of each world that was moved by whole chunks gave the same aimed lists, ties included.
- **Size and time.** Views of up to 8 million chunks, from cubes to a line along each axis, took at most half a second. So did loading, marking, refreshing or unloading 200,000 chunks, near together or far apart. I also tried a camera across the world from its view, a field of 1 degree in a view of the whole world, and the least and greatest reach.
- **A user's program.** It was released with twelve edges, and with functions that use noise, hashes, a palette, random numbers and files that can't be read. All passed. One release took 82 seconds, where README.md says up to a minute. Chunks with an edge of 64 also worked inside tasks.

### For the owner to decide
These are all deliberate or written down, but a player or a game could notice them. They use the ticket's cellar, aim and view.
1. **An eye that just touches a wall can lose the whole world, if the cells are given.** Take the cellar with the corridor from (0, 8, 8) to (6, 8, 8), and look down it along (-1, 0, 0). At x = 9.999, 51 chunks are listed. At x = 10, with its back to the wall, the eye gets only its own chunk. Against the opposite wall, at x = 7, the mirror image lists 51. The ticket asks for this, but a game that stops its camera exactly at a wall, as a third-person one may, would see the distance vanish at three of a room's six sides. Should the air that such an eye touches count?
2. **The cells are ignored while the camera's chunk is unloaded or outdated.** The closed cellar lists 1 chunk, then 59 after `mark_edited`, and 1 again after the refresh. The ticket makes no such exception, though SPEC.md calls those chunks open. It only costs drawing, and it's the open question in NOTES.md.
3. **The wrong cells or the wrong edge hide chunks with no warning.** With case 2's corridor loaded, giving the cells from before it was dug lists 1 chunk and not 51. With chunks of 16 and the eye at (24.5, 8.5, 8.5), `aimed` with an edge of 8 lists none, and not 34. Both are the game's mistakes. Should the culler remember its edge, and refuse another?
4. **A short list can still cost a lot in a wide view.** In the closed cellar, with its cells and no reach, the list is one chunk. For a view that's 24 high, that takes 0.3 ms with a radius of 1,000 chunks, but 4 seconds and 1.2 GB with a radius of 100,000. A reach avoids it.
5. **Unloading is slower than before the cellar ticket,** which says that every call keeps its speed. For a chunk that has solid blocks but whose faces all connect, it went from 4 ns to 14, and loading one from 73 ns to 77. Other chunks cost at most 2 ns more, and a whole session about the same as before. It goes with the question in 2.

## 2027-01-09, a second review, at e78b9d1
**I found no bug.**

### What I tried
I looked where the review above didn't, through a user's program that isn't committed.
- **Other targets.** trial/ agrees with the plain versions as JavaScript, as Wasm, and with `--dev` and `--min`. The tests of aims, fields, cellars and moving pass as JavaScript and as Wasm. README.md's example releases for both and prints the same. It releases for arm64 Linux too, which I couldn't run, and this toolchain can't build for a Mac or Windows. The package's own `stet release` passes.
- **The field, against 90-digit arithmetic.** I tried 150,000 aims, with views on the pyramid's edges up to billions of chunks away, eyes one float from a wall, and reaches that only just get there. Of 4 million chunks, none that's in the field was dropped, and none was kept that misses by more than a 64th of a cell.
- **Worlds built from a known answer.** I carved 34,000 tunnels through rock, each one cell wide along an exact line of up to 150 chunks, at six edges. With the cells given, and the line on an edge of the pyramid or down a needle-thin one, every chunk of each tunnel that's in the view was listed.
- **Changing one thing.** In 150,000 digs near the eye and away from it, at five edges and with the cells, no chunk was lost, either while outdated or after the refresh. Swapping the axes gave the same chunks, and a smaller view lost none of its own. For a wider angle, see 3 below.
- **A game's habits.** I loaded only what's seen, a few chunks a frame, went back to a saved copy of a culler, and asked from several cores at once. I also tried a `load_all` inside another, a refresh that fails one time in ten, a look that's stopped for memory, and a host's thread with 160 KB of stack or with tiny floats flushed to zero. All gave the right answers.

### For the owner to decide
The five points above are still open. None of these gives a wrong list either.
1. **Code under `must only panic explicitly` can't be released if it makes an `Aim`.** `stet new DIR package` starts with that line, so an engine that's built on this package would meet it. Even `Aim(vec3(8.0, 8.0, 8.0), vec3(1.0, 0.0, 0.0), vec3(0.0, 1.0, 0.0), 80.0, 80.0)` is refused with "may not satisfy a `require` clause of `Aim`: `span_a_plane(…)`". That function is private, and testing the cross product first doesn't satisfy it. Loading, refreshing and `look` release under the same line, and a plain build or a release without it is fine. README.md doesn't mention this. Should a game be able to ask whether a direction and an up are allowed? It would also help one whose player looks straight down with up as (0, 1, 0), which panics.
2. **A game that's built as JavaScript is far slower than README.md's times,** which don't say that they're for native code. On one machine, the benchmark's walk on the surface took 57 µs natively, 110 µs as Wasm and 4 ms as JavaScript. Loading its 53,462 chunks took 11 ms, 48 ms and 23 seconds. A `--dev` build took 1.8 seconds. Should README.md send web games to Wasm?
3. **A wider angle can list fewer chunks.** With nothing loaded and an edge of 16, put the eye at (7, 3, 1), looking along (-1, 0, 1) with up as (0, 1, 0). Chunk (0, 0, -1) is listed with both angles at 70 degrees, and not at 100. That follows from the ticket's rule, which tests each plane alone, and so keeps some chunks that miss the pyramid. It happened for 4,323 of 39,156 aims in an empty world, and no chunk that was lost touched the pyramid. It would only matter to a game that counts on a zoomed list being part of a wider one.
4. **The cells can add 15 µs without AVX-512,** where the ticket says a few, and README.md's slowest is 10 on another processor. That's on a Xeon, for a winding passage of about 1,200 cells that I searched for. With AVX-512 it adds 7.5 µs. A player is unlikely to dig one.
