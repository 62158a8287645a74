# Reviews

## 2027-01-09, at 0b6bbe5
**I found no bug.**

### What I tried
All of it was through callers that aren't committed. The first two ran with and without AVX-512.
- **Every edge from 1 to 64.** I compared the links of about 27,000 chunks with the plain flood, and so too the neighbors that an eye inside each one sees when it gives the cells. Eyes were in the middle of a cell, on its wall and one float short of the next, out to the ends of the world.
- **Random worlds that keep changing,** with edges of 1, 2, 3, 7, 16 and 20. I traced 16 million straight lines for 108,000 aims, about half of them along a side of the field, and none reached a chunk that was left out. The cells never added a chunk, `look` always matched `visible`, and a refresh read just the outdated chunks. A copy of each world that was moved by whole chunks gave the same aimed lists, ties included.
- **Size and time.** Views of up to 8 million chunks, from cubes to a line along each axis, took at most half a second. So did loading, marking, refreshing or unloading 200,000 chunks, near together or far apart. I also tried a camera across the world from its view, a field of 1 degree in a view of the whole world, and the least and greatest reach.
- **A user's program.** It was released with twelve edges, and with functions that use noise, hashes, a palette, random numbers and files that can't be read. All passed. One release took 82 seconds, where README.md says up to a minute. Chunks with an edge of 64 also worked inside tasks.

### For the owner to decide
These are all deliberate or written down, but a player or a game could notice them. They use the ticket's cellar, aim and view.
1. **An eye that just touches a wall can lose the whole world, if the cells are given.** Take the cellar with the corridor from (0, 8, 8) to (6, 8, 8), and look down it along (-1, 0, 0). At x = 9.999, 51 chunks are listed. At x = 10, with its back to the wall, the eye gets only its own chunk. Against the opposite wall, at x = 7, the mirror image lists 51. The ticket asks for this, but a game that stops its camera exactly at a wall, as a third-person one may, would see the distance vanish at three of a room's six sides. Should the air that such an eye touches count?
2. **The cells are ignored while the camera's chunk is unloaded or outdated.** The closed cellar lists 1 chunk, then 59 after `mark_edited`, and 1 again after the refresh. The ticket makes no such exception, though SPEC.md calls those chunks open. It only costs drawing, and it's the open question in NOTES.md.
3. **The wrong cells or the wrong edge hide chunks with no warning.** With case 2's corridor loaded, giving the cells from before it was dug lists 1 chunk and not 51. With chunks of 16 and the eye at (24.5, 8.5, 8.5), `aimed` with an edge of 8 lists none, and not 34. Both are the game's mistakes. Should the culler remember its edge, and refuse another?
4. **A short list can still cost a lot in a wide view.** In the closed cellar, with its cells and no reach, the list is one chunk. For a view that's 24 high, that takes 0.3 ms with a radius of 1,000 chunks, but 4 seconds and 1.2 GB with a radius of 100,000. A reach avoids it.
5. **Unloading is slower than before the cellar ticket,** which says that every call keeps its speed. For a chunk that has solid blocks but whose faces all connect, it went from 4 ns to 14, and loading one from 73 ns to 77. Other chunks cost at most 2 ns more, and a whole session about the same as before. It goes with the question in 2.
