# Notes

## Rules that must always hold
1. A chunk that I could see along a straight line is never left out.
2. A chunk that isn't loaded, or that I've edited since it was last refreshed, hides nothing.
3. Removing a solid block never loses a chunk that was listed while the block's own chunk was up to date.
4. No chunk is listed twice.
5. Chunks come near to far.
6. A chunk is left out if every way to it doubles back along an axis, or crosses a chunk between two faces that air doesn't connect.
7. A refresh reads only the chunks that I've edited.
8. An aimed list never leaves out a chunk of the view that a straight line from the eye reaches, within the field and the reach, wherever I stand and look, even if my eye touches a block or a chunk's wall. The one exception is an eye that's exactly on an edge or a corner of its chunk, which doesn't see diagonally between neighbors that are all rock.
9. An aimed list has no chunk that the list for every direction lacks, for the same camera's chunk and view.
10. Giving the cells of the camera's chunk never adds a chunk to an aimed list.
11. A program that has `must only panic explicitly` can make an aim of numbers that it learns as it runs, ask for either aimed list, and be released.

Rule 1 is about the list for every direction. Rules 2 to 6 and 8 hold for any one aim, with the cells or without.

## Other rules
- Unless its cells are given, sight leaves the camera's chunk by every face, even if the camera is inside rock. So that chunk and its six neighbors are always listed, if they're in the view. An aimed list has only those neighbors that are in the field too.
- A record doesn't say where on a face the air is. So two tunnels that end on the same wall between chunks count as joined, even if they miss each other.
- The camera may be outside the view, as when it flies above the world. Chunks outside the view are never listed, and hide nothing even if they're loaded.
- Chunks at the same distance come in no promised order.
- `seen()` is empty before the first look, and doesn't follow loads or edits until the next one.
- `load_all` may ask for its chunks' cells in any order, and several at once.
- A chunk's coordinates are 32-bit, and a view around a camera stops at their ends.
- Marking a chunk that isn't loaded makes it outdated too. A refresh that gets no cells for a chunk unloads it.

### An aimed list
- The camera's chunk is the one that holds the eye. An eye on a wall between chunks is in the higher one.
- Its edge is from 1 to 64, as for a chunk's cells.
- The direction and up may have any length. Only the part of up that's square to the direction counts, however small.
- A chunk is outside the field if its whole cube is beyond the plane of one of the pyramid's four sides, or is behind the eye, or is farther from the eye than the reach, in a straight line. Touching counts as inside.
- Rounding may only keep a chunk in, and only one that misses by less than a tenth of a cell plus a thousandth of its distance.
- A chunk of the view that's outside the field isn't listed, and sight doesn't pass through it, loaded or not.
- Sight doesn't cross a chunk of the view from one face to the opposite one, loaded or not, if the chunk is at least two steps farther from the camera's chunk along some other axis than along that one. It may still turn there.
- So even with nothing loaded, a chunk that isn't outside the field may be left out, if no straight line within the field reaches it.
- A narrower aim may list a chunk that a wider one lacks.
- Neither limit applies to a chunk outside the view.
- Moving the world, the view and the eye by whole chunks moves the list and changes nothing else, not even the order of its ties, out to the ends of the world.
- Asking changes nothing in the culler, so the kept list stays kept.
- In native code, on the benchmark's view, it takes at most twice as long as the walk for every direction. With a reach, time and memory go by the part of the view within reach.
- These are a caller's mistakes: a number that isn't finite, an eye past the last chunk, a direction or an up of length 0, an up exactly along or against the direction, an angle that isn't strictly between 0 and 180 degrees, and a negative reach. `Aim(…)` or the aimed list panics at each.
- `Aim.checked` refuses just those mistakes, and an edge that's out of range, and says which. If there are several, it names one.

### An aimed list with the cells of the camera's chunk
- The cells' edge is the chunks' edge.
- The eye touches one cell, or two on a wall between cells, four on an edge, and eight on a corner. The eye's air is each of those that's air and in the camera's chunk, and all the air that's joined to them through the faces of cells within it.
- Sight leaves the camera's chunk by the faces that the eye's air touches, and by each of its faces that the eye is exactly on, whatever the cells hold. Which way the eye looks doesn't change those faces.
- A neighbor behind any other face isn't listed. The camera's chunk is listed if it's in the view, so an eye that's wholly in rock lists it alone.
- The cells make no difference if the camera's chunk is outside the view, isn't loaded or is outdated.
- The cells aren't kept. With an edge of 16, in native code, they add under a microsecond to a frame for open ground, a room or noise. A long winding passage has added 12 µs, or 17 without AVX-512, which the owner accepts.

### Settled by the owner
SPEC.md leaves these open, and the owner has said that each answer stands.

- **How is "near to far" measured?** In steps from the camera's chunk, |dx| + |dy| + |dz|, so a chunk always comes before any that it could hide. It isn't the straight distance: 19 chunks east comes before 10 east and 10 north.
- **Can sight pass between two blocks that touch only along an edge or at a corner?** No. That gap has no width, so air connects only through the faces of cells.
- **Are unloaded chunks listed, or only seen through?** They're listed, since one that sight reaches is never left out.
- **Where does the walk end, if unloaded chunks are open?** At the sides of a box of chunks that the game gives each frame.
- **How large is a chunk?** The game chooses, from 1 to 64 cells along an edge, so that a row fits one machine word.
- **Should the chunk that has been outdated longest be refreshed first?** It isn't: `outdated_chunks()` has no promised order. If a game loads the first few each frame while it marks as many new ones, the older ones wait until the edits slow down. They're open meanwhile, so the cost is extra drawing.
- **Should a refresh go on past a chunk whose cells can't be read?** It stops there, and the chunks that it hasn't flooded stay outdated. So a chunk that always fails can hold up all the others, until the game unloads it or gives no cells for it.
- **May the list shrink at the refresh that follows digging?** Yes. A marked chunk is open, so more may be listed until it's refreshed. Digging never takes it below what it was when that chunk was last up to date.
- **Must an aimed list take at most twice as long as the other walk for any camera at all?** No. It does for the benchmark's cameras, at any angle up to 179 degrees. From outside the view, with nothing loaded and nearly all of it in the field, it takes up to 2.4 times as long.
- **What should an eye that's exactly on an edge or a corner of its chunk see, when it looks diagonally away from that chunk?** Its line has to get out through one of the two or three neighbors at that edge or corner, like any line between blocks that touch there. If they're all rock, the chunk beyond is left out, though the eye touches it. Listing it would break rule 9.
- **Should the cells count while the camera's chunk is unloaded or outdated?** No, since rule 2 says that such a chunk hides nothing. So a game that asks between an edit there and the refresh gets the hills for that frame. Telling an unloaded chunk from a loaded one whose faces all connect makes unloading the second kind take about 14 ns and not 4, which is accepted.
- **Should the culler check the cells or the edge that it's given?** No. Giving the true cells, and the same edge in every call, is the game's job.
- **Should a short list be cheap in a huge view?** Only with a reach. Without one, time and memory go by the view.
