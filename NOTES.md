# Notes

## Rules that must always hold
Rules 1 to 5 hold for the list for every direction, and for any one aim, with the cells or without.

1. A chunk that isn't loaded, or that I've edited since it was last refreshed, hides nothing.
2. Removing a solid block never loses a chunk that was listed while the block's own chunk was up to date.
3. No chunk is listed twice.
4. Chunks come near to far.
5. A chunk is left out if every way to it doubles back along an axis, or crosses a chunk between two faces that air doesn't connect.
6. A refresh reads only the chunks that I've edited.
7. Aiming never adds a chunk to the list for the same camera's chunk and view, and giving that chunk's cells never adds one to an aimed list.
8. No list leaves out a chunk of the view that I could see along a straight line, wherever I stand and look, even if my eye touches a block or a chunk's wall. For an aimed list, that's a line within the field and the reach. The one exception is an eye that's exactly on an edge or a corner of its chunk, which doesn't see diagonally between neighbors that are all rock.
9. A program that has `must only panic explicitly` can make an aim of numbers that it learns as it runs, ask for either aimed list, and be released.

## Other rules
### Records
- Air connects only through the faces of cells, so sight doesn't pass between two blocks that touch along an edge or at a corner.
- A record doesn't say where on a face the air is. So two tunnels that end on the same wall between chunks count as joined, even if they miss each other.
- Marking a chunk that isn't loaded makes it outdated too. A refresh that gets no cells for a chunk unloads it.
- A refresh stops at a chunk whose cells can't be read, and those that it hasn't flooded stay outdated. So a chunk that always fails can hold up the others, until the game unloads it or gives no cells for it.
- `outdated_chunks()` has no promised order. `load_all` may ask for cells in any order, and for several at once.
- `Cells.of` and `of_rows` ask with x changing fastest and z slowest.
- A chunk's coordinates are 32-bit, and a view around a camera stops at their ends.

### Every list
- The camera may be outside the view, as when it flies above the world. Chunks outside the view hide nothing, even if they're loaded, and an aim doesn't limit sight through them.
- Chunks at the same distance come in no promised order. But an aimed list keeps that order when the world, the view and the eye are moved by whole chunks.
- A list may grow while an edited chunk is outdated, and shrink again at the refresh.
- `seen()` is empty before the first look.

### An aimed list
- The camera's chunk is the one that holds the eye. An eye on a wall between chunks is in the higher one.
- The direction and up may have any length. Only the part of up that's square to the direction counts, however small.
- A chunk is outside the field if its whole cube is beyond the plane of one of the pyramid's four sides, or is behind the eye, or is farther from the eye than the reach, in a straight line. Touching counts as inside.
- Rounding may only keep a chunk in the field, and only one that misses by less than a tenth of a cell plus a thousandth of its distance.
- Sight doesn't cross a chunk from one face to the opposite one, loaded or not, if the chunk is at least two steps farther from the camera's along some other axis than along that one. It may still turn there. So even with nothing loaded, a chunk in the field may be left out, if no straight line within the field reaches it.
- These are a caller's mistakes: a number that isn't finite, an eye past the last chunk, a direction or an up of length 0, an up exactly along or against the direction, an angle that isn't strictly between 0 and 180 degrees, a negative reach, and an edge that's out of range. If there are several, `Aim.checked` names one.
- In native code, for the benchmark's view and cameras, it takes at most twice as long as the walk for every direction. From outside the view, with nothing loaded and nearly all of it in the field, it may take 2.4 times as long.

### The cells of the camera's chunk
- The eye touches one cell, or two on a wall between cells, four on an edge, and eight on a corner. The eye's air is each of those that's air and in the camera's chunk, and all the air that's joined to them within that chunk. Which way the eye looks makes no difference to it.
- The cells aren't kept.
- With an edge of 16, in native code, a long winding passage may add 12 µs to a frame, or 17 without AVX-512.
