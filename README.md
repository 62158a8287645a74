# caveculler

A Stet package that tells a block game which chunks can't be seen through solid ground, so that it needn't draw the caves under the player's feet.

It floods each chunk's air once, and keeps fifteen bits that say which pairs of its faces connect. Each frame it walks outward from the camera through those connections, never doubling back along an axis, and lists the chunks that may be visible from near to far.

## Using it
Add it to your program with `stet add PATH/TO/THIS/FOLDER game/caveculler`.

```stet
import game/caveculler { Cells, Chunk, Culler, Region }

fn main() {
  // This world has chunks of 16 cells along an edge, and is solid rock below y = 0.
  var world = Map<Chunk, Cells<16>>(), culler = Culler.new()
  for x in -4..=4 {
    for y in -4..0 {
      for z in -4..=4 {
        chunk = Chunk(i32(x), i32(y), i32(z))
        world[chunk] = Cells<16>.solid()
        culler.load(chunk, world[chunk])
      }
    }
  }

  // The camera is in cell (8, 2, 8). It sees 4 chunks each way, in a world that's 8 high.
  camera = Chunk.containing(8, 2, 8, 16)
  view = Region.around(camera, 4).with_heights(-4, 3)
  culler.look(camera, view)
  Console.print("{culler.seen().size} of 648 chunks")  // 405: sky and topsoil

  // Dig a shaft through one chunk. Mark a chunk whenever its cells change.
  dug = Chunk(0, -1, 0)
  for y in 0..16 { world[dug].set_solid(8, y, 8, false) }
  culler.mark_edited(dug)

  // Each frame, refresh what was edited, look, and draw what's seen.
  culler.refresh(chunk => world.get(chunk))
  culler.look(camera, view)
  Console.print("{culler.seen().size} of 648 chunks")  // 406
}
```

| Call | What it does |
|-|-|
| `Cells<n>.of((x, y, z) => is_solid)` | Makes a chunk's cells from your own blocks, for an edge n from 1 to 64. Only what blocks sight is solid, so glass, water and slabs aren't. `of_rows` takes a bitmask of air for each row, and there are also `solid()` and `air()`. |
| `culler.load(chunk, cells)` | Floods the cells and keeps the fifteen bits. It doesn't keep the cells. |
| `culler.load_all(chunks, cells_of)` | Loads many chunks, such as a slice that has just come into view, on all idle cores. `cells_of` may only read. |
| `culler.mark_edited(chunk)` | Makes a chunk outdated, and so open. |
| `culler.refresh(cells_of)` | Floods each outdated chunk again. To spread the work over frames, `load` a few of `outdated_chunks()` in each. |
| `culler.unload(chunk)` | Forgets a chunk, which is then open. |
| `culler.visible(camera, view)` | Lists the chunks of the view that may be visible, loaded or not, in order of their steps from the camera's chunk. `visible_into` reuses your list. |
| `culler.look(camera, view)`, then `culler.seen()` | Gives the same list, and keeps it. A look only walks again for another camera or view, or if a link that matters has changed, so use this each frame. One list is kept, so use `visible_into` for a second camera. |
| `culler.links(chunk).connects(a, b)` | Says whether two different faces connect, such as `:low_y` and `:high_y`. |

The list is for every direction, so test it against your frustum afterward. It may have chunks that turn out to be hidden. Since unloaded chunks are open, the whole view may be listed, at 12 bytes a chunk, so give a view that fits in memory.

To draw a slice of some hills and caves with what's culled, run `stet build demo/main.stet -o tmp/demo && tmp/demo`.

## Speed
A chunk with an edge from 5 to 16 is flooded whole in vector registers, and any other a row at a time. The walk carries sight through 64 chunks at a time, and the list is written 16 at a time. These are the best of several runs on a shared Xeon server with four cores and AVX-512, with a view of 101,400 chunks of edge 16. Without AVX-512, a flood takes about twice as long, and the rest little longer.

`stet build bench/session.stet -o tmp/session && tmp/session` plays 20,000 frames over hills and through caves. Each frame edits three blocks and reads a list of about 65,000 chunks, and the session loads about 700,000 chunks from arrays of blocks.

| Part of a session | `load_all` and `look` | `load` and `visible_into` (`--plain`) |
|-|-:|-:|
| Loading and unloading | 190 ms | 410 ms |
| Editing and refreshing | 28 ms | 25 ms |
| Asking for the list | 55 ms | 1,150 ms |
| The game's own loop over the list | 230 ms | 200 ms |
| In all | 0.5 s | 1.8 s |

Loading mostly waits for your blocks to come from memory. `Cells.of` asks for them with x changing fastest and z slowest, and reads an array that's in that order about a third sooner than the benchmark's, where y is slowest.

Single calls are timed by `stet build bench/main.stet -o tmp/bench && tmp/bench`.

| Job | Time |
|-|-:|
| A walk on the surface, which lists about 66,000 chunks | 53 µs |
| A walk in the caves, which lists about 11,000 | 47 µs |
| A walk with nothing loaded, which lists them all | 47 µs |
| Refreshing a chunk of cave or hillside | 0.3 µs |
| Loading a chunk of random noise | 1.1 µs |

For such a view, the records take about 0.25 MB and the list up to 1.2 MB. A `Cells<16>` is 512 bytes.

## What's proved
- A chunk's record is open at first, once it's unloaded, and for as long as it's outdated. That the walk then sees through it is only tested.
- `load` stores just what the flood found. Loading, unloading or marking a chunk changes no other chunk's record, and a look changes none. For `load_all`, that's proved for the call that the benchmark makes.
- A refresh that succeeds leaves nothing outdated, and no refresh changes the record of a chunk that wasn't outdated. This is proved for the refreshes that the demo and the benchmark make, with an edge of 16.
- Each pair of faces has a bit of its own.
- The bit tricks that carry sight along a row stop exactly at the first obstacle.
- In the flood that goes a row at a time, the same tricks spread along a row, and a pocket of air links just the faces that it's found to touch. The vector flood has its own code for both, which is only tested.
- `Chunk.containing` finds the right chunk, at negative coordinates too, and `Region.around` has just the chunks within its radius.
- A flood doesn't allocate.

## What's only tested
The flood and the walk as a whole aren't proved, so neither are these.
- A chunk that a straight line of sight reaches is listed. Exact lines are traced through random worlds of blocks, before and after a refresh.
- Removing a block never shrinks the list.
- The list has just the chunks that a plain search reaches, each once, from near to far. That's tried on random views, and on one of 101,400 chunks.
- The flood agrees with a plain one that visits a cell at a time, for edges from 1 to 64.
- `seen()` is what a new walk would have listed at the last look, whatever changed before it.
- `load_all` stores what loading each chunk in turn would.
- Real builds, with and without AVX-512, give the same checksum of the benchmark's 20,000 lists as the package did before it was tuned.
- A refresh reads each outdated chunk once, and no other.

A caller's mistake is checked at run time, and panics: an edge or a cell that's out of range, a negative radius, heights in the wrong order, or asking whether a face connects to itself.
