# caveculler

A Stet package that tells a block game which chunks can't be seen through solid ground, so that it needn't draw the caves under the player's feet.

It floods each chunk's air once, and keeps fifteen bits that say which pairs of its faces connect. Each frame it walks outward from the camera through those connections, never doubling back along an axis, and lists the chunks that may be visible from near to far.

## Using it
Add it to your program with `stet add PATH/TO/THIS/FOLDER game/caveculler`.

```stet
import game/caveculler { Cells, Chunk, Culler, Region }

fn main() {
  // This world has chunks of 16 cells along an edge, and is solid rock below y = 0.
  var world = Map<Chunk, Cells<16>>(), culler = Culler.new()
  for x in -4..=4 {
    for y in -4..0 {
      for z in -4..=4 {
        chunk = Chunk(i32(x), i32(y), i32(z))
        world[chunk] = Cells<16>.solid()
        culler.load(chunk, world[chunk])
      }
    }
  }

  // The camera is in cell (8, 2, 8). It sees 4 chunks each way, in a world that's 8 high.
  camera = Chunk.containing(8, 2, 8, 16)
  view = Region.around(camera, 4).with_heights(-4, 3)
  Console.print("{culler.visible(camera, view).size} of 648 chunks")  // 405: sky and topsoil

  // Dig a shaft through one chunk. Mark a chunk whenever its cells change.
  dug = Chunk(0, -1, 0)
  for y in 0..16 { world[dug].set_solid(8, y, 8, false) }
  culler.mark_edited(dug)

  // Each frame, refresh what was edited, and draw what's listed.
  culler.refresh(chunk => world.get(chunk))
  Console.print("{culler.visible(camera, view).size} of 648 chunks")  // 406
}
```

| Call | What it does |
|-|-|
| `Cells<n>.of((x, y, z) => is_solid)` | Makes a chunk's cells from your own blocks, for an edge n from 1 to 64. Only what blocks sight is solid, so glass, water and slabs aren't. `of_rows` takes a bitmask of air for each row, and there are also `solid()` and `air()`. |
| `culler.load(chunk, cells)` | Floods the cells and keeps the fifteen bits. It doesn't keep the cells. |
| `culler.mark_edited(chunk)` | Makes a chunk outdated, and so open. |
| `culler.refresh(cells_of)` | Floods each outdated chunk again. To spread the work over frames, `load` a few of `outdated_chunks()` in each. |
| `culler.unload(chunk)` | Forgets a chunk, which is then open. |
| `culler.visible(camera, view)` | Lists the chunks of the view that may be visible, loaded or not, in order of their steps from the camera's chunk. `visible_into` reuses your list. |
| `culler.links(chunk).connects(a, b)` | Says whether two different faces connect, such as `:low_y` and `:high_y`. |

The list is for every direction, so test it against your frustum afterward. It may have chunks that turn out to be hidden. Since unloaded chunks are open, the whole view may be listed, at 12 bytes a chunk, so give a view that fits in memory.

To draw a slice of some hills and caves with what's culled, run `stet build demo/main.stet -o tmp/demo && tmp/demo`.

## Speed
A chunk's rows are flooded a word at a time, and the walk carries sight through 64 chunks at a time. These are from `stet build bench/main.stet -o tmp/bench && tmp/bench`, on one core of a Xeon server, with a view of 101,400 chunks of edge 16.

| Job | Time |
|-|-:|
| A frame on the surface, which lists about 66,000 chunks | 0.20 ms |
| A frame in the caves, which lists about 11,000 | 0.14 ms |
| A frame with nothing loaded, which lists them all | 0.26 ms |
| Refreshing a chunk of cave or hillside | 2 µs |
| Loading a chunk of random noise | 12 µs |

## What's proved
- A chunk's record is open at first, once it's unloaded, and for as long as it's outdated. That the walk then sees through it is only tested.
- Loading a chunk stores just what the flood found. Loading, unloading or marking a chunk changes no other chunk's record.
- A refresh that succeeds leaves nothing outdated, and no refresh changes the record of a chunk that wasn't outdated. This is proved for the refreshes that the demo and the benchmark make, with an edge of 16.
- Each pair of faces has a bit of its own, and a pocket of air links just the faces that it's found to touch.
- The bit tricks that spread along a row stop exactly at the first obstacle.
- `Chunk.containing` finds the right chunk, at negative coordinates too, and `Region.around` has just the chunks within its radius.
- A flood doesn't allocate.

## What's only tested
The flood and the walk as a whole aren't proved, so neither are these.
- A chunk that a straight line of sight reaches is listed. Exact lines are traced through random worlds of blocks, before and after a refresh.
- Removing a block never shrinks the list.
- The list has just the chunks that a plain search reaches, each once, from near to far. That's tried on random views, and on one of 101,400 chunks.
- The flood agrees with a plain one that visits a cell at a time, for edges from 1 to 64.
- A refresh reads each outdated chunk once, and no other.

A caller's mistake is checked at run time, and panics: an edge or a cell that's out of range, a negative radius, heights in the wrong order, or asking whether a face connects to itself.
