# caveculler

A Stet package that tells a block game which chunks can't be seen through solid ground, so that it needn't draw the caves under the player's feet.

It floods each chunk's air once, and keeps fifteen bits that say which pairs of its faces connect. Each frame it walks outward from the camera through those connections, never doubling back along an axis, and lists the chunks that may be visible from near to far. The list can be for every direction, or for just what the camera is pointed at.

## Using it
Add it to your program with `stet add PATH/TO/THIS/FOLDER game/caveculler`. Your `stet release` then proves some of its claims again, for the functions that you pass it, which can take a minute or two the first time.

```stet
import game/caveculler { Aim, Cells, Chunk, Culler, Region }
import vectors { vec3 }

fn main() {
  // This world has chunks of 16 cells along an edge, and is solid rock below y = 0.
  var world = Map<Chunk, Cells<16>>(), culler = Culler.new()
  for x in -4..=4 {
    for y in -4..0 {
      for z in -4..=4 {
        chunk = Chunk(i32(x), i32(y), i32(z))
        world[chunk] = Cells<16>.solid()
        culler.load(chunk, world[chunk])
      }
    }
  }

  // The camera is in cell (8, 2, 8). It sees 4 chunks each way, in a world that's 8 high.
  camera = Chunk.containing(8, 2, 8, 16)
  view = Region.around(camera, 4).with_heights(-4, 3)
  culler.look(camera, view)
  Console.print("{culler.seen().size} of 648 chunks")  // 405: sky and topsoil

  // Dig a shaft through one chunk. Mark a chunk whenever its cells change.
  dug = Chunk(0, -1, 0)
  for y in 0..16 { world[dug].set_solid(8, y, 8, false) }
  culler.mark_edited(dug)

  // Each frame, refresh what was edited, look, and draw what's seen.
  culler.refresh(chunk => world.get(chunk))
  culler.look(camera, view)
  Console.print("{culler.seen().size} of 648 chunks")  // 406

  // Or, for an aimed frame, list only what the camera is pointed at, and draw that as it comes.
  var to_draw = List<Chunk>()
  (eye, direction, up) = (vec3(8.5, 2.6, 8.5), vec3(1.0, -0.2, 0.0), vec3(0.0, 1.0, 0.0))
  aim = Aim(eye, direction, up, degrees_across: 100.0, degrees_high: 70.0, reach: 60.0)
  culler.aimed_into(aim, view, 16, edit to_draw)
  Console.print("{to_draw.size} of 648 chunks")  // 67

  // Dig a closed cellar beside the shaft. Give the cells of the camera's chunk after the refresh,
  // and sight leaves that chunk only where the air around the eye does.
  for x in 2..6 { world[dug].set_solid(x, 3, 3, false) }
  culler.mark_edited(dug)
  culler.refresh(chunk => world.get(chunk))
  in_cellar = Aim(vec3(2.5, 3.5 - 16.0, 3.5), direction, up, 100.0, 70.0)
  culler.aimed_with_cells_into(in_cellar, view, world[in_cellar.camera(16)], edit to_draw)
  Console.print("{to_draw.size} of 648 chunks")  // 1
}
```

| Call | What it does |
|-|-|
| `Cells<n>.of((x, y, z) => is_solid)` | Makes a chunk's cells from your own blocks, for an edge n from 1 to 64. Only what blocks sight is solid, so glass, water and slabs aren't. `of_rows` takes a bitmask of air for each row, and there are also `solid()` and `air()`. `==` says whether two chunks have the same cells. |
| `culler.load(chunk, cells)` | Floods the cells and keeps the fifteen bits. It doesn't keep the cells. |
| `culler.load_all(chunks, cells_of)` | Loads many chunks, such as a slice that has just come into view, on all idle cores. `cells_of` may only read. |
| `culler.mark_edited(chunk)` | Makes a chunk outdated, and so open. |
| `culler.refresh(cells_of)` | Floods each outdated chunk again. To spread the work over frames, `load` a few of `outdated_chunks()` in each. |
| `culler.unload(chunk)` | Forgets a chunk, which is then open. |
| `culler.visible(camera, view)` | Lists the chunks of the view that may be visible, loaded or not, in order of their steps from the camera's chunk. `visible_into` reuses your list. |
| `culler.look(camera, view)`, then `culler.seen()` | Gives the same list, and keeps it. A look only walks again for another camera or view, if a link that matters has changed, or after dozens of chunks were loaded, unloaded or marked, so use this each frame. One list is kept, so use `visible_into` for a second camera. |
| `Aim(eye, direction, up, degrees_across, degrees_high, reach)` | Says where a camera is and what it's pointed at. The eye and the reach are in cells, and the reach is optional. The two vectors may have any length, and the angles are the full ones. `aim.camera(edge)` is the chunk that holds the eye, and `aim.is_in_world(edge)` says whether there is one. |
| `Aim.checked(eye, direction, up, degrees_across, degrees_high, edge, reach)` | Makes the same aim, but fails with an `AimMistake` where `Aim(…)` or an aimed list with that edge would panic. See below. |
| `culler.aimed(aim, view, edge)` | Lists the chunks that may be visible within that aim, in the same order of steps. `aimed_into` reuses your list. It changes nothing in the culler, so each player of a split screen can ask, and `seen()` stays kept. |
| `culler.aimed_with_cells(aim, view, cells)` | Does the same, given the cells of the camera's chunk, whose edge is the chunks' edge. A player who is shut in a cellar then gets just that chunk. `aimed_with_cells_into` reuses your list. The cells aren't kept. |
| `culler.links(chunk).connects(a, b)` | Says whether two different faces connect, such as `:low_y` and `:high_y`. |

Either list may have chunks that turn out to be hidden. Since unloaded chunks are open, the whole view may be listed, at 12 bytes a chunk, so give a view that fits in memory. For an aim with a reach, time and memory go by the part of the view that's within reach, so the view may be the whole world.

`visible` and `look` are for every direction. An aimed list needs no filtering, and leaves out more than a filter could, since its walk has two more limits on the chunks of the view:
1. Sight stays in the *field*, which is the pyramid that has its tip at the eye. A chunk is outside it if its whole cube is beyond the plane of one side, is behind the eye, or is farther than the reach. Touching counts as inside, and rounding may keep in a chunk that misses by about a 64th of a cell at most.
2. Sight doesn't go straight through a chunk that's at least two steps farther from the camera's along another axis, since no straight line could.

**A narrower aim may list a chunk that a wider one lacks,** so ask again when the player zooms, and don't count on one list being part of the other. Each plane is tested alone, which keeps some chunks that miss the pyramid, and which ones depends on the angles. With nothing loaded, an edge of 16, and an eye at (7, 3, 1) that looks along (-1, 0, 1), chunk (0, 0, -1) is listed with both angles at 70 degrees, and not at 100. Neither list lacks a chunk that's on its screen.

Without the cells, sight leaves the camera's chunk by every face. With them, it leaves only by the faces that *the eye's air* touches, and by any that the eye is exactly on. The eye touches one cell, or two on a wall between cells, four on an edge and eight on a corner. Its air is each of those that's air and in the chunk, and all the air that's joined to them through the faces of cells within it.
- So a camera may stop exactly at a wall or a ceiling. But an eye that's wholly in rock has no air and sees only its own chunk, so don't give the cells for a camera that flies through rock.
- The cells make no difference if the camera's chunk is outside the view. Nor do they while it's unloaded or outdated, since such a chunk hides nothing. So refresh before you ask.

To draw a slice of some hills and caves with what's culled, run `stet build demo/main.stet -o tmp/demo && tmp/demo`.

### Refusing a bad aim
`Aim(…)` panics at a mistake, and a program that has `must only panic explicitly` can't be released with it. Use `Aim.checked` there, and wherever the numbers come from a player. It takes the chunks' edge too, so that you can ask for either aimed list with no further test. If you pass the aim on, say that it's in the world, as this example's claim does, or test `aim.is_in_world(edge)` where you use it.

A player who looks straight down has no screen that (0, 1, 0) could be the top of. Give the way that they face as up instead, which also works for straight up. Whichever you give has to match how you draw the frame, or the list may lack chunks that are on screen.

```stet
must only panic explicitly

import game/caveculler { Aim, Chunk, Culler, Region }
import vectors { Vec3, vec3 }

fn aim_of_player(eye: Vec3<F64>, direction: Vec3<F64>, facing: Vec3<F64>) -> Aim {
  claim if succeeds { result.is_in_world(16) }

  Aim.checked(eye, direction, vec3(0.0, 1.0, 0.0), 80.0, 80.0, edge: 16) catch :up_along_direction {
    Aim.checked(eye, direction, facing, 80.0, 80.0, edge: 16)
  }
}

fn main() {
  (culler, view) = (Culler.new(), Region.around(Chunk(0, 0, 0), 2))
  (eye, facing) = (vec3(8.0, 8.0, 8.0), vec3(1.0, 0.0, 0.0))
  for direction in [vec3(0.0, -1.0, 0.0), vec3(0.0, 0.0, 0.0)] {
    aim = aim_of_player(eye, direction, facing) catch mistake {
      // Here a game could keep its last aim, or draw the list for every direction.
      Console.print("refused: {mistake.name}")  // zero_direction
      continue
    }

    Console.print("{culler.aimed(aim, view, 16).size} of 125 chunks")  // 35, straight down
  }
}
```

| Mistake | What's wrong |
|-|-|
| `:not_finite` | A part of the eye, the direction or up is infinite, or isn't a number. |
| `:zero_direction`, `:zero_up` | It has a length of 0. |
| `:up_along_direction` | Up is exactly along or against the direction. Any difference is enough, however small. |
| `:bad_angle` | An angle isn't strictly between 0 and 180 degrees. |
| `:bad_reach` | The reach is negative, is infinite or isn't a number. For no limit, leave it out. |
| `:bad_edge` | The edge isn't from 1 to 64. |
| `:past_last_chunk` | With that edge, no chunk holds the eye. |

## Speed
**For a web game, build this package as Wasm, and not as JavaScript.** That's `--lib wasm` in place of `--lib js` or `--js`, and for a page that's written in Stet, see `stet doc BROWSER.wasm`. One game measured these:

| Job | Native | Wasm | JavaScript |
|-|-:|-:|-:|
| Loading a chunk of hillside | 0.2 µs | 4 µs | 940 µs |
| A walk | 18 µs | 83 µs | 1,600 µs |

Every other time in this section is for native code.

A chunk with an edge from 5 to 16 is flooded whole in vector registers, and any other a row at a time. The walk carries sight through 64 chunks at a time, and the list is written 16 at a time. These are the best of several runs on a shared Xeon server with four cores and AVX-512, with a view of 101,400 chunks of edge 16. Without AVX-512, a flood takes about twice as long, and the rest little longer.

`stet build bench/session.stet -o tmp/session && tmp/session` plays 20,000 frames over hills and through caves. Each frame edits three blocks and reads a list of about 65,000 chunks, and the session loads about 700,000 chunks from arrays of blocks.

| Part of a session | `load_all` and `look` | `load` and `visible_into` (`--plain`) |
|-|-:|-:|
| Loading and unloading | 190 ms | 410 ms |
| Editing and refreshing | 28 ms | 25 ms |
| Asking for the list | 55 ms | 1,150 ms |
| The game's own loop over the list | 230 ms | 200 ms |
| In all | 0.5 s | 1.8 s |

Loading mostly waits for your blocks to come from memory. `Cells.of` asks for them with x changing fastest and z slowest, and reads an array that's in that order about a third sooner than the benchmark's, where y is slowest.

Single calls are timed by `stet build bench/main.stet -o tmp/bench && tmp/bench`.

| Job | Time |
|-|-:|
| A walk on the surface, which lists about 66,000 chunks | 53 µs |
| A walk in the caves, which lists about 11,000 | 47 µs |
| A walk with nothing loaded, which lists them all | 47 µs |
| Refreshing a chunk of cave or hillside | 0.3 µs |
| Loading a chunk of random noise | 1.1 µs |

The same benchmark times aimed lists, with a camera that turns every frame. These are from an AMD EPYC server with AVX-512, and include making the `Aim`.

| Camera | Every direction | Aimed, 100 by 70 degrees | Aimed, 179 by 179 |
|-|-:|-:|-:|
| On the surface | 46 µs | 31 µs | 44 µs |
| In the caves | 42 µs | 17 µs | 28 µs |
| With nothing loaded | 28 µs | 36 µs | 51 µs |

The slowest case that's known is a camera outside the view that takes in nearly all of it while nothing is loaded. That takes 50 to 65 µs, which is up to 2.4 times as long as its walk for every direction.

Giving the cells of the camera's chunk, with an edge of 16, adds about 0.1 µs for open ground or a room, and 0.3 µs for random noise. In the benchmark's closed cellar it takes the list from 14,169 chunks in 20 µs to one in 0.8 µs. A long passage that keeps turning is slowest. A random one of about 1,300 cells added 12 µs, or 17 without AVX-512, and there may be slower ones. Any other edge is flooded a row at a time, which for an edge of 64 takes about 40 µs in open air, and from 250 µs to about 1 ms in noise or a maze.

For the benchmark's view, the records take about 0.25 MB and the list up to 1.2 MB. Records are kept in panels of 64 chunks along x by 16 along z, at 1,920 bytes each, so a chunk that's far from any other costs a whole panel. A chunk that has solid blocks but whose faces all connect has the same fifteen bits as an unloaded one. To tell them apart for a camera that's inside it, a panel that has any such chunk takes 128 bytes more. A `Cells<16>` is 512 bytes.

## What's proved
The proofs cover the tuned code itself, for every edge from 1 to 64, and for any view and camera.

**The list.** These hold of what `visible` and `visible_into` give, and of `seen()` just after a `look`, whatever changed before it. laws.stet states them.
- A chunk of the view that a line of sight reaches is listed. A line is any path through the faces of cells that starts in the camera's chunk, never doubles back along an axis, and is air until its last cell.
- A chunk of the view is listed if all that's between it and the camera is unloaded or outdated. Unloading or marking a chunk never shrinks the list.
- If you remove blocks from a chunk that's up to date, all that was listed stays listed, both while it's outdated and once it's loaded again.
- No chunk is listed twice or is outside the view, and they come from near to far, counted in steps along the axes.
- The list has no more than it should: just the chunks that a walk can reach through their links without doubling back, as core/sight.stet defines that.

**An aimed list.** These hold of what `aimed` and `aimed_into` give. The proofs start once the package has worked out which chunks are in the field, which chunk holds the eye, and which cells the eye touches. Working those out is only tested, so the promise that nothing on screen is left out rests partly on tests.
- A chunk of the view is listed if a line of sight reaches it along a straight line from the camera's chunk, through no chunk of the view that's outside the field. Unloaded and outdated chunks don't stop such a line.
- It has no chunk that `visible` lacks for the same camera's chunk and view, and none that's outside the field, apart from the camera's own.
- For any one aim, unloading or marking a chunk never shrinks it, and removing blocks loses nothing, as above.
- No chunk is listed twice or is outside the view, and they come from near to far.
- It has just the chunks that a walk can reach within the two limits, as core/sight.stet defines them.

**With the camera's cells.** The rules of an aimed list hold for `aimed_with_cells` and `aimed_with_cells_into` too, except that a line of sight has to start in a cell that the eye touches, and the walk may leave the camera's chunk by fewer faces.
- A line may start in any of those cells. If it goes straight out by a wall of the chunk that the eye is on, that cell needn't be air.
- Once that chunk is loaded with the cells that you give, sight leaves it by exactly the faces that the eye is on or that its air touches, as core/pockets.stet defines that. While it's unloaded or outdated, sight leaves by all six.
- If that chunk is in the view, it's listed, and so is each neighbor in the view and the field that's behind one of those faces. No other neighbor is.
- Giving cells never adds a chunk, whatever they are, and takes none away if the camera is outside the view.

**The records.**
- `Cells.of`, `of_rows`, `air` and `solid` make just the cells that you ask for, and `set_solid` changes just one.
- A flood links two faces exactly if a pocket of air touches both, as core/pockets.stet defines that. It never allocates or panics.
- `load` and `load_all` leave each chunk up to date, with the links of the cells that it was given.
- After a refresh, each chunk that was outdated has the links of the cells that it was given, or is open if it got none. Only a refresh that fails leaves any outdated.
- A chunk's record is open at first, once it's unloaded, and for as long as it's outdated.
- No call changes the record of any other chunk, and a look changes none.

**The rest.**
- `Aim.checked` never panics. What it gives is the same aim as `Aim(…)`, and meets all that the aimed lists require for that edge.
- `Chunk.containing` finds the right chunk, at negative coordinates too, and each way to make a `Region` gives just the chunks that it should.
- Every loop ends, and no index or sum goes out of range. `stet add` still mentions one loop, since only the claims show that it ends. It also counts two calls of `panic`. One is proved never to be reached, and the other needs a view of 2^56 chunks.

### Where the proofs stop
- They count on your game to give each chunk's true cells, and to mark it whenever they change. That goes for the cells that you give with an aim too, and every call has to use the same edge. Nothing checks any of this, and a mistake can hide chunks that are in plain sight.
- A line that slips exactly between two blocks that touch along an edge, or at a corner, isn't a line of sight. That goes for an eye that's exactly on an edge or a corner of its chunk too. If it looks diagonally away, and the neighbors there are all rock, the chunk beyond is left out, with the cells or without.
- What `of`, `of_rows`, `load_all` and `refresh` store is proved for a function of yours that only reads. For one that also changes something, which `load_all` doesn't accept, it's only tested.
- That removing a block loses nothing is proved in parts for every edge. The whole sequence of digging, marking, loading and asking is proved for an edge of 16, and with the camera's cells, only for a block in the camera's own chunk.
- They're about calls that return. Running out of memory ends the program, and a huge view can do that even if its list would be short, unless an aim's reach cuts it down.

The proofs' steps are in core/proofs, and in the `prove`, `proof`, `spec` and `invariant` lines of the code. None of them runs, and nor does a `ProofOnly` value. `stet doc core/walk.stet --code` prints a file without them. proved.stet is what has each generic function proved for every edge.

## What's only tested
- That a straight line is such a path of cells. Exact lines are traced through random worlds of blocks, with edges of 4, 5, 9 and 16, and in a view that's 141 chunks long.
- That an aim's field has each chunk that touches the pyramid within the reach, and none that misses by a tenth of a cell plus a thousandth of its distance. It's compared with a plain version (trial/aims.stet) near the eye and out to the ends of the world, with extreme lengths and angles, and with an up that's almost along the direction. Exact lines that graze the pyramid's edges are traced through worlds of blocks.
- That the camera's chunk is the one that holds the eye, and which cells and walls the eye touches. Exact lines are traced through rock from eyes on the walls, edges and corners of cells and chunks.
- That an aim's mistakes panic, that `Aim.checked` names each one, and that it refuses no other aim.
- Moving the world, the view and the eye by whole chunks moves an aimed list, with the cells or without, and doesn't even change the order of its ties.
- With a reach, a view of the whole world is listed at once, and a huge one from far outside it.
- That real builds do what the code says, with real vectors and several cores. With and without AVX-512, they're compared with a plain flood for nine edges, both whole and from an eye, and with a plain walk, aimed and not, for 160 views (trial/), and they give the benchmark's checksum from before the package was tuned.
- A refresh reads each outdated chunk once, and no other. If it fails, it stops there.
- `Cells.of` and `of_rows` ask for each cell or row once, with z changing slowest.
- A look keeps its list when nothing that matters has changed.
- `seen()` is empty at first and stays as it is until the next look, and its ties come in the same order as those of `visible`.
- A full panel of records takes fifteen bits a chunk, and a panel is freed once all its chunks are open. Its 128 further bytes are freed once the chunks that needed them are unloaded.
- A program can add the package, release the examples above, and compile the demo and the benchmarks. One that has `must only panic explicitly` can be released with numbers that it only learns as it runs, in each call that requires something. `sh slow/engine.sh` tries that, and `stet test` doesn't run it.

The plain flood and walks in trial/model.stet were written apart from the definitions that the proofs use, so the tests that compare with them check those definitions too.

A caller's mistake panics, unless the compiler refuses it first: an edge or a cell that's out of range, a cell of the world that's past the last chunk, a negative radius, heights in the wrong order, or asking whether a face connects to itself. So does each mistake in an aim that's listed above, unless you make it with `Aim.checked`.
