# caveculler

This Stet package tells a block game which chunks can't be seen through solid ground, so that the game needn't draw the caves under the player's feet. A *chunk* is a cube of cells, and its *edge* is how many cells it has along each side, from 1 to 64.

The culler floods each chunk's air once, and keeps fifteen bits that say which pairs of its faces connect. Each frame it walks outward from the camera through those connections, never doubling back along an axis, and lists the chunks that may be visible. A list may have chunks that turn out to be hidden.

## Getting started
Add the package to your program with `stet add PATH/TO/THIS/FOLDER game/caveculler`. Your first `stet release` then takes a minute or two, since it proves some of the package's claims again.

Load each chunk's cells, and then look from the camera's chunk at a *view*, which is the box of chunks that you might draw.

```stet
import game/caveculler { Cells, Chunk, Culler, Region }

fn main() {
  // The ground is three chunks of rock. The sky above it needn't be loaded.
  var culler = Culler.new()
  for y in -3..0 { culler.load(Chunk(0, i32(y), 0), Cells<16>.solid()) }

  // The camera is in cell (8, 2, 8), just above the ground.
  camera = Chunk.containing(8, 2, 8, 16)
  culler.look(camera, Region.between(Chunk(0, -3, 0), Chunk(0, 0, 0)))
  for chunk in culler.seen() { Console.print("draw y = {chunk.y}") }
}
```

This prints `draw y = 0` and `draw y = -1`, and leaves out the two chunks that are buried. Every list goes from near to far, counted in steps from the camera's chunk as |dx| + |dy| + |dz|. For a picture of what's culled in some hills and caves, run `stet build demo/main.stet -o tmp/demo && tmp/demo`.

### Keeping the culler up to date
A chunk that's unloaded or outdated is *open*, which means that it hides nothing. It's still listed if sight reaches it.

| Call | What it does |
|-|-|
| `Cells<n>.of((x, y, z) => is_solid)` | It makes a chunk's cells from your blocks, for an edge of n. `of_rows` takes a bitmask of air for each row instead. |
| `culler.load(chunk, cells)` | It floods the cells, and doesn't keep them. |
| `culler.load_all(chunks, cells_of)` | It loads many chunks on all idle cores, so `cells_of` may only read. |
| `culler.mark_edited(chunk)` | It makes the chunk outdated. |
| `culler.refresh(cells_of)` | It floods each outdated chunk again. To spread that over several frames, `load` a few of `outdated_chunks()` in each. |
| `culler.unload(chunk)` | It forgets the chunk. |

`stet doc caveculler.stet` lists every call, and NOTES.md has the finer rules.

## Choosing a list
| Call | It lists | Choose it when |
|-|-|-|
| `look(camera, view)`, then `seen()` | What may be visible in every direction, from anywhere in the camera's chunk | You want the cheapest call, or you filter by the screen yourself. |
| `aimed(aim, view, edge)` | Just what the camera is pointed at | You want a list to draw as it comes, or you have several cameras. |
| `aimed_with_cells(aim, view, cells)` | The same, less what the camera's own chunk hides | Players go into rooms and cellars, and you have that chunk's cells at hand. |

**`look`** keeps its list, and only walks again for another camera or view, when a connection that matters has changed, or after dozens of chunks were loaded, unloaded or marked. In the benchmark's session, that's 20 times as quick as walking in every frame. It keeps only one list, so for a second camera use `visible`, which gives the same list without keeping it.

**`aimed`** walks on every call and changes nothing, so each player of a split screen can ask. Sight stays in the aim's *field*, which is the pyramid that has its tip at the eye, out to any *reach* that you give. From the benchmark's hills it lists 15,000 chunks where `look` lists 66,000, and each walk takes some tens of microseconds.

**`aimed_with_cells`** lets sight out of the camera's chunk only by the faces that the eye is exactly on, or that the air around the eye touches. The other lists let it out by all six. So a player who is shut in a cellar gets one chunk, where the benchmark's `aimed` gives 14,000. With an edge of 16, the cells usually add under a microsecond. A maze with an edge of 64 can add a millisecond.

`visible_into`, `aimed_into` and `aimed_with_cells_into` reuse a list of yours.

### Making an aim
An aim has the eye's position, a direction, an up, the full angles across and high in degrees, and an optional reach. The eye and the reach are in cells. `Aim(…)` panics at a mistake, and can't be released in a program that has `must only panic explicitly`. Use `Aim.checked` there, and wherever the numbers come from a player. It fails with an `AimMistake` that says what's wrong.

A player who looks straight down has no screen that (0, 1, 0) could be the top of, so this example gives the way that they face as up instead. Its claim lets the caller use the aim with no further test. Without one, test `aim.is_in_world(edge)` where you use the aim.

```stet
must only panic explicitly

import game/caveculler { Aim, Chunk, Culler, Region }
import vectors { Vec3, vec3 }

fn aim_of_player(eye: Vec3<F64>, direction: Vec3<F64>, facing: Vec3<F64>) -> Aim {
  claim if succeeds { result.is_in_world(16) }

  Aim.checked(eye, direction, vec3(0.0, 1.0, 0.0), 80.0, 80.0, edge: 16) catch :up_along_direction {
    Aim.checked(eye, direction, facing, 80.0, 80.0, edge: 16)
  }
}

fn main() {
  (culler, view) = (Culler.new(), Region.around(Chunk(0, 0, 0), 2))
  (eye, facing) = (vec3(8.0, 8.0, 8.0), vec3(1.0, 0.0, 0.0))
  for direction in [vec3(0.0, -1.0, 0.0), vec3(0.0, 0.0, 0.0)] {
    aim = aim_of_player(eye, direction, facing) catch mistake {
      // Here a game could keep its last aim, or draw the list for every direction.
      Console.print("refused: {mistake.name}")  // zero_direction
      continue
    }

    Console.print("{culler.aimed(aim, view, 16).size} of 125 chunks")  // 35, straight down
  }
}
```

## What your game has to get right
- **Give each chunk's true cells, mark it whenever they change, and use the same edge in every call.** Nothing checks this, and a mistake can hide chunks that are in plain sight. Only what blocks sight is solid, so glass, water and slabs aren't.
- **Give the same up that you draw the frame with,** or an aimed list may lack chunks that are on screen.
- **Keep the eye a little clear of its chunk's edges and corners.** An eye that's exactly on one doesn't see diagonally between neighbors that are all rock, in any list. That can happen to a camera that's stopped by both a wall and a ceiling, so stop it a little short, such as by a quarter of a cell. Touching just one of them is safe.
- **Don't give the cells for a camera that flies through rock.** An eye that's wholly in rock sees only its own chunk.
- **Refresh before you ask.** The cells make no difference while the camera's chunk is unloaded or outdated.
- **Ask again when the player zooms.** A narrower aim may list a chunk that a wider one lacks, though neither lacks one that's on its screen.
- **Give a view that fits in memory.** Unloaded chunks are open, so all of it may be listed, at 12 bytes a chunk. Even for a short list, time and memory go by the view, and running out of memory ends the program. With a reach they go by the part that's within reach, so then the view may be the whole world.
- **Expect a scattered chunk to cost about 2 KB.** Records are kept in panels of 64 chunks along x by 16 along z, so they're only tiny where chunks are near each other.
- **For a web game, build the package as Wasm, and not as JavaScript.** One game measured a walk as about 20 times slower in JavaScript, and loading as over 200 times slower. Use `--lib wasm`, or see `stet doc BROWSER.wasm`. The other times here are for native code.
- **Stay within each call's limits.** An edge or a cell that's out of range panics, unless the compiler refuses it first. So does a cell that's past the last chunk, a negative radius, heights in the wrong order, or asking whether a face connects to itself.

## What's proved
The proofs cover the tuned code itself, for every edge, view and camera. They're about calls that return, and assume that your game gives true cells. laws.stet states the rules of the lists.

**Every list**
- No chunk is listed twice or is outside the view, and they come from near to far.
- A list has just the chunks that a walk can reach without doubling back, as core/sight.stet defines that. For `seen()`, this holds just after a `look`, whatever changed before it.
- Unloading or marking a chunk never shrinks the list for any one camera or aim.
- Removing blocks from a chunk that's up to date loses nothing, either while it's outdated or once it's loaded again. That's proved in parts for every edge. The whole sequence of calls is proved for an edge of 16, and with the camera's cells, only for a block in the camera's own chunk.

**The list for every direction**
- It has each chunk of the view that a line of sight reaches. A line of sight is any path through the faces of cells that starts in the camera's chunk, never doubles back along an axis, and is air until its last cell.
- It has a chunk of the view if all that's between that chunk and the camera is open.

**An aimed list.** These proofs start once the package has worked out which chunks are in the field, which chunk holds the eye, and which cells the eye touches. That work is only tested, so the promise that nothing on screen is left out rests partly on tests.
- It has each chunk of the view that a straight line of sight reaches, through no chunk of the view that's outside the field. With the cells, the line has to start in a cell that the eye touches. Open chunks don't stop it.
- It has no chunk that the list for every direction lacks, and none that's outside the field but the camera's own.
- Giving cells never adds a chunk, whatever they are, and takes none away if the camera is outside the view.
- Once the camera's chunk is loaded with the cells that you give, sight leaves it by exactly the faces that the eye is on or that its air touches. While it's unloaded or outdated, sight leaves by all six.
- If that chunk is in the view, it's listed. A neighbor is then listed just if it's in the view and the field, and is behind one of those faces.

**The records**
- A flood connects two faces exactly if a pocket of air touches both, as core/pockets.stet defines that. It never allocates or panics.
- Loading or refreshing a chunk leaves it up to date, with the connections of the cells that it was given. One that a refresh gets no cells for is open. Only a refresh that fails leaves any chunk outdated.
- A chunk is open at first, once it's unloaded, and while it's outdated. No call changes the record of a chunk that it isn't about.
- Each way to make or change `Cells` gives just the cells that you ask for.
- Where you pass a function, these rules are proved for one that only reads, and are only tested for one that changes something.

**The rest**
- `Aim.checked` never panics. It gives the same aim as `Aim(…)`, which meets all that the aimed lists require for that edge.
- `Chunk.containing` and each way to make a `Region` give the right chunks.
- Every loop ends, and no index or sum goes out of range. `stet add` still mentions one loop, which only the claims show to end, and two calls of `panic`. One is never reached, and the other needs a view of 2^56 chunks.

## What's only tested
- A straight line is a line of sight, as the proofs define one. The tests trace exact lines through random worlds, also along the field's edges and from eyes on the walls and corners of cells.
- An aim's field has each chunk that touches the pyramid within the reach, and none that's well outside one of its planes. The right chunk and cells are found for the eye.
- An aim's mistakes panic, and `Aim.checked` names each one and refuses nothing else.
- Moving the world, the view and the eye by whole chunks only moves an aimed list.
- With a reach, a view of the whole world is listed at once.
- A refresh reads each outdated chunk once, and no other. `Cells.of` and `of_rows` ask for each cell or row once.
- A look keeps its list when nothing that matters has changed, and `seen()` stays as it is until the next look.
- A full panel takes fifteen bits a chunk, and its memory is freed once its chunks are unloaded.
- Real builds, with and without AVX-512, agree with a plain flood and a plain walk. Those were written apart from the proofs' definitions, so they check the definitions too.
- A game can add the package and be released, with `must only panic explicitly` or without. The examples above are released and run as they're shown.

## What's in each folder
caveculler.stet is all that a game can import. proved.stet has each generic function proved for every edge.

| Folder | What it's for |
|-|-|
| core/ | It has the floods, the walk and the definitions that they're proved against, with each module's tests beside it. |
| core/proofs/ | It has the steps of the proofs, which are written by hand and never run. `stet doc core/walk.stet --code` prints a module without its proofs. |
| proofs/ | `stet prove` saves the proofs here that took a long search. Commit them, and don't edit them. |
| tests/ | These Stet tests use only what a game can call. |
| test/ | These shell scripts check real builds and a game's release. `stet test --scripts` runs them. |
| trial/ | It has the plain versions and random inputs that the tests use, and the programs that the scripts build. |
| slow/ | Its script releases an engine that has `must only panic explicitly`, which is too slow for `stet test`. Run it with `sh slow/engine.sh`. |
| bench/, demo/ | They have the demo and two benchmarks. Build bench/main.stet to time single calls, or bench/session.stet to time 20,000 frames of play. |
