// Times a game's session: a camera travels over hills and down through caves for 20,000 frames, in
// a view of 65 by 24 by 65 chunks. Each frame edits a few blocks, and reads the visible list.
//
// With --plain, it calls `load` and `visible_into` in place of `load_all` and `look`.

import caveculler { Chunk, Culler, Region }
import random
import ./world { Block, Cell, World, air, edge, highest, lowest, nearest, rock, surface_at }

const sessions = 3
const frames = 20_000
const edits_per_frame = 3

table Part   | title: Str {
  loading    | "loading and unloading"
  refreshing | "editing and refreshing"
  listing    | "asking for the list"
  reading    | "reading the list"
}

type Stopwatch { since: MonotonicTime, totals: [Duration; 4] = [0s; 4] }

// Charges the time since the last lap to a part of the session.
fn Stopwatch.lap(edit self, part: Part) {
  now = Clock.monotonic()
  @totals[Int(part)] += now - replace(edit @since, now)
}

// The checksum doesn't depend on the order of a list, since ties come in no promised order.
type Tally { listed: Int = 0, checksum: i32 = 0 }

fn Tally.read(edit self, chunks: [Chunk]) {
  var sum: i32 = 0
  for chunk in chunks { sum = sum +% (chunk.x ^ chunk.y ^ chunk.z) }
  @listed += chunks.size
  @checksum = @checksum *% 31 +% sum
}

fn main() {
  is_plain = Env.args().any(arg => arg == "--plain")
  var world = World.new(), tally = Tally {}
  path = List.filled_by(frames, camera_at)
  var stopwatch = Stopwatch { since: Clock.monotonic() }
  for _ in 0..sessions { play(edit world, path, is_plain, edit tally, edit stopwatch) }

  Console.print("{tally.listed / (sessions * frames)} chunks a frame, checksum {tally.checksum}")
  var total = 0s
  for part in Part.all {
    Console.print("{part.title}: {stopwatch.totals[Int(part)].ms() / sessions} ms")
    total += stopwatch.totals[Int(part)]
  }

  Console.print("a session: {total.ms() / sessions} ms")
}

fn play(
  edit world: World,
  path: [Cell],
  is_plain: Bool,
  edit tally: Tally,
  edit stopwatch: Stopwatch,
) {
  var culler = Culler.new(), view = view_from(path[0].chunk()), own_list = List<Chunk>()
  var rng = random.new(2), replaced = List<(Cell, Block)>()
  load(edit culler, world, chunks_of(view, none), is_plain)
  stopwatch.lap(:loading)

  for camera in path {
    last_view = replace(edit view, view_from(camera.chunk()))
    if view != last_view {
      for chunk in chunks_of(last_view, view) { culler.unload(chunk) }
      load(edit culler, world, chunks_of(view, last_view), is_plain)
      stopwatch.lap(:loading)
    }

    for _ in 0..edits_per_frame {
      cell = Cell {
        x: camera.x + rng.between(-6, 6),
        y: camera.y + rng.between(-6, 6),
        z: camera.z + rng.between(-6, 6),
      }

      replaced.push((cell, world.put(cell, if rng.chance(0.7) { air } else { rock })))
      culler.mark_edited(cell.chunk())
    }

    culler.refresh(chunk => some(world.cells(chunk)))
    stopwatch.lap(:refreshing)

    if is_plain {
      culler.visible_into(camera.chunk(), view, edit own_list)
    } else {
      culler.look(camera.chunk(), view)
    }

    stopwatch.lap(:listing)
    tally.read(if is_plain { own_list[..] } else { culler.seen() })
    stopwatch.lap(:reading)
  }

  // The next session starts from the same world.
  for (cell, block) in reverse replaced { world.put(cell, block) }
  stopwatch.since = Clock.monotonic()
}

fn load(edit culler: Culler, world: World, chunks: [Chunk], is_plain: Bool) {
  if is_plain {
    for chunk in chunks { culler.load(chunk, world.cells(chunk)) }
  } else {
    culler.load_all(chunks, chunk => world.cells(chunk))
  }
}

// The camera weaves along, and spends about half of its time under the ground.
fn camera_at(frame: Int) -> Cell {
  time = F64(frame)
  x = nearest(0.17 * time)
  z = nearest(300.0 * (time / 2100.0).sin())
  depth = nearest(max(0.0, -150.0 * (time / 800.0).sin()))
  Cell { x, y: surface_at(x, z) + 2 - depth, z }
}

fn view_from(camera: Chunk) -> Region { Region.around(camera, 32).with_heights(lowest, highest) }

// The chunks of a view that another view, of the same heights, doesn't have.
fn chunks_of(view: Region, other: Region?) -> List<Chunk> {
  var chunks = List<Chunk>()
  for z in view.low.z..=view.high.z {
    for x in view.low.x..=view.high.x {
      if other is some(region) and region.has(Chunk(i32(x), lowest, i32(z))) { continue }
      for y in lowest..=highest { chunks.push(Chunk(i32(x), i32(y), i32(z))) }
    }
  }

  chunks
}
