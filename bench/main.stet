// Times the package on a view of 65 by 24 by 65 chunks, each of 16 cells along an edge.

import caveculler { Aim, Cells, Chunk, Culler, Region }
import random
import vectors { vec3 }
import extra/timing
import ../demo/terrain { Terrain, edge }

fn main() {
  view = Region.around(Chunk(0, 0, 0), 32).with_heights(-12, 11)
  world = Terrain(view, 4000)

  var culler = Culler.new()
  start = Clock.monotonic()
  for chunk, cells in world.chunks { culler.load(chunk, cells) }
  Console.print("loaded {world.chunks.size} chunks of ground in {Clock.monotonic() - start}")

  unloaded = Culler.new()
  (on_surface, in_caves) = (cameras_at(1), cameras_at(-6))
  Console.print("from the surface, {culler.visible(on_surface[0], view).size} chunks are listed")
  Console.print("from underground, {culler.visible(in_caves[0], view).size}")
  Console.print("with nothing loaded, {unloaded.visible(on_surface[0], view).size}")
  aimed = culler.aimed(aim_from(on_surface[0], 100.0, 70.0), view, edge)
  Console.print("aimed from the surface, {aimed.size}")

  // The eye is in the middle of a chunk that's level with the hills.
  buried = Chunk(0, 0, 0)
  inside = aim_from(buried, 100.0, 70.0)
  rooms = [("closed cellar", cellar(false)), ("open cellar", cellar(true))].map(((name, cells)) => {
    var with_room = copy culler
    with_room.load(buried, cells)
    without = with_room.aimed(inside, view, edge)
    given = with_room.aimed_with_cells(inside, view, cells)
    Console.print("aimed from the {name}, {without.size}, and {given.size} with its cells")
    (name, cells, with_room)
  })

  Console.print("")

  mixed = world.chunks.filter((_, cells) => cells != Cells<edge>.solid()).keys().first_items(4000)
  var rng = random.new(1)
  speckled = List.filled_by(64, _ => Cells<edge>.of((_, _, _) => rng.chance(0.72)))

  everywhere = Region.around(Chunk(0, 0, 0), i32.max_value()).with_heights(-12, 11)
  var listed = List<Chunk>(), edited = copy culler
  report = timing.run((edit bench) => {
    for (name, cameras) in [("surface", on_surface), ("underground", in_caves)] {
      bench.time("frame, {name}", timing.inputs(cameras), camera => {
        culler.visible_into(camera, view, edit listed)
        listed.size
      })
    }

    bench.time("frame, nothing loaded", timing.inputs(on_surface), camera => {
      unloaded.visible_into(camera, view, edit listed)
      listed.size
    })

    for (across, high) in [(100.0, 70.0), (179.0, 179.0)] {
      name = "aimed {across} by {high}"
      bench.time("{name}, surface", timing.inputs(on_surface), camera => {
        culler.aimed_into(aim_from(camera, across, high), view, edge, edit listed)
        listed.size
      })

      bench.time("{name}, underground", timing.inputs(in_caves), camera => {
        culler.aimed_into(aim_from(camera, across, high), view, edge, edit listed)
        listed.size
      })

      bench.time("{name}, nothing loaded", timing.inputs(on_surface), camera => {
        unloaded.aimed_into(aim_from(camera, across, high), view, edge, edit listed)
        listed.size
      })
    }

    for (name, cells, with_room) in rooms {
      bench.time("aimed, {name}", timing.inputs([inside]), aim => {
        with_room.aimed_into(aim, view, edge, edit listed)
        listed.size
      })

      bench.time("aimed, {name}, with its cells", timing.inputs([inside]), aim => {
        with_room.aimed_with_cells_into(aim, view, cells, edit listed)
        listed.size
      })
    }

    bench.time("aimed, endless view with a reach", timing.inputs(on_surface), camera => {
      culler.aimed_into(
        aim_from(camera, 100.0, 70.0, 32.0 * F64(edge)),
        everywhere,
        edge,
        edit listed,
      )
      listed.size
    })

    bench.time(
      "frame, surface, new list",
      timing.inputs(on_surface),
      camera => culler.visible(camera, view).size,
    )
    bench.time("refresh a cave or hillside", timing.inputs(mixed), chunk => {
      edited.mark_edited(chunk)
      edited.refresh(outdated => world.chunks.get(outdated))
      edited.links(chunk)
    })

    bench.time("load random noise", timing.inputs(speckled), cells => {
      edited.load(Chunk(0, 0, 0), cells)
      edited.links(Chunk(0, 0, 0))
    })
  })

  Console.print(report.text())
}

// A room under two layers of sky. A shaft through the whole chunk opens it to every face.
fn cellar(has_shaft: Bool) -> Cells<edge> {
  Cells<edge>.of((x, y, z) => {
    is_room = [x, y, z].all(at => (at - edge / 2).abs() <= 1)
    is_shaft = has_shaft and x == edge / 2 and z == edge / 2
    not (is_room or is_shaft or y >= edge - 2)
  })
}

fn cameras_at(y: i32) -> List<Chunk> {
  List.filled_by(64, at => Chunk(i32(at % 8), y, i32(at / 8)))
}

// From the middle of a chunk, and a little downward. Each camera has turned another way.
fn aim_from(camera: Chunk, degrees_across: F64, degrees_high: F64, reach: F64? = none) -> Aim {
  eye = vec3(F64(camera.x) + 0.5, F64(camera.y) + 0.5, F64(camera.z) + 0.5) * F64(edge)
  heading = F64(camera.x + 8 * camera.z)
  direction = vec3(heading.cos(), -0.2, heading.sin())
  Aim(eye, direction, vec3(0.0, 1.0, 0.0), degrees_across, degrees_high, reach)
}
