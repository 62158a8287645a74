// The list that `look` keeps has to be the one that a new walk would give, whatever came before.

import caveculler { Cells, Chunk, Culler, Region }
import random { Rng }
import ../trial/inputs { any_chunk, noise }

fn any_noise(edit rng: Rng) -> Cells<3> {
  air_percent = rng.between(0, 60)
  noise<3>(edit rng, air_percent)
}

fn near_origin(radius: Int) -> Region { Region.around(Chunk(0, 0, 0), i32(radius)) }

fn change_a_chunk(edit culler: Culler, edit rng: Rng) {
  chunk = any_chunk(edit rng, near_origin(rng.between(1, 3)))
  match rng.below(8) {
    0 => culler.unload(chunk)
    1 => culler.mark_edited(chunk)
    2 => culler.refresh(_ => if rng.chance(0.9) { some(any_noise(edit rng)) } else { none })
    else => culler.load(chunk, any_noise(edit rng))
  }
}

test "after any changes, a look sees what a new walk does" (seed: Int) {
  var rng = random.new(seed), culler = Culler.new()
  var camera = Chunk(0, 0, 0), view = Region.around(camera, 2)
  for _ in 0..150 {
    // Most frames change a chunk or two, and a few change more than are kept track of.
    changes = if rng.chance(0.03) { 400 } else { rng.below(3) }
    for _ in 0..changes { change_a_chunk(edit culler, edit rng) }
    if rng.chance(0.05) { camera = any_chunk(edit rng, near_origin(rng.between(1, 3))) }
    if rng.chance(0.03) { view = Region.around(any_chunk(edit rng, near_origin(1)), 2) }

    culler.look(camera, view)
    expect culler.seen() == culler.visible(camera, view)
  }
}

// One chunk thick, so that most of what's changed is in sight and decides what's behind it.
test "so it does in a long view, after each way to change a chunk" (seed: Int) {
  var rng = random.new(seed), culler = Culler.new()
  view = Region.between(Chunk(-70, 0, 15), Chunk(70, 0, 16))
  var camera = Chunk(0, 0, 15)
  for _ in 0..100 {
    count = if rng.chance(0.05) { rng.between(60, 70) } else { 1 }
    chunks =
      List.filled_by(count, _ => Chunk(i32(rng.between(-72, 72)), 0, i32(rng.between(14, 17))))
    cells = if rng.chance(0.5) { Cells<3>.air() } else { any_noise(edit rng) }
    match rng.below(5) {
      0 => for chunk in chunks { culler.unload(chunk) }
      1 => for chunk in chunks { culler.mark_edited(chunk) }
      2 => for chunk in chunks { culler.load(chunk, cells) }
      3 => culler.load_all(chunks, _ => cells)
      else => culler.refresh(_ => some(cells))
    }

    if rng.chance(0.1) {
      camera = Chunk(i32(rng.between(-72, 72)), i32(rng.below(2)), 15)
    }

    if rng.chance(0.8) {
      culler.look(camera, view)
      expect culler.seen() == culler.visible(camera, view)
    }
  }
}

test "what's seen stays as it was until the next look" {
  (camera, wall) = (Chunk(0, 0, 0), Chunk(1, 0, 0))
  view = Region.between(camera, Chunk(2, 0, 0))
  var culler = Culler.new()
  expect culler.seen().is_empty()
  culler.look(camera, view)
  culler.load(wall, Cells<3>.solid())
  expect culler.seen().size == 3
  culler.look(camera, view)
  expect culler.seen() == [camera, wall]
  culler.mark_edited(wall)
  culler.look(camera, view)
  expect culler.seen().size == 3
}

test "a change that comes after too many to keep track of isn't missed" {
  (camera, wall) = (Chunk(0, 0, 0), Chunk(150, 0, 0))
  view = Region.between(camera, Chunk(200, 0, 0))
  var culler = Culler.new()
  culler.look(camera, view)
  for x in 1..=each(63, 64, 65, 100) { culler.load(Chunk(i32(x), 0, 0), Cells<3>.air()) }
  culler.load(wall, Cells<3>.solid())
  culler.look(camera, view)
  expect culler.seen().last() == wall
}
