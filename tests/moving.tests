// Moving the world, the view and the eye by whole chunks moves an aimed list, and changes nothing
// else about it, not even the order of its ties.

import caveculler { Cells, Chunk, Culler, Region }
import random { Rng }
import vectors { vec3 }
import ../trial/aims { PlainAim, any_aim }
import ../trial/inputs { any_chunk }

// Its chunks are given from the low corner of its view.
data Setting {
  high: Chunk,
  world: List<(Chunk, Cells<3>)>,
  aims: List<PlainAim>,
  camera_cells: Cells<3>,
}

// The lists for each aim with the view's corner at some chunk, moved back. They're without the
// camera's cells, and then with them.
fn Setting.lists_at(self, corner: Chunk) -> List<List<Chunk>> {
  var culler = Culler.new()
  for (chunk, cells) in @world { culler.load(moved(chunk, corner), cells) }
  view = Region.between(corner, moved(@high, corner))
  offset = vec3(F64(corner.x), F64(corner.y), F64(corner.z)) * 3.0
  aims = @aims.map(plain => PlainAim { ..plain, eye: plain.eye + offset }.aim())
  var lists = aims.map(aim => culler.aimed(aim, view, 3))
  for aim in aims {
    culler.load(aim.camera(3), @camera_cells)
    lists.push(culler.aimed_with_cells(aim, view, @camera_cells))
  }

  lists.map(listed => listed.map(at => Chunk(at.x - corner.x, at.y - corner.y, at.z - corner.z)))
}

fn moved(chunk: Chunk, by: Chunk) -> Chunk { Chunk(chunk.x + by.x, chunk.y + by.y, chunk.z + by.z) }

fn Setting.new(edit rng: Rng, high: Chunk, loaded: Size) -> Setting {
  view = Region.between(Chunk(0, 0, 0), high)
  world = List.filled_by(loaded, _ => {
    (any_chunk(edit rng, view), Cells<3>.of((_, _, _) => rng.chance(0.7)))
  })

  aims = List.filled_by(4, _ => any_aim(edit rng, any_chunk(edit rng, view), 3))
  Setting { high, world, aims, camera_cells: Cells<3>.of((_, _, _) => rng.chance(0.5)) }
}

fn Setting.is_the_same_anywhere(self, edit rng: Rng) -> Bool {
  (first, last) = (i32.min_value(), i32.max_value())
  expected = @lists_at(Chunk(0, 0, 0))
  corners = [
    any_chunk(edit rng, Region.between(Chunk(-64, -2, -16), Chunk(64, 2, 16))),
    Chunk(first, first, first),
    Chunk(last - @high.x, last - @high.y, last - @high.z),
  ]
  corners.all(corner => @lists_at(corner) == expected)
}

test "an aimed list is the same anywhere in the world" (seed: Int) {
  var rng = random.new(seed)
  high = [Chunk(8, 8, 8), Chunk(150, 3, 5), Chunk(20, 3, 40)][rng.below(3)]
  expect Setting(edit rng, high, [0, 20, 400][rng.below(3)]).is_the_same_anywhere(edit rng)
}

test "so it is in a view that's higher or deeper than a box of the listing" {
  var rng = random.new(each(1, 2))
  high = each(Chunk(2, 8300, 1), Chunk(2, 1, 8300))
  wide_open = PlainAim {
    eye: vec3(4.5, 4.5, 4.5),
    direction: vec3(0.0, 1.0, 1.0),
    up: vec3(1.0, 0.0, 0.0),
    degrees_across: 179.0,
    degrees_high: 179.0,
  }

  setting = Setting { ..Setting(edit rng, high, 3), aims: [wide_open] }
  expect setting.lists_at(Chunk(0, 0, 0))[0].any(at => max(at.y, at.z) > 8192)
  expect setting.is_the_same_anywhere(edit rng)
}
