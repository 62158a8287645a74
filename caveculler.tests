const rock = Cells<4>.solid()

fn sealed_row() -> Culler {
  var culler = Culler.new()
  for x in 0..3 { culler.load(Chunk(i32(x), 0, 0), rock) }
  culler
}

test "a chunk is open until it's loaded, while it's outdated, and once it's unloaded" {
  var culler = Culler.new()
  chunk = Chunk(-3, 7, 100)
  expect culler.links(chunk) == Links.open()
  culler.load(chunk, rock)
  expect culler.links(chunk) == Links.sealed()
  culler.mark_edited(chunk)
  expect culler.links(chunk) == Links.open()
  culler.refresh(_ => some(rock))
  expect culler.links(chunk) == Links.sealed()
  culler.unload(chunk)
  expect culler.links(chunk) == Links.open()
}

test "loading many chunks at once is like loading each in turn" (loads: List<(RowX, u8)>) {
  var together = sealed_row(), in_turn = sealed_row(), world = Map<Chunk, Cells<2>>()
  for (x, air) in loads {
    world[Chunk(x, 0, 0)] = Cells<2>.of_rows((y, z) => u64(air >> (z * 4 + y * 2)))
  }

  together.mark_edited(Chunk(1, 0, 0))
  in_turn.mark_edited(Chunk(1, 0, 0))
  (camera, view) = (Chunk(-1, 0, 0), Region.between(Chunk(0, 0, 0), Chunk(3, 0, 0)))
  together.look(camera, view)

  chunks = loads.map(((x, _)) => Chunk(x, 0, 0))
  together.load_all(chunks, chunk => world[chunk])
  for chunk in chunks { in_turn.load(chunk, world[chunk]) }
  for x in 0..3 {
    expect together.links(Chunk(i32(x), 0, 0)) == in_turn.links(Chunk(i32(x), 0, 0))
  }

  together.look(camera, view)
  expect together.seen() == in_turn.visible(camera, view)
  expect together.outdated_chunks() == in_turn.outdated_chunks()
}

// The claims of `refresh` say what's stored only for a function that changes nothing.
test "a refresh stores the cells that it's handed, by a function that uses them up" (
  airs: [u8; 3],
) {
  var refreshed = sealed_row(), loaded = Culler.new(), waiting = Map<Chunk, Cells<2>>()
  for x, air in airs {
    chunk = Chunk(i32(x), 0, 0)
    waiting[chunk] = Cells<2>.of_rows((y, z) => u64(air >> (z * 4 + y * 2)))
    loaded.load(chunk, waiting[chunk])
    refreshed.mark_edited(chunk)
  }

  chunks = waiting.keys()
  refreshed.refresh(chunk => waiting.swap_remove(chunk))
  expect waiting.is_empty() and refreshed.outdated_chunks().is_empty()
  expect chunks.all(chunk => refreshed.links(chunk) == loaded.links(chunk))
}

data DiskError {}

test "a refresh that fails leaves the rest outdated and open" {
  var culler = sealed_row()
  for x in 0..3 { culler.mark_edited(Chunk(i32(x), 0, 0)) }
  expect culler.refresh(chunk => if chunk.x == 1 {
    fail DiskError {}
  } else {
    some(rock)
  }) fails DiskError {}

  expect Set.of(culler.outdated_chunks()) == Set.of([Chunk(1, 0, 0), Chunk(2, 0, 0)])
  expect culler.links(Chunk(0, 0, 0)) == Links.sealed()
  expect culler.outdated_chunks().all(chunk => culler.links(chunk) == Links.open())
}

// With only three chunks, steps often name the same one.
type RowX = i32 where 0 <= it < 3
type Step = load(RowX) | unload(RowX) | mark_edited(RowX) | refresh | refresh_without(RowX)
type State = unloaded | current | outdated

test "only current chunks block, and only outdated ones are refreshed" (steps: List<Step>) {
  var culler = sealed_row(), model = [State.current; 3]
  for step in steps {
    match step {
      :load(x) => {
        culler.load(Chunk(x, 0, 0), rock)
        model[x] = :current
      }
      :unload(x) => {
        culler.unload(Chunk(x, 0, 0))
        model[x] = :unloaded
      }
      :mark_edited(x) => {
        culler.mark_edited(Chunk(x, 0, 0))
        model[x] = :outdated
      }
      :refresh | :refresh_without(_) => {
        missing = if step is :refresh_without(x) { Int(x) } else { -1 }
        var reads = [0; 3]
        culler.refresh(chunk => {
          reads[chunk.x] += 1
          if chunk.x == missing { none } else { some(rock) }
        })

        for x in 0..3 {
          expect reads[x] == Int(model[x] == :outdated)
          if model[x] == :outdated {
            model[x] = if x == missing { :unloaded } else { :current }
          }
        }
      }
    }

    for x, state in model {
      chunk = Chunk(i32(x), 0, 0)
      expect culler.links(chunk) == if state == :current { Links.sealed() } else { Links.open() }
      expect culler.outdated_chunks().count(each => each == chunk) == Int(state == :outdated)
    }
  }
}

test "only a porous chunk takes more than its links, and only until it's unloaded" {
  var culler = sealed_row()
  (sky, porous) = (Chunk(0, 1, 0), Chunk(0, 2, 0))
  culler.load(sky, Cells<4>.air())
  culler.load(porous, Cells<4>.of((x, y, z) => (x, y, z) == (1, 1, 1)))
  expect [sky, porous, Chunk(0, 0, 0)].filter(chunk => culler.once_porous.has(chunk)) == [porous]
  if each(false, true) { culler.load(porous, rock) }
  culler.unload(porous)
  expect not culler.once_porous.has(porous)
}
