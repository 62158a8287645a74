// This file is only here for its proofs, and the package's users can't import it.
//
// A generic function is proved for the sizes and closures that something gives it. So these calls
// give each one every edge, and closures that look their answers up in tables. A proof covers
// whatever such a table holds, and so any function that only reads.

import ./caveculler { Aim, Cells, Chunk, Culler, Region }

pub fn call_with_every_edge(aim: Aim, view: Region) {
  call_with_eight_edges<1>(aim, view)
  call_with_eight_edges<9>(aim, view)
  call_with_eight_edges<17>(aim, view)
  call_with_eight_edges<25>(aim, view)
  call_with_eight_edges<33>(aim, view)
  call_with_eight_edges<41>(aim, view)
  call_with_eight_edges<49>(aim, view)
  call_with_eight_edges<57>(aim, view)
}

fn call_with_eight_edges<first>(aim: Aim, view: Region) {
  call_with_edge<first>(aim, view)
  call_with_edge<first + 1>(aim, view)
  call_with_edge<first + 2>(aim, view)
  call_with_edge<first + 3>(aim, view)
  call_with_edge<first + 4>(aim, view)
  call_with_edge<first + 5>(aim, view)
  call_with_edge<first + 6>(aim, view)
  call_with_edge<first + 7>(aim, view)
}

fn call_with_edge<n>(aim: Aim, view: Region) {
  make_cells<n>(Map(), Set())
  load_cells<n>(Map(), Cells<n>.solid(), Set()) catch _ {}
  if aim.is_in_world(n) {
    _ = Culler.new().aimed_with_cells(aim, view, Cells<n>.solid())
  }
}

fn make_cells<n>(rows: Map<(Int, Int), u64>, solids: Set<(Int, Int, Int)>) {
  _ = Cells<n>.of_rows((y, z) => rows.get((y, z)) else 0)
  _ = Cells<n>.of((x, y, z) => solids.has((x, y, z)))
  var cells = Cells<n>.air()
  cells.set_solid(0, 0, 0, true)
  _ = cells.is_solid(0, 0, 0)
}

data Unreadable {}

fn load_cells<n>(world: Map<Chunk, Cells<n>>, elsewhere: Cells<n>, unreadable: Set<Chunk>) {
  var culler = Culler.new()
  culler.load_all([], chunk => world.get(chunk) else elsewhere)
  culler.refresh(chunk => if unreadable.has(chunk) { fail Unreadable {} } else { world.get(chunk) })
}
