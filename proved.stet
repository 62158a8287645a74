// This file is only here for its proofs, and the package's users can't import it.
//
// A generic function is proved for the sizes and closures that something gives it. So these calls
// give each one every edge, and closures that look their answers up in tables. A proof covers
// whatever such a table holds, and so any function that only reads.

import ./caveculler { Cells, Chunk, Culler }

pub fn call_with_every_edge() {
  call_with_eight_edges<1>()
  call_with_eight_edges<9>()
  call_with_eight_edges<17>()
  call_with_eight_edges<25>()
  call_with_eight_edges<33>()
  call_with_eight_edges<41>()
  call_with_eight_edges<49>()
  call_with_eight_edges<57>()
}

fn call_with_eight_edges<first>() {
  call_with_edge<first>()
  call_with_edge<first + 1>()
  call_with_edge<first + 2>()
  call_with_edge<first + 3>()
  call_with_edge<first + 4>()
  call_with_edge<first + 5>()
  call_with_edge<first + 6>()
  call_with_edge<first + 7>()
}

fn call_with_edge<n>() {
  make_cells<n>(Map(), Set())
  load_cells<n>(Map(), Cells<n>.solid(), Set()) catch _ {}
}

fn make_cells<n>(rows: Map<(Int, Int), u64>, solids: Set<(Int, Int, Int)>) {
  _ = Cells<n>.of_rows((y, z) => rows.get((y, z)) else 0)
  _ = Cells<n>.of((x, y, z) => solids.has((x, y, z)))
  var cells = Cells<n>.air()
  cells.set_solid(0, 0, 0, true)
  _ = cells.is_solid(0, 0, 0)
}

data Unreadable {}

fn load_cells<n>(world: Map<Chunk, Cells<n>>, elsewhere: Cells<n>, unreadable: Set<Chunk>) {
  var culler = Culler.new()
  culler.load_all([], chunk => world.get(chunk) else elsewhere)
  culler.refresh(chunk => if unreadable.has(chunk) { fail Unreadable {} } else { world.get(chunk) })
}
