// Floods a chunk of any edge, a pocket at a time and a row at a time.

part proofs/row_flood, proofs/row_queue

import ./bits { is_set, spread_down, spread_up }
import ./cells { Cells, cube_of, is_row_of, max_edge }
import ./eye { Eye, corner_count }
import ./links { Face, Faces, Links, faces_of, has_face }
import ./pockets { Cube }
import ./points { Point, opposite }

// Finds which pairs of faces have a pocket of air that touches both.
internal fn links_by_rows<n>(cells: Cells<n>) -> Links {
  require 1 <= n <= max_edge
  claim cube_of(cells).has_links(result)

  var flood = Flood<n>.new(cells)
  flood_pockets(n, edit flood.dry, edit flood.seeds, edit flood.queue, proof_only(cube_of(cells)))
}

// Finds the faces that the eye's air touches.
internal inline fn faces_from_eye_by_rows<n>(cells: Cells<n>, eye: Eye) -> Faces {
  require 1 <= n <= max_edge, eye.x.cell < n, eye.y.cell < n, eye.z.cell < n
  claim every face: Face {
    has_face(result, face) == cube_of(cells).touches_from(eye, face)
  }

  var flood = Flood<n>.new(cells)
  flood_from_eye(
    n,
    edit flood.dry,
    edit flood.seeds,
    edit flood.queue,
    eye,
    proof_only(cube_of(cells)),
  )
}

data Flood<n> {
  // The air in each row that the flood hasn't reached.
  dry: [u64; n * n],
  // The cells in each row that it has reached, and has yet to spread from.
  seeds: [u64; n * n],
  // A ring of the rows that have seeds. None is there twice, and the row that's being spread from
  // isn't there at all, so the slot after the last is always free to write to.
  queue: [u16; n * n],
}

inline fn Flood.new<n>(cells: Cells<n>) -> Flood<n> {
  require 1 <= n <= max_edge
  claim every at in 0..n * n { is_row_of(cube_of(cells), at, result.dry[at]) }
  claim are_empty(result.seeds)

  Flood { dry: rows_of(cells), seeds: [0; n * n], queue: [0; n * n] }
}

inline fn rows_of<n>(cells: Cells<n>) -> [u64; n * n] {
  require 1 <= n <= max_edge
  claim every at in 0..n * n { is_row_of(cube_of(cells), at, result[at]) }

  var rows = [u64(0); n * n]
  for at in 0..n * n {
    invariant every done in 0..at { is_row_of(cube_of(cells), done, rows[done]) }

    rows[at] = cells.row(at)
  }

  rows
}

// The functions from here on take the edge as a number and a Flood's arrays as slices, so that one
// proof covers every edge. They're inline, so the edge is still a constant.

inline fn flood_pockets(
  n: Int,
  edit dry: [u64],
  edit seeds: [u64],
  edit queue: [u16],
  cube: ProofOnly<Cube>,
) -> Links {
  require 1 <= n <= max_edge, dry.size == n * n, seeds.size == dry.size, queue.size == dry.size
  proved require cube.edge == n and are_empty(seeds)
  proved require every at in 0..dry.size { is_row_of(cube, at, dry[at]) }
  claim cube.has_links(result)

  var links = Links.sealed()
  proof search_starts(cube, dry)
  for z in 0..n {
    for y in 0..n {
      row = z * n + y
      on_faces = on_faces_in_row(n, y, z)
      while (dry[row] & on_faces) != 0 {
        invariant are_empty(seeds)
          and is_searching(cube, dry, links)
          and is_searched(cube, dry, y, z)
        decreases dry_count(dry)

        starts = dry[row] & on_faces
        first = starts & (0 -% starts)
        spec before = dry
        touched = fill_pocket(n, edit dry, edit seeds, edit queue, row, first, cube)
        proof pocket_is_searched(cube, before, dry, links, touched, y, z)
        links = links.with_pocket(touched)
        if links == Links.open() { return links }
      }
    }
  }

  proof search_ends(cube, dry, links)
  links
}

// Floods each pocket that the eye touches, once, and returns the faces that they touch.
inline fn flood_from_eye(
  n: Int,
  edit dry: [u64],
  edit seeds: [u64],
  edit queue: [u16],
  eye: Eye,
  cube: ProofOnly<Cube>,
) -> Faces {
  require 1 <= n <= max_edge, dry.size == n * n, seeds.size == dry.size, queue.size == dry.size
  require eye.x.cell < n, eye.y.cell < n, eye.z.cell < n
  proved require cube.edge == n and are_empty(seeds)
  proved require every at in 0..dry.size { is_row_of(cube, at, dry[at]) }
  claim every face: Face { has_face(result, face) == cube.touches_from(eye, face) }

  var faces: Faces = 0
  proof eye_starts(cube, eye, dry)
  for number in 0..corner_count {
    // A cell that's already wet adds no face, since all of its pocket has been flooded.
    invariant is_flooded_from(cube, eye, number, dry, faces)

    (x, y, z) = eye.corner(number)
    (row, cell) = (z * n + y, u64(1) << x)
    proof one_cell_starts(cube, dry, x, y, z)
    if (dry[row] & cell) == 0 {
      proof corner_is_skipped(cube, eye, number, dry, faces)
      continue
    }

    spec before = dry
    touched = fill_pocket(n, edit dry, edit seeds, edit queue, row, cell, cube)
    proof corner_is_flooded(cube, eye, number, before, dry, faces, touched)
    faces |= touched
  }

  proof eye_ends(cube, eye, dry, faces)
  faces
}

// A pocket that links two faces touches one that isn't high_z, so only those are searched.
inline fn on_faces_in_row(n: Int, y: Int, z: Int) -> u64 {
  require 1 <= n <= max_edge
  claim every x in 0..n {
    has_bit(result, x) == (z == 0 or y == 0 or y == n - 1 or x == 0 or x == n - 1)
  }

  if z == 0 or y == 0 or y == n - 1 { u64.max_value() } else { 1 | (u64(1) << (n - 1)) }
}

// Floods the pocket that one cell is in, and returns the faces that it touches.
inline fn fill_pocket(
  n: Int,
  edit dry: [u64],
  edit seeds: [u64],
  edit queue: [u16],
  first_row: Size,
  cell: u64,
  cube: ProofOnly<Cube>,
) -> Faces {
  require 1 <= n <= max_edge, dry.size == n * n, seeds.size == dry.size, queue.size == dry.size
  require first_row < dry.size
  spec start = Point { x: cell.trailing_zeros(), y: first_row % n, z: first_row / n }
  proved require cube.edge == n and are_empty(seeds) and are_whole_pockets(cube, dry)
  proved require is_one_cell_of(cell, dry[first_row])
  claim are_empty(seeds) and dry_count(dry) < dry_count(old dry)
  claim is_filled(cube, old dry, dry, result) and cube.touches_just(start, result)
  claim not has(cube, dry, start)

  // These have a bit for each x, y and z that the pocket has a cell at.
  var xs: u64 = 0, ys: u64 = 0, zs: u64 = 0
  var head: u32 = 0, tail: u32 = 0
  proof queue_starts_empty(seeds, queue)
  sow(edit dry, edit seeds, edit queue, first_row, cell, edit tail)
  proof filling_starts(cube, old dry, old seeds, first_row, cell, dry, seeds, start)
  while head != tail {
    // The queue has each row that has seeds, once.
    invariant is_queue(seeds, queue, head, tail) and head <= tail

    // All that's wet is in the first cell's pocket, and only seeds have dry neighbors.
    invariant is_filling(cube, start, old dry, dry, seeds)

    // The three masks have each cell that has been spread from.
    invariant are_marked(cube, start, old dry, dry, seeds, xs, ys, zs)

    // Queuing a row wets a cell, so the loop ends, and head and tail never wrap.
    invariant tail >= 1 and tail + dry_count(dry) <= dry_count(old dry)
    decreases dry_count(old dry) - head

    row = Int(queue[Int(head) % queue.size])

    // A user's release has to prove each guard for its own edge, without the claims. So this is a
    // panic, which `links_of` proves is never reached.
    if row >= dry.size { panic("only rows are queued") }

    spec before = (dry, seeds)
    wet = spread_from(n, edit dry, edit seeds, edit queue, row, edit tail, proof_only(head))
    head = head +% 1

    (y, z) = (row % n, row / n)
    proof {
      filling_goes_on(cube, start, old dry, before.0, before.1, y, z, wet, dry, seeds)
      marking_goes_on(cube, start, old dry, before.0, before.1, y, z, wet, dry, seeds, xs, ys, zs)
    }

    xs |= wet
    ys |= u64(1) << y
    zs |= u64(1) << z
  }

  faces = faces_of(
    is_set(xs, 0),
    is_set(xs, n - 1),
    is_set(ys, 0),
    is_set(ys, n - 1),
    is_set(zs, 0),
    is_set(zs, n - 1),
  )
  proof {
    queue_ends_empty(seeds, queue, head)
    filling_ends(cube, start, old dry, dry, seeds, xs, ys, zs, faces)
  }

  faces
}

// Spreads the seeds of the row at the head of the queue along it, and from there to the four rows
// around it. Returns the cells that it wets in that row.
inline fn spread_from(
  n: Int,
  edit dry: [u64],
  edit seeds: [u64],
  edit queue: [u16],
  row: Size,
  edit tail: u32,
  head: ProofOnly<u32>,
) -> u64 {
  require 1 <= n <= max_edge, dry.size == n * n, seeds.size == dry.size, queue.size == dry.size
  require row < dry.size
  proved require is_queue(seeds, queue, head, tail) and head < tail and row == queued(queue, head)
  proved require tail + dry_count(dry) <= max_edge * dry.size
  claim is_queue(seeds, queue, head + 1, tail)
  claim old tail <= tail and tail + dry_count(dry) <= old tail + dry_count(old dry)
  claim is_step(n, old dry, old seeds, row % n, row / n, result, dry, seeds)

  wet = spread_in_row(replace(edit seeds[row], 0), dry[row], n)
  proof {
    queue_pops(old seeds, seeds, queue, head, tail)
    drying_counts(dry, row, wet)
  }

  dry[row] &= ~wet

  // At a face, the row stands in for its missing neighbor. Its wet cells aren't dry any more, so
  // that does nothing, and it saves a branch that's hard to predict.
  (y, z) = (row % n, row / n)
  (below, above) = (if y > 0 { row - 1 } else { row }, if y < n - 1 { row + 1 } else { row })
  (behind, ahead) = (if z > 0 { row - n } else { row }, if z < n - 1 { row + n } else { row })
  spec first = (dry, seeds)
  proof sowing_goes_on(first.0, first.1, row, [], wet, dry, seeds, below)
  sow(edit dry, edit seeds, edit queue, below, wet, edit tail)
  proof sowing_goes_on(first.0, first.1, row, [below], wet, dry, seeds, above)
  sow(edit dry, edit seeds, edit queue, above, wet, edit tail)
  proof sowing_goes_on(first.0, first.1, row, [below, above], wet, dry, seeds, behind)
  sow(edit dry, edit seeds, edit queue, behind, wet, edit tail)
  proof sowing_goes_on(first.0, first.1, row, [below, above, behind], wet, dry, seeds, ahead)
  sow(edit dry, edit seeds, edit queue, ahead, wet, edit tail)
  proof sowing_is_a_step(
    n,
    old dry,
    old seeds,
    y,
    z,
    wet,
    [below, above, behind, ahead],
    dry,
    seeds,
  )
  wet
}

// Spreads seeds both ways, for as far as the row is dry.
inline fn spread_in_row(seeds: u64, dry: u64, n: Int) -> u64 {
  require 1 <= n <= max_edge
  claim if is_narrow(seeds, n) { is_row_spread(seeds, dry, result) }

  (up, down) = (spread_up(seeds, dry), spread_down(seeds, dry, n))
  proof if is_narrow(seeds, n) { both_ways_are_a_spread(seeds, dry, up, down) }
  up | down
}

// Turns those of the cells that are dry air into seeds, and queues their row if it isn't queued.
inline fn sow(
  edit dry: [u64],
  edit seeds: [u64],
  edit queue: [u16],
  row: Size,
  cells: u64,
  edit tail: u32,
) {
  require row < dry.size <= max_edge * max_edge, seeds.size == dry.size, queue.size == dry.size
  spec sown = (old dry)[row] & cells
  proved require tail <= max_edge * dry.size
  claim dry == (old dry).with_item_at(row, (old dry)[row] & ~cells)
  claim seeds == (old seeds).with_item_at(row, (old seeds)[row] | sown)
  claim tail == old tail + Int(sown != 0 and (old seeds)[row] == 0)
  claim tail + dry_count(dry) <= old tail + dry_count(old dry)
  claim every head: Int {
    if is_queue(old seeds, old queue, head, old tail) and (old seeds).has(0) {
      is_queue(seeds, queue, head, tail)
    }
  }

  reached = dry[row] & cells
  proof drying_counts(dry, row, cells)
  dry[row] &= ~cells
  queue[Int(tail) % queue.size] = u16(row)
  tail = tail +% u32(Int((reached != 0) & (seeds[row] == 0)))
  seeds[row] |= reached
  prove every head: Int {
    if is_queue(old seeds, old queue, head, old tail) and (old seeds).has(0) {
      is_queue(seeds, queue, head, tail)
    }
  } by {
    queue_pushes(old seeds, old queue, head, old tail, row, seeds, queue, tail)
  }
}
