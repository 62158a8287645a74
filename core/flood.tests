import random
import ../trial/inputs { noise, with_passages }
import ../trial/model { plain_exits, plain_links }
import ../demo/terrain { Terrain }
import ./eye { Position }
import ./links { has_face }
import ./space { Chunk, Region }

fn pairs_in(links: Links) -> Set<(Face, Face)> {
  var pairs = Set<(Face, Face)>()
  for a in Face.all {
    for b in Face.all {
      if a != b and links.connects(a, b) { pairs.add((a, b)) }
    }
  }

  pairs
}

fn agrees_with_plain_flood<n>(cells: Cells<n>) -> Bool {
  pairs_in(links_of(cells)) == plain_links(n, (x, y, z) => cells.is_solid(x, y, z))
}

// Random air starts to reach across a chunk at about 31%, so the answers vary most near there.
fn speckled<n>(seed: Int) -> Cells<n> {
  var rng = random.new(seed)
  air_percent = rng.between(15, 45)
  noise<n>(edit rng, air_percent)
}

test "every chunk with an edge of 1 or 2 agrees with a plain flood" {
  for air in 0..256 {
    expect agrees_with_plain_flood(Cells<1>.of_rows((_, _) => u64(air)))
    expect agrees_with_plain_flood(Cells<2>.of_rows((y, z) => u64(air >> (z * 4 + y * 2))))
  }
}

test "speckled chunks agree with a plain flood" (seed: Int) {
  expect agrees_with_plain_flood(speckled<3>(seed))
  expect agrees_with_plain_flood(speckled<5>(seed))
  expect agrees_with_plain_flood(speckled<16>(seed))
}

test "speckled chunks that are stretched to fill a vector agree with a plain flood" (seed: Int) {
  expect agrees_with_plain_flood(speckled<6>(seed))
  expect agrees_with_plain_flood(speckled<15>(seed))
}

test "chunks that are all air, or all but one cell, agree with a plain flood" {
  hole = each(0..3)
  expect agrees_with_plain_flood(Cells<7>.of((x, y, z) => x + y + z < hole))
  expect agrees_with_plain_flood(Cells<16>.of((x, y, z) => x + y + z >= hole))
  expect agrees_with_plain_flood(Cells<17>.of((x, _, _) => x >= 17 - hole))
}

fn wormy<n>(edit rng: random.Rng) -> Cells<n> {
  count = rng.between(1, 12)
  with_passages(Cells<n>.solid(), count, edit rng)
}

test "thin passages agree with a plain flood, and the two floods with each other" (seed: Int) {
  var rng = random.new(seed)
  expect agrees_with_plain_flood(wormy<16>(edit rng))
  for _ in 0..20 {
    (full, stretched) = (wormy<16>(edit rng), wormy<11>(edit rng))
    expect links_of(full) == links_by_rows(full)
    expect links_of(stretched) == links_by_rows(stretched)
  }
}

test "hills and caves agree with a plain flood" {
  world = Terrain(Region.between(Chunk(0, -4, 0), Chunk(3, 1, 3)), 20)
  expect Set.of(world.chunks.map((_, cells) => links_of(cells).bits)).size > 15
  expect world.chunks.all((_, cells) => agrees_with_plain_flood(cells))
}

test "large speckled chunks agree with a plain flood" {
  seed = each(0..3)
  expect agrees_with_plain_flood(speckled<33>(seed))
  expect agrees_with_plain_flood(speckled<64>(seed))
}

test "nearly empty chunks, which fill the queue, agree with a plain flood" (solids: List<u8>) {
  cells = Cells<4>.of((x, y, z) => solids.any(at => Int(at % 64) == z * 16 + y * 4 + x))
  expect agrees_with_plain_flood(cells)
}

test "a floor parts the top from the bottom, until it has a hole" {
  var cells = Cells<16>.of((_, y, _) => y == 7)
  expect not links_of(cells).connects(:low_y, :high_y)
  expect pairs_in(links_of(cells)).size == 2 * 14
  cells.set_solid(9, 7, 4, false)
  expect links_of(cells) == Links.open()
}

test "air that touches only along an edge isn't connected" {
  cells = Cells<16>.of((x, y, z) => not (z == 5 and y == (if x < 8 { 5 } else { 6 })))
  expect links_of(cells) == Links.sealed()
}

test "a passage that winds back and forth is followed to its end" {
  // It runs along x at each odd z up to 61, turns at alternate ends, and opens at low_z and high_y.
  var cells = Cells<64>.solid()
  for z in 1..62 by 2 {
    for x in 1..63 { cells.set_solid(x, 9, z, false) }
    cells.set_solid(if z % 4 == 1 { 1 } else { 62 }, 9, z - 1, false)
  }

  for y in 9..64 { cells.set_solid(62, y, 61, false) }
  expect pairs_in(links_of(cells)) == Set.of([(Face.low_z, Face.high_y), (:high_y, :low_z)])
  cells.set_solid(30, 9, 31, true)
  expect links_of(cells) == Links.sealed()
}

// The eye is in a cell, and on its low wall along each axis whose bit is set in `walls`.
fn exits_from<n>(cells: Cells<n>, x: Size, y: Size, z: Size, walls: Int = 0) -> Set<Face> {
  eye = Eye {
    x: Position { cell: x, is_on_wall: (walls & 1) != 0 },
    y: Position { cell: y, is_on_wall: (walls & 2) != 0 },
    z: Position { cell: z, is_on_wall: (walls & 4) != 0 },
  }

  exits = exits_of(cells, eye)
  Set.of(Face.all.filter(face => has_face(exits, face)))
}

fn coordinate(cell: Size, wall: Int) -> F64 {
  F64(cell) + if wall != 0 { 0.0 } else { 0.5 }
}

fn has_plain_exits<n>(cells: Cells<n>, x: Size, y: Size, z: Size, walls: Int = 0) -> Bool {
  eye = [coordinate(x, walls & 1), coordinate(y, walls & 2), coordinate(z, walls & 4)]
  exits_from(cells, x, y, z, walls) == plain_exits(n, eye, (i, j, k) => cells.is_solid(i, j, k))
}

test "each eye in every chunk with an edge of 1 or 2 has the exits of a plain flood" {
  walls = each(0..8)
  for air in 0..256 {
    expect has_plain_exits(Cells<1>.of_rows((_, _) => u64(air)), 0, 0, 0, walls)
    cells = Cells<2>.of_rows((y, z) => u64(air >> (z * 4 + y * 2)))
    for at in 0..8 {
      expect has_plain_exits(cells, at % 2, at / 2 % 2, at / 4, walls)
    }
  }
}

// Tries one cell, which is most often solid, and then a few of air. Each is also tried from a wall,
// an edge or a corner that it shares with higher cells.
fn check_exits<n>(edit rng: random.Rng) {
  for cells in [speckled<n>(rng.below(1 << 30)), wormy<n>(edit rng)] {
    var tried = 0
    for _ in 0..500 {
      (x, y, z) = (rng.below(n), rng.below(n), rng.below(n))
      if tried > 0 and cells.is_solid(x, y, z) { continue }
      expect has_plain_exits(cells, x, y, z)
      walls = rng.between(1, 7)
      (i, j, k) = (x + walls % 2, y + walls / 2 % 2, z + walls / 4)
      expect max(i, max(j, k)) == n or has_plain_exits(cells, i, j, k, walls)
      tried += 1
      if tried == 4 { break }
    }
  }
}

test "an eye among speckles or thin passages has the exits of a plain flood" (seed: Int) {
  var rng = random.new(seed)
  check_exits<5>(edit rng)
  check_exits<16>(edit rng)
  check_exits<17>(edit rng)
}

// The vector flood takes each two cells along z as one.
test "a cell has no exit by way of the solid one that's paired with it" {
  (z, exits) = each<(Int, List<Face>)>((0, [:low_z]), (1, []), (14, []), (15, [:high_z]))
  cells = Cells<16>.of((i, j, k) => (i, j, k) != (5, 6, z))
  expect exits_from(cells, 5, 6, z) == Set.of(exits)
  expect exits_from(cells, 5, 6, z ^ 1).is_empty()
}

// Four cells that meet at one corner, and only along their edges. Each has a tunnel to its own
// face.
fn four_pockets<n>(at: Int) -> Cells<n> {
  Cells<n>.of((x, y, z) => {
    not ((x >= at and y == at and z == at)
      or (x < at and y == at - 1 and z == at)
      or (x == at - 1 and y >= at and z == at - 1)
      or (x == at and y == at - 1 and z < at))
  })
}

test "an eye on a corner has every pocket that meets there" {
  at = each(7, 8)
  expected = Set.of([Face.low_x, :high_x, :high_y, :low_z])
  expect exits_from(four_pockets<16>(at), at, at, at, walls: 7) == expected
  expect exits_from(four_pockets<64>(at), at, at, at, walls: 7) == expected
}
