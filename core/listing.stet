// Turns what a walk found into a list of chunks from near to far.
//
// A row has at most one chunk at each distance. So once a batch's rows are sorted by distance, the
// chunks at a distance come from a window of those rows, and from the same bit of each if their
// masks are rotated to line up. The list is then written in order, many chunks at a time.

import masks
import ./sightings { Batch, BatchKey, Corner, Sheet, Sightings, Step, box_size, offset_bits }
import ./space { Chunk }

// A row's y and z in its box, and above those the lane that it would have at distance 0. That lane
// is modulo 64, so it's meant to wrap as the distance is added to it.
type Code = u32

const lane_shift = 2 * offset_bits

// Rows are tested this many at a time, and chunks written this many. The last of each may run past
// the end, so each list has that much room to spare.
const rows_at_once = 32
const chunks_at_once = 16

// A batch's rows, in order of the distance of their lane 0.
type Sorted {
  corner: Corner,
  step: Step,
  is_whole: Bool,
  // The distances of the first row's nearest and farthest lanes. Each next distance's rows have
  // theirs one further.
  near: Int,
  far: Int,
  // Where the rows of each distance end.
  ends: List<Size>,
  codes: List<Code>,
  // The halves of each rotated mask. They're apart because a distance needs only one of them.
  low_halves: List<u32>,
  high_halves: List<u32>,
}

// Replaces what's in `chunks` with the sighted chunks.
internal fn list_near_to_far(take found: Sightings, edit chunks: List<Chunk>) {
  total = found.chunk_count
  var waiting = List<Sorted>()
  for (key, batch) in take found.into_batches() { waiting.push(Sorted.new(key, batch)) }
  waiting.sort_by(sorted => -sorted.near)

  // The list is most of the package's memory, so it isn't left to double.
  room = total + chunks_at_once
  chunks.truncate(room)
  chunks.reserve_exact(room - chunks.size)
  chunks.grow_to(room, Chunk(0, 0, 0))

  var active = List<Sorted>(), picked = List<Code>(), listed: Size = 0, distance = 0
  while listed < total {
    while waiting.last() is some(next) and next.near <= distance {
      active.push(waiting.remove(waiting.size - 1))
    }

    for sorted in active {
      listed += sorted.list_at(distance, edit picked, edit chunks[listed..])
    }

    distance += 1
    active.retain(sorted => distance < sorted.far + sorted.ends.size)
  }

  chunks.truncate(total)
}

// This is a counting sort.
simd fn Sorted.new(key: BatchKey, batch: Batch) -> Sorted {
  var least = Int.max_value(), past = Int.min_value()
  for entry in batch.entries {
    (sheet, count) = (entry.sheet, entry.count)
    (least, past) = (min(least, sheet.distance), max(past, sheet.distance + count))
  }

  // A sheet adds a row to each of a run of distances, so this notes just where the run starts and
  // ends. Adding those up gives the counts, and adding the counts gives where each distance starts.
  var changes = List.filled(past - least + 1, 0)
  for entry in batch.entries {
    (sheet, count) = (entry.sheet, entry.count)
    changes[sheet.distance - least] += 1
    changes[sheet.distance - least + count] -= 1
  }

  var places = List<Size>.filled(past - least, 0), row_count = 0, total: Size = 0
  for at, edit place in places {
    place = total
    row_count += changes[at]
    total += row_count
  }

  mask_count = if key.is_whole { 0 } else { total + rows_at_once }
  var codes = List<Code>.filled(total + rows_at_once, 0)
  var low_halves = List.filled(mask_count, u32(0)), high_halves = List.filled(mask_count, u32(0))
  for entry in batch.entries {
    (sheet, count) = (entry.sheet, entry.count)
    edit own_places = places[sheet.distance - least..sheet.distance - least + count]
    if key.is_whole {
      place_rows(sheet, key.corner, edit own_places, (_, place, code) => { codes[place] = code })
    } else {
      rows = batch.rows[entry.start..entry.start + count]
      place_rows(sheet, key.corner, edit own_places, (at, place, code) => {
        rotated = rows[at].rotate_right(code >> lane_shift)
        codes[place] = code
        (low_halves[place], high_halves[place]) = (u32.wrap(rotated), u32(rotated >> 32))
      })
    }
  }

  (lowest, highest) = (batch.lanes.trailing_zeros(), batch.lanes.bit_width() - 1)
  Sorted {
    corner: key.corner,
    step: key.x_step,
    is_whole: key.is_whole,
    near: if key.x_step > 0 { least + lowest } else { least - highest },
    far: if key.x_step > 0 { least + highest } else { least - lowest },
    ends: places,
    codes,
    low_halves,
    high_halves,
  }
}

// Takes the next place at each of a sheet's distances, and gives it to that row with its code.
inline fn place_rows(sheet: Sheet, corner: Corner, edit places: [Size], put: fn(Size, Size, Code)) {
  var code = u32(sheet.origin.y - corner.y)
    | (u32(sheet.origin.z - corner.z) << offset_bits)
    | lane_code(-sheet.x_step * sheet.distance)
  to_next = u32.wrap(sheet.z_step * box_size) +% lane_code(-sheet.x_step)
  for at, edit place in places {
    put(at, place, code)
    place += 1
    code = code +% to_next
  }
}

inline fn lane_code(lane: Int) -> Code { u32(lane & 63) << lane_shift }

// Writes the chunks that are at a distance, and returns how many there are.
simd fn Sorted.list_at(self, distance: Int, edit picked: List<Code>, edit chunks: [Chunk]) -> Size {
  start = if distance > @far { @ends[distance - @far - 1] } else { 0 }
  end = @ends[min(distance - @near, @ends.size - 1)]
  turn = (@step * distance) & 63
  codes = @codes[start..end + rows_at_once]
  var count = end - start
  if not @is_whole {
    halves = if turn < 32 { @low_halves[..] } else { @high_halves[..] }
    picked.grow_to(codes.size, 0)
    count = pick(codes, halves[start..end + rows_at_once], u32(1) << (turn & 31), edit picked)
  }

  room = count + chunks_at_once
  seen = if @is_whole { codes[..room] } else { picked[..room] }
  decode(seen, @corner, lane_code(turn), edit chunks[..room])
  count
}

// For each byte, the positions of its set bits.
const set_bits: [[u8; 8]; 256] = tabulate_set_bits()

fn tabulate_set_bits() -> [[u8; 8]; 256] {
  var positions = [[u8(0); 8]; 256]
  for byte in 0..256 {
    for bit in 0..8 {
      if ((byte >> bit) & 1) == 1 { positions[byte][(byte % (1 << bit)).count_ones()] = u8(bit) }
    }
  }

  positions
}

// Copies the codes of the rows that have a bit set, and returns how many there are. The last
// `rows_at_once` rows are only padding.
inline fn pick(codes: [Code], halves: [u32], bit: u32, edit picked: [Code]) -> Size {
  require halves.size == codes.size, picked.size >= codes.size

  var count: Size = 0, at: Size = 0
  while at + rows_at_once < codes.size {
    invariant count <= at

    wanted = u32((u64(1) << min(codes.size - rows_at_once - at, rows_at_once)) - 1)
    found = masks.bitmask_x32(k => (halves[at + k] & bit) != 0) & wanted

    // Each eight codes are shuffled so that those which were found come first.
    for part in 0..rows_at_once / 8 {
      byte = u8.wrap(found >> (8 * part))
      var order = [u32(0); 8], eight = [u32(0); 8]
      for k in 0..8 { order[k] = u32(set_bits[byte][k]) }
      for k in 0..8 { eight[k] = codes[at + 8 * part + k] }
      for k in 0..8 { picked[count + k] = eight[Int(order[k] & 7)] }
      count += byte.count_ones()
    }

    at += rows_at_once
  }

  count
}

// Writes a chunk for each code. The last `chunks_at_once` are only padding.
inline fn decode(codes: [Code], corner: Corner, turn: Code, edit chunks: [Chunk]) {
  require chunks.size == codes.size

  (x, y, z) = (corner.x, corner.y, corner.z)
  var at: Size = 0
  while at + chunks_at_once < codes.size {
    var xs = [i32(0); chunks_at_once], ys = [i32(0); chunks_at_once]
    var zs = [i32(0); chunks_at_once]
    for k in 0..chunks_at_once {
      code = codes[at + k] +% turn
      xs[k] = x + i32(code >> lane_shift)
      ys[k] = y + i32(code & (box_size - 1))
      zs[k] = z + i32((code >> offset_bits) & (box_size - 1))
    }

    for k in 0..chunks_at_once { chunks[at + k] = Chunk { x: xs[k], y: ys[k], z: zs[k] } }
    at += chunks_at_once
  }
}
