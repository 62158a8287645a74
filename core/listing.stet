// Turns what a walk found into a list of chunks from near to far.
//
// A row has at most one chunk at each distance. So once a batch's rows are sorted by distance, the
// chunks at a distance come from a window of those rows, and from the same bit of each if their
// masks are rotated to line up. The list is then written in order, many chunks at a time.

part proofs/sorting, proofs/listing

import masks
import ./points { Point }
import ./sight { is_near_to_far, point_of }
import ./sightings {
  Batch, BatchKey, Corner, Entry, Line, Sheet, Sightings, Step, along, bits_are_between_ends,
  box_size, distance_limit, is_one_run, offset_bits, too_many_chunks,
}
import ./space { Chunk }

// A row's y and z in its box, and above those the lane that it would have at distance 0. That lane
// is modulo 64, so it's meant to wrap as the distance is added to it.
type Code = u32

const lane_shift = 2 * offset_bits

// Rows are tested this many at a time, and chunks written this many. The last of each may run past
// the end, so each list has that much room to spare.
const rows_at_once = 32
const chunks_at_once = 16

// A row's other lanes are at most a strip from its lane 0.
type LaneDistance = Int where -2 * distance_limit <= it <= 2 * distance_limit

// A batch's rows, in order of the distance of their lane 0.
type Sorted {
  corner: Corner,
  step: Step,
  is_whole: Bool,
  // The distances of the first row's nearest and farthest lanes. Each next distance's rows have
  // theirs one further.
  near: LaneDistance,
  far: LaneDistance,
  // Where the rows of each distance end.
  ends: List<Size>,
  rows: Rows,
  plan: ProofOnly<Plan>,
}
  claim @follows_plan()

type Rows {
  codes: List<Code>,
  // The halves of each rotated mask. They're apart because a distance needs only one of them.
  low_halves: List<u32>,
  high_halves: List<u32>,
}

// Replaces what's in `chunks` with the sighted chunks.
internal fn list_near_to_far(take found: Sightings, edit chunks: List<Chunk>) {
  claim every at: Point { times_in(chunks, at) == (old found).times(at) }
  claim is_near_to_far(chunks, (old found).center)

  // The list is most of the package's memory, so it isn't left to double.
  room = found.chunk_count + chunks_at_once
  spec (center, all) = (found.center, found.points)
  has_steady_ties = found.has_steady_ties
  var waiting = sort_batches(found)
  chunks.truncate(room)
  chunks.reserve_exact(room - chunks.size)
  chunks.grow_to(room, Chunk(0, 0, 0))

  var active = List<Sorted>(), picked = List<Code>(), listed: Size = 0, distance = 0
  while not (waiting.is_empty() and active.is_empty()) {
    invariant listed <= chunks.size
      and are_for(waiting, center)
      and are_for(active, center)
      and are_farthest_first(waiting)
    invariant every sorted in active { sorted.near <= distance }
    invariant is_listed_below(chunks[..listed], center, distance) and chunks.size == room
    invariant distance <= last_distance or (waiting.is_empty() and active.is_empty())
    invariant every at: Point {
      (old found).times(at)
        == if at.steps_from(center) < distance {
          times_in(chunks[..listed], at)
        } else {
          times_among(waiting, at) + times_among(active, at)
        }
    }

    decreases last_distance + 1 - distance

    activate(edit waiting, edit active, distance, has_steady_ties, proof_only(center))
    retire(edit active, distance, proof_only(center))
    proof none_wait_at(waiting, center, distance)
    listed = list_all_at(
      active,
      distance,
      edit picked,
      edit chunks,
      listed,
      proof_only(center),
      proof_only(all),
    )
    prove waiting.is_empty() or waiting[0].near > distance
    prove active.is_empty() or active[0].is_active_at(distance)
    distance += 1
  }

  proof nothing_is_listed_past(chunks[..listed], center, distance)
  chunks.truncate(listed)
}

// The batch that starts nearest comes last.
fn sort_batches(take found: Sightings) -> List<Sorted> {
  claim are_for(result, (old found).center) and are_farthest_first(result)
  claim every at: Point { times_among(result, at) == (old found).times(at) }

  spec center = found.center
  batches = found.into_batches()
  spec all = batches
  var sorted = List<Sorted>()
  for done, (key, batch) in take batches {
    invariant are_for(sorted, center)
    invariant every at: Point {
      times_among(sorted, at) == all[..done].sum(pair => pair.1.times(pair.0, at))
    }

    sorted.push(Sorted.new(key, batch, proof_only(center)))
  }

  sorted.sort_with((a, b) => a.near > b.near)
  sorted
}

// Moves the batches that have started by a distance from one list to the other.
inline fn activate(
  edit waiting: List<Sorted>,
  edit active: List<Sorted>,
  distance: Int,
  has_steady_ties: Bool,
  center: ProofOnly<Point>,
) {
  proved require are_for(waiting, center)
    and are_for(active, center)
    and are_farthest_first(waiting)
  proved require every sorted in active { sorted.near <= distance }
  claim are_for(waiting, center) and are_for(active, center) and are_farthest_first(waiting)
  claim (every sorted in active { sorted.near <= distance })
    and every sorted in waiting { sorted.near > distance }
  claim every at: Point {
    times_among(waiting, at) + times_among(active, at)
      == times_among(old waiting, at) + times_among(old active, at)
  }

  count = active.size
  while waiting.last() is some(next) and next.near <= distance {
    invariant are_for(waiting, center) and are_for(active, center) and are_farthest_first(waiting)

    active.push(waiting.remove(waiting.size - 1))
  }

  if has_steady_ties and active.size > count { active.sort_with((a, b) => a.turn() < b.turn()) }
}

// At one distance, a batch lists the chunks that are farther along x first. If the strips of a box
// take their turns in that order too, it doesn't matter where the seams between them are.
fn Sorted.turn(self) -> (i32, i32, Int, Int) { (@corner.y, @corner.z, @step, -@step * @corner.x) }

// Drops the batches that have nothing left from a distance on.
inline fn retire(edit active: List<Sorted>, distance: Int, center: ProofOnly<Point>) {
  proved require are_for(active, center) and every sorted in active { sorted.near <= distance }
  claim are_for(active, center) and every sorted in active { sorted.is_active_at(distance) }
  claim every at: Point {
    at.steps_from(center) < distance or times_among(active, at) == times_among(old active, at)
  }

  active.retain(sorted => distance < sorted.far + sorted.ends.size)
  prove every at: Point {
    at.steps_from(center) < distance or times_among(active, at) == times_among(old active, at)
  } by {
    finished_have_none(old active, center, distance, at)
  }
}

// Writes the chunks at a distance after those that are listed, and returns how many there now are.
inline fn list_all_at(
  active: [Sorted],
  distance: Int,
  edit picked: List<Code>,
  edit chunks: [Chunk],
  listed: Size,
  center: ProofOnly<Point>,
  all: ProofOnly<List<Point>>,
) -> Size {
  require listed <= chunks.size
  proved require every sorted in active { sorted.is_active_at(distance) }
  proved require chunks.size == all.size + chunks_at_once and every at: Point {
    all.count_of(at)
      >= if at.steps_from(center) == distance {
        times_among(active, at)
      } else {
        times_in(chunks[..listed], at)
      }
  }

  proved require are_for(active, center) and is_listed_below(chunks[..listed], center, distance)
  claim result <= chunks.size and is_listed_below(chunks[..result], center, distance + 1)
  claim every at: Point {
    times_in(chunks[..result], at)
      == if at.steps_from(center) == distance {
        times_among(active, at)
      } else {
        times_in((old chunks)[..listed], at)
      }
  }

  var end = listed
  for sorted in active {
    spec before = chunks[..end]
    proof rest_have_room(sorted, distance, before, all)
    count = sorted.list_at(distance, edit picked, edit chunks[end..])
    prove chunks[..end + count] == before + chunks[end..][..count]
    proof listing_goes_on(before, chunks[end..][..count], center, distance)
    end += count
  }

  end
}

// This is a counting sort.
simd fn Sorted.new(key: BatchKey, batch: Batch, center: ProofOnly<Point>) -> Sorted {
  proved require batch.is_valid(key, center)
  claim result.plan.center == center
  claim every at: Point { result.times(at) == batch.times(key, at) }

  (least, past) = range_of_distances(batch.entries)
  spec plan = Plan { key, batch, center, least, past }
  var places = first_places(batch.entries, least, past, proof_only(plan))
  total = places.remove(places.size - 1)

  mask_count = if key.is_whole { 0 } else { total + rows_at_once }
  var rows = Rows {
    codes: List.filled(total + rows_at_once, 0),
    low_halves: List.filled(mask_count, 0),
    high_halves: List.filled(mask_count, 0),
  }

  proof placing_starts(plan, places, rows)
  for done, entry in batch.entries {
    // With a copy for each kind of batch, the loop over the rows needn't ask.
    if key.is_whole {
      rows.place(entry, key.corner, none, least, edit places, proof_only(plan), proof_only(done))
    } else {
      row_masks = batch.rows[entry.start..entry.start + entry.count]
      rows.place(
        entry,
        key.corner,
        row_masks,
        least,
        edit places,
        proof_only(plan),
        proof_only(done),
      )
    }
  }

  (lowest, highest) = (batch.lanes.trailing_zeros(), batch.lanes.bit_width() - 1)
  proof {
    placing_ends(plan, places, rows)
    lines_are_the_batch(plan)
  }

  Sorted {
    corner: key.corner,
    step: key.x_step,
    is_whole: key.is_whole,
    near: if key.x_step > 0 { least + lowest } else { least - highest },
    far: if key.x_step > 0 { least + highest } else { least - lowest },
    ends: places,
    rows,
    plan: proof_only(plan),
  }
}

// The least distance of any row, and one more than the greatest.
inline fn range_of_distances(entries: [Entry]) -> (LaneDistance, LaneDistance) {
  claim -64 < result.0 <= distance_limit and result.1 <= distance_limit + box_size
  claim every entry in entries {
    result.0 <= entry.sheet.distance and entry.sheet.distance + entry.count <= result.1
  }

  var least: LaneDistance = distance_limit, past: LaneDistance = -distance_limit
  for entry in entries {
    (least, past) =
      (min(least, entry.sheet.distance), max(past, entry.sheet.distance + entry.count))
  }

  (least, past)
}

// Where the rows of each distance start, and then where the last ones end.
inline fn first_places(
  entries: [Entry],
  least: LaneDistance,
  past: LaneDistance,
  plan: ProofOnly<Plan>,
) -> List<Size> {
  proved require plan.is_valid()
    and entries == plan.batch.entries
    and least == plan.least
    and past == plan.past
  claim result.size == past - least + 1
  claim every at in 0..result.size { result[at] == plan.lines_before(least + at).size }

  // A sheet adds a row to each of a run of distances, so this notes just where the run starts and
  // ends. Adding those up gives the counts, and adding the counts gives where each distance starts.
  var changes = List.filled(past - least + 1, 0)
  for done, entry in entries {
    invariant every at in 0..changes.size {
      changes[at] == plan.lines_at(done, least + at).size - plan.lines_at(done, least + at - 1).size
    }

    changes[entry.sheet.distance - least] += 1
    changes[entry.sheet.distance - least + entry.count] -= 1
  }

  var places = List<Size>.filled(changes.size, 0), row_count = 0, total: Size = 0
  proof no_lines_outside(plan, entries.size, least - 1)
  for at, edit place in places {
    invariant row_count == plan.lines_at(entries.size, least + at - 1).size
      and total == plan.lines_before(least + at).size

    place = total
    row_count += changes[at]
    total = Size.of(total + row_count) else too_many_chunks()
  }

  places
}

// Gives each of a sheet's rows the next place at its distance. A whole sheet has no masks.
inline fn Rows.place(
  edit self,
  entry: Entry,
  corner: Corner,
  row_masks: [u64]?,
  least: LaneDistance,
  edit places: [Size],
  plan: ProofOnly<Plan>,
  index: ProofOnly<Int>,
) {
  proved require plan.is_valid()
    and 0 <= index < plan.batch.entries.size
    and entry == plan.batch.entries[index]
  proved require corner == plan.key.corner
    and least == plan.least
    and plan.has_masks(entry, row_masks)
  proved require plan.is_placed(index, least, places, self)
  claim plan.is_placed(index + 1, least, places, self)

  sheet = entry.sheet

  var code = code_of_row(
    Int(sheet.origin.y) - corner.y,
    Int(sheet.origin.z) - corner.z,
    -sheet.x_step * sheet.distance,
  )
  to_next = to_next_code(sheet.x_step, sheet.z_step)
  first = sheet.distance - least
  for at in 0..entry.count {
    // Each row so far is where the sorted order has it, and `places` has the next for each
    // distance.
    invariant plan.is_placed(index, sheet.distance + at, places, self)
    invariant at == entry.count or code == plan.code_of(plan.line(index, at))

    spec before = (places, self)
    proof next_place_is_its_own(plan, index, at, places, self)
    place = places[first + at]
    @codes[place] = code
    if row_masks is some(each) {
      rotated = each[at].rotate_right(code >> lane_shift)
      (@low_halves[place], @high_halves[place]) = (u32.wrap(rotated), u32(rotated >> 32))
    }

    places[first + at] = place + 1
    proof {
      row_is_placed(plan, index, at, before.0, before.1, places, self)
      if at + 1 < entry.count { next_code_is_right(plan, index, at) }
    }

    code = code +% to_next
  }

  proof sheet_ends(plan, index, places, self)
}

inline fn code_of_row(y: Int, z: Int, lane: Int) -> Code {
  require 0 <= y < box_size, 0 <= z < box_size
  claim result == y + z * box_size + lane.floor_mod(64) * box_size * box_size

  u32(y + z * box_size) + lane_code(lane)
}

// What to add to a row's code for that of the next one.
inline fn to_next_code(x_step: Step, z_step: Step) -> Code {
  u32.wrap(z_step * box_size) +% lane_code(-x_step)
}

inline fn lane_code(lane: Int) -> Code {
  claim result == lane.floor_mod(64) * box_size * box_size

  u32(lane & 63) << lane_shift
}

// Writes the chunks that are at a distance, and returns how many there are.
simd fn Sorted.list_at(self, distance: Int, edit picked: List<Code>, edit chunks: [Chunk]) -> Size {
  proved require @is_active_at(distance) and @has_room_at(distance, chunks.size - chunks_at_once)
  claim result <= chunks.size
  claim every at: Point {
    times_in(chunks[..result], at)
      == if at.steps_from(@plan.center) == distance { @times(at) } else { 0 }
  }

  prove @ends.size > 0 by { prove @follows_plan() }
  start = if distance > @far { @ends[distance - @far - 1] } else { 0 }
  end = @ends[min(distance - @near, @ends.size - 1)]
  turn = (if @step > 0 { distance } else { -distance }) & 63
  proof window_is_right(self, distance, start, end)
  codes = @rows.codes[start..end + rows_at_once]
  var count = end - start
  if not @is_whole {
    halves = if turn < 32 { @rows.low_halves[..] } else { @rows.high_halves[..] }
    picked.grow_to(codes.size, 0)
    count = pick(codes, halves[start..end + rows_at_once], turn & 31, edit picked)
  }

  room = count + chunks_at_once
  seen = if @is_whole { codes[..room] } else { picked[..room] }
  proof window_has_room(self, distance, start, end, chunks.size - chunks_at_once)
  decode(seen, @corner, turn, edit chunks[..room])
  prove every at: Point {
    times_in(chunks[..count], at)
      == if at.steps_from(@plan.center) == distance { @times(at) } else { 0 }
  } by {
    window_is_listed(self, distance, start, end, seen[..count], chunks[..count], at)
  }

  count
}

// For each byte, the positions of its set bits.
const set_bits: [[u8; 8]; 256] = tabulate_set_bits()

fn tabulate_set_bits() -> [[u8; 8]; 256] {
  var positions = [[u8(0); 8]; 256]
  for byte in 0..256 {
    for bit in 0..8 {
      if ((byte >> bit) & 1) == 1 { positions[byte][(byte % (1 << bit)).count_ones()] = u8(bit) }
    }
  }

  positions
}

// Copies the codes of the rows that have a bit set, and returns how many there are. The last
// `rows_at_once` rows are only padding.
inline fn pick(codes: [Code], halves: [u32], bit: Int, edit picked: [Code]) -> Size {
  require codes.size >= rows_at_once,
    halves.size == codes.size,
    picked.size >= codes.size,
    0 <= bit < 32
  claim result <= codes.size - rows_at_once
  claim picked[..result] == picks(codes, halves, bit, codes.size - rows_at_once)

  mask = u32(1) << bit
  var count: Size = 0, at: Size = 0
  while at + rows_at_once < codes.size {
    invariant count <= at
    invariant count <= codes.size - rows_at_once
      and picked[..count] == picks(codes, halves, bit, at)

    wanted = u32((u64(1) << min(codes.size - rows_at_once - at, rows_at_once)) - 1)
    found = masks.bitmask_x32(k => (halves[at + k] & mask) != 0) & wanted
    prove every k in 0..rows_at_once { has_bit(found, k) == is_wanted(halves, bit, at + k) }

    for part in 0..rows_at_once / 8 {
      invariant count <= at + 8 * part
      invariant count <= codes.size - rows_at_once
        and picked[..count] == picks(codes, halves, bit, at + 8 * part)

      byte = u8.wrap(found >> (8 * part))
      spec before = picked[..count]
      pick_eight(codes, at + 8 * part, byte, edit picked, count)
      prove every k in 0..8 { has_bit(byte, k) == has_bit(found, 8 * part + k) }
      proof eight_are_picked(codes, halves, bit, at + 8 * part, byte, picked, count)
      count += byte.count_ones()
    }

    at += rows_at_once
  }

  proof padding_is_not_picked(codes, halves, bit, at)
  count
}

// Copies eight codes, shuffled so that those which have their bit set come first.
inline fn pick_eight(codes: [Code], from: Size, byte: u8, edit picked: [Code], to: Size) {
  require from + 8 <= codes.size, to + 8 <= picked.size
  claim picked[..to] == (old picked)[..to]
  claim every k in 0..8 { picked[to + k] == codes[from + Int(set_bits[byte][k] & 7)] }

  var order = [u32(0); 8], eight = [u32(0); 8]
  for k in 0..8 { order[k] = u32(set_bits[byte][k]) }
  for k in 0..8 { eight[k] = codes[from + k] }
  for k in 0..8 { picked[to + k] = eight[Int(order[k] & 7)] }
}

// Writes a chunk for each code. The last `chunks_at_once` are only padding.
inline fn decode(codes: [Code], corner: Corner, turn: Int, edit chunks: [Chunk]) {
  require chunks.size == codes.size
  claim every k in 0..codes.size - chunks_at_once {
    point_of(chunks[k]) == decoded(codes[k], corner, turn)
  }

  var at: Size = 0
  while at + chunks_at_once < codes.size {
    var xs = [i32(0); chunks_at_once], ys = [i32(0); chunks_at_once]
    var zs = [i32(0); chunks_at_once]
    for k in 0..chunks_at_once {
      (xs[k], ys[k], zs[k]) = decode_one(codes[at + k], corner, turn)
    }

    for k in 0..chunks_at_once { chunks[at + k] = Chunk { x: xs[k], y: ys[k], z: zs[k] } }

    at += chunks_at_once
  }
}

inline fn decode_one(code: Code, corner: Corner, turn: Int) -> (i32, i32, i32) {
  claim Point { x: result.0, y: result.1, z: result.2 } == decoded(code, corner, turn)

  turned = code +% lane_code(turn)
  (
    corner.x + i32(turned >> lane_shift),
    corner.y + i32(turned & (box_size - 1)),
    corner.z + i32((turned >> offset_bits) & (box_size - 1)),
  )
}
