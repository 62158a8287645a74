// Why reading the sorted rows a distance at a time lists each of their chunks once, in order.

part of listing

internal spec fn times_in(chunks: [Chunk], at: Point) -> Int {
  chunks.count(chunk => point_of(chunk) == at)
}

spec fn Plan.lowest(self) -> Int { @batch.lanes.trailing_zeros() }
spec fn Plan.highest(self) -> Int { @batch.lanes.bit_width() - 1 }

spec fn Sorted.follows_plan(self) -> Bool {
  @plan.is_valid()
    and @plan.is_sorted_into(@ends, @rows)
    and @corner == @plan.key.corner
    and @step == @plan.key.x_step
    and @is_whole == @plan.key.is_whole
    and @near == @plan.least + (if @step > 0 { @plan.lowest() } else { -@plan.highest() })
    and @far == @plan.least + (if @step > 0 { @plan.highest() } else { -@plan.lowest() })
}

spec fn Sorted.times(self, at: Point) -> Int {
  opaque

  claim result >= 0 and result == @plan.times_in(@plan.lines(), at)

  @plan.times_in(@plan.lines(), at)
}

spec fn Sorted.times_at(self, distance: Int, at: Point) -> Int {
  if at.steps_from(@plan.center) == distance { @times(at) } else { 0 }
}

spec fn Sorted.is_active_at(self, distance: Int) -> Bool { @near <= distance < @far + @ends.size }

// No batch is active past this, since a list's size is at most 2^56.
const last_distance = 2 * distance_limit + (1 << 56)

spec fn times_among(batches: [Sorted], at: Point) -> Int { batches.sum(sorted => sorted.times(at)) }

spec fn are_for(batches: [Sorted], center: Point) -> Bool {
  every sorted in batches { sorted.plan.center == center }
}

spec fn are_farthest_first(batches: [Sorted]) -> Bool {
  every j in 0..batches.size {
    every i in 0..j { batches[i].near >= batches[j].near }
  }
}

proof fn lanes_are_between_ends(plan: Plan, lane: Int) {
  require plan.is_valid()
  claim 0 <= plan.lowest() <= plan.highest() < 64
  claim if has_bit(plan.batch.lanes, lane) { plan.lowest() <= lane <= plan.highest() }
  claim if plan.key.is_whole and plan.lowest() <= lane <= plan.highest() {
    has_bit(plan.batch.lanes, lane)
  }

  prove plan.batch.is_valid(plan.key, plan.center)
}

// A batch only has chunks within its own distances.
proof fn is_within_its_distances(sorted: Sorted, at: Point) {
  (plan, distance) = (sorted.plan, at.steps_from(sorted.plan.center))

  require distance < sorted.near or distance >= sorted.far + sorted.ends.size

  claim sorted.times(at) == 0

  prove sorted.ends.size == plan.past - plan.least
  lines_before_are_valid(plan, plan.past)
  lanes_are_between_ends(plan, at.x - plan.key.corner.x)
  prove every line in plan.lines() { not line.has(plan.key.corner, at) }
}

proof fn none_wait_at(waiting: [Sorted], center: Point, distance: Int) {
  require are_for(waiting, center), every sorted in waiting { sorted.near > distance }
  claim every at: Point {
    at.steps_from(center) != distance or times_among(waiting, at) == 0
  } by {
    prove every sorted in waiting { sorted.times(at) == 0 } by {
      is_within_its_distances(sorted, at)
    }
  }
}

proof fn finished_have_none(active: [Sorted], center: Point, distance: Int, at: Point) {
  require are_for(active, center), at.steps_from(center) >= distance
  decreases active.size
  claim times_among(active.filter(sorted => distance < sorted.far + sorted.ends.size), at)
    == times_among(active, at)

  if active.last() is some(last) {
    finished_have_none(active[..active.size - 1], center, distance, at)
    if distance >= last.far + last.ends.size { is_within_its_distances(last, at) }
  }
}

// The chunks are in order, and all nearer than a distance.
spec fn is_listed_below(chunks: [Chunk], center: Point, distance: Int) -> Bool {
  is_near_to_far(chunks, center)
    and every chunk in chunks { point_of(chunk).steps_from(center) < distance }
}

proof fn nothing_is_listed_past(chunks: [Chunk], center: Point, distance: Int) {
  require is_listed_below(chunks, center, distance)
  claim every at: Point {
    at.steps_from(center) < distance or times_in(chunks, at) == 0
  }
}

proof fn listing_goes_on(chunks: [Chunk], more: [Chunk], center: Point, distance: Int) {
  require is_listed_below(chunks, center, distance + 1)
  require every at: Point { at.steps_from(center) == distance or times_in(more, at) == 0 }
  claim is_listed_below(chunks + more, center, distance + 1)
  claim every at: Point {
    times_in(chunks + more, at) == times_in(chunks, at) + times_in(more, at)
  }
}

// Whether a row has a bit set, and isn't padding.
spec fn is_wanted(halves: [u32], bit: Int, at: Int) -> Bool {
  0 <= at < halves.size - rows_at_once and has_bit(halves[at], bit)
}

// The codes of those of the first few rows that are wanted.
spec fn picks(codes: [Code], halves: [u32], bit: Int, count: Int) -> [Code] {
  decreases max(count, 0)
  claim result.size <= max(0, min(count, halves.size - rows_at_once))

  if count <= 0 { return [] }
  before = picks(codes, halves, bit, count - 1)
  if is_wanted(halves, bit, count - 1) { before + [codes.get(count - 1) else 0] } else { before }
}

proof fn padding_is_not_picked(codes: [Code], halves: [u32], bit: Int, count: Int) {
  require count >= halves.size - rows_at_once >= 0
  decreases count
  claim picks(codes, halves, bit, count) == picks(codes, halves, bit, halves.size - rows_at_once)

  if count > halves.size - rows_at_once { padding_is_not_picked(codes, halves, bit, count - 1) }
}

spec fn bits_below(byte: u8, count: Int) -> Int {
  require 0 <= count <= 8

  u8.wrap(Int(byte) & ((1 << count) - 1)).count_ones()
}

proof fn table_row_is_right(byte: Int) {
  require 0 <= byte < 256
  claim every bit in 0..8 {
    if has_bit(u8(byte), bit) { set_bits[byte][bits_below(u8(byte), bit)] == bit }
  }
}

proof fn table_has_each_bit(byte: u8, bit: Int) {
  require 0 <= bit < 8
  claim bits_below(byte, bit + 1) == bits_below(byte, bit) + Int(has_bit(byte, bit))
    and bits_below(byte, bit) <= bit

  claim if has_bit(byte, bit) { set_bits[byte][bits_below(byte, bit)] == bit }

  table_row_is_right(byte)
}

proof fn eight_are_picked(
  codes: [Code],
  halves: [u32],
  bit: Int,
  from: Int,
  byte: u8,
  picked: [Code],
  to: Int,
) {
  require from >= 0,
    from + 8 <= codes.size,
    to >= 0,
    to + 8 <= picked.size,
    picked[..to] == picks(codes, halves, bit, from)
  require every k in 0..8 { has_bit(byte, k) == is_wanted(halves, bit, from + k) }
  require every k in 0..8 { picked[to + k] == codes[from + Int(set_bits[byte][k] & 7)] }
  claim byte.count_ones() <= 8
    and picked[..to + byte.count_ones()] == picks(codes, halves, bit, from + 8)

  some_are_picked(codes, halves, bit, from, byte, picked, to, 8)
}

proof fn some_are_picked(
  codes: [Code],
  halves: [u32],
  bit: Int,
  from: Int,
  byte: u8,
  picked: [Code],
  to: Int,
  count: Int,
) {
  require from >= 0,
    from + 8 <= codes.size,
    to >= 0,
    to + 8 <= picked.size,
    picked[..to] == picks(codes, halves, bit, from)
  require every k in 0..8 { has_bit(byte, k) == is_wanted(halves, bit, from + k) }
  require every k in 0..8 { picked[to + k] == codes[from + Int(set_bits[byte][k] & 7)] }
  require 0 <= count <= 8
  decreases count
  claim bits_below(byte, count) <= count
    and picked[..to + bits_below(byte, count)] == picks(codes, halves, bit, from + count)

  if count > 0 {
    some_are_picked(codes, halves, bit, from, byte, picked, to, count - 1)
    table_has_each_bit(byte, count - 1)
  }
}

// The chunk that a row has, at a distance that turns its lane by so much.
spec fn decoded(code: Code, corner: Corner, turn: Int) -> Point {
  (all, size) = (Int(code), box_size)
  Point {
    x: corner.x + (all / (size * size) + turn).floor_mod(64),
    y: corner.y + all % size,
    z: corner.z + all / size % size,
  }
}

spec fn Sorted.turn_at(self, distance: Int) -> Int { along(@step, distance).floor_mod(64) }

// The lane that a row has at a distance.
spec fn Sorted.lane_at(self, line: Line, distance: Int) -> Int {
  along(@step, distance - line.distance)
}

// The rows from start to end are those whose lane at a distance is among the batch's.
spec fn Sorted.is_window(self, distance: Int, start: Int, end: Int) -> Bool {
  opaque

  0 <= start <= end <= @plan.lines().size and every place, line in @plan.lines() {
    (start <= place < end) == (@plan.lowest() <= @lane_at(line, distance) <= @plan.highest())
  }
}

proof fn window_is_right(sorted: Sorted, distance: Int, start: Int, end: Int) {
  plan = sorted.plan

  require sorted.near <= distance <= sorted.far + sorted.ends.size, sorted.ends.size > 0
  require start == if distance > sorted.far { sorted.ends[distance - sorted.far - 1] } else { 0 }
  require end == sorted.ends[min(distance - sorted.near, sorted.ends.size - 1)]

  claim sorted.is_window(distance, start, end)
    and start <= end <= plan.lines().size
    and plan.has_room_in(sorted.rows)

  (from, to) = (
    plan.least + max(0, distance - sorted.far),
    min(plan.least + distance - sorted.near + 1, plan.past),
  )
  lanes_are_between_ends(plan, 0)
  lines_are_in_order(plan, from, to)
  lines_are_in_order(plan, to, plan.past)
}

spec fn Sorted.halves_at(self, distance: Int) -> [u32] {
  if @turn_at(distance) < 32 { @rows.low_halves } else { @rows.high_halves }
}

proof fn halves_have_the_lane(low: u32, high: u32, mask: u64, first: Int, turn: Int) {
  require are_halves(low, high, mask, first), 0 <= turn < 64
  claim has_bit(if turn < 32 { low } else { high }, turn % 32) == has_bit(mask, (first + turn) % 64)

  prove has_bit(if turn < 32 { low } else { high }, turn % 32)
    == has_bit(mask.rotate_right(first), turn)
}

// A row in the window is picked just if it has a chunk at the distance, and is decoded as that.
proof fn row_is_listed(sorted: Sorted, distance: Int, start: Int, end: Int, place: Int, at: Point) {
  (plan, turn) = (sorted.plan, sorted.turn_at(distance))

  require sorted.is_window(distance, start, end), start <= place < end

  claim 0 <= place < plan.lines().size and plan.has_room_in(sorted.rows)
  claim (plan.lines()[place].has(sorted.corner, at) and at.steps_from(plan.center) == distance)
    == ((sorted.is_whole or has_bit(sorted.halves_at(distance)[place], turn % 32))
      and decoded(sorted.rows.codes[place], sorted.corner, turn) == at)

  line = plan.lines()[place]
  lane = sorted.lane_at(line, distance)
  prove plan.lowest() <= lane <= plan.highest() and plan.is_stored(sorted.rows, place, line)
  lines_before_are_valid(plan, plan.past)
  lanes_are_between_ends(plan, lane)
  line_is_in_box(plan, line)
  prove (plan.lane_at_zero(line) + turn) % 64 == lane
  code_decodes(
    sorted.rows.codes[place],
    sorted.corner,
    turn,
    line.y - sorted.corner.y,
    line.z - sorted.corner.z,
    plan.lane_at_zero(line),
  )
  if not sorted.is_whole {
    halves_have_the_lane(
      sorted.rows.low_halves[place],
      sorted.rows.high_halves[place],
      line.mask,
      plan.lane_at_zero(line),
      turn,
    )
  }
}

proof fn code_decodes(code: Code, corner: Corner, turn: Int, y: Int, z: Int, lane: Int) {
  require 0 <= y < box_size,
    0 <= z < box_size,
    0 <= lane < 64,
    turn >= 0,
    code == y + z * box_size + lane * box_size * box_size
  claim decoded(code, corner, turn)
    == Point { x: corner.x + (lane + turn) % 64, y: corner.y + y, z: corner.z + z }
}

// The codes of the first few rows of the window that have a chunk at a distance.
spec fn Sorted.codes_at(self, distance: Int, start: Int, end: Int, count: Int) -> [Code] {
  require 0 <= start <= end,
    0 <= count <= end - start,
    end + rows_at_once <= @rows.codes.size,
    @is_whole or end + rows_at_once <= @halves_at(distance).size

  codes = @rows.codes[start..end + rows_at_once]
  if @is_whole {
    codes[..count]
  } else {
    picks(codes, @halves_at(distance)[start..end + rows_at_once], @turn_at(distance) % 32, count)
  }
}

proof fn rows_are_listed(
  sorted: Sorted,
  distance: Int,
  start: Int,
  end: Int,
  count: Int,
  at: Point,
) {
  (plan, turn) = (sorted.plan, sorted.turn_at(distance))

  require sorted.is_window(distance, start, end),
    0 <= start <= end <= plan.lines().size,
    plan.has_room_in(sorted.rows),
    0 <= count <= end - start
  decreases count

  claim sorted.codes_at(distance, start, end, count)
      .count(code => decoded(code, sorted.corner, turn) == at)
    == if at.steps_from(plan.center) == distance {
      plan.times_in(plan.lines()[..start + count], at)
    } else {
      0
    }

  if count > 0 {
    place = start + count - 1
    rows_are_listed(sorted, distance, start, end, count - 1, at)
    row_is_listed(sorted, distance, start, end, place, at)
    before = sorted.codes_at(distance, start, end, count - 1)
    prove sorted.codes_at(distance, start, end, count)
      == if sorted.is_whole or has_bit(sorted.halves_at(distance)[place], turn % 32) {
        before + [sorted.rows.codes[place]]
      } else {
        before
      }

    prove plan.lines()[..start + count] == plan.lines()[..place] + [plan.lines()[place]]
  } else {
    if at.steps_from(plan.center) == distance {
      window_has_all(sorted, distance, start, end, at)
      prove every line in plan.lines()[..start] { not line.has(plan.key.corner, at) }
    }
  }
}

proof fn window_has_all(sorted: Sorted, distance: Int, start: Int, end: Int, at: Point) {
  plan = sorted.plan

  require sorted.is_window(distance, start, end), at.steps_from(plan.center) == distance

  claim every place, line in plan.lines() {
    start <= place < end or not line.has(plan.key.corner, at)
  } by {
    lines_before_are_valid(plan, plan.past)
    line_is_measured(plan, line, at)
    lanes_are_between_ends(plan, at.x - plan.key.corner.x)
  }
}

proof fn window_is_listed(
  sorted: Sorted,
  distance: Int,
  start: Int,
  end: Int,
  codes: [Code],
  chunks: [Chunk],
  at: Point,
) {
  (plan, turn) = (sorted.plan, sorted.turn_at(distance))

  require sorted.is_window(distance, start, end),
    0 <= start <= end <= plan.lines().size,
    plan.has_room_in(sorted.rows)
  require codes == sorted.codes_at(distance, start, end, end - start), chunks.size == codes.size
  require every k in 0..codes.size {
    point_of(chunks[k]) == decoded(codes[k], sorted.corner, turn)
  }

  claim times_in(chunks, at)
    == if at.steps_from(plan.center) == distance { sorted.times(at) } else { 0 }

  window_has_its_codes(sorted, distance, start, end, at)
  decoding_keeps_counts(codes, chunks, sorted.corner, turn, at)
}

proof fn decoding_keeps_counts(
  codes: [Code],
  chunks: [Chunk],
  corner: Corner,
  turn: Int,
  at: Point,
) {
  require chunks.size == codes.size,
    every k in 0..codes.size { point_of(chunks[k]) == decoded(codes[k], corner, turn) }
  decreases codes.size
  claim times_in(chunks, at) == codes.count(code => decoded(code, corner, turn) == at)

  if codes.size > 0 {
    decoding_keeps_counts(codes[..codes.size - 1], chunks[..codes.size - 1], corner, turn, at)
  }
}

// However a batch's chunks at a distance are listed, they take at most this much room.
spec fn Sorted.has_room_at(self, distance: Int, room: Int) -> Bool {
  opaque

  every points: List<Point> {
    if (every at: Point { points.count_of(at) == @times_at(distance, at) }) { points.size <= room }
  }
}

proof fn rest_have_room(sorted: Sorted, distance: Int, listed: [Chunk], all: [Point]) {
  require every at: Point {
    times_in(listed, at) + sorted.times_at(distance, at) <= all.count_of(at)
  }

  claim sorted.has_room_at(distance, all.size - listed.size)

  prove every points: List<Point> {
    if (every at: Point { points.count_of(at) == sorted.times_at(distance, at) }) {
      points.size <= all.size - listed.size
    }
  } by {
    both = listed.map(chunk => point_of(chunk)) + points

    fewer_of_each_are_fewer(both, all)
  }
}

proof fn fewer_of_each_are_fewer(part: [Point], all: [Point]) {
  require every at: Point { part.count_of(at) <= all.count_of(at) }
  decreases part.size
  claim part.size <= all.size

  if part.last() is some(last) {
    if all.find(last) is some(place) {
      fewer_of_each_are_fewer(part[..part.size - 1], all.without(place))
    }
  }
}

proof fn window_has_room(sorted: Sorted, distance: Int, start: Int, end: Int, room: Int) {
  (plan, turn) = (sorted.plan, sorted.turn_at(distance))

  require sorted.is_window(distance, start, end),
    0 <= start <= end <= plan.lines().size,
    plan.has_room_in(sorted.rows)
  require sorted.has_room_at(distance, room)

  claim sorted.codes_at(distance, start, end, end - start).size <= room

  codes = sorted.codes_at(distance, start, end, end - start)
  points = codes.map(code => decoded(code, sorted.corner, turn))
  prove every at: Point { points.count_of(at) == sorted.times_at(distance, at) } by {
    window_has_its_codes(sorted, distance, start, end, at)
  }
}

proof fn window_has_its_codes(sorted: Sorted, distance: Int, start: Int, end: Int, at: Point) {
  (plan, turn) = (sorted.plan, sorted.turn_at(distance))

  require sorted.is_window(distance, start, end),
    0 <= start <= end <= plan.lines().size,
    plan.has_room_in(sorted.rows)

  claim sorted.codes_at(distance, start, end, end - start)
      .count(code => decoded(code, sorted.corner, turn) == at)
    == sorted.times_at(distance, at)

  rows_are_listed(sorted, distance, start, end, end - start, at)
  if at.steps_from(plan.center) == distance { window_has_all(sorted, distance, start, end, at) }
}
