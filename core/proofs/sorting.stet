// Why the counting sort puts each of a batch's rows in one place, in order of distance.

part of listing

// A batch that's to be sorted. Its rows' distances are from `least` to just below `past`.
spec data Plan { key: BatchKey, batch: Batch, center: Point, least: Int, past: Int }

spec fn Plan.is_valid(self) -> Bool {
  opaque

  @batch.is_valid(@key, @center) and every entry in @batch.entries {
    @least <= entry.sheet.distance and entry.sheet.distance + entry.count <= @past
  }
}

spec fn Plan.line(self, index: Int, row: Int) -> Line {
  entry = @batch.entries.get(index) else return Line { y: 0, z: 0, distance: 0, mask: 0 }
  @batch.line(@key, entry, row)
}

spec fn Plan.is_valid_line(self, line: Line) -> Bool { line.is_valid(@key, @batch.lanes, @center) }

proof fn entry_is_valid(plan: Plan, index: Int) {
  entry = plan.batch.entries[index]

  require plan.is_valid(), 0 <= index < plan.batch.entries.size

  claim plan.least <= entry.sheet.distance and entry.sheet.distance + entry.count <= plan.past
  claim plan.batch.is_valid_at(plan.key, plan.center, entry)
  claim 0 <= entry.sheet.origin.y - plan.key.corner.y < box_size
    and 0 <= entry.sheet.origin.z - plan.key.corner.z < box_size
}

// Whether a sheet has a row at a distance.
spec fn Plan.covers(self, index: Int, distance: Int) -> Bool {
  @batch.entries.get(index) is some(entry) and 0 <= distance - entry.sheet.distance < entry.count
}

// The rows that the first few sheets have at a distance.
spec fn Plan.lines_at(self, count: Int, distance: Int) -> [Line] {
  opaque

  decreases max(count, 0)
  claim if count <= 0 { result.size == 0 }

  if count <= 0 { return [] }
  before = @lines_at(count - 1, distance)
  entry = @batch.entries.get(count - 1) else return before
  if @covers(count - 1, distance) {
    before + [@line(count - 1, distance - entry.sheet.distance)]
  } else {
    before
  }
}

proof fn entry_adds_a_line(plan: Plan, index: Int, distance: Int) {
  line = plan.line(index, distance - plan.batch.entries[index].sheet.distance)

  require 0 <= index < plan.batch.entries.size

  claim plan.lines_at(index + 1, distance)
    == if plan.covers(index, distance) {
      plan.lines_at(index, distance) + [line]
    } else {
      plan.lines_at(index, distance)
    }
}

// All of the rows below a distance, in order.
spec fn Plan.lines_before(self, distance: Int) -> [Line] {
  decreases max(distance - @least, 0)

  if distance <= @least {
    []
  } else {
    @lines_before(distance - 1) + @lines_at(@batch.entries.size, distance - 1)
  }
}

spec fn Plan.lines(self) -> [Line] { @lines_before(@past) }

proof fn lines_at_are_valid(plan: Plan, count: Int, distance: Int) {
  require plan.is_valid(), 0 <= count <= plan.batch.entries.size
  decreases count
  claim every line in plan.lines_at(count, distance) {
    line.distance == distance and plan.is_valid_line(line) and plan.least <= distance < plan.past
  }

  if count > 0 { lines_at_are_valid(plan, count - 1, distance) }
}

proof fn no_lines_outside(plan: Plan, count: Int, distance: Int) {
  require plan.is_valid(),
    0 <= count <= plan.batch.entries.size,
    distance < plan.least or distance >= plan.past
  claim plan.lines_at(count, distance).size == 0 and plan.least < plan.past
}

proof fn lines_at_only_grow(plan: Plan, fewer: Int, count: Int, distance: Int) {
  require 0 <= fewer <= count <= plan.batch.entries.size
  decreases count
  claim plan.lines_at(fewer, distance).is_prefix_of(plan.lines_at(count, distance))

  if fewer < count { lines_at_only_grow(plan, fewer, count - 1, distance) }
}

proof fn lines_are_in_order(plan: Plan, distance: Int, end: Int) {
  lines = plan.lines_before(end)

  require plan.is_valid(), plan.least <= distance <= end
  decreases end - distance

  claim plan.lines_before(distance).is_prefix_of(lines)
  claim every at in 0..lines.size {
    (at < plan.lines_before(distance).size) == (lines[at].distance < distance)
  }

  if distance == end {
    lines_before_are_valid(plan, end)
  } else {
    lines_are_in_order(plan, distance, end - 1)
    lines_at_are_valid(plan, plan.batch.entries.size, end - 1)
  }
}

proof fn lines_before_are_valid(plan: Plan, end: Int) {
  require plan.is_valid()
  decreases max(end - plan.least, 0)
  claim every line in plan.lines_before(end) {
    plan.least <= line.distance < end and plan.is_valid_line(line)
  }

  if end > plan.least {
    lines_before_are_valid(plan, end - 1)
    lines_at_are_valid(plan, plan.batch.entries.size, end - 1)
  }
}

spec fn Plan.times_in(self, lines: [Line], at: Point) -> Int {
  lines.count(line => line.has(@key.corner, at))
}

// The distance of any row that has a chunk.
spec fn Plan.distance_for(self, at: Point) -> Int {
  at.steps_from(@center) - along(@key.x_step, at.x - @key.corner.x)
}

proof fn line_is_measured(plan: Plan, line: Line, at: Point) {
  require plan.is_valid_line(line)
  claim if line.has(plan.key.corner, at) {
    line.distance == plan.distance_for(at) and has_bit(plan.batch.lanes, at.x - plan.key.corner.x)
  }
}

proof fn lines_are_the_batch(plan: Plan) {
  require plan.is_valid()
  claim every at: Point {
    plan.times_in(plan.lines(), at) == plan.batch.times(plan.key, at)
  } by {
    count = plan.batch.entries.size
    lines_before_have(plan, plan.past, at)
    lines_at_have(plan, count, at)
    if not (plan.least <= plan.distance_for(at) < plan.past) {
      no_lines_outside(plan, count, plan.distance_for(at))
    }
  }
}

proof fn lines_before_have(plan: Plan, end: Int, at: Point) {
  distance = plan.distance_for(at)

  require plan.is_valid()
  decreases max(end - plan.least, 0)

  claim plan.times_in(plan.lines_before(end), at)
    == if plan.least <= distance < end {
      plan.times_in(plan.lines_at(plan.batch.entries.size, distance), at)
    } else {
      0
    }

  if end > plan.least {
    lines_before_have(plan, end - 1, at)
    if distance != end - 1 {
      lines_at_are_valid(plan, plan.batch.entries.size, end - 1)
      prove every line in plan.lines_at(plan.batch.entries.size, end - 1) {
        not line.has(plan.key.corner, at)
      }
    }
  }
}

proof fn lines_at_have(plan: Plan, count: Int, at: Point) {
  distance = plan.distance_for(at)

  require plan.is_valid(), 0 <= count <= plan.batch.entries.size
  decreases count

  claim plan.times_in(plan.lines_at(count, distance), at)
    == plan.batch.entries[..count].count(entry => plan.batch.has_in(plan.key, entry, at))

  if count > 0 {
    lines_at_have(plan, count - 1, at)
    entry_is_valid(plan, count - 1)
    entry_adds_a_line(plan, count - 1, distance)
  }
}

// The lane that a row would have at distance 0.
spec fn Plan.lane_at_zero(self, line: Line) -> Int {
  along(@key.x_step, -line.distance).floor_mod(64)
}

spec fn Plan.code_of(self, line: Line) -> Int {
  line.y
    - @key.corner.y
    + (line.z - @key.corner.z) * box_size
    + @lane_at_zero(line) * box_size * box_size
}

spec fn are_halves(low: u32, high: u32, mask: u64, turn: Int) -> Bool {
  0 <= turn < 64
    and low == u32.wrap(mask.rotate_right(turn))
    and high == mask.rotate_right(turn) >> 32
}

spec fn Plan.has_room_in(self, rows: Rows) -> Bool {
  rows.codes.size == @lines().size + rows_at_once
    and (@key.is_whole
      or (rows.low_halves.size == rows.codes.size and rows.high_halves.size == rows.codes.size))
}

spec fn Plan.is_stored(self, rows: Rows, place: Int, line: Line) -> Bool {
  0 <= place < rows.codes.size
    and rows.codes[place] == @code_of(line)
    and (@key.is_whole
      or (place < rows.low_halves.size
        and place < rows.high_halves.size
        and are_halves(
          rows.low_halves[place],
          rows.high_halves[place],
          line.mask,
          @lane_at_zero(line),
        )))
}

spec fn Plan.has_masks(self, entry: Entry, row_masks: [u64]?) -> Bool {
  if row_masks is some(each) {
    not @key.is_whole
      and each.size == entry.count
      and every row in 0..each.size { each[row] == @batch.line(@key, entry, row).mask }
  } else {
    @key.is_whole
  }
}

// Where the next row at a distance goes, once the sheets before one are placed, and so are that
// one's rows below some distance.
spec fn Plan.next_place(self, index: Int, below: Int, distance: Int) -> Int {
  @lines_before(distance).size
    + @lines_at(if distance < below { index + 1 } else { index }, distance).size
}

spec fn Plan.is_placed(self, index: Int, below: Int, places: [Size], rows: Rows) -> Bool {
  opaque

  @has_room_in(rows)
    and places.size == @past - @least
    and (every at in 0..places.size { places[at] == @next_place(index, below, @least + at) })
    and every place, line in @lines() {
      if place < @next_place(index, below, line.distance) { @is_stored(rows, place, line) }
    }
}

proof fn placing_starts(plan: Plan, places: [Size], rows: Rows) {
  require plan.is_valid(), plan.has_room_in(rows), places.size == plan.past - plan.least
  require every at in 0..places.size { places[at] == plan.lines_before(plan.least + at).size }
  claim plan.is_placed(0, plan.least, places, rows)

  lines_before_are_valid(plan, plan.past)
  prove every place, line in plan.lines() {
    place >= plan.next_place(0, plan.least, line.distance)
  } by {
    lines_are_in_order(plan, line.distance, plan.past)
  }
}

proof fn sheet_ends(plan: Plan, index: Int, places: [Size], rows: Rows) {
  end = plan.batch.entries[index].sheet.distance + plan.batch.entries[index].count

  require plan.is_valid(),
    0 <= index < plan.batch.entries.size,
    plan.is_placed(index, end, places, rows)

  claim plan.is_placed(index + 1, plan.least, places, rows)
}

// The next place at a row's distance is that row's own.
proof fn next_place_is_its_own(plan: Plan, index: Int, row: Int, places: [Size], rows: Rows) {
  line = plan.line(index, row)
  place = plan.next_place(index, line.distance, line.distance)

  require plan.is_valid(),
    0 <= index < plan.batch.entries.size,
    0 <= row < plan.batch.entries[index].count
  require plan.is_placed(index, line.distance, places, rows)

  claim 0 <= line.distance - plan.least < places.size
    and places[line.distance - plan.least] == place
    and plan.has_room_in(rows)
  claim place < plan.lines().size and plan.lines()[place] == line and plan.is_valid_line(line)
  claim plan.next_place(index, line.distance + 1, line.distance) == place + 1

  (distance, count) = (line.distance, plan.batch.entries.size)
  lines_at_only_grow(plan, index + 1, count, distance)
  lines_are_in_order(plan, distance + 1, plan.past)
}

proof fn row_is_placed(
  plan: Plan,
  index: Int,
  row: Int,
  old_places: [Size],
  old_rows: Rows,
  places: [Size],
  rows: Rows,
) {
  line = plan.line(index, row)
  at = line.distance - plan.least

  require plan.is_valid(),
    0 <= index < plan.batch.entries.size,
    0 <= row < plan.batch.entries[index].count
  require plan.is_placed(index, line.distance, old_places, old_rows),
    0 <= at < old_places.size,
    places.size == old_places.size
  require every other in 0..places.size { places[other] == old_places[other] + Int(other == at) }
  require plan.is_stored(rows, old_places[at], line)
  require is_same_apart_from(rows.codes, old_rows.codes, old_places[at])
  require is_same_apart_from(rows.low_halves, old_rows.low_halves, old_places[at])
  require is_same_apart_from(rows.high_halves, old_rows.high_halves, old_places[at])

  claim plan.is_placed(index, line.distance + 1, places, rows)

  next_place_is_its_own(plan, index, row, old_places, old_rows)
}

spec fn is_same_apart_from(a: [u32], b: [u32], place: Int) -> Bool {
  a.size == b.size and every at in 0..a.size { at == place or a[at] == b[at] }
}

proof fn line_is_in_box(plan: Plan, line: Line) {
  require plan.is_valid_line(line)
  claim 0 <= line.y - plan.key.corner.y < box_size and 0 <= line.z - plan.key.corner.z < box_size
  claim if plan.key.is_whole { line.mask == plan.batch.lanes }
}

proof fn next_code_is_right(plan: Plan, index: Int, row: Int) {
  entry = plan.batch.entries[index]

  require plan.is_valid(), 0 <= index < plan.batch.entries.size, 0 <= row, row + 1 < entry.count

  claim plan.code_of(plan.line(index, row + 1))
    == (
      plan.code_of(plan.line(index, row)) + to_next_code(entry.sheet.x_step, entry.sheet.z_step)
    ).floor_mod(1 << 32)

  entry_is_valid(plan, index)
  line_is_in_box(plan, plan.line(index, row + 1))
}

spec fn Plan.is_sorted_into(self, ends: [Size], rows: Rows) -> Bool {
  opaque

  @has_room_in(rows)
    and ends.size == @past - @least
    and ends.size > 0
    and (every at in 0..ends.size { ends[at] == @lines_before(@least + at + 1).size })
    and every place, line in @lines() { @is_stored(rows, place, line) }
}

proof fn placing_ends(plan: Plan, places: [Size], rows: Rows) {
  require plan.is_valid(), plan.is_placed(plan.batch.entries.size, plan.least, places, rows)
  claim plan.is_sorted_into(places, rows)

  lines_before_are_valid(plan, plan.past)
  prove every place, line in plan.lines() {
    place < plan.next_place(plan.batch.entries.size, plan.least, line.distance)
  } by {
    lines_are_in_order(plan, line.distance + 1, plan.past)
  }
}
