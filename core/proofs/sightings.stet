// What the sheets and batches of sightings stand for.

part of sightings

// Whether a mask's bits are all next to each other.
internal spec fn is_one_run(lanes: u64) -> Bool {
  opaque

  every lane in 0..strip_length {
    has_bit(lanes, lane) == (lanes.trailing_zeros() <= lane < lanes.bit_width())
  }
}

internal proof fn range_is_one_run(lanes: u64, from: Int, to: Int) {
  require every lane in 0..strip_length { has_bit(lanes, lane) == (from <= lane <= to) }
  claim is_one_run(lanes)

  if lanes != 0 { bits_are_between_ends(lanes) }
}

internal proof fn bits_are_between_ends(lanes: u64) {
  require lanes != 0
  claim has_bit(lanes, lanes.trailing_zeros()) and has_bit(lanes, lanes.bit_width() - 1)
  claim every lane in 0..strip_length {
    if has_bit(lanes, lane) { lanes.trailing_zeros() <= lane < lanes.bit_width() }
  }
}

internal spec fn along(step: Int, count: Int) -> Int {
  if step > 0 { count } else { -count }
}

internal spec fn Sheet.z_of(self, row: Int) -> Int { @origin.z + along(@z_step, row) }
internal spec fn Sheet.row_of(self, at: Point) -> Int { along(@z_step, at.z - @origin.z) }

internal spec fn Sheet.has(self, rows: [u64], at: Point) -> Bool {
  at.y == @origin.y
    and 0 <= @row_of(at) < rows.size
    and has_bit(rows[@row_of(at)], at.x - @origin.x)
}

// Each of its chunks is as far from the center as it says.
internal spec fn Sheet.is_measured(self, rows: [u64], center: Point) -> Bool {
  every at: Point {
    if @has(rows, at) {
      at.steps_from(center) == @distance + along(@x_step, at.x - @origin.x) + @row_of(at)
    }
  }
}

internal spec fn Sheet.is_valid(self, rows: [u64], low: Chunk, center: Point) -> Bool {
  Int(@origin.x).floor_mod(strip_length) == 0
    and low.y <= @origin.y
    and low.z <= @origin.z
    and low.z <= @z_of(rows.size - 1) <= i32.max_value()
    and @distance + rows.size <= distance_limit
    and @is_measured(rows, center)
}

proof fn part_is_valid(
  sheet: Sheet,
  rows: [u64],
  low: Chunk,
  center: Point,
  start: Int,
  count: Int,
  part: Sheet,
) {
  require sheet.is_valid(rows, low, center), start >= 0, count > 0, start + count <= rows.size
  require part.origin.x == sheet.origin.x,
    part.origin.y == sheet.origin.y,
    part.origin.z == sheet.z_of(start)
  require part.x_step == sheet.x_step,
    part.z_step == sheet.z_step,
    part.distance == sheet.distance + start
  claim every at: Point {
    part.has(rows[start..start + count], at)
      == (sheet.has(rows, at) and start <= sheet.row_of(at) < start + count)
  }

  claim part.is_valid(rows[start..start + count], low, center)
}

// The chunks of a sheet's first few rows.
spec fn Sheet.points(self, rows: [u64], count: Int) -> [Point] {
  decreases max(count, 0)

  if count <= 0 {
    []
  } else {
    @points(rows, count - 1) + @points_in_row(count - 1, rows.get(count - 1) else 0, strip_length)
  }
}

// Those of one row's first few lanes.
spec fn Sheet.points_in_row(self, row: Int, mask: u64, count: Int) -> [Point] {
  decreases max(count, 0)

  if count <= 0 { return [] }
  before = @points_in_row(row, mask, count - 1)
  if has_bit(mask, count - 1) {
    before + [Point { x: @origin.x + count - 1, y: @origin.y, z: @z_of(row) }]
  } else {
    before
  }
}

spec fn first_lanes(mask: u64, count: Int) -> u64 {
  if 0 <= count < 64 { mask & ((u64(1) <<% count) -% 1) } else { mask }
}

proof fn row_has_its_count(sheet: Sheet, row: Int, mask: u64, count: Int) {
  require 0 <= count <= strip_length
  decreases count
  claim sheet.points_in_row(row, mask, count).size == first_lanes(mask, count).count_ones()

  if count > 0 {
    row_has_its_count(sheet, row, mask, count - 1)
    one_more_lane(mask, count - 1)
  }
}

proof fn one_more_lane(mask: u64, lane: Int) {
  require 0 <= lane < strip_length
  claim first_lanes(mask, lane + 1).count_ones()
    == first_lanes(mask, lane).count_ones() + Int(has_bit(mask, lane))

  cases lane
}

proof fn row_has_its_points(sheet: Sheet, row: Int, mask: u64, count: Int, at: Point) {
  lane = at.x - sheet.origin.x

  decreases max(count, 0)

  claim sheet.points_in_row(row, mask, count).count_of(at) == Int(
    at.y == sheet.origin.y and sheet.row_of(at) == row and lane < count and has_bit(mask, lane)
  )

  if count > 0 { row_has_its_points(sheet, row, mask, count - 1, at) }
}

proof fn sheet_has_its_points(sheet: Sheet, rows: [u64], count: Int, at: Point) {
  require 0 <= count <= rows.size
  decreases count
  claim sheet.points(rows, count).count_of(at)
    == Int(sheet.has(rows, at) and sheet.row_of(at) < count)

  if count > 0 {
    sheet_has_its_points(sheet, rows, count - 1, at)
    row_has_its_points(sheet, count - 1, rows[count - 1], strip_length, at)
  }
}

// One row of a batch. Its distance is that of its lane 0.
internal spec data Line { y: Int, z: Int, distance: Int, mask: u64 }

internal spec fn Line.has(self, corner: Corner, at: Point) -> Bool {
  at.y == @y and at.z == @z and has_bit(@mask, at.x - corner.x)
}

// It's in the key's box, has only some of the batch's lanes or else all, and is measured right.
internal spec fn Line.is_valid(self, key: BatchKey, lanes: u64, center: Point) -> Bool {
  opaque

  0 <= @y - key.corner.y < box_size
    and 0 <= @z - key.corner.z < box_size
    and (@mask & ~lanes) == 0
    and (if key.is_whole { @mask == lanes })
    and every at: Point {
      if @has(key.corner, at) {
        at.steps_from(center) == @distance + along(key.x_step, at.x - key.corner.x)
      }
    }
}

internal spec fn Batch.line(self, key: BatchKey, entry: Entry, row: Int) -> Line {
  Line {
    y: entry.sheet.origin.y,
    z: entry.sheet.z_of(row),
    distance: entry.sheet.distance + row,
    mask: if key.is_whole { key.lanes } else { @rows.get(entry.start + row) else 0 },
  }
}

internal spec fn Batch.has_in(self, key: BatchKey, entry: Entry, at: Point) -> Bool {
  row = entry.sheet.row_of(at)
  0 <= row < entry.count and @line(key, entry, row).has(key.corner, at)
}

internal spec fn Batch.times(self, key: BatchKey, at: Point) -> Int {
  opaque

  claim result >= 0

  @entries.count(entry => @has_in(key, entry, at))
}

internal spec fn Batch.is_valid_at(self, key: BatchKey, center: Point, entry: Entry) -> Bool {
  entry.count > 0
    and entry.sheet.x_step == key.x_step
    and (key.is_whole or entry.start + entry.count <= @rows.size)
    and every row in 0..entry.count { @line(key, entry, row).is_valid(key, @lanes, center) }
}

internal spec fn Batch.is_valid(self, key: BatchKey, center: Point) -> Bool {
  opaque

  @entries.size > 0
    and @lanes != 0
    and (if key.is_whole { @lanes == key.lanes and is_one_run(@lanes) })
    and every entry in @entries { @is_valid_at(key, center, entry) }
}

spec fn Sheet.belongs_in(self, key: BatchKey, rows: [u64], lanes: u64, center: Point) -> Bool {
  rows.size > 0
    and lanes != 0
    and @x_step == key.x_step
    and @origin.x == key.corner.x
    and 0 <= @origin.y - key.corner.y < box_size
    and 0 <= @origin.z - key.corner.z < box_size
    and 0 <= @z_of(rows.size - 1) - key.corner.z < box_size
    and (every row in rows { (row & ~lanes) == 0 })
    and (if key.is_whole {
      lanes == key.lanes and is_one_run(lanes) and every row in rows { row == lanes }
    })
    and @is_measured(rows, center)
}

proof fn batch_grows(
  before: Batch,
  key: BatchKey,
  sheet: Sheet,
  rows: [u64],
  lanes: u64,
  center: Point,
  after: Batch,
) {
  require before.is_valid(key, center) or before == Batch {}
  require sheet.belongs_in(key, rows, lanes, center), after.lanes == before.lanes | lanes
  require after.entries.size == before.entries.size + 1,
    after.entries[..before.entries.size] == before.entries
  require after.entries.last() is some(last)
    and last.sheet == sheet
    and last.count == rows.size
    and last.start == before.rows.size
  require after.rows == if key.is_whole { before.rows } else { before.rows + rows }
  claim after.is_valid(key, center)
  claim every at: Point {
    after.times(key, at) == before.times(key, at) + Int(sheet.has(rows, at))
  }

  added = after.entries[before.entries.size]
  prove every entry in before.entries { before.is_valid_at(key, center, entry) }
  prove if key.is_whole {
    after.lanes == lanes and (before.entries.size == 0 or before.lanes == lanes)
  }

  prove every entry in before.entries {
    every row in 0..entry.count { after.line(key, entry, row) == before.line(key, entry, row) }
  }

  prove every entry in before.entries { after.is_valid_at(key, center, entry) }

  prove every row in 0..rows.size {
    after.line(key, added, row).is_valid(key, after.lanes, center)
  } by {
    line = after.line(key, added, row)

    prove line.is_valid(key, lanes, center)
  }

  prove every at: Point {
    after.times(key, at) == before.times(key, at) + Int(sheet.has(rows, at))
  } by {
    prove after.has_in(key, added, at) == sheet.has(rows, at)
    count_same(
      before.entries,
      entry => after.has_in(key, entry, at),
      entry => before.has_in(key, entry, at),
    )
  }
}
