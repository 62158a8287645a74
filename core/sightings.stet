// What a walk finds: for each row along x that it reaches, a mask of the chunks that it saw there.

part proofs/sightings

import ./grid { strip_length }
import ./points { Point }
import ./space { Chunk }

// Chunks are kept as offsets into a box that's one strip long, and this many chunks high and deep.
internal const offset_bits = 13
internal const box_size = 1 << offset_bits

internal type Step = Int where it == 1 or it == -1

// Two chunks are less than 2^32 steps apart along each axis. Lane 0 may be before the first chunk.
internal const distance_limit = 1 << 34

internal type Distance = Int where -strip_length < it < distance_limit

// The place of some rows that are side by side along z, going away from the camera. The chunk in
// lane k of row i is `k` along x and `z_step * i` along z from the origin, and its distance is
// `distance + x_step * k + i`.
internal data Sheet { origin: Chunk, x_step: Step, z_step: Step, distance: Distance }

// A box's low corner, which leaves room for the whole box.
internal data Corner { x: i32, y: i32, z: i32 }
  where x <= i32.max_value() - (strip_length - 1)
    and y <= i32.max_value() - (box_size - 1)
    and z <= i32.max_value() - (box_size - 1)

// Sheets are listed together if they have the same key. In a whole one, every chunk of `lanes` was
// seen, as is usual in the sky, so its masks needn't be kept.
internal data BatchKey { corner: Corner, x_step: Step, lanes: u64, is_whole: Bool }

// A sheet, how many rows it has, and where their masks start.
internal data Entry { sheet: Sheet, count: Size, start: Size } where count <= box_size

internal data Batch {
  entries: List<Entry> = [],
  // The masks of all their rows, unless the sheets are whole.
  rows: List<u64> = [],
  // The lanes that any row has.
  lanes: u64 = 0,
}

internal type Sightings {
  // The boxes are counted from this corner of the view.
  internal readonly low: Chunk,
  // Whether the order of chunks at one distance mustn't depend on where the strips' seams fall.
  // Which sheets are whole does depend on that, so then none is taken to be.
  internal readonly has_steady_ties: Bool,
  // Distances are counted from this chunk.
  internal readonly center: ProofOnly<Point>,
  internal readonly batches: Map<BatchKey, Batch>,
  internal readonly chunk_count: Size,
  // Each chunk that has been added.
  internal readonly points: ProofOnly<List<Point>>,
}
  claim @points.size == @chunk_count
  claim every at: Point { @points.count_of(at) == times_added(@batches, at) }
  claim every key, batch in @batches { batch.is_valid(key, @center) }

// How many times a chunk has been added.
internal spec fn Sightings.times(self, at: Point) -> Int { times_added(@batches, at) }

spec fn times_added(batches: Map<BatchKey, Batch>, at: Point) -> Int {
  batches.entry_list().sum(each => each.value.times(each.key, at))
}

internal fn Sightings.new(
  low: Chunk,
  has_steady_ties: Bool,
  center: ProofOnly<Point>,
) -> Sightings {
  claim result.low == low and result.center == center
  claim every at: Point { result.times(at) == 0 }

  Sightings { low, has_steady_ties, center, batches: Map(), chunk_count: 0, points: proof_only([]) }
}

internal fn Sightings.into_batches(take self) -> List<(BatchKey, Batch)> {
  claim every pair in result { pair.1.is_valid(pair.0, (old self).center) }
  claim every at: Point {
    result.sum(pair => pair.1.times(pair.0, at)) == (old self).times(at)
  }

  (take @batches).into_list()
}

// Adds the masks of a sheet's rows. `lanes` are those that are in the view, on this side of the
// camera.
internal simd fn Sightings.add(edit self, sheet: Sheet, rows: [u64], lanes: u64) {
  proved require is_one_run(lanes) and sheet.is_valid(rows, @low, @center)
  claim @low == old @low and @center == old @center
  claim every at: Point {
    @times(at) == (old self).times(at) + Int(sheet.has(rows, at))
  }

  var start = rows.find_where(row => row != 0) else return
  end = 1 + (rows.find_last_where(row => row != 0) else return)
  while start < end {
    invariant 0 <= start <= end and @low == old @low and @center == old @center

    z = i32(sheet.origin.z + sheet.z_step * start)
    place = (Int(z) - @low.z).floor_mod(box_size)
    count = min(end - start, if sheet.z_step > 0 { box_size - place } else { place + 1 })
    part = Sheet { ..sheet, origin: Chunk { ..sheet.origin, z }, distance: sheet.distance + start }
    proof part_is_valid(sheet, rows, @low, @center, start, count, part)
    @add_within_box(part, rows[start..start + count], lanes)
    start += count
  }
}

inline fn Sightings.add_within_box(edit self, sheet: Sheet, rows: [u64], lanes: u64) {
  require 0 < rows.size <= box_size
  proved require is_one_run(lanes) and sheet.is_valid(rows, @low, @center)
  proved require (Int(sheet.origin.z) - @low.z).floor_div(box_size)
    == (sheet.z_of(rows.size - 1) - @low.z).floor_div(box_size)
  claim @low == old @low and @center == old @center
  claim every at: Point {
    @times(at) == (old self).times(at) + Int(sheet.has(rows, at))
  }

  var in_any: u64 = 0, in_all = u64.max_value(), count = 0
  for done, row in rows {
    invariant every k in 0..done { (rows[k] & ~in_any) == 0 and (in_all & ~rows[k]) == 0 }

    invariant count == sheet.points(rows, done).size and count <= done * strip_length

    proof row_has_its_count(sheet, done, row, strip_length)
    in_any |= row
    in_all &= row
    count += row.count_ones()
  }

  if in_any == 0 { return }

  corner = Corner {
    x: sheet.origin.x,
    y: start_of_box(sheet.origin.y, @low.y),
    z: start_of_box(sheet.origin.z, @low.z),
  }

  is_whole = not @has_steady_ties and in_any == lanes and in_all == lanes
  key = BatchKey { corner, x_step: sheet.x_step, lanes, is_whole }
  edit batch = @batches.get_or_insert(key, Batch {})
  batch.add(key, sheet, rows, in_any, @center)
  prove every at: Point {
    times_added(@batches, at) == times_added(old @batches, at) + Int(sheet.has(rows, at))
  }

  @chunk_count = Size.of(@chunk_count + count) else too_many_chunks()
  @points = proof_only(@points + sheet.points(rows, rows.size))
  prove every at: Point {
    sheet.points(rows, rows.size).count_of(at) == Int(sheet.has(rows, at))
  } by {
    sheet_has_its_points(sheet, rows, rows.size, at)
  }
}

inline fn Batch.add(
  edit self,
  key: BatchKey,
  sheet: Sheet,
  rows: [u64],
  lanes: u64,
  center: ProofOnly<Point>,
) {
  proved require @is_valid(key, center) or self == Batch {}
  proved require sheet.belongs_in(key, rows, lanes, center)
  claim @is_valid(key, center)
  claim every at: Point {
    @times(key, at) == (old self).times(key, at) + Int(sheet.has(rows, at))
  }

  @entries.push(Entry { sheet, count: rows.size, start: @rows.size })
  if not key.is_whole { @rows.extend(rows) }
  @lanes |= lanes
  proof batch_grows(old self, key, sheet, rows, lanes, center, self)
}

// At the end of the world, a box starts early so that it fits.
fn start_of_box(at: i32, low: i32) -> i32 {
  require low <= at

  i32(min(at - (Int(at) - low).floor_mod(box_size), i32.max_value() - (box_size - 1)))
}

// A view would need 2^56 chunks for this, so memory runs out long before.
internal fn too_many_chunks() -> never { panic("the view has too many chunks to list") }
