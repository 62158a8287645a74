// What a walk finds: for each row along x that it reaches, a mask of the chunks that it saw there.

import ./grid { strip_length }
import ./space { Chunk }

// Chunks are kept as offsets into a box that's one strip long, and this many chunks high and deep.
internal const offset_bits = 13
internal const box_size = 1 << offset_bits

internal type Step = Int where -1 <= it <= 1

// The place of some rows that are side by side along z, going away from the camera. The chunk in
// lane k of row i is `k` along x and `z_step * i` along z from the origin, and its distance is
// `distance + x_step * k + i`.
internal data Sheet { origin: Chunk, x_step: Step, z_step: Step, distance: Int }

// A box's low corner, which leaves room for the whole box.
internal data Corner { x: i32, y: i32, z: i32 }
  where x <= i32.max_value() - (strip_length - 1)
    and y <= i32.max_value() - (box_size - 1)
    and z <= i32.max_value() - (box_size - 1)

// Sheets are listed together if they have the same key. In a whole one, every chunk was seen, as is
// usual in the sky, so its masks needn't be kept.
internal data BatchKey { corner: Corner, is_rising: Bool, is_whole: Bool }

internal data Batch {
  // Each sheet, and how many rows it has.
  sheets: List<(Sheet, Size)> = [],
  // The masks of all those rows, unless the sheets are whole.
  rows: List<u64> = [],
  // The lanes that any row has.
  lanes: u64 = 0,
}

internal type Sightings {
  // The boxes are counted from this corner of the view.
  low: Chunk,
  batches: Map<BatchKey, Batch>,
  internal readonly chunk_count: Size,
}

internal fn Sightings.new(low: Chunk) -> Sightings {
  Sightings { low, batches: Map(), chunk_count: 0 }
}

internal fn Sightings.into_batches(take self) -> List<(BatchKey, Batch)> {
  (take @batches).into_list()
}

// Adds the masks of a sheet's rows. `lanes` are those that are in the view, on this side of the
// camera.
internal simd fn Sightings.add(edit self, sheet: Sheet, rows: [u64], lanes: u64) {
  var start = rows.find_where(row => row != 0) else return
  end = 1 + (rows.find_last_where(row => row != 0) else return)
  while start < end {
    z = i32(sheet.origin.z + sheet.z_step * start)
    place = (Int(z) - @low.z).floor_mod(box_size)
    count = min(end - start, if sheet.z_step > 0 { box_size - place } else { place + 1 })
    part = Sheet { ..sheet, origin: Chunk { ..sheet.origin, z }, distance: sheet.distance + start }
    @add_within_box(part, rows[start..start + count], lanes)
    start += count
  }
}

inline fn Sightings.add_within_box(edit self, sheet: Sheet, rows: [u64], lanes: u64) {
  require rows.size <= box_size

  var seen: u64 = 0, count = 0
  for row in rows {
    seen |= row
    count += row.count_ones()
  }

  if count == 0 { return }

  is_whole = count == rows.size * lanes.count_ones()
  corner = Corner {
    x: sheet.origin.x,
    y: start_of_box(sheet.origin.y, @low.y),
    z: start_of_box(sheet.origin.z, @low.z),
  }

  edit batch =
    @batches.get_or_insert(BatchKey { corner, is_rising: sheet.x_step > 0, is_whole }, Batch {})
  batch.sheets.push((sheet, rows.size))
  if not is_whole { batch.rows.extend(rows) }
  batch.lanes |= seen
  @chunk_count += count
}

// At the end of the world, a box starts early so that it fits.
fn start_of_box(at: i32, low: i32) -> i32 {
  i32(min(at - (Int(at) - low).floor_mod(box_size), i32.max_value() - (box_size - 1)))
}
