// Why crossing rows within the limits of an aim gives what sight.stet says.

part of walk

// Some masks have the field's chunks, for the panel that a chunk is in.
spec fn are_masks_of(inside: [u64; panel_width], field: Field, corner: Chunk) -> Bool {
  every other: Chunk {
    if is_in_same_panel(other, corner) and field.in_reach is some(part) and part.has(other) {
      field.has(other) == has_bit(inside[place_in_panel(other.z)], place_in_strip(other.x))
    }
  }
}

spec fn is_aimed_by(scene: Scene, field: Field) -> Bool {
  identical(scene.field, some(field)) and scene.is_valid()
}

proof fn panel_has_limited_strips(
  run: Run,
  size: Int,
  corner: Chunk,
  panel: Panel,
  field: Field,
  limits: Limits,
) {
  (slab, first) = (run.slab, place_in_panel(corner.z))

  require is_in_one_panel(run, size, corner), run.start >= 0, is_aimed_by(slab.scene, field)
  require every other: Chunk {
    if is_in_same_panel(other, corner) { panel.has(other, slab.scene.grid.get(other)) }
  }

  require limits.first == first, are_masks_of(limits.inside, field, corner)
  require every place in 0..panel_width {
    limits.is_right_at(field.camera, corner, rises(slab.heading, 0), place)
  }

  claim run.has_strips(panel.strips[first..first + size], limits, true)

  strips = panel.strips[first..first + size]
  prove every row in 0..size {
    at = if rises(slab.heading, 2) { row } else { size - 1 - row }
    slab.has_strip(run.start + row, strips[at], limits.at(at, true))
  } by {
    at = if rises(slab.heading, 2) { row } else { size - 1 - row }
    (strip, limit) = (strips[at], limits.at(at, true))
    prove every lane in slab.low_lane..slab.high_lane + 1 {
      has_bit(limit.inside, lane) != slab.scene.is_outside_field(slab.at(lane, run.start + row))
        and every came: Face {
          every way: Face {
            slab.scene.lets_through(slab.at(lane, run.start + row), came, way)
              == limit.connects(strip, lane, opposite(came), way)
          }
        }
    } by {
      point = slab.at(lane, run.start + row)
      lane_is_in_panel(run, size, corner, row, lane)
      prove limits.is_right_at(field.camera, corner, rises(slab.heading, 0), first + at)
      prove is_in_octant(slab.scene, slab.heading, point)
      prove has_bit(limit.x, lane) == slab.scene.is_too_far_aside(point, :high_x)
    }
  }
}

// Whether a chunk is in the field, and only the second limit stops sight there.
spec fn is_clear(scene: Scene, at: Point) -> Bool {
  not scene.is_outside_field(at) and every came: Face {
    every way: Face {
      scene.lets_through(at, came, way)
        == (came != opposite(way) and not (came == way and scene.is_too_far_aside(at, way)))
    }
  }
}

// Rows are clear and wholly entered along y, and sight can go on along y from all of the first.
spec fn is_lit_sky(run: Run, size: Int) -> Bool {
  slab = run.slab
  corner = slab.at(near_lane(slab), run.start)
  run.is_valid(size)
    and (every row in 0..size {
      every lane in slab.low_lane..slab.high_lane + 1 {
        is_clear(slab.scene, slab.at(lane, run.start + row))
          and slab.is_true(:enters(1), lane, run.start + row)
      }
    })
    and (slab.is_true(:enters(2), near_lane(slab), run.start)
      or (corner.x == slab.scene.camera.x and corner.z == slab.scene.camera.z))
}

proof fn lit_sky_stays_lit(
  run: Run,
  size: Int,
  corner: Chunk,
  field: Field,
  inside: [u64; panel_width],
) {
  (slab, first) = (run.slab, place_in_panel(corner.z))
  lanes = slab.lanes()

  require run.is_valid(size), is_in_one_panel(run, size, corner), is_aimed_by(slab.scene, field)
  require every other: Chunk {
    if is_in_same_panel(other, corner) { slab.scene.grid.get(other) == Links.open() }
  }

  require are_masks_of(inside, field, corner),
    every place in first..first + size { (inside[place] & lanes) == lanes }
  require every row in 0..size { slab.mask(:enters(1), run.start + row) == lanes }
  require slab.mask(:enters(2), run.start) == lanes
    or (corner.x == field.camera.x and 0 <= field.camera.z - corner.z < size)

  claim every row in 0..size {
    slab.is_crossed(run.start + row, into_next_strip(lanes, rises(slab.heading, 0)), lanes, lanes)
      and slab.mask(:passes(2), run.start + row) == lanes
  } by {
    lit_row_stays_lit(run, size, row)
  }

  prove every row in 0..size {
    every lane in slab.low_lane..slab.high_lane + 1 {
      is_clear(slab.scene, slab.at(lane, run.start + row))
        and slab.is_true(:enters(1), lane, run.start + row)
    }
  } by {
    at = slab.at(lane, run.start + row)
    lane_is_in_panel(run, size, corner, row, lane)
    slab.mask_has(:is_lane, 0, lane)
    slab.mask_has(:enters(1), run.start + row, lane)
    prove (inside[place_in_panel(chunk_at(at).z)] & lanes) == lanes
    prove every came: Face {
      every way: Face {
        slab.scene.lets_through(at, came, way)
          == (came != opposite(way) and not (came == way and slab.scene.is_too_far_aside(at, way)))
      }
    }
  }

  slab.mask_has(:is_lane, 0, near_lane(slab))
}

proof fn lit_row_stays_lit(run: Run, size: Int, row: Int) {
  (slab, at) = (run.slab, run.start + row)
  lanes = slab.lanes()

  require is_lit_sky(run, size), 0 <= row < size

  claim slab.is_crossed(at, into_next_strip(lanes, rises(slab.heading, 0)), lanes, lanes)
    and slab.mask(:passes(2), at) == lanes

  prove every lane in 0..strip_length {
    has_bit(lanes, lane) == slab.has(lane)
      and slab.is_true(:is_entered, lane, at) == slab.has(lane)
      and slab.is_true(:passes(0), lane, at) == slab.has(lane)
      and slab.is_true(:passes(1), lane, at) == slab.has(lane)
      and slab.is_true(:passes(2), lane, at) == slab.has(lane)
  } by {
    if slab.has(lane) { sight_goes_on(run, size, row, lane) }
  }

  // A game's release proves this again without our saved proofs, and needs this step to find it.
  prove slab.hands_on(
    into_next_strip(lanes, rises(slab.heading, 0)),
    slab.is_true(:passes(0), exit_lane(slab.heading), at),
  ) by {
    prove has_bit(lanes, exit_lane(slab.heading))
      == slab.is_true(:passes(0), exit_lane(slab.heading), at)
    camera_is_handed_on(slab, 0, false, lanes)
  }

  slab.is_mask(lanes, :is_entered, at)
  slab.is_mask(lanes, :passes(1), at)
  slab.is_mask(lanes, :passes(2), at)
}

// What comes in along y turns into the next lane and the next row, and there turns again to go on
// along y. Only the first chunk of all has no such neighbor before it.
proof fn sight_goes_on(run: Run, size: Int, row: Int, lane: Int) {
  (slab, at) = (run.slab, run.start + row)

  require is_lit_sky(run, size), 0 <= row < size, slab.has(lane)

  claim slab.is_true(:passes(1), lane, at)

  prove is_clear(slab.scene, slab.at(lane, at)) and slab.is_true(:enters(1), lane, at)
  if row > 0 {
    octant_has_three_ways(slab.scene, slab.heading, slab.at(lane, at - 1), 2)
  } else if lane != near_lane(slab) {
    slab.enters_along_x(lane, at)
  }
}
