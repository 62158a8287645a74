// What a walk finds, and how that becomes a list of chunks from near to far.

import ./space { Chunk }

// The chunks of one strip that a walk reached on one side of the camera. The chunk in lane k is k
// along x from the origin, and its distance is `origin_distance + step * k`.
internal data Sighting { lanes: u64, origin: Chunk, origin_distance: Int, step: i8 }

// Replaces what's in `chunks` with the sighted chunks, by a counting sort on their distances.
internal fn list_near_to_far(sightings: [Sighting], edit chunks: List<Chunk>) {
  var places = count_by_distance(sightings), total = 0
  for edit place in places { total += replace(edit place, total) }

  chunks.truncate(total)
  chunks.grow_to(total, Chunk(0, 0, 0))
  for sighting in sightings {
    var lanes = sighting.lanes
    while lanes != 0 {
      lane = lanes.trailing_zeros()
      lanes &= lanes - 1

      edit place = places[sighting.distance(lane)]
      chunks[place] = Chunk { ..sighting.origin, x: sighting.origin.x + i32(lane) }
      place += 1

      // The writes go to more places at once than the processor follows by itself.
      chunks.prefetch(place + 8)
    }
  }
}

fn Sighting.distance(self, lane: Int) -> Int { @origin_distance + Int(@step) * lane }

// A run of lanes adds one to a run of distances. So this notes just where each run starts and ends,
// and adds those changes up afterward.
fn count_by_distance(sightings: [Sighting]) -> List<Int> {
  var counts = List<Int>()
  for sighting in sightings {
    var firsts = sighting.lanes & ~(sighting.lanes <<% 1)
    var lasts = sighting.lanes & ~(sighting.lanes >> 1)
    while firsts != 0 {
      a = sighting.distance(firsts.trailing_zeros())
      b = sighting.distance(lasts.trailing_zeros())
      firsts &= firsts - 1
      lasts &= lasts - 1

      past = max(a, b) + 1
      if past >= counts.size { counts.grow_to(past + 1, 0) }
      counts[min(a, b)] += 1
      counts[past] -= 1
    }
  }

  for distance in 1..counts.size { counts[distance] += counts[distance - 1] }
  counts
}
