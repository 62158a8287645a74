// Says which chunks sight reaches, a chunk at a time. It's what the walk is proved against, and
// none of it runs.

import ./field { Field, is_nearest_part }
import ./grid { Grid }
import ./links { Face, Faces, all_faces, has_face }
import ./points { Point, opposite }
import ./space { Chunk, Region }

// Only an aimed list has a field. The exits are the faces by which sight leaves the camera's chunk.
pub spec data Scene {
  grid: Grid,
  camera: Point,
  view: Region,
  field: Field? = none,
  exits: Faces = all_faces,
}

// A walk is only given the part of a view that's within reach.
pub spec fn Scene.is_valid(self) -> Bool {
  if @field is some(field) {
    point_of(field.camera) == @camera and field.in_reach == @view
  }
}

pub spec fn point_of(chunk: Chunk) -> Point { Point { x: chunk.x, y: chunk.y, z: chunk.z } }

pub spec fn Scene.has(self, at: Point) -> Bool {
  (low, high) = (@view.low, @view.high)
  low.x <= at.x <= high.x and low.y <= at.y <= high.y and low.z <= at.z <= high.z
}

// An aim's first limit. Like the second, it's only about the chunks of the view.
pub spec fn Scene.is_outside_field(self, at: Point) -> Bool {
  @has(at)
    and @field is some(field)
    and not field.has(Chunk { x: i32(at.x), y: i32(at.y), z: i32(at.z) })
}

// An aim's second limit: whether a chunk is at least two steps farther from the camera along some
// other axis than along that of a way.
pub spec fn Scene.is_too_far_aside(self, at: Point, way: Face) -> Bool {
  (x, y, z) = ((at.x - @camera.x).abs(), (at.y - @camera.y).abs(), (at.z - @camera.z).abs())
  @field is not none and match way {
    :low_x | :high_x => max(y, z) >= x + 2
    :low_y | :high_y => max(x, z) >= y + 2
    :low_z | :high_z => max(x, y) >= z + 2
  }
}

// Whether sight that's going one way into a chunk can go another way out of it. A chunk outside the
// view is open.
pub spec fn Scene.lets_through(self, at: Point, came: Face, way: Face) -> Bool {
  opaque

  came != opposite(way)
    and (not @has(at)
      or (@grid.get(Chunk { x: i32(at.x), y: i32(at.y), z: i32(at.z) })
          .connects(opposite(came), way)
        and not @is_outside_field(at)
        and not (came == way and @is_too_far_aside(at, way))))
}

// Whether a step leads away from the camera. On a path from there, any other would double back.
pub spec fn Scene.is_outward(self, from: Point, way: Face) -> Bool {
  from.beyond(way).steps_from(@camera) > from.steps_from(@camera)
}

// Whether sight goes one way out of the camera's chunk, which is open if it's outside the view.
pub spec fn Scene.has_exit(self, way: Face) -> Bool { not @has(@camera) or has_face(@exits, way) }

// Whether sight goes one way out of a chunk.
pub spec fn Scene.leaves(self, at: Point, way: Face) -> Bool {
  opaque

  decreases at.steps_from(@camera)

  @is_outward(at, way)
    and ((at == @camera and @has_exit(way)) or any came: Face {
      from = at.beyond(opposite(came))
      from.steps_from(@camera) < at.steps_from(@camera)
        and @leaves(from, came)
        and @lets_through(at, came, way)
    })
}

pub spec fn Scene.enters(self, at: Point, came: Face) -> Bool {
  @leaves(at.beyond(opposite(came)), came)
}

pub spec fn Scene.reaches(self, at: Point) -> Bool {
  at == @camera or (not @is_outside_field(at) and any came: Face { @enters(at, came) })
}

// Whether a chunk belongs in the list.
pub spec fn Scene.shows(self, at: Point) -> Bool { @has(at) and @reaches(at) }

// Whether a list has each chunk that belongs in it once, and no other, from near to far.
pub spec fn Scene.is_listed_in(self, chunks: [Chunk]) -> Bool {
  opaque

  (every chunk: Chunk { chunks.count_of(chunk) == Int(@shows(point_of(chunk))) })
    and is_near_to_far(chunks, @camera)
}

pub spec fn is_near_to_far(chunks: [Chunk], camera: Point) -> Bool {
  every j in 0..chunks.size {
    every i in 0..j {
      point_of(chunks[i]).steps_from(camera) <= point_of(chunks[j]).steps_from(camera)
    }
  }
}

// The rule of `leaves`, without what only shows that its recursion ends.
pub proof fn Scene.leaves_if_let_through(self, at: Point, way: Face) {
  claim @leaves(at, way)
    == (@is_outward(at, way)
      and ((at == @camera and @has_exit(way))
        or any came: Face { @enters(at, came) and @lets_through(at, came, way) }))
}

pub proof fn Scene.entering_is_outward(self, at: Point, came: Face) {
  from = at.beyond(opposite(came))
  claim from.beyond(came) == at
  claim if @enters(at, came) { @is_outward(from, came) }
}

// Whether sight could cross a chunk in these ways without doubling back.
pub spec fn Scene.could_cross(self, at: Point, came: Face, way: Face) -> Bool {
  @is_outward(at.beyond(opposite(came)), came) and @is_outward(at, way)
}

// Whether another scene lets sight through wherever this one does.
pub spec fn Scene.blocks_as_much_as(self, other: Scene) -> Bool {
  @camera == other.camera
    and (every way: Face { other.has_exit(way) or not @has_exit(way) })
    and every at: Point {
      (@is_outside_field(at) or not other.is_outside_field(at)) and every came: Face {
        every way: Face {
          if @could_cross(at, came, way) and @lets_through(at, came, way) {
            other.lets_through(at, came, way)
          }
        }
      }
    }
}

// Opening a way never hides a chunk.
pub proof fn less_blocked_reaches_more(before: Scene, after: Scene, at: Point) {
  require before.blocks_as_much_as(after)
  claim if before.reaches(at) { after.reaches(at) }

  prove every came: Face {
    if before.enters(at, came) { after.enters(at, came) }
  } by {
    less_blocked_leaves_more(before, after, at.beyond(opposite(came)), came)
  }
}

proof fn less_blocked_leaves_more(before: Scene, after: Scene, at: Point, way: Face) {
  require before.blocks_as_much_as(after), before.leaves(at, way)
  decreases at.steps_from(before.camera)
  claim after.leaves(at, way)

  prove every came: Face {
    if before.enters(at, came) and before.lets_through(at, came, way) {
      after.enters(at, came) and after.lets_through(at, came, way)
    }
  } by {
    less_blocked_leaves_more(before, after, at.beyond(opposite(came)), came)
  }
}

// Whether nothing between the camera and a chunk blocks anything.
pub spec fn Scene.is_open_up_to(self, end: Point) -> Bool {
  (every way: Face { @has_exit(way) }) and every at: Point {
    every came: Face {
      every way: Face {
        if at.is_between(@camera, end) and came != opposite(way) { @lets_through(at, came, way) }
      }
    }
  }
}

// The last step of one path from the camera to another chunk.
pub spec fn Scene.last_way_to(self, at: Point) -> Face {
  if at.x != @camera.x {
    return if at.x > @camera.x { :high_x } else { :low_x }
  }

  if at.y != @camera.y {
    return if at.y > @camera.y { :high_y } else { :low_y }
  }

  if at.z > @camera.z { :high_z } else { :low_z }
}

// Sight goes through open chunks, and on out of the last one by every face that leads outward.
pub proof fn Scene.sees_through_open(self, at: Point, way: Face) {
  require @is_open_up_to(at), @is_outward(at, way)
  decreases at.steps_from(@camera)
  claim @leaves(at, way)

  @leaves_if_let_through(at, way)
  if at != @camera {
    came = @last_way_to(at)
    from = at.beyond(opposite(came))
    prove @is_outward(from, came)
      and from.steps_from(@camera) < at.steps_from(@camera)
      and came != opposite(way)

    @sees_through_open(from, came)
  }
}

// Sight leaves a chunk alike in two scenes that are alike between it and the camera.
proof fn only_what_is_between_matters(a: Scene, b: Scene, at: Point, way: Face) {
  require a.camera == b.camera,
    a.exits == b.exits,
    a.has(a.camera) == b.has(b.camera),
    every each: Point {
      every came: Face {
        every out: Face {
          if each.is_between(a.camera, at) {
            a.lets_through(each, came, out) == b.lets_through(each, came, out)
          }
        }
      }
    }

  decreases at.steps_from(a.camera)
  claim a.leaves(at, way) == b.leaves(at, way)

  a.leaves_if_let_through(at, way)
  b.leaves_if_let_through(at, way)
  prove every came: Face { a.enters(at, came) == b.enters(at, came) } by {
    from = at.beyond(opposite(came))
    a.entering_is_outward(at, came)
    b.entering_is_outward(at, came)
    if a.is_outward(from, came) { only_what_is_between_matters(a, b, from, came) }
  }
}

// It's enough to walk the part of the view that's within reach.
pub proof fn rest_of_view_is_not_listed(whole: Scene, field: Field, part: Region, chunks: [Chunk]) {
  trimmed = Scene { ..whole, view: part }

  require identical(whole.field, some(field)), whole.camera == point_of(field.camera)
  require field.in_reach == part, is_nearest_part(part, whole.view, field.camera)
  require trimmed.is_listed_in(chunks)

  claim whole.is_listed_in(chunks)

  prove every at: Point { whole.shows(at) == trimmed.shows(at) } by {
    if trimmed.has(at) {
      prove every came: Face { whole.enters(at, came) == trimmed.enters(at, came) } by {
        from = at.beyond(opposite(came))
        if whole.is_outward(from, came) { only_what_is_between_matters(whole, trimmed, from, came) }
      }
    }
  }
}
