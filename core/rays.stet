// Says what a straight line from the eye is, and proves that an aim's second limit never stops one.
// None of it runs.

import ./links { Face }
import ./points { Point, opposite }
import ./sight { Scene }

// It's measured from the low corner of the camera's chunk, in units of which `scale` make a chunk.
// Those may be as fine as you like, so this covers any line whose numbers are fractions.
pub spec data Ray { scale: Int, eye: Point, direction: Point }

spec data Time { value: Int }

// Whether the line starts in the camera's chunk, and gets to another or to its surface.
pub spec fn Ray.touches(self, camera: Point, chunk: Point) -> Bool {
  @is_in(camera, camera, 0) and any time: Time { @is_in(camera, chunk, time.value) }
}

spec fn Ray.is_in(self, camera: Point, chunk: Point, time: Int) -> Bool {
  @scale > 0
    and time >= 0
    and is_in_range(@eye.x + time * @direction.x, chunk.x - camera.x, @scale)
    and is_in_range(@eye.y + time * @direction.y, chunk.y - camera.y, @scale)
    and is_in_range(@eye.z + time * @direction.z, chunk.z - camera.z, @scale)
}

spec fn is_in_range(at: Int, steps: Int, scale: Int) -> Bool {
  steps * scale <= at <= steps * scale + scale
}

// A line that touches the chunks before and after one is never too far aside there.
pub proof fn straight_line_may_cross(scene: Scene, ray: Ray, at: Point, way: Face) {
  (before, after) = (at.beyond(opposite(way)), at.beyond(way))

  require scene.is_outward(before, way)
  require ray.touches(scene.camera, before), ray.touches(scene.camera, after)

  claim not scene.is_too_far_aside(at, way)

  prove every early: Time {
    every late: Time {
      if ray.is_in(scene.camera, before, early.value)
          and ray.is_in(scene.camera, after, late.value) {
        not scene.is_too_far_aside(at, way)
      }
    }
  } by {
    crossing_is_not_aside(scene, ray, at, way, early.value, late.value)
  }
}

// A line's motion along one axis, and how many steps along it a chunk is from the camera's.
spec data Track { eye: Int, speed: Int, steps: Int }

proof fn crossing_is_not_aside(
  scene: Scene,
  ray: Ray,
  at: Point,
  way: Face,
  early: Int,
  late: Int,
) {
  (camera, before) = (scene.camera, at.beyond(opposite(way)))

  require scene.is_outward(before, way), ray.is_in(camera, camera, 0)
  require ray.is_in(camera, before, early), ray.is_in(camera, at.beyond(way), late)

  claim not scene.is_too_far_aside(at, way)

  x = Track { eye: ray.eye.x, speed: ray.direction.x, steps: at.x - camera.x }
  y = Track { eye: ray.eye.y, speed: ray.direction.y, steps: at.y - camera.y }
  z = Track { eye: ray.eye.z, speed: ray.direction.z, steps: at.z - camera.z }
  (along, one, other) = match way {
    :low_x | :high_x => (x, y, z)
    :low_y | :high_y => (y, x, z)
    :low_z | :high_z => (z, x, y)
  }

  outward = along.rising(ray.scale)
  prove outward.steps > 0
      and outward.is_at(0, 0, ray.scale)
      and outward.is_at(early, outward.steps - 1, ray.scale)
      and outward.is_at(late, outward.steps + 1, ray.scale) by {
    cases way
  }

  prove one.stays(early, late, ray.scale) and other.stays(early, late, ray.scale) by { cases way }
  is_at_most_a_step_aside(outward, one.rising(ray.scale), ray.scale, early, late)
  is_at_most_a_step_aside(outward, other.rising(ray.scale), ray.scale, early, late)
}

// Its mirror image in the camera's chunk, if that makes the steps positive.
spec fn Track.rising(self, scale: Int) -> Track {
  if @steps >= 0 { self } else { Track { eye: scale - @eye, speed: -@speed, steps: -@steps } }
}

spec fn Track.is_at(self, time: Int, steps: Int, scale: Int) -> Bool {
  is_in_range(@eye + time * @speed, steps, scale)
}

spec fn Track.stays(self, early: Int, late: Int, scale: Int) -> Bool {
  @is_at(0, 0, scale) and @is_at(early, @steps, scale) and @is_at(late, @steps, scale)
}

// If it were farther aside, the line would gain on that axis sooner, and leave by that side.
proof fn is_at_most_a_step_aside(along: Track, aside: Track, scale: Int, early: Int, late: Int) {
  require scale > 0, early >= 0, late >= 0, along.steps > 0, along.is_at(0, 0, scale)
  require along.is_at(early, along.steps - 1, scale), along.is_at(late, along.steps + 1, scale)
  require aside.stays(early, late, scale)
  claim aside.steps <= along.steps + 1

  if aside.steps >= along.steps + 2 {
    // It has gone farther aside than along by the time it comes in, so it's faster that way.
    prove early * aside.speed > early * along.speed and aside.speed > along.speed

    // Yet from then on it gains a whole chunk along, and at most a chunk aside.
    prove (late - early) * along.speed >= scale and (late - early) * aside.speed <= scale
  }
}
