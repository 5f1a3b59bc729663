// Where the picture looks. It leads the bicycle, and closes in on the train's door.
import ./geometry { Bounds }
import ./ride { Ride }
import ./vector { Vector, direction, point }

const street_span = 1300.0
const door_span = 860.0

// The span is how much of the town fits across the shorter side of the picture.
pub data Camera { center: Vector, span: F64 }

pub fn Camera.on(ride: Ride) -> Camera {
  motion = ride.motion
  ahead = motion.bike.hinge + direction(motion.course) * (motion.speed * 0.85)
  doorstep = point(ride.town.door.x, -20.0)
  closeness = ((900.0 - (motion.bike.hinge - doorstep).length()) / 500.0).clamp(0.0, 1.0)
  Camera {
    center: ahead.toward(doorstep, closeness),
    span: street_span + (door_span - street_span) * closeness,
  }
}

pub fn Camera.follow(edit self, ride: Ride, seconds: F64) {
  target = Camera.on(ride)
  share = 1.0 - (-2.4 * seconds).exp()
  @center = @center.toward(target.center, share)
  @span += (target.span - @span) * share
}

// All that a window of this size can show. It moves in jumps, so it seldom changes.
pub fn Camera.sight(self, width: F64, height: F64) -> Bounds {
  jump = 240.0
  half = point(width, height) * (street_span / 2.0 / max(min(width, height), 1.0))
  (x, y) = ((@center.x / jump).round() * jump, (@center.y / jump).round() * jump)
  Bounds { left: x - half.x, top: y - half.y, right: x + half.x, bottom: y + half.y }.grown(jump)
}

// How fast the game runs. The last slide into the train is shown in slow motion, clock and all.
pub fn pace(ride: Ride) -> F64 {
  is_near_door = (ride.motion.bike.hinge - point(ride.town.door.x, 0.0)).length() < 420.0
  is_sliding = ride.slide is not none and ride.motion.speed > 200.0
  if is_near_door and is_sliding and ride.outcome() == :riding { 0.5 } else { 1.0 }
}
