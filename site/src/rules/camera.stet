// Where the picture looks. It leads the bicycle, and closes in on the train's door.
import ./bike { reach }
import ./carriage
import ./geometry { Bounds }
import ./ride { Ride }
import ./vector { Vector, direction, point }

const street_span = 1300.0
const door_span = 860.0

// A slide is shown in slow motion if it's nearer the door than this, and faster than this.
const slow_motion_distance = 420.0
const slow_motion_speed = 200.0

// The span is how much of the town fits across the shorter side of the picture.
pub data Camera { center: Vector, span: F64 }

pub fn Camera.on(ride: Ride) -> Camera {
  motion = ride.motion
  ahead = motion.bike.hinge + direction(motion.course) * (motion.speed * 0.85)
  doorstep = point(ride.town.door.x, -20.0)
  closeness = ((900.0 - (motion.bike.hinge - doorstep).length()) / 500.0).clamp(0.0, 1.0)
  Camera {
    center: ahead.toward(doorstep, closeness),
    span: street_span + (door_span - street_span) * closeness,
  }
}

pub fn Camera.follow(edit self, ride: Ride, seconds: F64) {
  target = Camera.on(ride)
  share = 1.0 - (-2.4 * seconds).exp()
  @center = @center.toward(target.center, share)
  @span += (target.span - @span) * share

  // A jolt knocks the picture, which then eases back. A finished ride keeps its last jolt for good.
  if ride.outcome() == :riding {
    @center += direction(ride.motion.course + 2.2) * (F64(ride.jolt) * 0.5)
  }
}

// How much of the town a window shows, across and down.
fn extent(window: Vector, span: F64) -> Vector {
  window * (span / max(min(window.x, window.y), 1.0))
}

// The title covers the left of a wide window, and the bottom of a tall one.
pub fn Camera.beside_title(self, window: Vector) -> Camera {
  shown = extent(window, @span)
  shift = if window.x > window.y { point(-0.24 * shown.x, 0.0) } else { point(0.0, 0.3 * shown.y) }
  Camera { ..self, center: @center + shift }
}

// The most that the advice, the gauges and the thumb pads cover of a window's bottom, in pixels.
// Each figure is the height of one layout of panels/dashboard.css, measured with the longest advice
// in its narrowest window and rounded up to a ten. panels/layout.tests holds the page to them.
pub fn dashboard_depth(window: Vector) -> F64 {
  // Three lines of advice (60) on two rows of gauges (95) on the pads (102), with 19 of space.
  if window.x <= window.y { return 280.0 }

  // The same advice and gauges, with 13 of space. The pads are beside them.
  if window.x <= 700.0 { return 170.0 }

  // Two lines of larger advice (57) on one row of gauges (50), with 18 of space.
  130.0
}

// The dashboard covers the bottom of the window, and is deeper in a tall one. However much the
// camera would like to see the door or the way ahead, it keeps the whole bicycle in view.
pub fn Camera.above_dashboard(self, window: Vector, hinge: Vector) -> Camera {
  span = max(@span, min(span_to_see_train(window, hinge), street_span))
  pixel = extent(window, span).y / max(window.y, 1.0)
  shift = pixel * (if window.x > window.y { 40.0 } else { 95.0 })
  covered = pixel * dashboard_depth(window)
  slack = extent(window, span) / 2.0 - point(reach, reach)
  x = min(max(@center.x, hinge.x - slack.x), hinge.x + slack.x)
  y = min(max(@center.y + shift, hinge.y - slack.y + covered), hinge.y + slack.y)
  Camera { center: point(x, y), span }
}

// The span at which the bicycle and the train's side both fit above the dashboard.
fn span_to_see_train(window: Vector, hinge: Vector) -> F64 {
  depth = hinge.y + reach + 1.5 * carriage.wall
  depth * min(window.x, window.y) / max(window.y - dashboard_depth(window), 1.0)
}

// All that a window of this size can show. It moves in jumps, so it seldom changes.
pub fn Camera.sight(self, window: Vector) -> Bounds {
  jump = 240.0
  half = extent(window, street_span) / 2.0
  (x, y) = ((@center.x / jump).round() * jump, (@center.y / jump).round() * jump)
  Bounds { left: x - half.x, top: y - half.y, right: x + half.x, bottom: y + half.y }.grown(jump)
}

// How fast the game runs. The last slide into the train is shown in slow motion, clock and all.
pub fn pace(ride: Ride) -> F64 {
  is_near_door = ride.town.door.distance_to(ride.motion.bike.hinge) < slow_motion_distance
  is_sliding = ride.slide is not none and ride.motion.speed > slow_motion_speed
  if is_near_door and is_sliding and ride.outcome() == :riding { 0.5 } else { 1.0 }
}
