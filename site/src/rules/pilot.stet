// A rider who follows the chalk line. It rides behind the title, and shows the tests that each day
// can be won.
import ./handling { Controls }
import ./ride { Ride }
import ./route { Route }
import ./vector { turn_between }

pub data Pilot { route: Route, leg: Int = 0 }

pub fn Pilot.controls(edit self, ride: Ride) -> Controls {
  (here, course, speed) = (ride.motion.bike.hinge, ride.motion.course, ride.motion.speed)
  if @leg < @route.last_leg()
      and @route.distance_from(@leg + 1, here) <= @route.distance_from(@leg, here) {
    @leg += 1
  }

  is_hinged = ride.stance() == :hinged
  target = @route.ahead(@leg, here, if is_hinged { 140.0 } else { 330.0 })
  bend_ahead = turn_between(course, (@route.ahead(@leg, here, 330.0) - here).angle()).abs()
  is_too_fast = bend_ahead > 0.3 and speed > 400.0
  steer = turn_between(course, (target - here).angle()) * 3.0
  Controls { steer, pedal: not is_too_fast, brake: is_too_fast }
}
