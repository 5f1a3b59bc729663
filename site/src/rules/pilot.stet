// A rider who follows the dots. It rides behind the title, and shows the tests that each day can be
// won.
import ./advice { advice_for }
import ./handling { Controls }
import ./ride { Ride }
import ./route { Route }
import ./vector { turn_between }

// A pilot in a hurry bursts down every long straight.
pub data Pilot { route: Route, is_hurried: Bool = false, leg: Int = 0 }

pub fn Pilot.controls(edit self, ride: Ride) -> Controls {
  (here, course, speed) = (ride.motion.bike.hinge, ride.motion.course, ride.motion.speed)
  if @leg < @route.last_leg()
      and @route.distance_from(@leg + 1, here) <= @route.distance_from(@leg, here) {
    @leg += 1
  }

  is_hinged = ride.stance() == :hinged
  target = @route.ahead(@leg, here, if is_hinged { 180.0 } else { 330.0 })
  bend_ahead = turn_between(course, (@route.ahead(@leg, here, 330.0) - here).angle()).abs()

  // A straight bicycle in an alley needs its speed, for the wall to jolt its frame open.
  is_too_fast = bend_ahead > 0.3 and speed > 400.0 and advice_for(ride, @route) != :wedged
  steer = turn_between(course, (target - here).angle()) * (if speed < 250.0 { 8.0 } else { 3.0 })
  is_clear_ahead = steer.abs() < 0.2 and (@route.points[@leg + 1] - here).length() > 1500.0
  is_stranded = advice_for(ride, @route) == :luggage
  burst = is_stranded or (@is_hurried and is_clear_ahead)
  Controls { steer, pedal: not is_too_fast, brake: is_too_fast, burst }
}
