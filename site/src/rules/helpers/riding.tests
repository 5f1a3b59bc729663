// Helpers for any test that sets up a ride and rides it.
import ../bike { Bike }
import ../events { Event, events_between }
import ../handling { Controls, Latches, Motion }
import ../ride { Ride, copy_for_tests }
import ../town { Town }
import ../vector { Vector, direction }

pub const coasting = Controls {}
pub const pedaling = Controls { pedal: true }
pub const winding = Controls { bounce: true }

pub const tight = Latches { frame: :shut(100, 0), stem: :shut(100, 0), seat: :shut(100, 0) }
pub const all_open = Latches { frame: :open, stem: :open, seat: :open }

pub fn started(
  town: Frozen<Town>,
  hinge: Vector,
  course: F64,
  latches: Latches,
  seconds: u8 = 10,
) -> Ride {
  Ride.start(town, hinge, course, latches, seconds) else panic("there's no room to start")
}

pub fn moved(ride: Ride, by: Vector) -> Ride {
  bike = Bike { ..ride.motion.bike, hinge: ride.motion.bike.hinge + by }
  copy_for_tests(ride, Motion { ..ride.motion, bike })
}

// A speed to launch a ride at. The fastest is that of a burst.
pub type Speed = Int where 200 <= it <= 960

// Sets a ride rolling at a speed, from a place that's further back along its course.
pub fn launched(ride: Ride, speed: F64, back: F64) -> Ride {
  rolling = copy_for_tests(ride, Motion { ..ride.motion, speed })
  moved(rolling, direction(ride.motion.course) * -back)
}

pub fn ridden(start: Ride, controls: Controls, ticks: Int = 1200) -> Ride {
  var ride = copy start
  for _ in 0..ticks { ride.step(controls) }
  ride
}

// Rides on, and returns all that happened on the way.
pub fn events_of(edit ride: Ride, controls: Controls, ticks: Int) -> List<Event> {
  var events = List<Event>()
  for _ in 0..ticks {
    before = copy ride
    ride.step(controls)
    events.extend(events_between(before, ride))
  }

  events
}

// Winds up for some ticks, and rides the tick of letting go.
pub fn bounced(start: Ride, ticks: Int, controls: Controls = coasting) -> Ride {
  ridden(ridden(start, Controls { ..controls, bounce: true }, ticks), controls, 1)
}

pub fn holds(ride: Ride) -> (Int, Int, Int) {
  (ride.latches.frame.hold(), ride.latches.stem.hold(), ride.latches.seat.hold())
}
