// Helpers for tests that put a bicycle at a chosen place in Monday's town.
import math { pi }
import ../days { Day }
import ../handling { Latches }
import ../ride { Ride }
import ../vector { Vector, direction }
import ./riding { launched, started, tight }

pub const up_the_map = -pi / 2.0

// A straight bicycle in Monday's town, with its front axle at a place.
pub fn on_monday(axle: Vector, course: F64, speed: F64, latches: Latches = tight) -> Ride {
  hinge = axle - direction(course) * 100.0
  launched(started(Day.monday.town(), hinge, course, latches), speed, 0.0)
}
