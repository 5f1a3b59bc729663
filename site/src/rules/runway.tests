// Helpers for tests that ride straight at the train.
import math { pi }
import ./handling { Controls, Latches }
import ./latch { Hold, shut_with }
import ./ride { Ride }
import ./town { Town, center_of }
import ./vector { point }

// There are two curbs and then the rumble strip, all in line with the door.
const runway = """
  ===D===
  =======
  =======
  !!!!!!!
  ,,,,,,,
  ,,,,,,,
  ,,,,,,,
  ,,,,,,,
  .......
  .......
  .......
  .......
  ,,,,,,,
  ,,,,,,,
  ,,,,,,,
  ,,,,,,,
  ,,,,,,,
  ,,,,,,,
  ,,,,,,,
  """

pub const coasting = Controls {}
pub const pedaling = Controls { pedal: true }
pub const winding = Controls { bounce: true }

pub fn at_row(
  row: Int,
  door_width: F64,
  holds: (Hold, Hold, Hold),
  off_center: F64 = 0.0,
  behind: F64 = 0.0,
) -> Ride {
  latches = Latches {
    frame: shut_with(holds.0),
    stem: shut_with(holds.1),
    seat: shut_with(holds.2),
  }

  Ride.start(
    Frozen.of(Town(runway, door_width)),
    center_of(3, row) + point(off_center, behind),
    -pi / 2.0,
    latches,
    10,
  ) else panic("there's no room to start")
}

pub fn ridden(start: Ride, controls: Controls, ticks: Int = 1200) -> Ride {
  var ride = copy start
  for _ in 0..ticks { ride.step(controls) }
  ride
}
