// Helpers for tests that ride straight at the train.
import math { pi }
import ../days { Day }
import ../handling { Latches }
import ../latch { Hold, shut_with }
import ../ride { Ride }
import ../town { Town, center_of }
import ../vector { point }
import ./riding { pedaling, ridden, started }

// There are two curbs and then the yellow strip, all in line with the door.
const runway = """
  ===D===
  =======
  =======
  !!!!!!!
  ,,,,,,,
  ,,,,,,,
  ,,,,,,,
  ,,,,,,,
  .......
  .......
  .......
  .......
  ,,,,,,,
  ,,,,,,,
  ,,,,,,,
  ,,,,,,,
  ,,,,,,,
  ,,,,,,,
  ,,,,,,,
  """

pub fn at_row(
  row: Int,
  door_width: F64,
  holds: (Hold, Hold, Hold),
  off_center: F64 = 0.0,
  behind: F64 = 0.0,
) -> Ride {
  latches = Latches {
    frame: shut_with(holds.0),
    stem: shut_with(holds.1),
    seat: shut_with(holds.2),
  }

  started(
    Frozen.of(Town(runway, door_width)),
    center_of(3, row) + point(off_center, behind),
    -pi / 2.0,
    latches,
  )
}

pub fn facing_door(day: Day, distance: F64, latches: Latches) -> Ride {
  town = day.town()
  started(town, point(town.door.x, distance), -pi / 2.0, latches, seconds: 30)
}

// The front axle starts past the strip, so nothing jolts on the way to the door.
pub fn stuck_on_thursday(ticks: Int) -> Ride {
  loose = Latches { frame: shut_with(30), stem: shut_with(30), seat: shut_with(30) }
  ridden(facing_door(:thursday, 150.0, loose), pedaling, ticks)
}
