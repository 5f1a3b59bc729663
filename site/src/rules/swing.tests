// Overlaps are checked where a tick ends, so these look at the ground that it swings a part over.
import ./bike { Bike }
import ./handling { Controls, Latches }
import ./ride { Ride }
import ./runway { ridden }
import ./vector { direction, point }
import ./yard { tight, yard }

const bollard = point(1620.0, 1260.0)

// Positive if the bollard is to the right of the rear wheel, and negative if it's to the left.
fn side_of_rear_wheel(bike: Bike) -> F64 {
  direction(bike.rear_angle).across(bollard - bike.rear_axle())
}

// The bicycle turns right on the spot, which brings its rear wheel round toward the bollard.
test "a burst doesn't whip the rear wheel through a bollard" {
  start = Ride.start(
    Frozen.of(yard(:bollard, length: 1)),
    bollard + point(0.0, 115.0),
    0.0,
    Latches { ..tight, frame: :open },
    10,
  ) else panic("there's no room to start")

  beside = ridden(start, Controls { steer: 1.0 }, each(100..110))
  expect side_of_rear_wheel(beside.motion.bike) < 0.0
  expect side_of_rear_wheel(ridden(beside, Controls { burst: true }, 1).motion.bike) < 0.0
}
