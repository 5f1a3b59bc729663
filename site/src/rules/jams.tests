import ./days { Day }
import ./handling { Controls }
import ./helpers/riding { pedaling, ridden }
import ./pilot { Pilot }
import ./ride { Ride }

// The dots go into Tuesday's maze at (1920, 2580), heading right.
fn short_of_maze(distance: F64, is_hurried: Bool = false) -> Ride {
  var ride = Day.tuesday.ride(), pilot = Pilot { route: Day.tuesday.route(), is_hurried }
  while ride.motion.bike.hinge.y > 2760.0 or ride.motion.bike.hinge.x < 1920.0 - distance {
    expect ride.outcome() == :riding
    ride.step(pilot.controls(ride))
  }

  ride
}

// Pedals left onto the lawn, then straight on, and then right for two seconds.
fn swerved(start: Ride, left_ticks: Int = 36, straight_ticks: Int = 120) -> Ride {
  turned = ridden(start, Controls { pedal: true, steer: -1.0 }, left_ticks)
  ridden(ridden(turned, pedaling, straight_ticks), Controls { pedal: true, steer: 1.0 }, 240)
}

// How far three seconds of plain pedaling, or else of plain backing up, take the hinge.
fn way_out(ride: Ride) -> F64 {
  distances = [pedaling, Controls { brake: true }].map(controls => {
    (ridden(ride, controls, 360).motion.bike.hinge - ride.motion.bike.hinge).length()
  })

  max(distances[0], distances[1])
}

test "a swerve onto Tuesday's lawn can be pedaled or backed out of" {
  expect way_out(swerved(short_of_maze(each(300.0, 400.0, 450.0)))) >= 200.0
}

// These spread over the whole lawn, so they also find a trap that has only been moved.
test "so can one that's earlier or later, faster, sharper or longer" {
  set_time_limit(120s)
  start = short_of_maze(100.0 * F64(each(2..=7)), is_hurried: each(false, true))
  for left_ticks in 12..=66 by 9 {
    for straight_ticks in 60..=180 by 40 {
      expect way_out(swerved(start, left_ticks: left_ticks, straight_ticks: straight_ticks))
        >= 200.0
    }
  }
}
