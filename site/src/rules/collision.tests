import ./geometry { Bounds }
import ./handling { Controls, Latches }
import ./vector { Vector }

const all_shut = Latches { frame: :shut(100, 0), stem: :shut(100, 0), seat: :shut(100, 0) }

fn wall(left: F64, top: F64, right: F64, bottom: F64) -> Solid {
  Solid { core: Bounds { left, top, right, bottom }, radius: 8.0 }
}

// Pedals for a second from top speed, and returns the last motion and the hardest impact.
fn ride_into(solids: [Solid], latches: Latches, course: F64) -> Landing {
  var motion = Motion { bike: Bike { hinge: Vector {}, rear_angle: course }, course, speed: 700.0 }
  var hardest = 0.0
  stance = latches.stance(false)
  for _ in 0..120 {
    landing =
      land(motion, motion.next(Controls { pedal: true }, latches, stance, :road), stance, solids)
    (motion, hardest) = (landing.motion, max(hardest, landing.impact))
  }

  Landing { motion, impact: hardest }
}

test "a wall that's met head on stops the front tire at its face" {
  end = ride_into([wall(408.0, -500.0, 408.0, 500.0)], all_shut, 0.0)
  expect end.motion.bike.hinge.x.is_near(400.0 - 138.0, 0.5)
  expect end.motion.speed < 10.0 and end.impact > 400.0
}

test "a wall that's met at a slant turns the bicycle along it" {
  end = ride_into([wall(-500.0, 150.0, 5000.0, 300.0)], all_shut, 0.4)
  expect end.motion.course.abs() < 0.15
  expect end.motion.speed > 650.0 and end.impact < 20.0
}

test "a bicycle doesn't fold up where there's no room to" {
  alley = [wall(-500.0, -100.0, 5000.0, -60.0), wall(-500.0, 60.0, 5000.0, 100.0)]
  end = ride_into(alley, Latches { frame: :open, stem: :open, seat: :open }, 0.0)
  expect end.motion.bike.is_clear_of(alley) and not end.motion.bike.is_folded()
}
