import ./helpers/riding { all_open, pedaling, tight }
import ./vector { Vector }

const frame_open = Latches { ..tight, frame: :open }
const parked = Motion { bike: Bike { hinge: Vector {}, rear_angle: 0.0 }, course: 0.0 }

// Moves the bicycle on over an empty road, with latches that never change.
fn rolled(start: Motion, latches: Latches, controls: Controls, ticks: Int) -> Motion {
  var motion = start
  for _ in 0..ticks {
    motion = motion.next(controls, latches, latches.stance(controls.burst), :road)
  }

  motion
}

// How far to the side the bicycle gets while it turns to face the other way.
fn u_turn_width(latches: Latches, speed: F64) -> F64 {
  var motion = Motion { ..parked, speed, steer: 1.0 }
  while motion.course < pi {
    motion = Motion { ..rolled(motion, latches, Controls { steer: 1.0 }, 1), speed }
  }

  motion.bike.hinge.y
}

test "a straight bicycle goes where it points, and is the fastest" {
  motion = rolled(parked, tight, pedaling, 240)
  expect motion.speed == 700.0 and motion.bike.hinge.y == 0.0 and motion.bike.bend == 0.0
  expect rolled(parked, frame_open, pedaling, 240).speed == 500.0
  expect rolled(parked, Latches { ..tight, seat: :open }, pedaling, 240).speed == 560.0
}

test "a hinged frame crabs, with neither half pointing where it goes" {
  motion = rolled(parked, frame_open, pedaling, 240)
  expect motion.course == 0.0
  expect motion.bike.front_angle().is_near(-0.12, 0.01)
    and motion.bike.rear_angle.is_near(-0.9, 0.01)
}

test "a hinged frame turns on a coin" {
  expect u_turn_width(tight, 200.0) > 480.0
  expect u_turn_width(frame_open, 200.0) < 105.0
  expect u_turn_width(frame_open, 0.0) == 0.0
}

test "an open stem or seat comes down in a quarter of a second, whatever the other latches do" {
  (stem, seat) = (each(tight.stem, :open), each(tight.seat, :open))
  bike =
    rolled(parked, Latches { frame: each(tight.frame, :open), stem, seat }, Controls {}, 31).bike
  expect bike.stem_fold == (if stem.is_open() { 1.0 } else { 0.0 })
  expect bike.seat_fold == (if seat.is_open() { 1.0 } else { 0.0 })
}

// How far the bicycle turns in the first fifth of a second of steering.
fn swerve(latches: Latches) -> F64 {
  rolled(Motion { ..parked, speed: 500.0 }, latches, Controls { steer: 1.0 }, 24).course
}

test "an open stem slows the steering and not the pedals, and an open seat does the opposite" {
  stem_open = Latches { ..tight, stem: :open }
  expect 0.0 < swerve(stem_open) < 0.8 * swerve(tight)
  expect swerve(Latches { ..tight, seat: :open }) == swerve(tight)
  expect rolled(parked, stem_open, pedaling, 240).speed == 700.0
}

test "a burst pulls the frame straight, even from luggage" {
  luggage = rolled(parked, all_open, Controls {}, 60)
  expect luggage.bike.is_folded()
  expect rolled(luggage, all_open, Controls { burst: true }, 50).bike.bend == 0.0
}

test "luggage slides a long way, and can only be scooted" {
  expect rolled(Motion { ..parked, speed: 500.0 }, all_open, Controls {}, 600).bike.hinge.x > 900.0
  expect rolled(parked, all_open, pedaling, 240).speed == 136.0
}

test "the brake stops the bicycle and then backs it up" {
  expect rolled(Motion { ..parked, speed: 700.0 }, tight, Controls { brake: true }, 120).speed
    == -200.0
}
