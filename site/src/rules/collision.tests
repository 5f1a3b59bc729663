import math { pi }
import ./geometry { Bounds }
import ./handling { Controls, Latches }
import ./helpers/riding { all_open, tight }
import ./latch { Latch }
import ./town { Town }
import ./vector { Vector, point }

fn wall(left: F64, top: F64, right: F64, bottom: F64) -> Solid {
  Solid { core: Bounds { left, top, right, bottom }, radius: 8.0 }
}

// Pedals for a second from top speed, and returns the last motion and the hardest impact.
fn ride_into(solids: [Solid], latches: Latches, course: F64) -> Landing {
  var motion = Motion { bike: Bike { hinge: Vector {}, rear_angle: course }, course, speed: 700.0 }
  var hardest = 0.0
  stance = latches.stance(false)
  for _ in 0..120 {
    landing =
      land(motion, motion.next(Controls { pedal: true }, latches, stance, :road), stance, solids)
    (motion, hardest) = (landing.motion, max(hardest, landing.impact))
  }

  Landing { motion, impact: hardest }
}

test "a wall that's met head on stops the front tire at its face" {
  end = ride_into([wall(408.0, -500.0, 408.0, 500.0)], tight, 0.0)
  expect end.motion.bike.hinge.x.is_near(400.0 - 138.0, 0.5)
  expect end.motion.speed == shoving_speed and end.impact > 400.0
}

test "a wall that's met at a slant turns the bicycle along it" {
  end = ride_into([wall(-500.0, 150.0, 5000.0, 300.0)], tight, 0.4)
  expect end.motion.course.abs() < 0.15
  expect end.motion.speed > 650.0 and end.impact < 20.0
}

test "a bicycle doesn't fold up where there's no room to" {
  alley = [wall(-500.0, -100.0, 5000.0, -60.0), wall(-500.0, 60.0, 5000.0, 100.0)]
  end = ride_into(alley, all_open, 0.0)
  expect end.motion.bike.is_clear_of(alley) and not end.motion.bike.is_folded()
}

const corner = """
  ===D====
  ########
  #,,,,,,,
  #,######
  #,######
  #,######
  #,######
  #,######
  """

// Pedals up the alley, and holds right from `early` before its corner until it's round.
fn ticks_to_turn(latches: Latches, early: F64) -> Int? {
  solids = Town(corner, 90.0).solids
  (start, stance) =
    (Bike { hinge: point(180.0, 780.0), rear_angle: -pi / 2.0 }, latches.stance(false))
  var motion = Motion { bike: start, course: start.rear_angle, speed: 500.0 }
  for ticks in 0..400 {
    if motion.bike.hinge.x > 500.0 { return ticks }
    steer = if motion.bike.hinge.y < 300.0 + early and motion.course < -0.2 { 1.0 } else { 0.0 }
    wanted = motion.next(Controls { steer, pedal: true }, latches, stance, :road)
    motion = land(motion, wanted, stance, solids).motion
  }

  none
}

test "a hinged frame takes an alley's corner early or late, and a straight one never" {
  for early in [140.0, 200.0, 260.0, 320.0] {
    for stem in [Latch.open, Latch.shut(100, 0)] {
      expect ticks_to_turn(Latches { ..tight, frame: :open, stem }, early) is some(ticks)
        and ticks < 240
      expect ticks_to_turn(Latches { ..tight, stem }, early) is none
    }
  }
}

// Each move lasts for up to half a second, in a stance that needn't follow from the one before.
type Moves = List<(Stance, i8, Bool, u8)> where it.size <= 8

test "in the open, no move is too long to be made in full" (speed: u8, moves: Moves) {
  bike = Bike { hinge: Vector {}, rear_angle: 0.0 }
  var motion = Motion { bike, course: 0.0, speed: 960.0 - F64(speed) }
  for (chosen, steer, brake, length) in moves {
    for _ in 0..length / 4 {
      // A bicycle that has begun to fold up can only go on folding, or be pulled out by a burst.
      stance = if motion.bike.tuck() > 0.0 and chosen != :bursting {
        Stance.luggage
      } else {
        chosen
      }

      wanted =
        motion.next(Controls { steer: F64(steer), pedal: true, brake }, all_open, stance, :road)
      motion = land(motion, wanted, stance, []).motion
      expect motion.bike == wanted.bike and motion.course == wanted.course
    }
  }
}
