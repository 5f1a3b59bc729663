import ./days { Day }
import ./geometry { Capsule }
import ./handling { Controls }
import ./helpers/riding { Speed, launched }
import ./helpers/runway { at_row }
import ./latch { Hold }

// From too narrow for any shape, to wide enough for the handlebars.
type Doorway = Int where 30 <= it <= 100

// Each move holds the steering, the brake and the burst for a quarter of a second.
type Moves = List<(i8, Bool, Bool)> where it.size <= 8

test "however the train is charged at, its door is the only way in" (
  width: Doorway,
  off_center: i8,
  holds: (Hold, Hold, Hold),
  speed: Speed,
  moves: Moves,
) {
  set_time_limit(120s)
  var ride = launched(at_row(4, F64(width), holds, off_center: F64(off_center)), F64(speed), 0.0)
  door = ride.town.door
  for (steer, brake, burst) in moves + [(0, false, false); 6] {
    for _ in 0..30 {
      ride.step(Controls { steer: F64(steer) / 128.0, pedal: true, brake, burst })

      // Wherever a part crosses the middle of the wall, all of its thickness is between the jambs.
      for part in ride.motion.bike.parts() {
        (from, to) = (part.capsule.from, part.capsule.to)
        if (from.y < -22.0) == (to.y < -22.0) { continue }
        crossing = from.toward(to, (-22.0 - from.y) / (to.y - from.y))
        expect (crossing.x - door.x).abs() + part.capsule.radius <= door.width / 2.0 + 1e-6
      }
    }
  }

  if ride.outcome() == :boarded { expect (ride.motion.bike.hinge.x - door.x).abs() < 170.0 }
}

test "on every day, the train's side is solid from end to end but for its door" {
  for day in Day.all {
    town = day.town()
    for x in -200..town.column_count() * 120 + 200 by 4 {
      speck = Capsule { from: point(F64(x), -22.0), to: point(F64(x), -22.0), radius: 0.001 }
      is_solid = town.solids.any(solid => speck.contact(solid) is not none)
      expect is_solid == ((F64(x) - town.door.x).abs() >= day.door_width / 2.0)
    }
  }
}
