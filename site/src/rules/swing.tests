// Overlaps are checked where a tick ends, so these look at the ground that it swings a part over.
import ./bike { Bike }
import ./days { Day }
import ./geometry { Capsule, Solid, around }
import ./handling { Controls, Latches }
import ./helpers/riding { ridden, started, tight }
import ./helpers/yard { yard }
import ./vector { direction, point }

const bollard = point(1620.0, 1260.0)

// Positive if the bollard is to the right of the rear wheel, and negative if it's to the left.
fn side_of_rear_wheel(bike: Bike) -> F64 {
  direction(bike.rear_angle).across(bollard - bike.rear_axle())
}

// The bicycle turns right on the spot, which brings its rear wheel round toward the bollard.
test "a burst doesn't whip the rear wheel through a bollard" {
  town = Frozen.of(yard(:bollard, length: 1))
  start = started(town, bollard + point(0.0, 115.0), 0.0, Latches { ..tight, frame: :open })
  beside = ridden(start, Controls { steer: 1.0 }, each(100..110))
  expect side_of_rear_wheel(beside.motion.bike) < 0.0
  expect side_of_rear_wheel(ridden(beside, Controls { burst: true }, 1).motion.bike) < 0.0
}

test "on every day, nothing solid is less than 32 thick" {
  for day in Day.all {
    expect day.town().solids
      .all(solid => min(solid.bounds().width(), solid.bounds().height()) >= 32.0)
  }
}

// How deep any part sinks into a solid, if it goes straight from where it was to where it is.
fn deepest_on_the_way(before: Bike, after: Bike, solids: [Solid]) -> F64 {
  var deepest = 0.0
  ends = after.parts()
  for i, part in before.parts() {
    (was, now) = (part.capsule, ends[i].capsule)
    for step in 1..8 {
      share = F64(step) / 8.0
      passing = Capsule {
        ..was,
        from: was.from.toward(now.from, share),
        to: was.to.toward(now.to, share),
      }

      for solid in solids {
        if passing.contact(solid) is some(contact) { deepest = max(deepest, contact.depth) }
      }
    }
  }

  deepest
}

// How far from the hinge the bollard stands. Any nearer, and there might be no room to start.
type Distance = Int where 60 <= it <= 150

// Each move holds the steering, the pedals and the burst for a quarter of a second.
type Moves = List<(i8, Bool, Bool)> where it.size <= 4

// The thinnest part can clip 7.4 off a bollard in a move of 32, and sinks 21 if it goes through.
test "however it's swung about, no part goes through a bollard" (
  distance: Distance,
  is_leftward: Bool,
  is_stem_open: Bool,
  turning: u8,
  moves: Moves,
) {
  set_time_limit(120s)
  side = if is_leftward { -1.0 } else { 1.0 }
  latches = Latches { ..tight, frame: :open, stem: if is_stem_open { :open } else { tight.stem } }
  place = bollard + point(0.0, side * F64(distance))
  start = started(Frozen.of(yard(:bollard, length: 1)), place, 0.0, latches)
  solids = start.town.solids.filter(solid => solid.bounds().meets(around(bollard, 0.0)))

  var ride = ridden(start, Controls { steer: side }, Int(turning))
  for (steer, pedal, burst) in moves + [(0, false, true)] {
    for _ in 0..30 {
      before = copy ride.motion.bike
      ride.step(Controls { steer: F64(steer), pedal, burst })
      expect deepest_on_the_way(before, ride.motion.bike, solids) < 7.5
    }
  }
}
