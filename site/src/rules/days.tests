import math { pi }
import ./bike { Bike }
import ./geometry { Solid }
import ./handling { Controls }
import ./pilot { Pilot }
import ./vector { point }

fn piloted(day: Day, is_hurried: Bool) -> Ride {
  var ride = day.ride(), pilot = Pilot { route: day.route(), is_hurried }
  while ride.outcome() == :riding { ride.step(pilot.controls(ride)) }
  ride
}

test "following the chalk on Monday ends in an ideal fold" {
  expect piloted(:monday, false).is_ideal()
}

test "every train can be caught without hurrying" {
  for day in Day.all { expect piloted(day, false).outcome() == :boarded }
}

test "every day can be ridden both briskly and to an ideal fold" {
  for day in Day.all {
    ride = piloted(day, true)
    expect ride.is_ideal() and ride.ticks_left >= Int(day.brisk) * 120
  }
}

test "every map is a rectangle, and every route ends at its door" {
  for day in Day.all {
    streets = day.town()
    expect map(day).lines().all(line => line.size == streets.column_count())
    expect day.route().points.last()?.x == streets.door.x
  }
}

// Floods the map from the start, and stays out of alleys.
fn has_wide_way_to_train(day: Day) -> Bool {
  streets = day.town()
  var seen = Set<(Int, Int)>(), frontier: List<(Int, Int)> = [turns(day)[0]]
  while frontier.pop() is some((column, row)) {
    if row == 0 { return true }
    if streets.tile(column, row).is_wall() or streets.is_alley(town.center_of(column, row)) {
      continue
    }

    if seen.has((column, row)) { continue }
    seen.add((column, row))
    frontier.extend([(column + 1, row), (column - 1, row), (column, row + 1), (column, row - 1)])
  }

  false
}

test "every way to a train goes through an alley" {
  for day in Day.all { expect not has_wide_way_to_train(day) }
}

const corner = """
  ===D===
  #######
  #,,,,,,
  #,#####
  #,#####
  #,#####
  """

// Whether the bicycle fits anywhere in the corner. The places are 2 apart, so the walls are shaved
// by 2 to make sure that no fit is missed between them.
fn fits_in_corner(bike: Bike) -> Bool {
  walls = Town(corner, 100.0).solids.map(solid => Solid { ..solid, radius: solid.radius - 2.0 })
  for x in 120..360 by 2 {
    for y in 240..480 by 2 {
      if Bike { ..bike, hinge: point(F64(x), F64(y)) }.is_clear_of(walls) { return true }
    }
  }

  false
}

// To get round, a straight bicycle would have to lie across the corner at some moment, facing one
// way or the other. It's tried with its stem and its seat both up and down.
test "no straight bicycle fits across the corner of an alley" {
  for rear_angle in [-pi / 4.0, 3.0 * pi / 4.0] {
    for fold in [0.0, 1.0] {
      for steering in [-0.45, 0.0, 0.45] {
        bike = Bike {
          hinge: point(0.0, 0.0),
          rear_angle,
          steering,
          stem_fold: fold,
          seat_fold: fold,
        }

        expect not fits_in_corner(bike)
      }
    }
  }

  expect fits_in_corner(Bike { hinge: point(0.0, 0.0), rear_angle: -pi / 2.0, bend: pi / 2.0 })
}

// Each step holds some controls for a quarter of a second.
test "however it's ridden, the bicycle stays whole and out of the walls" (
  day: Day,
  steps: List<(i8, Bool, Bool, Bool)>,
) {
  set_time_limit(120s)
  var ride = day.ride()
  for (steer, pedal, brake, burst) in steps {
    for _ in 0..30 {
      before = copy ride.motion.bike.hinge
      ride.step(Controls { steer: F64(steer), pedal, brake, burst })
      bike = ride.motion.bike
      expect (bike.hinge - before).length() <= 16.0 and bike.bend.abs() <= pi
      expect bike.parts()
        .all(part => ride.town.solids.all(solid => part.capsule.contact(solid) is none))
    }
  }
}
