import math { pi }
import random
import ./bike { Bike }
import ./ending { Ending, ending_of }
import ./geometry { Solid }
import ./handling { Controls }
import ./pilot { Pilot }
import ./vector { point }

fn piloted(day: Day, is_hurried: Bool) -> Ride {
  var ride = day.ride(), pilot = Pilot { route: day.route(), is_hurried }
  while ride.outcome() == :riding { ride.step(pilot.controls(ride)) }
  ride
}

test "following the dots on Monday ends in an ideal fold" {
  expect piloted(:monday, false).is_ideal()
}

test "every train can be caught without hurrying" {
  for day in Day.all { expect piloted(day, false).outcome() == :boarded }
}

test "every day can be ridden both briskly and to an ideal fold" {
  for day in Day.all {
    ride = piloted(day, true)
    expect ride.is_ideal() and ride.ticks_left >= Int(day.brisk) * 120
  }
}

test "every map is a rectangle, and every route ends at its door" {
  for day in Day.all {
    streets = day.town()
    expect map(day).lines().all(line => line.size == streets.column_count())
    expect day.route().points.last()?.x == streets.door.x
  }
}

// Floods the map from the start, and stays out of alleys.
fn has_wide_way_to_train(day: Day) -> Bool {
  streets = day.town()
  var seen = Set<(Int, Int)>(), frontier: List<(Int, Int)> = [turns(day)[0]]
  while frontier.pop() is some((column, row)) {
    if row == 0 { return true }
    if streets.tile(column, row).is_wall() or streets.is_alley(town.center_of(column, row)) {
      continue
    }

    if seen.has((column, row)) { continue }
    seen.add((column, row))
    frontier.extend([(column + 1, row), (column - 1, row), (column, row + 1), (column, row - 1)])
  }

  false
}

test "every way to a train goes through an alley" {
  for day in Day.all { expect not has_wide_way_to_train(day) }
}

// Whether a tile is walled in at all four corners, as is every tile of an alley, its bends and its
// junctions. It's worked out from the map's text, and not by `Town.is_alley`.
fn is_narrow(lines: [Str], column: Int, row: Int) -> Bool {
  [(-1, -1), (1, -1), (1, 1), (-1, 1)].all(
    ((right, down)) => is_built_on(lines, column + right, row + down)
  )
}

fn is_built_on(lines: [Str], column: Int, row: Int) -> Bool {
  if row < 0 { return false }
  symbol = lines.get(row)?.bytes.get(column) else return true
  symbol is '#' | '%' | '~'
}

// Floods the map as a straight bicycle could, which may go through an alley but not turn in one.
fn has_straight_way_to_train(map: Str, start: (Int, Int)) -> Bool {
  lines = map.lines()
  var seen = Set<(Int, Int, Bool)>(), frontier: List<(Int, Int, Bool)> = [(start.0, start.1, true)]
  while frontier.pop() is some((column, row, is_across)) {
    if row == 0 { return true }
    if is_built_on(lines, column, row) or seen.has((column, row, is_across)) { continue }
    seen.add((column, row, is_across))
    (right, down) = if is_across { (1, 0) } else { (0, 1) }
    frontier.extend([
      (column + right, row + down, is_across),
      (column - right, row - down, is_across),
    ])
    if not is_narrow(lines, column, row) { frontier.push((column, row, not is_across)) }
  }

  false
}

test "every way to a train has to turn inside an alley" {
  for day in Day.all {
    expect not has_straight_way_to_train(map(day), turns(day)[0])
  }

  expect has_straight_way_to_train("=D=\n#,#\n#,#\n#,#\n,,,\n,,,", (0, 5))
}

// Whether the bicycle fits with its hinge anywhere in a square of a map. The places are 2 apart, so
// the walls are shaved by 2 to make sure that no fit is missed between them.
fn fits(bike: Bike, map: Str, left: Int, top: Int, side: Int) -> Bool {
  walls = Town(map, 100.0).solids.map(solid => Solid { ..solid, radius: solid.radius - 2.0 })
  for x in left..left + side by 2 {
    for y in top..top + side by 2 {
      if Bike { ..bike, hinge: point(F64(x), F64(y)) }.is_clear_of(walls) { return true }
    }
  }

  false
}

// A bend is this with two of its arms walled up, and a fork with one, so they have less room still.
const crossroads = """
  ===D===
  ###,###
  ###,###
  ,,,,,,,
  ###,###
  ###,###
  """

fn fits_at_crossroads(bike: Bike) -> Bool { fits(bike, crossroads, 240, 240, 360) }

// The crossroads looks the same from all four sides, so one diagonal stands for them all.
test "no straight bicycle fits across a place where alleys meet" {
  set_time_limit(120s)
  bike = Bike {
    hinge: point(0.0, 0.0),
    rear_angle: pi / 4.0,
    steering: each(-0.45, 0.0, 0.45),
    stem_fold: each(0.0, 1.0),
    seat_fold: each(0.0, 1.0),
  }

  expect not fits_at_crossroads(bike)
  expect fits_at_crossroads(Bike { ..bike, rear_angle: 0.0, bend: pi / 2.0 })
}

const corner = """
  ===D===
  #######
  #,,,,,,
  #,#####
  #,#####
  #,#####
  """

fn fits_in_corner(bike: Bike) -> Bool { fits(bike, corner, 120, 240, 240) }

// To get round, a straight bicycle would have to lie across the corner at some moment, facing one
// way or the other. It's tried with its stem and its seat both up and down.
test "no straight bicycle fits across the corner of an alley" {
  for rear_angle in [-pi / 4.0, 3.0 * pi / 4.0] {
    for fold in [0.0, 1.0] {
      for steering in [-0.45, 0.0, 0.45] {
        bike = Bike {
          hinge: point(0.0, 0.0),
          rear_angle,
          steering,
          stem_fold: fold,
          seat_fold: fold,
        }

        expect not fits_in_corner(bike)
      }
    }
  }

  expect fits_in_corner(Bike { hinge: point(0.0, 0.0), rear_angle: -pi / 2.0, bend: pi / 2.0 })
}

// Each step holds some controls for a quarter of a second.
test "however it's ridden, the bicycle stays whole and out of the walls" (
  day: Day,
  steps: List<(i8, Bool, Bool, Bool)>,
) {
  set_time_limit(120s)
  var ride = day.ride()
  for (steer, pedal, brake, burst) in steps {
    for _ in 0..30 {
      before = copy ride.motion.bike.hinge
      ride.step(Controls { steer: F64(steer), pedal, brake, burst })
      bike = ride.motion.bike
      expect (bike.hinge - before).length() <= 16.0 and bike.bend.abs() <= pi
      expect bike.parts()
        .all(part => ride.town.solids.all(solid => part.capsule.contact(solid) is none))
    }
  }
}

// The pilot rides, but a seed picks some quarters of a second in which it fumbles the keys. Returns
// the ending, the ticks left, the sum of the jolts and where the hinge ended up.
fn fumbled(day: Day, seed: Int) -> (Ending, Int, Int, F64, F64) {
  var ride = day.ride(), pilot = Pilot { route: day.route(), is_hurried: seed % 2 == 0 }
  var rng = random.new(seed), fumble: Controls? = none, jolts = 0
  while ride.outcome() == :riding {
    if ride.ticks_left % 30 == 0 {
      (pedal, brake, burst) = (rng.chance(0.7), rng.chance(0.2), rng.chance(0.2))
      keys = Controls { steer: F64(rng.below(3)) - 1.0, pedal, brake, burst }
      fumble = if rng.chance(0.12) { keys } else { none }
    }

    meant = pilot.controls(ride)
    ride.step(fumble else meant)
    jolts += ride.jolt
  }

  hinge = ride.motion.bike.hinge
  (ending_of(ride), ride.ticks_left, jolts, hinge.x.round(), hinge.y.round())
}

// These were recorded before there was a bounce.
test "without a wind-up, a ride goes just as it always did" {
  (day, seed, recorded) = each(
    (Day.monday, 2, (Ending.ideal, 3880, 229, 1017.0, -182.0)),
    (Day.monday, 4, (Ending.ideal, 3435, 262, 1019.0, -183.0)),
    (Day.tuesday, 1, (Ending.early, 2380, 244, 3781.0, -181.0)),
    (Day.tuesday, 4, (Ending.unfolded, 2310, 185, 3769.0, -185.0)),
    (Day.wednesday, 1, (Ending.early, 2880, 212, 4381.0, -181.0)),
    (Day.wednesday, 3, (Ending.unfolded, 1080, 490, 4344.0, -184.0)),
    (Day.thursday, 3, (Ending.missed, 0, 280, 682.0, 2284.0)),
    (Day.friday, 2, (Ending.missed, 0, 238, 4882.0, 2404.0)),
  )
  expect fumbled(day, seed) == recorded
}
