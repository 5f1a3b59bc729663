import math { pi }
import random
import ./days { Day }
import ./geometry { Capsule }
import ./handling { Controls, Latches }
import ./helpers/border { past_the_line }
import ./helpers/riding {
  all_open, bounced, coasting, events_of, holds, launched, pedaling, ridden, started, tight,
  winding,
}
import ./helpers/runway { at_row, stuck_on_thursday }
import ./helpers/yard { aimed_at, yard }
import ./latch { Hold }
import ./pilot { Pilot }
import ./tiles { Tile }
import ./town { center_of }
import ./vector { Vector, turn_between }

// A straight bicycle in Monday's town, with its front axle at a place.
fn on_monday(axle: Vector, course: F64, speed: F64, latches: Latches = tight) -> Ride {
  hinge = axle - direction(course) * 100.0
  launched(started(Day.monday.town(), hinge, course, latches), speed, 0.0)
}

fn advice_on(ride: Ride, day: Day = :monday) -> Advice { advice_for(ride, day.route()) }

const up_the_map = -pi / 2.0

test "the jolt that's foretold is the one that comes" {
  var ride = at_row(17, 96.0, (100, 100, 100)), foretold = List<(Text, Int)>()
  while ride.outcome() == :riding {
    next = next_bump(ride)
    ride.step(pedaling)
    if ride.jolt == 0 { continue }
    bump = next else panic("no bump was foretold")
    expect ride.jolt == bump.jolt
    foretold.push((bump.name, bump.jolt))
  }

  expect foretold == [("Curb", 28), ("Curb", 28), ("Strip", 39)]
}

// The only bumps are the road's two curbs. Folding draws the front wheel back, so it may cross one
// several times.
test "the figure is there just when a curb would be felt, as a bicycle folds and unfolds" (
  burst_at: u8,
  speed: u8,
) {
  var ride = launched(
    aimed_at(yard(:road), point(1620.0, 1320.0), 50.0, all_open),
    200.0 + 2.0 * F64(speed),
    0.0,
  )
  for tick in 0..150 {
    before = copy ride
    ride.step(Controls { pedal: true, burst: tick == Int(burst_at) % 100 })
    (from, to) = (before.motion.bike.front_axle(), ride.motion.bike.front_axle())
    if ride.town.ground_at(from) != ride.town.ground_at(to) {
      expect forecast_for(ride).jolt() == ride.jolt
    }
  }
}

test "a bicycle that's backing up is told of the bump behind it" {
  (top, bottom, name, jolt) =
    each(("=", "!", "Strip", 11), (":", ".", "Curb", 8), (",", ":", "Cobble", 2))
  var ride = ridden(past_the_line(top, bottom), Controls { brake: true }, 30)
  expect next_bump(ride) == Bump { name, jolt }
  while ride.jolt == 0 and ride.outcome() == :riding { ride.step(Controls { brake: true }) }
  expect ride.jolt == jolt
}

// Monday's door is at x = 1020, and its yellow strip begins at y = 240.
fn short_of_strip(distance: F64) -> Forecast {
  forecast_for(on_monday(point(1020.0, 240.0 + distance), up_the_map, 500.0))
}

test "the gauges look 900 ahead" {
  expect short_of_strip(each(840.0, 899.0)) == :coming(Bump { name: "Strip", jolt: 28 })
  expect short_of_strip(each(901.0, 960.0)) == :clear(20)
}

// The jolt gauge's bump and figure, and whether the frame is about to go.
fn reading(ride: Ride) -> (Text, Int, Bool) {
  forecast = forecast_for(ride)
  name = if forecast is :coming(bump) { bump.name } else { "Curb" }
  (name, forecast.jolt(), is_about_to_go(ride.latches.frame, forecast))
}

fn with_loose_frame(hold: Hold) -> Latches { Latches { ..tight, frame: :shut(hold, 60) } }

// Monday's first alley runs up x = 3660, to a wall at y = 2171. The street's curb is at y = 1680.
test "a curb on the far side of the houses isn't in the way" {
  ride = on_monday(point(3660.0, 2400.0), up_the_map, 600.0, latches: with_loose_frame(20))
  expect reading(ride) == ("Curb", 24, false) and ride.latches.frame.state() == :rattling
}

test "a frame that's wedged against a wall is never about to go" {
  var ride = on_monday(point(3660.0, 2215.0), up_the_map, 0.0, latches: with_loose_frame(2))
  while ride.outcome() == :riding {
    ride.step(pedaling)
    expect not reading(ride).2 and ride.latches.frame == :shut(2, 60)
  }

  expect advice_on(ride) == :wedged and reading(ride).1 > 2
}

// The car stands 4 beyond the curb, and the tire sticks out 38 ahead of its axle.
test "a curb isn't in the way if the tire would meet a parked car before its axle got there" {
  (tile, forecast) = each(
    (Tile.road, Forecast.coming(Bump { name: "Curb", jolt: 20 })),
    (Tile.car, Forecast.clear(20)),
  )
  ride = aimed_at(yard(tile, length: 3), point(1620.0, 1320.0), 100.0, tight)
  expect forecast_for(launched(ride, 500.0, 0.0)) == forecast
}

// The road that Monday starts on has a corner at (1320, 2880), and this line is on it for 14.
test "a curb is in the way even if the wheel would only clip its corner" {
  var ride = on_monday(point(1345.0, 2915.0), -0.75 * pi, 500.0, latches: with_loose_frame(19))
  expect reading(ride) == ("Curb", 20, true)
  expect events_of(edit ride, pedaling, 10).has(:opened("Frame"))
}

// The patch of road is one tile wide, and the front wheel points wide of it.
test "a bicycle that crabs along is told of the bump on its course" {
  hinged = Latches { ..tight, frame: :open }
  var ride = aimed_at(yard(:road, length: 1), point(1620.0, 1320.0), 750.0, hinged)
  while ride.jolt == 0 {
    expect next_bump(ride) is not none
    ride.step(pedaling)
  }

  expect ride.jolt == 20 and ride.motion.bike.bend > 0.5
}

// Monday's second alley comes out at the curb.
test "a bicycle that an alley keeps hinged keeps its figure" {
  ride =
    ridden(on_monday(point(4140.0, 2000.0), up_the_map, 400.0, latches: all_open), pedaling, 30)
  expect ride.stance() == :hinged and forecast_for(ride) == :coming(Bump { name: "Curb", jolt: 16 })
}

// The strip is ahead, and would give 28.
test "during a wind-up, a latch is about to go just if letting go opens it, whatever lies ahead" {
  (frame, ticks, goes) = each(
    (Latch.shut(20, 60), 41, false),
    (Latch.shut(20, 60), 42, true),
    (Latch.shut(20, 0), 59, false),
    (Latch.shut(20, 0), 60, true),
  )
  start = on_monday(point(1020.0, 800.0), up_the_map, 0.0, latches: Latches { ..tight, frame })
  ride = launched(ridden(start, winding, ticks), 500.0, 0.0)
  expect next_bump(ride)?.jolt == 28 and reading(ride).2 == goes
  expect ridden(ride, coasting, 1).latches.frame.is_open() == goes
}

fn tile_at(place: Vector) -> (F64, F64) { ((place.x / 120.0).floor(), (place.y / 120.0).floor()) }

// The slow way to find what's in the way is to push the drawn front wheel along in short steps, and
// creep up on each tile's edge. Returns the bump's name, and its jolt at a speed of 500.
fn bump_by_pushing(ride: Ride, way: Vector) -> (Text, Int)? {
  (town, bike) = (ride.town, ride.motion.bike)
  wheel = (bike.parts().first_where(part => part.kind == :wheel and part.is_front)
    else panic("there's no front wheel")).capsule
  var pushed = 0.0, step = 8.0
  while pushed < 900.0 {
    next = min(pushed + step, 900.0)
    (here, there) = (bike.front_axle() + way * pushed, bike.front_axle() + way * next)
    is_new_tile = tile_at(here) != tile_at(there)
    if is_new_tile and step > 1e-7 {
      step /= 2.0
      continue
    }

    moved = Capsule { ..wheel, from: wheel.from + way * next, to: wheel.to + way * next }
    if town.solids.any(solid => moved.contact(solid) is not none) { return none }
    pushed = next
    if not is_new_tile { continue }

    step = 8.0
    (from, to) = (town.ground_at(here), town.ground_at(there))
    if (from == :road) != (to == :road) { return ("Curb", 20) }
    if to == :strip and from != :strip { return ("Strip", 28) }
    if to == :cobbles { return ("Cobble", 6) }
  }

  none
}

test "anywhere on any day, the gauges foretell just what the front wheel would reach" (seed: u32) {
  set_time_limit(120s)
  var rng = random.new(seed)
  for day in Day.all {
    town = day.town()
    for _ in 0..40 {
      place = point(rng.float() * town.bounds().right, rng.float() * town.bounds().bottom)
      (course, sign) = (rng.float() * 2.0 * pi, if rng.chance(0.25) { -1.0 } else { 1.0 })
      start = Ride.start(town, place, course, with_loose_frame(1), 10) else continue
      expect reading(launched(start, 500.0 * sign, 0.0))
        == match bump_by_pushing(start, direction(course) * sign) {
          some((name, jolt)) => (name, jolt, true)
          none => ("Curb", 20, false)
        }
    }
  }
}

test "Monday's advice follows the ride" {
  var ride = Day.monday.ride(), pilot = Pilot { route: Day.monday.route() }, given = List<Advice>()
  while ride.outcome() == :riding {
    if given.last() != advice_on(ride) { given.push(advice_on(ride)) }
    ride.step(pilot.controls(ride))
  }

  expect given == [Advice.follow, :rattling, :hinged, :approach, :slide]
}

test "luggage that's far from the door is told to burst" {
  expect advice_on(ridden(at_row(17, 80.0, (9, 9, 9)), pedaling, 180)) == :luggage
}

// The pilot would burst, and cuts corners by more than luggage can, so this only borrows its leg.
fn scoot(edit ride: Ride, edit pilot: Pilot) {
  _ = pilot.controls(ride)
  here = ride.motion.bike.hinge
  way = pilot.route.ahead(pilot.leg, here, 180.0) - here
  ride.step(Controls { pedal: true, steer: 8.0 * turn_between(ride.motion.course, way.angle()) })
}

// Folds up in Monday's square, and scoots along the dots until the hinge is above `y`.
fn scooted_to(y: F64) -> Ride {
  var pilot = Pilot { route: Day.monday.route(), leg: 1 }
  var ride = started(Day.monday.town(), point(3660.0, 3000.0), up_the_map, all_open, seconds: 50)
  while ride.motion.bike.hinge.y > y and ride.outcome() == :riding { scoot(edit ride, edit pilot) }
  expect ride.outcome() == :riding and ride.motion.bike.is_folded()
  ride
}

test "luggage is told to burst in the square and on the street, but first to leave the alley" {
  (y, advice) = each(
    (2746.0, "It has folded early. A burst will pull it back into a bicycle."),
    (2508.0, "It has folded early. Get out of the alley, then burst to unfold it."),
    (1700.0, "It has folded early. A burst will pull it back into a bicycle."),
  )
  expect advice_on(scooted_to(y)).text == advice
}

test "all along every day's dots, a burst that's promised to unfold luggage does" {
  set_time_limit(120s)
  day = each(Day.all)
  var pilot = Pilot { route: day.route() }, promises = 0
  var ride =
    started(day.town(), pilot.route.points[0], pilot.route.course(0), all_open, seconds: 255)
  while ride.outcome() == :riding {
    scoot(edit ride, edit pilot)
    if ride.ticks_left % 30 != 0 { continue }
    if not advice_on(ride, day: day).text.contains("A burst will pull it back") { continue }
    promises += 1
    expect after_burst(ride).stance() != :luggage
  }

  expect promises > 0 and ride.outcome() == :boarded
}

test "a bicycle that an alley keeps hinged isn't told that it has folded" {
  ride = ridden(on_monday(point(3660.0, 2408.0), up_the_map, 0.0, latches: all_open), coasting, 120)
  expect ride.latches.are_all_open() and advice_on(ride) == :hinged
}

test "a rider who straightens up in an alley is told that it can't turn, and can crash out" {
  var ride = Day.monday.ride(), pilot = Pilot { route: Day.monday.route() }
  while not ride.town.is_alley(ride.motion.bike.hinge) { ride.step(pilot.controls(ride)) }
  ride = ridden(ridden(ride, Controls { burst: true }, 1), pedaling, 30)
  expect advice_on(ride) == :wedged

  for _ in 0..2 {
    if ride.latches.frame.is_open() { break }
    ride = ridden(ridden(ride, Controls { brake: true }, 240), pedaling, 180)
  }

  while ride.outcome() == :riding { ride.step(pilot.controls(ride)) }
  expect ride.outcome() == :boarded
}

fn after_burst(ride: Ride) -> Ride {
  ridden(ridden(ride, Controls { burst: true }, 1), Controls {}, 95)
}

// Bounces if the advice says to, and lets go when the frame is about to go.
fn is_freed_by_advice(start: Ride, day: Day) -> Bool {
  var ride = copy start
  for _ in 0..80 {
    ride.step(Controls { bounce: advice_on(start, day: day).text.contains("Bounce") })
    if reading(ride).2 { break }
  }

  ridden(ride, coasting, 1).latches.frame.is_open()
}

// Backs up a few times, and then steers and bursts at a wall.
fn is_freed_by_crashing(start: Ride, day: Day, side: F64) -> Bool {
  charge = Controls { pedal: true, steer: side, burst: true }
  var ride = copy start
  for _ in 0..5 {
    for tick in 0..300 {
      ride.step(if tick < 180 { Controls { brake: true } } else { charge })
      if advice_on(ride, day: day) != :wedged { return true }
    }
  }

  false
}

// This stretch is three tiles long, which leaves a straight bicycle a run-up of 62.
test "the advice gets a straight bicycle out of a short stretch of Thursday's towpath" {
  var ride = Day.thursday.ride(), pilot = Pilot { route: Day.thursday.route(), is_hurried: true }
  while (ride.motion.bike.hinge - center_of(10, 15)).length() > 40.0 {
    expect ride.outcome() == :riding
    ride.step(pilot.controls(ride))
  }

  ride = after_burst(ride)
  expect advice_on(ride, day: :thursday) == :wedged and is_freed_by_advice(ride, :thursday)
  expect is_freed_by_crashing(ride, :thursday, each(-1.0, 1.0))
}

test "wherever a burst leaves a straight bicycle in an alley, the advice gets it out" {
  set_time_limit(120s)
  day = each(Day.all)
  var ride = day.ride(), pilot = Pilot { route: day.route(), is_hurried: true }, times_wedged = 0
  while ride.outcome() == :riding {
    ride.step(pilot.controls(ride))
    if ride.ticks_left % 24 != 0 or not ride.town.is_alley(ride.motion.bike.hinge) { continue }
    straightened = after_burst(ride)
    if advice_on(straightened, day: day) != :wedged { continue }
    times_wedged += 1
    expect is_freed_by_advice(straightened, day)
    expect [-1.0, 1.0].all(side => is_freed_by_crashing(straightened, day, side))
  }

  expect times_wedged > 0
}

test "a bicycle that's wedged at Monday's first corner bounces round, with no backing or crash" {
  latches = Latches { frame: :shut(20, 60), stem: :shut(60, 0), seat: :shut(80, 0) }
  turning = Controls { pedal: true, steer: 1.0 }
  wedged = ridden(on_monday(point(3660.0, 2300.0), up_the_map, 0.0, latches: latches), turning, 240)
  expect advice_on(wedged).text == "A straight bike can't turn in here. Bounce to open the frame."

  var ride = bounced(wedged, 42, controls: turning)
  expect holds(wedged) == (20, 60, 80) and holds(ride) == (0, 50, 70)
  expect events_of(edit ride, turning, 120).is_empty() and ride.motion.bike.rear_axle().x > 3720.0
}

test "a rider who's stuck in the door is told to back clear and bounce" {
  ride = stuck_on_thursday(each(120, 240))
  expect advice_on(ride).text == "Back clear of the door, then bounce to fold up."
}

// The strip runs from y = 240 to 120.
test "the advice to hit the strip goes only once the axle is past it, at under 300 forward" {
  (y, speed, advice) = each(
    (119.0, 299.0, Advice.back_out),
    (119.0, -200.0, Advice.back_out),
    (119.0, 300.0, Advice.approach),
    (121.0, 0.0, Advice.approach),
    (300.0, 0.0, Advice.approach),
  )
  expect advice_on(on_monday(point(1020.0, y), up_the_map, speed)) == advice
}

// Monday's dots run along y = 3060, and turn in the open at x = 3660, 840 from the alley's corner.
// The third place is 100 from both legs, and so 940 from that corner or 740.
test "a tight corner is announced from 900 along the dots, and a tie takes the earlier point" {
  (x, y, advice) = each(
    (3599.0, 3060.0, Advice.follow),
    (3600.0, 3060.0, Advice.corner),
    (3560.0, 2960.0, Advice.follow),
    (3561.0, 2960.0, Advice.corner),
  )
  expect advice_on(on_monday(point(x + 100.0, y), 0.0, 0.0)) == advice
}

test "a frame that's open already gets no warning of a corner" {
  hinged = on_monday(point(3760.0, 3060.0), 0.0, 0.0, latches: Latches { ..tight, frame: :open })
  expect advice_on(hinged) == :hinged
}

// The slow way is to lay a dot every 20, and count 45 of them on from the first that's nearest.
fn is_corner_near_by_counting(ride: Ride, route: Route) -> Bool {
  var dots = List<Vector>()
  for leg in 0..=route.last_leg() {
    (from, line) = (route.points[leg], route.points[leg + 1] - route.points[leg])
    for along in 0..line.length().to_int_clamped() by 20 {
      dots.push(from + line / line.length() * F64(along))
    }
  }

  gaps = dots.map(dot => (dot - ride.motion.bike.hinge).length())
  nearest = gaps.find(gaps.min() else panic("there are no dots")) else panic("there are no dots")
  for i in max(nearest, 1)..=min(nearest + 45, dots.size - 2) {
    is_turn = dots[i] - dots[i - 1] != dots[i + 1] - dots[i]
    if is_turn and ride.town.is_alley(dots[i]) { return true }
  }

  false
}

// The places are on the dots' own grid, so that counting is exact.
test "all over every town, a tight corner is announced just where counting the dots finds one" {
  set_time_limit(120s)
  day = each(Day.all)
  (town, route) = (day.town(), day.route())
  var warnings = 0
  for x in 60..town.column_count() * 120 by 80 {
    for y in 60..town.row_count() * 120 by 80 {
      ride = Ride.start(town, point(F64(x), F64(y)), 0.0, tight, 10) else continue
      advice = advice_for(ride, route)
      if advice is not :follow | :corner { continue }
      expect (advice == :corner) == is_corner_near_by_counting(ride, route)
      if advice == :corner { warnings += 1 }
    }
  }

  expect warnings > 0
}
