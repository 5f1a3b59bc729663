import ./days { Day }
import ./forecast { forecast_for, is_about_to_go }
import ./handling { Controls, Latches }
import ./helpers/monday { on_monday, up_the_map }
import ./helpers/riding {
  all_open, bounced, coasting, events_of, holds, pedaling, ridden, started, tight,
}
import ./helpers/runway { at_row, stuck_on_thursday }
import ./pilot { Pilot }
import ./town { center_of }
import ./vector { Vector, point, turn_between }

fn advice_on(ride: Ride, day: Day = :monday) -> Advice { advice_for(ride, day.route()) }

test "Monday's advice follows the ride" {
  var ride = Day.monday.ride(), pilot = Pilot { route: Day.monday.route() }, given = List<Advice>()
  while ride.outcome() == :riding {
    if given.last() != advice_on(ride) { given.push(advice_on(ride)) }
    ride.step(pilot.controls(ride))
  }

  expect given == [Advice.follow, :rattling, :hinged, :approach, :slide]
}

test "luggage that's far from the door is told to burst" {
  expect advice_on(ridden(at_row(17, 80.0, (9, 9, 9)), pedaling, 180)) == :luggage
}

// The pilot would burst, and cuts corners by more than luggage can, so this only borrows its leg.
fn scoot(edit ride: Ride, edit pilot: Pilot) {
  _ = pilot.controls(ride)
  here = ride.motion.bike.hinge
  way = pilot.route.ahead(pilot.leg, here, 180.0) - here
  ride.step(Controls { pedal: true, steer: 8.0 * turn_between(ride.motion.course, way.angle()) })
}

// Folds up in Monday's square, and scoots along the dots until the hinge is above `y`.
fn scooted_to(y: F64) -> Ride {
  var pilot = Pilot { route: Day.monday.route(), leg: 1 }
  var ride = started(Day.monday.town(), point(3660.0, 3000.0), up_the_map, all_open, seconds: 50)
  while ride.motion.bike.hinge.y > y and ride.outcome() == :riding { scoot(edit ride, edit pilot) }
  expect ride.outcome() == :riding and ride.motion.bike.is_folded()
  ride
}

test "luggage is told to burst in the square and on the street, but first to leave the alley" {
  (y, advice) = each(
    (2746.0, "It has folded early. A burst will pull it back into a bicycle."),
    (2508.0, "It has folded early. Get out of the alley, then burst to unfold it."),
    (1700.0, "It has folded early. A burst will pull it back into a bicycle."),
  )
  expect advice_on(scooted_to(y)).text == advice
}

test "all along every day's dots, a burst that's promised to unfold luggage does" {
  set_time_limit(120s)
  day = each(Day.all)
  var pilot = Pilot { route: day.route() }, promises = 0
  var ride =
    started(day.town(), pilot.route.points[0], pilot.route.course(0), all_open, seconds: 255)
  while ride.outcome() == :riding {
    scoot(edit ride, edit pilot)
    if ride.ticks_left % 30 != 0 { continue }
    if not advice_on(ride, day: day).text.contains("A burst will pull it back") { continue }
    promises += 1
    expect after_burst(ride).stance() != :luggage
  }

  expect promises > 0 and ride.outcome() == :boarded
}

test "a bicycle that an alley keeps hinged isn't told that it has folded" {
  ride = ridden(on_monday(point(3660.0, 2408.0), up_the_map, 0.0, latches: all_open), coasting, 120)
  expect ride.latches.are_all_open() and advice_on(ride) == :hinged
}

test "a rider who straightens up in an alley is told that it can't turn, and can crash out" {
  var ride = Day.monday.ride(), pilot = Pilot { route: Day.monday.route() }
  while not ride.town.is_alley(ride.motion.bike.hinge) { ride.step(pilot.controls(ride)) }
  ride = ridden(ridden(ride, Controls { burst: true }, 1), pedaling, 30)
  expect advice_on(ride) == :wedged

  for _ in 0..2 {
    if ride.latches.frame.is_open() { break }
    ride = ridden(ridden(ride, Controls { brake: true }, 240), pedaling, 180)
  }

  while ride.outcome() == :riding { ride.step(pilot.controls(ride)) }
  expect ride.outcome() == :boarded
}

fn after_burst(ride: Ride) -> Ride {
  ridden(ridden(ride, Controls { burst: true }, 1), Controls {}, 95)
}

// Bounces if the advice says to, and lets go when the frame is about to go.
fn is_freed_by_advice(start: Ride, day: Day) -> Bool {
  var ride = copy start
  for _ in 0..80 {
    ride.step(Controls { bounce: advice_on(start, day: day).text.contains("Bounce") })
    if is_about_to_go(ride.latches.frame, forecast_for(ride)) { break }
  }

  ridden(ride, coasting, 1).latches.frame.is_open()
}

// Backs up a few times, and then steers and bursts at a wall.
fn is_freed_by_crashing(start: Ride, day: Day, side: F64) -> Bool {
  charge = Controls { pedal: true, steer: side, burst: true }
  var ride = copy start
  for _ in 0..5 {
    for tick in 0..300 {
      ride.step(if tick < 180 { Controls { brake: true } } else { charge })
      if advice_on(ride, day: day) != :wedged { return true }
    }
  }

  false
}

// This stretch is three tiles long, which leaves a straight bicycle a run-up of 62.
test "the advice gets a straight bicycle out of a short stretch of Thursday's towpath" {
  var ride = Day.thursday.ride(), pilot = Pilot { route: Day.thursday.route(), is_hurried: true }
  while (ride.motion.bike.hinge - center_of(10, 15)).length() > 40.0 {
    expect ride.outcome() == :riding
    ride.step(pilot.controls(ride))
  }

  ride = after_burst(ride)
  expect advice_on(ride, day: :thursday) == :wedged and is_freed_by_advice(ride, :thursday)
  expect is_freed_by_crashing(ride, :thursday, each(-1.0, 1.0))
}

test "wherever a burst leaves a straight bicycle in an alley, the advice gets it out" {
  set_time_limit(120s)
  day = each(Day.all)
  var ride = day.ride(), pilot = Pilot { route: day.route(), is_hurried: true }, times_wedged = 0
  while ride.outcome() == :riding {
    ride.step(pilot.controls(ride))
    if ride.ticks_left % 24 != 0 or not ride.town.is_alley(ride.motion.bike.hinge) { continue }
    straightened = after_burst(ride)
    if advice_on(straightened, day: day) != :wedged { continue }
    times_wedged += 1
    expect is_freed_by_advice(straightened, day)
    expect [-1.0, 1.0].all(side => is_freed_by_crashing(straightened, day, side))
  }

  expect times_wedged > 0
}

test "a bicycle that's wedged at Monday's first corner bounces round, with no backing or crash" {
  latches = Latches { frame: :shut(20, 60), stem: :shut(60, 0), seat: :shut(80, 0) }
  turning = Controls { pedal: true, steer: 1.0 }
  wedged = ridden(on_monday(point(3660.0, 2300.0), up_the_map, 0.0, latches: latches), turning, 240)
  expect advice_on(wedged).text == "A straight bike can't turn in here. Bounce to open the frame."

  var ride = bounced(wedged, 42, controls: turning)
  expect holds(wedged) == (20, 60, 80) and holds(ride) == (0, 50, 70)
  expect events_of(edit ride, turning, 120).is_empty() and ride.motion.bike.rear_axle().x > 3720.0
}

test "a rider who's stuck in the door is told to back clear and bounce" {
  ride = stuck_on_thursday(each(120, 240))
  expect advice_on(ride).text == "Back clear of the door, then bounce to fold up."
}

// The strip runs from y = 240 to 120.
test "the advice to hit the strip goes only once the axle is past it, at under 300 forward" {
  (y, speed, advice) = each(
    (119.0, 299.0, Advice.back_out),
    (119.0, -200.0, Advice.back_out),
    (119.0, 300.0, Advice.approach),
    (121.0, 0.0, Advice.approach),
    (300.0, 0.0, Advice.approach),
  )
  expect advice_on(on_monday(point(1020.0, y), up_the_map, speed)) == advice
}

// Monday's door is at (1020, 0), and the hinge starts 100 behind the front axle.
test "the advice turns to the door within 1100 of it, or within 500 for luggage" {
  (distance, latches, advice) = each(
    (1099.0, tight, Advice.approach),
    (1101.0, tight, Advice.follow),
    (499.0, all_open, Advice.slide),
    (501.0, all_open, Advice.luggage),
  )
  ride = on_monday(point(1020.0, distance - 100.0), up_the_map, 0.0, latches: latches)
  expect advice_on(ride) == advice
}

// Monday's dots run along y = 3060, and turn in the open at x = 3660, 840 from the alley's corner.
// The third place is 100 from both legs, and so 940 from that corner or 740.
test "a tight corner is announced from 900 along the dots, and a tie takes the earlier point" {
  (x, y, advice) = each(
    (3599.0, 3060.0, Advice.follow),
    (3600.0, 3060.0, Advice.corner),
    (3560.0, 2960.0, Advice.follow),
    (3561.0, 2960.0, Advice.corner),
  )
  expect advice_on(on_monday(point(x + 100.0, y), 0.0, 0.0)) == advice
}

test "a frame that's open already gets no warning of a corner" {
  hinged = on_monday(point(3760.0, 3060.0), 0.0, 0.0, latches: Latches { ..tight, frame: :open })
  expect advice_on(hinged) == :hinged
}

// The slow way is to lay a dot every 20, and count 45 of them on from the first that's nearest.
fn is_corner_near_by_counting(ride: Ride, route: Route) -> Bool {
  var dots = List<Vector>()
  for leg in 0..=route.last_leg() {
    (from, line) = (route.points[leg], route.points[leg + 1] - route.points[leg])
    for along in 0..line.length().to_int_clamped() by 20 {
      dots.push(from + line / line.length() * F64(along))
    }
  }

  gaps = dots.map(dot => (dot - ride.motion.bike.hinge).length())
  nearest = gaps.find(gaps.min() else panic("there are no dots")) else panic("there are no dots")
  for i in max(nearest, 1)..=min(nearest + 45, dots.size - 2) {
    is_turn = dots[i] - dots[i - 1] != dots[i + 1] - dots[i]
    if is_turn and ride.town.is_alley(dots[i]) { return true }
  }

  false
}

// The places are on the dots' own grid, so that counting is exact.
test "all over every town, a tight corner is announced just where counting the dots finds one" {
  set_time_limit(120s)
  day = each(Day.all)
  (town, route) = (day.town(), day.route())
  var warnings = 0
  for x in 60..town.column_count() * 120 by 80 {
    for y in 60..town.row_count() * 120 by 80 {
      ride = Ride.start(town, point(F64(x), F64(y)), 0.0, tight, 10) else continue
      advice = advice_for(ride, route)
      if advice is not :follow | :corner { continue }
      expect (advice == :corner) == is_corner_near_by_counting(ride, route)
      if advice == :corner { warnings += 1 }
    }
  }

  expect warnings > 0
}
