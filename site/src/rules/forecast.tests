import math { pi }
import random
import ./advice { advice_for }
import ./days { Day }
import ./geometry { Capsule }
import ./handling { Controls, Latches }
import ./helpers/border { past_the_line }
import ./helpers/monday { on_monday, up_the_map }
import ./helpers/riding {
  all_open, coasting, events_of, launched, pedaling, ridden, tight, winding,
}
import ./helpers/runway { at_row }
import ./helpers/yard { aimed_at, yard }
import ./latch { Hold }
import ./tiles { Tile }
import ./vector { Vector, point }

test "the jolt that's foretold is the one that comes" {
  var ride = at_row(17, 96.0, (100, 100, 100)), foretold = List<(Text, Int)>()
  while ride.outcome() == :riding {
    next = next_bump(ride)
    ride.step(pedaling)
    if ride.jolt == 0 { continue }
    bump = next else panic("no bump was foretold")
    expect ride.jolt == bump.jolt
    foretold.push((bump.name, bump.jolt))
  }

  expect foretold == [("Curb", 28), ("Curb", 28), ("Strip", 39)]
}

// The only bumps are the road's two curbs. Folding draws the front wheel back, so it may cross one
// several times.
test "the figure is there just when a curb would be felt, as a bicycle folds and unfolds" (
  burst_at: u8,
  speed: u8,
) {
  var ride = launched(
    aimed_at(yard(:road), point(1620.0, 1320.0), 50.0, all_open),
    200.0 + 2.0 * F64(speed),
    0.0,
  )
  for tick in 0..150 {
    before = copy ride
    ride.step(Controls { pedal: true, burst: tick == Int(burst_at) % 100 })
    (from, to) = (before.motion.bike.front_axle(), ride.motion.bike.front_axle())
    if ride.town.ground_at(from) != ride.town.ground_at(to) {
      expect forecast_for(ride).jolt() == ride.jolt
    }
  }
}

test "a bicycle that's backing up is told of the bump behind it" {
  (top, bottom, name, jolt) =
    each(("=", "!", "Strip", 11), (":", ".", "Curb", 8), (",", ":", "Cobble", 2))
  var ride = ridden(past_the_line(top, bottom), Controls { brake: true }, 30)
  expect next_bump(ride) == Bump { name, jolt }
  while ride.jolt == 0 and ride.outcome() == :riding { ride.step(Controls { brake: true }) }
  expect ride.jolt == jolt
}

// Monday's door is at x = 1020, and its yellow strip begins at y = 240.
fn short_of_strip(distance: F64) -> Forecast {
  forecast_for(on_monday(point(1020.0, 240.0 + distance), up_the_map, 500.0))
}

test "the gauges look 900 ahead" {
  expect short_of_strip(each(840.0, 899.0)) == :coming(Bump { name: "Strip", jolt: 28 })
  expect short_of_strip(each(901.0, 960.0)) == :clear(20)
}

// The jolt gauge's bump and figure, and whether the frame is about to go.
fn reading(ride: Ride) -> (Text, Int, Bool) {
  forecast = forecast_for(ride)
  name = if forecast is :coming(bump) { bump.name } else { "Curb" }
  (name, forecast.jolt(), is_about_to_go(ride.latches.frame, forecast))
}

fn with_loose_frame(hold: Hold) -> Latches { Latches { ..tight, frame: :shut(hold, 60) } }

// Monday's first alley runs up x = 3660, to a wall at y = 2171. The street's curb is at y = 1680.
test "a curb on the far side of the houses isn't in the way" {
  ride = on_monday(point(3660.0, 2400.0), up_the_map, 600.0, latches: with_loose_frame(20))
  expect reading(ride) == ("Curb", 24, false) and ride.latches.frame.state() == :rattling
}

test "a frame that's wedged against a wall is never about to go" {
  var ride = on_monday(point(3660.0, 2215.0), up_the_map, 0.0, latches: with_loose_frame(2))
  while ride.outcome() == :riding {
    ride.step(pedaling)
    expect not reading(ride).2 and ride.latches.frame == :shut(2, 60)
  }

  expect advice_for(ride, Day.monday.route()) == :wedged and reading(ride).1 > 2
}

// The car stands 4 beyond the curb, and the tire sticks out 38 ahead of its axle.
test "a curb isn't in the way if the tire would meet a parked car before its axle got there" {
  (tile, forecast) = each(
    (Tile.road, Forecast.coming(Bump { name: "Curb", jolt: 20 })),
    (Tile.car, Forecast.clear(20)),
  )
  ride = aimed_at(yard(tile, length: 3), point(1620.0, 1320.0), 100.0, tight)
  expect forecast_for(launched(ride, 500.0, 0.0)) == forecast
}

// The road that Monday starts on has a corner at (1320, 2880), and this line is on it for 14.
test "a curb is in the way even if the wheel would only clip its corner" {
  var ride = on_monday(point(1345.0, 2915.0), -0.75 * pi, 500.0, latches: with_loose_frame(19))
  expect reading(ride) == ("Curb", 20, true)
  expect events_of(edit ride, pedaling, 10).has(:opened(:frame))
}

// The patch of road is one tile wide, and the front wheel points wide of it.
test "a bicycle that crabs along is told of the bump on its course" {
  hinged = Latches { ..tight, frame: :open }
  var ride = aimed_at(yard(:road, length: 1), point(1620.0, 1320.0), 750.0, hinged)
  while ride.jolt == 0 {
    expect next_bump(ride) is not none
    ride.step(pedaling)
  }

  expect ride.jolt == 20 and ride.motion.bike.bend > 0.5
}

// Monday's second alley comes out at the curb.
test "a bicycle that an alley keeps hinged keeps its figure" {
  ride =
    ridden(on_monday(point(4140.0, 2000.0), up_the_map, 400.0, latches: all_open), pedaling, 30)
  expect ride.stance() == :hinged and forecast_for(ride) == :coming(Bump { name: "Curb", jolt: 16 })
}

// The strip is ahead, and would give 28.
test "during a wind-up, a latch is about to go just if letting go opens it, whatever lies ahead" {
  (frame, ticks, goes) = each(
    (Latch.shut(20, 60), 41, false),
    (Latch.shut(20, 60), 42, true),
    (Latch.shut(20, 0), 59, false),
    (Latch.shut(20, 0), 60, true),
  )
  start = on_monday(point(1020.0, 800.0), up_the_map, 0.0, latches: Latches { ..tight, frame })
  ride = launched(ridden(start, winding, ticks), 500.0, 0.0)
  expect next_bump(ride)?.jolt == 28 and reading(ride).2 == goes
  expect ridden(ride, coasting, 1).latches.frame.is_open() == goes
}

fn tile_at(place: Vector) -> (F64, F64) { ((place.x / 120.0).floor(), (place.y / 120.0).floor()) }

// The slow way to find what's in the way is to push the drawn front wheel along in short steps, and
// creep up on each tile's edge. Returns the bump's name, and its jolt at a speed of 500.
fn bump_by_pushing(ride: Ride, way: Vector) -> (Text, Int)? {
  (town, bike) = (ride.town, ride.motion.bike)
  wheel = (bike.parts().first_where(part => part.kind == :wheel and part.is_front)
    else panic("there's no front wheel")).capsule
  var pushed = 0.0, step = 8.0
  while pushed < 900.0 {
    next = min(pushed + step, 900.0)
    (here, there) = (bike.front_axle() + way * pushed, bike.front_axle() + way * next)
    is_new_tile = tile_at(here) != tile_at(there)
    if is_new_tile and step > 1e-7 {
      step /= 2.0
      continue
    }

    moved = Capsule { ..wheel, from: wheel.from + way * next, to: wheel.to + way * next }
    if town.solids.any(solid => moved.contact(solid) is not none) { return none }
    pushed = next
    if not is_new_tile { continue }

    step = 8.0
    (from, to) = (town.ground_at(here), town.ground_at(there))
    if (from == :road) != (to == :road) { return ("Curb", 20) }
    if to == :strip and from != :strip { return ("Strip", 28) }
    if to == :cobbles { return ("Cobble", 6) }
  }

  none
}

test "anywhere on any day, the gauges foretell just what the front wheel would reach" (seed: u32) {
  set_time_limit(120s)
  var rng = random.new(seed)
  for day in Day.all {
    town = day.town()
    for _ in 0..40 {
      place = point(rng.float() * town.bounds().right, rng.float() * town.bounds().bottom)
      (course, sign) = (rng.float() * 2.0 * pi, if rng.chance(0.25) { -1.0 } else { 1.0 })
      start = Ride.start(town, place, course, with_loose_frame(1), 10) else continue
      expect reading(launched(start, 500.0 * sign, 0.0))
        == match bump_by_pushing(start, direction(course) * sign) {
          some((name, jolt)) => (name, jolt, true)
          none => ("Curb", 20, false)
        }
    }
  }
}
