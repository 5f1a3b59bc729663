import ./days { Day }
import ./events { Event, events_between }
import ./handling { Controls }
import ./helpers/riding { bounced, coasting, holds, pedaling, ridden, winding }
import ./helpers/runway { at_row }
import ./helpers/yard { facing_house }

const pedaling_and_winding = Controls { pedal: true, bounce: true }

test "a bounce is one jolt of half the ticks wound up, rounded down, and at most 40" {
  (ticks, jolt) = each((1, 0), (2, 1), (3, 1), (61, 30), (79, 39), (80, 40), (600, 40))
  ride = bounced(Day.monday.ride(), ticks)
  expect ride.jolt == jolt and not ride.has_crashed and ridden(ride, coasting, 1).jolt == 0
}

test "a bounce wears all three latches, and opens one only by beating its hold" {
  first = bounced(Day.monday.ride(), 60)
  expect holds(first) == (25, 60, 85)
  expect holds(bounced(ridden(first, coasting, 120), 50)) == (13, 48, 73)
  expect holds(bounced(ridden(first, coasting, 120), 52)) == (0, 47, 72)
}

test "pedaling does nothing during a wind-up, and the next one has to wait 60 ticks" {
  start = Day.monday.ride()
  wound = ridden(start, pedaling_and_winding, 240)
  expect wound.motion == start.motion and holds(wound) == (40, 75, 100)
  expect wound.wind_up.strength() == 40

  first = ridden(wound, coasting, 1)
  expect holds(first) == (20, 55, 80)
  expect ridden(first, pedaling_and_winding, 60).motion == ridden(first, pedaling, 60).motion
  expect ridden(first, winding, 61).wind_up == :winding(1)
  expect bounced(first, 120).jolt == 30 and holds(bounced(first, 120)) == (0, 40, 65)
}

test "a strength of 0 is no bounce, so there's no wait after it" {
  expect bounced(bounced(Day.monday.ride(), 1), 20).jolt == 10
}

test "steering, braking and backing up work during a wind-up, and the bounce moves nothing" {
  rolling = ridden(Day.monday.ride(), pedaling, 80)
  controls = each(Controls { steer: 1.0 }, Controls { brake: true })
  ride = bounced(rolling, 60, controls: controls)
  expect ride.jolt == 30 and ride.motion == ridden(rolling, controls, 61).motion
}

// Monday's first curb comes in the 226th tick.
test "a bounce and a curb in the same tick are one jolt, and a tick apart they're two" {
  near_curb = ridden(Day.monday.ride(), pedaling, 216)
  together = bounced(near_curb, 9, controls: pedaling)
  expect together.bounce == 4 and together.jolt == 28 and holds(together) == (26, 61, 86)
  expect events_between(near_curb, together) == [Event.bump(28)]

  sooner = bounced(near_curb, 8, controls: pedaling)
  on_curb = ridden(sooner, pedaling, 1)
  expect sooner.jolt == 4 and on_curb.jolt == 28 and holds(on_curb) == (24, 59, 84)
}

test "a curb or a crash jolts without ending a wind-up" {
  over_curb = ridden(ridden(Day.monday.ride(), pedaling, 216), winding, 30)
  expect holds(over_curb) == (27, 62, 87) and over_curb.wind_up.strength() == 15
  crashed = ridden(ridden(facing_house(600.0), pedaling, 168), winding, 30)
  expect holds(crashed) == (88, 88, 88) and crashed.wind_up.strength() == 15
}

test "a burst drops a wind-up, even in the tick of letting go" {
  wound = ridden(Day.monday.ride(), winding, 60)
  bursting = ridden(wound, Controls { burst: true, bounce: each(true, false) }, 1)
  expect bursting.wind_up == :ready and holds(bounced(bursting, 30)) == (40, 75, 100)
}

test "a key that's held through a burst winds up as soon as the rider is winded" {
  both = Controls { burst: true, bounce: true }
  last_of_burst = ridden(Day.monday.ride(), both, 90)
  expect last_of_burst.legs.is_bursting() and last_of_burst.wind_up == :ready
  expect bounced(last_of_burst, 20, controls: Controls { burst: true }).jolt == 10
}

// The first curb opens every latch, and the wheel lifts some ticks later.
test "a lifting wheel drops a wind-up, even in the tick of letting go, and luggage can't begin one" {
  var ride = ridden(at_row(17, 80.0, (9, 9, 9)), pedaling, 160)
  while not ridden(ride, winding, 1).motion.bike.is_front_wheel_up() { ride.step(winding) }
  expect ride.wind_up.strength() > 10

  ride.step(each(winding, coasting))
  expect ride.jolt == 0 and ride.wind_up == :ready and bounced(ride, 60).jolt == 0
  expect ridden(ride, pedaling_and_winding, 60).motion == ridden(ride, pedaling, 60).motion
}

test "a dropped wind-up leaves no jolt and no wait, but dropping doesn't cut a wait short" {
  var dropped = ridden(Day.monday.ride(), winding, 60)
  dropped.drop_wind_up()
  expect ridden(dropped, coasting, 1).jolt == 0 and bounced(dropped, 20).jolt == 10

  var waiting = bounced(dropped, 20)
  waiting.drop_wind_up()
  expect bounced(waiting, 80).jolt == 10
}
