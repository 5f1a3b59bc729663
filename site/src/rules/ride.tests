import math { pi }
import ./helpers/riding { all_open, holds, moved, pedaling, ridden, started }
import ./helpers/runway { at_row }
import ./town { center_of }
import ./vector { point }

// No other test file may build a Ride, so `moved` and `launched` in helpers/ go through this.
pub fn copy_for_tests(ride: Ride, motion: Motion) -> Ride { Ride { ..ride, motion } }

// The front wheel reaches the first curb after 164 ticks, and the second after 246.
test "a curb at top speed is a jolt of 28, which wears each latch by 14" {
  ride = at_row(17, 100.0, (100, 90, 80))
  expect holds(ridden(ride, pedaling, 180)) == (86, 76, 66)
  expect holds(ridden(ride, pedaling, 270)) == (72, 62, 52)
}

test "a jolt opens just the latches that it beats" {
  expect holds(ridden(at_row(17, 100.0, (27, 28, 29)), pedaling, 180)) == (0, 14, 15)
}

test "an unfolded bicycle boards if the door is wider than its handlebars, and not if it's narrower" {
  wide = ridden(at_row(7, 87.0, (100, 100, 100)), pedaling)
  expect wide.outcome() == :boarded and wide.latches.open_count() == 0 and not wide.is_ideal()
  expect ridden(at_row(7, 85.0, (100, 100, 100)), pedaling).outcome() == :missed
}

test "a folded bicycle boards if the door is wider than it is, and not if it's narrower" {
  expect ridden(at_row(7, 60.0, (9, 9, 9)), pedaling).outcome() == :boarded
  narrow = ridden(at_row(7, 54.0, (9, 9, 9)), pedaling)
  expect narrow.motion.bike.is_folded() and narrow.outcome() == :missed
}

test "folding on the yellow strip is ideal, and folding at the first curb isn't" {
  expect ridden(at_row(7, 80.0, (9, 9, 9)), pedaling).is_ideal()
  early = ridden(at_row(17, 80.0, (9, 9, 9)), pedaling)
  expect early.outcome() == :boarded and early.motion.bike.is_folded() and not early.is_ideal()
}

// Comes undone on the strip and slides aboard, the sooner for a longer run-up. Returns how many
// ticks that took from the last latch letting go, and whether the fold was ideal.
fn slid_aboard(run_up: Int) -> (Int, Bool) {
  var ride = at_row(4, 80.0, (1, 1, 1), behind: F64(run_up)), ticks = 0
  while ride.outcome() == :riding {
    if ride.latches.open_count() == 3 { ticks += 1 }
    ride.step(pedaling)
  }

  (ticks, ride.is_ideal())
}

test "a fold that's aboard in two seconds is ideal, and one that takes a moment longer isn't" {
  expect slid_aboard(253) == (240, true)
  expect slid_aboard(245) == (243, false)
}

test "a burst shuts the frame again, loosely, and leaves the stem and the seat down" {
  luggage = ridden(at_row(17, 80.0, (9, 9, 9)), pedaling, 180)
  expect luggage.stance() == :luggage
  pulled = ridden(luggage, Controls { burst: true }, 30)
  expect holds(pulled) == (20, 0, 0) and pulled.motion.bike.bend == 0.0 and pulled.slide is none
}

test "a burst lasts three quarters of a second, and holding the key doesn't stretch it" {
  start = at_row(17, 80.0, (100, 100, 100))
  expect ridden(start, Controls { burst: true }, 90).legs.is_bursting()
  expect not ridden(start, Controls { burst: true }, 91).legs.is_bursting()
  expect ridden(start, Controls { burst: true }, 262).legs.is_bursting()
}

test "a latch that flies open ends a burst" {
  var ride = ridden(at_row(17, 80.0, (100, 9, 100)), pedaling, 140)
  while ride.jolt == 0 {
    ride.step(Controls { burst: true })
    expect ride.legs.is_bursting() == not ride.latches.stem.is_open()
  }

  expect ride.legs is :winded(_)
}

// The front wheel is 2 short of the first curb, and the landing is 3 past it.
test "a curb and a crash in the same tick are one jolt, the harder of the two" {
  ride = at_row(12, 80.0, (100, 100, 100), behind: 42.0)
  motion = Motion { ..moved(ride, point(0.0, -5.0)).motion, speed: each(180.0, 700.0) }
  expect ride.jolt_from(collision.Landing { motion, impact: 250.0 })
    == (if motion.speed == 180.0 { 12 } else { 28 })
}

test "the train leaves on the tick" {
  start = at_row(17, 80.0, (100, 100, 100))
  expect ridden(start, Controls {}, 1199).outcome() == :riding
  expect ridden(start, Controls {}, 1200).outcome() == :missed
}

test "a bicycle that comes undone in an alley stays hinged until there's room to fold" {
  alley = """
    ===D===
    ,,,,,,,
    ,,,,,,,
    ,,,,,,,
    ###,###
    ###,###
    ###,###
    ###,###
    """

  start = started(Frozen.of(Town(alley, 80.0)), center_of(3, 6), -pi / 2.0, all_open)
  expect ridden(start, pedaling, 60).stance() == :hinged
  expect ridden(start, pedaling, 240).motion.bike.is_folded()

  // Half of it in the alley is enough, on the way out or on the way in.
  for (row, course) in [(4, -pi / 2.0), (3, pi / 2.0)] {
    half_in = Ride.start(start.town, center_of(3, row), course, all_open, 10)
    expect half_in?.stance() == :hinged
  }
}
