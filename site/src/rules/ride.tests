import math { pi }
import ./runway { at_row, pedaling, ridden }
import ./town { center_of }

fn holds(ride: Ride) -> (Int, Int, Int) {
  (ride.latches.frame.hold(), ride.latches.stem.hold(), ride.latches.seat.hold())
}

// The front wheel reaches the first curb after 164 ticks, and the second after 246.
test "a curb at top speed is a jolt of 28, which wears each latch by 14" {
  ride = at_row(17, 100.0, (100, 90, 80))
  expect holds(ridden(ride, pedaling, 180)) == (86, 76, 66)
  expect holds(ridden(ride, pedaling, 270)) == (72, 62, 52)
}

test "a jolt opens just the latches that it beats" {
  expect holds(ridden(at_row(17, 100.0, (27, 28, 29)), pedaling, 180)) == (0, 14, 15)
}

test "an unfolded bicycle boards if the door is wider than its handlebars, and not if it's narrower" {
  wide = ridden(at_row(7, 87.0, (100, 100, 100)), pedaling)
  expect wide.outcome() == :boarded and wide.latches.open_count() == 0 and not wide.is_ideal()
  expect ridden(at_row(7, 85.0, (100, 100, 100)), pedaling).outcome() == :missed
}

test "a folded bicycle boards if the door is wider than it is, and not if it's narrower" {
  expect ridden(at_row(7, 60.0, (9, 9, 9)), pedaling).outcome() == :boarded
  narrow = ridden(at_row(7, 54.0, (9, 9, 9)), pedaling)
  expect narrow.motion.bike.is_folded() and narrow.outcome() == :missed
}

test "folding on the rumble strip is ideal, and folding at the first curb isn't" {
  expect ridden(at_row(7, 80.0, (9, 9, 9)), pedaling).is_ideal()
  early = ridden(at_row(17, 80.0, (9, 9, 9)), pedaling)
  expect early.outcome() == :boarded and early.motion.bike.is_folded() and not early.is_ideal()
}

test "a burst shuts the frame again, loosely, and leaves the stem and the seat down" {
  luggage = ridden(at_row(17, 80.0, (9, 9, 9)), pedaling, 180)
  expect luggage.stance() == :luggage
  pulled = ridden(luggage, Controls { burst: true }, 30)
  expect holds(pulled) == (20, 0, 0) and pulled.motion.bike.bend == 0.0 and pulled.slide is none
}

test "a burst lasts three quarters of a second, and holding the key doesn't stretch it" {
  start = at_row(17, 80.0, (100, 100, 100))
  expect ridden(start, Controls { burst: true }, 90).legs.is_bursting()
  expect not ridden(start, Controls { burst: true }, 91).legs.is_bursting()
  expect ridden(start, Controls { burst: true }, 262).legs.is_bursting()
}

test "the train leaves on the tick" {
  start = at_row(17, 80.0, (100, 100, 100))
  expect ridden(start, Controls {}, 1199).outcome() == :riding
  expect ridden(start, Controls {}, 1200).outcome() == :missed
}

test "a bicycle that comes undone in an alley stays hinged until there's room to fold" {
  alley = """
    ===D===
    ,,,,,,,
    ,,,,,,,
    ,,,,,,,
    ###,###
    ###,###
    ###,###
    ###,###
    """

  undone = Latches { frame: :open, stem: :open, seat: :open }
  start = Ride.start(Frozen.of(Town(alley, 80.0)), center_of(3, 6), -pi / 2.0, undone, 10)
    else panic("there's no room to start")
  expect ridden(start, pedaling, 60).stance() == :hinged
  expect ridden(start, pedaling, 240).motion.bike.is_folded()
}
