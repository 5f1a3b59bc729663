import math { pi }
import ./events { Event }
import ./runway { at_row, pedaling, ridden }
import ./town { center_of }
import ./yard { aimed_at, events_of, facing_house, house_front, tight, yard }

fn holds(ride: Ride) -> (Int, Int, Int) {
  (ride.latches.frame.hold(), ride.latches.stem.hold(), ride.latches.seat.hold())
}

// The front wheel reaches the first curb after 164 ticks, and the second after 246.
test "a curb at top speed is a jolt of 28, which wears each latch by 14" {
  ride = at_row(17, 100.0, (100, 90, 80))
  expect holds(ridden(ride, pedaling, 180)) == (86, 76, 66)
  expect holds(ridden(ride, pedaling, 270)) == (72, 62, 52)
}

test "a jolt opens just the latches that it beats" {
  expect holds(ridden(at_row(17, 100.0, (27, 28, 29)), pedaling, 180)) == (0, 14, 15)
}

test "an unfolded bicycle boards if the door is wider than its handlebars, and not if it's narrower" {
  wide = ridden(at_row(7, 87.0, (100, 100, 100)), pedaling)
  expect wide.outcome() == :boarded and wide.latches.open_count() == 0 and not wide.is_ideal()
  expect ridden(at_row(7, 85.0, (100, 100, 100)), pedaling).outcome() == :missed
}

test "a folded bicycle boards if the door is wider than it is, and not if it's narrower" {
  expect ridden(at_row(7, 60.0, (9, 9, 9)), pedaling).outcome() == :boarded
  narrow = ridden(at_row(7, 54.0, (9, 9, 9)), pedaling)
  expect narrow.motion.bike.is_folded() and narrow.outcome() == :missed
}

test "folding on the rumble strip is ideal, and folding at the first curb isn't" {
  expect ridden(at_row(7, 80.0, (9, 9, 9)), pedaling).is_ideal()
  early = ridden(at_row(17, 80.0, (9, 9, 9)), pedaling)
  expect early.outcome() == :boarded and early.motion.bike.is_folded() and not early.is_ideal()
}

test "a burst shuts the frame again, loosely, and leaves the stem and the seat down" {
  luggage = ridden(at_row(17, 80.0, (9, 9, 9)), pedaling, 180)
  expect luggage.stance() == :luggage
  pulled = ridden(luggage, Controls { burst: true }, 30)
  expect holds(pulled) == (20, 0, 0) and pulled.motion.bike.bend == 0.0 and pulled.slide is none
}

test "a burst lasts three quarters of a second, and holding the key doesn't stretch it" {
  start = at_row(17, 80.0, (100, 100, 100))
  expect ridden(start, Controls { burst: true }, 90).legs.is_bursting()
  expect not ridden(start, Controls { burst: true }, 91).legs.is_bursting()
  expect ridden(start, Controls { burst: true }, 262).legs.is_bursting()
}

test "the train leaves on the tick" {
  start = at_row(17, 80.0, (100, 100, 100))
  expect ridden(start, Controls {}, 1199).outcome() == :riding
  expect ridden(start, Controls {}, 1200).outcome() == :missed
}

test "a bicycle that comes undone in an alley stays hinged until there's room to fold" {
  alley = """
    ===D===
    ,,,,,,,
    ,,,,,,,
    ,,,,,,,
    ###,###
    ###,###
    ###,###
    ###,###
    """

  undone = Latches { frame: :open, stem: :open, seat: :open }
  start = Ride.start(Frozen.of(Town(alley, 80.0)), center_of(3, 6), -pi / 2.0, undone, 10)
    else panic("there's no room to start")
  expect ridden(start, pedaling, 60).stance() == :hinged
  expect ridden(start, pedaling, 240).motion.bike.is_folded()
}

// Pedals from rest into a house and presses on, and returns what happened and the holds it left.
fn rammed(run_up: F64, latches: Latches = tight) -> (List<Event>, (Int, Int, Int)) {
  var ride = facing_house(run_up, latches: latches)
  events = events_of(edit ride, pedaling, 480)
  (events, holds(ride))
}

test "a square hit at 553 is one crash of 18" {
  expect rammed(each(249.0, 250.0)) == ([Event.crash(18)], (91, 91, 91))
}

test "a square hit at top speed is one crash of 25" {
  expect rammed(each(595.0, 598.0, 601.0)) == ([Event.crash(25)], (88, 88, 88))
}

test "a square hit at top speed opens a frame that a burst has shut" {
  loose = Latches { ..tight, frame: shut_with(20) }
  expect rammed(each(595.0, 598.0, 601.0), latches: loose)
    == ([Event.crash(25), :opened("Frame")], (0, 88, 88))
}

test "a square hit at 408 is a crash of 11, and one at 496 is a crash of 15" {
  expect rammed(137.0) == ([Event.crash(11)], (95, 95, 95))
  expect rammed(202.0) == ([Event.crash(15)], (93, 93, 93))
}

// The first hits at 346. The others hit at 398, and one more tick of pedaling would make that 403.
test "a square hit slower than 400 is no crash" {
  expect rammed(each(100.0, 129.5, 131.0, 132.5)) == (List<Event>(), (100, 100, 100))
}

test "luggage that slides square into the train's side crashes, and its fold is no longer ideal" {
  var ride = at_row(7, 80.0, (9, 9, 9), off_center: 240.0, behind: F64(each(43..53)))
  while ride.motion.bike.hinge.y > 20.0 { ride.step(pedaling) }
  expect ride.motion.bike.is_folded() and 550.0 < ride.motion.speed < 560.0
  expect ride.slide is not none
  expect events_of(edit ride, pedaling, 240) == [Event.crash(18)] and ride.slide is none
}

test "a wall that's met at a shallow slant turns the bicycle along it, with no crash and no wear" {
  var ride = aimed_at(yard(:house), house_front, 600.0, tight, slant: pi / 2.0 - 0.4)
  expect events_of(edit ride, pedaling, 240).is_empty() and holds(ride) == (100, 100, 100)
  expect ride.motion.course.abs() < 0.15 and ride.motion.speed > 650.0
}
