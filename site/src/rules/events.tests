import ./days { Day }
import ./handling { Controls }
import ./helpers/riding { coasting, events_of, launched, pedaling, ridden, winding }
import ./helpers/runway { at_row }
import ./helpers/yard { facing_house }

test "two curbs open Monday's frame, and a burst shuts it" {
  var ride = Day.monday.ride()
  expect events_of(edit ride, pedaling, 380) == [Event.bump(28), :bump(28), :opened(:frame)]
  expect events_of(edit ride, Controls { pedal: true, burst: true }, 1) == [Event.burst]
  expect events_of(edit ride, pedaling, 39) == [Event.relatched]
}

test "a latch that opens is called by its own name" {
  (holds, kind, label) = each(
    ((9, 100, 100), LatchKind.frame, "Frame"),
    ((100, 9, 100), LatchKind.stem, "Stem"),
    ((100, 100, 9), LatchKind.seat, "Seat"),
  )
  var ride = at_row(17, 80.0, holds)
  expect events_of(edit ride, pedaling, 170) == [Event.bump(28), :opened(kind)]
  expect kind.label == label
}

test "a missed train is reported once" {
  var ride = Day.monday.ride()
  expect events_of(edit ride, coasting, 6010) == [Event.missed]
}

// Winds up at rest, and returns what happens in the tick of letting go, at top speed.
fn on_letting_go(start: Ride, strength: Int) -> List<Event> {
  var ride = launched(ridden(start, winding, 2 * strength), 700.0, 0.0)
  events_of(edit ride, pedaling, 1)
}

// The front wheel is 2 short of a curb.
test "a bounce that shares its tick with a curb is called a bounce unless the curb is harder" {
  (strength, event) = each((27, Event.bump(28)), (28, Event.bounce(28)), (29, Event.bounce(29)))
  expect on_letting_go(at_row(12, 80.0, (100, 100, 100), behind: 42.0), strength) == [event]
}

test "a bounce that shares its tick with a crash is called a crash, with the harder jolt" {
  (strength, jolt) = each((10, 25), (40, 40))
  expect on_letting_go(facing_house(2.0), strength) == [Event.crash(jolt)]
}
