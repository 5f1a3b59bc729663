import ./days { Day }
import ./handling { Controls }
import ./runway { at_row }
import ./yard { events_of }

test "two curbs open Monday's frame, and a burst shuts it" {
  var ride = Day.monday.ride(), events = List<Event>()
  for tick in 0..420 {
    before = copy ride
    ride.step(Controls { pedal: true, burst: tick == 380 })
    events.extend(events_between(before, ride))
  }

  expect events == [Event.bump(28), :bump(28), :opened("Frame"), :burst, :relatched]
}

test "a latch that opens is called by its own name" {
  (holds, name) = each(((9, 100, 100), "Frame"), ((100, 9, 100), "Stem"), ((100, 100, 9), "Seat"))
  var ride = at_row(17, 80.0, holds)
  expect events_of(edit ride, Controls { pedal: true }, 170) == [Event.bump(28), :opened(name)]
}

test "a missed train is reported once" {
  var ride = Day.monday.ride(), events = List<Event>()
  for _ in 0..6010 {
    before = copy ride
    ride.step(Controls {})
    events.extend(events_between(before, ride))
  }

  expect events == [Event.missed]
}
