import ./days { Day }
import ./handling { Controls }

test "two curbs open Monday's frame, and a burst shuts it" {
  var ride = Day.monday.ride(), events = List<Event>()
  for tick in 0..420 {
    before = copy ride
    ride.step(Controls { pedal: true, burst: tick == 380 })
    events.extend(events_between(before, ride))
  }

  expect events == [Event.bump(28), :bump(28), :opened("Frame"), :burst, :relatched]
}

test "a missed train is reported once" {
  var ride = Day.monday.ride(), events = List<Event>()
  for _ in 0..6010 {
    before = copy ride
    ride.step(Controls {})
    events.extend(events_between(before, ride))
  }

  expect events == [Event.missed]
}
