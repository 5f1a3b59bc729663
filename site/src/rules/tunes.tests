import ./days { Day }
import ./handling { Controls }

test "a latch is heard from when it's worn loose until it opens, and at no other time" {
  var ride = Day.monday.ride(), heard = 0
  for _ in 0..400 {
    ride.step(Controls { pedal: true })
    if not rattles(ride).is_empty() {
      expect ride.latches.frame.hold() == 26
      heard += 1
    }
  }

  // It's 103 ticks from the first curb to the second, and the frame ticks at every 13th.
  expect heard == 8 and ride.latches.frame.is_open()
}
