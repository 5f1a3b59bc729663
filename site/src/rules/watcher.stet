// The latch rule as a player would put it, proved for whole rides. The page never runs this.
import ./days { Day }
import ./handling { Controls }
import ./latch { Latch, ticks_per_second }
import ./ride { Ride }

fn latches_of(ride: Ride) -> [Latch; 3] {
  [ride.latches.frame, ride.latches.stem, ride.latches.seat]
}

// On any day and however it's ridden, no latch opens by surprise: it has been shown as rattling for
// the last half second, and the jolt is more than the hold that was shown. The watcher counts for
// itself, and doesn't trust the count that a latch keeps.
pub fn is_never_surprised(day: Day, inputs: [Controls]) -> Bool {
  claim result

  var ride = day.ride(), ticks_seen = [0, 0, 0]
  for controls in inputs {
    invariant every i in 0..3 { latches_of(ride)[i].rattled() <= ticks_seen[i] }

    if ride.outcome() != :riding { break }
    before = latches_of(ride)
    ride.step(controls)
    for i, latch in before {
      has_opened = latch.state() != :open and latches_of(ride)[i].state() == :open
      was_warned = ticks_seen[i] >= ticks_per_second / 2 and ride.jolt > latch.hold()
      if has_opened and not was_warned { return false }
      ticks_seen[i] = if latch.state() == :rattling { ticks_seen[i] + 1 } else { 0 }
    }
  }

  true
}
