// The rules of latches and bounces as a player would put them, proved for whole rides. The page
// never runs this.
import ./clock { ticks_per_second }
import ./days { Day }
import ./handling { Controls }
import ./latch { Latch }
import ./ride { Ride, latches_in_a_tick }

// All that a player can do in a tick. A pause or a canceled touch may interrupt them just before
// it.
pub data Input { controls: Controls, is_interrupted: Bool }

fn latches_of(ride: Ride) -> [Latch; 3] {
  [ride.latches.frame, ride.latches.stem, ride.latches.seat]
}

// On any day and however it's ridden, no latch opens by surprise: it has been shown as rattling for
// the last half second, and the jolt is more than the hold that was shown. The watcher counts for
// itself, and doesn't trust the count that a latch keeps.
pub fn is_never_surprised(day: Day, inputs: [Input]) -> Bool {
  claim result

  var ride = day.ride(), ticks_seen = [0, 0, 0]
  for input in inputs {
    invariant every i in 0..3 { latches_of(ride)[i].rattled() <= ticks_seen[i] }

    if ride.outcome() != :riding { break }
    before = latches_of(ride)
    if input.is_interrupted { ride.drop_wind_up() }
    proof latches_in_a_tick(ride, input.controls)
    ride.step(input.controls)
    for i, latch in before {
      has_opened = latch.state() != :open and latches_of(ride)[i].state() == :open
      was_warned = ticks_seen[i] >= ticks_per_second / 2 and ride.jolt > latch.hold()
      if has_opened and not was_warned { return false }
      ticks_seen[i] = if latch.state() == :rattling { ticks_seen[i] + 1 } else { 0 }
    }
  }

  true
}

// On any day and however it's ridden, a bounce comes just when a wind-up is let go, once, and with
// the strength that was wound up. The watcher counts the ticks of the wind-up and the wait itself.
pub fn bounces_as_wound(day: Day, inputs: [Input]) -> Bool {
  claim result

  var ride = day.ride(), wound = 0, wait = 0
  for input in inputs {
    invariant match ride.wind_up {
      :ready => wound == 0 and wait == 0
      :winding(ticks) => ticks == min(wound, 80) and wait == 0
      :waiting(left) => wound == 0 and left == wait
    }

    if ride.outcome() != :riding { break }
    if input.is_interrupted {
      ride.drop_wind_up()
      wound = 0
    }

    is_bursting = ride.legs.after(input.controls.burst).is_bursting()
    was_wheel_up = ride.motion.bike.is_front_wheel_up()
    ride.step(input.controls)
    is_barred = wait > 0 or is_bursting or was_wheel_up or ride.motion.bike.is_front_wheel_up()

    due = if is_barred or input.controls.bounce { 0 } else { min(wound / 2, 40) }
    if ride.bounce != due or ride.jolt < due { return false }
    wound = if input.controls.bounce and not is_barred { wound + 1 } else { 0 }
    wait = if due > 0 { 60 } else { max(wait - 1, 0) }
  }

  true
}
