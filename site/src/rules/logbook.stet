// The stars that a ride earns, and the best of each day.
import json { Json }
import ./advice { tenths_shown }
import ./days { Day }
import ./latch { ticks_per_second }
import ./ride { Ride }

// A train that was caught. As a day's best, its two halves may come from different rides.
pub data Catch { ticks_to_spare: u16, is_ideal: Bool }
Catch is Json

pub fn catch_of(ride: Ride) -> Catch? {
  claim (result is none) == (ride.outcome() != :boarded)
  claim if result is some(caught) {
    caught.ticks_to_spare == ride.ticks_left and caught.is_ideal == ride.is_ideal()
  }

  if ride.outcome() != :boarded { return none }
  Catch { ticks_to_spare: u16(ride.ticks_left), is_ideal: ride.is_ideal() }
}

pub type Star = caught | brisk | ideal

pub fn has_star(day: Day, caught: Catch?, star: Star) -> Bool {
  claim if star == :caught { result == (caught is not none) }
  claim if star == :ideal { result == (caught is some(best) and best.is_ideal) }
  claim if star == :brisk {
    result == (caught is some(best) and best.ticks_to_spare / 120 >= day.brisk)
  }

  some(best) = caught else return false
  match star {
    :caught => true
    :brisk => best.ticks_to_spare >= Int(day.brisk) * ticks_per_second
    :ideal => best.is_ideal
  }
}

// The second star is won exactly when the time that the player is shown is enough for it.
pub proof fn shown_time_decides_star(day: Day, caught: Catch) {
  claim has_star(day, caught, :brisk) == (tenths_shown(caught.ticks_to_spare) >= 10 * day.brisk)
}

// The keys are the days' names.
pub data Logbook { days: Map<Text, Catch> = Map() }
pub Logbook is Json

pub fn Logbook.best(self, day: Day) -> Catch? { @days.get(day.name) }

pub fn Logbook.enter(edit self, day: Day, caught: Catch) {
  // No star is ever lost, and none is given that wasn't earned.
  claim every star: Star {
    has_star(day, @best(day), star)
      == (has_star(day, (old self).best(day), star) or has_star(day, caught, star))
  }

  // The best time is the better of the old one and this one.
  spec record = (old self).best(day)?.ticks_to_spare else 0
  claim @best(day) is some(best) and best.ticks_to_spare == max(record, caught.ticks_to_spare)

  claim every other: Day { other == day or @best(other) == (old self).best(other) }

  before = @best(day) else caught
  @days[day.name] = Catch {
    ticks_to_spare: max(before.ticks_to_spare, caught.ticks_to_spare),
    is_ideal: before.is_ideal or caught.is_ideal,
  }
}

// The first day whose train hasn't been caught, or else Monday.
pub fn Logbook.next_day(self) -> Day { Day.all.first_where(day => @best(day) is none) else :monday }
