// The stars that a ride earns, and the best of each day.
import json { Json }
import ./clock { seconds_text, tenths_shown, ticks_per_second }
import ./days { Day }
import ./ride { Ride }

// A train that was caught.
pub data Catch { ticks_to_spare: u16, is_ideal: Bool }

pub fn catch_of(ride: Ride) -> Catch? {
  claim (result is none) == (ride.outcome() != :boarded)
  claim if result is some(caught) {
    caught.ticks_to_spare == ride.ticks_left and caught.is_ideal == ride.is_ideal()
  }

  if ride.outcome() != :boarded { return none }
  Catch { ticks_to_spare: u16(ride.ticks_left), is_ideal: ride.is_ideal() }
}

pub type Star = caught | brisk | ideal

pub fn has_star(day: Day, caught: Catch?, star: Star) -> Bool {
  claim if star == :caught { result == (caught is not none) }
  claim if star == :ideal { result == (caught is some(best) and best.is_ideal) }
  claim if star == :brisk {
    result == (caught is some(best) and best.ticks_to_spare / 120 >= day.brisk)
  }

  some(best) = caught else return false
  match star {
    :caught => true
    :brisk => is_brisk(day, best.ticks_to_spare)
    :ideal => best.is_ideal
  }
}

fn is_brisk(day: Day, ticks_to_spare: u16) -> Bool {
  ticks_to_spare >= Int(day.brisk) * ticks_per_second
}

// The second star is won exactly when the time that the player is shown is enough for it.
pub proof fn shown_time_decides_star(day: Day, caught: Catch) {
  claim has_star(day, caught, :brisk) == (tenths_shown(caught.ticks_to_spare) >= 10 * day.brisk)
}

// What's kept of a day. `ticks_to_spare` is its quickest catch's, and `ideal_ticks_to_spare` is its
// quickest ideal fold's. Older logbooks don't have the second, so the first stands in for it.
pub data Entry { ticks_to_spare: u16, is_ideal: Bool, ideal_ticks_to_spare: u16? = none }
  where ideal_ticks_to_spare is not some(ticks) or (is_ideal and ticks <= ticks_to_spare)

Entry is Json

// The keys are the days' names.
pub data Logbook { days: Map<Text, Entry> = Map() }
pub Logbook is Json

// The day's quickest ideal fold, or else its quickest catch.
pub fn Logbook.best(self, day: Day) -> Catch? {
  // A day that an older version saved keeps its time, as an ideal fold's if it has had one.
  claim if @days.get(day.name) is some(saved) and saved.ideal_ticks_to_spare is none {
    result == Catch { ticks_to_spare: saved.ticks_to_spare, is_ideal: saved.is_ideal }
  }

  entry = try @days.get(day.name)
  Catch {
    ticks_to_spare: entry.ideal_ticks_to_spare else entry.ticks_to_spare,
    is_ideal: entry.is_ideal,
  }
}

// The ticks that the day's quickest catch had to spare, however it ended.
fn Logbook.most_to_spare(self, day: Day) -> u16? { @days.get(day.name)?.ticks_to_spare }

// The second star goes by the quickest catch and not the best, or a slow ideal fold would take it
// away.
pub fn Logbook.has_earned(self, day: Day, star: Star) -> Bool {
  // A day never lacks a star that its best ride would have.
  claim result or not has_star(day, @best(day), star)

  // It has just the stars that its saved entry shows, whichever version saved it.
  claim result
    == (@days.get(day.name) is some(saved) and match star {
      :caught => true
      :brisk => saved.ticks_to_spare / 120 >= day.brisk
      :ideal => saved.is_ideal
    })

  if star != :brisk { return has_star(day, @best(day), star) }
  @most_to_spare(day) is some(ticks) and is_brisk(day, ticks)
}

pub fn Logbook.enter(edit self, day: Day, caught: Catch) {
  // No star is ever lost, and none is given that wasn't earned.
  claim every star: Star {
    @has_earned(day, star) == ((old self).has_earned(day, star) or has_star(day, caught, star))
  }

  // The quickest catch is the better of the old one and this one.
  spec record = (old self).most_to_spare(day) else 0
  claim @most_to_spare(day) == max(record, caught.ticks_to_spare)

  // An ideal fold outranks any other ride, and otherwise the quicker one is the best.
  spec held = (old self).best(day) else caught
  spec is_quicker = caught.ticks_to_spare > held.ticks_to_spare
  spec is_better = if caught.is_ideal == held.is_ideal { is_quicker } else { caught.is_ideal }
  claim @best(day) == if is_better { caught } else { held }

  claim every other: Day {
    other == day or @days.get(other.name) == (old @days).get(other.name)
  }

  most_to_spare = max(@most_to_spare(day) else 0, caught.ticks_to_spare)
  rival = @best(day) else caught
  best = if rank(caught) > rank(rival) { caught } else { rival }
  @days[day.name] = Entry {
    ticks_to_spare: most_to_spare,
    is_ideal: best.is_ideal,
    ideal_ticks_to_spare: if best.is_ideal { best.ticks_to_spare } else { none },
  }
}

fn rank(caught: Catch) -> (Bool, u16) { (caught.is_ideal, caught.ticks_to_spare) }

// A day's best after any rides on any days, in words that no order comes into. The page never runs
// this.
pub fn best_after(rides: [(Day, Catch)], day: Day) -> Catch? {
  claim is_best_of(result, rides, day)

  var logbook = Logbook {}
  for at, (ridden, caught) in rides {
    invariant is_best_of(logbook.best(day), rides[..at], day)

    logbook.enter(ridden, caught)
  }

  logbook.best(day)
}

// The best is one of the day's own rides. It's an ideal fold if any was, and no ride of its kind
// was quicker.
spec fn is_best_of(best: Catch?, rides: [(Day, Catch)], day: Day) -> Bool {
  some(held) = best else return every ride in rides { ride.0 != day }
  rides.has((day, held)) and every ride in rides {
    if ride.0 == day and (ride.1.is_ideal or not held.is_ideal) {
      ride.1.is_ideal == held.is_ideal and ride.1.ticks_to_spare <= held.ticks_to_spare
    }
  }
}

// What the result card says of a catch that has been entered.
pub fn Logbook.times_text(self, day: Day, caught: Catch) -> Text {
  spare = "{seconds_text(caught.ticks_to_spare)} seconds to spare."
  best = @best(day) else return spare
  title = if best.is_ideal { "Your best perfect fold" } else { "Your best" }
  "{spare} {title} is {seconds_text(best.ticks_to_spare)}."
}

// The first day whose train hasn't been caught, or else Monday.
pub fn Logbook.next_day(self) -> Day { Day.all.first_where(day => @best(day) is none) else :monday }
