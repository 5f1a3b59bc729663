// What happened in a tick, for the page to show and sound.
import ./latch { Jolt }
import ./ride { Ride }

pub type Event =
  | bump(Jolt)
  | bounce(Jolt)
  | crash(Jolt)
  | opened(name: Text)
  | relatched
  | burst
  | boarded
  | missed

pub fn events_between(before: Ride, after: Ride) -> List<Event> {
  var events = List<Event>()
  if before.outcome() != :riding { return events }

  if after.jolt > 0 { events.push(jolt_event(after)) }

  (was, now) = (before.latches, after.latches)
  for (name, then, latch) in [
    ("Frame", was.frame, now.frame),
    ("Stem", was.stem, now.stem),
    ("Seat", was.seat, now.seat),
  ] {
    if latch.is_open() and not then.is_open() { events.push(:opened(name)) }
    if then.is_open() and not latch.is_open() { events.push(:relatched) }
  }

  if after.legs.is_bursting() and not before.legs.is_bursting() { events.push(:burst) }
  if after.outcome() == :boarded { events.push(:boarded) }
  if after.outcome() == :missed { events.push(:missed) }
  events
}

// A tick has one jolt, which is called a bounce unless there was a crash or a harder bump.
fn jolt_event(ride: Ride) -> Event {
  if ride.has_crashed { return :crash(ride.jolt) }
  if ride.bounce == ride.jolt { :bounce(ride.jolt) } else { :bump(ride.jolt) }
}
