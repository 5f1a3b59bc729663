// What happened in a tick, for the page to show and sound.
import ./latch { Jolt, LatchKind }
import ./ride { Ride }

pub type Event =
  | bump(Jolt)
  | bounce(Jolt)
  | crash(Jolt)
  | opened(LatchKind)
  | relatched
  | burst
  | boarded
  | missed

pub fn events_between(before: Ride, after: Ride) -> List<Event> {
  var events = List<Event>()
  if before.outcome() != :riding { return events }

  if after.jolt > 0 { events.push(jolt_event(after)) }

  for kind in LatchKind.all {
    (was_open, is_open) = (before.latches.get(kind).is_open(), after.latches.get(kind).is_open())
    if is_open and not was_open { events.push(:opened(kind)) }
    if was_open and not is_open { events.push(:relatched) }
  }

  if after.legs.is_bursting() and not before.legs.is_bursting() { events.push(:burst) }
  if after.outcome() == :boarded { events.push(:boarded) }
  if after.outcome() == :missed { events.push(:missed) }
  events
}

// A tick has one jolt, which is called a bounce unless there was a crash or a harder bump.
fn jolt_event(ride: Ride) -> Event {
  if ride.has_crashed { return :crash(ride.jolt) }
  if ride.bounce == ride.jolt { :bounce(ride.jolt) } else { :bump(ride.jolt) }
}
