// Rides from one kind of ground onto another, with the jolts worked out by hand.
import ./events { Event }
import ./handling { Controls, Latches }
import ./helpers/border { past_the_line, split_town }
import ./helpers/riding { all_open, events_of, tight }
import ./helpers/yard { aimed_at }
import ./vector { point }

// Pedals up to top speed, and returns what happens as the front wheel crosses the line.
fn jolts_pedaling(from: Str, to: Str) -> List<Event> {
  var ride = aimed_at(split_town(to, from), point(180.0, 1200.0), 800.0, tight)
  while ride.motion.bike.front_axle().y > 1230.0 { ride.step(Controls { pedal: true }) }
  events_of(edit ride, Controls { pedal: true }, 20)
}

// Top speed is 700, or 490 on a lawn.
test jolts_pedaling {
  ".", "," => [Event.bump(28)]
  ",", "." => [Event.bump(28)]
  ".", ";" => [Event.bump(28)]
  ";", "." => [Event.bump(20)]
  ",", ":" => [Event.bump(8)]
  ":", ":" => [Event.bump(8)]
  "=", "!" => [Event.bump(39)]
  ",", ";" => []
  ";", ";" => []
  ";", "," => []
  ":", "," => []
  ",", "=" => []
  "!", "=" => []
  "!", "!" => []
  ".", "-" => []
}

fn jolts_backing(from: Str, to: Str) -> List<Event> {
  var ride = past_the_line(from, to)
  events_of(edit ride, Controls { brake: true }, 90)
}

// The bicycle backs up at 200.
test jolts_backing {
  ".", "," => [Event.bump(8)]
  ",", "." => [Event.bump(8)]
  ",", ":" => [Event.bump(2)]
  "=", "!" => [Event.bump(11)]
  ",", ";" => []
}

test "backing over a curb wears every latch, and opens one that it beats" {
  loose = Latches { ..tight, stem: :shut(7, 60) }
  var ride = past_the_line(".", ",", latches: loose)
  expect events_of(edit ride, Controls { brake: true }, 90) == [Event.bump(8), :opened(:stem)]
  expect ride.latches.frame.hold() == 96 and ride.latches.seat.hold() == 96
}

test "luggage has its front wheel up, and is scooted over a curb without a jolt" {
  var ride = aimed_at(split_town(".", ","), point(180.0, 1200.0), 50.0, all_open)
  expect events_of(edit ride, Controls { pedal: true }, 360).is_empty()
  expect ride.motion.bike.hinge.y < 1100.0
}
