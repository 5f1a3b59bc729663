import ./days { Day }
import ./handling { Controls }
import ./helpers/runway { at_row }
import ./latch { Hold }

test "a latch is heard from when it's worn loose until it opens, and at no other time" {
  var ride = Day.monday.ride(), heard = 0
  for _ in 0..400 {
    ride.step(Controls { pedal: true })
    if not rattles(ride).is_empty() {
      expect ride.latches.frame.hold() == 26
      heard += 1
    }
  }

  // It's 103 ticks from the first curb to the second, and the frame ticks at every 13th.
  expect heard == 8 and ride.latches.frame.is_open()
}

// The pitches that are heard in half a second of standing still, which is the shortest warning.
fn pitches_heard(frame: Hold, stem: Hold, seat: Hold) -> List<F64> {
  var ride = at_row(17, 80.0, (frame, stem, seat)), pitches = List<F64>()
  for _ in 0..60 {
    ride.step(Controls {})
    for note in rattles(ride) {
      if note.volume > 0.005 and not pitches.has(note.from) { pitches.push(note.from) }
    }
  }

  pitches
}

test "each latch rattles aloud at a pitch of its own, as soon as a jolt could open it" {
  expect pitches_heard(40, 40, 40).is_empty()
  expect pitches_heard(39, 40, 40) == [900.0]
  expect pitches_heard(40, 39, 40) == [1550.0]
  expect pitches_heard(40, 40, 39) == [2200.0]
  expect pitches_heard(39, 39, 39).size == 3
}

test "a bounce is heard, and shares no note's pitches with a bump or a crash" {
  ride = Day.monday.ride()
  notes = notes_for(:bounce(each(1, 40)), ride)
  expect notes.any(note => note.volume >= 0.1)
  for other in notes_for(:bump(20), ride) + notes_for(:crash(20), ride) {
    expect notes.all(note => (note.from, note.to) != (other.from, other.to))
  }
}
