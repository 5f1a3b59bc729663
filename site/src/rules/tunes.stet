// What each thing sounds like, as notes for sound.stet to play.
import ./events { Event }
import ./latch { LatchKind }
import ./ride { Ride }

pub type Voice = soft | hollow | harsh

// The pitch slides from `from` to `to`, in hertz. Times are in seconds.
pub data Note { voice: Voice, from: F64, to: F64, length: F64, volume: F64, delay: F64 = 0.0 }

pub fn notes_for(event: Event, ride: Ride) -> List<Note> {
  match event {
    :bump(jolt) => [slide(:soft, 150.0, 45.0, 0.14, 0.1 + F64(jolt) / 120.0)]
    :bounce(jolt) => [
      slide(:soft, 110.0, 440.0, 0.1, 0.1 + F64(jolt) / 200.0),
      Note { ..slide(:soft, 440.0, 180.0, 0.3, 0.1 + F64(jolt) / 200.0), delay: 0.07 },
    ]
    :crash(_) => [slide(:harsh, 120.0, 40.0, 0.2, 0.12), slide(:soft, 90.0, 35.0, 0.25, 0.4)]
    :opened(_) => [
      slide(:hollow, 1500.0, 900.0, 0.04, 0.06),
      slide(:soft, 220.0, 760.0, 0.26, 0.16),
    ]
    :relatched => chime([1400.0, 2100.0], 0.045, 0.07)
    :burst => [slide(:harsh, 70.0, 260.0, 0.45, 0.04)]
    :boarded if ride.is_ideal() => chime([523.3, 659.3, 784.0, 1046.5, 1318.5, 1568.0], 0.09, 0.7)
    :boarded => chime([784.0, 622.3], 0.28, 0.8)
    :missed => chime([311.1, 293.7, 277.2, 261.6], 0.22, 0.45)
  }
}

// Each latch rattles at a pitch of its own, and with its own number of ticks between clicks, so
// that they can be told apart.
table rattle_of(kind: LatchKind) -> (F64, Int) {
  :frame => (900.0, 13)
  :stem  => (1550.0, 11)
  :seat  => (2200.0, 9)
}

pub fn rattles(ride: Ride) -> List<Note> {
  var notes = List<Note>()
  if ride.outcome() != :riding { return notes }

  for kind in LatchKind.all {
    (pitch, ticks_apart) = rattle_of(kind)
    if ride.latches.get(kind).is_rattling() and ride.ticks_left % ticks_apart == 0 {
      notes.push(
        slide(:hollow, pitch, pitch * 0.6, 0.02, 0.006 + ride.motion.speed.abs() / 45000.0)
      )
    }
  }

  notes
}

fn slide(voice: Voice, from: F64, to: F64, length: F64, volume: F64) -> Note {
  Note { voice, from, to, length, volume }
}

fn chime(pitches: [F64], gap: F64, length: F64) -> List<Note> {
  List.filled_by(pitches.size, i => Note {
    ..slide(:soft, pitches[i], pitches[i], length, 0.14),
    delay: gap * F64(i),
  })
}
