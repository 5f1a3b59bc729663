// The game's time, which passes in ticks, and how it's written.

pub const ticks_per_second = 120

// A tick's length in seconds.
pub const tick = 1.0 / F64(ticks_per_second)

// The tenths of a second that are shown for a time. They're rounded down, as a star's seconds are.
pub fn tenths_shown(ticks: Int) -> Int {
  // A clock shows 0.0 only when time has run out, and is never out by as much as a tenth.
  claim if ticks >= 0 {
    (result == 0) == (ticks == 0) and (result * 12 - ticks).abs() < 12
  }

  if ticks == 0 { 0 } else { max(ticks / (ticks_per_second / 10), 1) }
}

pub fn seconds_text(ticks: Int) -> Text {
  tenths = tenths_shown(ticks)
  "{tenths / 10}.{tenths % 10}"
}

expect seconds_text(0) == "0.0" and seconds_text(1) == "0.1" and seconds_text(6000) == "50.0"
