// Helpers for tests that ride from one kind of ground onto another.
import ../handling { Latches }
import ../ride { Ride }
import ../town { Town }
import ../vector { point }
import ./riding { tight }
import ./yard { aimed_at }

// The top of the map is one tile and the bottom is another. They meet at y = 1200.
pub fn split_town(top: Str, bottom: Str) -> Town {
  Town("D==" + "\n{top.repeat(3)}".repeat(9) + "\n{bottom.repeat(3)}".repeat(10), 80.0)
}

// Faces up the map, with the line 92 behind the front axle.
pub fn past_the_line(top: Str, bottom: Str, latches: Latches = tight) -> Ride {
  aimed_at(split_town(top, bottom), point(180.0, 1070.0), 0.0, latches)
}
