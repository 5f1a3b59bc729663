// Helpers for tests that ride into things, across a paved yard that has no bumps of its own.
import math { pi }
import ../handling { Latches }
import ../ride { Ride }
import ../tiles { Tile }
import ../town { Town }
import ../vector { Vector, direction, point }
import ./riding { started, tight }

// How far the front of a straight bicycle's tire is from its hinge.
const nose = 138.0

// Starts with the front tire `run_up` short of a target. A slant of 0 is straight up the map.
pub fn aimed_at(
  town: Town,
  target: Vector,
  run_up: F64,
  latches: Latches,
  slant: F64 = 0.0,
) -> Ride {
  course = slant - pi / 2.0
  started(Frozen.of(town), target - direction(course) * (nose + run_up), course, latches)
}

// A yard with a run of one tile across the middle of row 10, which goes from 1200 to 1320.
pub fn yard(tile: Tile, length: Int = 27) -> Town {
  side = ",".repeat((27 - length) / 2)
  paving = ("\n" + ",".repeat(27)).repeat(9)
  run = "{Char(tile.symbol)}".repeat(length)
  Town("D{"=".repeat(26)}{paving}\n{side}{run}{side}{paving}", 80.0)
}

// The houses' eaves stick out 11 past their row.
pub const house_front = point(1620.0, 1331.0)

pub fn facing_house(run_up: F64, latches: Latches = tight) -> Ride {
  aimed_at(yard(:house), house_front, run_up, latches)
}
