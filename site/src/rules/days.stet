// The five commutes. Their maps are in ../maps, and tiles.stet has the key to them.
import ./handling { Latches }
import ./latch { Hold, shut_with }
import ./ride { Ride }
import ./route { Route }
import ./town { Town }

// `brisk` is how many seconds there have to be left for the second star.
pub table Day | label: Str | title: Str     | door_width: F64 | seconds: u8 | brisk: u8 {
  monday      | "Monday"   | "Hinge Street" | 96.0            | 50          | 20
}

const monday_map: Str = embed "../maps/monday.txt"

table map(day: Day) -> Str { :monday => monday_map }

// The holds that the frame, the stem and the seat start with.
table holds(day: Day) -> (Hold, Hold, Hold) { :monday => (40, 75, 100) }

// The column and row of each turn.
fn turns(day: Day) -> List<(Int, Int)> {
  match day {
    :monday => [(2, 25), (30, 25), (30, 18), (34, 18), (34, 12), (8, 12), (8, -3)]
  }
}

pub fn Day.route(self) -> Route {
  Route { points: turns(self).map(((x, y)) => town.center_of(x, y)) }
}

pub fn Day.town(self) -> Frozen<Town> { Frozen.of(Town(map(self), @door_width)) }

pub fn Day.ride(self) -> Ride {
  (frame, stem, seat) = holds(self)
  latches = Latches { frame: shut_with(frame), stem: shut_with(stem), seat: shut_with(seat) }
  route = @route()
  Ride.start(@town(), route.points[0], route.course(0), latches, @seconds)
    else panic("there's no room at the start of the route")
}
