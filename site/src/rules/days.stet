// The five commutes. Their maps are in ../maps, and tiles.stet has the key to them.
import ./handling { Latches }
import ./latch { Hold, shut_with }
import ./ride { Ride }
import ./route { Route }
import ./town { Town }
import ./vector { Vector }

// `brisk` is how many seconds there have to be left for the second star.
pub table Day | label: Str  | title: Str           | door_width: F64 | seconds: u8 | brisk: u8 {
  monday      | "Monday"    | "Hinge Street"       | 96.0            | 50          | 27
  tuesday     | "Tuesday"   | "The Hedge Maze"     | 84.0            | 50          | 24
  wednesday   | "Wednesday" | "Market Day"         | 82.0            | 50          | 23
  thursday    | "Thursday"  | "The Towpath"        | 76.0            | 55          | 26
  friday      | "Friday"    | "The Long Way Round" | 72.0            | 60          | 24
}

// The door gets narrower through the week.
claim every day: Day {
  if day.next() is some(next) { next.door_width < day.door_width }
}

const monday_map: Str = embed "../maps/monday.txt"
const tuesday_map: Str = embed "../maps/tuesday.txt"
const wednesday_map: Str = embed "../maps/wednesday.txt"
const thursday_map: Str = embed "../maps/thursday.txt"
const friday_map: Str = embed "../maps/friday.txt"

table map(day: Day) -> Str {
  :monday    => monday_map
  :tuesday   => tuesday_map
  :wednesday => wednesday_map
  :thursday  => thursday_map
  :friday    => friday_map
}

// The holds that the frame, the stem and the seat start with.
table holds(day: Day) -> (Hold, Hold, Hold) {
  :monday    => (40, 75, 100)
  :tuesday   => (45, 55, 85)
  :wednesday => (40, 92, 88)
  :thursday  => (55, 80, 90)
  :friday    => (40, 100, 100)
}

// The column and row of the start and of each turn. From the last, it's straight up to the door.
fn turns(day: Day) -> List<(Int, Int)> {
  match day {
    :monday => [(2, 25), (30, 25), (30, 18), (34, 18), (34, 12), (8, 12)]
    :tuesday => [
      (37, 31), (9, 31), (9, 21), (19, 21), (19, 26), (23, 26), (23, 22), (27, 22),
      (27, 18), (21, 18), (21, 12), (31, 12),
    ]
    :wednesday => [
      (3, 31), (3, 14), (11, 14), (11, 22), (18, 22), (18, 15), (24, 15), (24, 22),
      (30, 22), (30, 27), (36, 27),
    ]
    :thursday => [
      (2, 32), (42, 32), (42, 28), (46, 28), (46, 26), (42, 26), (42, 22), (5, 22),
      (5, 18), (13, 18), (13, 16), (10, 16), (10, 14), (8, 14),
    ]
    :friday => [
      (45, 37), (18, 37), (18, 31), (13, 31), (13, 35), (9, 35), (9, 31), (5, 31),
      (5, 26), (40, 26), (40, 19), (44, 19), (44, 17), (37, 17), (37, 14), (33, 14),
      (33, 12), (30, 12), (30, 14), (24, 14),
    ]
  }
}

pub fn Day.route(self) -> Route {
  var points = turns(self).map(((column, row)) => town.center_of(column, row))
  points.push(Vector { ..points[points.size - 1], y: -200.0 })
  Route { points }
}

// The day after, or none after Friday.
pub fn Day.next(self) -> Day? {
  claim if result is some(next) { Int(next) == Int(self) + 1 } else { self == :friday }

  Day.all.get(Int(self) + 1)
}

pub fn Day.town(self) -> Frozen<Town> { Frozen.of(Town(map(self), @door_width)) }

pub fn Day.ride(self) -> Ride {
  (frame, stem, seat) = holds(self)
  latches = Latches { frame: shut_with(frame), stem: shut_with(stem), seat: shut_with(seat) }
  route = @route()
  Ride.start(@town(), route.points[0], route.course(0), latches, @seconds)
    else panic("there's no room at the start of the route")
}
