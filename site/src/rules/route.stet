// The way to the train, which the pink dots mark on the ground. Nobody has to follow it.
import ./geometry { Capsule }
import ./vector { Vector }

// Leg n goes from point n to the next.
pub data Route { points: List<Vector> }

pub fn Route.last_leg(self) -> Int { @points.size - 2 }

pub fn Route.course(self, leg: Int) -> F64 { (@points[leg + 1] - @points[leg]).angle() }

pub fn Route.nearest_on(self, leg: Int, place: Vector) -> Vector {
  Capsule { from: @points[leg], to: @points[leg + 1], radius: 0.0 }.nearest_to(place)
}

pub fn Route.distance_from(self, leg: Int, place: Vector) -> F64 {
  (@nearest_on(leg, place) - place).length()
}

// The point that's `distance` further on than where a place is along a leg.
pub fn Route.ahead(self, leg: Int, place: Vector, distance: F64) -> Vector {
  var here = @nearest_on(leg, place), left = distance
  for next in @points[leg + 1..] {
    gap = (next - here).length()
    if gap > left { return here + (next - here) * (left / gap) }
    (here, left) = (next, left - gap)
  }

  here
}

// How far it is along the route to the next turn that counts, from the route's nearest point to a
// place. Of two points that are equally near, that's the earlier.
pub fn Route.distance_to_turn(self, place: Vector, counts: fn(Vector) -> Bool) -> F64? {
  var nearest = 0
  for leg in 1..=@last_leg() {
    if @distance_from(leg, place) < @distance_from(nearest, place) { nearest = leg }
  }

  var here = @nearest_on(nearest, place), distance = 0.0
  for turn in @points[nearest + 1..@points.size - 1] {
    distance += (turn - here).length()
    if counts(turn) { return distance }
    here = turn
  }

  none
}
