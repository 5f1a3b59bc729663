// What the gauges foretell: the next jolt, and which latches it would open.
import ./latch { Jolt, Latch }
import ./ride { Ride, jolt_of }
import ./tiles { Ground }
import ./town { tile_edges }
import ./vector { direction }

// How far ahead of the front axle the gauges look.
const sight = 900.0

pub data Bump { name: Str, jolt: Jolt }

// With no bump in the way, the gauges show what a curb would do.
pub type Forecast = coming(Bump) | clear(curb_jolt: Jolt) | bounce(strength: Jolt) | wheel_up

pub fn Forecast.jolt(self) -> Jolt {
  match self {
    :coming(bump) => bump.jolt
    :clear(curb_jolt) => curb_jolt
    :bounce(strength) => strength
    :wheel_up => 0
  }
}

pub fn forecast_for(ride: Ride) -> Forecast {
  // No jolt is shown to a bicycle that can't feel one.
  claim if ride.motion.bike.is_front_wheel_up() { result.jolt() == 0 }
  claim (result == :wheel_up) == ride.motion.bike.is_front_wheel_up()

  // A wind-up shows its own strength, whatever lies ahead.
  claim (result is :bounce(_)) == (ride.wind_up is :winding(_))
  claim if ride.wind_up is :winding(ticks) { result.jolt() == ticks / 2 }

  if ride.motion.bike.is_front_wheel_up() { return :wheel_up }
  if ride.wind_up.is_winding() { return :bounce(ride.wind_up.strength()) }
  if next_bump(ride) is some(bump) { return :coming(bump) }
  :clear(jolt_of(ride.motion.speed, tiles.roughness(:road, :pavement)))
}

// The first bump that the front wheel would reach by going straight on in the way that it's
// rolling, and the jolt that it would give at this speed. One behind something solid isn't reached.
fn next_bump(ride: Ride) -> Bump? {
  (town, bike, speed) = (ride.town, ride.motion.bike, ride.motion.speed)
  way = direction(ride.motion.course) * (if speed < 0.0 { -1.0 } else { 1.0 })
  axle = bike.front_axle()
  edges = tile_edges(axle, way, sight)
  var here = axle
  for i, edge in edges {
    // Halfway to the next edge is on the next tile, however little of it the line crosses.
    there = axle + way * ((edge + (edges.get(i + 1) else sight)) / 2.0)
    roughness = town.roughness(here, there)
    if roughness > 0.0 {
      track = bike.front_track(way, edge)
      if town.solids.any(solid => track.contact(solid) is not none) { return none }
      name = bump_name(town.ground_at(here), town.ground_at(there))
      return Bump { name, jolt: jolt_of(speed, roughness) }
    }

    here = there
  }

  none
}

table bump_name(from: Ground, to: Ground) -> Str {
  :road | _        => "Curb"
  _     | :strip   => "Strip"
  _     | :cobbles => "Cobble"
  _     | _        => "Curb"
}

pub fn is_about_to_go(latch: Latch, forecast: Forecast) -> Bool {
  // Half a second is 60 ticks.
  claim result
    == (latch is :shut(hold, rattled)
      and rattled >= 60
      and ((forecast is :coming(bump) and bump.jolt > hold)
        or (forecast is :bounce(strength) and strength > hold)))

  // It's no false alarm, since a jolt of the figure that's shown would open the latch right now.
  claim if result {
    not latch.is_open() and latch.after(forecast.jolt()).is_open()
  }

  is_coming = forecast is :coming(_) | :bounce(_)
  is_coming and not latch.is_open() and latch.after(forecast.jolt()).is_open()
}
