// What the rider would like to know: what the next bump will do, and what to try now.
import ./latch { Jolt, Latch }
import ./ride { Ride, jolt_of, slowest_ideal_bounce }
import ./route { Route }
import ./tiles { Ground }
import ./town { tile_edges }
import ./vector { direction, point }

// How far ahead of the front axle the gauges look.
const sight = 900.0

// How far along the dots a tight corner is announced.
const corner_warning = 900.0

pub data Bump { name: Str, jolt: Jolt }

// What the gauges foretell. With no bump in the way, they show what a curb would do.
pub type Forecast = coming(Bump) | clear(curb_jolt: Jolt) | bounce(strength: Jolt) | wheel_up

pub fn Forecast.jolt(self) -> Jolt {
  match self {
    :coming(bump) => bump.jolt
    :clear(curb_jolt) => curb_jolt
    :bounce(strength) => strength
    :wheel_up => 0
  }
}

pub fn forecast_for(ride: Ride) -> Forecast {
  // No jolt is shown to a bicycle that can't feel one.
  claim if ride.motion.bike.is_front_wheel_up() { result.jolt() == 0 }
  claim (result == :wheel_up) == ride.motion.bike.is_front_wheel_up()

  // A wind-up shows its own strength, whatever lies ahead.
  claim (result is :bounce(_)) == (ride.wind_up is :winding(_))
  claim if ride.wind_up is :winding(ticks) { result.jolt() == ticks / 2 }

  if ride.motion.bike.is_front_wheel_up() { return :wheel_up }
  if ride.wind_up.is_winding() { return :bounce(ride.wind_up.strength()) }
  if next_bump(ride) is some(bump) { return :coming(bump) }
  :clear(jolt_of(ride.motion.speed, tiles.roughness(:road, :pavement)))
}

// The first bump that the front wheel would reach by going straight on in the way that it's
// rolling, and the jolt that it would give at this speed. One behind something solid isn't reached.
fn next_bump(ride: Ride) -> Bump? {
  (town, bike, speed) = (ride.town, ride.motion.bike, ride.motion.speed)
  way = direction(ride.motion.course) * (if speed < 0.0 { -1.0 } else { 1.0 })
  axle = bike.front_axle()
  edges = tile_edges(axle, way, sight)
  var here = axle
  for i, edge in edges {
    // Halfway to the next edge is on the next tile, however little of it the line crosses.
    there = axle + way * ((edge + (edges.get(i + 1) else sight)) / 2.0)
    roughness = town.roughness(here, there)
    if roughness > 0.0 {
      track = bike.front_track(way, edge)
      if town.solids.any(solid => track.contact(solid) is not none) { return none }
      name = bump_name(town.ground_at(here), town.ground_at(there))
      return Bump { name, jolt: jolt_of(speed, roughness) }
    }

    here = there
  }

  none
}

table bump_name(from: Ground, to: Ground) -> Str {
  :road | _        => "Curb"
  _     | :strip   => "Strip"
  _     | :cobbles => "Cobble"
  _     | _        => "Curb"
}

pub fn is_about_to_go(latch: Latch, forecast: Forecast) -> Bool {
  // Half a second is 60 ticks.
  claim result
    == (latch is :shut(hold, rattled)
      and rattled >= 60
      and ((forecast is :coming(bump) and bump.jolt > hold)
        or (forecast is :bounce(strength) and strength > hold)))

  // It's no false alarm, since a jolt of the figure that's shown would open the latch right now.
  claim if result {
    not latch.is_open() and latch.after(forecast.jolt()).is_open()
  }

  is_coming = forecast is :coming(_) | :bounce(_)
  is_coming and not latch.is_open() and latch.after(forecast.jolt()).is_open()
}

pub table Advice | text: Str {
  follow         | "Follow the pink dots. The faster you take a curb, the harder it jolts."
  rattling       | "The frame is rattling. A jolt that beats its hold will open it."
  corner         | "Tight corner ahead! Bounce to open the frame."
  hinged         | "Hinged! Slow and sideways, but it turns on a coin. A burst pulls it straight."
  wedged         | "A straight bike can't turn in here. Bounce to open the frame."
  luggage        | "It has folded early. A burst will pull it back into a bicycle."
  boxed_in       | "It has folded early. Get out of the alley, then burst to unfold it."
  approach       | "Line up with the door, and hit the yellow strip fast enough to open every latch."
  back_out       | "Back clear of the door, then bounce to fold up."
  slide          | "Steer it in!"
}

pub fn advice_for(ride: Ride, route: Route) -> Advice {
  // An alley's walls can hold luggage folded, so nothing is promised of a burst there.
  spec is_in_alley = ride.town.is_alley(ride.motion.bike.hinge)
  claim if result == :luggage { not is_in_alley }
  claim if result == :boxed_in { is_in_alley }
  claim (result is :luggage | :boxed_in | :slide) == (ride.stance() == :luggage)

  (bike, frame) = (ride.motion.bike, ride.latches.frame)
  from_door = (bike.hinge - point(ride.town.door.x, 0.0)).length()
  if ride.stance() == :luggage {
    if from_door < 500.0 { return :slide }
    return if ride.town.is_alley(bike.hinge) { :boxed_in } else { :luggage }
  }

  if from_door < 1100.0 and not ride.town.is_alley(bike.hinge) {
    is_crawling = ride.motion.speed < slowest_ideal_bounce
    is_too_late = is_crawling and ride.town.is_past_strip(bike.front_axle())
    return if is_too_late { :back_out } else { :approach }
  }

  if frame.is_open() { return :hinged }
  if ride.town.is_alley(bike.front_axle()) { return :wedged }

  to_corner = route.distance_to_turn(bike.hinge, turn => ride.town.is_alley(turn))
  if to_corner is some(distance) and distance <= corner_warning { return :corner }
  if frame.is_rattling() { :rattling } else { :follow }
}
