// What the rider is told to try now.
import ./ride { Ride, slowest_ideal_bounce }
import ./route { Route }

// How far along the dots a tight corner is announced.
const corner_warning = 900.0

// Nearer the door than these, a bicycle is told how to board, and luggage to steer in.
const approach_distance = 1100.0
const slide_distance = 500.0

pub table Advice | text: Str {
  follow         | "Follow the pink dots. The faster you take a curb, the harder it jolts."
  rattling       | "The frame is rattling. A jolt that beats its hold will open it."
  corner         | "Tight corner ahead! Bounce to open the frame."
  hinged         | "Hinged! Slow and sideways, but it turns on a coin. A burst pulls it straight."
  wedged         | "A straight bike can't turn in here. Bounce to open the frame."
  luggage        | "It has folded early. A burst will pull it back into a bicycle."
  boxed_in       | "It has folded early. Get out of the alley, then burst to unfold it."
  approach       | "Line up with the door, and hit the yellow strip fast enough to open every latch."
  back_out       | "Back clear of the door, then bounce to fold up."
  slide          | "Steer it in!"
}

pub fn advice_for(ride: Ride, route: Route) -> Advice {
  // An alley's walls can hold luggage folded, so nothing is promised of a burst there.
  spec is_in_alley = ride.town.is_alley(ride.motion.bike.hinge)
  claim if result == :luggage { not is_in_alley }
  claim if result == :boxed_in { is_in_alley }
  claim (result is :luggage | :boxed_in | :slide) == (ride.stance() == :luggage)

  (bike, frame) = (ride.motion.bike, ride.latches.frame)
  from_door = ride.town.door.distance_to(bike.hinge)
  if ride.stance() == :luggage {
    if from_door < slide_distance { return :slide }
    return if ride.town.is_alley(bike.hinge) { :boxed_in } else { :luggage }
  }

  if from_door < approach_distance and not ride.town.is_alley(bike.hinge) {
    is_crawling = ride.motion.speed < slowest_ideal_bounce
    is_too_late = is_crawling and ride.town.is_past_strip(bike.front_axle())
    return if is_too_late { :back_out } else { :approach }
  }

  if frame.is_open() { return :hinged }
  if ride.town.is_alley(bike.front_axle()) { return :wedged }

  to_corner = route.distance_to_turn(bike.hinge, turn => ride.town.is_alley(turn))
  if to_corner is some(distance) and distance <= corner_warning { return :corner }
  if frame.is_rattling() { :rattling } else { :follow }
}
