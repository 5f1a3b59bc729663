// What the rider would like to know: what the next bump will do, and what to try now.
import ./latch { Jolt, Latch, ticks_per_second }
import ./ride { Ride, jolt_of }
import ./tiles { Ground }
import ./vector { direction, point }

pub data Bump { name: Str, jolt: Jolt }

// The first bump in the way that the bicycle is rolling, and the jolt that it would give at this
// speed. With none in sight, it's a curb, which is the usual kind.
pub fn next_bump(ride: Ride) -> Bump {
  stride = direction(ride.motion.course) * (if ride.motion.speed < 0.0 { -30.0 } else { 30.0 })
  var here = ride.motion.bike.front_axle()
  for _ in 0..30 {
    roughness = ride.town.roughness(here, here + stride)
    if roughness > 0.0 {
      name = bump_name(ride.town.ground_at(here), ride.town.ground_at(here + stride))
      return Bump { name, jolt: jolt_of(ride.motion.speed, roughness) }
    }

    here += stride
  }

  Bump { name: "Curb", jolt: jolt_of(ride.motion.speed, tiles.roughness(:road, :pavement)) }
}

pub fn is_about_to_go(latch: Latch, bump: Bump) -> Bool {
  // Half a second is 60 ticks.
  claim result == (latch is :shut(hold, rattled) and rattled >= 60 and bump.jolt > hold)

  // It's no false alarm, since a jolt of the figure that's shown would open the latch right now.
  claim if result { not latch.is_open() and latch.after(bump.jolt).is_open() }

  not latch.is_open() and latch.after(bump.jolt).is_open()
}

table bump_name(from: Ground, to: Ground) -> Str {
  :road | _        => "Curb"
  _     | :strip   => "Strip"
  _     | :cobbles => "Cobble"
  _     | _        => "Curb"
}

pub table Advice | text: Str {
  follow         | "Follow the pink dots. The faster you take a curb, the harder it jolts."
  rattling       | "The frame is rattling. A jolt that beats its hold will open it."
  hinged         | "Hinged! Slow and sideways, but it turns on a coin. A burst pulls it straight."
  wedged         | "A straight bike can't turn in here. Back up, then steer and burst at a wall."
  luggage        | "It has folded early. A burst will pull it back into a bicycle."
  approach       | "Line up with the door, and hit the yellow strip fast enough to open every latch."
  slide          | "Steer it in!"
}

pub fn advice_for(ride: Ride) -> Advice {
  (bike, frame) = (ride.motion.bike, ride.latches.frame)
  from_door = (bike.hinge - point(ride.town.door.x, 0.0)).length()
  if ride.stance() == :luggage {
    return if from_door < 500.0 { :slide } else { :luggage }
  }

  if from_door < 1100.0 and not ride.town.is_alley(bike.hinge) { return :approach }
  if frame.is_open() { return :hinged }
  if ride.town.is_alley(bike.front_axle()) { return :wedged }
  if frame.is_rattling() { :rattling } else { :follow }
}

// The tenths of a second that are shown for a time. They're rounded down, as a star's seconds are.
pub fn tenths_shown(ticks: Int) -> Int {
  // A clock shows 0.0 only when time has run out, and is never out by as much as a tenth.
  claim if ticks >= 0 {
    (result == 0) == (ticks == 0) and (result * 12 - ticks).abs() < 12
  }

  if ticks == 0 { 0 } else { max(ticks / (ticks_per_second / 10), 1) }
}

pub fn seconds_text(ticks: Int) -> Text {
  tenths = tenths_shown(ticks)
  "{tenths / 10}.{tenths % 10}"
}

expect seconds_text(0) == "0.0" and seconds_text(1) == "0.1" and seconds_text(6000) == "50.0"
