// One ride to the station, a tick at a time. Only `Ride.step` and `Ride.drop_wind_up` can change
// one, so their claims and the type's hold however the page drives it.
import math
import ./bike { Bike }
import ./carriage { is_aboard }
import ./clock { ticks_per_second }
import ./collision { crash_speed, is_short_move }
import ./handling { Controls, Latches, Motion, Stance }
import ./latch { Jolt, hardest_jolt, is_fair, shut_with }
import ./legs { Legs }
import ./tiles { Ground, is_bump }
import ./town { Town }
import ./vector { Vector }
import ./wind_up { WindUp }

part ride_claims

// A burst doesn't do the frame's latch up very well.
pub const relatched_hold = 20

// In an ideal finish, the last latch lets go no longer than this before the bicycle is aboard.
pub const longest_ideal_slide: Int = 2 * ticks_per_second

// A bounce that opens the last latch at any less than this, forward, makes no ideal fold.
pub const slowest_ideal_bounce = 300.0

const jolt_per_speed = 0.04
const crash_roughness = 1.2

pub type Outcome = riding | boarded | missed

// The slide that began when the last latch let go, `ticks` ago. It's from a crawl if that was in
// the tick of a bounce that was too slow.
pub data Slide { ticks: Int, is_from_crawl: Bool }

// `jolt`, `bounce` and `has_crashed` describe the latest tick. There's no `slide` while a latch is
// shut, or once the fold has been spoiled by a crash.
pub type Ride {
  pub readonly town: Frozen<Town>,
  pub readonly motion: Motion,
  pub readonly latches: Latches,
  pub readonly ticks_left: Int,
  pub readonly legs: Legs = :fresh,
  pub readonly wind_up: WindUp = :ready,
  pub readonly jolt: Jolt = 0,
  pub readonly bounce: Jolt = 0,
  pub readonly has_crashed: Bool = false,
  pub readonly slide: Slide? = none,
}
  claim @motion.bike.is_clear_of(@town.solids)
  claim 0 <= @ticks_left <= 255 * ticks_per_second
  claim @latches.hold_up(@motion.bike)
  claim @slide is none or @latches.are_all_open()
  claim if @wind_up.is_winding() {
    not @legs.is_bursting() and not @motion.bike.is_front_wheel_up()
  }

// Returns none if there's no room for the bicycle at the start.
pub fn Ride.start(
  take town: Frozen<Town>,
  place: Vector,
  course: F64,
  latches: Latches,
  seconds: u8,
) -> Ride? {
  bike = Bike { hinge: place, rear_angle: course }
  if not bike.is_clear_of(town.solids) { return none }
  Ride {
    town,
    motion: Motion { bike, course },
    latches,
    ticks_left: Int(seconds) * ticks_per_second,
  }
}

pub fn Ride.stance(self) -> Stance { @stance_when(@legs.is_bursting()) }

// There's no room to fold up in an alley, so a bicycle that hasn't begun to stays hinged there.
fn Ride.stance_when(self, is_bursting: Bool) -> Stance {
  (stance, bike) = (@latches.stance(is_bursting), @motion.bike)
  is_hemmed_in = @town.is_alley(bike.hinge) or @town.is_alley(bike.front_axle())
  if stance == :luggage and bike.tuck() == 0.0 and is_hemmed_in { :hinged } else { stance }
}

// The shape alone decides this, and the latches have no say.
pub fn Ride.outcome(self) -> Outcome {
  claim (result == :boarded) == (every part in @motion.bike.parts() {
    max(part.capsule.from.y, part.capsule.to.y) + part.capsule.radius <= -carriage.wall
  })

  if is_aboard(@motion.bike) { :boarded } else if @ticks_left == 0 { :missed } else { :riding }
}

// Whether the bicycle folded completely just as it slid aboard.
pub fn Ride.is_ideal(self) -> Bool {
  // Two seconds are 240 ticks. The numbers are written out, so that no constant can move them.
  spec bike = @motion.bike
  spec is_parcel = bike.bend.abs() == math.pi and bike.stem_fold == 1.0 and bike.seat_fold == 1.0
  claim result
    == (@outcome() == :boarded
      and is_parcel
      and @slide is some(slide)
      and not slide.is_from_crawl
      and slide.ticks <= 240)

  @outcome() == :boarded
    and @motion.bike.is_folded()
    and @slide is some(slide)
    and not slide.is_from_crawl
    and slide.ticks <= longest_ideal_slide
}

pub fn jolt_of(speed: F64, roughness: F64) -> Jolt {
  claim if roughness == 0.0 { result == 0 }

  // A curb's jolt is a 25th of the speed, whichever way that is, and other bumps are in proportion.
  claim if 0.0 <= roughness <= 2.0 and speed.abs() <= 1000.0 {
    (F64(result) - min(speed.abs() * roughness / 25.0, 40.0)).abs() <= 0.501
  }

  (speed.abs() * roughness * jolt_per_speed).round().to_int_clamped(0, hardest_jolt)
}

// Only a crawl gets over a bump unfelt, forward or backward.
pub proof fn bumps_are_felt(speed: F64, from: Ground, to: Ground) {
  require is_bump(from, to), 50.0 <= speed.abs() <= 1000.0

  claim jolt_of(speed, tiles.roughness(from, to)) > 0

  prove 0.3 <= tiles.roughness(from, to) <= 1.4
}

// What a tick does to the bicycle, the latches, the wind-up and the fold is in ride_claims.stet.
pub fn Ride.step(edit self, controls: Controls) {
  spec was_riding = (old self).outcome() == :riding
  claim if was_riding { @ticks_left == old @ticks_left - 1 } else { identical(self, old self) }

  // The walls stay where they are, and the bicycle can't jump one.
  claim identical(@town, old @town) and is_short_move(old @motion.bike, @motion.bike)

  if @outcome() != :riding { return }
  prove @ticks_left > 0  // Without this, the prover needs a long search.

  legs = @legs.after(controls.burst)
  can_wind = not legs.is_bursting() and not @motion.bike.is_front_wheel_up()
  pedal = controls.pedal and not @wind_up.will_wind(controls.bounce, can_wind)
  landing = @move(Controls { ..controls, pedal }, legs.is_bursting())

  // That move may have lifted the front wheel, which drops a wind-up even as it's let go.
  can_bounce = can_wind and not landing.motion.bike.is_front_wheel_up()
  (wind_up, bounce) = @wind_up.after(controls.bounce, can_bounce)

  jolt = max(@jolt_from(landing), bounce)
  (latches, shaken_legs) = shaken(@latches, legs, jolt, landing.motion.bike)
  slide = if landing.is_crash() { none } else { @next_slide(latches, bounce) }

  (@motion, @latches, @legs, @wind_up) = (landing.motion, latches, shaken_legs, wind_up)
  (@jolt, @bounce, @has_crashed, @slide) = (jolt, bounce, landing.is_crash(), slide)
  @ticks_left -= 1
}

// Ends any wind-up with no jolt and no wait, for when the key is lost rather than let go.
pub fn Ride.drop_wind_up(edit self) {
  claim if (old self).outcome() == :riding and old @wind_up.is_winding() {
    identical(self, Ride { ..old self, wind_up: :ready })
  } else {
    identical(self, old self)
  }

  if @outcome() == :riding and @wind_up.is_winding() { @wind_up = :ready }
}

fn Ride.move(self, controls: Controls, is_bursting: Bool) -> collision.Landing {
  claim result.motion.bike.is_clear_of(@town.solids)
  claim is_short_move(@motion.bike, result.motion.bike)
  claim @latches.hold_up(result.motion.bike)
  claim if result.impact >= crash_speed { @motion.speed >= 400.0 and result.motion.speed <= 180.0 }

  stance = @stance_when(is_bursting)
  wanted = @motion.next(controls, @latches, stance, @town.ground_at(@motion.bike.hinge))
  collision.land(@motion, wanted, stance, @town.solids)
}

fn Ride.jolt_from(self, landing: collision.Landing) -> Jolt {
  (before, after) = (@motion.bike, landing.motion.bike)
  roughness = if after.is_front_wheel_up() {
    0.0
  } else {
    @town.roughness(before.front_axle(), after.front_axle())
  }

  crash = if landing.is_crash() { jolt_of(landing.impact, crash_roughness) } else { 0 }
  max(jolt_of(landing.motion.speed, roughness), crash)
}

// A latch that flies open ends a burst. Otherwise a burst that has got the frame straight shuts it.
fn shaken(latches: Latches, legs: Legs, jolt: Jolt, bike: Bike) -> (Latches, Legs) {
  var jolted = latches.after(jolt)
  if jolted.open_count() > latches.open_count() { return (jolted, legs.startled()) }

  is_pulled_straight = legs.is_bursting() and bike.bend == 0.0
  if is_pulled_straight and jolted.frame.is_open() { jolted.frame = shut_with(relatched_hold) }
  (jolted, legs)
}

// The slide after a tick that has no crash, and leaves these latches.
fn Ride.next_slide(self, latches: Latches, bounce: Jolt) -> Slide? {
  if not latches.are_all_open() { return none }
  if @latches.are_all_open() {
    return @slide.map(slide => Slide { ..slide, ticks: slide.ticks + 1 })
  }

  Slide { ticks: 0, is_from_crawl: bounce > 0 and @motion.speed < slowest_ideal_bounce }
}
