// How the bicycle would move if nothing were in its way. Speeds are in units a second, and a tile
// is 120 units wide.
import math { pi }
import ./bike { Bike, widest_swing }
import ./clock { tick }
import ./latch { Jolt, Latch, LatchKind }
import ./tiles { Ground }
import ./vector { approach, direction, turn_between }

// Steering goes from -1, hard left, to 1, hard right.
pub data Controls {
  steer: F64 = 0.0,
  pedal: Bool = false,
  brake: Bool = false,
  burst: Bool = false,
  bounce: Bool = false,
}

pub data Latches { frame: Latch, stem: Latch, seat: Latch }

// The course is the way that the bicycle is going, which needn't be the way that it points.
pub data Motion { bike: Bike, course: F64, speed: F64 = 0.0, steer: F64 = 0.0 }

pub table Stance | top_speed: F64 | push: F64 | drag: F64 {
  straight       | 700.0          | 620.0     | 190.0
  hinged         | 500.0          | 700.0     | 260.0
  bursting       | 960.0          | 1300.0    | 0.0
  luggage        | 170.0          | 400.0     | 130.0
}

const braking = 1300.0
const backing_speed = 200.0

// In radians a tick. Any faster, and a wheel would move further than collision.stet allows.
const fastest_swing = 0.1

// Left to itself, a loose frame settles with the front half this far off course, and the rear half
// further still, so that the whole bicycle goes along sideways.
const front_crab = 0.12
const rear_crab = 0.9

pub fn Latches.get(self, kind: LatchKind) -> Latch {
  match kind {
    :frame => @frame
    :stem => @stem
    :seat => @seat
  }
}

pub fn Latches.open_count(self) -> Int { LatchKind.all.count(kind => @get(kind).is_open()) }

pub fn Latches.are_all_open(self) -> Bool {
  claim result == (@frame is :open and @stem is :open and @seat is :open)

  @frame.is_open() and @stem.is_open() and @seat.is_open()
}

// Whether nothing is folded that has its latch shut, and it's only luggage with all three open.
pub spec fn Latches.hold_up(self, bike: Bike) -> Bool {
  (@frame.is_open() or bike.bend == 0.0)
    and (@stem.is_open() or bike.stem_fold == 0.0)
    and (@seat.is_open() or bike.seat_fold == 0.0)
    and (@are_all_open() or not bike.is_tucking())
}

spec fn Latches.allow(self, stance: Stance) -> Bool {
  match stance {
    :straight | :bursting => true
    :hinged => @frame.is_open()
    :luggage => @are_all_open()
  }
}

// One jolt shakes all three.
pub fn Latches.after(self, jolt: Jolt) -> Latches {
  Latches { frame: @frame.after(jolt), stem: @stem.after(jolt), seat: @seat.after(jolt) }
}

pub fn Latches.stance(self, is_bursting: Bool) -> Stance {
  if is_bursting { return :bursting }
  if @are_all_open() { return :luggage }
  if @frame.is_open() { :hinged } else { :straight }
}

// Where one tick would take the bicycle.
pub fn Motion.next(
  self,
  controls: Controls,
  latches: Latches,
  stance: Stance,
  ground: Ground,
) -> Motion {
  claim if latches.hold_up(@bike) and latches.allow(stance) { latches.hold_up(result.bike) }

  // Each tick of a burst takes at least 0.06 radians out of the bend, until there's none.
  claim if stance == :bursting and @bike.bend.abs() <= pi {
    result.bike.bend == 0.0 or result.bike.bend.abs() <= @bike.bend.abs() - 0.06
  }

  // Folded handlebars are slow to answer.
  response = if latches.stem.is_open() { 5.5 } else { 9.0 }
  steer = approach(@steer, controls.steer.clamp(-1.0, 1.0), response * tick)
  speed = next_speed(@speed, controls, stance, top_speed(stance, latches, ground))
  course = @course + steer * turn_rate(stance, speed) * tick

  var bike = swung(@bike, stance, course, steer)

  // In a hinged turn the middle swings wide, and follows the front wheel round.
  swing = if stance == :hinged { bike.bend * steer.abs() / 2.0 } else { 0.0 }
  bike.hinge += direction(course - swing) * (speed * tick)
  bike.steering = steer * 0.45 * (1.0 - bike.tuck())
  if latches.stem.is_open() { bike.stem_fold = approach(bike.stem_fold, 1.0, 4.0 * tick) }
  if latches.seat.is_open() { bike.seat_fold = approach(bike.seat_fold, 1.0, 4.0 * tick) }
  if controls.pedal or stance == :bursting { bike.crank += (6.0 + speed / 60.0) * tick }
  Motion { bike, course, speed, steer }
}

// Nobody pedals well with the seat down, or on a lawn.
fn top_speed(stance: Stance, latches: Latches, ground: Ground) -> F64 {
  seat = if latches.seat.is_open() { 0.8 } else { 1.0 }
  stance.top_speed * seat * (if ground == :grass { 0.7 } else { 1.0 })
}

fn next_speed(speed: F64, controls: Controls, stance: Stance, top_speed: F64) -> F64 {
  if stance == :bursting { return approach(speed, top_speed, stance.push * tick) }
  if controls.brake {
    return approach(speed, -min(backing_speed, top_speed), braking * tick)
  }

  if speed < 0.0 { return approach(speed, 0.0, braking * tick) }
  if controls.pedal and speed <= top_speed { return approach(speed, top_speed, stance.push * tick) }
  approach(speed, if controls.pedal { top_speed } else { 0.0 }, stance.drag * tick)
}

// In radians a second. A straight bicycle has to be rolling to turn well, and a hinged one doesn't.
fn turn_rate(stance: Stance, speed: F64) -> F64 {
  match stance {
    :straight | :bursting => (speed.abs() / 260.0).clamp(0.8, 2.1)
    :hinged => 4.0
    :luggage => 1.8
  }
}

// Swings the two halves toward where the stance wants them.
fn swung(bike: Bike, stance: Stance, course: F64, steer: F64) -> Bike {
  match stance {
    :straight => Bike { ..bike, rear_angle: eased(bike.rear_angle, course, 30.0) }
    :hinged => crabbed(bike, course, steer)
    :bursting => Bike {
      ..bike,
      rear_angle: eased(bike.rear_angle, course, 20.0),
      bend: straightened(bike.bend),
    }
    :luggage => Bike {
      ..bike,
      rear_angle: eased(bike.rear_angle, course, 14.0),
      bend: approach(bike.bend, pi.copysign(bike.bend), 8.5 * tick),
    }
  }
}

fn straightened(bend: F64) -> F64 {
  claim if bend.abs() <= pi { result == 0.0 or result.abs() <= bend.abs() - 0.06 }
  claim if result.abs() > widest_swing { bend.abs() > widest_swing }

  approach(bend, 0.0, 8.0 * tick)
}

// The frame flops to the side that it's steered to, and then stays there.
fn crabbed(bike: Bike, course: F64, steer: F64) -> Bike {
  side = if steer.abs() > 0.7 { steer } else { bike.bend }
  front = eased(bike.front_angle(), course - front_crab.copysign(side) * (1.0 - steer.abs()), 25.0)
  rear = eased(bike.rear_angle, course - rear_crab.copysign(side), 4.0)
  bend = (front - rear).clamp(-widest_swing, widest_swing)
  Bike { ..bike, rear_angle: front - bend, bend }
}

fn eased(angle: F64, target: F64, rate: F64) -> F64 {
  angle + (turn_between(angle, target) * rate * tick).clamp(-fastest_swing, fastest_swing)
}
