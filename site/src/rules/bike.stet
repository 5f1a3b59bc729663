// The shape of the bicycle and its rider. `Bike.parts` is the only description of it: the page
// draws that list, and the same list hits walls and has to get through the train's door.
import math { pi }
import ./geometry { Capsule, Solid, around }
import ./vector { Vector, direction, point }

// How far the frame swings either way while it's being ridden. Past this, it's folding up.
pub const widest_swing = 1.85

// No part is ever further than this from the hinge.
pub const reach = 145.0

// The front half lies at `rear_angle + bend`. Each fold goes from 0, ready to ride, to 1, stowed.
pub data Bike {
  hinge: Vector,
  rear_angle: F64,
  bend: F64 = 0.0,
  steering: F64 = 0.0,
  stem_fold: F64 = 0.0,
  seat_fold: F64 = 0.0,
  crank: F64 = 0.0,
}

pub type PartKind = wheel | tube | hinge | stem | bars | bag | leg | arm | body | head

pub data Part { kind: PartKind, capsule: Capsule, is_front: Bool }

pub fn Bike.front_angle(self) -> F64 { @rear_angle + @bend }

// How far the two halves have tucked in side by side, from 0 to 1.
pub fn Bike.tuck(self) -> F64 { max(@bend.abs() - widest_swing, 0.0) / (pi - widest_swing) }

pub fn Bike.is_folded(self) -> Bool {
  @bend.abs() == pi and @stem_fold == 1.0 and @seat_fold == 1.0
}

// A place and a direction to measure from.
data Axis { origin: Vector, forward: Vector, is_front: Bool = false }

fn Axis.at(self, ahead: F64, right: F64 = 0.0) -> Vector {
  @origin + @forward * ahead + point(-@forward.y, @forward.x) * right
}

fn Axis.part(self, kind: PartKind, from: Vector, to: Vector, radius: F64) -> Part {
  Part { kind, capsule: Capsule { from, to, radius }, is_front: @is_front }
}

fn Bike.spine(self) -> Axis { Axis { origin: @hinge, forward: direction(@rear_angle) } }

// The halves move apart as they tuck in, so that they end up beside each other.
fn Bike.spread(self) -> F64 { (15.0 * @tuck()).copysign(@bend) }

fn Bike.rear(self) -> Axis {
  Axis { ..@spine(), origin: @spine().at(0.0, right: -@spread()) }
}

fn Bike.front(self) -> Axis {
  origin = @spine().at(0.0, right: @spread())
  Axis { origin, forward: direction(@front_angle()), is_front: true }
}

fn Bike.axle_distance(self) -> F64 { 100.0 - 58.0 * @tuck() }

pub fn Bike.front_axle(self) -> Vector { @front().at(@axle_distance()) }

pub fn Bike.rear_axle(self) -> Vector { @rear().at(-@axle_distance()) }

pub fn Bike.stem_top(self) -> Vector { @front().at(54.0 - 18.0 * @tuck()) }

pub fn Bike.seat_post(self) -> Vector { @rear().at(-86.0 + 46.0 * @tuck()) }

// The left and right ends of the handlebars, which swing round to lie along the frame.
fn Bike.grips(self) -> (Vector, Vector) {
  angle = @front_angle() + (@steering + pi / 2.0) * (1.0 - @stem_fold) + 0.2 * @stem_fold
  half = direction(angle) * (38.0 - 16.0 * @stem_fold)
  (@stem_top() - half, @stem_top() + half)
}

// Every part, from the ground up.
pub fn Bike.parts(self) -> List<Part> { @machine() + @rider() }

fn Bike.machine(self) -> List<Part> {
  (rear, front) = (@rear(), @front())
  rear_rim = rear.forward * 30.0
  front_rim = direction(@front_angle() + @steering) * 30.0
  half_bag = direction(@rear_angle + pi / 2.0 * (1.0 - @seat_fold)) * (28.0 - 18.0 * @seat_fold)
  (left_grip, right_grip) = @grips()
  [
    rear.part(:wheel, @rear_axle() - rear_rim, @rear_axle() + rear_rim, 8.0),
    front.part(:wheel, @front_axle() - front_rim, @front_axle() + front_rim, 8.0),
    rear.part(:tube, rear.origin, @rear_axle(), 7.0),
    front.part(:tube, front.origin, @front_axle(), 7.0),
    rear.part(:hinge, rear.origin, front.origin, 11.0),
    front.part(:stem, @front_axle(), @stem_top(), 5.0),
    front.part(:bars, left_grip, right_grip, 5.0),
    rear.part(:bag, @seat_post() - half_bag, @seat_post() + half_bag, 12.0),
  ]
}

// As the bicycle tucks in, the rider is shoved off the back and left clinging to it.
fn Bike.rider(self) -> List<Part> {
  spine = @spine()
  seat = -32.0 - 62.0 * @tuck()
  stride = 9.0 * @crank.sin()
  (left_grip, right_grip) = @grips()
  left_hand = left_grip + (spine.at(-46.0, right: -22.0) - left_grip) * @tuck()
  right_hand = right_grip + (spine.at(-46.0, right: 22.0) - right_grip) * @tuck()
  [
    spine.part(
      :leg,
      spine.at(seat - 16.0, right: -9.0),
      spine.at(seat + 20.0 + stride, right: -17.0),
      7.0,
    ),
    spine.part(
      :leg,
      spine.at(seat - 16.0, right: 9.0),
      spine.at(seat + 20.0 - stride, right: 17.0),
      7.0,
    ),
    spine.part(:body, spine.at(seat - 18.0), spine.at(seat), 18.0),
    spine.part(:arm, spine.at(seat, right: -21.0), left_hand, 5.0),
    spine.part(:arm, spine.at(seat, right: 21.0), right_hand, 5.0),
    spine.part(:body, spine.at(seat, right: -15.0), spine.at(seat, right: 15.0), 13.0),
    spine.part(:head, spine.at(seat - 1.0), spine.at(seat + 5.0), 14.0),
  ]
}

// How wide a gap the bicycle needs, if it's moving along `course`.
pub fn Bike.width(self, course: F64) -> F64 {
  var left = 0.0, right = 0.0
  for part in @parts() {
    for end in [part.capsule.from, part.capsule.to] {
      offset = direction(course).across(end - @hinge)
      left = min(left, offset - part.capsule.radius)
      right = max(right, offset + part.capsule.radius)
    }
  }

  right - left
}

// Whether no part overlaps any of the solids.
pub fn Bike.is_clear_of(self, solids: [Solid]) -> Bool {
  parts = @parts()
  vicinity = around(@hinge, reach)
  solids.all(solid => {
    not solid.bounds().meets(vicinity) or parts.all(part => part.capsule.contact(solid) is none)
  })
}
