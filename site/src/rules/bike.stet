// The shape of the bicycle and its rider. `Bike.parts` is the only description of it: the page
// draws that list, and the same list hits walls and has to get through the train's door.
import math { pi }
import ./geometry { Capsule, Solid, around }
import ./vector { Vector, direction, point }

// How far the frame swings either way while it's being ridden. Past this, it's folding up.
pub const widest_swing = 1.85

// No part is ever further than this from the hinge.
pub const reach = 145.0

// Seen from above, a wheel is a rod that reaches this far each way from its axle.
const rim_radius = 30.0
const tire_radius = 8.0

// The front half lies at `rear_angle + bend`. Each fold goes from 0, ready to ride, to 1, stowed.
pub data Bike {
  hinge: Vector,
  rear_angle: F64,
  bend: F64 = 0.0,
  steering: F64 = 0.0,
  stem_fold: F64 = 0.0,
  seat_fold: F64 = 0.0,
  crank: F64 = 0.0,
}

pub type PartKind = wheel | tube | hinge | bars | bag | leg | arm | body | head

pub data Part { kind: PartKind, capsule: Capsule, is_front: Bool }

pub fn Bike.front_angle(self) -> F64 { @rear_angle + @bend }

// How far the two halves have tucked in side by side, from 0 to 1.
pub fn Bike.tuck(self) -> F64 {
  claim if result > 0.0 { @is_tucking() }

  max(@bend.abs() - widest_swing, 0.0) / (pi - widest_swing)
}

pub spec fn Bike.is_tucking(self) -> Bool { @bend.abs() > widest_swing }

// Folding up lifts the front wheel off the ground.
pub fn Bike.is_front_wheel_up(self) -> Bool {
  claim if @bend.abs() <= pi { result == @is_tucking() }

  @tuck() > 0.0
}

pub fn Bike.is_folded(self) -> Bool {
  @bend.abs() == pi and @stem_fold == 1.0 and @seat_fold == 1.0
}

// A place and a direction to measure from.
data Axis { origin: Vector, forward: Vector, is_front: Bool = false }

fn Axis.at(self, ahead: F64, right: F64 = 0.0) -> Vector {
  @origin + @forward * ahead + point(-@forward.y, @forward.x) * right
}

fn Axis.part(self, kind: PartKind, from: Vector, to: Vector, radius: F64) -> Part {
  Part { kind, capsule: Capsule { from, to, radius }, is_front: @is_front }
}

fn Bike.spine(self) -> Axis { Axis { origin: @hinge, forward: direction(@rear_angle) } }

// The halves move apart as they tuck in, so that they end up beside each other.
fn Bike.spread(self) -> F64 { (15.0 * @tuck()).copysign(@bend) }

fn Bike.rear(self) -> Axis {
  Axis { ..@spine(), origin: @spine().at(0.0, right: -@spread()) }
}

fn Bike.front(self) -> Axis {
  origin = @spine().at(0.0, right: @spread())
  Axis { origin, forward: direction(@front_angle()), is_front: true }
}

fn Bike.axle_distance(self) -> F64 { 100.0 - 58.0 * @tuck() }

pub fn Bike.front_axle(self) -> Vector { @front().at(@axle_distance()) }

// The room that the front wheel needs, for its axle to roll this far in a straight line.
pub fn Bike.front_track(self, way: Vector, distance: F64) -> Capsule {
  axle = @front_axle()
  Capsule { from: axle, to: axle + way * (distance + rim_radius), radius: tire_radius }
}

pub fn Bike.rear_axle(self) -> Vector { @rear().at(-@axle_distance()) }

pub fn Bike.stem_top(self) -> Vector { @front().at(76.0 - 22.0 * @tuck()) }

pub fn Bike.seat_post(self) -> Vector { @rear().at(-86.0 + 46.0 * @tuck()) }

// One end of the handlebars. They're swept back, so that they glance off a gatepost, and they fold
// in like an umbrella.
fn Bike.grip(self, side: F64) -> Vector {
  bars = Axis { origin: @stem_top(), forward: direction(@front_angle() + @steering / 2.0) }
  bars.at(-32.0 - 10.0 * @stem_fold, right: side * (38.0 - 30.0 * @stem_fold))
}

// Every part, from the ground up.
pub fn Bike.parts(self) -> List<Part> { @machine() + @limbs(-1.0) + @limbs(1.0) + @torso() }

fn Bike.machine(self) -> List<Part> {
  (rear, front) = (@rear(), @front())
  rear_rim = rear.forward * rim_radius
  front_rim = direction(@front_angle() + @steering) * rim_radius
  half_bag = direction(@rear_angle + pi / 2.0 * (1.0 - @seat_fold)) * (28.0 - 18.0 * @seat_fold)
  [
    rear.part(:wheel, @rear_axle() - rear_rim, @rear_axle() + rear_rim, tire_radius),
    front.part(:wheel, @front_axle() - front_rim, @front_axle() + front_rim, tire_radius),
    rear.part(:tube, rear.origin, @rear_axle(), 7.0),
    front.part(:tube, front.origin, @front_axle(), 7.0),
    rear.part(:hinge, rear.origin, front.origin, 11.0),
    front.part(:bars, @stem_top(), @grip(-1.0), 5.0),
    front.part(:bars, @stem_top(), @grip(1.0), 5.0),
    rear.part(:bag, @seat_post() - half_bag, @seat_post() + half_bag, 12.0),
  ]
}

// As the bicycle tucks in, the rider is shoved off the back and left clinging to it.
fn Bike.shoulders(self) -> F64 { -36.0 - 58.0 * @tuck() }

fn Bike.torso(self) -> List<Part> {
  (spine, neck) = (@spine(), @shoulders())
  [
    spine.part(:body, spine.at(neck - 22.0), spine.at(neck), 20.0),
    spine.part(:body, spine.at(neck, right: -14.0), spine.at(neck, right: 14.0), 14.0),
    spine.part(:head, spine.at(neck - 1.0), spine.at(neck + 4.0), 16.0),
  ]
}

// A side is -1 for the left, or 1 for the right. The elbows follow the bend, since a straight arm
// would cut across the inside of every corner.
fn Bike.limbs(self, side: F64) -> List<Part> {
  (spine, neck, tuck) = (@spine(), @shoulders(), @tuck())
  middle = Axis { ..spine, forward: direction(@rear_angle + @bend / 2.0) }
  elbow = middle.at(4.0, right: 22.0 * side).toward(spine.at(-72.0, right: 22.0 * side), tuck)
  hand = @grip(side).toward(spine.at(-48.0, right: 20.0 * side), tuck)
  knee = spine.at(neck + 17.0 + 9.0 * @crank.sin() * side, right: 12.0 * side)
  [
    spine.part(:leg, spine.at(neck - 16.0, right: 9.0 * side), knee, 7.0),
    spine.part(:arm, spine.at(neck, right: 21.0 * side), elbow, 6.0),
    @front().part(:arm, elbow, hand, 5.0),
  ]
}

// How wide a gap the bicycle needs, if it's moving along `course`.
pub fn Bike.width(self, course: F64) -> F64 {
  var left = 0.0, right = 0.0
  for part in @parts() {
    for end in [part.capsule.from, part.capsule.to] {
      offset = direction(course).across(end - @hinge)
      left = min(left, offset - part.capsule.radius)
      right = max(right, offset + part.capsule.radius)
    }
  }

  right - left
}

// Whether no part overlaps any of the solids.
pub fn Bike.is_clear_of(self, solids: [Solid]) -> Bool {
  // No part is let off, and no solid that's within reach.
  claim result == (every solid in solids {
    if solid.bounds().meets(around(@hinge, reach)) {
      every part in @parts() { part.capsule.contact(solid) is none }
    }
  })

  parts = @parts()
  vicinity = around(@hinge, reach)
  solids.all(solid => {
    not solid.bounds().meets(vicinity) or parts.all(part => part.capsule.contact(solid) is none)
  })
}
