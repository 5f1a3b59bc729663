// What walls do to a move. The nudging here only proposes, and `Bike.is_clear_of` decides.
import ./bike { Bike, reach, widest_swing }
import ./geometry { Contact, Solid, around }
import ./handling { Motion, Stance }
import ./vector { approach }

// No tick moves the hinge further than this, so it can't jump a wall.
pub const longest_move = 16.0

const most_nudges = 14
const shoving_speed = 180.0

// How hard it is to turn the whole bicycle, and each loose half, compared with shifting it.
const whole_inertia = 4000.0
const front_inertia = 2500.0
const rear_inertia = 500.0

// `impact` is the speed that was lost to a wall.
pub data Landing { motion: Motion, impact: F64 }

// Walls fold nothing, though they can swing a frame that's already hinged.
spec fn is_folded_like(bike: Bike, other: Bike, is_hinged: Bool) -> Bool {
  identical(bike.stem_fold, other.stem_fold)
    and identical(bike.seat_fold, other.seat_fold)
    and (is_hinged or identical(bike.bend, other.bend))
}

// Makes as much of the wanted move as the solids allow.
pub fn land(from: Motion, wanted: Motion, stance: Stance, solids: [Solid]) -> Landing {
  claim if from.bike.is_clear_of(solids) { result.motion.bike.is_clear_of(solids) }
  claim is_folded_like(result.motion.bike, from.bike, stance == :hinged)
    or is_folded_like(result.motion.bike, wanted.bike, stance == :hinged)

  is_hinged = stance == :hinged
  bike = find_room(from.bike, wanted.bike, is_hinged, solids)

  // A wall that turns the leading half turns the course with it.
  turned = if is_hinged {
    bike.front_angle() - wanted.bike.front_angle()
  } else {
    bike.rear_angle - wanted.bike.rear_angle
  }

  speed = speed_left(wanted.speed, share_blocked(from.bike, wanted.bike, bike))
  motion = Motion { ..wanted, bike, course: wanted.course + turned, speed }
  Landing { motion, impact: (wanted.speed - speed).abs() }
}

// How much of the wanted distance wasn't covered, from 0 to 1.
fn share_blocked(from: Bike, wanted: Bike, reached: Bike) -> F64 {
  move = wanted.hinge - from.hinge
  if move.length() < 0.01 { return 0.0 }
  (1.0 - (reached.hinge - from.hinge).along(move) / move.along(move)).clamp(0.0, 1.0)
}

// A scrape costs little and a head-on hit costs nearly everything. A shove's worth is always left,
// so that the bicycle slides off a corner and doesn't stick to it.
fn speed_left(speed: F64, blocked: F64) -> F64 {
  if speed.abs() <= shoving_speed { return speed }
  approach(speed, shoving_speed.copysign(speed), speed.abs() * blocked.powi(4))
}

// Tries the whole move, then the move with no change of shape, and then the change of shape alone.
fn find_room(from: Bike, wanted: Bike, is_hinged: Bool, solids: [Solid]) -> Bike {
  claim result.is_clear_of(solids) or identical(result, from)
  claim is_folded_like(result, from, is_hinged) or is_folded_like(result, wanted, is_hinged)

  vicinity = around(from.hinge, reach + longest_move)
  nearby = solids.filter(solid => solid.bounds().meets(vicinity))
  for attempt in [
    wanted,
    Bike { ..from, hinge: wanted.hinge },
    Bike { ..wanted, hinge: from.hinge },
  ] {
    bike = nudged_out(attempt, is_hinged, nearby)
    if (bike.hinge - from.hinge).length() <= longest_move and bike.is_clear_of(solids) {
      return bike
    }
  }

  from
}

fn nudged_out(start: Bike, is_hinged: Bool, solids: [Solid]) -> Bike {
  claim is_folded_like(result, start, is_hinged)

  var bike = start
  for _ in 0..most_nudges {
    (contact, is_front) = deepest_contact(bike, solids) else break
    bike = nudged(bike, contact, is_hinged, is_front)
  }

  bike
}

// The worst overlap, and whether it's on the front half.
fn deepest_contact(bike: Bike, solids: [Solid]) -> (Contact, Bool)? {
  if solids.is_empty() { return none }
  var deepest: (Contact, Bool)? = none
  for part in bike.parts() {
    for solid in solids {
      contact = part.capsule.contact(solid) else continue
      if deepest is some((other, _)) and other.depth >= contact.depth { continue }
      deepest = (contact, part.is_front)
    }
  }

  deepest
}

// Shares a push between shifting and turning, as a lever would. A hinged frame turns only the half
// that was touched, which is what lets it snake round a corner.
fn nudged(bike: Bike, contact: Contact, is_hinged: Bool, is_front: Bool) -> Bike {
  inertia = if not is_hinged {
    whole_inertia
  } else if is_front {
    front_inertia
  } else {
    rear_inertia
  }

  lever = (contact.place - bike.hinge).across(contact.normal)
  push = (contact.depth + 0.1) / (1.0 + lever * lever / inertia)
  turn = push * lever / inertia
  hinge = bike.hinge + contact.normal * push
  if not is_hinged {
    return Bike { ..bike, hinge, rear_angle: bike.rear_angle + turn }
  }

  bend = (bike.bend + (if is_front { turn } else { -turn })).clamp(-widest_swing, widest_swing)
  rear_angle = if is_front { bike.front_angle() + turn - bend } else { bike.rear_angle + turn }
  Bike { ..bike, hinge, rear_angle, bend }
}
