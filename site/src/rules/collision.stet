// What walls do to a move. The nudging here only proposes, and `Bike.is_clear_of` decides.
import ./bike { Bike, reach, widest_swing }
import ./geometry { Contact, Solid, around }
import ./handling { Motion, Stance }
import ./vector { Vector, approach, direction }

// No tick moves the hinge, or the end of any part, further than these. So none can jump a solid.
pub const longest_move = 16.0
const longest_swing = 32.0

const most_nudges = 14
const shoving_speed = 180.0

// An impact of this much is a crash. A hit always leaves a shove, so that takes a speed of 400.
pub const crash_speed = 220.0
const slowest_crash = shoving_speed + crash_speed

// A hit within this many radians of head on is square.
const widest_square_hit = 0.1

// A bicycle is wedged if this much of its move was blocked, and nearly all of another would be.
const checked_share = 0.25
const stuck_share = 0.95

// How hard it is to turn the whole bicycle, and each loose half, compared with shifting it.
const whole_inertia = 4000.0
const front_inertia = 2500.0
const rear_inertia = 500.0

// `impact` is the speed that a whole tick against the wall takes, however late in this tick the
// wall was met. It's 0 if the bicycle is too slow to crash.
pub data Landing { motion: Motion, impact: F64 }

pub fn Landing.is_crash(self) -> Bool { @impact >= crash_speed }

// Walls fold nothing, though they can swing a frame that's already hinged, as far as it goes.
spec fn is_folded_like(bike: Bike, other: Bike, is_hinged: Bool) -> Bool {
  identical(bike.stem_fold, other.stem_fold)
    and identical(bike.seat_fold, other.seat_fold)
    and (identical(bike.bend, other.bend) or (is_hinged and not bike.is_tucking()))
}

// Nothing solid is less than 32 thick, so a move this short can't take any part from one side of
// it to the other.
pub spec fn is_short_move(from: Bike, to: Bike) -> Bool {
  (before, after) = (from.parts(), to.parts())
  identical(to, from)
    or ((to.hinge - from.hinge).length() <= 16.0 and every i in 0..before.size {
      (after[i].capsule.from - before[i].capsule.from).length() <= 32.0
        and (after[i].capsule.to - before[i].capsule.to).length() <= 32.0
    })
}

// Makes as much of the wanted move as the solids allow.
pub fn land(from: Motion, wanted: Motion, stance: Stance, solids: [Solid]) -> Landing {
  claim if from.bike.is_clear_of(solids) { result.motion.bike.is_clear_of(solids) }
  claim is_short_move(from.bike, result.motion.bike)
  claim is_folded_like(result.motion.bike, from.bike, stance == :hinged)
    or is_folded_like(result.motion.bike, wanted.bike, stance == :hinged)
  claim if result.impact >= crash_speed { from.speed >= 400.0 and result.motion.speed <= 180.0 }

  is_hinged = stance == :hinged
  bike = find_room(from.bike, wanted.bike, is_hinged, solids)

  // A wall that turns the leading half turns the course with it.
  turned = if is_hinged {
    bike.front_angle() - wanted.bike.front_angle()
  } else {
    bike.rear_angle - wanted.bike.rear_angle
  }

  // The hit is made at the speed that the tick began with. But one that's just too slow has to be
  // found too, or pedaling would make a crash of it in the next tick.
  could_crash = bike != wanted.bike and max(from.speed, wanted.speed) >= slowest_crash
  firmness = if could_crash {
    firmness_of_hit(from.bike, wanted, bike, is_hinged, solids)
  } else {
    0.0
  }

  impact = if from.speed >= slowest_crash {
    from.speed - speed_left(from.speed, firmness)
  } else {
    0.0
  }

  // A crash or a square hit is over at once, so that none of it is left to count in the next tick.
  speed = if impact >= crash_speed or firmness == 1.0 {
    shoving_speed
  } else {
    speed_left(wanted.speed, share_blocked(from.bike, wanted.bike, bike))
  }

  motion = Motion { ..wanted, bike, course: wanted.course + turned, speed }
  Landing { motion, impact }
}

// How much of a whole move would be blocked from the moment of the hit, from 0 to 1. The share that
// this tick lost won't do, since that depends on how much of the tick was left.
fn firmness_of_hit(
  from: Bike,
  wanted: Motion,
  reached: Bike,
  is_hinged: Bool,
  solids: [Solid],
) -> F64 {
  move = wanted.bike.hinge - from.hinge
  nearby = within_a_move(from, solids)
  touching = first_touch(wanted.bike, move, nearby)

  // A bicycle that's already scraping one wall meets another later in the move.
  if [touching, wanted.bike].any(bike => is_hit_square(bike, wanted.course, is_hinged, nearby)) {
    return 1.0
  }

  // Two slanting touches can stop it as one square one does, as when the handlebars jam in a door.
  is_wedged = share_blocked(from, wanted.bike, reached) >= checked_share
    and share_blocked_ahead(reached, reached, move, is_hinged, nearby) >= stuck_share
  if is_wedged { return 1.0 }

  share_blocked_ahead(Bike { ..from, hinge: touching.hinge }, touching, move, is_hinged, nearby)
}

// Backs a bicycle up along the move that it has made, until it only just overlaps a solid.
fn first_touch(moved: Bike, move: Vector, solids: [Solid]) -> Bike {
  var bike = moved, step = move
  for _ in 0..10 {
    step = step / 2.0
    earlier = Bike { ..bike, hinge: bike.hinge - step }
    if not earlier.is_clear_of(solids) { bike = earlier }
  }

  bike
}

// The rear half of a hinged frame only trails, and swings clear of whatever it meets.
fn is_hit_square(bike: Bike, course: F64, is_hinged: Bool, solids: [Solid]) -> Bool {
  (contact, is_front) = deepest_contact(bike, solids) else return false
  (is_front or not is_hinged)
    and -contact.normal.along(direction(course)) >= widest_square_hit.cos()
}

// Tries a move that ends in the given shape, without making it.
fn share_blocked_ahead(
  from: Bike,
  shape: Bike,
  move: Vector,
  is_hinged: Bool,
  solids: [Solid],
) -> F64 {
  wanted = Bike { ..shape, hinge: from.hinge + move }
  share_blocked(from, wanted, find_room(from, wanted, is_hinged, solids))
}

// How much of the wanted distance wasn't covered, from 0 to 1.
fn share_blocked(from: Bike, wanted: Bike, reached: Bike) -> F64 {
  move = wanted.hinge - from.hinge
  if move.length() < 0.01 { return 0.0 }
  (1.0 - (reached.hinge - from.hinge).along(move) / move.along(move)).clamp(0.0, 1.0)
}

// A scrape costs little and a head-on hit costs nearly everything. A shove's worth is always left,
// so that the bicycle slides off a corner and doesn't stick to it.
fn speed_left(speed: F64, blocked: F64) -> F64 {
  if speed.abs() <= shoving_speed { return speed }
  approach(speed, shoving_speed.copysign(speed), speed.abs() * blocked.powi(4))
}

// Tries the whole move, then the move with no change of shape, and then the change of shape alone.
fn find_room(from: Bike, wanted: Bike, is_hinged: Bool, solids: [Solid]) -> Bike {
  claim result.is_clear_of(solids) or identical(result, from)
  claim is_short_move(from, result)
  claim is_folded_like(result, from, is_hinged) or is_folded_like(result, wanted, is_hinged)

  nearby = within_a_move(from, solids)
  for attempt in [
    wanted,
    Bike { ..from, hinge: wanted.hinge },
    Bike { ..wanted, hinge: from.hinge },
  ] {
    bike = nudged_out(attempt, is_hinged, nearby)
    if is_within_one_move(from, bike) and bike.is_clear_of(solids) { return bike }
  }

  from
}

// Being clear isn't enough, since a part that's past the middle of a post is nudged out behind it.
fn is_within_one_move(from: Bike, to: Bike) -> Bool {
  moved = to.parts()
  for i, part in from.parts() {
    (was, now) = (part.capsule, moved[i].capsule)
    is_near = (now.from - was.from).length() <= longest_swing
      and (now.to - was.to).length() <= longest_swing
    if not is_near { return false }
  }

  (to.hinge - from.hinge).length() <= longest_move
}

fn within_a_move(bike: Bike, solids: [Solid]) -> List<Solid> {
  vicinity = around(bike.hinge, reach + longest_move)
  solids.filter(solid => solid.bounds().meets(vicinity))
}

fn nudged_out(start: Bike, is_hinged: Bool, solids: [Solid]) -> Bike {
  claim is_folded_like(result, start, is_hinged)

  var bike = start
  for _ in 0..most_nudges {
    (contact, is_front) = deepest_contact(bike, solids) else break
    bike = nudged(bike, contact, is_hinged, is_front)
  }

  bike
}

// The worst overlap, and whether it's on the front half.
fn deepest_contact(bike: Bike, solids: [Solid]) -> (Contact, Bool)? {
  if solids.is_empty() { return none }
  var deepest: (Contact, Bool)? = none
  for part in bike.parts() {
    for solid in solids {
      contact = part.capsule.contact(solid) else continue
      if deepest is some((other, _)) and other.depth >= contact.depth { continue }
      deepest = (contact, part.is_front)
    }
  }

  deepest
}

// Shares a push between shifting and turning, as a lever would. A hinged frame turns only the half
// that was touched, which is what lets it snake round a corner.
fn nudged(bike: Bike, contact: Contact, is_hinged: Bool, is_front: Bool) -> Bike {
  inertia = if not is_hinged {
    whole_inertia
  } else if is_front {
    front_inertia
  } else {
    rear_inertia
  }

  lever = (contact.place - bike.hinge).across(contact.normal)
  push = (contact.depth + 0.1) / (1.0 + lever * lever / inertia)
  turn = push * lever / inertia
  hinge = bike.hinge + contact.normal * push
  if not is_hinged {
    return Bike { ..bike, hinge, rear_angle: bike.rear_angle + turn }
  }

  bend = (bike.bend + (if is_front { turn } else { -turn })).clamp(-widest_swing, widest_swing)
  rear_angle = if is_front { bike.front_angle() + turn - bend } else { bike.rear_angle + turn }
  Bike { ..bike, hinge, rear_angle, bend }
}
