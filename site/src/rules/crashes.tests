// Rides into solid things, square on and at a slant, and looks at the jolts.
import math { pi }
import ./events { Event }
import ./handling { Controls, Latches }
import ./helpers/riding {
  Speed, events_of, holds, launched, moved, pedaling, ridden, started, tight,
}
import ./helpers/runway { at_row }
import ./helpers/yard { aimed_at, facing_house, house_front, yard }
import ./latch { Jolt, shut_with }
import ./ride { Ride }
import ./tiles { Tile }
import ./town { Town, center_of }
import ./vector { point }

// Pedals from rest into a house and presses on, and returns what happened and the holds it left.
fn rammed(run_up: F64, latches: Latches = tight) -> (List<Event>, (Int, Int, Int)) {
  var ride = facing_house(run_up, latches: latches)
  events = events_of(edit ride, pedaling, 480)
  (events, holds(ride))
}

test "a square hit at 553 is one crash of 18" {
  expect rammed(each(249.0, 250.0)) == ([Event.crash(18)], (91, 91, 91))
}

test "a square hit at top speed is one crash of 25" {
  expect rammed(each(595.0, 598.0, 601.0)) == ([Event.crash(25)], (88, 88, 88))
}

test "a square hit at top speed opens a frame that a burst has shut" {
  loose = Latches { ..tight, frame: shut_with(20) }
  expect rammed(each(595.0, 598.0, 601.0), latches: loose)
    == ([Event.crash(25), :opened(:frame)], (0, 88, 88))
}

test "a square hit at 408 is a crash of 11, and one at 496 is a crash of 15" {
  expect rammed(137.0) == ([Event.crash(11)], (95, 95, 95))
  expect rammed(202.0) == ([Event.crash(15)], (93, 93, 93))
}

// The first hits at 346. The others hit at 398, and one more tick of pedaling would make that 403.
test "a square hit slower than 400 is no crash" {
  expect rammed(each(100.0, 129.5, 131.0, 132.5)) == (List<Event>(), (100, 100, 100))
}

test "luggage that slides square into the train's side crashes, and its fold is no longer ideal" {
  var ride = at_row(7, 80.0, (9, 9, 9), off_center: 240.0, behind: F64(each(43..53)))
  while ride.motion.bike.hinge.y > 20.0 { ride.step(pedaling) }
  expect ride.motion.bike.is_folded() and 550.0 < ride.motion.speed < 560.0
  expect ride.slide is not none
  expect events_of(edit ride, pedaling, 240) == [Event.crash(18)] and ride.slide is none
}

test "a wall that's met at a shallow slant turns the bicycle along it, with no crash and no wear" {
  var ride = aimed_at(yard(:house), house_front, 600.0, tight, slant: pi / 2.0 - 0.4)
  expect events_of(edit ride, pedaling, 240).is_empty() and holds(ride) == (100, 100, 100)
  expect ride.motion.course.abs() < 0.15 and ride.motion.speed > 650.0
}

// The faces are worked out by hand from the sizes in town.stet. A short thing stands alone, so that
// a bicycle that slides off it has nothing else to hit.
table Target | tile: Tile | length: Int | face: F64 {
  house      | :house     | 27          | 1331.0
  hedge      | :hedge     | 27          | 1331.0
  water      | :water     | 27          | 1331.0
  train      | :pavement  | 27          | 0.0
  car        | :car       | 3           | 1316.0
  stall      | :stall     | 1           | 1326.0
  bench      | :bench     | 1           | 1290.0
  tree       | :tree      | 1           | 1318.0
  bollard    | :bollard   | 1           | 1276.0
}

fn latches_with(frame: Bool, stem: Bool, seat: Bool) -> Latches {
  Latches {
    frame: if frame { :open } else { tight.frame },
    stem: if stem { :open } else { tight.stem },
    seat: if seat { :open } else { tight.seat },
  }
}

// Lets a bicycle fall into the shape that its latches give it, and puts its foremost point just
// short of the middle of the target.
fn lined_up(target: Target, latches: Latches, slant: F64 = 0.0) -> Ride {
  (town, open_ground) = (yard(target.tile, length: target.length), house_front + point(0.0, 300.0))
  ride = ridden(aimed_at(town, open_ground, 0.0, latches, slant: slant), Controls {}, 90)
  part = ride.motion.bike.parts().min_by(part => part.capsule.bounds().top) else panic("no parts")
  (from, to) = (part.capsule.from, part.capsule.to)
  aside = house_front.x - (if from.y < to.y { from.x } else { to.x })
  moved(ride, point(aside, target.face + 10.0 - part.capsule.bounds().top))
}

// Rides until something is in the way, and presses on for a second. Returns the speed that the
// bicycle had until then, and the jolt of each crash from then on.
fn hit(start: Ride, controls: Controls) -> (F64, List<Jolt>) {
  var ride = copy start
  loop {
    stance = ride.latches.stance(ride.legs.after(controls.burst).is_bursting())
    if not ride.motion.next(controls, ride.latches, stance, :pavement).bike
        .is_clear_of(ride.town.solids) {
      break
    }

    if ride.outcome() != :riding { panic("nothing was hit") }
    ride.step(controls)
  }

  speed = ride.motion.speed
  var jolts = List<Jolt>()
  for _ in 0..120 {
    ride.step(controls)
    if ride.has_crashed { jolts.push(ride.jolt) }
  }

  (speed, jolts)
}

// The jolt rises evenly from 11 at 408 to 25 at 700.
fn square_jolt(speed: F64) -> F64 { 11.0 + (speed - 408.0) * 14.0 / 292.0 }

// Two jolts that are this near the line are within 1 of each other at the same speed, and the
// faster is never softer by more than that.
fn is_right_for_square_hit(speed: F64, jolts: [Jolt]) -> Bool {
  if speed < 400.0 { return jolts.is_empty() }
  jolts is [jolt] and F64(jolt).is_near(square_jolt(speed), 0.6)
}

test "any square hit on anything solid has the one jolt that its speed gives" (
  target: Target,
  open: (Bool, Bool, Bool),
  speed: Speed,
  back: u8,
  pedal: Bool,
) {
  start =
    launched(lined_up(target, latches_with(open.0, open.1, open.2)), F64(speed), F64(back) / 10.0)
  (hit_at, jolts) = hit(start, Controls { pedal })
  expect is_right_for_square_hit(hit_at, jolts)
}

// In thousandths of a radian off square.
type Skew = Int where -99 <= it <= 99
type Slant = Int where -1200 <= it <= 1200

test "a hit within 0.1 radians of square is square" (
  open: (Bool, Bool, Bool),
  skew: Skew,
  speed: Speed,
  back: u8,
) {
  start = lined_up(:house, latches_with(open.0, open.1, open.2), slant: F64(skew) / 1000.0)
  (hit_at, jolts) = hit(launched(start, F64(speed), F64(back) / 10.0), pedaling)
  expect is_right_for_square_hit(hit_at, jolts)
}

test "a hit at any slant is at most one crash, and no harder than a square one" (
  open: (Bool, Bool, Bool),
  slant: Slant,
  speed: Speed,
  back: u8,
) {
  start = lined_up(:house, latches_with(open.0, open.1, open.2), slant: F64(slant) / 1000.0)
  (hit_at, jolts) = hit(launched(start, F64(speed), F64(back) / 10.0), pedaling)
  expect jolts.size <= 1 and jolts.all(jolt => F64(jolt) <= square_jolt(hit_at) + 0.6)
}

test "further off square the jolt is softer, and soon there's none" {
  jolts = [0.09, 0.15, 0.2, 0.3].map(slant => {
    hit(launched(lined_up(:house, tight, slant: slant), 700.0, 3.0), pedaling).1.sum()
  })

  expect 25 == jolts[0] > jolts[1] > jolts[2] > jolts[3] == 0
}

test "a square hit jolts the same while the bicycle is folding up or being pulled straight" (
  open: (Bool, Bool, Bool),
  speed: Speed,
  back: u8,
  burst: Bool,
) {
  latches = latches_with(open.0, open.1, open.2)
  shaped = if burst { lined_up(:house, latches) } else { facing_house(10.0, latches: latches) }
  (hit_at, jolts) = hit(launched(shaped, F64(speed), F64(back)), Controls { pedal: true, burst })
  expect is_right_for_square_hit(hit_at, jolts)
}

// Tries starts that are spread over one tick's travel, so that each meets the wall at another
// moment.
fn is_free_of_luck(ride: Ride, speed: F64) -> Bool {
  hits = List.filled_by(8, i => hit(launched(ride, speed, F64(i) * speed / 960.0), pedaling).1)
  (softest, hardest) =
    (hits.map(jolts => jolts.sum()).min() else 0, hits.map(jolts => jolts.sum()).max() else 0)
  hits.all(jolts => jolts.size <= 1) and hardest - softest <= 1
}

test "a hit at a slant jolts the same wherever the ride began" {
  latches = each(tight, latches_with(true, false, false), latches_with(true, true, true))
  slant = each(-0.4, -0.2, 0.15, 0.2, 0.4, 0.8, 1.2)
  expect is_free_of_luck(lined_up(:house, latches, slant: slant), 700.0)
}

test "a hit off the middle of a post jolts the same wherever the ride began" {
  latches = each(tight, latches_with(true, true, true))
  aside = point(each(2.0, 4.0, 7.0), 0.0)
  expect is_free_of_luck(moved(lined_up(each(Target.bollard, :tree), latches), aside), 700.0)
}

// The rear wheel crabs along some 90 to the right of the front one. `hit` panics if it misses.
test "a post that meets the trailing half of a hinged frame swings it aside, and is no crash" {
  hinged = lined_up(:bollard, latches_with(true, false, false))
  start = launched(moved(hinged, point(-F64(each(80..125)), 0.0)), 500.0, 3.0)
  expect hit(start, pedaling) == (500.0, List<Jolt>())
  expect ridden(start, pedaling, 120).motion.bike.rear_axle().y < 1200.0
}

test "handlebars that jam in the door jolt as a square hit does" {
  start = moved(at_row(2, each(60.0, 70.0, 80.0), (100, 100, 100)), point(0.0, -100.0))
  expect hit(launched(start, 700.0, F64(each(0..6))), pedaling).1 == [25]
}

test "a bicycle that scrapes along an alley still crashes at its end" {
  alley = "===D===\n#######\n" + "###,###\n".repeat(6)
  start = started(Frozen.of(Town(alley, 80.0)), center_of(3, 6), -pi / 2.0, tight)
  var ride = launched(start, 700.0, F64(each(0..6)))
  controls = Controls { pedal: true, steer: each(-1.0, 0.3, 1.0) }
  expect events_of(edit ride, controls, 120) == [Event.crash(25)]
}

// The angle is to the wall, in hundredths of a radian.
type Glance = Int where 5 <= it <= 50

test "glancing off a wall and scraping along it is no crash, in any shape and at any speed" (
  open: (Bool, Bool, Bool),
  glance: Glance,
  is_leftward: Bool,
  speed: Speed,
  back: u8,
) {
  slant = (pi / 2.0 - F64(glance) / 100.0) * (if is_leftward { -1.0 } else { 1.0 })
  start = lined_up(:house, latches_with(open.0, open.1, open.2), slant: slant)
  expect hit(launched(start, F64(speed), F64(back) / 10.0), pedaling).1.is_empty()
}
