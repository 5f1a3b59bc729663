import math { pi }
import ./days { Day }
import ./events { Event }
import ./geometry { Capsule }
import ./helpers/riding {
  all_open, events_of, holds, launched, moved, pedaling, ridden, started, tight,
}
import ./helpers/runway { at_row }
import ./helpers/yard { aimed_at, facing_house, house_front, yard }
import ./latch { Hold }
import ./tiles { Tile }
import ./town { center_of }
import ./vector { point }

// No other test file may build a Ride, so `moved` and `launched` in helpers/ go through this.
pub fn copy_for_tests(ride: Ride, motion: Motion) -> Ride { Ride { ..ride, motion } }

// The front wheel reaches the first curb after 164 ticks, and the second after 246.
test "a curb at top speed is a jolt of 28, which wears each latch by 14" {
  ride = at_row(17, 100.0, (100, 90, 80))
  expect holds(ridden(ride, pedaling, 180)) == (86, 76, 66)
  expect holds(ridden(ride, pedaling, 270)) == (72, 62, 52)
}

test "a jolt opens just the latches that it beats" {
  expect holds(ridden(at_row(17, 100.0, (27, 28, 29)), pedaling, 180)) == (0, 14, 15)
}

test "an unfolded bicycle boards if the door is wider than its handlebars, and not if it's narrower" {
  wide = ridden(at_row(7, 87.0, (100, 100, 100)), pedaling)
  expect wide.outcome() == :boarded and wide.latches.open_count() == 0 and not wide.is_ideal()
  expect ridden(at_row(7, 85.0, (100, 100, 100)), pedaling).outcome() == :missed
}

test "a folded bicycle boards if the door is wider than it is, and not if it's narrower" {
  expect ridden(at_row(7, 60.0, (9, 9, 9)), pedaling).outcome() == :boarded
  narrow = ridden(at_row(7, 54.0, (9, 9, 9)), pedaling)
  expect narrow.motion.bike.is_folded() and narrow.outcome() == :missed
}

test "folding on the rumble strip is ideal, and folding at the first curb isn't" {
  expect ridden(at_row(7, 80.0, (9, 9, 9)), pedaling).is_ideal()
  early = ridden(at_row(17, 80.0, (9, 9, 9)), pedaling)
  expect early.outcome() == :boarded and early.motion.bike.is_folded() and not early.is_ideal()
}

// Comes undone on the strip and slides aboard, the sooner for a longer run-up. Returns how many
// ticks that took from the last latch letting go, and whether the fold was ideal.
fn slid_aboard(run_up: Int) -> (Int, Bool) {
  var ride = at_row(4, 80.0, (1, 1, 1), behind: F64(run_up)), ticks = 0
  while ride.outcome() == :riding {
    if ride.latches.open_count() == 3 { ticks += 1 }
    ride.step(pedaling)
  }

  (ticks, ride.is_ideal())
}

test "a fold that's aboard in two seconds is ideal, and one that takes a moment longer isn't" {
  expect slid_aboard(253) == (240, true)
  expect slid_aboard(245) == (243, false)
}

test "a burst shuts the frame again, loosely, and leaves the stem and the seat down" {
  luggage = ridden(at_row(17, 80.0, (9, 9, 9)), pedaling, 180)
  expect luggage.stance() == :luggage
  pulled = ridden(luggage, Controls { burst: true }, 30)
  expect holds(pulled) == (20, 0, 0) and pulled.motion.bike.bend == 0.0 and pulled.slide is none
}

test "a burst lasts three quarters of a second, and holding the key doesn't stretch it" {
  start = at_row(17, 80.0, (100, 100, 100))
  expect ridden(start, Controls { burst: true }, 90).legs.is_bursting()
  expect not ridden(start, Controls { burst: true }, 91).legs.is_bursting()
  expect ridden(start, Controls { burst: true }, 262).legs.is_bursting()
}

test "a latch that flies open ends a burst" {
  var ride = ridden(at_row(17, 80.0, (100, 9, 100)), pedaling, 140)
  while ride.jolt == 0 {
    ride.step(Controls { burst: true })
    expect ride.legs.is_bursting() == not ride.latches.stem.is_open()
  }

  expect ride.legs is :winded(_)
}

// The front wheel is 2 short of the first curb, and the landing is 3 past it.
test "a curb and a crash in the same tick are one jolt, the harder of the two" {
  ride = at_row(12, 80.0, (100, 100, 100), behind: 42.0)
  motion = Motion { ..moved(ride, point(0.0, -5.0)).motion, speed: each(180.0, 700.0) }
  expect ride.jolt_from(collision.Landing { motion, impact: 250.0 })
    == (if motion.speed == 180.0 { 12 } else { 28 })
}

test "the train leaves on the tick" {
  start = at_row(17, 80.0, (100, 100, 100))
  expect ridden(start, Controls {}, 1199).outcome() == :riding
  expect ridden(start, Controls {}, 1200).outcome() == :missed
}

test "a bicycle that comes undone in an alley stays hinged until there's room to fold" {
  alley = """
    ===D===
    ,,,,,,,
    ,,,,,,,
    ,,,,,,,
    ###,###
    ###,###
    ###,###
    ###,###
    """

  start = started(Frozen.of(Town(alley, 80.0)), center_of(3, 6), -pi / 2.0, all_open)
  expect ridden(start, pedaling, 60).stance() == :hinged
  expect ridden(start, pedaling, 240).motion.bike.is_folded()

  // Half of it in the alley is enough, on the way out or on the way in.
  for (row, course) in [(4, -pi / 2.0), (3, pi / 2.0)] {
    half_in = Ride.start(start.town, center_of(3, row), course, all_open, 10)
    expect half_in?.stance() == :hinged
  }
}

// Pedals from rest into a house and presses on, and returns what happened and the holds it left.
fn rammed(run_up: F64, latches: Latches = tight) -> (List<Event>, (Int, Int, Int)) {
  var ride = facing_house(run_up, latches: latches)
  events = events_of(edit ride, pedaling, 480)
  (events, holds(ride))
}

test "a square hit at 553 is one crash of 18" {
  expect rammed(each(249.0, 250.0)) == ([Event.crash(18)], (91, 91, 91))
}

test "a square hit at top speed is one crash of 25" {
  expect rammed(each(595.0, 598.0, 601.0)) == ([Event.crash(25)], (88, 88, 88))
}

test "a square hit at top speed opens a frame that a burst has shut" {
  loose = Latches { ..tight, frame: shut_with(20) }
  expect rammed(each(595.0, 598.0, 601.0), latches: loose)
    == ([Event.crash(25), :opened("Frame")], (0, 88, 88))
}

test "a square hit at 408 is a crash of 11, and one at 496 is a crash of 15" {
  expect rammed(137.0) == ([Event.crash(11)], (95, 95, 95))
  expect rammed(202.0) == ([Event.crash(15)], (93, 93, 93))
}

// The first hits at 346. The others hit at 398, and one more tick of pedaling would make that 403.
test "a square hit slower than 400 is no crash" {
  expect rammed(each(100.0, 129.5, 131.0, 132.5)) == (List<Event>(), (100, 100, 100))
}

test "luggage that slides square into the train's side crashes, and its fold is no longer ideal" {
  var ride = at_row(7, 80.0, (9, 9, 9), off_center: 240.0, behind: F64(each(43..53)))
  while ride.motion.bike.hinge.y > 20.0 { ride.step(pedaling) }
  expect ride.motion.bike.is_folded() and 550.0 < ride.motion.speed < 560.0
  expect ride.slide is not none
  expect events_of(edit ride, pedaling, 240) == [Event.crash(18)] and ride.slide is none
}

test "a wall that's met at a shallow slant turns the bicycle along it, with no crash and no wear" {
  var ride = aimed_at(yard(:house), house_front, 600.0, tight, slant: pi / 2.0 - 0.4)
  expect events_of(edit ride, pedaling, 240).is_empty() and holds(ride) == (100, 100, 100)
  expect ride.motion.course.abs() < 0.15 and ride.motion.speed > 650.0
}

// The faces are worked out by hand from the sizes in town.stet. A short thing stands alone, so that
// a bicycle that slides off it has nothing else to hit.
table Target | tile: Tile | length: Int | face: F64 {
  house      | :house     | 27          | 1331.0
  hedge      | :hedge     | 27          | 1331.0
  water      | :water     | 27          | 1331.0
  train      | :pavement  | 27          | 0.0
  car        | :car       | 3           | 1316.0
  stall      | :stall     | 1           | 1326.0
  bench      | :bench     | 1           | 1290.0
  tree       | :tree      | 1           | 1318.0
  bollard    | :bollard   | 1           | 1276.0
}

// The fastest is that of a burst.
type Speed = Int where 200 <= it <= 960

fn latches_with(frame: Bool, stem: Bool, seat: Bool) -> Latches {
  Latches {
    frame: if frame { :open } else { tight.frame },
    stem: if stem { :open } else { tight.stem },
    seat: if seat { :open } else { tight.seat },
  }
}

// Lets a bicycle fall into the shape that its latches give it, and puts its foremost point just
// short of the middle of the target.
fn lined_up(target: Target, latches: Latches, slant: F64 = 0.0) -> Ride {
  (town, open_ground) = (yard(target.tile, length: target.length), house_front + point(0.0, 300.0))
  ride = ridden(aimed_at(town, open_ground, 0.0, latches, slant: slant), Controls {}, 90)
  part = ride.motion.bike.parts().min_by(part => part.capsule.bounds().top) else panic("no parts")
  (from, to) = (part.capsule.from, part.capsule.to)
  aside = house_front.x - (if from.y < to.y { from.x } else { to.x })
  moved(ride, point(aside, target.face + 10.0 - part.capsule.bounds().top))
}

// Rides until something is in the way, and presses on for a second. Returns the speed that the
// bicycle had until then, and the jolt of each crash from then on.
fn hit(start: Ride, controls: Controls) -> (F64, List<Jolt>) {
  var ride = copy start
  loop {
    stance = ride.stance_when(ride.legs.after(controls.burst).is_bursting())
    if not ride.motion.next(controls, ride.latches, stance, :pavement).bike
        .is_clear_of(ride.town.solids) {
      break
    }

    if ride.outcome() != :riding { panic("nothing was hit") }
    ride.step(controls)
  }

  speed = ride.motion.speed
  var jolts = List<Jolt>()
  for _ in 0..120 {
    ride.step(controls)
    if ride.has_crashed { jolts.push(ride.jolt) }
  }

  (speed, jolts)
}

// The jolt rises evenly from 11 at 408 to 25 at 700.
fn square_jolt(speed: F64) -> F64 { 11.0 + (speed - 408.0) * 14.0 / 292.0 }

// Two jolts that are this near the line are within 1 of each other at the same speed, and the
// faster is never softer by more than that.
fn is_right_for_square_hit(speed: F64, jolts: [Jolt]) -> Bool {
  if speed < 400.0 { return jolts.is_empty() }
  jolts is [jolt] and F64(jolt).is_near(square_jolt(speed), 0.6)
}

test "any square hit on anything solid has the one jolt that its speed gives" (
  target: Target,
  open: (Bool, Bool, Bool),
  speed: Speed,
  back: u8,
  pedal: Bool,
) {
  start =
    launched(lined_up(target, latches_with(open.0, open.1, open.2)), F64(speed), F64(back) / 10.0)
  (hit_at, jolts) = hit(start, Controls { pedal })
  expect is_right_for_square_hit(hit_at, jolts)
}

// In thousandths of a radian off square.
type Skew = Int where -99 <= it <= 99
type Slant = Int where -1200 <= it <= 1200

test "a hit within 0.1 radians of square is square" (
  open: (Bool, Bool, Bool),
  skew: Skew,
  speed: Speed,
  back: u8,
) {
  start = lined_up(:house, latches_with(open.0, open.1, open.2), slant: F64(skew) / 1000.0)
  (hit_at, jolts) = hit(launched(start, F64(speed), F64(back) / 10.0), pedaling)
  expect is_right_for_square_hit(hit_at, jolts)
}

test "a hit at any slant is at most one crash, and no harder than a square one" (
  open: (Bool, Bool, Bool),
  slant: Slant,
  speed: Speed,
  back: u8,
) {
  start = lined_up(:house, latches_with(open.0, open.1, open.2), slant: F64(slant) / 1000.0)
  (hit_at, jolts) = hit(launched(start, F64(speed), F64(back) / 10.0), pedaling)
  expect jolts.size <= 1 and jolts.all(jolt => F64(jolt) <= square_jolt(hit_at) + 0.6)
}

test "further off square the jolt is softer, and soon there's none" {
  jolts = [0.09, 0.15, 0.2, 0.3].map(slant => {
    hit(launched(lined_up(:house, tight, slant: slant), 700.0, 3.0), pedaling).1.sum()
  })

  expect 25 == jolts[0] > jolts[1] > jolts[2] > jolts[3] == 0
}

test "a square hit jolts the same while the bicycle is folding up or being pulled straight" (
  open: (Bool, Bool, Bool),
  speed: Speed,
  back: u8,
  burst: Bool,
) {
  latches = latches_with(open.0, open.1, open.2)
  shaped = if burst { lined_up(:house, latches) } else { facing_house(10.0, latches: latches) }
  (hit_at, jolts) = hit(launched(shaped, F64(speed), F64(back)), Controls { pedal: true, burst })
  expect is_right_for_square_hit(hit_at, jolts)
}

// Tries starts that are spread over one tick's travel, so that each meets the wall at another
// moment.
fn is_free_of_luck(ride: Ride, speed: F64) -> Bool {
  hits = List.filled_by(8, i => hit(launched(ride, speed, F64(i) * speed / 960.0), pedaling).1)
  (softest, hardest) =
    (hits.map(jolts => jolts.sum()).min() else 0, hits.map(jolts => jolts.sum()).max() else 0)
  hits.all(jolts => jolts.size <= 1) and hardest - softest <= 1
}

test "a hit at a slant jolts the same wherever the ride began" {
  latches = each(tight, latches_with(true, false, false), latches_with(true, true, true))
  slant = each(-0.4, -0.2, 0.15, 0.2, 0.4, 0.8, 1.2)
  expect is_free_of_luck(lined_up(:house, latches, slant: slant), 700.0)
}

test "a hit off the middle of a post jolts the same wherever the ride began" {
  latches = each(tight, latches_with(true, true, true))
  aside = point(each(2.0, 4.0, 7.0), 0.0)
  expect is_free_of_luck(moved(lined_up(each(Target.bollard, :tree), latches), aside), 700.0)
}

// The rear wheel crabs along some 90 to the right of the front one. `hit` panics if it misses.
test "a post that meets the trailing half of a hinged frame swings it aside, and is no crash" {
  hinged = lined_up(:bollard, latches_with(true, false, false))
  start = launched(moved(hinged, point(-F64(each(80..125)), 0.0)), 500.0, 3.0)
  expect hit(start, pedaling) == (500.0, List<Jolt>())
  expect ridden(start, pedaling, 120).motion.bike.rear_axle().y < 1200.0
}

test "handlebars that jam in the door jolt as a square hit does" {
  start = moved(at_row(2, each(60.0, 70.0, 80.0), (100, 100, 100)), point(0.0, -100.0))
  expect hit(launched(start, 700.0, F64(each(0..6))), pedaling).1 == [25]
}

test "a bicycle that scrapes along an alley still crashes at its end" {
  alley = "===D===\n#######\n" + "###,###\n".repeat(6)
  start = started(Frozen.of(Town(alley, 80.0)), center_of(3, 6), -pi / 2.0, tight)
  var ride = launched(start, 700.0, F64(each(0..6)))
  controls = Controls { pedal: true, steer: each(-1.0, 0.3, 1.0) }
  expect events_of(edit ride, controls, 120) == [Event.crash(25)]
}

// From too narrow for any shape, to wide enough for the handlebars.
type Doorway = Int where 30 <= it <= 100

// Each move holds the steering, the brake and the burst for a quarter of a second.
type Moves = List<(i8, Bool, Bool)> where it.size <= 8

test "however the train is charged at, its door is the only way in" (
  width: Doorway,
  off_center: i8,
  holds: (Hold, Hold, Hold),
  speed: Speed,
  moves: Moves,
) {
  set_time_limit(120s)
  var ride = launched(at_row(4, F64(width), holds, off_center: F64(off_center)), F64(speed), 0.0)
  door = ride.town.door
  for (steer, brake, burst) in moves + [(0, false, false); 6] {
    for _ in 0..30 {
      ride.step(Controls { steer: F64(steer) / 128.0, pedal: true, brake, burst })

      // Wherever a part crosses the middle of the wall, all of its thickness is between the jambs.
      for part in ride.motion.bike.parts() {
        (from, to) = (part.capsule.from, part.capsule.to)
        if (from.y < -22.0) == (to.y < -22.0) { continue }
        crossing = from.toward(to, (-22.0 - from.y) / (to.y - from.y))
        expect (crossing.x - door.x).abs() + part.capsule.radius <= door.width / 2.0 + 1e-6
      }
    }
  }

  if ride.outcome() == :boarded { expect (ride.motion.bike.hinge.x - door.x).abs() < 170.0 }
}

test "on every day, the train's side is solid from end to end but for its door" {
  for day in Day.all {
    town = day.town()
    for x in -200..town.column_count() * 120 + 200 by 4 {
      speck = Capsule { from: point(F64(x), -22.0), to: point(F64(x), -22.0), radius: 0.001 }
      is_solid = town.solids.any(solid => speck.contact(solid) is not none)
      expect is_solid == ((F64(x) - town.door.x).abs() >= day.door_width / 2.0)
    }
  }
}

// The angle is to the wall, in hundredths of a radian.
type Glance = Int where 5 <= it <= 50

test "glancing off a wall and scraping along it is no crash, in any shape and at any speed" (
  open: (Bool, Bool, Bool),
  glance: Glance,
  is_leftward: Bool,
  speed: Speed,
  back: u8,
) {
  slant = (pi / 2.0 - F64(glance) / 100.0) * (if is_leftward { -1.0 } else { 1.0 })
  start = lined_up(:house, latches_with(open.0, open.1, open.2), slant: slant)
  expect hit(launched(start, F64(speed), F64(back) / 10.0), pedaling).1.is_empty()
}
