import ./days { Day }
import ./handling { Controls, Latches }
import ./helpers/riding { bounced, coasting, launched, pedaling, ridden, winding }
import ./helpers/runway { at_row, facing_door, stuck_on_thursday }
import ./pilot { Pilot }
import ./ride { Slide }

test "a ride that boards is told apart by when it folded" {
  expect ending_of(ridden(at_row(7, 80.0, (9, 9, 9)), pedaling)) == :ideal
  expect ending_of(ridden(at_row(17, 80.0, (9, 9, 9)), pedaling)) == :early
  expect ending_of(ridden(at_row(7, 96.0, (100, 100, 100)), pedaling)) == :unfolded
}

test "a brush with the side of the door is forgiven, and a crash into it isn't" {
  expect ending_of(ridden(at_row(7, 80.0, (9, 9, 9), off_center: 16.0), pedaling)) == :ideal
  expect ending_of(ridden(at_row(7, 80.0, (9, 9, 9), off_center: 40.0), pedaling)) == :bumped
}

test "a bicycle that's left half in the door is stuck, and one on the platform has missed it" {
  expect ending_of(ridden(at_row(7, 70.0, (100, 100, 100)), pedaling)) == :stuck
  expect ending_of(ridden(at_row(7, 70.0, (100, 100, 100)), Controls {})) == :missed
}

// Pressing on for longer slews the bicycle round in the doorway, so it has to be steered back in.
test "a rider who's stuck in the door can back out, bounce and scoot aboard, folded early" {
  stuck = stuck_on_thursday(each(120, 240))
  expect ending_of(stuck) == :stuck and stuck.latches.seat == :shut(30, 60)
  backed = ridden(stuck, Controls { brake: true }, 58)
  var ride = ridden(ridden(backed, Controls { brake: true, bounce: true }, 62), coasting, 1)
  expect ride.jolt == 31 and ride.latches.are_all_open()

  route = Day.thursday.route()
  var pilot = Pilot { route, leg: route.last_leg() }
  while ride.outcome() == :riding { ride.step(pilot.controls(ride)) }
  expect ending_of(ride) == :early
}

const only_seat_shut = Latches { frame: :open, stem: :open, seat: :shut(35, 0) }

test "a bounce at speed makes a perfect fold" {
  var ride = facing_door(:monday, 1200.0, only_seat_shut)
  while ride.motion.bike.hinge.y > 440.0 { ride.step(pedaling) }
  ride = bounced(ride, 72, controls: pedaling)
  expect ride.jolt == 36 and ride.slide?.ticks == 0 and ride.motion.speed.is_near(350.0, 10.0)
  expect ending_of(ridden(ride, pedaling)) == :ideal
}

// Winds up at rest, and lets go in a tick that begins at a speed.
fn let_go_at(
  speed: F64,
  distance: F64,
  ticks: Int = 80,
  latches: Latches = only_seat_shut,
) -> Ride {
  wound = ridden(facing_door(:monday, distance, latches), winding, ticks)
  ridden(launched(wound, speed, 0.0), pedaling, 1)
}

// Pedaling takes the 299 past 300 before that tick is over.
test "a bounce makes an ideal fold from 300 forward, and from no less however soon it's aboard" {
  (speed, ending) = each((300.0, Ending.ideal), (299.0, Ending.early))
  ride = ridden(let_go_at(speed, 150.0), pedaling)
  expect ride.slide is some(slide) and slide.ticks <= 240 and ending_of(ride) == ending
  expect let_go_at(-300.0, 150.0).slide?.is_from_crawl == true
}

// The front axle is 1 short of the strip.
test "a slow fold on the strip counts against the rider only if a bounce shares its tick" {
  loose = Latches { frame: :shut(9, 60), stem: :open, seat: :open }
  (ticks, is_from_crawl) = each((1, false), (2, true))
  ride = let_go_at(250.0, 341.0, ticks: ticks, latches: loose)
  expect ride.jolt == 14 and ride.slide == Slide { ticks: 0, is_from_crawl }
}

test "a bicycle that was bounced up from a crawl can be pulled straight, and still fold ideally" {
  early = let_go_at(0.0, 1200.0)
  expect early.slide?.is_from_crawl == true
  pulled = ridden(ridden(early, Controls { burst: true }, 1), pedaling, 10)
  expect not pulled.latches.frame.is_open() and pulled.slide is none
  expect ending_of(ridden(pulled, pedaling)) == :ideal
}
