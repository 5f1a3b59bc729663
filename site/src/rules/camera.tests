import ./clock { tick }
import ./days { Day }
import ./geometry { around }
import ./handling { Controls }
import ./helpers/riding { launched, pedaling, ridden, winding }
import ./helpers/runway { at_row }
import ./pilot { Pilot }

test "the whole bicycle stays in the picture, even in a burst" {
  var ride = Day.thursday.ride(), camera = Camera.on(ride)
  var pilot = Pilot { route: Day.thursday.route(), is_hurried: true }
  while ride.outcome() == :riding {
    ride.step(pilot.controls(ride))
    camera.follow(ride, tick)
    expect around(camera.center, camera.span / 2.0 - 145.0)
      .meets(around(ride.motion.bike.hinge, 0.0))
  }
}

// Whether every part is in the window and above the dashboard.
fn is_in_plain_view(ride: Ride, camera: Camera, window: Vector) -> Bool {
  shown = camera.above_dashboard(window, ride.motion.bike.hinge)
  scale = min(window.x, window.y) / shown.span
  ride.motion.bike.parts().all(part => {
    box = part.capsule.bounds()
    top_left = window / 2.0 + (point(box.left, box.top) - shown.center) * scale
    bottom_right = top_left + point(box.width(), box.height()) * scale
    top_left.x >= 0.0
      and top_left.y >= 0.0
      and bottom_right.x <= window.x
      and bottom_right.y <= window.y - dashboard_depth(window)
  })
}

// From the smallest phone to a large monitor, either way up.
type LongSide = Int where 568 <= it <= 2560
type ShortSide = Int where 320 <= it <= 1440
type Row = Int where 2 <= it <= 16

// Each move holds the steering, the pedals, the brake and the burst for half a second.
type Moves = List<(i8, Bool, Bool, Bool)> where it.size <= 6

test "however it's ridden and in any window, all of the bicycle can be seen" (
  long: LongSide,
  short: ShortSide,
  is_upright: Bool,
  row: Row,
  off_center: i8,
  moves: Moves,
) {
  set_time_limit(120s)
  window = if is_upright { point(F64(short), F64(long)) } else { point(F64(long), F64(short)) }
  var ride = at_row(row, 80.0, (30, 60, 90), off_center: 2.5 * F64(off_center))
  var camera = Camera.on(ride)
  expect is_in_plain_view(ride, camera, window)
  for (steer, pedal, brake, burst) in moves {
    for _ in 0..60 {
      ride.step(Controls { steer: F64(steer), pedal, brake, burst })
      camera.follow(ride, tick)
      expect is_in_plain_view(ride, camera, window)
    }
  }
}

test "a rider who's lining up sees the door too, even in a short window" {
  window = each(point(800.0, 370.0), point(1280.0, 650.0), point(360.0, 700.0))
  ride = at_row(each(2..5), 80.0, (100, 100, 100))
  shown = Camera.on(ride).above_dashboard(window, ride.motion.bike.hinge)
  expect shown.center.y - extent(window, shown.span).y / 2.0 <= -44.0
}

test "the sight covers all that a wide window shows" {
  sight = Camera { center: point(119.0, -119.0), span: 1300.0 }.sight(point(2000.0, 1000.0))
  expect sight.left <= 119.0 - 1300.0 and sight.right >= 119.0 + 1300.0
  expect sight.top <= -119.0 - 650.0 and sight.bottom >= -119.0 + 650.0
}

test "only luggage that's sliding at the door is slowed down" {
  expect pace(ridden(at_row(7, 80.0, (9, 9, 9)), pedaling, 200)) == 0.5
  expect pace(ridden(at_row(7, 96.0, (100, 100, 100)), pedaling, 200)) == 1.0
  expect pace(ridden(at_row(17, 80.0, (9, 9, 9)), pedaling, 200)) == 1.0
}

test "a jolt on a ride's very last tick doesn't keep knocking the picture" {
  // The first curb comes 164 ticks after setting off, so this wait puts it on the last of 1,200.
  ride = ridden(ridden(at_row(17, 96.0, (100, 100, 100)), Controls {}, 1036), pedaling)
  expect ride.outcome() == :missed and ride.jolt == 28
  var camera = Camera.on(ride)
  for _ in 0..120 { camera.follow(ride, tick) }
  expect camera == Camera.on(ride)
}

test "a slide that was bounced from a crawl is slowed down too" {
  wound = ridden(at_row(2, 80.0, (9, 9, 9)), winding, 80)
  ride = ridden(launched(wound, 250.0, 0.0), pedaling, 1)
  expect ride.slide?.is_from_crawl == true and pace(ride) == 0.5
}
