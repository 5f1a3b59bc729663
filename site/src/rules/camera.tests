import ./days { Day }
import ./geometry { around }
import ./handling { Controls, tick }
import ./pilot { Pilot }
import ./runway { at_row, pedaling, ridden }

test "the whole bicycle stays in the picture, even in a burst" {
  var ride = Day.thursday.ride(), camera = Camera.on(ride)
  var pilot = Pilot { route: Day.thursday.route(), is_hurried: true }
  while ride.outcome() == :riding {
    ride.step(pilot.controls(ride))
    camera.follow(ride, tick)
    expect around(camera.center, camera.span / 2.0 - 145.0)
      .meets(around(ride.motion.bike.hinge, 0.0))
  }
}

test "the sight covers all that a wide window shows" {
  sight = Camera { center: point(119.0, -119.0), span: 1300.0 }.sight(point(2000.0, 1000.0))
  expect sight.left <= 119.0 - 1300.0 and sight.right >= 119.0 + 1300.0
  expect sight.top <= -119.0 - 650.0 and sight.bottom >= -119.0 + 650.0
}

test "only luggage that's sliding at the door is slowed down" {
  expect pace(ridden(at_row(7, 80.0, (9, 9, 9)), pedaling, 200)) == 0.5
  expect pace(ridden(at_row(7, 96.0, (100, 100, 100)), pedaling, 200)) == 1.0
  expect pace(ridden(at_row(17, 80.0, (9, 9, 9)), pedaling, 200)) == 1.0
}

test "a jolt on a ride's very last tick doesn't keep knocking the picture" {
  // The first curb comes 164 ticks after setting off, so this wait puts it on the last of 1,200.
  ride = ridden(ridden(at_row(17, 96.0, (100, 100, 100)), Controls {}, 1036), pedaling)
  expect ride.outcome() == :missed and ride.jolt == 28
  var camera = Camera.on(ride)
  for _ in 0..120 { camera.follow(ride, tick) }
  expect camera == Camera.on(ride)
}
