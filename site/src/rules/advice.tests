import ./crossing { past_the_line }
import ./days { Day }
import ./handling { Controls }
import ./pilot { Pilot }
import ./runway { at_row, pedaling, ridden }

test "the jolt that's foretold is the one that comes" {
  var ride = at_row(17, 96.0, (100, 100, 100)), foretold = List<(Text, Int)>()
  while ride.outcome() == :riding {
    bump = next_bump(ride)
    ride.step(pedaling)
    if ride.jolt == 0 { continue }
    expect ride.jolt == bump.jolt
    foretold.push((bump.name, bump.jolt))
  }

  expect foretold == [("Curb", 28), ("Curb", 28), ("Strip", 39)]
}

test "a bicycle that's backing up is told of the bump behind it" {
  (top, bottom, name, jolt) =
    each(("=", "!", "Strip", 11), (":", ".", "Curb", 8), (",", ":", "Cobble", 2))
  var ride = ridden(past_the_line(top, bottom), Controls { brake: true }, 30)
  expect next_bump(ride) == Bump { name, jolt }
  while ride.jolt == 0 and ride.outcome() == :riding { ride.step(Controls { brake: true }) }
  expect ride.jolt == jolt
}

test "Monday's advice follows the ride" {
  var ride = Day.monday.ride(), pilot = Pilot { route: Day.monday.route() }, given = List<Advice>()
  while ride.outcome() == :riding {
    if given.last() != advice_for(ride) { given.push(advice_for(ride)) }
    ride.step(pilot.controls(ride))
  }

  expect given == [Advice.follow, :rattling, :hinged, :approach, :slide]
}

test "luggage that's far from the door is told to burst" {
  expect advice_for(ridden(at_row(17, 80.0, (9, 9, 9)), pedaling, 180)) == :luggage
}

test "a rider who straightens up in an alley is told how to get out, and it works" {
  var ride = Day.monday.ride(), pilot = Pilot { route: Day.monday.route() }
  while not ride.town.is_alley(ride.motion.bike.hinge) { ride.step(pilot.controls(ride)) }
  ride = ridden(ridden(ride, Controls { burst: true }, 1), pedaling, 30)
  expect advice_for(ride) == :wedged

  for _ in 0..2 {
    if ride.latches.frame.is_open() { break }
    ride = ridden(ridden(ride, Controls { brake: true }, 240), pedaling, 180)
  }

  while ride.outcome() == :riding { ride.step(pilot.controls(ride)) }
  expect ride.outcome() == :boarded
}
