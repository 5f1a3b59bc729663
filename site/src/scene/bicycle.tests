import test_tabs { BrowserTab, css, open_tab, wait }
import ../playing { Silence, drawn_part, hinge, lamp, ready_for }
import ../rules/days { Day }
import ../rules/geometry { Bounds, Capsule, Solid, around }
import ../rules/helpers/riding { pedaling }
import ../rules/pilot { Pilot }
import ../rules/ride { Ride }
import ../rules/tiles { Tile }
import ../rules/vector { point }
import ../sound { Speaker }

with test_tabs, Speaker = Silence {}

// Places are drawn to a tenth of a unit.
fn is_drawn_at(drawn: Vector, place: Vector) -> Bool { (drawn - place).length() < 0.08 }

fn expect_bicycle_drawn(tab: BrowserTab, ride: Ride) {
  parts = ride.motion.bike.parts()
  expect tab.count(css(".part")) == parts.size
  for i, part in parts {
    (drawn, capsule) = (drawn_part(tab, i), part.capsule)
    expect is_drawn_at(drawn.from, capsule.from) and is_drawn_at(drawn.to, capsule.to)
    expect drawn.radius == capsule.radius

    // Paint that spilled over the outline would make the part look bigger than it is.
    paint = drawn_part(tab, i, layer: "paint")
    expect paint.from == drawn.from and paint.to == drawn.to and paint.radius < drawn.radius
  }

  expect tab.count(css(`.part[stroke-linecap="round"]`)) == parts.size
}

fn expect_latches_drawn(tab: BrowserTab, ride: Ride) {
  (latches, bike) = (ride.latches, ride.motion.bike)
  expect is_drawn_at(lamp(tab, "stem"), bike.stem_top())
  expect is_drawn_at(lamp(tab, "seat"), bike.seat_post())
  for (name, latch) in [("frame", latches.frame), ("stem", latches.stem), ("seat", latches.seat)] {
    expect tab.count(css(".latch.{name}.{latch.state().name}")) == 1
    expect tab.count(css(".latch.{name} .rattle")) == (if latch.is_rattling() { 1 } else { 0 })
  }
}

fn footprint_of(solid: Solid) -> Text {
  box = solid.bounds()
  size = "[width='{box.width()}'][height='{box.height()}'][rx='{solid.radius}']"
  css(":is(.solid, .train > .body)[x='{box.left}'][y='{box.top}']{size}")
}

fn expect_solids_drawn(tab: BrowserTab, ride: Ride, vicinity: Bounds) {
  for solid in ride.town.solids {
    if solid.bounds().meets(vicinity) { expect tab.count(footprint_of(solid)) == 1 }
  }
}

test "the drawn shape is the shape that collides, straight or bent" {
  tab = ready_for("Ride Monday")
  var ride = Day.monday.ride()
  tab.key_down("up")
  for _ in 0..8 {
    wait(500ms)
    while ride.motion.bike.hinge.x < hinge(tab).x - 0.06 { ride.step(pedaling) }
    expect_bicycle_drawn(tab, ride)
  }

  expect ride.motion.bike.bend > 0.5
}

fn stage_of(fold: F64) -> Str {
  if fold == 0.0 { "up" } else if fold < 1.0 { "falling" } else { "down" }
}

// The frame, the stem and the seat, in a word each.
fn shape_of(bike: Bike) -> Text {
  frame = if bike.bend == 0.0 { "straight" } else if bike.is_folded() { "luggage" } else { "bent" }
  "{frame} {stage_of(bike.stem_fold)} {stage_of(bike.seat_fold)}"
}

// The pilot behind the title rides the same way every time, so the test can ride along with it.
test "from the start to the train, what's drawn is what collides, in every shape" {
  set_time_limit(240s)
  tab = open_tab("/")
  tab.set_frame_rate(10)
  var ride = Day.monday.ride(), pilot = Pilot { route: Day.monday.route() }, shapes = List<Text>()
  var frames = 0
  while ride.outcome() == :riding {
    wait(100ms)
    drawn = hinge(tab)
    while not is_drawn_at(drawn, ride.motion.bike.hinge) {
      expect ride.outcome() == :riding
      ride.step(pilot.controls(ride))
    }

    // Reading the page is slow, so it's read once a second and whenever the shape has changed.
    frames += 1
    shape = shape_of(ride.motion.bike)
    if shapes.last() == shape and frames % 10 != 0 { continue }
    if shapes.last() != shape { shapes.push(shape) }
    expect_bicycle_drawn(tab, ride)
    expect_latches_drawn(tab, ride)
    expect_solids_drawn(tab, ride, around(ride.motion.bike.hinge, 500.0))
  }

  expect shapes == [
    "straight up up", "bent up up", "bent falling up", "bent down up",
    "bent down falling", "bent down down", "luggage down down",
  ]
}

// A very tall window sees all the way to the train, and a very wide one right across the town.
test "each day draws its own solids and its own door" {
  set_time_limit(120s)
  var kinds = Set<Tile>()
  for day in Day.all {
    (tab, ride) = (ready_for(css(".day-{day.name}")), day.ride())
    near = around(ride.motion.bike.hinge, 450.0)
    for (width, height, seen) in [
      (300, 3000, Bounds { ..near, top: -400.0 }),
      (3000, 300, Bounds { ..near, left: 0.0, right: ride.town.bounds().right }),
    ] {
      tab.resize(width, height)
      expect_solids_drawn(tab, ride, seen)
      for fixture in ride.town.fixtures {
        if fixture.solid.bounds().meets(seen) { kinds.add(fixture.tile) }
      }
    }

    tab.close()
  }

  // Houses, hedges, water, cars, stalls, benches, bollards and both kinds of tree.
  expect kinds.size == 9
}

// A transform or a style could move the bicycle and leave its attributes right. So this measures
// the real screen, by the parked car, whose corner is at (604, 3124) and which is 352 long.
test "on the screen, the bicycle has the town's scale and stands where it collides" {
  set_time_limit(120s)
  tab = ready_for("Ride Monday")
  car = tab.bounding_box(css(".solid.car"))
  scale = car.width / 352.0
  for i, part in Day.monday.ride().motion.bike.parts() {
    box = tab.bounding_box(css(".bicycle > :nth-child({i + 1} of .part)"))
    on_screen = point(box.x + box.width / 2.0 - car.x, box.y + box.height / 2.0 - car.y)
    expect (point(604.0, 3124.0) + on_screen / scale - part.capsule.bounds().center()).length()
      < 0.5
  }
}

// Fails unless the target is what's on top at a place. `corner` is the top left of its box.
fn point_at_place(tab: BrowserTab, target: Str, corner: Vector, place: Vector) {
  tab.point_at(css(target), 2.0 * (place.x - corner.x), 2.0 * (place.y - corner.y))
}

fn is_near(capsule: Capsule, place: Vector) -> Bool {
  (capsule.nearest_to(place) - place).length() < capsule.radius + 0.9
}

fn shadow_of(capsule: Capsule) -> Capsule {
  fall = point(9.0, 10.0)
  Capsule { from: capsule.from + fall, to: capsule.to + fall, radius: 10.0 }
}

// A box leaves its stroke out, so this feels for each edge with the pointer: just inside it is the
// outline, and just outside is the road. In this window, a unit is two pixels.
test "on the screen, outlines are just as thick as what collides" {
  set_time_limit(120s)
  tab = open_tab("/")
  tab.set_frame_rate(1)
  tab.resize(2600, 2600)
  (road, road_corner, down) = (".ground-road[x='-0.5']", point(-0.5, 2879.5), point(0.0, 1.0))

  // Shadows fall down the screen, so it's the top edges that are felt for.
  parts = Day.monday.ride().motion.bike.parts()
  var kinds = List<Text>()
  for i, part in parts {
    (from, to) = (part.capsule.from, part.capsule.to)
    for end in [from, to] {
      edge = end - down * part.capsule.radius
      is_covered = parts.any(other => other != part and is_near(other.capsule, edge))
      is_shaded = parts.any(other => is_near(shadow_of(other.capsule), edge - down))
      if end.y > min(from.y, to.y) or is_covered or is_shaded { continue }
      corner = point(min(from.x, to.x), end.y)
      point_at_place(tab, ".bicycle > :nth-child({i + 1} of .part)", corner, edge + down)
      point_at_place(tab, road, road_corner, edge - down)
      kinds.push(part.kind.name)
    }
  }

  expect kinds == ["wheel", "wheel", "bag", "body", "body"]
  point_at_place(tab, ".solid.car[x='604']", point(604.0, 3124.0), point(780.0, 3125.0))
  point_at_place(tab, road, road_corner, point(780.0, 3123.0))
}
