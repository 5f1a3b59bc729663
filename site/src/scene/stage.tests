import test_tabs { BrowserTab, css, open_tab, wait }
import ../playing { Silence, follow_route, hinge, lamp, on_screen, ready_for }
import ../rules/days { Day }
import ../rules/geometry { Bounds, around }
import ../rules/tiles { Ground }
import ../rules/town { center_of }
import ../rules/vector { point }
import ../sound { Speaker }

with test_tabs, Speaker = Silence {}

fn outline_of(tab: BrowserTab, target: Str) -> List<F64?> {
  ["x", "y", "width", "height", "rx"].map(name => tab.attribute(css(target), name)?.to_float())
}

fn area_of(tab: BrowserTab, target: Str) -> Bounds {
  [some(left), some(top), some(width), some(height), _] =
    outline_of(tab, target) else panic("it isn't a rectangle")
  Bounds { left, top, right: left + width, bottom: top + height }
}

fn curb_at(tab: BrowserTab, path: Str) -> Bool {
  tab.attribute(css(".curbs"), "d") is some(curbs) and curbs.contains(path)
}

test "the houses and cars near the start are drawn, and not the far ones" {
  tab = open_tab("/")
  expect tab.count(css(".solid.car")) == 1
  expect 10 < tab.count(css(".solid.house")) < 60
}

// The car is on columns 5 to 7 of row 26, and stands 4 in from the edges of its tiles.
test "a parked car is drawn over just the ground that's solid" {
  tab = ready_for("Ride Monday")
  expect outline_of(tab, ".solid.car") == [604.0, 3124.0, 352.0, 112.0, 32.0]
}

// The raised crossing covers columns 11 to 15, and the bicycle starts in row 25.
test "curbs are drawn at both ends of the crossing, and not along the open road" {
  tab = ready_for("Ride Monday")
  expect curb_at(tab, "M 1320.0 3000.0 L 1320.0 3120.0")
  expect curb_at(tab, "M 1920.0 3120.0 L 1920.0 3000.0")
  expect not curb_at(tab, "M 1200.0 3000.0 L 1200.0 3120.0")
}

test "the dots run through each turn, and in at the door" {
  tab = ready_for("Ride Monday")
  turns = "300.0 3060.0 L 3660.0 3060.0 L 3660.0 2220.0 L 4140.0 2220.0 L 4140.0 1500.0"
  expect tab.attribute(css(".dots"), "d") == "M {turns} L 1020.0 1500.0 L 1020.0 -200.0"
}

test "the arrow shows the course of a crabbing bicycle, and not where it points" {
  tab = ready_for("Ride Monday")
  tab.key_down("up")
  wait(4s)
  expect tab.count(css(".latch.frame.open")) == 1
  expect tab.attribute(css(".heading"), "transform")?.ends_with("rotate(0.0)") == true
}

// The third curb comes after 4.7 seconds, and leaves the stem with a hold of 37 and the seat 62.
test "each latch's lamp shows that latch, and only a loose one throws sparks" {
  tab = ready_for("Ride Monday")
  tab.key_down("up")
  wait(5s)
  expect tab.count(css(".latch.frame.open, .latch.stem.rattling, .latch.seat.tight")) == 3
  expect tab.count(css(".rattle")) == 1 and tab.count(css(".latch.stem .rattle")) == 1
}

// A bump that wasn't drawn would jolt out of nowhere. Wednesday has every kind of ground.
test "roads, cobbles, lawns and the yellow strip are drawn over just their own tiles" {
  (tab, town) = (ready_for(css(".day-wednesday")), Day.wednesday.town())
  for ground in [Ground.road, :cobbles, :grass, :strip] {
    class = ".ground-{ground.name}"
    plots =
      List.filled_by(tab.count(css(class)), i => area_of(tab, "rect:nth-child({i + 1} of {class})"))
    for row in 0..town.row_count() {
      for column in 0..town.column_count() {
        is_drawn = plots.any(plot => plot.meets(around(center_of(column, row), 59.0)))
        expect is_drawn == (town.tile(column, row).ground == ground)
      }
    }
  }
}

// On a phone that's held sideways, the advice and the gauges cover the bottom 105 pixels.
test "a rider who stops to line up with the door isn't hidden behind the gauges" {
  set_time_limit(240s)
  tab = ready_for("Ride Monday")
  tab.resize(800, 370)
  follow_route(tab, Day.monday.route(), () => hinge(tab).y < 600.0)
  tab.press("p")
  tab.press("p")
  tab.key_down("down")
  wait(400ms)
  tab.key_up("down")
  wait(2s)
  expect 400.0 < hinge(tab).y < 550.0
  for name in ["frame", "stem", "seat"] {
    expect 0.0 < on_screen(tab, point(800.0, 370.0), lamp(tab, name)).y < 370.0 - 105.0
  }
}

test "a ring follows the bicycle and fills during a wind-up, and goes with the bounce" {
  tab = ready_for("Ride Monday")
  expect tab.count(css(".ring")) == 0
  for key in ["down", "x"] { tab.key_down(key) }
  for filled in ["18 40", "36 40", "40 40"] {
    wait(300ms)
    expect tab.attribute(css(".ring-fill"), "stroke-dasharray") == filled
    expect tab.attribute(css(".ring-fill"), "pathLength") == "40"
    expect tab.attribute(css(".ring"), "transform") == "{translate(hinge(tab))} rotate(-90)"
  }

  tab.key_up("x")
  wait(100ms)
  expect tab.count(css(".ring")) == 0
}
