// Helpers for the page's tests.
import test_tabs { BrowserTab, css, open_blank_tab, open_tab, wait }
import ./rules/geometry { Capsule }
import ./rules/route { Route }
import ./rules/vector { Vector, point, turn_between }
import ./rules/tunes { Note }
import ./sound { Speaker }

// The simulated browser has no Web Audio.
pub data Silence {}

pub Silence is Speaker {
  fn wake(self) {}
  fn play(self, _note: Note) {}
}

// Opens the page with a day ready to ride. Ten frames a second are enough, and keep tests quick.
pub fn ready_for(button: Str) -> BrowserTab {
  tab = open_tab("/")
  tab.set_frame_rate(10)
  tab.click(button)
  tab
}

// The same for Monday, on a touch screen.
pub fn phone(width: Int, height: Int) -> BrowserTab {
  tab = open_blank_tab()
  tab.add_touch_screen()
  tab.resize(width, height)
  tab.visit("/")
  tab.set_frame_rate(10)
  tab.tap("Ride Monday")
  tab
}

fn numbers_in(text: Str?) -> List<F64> {
  words = (text else panic("an attribute is missing")).replace("(", " ").replace(")", " ")
  words.split(' ').list().filter_map(word => word.to_float())
}

// Where a latch's lamp is drawn.
pub fn lamp(tab: BrowserTab, name: Str) -> Vector {
  numbers = numbers_in(tab.attribute(css(".latch.{name}"), "transform"))
  point(numbers[0], numbers[1])
}

pub fn hinge(tab: BrowserTab) -> Vector { lamp(tab, "frame") }

// The holds that the gauges show.
pub fn holds(tab: BrowserTab) -> List<Text> { tab.texts(css(".hold b")) }

pub fn is_muted(tab: BrowserTab) -> Bool {
  pressed = tab.attribute(css("[aria-label=Mute]"), "aria-pressed")
  expect pressed == "true" or pressed == "false"
  pressed == "true"
}

// Where the arrow in front of the bicycle points.
fn course(tab: BrowserTab) -> F64 {
  numbers_in(tab.attribute(css(".heading"), "transform"))[2].to_radians()
}

// Where a place in the town is drawn, in pixels from the window's top left corner.
pub fn on_screen(tab: BrowserTab, window: Vector, place: Vector) -> Vector {
  camera = numbers_in(tab.attribute(css(".stage > g"), "transform"))
  scale = camera[0] * min(window.x, window.y) / 1000.0
  window / 2.0 + (place + point(camera[1], camera[2])) * scale
}

// The outline of a part, or the paint inside it, as it's drawn.
pub fn drawn_part(tab: BrowserTab, index: Int, layer: Str = "part") -> Capsule {
  target = css(".bicycle > :nth-child({index + 1} of .{layer})")
  ends = numbers_in(tab.attribute(target, "d"))
  width = numbers_in(tab.attribute(target, "stroke-width"))[0]
  Capsule { from: point(ends[0], ends[1]), to: point(ends[2], ends[3]), radius: width / 2.0 }
}

// Follows the dots with the arrow keys, going only by what's drawn, until `is_done`.
pub fn follow_route(tab: BrowserTab, route: Route, is_done: fn() -> Bool) {
  tab.set_frame_rate(30)
  tab.key_down("up")
  var leg = 0, key = ""
  while not is_done() {
    here = hinge(tab)
    is_past_turn = leg < route.last_leg()
      and route.distance_from(leg + 1, here) <= route.distance_from(leg, here)
    if is_past_turn { leg += 1 }

    error = turn_between(course(tab), (route.ahead(leg, here, 240.0) - here).angle())
    wanted = if error.abs() < 0.12 { "" } else if error > 0.0 { "right" } else { "left" }
    if wanted != key and key != "" { tab.key_up(key) }
    if wanted != key and wanted != "" { tab.key_down(wanted) }
    key = wanted
    wait(34ms)
  }
}
