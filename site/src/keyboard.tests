// Every test of the keys: those that ride, those that bounce, the shortcuts, and then that no
// riding key presses a button. What fingers do is in touch.tests and panels/pad.tests.
import random
import test_tabs { BrowserTab, css, open_tab, role, wait }
import ./playing { Silence, follow_route, hinge, holds, is_muted, ready_for }
import ./rules/days { Day }
import ./rules/vector { Vector }
import ./sound { Speaker }

with test_tabs, Speaker = Silence {}

test "the bicycle waits for the player, goes while a key is held, and steers the way it's told" {
  tab = ready_for("Ride Monday")
  start = hinge(tab)
  wait(2s)
  expect hinge(tab) == start
  tab.key_down("w")
  wait(700ms)
  expect hinge(tab).x > start.x + 80.0 and hinge(tab).y == start.y
  tab.key_down("left")
  wait(400ms)
  expect hinge(tab).y < start.y - 10.0
}

// Monday starts by facing right, so the rider's left is up the map.
test "each arrow key and its letter does what the README says" {
  for (keys, along, across) in [
    (["up", "w"], 1, 0),
    (["down", "s"], -1, 0),
    (["left", "a"], 1, -1),
    (["right", "d"], 1, 1),
  ] {
    for key in keys {
      tab = ready_for("Ride Monday")
      start = hinge(tab)
      if across != 0 { tab.key_down("up") }
      tab.key_down(key)
      wait(500ms)
      moved = hinge(tab) - start
      expect moved.x * F64(along) > 30.0
      expect if across == 0 { moved.y == 0.0 } else { moved.y * F64(across) > 5.0 }
      tab.close()
    }
  }
}

test "letting go of one of two keys for the pedals keeps them turning" {
  tab = ready_for("Ride Monday")
  tab.key_down("up")
  tab.key_down("w")
  tab.key_up("up")
  wait(1s)
  expect hinge(tab).x > 500.0
}

test "a quick tap of Space pulls a hinged frame straight" {
  tab = ready_for("Ride Monday")
  tab.key_down("up")
  wait(3200ms)
  expect tab.count(css(".latch.frame.open")) == 1
  tab.press("space")
  wait(400ms)
  expect tab.count(css(".latch.frame.rattling")) == 1
}

// How far the hinge goes from Monday's start while some keys are held.
fn moved_by(keys: [Text], time: Duration) -> Vector {
  tab = ready_for("Ride Monday")
  start = hinge(tab)
  for key in keys { tab.key_down(key) }
  wait(time)
  moved = hinge(tab) - start
  tab.close()
  moved
}

test "left and right cancel out, and the brake outranks the pedals" {
  ahead = moved_by(["up"], 1s)
  expect ahead.x.to_fixed(1) == "312.6" and ahead.y == 0.0
  expect moved_by(["up", "left", "right"], 1s) == ahead

  back = moved_by(["down"], 500ms)
  expect back.x.to_fixed(1) == "-85.4" and back.y == 0.0
  expect moved_by(["up", "down"], 500ms) == back
}

// Holds a key for the first 60 ticks of Monday.
fn wound_up(key: Str) -> BrowserTab {
  tab = ready_for("Ride Monday")
  tab.key_down(key)
  wait(500ms)
  tab
}

test "X and J each start the clock and wind up a bounce, which comes on letting go" {
  key = each("x", "j")
  tab = wound_up(key)
  tab.key_repeat(key)
  expect tab.texts(css(".clock")) == ["49.5"] and holds(tab) == ["40", "75", "100"]
  tab.key_up(key)
  wait(900ms)
  expect holds(tab) == ["25", "60", "85"] and tab.texts(css(".callout")) == ["Boing! 30"]
  expect Speaker.play.calls.count(call => call.args.note.from == 110.0) == 1
}

test "a wind-up keeps the pedals still, and waits at full strength" {
  tab = ready_for("Ride Monday")
  start = hinge(tab)
  for key in ["x", "up"] { tab.key_down(key) }
  wait(2s)
  expect hinge(tab) == start and holds(tab) == ["40", "75", "100"]
  for key in ["x", "up"] { tab.key_up(key) }
  wait(100ms)
  expect holds(tab) == ["20", "55", "80"]
}

test "a wind-up that two keys hold is let go with the second of them" {
  tab = wound_up("x")
  tab.key_down("j")
  tab.key_up("x")
  wait(100ms)
  expect holds(tab) == ["40", "75", "100"]
  tab.key_up("j")
  wait(100ms)
  expect tab.texts(css(".callout")) == ["Boing! 36"]
}

test "letting go bounces even if the key is down again before the next frame" {
  tab = wound_up("x")
  tab.key_up("x")
  tab.key_down("x")
  wait(100ms)
  expect tab.texts(css(".callout")) == ["Boing! 30"]
}

test "a tap just before a wind-up takes nothing from it" {
  tab = ready_for("Ride Monday")
  tab.press("x")
  tab.key_down("x")
  wait(500ms)
  tab.key_up("x")
  wait(100ms)
  expect tab.texts(css(".callout")) == ["Boing! 30"]
}

test "a burst, a pause, leaving the window and starting again each drop a wind-up" {
  tab = wound_up("x")
  interruption = each("space", "p", "escape", "leave", "r")
  if interruption == "leave" {
    tab.hide()
    tab.show()
  } else {
    tab.press(interruption)
  }

  wait(200ms)
  tab.key_up("x")
  if tab.is_visible("Ride on") { tab.click("Ride on") }
  tab.press("up")
  wait(600ms)
  expect holds(tab) == ["40", "75", "100"] and tab.count(css(".callout")) == 0
}

test "there's no wait after a wind-up that a pause dropped" {
  tab = wound_up("x")
  tab.press("p")
  tab.key_up("x")
  tab.press("p")
  tab.key_down("x")
  wait(300ms)
  tab.key_up("x")
  wait(100ms)
  expect tab.texts(css(".callout")) == ["Boing! 18"]
}

test "P and Escape each pause a ride, and stop its clock" {
  tab = ready_for("Ride Monday")
  tab.key_down("up")
  wait(1s)
  tab.press(each("p", "escape"))
  wait(2s)
  expect tab.is_visible("For once, the train will wait.") and tab.texts(css(".clock")) == ["49.0"]
}

test "pausing holds the bicycle still, and forgets the keys that were down" {
  tab = ready_for("Ride Monday")
  tab.key_down("up")
  tab.key_down("left")
  wait(300ms)
  tab.press("escape")
  stopped = hinge(tab)
  wait(2s)
  expect tab.is_visible("For once, the train will wait.") and hinge(tab) == stopped
  tab.press("p")
  expect not tab.is_visible("For once, the train will wait.")
  tab.press("right")
  wait(2s)
  expect (hinge(tab) - stopped).length() < 100.0
}

test "R starts the day again, from a ride or from the pause" {
  tab = ready_for("Ride Monday")
  start = hinge(tab)
  for key in ["z", "x", "p"] {
    tab.key_down("up")
    wait(3s)
    tab.key_up("up")
    tab.press(key)
    tab.press("r")
    expect hinge(tab) == start and tab.count(css(".latch.tight")) == 3
    expect tab.count(role(:dialog)) == 0
  }
}

test "holding Escape down leaves the ride paused" {
  tab = ready_for("Ride Monday")
  tab.key_down("up")
  wait(500ms)
  tab.key_down("escape")
  tab.key_repeat("escape")
  expect tab.count(role(:dialog)) == 1
}

test "M, P and R do nothing on the title" {
  tab = open_tab("/")
  for key in ["m", "p", "r"] {
    tab.press(key)
    expect tab.is_visible("Ride Monday") and tab.count(css("dialog, .dashboard")) == 0
  }

  tab.click("Ride Monday")
  expect not is_muted(tab)
}

test "a key that's pressed with Alt or Ctrl is left to the browser" {
  tab = ready_for("Ride Monday")
  tab.press(each("alt+w", "ctrl+up", "alt+m", "alt+p"))
  wait(1s)
  expect tab.texts(css(".clock")) == ["50.0"] and tab.has_text(role(:status), "when you're ready")
  expect not is_muted(tab) and tab.count(role(:dialog)) == 0
}

// All that a key can switch.
fn switches(tab: BrowserTab) -> (Int, Bool, Bool) {
  is_on_title = tab.count(css(".title")) == 1
  (tab.count(role(:dialog)), is_on_title, not is_on_title and is_muted(tab))
}

test "a key that's held down does no more than one that's pressed, wherever the focus is" {
  set_time_limit(120s)
  tab = ready_for("Ride Monday")
  match each("ride", "pause button", "mute button", "dialog", "dialog from its button") {
    "pause button" => tab.focus("Pause")
    "mute button" => tab.focus("Mute")
    "dialog" => tab.press("p")
    "dialog from its button" => tab.click("Pause")
    else => {}
  }

  key = each("escape", "enter", "space", "p", "r", "m")
  tab.key_down(key)
  pressed = switches(tab)
  for _ in 0..2 {
    tab.key_repeat(key)
    expect switches(tab) == pressed
  }
}

// The click leaves the focus on Mute.
fn muted_by_mouse() -> BrowserTab {
  tab = ready_for("Ride Monday")
  tab.click("Mute")
  tab
}

fn has_card(tab: BrowserTab) -> Bool { tab.count(css(".result")) == 1 }

test "a burst that comes just after a ride has ended leaves the game muted" {
  set_time_limit(240s)
  tab = muted_by_mouse()
  if each("missed", "boarded") == "missed" {
    tab.press("up")
    wait(50300ms)
  } else {
    follow_route(tab, Day.monday.route(), () => tab.count(css(".heading")) == 0)
  }

  expect tab.count(css(".train.leaving")) == 1 and not has_card(tab)
  tab.press("space")
  expect is_muted(tab)
  tab.reload()
  tab.click(css(".day-monday"))
  expect is_muted(tab)
}

test "on the result card, a fresh Space presses the button that has the focus" {
  set_time_limit(120s)
  tab = muted_by_mouse()
  tab.press("up")
  wait(52s)
  expect tab.is_focused("Ride again")
  tab.press("space")
  expect not has_card(tab) and tab.texts(css(".clock")) == ["50.0"] and is_muted(tab)
}

const riding_keys: List<Text> = ["up", "down", "left", "right", "w", "a", "s", "d", "x", "j"]

// In each tenth of the first second and the last three, Space and one other key each go down,
// repeat or come up.
test "from the start of a ride to its card, no riding key presses a button" {
  set_time_limit(240s)
  tab = ready_for("Ride Monday")
  tab.focus(each("Mute", "Pause"))
  var rng = random.new(1), down = Set<Text>(), tenths = 0
  while not has_card(tab) {
    for key in ["space", riding_keys[rng.below(riding_keys.size)]] {
      if not down.has(key) {
        tab.key_down(key)
        down.add(key)
      } else if rng.chance(0.5) {
        tab.key_repeat(key)
      } else {
        tab.key_up(key)
        down.swap_remove(key)
      }
    }

    expect not is_muted(tab) and tab.count(css("dialog")) == 0
    tenths += 1
    wait(if tenths == 10 { 47s } else { 100ms })
  }

  // Nor does one that's still down when the card appears.
  for key in down {
    tab.key_repeat(key)
    tab.key_up(key)
  }

  expect has_card(tab) and not is_muted(tab)
}
