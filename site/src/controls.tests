import test_tabs { BrowserTab, css, wait }
import ./playing { Silence, hinge, holds, ready_for }
import ./sound { Speaker }

with test_tabs, Speaker = Silence {}

// Holds a key for the first 60 ticks of Monday.
fn wound_up(key: Str) -> BrowserTab {
  tab = ready_for("Ride Monday")
  tab.key_down(key)
  wait(500ms)
  tab
}

test "X and J each start the clock and wind up a bounce, which comes on letting go" {
  key = each("x", "j")
  tab = wound_up(key)
  tab.key_repeat(key)
  expect tab.texts(css(".clock")) == ["49.5"] and holds(tab) == ["40", "75", "100"]
  tab.key_up(key)
  wait(900ms)
  expect holds(tab) == ["25", "60", "85"] and tab.texts(css(".callout")) == ["Boing! 30"]
  expect Speaker.play.calls.count(call => call.args.note.from == 110.0) == 1
}

test "a wind-up keeps the pedals still, and waits at full strength" {
  tab = ready_for("Ride Monday")
  start = hinge(tab)
  for key in ["x", "up"] { tab.key_down(key) }
  wait(2s)
  expect hinge(tab) == start and holds(tab) == ["40", "75", "100"]
  for key in ["x", "up"] { tab.key_up(key) }
  wait(100ms)
  expect holds(tab) == ["20", "55", "80"]
}

test "a wind-up that two keys hold is let go with the second of them" {
  tab = wound_up("x")
  tab.key_down("j")
  tab.key_up("x")
  wait(100ms)
  expect holds(tab) == ["40", "75", "100"]
  tab.key_up("j")
  wait(100ms)
  expect tab.texts(css(".callout")) == ["Boing! 36"]
}

test "letting go bounces even if the key is down again before the next frame" {
  tab = wound_up("x")
  tab.key_up("x")
  tab.key_down("x")
  wait(100ms)
  expect tab.texts(css(".callout")) == ["Boing! 30"]
}

test "a tap just before a wind-up takes nothing from it" {
  tab = ready_for("Ride Monday")
  tab.press("x")
  tab.key_down("x")
  wait(500ms)
  tab.key_up("x")
  wait(100ms)
  expect tab.texts(css(".callout")) == ["Boing! 30"]
}

test "a burst, a pause, leaving the window and starting again each drop a wind-up" {
  tab = wound_up("x")
  interruption = each("space", "p", "escape", "leave", "r")
  if interruption == "leave" {
    tab.hide()
    tab.show()
  } else {
    tab.press(interruption)
  }

  wait(200ms)
  tab.key_up("x")
  if tab.is_visible("Ride on") { tab.click("Ride on") }
  tab.press("up")
  wait(600ms)
  expect holds(tab) == ["40", "75", "100"] and tab.count(css(".callout")) == 0
}

test "there's no wait after a wind-up that a pause dropped" {
  tab = wound_up("x")
  tab.press("p")
  tab.key_up("x")
  tab.press("p")
  tab.key_down("x")
  wait(300ms)
  tab.key_up("x")
  wait(100ms)
  expect tab.texts(css(".callout")) == ["Boing! 18"]
}

test "the title and the pause screen name the keys that bounce, even in a narrow window" {
  tab = ready_for("Ride Monday")
  tab.resize(320, 568)
  for button in ["Pause", "Timetable"] {
    tab.click(button)
    expect tab.texts(css(".help > :last-child :is(kbd, dd)")) == ["X", "J", "Bounce"]
    expect not tab.overflows_horizontally(css(".ticket"))
  }
}
