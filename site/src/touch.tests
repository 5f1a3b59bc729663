import random
import test_tabs { BrowserTab, css, wait }
import ./playing { hinge, holds, is_muted, phone }

with test_tabs

fn tap_with_second_finger(tab: BrowserTab, target: Str) {
  tab.finger_down(target, 20.0, 20.0, finger: 2)
  tab.finger_up(finger: 2)
}

test "with a thumb on Pedal, a second finger mutes, and then pauses" {
  tab = phone(390, 750)
  start = hinge(tab)
  tab.finger_down("Pedal", 10.0, 10.0)
  tap_with_second_finger(tab, "Mute")
  wait(1s)
  expect is_muted(tab) and tab.texts(css(".thumb.held")) == ["Pedal"]
  expect hinge(tab).x > start.x + 200.0

  tap_with_second_finger(tab, "Pause")
  expect tab.is_visible("Ride on")
  tab.finger_up()
  wait(1s)
  expect tab.is_visible("Ride on") and tab.texts(css(".clock")) == ["49.0"]
}

test "a pause by a second finger drops the first one's wind-up" {
  tab = phone(390, 750)
  tab.finger_down("Bounce", 10.0, 10.0)
  wait(1s)
  tap_with_second_finger(tab, "Pause")
  tab.finger_up()
  tab.tap("Ride on")
  tab.tap("Pedal")
  wait(500ms)
  expect tab.texts(css(".clock")) == ["48.5"]
  expect holds(tab) == ["40", "75", "100"] and tab.count(css(".callout")) == 0
}

test "with no other finger down, each tap, click or Enter on Mute switches the sound once" {
  tab = phone(390, 750)
  way = each("tap", "click", "enter")
  for should_be_muted in [true, false] {
    match way {
      "tap" => tab.tap("Mute")
      "click" => tab.click("Mute")
      else => tab.press_in("Mute", "enter")
    }

    expect is_muted(tab) == should_be_muted
  }
}

const riding_buttons: List<Text> = [
  "Steer left", "Steer right", "Bounce", "Brake", "Burst", "Pedal",
]

fn is_held(tab: BrowserTab, button: Str) -> Bool {
  tab.count(css(".held[aria-label='{button}']")) == 1
}

// Three fingers come and go in any order, on the riding buttons, on Mute and on nothing.
test "whatever other fingers do, each tap on Mute counts once, and they hold what they held" {
  set_time_limit(120s)
  tab = phone(390, 750)
  targets = riding_buttons + ["Mute", "Mute", "Mute", css(".clock")]
  var rng = random.new(each(1..=3)), touched = Map<Int, Text>(), taps = 0
  for _ in 0..40 {
    finger = 1 + rng.below(3)
    if touched.swap_remove(finger) is some(target) {
      tab.finger_up(finger: finger)
      if target == "Mute" { taps += 1 }
    } else {
      target = targets[rng.below(targets.size)]
      tab.finger_down(target, 10.0 * F64(finger), 15.0, finger: finger)
      touched[finger] = target
    }

    expect is_muted(tab) == (taps % 2 == 1)
    for button in riding_buttons { expect is_held(tab, button) == touched.values().has(button) }
  }

  expect taps > 0
}

// Starts Monday afresh with a thumb on Pedal, and leaves it there on the way to a panel.
fn go_to(tab: BrowserTab, panel: Str) {
  if tab.count(css(".title")) == 0 {
    for key in ["r", "p"] { tab.press(key) }
    tab.click("Timetable")
  }

  tab.click("Ride Monday")
  tab.finger_down("Pedal", 10.0, 10.0)
  if panel == "Result" { wait(52s) } else { tab.press("p") }
  if panel == "Title" { tab.click("Timetable") }
}

test "every button between rides does for a second finger just what it does for the mouse" {
  set_time_limit(240s)
  (tab, panel) = (phone(390, 750), each("Paused", "Result", "Title"))
  go_to(tab, panel)
  (labels, before) = (tab.texts(css(".ticket button")), tab.screen())
  expect labels.size >= 2
  for label in labels {
    button = css(".ticket button", text: label)
    screens = [false, true].map(is_by_finger => {
      if is_by_finger {
        tap_with_second_finger(tab, button)
        tab.finger_up()
      } else {
        // A lone finger that was lifted this soon would be a tap of its own.
        tab.cancel_touch()
        tab.click(button)
      }

      screen = tab.screen()
      go_to(tab, panel)
      screen
    })

    expect screens[0] != before and screens[1] == screens[0]
  }
}

// If the browser took such a finger for a scroll, it would send no more pointer events.
test "a finger that has missed the buttons, and slid, doesn't stop another from pressing any" {
  set_time_limit(120s)
  tab = phone(390, 750)
  (missed, x) = each((css(".gauges"), 10.0), (css("main"), 2.0))
  tab.finger_down(missed, x, 40.0)
  tab.finger_move(missed, x, 140.0)
  for button in riding_buttons {
    tab.finger_down(button, 10.0, 10.0, finger: 2)
    tab.finger_move(button, 30.0, 30.0, finger: 2)
    expect is_held(tab, button)
    tab.finger_up(finger: 2)
  }

  for button in ["Mute", "Pause"] { tap_with_second_finger(tab, button) }
  tab.finger_up()
  expect is_muted(tab) and tab.is_visible("Ride on")
}

test "a finger that slides off Mute, or whose touch is canceled, leaves the sound alone" {
  tab = phone(390, 750)
  has_thumb_down = each(false, true)
  if has_thumb_down { tab.finger_down("Pedal", 10.0, 10.0) }
  tab.finger_down("Mute", 20.0, 20.0, finger: 2)
  if each("slide", "cancel") == "cancel" {
    tab.cancel_touch()
  } else {
    tab.finger_move("Mute", 20.0, 50.0, finger: 2)
    tab.finger_up(finger: 2)
  }

  expect not is_muted(tab)
}

test "a pinch presses nothing, even where one finger keeps still on a button" {
  tab = phone(768, 1024)
  for button in ["Pause", "Timetable"] { tab.tap(button) }
  tab.finger_down("Ride Monday", 20.0, 20.0)
  tab.finger_down(css(".day-tuesday"), 20.0, 20.0, finger: 2)
  tab.finger_move(css(".day-friday"), 20.0, 20.0, finger: 2)
  for finger in [2, 1] { tab.finger_up(finger: finger) }
  expect tab.is_visible("Ride Monday")
}
