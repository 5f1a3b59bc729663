import test_tabs { BrowserTab, css, wait }
import ./playing { hinge, holds, is_muted, phone }

with test_tabs

fn tap_with_second_finger(tab: BrowserTab, target: Str) {
  tab.finger_down(target, 20.0, 20.0, finger: 2)
  tab.finger_up(finger: 2)
}

test "with a thumb on Pedal, a second finger mutes, and then pauses" {
  tab = phone(390, 750)
  start = hinge(tab)
  tab.finger_down("Pedal", 10.0, 10.0)
  tap_with_second_finger(tab, "Mute")
  wait(1s)
  expect is_muted(tab) and tab.texts(css(".thumb.held")) == ["Pedal"]
  expect hinge(tab).x > start.x + 200.0

  tap_with_second_finger(tab, "Pause")
  expect tab.is_visible("Ride on")
  tab.finger_up()
  wait(1s)
  expect tab.is_visible("Ride on") and tab.texts(css(".clock")) == ["49.0"]
}

test "a pause by a second finger drops the first one's wind-up" {
  tab = phone(390, 750)
  tab.finger_down("Bounce", 10.0, 10.0)
  wait(1s)
  tap_with_second_finger(tab, "Pause")
  tab.finger_up()
  tab.tap("Ride on")
  tab.tap("Pedal")
  wait(500ms)
  expect tab.texts(css(".clock")) == ["48.5"]
  expect holds(tab) == ["40", "75", "100"] and tab.count(css(".callout")) == 0
}

test "with no other finger down, each tap, click or Enter on Mute switches the sound once" {
  tab = phone(390, 750)
  way = each("tap", "click", "enter")
  for should_be_muted in [true, false] {
    match way {
      "tap" => tab.tap("Mute")
      "click" => tab.click("Mute")
      else => tab.press_in("Mute", "enter")
    }

    expect is_muted(tab) == should_be_muted
  }
}
