// What fingers do on the riding buttons. Their sizes and places are in layout.tests.
import test_tabs { css, wait }
import ../playing { hinge, holds, phone }

with test_tabs

test "two thumbs pedal and steer at once, and lifting one leaves the other" {
  tab = phone(390, 800)
  start = hinge(tab)
  tab.finger_down("Pedal", 10.0, 10.0)
  tab.finger_down("Steer right", 10.0, 10.0, finger: 2)
  wait(600ms)
  expect hinge(tab).x > start.x + 50.0 and hinge(tab).y > start.y + 10.0
  tab.finger_up(finger: 2)
  expect tab.texts(css(".thumb.held")) == ["Pedal"]
}

test "a thumb that slides off, or whose touch is canceled, doesn't leave a button stuck" {
  tab = phone(390, 800)
  tab.finger_down("Pedal", 10.0, 10.0)
  tab.finger_move(css(".departures"), 10.0, 10.0)
  expect tab.count(css(".thumb.held")) == 1
  tab.finger_up()
  expect tab.count(css(".thumb.held")) == 0
  tab.finger_down("Brake", 10.0, 10.0)
  tab.cancel_touch()
  expect tab.count(css(".thumb.held")) == 0
}

test "a finger that's lifted from Bounce jolts, and one whose touch is canceled doesn't" {
  tab = phone(390, 800)
  tab.finger_down("Bounce", 10.0, 10.0)
  wait(500ms)
  expect tab.texts(css(".clock, .bump b")) == ["49.5", "30"]
  tab.cancel_touch()
  wait(100ms)
  expect holds(tab) == ["40", "75", "100"] and tab.count(css(".ring, .thumb.held")) == 0

  tab.finger_down("Bounce", 10.0, 10.0)
  wait(500ms)
  tab.finger_up()
  wait(100ms)
  expect holds(tab) == ["25", "60", "85"]
}

test "with X held as well, only a touch that's canceled on Bounce drops the wind-up" {
  (button, strength) = each(("Bounce", "6"), ("Steer left", "36"))
  tab = phone(390, 800)
  tab.key_down("x")
  tab.finger_down(button, 10.0, 10.0)
  wait(500ms)
  tab.cancel_touch()
  wait(100ms)
  expect tab.texts(css(".bump b")).first() == strength and holds(tab) == ["40", "75", "100"]
}
