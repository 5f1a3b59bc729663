import test_tabs { becomes_true, css, wait }
import ../playing { hinge, holds, phone }
import ../rules/advice { Advice }
import ../rules/camera { dashboard_depth }
import ../rules/vector { point }

with test_tabs

test "two thumbs pedal and steer at once, and lifting one leaves the other" {
  tab = phone(390, 800)
  start = hinge(tab)
  tab.finger_down("Pedal", 10.0, 10.0)
  tab.finger_down("Steer right", 10.0, 10.0, finger: 2)
  wait(600ms)
  expect hinge(tab).x > start.x + 50.0 and hinge(tab).y > start.y + 10.0
  tab.finger_up(finger: 2)
  expect tab.texts(css(".thumb.held")) == ["Pedal"]
}

test "a thumb that slides off, or whose touch is canceled, doesn't leave a button stuck" {
  tab = phone(390, 800)
  tab.finger_down("Pedal", 10.0, 10.0)
  tab.finger_move(css(".departures"), 10.0, 10.0)
  expect tab.count(css(".thumb.held")) == 1
  tab.finger_up()
  expect tab.count(css(".thumb.held")) == 0
  tab.finger_down("Brake", 10.0, 10.0)
  tab.cancel_touch()
  expect tab.count(css(".thumb.held")) == 0
}

test "a finger that's lifted from Bounce jolts, and one whose touch is canceled doesn't" {
  tab = phone(390, 800)
  tab.finger_down("Bounce", 10.0, 10.0)
  wait(500ms)
  expect tab.texts(css(".clock, .bump b")) == ["49.5", "30"]
  tab.cancel_touch()
  wait(100ms)
  expect holds(tab) == ["40", "75", "100"] and tab.count(css(".ring, .thumb.held")) == 0

  tab.finger_down("Bounce", 10.0, 10.0)
  wait(500ms)
  tab.finger_up()
  wait(100ms)
  expect holds(tab) == ["25", "60", "85"]
}

test "with X held as well, only a touch that's canceled on Bounce drops the wind-up" {
  (button, strength) = each(("Bounce", "6"), ("Steer left", "36"))
  tab = phone(390, 800)
  tab.key_down("x")
  tab.finger_down(button, 10.0, 10.0)
  wait(500ms)
  tab.cancel_touch()
  wait(100ms)
  expect tab.texts(css(".bump b")).first() == strength and holds(tab) == ["40", "75", "100"]
}

test "every button suits a thumb, holds its word and covers nothing, on any phone" {
  set_time_limit(120s)
  tab = phone(390, 800)
  for (width, height) in [
    (320, 568), (360, 700), (430, 930), (568, 320), (667, 375), (701, 400), (720, 360), (932, 430),
  ] {
    tab.resize(width, height)
    thumbs = tab.bounding_boxes(css(".thumb"))
    panels = tab.bounding_boxes(css(".departures, .corner, .coach, .gauges, .bicycle"))
    expect thumbs.size == 6 and not tab.overflows_horizontally(css(".thumb"))
    for i, box in thumbs {
      expect box.width >= 56.0 and box.height >= 48.0
      expect box.x >= 0.0 and box.x + box.width <= F64(width) and box.y + box.height <= F64(height)
      expect not (panels + thumbs[..i]).any(other => other.overlaps(box))
    }
  }
}

test "nothing on the dashboard overlaps or leaves a phone's screen, either way up" {
  set_time_limit(120s)
  for (width, height) in [(360, 700), (800, 370)] {
    tab = phone(width, height)
    boxes = tab.bounding_boxes(css(".departures, .corner, .coach, .gauges, .pad"))
    expect boxes.size == 6
    for i, box in boxes {
      expect box.x >= 0.0 and box.x + box.width <= F64(width) and box.y + box.height <= F64(height)
      expect not boxes[..i].any(other => other.overlaps(box))
    }

    tab.close()
  }
}

// The thumb pads make the dashboard deepest, and the sizes are at the edges of its layouts.
test "the dashboard covers no more than the camera allows for" {
  set_time_limit(120s)
  tab = phone(390, 800)
  tab.finger_down("Pedal", 10.0, 10.0)
  wait(3200ms)
  tab.finger_up()
  expect tab.texts(css(".coach")) == [Advice.hinged.text]
  for (width, height) in [
    (320, 568), (768, 1024), (568, 320), (701, 400), (701, 520), (1280, 650),
  ] {
    tab.resize(width, height)
    clear = F64(height) - dashboard_depth(point(F64(width), F64(height)))
    expect tab.bounding_boxes(css(".coach, .gauges, .pad")).all(box => box.y >= clear)
  }
}

// Bursting round in circles is the quickest way to shake every latch open.
test "the smallest phone has room to say that the front wheel is up" {
  set_time_limit(120s)
  tab = phone(568, 320)
  for key in ["up", "left", "space"] { tab.key_down(key) }
  expect becomes_true(15s, () => tab.is_visible("front wheel is up"))
  expect not tab.overflows_horizontally(css(".bump"))

  // So have the narrowest screens of the other layouts.
  for (width, height) in [(701, 400), (800, 370), (1001, 768), (1081, 768)] {
    tab.resize(width, height)
    expect not tab.overflows_horizontally(css(".gauge"))
  }
}

test "on any phone, \"about to go!\" and the wind-up's words stay in their own gauges" {
  set_time_limit(120s)
  tab = phone(390, 800)
  tab.finger_down("Pedal", 10.0, 10.0)
  wait(2s)
  tab.finger_down("Bounce", 10.0, 10.0, finger: 2)
  wait(500ms)
  expect tab.is_visible("about to go!") and tab.is_visible("let go to jolt")
  for (width, height) in [
    (720, 360), (320, 568), (568, 320), (667, 375), (701, 400), (701, 520), (800, 370), (800, 600),
    (844, 390),
  ] {
    tab.resize(width, height)
    expect not tab.overflows_horizontally(css(".gauge"))
  }
}
