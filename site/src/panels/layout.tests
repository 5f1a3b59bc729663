// The whole dashboard's layout on a touch screen, at the usual text size.
//
// test/screens.py checks that the panels fit on many more screens, with larger text and with words
// that it writes in by hand. Only these tests check that the words of a real ride fit, that the
// panels stay within the camera's `dashboard_depth`, and that each riding button is at least 56 by
// 48 and keeps off the bicycle.
import test_tabs { becomes_true, css, wait }
import ../playing { phone }
import ../rules/advice { Advice }
import ../rules/camera { dashboard_depth }
import ../rules/vector { point }

with test_tabs

test "every button suits a thumb, holds its word and covers nothing, on any phone" {
  set_time_limit(120s)
  tab = phone(390, 800)
  for (width, height) in [
    (320, 568), (360, 700), (430, 930), (568, 320), (667, 375), (701, 400), (720, 360), (932, 430),
  ] {
    tab.resize(width, height)
    thumbs = tab.bounding_boxes(css(".thumb"))
    panels = tab.bounding_boxes(css(".departures, .corner, .coach, .gauges, .bicycle"))
    expect thumbs.size == 6 and not tab.overflows_horizontally(css(".thumb"))
    for i, box in thumbs {
      expect box.width >= 56.0 and box.height >= 48.0
      expect box.x >= 0.0 and box.x + box.width <= F64(width) and box.y + box.height <= F64(height)
      expect not (panels + thumbs[..i]).any(other => other.overlaps(box))
    }
  }
}

test "nothing on the dashboard overlaps or leaves a phone's screen, either way up" {
  set_time_limit(120s)
  for (width, height) in [(360, 700), (800, 370)] {
    tab = phone(width, height)
    boxes = tab.bounding_boxes(css(".departures, .corner, .coach, .gauges, .pad"))
    expect boxes.size == 6
    for i, box in boxes {
      expect box.x >= 0.0 and box.x + box.width <= F64(width) and box.y + box.height <= F64(height)
      expect not boxes[..i].any(other => other.overlaps(box))
    }

    tab.close()
  }
}

// The thumb pads make the dashboard deepest, and the sizes are at the edges of its layouts.
test "the dashboard covers no more than the camera allows for" {
  set_time_limit(120s)
  tab = phone(390, 800)
  tab.finger_down("Pedal", 10.0, 10.0)
  wait(3200ms)
  tab.finger_up()
  expect tab.texts(css(".coach")) == [Advice.hinged.text]
  for (width, height) in [
    (320, 568), (768, 1024), (568, 320), (701, 400), (701, 520), (1280, 650),
  ] {
    tab.resize(width, height)
    clear = F64(height) - dashboard_depth(point(F64(width), F64(height)))
    expect tab.bounding_boxes(css(".coach, .gauges, .pad")).all(box => box.y >= clear)
  }
}

// Bursting round in circles is the quickest way to shake every latch open.
test "the smallest phone has room to say that the front wheel is up" {
  set_time_limit(120s)
  tab = phone(568, 320)
  for key in ["up", "left", "space"] { tab.key_down(key) }
  expect becomes_true(15s, () => tab.is_visible("front wheel is up"))
  expect not tab.overflows_horizontally(css(".bump"))

  // So have the narrowest screens of the other layouts.
  for (width, height) in [(701, 400), (800, 370), (1001, 768), (1081, 768)] {
    tab.resize(width, height)
    expect not tab.overflows_horizontally(css(".gauge"))
  }
}

test "on any phone, \"about to go!\" and the wind-up's words stay in their own gauges" {
  set_time_limit(120s)
  tab = phone(390, 800)
  tab.finger_down("Pedal", 10.0, 10.0)
  wait(2s)
  tab.finger_down("Bounce", 10.0, 10.0, finger: 2)
  wait(500ms)
  expect tab.is_visible("about to go!") and tab.is_visible("let go to jolt")
  for (width, height) in [
    (720, 360), (320, 568), (568, 320), (667, 375), (701, 400), (701, 520), (800, 370), (800, 600),
    (844, 390),
  ] {
    tab.resize(width, height)
    expect not tab.overflows_horizontally(css(".gauge"))
  }
}
