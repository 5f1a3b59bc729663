import test_tabs { css, wait }
import ./playing { Silence, ready_for }

test "a curb is heard, unless the page is muted" with test_tabs, Speaker = Silence {} {
  tab = ready_for("Ride Monday")
  tab.key_down("up")
  wait(1500ms)
  expect Speaker.play.calls.is_empty()
  wait(700ms)
  heard = Speaker.play.calls.size
  expect heard > 0
  tab.press("m")
  wait(2s)
  expect Speaker.play.calls.size == heard
}

// The frame is worn loose after 1.9 seconds and opens after 2.7, and its rattle is pitched at 900.
test "the frame is heard rattling before it opens" with test_tabs, Speaker = Silence {} {
  tab = ready_for("Ride Monday")
  tab.key_down("up")
  wait(2600ms)
  expect tab.count(css(".latch.frame.rattling")) == 1
  expect Speaker.play.calls.count(call => call.args.note.from == 900.0) >= 5
}

test "a real browser plays a ride's sounds without complaint" with test_tabs {
  set_time_limit(120s)
  tab = ready_for("Ride Monday")
  tab.key_down("up")
  wait(3200ms)
  expect tab.is_visible("Frame open!") and tab.browser_messages().is_empty()
}
