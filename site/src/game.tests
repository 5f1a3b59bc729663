import test_tabs { css, role, wait }
import ./playing { Silence, hinge, ready_for }
import ./sound { Speaker }

with test_tabs, Speaker = Silence {}

test "after a pause the ride waits for a key, and then rolls on with the speed that it had" {
  tab = ready_for("Ride Monday")
  tab.key_down("up")
  wait(1s)
  tab.press("p")
  tab.key_up("up")
  paused_at = hinge(tab)
  tab.click("Ride on")
  wait(3s)
  expect hinge(tab) == paused_at and tab.texts(css(".clock, .bump b")) == ["49.0", "25"]
  expect tab.texts(role(:status)) == ["Pedal when you're ready. The clock is waiting for you."]

  tab.press("up")
  wait(500ms)
  expect (hinge(tab) - paused_at).length().to_fixed(1) == "285.8"
  expect tab.texts(css(".clock")) == ["48.5"]
}
