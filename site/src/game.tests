import test_tabs { becomes_true, css, open_tab, role, wait }
import ./playing { Silence, follow_route, hinge, ready_for }
import ./sound { Speaker }

with test_tabs, Speaker = Silence {}

test "after a pause the ride waits for a key, and then rolls on with the speed that it had" {
  tab = ready_for("Ride Monday")
  tab.key_down("up")
  wait(1s)
  tab.press("p")
  tab.key_up("up")
  paused_at = hinge(tab)
  tab.click("Ride on")
  wait(3s)
  expect hinge(tab) == paused_at and tab.texts(css(".clock, .bump b")) == ["49.0", "25"]
  expect tab.texts(role(:status)) == ["Pedal when you're ready. The clock is waiting for you."]

  tab.press("up")
  wait(500ms)
  expect (hinge(tab) - paused_at).length().to_fixed(1) == "285.8"
  expect tab.texts(css(".clock")) == ["48.5"]
}

test "a ride pauses itself when the player goes to another tab" {
  tab = ready_for("Ride Monday")
  tab.key_down("up")
  wait(500ms)
  tab.hide()
  wait(5s)
  tab.show()
  expect tab.is_visible("For once, the train will wait.") and tab.texts(css(".clock")) == ["49.5"]
}

test "leaving a ride for the timetable, and coming back, starts afresh" {
  tab = ready_for("Ride Monday")
  tab.key_down("up")
  wait(3s)
  tab.click("Pause")
  tab.click("Timetable")
  tab.click("Ride Monday")
  wait(1s)
  expect tab.texts(css(".clock")) == ["50.0"] and tab.count(css(".latch.tight")) == 3
  expect tab.count(css(".callout")) == 0
}

test "a rider who dawdles sees the train go, and can try again" {
  set_time_limit(180s)
  tab = ready_for("Ride Monday")
  tab.press("up")
  expect becomes_true(60s, () => tab.is_visible("Missed it"))
  expect tab.count(css(".train.leaving")) == 1 and tab.count(css(".bicycle.leaving")) == 0
  tab.press("enter")
  expect not tab.is_visible("Missed it") and tab.count(css(".train.leaving")) == 0
}

// The ride takes 19.6 seconds, so this late start has the clock run out in the doorway.
test "a bicycle that's half in when time runs out holds up the train, and earns nothing" {
  set_time_limit(240s)
  tab = ready_for("Ride Monday")
  tab.press("down")
  wait(30600ms)
  follow_route(tab, Day.monday.route(), () => tab.count(css(".heading")) == 0)
  wait(1200ms)
  expect tab.is_visible("Stuck in the door") and tab.count(css(".leaving")) == 0
  expect tab.stored(:local, "logbook") is none
}

test "behind the title, the pilot shakes the frame loose" {
  tab = open_tab("/")
  tab.set_frame_rate(10)
  wait(2300ms)
  expect tab.count(css(".latch.frame.rattling .rattle")) == 1
  wait(1s)
  expect tab.count(css(".latch.frame.open")) == 1 and tab.count(css(".latch.frame .rattle")) == 0
}
