import test_tabs { becomes_true, css, open_tab, wait }
import ./playing { Silence, follow_route, ready_for }
import ./rules/days { Day }
import ./sound { Speaker }

with test_tabs, Speaker = Silence {}

test "the houses and cars near the start are drawn, and not the far ones" {
  tab = open_tab("/")
  expect tab.count(css(".solid.car")) == 1
  expect 10 < tab.count(css(".solid.house")) < 60
}

test "behind the title, the pilot shakes the frame loose" {
  tab = open_tab("/")
  tab.set_frame_rate(10)
  wait(2300ms)
  expect tab.count(css(".latch.frame.rattling .rattle")) == 1
  wait(1s)
  expect tab.count(css(".latch.frame.open")) == 1 and tab.count(css(".latch.frame .rattle")) == 0
}

test "a rider who dawdles sees the train go, and can try again" {
  set_time_limit(180s)
  tab = ready_for("Ride Monday")
  tab.press("up")
  expect becomes_true(60s, () => tab.is_visible("Missed it"))
  expect tab.count(css(".train.leaving")) == 1 and tab.count(css(".bicycle.leaving")) == 0
  tab.press("enter")
  expect not tab.is_visible("Missed it") and tab.count(css(".train.leaving")) == 0
}

// The ride takes 19.6 seconds, so this late start has the clock run out in the doorway.
test "a bicycle that's half in when time runs out holds up the train, and earns nothing" {
  set_time_limit(240s)
  tab = ready_for("Ride Monday")
  tab.press("down")
  wait(30600ms)
  follow_route(tab, Day.monday.route(), () => tab.count(css(".heading")) == 0)
  wait(1200ms)
  expect tab.is_visible("Stuck in the door") and tab.count(css(".leaving")) == 0
  expect tab.stored(:local, "logbook") is none
}

test "a curb calls out its jolt and the latch that it opened, and the words then go" {
  tab = ready_for("Ride Monday")
  tab.key_down("up")
  wait(2900ms)
  expect tab.texts(css(".callout.pop")) == ["Frame open!"]
  expect tab.texts(css(".callout.thud")).last() == "28"
  wait(1300ms)
  expect tab.count(css(".callout")) == 0 and tab.count(css(".flock.flown")) == 1
}

test "a ride pauses itself when the player goes to another tab" {
  tab = ready_for("Ride Monday")
  tab.key_down("up")
  wait(500ms)
  tab.hide()
  wait(5s)
  tab.show()
  expect tab.is_visible("For once, the train will wait.") and tab.texts(css(".clock")) == ["49.5"]
}

test "leaving a ride for the timetable, and coming back, starts afresh" {
  tab = ready_for("Ride Monday")
  tab.key_down("up")
  wait(3s)
  tab.click("Pause")
  tab.click("Timetable")
  tab.click("Ride Monday")
  wait(1s)
  expect tab.texts(css(".clock")) == ["50.0"] and tab.count(css(".latch.tight")) == 3
  expect tab.count(css(".callout")) == 0
}

test "random clicks and keys break nothing" {
  set_time_limit(180s)
  tab = open_tab("/")
  tab.set_frame_rate(4)
  expect tab.run_random_steps(40) succeeds
}

// Straight on from Monday's start is a house, which the hinged bicycle hits at 500 after 6.8
// seconds.
test "a crash is called out once, with its jolt" {
  tab = ready_for("Ride Monday")
  tab.key_down("up")
  wait(7300ms)
  expect tab.texts(css(".callout.bang")) == ["Bonk! 15"]
}
