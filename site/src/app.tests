import test_tabs { BrowserTab, becomes_true, css, open_tab, role, wait }
import ./playing { Silence, follow_route, hinge, is_muted, ready_for }
import ./rules/days { Day }
import ./sound { Speaker }

with test_tabs, Speaker = Silence {}

test "the houses and cars near the start are drawn, and not the far ones" {
  tab = open_tab("/")
  expect tab.count(css(".solid.car")) == 1
  expect 10 < tab.count(css(".solid.house")) < 60
}

test "behind the title, the pilot shakes the frame loose" {
  tab = open_tab("/")
  tab.set_frame_rate(10)
  wait(2300ms)
  expect tab.count(css(".latch.frame.rattling .rattle")) == 1
  wait(1s)
  expect tab.count(css(".latch.frame.open")) == 1 and tab.count(css(".latch.frame .rattle")) == 0
}

test "the bicycle waits for the player, goes while a key is held, and steers the way it's told" {
  tab = ready_for("Ride Monday")
  start = hinge(tab)
  wait(2s)
  expect hinge(tab) == start
  tab.key_down("w")
  wait(700ms)
  expect hinge(tab).x > start.x + 80.0 and hinge(tab).y == start.y
  tab.key_down("left")
  wait(400ms)
  expect hinge(tab).y < start.y - 10.0
}

// Monday starts by facing right, so the rider's left is up the map.
test "each arrow key and its letter does what the README says" {
  for (keys, along, across) in [
    (["up", "w"], 1, 0),
    (["down", "s"], -1, 0),
    (["left", "a"], 1, -1),
    (["right", "d"], 1, 1),
  ] {
    for key in keys {
      tab = ready_for("Ride Monday")
      start = hinge(tab)
      if across != 0 { tab.key_down("up") }
      tab.key_down(key)
      wait(500ms)
      moved = hinge(tab) - start
      expect moved.x * F64(along) > 30.0
      expect if across == 0 { moved.y == 0.0 } else { moved.y * F64(across) > 5.0 }
      tab.close()
    }
  }
}

test "P and Escape each pause a ride, and stop its clock" {
  tab = ready_for("Ride Monday")
  tab.key_down("up")
  wait(1s)
  tab.press(each("p", "escape"))
  wait(2s)
  expect tab.is_visible("For once, the train will wait.") and tab.texts(css(".clock")) == ["49.0"]
}

test "letting go of one of two keys for the pedals keeps them turning" {
  tab = ready_for("Ride Monday")
  tab.key_down("up")
  tab.key_down("w")
  tab.key_up("up")
  wait(1s)
  expect hinge(tab).x > 500.0
}

test "a quick tap of Space pulls a hinged frame straight" {
  tab = ready_for("Ride Monday")
  tab.key_down("up")
  wait(3200ms)
  expect tab.count(css(".latch.frame.open")) == 1
  tab.press("space")
  wait(400ms)
  expect tab.count(css(".latch.frame.rattling")) == 1
}

test "pausing holds the bicycle still, and forgets the keys that were down" {
  tab = ready_for("Ride Monday")
  tab.key_down("up")
  tab.key_down("left")
  wait(300ms)
  tab.press("escape")
  stopped = hinge(tab)
  wait(2s)
  expect tab.is_visible("For once, the train will wait.") and hinge(tab) == stopped
  tab.press("p")
  expect not tab.is_visible("For once, the train will wait.")
  tab.press("right")
  wait(2s)
  expect (hinge(tab) - stopped).length() < 100.0
}

test "R starts the day again, from a ride or from the pause" {
  tab = ready_for("Ride Monday")
  start = hinge(tab)
  for key in ["z", "x", "p"] {
    tab.key_down("up")
    wait(3s)
    tab.key_up("up")
    tab.press(key)
    tab.press("r")
    expect hinge(tab) == start and tab.count(css(".latch.tight")) == 3
    expect tab.count(role(:dialog)) == 0
  }
}

test "a rider who dawdles sees the train go, and can try again" {
  set_time_limit(180s)
  tab = ready_for("Ride Monday")
  tab.press("up")
  expect becomes_true(60s, () => tab.is_visible("Missed it"))
  expect tab.count(css(".train.leaving")) == 1 and tab.count(css(".bicycle.leaving")) == 0
  tab.press("enter")
  expect not tab.is_visible("Missed it") and tab.count(css(".train.leaving")) == 0
}

// The ride takes 19.6 seconds, so this late start has the clock run out in the doorway.
test "a bicycle that's half in when time runs out holds up the train, and earns nothing" {
  set_time_limit(240s)
  tab = ready_for("Ride Monday")
  tab.press("down")
  wait(30600ms)
  follow_route(tab, Day.monday.route(), () => tab.count(css(".heading")) == 0)
  wait(1200ms)
  expect tab.is_visible("Stuck in the door") and tab.count(css(".leaving")) == 0
  expect tab.stored(:local, "logbook") is none
}

test "a curb calls out its jolt and the latch that it opened, and the words then go" {
  tab = ready_for("Ride Monday")
  tab.key_down("up")
  wait(2900ms)
  expect tab.texts(css(".callout.pop")) == ["Frame open!"]
  expect tab.texts(css(".callout.thud")).last() == "28"
  wait(1300ms)
  expect tab.count(css(".callout")) == 0 and tab.count(css(".flock.flown")) == 1
}

test "a ride pauses itself when the player goes to another tab" {
  tab = ready_for("Ride Monday")
  tab.key_down("up")
  wait(500ms)
  tab.hide()
  wait(5s)
  tab.show()
  expect tab.is_visible("For once, the train will wait.") and tab.texts(css(".clock")) == ["49.5"]
}

test "leaving a ride for the timetable, and coming back, starts afresh" {
  tab = ready_for("Ride Monday")
  tab.key_down("up")
  wait(3s)
  tab.click("Pause")
  tab.click("Timetable")
  tab.click("Ride Monday")
  wait(1s)
  expect tab.texts(css(".clock")) == ["50.0"] and tab.count(css(".latch.tight")) == 3
  expect tab.count(css(".callout")) == 0
}

test "random clicks and keys break nothing" {
  set_time_limit(180s)
  tab = open_tab("/")
  tab.set_frame_rate(4)
  expect tab.run_random_steps(40) succeeds
}

// Straight on from Monday's start is a house, which the hinged bicycle hits at 500 after 6.8
// seconds.
test "a crash is called out once, with its jolt" {
  tab = ready_for("Ride Monday")
  tab.key_down("up")
  wait(7300ms)
  expect tab.texts(css(".callout.bang")) == ["Bonk! 15"]
}

test "holding Escape down leaves the ride paused" {
  tab = ready_for("Ride Monday")
  tab.key_down("up")
  wait(500ms)
  tab.key_down("escape")
  tab.key_repeat("escape")
  expect tab.count(role(:dialog)) == 1
}

// All that a key can switch.
fn switches(tab: BrowserTab) -> (Int, Bool, Bool) {
  is_on_title = tab.count(css(".title")) == 1
  (tab.count(role(:dialog)), is_on_title, not is_on_title and is_muted(tab))
}

test "a key that's held down does no more than one that's pressed, wherever the focus is" {
  set_time_limit(120s)
  tab = ready_for("Ride Monday")
  match each("ride", "pause button", "mute button", "dialog", "dialog from its button") {
    "pause button" => tab.focus("Pause")
    "mute button" => tab.focus("Mute")
    "dialog" => tab.press("p")
    "dialog from its button" => tab.click("Pause")
    else => {}
  }

  key = each("escape", "enter", "space", "p", "r", "m")
  tab.key_down(key)
  pressed = switches(tab)
  for _ in 0..2 {
    tab.key_repeat(key)
    expect switches(tab) == pressed
  }
}
