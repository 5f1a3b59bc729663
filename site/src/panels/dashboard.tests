import test_tabs { BrowserTab, becomes_true, css, role, wait }
import ../playing { Silence, follow_route, hinge, holds, is_muted, ready_for }
import ../rules/days { Day }
import ../sound { Speaker }

with test_tabs, Speaker = Silence {}

fn states(tab: BrowserTab) -> List<Text> { tab.texts(css(".hold small")) }

fn jolt_gauge(tab: BrowserTab) -> List<Text> { tab.texts(css(".bump span, .bump b, .bump small")) }

fn has_needle_at(tab: BrowserTab, latch: Str, jolt: Int) -> Bool {
  tab.attribute(css(".hold.{latch} u"), "style")?.contains(" {jolt}%") == true
}

test "the clock waits for the first pedal stroke, and then counts down" {
  tab = ready_for("Ride Monday")
  wait(3s)
  expect tab.texts(role(:heading)) == ["Monday: Hinge Street"]
  expect tab.texts(css(".clock")) == ["50.0"] and tab.has_text(role(:status), "when you're ready")
  tab.press("up")
  wait(2s)
  expect tab.texts(css(".clock")) == ["48.0"] and tab.has_text(role(:status), "pink dots")
}

test "the clock turns urgent once there are less than 10 seconds left" {
  tab = ready_for("Ride Monday")
  tab.press("up")
  wait(40s)
  expect tab.texts(css(".clock:not(.urgent)")) == ["10.0"]
  wait(100ms)
  expect tab.texts(css(".clock.urgent")) == ["9.9"]
}

// Monday's first two curbs come after 1.9 and 2.7 seconds, and each is a jolt of 28.
test "the gauges warn of the jolt that opens the frame, and then show it open" {
  tab = ready_for("Ride Monday")
  expect holds(tab) == ["40", "75", "100"] and states(tab) == ["tight", "tight", "tight"]
  expect tab.texts(css(".hold span")) == ["Frame", "Stem", "Seat"]
  expect tab.texts(css(".bump b")) == ["0"]

  tab.key_down("up")
  wait(2400ms)
  expect holds(tab) == ["26", "61", "86"] and states(tab) == ["about to go!", "tight", "tight"]
  expect tab.texts(css(".bump span, .bump b")) == ["Curb jolt", "28"]
  expect tab.attribute(css(".hold.stem i"), "style")?.contains("61%") == true
  expect tab.attribute(css(".hold.stem u"), "style")?.contains("28%") == true
  expect tab.has_text(role(:status), "The frame is rattling.")

  wait(800ms)
  expect holds(tab) == ["", "47", "72"] and states(tab) == ["open", "tight", "tight"]
  expect tab.has_text(role(:status), "Hinged!")
}

test "a latch isn't about to go until it has rattled for half a second" {
  tab = ready_for("Ride Monday")
  tab.key_down("up")
  wait(2100ms)
  expect tab.texts(css(".hold.frame b, .bump b")) == ["26", "28"] and states(tab)[0] == "rattling"
  wait(400ms)
  expect states(tab)[0] == "about to go!"
  wait(300ms)
  expect states(tab)[0] == "open"
}

// Pedals from the start of Monday, and taps Space on the way.
fn bursting_at(time: Duration) -> BrowserTab {
  tab = ready_for("Ride Monday")
  tab.key_down("up")
  wait(time)
  tab.press("space")
  tab
}

test "a frame that a burst shuts just before a curb isn't about to go, and doesn't" {
  tab = bursting_at(4s)
  for _ in 0..4 {
    wait(100ms)
    expect holds(tab)[0] == "20" and states(tab)[0] == "rattling"
  }

  wait(100ms)
  expect holds(tab)[0] == "1"
}

test "no latch is about to go across Monday's square, and the needles show what a curb would do" {
  tab = bursting_at(4s)
  wait(1s)
  expect holds(tab) == ["1", "28", "53"] and states(tab) == ["rattling", "rattling", "tight"]
  expect jolt_gauge(tab) == ["Curb jolt", "36", "at this speed"] and has_needle_at(tab, "frame", 36)
}

test "a straight bicycle is warned of the alley's corner as it crosses Monday's square" {
  tab = bursting_at(4s)
  wait(1100ms)
  expect tab.has_text(role(:status), "The frame is rattling.")
  wait(200ms)
  expect tab.texts(role(:status)) == ["Tight corner ahead! Bounce to open the frame."]
}

test "the warning of a corner goes by the dots of the day that's being ridden" {
  tab = ready_for(css(".day-thursday"))
  tab.key_down("up")
  expect becomes_true(12s, () => hinge(tab).x > 4500.0)
  tab.press("space")
  expect becomes_true(1s, () => tab.has_text(role(:status), "Tight corner ahead!"))
  expect 4680.0 <= hinge(tab).x < 4780.0
}

test "a frame that a burst shuts in good time is about to go, and does" {
  tab = bursting_at(3500ms)
  wait(400ms)
  expect states(tab)[0] == "rattling"
  wait(300ms)
  expect states(tab)[0] == "about to go!"
  wait(100ms)
  expect states(tab)[0] == "open"
}

// The frame has rattled for its half second by 2.4 seconds.
test "a latch isn't about to go if the next jolt only equals its hold" {
  tab = ready_for("Ride Monday")
  tab.key_down("up")
  wait(2200ms)
  tab.key_up("up")
  wait(300ms)
  expect tab.texts(css(".hold.frame b, .bump b")) == ["26", "26"] and states(tab)[0] == "rattling"
}

// The third curb comes after 4.7 seconds, and a hinged frame is too slow to beat a hold of 37.
test "a loose latch that the next jolt won't beat is shown as rattling" {
  tab = ready_for("Ride Monday")
  tab.key_down("up")
  wait(5s)
  expect holds(tab) == ["", "37", "62"] and states(tab) == ["open", "rattling", "tight"]
}

test "every latch's needle is at the next jolt" {
  tab = ready_for("Ride Monday")
  tab.key_down("up")
  wait(1500ms)
  expect jolt_gauge(tab) == ["Curb jolt", "28", "at this speed"]
  expect ["frame", "stem", "seat"].all(latch => has_needle_at(tab, latch, 28))
}

// The dots lead to the yellow strip at 500, hinged and with only the seat shut.
test "the gauges warn that the yellow strip will open the seat" {
  set_time_limit(240s)
  tab = ready_for("Ride Monday")
  follow_route(tab, Day.monday.route(), () => hinge(tab).y < 900.0)
  expect jolt_gauge(tab) == ["Strip jolt", "28", "at this speed"] and has_needle_at(tab, "seat", 28)
  expect holds(tab) == ["", "", "22"] and states(tab) == ["open", "open", "about to go!"]
}

test "luggage is shown no jolt, until a burst puts its front wheel down" {
  set_time_limit(240s)
  tab = ready_for("Ride Monday")
  follow_route(tab, Day.monday.route(), () => tab.count(css(".hold.open")) == 3)
  wait(500ms)
  expect jolt_gauge(tab) == ["Jolt", "0", "front wheel is up"]
  tab.press("space")
  wait(300ms)
  expect jolt_gauge(tab) == ["Curb jolt", "27", "at this speed"]
}

test "luggage that's scooted from Monday's square into the alley is told to get out of it" {
  set_time_limit(240s)
  tab = ready_for("Ride Monday")
  follow_route(tab, Day.monday.route(), () => hinge(tab).x > 3000.0)
  tab.key_up("up")
  while tab.count(css(".hold.open")) < 3 {
    tab.key_down("x")
    wait(1200ms)
    tab.key_up("x")
    wait(100ms)
  }

  expect tab.has_text(role(:status), "A burst will pull it back into a bicycle.")
  follow_route(tab, Day.monday.route(), () => hinge(tab).y < 2520.0)
  expect tab.texts(role(:status))
    == ["It has folded early. Get out of the alley, then burst to unfold it."]
}

test "a wind-up shows its strength, and a latch is about to go once that would open it" {
  (time, strength, state, left) =
    each((417ms, 25, "rattling", "13,48,73"), (434ms, 26, "about to go!", ",47,72"))
  tab = ready_for("Ride Monday")
  tab.key_down("x")
  wait(500ms)
  expect jolt_gauge(tab) == ["Bounce", "30", "let go to jolt"]
  expect ["frame", "stem", "seat"].all(latch => has_needle_at(tab, latch, 30))
  tab.key_up("x")
  tab.set_frame_rate(120)
  wait(1s)
  expect jolt_gauge(tab) == ["Curb jolt", "0", "at this speed"]

  tab.key_down("j")
  wait(time)
  expect jolt_gauge(tab)[1] == "{strength}" and states(tab) == [state, "tight", "tight"]
  tab.key_up("j")
  wait(100ms)
  expect holds(tab).join(",") == left
}

test "the gauges show no wind-up once a pause has dropped it" {
  tab = ready_for("Ride Monday")
  tab.key_down("x")
  wait(2s)
  expect jolt_gauge(tab) == ["Bounce", "40", "let go to jolt"]
  for _ in 0..2 { tab.press("p") }
  expect jolt_gauge(tab) == ["Curb jolt", "0", "at this speed"]
}

test "the width is the handlebars' until the frame swings out, and is set against the door's" {
  tab = ready_for("Ride Monday")
  expect tab.texts(css(".fit b, .fit small")) == ["86", "door is 96"]
  expect tab.count(css(".fit.tight")) == 1
  tab.key_down("up")
  wait(4s)
  expect tab.count(css(".fit.open")) == 1
}

test "handlebars of 86 are shown as too wide for Tuesday's door of 84" {
  tab = ready_for(css(".day-tuesday"))
  expect tab.texts(css(".fit b, .fit small")) == ["86", "door is 84"]
  expect tab.count(css(".fit.open")) == 1
}

test "a burst winds the rider for a while" {
  tab = ready_for("Ride Monday")
  tab.press("space")
  for word in ["go go go", "winded", "winded", "winded", "ready"] {
    wait(500ms)
    expect tab.texts(css(".legs small")) == [word]
  }
}

test "the map marks where the bicycle is" {
  tab = ready_for("Ride Monday")
  tab.key_down("up")
  wait(1500ms)
  expect tab.attribute(css(".marker"), "cx") == hinge(tab).x.to_fixed(0)
  expect tab.attribute(css(".marker"), "cy") == "3060"
}

test "muting is remembered, and Space then bursts without pressing the button again" {
  tab = ready_for("Ride Monday")
  tab.click("Mute")
  tab.press("space")
  wait(300ms)
  expect is_muted(tab)
  expect tab.texts(css(".legs small")) == ["go go go"]
  tab.reload()
  tab.click("Ride Monday")
  expect is_muted(tab)
  tab.press("m")
  expect not is_muted(tab)
}
