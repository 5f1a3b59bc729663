import test_tabs { BrowserTab, css, role, wait }
import ../playing { Silence, hinge, ready_for }
import ../sound { Speaker }

with test_tabs, Speaker = Silence {}

fn holds(tab: BrowserTab) -> List<Text> { tab.texts(css(".hold b")) }

fn states(tab: BrowserTab) -> List<Text> { tab.texts(css(".hold small")) }

test "the clock waits for the first pedal stroke, and then counts down" {
  tab = ready_for("Ride Monday")
  wait(3s)
  expect tab.texts(role(:heading)) == ["Monday: Hinge Street"]
  expect tab.texts(css(".clock")) == ["50.0"] and tab.has_text(role(:status), "when you're ready")
  tab.press("up")
  wait(2s)
  expect tab.texts(css(".clock")) == ["48.0"] and tab.has_text(role(:status), "pink dots")
}

// Monday's first two curbs come after 1.9 and 2.7 seconds, and each is a jolt of 28.
test "the gauges warn of the jolt that opens the frame, and then show it open" {
  tab = ready_for("Ride Monday")
  expect holds(tab) == ["40", "75", "100"] and states(tab) == ["tight", "tight", "tight"]
  expect tab.texts(css(".bump b")) == ["0"]

  tab.key_down("up")
  wait(2400ms)
  expect holds(tab) == ["26", "61", "86"] and states(tab) == ["about to go!", "tight", "tight"]
  expect tab.texts(css(".bump span, .bump b")) == ["Curb jolt", "28"]
  expect tab.attribute(css(".hold.stem i"), "style")?.contains("61%") == true
  expect tab.attribute(css(".hold.stem u"), "style")?.contains("28%") == true
  expect tab.has_text(role(:status), "The frame is rattling.")

  wait(800ms)
  expect holds(tab) == ["", "47", "72"] and states(tab) == ["open", "tight", "tight"]
  expect tab.has_text(role(:status), "Hinged!")
}

test "a latch isn't about to go if the next jolt only equals its hold" {
  tab = ready_for("Ride Monday")
  tab.key_down("up")
  wait(2s)
  tab.key_up("up")
  wait(300ms)
  expect tab.texts(css(".hold.frame b, .bump b")) == ["26", "26"] and states(tab)[0] == "rattling"
}

// The third curb comes after 4.7 seconds, and a hinged frame is too slow to beat a hold of 37.
test "a loose latch that the next jolt won't beat is shown as rattling" {
  tab = ready_for("Ride Monday")
  tab.key_down("up")
  wait(5s)
  expect holds(tab) == ["", "37", "62"] and states(tab) == ["open", "rattling", "tight"]
}

test "the width is the handlebars' until the frame swings out, and is set against the door's" {
  tab = ready_for("Ride Monday")
  expect tab.texts(css(".fit b, .fit small")) == ["86", "door is 96"]
  expect tab.count(css(".fit.tight")) == 1
  tab.key_down("up")
  wait(4s)
  expect tab.count(css(".fit.open")) == 1
}

test "handlebars of 86 are shown as too wide for Tuesday's door of 84" {
  tab = ready_for(css(".day-tuesday"))
  expect tab.texts(css(".fit b, .fit small")) == ["86", "door is 84"]
  expect tab.count(css(".fit.open")) == 1
}

test "a burst winds the rider for a while" {
  tab = ready_for("Ride Monday")
  tab.press("space")
  for word in ["go go go", "winded", "winded", "winded", "ready"] {
    wait(500ms)
    expect tab.texts(css(".legs small")) == [word]
  }
}

test "the map marks where the bicycle is" {
  tab = ready_for("Ride Monday")
  tab.key_down("up")
  wait(1500ms)
  expect tab.attribute(css(".marker"), "cx") == hinge(tab).x.to_fixed(0)
  expect tab.attribute(css(".marker"), "cy") == "3060"
}

test "muting is remembered, and Space then bursts without pressing the button again" {
  tab = ready_for("Ride Monday")
  tab.click("Mute")
  tab.press("space")
  wait(300ms)
  expect tab.attribute("Mute", "aria-pressed") == "true"
  expect tab.texts(css(".legs small")) == ["go go go"]
  tab.reload()
  tab.click("Ride Monday")
  expect tab.attribute("Mute", "aria-pressed") == "true"
  tab.press("m")
  expect tab.attribute("Mute", "aria-pressed") == "false"
}
