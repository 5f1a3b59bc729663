import random
import test_tabs { BrowserTab, css, open_tab, role, wait }
import ./playing { Silence, follow_route, hinge, is_muted, ready_for }
import ./rules/days { Day }
import ./rules/vector { Vector }
import ./sound { Speaker }

with test_tabs, Speaker = Silence {}

// How far the hinge goes from Monday's start while some keys are held.
fn moved_by(keys: [Text], time: Duration) -> Vector {
  tab = ready_for("Ride Monday")
  start = hinge(tab)
  for key in keys { tab.key_down(key) }
  wait(time)
  moved = hinge(tab) - start
  tab.close()
  moved
}

test "left and right cancel out, and the brake outranks the pedals" {
  ahead = moved_by(["up"], 1s)
  expect ahead.x.to_fixed(1) == "312.6" and ahead.y == 0.0
  expect moved_by(["up", "left", "right"], 1s) == ahead

  back = moved_by(["down"], 500ms)
  expect back.x.to_fixed(1) == "-85.4" and back.y == 0.0
  expect moved_by(["up", "down"], 500ms) == back
}

test "M, P and R do nothing on the title" {
  tab = open_tab("/")
  for key in ["m", "p", "r"] {
    tab.press(key)
    expect tab.is_visible("Ride Monday") and tab.count(css("dialog, .dashboard")) == 0
  }

  tab.click("Ride Monday")
  expect not is_muted(tab)
}

test "a key that's pressed with Alt or Ctrl is left to the browser" {
  tab = ready_for("Ride Monday")
  tab.press(each("alt+w", "ctrl+up", "alt+m", "alt+p"))
  wait(1s)
  expect tab.texts(css(".clock")) == ["50.0"] and tab.has_text(role(:status), "when you're ready")
  expect not is_muted(tab) and tab.count(role(:dialog)) == 0
}

// The click leaves the focus on Mute.
fn muted_by_mouse() -> BrowserTab {
  tab = ready_for("Ride Monday")
  tab.click("Mute")
  tab
}

fn has_card(tab: BrowserTab) -> Bool { tab.count(css(".result")) == 1 }

test "a burst that comes just after a ride has ended leaves the game muted" {
  set_time_limit(240s)
  tab = muted_by_mouse()
  if each("missed", "boarded") == "missed" {
    tab.press("up")
    wait(50300ms)
  } else {
    follow_route(tab, Day.monday.route(), () => tab.count(css(".heading")) == 0)
  }

  expect tab.count(css(".train.leaving")) == 1 and not has_card(tab)
  tab.press("space")
  expect is_muted(tab)
  tab.reload()
  tab.click(css(".day-monday"))
  expect is_muted(tab)
}

test "on the result card, a fresh Space presses the button that has the focus" {
  set_time_limit(120s)
  tab = muted_by_mouse()
  tab.press("up")
  wait(52s)
  expect tab.is_focused("Ride again")
  tab.press("space")
  expect not has_card(tab) and tab.texts(css(".clock")) == ["50.0"] and is_muted(tab)
}

const riding_keys: List<Text> = ["up", "down", "left", "right", "w", "a", "s", "d", "x", "j"]

// In each tenth of the first second and the last three, Space and one other key each go down,
// repeat or come up.
test "from the start of a ride to its card, no riding key presses a button" {
  set_time_limit(240s)
  tab = ready_for("Ride Monday")
  tab.focus(each("Mute", "Pause"))
  var rng = random.new(1), down = Set<Text>(), tenths = 0
  while not has_card(tab) {
    for key in ["space", riding_keys[rng.below(riding_keys.size)]] {
      if not down.has(key) {
        tab.key_down(key)
        down.add(key)
      } else if rng.chance(0.5) {
        tab.key_repeat(key)
      } else {
        tab.key_up(key)
        down.swap_remove(key)
      }
    }

    expect not is_muted(tab) and tab.count(css("dialog")) == 0
    tenths += 1
    wait(if tenths == 10 { 47s } else { 100ms })
  }

  // Nor does one that's still down when the card appears.
  for key in down {
    tab.key_repeat(key)
    tab.key_up(key)
  }

  expect has_card(tab) and not is_muted(tab)
}
