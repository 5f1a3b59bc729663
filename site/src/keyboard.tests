import test_tabs { BrowserTab, css, wait }
import ./playing { Silence, follow_route, is_muted, ready_for }
import ./rules/days { Day }
import ./sound { Speaker }

with test_tabs, Speaker = Silence {}

// The click leaves the focus on Mute.
fn muted_by_mouse() -> BrowserTab {
  tab = ready_for("Ride Monday")
  tab.click("Mute")
  tab
}

fn has_card(tab: BrowserTab) -> Bool { tab.count(css(".result")) == 1 }

test "a burst that comes just after a ride has ended leaves the game muted" {
  set_time_limit(240s)
  tab = muted_by_mouse()
  if each("missed", "boarded") == "missed" {
    tab.press("up")
    wait(50300ms)
  } else {
    follow_route(tab, Day.monday.route(), () => tab.count(css(".heading")) == 0)
  }

  expect tab.count(css(".train.leaving")) == 1 and not has_card(tab)
  tab.press("space")
  expect is_muted(tab)
  tab.reload()
  tab.click(css(".day-monday"))
  expect is_muted(tab)
}

test "on the result card, a fresh Space presses the button that has the focus" {
  set_time_limit(120s)
  tab = muted_by_mouse()
  tab.press("up")
  wait(52s)
  expect tab.is_focused("Ride again")
  tab.press("space")
  expect not has_card(tab) and tab.texts(css(".clock")) == ["50.0"] and is_muted(tab)
}
