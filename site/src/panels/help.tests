import test_tabs { css }
import ../playing { Silence, phone, ready_for }
import ../sound { Speaker }

with test_tabs, Speaker = Silence {}

test "the title and the pause screen name the keys that bounce, even in a narrow window" {
  tab = ready_for("Ride Monday")
  tab.resize(320, 568)
  for button in ["Pause", "Timetable"] {
    tab.click(button)
    expect tab.texts(css(".help > :last-child :is(kbd, dd)")) == ["X", "J", "Bounce"]
    expect not tab.overflows_horizontally(css(".ticket"))
  }
}

test "the title and the pause screen explain holding and letting go, on a phone too" {
  tab = phone(320, 568)
  for button in ["Pause", "Timetable"] {
    tab.tap(button)
    expect tab.is_visible("Hold Bounce to wind up, and let go to jolt the latches.")
  }
}
