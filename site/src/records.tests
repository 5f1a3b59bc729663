import test_tabs { BrowserTab, css, open_blank_tab, open_tab, role, wait }
import ./playing { Silence, follow_route, ready_for }
import ./sound { Speaker }

with test_tabs, Speaker = Silence {}

fn with_saved(text: Str) -> BrowserTab {
  tab = open_tab("/")
  tab.store(:local, "logbook", text)
  tab.reload()
  tab
}

fn stars(tab: BrowserTab, day: Str) -> Text? {
  tab.attribute(css(".day-{day} .stars"), "aria-label")
}

test "a whole ride by the keys is scored, saved and followed by the next day" {
  set_time_limit(240s)
  tab = with_saved(`{"days": {"monday": {"ticks_to_spare": 4200, "is_ideal": false}}}`)
  tab.click(css(".day-monday"))

  // A late start costs this ride the star that the saved one has. The day keeps that star, though
  // this ride becomes its best.
  tab.set_frame_rate(10)
  tab.press("left")
  wait(5s)
  follow_route(tab, Day.monday.route(), () => tab.count(css(".train.leaving")) == 1)
  clock = tab.texts(css(".clock"))[0]
  wait(1200ms)
  expect tab.is_visible("A perfect fold") and tab.count(css(".bicycle.leaving")) == 1
  expect tab.count(css(".goals .won")) == 2
  expect tab.has_text(css(".goals li:not(.won)"), "Have 27 seconds to spare")
  expect tab.texts(css(".times"))
    == ["{clock} seconds to spare. Your best perfect fold is {clock}."]

  // Monday's door is at 1020, and is 96 wide.
  expect tab.attribute(css(".train > :nth-child(2 of .body)"), "x") == "1068"

  tab.click("On to Tuesday")
  expect tab.texts(role(:heading)) == ["Tuesday: The Hedge Maze"]
  tab.reload()
  expect stars(tab, "monday") == "3 of 3 stars" and stars(tab, "tuesday") == "0 of 3 stars"
  expect tab.texts(css(".day-monday small")) == ["{clock} s spare"]
    and tab.is_visible("Ride Tuesday")
}

test "a ride is saved as it ends, under its own day, beside what another tab saved meanwhile" {
  set_time_limit(240s)
  tab = ready_for(css(".day-wednesday"))

  // This tab hasn't yet heard of the other's save when it makes its own.
  friday = `{"days": {"friday": {"ticks_to_spare": 2880, "is_ideal": true}}}`
  tab.store(:local, "logbook", friday, is_heard: false)
  follow_route(tab, Day.wednesday.route(), () => tab.count(css(".train.leaving")) == 1)
  clock = tab.texts(css(".clock"))[0]

  // The player doesn't wait for the result.
  tab.reload()
  expect tab.texts(css(".timetable small")) == ["", "", "{clock} s spare", "", "24.0 s spare"]
  expect stars(tab, "friday") == "3 of 3 stars"
}

test "the timetable shows each day's own stars, and any day can be ridden" {
  tab = with_saved(
    `{"days": {"monday": {"ticks_to_spare": 1206, "is_ideal": false},`
      + `"friday": {"ticks_to_spare": 2880, "is_ideal": false}}}`
  )
  expect stars(tab, "monday") == "1 of 3 stars" and stars(tab, "friday") == "2 of 3 stars"
  expect tab.texts(css(".day-monday small, .day-friday small")) == ["10.0 s spare", "24.0 s spare"]
  tab.click(css(".day-thursday"))
  expect tab.texts(role(:heading)) == ["Thursday: The Towpath"]
  expect tab.texts(css(".clock, .fit small")) == ["55.0", "door is 76"]
}

test "the pilot's ride behind the title earns nothing" {
  set_time_limit(240s)
  tab = open_tab("/")
  tab.set_frame_rate(10)
  wait(23s)
  expect tab.count(css(".bicycle.leaving")) == 1
  expect stars(tab, "monday") == "0 of 3 stars" and tab.stored(:local, "logbook") is none
}

test "a logbook that can't be read counts as empty" {
  tab = with_saved(`{"days": {"monday": {"ticks_to_spare": -5}}}`)
  expect stars(tab, "monday") == "0 of 3 stars" and tab.is_visible("Ride Monday")
}

test "one damaged entry makes the whole logbook count as empty" {
  tab = with_saved(
    `{"days": {"monday": {"ticks_to_spare": -5, "is_ideal": false},`
      + `"friday": {"ticks_to_spare": 2880, "is_ideal": true}}}`
  )
  expect stars(tab, "monday") == "0 of 3 stars" and stars(tab, "friday") == "0 of 3 stars"
}

// Monday's second star takes 27 seconds, which is 3,240 ticks.
test "a time that's just short of the second star isn't shown as enough for it" {
  tab = with_saved(`{"days": {"monday": {"ticks_to_spare": 3239, "is_ideal": false}}}`)
  expect stars(tab, "monday") == "1 of 3 stars"
  expect tab.texts(css(".day-monday small")) == ["26.9 s spare"]
}
