import test_tabs { BrowserTab, css, open_tab, role, wait }
import ./playing { Silence, follow_route, ready_for }
import ./sound { Speaker }

with test_tabs, Speaker = Silence {}

fn with_saved(text: Str) -> BrowserTab {
  tab = open_tab("/")
  tab.store(:local, "logbook", text)
  tab.reload()
  tab
}

fn stars(tab: BrowserTab, day: Str) -> Text? {
  tab.attribute(css(".day-{day} .stars"), "aria-label")
}

test "a whole ride by the keys is scored, saved and followed by the next day" {
  set_time_limit(240s)
  tab = with_saved(`{"days": {"monday": {"ticks_to_spare": 4200, "is_ideal": false}}}`)
  tab.click(css(".day-monday"))

  // A late start costs this ride the star that the saved one has. The day keeps that star, though
  // this ride becomes its best.
  tab.set_frame_rate(10)
  tab.press("left")
  wait(5s)
  follow_route(tab, Day.monday.route(), () => tab.count(css(".train.leaving")) == 1)
  clock = tab.texts(css(".clock"))[0]
  wait(1200ms)
  expect tab.is_visible("A perfect fold") and tab.count(css(".bicycle.leaving")) == 1
  expect tab.count(css(".goals .won")) == 2
  expect tab.has_text(css(".goals li:not(.won)"), "Have 27 seconds to spare")
  expect tab.texts(css(".times"))
    == ["{clock} seconds to spare. Your best perfect fold is {clock}."]

  // Monday's door is at 1020, and is 96 wide.
  expect tab.attribute(css(".train > :nth-child(2 of .body)"), "x") == "1068"

  tab.click("On to Tuesday")
  expect tab.texts(role(:heading)) == ["Tuesday: The Hedge Maze"]
  tab.reload()
  expect stars(tab, "monday") == "3 of 3 stars" and stars(tab, "tuesday") == "0 of 3 stars"
  expect tab.texts(css(".day-monday small")) == ["{clock} s spare"]
    and tab.is_visible("Ride Tuesday")
}

test "a ride is saved as it ends, under its own day, beside what another tab saved meanwhile" {
  set_time_limit(240s)
  tab = ready_for(css(".day-wednesday"))

  // This tab hasn't yet heard of the other's save when it makes its own.
  friday = `{"days": {"friday": {"ticks_to_spare": 2880, "is_ideal": true}}}`
  tab.store(:local, "logbook", friday, is_heard: false)
  follow_route(tab, Day.wednesday.route(), () => tab.count(css(".train.leaving")) == 1)
  clock = tab.texts(css(".clock"))[0]

  // The player doesn't wait for the result.
  tab.reload()
  expect tab.texts(css(".timetable small")) == ["", "", "{clock} s spare", "", "24.0 s spare"]
  expect stars(tab, "friday") == "3 of 3 stars"
}

test "the timetable shows each day's own stars, and any day can be ridden" {
  tab = with_saved(
    `{"days": {"monday": {"ticks_to_spare": 1206, "is_ideal": false},`
      + `"friday": {"ticks_to_spare": 2880, "is_ideal": false}}}`
  )
  expect stars(tab, "monday") == "1 of 3 stars" and stars(tab, "friday") == "2 of 3 stars"
  expect tab.texts(css(".day-monday small, .day-friday small")) == ["10.0 s spare", "24.0 s spare"]
  tab.click(css(".day-thursday"))
  expect tab.texts(role(:heading)) == ["Thursday: The Towpath"]
  expect tab.texts(css(".clock, .fit small")) == ["55.0", "door is 76"]
}

test "the title offers the first day that hasn't been caught, or else Monday" {
  (days, offer) = each(
    ("monday tuesday thursday", "Ride Wednesday"),
    ("monday tuesday wednesday thursday friday", "Ride Monday"),
  )
  caught = `{"ticks_to_spare": 1200, "is_ideal": false}`
  entries = days.words().list().map(day => "\"{day}\": {caught}")
  tab = with_saved(`{"days": {` + entries.join(",") + "}}")
  expect tab.count(css(".star.lit")) == entries.size and tab.texts(css(".start")) == [offer]
}

test "the pilot's ride behind the title earns nothing" {
  set_time_limit(240s)
  tab = open_tab("/")
  tab.set_frame_rate(10)
  wait(23s)
  expect tab.count(css(".bicycle.leaving")) == 1
  expect stars(tab, "monday") == "0 of 3 stars" and tab.stored(:local, "logbook") is none
}

test "a logbook that can't be read counts as empty" {
  tab = with_saved(`{"days": {"monday": {"ticks_to_spare": -5}}}`)
  expect stars(tab, "monday") == "0 of 3 stars" and tab.is_visible("Ride Monday")
}

test "one damaged entry makes the whole logbook count as empty" {
  tab = with_saved(
    `{"days": {"monday": {"ticks_to_spare": -5, "is_ideal": false},`
      + `"friday": {"ticks_to_spare": 2880, "is_ideal": true}}}`
  )
  expect stars(tab, "monday") == "0 of 3 stars" and stars(tab, "friday") == "0 of 3 stars"
}

// Monday's second star takes 27 seconds, which is 3,240 ticks.
test "a time that's just short of the second star isn't shown as enough for it" {
  tab = with_saved(`{"days": {"monday": {"ticks_to_spare": 3239, "is_ideal": false}}}`)
  expect stars(tab, "monday") == "1 of 3 stars"
  expect tab.texts(css(".day-monday small")) == ["26.9 s spare"]
}

// Tuesday's quickest catch had 30.0 to spare, and its quickest perfect fold 10.0.
const slow_fold = `{"ticks_to_spare": 3600, "is_ideal": true, "ideal_ticks_to_spare": 1200}`

test "the timetable shows a slow perfect fold's time, beside the star that a quicker ride won" {
  tab = with_saved(`{"days": {"tuesday": ` + slow_fold + "}}")
  expect tab.texts(css(".timetable small")) == ["", "10.0 s spare", "", "", ""]
  expect stars(tab, "tuesday") == "3 of 3 stars"
}

// Following Friday's dots ends "The bicycle folded early", with about 20 seconds to spare.
fn fold_early_on_friday(tab: BrowserTab) -> Text {
  follow_route(tab, Day.friday.route(), () => tab.count(css(".train.leaving")) == 1)
  clock = tab.texts(css(".clock"))[0]
  wait(1200ms)
  expect tab.is_visible("The bicycle folded early")
    and clock.to_float() is some(spare)
    and spare > 15.0
  clock
}

test "Friday's card has no next day, and Escape leaves it for a title that has Friday's time" {
  set_time_limit(240s)
  tab = ready_for(css(".day-friday"))
  clock = fold_early_on_friday(tab)
  expect tab.texts(css(".result button")) == ["Ride again", "Timetable"]
  expect tab.is_focused("Ride again")
  tab.press("escape")
  expect tab.texts(css(".timetable small")) == ["", "", "", "", "{clock} s spare"]
  expect tab.texts(css(".start")) == ["Ride Monday"]
}

test "a quicker ride leaves the perfect fold of an older logbook as the best" {
  set_time_limit(240s)
  tab = with_saved(`{"days": {"friday": {"ticks_to_spare": 1800, "is_ideal": true}}}`)
  expect tab.texts(css(".day-friday small")) == ["15.0 s spare"]
  tab.click(css(".day-friday"))
  clock = fold_early_on_friday(tab)
  expect tab.texts(css(".times")) == ["{clock} seconds to spare. Your best perfect fold is 15.0."]
  tab.reload()
  expect tab.texts(css(".day-friday small")) == ["15.0 s spare"]
}

test "a quicker ride leaves a perfect fold that this tab hasn't heard of as the best" {
  set_time_limit(240s)
  tab = ready_for(css(".day-friday"))
  entry = `{"ticks_to_spare": 1800, "is_ideal": true, "ideal_ticks_to_spare": 1800}`
  tab.store(:local, "logbook", `{"days": {"friday": ` + entry + "}}", is_heard: false)
  clock = fold_early_on_friday(tab)
  expect tab.texts(css(".times")) == ["{clock} seconds to spare. Your best perfect fold is 15.0."]
  tab.reload()
  expect tab.texts(css(".day-friday small")) == ["15.0 s spare"]
}

// The ride takes 23.4 seconds, so a late start has the clock run out in the doorway.
test "a missed train shows no time, and leaves the best as it was" {
  set_time_limit(240s)
  tab = with_saved(`{"days": {"tuesday": ` + slow_fold + "}}")
  for (ending, delay) in [("Missed it", 50s), ("Stuck in the door", 26800ms)] {
    tab.set_frame_rate(10)
    tab.click(css(".day-tuesday"))
    tab.press("down")
    wait(delay)
    follow_route(tab, Day.tuesday.route(), () => tab.count(css(".heading")) == 0)
    wait(1200ms)
    expect tab.is_visible(ending) and tab.count(css(".times")) == 0
    tab.key_up("up")
    tab.click("Timetable")
    expect tab.texts(css(".day-tuesday small")) == ["10.0 s spare"]
  }
}
