import test_tabs { BrowserTab, becomes_true, css, open_tab, role, wait }
import ./playing { Silence, follow_route, holds }
import ./rules/days { Day }
import ./sound { Speaker }

with test_tabs, Speaker = Silence {}

fn has_called_out(tab: BrowserTab, words: Str) -> Bool { tab.texts(css(".callout")).has(words) }

test "the README's first ride goes as it says" {
  set_time_limit(240s)
  tab = open_tab("/")
  tab.set_frame_rate(10)
  tab.press("enter")
  expect tab.texts(css(".clock")) == ["50.0"] and holds(tab) == ["40", "75", "100"]

  tab.key_down("up")
  wait(2s)
  expect has_called_out(tab, "28") and holds(tab) == ["26", "61", "86"]
  wait(500ms)
  expect tab.is_visible("about to go!")
  wait(500ms)
  expect has_called_out(tab, "Frame open!") and tab.has_text(role(:status), "Hinged!")

  // `follow_route` presses ↑ for itself.
  tab.key_up("up")
  var opened = Set<Text>()
  follow_route(tab, Day.monday.route(), () => {
    for words in tab.texts(css(".callout.pop")) { opened.add(words) }
    tab.count(css(".train.leaving")) == 1
  })

  expect opened == Set.of(["Frame open!", "Stem open!", "Seat open!"])
  expect becomes_true(5s, () => tab.is_visible("A perfect fold"))
  expect tab.count(css(".goals .won")) == 3 and tab.is_focused("On to Tuesday")
  expect tab.texts(css(".clock"))[0].to_float() is some(spare) and spare.is_near(30.0, 1.0)
}

test "random clicks and keys break nothing" {
  set_time_limit(180s)
  tab = open_tab("/")
  tab.set_frame_rate(4)
  expect tab.run_random_steps(40) succeeds
}
