import test_tabs { BrowserTab, css, open_tab, wait }
import ./rules/days { Day }

with test_tabs

test "the houses and cars near the start are drawn, and not the far ones" {
  tab = open_tab("/")
  expect tab.count(css(".solid.car")) == 1
  expect 10 < tab.count(css(".solid.house")) < 60
}

test "the bicycle is drawn with one outline for each part that collides" {
  tab = open_tab("/")
  expect tab.count(css(".part")) == Day.monday.ride().motion.bike.parts().size
  expect tab.count(css(".latch.tight")) == 3
}

test "behind the title, the pilot shakes the frame loose" {
  tab = open_tab("/")
  tab.set_frame_rate(10)
  wait(2300ms)
  expect tab.count(css(".latch.frame.rattling .rattle")) == 1
  wait(1s)
  expect tab.count(css(".latch.frame.open")) == 1 and tab.count(css(".latch.frame .rattle")) == 0
}
