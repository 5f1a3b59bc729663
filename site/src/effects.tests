import test_tabs { css, wait }
import ./playing { Silence, holds, ready_for }
import ./sound { Speaker }

with test_tabs, Speaker = Silence {}

test "each bounce calls out its jolt, and then the latches that it opened, in order" {
  tab = ready_for(css(".day-thursday"))
  expect holds(tab) == ["55", "80", "90"]
  for (left, words) in [
    ("35,60,70", "Boing! 40"),
    (",40,50", "Boing! 40, Frame open!"),
    (",20,30", "Boing! 40"),
    (",,", "Boing! 40, Stem open!, Seat open!"),
  ] {
    tab.key_down("x")
    wait(1s)
    tab.key_up("x")
    wait(500ms)
    expect tab.texts(css(".callout")).join(", ") == words
    wait(1s)
    expect holds(tab).join(",") == left
  }

  expect tab.count(css(".hold.open")) == 3
}
