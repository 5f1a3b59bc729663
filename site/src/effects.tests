import test_tabs { css, wait }
import ./playing { Silence, holds, ready_for }
import ./sound { Speaker }

with test_tabs, Speaker = Silence {}

test "each bounce calls out its jolt, and then the latches that it opened, in order" {
  tab = ready_for(css(".day-thursday"))
  expect holds(tab) == ["55", "80", "90"]
  for (left, words) in [
    ("35,60,70", "Boing! 40"),
    (",40,50", "Boing! 40, Frame open!"),
    (",20,30", "Boing! 40"),
    (",,", "Boing! 40, Stem open!, Seat open!"),
  ] {
    tab.key_down("x")
    wait(1s)
    tab.key_up("x")
    wait(500ms)
    expect tab.texts(css(".callout")).join(", ") == words
    wait(1s)
    expect holds(tab).join(",") == left
  }

  expect tab.count(css(".hold.open")) == 3
}

test "a curb calls out its jolt and the latch that it opened, and the words then go" {
  tab = ready_for("Ride Monday")
  tab.key_down("up")
  wait(2900ms)
  expect tab.texts(css(".callout.pop")) == ["Frame open!"]
  expect tab.texts(css(".callout.thud")).last() == "28"
  wait(1300ms)
  expect tab.count(css(".callout")) == 0 and tab.count(css(".flock.flown")) == 1
}

// Straight on from Monday's start is a house, which the hinged bicycle hits at 500 after 6.8
// seconds.
test "a crash is called out once, with its jolt" {
  tab = ready_for("Ride Monday")
  tab.key_down("up")
  wait(7300ms)
  expect tab.texts(css(".callout.bang")) == ["Bonk! 15"]
}
