import test_tabs { open_tab }
import ./playing { Silence }
import ./sound { Speaker }

with test_tabs, Speaker = Silence {}

test "random clicks and keys break nothing" {
  set_time_limit(180s)
  tab = open_tab("/")
  tab.set_frame_rate(4)
  expect tab.run_random_steps(40) succeeds
}
