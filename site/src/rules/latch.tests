import ./clock { ticks_per_second }

fn left_alone(latch: Latch, ticks: Int) -> Latch {
  var later = latch
  for _ in 0..ticks { later = later.after(0) }
  later
}

test "a jolt has to beat the hold, and a tie only wears the latch" {
  latch = left_alone(shut_with(30), 60)
  expect latch.after(31).is_open()
  expect latch.after(30).hold() == 15
}

test "a latch rattles once the hardest jolt could open it" {
  expect not shut_with(40).is_rattling()
  expect shut_with(39).is_rattling()
  expect not Latch.open.is_rattling()
}

test "a latch that has only just begun to rattle hangs on" {
  expect left_alone(shut_with(5), 59).after(40).hold() == 1
  expect left_alone(shut_with(5), 60).after(40).is_open()
}

test "time alone never opens a latch" { expect left_alone(shut_with(1), 5000).hold() == 1 }

test "any beating is heard for half a second before the latch opens" (hold: Hold, jolt: Jolt) {
  var latch = shut_with(hold), ticks_heard = 0
  for _ in 0..300 {
    if latch.is_rattling() { ticks_heard += 1 }
    latch = latch.after(jolt)
    if latch.is_open() { expect ticks_heard >= ticks_per_second / 2 }
  }
}
