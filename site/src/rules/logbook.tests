test "Monday's second star takes 27 seconds to spare, to the tick" {
  expect has_star(:monday, Catch { ticks_to_spare: 3240, is_ideal: false }, :brisk)
  expect not has_star(:monday, Catch { ticks_to_spare: 3239, is_ideal: true }, :brisk)
  expect not has_star(:monday, none, :caught)
}

test "a day's best keeps the fastest ride and the ideal one" {
  var logbook = Logbook {}
  logbook.enter(:monday, Catch { ticks_to_spare: 100, is_ideal: true })
  logbook.enter(:monday, Catch { ticks_to_spare: 900, is_ideal: false })
  logbook.enter(:monday, Catch { ticks_to_spare: 500, is_ideal: false })
  expect logbook.best(:monday) == Catch { ticks_to_spare: 900, is_ideal: true }
  expect logbook.next_day() == :tuesday
}
