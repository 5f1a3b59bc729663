test "Monday's second star takes 27 seconds to spare, to the tick" {
  expect has_star(:monday, Catch { ticks_to_spare: 3240, is_ideal: false }, :brisk)
  expect not has_star(:monday, Catch { ticks_to_spare: 3239, is_ideal: true }, :brisk)
  expect not has_star(:monday, none, :caught)
}

test "any logbook reads back from its saved text" (rides: List<(Day, Catch)>) {
  var logbook = Logbook {}
  for (day, caught) in rides { logbook.enter(day, caught) }
  expect json.try_decode<Logbook>(json.encode(logbook)) == logbook
}

// The keys are the days' names in the code, so renaming a day would lose its stars.
test "stars that are already saved are found under each day's name" {
  for i, name in ["monday", "tuesday", "wednesday", "thursday", "friday"] {
    text = `{"days": {"` + name + `": {"ticks_to_spare": 7, "is_ideal": true}}}`
    logbook = json.decode<Logbook>(text)
    expect Day.all.filter(day => logbook.best(day) is not none) == [Day.all[i]]
  }
}

test "a day's best keeps the fastest ride and the ideal one" {
  var logbook = Logbook {}
  logbook.enter(:monday, Catch { ticks_to_spare: 100, is_ideal: true })
  logbook.enter(:monday, Catch { ticks_to_spare: 900, is_ideal: false })
  logbook.enter(:monday, Catch { ticks_to_spare: 500, is_ideal: false })
  expect logbook.best(:monday) == Catch { ticks_to_spare: 900, is_ideal: true }
  expect logbook.next_day() == :tuesday
}
