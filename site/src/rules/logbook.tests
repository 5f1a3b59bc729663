test "Monday's second star takes 27 seconds to spare, to the tick" {
  expect has_star(:monday, Catch { ticks_to_spare: 3240, is_ideal: false }, :brisk)
  expect not has_star(:monday, Catch { ticks_to_spare: 3239, is_ideal: true }, :brisk)
  expect not has_star(:monday, none, :caught)
}

test "any logbook reads back from its saved text" (rides: List<(Day, Catch)>) {
  var logbook = Logbook {}
  for (day, caught) in rides { logbook.enter(day, caught) }
  expect json.try_decode<Logbook>(json.encode(logbook)) == logbook
}

// The keys are the days' names in the code, so renaming a day would lose its stars.
test "stars that are already saved are found under each day's name" {
  for i, name in ["monday", "tuesday", "wednesday", "thursday", "friday"] {
    text = `{"days": {"` + name + `": {"ticks_to_spare": 7, "is_ideal": true}}}`
    logbook = json.decode<Logbook>(text)
    expect Day.all.filter(day => logbook.best(day) is not none) == [Day.all[i]]
  }
}

test "a day's best is its quickest ideal ride, and its stars keep the fastest ride too" {
  var logbook = Logbook {}
  logbook.enter(:monday, Catch { ticks_to_spare: 100, is_ideal: true })
  logbook.enter(:monday, Catch { ticks_to_spare: 900, is_ideal: false })
  logbook.enter(:monday, Catch { ticks_to_spare: 500, is_ideal: false })
  expect logbook.best(:monday) == Catch { ticks_to_spare: 100, is_ideal: true }
  expect logbook.most_to_spare(:monday) == 900 and logbook.has_earned(:monday, :ideal)
  expect logbook.next_day() == :tuesday
}

// A logbook as it was saved before perfect folds came first.
fn saved_before(days: [(Day, Catch)]) -> Logbook {
  entries = days.map(
    ((
      day,
      caught,
    )) => "\"{day.name}\": \{\"ticks_to_spare\": {caught.ticks_to_spare}, \"is_ideal\": {caught.is_ideal}}"
  )
  json.decode<Logbook>(`{"days": {` + entries.join(",") + "}}")
}

test "an older logbook opens with the same times and stars" (monday: Catch, friday: Catch) {
  logbook = saved_before([(:monday, monday), (:friday, friday)])
  for (day, saved) in [(Day.monday, monday), (Day.friday, friday)] {
    expect logbook.best(day) == saved and logbook.most_to_spare(day) == saved.ticks_to_spare
    expect Star.all.all(star => logbook.has_earned(day, star) == has_star(day, saved, star))
  }
}

// An older logbook's day counts as one more ride.
test "each day's best and stars agree with a list of every ride" (
  saved: (Day, Catch),
  rides: List<(Day, Catch)>,
) {
  var logbook = saved_before([saved])
  for (day, caught) in rides {
    logbook.enter(day, caught)
    logbook = json.decode<Logbook>(json.encode(logbook))
  }

  var history = copy rides
  history.push(saved)
  for day in Day.all {
    catches = history.filter(ride => ride.0 == day).map(ride => ride.1)
    folds = catches.filter(caught => caught.is_ideal)
    contenders = if folds.is_empty() { catches } else { folds }
    expect logbook.best(day) == contenders.max_by(caught => caught.ticks_to_spare)
    for star in Star.all {
      expect logbook.has_earned(day, star) == catches.any(caught => has_star(day, caught, star))
    }
  }
}

test "an entry is damaged if its ideal fold beats its quickest catch, or it had no such fold" {
  (is_ideal, ticks, is_sound) = each((true, 900, true), (true, 901, false), (false, 900, false))
  text = json.fill(
    `{"days": {"monday": {"ticks_to_spare": 900, "is_ideal": ?, "ideal_ticks_to_spare": ?}}}`,
    is_ideal,
    ticks,
  )
  expect (json.try_decode<Logbook>(text) is not none) == is_sound
}

fn perfect(seconds: u16) -> Catch { Catch { ticks_to_spare: seconds * 120, is_ideal: true } }

// Any other ending that catches the train.
fn flawed(seconds: u16) -> Catch { Catch { ticks_to_spare: seconds * 120, is_ideal: false } }

// Enters a ride, and returns what its card says.
fn card(edit logbook: Logbook, day: Day, caught: Catch) -> Text {
  logbook.enter(day, caught)
  logbook.times_text(day, caught)
}

test "a first perfect fold replaces a quicker ride, and only a quicker perfect fold replaces it" {
  var logbook = saved_before([(:monday, flawed(35)), (:friday, flawed(40))])
  for (caught, text) in [
    (perfect(29), "29.0 seconds to spare. Your best perfect fold is 29.0."),
    (flawed(31), "31.0 seconds to spare. Your best perfect fold is 29.0."),
    (perfect(28), "28.0 seconds to spare. Your best perfect fold is 29.0."),
    (perfect(30), "30.0 seconds to spare. Your best perfect fold is 30.0."),
  ] {
    expect card(edit logbook, :monday, caught) == text
  }

  expect Day.all.filter_map(day => logbook.best(day)) == [perfect(30), flawed(40)]
}

test "until a day has a perfect fold, its best is its quickest catch" {
  var logbook = Logbook {}
  for (caught, text) in [
    (flawed(12), "12.0 seconds to spare. Your best is 12.0."),
    (flawed(20), "20.0 seconds to spare. Your best is 20.0."),
    (flawed(15), "15.0 seconds to spare. Your best is 20.0."),
    (perfect(10), "10.0 seconds to spare. Your best perfect fold is 10.0."),
  ] {
    expect card(edit logbook, :tuesday, caught) == text
  }
}

test "four rides leave the same best in each of their 24 orders" {
  var logbook = Logbook {}, left: List<Catch> = [flawed(12), flawed(20), flawed(15), perfect(10)]
  for i in [each(0..4), each(0..3), each(0..2), 0] { logbook.enter(:tuesday, left.remove(i)) }
  expect logbook.best(:tuesday) == perfect(10)
}

test "an older logbook's time counts as its perfect fold's, even after a quicker ride" {
  var logbook = saved_before([(:friday, perfect(25))])
  for (caught, text) in [
    (flawed(30), "30.0 seconds to spare. Your best perfect fold is 25.0."),
    (perfect(26), "26.0 seconds to spare. Your best perfect fold is 26.0."),
  ] {
    expect card(edit logbook, :friday, caught) == text
  }
}

// Monday's second star takes 27 seconds.
test "a quick ride earns the second star, before or after a slow perfect fold" {
  var logbook = Logbook {}
  for caught in each([flawed(35), perfect(20)], [perfect(20), flawed(35)]) {
    logbook.enter(:monday, caught)
  }

  expect logbook.best(:monday) == perfect(20)
  expect Star.all.all(star => logbook.has_earned(:monday, star))
}
