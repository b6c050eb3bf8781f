fn day_at(timestamp: Str) -> Text { "{day_of(time.parse(timestamp) else panic("not a time"))}" }

test "a day begins at midnight in Denmark, in winter and in summer" {
  expect day_at("2027-01-08T22:59:59Z") == "2027-01-08"
  expect day_at("2027-01-08T23:00:00Z") == "2027-01-09"
  expect day_at("2027-07-08T21:59:59Z") == "2027-07-08"
  expect day_at("2027-07-08T22:00:00Z") == "2027-07-09"
}

// Summer time runs from the last Sunday in March to the last in October, and changes at 01:00 UTC.
fn clocks_change(year: Int, month: Int) -> Moment {
  last = Date.of(year, month, 31) else panic("March and October have 31 days")
  a_sunday = Date.of(2023, 1, 1) else panic("that's a date")
  days_since = (last.start_of_day() - a_sunday.start_of_day()).ms() / 86_400_000
  last.start_of_day() - 24h * (days_since % 7) + 1h
}

// The proofs take this function's word for the day, so it's held to the EU's rule on every night.
test "every midnight until 2100 is where the rule for summer time puts it" {
  var date = Date.of(2026, 1, 1) else panic("that's a date")
  while date.year < 2100 {
    utc = date.start_of_day()
    is_summer = clocks_change(date.year, 3) < utc < clocks_change(date.year, 10)
    midnight = utc - if is_summer { 2h } else { 1h }
    expect day_of(midnight) == date and day_of(midnight - 1ms) == date.plus_days(-1)
    date = date.plus_days(1) else panic("that's a date")
  }
}
