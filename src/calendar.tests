fn day_at(timestamp: Str) -> Text { "{day_of(time.parse(timestamp) else panic("not a time"))}" }

test "a day begins at midnight in Denmark, in winter and in summer" {
  expect day_at("2027-01-08T22:59:59Z") == "2027-01-08"
  expect day_at("2027-01-08T23:00:00Z") == "2027-01-09"
  expect day_at("2027-07-08T21:59:59Z") == "2027-07-08"
  expect day_at("2027-07-08T22:00:00Z") == "2027-07-09"
}
