fn ticks_around(values: [Thousandths]) -> Text {
  ValueAxis.around(values).ticks().map(tick => tick.text().without_trailing_zeros()).join(" ")
}

expect ticks_around([2, 5, 7]) == "0 2 4 6 8"
expect ticks_around([0, 1]) == "0 1 2"
expect ticks_around([5]) == "4 5 6"
expect ticks_around([1_200]) == "1000 1200 1400"
expect ticks_around([96.5, 98.1]) == "96 96.5 97 97.5 98 98.5"
expect ticks_around([-12, 30]) == "-20 0 20 40"
expect ticks_around([0, 1_000_000_000]) == "0 500000000 1000000000"
expect ticks_around([0, 3_000_000_000]) == "0 1000000000 2000000000 3000000000 4000000000"

test "every value is on the chart, a larger one is higher, and the ticks are few" (
  a: Value,
  b: Value,
  others: List<Value>,
) {
  axis = ValueAxis.around(others + [a, b])
  expect 0.0 < axis.y(a) <= 100.0
  expect (a > b) == (axis.y(a) < axis.y(b))
  expect 2 <= axis.ticks().size <= 7
}

test "every date is on the chart, and a later one is further right" (a: Date, b: Date) {
  axis = DateAxis.over([a, b]) else panic("there are dates")
  expect 0.0 < axis.x(a) < axis.x_at_end_of(a) <= 100.0
  expect (a < b) == (axis.x_at_end_of(a) < axis.x(b))
  expect 1 <= axis.ticks().size <= 4
}

test "an axis of any length has three or four dates" {
  first = Date.from_day_number(0)
  for days in 0..=36_525 {
    axis = DateAxis.over([first, Date.from_day_number(days)]) else panic("there are dates")
    expect 3 <= Set.of(axis.ticks()).size <= 4
  }
}
