import ./values { Value, written }

fn march(day: Int) -> Date {
  Date.of(2027, 3, 1)?.plus_days(day - 1) else panic("it's too far off")
}

fn figures_for(typed: [(Int, Value)]) -> List<Point> {
  typed
    .map(((day, value)) => Point { id: "{day}", date: march(day), value })
    .sorted_by(it => it.date)
}

// The totals since an adoption on 1 March.
fn sums(days: Days, typed: [(Int, Value)]) -> Text {
  totals_of(figures_for(typed), days, after: march(1)).map(it => written(it.value)).join(" ")
}

expect sums(7, []) == ""
expect sums(7, [(1, 4), (2, 2), (4, 3), (8, 1)]) == "2 5 6"
expect sums(7, [(1, 4), (2, 2), (4, 3), (9, 1)]) == "2 5 4"
expect sums(1, [(2, 0.1), (2, 0.2), (3, -1), (3, -0.125)]) == "0.3 -1.1250"
expect sums(2, [(2, 1_000_000_000), (3, 1_000_000_000)]) == "1000000000 2000000000"
expect sums(90, [(2, 1), (91, 10), (92, 100)]) == "1 11 110"

test "each total is what one gets by going back a day at a time" (
  typed: List<(u8, Value)>,
  days: Days,
  adopted: u8,
) {
  spread = each(8, 256)
  figures = figures_for(typed.map(((day, value)) => (Int(day) % spread, value)))
  after = Int(adopted) % (spread / 4)
  var expected = List<Point>()
  for last in after + 1..spread {
    if not figures.any(it => it.date == march(last)) { continue }
    var value = Thousandths(0), period = Period { first: march(last), days, days_measured: 0 }
    for back in 0..days {
      if last - back <= after { break }
      period.first = march(last - back)
      that_day = figures.filter(it => it.date == period.first)
      if not that_day.is_empty() { period.days_measured += 1 }
      for it in that_day { value += it.value }
    }

    expected.push(Point { id: "{last}", date: march(last), value, period })
  }

  expect totals_of(figures, days, march(after)) == expected
}
