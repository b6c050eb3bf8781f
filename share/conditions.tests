import ./points { Period }

fn march(day: Int) -> Date { Date.of(2027, 3, day) else panic("March has no such day") }

fn finding(direction: Direction, threshold: Value, value: Value, day: Int = 6) -> Finding {
  point = Point { id: "", date: march(day), value }
  Condition { measure_id: 1, direction, threshold }.judge(adopted_on: march(5), point)
}

test "a limit has to be passed, and not just reached" {
  expect finding(:above, 5, 4.999) is :within
  expect finding(:above, 5, 5) is :at_limit
  expect finding(:above, 5, 5.001) is :crossed
  expect finding(:below, -0.3, -0.299) is :within
  expect finding(:below, -0.3, -0.3) is :at_limit
  expect finding(:below, -0.3, -0.301) is :crossed
}

test "nothing counts until the day after adoption" {
  expect finding(:above, 5, 99, day: each(4, 5)) is :too_early
}

test "a total with a day missing can cross an upper limit, but not a lower one" {
  days_measured = each(2, 3)
  total = Point {
    id: "",
    date: march(8),
    value: 6,
    period: Period { first: march(6), days: 3, days_measured },
  }

  upper = Condition { measure_id: 1, direction: :above, threshold: 5, kind: :total(3) }
  expect upper.judge(march(5), total) is :crossed
  expect Condition { ..upper, direction: :below, threshold: 7 }.judge(march(5), total)
    == if days_measured == 3 { :crossed } else { :incomplete }
}
