fn march(day: Int) -> Date { Date.of(2027, 3, day) else panic("March has no such day") }

fn finding(direction: Direction, threshold: Value, value: Value, day: Int = 6) -> Finding {
  Condition { measure_id: 1, direction, threshold }.judge(adopted_on: march(5), march(day), value)
}

test "a limit has to be passed, and not just reached" {
  expect finding(:above, 5, 4.999) is :within
  expect finding(:above, 5, 5) is :at_limit
  expect finding(:above, 5, 5.001) is :crossed
  expect finding(:below, -0.3, -0.299) is :within
  expect finding(:below, -0.3, -0.3) is :at_limit
  expect finding(:below, -0.3, -0.301) is :crossed
}

test "nothing counts until the day after adoption" {
  expect finding(:above, 5, 99, day: each(4, 5)) is :too_early
}
