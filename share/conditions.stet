// What a dissenter says would change their mind, and whether a measurement does.
import time { Date }
import ./values { Value }

pub type Direction = above | below

// For example, measure 3 going above 5.
pub data Condition { measure_id: Int, direction: Direction, threshold: Value }

pub type Finding = too_early | within | at_limit | crossed

// Only what's `:crossed` can reopen a decision. A measurement from the day of adoption is too
// early, since it could have been taken before the vote closed.
pub fn Condition.judge(self, adopted_on: Date, date: Date, value: Value) -> Finding {
  claim (result is :crossed)
    == (date > adopted_on
      and ((@direction is :above and value > @threshold)
        or (@direction is :below and value < @threshold)))

  if date <= adopted_on { return :too_early }
  if value == @threshold { return :at_limit }
  side: Direction = if value > @threshold { :above } else { :below }
  if side == @direction { :crossed } else { :within }
}

// It would be absurd if bad news reopened a decision, and worse or fresher news didn't.
pub proof fn worse_news_also_crosses(
  condition: Condition,
  adopted_on: Date,
  date: Date,
  value: Value,
  later: Date,
  worse: Value,
) {
  require later >= date
  require if condition.direction is :above { worse >= value } else { worse <= value }
  claim if condition.judge(adopted_on, date, value) is :crossed {
    condition.judge(adopted_on, later, worse) is :crossed
  }
}
