// What a dissenter says would change their mind, and whether a figure or a total does.
import time { Date }
import ./points { Days, Point }
import ./values { Value }

pub type Direction = above | below

// Whether it's on any single figure, or on the total over some days.
pub type Kind = single | total(Days)

// For example, measure 3 going above 5 in total over 7 days.
pub data Condition { measure_id: Int, direction: Direction, threshold: Value, kind: Kind = :single }

// The server refuses a ballot in these words, by which the form knows that its voter has been told.
pub const measure_has_changed =
  "That measure has changed since you saw it. Look at your condition again."

pub type Finding = too_early | incomplete | within | at_limit | crossed

// Only what's `:crossed` can reopen a decision. A measurement from the day of adoption is too
// early, since it could have been taken before the vote closed. A total with days missing may be
// low only because they are.
pub fn Condition.judge(self, adopted_on: Date, point: Point) -> Finding {
  claim (result is :crossed)
    == (point.date > adopted_on
      and ((@direction is :above and point.value > @threshold)
        or (@direction is :below and point.value < @threshold and point.is_complete())))

  if point.date <= adopted_on { return :too_early }
  if @direction is :below and not point.is_complete() { return :incomplete }
  if point.value == @threshold { return :at_limit }
  side: Direction = if point.value > @threshold { :above } else { :below }
  if side == @direction { :crossed } else { :within }
}

// The crossing that a card or a mail names. `points` is in order of date.
pub fn Condition.latest_crossing(self, adopted_on: Date, points: [Point]) -> Point? {
  // No crossing is overlooked, and none is made up.
  claim (result is none) == every it in points { @judge(adopted_on, it) is not :crossed }
  claim if result is some(it) { points.has(it) and @judge(adopted_on, it) is :crossed }

  points.last_where(point => @judge(adopted_on, point) is :crossed)
}

// It would be absurd if bad news reopened a decision, and worse or fresher news didn't.
pub proof fn worse_news_also_crosses(
  condition: Condition,
  adopted_on: Date,
  news: Point,
  worse: Point,
) {
  require worse.date >= news.date and if news.is_complete() { worse.is_complete() }
  require if condition.direction is :above {
    worse.value >= news.value
  } else {
    worse.value <= news.value
  }

  claim if condition.judge(adopted_on, news) is :crossed {
    condition.judge(adopted_on, worse) is :crossed
  }
}
