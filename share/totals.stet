// Adding up figures over several days, for both the server and the ballot's preview.
import time { Date }
import ./points { Days, Period, Point }
import ./values { Thousandths }

// Gives a total for each day that has a figure, and leaves out those that aren't dated after
// `after`. Both lists are in order of date.
pub fn totals_of(figures: [Point], days: Days, after: Date) -> List<Point> {
  daily = sums_by_day(figures, after)
  List.filled_by(daily.size, at => total_at(daily, at, days, after))
}

// `day` is a date's number, and `units` counts thousandths.
data DaySum { id: Text, day: time.DayNumber, units: Int }

// With these, no total adds up more than 90 numbers, however many figures there are.
fn sums_by_day(figures: [Point], after: Date) -> List<DaySum> {
  var daily = List<DaySum>()
  for figure in figures {
    day = figure.date.day_number()
    if day <= after.day_number() { continue }
    if daily.last()?.day == day {
      daily[daily.size - 1].units += figure.value.units
    } else {
      daily.push(DaySum { id: figure.id, day, units: figure.value.units })
    }
  }

  daily
}

fn total_at(daily: [DaySum], at: Int, days: Days, after: Date) -> Point {
  last = daily[at].day
  first = max(last - days, after.day_number()) + 1
  in_period = daily[daily.partition_point(it => it.day < first)..at + 1]
  Point {
    id: daily[at].id,
    date: Date.from_day_number(last),
    value: Thousandths.units(in_period.sum(it => it.units)),
    period: Period { first: Date.from_day_number(first), days, days_measured: in_period.size },
  }
}
