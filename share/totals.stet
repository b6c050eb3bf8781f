// Adding up figures over several days, for both the server and the ballot's preview.
import time { Date }
import ./points { Days, Period, Point }
import ./values { Thousandths }

// Gives a total for each day that has a figure, and leaves out those that aren't dated after
// `after`. Both lists are in order of date.
pub fn totals_of(figures: [Point], days: Days, after: Date) -> List<Point> {
  claim if are_in_order(figures) {
    every total in result { is_total(figures, days, after, total) }
  }

  claim every figure in figures {
    if figure.date.day_number() > after.day_number() {
      any total in result { total.date.day_number() == figure.date.day_number() }
    }
  }

  daily = sums_by_day(figures, after)
  var totals = List<Point>()
  for at in 0..daily.size {
    invariant totals.size == at
    invariant every i in 0..at { totals[i].date.day_number() == daily[i].day }

    total = total_at(daily, at, days, after)
    prove if are_in_order(figures) { is_total(figures, days, after, total) } by {
      sums_agree(
        figures,
        daily,
        after,
        max(daily[at].day - days, after.day_number()) + 1,
        daily[at].day,
      )
    }

    totals.push(total)
  }

  totals
}

// `day` is a date's number, and `units` counts thousandths.
data DaySum { id: Text, day: time.DayNumber, units: Int }

// With these, no total adds up more than 90 numbers, however many figures there are.
fn sums_by_day(figures: [Point], after: Date) -> List<DaySum> {
  claim if are_in_order(figures) { are_ascending(result) }
  claim have_same_days(figures, result, after) and have_same_sums(figures, result, after)

  var daily = List<DaySum>()
  for at, figure in figures {
    invariant if are_in_order(figures) {
      are_ascending(daily) and every it in daily {
        every i in at..figures.size { it.day <= figures[i].date.day_number() }
      }
    }

    invariant have_same_sums(figures[..at], daily, after)

    day = figure.date.day_number()
    if day <= after.day_number() { continue }
    if daily.last()?.day == day {
      daily[daily.size - 1].units += figure.value.units
    } else {
      daily.push(DaySum { id: figure.id, day, units: figure.value.units })
    }
  }

  daily
}

fn total_at(daily: [DaySum], at: Int, days: Days, after: Date) -> Point {
  proved require 0 <= at < daily.size and daily[at].day > after.day_number()
  spec from = max(daily[at].day - days, after.day_number()) + 1
  claim result.id == daily[at].id and result.date.day_number() == daily[at].day
  claim result.period is some(it) and it.first.day_number() == from and it.days == days
  claim if are_ascending(daily) {
    result.value.units == sum_of_days(daily, from, daily[at].day)
      and result.period?.days_measured == count_of_days(daily, from, daily[at].day)
  }

  last = daily[at].day
  first = max(last - days, after.day_number()) + 1
  start = daily.partition_point(it => it.day < first)
  in_period = daily[start..at + 1]
  prove if are_ascending(daily) {
    in_period.sum(it => it.units) == sum_of_days(daily, first, last)
      and in_period.size == count_of_days(daily, first, last)
  } by {
    size_of_slice(daily, start, at + 1, first, last)
  }

  Point {
    id: daily[at].id,
    date: Date.from_day_number(last),
    value: Thousandths.units(in_period.sum(it => it.units)),
    period: Period { first: Date.from_day_number(first), days, days_measured: in_period.size },
  }
}

// ## What the claims mean

pub spec fn are_in_order(figures: [Point]) -> Bool {
  every j in 0..figures.size {
    every i in 0..j { figures[i].date.day_number() <= figures[j].date.day_number() }
  }
}

pub spec fn sum_of(figures: [Point], first: Int, last: Int) -> Int {
  figures.sum(it => if first <= it.date.day_number() <= last { it.value.units } else { 0 })
}

pub spec fn has_figure_on(figures: [Point], day: Int) -> Bool {
  any it in figures { it.date.day_number() == day }
}

pub spec fn is_total(figures: [Point], days: Days, after: Date, total: Point) -> Bool {
  last = total.date.day_number()
  first = max(last - days, after.day_number()) + 1
  last > after.day_number()
    and (any it in figures { it.id == total.id and it.date.day_number() == last })
    and total.value.units == sum_of(figures, first, last)
    and total.period is some(period)
    and period.first.day_number() == first
    and period.days == days
    and period.days_measured
      == range_list(first, last + 1).count(day => has_figure_on(figures, day))
}

spec fn are_ascending(daily: [DaySum]) -> Bool {
  every j in 0..daily.size {
    every i in 0..j { daily[i].day < daily[j].day }
  }
}

spec fn sum_of_days(daily: [DaySum], first: Int, last: Int) -> Int {
  daily.sum(it => if first <= it.day <= last { it.units } else { 0 })
}

spec fn has_day(daily: [DaySum], day: Int) -> Bool {
  any it in daily { it.day == day }
}

spec fn count_of_days(daily: [DaySum], first: Int, last: Int) -> Int {
  range_list(first, last + 1).count(day => has_day(daily, day))
}

spec fn have_same_days(figures: [Point], daily: [DaySum], after: Date) -> Bool {
  none_is_lost = every it in figures {
    if it.date.day_number() > after.day_number() { has_day(daily, it.date.day_number()) }
  }

  none_is_lost and every sum in daily {
    sum.day > after.day_number()
      and any it in figures { it.id == sum.id and it.date.day_number() == sum.day }
  }
}

spec fn have_same_sums(figures: [Point], daily: [DaySum], after: Date) -> Bool {
  every first: Int {
    every last: Int {
      if first > after.day_number() {
        sum_of_days(daily, first, last) == sum_of(figures, first, last)
      }
    }
  }
}

// ## Lemmas

proof fn sums_agree(
  figures: [Point],
  daily: [DaySum],
  after: Date,
  first: time.DayNumber,
  last: time.DayNumber,
) {
  require have_same_days(figures, daily, after) and have_same_sums(figures, daily, after)
  require first > after.day_number()
  claim sum_of_days(daily, first, last) == sum_of(figures, first, last)
  claim count_of_days(daily, first, last)
    == range_list(first, last + 1).count(day => has_figure_on(figures, day))

  count_same(
    range_list(first, last + 1),
    day => has_day(daily, day),
    day => has_figure_on(figures, day),
  )
}

proof fn size_of_slice(daily: [DaySum], start: Int, end: Int, first: Int, last: Int) {
  require 0 <= start <= end <= daily.size and are_ascending(daily)
  require every i, it in daily { (start <= i < end) == (first <= it.day <= last) }
  decreases last + 1 - first
  claim end - start == count_of_days(daily, first, last)

  if last < first { return }

  ends_on_last = start < end and daily[end - 1].day == last
  size_of_slice(daily, start, if ends_on_last { end - 1 } else { end }, first, last - 1)
}
