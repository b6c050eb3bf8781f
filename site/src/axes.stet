// Where things go on a chart. Positions are percentages from its top left corner, so that it can
// have any size without stretching its text.
import time { Date }
import ../../share/values { Thousandths, Value }

// The numbers count thousandths. Only a total can be past a billion.
pub type ValueAxis { low: Int, high: Int, step: Int, is_past_billion: Bool }

// Makes an axis with round ticks, and with room above and below the values, so that there's always
// space to draw the far side of a limit. It stops at zero for figures that are never negative.
pub fn ValueAxis.around(values: [Thousandths]) -> ValueAxis {
  (least, most) = ((values.min() else 0).units, (values.max() else 0).units)
  are_whole = values.all(value => value.units % 1_000 == 0)
  spread = if most > least { most - least } else { most.abs() / 2 }
  step = round_step(at_least: max(spread.ceil_div(4), if are_whole { 1_000 } else { 1 }))
  low = if least == 0 { 0 } else { (least - 1).floor_div(step) * step }
  is_past_billion = values.any(value => Value.of(value) is none)
  ValueAxis { low, high: (most + 1).ceil_div(step) * step, step, is_past_billion }
}

// Returns the first of 1, 2, 5, 10, 20, 50 and so on that's large enough.
fn round_step(at_least: Int) -> Int {
  var power = 1
  while 5 * power < at_least { power *= 10 }
  [power, 2 * power].first_where(step => step >= at_least) else (5 * power)
}

// No field would take a figure past a billion, so those are left out unless a total needs them.
pub fn ValueAxis.ticks(self) -> List<Thousandths> {
  List
    .filled_by((@high - @low) / @step + 1, i => Thousandths.units(@low + i * @step))
    .filter(tick => @is_past_billion or Value.of(tick) is not none)
}

pub fn ValueAxis.y(self, value: Thousandths) -> F64 {
  100.0 * F64(@high - value.units) / F64(@high - @low)
}

pub type DateAxis { first: Date, pub readonly days: Int }

// Makes an axis from the earliest date to the latest, which is at least a week long.
pub fn DateAxis.over(dates: [Date]) -> DateAxis? {
  (first, last) = (try dates.min(), try dates.max())
  DateAxis { first, days: max(time.days_between(first, last), 7) }
}

// Gives three or four dates, whole weeks apart if the axis is long enough.
pub fn DateAxis.ticks(self) -> List<Date> {
  step = if @days < 14 { @days.ceil_div(3) } else { min(@days.ceil_div(21), @days / 14) * 7 }
  List.filled_by(@days / step + 1, i => i * step).filter_map(days => @first.plus_days(days))
}

// A margin on each side keeps the first and last dots off the edges.
const margin = 4.0

pub fn DateAxis.x(self, date: Date) -> F64 { @x_after(F64(time.days_between(@first, date))) }

// This is half a day past the date's dots, so that they're seen to come before it.
pub fn DateAxis.x_at_end_of(self, date: Date) -> F64 {
  min(@x_after(F64(time.days_between(@first, date)) + 0.5), 100.0)
}

fn DateAxis.x_after(self, days: F64) -> F64 { margin + (100.0 - 2.0 * margin) * days / F64(@days) }
