// What a chart draws and a limit is held against: a single figure, or a total of several.
import fields
import time { Date }
import ./values { Thousandths }

pub type Days = Int where 1 <= it <= 90, "Enter a whole number of days from 1 to 90."

// `days` is its full length. `first` is later than that implies if the adoption cuts it short.
pub data Period { first: Date, days: Days, days_measured: Int }

// `period` is none for a single figure. A total has the date of its period's last day, and the id
// of one of that day's measurements.
pub data Point { key id: Text, date: Date, value: Thousandths, period: Period? = none }

pub Period is fields.Fields
pub Point is fields.Fields

pub fn Point.is_complete(self) -> Bool {
  period = @period else return true
  period.days_measured == period.days
}
