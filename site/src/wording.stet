// How figures are put into words, so that every screen says them in the same way.
import locale
import ../../share/conditions { Condition }
import ../../share/values { Value }

// As in "5 a week" or "12.5 m/s".
pub fn amount(value: Value, unit: Str) -> Text { "{locale.number(value)} {unit}" }

// As in "more than 5 a week".
pub fn limit(condition: Condition, unit: Str) -> Text {
  side = if condition.direction is :above { "more than" } else { "less than" }
  "{side} {amount(condition.threshold, unit)}"
}
