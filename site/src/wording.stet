// How figures are put into words, so that every screen says them in the same way.
import locale
import ../../share/values { Value }

// As in "5 a week" or "12.5 m/s".
pub fn amount(value: Value, unit: Str) -> Text { "{locale.number(value)} {unit}" }
