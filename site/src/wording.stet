// How figures are put into words, so that every screen says them in the same way.
import locale
import ../../share/tally { Tally }
import ../../share/values { Value }
import ../../src/measures { Point }
import ../../src/votes { NamedCondition }

// As in "5 a week" or "12.5 m/s".
pub fn amount(value: Value, unit: Str) -> Text { "{locale.number(value)} {unit}" }

// As in "7 a week on Mar 8, 2027".
pub fn measurement(point: Point, unit: Str) -> Text {
  "{amount(point.value, unit)} on {locale.date(point.date)}"
}

// As in "more than 5 a week".
pub fn limit(named: NamedCondition) -> Text {
  side = if named.condition.direction is :above { "more than" } else { "less than" }
  "{side} {amount(named.condition.threshold, named.unit)}"
}

// As in "Shutdowns on row C, more than 5 a week".
pub fn condition(named: NamedCondition) -> Text { "{named.measure}, {limit(named)}" }

pub fn tally(counted: Tally) -> Text { "{counted.in_favor} for, {counted.against} against" }

pub fn crossing(named: NamedCondition, evidence: Point) -> Text {
  "{named.measure} came to {measurement(evidence, named.unit)}, which is {limit(named)}."
}

// As in "Bo or Cy may reopen this decision."
pub fn who_may_reopen(dissenters: [Text]) -> Text {
  "{locale.list(dissenters, :disjunction)} may reopen this decision."
}
