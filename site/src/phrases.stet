// How figures are put into words, so that every screen says them in the same way.
import locale
import ../../share/points { Days, Point }
import ../../share/tally { Tally }
import ../../share/values { Thousandths, written }
import ../../src/measures { Repeat }
import ../../src/roster { Teammate }
import ../../src/votes { NamedCondition, ShownVote, ShownWait }

// As in "5 a week" or "12.5 m/s".
pub fn amount(value: Thousandths, unit: Str) -> Text { "{written(value)} {unit}" }

// As in "7 stops on Mar 8, 2027", or "6 stops from Mar 2, 2027 to Mar 8, 2027".
pub fn measurement(point: Point, unit: Str) -> Text {
  (first, last) = (point.period?.first else point.date, locale.date(point.date))
  when = if first == point.date { "on {last}" } else { "from {locale.date(first)} to {last}" }
  "{amount(point.value, unit)} {when}"
}

// The same, and then for a total, as in ", 2 of 3 days measured".
pub fn in_detail(point: Point, unit: Str) -> Text {
  period = point.period else return measurement(point, unit)
  "{measurement(point, unit)}, {period.days_measured} of {length(period.days)} measured"
}

fn length(days: Days) -> Text { days.with_noun("day", "days") }

// As in "more than 5 stops", or "more than 5 stops in total over 7 days".
pub fn limit(named: NamedCondition) -> Text {
  side = if named.condition.direction is :above { "more than" } else { "less than" }
  bound = "{side} {amount(named.condition.threshold, named.unit)}"
  :total(days) = named.condition.kind else return bound
  "{bound} in total over {length(days)}"
}

// As in "Shutdowns on row C, more than 5 a week".
pub fn condition(named: NamedCondition) -> Text { "{named.measure}, {limit(named)}" }

pub fn tally(counted: Tally) -> Text { "{counted.in_favor} for, {counted.against} against" }

pub fn crossing(named: NamedCondition, evidence: Point) -> Text {
  "{named.measure} came to {measurement(evidence, named.unit)}, which is {limit(named)}."
}

// Tells whoever types in a figure whether it will be added up.
pub fn hint(days_totaled: Set<Days>) -> Text {
  if days_totaled.is_empty() {
    return "No limit adds these figures up. If yours is for a period, give its last day."
  }

  var all_days = List<Days>()
  for days in days_totaled { all_days.push(days) }
  lengths = locale.list(all_days.sorted().map(length))
  "This will be added up with other figures over {lengths}, so give only what's new for this one day."
}

// As in "Ann has already typed in that figure for that day."
pub fn who_typed_it_in(repeats: [Repeat]) -> Text {
  var counts = Map<Text, Int>()
  for it in repeats { counts.get_or_insert(it.recorder, 0) += 1 }
  names = counts.map((name, count) => if count == 1 { copy name } else { "{name} ({count} times)" })
  verb = if names.size == 1 { "has" } else { "have" }
  "{locale.list(names)} {verb} already typed in that figure for that day."
}

// As in "Bo or Cy may reopen this decision." It leaves out those who have left the team.
pub fn who_may_reopen(dissenter_ids: Set<Text>, team: [Teammate]) -> Text {
  names = team.filter(it => dissenter_ids.has(it.id)).map(it => it.name)
  if names.is_empty() {
    return "Its dissenters have all left, so anyone may reopen this decision."
  }

  "{locale.list(names, :disjunction)} may reopen this decision."
}

// As in "Cy and Di haven't voted yet."
pub fn who_is_missing(vote: ShownVote, team: [Teammate], is_waiting: Bool) -> Text {
  missing = team.filter(teammate => not vote.ballots.any(ballot => ballot.voter_id == teammate.id))
  names = locale.list(missing.map(teammate => teammate.name))
  match missing.size {
    0 if is_waiting => "Everyone else has voted."  // It waits for someone who has left.
    0 => "Everyone has voted."
    1 => "{names} hasn't voted yet."
    else => "{names} haven't voted yet."
  }
}

pub fn waiting(shown: ShownWait) -> Text {
  (names, day) = (locale.list(shown.names), locale.date(shown.ends_on))
  "This vote waits for {names}, or until {day}. From that day it can be closed without them."
}
