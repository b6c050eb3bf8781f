// The things that the team measures, and the figures that engineers type in for them.
import calls { Edit }
import fields
import time { Date }
import server/backend { Now, Tx, User }
import ../share/points { Point }
import ../share/values { Value, written }
import ./account { name_of }
import ./alerts
import ./calendar
import ./measure_limits { LimitInUse, days_totaled, limits_in_use }
import ./records { Measure, MeasureName, Measurement, Remark, Unit }
import ./state { BallotKey, State }

// `figure` is the latest value as it's written, so that a search finds what the list shows.
pub data ListedMeasure { key id: Int, name: MeasureName, unit: Unit, latest: Point?, figure: Text? }

// `withdrawn_because` is none for a measurement that still counts.
pub data LogEntry {
  id: Text,
  date: Date,
  value: Value,
  note: Text,
  recorder: Text,
  withdrawn_because: Text?,
  may_withdraw: Bool,
}

pub ListedMeasure is fields.Fields
pub LogEntry is fields.Fields

pub data MeasurePage {
  name: MeasureName,
  unit: Unit,
  points: List<Point>,
  limits: List<LimitInUse>,
  log: List<LogEntry>,
  may_correct: Bool,
}

export query list(user: User, db: State) -> List<ListedMeasure> {
  db.all_measures(user).map(((id, measure)) => {
    latest = copy db.figures_of(user, id).last()
    figure = latest.map(point => written(point.value))
    ListedMeasure { id, name: measure.name, unit: measure.unit, latest, figure }
  })
}

export query one(user: User, db: State, id: Int) -> MeasurePage {
  Measure { name, unit } = db.measure(user, id)
  newest_first = db.measurements_of(user, id).reversed()
  log = newest_first.map(((entry_id, measurement)) => log_entry(user, db, entry_id, measurement))
  MeasurePage {
    name,
    unit,
    points: db.figures_of(user, id),
    limits: limits_in_use(user, db, id),
    log,
    may_correct: state.correcting_refusal(user.role) is none,
  }
}

fn log_entry(user: User, db: State, id: Str, measurement: Measurement) -> LogEntry {
  LogEntry {
    id,
    date: measurement.date,
    value: measurement.value,
    note: measurement.note,
    recorder: name_of(db, measurement.recorder_id),
    withdrawn_because: measurement.withdrawal?.reason,
    may_withdraw: state.withdrawing_refusal(measurement, user.id) is none,
  }
}

export query today(_user: User, now: Now) -> Date { calendar.day_of(now) }

export mutation add(edit db: State, name: MeasureName, unit: Unit) -> Int {
  db.add_measure(Measure { name, unit })
}

// A measure's "wording" is its name and unit, which is all that it has.
export query wording(user: User, db: State, id: Int) -> Measure {
  claim succeeds == (db.measure_at(id) is not none)
  claim if succeeds { db.measure_at(id) == result }

  db.measure(user, id)
}

// This goes through every ballot, so it isn't part of `one`.
export query is_in_use(user: User, db: State, id: Int) -> Bool { db.is_in_use(user, id) }

// allow(mass-assignment): a correction is meant to set both of a measure's fields.
export mutation correct(
  user: User,
  edit db: State,
  edit tx: Tx,
  id: Int,
  change: Edit<Measure>,
) -> Measure {
  claim if wording(user, old db, id) returns saved and change.over(saved) returns sent {
    succeeds == old db.may_correct(tx.role, id, sent.name, sent.unit)
      and if succeeds { db.measure_at(id) == sent }
  }

  // Nobody's correction is overwritten from a form that didn't have it.
  claim if succeeds {
    wording(user, old db, id) returns saved and change.over(saved) returns _
  }

  // No figure, ballot or limit is touched, and none of a dissenter's words take on another meaning.
  claim db.differs_only_in_wording(old db, id)
  claim every key: BallotKey {
    (if db.limit_at(key) is some(it) { db.means_the_same(old db, it) })
      and if db.choice_at(key)?.condition is some(it) { db.means_the_same(old db, it) }
  }

  corrected = change.over(wording(user, db, id))
  db.correct_measure(tx, id, corrected)
  corrected
}

pub data Repeat { id: Text, recorder: Text }

// Who has already typed in this figure for this day.
export query repeats(
  user: User,
  db: State,
  measure_id: Int,
  date: Date,
  value: Value,
) -> List<Repeat> {
  db.repeats_of(user, measure_id, date, value)
    .map(((id, it)) => Repeat { id, recorder: name_of(db, it.recorder_id) })
}

// To confirm that a repeated figure is another, give the ids of its `repeats` as `besides`.
export mutation record(
  user: User,
  edit db: State,
  edit tx: Tx,
  measure_id: Int,
  date: Date,
  value: Value,
  note: Remark,
  besides: Set<Text> = Set(),
) -> Text {
  claim if old db.is_sound() {
    succeeds == old db.may_record(tx.now, measure_id, date, value, besides)
  }

  claim if succeeds { db.has_figure(measure_id, result, date, value) }
  claim if succeeds { db.measurement_at(measure_id, result)?.note == note }

  // No decision becomes one that may be reopened without its dissenters' being told.
  claim if succeeds {
    every id: Int {
      if db.is_reopenable(id) and not (old db).is_reopenable(id) {
        alerts.tell_dissenters(_, _, _, id) called
      }
    }
  }

  earlier = limits_in_use(user, db, measure_id)
  id = db.record(edit tx, measure_id, date, value, note, besides)
  proof db.only_its_limits_cross(old db, measure_id)
  alerts.announce_crossings(user, db, edit tx, measure_id, earlier)
  id
}

// This needs no `Seen`, since a measurement is never edited.
export mutation withdraw(
  user: User,
  edit db: State,
  edit tx: Tx,
  measure_id: Int,
  id: Text,
  reason: Remark,
) {
  claim if old db.is_sound() {
    succeeds == old db.may_withdraw(tx.user_id, measure_id, id, reason)
  }

  claim if succeeds {
    db.measurement_at(measure_id, id)?.withdrawal?.reason == reason
  }

  // A total can cross because one of its figures is taken out.
  claim if succeeds {
    every decision_id: Int {
      if db.is_reopenable(decision_id) and not (old db).is_reopenable(decision_id) {
        alerts.tell_dissenters(_, _, _, decision_id) called
      }
    }
  }

  // A withdrawal can't make a limit on single figures cross. So unless a limit on this measure is
  // on totals, there's nothing to announce, and the slow search of its limits is skipped.
  has_totals = not days_totaled(user, db, measure_id).is_empty()
  earlier = if has_totals { limits_in_use(user, db, measure_id) } else { [] }
  db.withdraw(tx, measure_id, id, reason)
  proof db.only_its_limits_cross(old db, measure_id)
  if has_totals {
    alerts.announce_crossings(user, db, edit tx, measure_id, earlier)
  }
}
