// Adding and correcting measures, and typing in their measurements.
part of state

// Returns its number.
pub fn State.add_measure(edit self, take measure: Measure) -> Int {
  spec wanted = key_of(old measure.name)
  claim fails == any id: Int {
    old @measures.row(id) is some(other) and key_of(other.name) == wanted
  }

  claim if succeeds { @measures.row(result) == old measure }

  id = @measures.size() + 1
  @check_name_is_free(id, measure.name)
  @measures.insert(id, measure)
  id
}

pub fn State.correct_measure(edit self, tx: Tx, id: Int, take measure: Measure) {
  claim succeeds == old @may_correct(tx.role, id, measure.name, measure.unit)
  claim if succeeds { @measure_at(id) == old measure }
  claim @differs_only_in_wording(old self, id)

  refuse_if(correcting_refusal(tx.role))
  was = @find_measure(id)
  if measure == was { return }

  if @has_condition_on(id) {
    fail calls.invalid(
      "A dissenter's condition is on this measure, so neither its name nor its unit can change."
    )
  }

  @check_name_is_free(id, measure.name)
  @measures.put(id, measure)
}

fn State.check_name_is_free(self, id: Int, name: Str) {
  if @is_measure_name_taken(name, other_than: id) {
    fail calls.invalid("There's already a measure with that name.", field: "name")
  }
}

// A day can have several figures. If it couldn't, whoever typed first could shut out the others.
// `besides` has the ids of the figures that the caller knows this one repeats. A yes or no wouldn't
// do, since a request that was sent again would then add one more.
pub fn State.record(
  edit self,
  edit tx: Tx,
  measure_id: Int,
  date: Date,
  value: Value,
  take note: Remark,
  besides: Set<Text>,
) -> Text {
  claim succeeds == old @may_record(tx.now, measure_id, date, value, besides)
  claim if succeeds { @has_figure(measure_id, result, date, value) }
  claim if succeeds { @measurement_at(measure_id, result)?.note == old note }
  claim if succeeds { @differs_only_in_measure(old self, measure_id) }

  _ = @find_measure(measure_id)
  if date > calendar.day_of(tx.now) {
    fail calls.invalid("That day hasn't come yet in Denmark.", field: "date")
  }

  // A date field takes "27" for the year 27, which would flatten every chart of this measure.
  if date.year < 1970 {
    fail calls.invalid("That's too long ago. Check the year.", field: "date")
  }

  if @find_repeats(measure_id, date, value).any(((other_id, _)) => not besides.has(other_id)) {
    fail calls.invalid("That figure has already been typed in for that day.", field: "value")
      .with_code("repeat")
  }

  id = tx.new_id()
  measurement = Measurement { date, value, note, recorder_id: tx.user_id, recorded_at: tx.now }
  @measurements.insert((measure_id, id), measurement)
  id
}

pub fn State.withdraw(edit self, tx: Tx, measure_id: Int, id: Str, take reason: Remark) {
  claim succeeds == old @may_withdraw(tx.user_id, measure_id, id, reason)
  claim if succeeds {
    @measurement_at(measure_id, id)?.withdrawal?.reason == old reason
  }

  claim if succeeds { @differs_only_in_measure(old self, measure_id) }

  var measurement =
    @measurements.get((measure_id, id)) else fail calls.not_found("There's no such measurement.")
  refuse_if(withdrawing_refusal(measurement, tx.user_id))
  if reason.is_blank() {
    fail calls.invalid("Say what was wrong with it.", field: "reason")
  }

  measurement.withdrawal = Withdrawal { at: tx.now, reason }
  @measurements.put((measure_id, id), measurement)
}

// A change to one measure's figures makes no limit on another measure cross.
pub proof fn State.only_its_limits_cross(self, was: State, measure_id: Int) {
  require @differs_only_in_measure(was, measure_id)
  claim every limit: Condition {
    every day: Date {
      if limit.measure_id != measure_id and @is_crossed(limit, day) { was.is_crossed(limit, day) }
    }
  }

  claim every id: Int {
    if @is_reopenable(id) and not was.is_reopenable(id) { @is_reopenable_by(id, measure_id) }
  }

  prove every limit: Condition {
    every day: Date {
      every id: Text {
        if limit.measure_id != measure_id and @is_crossed_by(limit, day, id) {
          was.is_crossed_by(limit, day, id)
        }
      }
    }
  } by {
    @same_rows_cross_alike(was, measure_id, limit, day, id)
  }
}

proof fn State.same_rows_cross_alike(
  self,
  was: State,
  changed: Int,
  limit: Condition,
  adopted_on: Date,
  id: Text,
) {
  require @differs_only_in_measure(was, changed)
  claim if limit.measure_id != changed and @is_crossed_by(limit, adopted_on, id) {
    was.is_crossed_by(limit, adopted_on, id)
  }

  measure_id = limit.measure_id
  if measure_id == changed { return }
  :total(days) = limit.kind else return
  date = @measurement_at(measure_id, id)?.date else return
  @same_rows_add_up_alike(was, measure_id, first_day_of(days, adopted_on, date), date.day_number())
  prove every day: Int {
    @is_measured_on(measure_id, day) == was.is_measured_on(measure_id, day)
  }
}

proof fn State.same_rows_add_up_alike(self, was: State, measure_id: Int, first: Int, last: Int) {
  require every key: (Int, Text) {
    key.0 != measure_id or @measurements.row(key) == was.measurements.row(key)
  }

  claim @sum_between(measure_id, first, last) == was.sum_between(measure_id, first, last)

  rows = @measurements.entries().filter(((key, _)) => key.0 == measure_id)
  earlier = was.measurements.entries().filter(((key, _)) => key.0 == measure_id)
  prove every row in rows {
    was.measurements.row(row.0) is some(it) and identical(it, row.1)
  }

  prove every row in earlier {
    @measurements.row(row.0) is some(it) and identical(it, row.1)
  }

  prove every row in rows { earlier.has(row) }
  prove every row in earlier { rows.has(row) }
  same_members_sorted(rows, earlier, (a, b) => a.0 < b.0)
}
