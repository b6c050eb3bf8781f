// Looking up a measure and its measurements.
part of state

fn State.find_measure(self, id: Int) -> Measure {
  @measures.get(id) else fail calls.not_found("There's no such measure.")
}

// Whether a limit is on this measure, or the condition of any ballot, in an open vote or a closed
// one.
fn State.has_condition_on(self, measure_id: Int) -> Bool {
  // The rules call this too, so only this claim would notice a mistake in it.
  claim result == @is_named_by_a_condition(measure_id)

  @limits.all().values().any(it => it.condition.measure_id == measure_id)
    or @ballots.all().values().any(it => it.choice.condition?.measure_id == measure_id)
}

fn State.find_measurements(self, measure_id: Int) -> List<(Text, Measurement)> {
  claim every (id, measurement) in result { @measurement_at(measure_id, id) == measurement }
  claim every id: Text {
    if @measurement_at(measure_id, id) is some(it) { result.has((id, it)) }
  }

  @measurements.all().under(measure_id).map(row => (row.key().1, row.value()))
}

fn State.find_repeats(
  self,
  measure_id: Int,
  date: Date,
  value: Value,
) -> List<(Text, Measurement)> {
  @find_measurements(measure_id)
    .filter(((_, it)) => it.date == date and it.value == value and it.withdrawal is none)
}

fn State.find_figures(self, measure_id: Int) -> List<Point> {
  claim every point in result {
    point.period is none and @has_figure(measure_id, point.id, point.date, point.value)
  }

  claim every id: Text {
    if @measurement_at(measure_id, id) is some(it) and it.withdrawal is none {
      result.has(Point { id, date: it.date, value: it.value })
    }
  }

  claim totals.are_in_order(result)
  claim every first: Int {
    every last: Int {
      totals.sum_of(result, first, last) == @sum_between(measure_id, first, last)
    }
  }

  rows = @find_rows(measure_id)
  counted = rows.filter(((_, it)) => it.withdrawal is none)
  figures = counted.map(((key, it)) => it.as_point(key.1))

  figures.sorted_by(it => it.date.day_number())
}

fn State.find_rows(self, measure_id: Int) -> List<((Int, Text), Measurement)> {
  spec of_measure = @measurements.entries().filter(((key, _)) => key.0 == measure_id)
  claim identical(result, of_measure)
  claim every (key, it) in result {
    key.0 == measure_id and @measurement_at(measure_id, key.1) == it
  }

  claim every id: Text {
    if @measurement_at(measure_id, id) is some(it) { result.has(((measure_id, id), it)) }
  }

  rows = @measurements.all().under(measure_id).to_list()

  // The two lists have the same rows, and both are in the order of their keys.
  prove every row in rows { @measurements.entries().has(row) and row.0.0 == measure_id }
  prove every row in rows { of_measure.has(row) }
  prove every row in of_measure { rows.has(row) }
  proof same_members_sorted(rows, of_measure, (a, b) => a.0 < b.0)
  rows
}
