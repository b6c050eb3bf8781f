// Looking up the figures or totals that a limit is held against, and those that grounds name.
part of state

fn State.find_points(self, limit: Condition, adopted_on: Date) -> List<Point> {
  claim every point in result { @is_true_point(limit, adopted_on, point) }
  claim every point in result {
    (limit.judge(adopted_on, point) is :crossed) == @is_crossed_by(limit, adopted_on, point.id)
  } by {
    @judging_is_right(limit, adopted_on, point)
  }

  claim every id: Text {
    if @is_crossed_by(limit, adopted_on, id) {
      any point in result { @is_crossed_by(limit, adopted_on, point.id) }
    }
  }

  match limit.kind {
    :single => @find_figures(limit.measure_id)
    :total(days) => @find_totals(limit.measure_id, days, adopted_on)
  }
}

fn State.find_totals(self, measure_id: Int, days: Days, adopted_on: Date) -> List<Point> {
  claim every total in result { @is_true_total(measure_id, days, adopted_on, total) }
  claim every id: Text {
    if @measurement_at(measure_id, id) is some(it)
        and it.date > adopted_on
        and @is_measured_on(measure_id, it.date.day_number()) {
      any total in result { total.date == it.date }
    }
  }

  figures = @find_figures(measure_id)
  found = totals_of(figures, days, after: adopted_on)
  prove every day: Int {
    totals.has_figure_on(figures, day) == @is_measured_on(measure_id, day)
  }

  found
}

fn State.find_evidence(self, id: Int, grounds: Grounds) -> (Condition, Measurement) {
  condition = @limits.get((id, grounds.vote, grounds.dissenter_id))?.condition
    else fail calls.invalid("That isn't one of this decision's accepted limits.")
  measurement = @measurements.get((condition.measure_id, grounds.measurement_id))
    else fail calls.invalid("That isn't a measurement of what this limit is about.")
  (condition, measurement)
}

// The total that `grounds` name, as it stands. It's none if their limit is on single figures, or if
// no figure counts on that day.
fn State.find_total(self, id: Int, grounds: Grounds) -> Point? {
  // The rules call this too, so only these claims would notice a mistake in it.
  claim if result is not none or @is_crossing(id, grounds) { @is_total_of(id, grounds, result) }
  claim if result is some(total)
      and @status_of(id) is some(:adopted(day))
      and @limit_at((id, grounds.vote, grounds.dissenter_id)) is some(it) {
    (it.judge(day, total) is :crossed) == @is_crossing(id, grounds)
  }

  some(:adopted(adopted_on)) = @decisions.get(id)?.status else return none
  limit = try @limits.get((id, grounds.vote, grounds.dissenter_id))?.condition
  :total(days) = limit.kind else return none
  date = try @measurements.get((limit.measure_id, grounds.measurement_id))?.date
  found = try @find_totals(limit.measure_id, days, adopted_on).first_where(it => it.date == date)
  proof @judging_is_right(limit, adopted_on, found)
  found
}

// ## Lemmas

// A true point is judged to cross a limit exactly when the saved rows say that it does.
proof fn State.judging_is_right(self, limit: Condition, adopted_on: Date, point: Point) {
  require @is_true_point(limit, adopted_on, point)
  claim (limit.judge(adopted_on, point) is :crossed) == @is_crossed_by(limit, adopted_on, point.id)

  :total(days) = limit.kind else return
  @all_days_are_counted(
    limit.measure_id,
    first_day_of(days, adopted_on, point.date),
    point.date.day_number(),
  )
}

proof fn State.all_days_are_counted(self, measure_id: Int, first: Int, last: Int) {
  spec measured = range_list(first, last + 1).count(day => @is_measured_on(measure_id, day))

  decreases last + 1 - first

  claim measured <= max(0, last + 1 - first)
  claim (measured == max(0, last + 1 - first))
    == every day in first..=last { @is_measured_on(measure_id, day) }

  if first <= last { @all_days_are_counted(measure_id, first, last - 1) }
}
