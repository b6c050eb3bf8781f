// The rules about limits, the measurements that are held against them, and reopening.
part of state

// This is inline so that the prover can follow it through the loop in `State.adopt`.
inline fn accepts_as_written(before: State, after: State) -> Bool {
  after.limits.all_changes(before.limits, ((id, vote, dissenter_id), old_row, new_row) => {
    if old_row is not none { return true }  // A limit that's there already has a rule of its own.
    before.ballots.get((id, vote, dissenter_id))?.choice.condition == new_row?.condition
      and before.is_open(id, vote)
      and after.is_adopted(id)
  })
}

// A measurement is added in the caller's name, and all that can happen to it then is that they
// withdraw it.
fn has_fair_measurements(before: State, after: State, tx: Tx) -> Bool {
  after.measurements.all_changes(before.measurements, (_, old_row, new_row) => {
    entry = new_row else return false
    is_allowed = match old_row {
      none => entry.date <= calendar.day_of(tx.now)
      some(was) => was.withdrawal is none and was == Measurement { ..entry, withdrawal: none }
    }

    is_allowed and entry.recorder_id == tx.user_id
  })
}

// Good grounds need a decision that's in force, so a vote that's open is never followed by another.
fn reopens_on_good_grounds(before: State, after: State, tx: Tx) -> Bool {
  after.decisions.all_changes(before.decisions, (id, old_row, new_row) => {
    was = old_row else return true
    new_row?.vote == was.vote
      or (after.is_open(id, was.vote + 1)
        and before.reopening_refusal(tx.members, id, tx.user_id) is none
        and after.reopenings.get((id, was.vote + 1)) is some(reopening)
        and before.are_good_grounds(id, reopening.grounds))
  })
}

fn has_true_reopenings(before: State, after: State, tx: Tx) -> Bool {
  after.reopenings.all_changes(before.reopenings, ((id, vote), old_row, new_row) => {
    reopening = new_row else return false
    old_row is none
      and reopening.reopener_id == tx.user_id
      and reopening.at == tx.now
      and reopening.total == before.find_total(id, reopening.grounds)
      and before.is_adopted(id)
      and after.is_open(id, vote)
  })
}

// Whether a decision is in force, and a measurement or a total dated after its adoption strictly
// crosses one of its limits. This doesn't call `Condition.judge`, so that one slip can't change
// both.
fn State.are_good_grounds(self, id: Int, grounds: Grounds) -> Bool {
  claim result == @is_crossing(id, grounds)

  some(:adopted(adopted_on)) = @decisions.get(id)?.status else return false
  limit = @limits.get((id, grounds.vote, grounds.dissenter_id))?.condition else return false
  measurement = @measurements.get((limit.measure_id, grounds.measurement_id)) else return false
  var value: Thousandths = measurement.value
  match limit.kind {
    :single => if measurement.withdrawal is not none { return false }
    :total(days) => {
      total = @find_total(id, grounds) else return false
      if limit.direction is :below and total.period?.days_measured != days { return false }
      value = total.value
    }
  }

  is_past_limit = match limit.direction {
    :above => value > limit.threshold
    :below => value < limit.threshold
  }

  is_past_limit and measurement.date > adopted_on
}
