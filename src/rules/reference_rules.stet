// The rules that no row names one that's missing. If one did, the overview would be refused for
// everyone, and so might the measurement that would have reopened a decision.
part of state

pub spec fn State.is_sound(self) -> Bool {
  conditions_are_sound = every key: BallotKey {
    @has_measure_of(@choice_at(key)?.condition) and @has_measure_of(@limit_at(key))
  }

  grounds_are_sound = every key: (Int, Int) {
    if @reopenings.row(key) is some(reopening) { @has_evidence(key.0, reopening.grounds) }
  }

  conditions_are_sound and grounds_are_sound
}

pub proof fn a_new_state_is_sound() { claim State {}.is_sound() }

inline fn names_known_rows(before: State, after: State) -> Bool {
  after.ballots.all_changes(
    before.ballots,
    (_, _, row) => after.has_measure_of(row?.choice.condition),
  )
    and after.limits.all_changes(before.limits, (_, _, row) => after.has_measure_of(row?.condition))
    and after.reopenings.all_changes(before.reopenings, ((id, _), _, row) => {
      reopening = row else return true
      after.has_evidence(id, reopening.grounds)
    })
}

inline fn keeps_named_rows(before: State, after: State) -> Bool {
  after.measures.all_changes(before.measures, (_, _, row) => row is not none)
    and after.limits.all_old_rows(before.limits, _ => false)
    and after.measurements.all_changes(before.measurements, (_, _, row) => row is not none)
}

fn State.has_measure_of(self, condition: Condition?) -> Bool {
  named = condition else return true
  @measures.has(named.measure_id)
}

fn State.has_evidence(self, id: Int, grounds: Grounds) -> Bool {
  @limits.get((id, grounds.vote, grounds.dissenter_id)) is some(limit)
    and @measurements.has((limit.condition.measure_id, grounds.measurement_id))
}
