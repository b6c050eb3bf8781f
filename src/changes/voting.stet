// Casting ballots.
part of state

// Replaces the caller's earlier ballot in this vote, if they have one.
pub fn State.cast(edit self, tx: Tx, id: Int, take choice: Choice) {
  claim succeeds == old @may_cast(id, choice)
  claim if succeeds { @choice_at((id, @latest_vote(id), tx.user_id)) == old choice }

  decision = @decision_being_voted_on(id)
  if choice.condition is some(condition) { _ = @find_measure(condition.measure_id) }
  @ballots.put((id, decision.vote, tx.user_id), Ballot { choice, cast_at: tx.now })
}

fn State.decision_being_voted_on(self, id: Int) -> Decision {
  decision = @find_decision(id)
  if decision.status is not :voting { fail calls.invalid("This vote has already been closed.") }
  decision
}
