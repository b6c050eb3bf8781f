// How a decision is brought back to a vote.
part of state

// Changes take effect one at a time. So if two people reopen together, the second finds that the
// vote is already open.
pub fn State.reopen(edit self, tx: Tx, id: Int, take grounds: Grounds, take note: Remark) {
  // The rules would all hold if every reopening were refused, so this says exactly when one works.
  claim succeeds == old @may_reopen(tx.members, tx.user_id, id, grounds)
  claim if succeeds { @is_open(id, (old @decisions.row(id)?.vote else 0) + 1) }

  decision = @find_decision(id)
  refuse_if(@reopening_refusal(tx.members, id, tx.user_id))
  match decision.status {
    :adopted(day) => @check_grounds(id, day, grounds)
    :voting => fail calls.invalid("A vote on this is already open, so there's no need for another.")
    :dropped => fail calls.invalid("This decision isn't in force, so there's nothing to reopen.")
  }

  vote = decision.vote + 1
  @reopenings.insert((id, vote), Reopening { grounds, reopener_id: tx.user_id, at: tx.now, note })
  @decisions.put(id, Decision { ..decision, vote, status: :voting })
}

fn State.check_grounds(self, id: Int, adopted_on: Date, grounds: Grounds) {
  (condition, measurement) = @find_evidence(id, grounds)
  if measurement.withdrawal is not none {
    fail calls.invalid("That measurement has been withdrawn.")
  }

  match condition.judge(adopted_on, measurement.date, measurement.value) {
    :too_early => fail calls.invalid("Only a measurement dated after the latest adoption counts.")
    :within => fail calls.invalid("That measurement is within the limit.")
    :at_limit => fail calls.invalid("That measurement reaches the limit, but doesn't cross it.")
    :crossed => {}
  }
}
