// How a decision is brought back to a vote.
part of state

// Changes take effect one at a time. So if two people reopen together, the second finds that the
// vote is already open.
pub fn State.reopen(edit self, tx: Tx, id: Int, take grounds: Grounds, take note: Remark) {
  // The rules would all hold if every reopening were refused, so this says exactly when one works.
  claim succeeds == old @may_reopen(tx.members, tx.user_id, id, grounds)
  claim if succeeds { @is_open(id, (old @decisions.row(id)?.vote else 0) + 1) }
  claim if succeeds {
    @reopening_at(id, @latest_vote(id)) is some(it)
      and it.grounds == old grounds
      and (old self).is_total_of(id, it.grounds, it.total)
  }

  decision = @find_decision(id)
  refuse_if(@reopening_refusal(tx.members, id, tx.user_id))
  match decision.status {
    :adopted(day) => @check_grounds(id, day, grounds)
    :voting => fail calls.invalid("A vote on this is already open, so there's no need for another.")
    :dropped => fail calls.invalid("This decision isn't in force, so there's nothing to reopen.")
  }

  vote = decision.vote + 1
  total = @find_total(id, grounds)
  reopening = Reopening { grounds, reopener_id: tx.user_id, at: tx.now, note, total }
  @reopenings.insert((id, vote), reopening)
  @decisions.put(id, Decision { ..decision, vote, status: :voting })
}

fn State.check_grounds(self, id: Int, adopted_on: Date, grounds: Grounds) {
  proved require @status_of(id) == :adopted(adopted_on)
  claim succeeds == @is_crossing(id, grounds)

  (condition, measurement) = @find_evidence(id, grounds)
  is_single = condition.kind is :single
  if is_single and measurement.withdrawal is not none {
    fail calls.invalid("That measurement has been withdrawn.")
  }

  point = if is_single {
    measurement.as_point(grounds.measurement_id)
  } else {
    @find_total(id, grounds)
      else fail calls.invalid("No figure counts on that day, so it has no total.")
  }

  noun = if is_single { "measurement" } else { "total" }
  match condition.judge(adopted_on, point) {
    :too_early => fail calls.invalid("Only a measurement dated after the latest adoption counts.")
    :incomplete => fail calls.invalid("That total has days that haven't been measured.")
    :within => fail calls.invalid("That {noun} is within the limit.")
    :at_limit => fail calls.invalid("That {noun} reaches the limit, but doesn't cross it.")
    :crossed => {}
  }
}
