// How a lead closes a vote.
part of state

// `accepted` has the ids of the dissenters whose conditions become limits. The limits are copied
// from their ballots, so the lead has no way to adjust one.
pub fn State.adopt(edit self, tx: Tx, id: Int, accepted: Set<Text>, take note: Remark) {
  claim succeeds == old @may_adopt(tx.role, tx.now, id, accepted)
  claim if succeeds { @status_of(id) == :adopted(calendar.day_of(tx.now)) }
  claim if succeeds { @has_added_limits(old self, id, accepted) }

  refuse_if(closing_refusal(tx.role))
  decision = @decision_being_voted_on(id)
  if not @tally(id, decision.vote).is_carried() {
    fail calls.invalid("It takes more votes for than against to adopt this.")
  }

  @check_wait_is_over(id, tx.now)
  for dissenter_id in accepted {
    invariant every key: BallotKey {
      is_done =
        key.0 == id and key.1 == decision.vote and accepted.has(key.2) and not _rest.has(key.2)
      @limit_at(key) == if is_done { @choice_at(key)?.condition } else { (old self).limit_at(key) }
    }

    condition = @ballots.get((id, decision.vote, dissenter_id))?.choice.condition
      else fail calls.invalid("You can only accept a condition that a dissenter has attached.")
    @limits.insert((id, decision.vote, dissenter_id), Limit { condition })
  }

  verdict = Verdict { is_adopted: true, lead_id: tx.user_id, at: tx.now, note }
  @verdicts.insert((id, decision.vote), verdict)
  @decisions.put(id, Decision { ..decision, status: :adopted(calendar.day_of(tx.now)) })
}

// Turns down a proposal, or overturns a decision that was reopened.
pub fn State.drop_decision(edit self, tx: Tx, id: Int, take note: Remark) {
  claim succeeds == old @may_drop(tx.role, tx.now, id)
  claim if succeeds { @status_of(id) == :dropped }

  refuse_if(closing_refusal(tx.role))
  decision = @decision_being_voted_on(id)
  if decision.vote > 1 and @tally(id, decision.vote).is_carried() {
    fail calls.invalid("This can't be overturned while more are for it than against.")
  }

  @check_wait_is_over(id, tx.now)
  verdict = Verdict { is_adopted: false, lead_id: tx.user_id, at: tx.now, note }
  @verdicts.insert((id, decision.vote), verdict)
  @decisions.put(id, Decision { ..decision, status: :dropped })
}

fn State.check_wait_is_over(self, id: Int, now: Moment) {
  if @find_wait(id, now) is not none {
    fail calls.invalid("This vote is still waiting for people who voted before.")
  }
}

fn State.tally(self, id: Int, vote: Int) -> Tally {
  // The rules call this too, so only this claim would notice a mistake in it.
  claim @is_tally_of(id, vote, result)

  tally.count(@find_ballots(id, vote).map(((_, ballot)) => ballot.choice.stance))
}
