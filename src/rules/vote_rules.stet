// The rules about proposals, ballots and closing a vote.
part of state

fn has_true_authors(before: State, after: State, tx: Tx) -> Bool {
  after.decisions.all_changes(before.decisions, (_, old_row, new_row) => {
    new_row?.author_id == (old_row?.author_id else tx.user_id)
  })
}

fn rewords_fairly(before: State, after: State, tx: Tx) -> Bool {
  after.decisions.all_changes(before.decisions, (id, old_row, new_row) => {
    was = old_row else return true
    new_row?.proposal == was.proposal or before.rewording_refusal(id, was, tx.user_id) is none
  })
}

fn changes_own_open_ballots(before: State, after: State, tx: Tx) -> Bool {
  after.ballots.all_changes(before.ballots, ((id, vote, voter_id), _, _) => {
    voter_id == tx.user_id and before.is_open(id, vote) and after.is_open(id, vote)
  })
}

fn closes_fairly(before: State, after: State, tx: Tx) -> Bool {
  after.decisions.all_changes(before.decisions, (id, old_row, new_row) => {
    decision = new_row else return false
    was = old_row else return after.is_open(id, 1)
    if decision.vote != was.vote { return true }  // A new vote has a rule of its own.

    may_close = tx.role >= Role.lead.rank() and after.verdicts.has((id, was.vote))
    tallied = before.tally(id, was.vote)
    match (was.status, decision.status) {
      (:voting, :adopted(day)) =>
        may_close and tallied.in_favor > tallied.against and day == calendar.day_of(tx.now)
      (:voting, :dropped) => may_close
      else => decision.status == was.status
    }
  })
}

fn closes_after_wait(before: State, after: State, tx: Tx) -> Bool {
  after.decisions.all_changes(before.decisions, (id, old_row, _) => {
    was = old_row else return true
    after.is_open(id, was.vote) or before.find_wait(id, tx.now) is none
  })
}

fn overturns_fairly(before: State, after: State) -> Bool {
  after.decisions.all_changes(before.decisions, (id, old_row, new_row) => {
    was = old_row else return true
    is_overturned = was.vote > 1 and was.status is not :dropped and new_row?.status == :dropped
    tallied = before.tally(id, was.vote)
    not is_overturned or tallied.in_favor <= tallied.against
  })
}

fn has_true_verdicts(before: State, after: State, tx: Tx) -> Bool {
  after.verdicts.all_changes(before.verdicts, ((id, vote), old_row, new_row) => {
    verdict = new_row else return false
    old_row is none
      and verdict.lead_id == tx.user_id
      and verdict.at == tx.now
      and before.is_open(id, vote)
      and not after.is_open(id, vote)
      and verdict.is_adopted == after.is_adopted(id)
  })
}

fn State.is_open(self, id: Int, vote: Int) -> Bool {
  @decisions.get(id) is some(decision) and decision.status is :voting and decision.vote == vote
}

fn State.is_adopted(self, id: Int) -> Bool { @decisions.get(id)?.status is some(:adopted(_)) }
