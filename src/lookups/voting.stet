// Looking up a decision, its ballots and its dissenters, and whom a reopened vote waits for.
part of state

fn State.find_decision(self, id: Int) -> Decision {
  @decisions.get(id) else fail calls.not_found("There's no such decision.")
}

fn State.find_ballots(self, id: Int, vote: Int) -> List<(BallotKey, Ballot)> {
  spec in_vote = @ballots.entries().filter(((key, _)) => key.0 == id and key.1 == vote)
  claim identical(result, in_vote)

  rows = @ballots.all().under((id, vote)).to_list()

  // The two lists have the same rows, and both are in the order of their keys.
  prove every row in rows {
    @ballots.entries().has(row) and row.0.0 == id and row.0.1 == vote
  }

  prove every row in rows { in_vote.has(row) }
  prove every row in in_vote { rows.has(row) }
  proof same_members_sorted(rows, in_vote, (a, b) => a.0 < b.0)
  rows
}

fn State.find_dissenters(self, id: Int) -> Set<Text> {
  claim every user_id: Text { result.has(user_id) == @is_dissenter(id, user_id) }

  keys = @ballots.all().under(id).keys()

  voters = keys.map(key => key.2)
  prove every user_id: Text {
    if @is_dissenter(id, user_id) { voters.has(user_id) }
  }

  Set.of(voters.filter(it => @has_dissented(id, it)))
}

fn State.has_dissented(self, id: Int, user_id: Str) -> Bool {
  claim result == any vote in 1..=(@decisions.row(id)?.vote else 0) {
    @ballots.row((id, vote, user_id))?.choice.stance == :against
  }

  decision = @decisions.get(id) else return false
  for vote in 1..=decision.vote {
    if @ballots.get((id, vote, user_id))?.choice.stance == :against { return true }
  }

  false
}

// ## The wait

// Whose ballots a reopened vote waits for, and the first day that it can be closed without them.
pub data Wait { voter_ids: Set<Text>, ends_on: Date }

const days_to_wait = 3

fn State.find_wait(self, id: Int, now: Moment) -> Wait? {
  // The rules call this too, so only these claims would notice a mistake in it.
  claim (result is not none) == @is_waiting(id, now)
  claim if result is some(it) { it.ends_on == @end_of_wait(id) }
  claim if result is some(it) {
    every user_id: Text { it.voter_ids.has(user_id) == @is_awaited(id, user_id) }
  }

  decision = try @decisions.get(id)
  reopening = try @reopenings.get((id, decision.vote))
  ends_on = calendar.day_of(reopening.at).plus_days(days_to_wait) else panic("it's the year 10000")
  if decision.status is not :voting or calendar.day_of(now) >= ends_on { return none }

  voter_ids = @find_awaited(id, decision.vote)
  if voter_ids.is_empty() { return none }
  prove @is_awaited(id, voter_ids[0])
  Wait { voter_ids: Set.of(voter_ids), ends_on }
}

// Someone is listed once for each earlier ballot of theirs.
fn State.find_awaited(self, id: Int, vote: Int) -> List<Text> {
  proved require vote == @latest_vote(id)
  claim every user_id: Text { result.has(user_id) == @is_awaited(id, user_id) }

  keys = @ballots.all().under(id).keys()
  prove every key: BallotKey {
    keys.has(key) == (key.0 == id and @choice_at(key) is not none)
  }

  earlier_voters = keys.filter(key => 1 <= key.1 < vote).map(key => key.2)
  prove every user_id: Text {
    earlier_voters.has(user_id)
      == any earlier in 1..vote { @choice_at((id, earlier, user_id)) is not none }
  }

  earlier_voters.filter(it => not @ballots.has((id, vote, it)))
}
