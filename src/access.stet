// Who may see and do what. Queries and mutations don't test the caller themselves. The work of
// finding rows is in lookups/.
part of state

// ## Reading
// The whole team sees the same rows. Each of these takes a `User`, which only a signed-in request
// has, so a query that's open to visitors can't show any. The only other way to see them is
// lookups/news.stet, which is for mail.

// Gives the newest first, each with its number.
pub fn State.all_decisions(self, _reader: User) -> List<(Int, Decision)> {
  claim every (id, decision) in result { @decision_at(id) == decision }
  claim every id: Int {
    if @decision_at(id) is some(it) { result.has((id, it)) }
  }

  @decisions.all().reversed().to_list()
}

pub fn State.decision(self, _reader: User, id: Int) -> Decision { @find_decision(id) }

// Gives each with its voter's id.
pub fn State.ballots_in(self, _reader: User, id: Int, vote: Int) -> List<(Text, Ballot)> {
  claim every (voter_id, ballot) in result { @choice_at((id, vote, voter_id)) == ballot.choice }
  claim every voter_id: Text {
    if @choice_at((id, vote, voter_id)) is some(choice) {
      any (listed_id, ballot) in result { listed_id == voter_id and ballot.choice == choice }
    }
  }

  claim every stance: Stance {
    result.count(((_, ballot)) => ballot.choice.stance == stance) == @ballots_cast(id, vote, stance)
  }

  @find_ballots(id, vote).map(((key, ballot)) => (key.2, ballot))
}

pub fn State.own_choice(self, reader: User, id: Int, vote: Int) -> Choice? {
  @ballots.get((id, vote, reader.id))?.choice
}

pub fn State.verdict(self, _reader: User, id: Int, vote: Int) -> Verdict? {
  @verdicts.get((id, vote))
}

// Gives the limits that were accepted in any of a decision's votes, the earliest vote's first.
pub fn State.limits_on(self, _reader: User, id: Int) -> List<(BallotKey, Limit)> {
  claim every (key, limit) in result { key.0 == id and @limit_at(key) == limit.condition }
  claim every key: BallotKey {
    if key.0 == id and @limits.row(key) is some(it) { result.has((key, it)) }
  }

  @limits.all().under(id).to_list()
}

pub fn State.reopening(self, _reader: User, id: Int, vote: Int) -> Reopening? {
  @reopenings.get((id, vote))
}

pub fn State.wait_on(self, _reader: User, id: Int, now: Moment) -> Wait? { @find_wait(id, now) }

// The limit and the measurement that `grounds` name.
pub fn State.evidence_for(
  self,
  _reader: User,
  id: Int,
  grounds: Grounds,
) -> (Condition, Measurement) {
  @find_evidence(id, grounds)
}

// The ids of those who voted against a decision in any of its votes.
pub fn State.dissenters(self, _reader: User, id: Int) -> Set<Text> { @find_dissenters(id) }

pub fn State.all_measures(self, _reader: User) -> List<(Int, Measure)> { @measures.all().to_list() }

pub fn State.measure(self, _reader: User, id: Int) -> Measure { @find_measure(id) }

pub fn State.is_in_use(self, _reader: User, measure_id: Int) -> Bool {
  @has_condition_on(measure_id)
}

// Gives them in order of date, each with its id, and includes those that were withdrawn.
pub fn State.measurements_of(self, _reader: User, measure_id: Int) -> List<(Text, Measurement)> {
  claim every (id, measurement) in result { @measurement_at(measure_id, id) == measurement }
  claim every id: Text {
    if @measurement_at(measure_id, id) is some(it) { result.has((id, it)) }
  }

  claim every i in 1..result.size { result[i - 1].1.date <= result[i].1.date }

  @find_measurements(measure_id).sorted_by(((_, measurement)) => measurement.date)
}

// Those that haven't been withdrawn, in order of date.
pub fn State.figures_of(self, _reader: User, measure_id: Int) -> List<Point> {
  @find_figures(measure_id)
}

// What a limit is held against, in order of date: its measure's figures, or their totals since the
// adoption.
pub fn State.points_for(self, _reader: User, limit: Condition, adopted_on: Date) -> List<Point> {
  @find_points(limit, adopted_on)
}

// The measurements that this figure would repeat, each with its id.
pub fn State.repeats_of(
  self,
  _reader: User,
  measure_id: Int,
  date: Date,
  value: Value,
) -> List<(Text, Measurement)> {
  @find_repeats(measure_id, date, value)
}

// ## Acting
// Each refusal says why someone may not do a thing, or is none if they may. Queries ask these too,
// so the page offers only what the server would allow.

// An admin can do all that a lead can.
pub fn is_lead(rank: Int) -> Bool { rank >= Role.lead.rank() }

pub fn closing_refusal(rank: Int) -> Str? {
  if is_lead(rank) { none } else { "Only a lead can close a vote." }
}

pub fn State.reopening_refusal(self, accounts: Members, id: Int, user_id: Str) -> Str? {
  // The rules call this too, so only this claim would notice a mistake in it.
  claim (result is none) == @is_entitled(accounts, id, user_id)

  if @has_dissented(id, user_id) { return none }
  for dissenter_id in @find_dissenters(id) {
    if accounts.get(dissenter_id)?.disabled == false {
      return "Only someone who voted against this decision can reopen it."
    }
  }

  none
}

pub fn State.rewording_refusal(self, id: Int, decision: Decision, user_id: Str) -> Str? {
  // The rules call this too, so only this claim would notice a mistake in it.
  claim (result is none)
    == (decision.author_id == user_id
      and decision.status is :voting
      and @ballots.count_under(id) == 0)

  if decision.author_id != user_id { return "Only its author can reword a proposal." }
  if decision.status is not :voting or @ballots.count_under(id) > 0 {
    return "This can't be reworded, since it has already been voted on."
  }

  none
}

pub fn correcting_refusal(rank: Int) -> Str? {
  if is_lead(rank) { none } else { "Only a lead can correct a measure." }
}

// A lead gets no exception, since hiding a measurement would be a way round a limit.
pub fn withdrawing_refusal(measurement: Measurement, user_id: Str) -> Str? {
  if measurement.recorder_id != user_id {
    return "Only the person who typed in a measurement can withdraw it."
  }

  if measurement.withdrawal is not none { "That has already been withdrawn." } else { none }
}

fn refuse_if(refusal: Str?) {
  if refusal is some(reason) { fail calls.forbidden(reason) }
}
