// Who may see and do what. Queries and mutations don't test the caller themselves.
part of state

// ## Reading
// The whole team sees the same rows. Each of these takes a `User`, which only a signed-in request
// has, so a query that's open to visitors can't show any.

// Gives the newest first, each with its number.
pub fn State.all_decisions(self, _reader: User) -> List<(Int, Decision)> {
  claim every (id, decision) in result { @decision_at(id) == decision }
  claim every id: Int {
    if @decision_at(id) is some(it) { result.has((id, it)) }
  }

  @decisions.all().reversed().to_list()
}

pub fn State.decision(self, _reader: User, id: Int) -> Decision { @find_decision(id) }

// Gives each with its voter's id.
pub fn State.ballots_in(self, _reader: User, id: Int, vote: Int) -> List<(Text, Ballot)> {
  claim every (voter_id, ballot) in result { @choice_at((id, vote, voter_id)) == ballot.choice }
  claim every voter_id: Text {
    if @choice_at((id, vote, voter_id)) is some(choice) {
      any (listed_id, ballot) in result { listed_id == voter_id and ballot.choice == choice }
    }
  }

  claim every stance: Stance {
    result.count(((_, ballot)) => ballot.choice.stance == stance) == @ballots_cast(id, vote, stance)
  }

  @find_ballots(id, vote).map(((key, ballot)) => (key.2, ballot))
}

pub fn State.own_choice(self, reader: User, id: Int, vote: Int) -> Choice? {
  @ballots.get((id, vote, reader.id))?.choice
}

pub fn State.verdict(self, _reader: User, id: Int, vote: Int) -> Verdict? {
  @verdicts.get((id, vote))
}

// Gives the limits that were accepted in any of a decision's votes, the earliest vote's first.
pub fn State.limits_on(self, _reader: User, id: Int) -> List<(BallotKey, Limit)> {
  claim every (key, limit) in result { key.0 == id and @limit_at(key) == limit.condition }
  claim every key: BallotKey {
    if key.0 == id and @limits.row(key) is some(it) { result.has((key, it)) }
  }

  @limits.all().under(id).to_list()
}

pub fn State.reopening(self, _reader: User, id: Int, vote: Int) -> Reopening? {
  @reopenings.get((id, vote))
}

// Whose ballots a reopened vote waits for, and the first day that it can be closed without them.
pub data Wait { voter_ids: Set<Text>, ends_on: Date }

pub fn State.wait_on(self, _reader: User, id: Int, now: Moment) -> Wait? { @find_wait(id, now) }

// The limit and the measurement that `grounds` name.
pub fn State.evidence_for(
  self,
  _reader: User,
  id: Int,
  grounds: Grounds,
) -> (Condition, Measurement) {
  @find_evidence(id, grounds)
}

// The ids of those who voted against a decision in any of its votes.
pub fn State.dissenters(self, _reader: User, id: Int) -> Set<Text> { @find_dissenters(id) }

fn State.find_dissenters(self, id: Int) -> Set<Text> {
  claim every user_id: Text { result.has(user_id) == @is_dissenter(id, user_id) }

  keys = @ballots.all().under(id).keys()

  voters = keys.map(key => key.2)
  prove every user_id: Text {
    if @is_dissenter(id, user_id) { voters.has(user_id) }
  }

  Set.of(voters.filter(it => @has_dissented(id, it)))
}

pub fn State.all_measures(self, _reader: User) -> List<(Int, Measure)> { @measures.all().to_list() }

pub fn State.measure(self, _reader: User, id: Int) -> Measure { @find_measure(id) }

pub fn State.is_in_use(self, _reader: User, measure_id: Int) -> Bool {
  @has_condition_on(measure_id)
}

// Gives them in order of date, each with its id, and includes those that were withdrawn.
pub fn State.measurements_of(self, _reader: User, measure_id: Int) -> List<(Text, Measurement)> {
  claim every (id, measurement) in result { @measurement_at(measure_id, id) == measurement }
  claim every id: Text {
    if @measurement_at(measure_id, id) is some(it) { result.has((id, it)) }
  }

  claim every i in 1..result.size { result[i - 1].1.date <= result[i].1.date }

  @find_measurements(measure_id).sorted_by(((_, measurement)) => measurement.date)
}

// Those that haven't been withdrawn, in order of date.
pub fn State.figures_of(self, _reader: User, measure_id: Int) -> List<Point> {
  @find_figures(measure_id)
}

// What a limit is held against, in order of date: its measure's figures, or their totals since the
// adoption.
pub fn State.points_for(self, _reader: User, limit: Condition, adopted_on: Date) -> List<Point> {
  @find_points(limit, adopted_on)
}

// The measurements that this figure would repeat, each with its id.
pub fn State.repeats_of(
  self,
  _reader: User,
  measure_id: Int,
  date: Date,
  value: Value,
) -> List<(Text, Measurement)> {
  @find_repeats(measure_id, date, value)
}

// What a mail tells a dissenter: which limit has been crossed, and by what.
pub data News { title: Text, measure: Measure, limit: Condition, crossing: Point }

// Gives the latest crossing of the first limit that has one. These two take no `User`, since
// they're for the job that sends mail, and main.stet lets nothing else call them.
pub fn State.news_of(self, id: Int) -> News? {
  claim (result is not none) == @is_reopenable(id)
  claim if result is some(it) { @is_true_news(id, it) }

  decision = try @decisions.get(id)
  :adopted(day) = decision.status else return none
  accepted = @limits.all().under(id).to_list()
  prove every (key, limit) in accepted { key.0 == id and @limit_at(key) == limit.condition }
  for (_, Limit { condition: limit }) in accepted {
    crossing = @find_crossing(limit, day) else continue
    measure = @measures.get(limit.measure_id) else panic("a limit's measure exists")
    return News { title: decision.proposal.title, measure, limit, crossing }
  }

  none
}

pub fn State.still_crosses(self, id: Int, news: News) -> Bool {
  claim if result { @crosses_now(id, news.limit, news.crossing) }

  some(:adopted(day)) = @decisions.get(id)?.status else return false
  news.limit.judge(day, news.crossing) is :crossed
    and @find_points(news.limit, day).has(news.crossing)
}

fn State.find_crossing(self, limit: Condition, adopted_on: Date) -> Point? {
  claim (result is not none) == @is_crossed(limit, adopted_on)
  claim if result is some(it) {
    @is_true_point(limit, adopted_on, it) and @is_crossed_by(limit, adopted_on, it.id)
  }

  @find_points(limit, adopted_on).last_where(point => limit.judge(adopted_on, point) is :crossed)
}

fn State.find_decision(self, id: Int) -> Decision {
  @decisions.get(id) else fail calls.not_found("There's no such decision.")
}

fn State.find_ballots(self, id: Int, vote: Int) -> List<(BallotKey, Ballot)> {
  spec in_vote = @ballots.entries().filter(((key, _)) => key.0 == id and key.1 == vote)
  claim identical(result, in_vote)

  rows = @ballots.all().under((id, vote)).to_list()

  // The two lists have the same rows, and both are in the order of their keys.
  prove every row in rows {
    @ballots.entries().has(row) and row.0.0 == id and row.0.1 == vote
  }

  prove every row in rows { in_vote.has(row) }
  prove every row in in_vote { rows.has(row) }
  proof same_members_sorted(rows, in_vote, (a, b) => a.0 < b.0)
  rows
}

const days_to_wait = 3

fn State.find_wait(self, id: Int, now: Moment) -> Wait? {
  // The rules call this too, so only these claims would notice a mistake in it.
  claim (result is not none) == @is_waiting(id, now)
  claim if result is some(it) { it.ends_on == @end_of_wait(id) }
  claim if result is some(it) {
    every user_id: Text { it.voter_ids.has(user_id) == @is_awaited(id, user_id) }
  }

  decision = try @decisions.get(id)
  reopening = try @reopenings.get((id, decision.vote))
  ends_on = calendar.day_of(reopening.at).plus_days(days_to_wait) else panic("it's the year 10000")
  if decision.status is not :voting or calendar.day_of(now) >= ends_on { return none }

  voter_ids = @find_awaited(id, decision.vote)
  if voter_ids.is_empty() { return none }
  prove @is_awaited(id, voter_ids[0])
  Wait { voter_ids: Set.of(voter_ids), ends_on }
}

// Someone is listed once for each earlier ballot of theirs.
fn State.find_awaited(self, id: Int, vote: Int) -> List<Text> {
  proved require vote == @latest_vote(id)
  claim every user_id: Text { result.has(user_id) == @is_awaited(id, user_id) }

  keys = @ballots.all().under(id).keys()
  prove every key: BallotKey {
    keys.has(key) == (key.0 == id and @choice_at(key) is not none)
  }

  earlier_voters = keys.filter(key => 1 <= key.1 < vote).map(key => key.2)
  prove every user_id: Text {
    earlier_voters.has(user_id)
      == any earlier in 1..vote { @choice_at((id, earlier, user_id)) is not none }
  }

  earlier_voters.filter(it => not @ballots.has((id, vote, it)))
}

fn State.find_measure(self, id: Int) -> Measure {
  @measures.get(id) else fail calls.not_found("There's no such measure.")
}

fn State.find_measurements(self, measure_id: Int) -> List<(Text, Measurement)> {
  claim every (id, measurement) in result { @measurement_at(measure_id, id) == measurement }
  claim every id: Text {
    if @measurement_at(measure_id, id) is some(it) { result.has((id, it)) }
  }

  @measurements.all().under(measure_id).map(row => (row.key().1, row.value()))
}

fn State.find_figures(self, measure_id: Int) -> List<Point> {
  claim every point in result {
    point.period is none and @has_figure(measure_id, point.id, point.date, point.value)
  }

  claim every id: Text {
    if @measurement_at(measure_id, id) is some(it) and it.withdrawal is none {
      result.has(Point { id, date: it.date, value: it.value })
    }
  }

  claim totals.are_in_order(result)
  claim every first: Int {
    every last: Int {
      totals.sum_of(result, first, last) == @sum_between(measure_id, first, last)
    }
  }

  rows = @find_rows(measure_id)
  counted = rows.filter(((_, it)) => it.withdrawal is none)
  figures = counted.map(((key, it)) => Point { id: key.1, date: it.date, value: it.value })

  figures.sorted_by(it => it.date.day_number())
}

fn State.find_rows(self, measure_id: Int) -> List<((Int, Text), Measurement)> {
  spec of_measure = @measurements.entries().filter(((key, _)) => key.0 == measure_id)
  claim identical(result, of_measure)
  claim every (key, it) in result {
    key.0 == measure_id and @measurement_at(measure_id, key.1) == it
  }

  claim every id: Text {
    if @measurement_at(measure_id, id) is some(it) { result.has(((measure_id, id), it)) }
  }

  rows = @measurements.all().under(measure_id).to_list()

  // The two lists have the same rows, and both are in the order of their keys.
  prove every row in rows { @measurements.entries().has(row) and row.0.0 == measure_id }
  prove every row in rows { of_measure.has(row) }
  prove every row in of_measure { rows.has(row) }
  proof same_members_sorted(rows, of_measure, (a, b) => a.0 < b.0)
  rows
}

fn State.find_totals(self, measure_id: Int, days: Days, adopted_on: Date) -> List<Point> {
  claim every total in result { @is_true_total(measure_id, days, adopted_on, total) }
  claim every id: Text {
    if @measurement_at(measure_id, id) is some(it)
        and it.date > adopted_on
        and @is_measured_on(measure_id, it.date.day_number()) {
      any total in result { total.date == it.date }
    }
  }

  figures = @find_figures(measure_id)
  found = totals_of(figures, days, after: adopted_on)
  prove every day: Int {
    totals.has_figure_on(figures, day) == @is_measured_on(measure_id, day)
  }

  found
}

// A true point is judged to cross a limit exactly when the saved rows say that it does.
proof fn State.judging_is_right(self, limit: Condition, adopted_on: Date, point: Point) {
  require @is_true_point(limit, adopted_on, point)
  claim (limit.judge(adopted_on, point) is :crossed) == @is_crossed_by(limit, adopted_on, point.id)

  :total(days) = limit.kind else return
  @all_days_are_counted(
    limit.measure_id,
    first_day_of(days, adopted_on, point.date),
    point.date.day_number(),
  )
}

proof fn State.all_days_are_counted(self, measure_id: Int, first: Int, last: Int) {
  spec measured = range_list(first, last + 1).count(day => @is_measured_on(measure_id, day))

  decreases last + 1 - first

  claim measured <= max(0, last + 1 - first)
  claim (measured == max(0, last + 1 - first))
    == every day in first..=last { @is_measured_on(measure_id, day) }

  if first <= last { @all_days_are_counted(measure_id, first, last - 1) }
}

fn State.find_points(self, limit: Condition, adopted_on: Date) -> List<Point> {
  claim every point in result { @is_true_point(limit, adopted_on, point) }
  claim every point in result {
    (limit.judge(adopted_on, point) is :crossed) == @is_crossed_by(limit, adopted_on, point.id)
  } by {
    @judging_is_right(limit, adopted_on, point)
  }

  claim every id: Text {
    if @is_crossed_by(limit, adopted_on, id) {
      any point in result { @is_crossed_by(limit, adopted_on, point.id) }
    }
  }

  match limit.kind {
    :single => @find_figures(limit.measure_id)
    :total(days) => @find_totals(limit.measure_id, days, adopted_on)
  }
}

// The total that `grounds` name, as it stands. It's none if their limit is on single figures, or if
// no figure counts on that day.
fn State.find_total(self, id: Int, grounds: Grounds) -> Point? {
  // The rules call this too, so only these claims would notice a mistake in it.
  claim if result is not none or @is_crossing(id, grounds) { @is_total_of(id, grounds, result) }
  claim if result is some(total)
      and @status_of(id) is some(:adopted(day))
      and @limit_at((id, grounds.vote, grounds.dissenter_id)) is some(it) {
    (it.judge(day, total) is :crossed) == @is_crossing(id, grounds)
  }

  some(:adopted(adopted_on)) = @decisions.get(id)?.status else return none
  limit = try @limits.get((id, grounds.vote, grounds.dissenter_id))?.condition
  :total(days) = limit.kind else return none
  date = try @measurements.get((limit.measure_id, grounds.measurement_id))?.date
  found = try @find_totals(limit.measure_id, days, adopted_on).first_where(it => it.date == date)
  proof @judging_is_right(limit, adopted_on, found)
  found
}

fn State.find_repeats(
  self,
  measure_id: Int,
  date: Date,
  value: Value,
) -> List<(Text, Measurement)> {
  @find_measurements(measure_id)
    .filter(((_, it)) => it.date == date and it.value == value and it.withdrawal is none)
}

fn State.find_evidence(self, id: Int, grounds: Grounds) -> (Condition, Measurement) {
  condition = @limits.get((id, grounds.vote, grounds.dissenter_id))?.condition
    else fail calls.invalid("That isn't one of this decision's accepted limits.")
  measurement = @measurements.get((condition.measure_id, grounds.measurement_id))
    else fail calls.invalid("That isn't a measurement of what this limit is about.")
  (condition, measurement)
}

// ## Acting
// Each refusal says why someone may not do a thing, or is none if they may. Queries ask these too,
// so the page offers only what the server would allow.

// An admin can do all that a lead can.
pub fn is_lead(rank: Int) -> Bool { rank >= Role.lead.rank() }

pub fn closing_refusal(rank: Int) -> Str? {
  if is_lead(rank) { none } else { "Only a lead can close a vote." }
}

pub fn State.reopening_refusal(self, accounts: Members, id: Int, user_id: Str) -> Str? {
  // The rules call this too, so only this claim would notice a mistake in it.
  claim (result is none) == @is_entitled(accounts, id, user_id)

  if @has_dissented(id, user_id) { return none }
  for dissenter_id in @find_dissenters(id) {
    if accounts.get(dissenter_id)?.disabled == false {
      return "Only someone who voted against this decision can reopen it."
    }
  }

  none
}

fn State.has_dissented(self, id: Int, user_id: Str) -> Bool {
  claim result == any vote in 1..=(@decisions.row(id)?.vote else 0) {
    @ballots.row((id, vote, user_id))?.choice.stance == :against
  }

  decision = @decisions.get(id) else return false
  for vote in 1..=decision.vote {
    if @ballots.get((id, vote, user_id))?.choice.stance == :against { return true }
  }

  false
}

pub fn State.rewording_refusal(self, id: Int, decision: Decision, user_id: Str) -> Str? {
  // The rules call this too, so only this claim would notice a mistake in it.
  claim (result is none)
    == (decision.author_id == user_id
      and decision.status is :voting
      and @ballots.count_under(id) == 0)

  if decision.author_id != user_id { return "Only its author can reword a proposal." }
  if decision.status is not :voting or @ballots.count_under(id) > 0 {
    return "This can't be reworded, since it has already been voted on."
  }

  none
}

pub fn State.is_name_taken(self, name: Str, other_than: Str) -> Bool {
  // The rules call this too, so only this claim would notice a mistake in it.
  claim result == any id: Text {
    id != other_than and @names.row(id) is some(other) and key_of(other) == key_of(name)
  }

  wanted = key_of(name)
  everyone = @names.all().to_list()
  prove every (id, other) in everyone { @names.row(id) is some(it) and identical(it, other) }
  everyone.any(((id, other)) => id != other_than and key_of(other) == wanted)
}

pub fn correcting_refusal(rank: Int) -> Str? {
  if is_lead(rank) { none } else { "Only a lead can correct a measure." }
}

fn State.is_measure_name_taken(self, name: Str, other_than: Int) -> Bool {
  // The rules call this too, so only this claim would notice a mistake in it.
  claim result == @has_namesake(other_than, name)

  wanted = key_of(name)
  listed = @measures.all().to_list()
  prove every (id, other) in listed { @measures.row(id) is some(it) and identical(it, other) }
  listed.any(((id, other)) => id != other_than and key_of(other.name) == wanted)
}

// Whether a limit is on this measure, or the condition of any ballot, in an open vote or a closed
// one.
fn State.has_condition_on(self, measure_id: Int) -> Bool {
  // The rules call this too, so only this claim would notice a mistake in it.
  claim result == @is_named_by_a_condition(measure_id)

  @limits.all().values().any(it => it.condition.measure_id == measure_id)
    or @ballots.all().values().any(it => it.choice.condition?.measure_id == measure_id)
}

// A lead gets no exception, since hiding a measurement would be a way round a limit.
pub fn withdrawing_refusal(measurement: Measurement, user_id: Str) -> Str? {
  if measurement.recorder_id != user_id {
    return "Only the person who typed in a measurement can withdraw it."
  }

  if measurement.withdrawal is not none { "That has already been withdrawn." } else { none }
}

fn refuse_if(refusal: Str?) {
  if refusal is some(reason) { fail calls.forbidden(reason) }
}
