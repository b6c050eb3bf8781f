// What the team's words mean, in terms of the saved rows alone. Claims hold the code to these, so
// don't have them call the code that they judge, or one slip would change both.
part of state

// How many ballots in one of a decision's votes take this side.
pub spec fn State.ballots_cast(self, id: Int, vote: Int, stance: Stance) -> Int {
  @ballots.entries().count(((key, ballot)) => {
    key.0 == id and key.1 == vote and ballot.choice.stance == stance
  })
}

pub spec fn State.is_tally_of(self, id: Int, vote: Int, counted: Tally) -> Bool {
  counted.in_favor == @ballots_cast(id, vote, :in_favor)
    and counted.against == @ballots_cast(id, vote, :against)
}

pub spec fn State.decision_at(self, id: Int) -> Decision? { @decisions.row(id) }

// The number of a decision's vote that's open, or that was closed last.
pub spec fn State.latest_vote(self, id: Int) -> Int { @decisions.row(id)?.vote else 0 }

pub spec fn State.status_of(self, id: Int) -> Status? { @decisions.row(id)?.status }

pub spec fn State.proposal_of(self, id: Int) -> Proposal? { @decisions.row(id)?.proposal }

pub spec fn State.choice_at(self, key: BallotKey) -> Choice? { @ballots.row(key)?.choice }

pub spec fn State.limit_at(self, key: BallotKey) -> Condition? { @limits.row(key)?.condition }

pub spec fn State.reopening_at(self, id: Int, vote: Int) -> Reopening? {
  @reopenings.row((id, vote))
}

pub spec fn State.measure_at(self, id: Int) -> Measure? { @measures.row(id) }

pub spec fn State.measurement_at(self, measure_id: Int, id: Text) -> Measurement? {
  @measurements.row((measure_id, id))
}

// Whether this figure is saved under this id, and hasn't been withdrawn.
pub spec fn State.has_figure(
  self,
  measure_id: Int,
  id: Text,
  date: Date,
  value: Thousandths,
) -> Bool {
  @measurement_at(measure_id, id) is some(it)
    and it.date == date
    and it.value == value
    and it.withdrawal is none
}

// The conditions of these dissenters in a decision's open vote have all become limits, and the
// limits are otherwise as they were.
pub spec fn State.has_added_limits(self, was: State, id: Int, accepted: Set<Text>) -> Bool {
  every key: BallotKey {
    is_accepted = key.0 == id and key.1 == was.latest_vote(id) and accepted.has(key.2)
    @limit_at(key) == if is_accepted { was.choice_at(key)?.condition } else { was.limit_at(key) }
  }
}

// Nothing has changed but one measure's measurements.
pub spec fn State.differs_only_in_measure(self, was: State, measure_id: Int) -> Bool {
  identical(self, State { ..was, measurements: @measurements }) and every key: (Int, Text) {
    key.0 == measure_id or @measurements.row(key) == was.measurements.row(key)
  }
}

// ## Corrections

// Nothing has changed but one measure's name and unit.
pub spec fn State.differs_only_in_wording(self, was: State, measure_id: Int) -> Bool {
  identical(self, State { ..was, measures: @measures })
    and every id: Int { id == measure_id or @measure_at(id) == was.measure_at(id) }
}

spec fn State.has_namesake(self, measure_id: Int, name: Str) -> Bool {
  any id: Int {
    id != measure_id and @measure_at(id) is some(other) and key_of(other.name) == key_of(name)
  }
}

spec fn State.is_named_by_a_condition(self, measure_id: Int) -> Bool {
  any key: BallotKey {
    @limit_at(key)?.measure_id == measure_id or @choice_at(key)?.condition?.measure_id == measure_id
  }
}

// Whether a condition's measure has the very name and unit that it had.
pub spec fn State.means_the_same(self, was: State, condition: Condition) -> Bool {
  if was.measure_at(condition.measure_id) is some(earlier) {
    @measure_at(condition.measure_id) == earlier
  }
}

// ## Totals
// A day here is a date's number, and a sum counts thousandths.

// It goes over the table once, so no figure is added twice.
pub spec fn State.sum_between(self, measure_id: Int, first: Int, last: Int) -> Int {
  @measurements.entries().filter(((key, _)) => key.0 == measure_id).sum(((_, it)) => {
    counts = it.withdrawal is none and first <= it.date.day_number() <= last
    if counts { it.value.units } else { 0 }
  })
}

pub spec fn State.is_measured_on(self, measure_id: Int, day: Int) -> Bool {
  any id: Text {
    @measurement_at(measure_id, id) is some(it)
      and it.withdrawal is none
      and it.date.day_number() == day
  }
}

spec fn first_day_of(days: Days, adopted_on: Date, last: Date) -> Int {
  max(last.day_number() - days + 1, adopted_on.day_number() + 1)
}

spec fn State.is_true_total(
  self,
  measure_id: Int,
  days: Days,
  adopted_on: Date,
  total: Point,
) -> Bool {
  (first, last) = (first_day_of(days, adopted_on, total.date), total.date.day_number())
  total.date > adopted_on
    and @is_measured_on(measure_id, last)
    and @measurement_at(measure_id, total.id)?.date == total.date
    and total.value.units == @sum_between(measure_id, first, last)
    and total.period is some(period)
    and period.first.day_number() == first
    and period.days == days
    and period.days_measured
      == range_list(first, last + 1).count(day => @is_measured_on(measure_id, day))
}

// Whether this is a saved figure or a true total, whichever the limit is on.
pub spec fn State.is_true_point(self, limit: Condition, adopted_on: Date, point: Point) -> Bool {
  match limit.kind {
    :single =>
      point.period is none and @has_figure(limit.measure_id, point.id, point.date, point.value)
    :total(days) => @is_true_total(limit.measure_id, days, adopted_on, point)
  }
}

// ## Reopening

pub spec fn State.is_dissenter(self, id: Int, user_id: Text) -> Bool {
  any vote in 1..=@latest_vote(id) { @choice_at((id, vote, user_id))?.stance == :against }
}

pub spec fn is_on_team(accounts: Members, user_id: Text) -> Bool {
  accounts.get(user_id) is some(it) and not it.disabled
}

// Whether someone is among those who may reopen a decision, once there are grounds.
pub spec fn State.is_entitled(self, accounts: Members, id: Int, user_id: Text) -> Bool {
  @is_dissenter(id, user_id) or every other: Text {
    if @is_dissenter(id, other) { not is_on_team(accounts, other) }
  }
}

spec fn is_past(condition: Condition, units: Int) -> Bool {
  match condition.direction {
    :above => units > condition.threshold.units
    :below => units < condition.threshold.units
  }
}

// Whether a measurement is dated after this day, and a condition is strictly crossed by it or by
// its day's total, whichever the condition is on.
pub spec fn State.is_crossed_by(
  self,
  condition: Condition,
  adopted_on: Date,
  measurement_id: Text,
) -> Bool {
  @measurement_at(condition.measure_id, measurement_id) is some(it)
    and it.date > adopted_on
    and match condition.kind {
      :single => it.withdrawal is none and is_past(condition, it.value.units)
      :total(days) => @is_crossed_in_total(condition, days, adopted_on, it.date)
    }
}

spec fn State.is_crossed_in_total(
  self,
  condition: Condition,
  days: Days,
  adopted_on: Date,
  date: Date,
) -> Bool {
  (first, last) = (first_day_of(days, adopted_on, date), date.day_number())
  is_complete = first == last - days + 1
    and every day in first..=last { @is_measured_on(condition.measure_id, day) }
  @is_measured_on(condition.measure_id, last)
    and is_past(condition, @sum_between(condition.measure_id, first, last))
    and (condition.direction is :above or is_complete)
}

pub spec fn State.is_crossing(self, id: Int, grounds: Grounds) -> Bool {
  @status_of(id) is some(:adopted(day))
    and @limit_at((id, grounds.vote, grounds.dissenter_id)) is some(limit)
    and @is_crossed_by(limit, day, grounds.measurement_id)
}

// Whether this is the total that these grounds name, or is none and they name a single figure.
pub spec fn State.is_total_of(self, id: Int, grounds: Grounds, total: Point?) -> Bool {
  @status_of(id) is some(:adopted(day))
    and @limit_at((id, grounds.vote, grounds.dissenter_id)) is some(limit)
    and (total is none) == (limit.kind is :single)
    and if total is some(it) {
      @is_true_point(limit, day, it)
        and @measurement_at(limit.measure_id, grounds.measurement_id)?.date == it.date
    }
}

pub spec fn State.is_crossed(self, condition: Condition, adopted_on: Date) -> Bool {
  any measurement_id: Text { @is_crossed_by(condition, adopted_on, measurement_id) }
}

pub spec fn State.has_crossed_limit(self, id: Int, adopted_on: Date) -> Bool {
  any key: BallotKey {
    key.0 == id and @limit_at(key) is some(condition) and @is_crossed(condition, adopted_on)
  }
}

pub spec fn State.is_reopenable(self, id: Int) -> Bool {
  @status_of(id) is some(:adopted(day)) and @has_crossed_limit(id, day)
}

// Whether a limit on this measure is enough to make it so.
pub spec fn State.is_reopenable_by(self, id: Int, measure_id: Int) -> Bool {
  @status_of(id) is some(:adopted(day)) and any key: BallotKey {
    key.0 == id
      and @limit_at(key) is some(limit)
      and limit.measure_id == measure_id
      and @is_crossed(limit, day)
  }
}

// Whether this figure or total is true as things stand, and crosses this limit since the adoption.
spec fn State.crosses_now(self, id: Int, limit: Condition, point: Point) -> Bool {
  @status_of(id) is some(:adopted(day))
    and @is_true_point(limit, day, point)
    and @is_crossed_by(limit, day, point.id)
}

spec fn State.is_true_news(self, id: Int, news: News) -> Bool {
  @proposal_of(id)?.title == news.title
    and @measure_at(news.limit.measure_id) == news.measure
    and @crosses_now(id, news.limit, news.crossing)
    and any key: BallotKey { key.0 == id and @limit_at(key) == news.limit }
}

// Whether someone has a ballot in an earlier vote on a decision, and none in its latest.
pub spec fn State.is_awaited(self, id: Int, user_id: Text) -> Bool {
  @choice_at((id, @latest_vote(id), user_id)) is none
    and any vote in 1..@latest_vote(id) { @choice_at((id, vote, user_id)) is not none }
}

// The third day after the day of the reopening. It's none for a first vote.
pub spec fn State.end_of_wait(self, id: Int) -> Date? {
  reopening = try @reopenings.row((id, @latest_vote(id)))
  calendar.day_of(reopening.at).plus_days(3)
}

pub spec fn State.is_waiting(self, id: Int, now: Moment) -> Bool {
  @status_of(id) == :voting
    and @end_of_wait(id) is some(day)
    and calendar.day_of(now) < day
    and any user_id: Text { @is_awaited(id, user_id) }
}

// ## Valid requests
// The rules would all hold on a server that refused everything, so these say what it has to accept.

pub spec fn State.may_cast(self, id: Int, choice: Choice) -> Bool {
  @status_of(id) == :voting
    and if choice.condition is some(condition) { @measures.row(condition.measure_id) is not none }
}

pub spec fn State.may_close(self, rank: Int, now: Moment, id: Int) -> Bool {
  rank >= Role.lead.rank() and @status_of(id) == :voting and not @is_waiting(id, now)
}

pub spec fn State.may_drop(self, rank: Int, now: Moment, id: Int) -> Bool {
  vote = @latest_vote(id)
  @may_close(rank, now, id)
    and if vote > 1 {
      @ballots_cast(id, vote, :in_favor) <= @ballots_cast(id, vote, :against)
    }
}

pub spec fn State.may_adopt(self, rank: Int, now: Moment, id: Int, accepted: Set<Text>) -> Bool {
  vote = @latest_vote(id)
  @may_close(rank, now, id)
    and @ballots_cast(id, vote, :in_favor) > @ballots_cast(id, vote, :against)
    and every dissenter_id in accepted {
      @choice_at((id, vote, dissenter_id))?.condition is not none
    }
}

pub spec fn State.may_correct(self, rank: Int, id: Int, name: Str, unit: Str) -> Bool {
  was = @measure_at(id) else return false
  is_unchanged = name == was.name and unit == was.unit
  rank >= Role.lead.rank()
    and (is_unchanged or not (@has_namesake(id, name) or @is_named_by_a_condition(id)))
}

pub spec fn State.may_record(
  self,
  now: Moment,
  measure_id: Int,
  date: Date,
  value: Value,
  besides: Set<Text>,
) -> Bool {
  is_unconfirmed_repeat = any id: Text {
    @has_figure(measure_id, id, date, value) and not besides.has(id)
  }

  @measures.row(measure_id) is not none
    and date.year >= 1970
    and date <= calendar.day_of(now)
    and not is_unconfirmed_repeat
}

pub spec fn State.may_withdraw(
  self,
  user_id: Text,
  measure_id: Int,
  id: Text,
  reason: Remark,
) -> Bool {
  @measurement_at(measure_id, id) is some(it)
    and it.recorder_id == user_id
    and it.withdrawal is none
    and not reason.is_blank()
}

// reopening_lemmas.stet ties this to `is_reopenable`.
pub spec fn State.may_reopen(
  self,
  accounts: Members,
  user_id: Text,
  id: Int,
  grounds: Grounds,
) -> Bool {
  @is_entitled(accounts, id, user_id) and @is_crossing(id, grounds)
}
