// The rules that every change has to follow, whichever mutation or job makes it. Each is checked on
// every write, and `stet prove` shows that nothing in the program can break those with a
// `proved require`.
part of state

pub State is saved_state.Stored {
  keeps_members = true
  keeps_jobs = true
  staff_role = Role.lead.rank()  // The lowest rank for an export that takes `Staff`.

  fn rules(before: State, after: State, edit tx: Tx) {
    // A new table won't compile until it's listed here.
    State { names, decisions, ballots, verdicts, limits, reopenings, measures, measurements } =
      after

    only_own_name = names.all_changes(before.names, (id, _, _) => id == tx.user_id)
    tx.guard_rule("only a lead can set someone else's name", only_own_name or is_lead(tx.role))

    has_true_author = decisions.all_changes(before.decisions, (_, old_row, new_row) => {
      decision = new_row else return false
      decision.author_id == (old_row?.author_id else tx.user_id)
    })

    kept_authors =
      tx.keeps_rule("a decision is in its author's name, and is never deleted", has_true_author)
    proved require kept_authors

    wording_stays = decisions.all_changes(before.decisions, (id, old_row, new_row) => {
      was = old_row else return true
      new_row?.proposal == was.proposal or before.rewording_refusal(id, was, tx.user_id) is none
    })

    kept_wording =
      tx.keeps_rule("only its author rewords a proposal, before any vote", wording_stays)
    proved require kept_wording

    own_open_ballots = ballots.all_changes(before.ballots, ((id, vote, voter_id), _, _) => {
      voter_id == tx.user_id and before.is_open(id, vote) and after.is_open(id, vote)
    })

    kept_ballots =
      tx.keeps_rule("only its voter changes a ballot, while its vote is open", own_open_ballots)
    proved require kept_ballots

    moves_fairly = decisions.all_changes(before.decisions, (id, old_row, new_row) => {
      decision = new_row else return false
      was = old_row else return decision.vote == 1 and decision.status is :voting
      before.is_fair_step(tx, id, was, decision)
    })

    kept_steps =
      tx.keeps_rule("only a lead closes a vote, and adopts only with a majority", moves_fairly)
    proved require kept_steps

    true_verdicts = verdicts.all_changes(before.verdicts, ((id, vote), old_row, new_row) => {
      verdict = new_row else return false
      old_row is none
        and verdict.lead_id == tx.user_id
        and before.is_open(id, vote)
        and not after.is_open(id, vote)
        and verdict.is_adopted == after.is_adopted(id)
    })

    kept_verdicts =
      tx.keeps_rule("a verdict says how its vote closed, and never changes", true_verdicts)
    proved require kept_verdicts

    limits_stay = limits.all_old_rows(before.limits, _ => false)
    kept_limits = tx.keeps_rule("nobody can move or remove an accepted limit", limits_stay)
    proved require kept_limits

    are_as_written = limits.all_changes(
      before.limits,
      ((id, vote, dissenter_id), old_row, new_row) => {
        if old_row is not none { return true }
        before.ballots.get((id, vote, dissenter_id))?.choice.condition == new_row?.condition
          and before.is_open(id, vote)
          and after.is_adopted(id)
      },
    )
    kept_conditions =
      tx.keeps_rule("a limit is accepted at an adoption, as its dissenter wrote it", are_as_written)
    proved require kept_conditions

    reopens_fairly = decisions.all_changes(before.decisions, (id, old_row, new_row) => {
      (some(was), some(decision)) = (old_row, new_row) else return true
      decision.vote == was.vote
        or (decision.vote == was.vote + 1
          and decision.status is :voting
          and before.has_dissented(id, tx.user_id)
          and reopenings.get((id, decision.vote)) is some(reopening)
          and before.are_good_grounds(id, reopening.grounds))
    })

    kept_grounds = tx.keeps_rule("a new vote takes a dissenter and a crossed limit", reopens_fairly)
    proved require kept_grounds

    true_reopenings = reopenings.all_changes(before.reopenings, ((id, vote), old_row, new_row) => {
      old_row is none
        and new_row?.reopener_id == tx.user_id
        and before.is_adopted(id)
        and after.is_open(id, vote)
    })

    kept_reopenings =
      tx.keeps_rule("a reopening says who did it, and never changes", true_reopenings)
    proved require kept_reopenings

    // To rename a measure or change its unit would move every limit that's set on it.
    measures_stay = measures.all_old_rows(before.measures, _ => false)
    kept_measures = tx.keeps_rule("a measure is never changed or removed", measures_stay)
    proved require kept_measures

    are_honest = measurements.all_changes(before.measurements, (_, old_row, new_row) => {
      is_fair_entry(old_row, new_row, tx.user_id, calendar.day_of(tx.now))
    })

    kept_measurements = tx.keeps_rule(
      "a measurement isn't from the future, and only its recorder can withdraw it",
      are_honest,
    )
    proved require kept_measurements
  }
}

fn State.is_open(self, id: Int, vote: Int) -> Bool {
  @decisions.get(id) is some(decision) and decision.status is :voting and decision.vote == vote
}

fn State.is_adopted(self, id: Int) -> Bool { @decisions.get(id)?.status is some(:adopted(_)) }

// Whether a decision may go from one status to another, in the State that it starts from.
fn State.is_fair_step(self, tx: Tx, id: Int, was: Decision, decision: Decision) -> Bool {
  if decision.vote != was.vote { return true }  // A new vote has a rule of its own.
  match (was.status, decision.status) {
    (:voting, :adopted(day)) =>
      is_lead(tx.role) and @tally(id, was.vote).is_carried() and day == calendar.day_of(tx.now)
    (:voting, :dropped) => is_lead(tx.role)
    else => decision.status == was.status
  }
}

// Whether a decision is in force, and a measurement dated after its adoption strictly crosses one
// of its limits. This doesn't call `Condition.judge`, so that one slip can't change both.
fn State.are_good_grounds(self, id: Int, grounds: Grounds) -> Bool {
  some(:adopted(adopted_on)) = @decisions.get(id)?.status else return false
  limit = @limits.get((id, grounds.vote, grounds.dissenter_id)) else return false
  measurement =
    @measurements.get((limit.condition.measure_id, grounds.measurement_id)) else return false
  is_past_limit = match limit.condition.direction {
    :above => measurement.value > limit.condition.threshold
    :below => measurement.value < limit.condition.threshold
  }

  is_past_limit and measurement.date > adopted_on and measurement.withdrawal is none
}

// A measurement is added in the caller's name, and all that can happen to it then is that they
// withdraw it.
fn is_fair_entry(old_row: Measurement?, new_row: Measurement?, user_id: Str, today: Date) -> Bool {
  entry = new_row else return false
  is_allowed = match old_row {
    none => entry.date <= today
    some(was) => was.withdrawal is none and was == Measurement { ..entry, withdrawal: none }
  }

  is_allowed and entry.recorder_id == user_id
}
