// The votes on a decision.
import calls { Edit, Seen }
import time { Date }
import server/backend { Now, Tx, User }
import ../share/conditions { Condition, measure_has_changed }
import ../share/points { Point }
import ../share/tally { Stance, Tally }
import ./account { name_of }
import ./calendar
import ./records { Choice, Decision, Measure, Proposal, Remark, Reopening }
import ./state { State }

// What a voter is asked. A ballot comes with this, so that one from a screen that's out of date
// can't land on other words, or in a later vote.
pub data Question { id: Int, vote: Int, proposal: Proposal }

pub data NamedCondition { condition: Condition, measure: Text, unit: Text }

pub data ShownBallot {
  key voter_id: Text,
  voter: Text,
  stance: Stance,
  reason: Text,
  named: NamedCondition?,
  is_accepted: Bool,
}

pub data ShownVerdict { is_adopted: Bool, lead: Text, day: Date, note: Text }

pub data ShownReopening {
  reopener: Text,
  day: Date,
  note: Text,
  limit: NamedCondition,
  evidence: Point,
  is_withdrawn: Bool,
}

// `reopening` is none for the first vote, and `verdict` is none while it's open.
pub data ShownVote {
  key number: Int,
  reopening: ShownReopening?,
  tally: Tally,
  ballots: List<ShownBallot>,
  verdict: ShownVerdict?,
}

// All that a lead goes by in closing a vote. If a ballot has changed since they saw it, they're
// asked to look again, so they never accept a limit unread.
pub data Standing { question: Question, ballots: List<ShownBallot> }

pub fn question(id: Int, decision: Decision) -> Question {
  Question { id, vote: decision.vote, proposal: decision.proposal }
}

spec fn is_current(db: State, asked: Question) -> Bool {
  db.latest_vote(asked.id) == asked.vote and db.proposal_of(asked.id) == asked.proposal
}

spec fn is_as_seen(db: State, condition: Condition?, seen: Measure?) -> Bool {
  if condition is some(named) { seen is some(it) and db.measure_at(named.measure_id) == it }
}

// Whether a lead's screen has the vote and the ballots that they'd be shown now.
spec fn is_up_to_date(user: User, db: State, seen: Standing) -> Bool {
  is_current(db, seen.question)
    and shown_ballots(user, db, seen.question.id, seen.question.vote) returns shown
    and shown == seen.ballots
}

pub fn shown_vote(user: User, db: State, id: Int, number: Int) -> ShownVote {
  claim if db.is_sound() { succeeds }

  // The page goes by this count in offering Adopt.
  claim if succeeds {
    result.number == number and db.is_tally_of(id, number, result.tally)
  }

  ballots = shown_ballots(user, db, id, number)
  verdict = db.verdict(user, id, number).map(saved => ShownVerdict {
    is_adopted: saved.is_adopted,
    lead: name_of(db, saved.lead_id),
    day: calendar.day_of(saved.at),
    note: saved.note,
  })

  ShownVote {
    number,
    reopening: db.reopening(user, id, number).map(saved => shown_reopening(user, db, id, saved)),
    tally: tally.count(ballots.map(ballot => ballot.stance)),
    ballots,
    verdict,
  }
}

fn shown_reopening(user: User, db: State, id: Int, reopening: Reopening) -> ShownReopening {
  (limit, measurement) = db.evidence_for(user, id, reopening.grounds)
  ShownReopening {
    reopener: name_of(db, reopening.reopener_id),
    day: calendar.day_of(reopening.at),
    note: reopening.note,
    limit: named_condition(user, db, limit),
    evidence: reopening.total else measurement.as_point(reopening.grounds.measurement_id),
    is_withdrawn: reopening.total is none and measurement.withdrawal is not none,
  }
}

// Gives them in order of name.
fn shown_ballots(user: User, db: State, id: Int, vote: Int) -> List<ShownBallot> {
  claim if db.is_sound() { succeeds }
  claim if succeeds {
    every voter_id: Text {
      if db.choice_at((id, vote, voter_id)) is some(choice) {
        shows_condition(result, voter_id, choice.condition)
      }
    }
  }

  limits = db.limits_on(user, id)
  ballots = db.ballots_in(user, id, vote).map(((voter_id, ballot)) => ShownBallot {
    voter_id,
    voter: name_of(db, voter_id),
    stance: ballot.choice.stance,
    reason: ballot.choice.reason,
    named: ballot.choice.condition.map(condition => named_condition(user, db, condition)),
    is_accepted: limits.any(((key, _)) => key == (id, vote, voter_id)),
  })

  ballots.sorted_by(ballot => ballot.voter[..])
}

spec fn shows_condition(ballots: [ShownBallot], voter_id: Text, condition: Condition?) -> Bool {
  any shown in ballots {
    shown.voter_id == voter_id and shown.named?.condition == condition
  }
}

pub fn named_condition(user: User, db: State, condition: Condition) -> NamedCondition {
  Measure { name, unit } = db.measure(user, condition.measure_id)
  NamedCondition { condition, measure: name, unit }
}

// `names` is in alphabetical order.
pub data ShownWait { names: List<Text>, ends_on: Date }

// It's none unless a decision's vote is waiting. A page asks any query that takes `now` again every
// two seconds, so this isn't part of the much larger `decisions.one`.
export query waiting(user: User, db: State, now: Now, id: Int) -> ShownWait? {
  claim succeeds and (result is not none) == db.is_waiting(id, now)
  claim if succeeds and result is some(it) { it.ends_on == db.end_of_wait(id) }

  found = try db.wait_on(user, id, now)
  var names = List<Text>()
  for voter_id in found.voter_ids { names.push(name_of(db, voter_id)) }
  ShownWait { names: names.sorted(), ends_on: found.ends_on }
}

// `change` begins from none for someone who hasn't voted yet. `measure` is the condition's measure
// as its voter saw it, since a correction could otherwise turn their 100 MWh into 100 kWh.
// allow(mass-assignment): `measure` is only compared.
export mutation cast(
  user: User,
  edit db: State,
  edit tx: Tx,
  seen: Seen<Question>,
  change: Edit<Choice?>,
  // allow(unchecked-edit): a ballot with a condition is refused without this.
  measure: Seen<Measure?> = Seen.of(none),
) -> Choice? {
  spec asked = seen.value
  claim if change.over((old db).choice_at((asked.id, asked.vote, user.id))) returns some(sent) {
    // A ballot is saved as it was sent, and only in the vote and on the words that its voter saw.
    succeeds
        == (is_current(old db, asked)
          and is_as_seen(old db, sent.condition, measure.value)
          and old db.may_cast(asked.id, sent))
      and if succeeds { db.choice_at((asked.id, asked.vote, tx.user_id)) == sent }
  }

  id = seen.value.id
  decision = db.decision(user, id)
  seen.check_unchanged(question(id, decision))
  choice = change.over(db.own_choice(user, id, decision.vote))
    else fail calls.invalid("Choose for or against.")
  if choice.condition is some(condition) {
    saved = db.measure(user, condition.measure_id)
    if measure.value is none {
      fail calls.invalid(
        "This doesn't say which name and unit your condition was written in. Reload the page, and enter it again."
      )
    }

    measure.check_unchanged(saved, message: measure_has_changed)
  }

  db.cast(tx, id, choice)
  choice
}

export mutation adopt(
  user: User,
  edit db: State,
  edit tx: Tx,
  seen: Seen<Standing>,
  accepted: Set<Text>,
  note: Remark,
) {
  spec id = seen.value.question.id
  claim succeeds
    == (is_up_to_date(user, old db, seen.value) and old db.may_adopt(tx.role, tx.now, id, accepted))
  claim if succeeds { db.status_of(id) == :adopted(calendar.day_of(tx.now)) }
  claim if succeeds { db.has_added_limits(old db, id, accepted) }

  // The lead is never bound by a limit that they haven't read.
  claim if succeeds {
    every dissenter_id in accepted {
      limit = db.limit_at((id, seen.value.question.vote, dissenter_id))
      shows_condition(seen.value.ballots, dissenter_id, limit)
    }
  }

  check_current(user, db, seen)
  db.adopt(tx, seen.value.question.id, accepted, note)
}

export mutation drop_decision(
  user: User,
  edit db: State,
  edit tx: Tx,
  seen: Seen<Standing>,
  note: Remark,
) {
  spec id = seen.value.question.id
  claim succeeds
    == (is_up_to_date(user, old db, seen.value) and old db.may_drop(tx.role, tx.now, id))
  claim if succeeds { db.status_of(id) == :dropped }

  check_current(user, db, seen)
  db.drop_decision(tx, seen.value.question.id, note)
}

fn check_current(user: User, db: State, seen: Seen<Standing>) {
  claim if is_up_to_date(user, db, seen.value) { succeeds }
  claim if succeeds and db.status_of(seen.value.question.id) == :voting {
    is_up_to_date(user, db, seen.value)
  }

  id = seen.value.question.id
  decision = db.decision(user, id)
  if decision.status is not :voting { return }  // The change refuses this, in plainer words.
  ballots = shown_ballots(user, db, id, decision.vote)
  seen.check_unchanged(
    Standing { question: question(id, decision), ballots },
    message: "The vote has changed since you saw it. Look at it again before you close it.",
  )
}
