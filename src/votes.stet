// The votes on a decision.
import calls { Edit, Seen }
import server/backend { Tx, User }
import ../share/conditions { Condition }
import ../share/tally { Stance, Tally }
import ./account { name_of }
import ./records { Ballot, Choice, Decision, Measure, Proposal }
import ./state { State }

// What a voter is asked. A ballot comes with this, so that one from a screen that's out of date
// can't land on other words, or in a later vote.
pub data Question { id: Int, vote: Int, proposal: Proposal }

pub data NamedCondition { condition: Condition, measure: Text, unit: Text }

pub data ShownBallot {
  key voter_id: Text,
  voter: Text,
  stance: Stance,
  reason: Text,
  named: NamedCondition?,
}

pub data ShownVote { key number: Int, tally: Tally, ballots: List<ShownBallot> }

pub fn question(id: Int, decision: Decision) -> Question {
  Question { id, vote: decision.vote, proposal: decision.proposal }
}

pub fn shown_vote(user: User, db: State, id: Int, number: Int) -> ShownVote {
  cast_ballots = db.ballots_in(user, id, number)
  ballots = cast_ballots.map(((voter_id, ballot)) => shown_ballot(user, db, voter_id, ballot))
  ShownVote {
    number,
    tally: tally.count(ballots.map(ballot => ballot.stance)),
    ballots: ballots.sorted_by(ballot => ballot.voter[..]),
  }
}

fn shown_ballot(user: User, db: State, voter_id: Str, ballot: Ballot) -> ShownBallot {
  Choice { stance, reason, condition } = ballot.choice
  named = condition.map(it => named_condition(user, db, it))
  ShownBallot { voter_id, voter: name_of(db, voter_id), stance, reason, named }
}

pub fn named_condition(user: User, db: State, condition: Condition) -> NamedCondition {
  Measure { name, unit } = db.measure(user, condition.measure_id)
  NamedCondition { condition, measure: name, unit }
}

// `change` begins from none for someone who hasn't voted yet.
export mutation cast(
  user: User,
  edit db: State,
  edit tx: Tx,
  seen: Seen<Question>,
  change: Edit<Choice?>,
) -> Choice? {
  id = seen.value.id
  decision = db.decision(user, id)
  seen.check_unchanged(question(id, decision))
  choice = change.over(db.own_choice(user, id, decision.vote))
    else fail calls.invalid("Choose for or against.")
  db.cast(tx, id, choice)
  choice
}
