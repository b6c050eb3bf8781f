// What the team's words mean, in terms of the saved rows alone. Claims hold the code to these, so
// don't have them call the code that they judge, or one slip would change both.
part of state

// How many ballots in one of a decision's votes take this side.
pub spec fn State.ballots_cast(self, id: Int, vote: Int, stance: Stance) -> Int {
  @ballots.entries().count(((key, ballot)) => {
    key.0 == id and key.1 == vote and ballot.choice.stance == stance
  })
}

// The number of a decision's vote that's open, or that was closed last.
pub spec fn State.latest_vote(self, id: Int) -> Int { @decisions.row(id)?.vote else 0 }

pub spec fn State.status_of(self, id: Int) -> Status? { @decisions.row(id)?.status }

pub spec fn State.choice_at(self, key: BallotKey) -> Choice? { @ballots.row(key)?.choice }

pub spec fn State.limit_at(self, key: BallotKey) -> Condition? { @limits.row(key)?.condition }

// The conditions of these dissenters in a decision's open vote have all become limits, and the
// limits are otherwise as they were.
pub spec fn State.has_added_limits(self, was: State, id: Int, accepted: Set<Text>) -> Bool {
  every key: BallotKey {
    is_accepted = key.0 == id and key.1 == was.latest_vote(id) and accepted.has(key.2)
    @limit_at(key) == if is_accepted { was.choice_at(key)?.condition } else { was.limit_at(key) }
  }
}

// ## Valid requests
// The rules would all hold on a server that refused everything, so these say what it has to accept.

pub spec fn State.may_close(self, rank: Int, id: Int) -> Bool {
  rank >= Role.lead.rank() and @status_of(id) == :voting
}

pub spec fn State.may_adopt(self, rank: Int, id: Int, accepted: Set<Text>) -> Bool {
  vote = @latest_vote(id)
  @may_close(rank, id)
    and @ballots_cast(id, vote, :in_favor) > @ballots_cast(id, vote, :against)
    and every dissenter_id in accepted {
      @choice_at((id, vote, dissenter_id))?.condition is not none
    }
}
