// What the team's words mean, in terms of the saved rows alone. Claims hold the code to these, so
// don't have them call the code that they judge, or one slip would change both.
part of state

// How many ballots in one of a decision's votes take this side.
pub spec fn State.ballots_cast(self, id: Int, vote: Int, stance: Stance) -> Int {
  @ballots.entries().count(((key, ballot)) => {
    key.0 == id and key.1 == vote and ballot.choice.stance == stance
  })
}
