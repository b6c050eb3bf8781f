// Who may see and do what. Queries and mutations don't test the caller themselves.
part of state

// ## Reading
// The whole team sees the same rows. Each of these takes a `User`, which only a signed-in request
// has, so a query that's open to visitors can't show any.

// Gives the newest first, each with its number.
pub fn State.all_decisions(self, _reader: User) -> List<(Int, Decision)> {
  @decisions.all().reversed().to_list()
}

// ## Acting

// An admin can do all that a lead can.
pub fn is_lead(rank: Int) -> Bool { rank >= Role.lead.rank() }
