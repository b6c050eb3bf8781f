// Putting a proposal to the team.
part of state

// Opens its first vote, and returns its number.
pub fn State.propose(edit self, tx: Tx, take proposal: Proposal) -> Int {
  claim succeeds and @is_open(result, 1) and @proposal_of(result) == old proposal

  id = @decisions.size() + 1
  @decisions.insert(id, Decision { proposal, author_id: tx.user_id, proposed_at: tx.now })
  id
}

pub fn State.reword(edit self, tx: Tx, id: Int, take proposal: Proposal) {
  claim succeeds
    == (old @decisions.row(id) is some(was) and old @rewording_refusal(id, was, tx.user_id) is none)
  claim if succeeds { @proposal_of(id) == old proposal }

  decision = @find_decision(id)
  refuse_if(@rewording_refusal(id, decision, tx.user_id))
  @decisions.put(id, Decision { ..decision, proposal })
}
