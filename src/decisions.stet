// Proposing decisions, and listing them.
import fields
import server/backend { Tx, User }
import ./account { name_of }
import ./records { Proposal }
import ./state { State }

pub data ListedDecision { id: Int, title: Text, author: Text, proposed_at: Moment }

pub ListedDecision is fields.Fields

export query list(user: User, db: State) -> List<ListedDecision> {
  db.all_decisions(user).map(((id, decision)) => ListedDecision {
    id,
    title: decision.proposal.title,
    author: name_of(db, decision.author_id),
    proposed_at: decision.proposed_at,
  })
}

export mutation propose(edit db: State, edit tx: Tx, proposal: Proposal) -> Int {
  db.propose(tx, proposal)
}
