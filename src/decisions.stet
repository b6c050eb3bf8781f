// Proposing decisions, and showing them.
import calls { Edit }
import fields
import time { Date }
import server/backend { Tx, User }
import server/members { Members }
import ./account { name_of }
import ./calendar
import ./limits
import ./records { Choice, Grounds, Proposal }
import ./stage { Stage, stage_of }
import ./state { State }
import ./votes { Question, ShownVote }
import ./watchlists { Watchlist }

pub data ListedDecision { id: Int, title: Text, stage: Stage, author: Text, proposed_on: Date }

pub ListedDecision is fields.Fields

// `votes` has the newest first, and `my_choice` is the reader's ballot in that one.
pub data DecisionPage {
  question: Question,
  author: Text,
  proposed_on: Date,
  stage: Stage,
  watchlist: Watchlist?,
  votes: List<ShownVote>,
  my_choice: Choice?,
  may_reword: Bool,
  may_close: Bool,
}

export query list(user: User, db: State) -> List<ListedDecision> {
  claim if db.is_sound() { succeeds }
  claim if succeeds {
    every id: Int {
      db.is_reopenable(id) == any it in result { it.id == id and it.stage is :reopenable }
    }
  }

  var listed = List<ListedDecision>()
  for (id, decision) in db.all_decisions(user) {
    listed.push(ListedDecision {
      id,
      title: decision.proposal.title,
      stage: stage_of(decision, watchlists.watchlist(user, db, id, decision)),
      author: name_of(db, decision.author_id),
      proposed_on: calendar.day_of(decision.proposed_at),
    })
  }

  listed
}

export query one(user: User, db: State, id: Int) -> DecisionPage {
  claim if db.is_sound() { succeeds == (db.decision_at(id) is not none) }
  claim if succeeds { (result.stage is :reopenable) == db.is_reopenable(id) }
  claim if succeeds and db.status_of(id) is some(:adopted(day)) {
    result.watchlist is some(it) and it.adopted_on == day and it.is_true_to(db, id)
  }

  claim if succeeds and result.watchlist is some(it) { it.is_true_to(db, id) }
  claim if succeeds {
    every it in result.votes { db.is_tally_of(id, it.number, it.tally) }
  }

  decision = db.decision(user, id)
  watchlist = watchlists.watchlist(user, db, id, decision)
  stage = stage_of(decision, watchlist)
  var shown_votes = List<ShownVote>()
  for number in reverse 1..=decision.vote {
    shown_votes.push(votes.shown_vote(user, db, id, number))
  }

  DecisionPage {
    question: votes.question(id, decision),
    author: name_of(db, decision.author_id),
    proposed_on: calendar.day_of(decision.proposed_at),
    stage,
    watchlist,
    votes: shown_votes,
    my_choice: db.own_choice(user, id, decision.vote),
    may_reword: db.rewording_refusal(id, decision, user.id) is none,
    may_close: state.closing_refusal(user.role) is none,
  }
}

pub proof fn its_page_offers_reopen_exactly_to_those_who_may(
  user: User,
  db: State,
  accounts: Members,
  id: Int,
  shown: DecisionPage,
  mine: Set<Int>,
) {
  require one(user, db, id) returns answer and identical(answer, shown)
  require identical(limits.entitlements(user, db, accounts), mine)
  claim match shown.watchlist {
    some(it) => it.offers_rightly(db, accounts, user.id, id, mine)
    none => every grounds: Grounds { not db.may_reopen(accounts, user.id, id, grounds) }
  }

  if shown.watchlist is some(it) {
    watchlists.true_cards_offer_rightly(db, accounts, user.id, id, it, mine)
  }
}

export mutation propose(edit db: State, edit tx: Tx, proposal: Proposal) -> Int {
  db.propose(tx, proposal)
}

export mutation reword(
  user: User,
  edit db: State,
  edit tx: Tx,
  id: Int,
  change: Edit<Proposal>,
) -> Proposal {
  proposal = change.over(db.decision(user, id).proposal)
  db.reword(tx, id, proposal)
  proposal
}
