// What needs the team's attention: crossed limits, open votes and the limits that still hold.
import server/backend { User }
import server/members { Members }
import ../share/tally { Tally }
import ./limits
import ./records { Decision, Grounds }
import ./stage { Stage, stage_of }
import ./state { State }
import ./votes
import ./watchlists { Watchlist }

pub data OpenVote { key id: Int, title: Text, stage: Stage, tally: Tally, has_voted: Bool }

pub data InForce { key id: Int, title: Text, watchlist: Watchlist }

spec fn InForce.is_true_to(self, db: State) -> Bool {
  db.status_of(@id) == :adopted(@watchlist.adopted_on) and @watchlist.is_true_to(db, @id)
}

// Each list has the newest decision first.
pub data Overview { open_votes: List<OpenVote> = [], in_force: List<InForce> = [] }

// A small chart has room for this many measurements.
const max_points = 26

export query get(user: User, db: State) -> Overview {
  claim if db.is_sound() { succeeds }
  claim if succeeds {
    every it in result.in_force { it.is_true_to(db) }
  }

  claim if succeeds {
    every id: Int {
      if db.status_of(id) is some(:adopted(_)) {
        any it in result.in_force { it.id == id }
      }
    }
  }

  claim if succeeds {
    every it in result.open_votes { db.is_tally_of(it.id, db.latest_vote(it.id), it.tally) }
  }

  var overview = Overview {}
  for (id, decision) in db.all_decisions(user) {
    match decision.status {
      :voting => overview.open_votes.push(open_vote(user, db, id, decision))
      :adopted(_) => overview.in_force.push(in_force(user, db, id, decision))
      :dropped => {}
    }
  }

  overview
}

fn open_vote(user: User, db: State, id: Int, decision: Decision) -> OpenVote {
  OpenVote {
    id,
    title: decision.proposal.title,
    stage: stage_of(decision, none),
    tally: votes.shown_vote(user, db, id, decision.vote).tally,
    has_voted: db.own_choice(user, id, decision.vote) is not none,
  }
}

fn in_force(user: User, db: State, id: Int, decision: Decision) -> InForce {
  proved require db.decision_at(id) == decision and decision.status is :adopted(_)
  claim if db.is_sound() { succeeds }
  claim if succeeds { result.id == id and result.is_true_to(db) }

  var watchlist = watchlists.watchlist(user, db, id, decision) else panic("it has been adopted")
  for edit watch in watchlist.watches {
    // A crossing is never left off its chart, however old it is.
    crossing_at = watch.points.find_where(point => watch.crossing == point) else watch.points.size

    // Removing the rest would keep their room, for every limit until the request ends.
    watch.points = copy watch.points[min(max(0, watch.points.size - max_points), crossing_at)..]
  }

  InForce { id, title: decision.proposal.title, watchlist }
}

pub proof fn the_overview_offers_reopen_exactly_to_those_who_may(
  user: User,
  db: State,
  accounts: Members,
  shown: Overview,
  mine: Set<Int>,
) {
  require get(user, db) returns answer and identical(answer, shown)
  require identical(limits.entitlements(user, db, accounts), mine)
  claim every it in shown.in_force {
    it.watchlist.offers_rightly(db, accounts, user.id, it.id, mine)
  } by {
    watchlists.true_cards_offer_rightly(db, accounts, user.id, it.id, it.watchlist, mine)
  }

  claim every id: Int {
    every grounds: Grounds {
      if db.may_reopen(accounts, user.id, id, grounds) {
        any it in shown.in_force { it.id == id }
      }
    }
  }
}
