// A decision's accepted limits and how its figures compare with them, as its cards show them.
import time { Date }
import server/backend { User }
import server/members { Members }
import ../share/conditions { Condition }
import ../share/offers { offer }
import ../share/points { Point }
import ./account { name_of }
import ./calendar
import ./records { Decision, Grounds }
import ./state { BallotKey, State }
import ./votes { NamedCondition, named_condition }

// One accepted limit, with the figures or totals to chart against it. `latest` is the latest that
// counts, and `crossing` is the latest that crosses it. `grounds` name that crossing while the
// decision is in force.
pub data Watch {
  vote: Int,
  dissenter_id: Text,
  dissenter: Text,
  named: NamedCondition,
  points: List<Point>,
  latest: Point?,
  crossing: Point?,
  grounds: Grounds?,
}

// A decision's limits since its latest adoption. Those that have been crossed come first.
pub data Watchlist { adopted_on: Date, watches: List<Watch>, dissenter_ids: Set<Text> }

pub fn Watchlist.is_crossed(self) -> Bool { @watches.any(watch => watch.crossing is not none) }

// It's none for a decision that hasn't been adopted, or that has been overturned.
pub fn watchlist(user: User, db: State, id: Int, decision: Decision) -> Watchlist? {
  proved require db.decision_at(id) == decision
  claim if db.is_sound() { succeeds }
  claim if succeeds and decision.status is :adopted(day) { result?.adopted_on == day }
  claim if succeeds and result is some(it) { it.is_true_to(db, id) }
  claim if succeeds and result is some(it) {
    it.is_crossed() == db.has_crossed_limit(id, it.adopted_on)
  }

  adopted_on = match decision.status {
    :adopted(day) => day
    :voting => calendar.day_of((try db.verdict(user, id, decision.vote - 1)).at)
    :dropped => return none
  }

  is_in_force = decision.status is :adopted(_)
  watches = db.limits_on(user, id)
    .map(((key, limit)) => watch_of(user, db, key, limit.condition, adopted_on, is_in_force))
  Watchlist {
    adopted_on,
    watches: watches.sorted_by(watch => watch.crossing is none),
    dissenter_ids: db.dissenters(user, id),
  }
}

fn watch_of(
  user: User,
  db: State,
  key: BallotKey,
  limit: Condition,
  adopted_on: Date,
  is_in_force: Bool,
) -> Watch {
  claim if succeeds {
    result.vote == key.1 and result.dissenter_id == key.2 and result.named.condition == limit
  }

  claim if succeeds { is_true_crossing(db, limit, adopted_on, result.crossing) }
  claim if succeeds { result.has_its_grounds(is_in_force) }

  (_, vote, dissenter_id) = key
  points = db.points_for(user, limit, adopted_on)
  crossing = limit.latest_crossing(adopted_on, points)
  grounds = crossing.map(it => Grounds { vote, dissenter_id, measurement_id: it.id })
  Watch {
    vote,
    dissenter_id,
    dissenter: name_of(db, dissenter_id),
    named: named_condition(user, db, limit),
    points: worth_charting(points, adopted_on),
    latest: points.last_where(point => point.date > adopted_on),
    crossing,
    grounds: if is_in_force { grounds } else { none },
  }
}

// A chart has this many figures from before the adoption, to show what was normal then.
const baseline_size = 6

fn worth_charting(points: [Point], adopted_on: Date) -> List<Point> {
  earlier = points.count(point => point.date <= adopted_on)
  copy points[max(0, earlier - baseline_size)..]
}

// ## What the claims mean

// Whether it has each of the decision's saved limits and no other, and is right about every one.
pub spec fn Watchlist.is_true_to(self, db: State, id: Int) -> Bool {
  is_right = every watch in @watches {
    db.limit_at((id, watch.vote, watch.dissenter_id)) == watch.named.condition
      and is_true_crossing(db, watch.named.condition, @adopted_on, watch.crossing)
      and watch.has_its_grounds(is_in_force: db.status_of(id) is some(:adopted(_)))
  }

  is_whole = every key: BallotKey {
    if key.0 == id and db.limit_at(key) is not none {
      any watch in @watches { watch.vote == key.1 and watch.dissenter_id == key.2 }
    }
  }

  is_right and is_whole
}

spec fn Watch.has_its_grounds(self, is_in_force: Bool) -> Bool {
  if is_in_force and @crossing is some(point) {
    return @grounds
      == Grounds { vote: @vote, dissenter_id: @dissenter_id, measurement_id: point.id }
  }

  @grounds is none
}

pub spec fn is_true_crossing(
  db: State,
  limit: Condition,
  adopted_on: Date,
  crossing: Point?,
) -> Bool {
  match crossing {
    some(point) =>
      db.is_crossed_by(limit, adopted_on, point.id) and db.is_true_point(limit, adopted_on, point)
    none => not db.is_crossed(limit, adopted_on)
  }
}

// ## Offering Reopen

// Whether one of a decision's cards offers a reader Reopen exactly when the server would let them
// reopen it, and the server would accept what each such button sends.
pub spec fn Watchlist.offers_rightly(
  self,
  db: State,
  accounts: Members,
  user_id: Text,
  id: Int,
  mine: Set<Int>,
) -> Bool {
  is_told = any watch in @watches { offer(id, watch.grounds, mine) is not none }
  is_told == (any grounds: Grounds { db.may_reopen(accounts, user_id, id, grounds) })
    and every watch in @watches {
      if offer(id, watch.grounds, mine) is some(sent) { db.may_reopen(accounts, user_id, id, sent) }
    }
}

// Reopen is never hidden, and never a dead end. overview.stet and decisions.stet apply this to the
// answers that their screens get.
pub proof fn true_cards_offer_rightly(
  db: State,
  accounts: Members,
  user_id: Text,
  id: Int,
  shown: Watchlist,
  mine: Set<Int>,
) {
  require shown.is_true_to(db, id)
  require if db.status_of(id) is some(:adopted(day)) {
    shown.adopted_on == day and mine.has(id) == db.is_entitled(accounts, id, user_id)
  }

  claim shown.offers_rightly(db, accounts, user_id, id, mine)
}
