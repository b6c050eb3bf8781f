// The limits that are on one measure, whichever decisions they belong to.
import server/backend { User }
import ../share/points { Days, Point }
import ./records { Decision }
import ./stage { Stage, stage_of }
import ./state { BallotKey, State }
import ./votes { NamedCondition }
import ./watchlists { is_true_crossing, watchlist }

// A limit as its measure's screen lists it.
pub data LimitInUse {
  decision_id: Int,
  title: Text,
  stage: Stage,
  named: NamedCondition,
  latest: Point?,
  crossing: Point?,
}

// Every limit on a measure, other than those of overturned decisions.
pub fn limits_in_use(user: User, db: State, measure_id: Int) -> List<LimitInUse> {
  claim if db.is_sound() { succeeds }
  claim if succeeds { have_true_stages(result, db) }
  claim if succeeds {
    every id: Int { has_limits_of(result, db, id, measure_id) }
  }

  var found = List<LimitInUse>()
  decisions = db.all_decisions(user)
  for at, (id, decision) in decisions {
    invariant every (done, _) in decisions[..at] { has_limits_of(found, db, done, measure_id) }

    found.append(decisions_limits_on(user, db, id, decision, measure_id))
  }

  found
}

fn decisions_limits_on(
  user: User,
  db: State,
  id: Int,
  decision: Decision,
  measure_id: Int,
) -> List<LimitInUse> {
  proved require db.decision_at(id) == decision
  claim if succeeds {
    have_true_stages(result, db) and has_limits_of(result, db, id, measure_id)
  }

  if not db.limits_on(user, id).any(((_, it)) => it.condition.measure_id == measure_id) {
    return []
  }

  watched = watchlist(user, db, id, decision) else return []
  stage = stage_of(decision, watched)
  on_measure = watched.watches.filter(watch => watch.named.condition.measure_id == measure_id)
  on_measure.map(watch => LimitInUse {
    decision_id: id,
    title: decision.proposal.title,
    stage,
    named: watch.named,
    latest: watch.latest,
    crossing: watch.crossing,
  })
}

pub spec fn have_true_stages(listed: [LimitInUse], db: State) -> Bool {
  every it in listed {
    (it.stage is :reopenable) == db.is_reopenable(it.decision_id)
  }
}

// Whether it has each limit that a decision in force has on this measure, and any crossing of it.
pub spec fn has_limits_of(listed: [LimitInUse], db: State, id: Int, measure_id: Int) -> Bool {
  every key: BallotKey {
    if key.0 == id
        and db.status_of(id) is some(:adopted(day))
        and db.limit_at(key) is some(limit)
        and limit.measure_id == measure_id {
      any it in listed {
        it.decision_id == id and is_true_crossing(db, limit, day, it.crossing)
      }
    }
  }
}

// ## The days totaled

// The lengths of the totals that a measure's figures are added up in.
pub fn days_totaled(user: User, db: State, measure_id: Int) -> Set<Days> {
  claim succeeds and every id: Int {
    if db.status_of(id) is some(:adopted(_)) { has_days_of(result, db, id, measure_id) }
  }

  var found = Set<Days>()
  decisions = db.all_decisions(user)
  for at, (id, decision) in decisions {
    invariant every (done, it) in decisions[..at] {
      it.status is :dropped or has_days_of(found, db, done, measure_id)
    }

    if decision.status is not :dropped { add_days(user, db, id, measure_id, edit found) }
  }

  found
}

fn add_days(user: User, db: State, id: Int, measure_id: Int, edit found: Set<Days>) {
  claim has_days_of(found, db, id, measure_id)
  claim every days: Days {
    if (old found).has(days) { found.has(days) }
  }

  accepted = db.limits_on(user, id)
  for at, (_, limit) in accepted {
    invariant every (_, done) in accepted[..at] {
      if done.condition.measure_id == measure_id and done.condition.kind is :total(length) {
        found.has(length)
      }
    }

    if limit.condition.measure_id == measure_id and limit.condition.kind is :total(days) {
      found.add(days)
    }
  }
}

spec fn has_days_of(found: Set<Days>, db: State, id: Int, measure_id: Int) -> Bool {
  every key: BallotKey {
    if key.0 == id
        and db.limit_at(key) is some(it)
        and it.measure_id == measure_id
        and it.kind is :total(days) {
      found.has(days)
    }
  }
}
