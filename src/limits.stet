// The limits that a decision was adopted with, and reopening it once one is crossed.
import time { Date }
import server/backend { Tx, User }
import ../share/conditions { Condition }
import ./account { name_of }
import ./calendar
import ./measures { Point, points_of }
import ./records { Decision, Grounds, Remark }
import ./stage { Stage, stage_of }
import ./state { State }
import ./votes { NamedCondition, named_condition }

// One accepted limit, with the measurements to chart against it. `crossing` is the latest that
// crosses it.
pub data Watch {
  vote: Int,
  dissenter_id: Text,
  dissenter: Text,
  named: NamedCondition,
  points: List<Point>,
  crossing: Point?,
}

// A decision's limits since its latest adoption. Those that have been crossed come first.
pub data Watchlist { adopted_on: Date, watches: List<Watch>, dissenter_ids: Set<Text> }

pub fn Watchlist.is_crossed(self) -> Bool { @watches.any(watch => watch.crossing is not none) }

// It's none for a decision that hasn't been adopted, or that has been overturned.
pub fn watchlist(user: User, db: State, id: Int, decision: Decision) -> Watchlist? {
  adopted_on = match decision.status {
    :adopted(day) => day
    :voting => calendar.day_of((try db.verdict(user, id, decision.vote - 1)).at)
    :dropped => return none
  }

  watches = db.limits_on(user, id).map((((_, vote, dissenter_id), limit)) => {
    points = points_of(user, db, limit.condition.measure_id)
    Watch {
      vote,
      dissenter_id,
      dissenter: name_of(db, dissenter_id),
      named: named_condition(user, db, limit.condition),
      points: worth_charting(points, adopted_on),
      crossing: latest_crossing(limit.condition, adopted_on, points),
    }
  })

  Watchlist {
    adopted_on,
    watches: watches.sorted_by(watch => watch.crossing is none),
    dissenter_ids: db.dissenters(user, id),
  }
}

fn latest_crossing(limit: Condition, adopted_on: Date, points: [Point]) -> Point? {
  // No crossing is overlooked, and none is made up.
  claim (result is none)
    == every it in points { limit.judge(adopted_on, it.date, it.value) is not :crossed }
  claim if result is some(it) {
    points.has(it) and limit.judge(adopted_on, it.date, it.value) is :crossed
  }

  points.last_where(point => limit.judge(adopted_on, point.date, point.value) is :crossed)
}

// A chart has this many figures from before the adoption, to show what was normal then.
const baseline_size = 6

fn worth_charting(points: [Point], adopted_on: Date) -> List<Point> {
  earlier = points.count(point => point.date <= adopted_on)
  copy points[max(0, earlier - baseline_size)..]
}

// A limit as its measure's screen lists it.
pub data LimitInUse {
  decision_id: Int,
  title: Text,
  stage: Stage,
  named: NamedCondition,
  crossing: Point?,
}

// Every limit on a measure, other than those of overturned decisions.
pub fn limits_in_use(user: User, db: State, measure_id: Int) -> List<LimitInUse> {
  var found = List<LimitInUse>()
  for (id, decision) in db.all_decisions(user) {
    if not db.limits_on(user, id).any(((_, it)) => it.condition.measure_id == measure_id) {
      continue
    }

    watched = watchlist(user, db, id, decision) else continue
    for watch in watched.watches {
      if watch.named.condition.measure_id != measure_id { continue }
      found.push(LimitInUse {
        decision_id: id,
        title: decision.proposal.title,
        stage: stage_of(decision, watched),
        named: watch.named,
        crossing: watch.crossing,
      })
    }
  }

  found
}

// This needs no `Seen`. A limit never changes, and grounds from an old screen are judged afresh.
export mutation reopen(edit db: State, edit tx: Tx, id: Int, grounds: Grounds, note: Remark) {
  claim succeeds == old db.may_reopen(tx.user_id, id, grounds)
  claim if succeeds {
    db.status_of(id) == :voting and db.latest_vote(id) == old db.latest_vote(id) + 1
  }

  db.reopen(tx, id, grounds, note)
}
