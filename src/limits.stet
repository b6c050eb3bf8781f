// The limits that a decision was adopted with, and reopening it once one is crossed.
import time { Date }
import server/backend { Tx, User }
import server/members { Members }
import ../share/conditions { Condition }
import ../share/offers { offer }
import ../share/points { Days, Point }
import ./account { name_of }
import ./calendar
import ./records { Decision, Grounds, Remark }
import ./stage { Stage, stage_of }
import ./state { BallotKey, State, database, is_on_team }
import ./votes { NamedCondition, named_condition }

// One accepted limit, with the figures or totals to chart against it. `latest` is the latest that
// counts, and `crossing` is the latest that crosses it. `grounds` name that crossing while the
// decision is in force.
pub data Watch {
  vote: Int,
  dissenter_id: Text,
  dissenter: Text,
  named: NamedCondition,
  points: List<Point>,
  latest: Point?,
  crossing: Point?,
  grounds: Grounds?,
}

// A decision's limits since its latest adoption. Those that have been crossed come first.
pub data Watchlist { adopted_on: Date, watches: List<Watch>, dissenter_ids: Set<Text> }

pub fn Watchlist.is_crossed(self) -> Bool { @watches.any(watch => watch.crossing is not none) }

// Whether it has each of the decision's saved limits and no other, and is right about every one.
pub spec fn Watchlist.is_true_to(self, db: State, id: Int) -> Bool {
  is_right = every watch in @watches {
    db.limit_at((id, watch.vote, watch.dissenter_id)) == watch.named.condition
      and is_true_crossing(db, watch.named.condition, @adopted_on, watch.crossing)
      and watch.has_its_grounds(is_in_force: db.status_of(id) is some(:adopted(_)))
  }

  is_whole = every key: BallotKey {
    if key.0 == id and db.limit_at(key) is not none {
      any watch in @watches { watch.vote == key.1 and watch.dissenter_id == key.2 }
    }
  }

  is_right and is_whole
}

spec fn Watch.has_its_grounds(self, is_in_force: Bool) -> Bool {
  if is_in_force and @crossing is some(point) {
    return @grounds
      == Grounds { vote: @vote, dissenter_id: @dissenter_id, measurement_id: point.id }
  }

  @grounds is none
}

spec fn is_true_crossing(db: State, limit: Condition, adopted_on: Date, crossing: Point?) -> Bool {
  match crossing {
    some(point) =>
      db.is_crossed_by(limit, adopted_on, point.id) and db.is_true_point(limit, adopted_on, point)
    none => not db.is_crossed(limit, adopted_on)
  }
}

// It's none for a decision that hasn't been adopted, or that has been overturned.
pub fn watchlist(user: User, db: State, id: Int, decision: Decision) -> Watchlist? {
  proved require db.decision_at(id) == decision
  claim if db.is_sound() { succeeds }
  claim if succeeds and decision.status is :adopted(day) { result?.adopted_on == day }
  claim if succeeds and result is some(it) { it.is_true_to(db, id) }
  claim if succeeds and result is some(it) {
    it.is_crossed() == db.has_crossed_limit(id, it.adopted_on)
  }

  adopted_on = match decision.status {
    :adopted(day) => day
    :voting => calendar.day_of((try db.verdict(user, id, decision.vote - 1)).at)
    :dropped => return none
  }

  is_in_force = decision.status is :adopted(_)
  watches = db.limits_on(user, id)
    .map(((key, limit)) => watch_of(user, db, key, limit.condition, adopted_on, is_in_force))
  Watchlist {
    adopted_on,
    watches: watches.sorted_by(watch => watch.crossing is none),
    dissenter_ids: db.dissenters(user, id),
  }
}

fn watch_of(
  user: User,
  db: State,
  key: BallotKey,
  limit: Condition,
  adopted_on: Date,
  is_in_force: Bool,
) -> Watch {
  claim if succeeds {
    result.vote == key.1 and result.dissenter_id == key.2 and result.named.condition == limit
  }

  claim if succeeds { is_true_crossing(db, limit, adopted_on, result.crossing) }
  claim if succeeds { result.has_its_grounds(is_in_force) }

  (_, vote, dissenter_id) = key
  points = db.points_for(user, limit, adopted_on)
  crossing = latest_crossing(limit, adopted_on, points)
  grounds = crossing.map(it => Grounds { vote, dissenter_id, measurement_id: it.id })
  Watch {
    vote,
    dissenter_id,
    dissenter: name_of(db, dissenter_id),
    named: named_condition(user, db, limit),
    points: worth_charting(points, adopted_on),
    latest: points.last_where(point => point.date > adopted_on),
    crossing,
    grounds: if is_in_force { grounds } else { none },
  }
}

fn latest_crossing(limit: Condition, adopted_on: Date, points: [Point]) -> Point? {
  // No crossing is overlooked, and none is made up.
  claim (result is none) == every it in points { limit.judge(adopted_on, it) is not :crossed }
  claim if result is some(it) { points.has(it) and limit.judge(adopted_on, it) is :crossed }

  points.last_where(point => limit.judge(adopted_on, point) is :crossed)
}

// A chart has this many figures from before the adoption, to show what was normal then.
const baseline_size = 6

fn worth_charting(points: [Point], adopted_on: Date) -> List<Point> {
  earlier = points.count(point => point.date <= adopted_on)
  copy points[max(0, earlier - baseline_size)..]
}

// A limit as its measure's screen lists it.
pub data LimitInUse {
  decision_id: Int,
  title: Text,
  stage: Stage,
  named: NamedCondition,
  latest: Point?,
  crossing: Point?,
}

// Every limit on a measure, other than those of overturned decisions.
pub fn limits_in_use(user: User, db: State, measure_id: Int) -> List<LimitInUse> {
  claim if db.is_sound() { succeeds }
  claim if succeeds { have_true_stages(result, db) }
  claim if succeeds {
    every id: Int { has_limits_of(result, db, id, measure_id) }
  }

  var found = List<LimitInUse>()
  decisions = db.all_decisions(user)
  for at, (id, decision) in decisions {
    invariant every (done, _) in decisions[..at] { has_limits_of(found, db, done, measure_id) }

    found.append(decisions_limits_on(user, db, id, decision, measure_id))
  }

  found
}

fn decisions_limits_on(
  user: User,
  db: State,
  id: Int,
  decision: Decision,
  measure_id: Int,
) -> List<LimitInUse> {
  proved require db.decision_at(id) == decision
  claim if succeeds {
    have_true_stages(result, db) and has_limits_of(result, db, id, measure_id)
  }

  if not db.limits_on(user, id).any(((_, it)) => it.condition.measure_id == measure_id) {
    return []
  }

  watched = watchlist(user, db, id, decision) else return []
  stage = stage_of(decision, watched)
  on_measure = watched.watches.filter(watch => watch.named.condition.measure_id == measure_id)
  on_measure.map(watch => LimitInUse {
    decision_id: id,
    title: decision.proposal.title,
    stage,
    named: watch.named,
    latest: watch.latest,
    crossing: watch.crossing,
  })
}

pub spec fn have_true_stages(listed: [LimitInUse], db: State) -> Bool {
  every it in listed {
    (it.stage is :reopenable) == db.is_reopenable(it.decision_id)
  }
}

// Whether it has each limit that a decision in force has on this measure, and any crossing of it.
pub spec fn has_limits_of(listed: [LimitInUse], db: State, id: Int, measure_id: Int) -> Bool {
  every key: BallotKey {
    if key.0 == id
        and db.status_of(id) is some(:adopted(day))
        and db.limit_at(key) is some(limit)
        and limit.measure_id == measure_id {
      any it in listed {
        it.decision_id == id and is_true_crossing(db, limit, day, it.crossing)
      }
    }
  }
}

// The lengths of the totals that a measure's figures are added up in.
export query days_totaled(user: User, db: State, measure_id: Int) -> Set<Days> {
  claim succeeds and every id: Int {
    if db.status_of(id) is some(:adopted(_)) { has_days_of(result, db, id, measure_id) }
  }

  var found = Set<Days>()
  decisions = db.all_decisions(user)
  for at, (id, decision) in decisions {
    invariant every (done, it) in decisions[..at] {
      it.status is :dropped or has_days_of(found, db, done, measure_id)
    }

    if decision.status is not :dropped { add_days(user, db, id, measure_id, edit found) }
  }

  found
}

fn add_days(user: User, db: State, id: Int, measure_id: Int, edit found: Set<Days>) {
  claim has_days_of(found, db, id, measure_id)
  claim every days: Days {
    if (old found).has(days) { found.has(days) }
  }

  accepted = db.limits_on(user, id)
  for at, (_, limit) in accepted {
    invariant every (_, done) in accepted[..at] {
      if done.condition.measure_id == measure_id and done.condition.kind is :total(length) {
        found.has(length)
      }
    }

    if limit.condition.measure_id == measure_id and limit.condition.kind is :total(days) {
      found.add(days)
    }
  }
}

spec fn has_days_of(found: Set<Days>, db: State, id: Int, measure_id: Int) -> Bool {
  every key: BallotKey {
    if key.0 == id
        and db.limit_at(key) is some(it)
        and it.measure_id == measure_id
        and it.kind is :total(days) {
      found.has(days)
    }
  }
}

// The decisions in force that the caller may reopen, if a limit is crossed. A page asks any query
// that reads accounts again every two seconds, so this is apart from those that read measurements.
export query mine_to_reopen(user: User) -> Set<Int> {
  entitlements(user, database.state(), database.members())
}

pub fn entitlements(user: User, db: State, accounts: Members) -> Set<Int> {
  claim every id: Int {
    result.has(id)
      == (db.status_of(id) is some(:adopted(_)) and db.is_entitled(accounts, id, user.id))
  }

  entitled = db.all_decisions(user).filter(((id, decision)) => {
    decision.status is :adopted(_) and db.reopening_refusal(accounts, id, user.id) is none
  })

  Set.of(entitled.map(((id, _)) => id))
}

// This needs no `Seen`. A limit never changes, and grounds from an old screen are judged afresh.
export mutation reopen(edit db: State, edit tx: Tx, id: Int, grounds: Grounds, note: Remark) {
  claim succeeds == old db.may_reopen(tx.members, tx.user_id, id, grounds)
  claim if succeeds {
    db.status_of(id) == :voting and db.latest_vote(id) == old db.latest_vote(id) + 1
  }

  claim if succeeds {
    db.reopening_at(id, db.latest_vote(id)) is some(it)
      and it.grounds == grounds
      and (old db).is_total_of(id, grounds, it.total)
  }

  db.reopen(tx, id, grounds, note)
}

// Reopen is never a dead end: the grounds that the page sends for a crossing are accepted.
pub proof fn a_shown_crossing_reopens(
  db: State,
  accounts: Members,
  id: Int,
  shown: Watchlist,
  user_id: Text,
) {
  require shown.is_true_to(db, id) and db.status_of(id) == :adopted(shown.adopted_on)
  require db.is_entitled(accounts, id, user_id)
  claim every watch in shown.watches {
    if watch.crossing is some(point) {
      db.may_reopen(accounts, user_id, id, Grounds {
        vote: watch.vote,
        dissenter_id: watch.dissenter_id,
        measurement_id: point.id,
      })
    }
  }
}

// Whether one of a decision's cards offers a reader Reopen exactly when the server would let them
// reopen it, and the server would accept what each such button sends.
pub spec fn Watchlist.offers_rightly(
  self,
  db: State,
  accounts: Members,
  user_id: Text,
  id: Int,
  mine: Set<Int>,
) -> Bool {
  is_told = any watch in @watches { offer(id, watch.grounds, mine) is not none }
  is_told == (any grounds: Grounds { db.may_reopen(accounts, user_id, id, grounds) })
    and every watch in @watches {
      if offer(id, watch.grounds, mine) is some(sent) { db.may_reopen(accounts, user_id, id, sent) }
    }
}

// overview.stet and decisions.stet apply this to the answers that their screens get.
pub proof fn true_cards_offer_rightly(
  db: State,
  accounts: Members,
  user_id: Text,
  id: Int,
  shown: Watchlist,
  mine: Set<Int>,
) {
  require shown.is_true_to(db, id)
  require if db.status_of(id) is some(:adopted(day)) {
    shown.adopted_on == day and mine.has(id) == db.is_entitled(accounts, id, user_id)
  }

  claim shown.offers_rightly(db, accounts, user_id, id, mine)
}

// And Reopen is never hidden from someone whom the server would let reopen.
pub proof fn what_reopens_is_shown(
  db: State,
  accounts: Members,
  id: Int,
  user_id: Text,
  grounds: Grounds,
) {
  require db.may_reopen(accounts, user_id, id, grounds)
  claim db.is_reopenable(id) and db.is_entitled(accounts, id, user_id)
}

spec fn has_reopener(db: State, accounts: Members, id: Int) -> Bool {
  any user_id: Text {
    is_on_team(accounts, user_id)
      and any grounds: Grounds { db.may_reopen(accounts, user_id, id, grounds) }
  }
}

// Whoever has left, a reader never sees "May be reopened" when nobody on the team can act on it.
pub proof fn someone_can_reopen(db: State, accounts: Members, id: Int, reader_id: Text) {
  require db.is_reopenable(id) and is_on_team(accounts, reader_id)
  claim has_reopener(db, accounts, id)

  some(:adopted(day)) = db.status_of(id) else return
  prove every key: BallotKey {
    every measurement_id: Text {
      if key.0 == id
          and db.limit_at(key) is some(limit)
          and db.is_crossed_by(limit, day, measurement_id) {
        has_reopener(db, accounts, id)
      }
    }
  } by {
    grounds = Grounds { vote: key.1, dissenter_id: key.2, measurement_id }
    prove any user_id: Text {
      is_on_team(accounts, user_id) and db.may_reopen(accounts, user_id, id, grounds)
    }
  }
}

// And nobody else takes that choice from a dissenter who is still here.
pub proof fn a_dissenter_keeps_the_choice(
  db: State,
  accounts: Members,
  id: Int,
  user_id: Text,
  grounds: Grounds,
) {
  require any other: Text { db.is_dissenter(id, other) and is_on_team(accounts, other) }
  claim if db.may_reopen(accounts, user_id, id, grounds) { db.is_dissenter(id, user_id) }
}
