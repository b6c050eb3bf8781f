// What the page calls about limits, which is mainly to reopen a decision once one is crossed.
import server/backend { Tx, User }
import server/members { Members }
import ../share/points { Days }
import ./measure_limits
import ./records { Grounds, Remark }
import ./state { State, database }

// The decisions in force that the caller may reopen, if a limit is crossed. A page asks any query
// that reads accounts again every two seconds, so this is apart from those that read measurements.
export query mine_to_reopen(user: User) -> Set<Int> {
  entitlements(user, database.state(), database.members())
}

pub fn entitlements(user: User, db: State, accounts: Members) -> Set<Int> {
  claim every id: Int {
    result.has(id)
      == (db.status_of(id) is some(:adopted(_)) and db.is_entitled(accounts, id, user.id))
  }

  entitled = db.all_decisions(user).filter(((id, decision)) => {
    decision.status is :adopted(_) and db.reopening_refusal(accounts, id, user.id) is none
  })

  Set.of(entitled.map(((id, _)) => id))
}

// This needs no `Seen`. A limit never changes, and grounds from an old screen are judged afresh.
export mutation reopen(edit db: State, edit tx: Tx, id: Int, grounds: Grounds, note: Remark) {
  claim succeeds == old db.may_reopen(tx.members, tx.user_id, id, grounds)
  claim if succeeds {
    db.status_of(id) == :voting and db.latest_vote(id) == old db.latest_vote(id) + 1
  }

  claim if succeeds {
    db.reopening_at(id, db.latest_vote(id)) is some(it)
      and it.grounds == grounds
      and (old db).is_total_of(id, grounds, it.total)
  }

  db.reopen(tx, id, grounds, note)
}

// An export's address comes from its file, so moving this would break the tabs that are open.
export query days_totaled(user: User, db: State, measure_id: Int) -> Set<Days> {
  measure_limits.days_totaled(user, db, measure_id)
}
