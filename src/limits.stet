// The limits that a decision was adopted with, and reopening it once one is crossed.
import server/backend { Tx }
import ./records { Grounds, Remark }
import ./state { State }

// This needs no `Seen`. A limit never changes, and grounds from an old screen are judged afresh.
export mutation reopen(edit db: State, edit tx: Tx, id: Int, grounds: Grounds, note: Remark) {
  db.reopen(tx, id, grounds, note)
}
