// The rules that every change has to follow, whichever mutation or job makes it. Each is checked on
// every write, and `stet prove` shows that nothing in the program can break it.
part of state

pub State is saved_state.Stored {
  keeps_members = true
  keeps_jobs = true
  staff_role = Role.lead.rank()  // The lowest rank for an export that takes `Staff`.

  fn rules(before: State, after: State, edit tx: Tx) {
    State { names, decisions } = after  // A new table won't compile until it's listed here.

    only_own_name = names.all_changes(before.names, (id, _, _) => id == tx.user_id)
    tx.guard_rule("only a lead can set someone else's name", only_own_name or is_lead(tx.role))

    has_true_author = decisions.all_changes(before.decisions, (_, old_row, new_row) => {
      decision = new_row else return false
      decision.author_id == (old_row?.author_id else tx.user_id)
    })

    kept_authors =
      tx.keeps_rule("a decision is in its author's name, and is never deleted", has_true_author)
    proved require kept_authors
  }
}
