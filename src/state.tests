// These tests break each rule in rules.stet on purpose. The mutations never do, so nothing else
// would notice if a rule were weakened or removed.

const proposal = Proposal { title: "Raise the cut-out speed", background: "" }

fn proposed_by(author_id: Str) -> Decision {
  Decision { proposal, author_id, proposed_at: Moment.epoch() }
}

// Ann has proposed decision 1.
fn during_vote() -> State {
  var sample = State {}
  sample.decisions.put(1, proposed_by("ann"))
  sample
}

// Returns whether the rules let someone make this edit. Lea is the lead.
fn is_allowed(before: State, user_id: Str, make_edit: fn(edit State)) -> Bool {
  role: Role = if user_id == "lea" { :lead } else { :engineer }
  var after = copy before, tx = saved_state.fake_tx(user_id, Moment.epoch(), role.rank())
  make_edit(edit after)
  saved_state.run_rules(before, after, edit tx)
  tx.broken_rule is none
}

test "only a lead can set someone else's name" {
  expect is_allowed(State {}, each("ann", "lea"), db => db.names.put("ann", "Ann"))
  expect not is_allowed(State {}, "bo", db => db.names.put("ann", "Ann"))
}

test "a decision is in its author's name, and is never deleted" {
  expect is_allowed(during_vote(), "bo", db => db.decisions.put(2, proposed_by("bo")))
  expect not is_allowed(during_vote(), "bo", db => db.decisions.put(2, proposed_by("ann")))
  expect not is_allowed(during_vote(), "bo", db => db.decisions.put(1, proposed_by("bo")))
  expect not is_allowed(during_vote(), each("ann", "lea"), db => db.decisions.remove(1))
}
