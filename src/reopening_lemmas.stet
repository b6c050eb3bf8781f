// What follows from the rule for reopening, as meanings.stet defines it. None of this is ever run.
part of state

// "May be reopened" and the mail go by `is_reopenable`, so neither misses a decision that the
// server would let someone reopen. `true_cards_offer_rightly` is only about the button.
pub proof fn what_reopens_is_shown(
  db: State,
  accounts: Members,
  id: Int,
  user_id: Text,
  grounds: Grounds,
) {
  require db.may_reopen(accounts, user_id, id, grounds)
  claim db.is_reopenable(id) and db.is_entitled(accounts, id, user_id)
}

spec fn has_reopener(db: State, accounts: Members, id: Int) -> Bool {
  any user_id: Text {
    is_on_team(accounts, user_id)
      and any grounds: Grounds { db.may_reopen(accounts, user_id, id, grounds) }
  }
}

// Whoever has left, a reader never sees "May be reopened" when nobody on the team can act on it.
pub proof fn someone_can_reopen(db: State, accounts: Members, id: Int, reader_id: Text) {
  require db.is_reopenable(id) and is_on_team(accounts, reader_id)
  claim has_reopener(db, accounts, id)

  some(:adopted(day)) = db.status_of(id) else return
  prove every key: BallotKey {
    every measurement_id: Text {
      if key.0 == id
          and db.limit_at(key) is some(limit)
          and db.is_crossed_by(limit, day, measurement_id) {
        has_reopener(db, accounts, id)
      }
    }
  } by {
    grounds = Grounds { vote: key.1, dissenter_id: key.2, measurement_id }
    prove any user_id: Text {
      is_on_team(accounts, user_id) and db.may_reopen(accounts, user_id, id, grounds)
    }
  }
}

// And nobody else takes that choice from a dissenter who is still here.
pub proof fn a_dissenter_keeps_the_choice(
  db: State,
  accounts: Members,
  id: Int,
  user_id: Text,
  grounds: Grounds,
) {
  require any other: Text { db.is_dissenter(id, other) and is_on_team(accounts, other) }
  claim if db.may_reopen(accounts, user_id, id, grounds) { db.is_dissenter(id, user_id) }
}
