// Where a decision has got to, in the words that the team uses.
import ./records { Decision, Status }
import ./watchlists { Watchlist }

pub type Stage = reopenable | first_vote | new_vote | in_force | turned_down | overturned

pub fn stage_of(decision: Decision, watchlist: Watchlist?) -> Stage {
  stage_at(decision.status, decision.vote == 1, watchlist?.is_crossed() else false)
}

table stage_at(status: Status, is_first_vote: Bool, is_crossed: Bool) -> Stage {
  :voting     | true  | _     => :first_vote
  :voting     | false | _     => :new_vote
  :adopted(_) | _     | true  => :reopenable
  :adopted(_) | _     | false => :in_force
  :dropped    | true  | _     => :turned_down
  :dropped    | false | _     => :overturned
}
