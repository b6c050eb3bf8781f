// Where a decision has got to, in the words that the team uses.
import ./records { Decision }

pub type Stage = first_vote | new_vote | in_force | turned_down | overturned

pub fn stage_of(decision: Decision) -> Stage { stage_at(decision.status, decision.vote == 1) }

table stage_at(status: records.Status, is_first_vote: Bool) -> Stage {
  :voting     | true  => :first_vote
  :voting     | false => :new_vote
  :adopted(_) | _     => :in_force
  :dropped    | true  => :turned_down
  :dropped    | false => :overturned
}
