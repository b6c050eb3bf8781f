import ../../src/stage { Stage }

pub table stage_label(stage: Stage) -> Str {
  :reopenable  => "May be reopened"
  :first_vote  => "Voting"
  :new_vote    => "Reopened"
  :in_force    => "In force"
  :turned_down => "Turned down"
  :overturned  => "Overturned"
}

table tone(stage: Stage) -> Literal {
  :reopenable                 => "danger"
  :first_vote                 => "primary"
  :new_vote                   => "warning"
  :in_force                   => "success"
  :turned_down or :overturned => ""
}

pub view StageBadge(stage: Stage) {
  <span class="badge {tone(stage)}">{stage_label(stage)}</span>
}
