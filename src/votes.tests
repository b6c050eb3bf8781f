import server/scenarios
import ./main { play }
import ./team { above, against, in_favor, new_team, page_of, propose, vote }
import ./decisions

with scenarios

test "each person has one ballot, which they can change" {
  play(() => {
    team = new_team()
    id = propose(team.ann)
    vote(team.ann, id, in_favor)
    vote(team.bo, id, in_favor)
    vote(team.cy, id, against())
    vote(team.bo, id, against(above(5)))
    shown = copy page_of(team.lea, id).votes[0]
    expect shown.tally == Tally { in_favor: 1, against: 2 }
    expect shown.ballots.map(it => it.named?.condition) == [none, above(5), none]
  })
}

test "a ballot from an old screen doesn't undo a newer one" {
  play(() => {
    team = new_team()
    id = propose(team.ann)
    late = Server.votes.cast(Seen.of(page_of(team.bo, id).question), Edit.of(none, in_favor))
    vote(team.bo, id, against(above(5)))
    expect team.bo.send(late) fails e and e.code == "changed_elsewhere"
    expect page_of(team.bo, id).my_choice == against(above(5))
  })
}

test "nobody votes on words that they haven't seen" {
  play(() => {
    team = new_team()
    id = propose(team.ann)
    seen = page_of(team.bo, id).question
    change = Edit.of(seen.proposal, Proposal { title: "Remove the cut-out", background: "" })
    expect team.lea.send(Server.decisions.reword(id, change)) fails e and e.kind is :forbidden
    _ = team.ann.send(Server.decisions.reword(id, change))
    expect team.bo.send(Server.votes.cast(Seen.of(seen), Edit.of(none, in_favor))) fails e
      and e.code == "changed_elsewhere"

    vote(team.bo, id, in_favor)
    page = page_of(team.ann, id)
    back = Server.decisions.reword(id, Edit.of(page.question.proposal, seen.proposal))
    expect not page.may_reword
    expect team.ann.send(back) fails e and e.message.contains("already been voted on")
  })
}

test "a condition needs a measure that exists" {
  play(() => {
    team = new_team()
    condition = Condition { measure_id: 2, direction: :above, threshold: 5 }
    expect vote(team.bo, propose(team.ann), against(condition)) fails e
      and e.message == "There's no such measure."
  })
}
