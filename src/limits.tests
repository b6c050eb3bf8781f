import calls { ExportCall }
import tasks
import server/scenarios { TestClient, day, kill, start, wait }
import ../share/values { Value }
import ./account { signed_in }
import ./main { play }
import ./team {
  Team, above, adopt, against, disputed, in_favor, march, new_team, page_of, record, shutdowns,
  vote,
}
import ./measures

with scenarios

// Lea adopts decision 1 on 1 March, and accepts Bo's limit of five shutdowns but not Cy's of two.
// It's then 8 March.
fn a_week_after_adoption() -> Team {
  team = new_team()
  id = disputed(team)
  vote(team.cy, id, against(above(2)))
  vote(signed_in("admin"), id, in_favor)
  adopt(team.lea, id, ["Bo"])
  wait(7 * day)
  team
}

// The call that reopens decision 1, by the condition that someone attached in its first vote.
fn reopening(team: Team, measurement_id: Str, whose: Str = "Bo") -> ExportCall<()> {
  first_vote = page_of(team.ann, 1).votes.last() else panic("it has been voted on")
  ballot = first_vote.ballots.first_where(it => it.voter == whose) else panic("they voted")
  Server.limits.reopen(1, Grounds { vote: 1, dissenter_id: ballot.voter_id, measurement_id }, "")
}

fn refusal(person: TestClient, call: ExportCall<()>) -> Text {
  person.send(call) catch error { return error.message }
  "It wasn't refused."
}

test "a reopening without good grounds is refused, and says why" {
  play(() => {
    team = a_week_after_adoption()
    expect refusal(team.bo, reopening(team, record(team.ann, 4, day: 8)))
      == "That measurement is within the limit."
    expect refusal(team.bo, reopening(team, record(team.ann, 5, day: 8)))
      == "That measurement reaches the limit, but doesn't cross it."
    expect refusal(team.bo, reopening(team, record(team.ann, 9, day: 1)))
      == "Only a measurement dated after the latest adoption counts."
    expect refusal(team.cy, reopening(team, record(team.ann, 3, day: 8), whose: "Cy"))
      == "That isn't one of this decision's accepted limits."

    typo = record(team.ann, 60, day: 8)
    team.ann.send(Server.measures.withdraw(shutdowns, typo, "A typo"))
    expect refusal(team.bo, reopening(team, typo)) == "That measurement has been withdrawn."

    other_measure = team.ann.send(Server.measures.add("Wind", "m/s"))
    wind = team.ann.send(Server.measures.record(other_measure, march(8), 20, ""))
    expect refusal(team.bo, reopening(team, wind))
      == "That isn't a measurement of what this limit is about."
    expect page_of(team.bo, 1).stage is :in_force
  })
}

test "any dissenter can reopen once a limit is crossed, but nobody else can" {
  play(() => {
    team = a_week_after_adoption()
    call = reopening(team, record(team.ann, 6, day: 2))
    _ = record(team.ann, 1, day: 8)  // Better news since then doesn't take the right away.
    for supporter in [team.ann, team.lea] {
      expect refusal(supporter, call)
        == "Only someone who voted against this decision can reopen it."
    }

    team.cy.send(call)
    page = page_of(team.bo, 1)
    expect page.stage is :new_vote and page.votes[0].ballots.is_empty()
  })
}

test "two people reopening together start only one new vote" {
  play(() => {
    team = a_week_after_adoption()
    calls_made = [6, 7].map(value => reopening(team, record(team.ann, Value(value), day: 8)))
    dissenters = [team.bo, team.cy]
    simulate(only: [], () => {
      answers = tasks.map_index(2, i => refusal(dissenters[i], calls_made[i]))
      expect answers.sorted()
        == ["A vote on this is already open, so there's no need for another.", "It wasn't refused."]
      expect page_of(team.ann, 1).votes.size == 2
    })
  })
}

test "a reopening is saved once, even if the server crashes or its disk fails" {
  play(() => {
    team = a_week_after_adoption()
    call = reopening(team, record(team.ann, 6, day: 8))
    same_call = team.bo.with_header("idempotency-key", "reopening")
    _ = simulate(() => same_call.post_call(call))
    same_call.send(call)
    kill()
    start([])
    expect page_of(team.ann, 1).votes.size == 2
  })
}

test "a second adoption keeps the limits, but only newer measurements count against them" {
  play(() => {
    team = a_week_after_adoption()
    old_news = reopening(team, record(team.ann, 6, day: 8))
    team.bo.send(old_news)
    for person in [team.ann, team.bo] { vote(person, 1, in_favor) }
    adopt(team.lea, 1)
    expect refusal(team.cy, old_news)
      == "Only a measurement dated after the latest adoption counts."

    wait(day)
    team.bo.send(reopening(team, record(team.ann, 6, day: 9)))
    expect page_of(team.ann, 1).votes.size == 3
  })
}
