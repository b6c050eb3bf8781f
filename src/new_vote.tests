// Who may call a new vote, and when a lead may close it.
import test_tabs { css }
import server/scenarios { becomes_true, day, wait }
import ../share/values { Value }
import ./account { signed_in }
import ./limits
import ./main { play }
import ./people { id_of }
import ./records { Grounds }
import ./team {
  Team, adopt, against, disputed, drop_decision, in_favor, new_team, page_of, record, vote,
}

with scenarios, test_tabs

// Lea adopts decision 1 on 1 March with Bo's limit of five, and Cy hasn't voted. It's then 2 March,
// and Ann has typed in this figure.
fn after_measuring(value: Value) -> (Team, Grounds) {
  team = new_team()
  adopt(team.lea, disputed(team), ["Bo"])
  wait(day)
  measurement_id = record(team.ann, value, day: 2)
  grounds = Grounds { vote: 1, dissenter_id: id_of(team.lea, "Bo"), measurement_id }
  (team, grounds)
}

fn after_reopening() -> Team {
  (team, grounds) = after_measuring(7)
  team.bo.send(Server.limits.reopen(1, grounds, ""))
  team
}

fn vote_as_before(team: Team) {
  for person in [team.lea, team.ann] { vote(person, 1, in_favor) }
  vote(team.bo, 1, against())
}

// ## Overturning

const is_kept = "This can't be overturned while more are for it than against."

test "what the team votes to keep can't be overturned, but a tie can" {
  play(() => {
    team = after_reopening()
    vote_as_before(team)
    expect drop_decision(team.lea, 1) fails e and e.message == is_kept
    wait(7 * day)
    for lead in [team.lea, signed_in("admin")] {
      expect drop_decision(lead, 1) fails e and e.message == is_kept
    }

    tab = team.lea.open_tab("/decisions/1")
    expect tab.is_disabled("Overturn") and tab.is_visible(is_kept)
    vote(team.cy, 1, against())
    expect adopt(team.lea, 1) fails e and e.message.starts_with("It takes more votes for")
    expect becomes_true(2s, () => tab.is_disabled("Adopt again") and not tab.is_visible(is_kept))
    wait(1s)
    tab.click("Overturn")
    tab.click("Close it for good")
    expect tab.texts(css(".closed-vote h3")) == ["Overturned by Lea", "Adopted by Lea"]
  })
}

test "a new proposal can be turned down at once, though more are for it" {
  play(() => {
    team = after_reopening()
    id = disputed(team)
    drop_decision(team.lea, id)
    expect page_of(team.bo, id).stage is :turned_down
  })
}
