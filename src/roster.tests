import test_tabs { css }
import server/scenarios { becomes_true, day, wait }
import ./account { signed_in }
import ./main { play }
import ./people
import ./team { adopt_with_limit, disputed, in_favor, new_team, record, set_disabled, vote }

with scenarios, test_tabs

test "an open vote names who is missing, but nobody who has left or is only invited" {
  play(() => {
    team = new_team()
    id = disputed(team)
    team.lea.send(Server.people.invite("Di", "di@example.com", :engineer))
    tab = team.lea.open_tab("/decisions/{id}")
    expect tab.texts(css(".missing")) == ["Admin and Cy haven't voted yet."]
    set_disabled(team, "Cy", true)
    expect becomes_true(5s, () => tab.is_visible("Admin hasn't voted yet."))
    vote(signed_in("admin"), id, in_favor)
    expect becomes_true(5s, () => tab.is_visible("Everyone has voted."))
  })
}

test "a limit is still watched after its dissenter has left" {
  play(() => {
    team = new_team()
    adopt_with_limit(team)
    set_disabled(team, "Bo", true)
    wait(day)
    _ = record(team.ann, 6, day: 2)
    tab = team.ann.open_tab("/")
    expect tab.is_visible("Its dissenters have all left, so anyone may reopen this decision.")
    expect tab.is_visible("Crossed: 6 a week on Mar 2, 2027")
  })
}
