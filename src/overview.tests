import calls
import test_tabs { css }
import server/scenarios { day, wait }
import ./account { signed_in }
import ./main { play }
import ./team {
  Team, above, adopt, adopt_with_limit, against, disputed, disputed_by_two, drop_decision, new_team,
  propose, record, vote, watching,
}
import ./measures

with scenarios

// Makes a decision at each stage. There were six shutdowns on 2 March.
fn busy_team() -> Team {
  team = new_team()
  adopt(team.lea, disputed_by_two(team, cys_limit: above(9), title: "Crossed"), ["Bo", "Cy"])
  adopt_with_limit(team, above(6), "Holding")
  adopt(team.lea, disputed(team, title: "No limits"))
  drop_decision(team.lea, disputed(team, title: "Dropped"))
  _ = disputed(team, title: "Open")
  _ = propose(team.cy, "Fresh")

  wait(day)
  _ = record(team.ann, 6, day: 2)
  team
}

test "the overview sorts decisions by what they need, for each person" with test_tabs {
  play(() => {
    team = busy_team()
    ann = team.ann.open_tab("/")
    expect ann.texts(css(".stats > div")) == [
      "May be reopened 1",
      "Waiting for your vote 1",
      "In force 3",
      "Needs measuring 0",
      "Limits holding 2",
    ]
    expect ann.texts(css(".reopenable > hgroup")) == ["Crossed Bo or Cy may reopen this decision."]
    expect ann.texts(css(".reopenable .summary")) == ["Crossed: 6 a week on Mar 2, 2027"]
    expect ann.texts(css(".open-vote"))
      == ["Fresh 0 for, 0 against Vote", "Open 2 for, 1 against You voted"]
    expect ann.texts(css(".holding .decision, .holding hgroup p, .holding .summary")) == [
      "Holding",
      "Bo's condition: more than 6 a week",
      "At the limit: 6 a week on Mar 2, 2027",
      "Crossed",
      "Cy's condition: more than 9 a week",
      "Holding: 6 a week on Mar 2, 2027",
    ]
    expect not ann.is_visible("Reopen")

    cy = team.cy.open_tab("/")
    cy.click("Reopen")
    cy.click("Start a new vote")
    expect cy.is_visible("Should we keep this decision?")
    cy.click("Overview")
    expect cy.texts(css(".open-vote")).last() == "Crossed Reopened 0 for, 0 against Vote"
    expect cy.texts(css(".stats dd")) == ["0", "3", "2", "0", "1"]
  })
}

test "a figure that's typed in on the overview moves its decision up at once" with test_tabs {
  play(() => {
    team = watching()
    tab = team.ann.open_tab("/")
    tab.click("Record Shutdowns on row C")
    tab.type("Value", "6")
    tab.click("Save measurement")
    expect tab.is_visible("The measurement is saved.") and tab.count(css("dialog")) == 0
    expect tab.is_visible("Bo may reopen this decision.")
  })
}

test "a teammate's crossing doesn't close the dialog that someone is typing in" with test_tabs {
  play(() => {
    team = watching()
    tab = team.ann.open_tab("/")
    tab.click("Record Shutdowns on row C")
    tab.type("Value", "3")
    _ = record(team.cy, 9, day: 2)
    wait(3s)
    expect tab.is_visible("Save measurement") and tab.value("Value") == "3"
  })
}

test "the list of decisions gives each one's stage" with test_tabs {
  play(() => {
    expect busy_team().bo.open_tab("/decisions").texts(css("tbody .badge"))
      == ["Voting", "Voting", "Turned down", "In force", "In force", "May be reopened"]
  })
}

test "a measure lists the limits on it, and no other measure's" with test_tabs {
  play(() => {
    team = busy_team()
    tab = team.bo.open_tab("/measures/1")
    expect tab.texts(css(".list > li")) == [
      "Holding Vote again if more than 6 a week. In force",
      "Crossed Vote again if more than 5 a week. Crossed on Mar 2, 2027. May be reopened",
      "Crossed Vote again if more than 9 a week. May be reopened",
    ]
    tab.visit("/measures/{team.bo.send(Server.measures.add("Wind", "m/s"))}")
    expect not tab.is_visible("Decisions that depend on this")
  })
}

test "a new team's overview says what to do" with test_tabs {
  play(() => {
    tab = signed_in("admin").open_tab("/")
    expect tab.texts(css(".stats dd")) == ["0", "0", "0", "0", "0"]
    expect tab.is_visible("No vote is open. Anyone on the team can propose a decision.")
  })
}

test "a small chart has the latest 26 figures, or goes back as far as the crossing" {
  play(() => {
    team = busy_team()
    wait(28 * day)
    for date in 3..=30 { _ = record(team.ann, 1, day: date) }
    crossed = team.bo.send(Server.overview.get()).in_force.last() else panic("it's in force")
    expect crossed.watchlist.watches.map(watch => watch.points[0].date.day) == [2, 5]
  })
}
