// Two shutdowns on one day may be typed in as 1 and 1, but one shutdown mustn't count twice.
import tasks
import test_tabs { BrowserTab, css }
import server/scenarios { wait }
import ./main { play }
import ./measures
import ./team { Team, march, new_team, record, shutdowns, withdraw }

with scenarios, test_tabs

const confirm = "Mine is another, so save it too"

fn recorders(team: Team) -> List<Text> {
  team.lea.send(Server.measures.one(shutdowns)).log.map(it => it.recorder).sorted()
}

// Ann has typed in 3 for today, and Cy tries to as well.
fn cy_repeats(team: Team) -> BrowserTab {
  _ = record(team.ann, 3, day: 1)
  tab = team.cy.open_tab("/measures")
  tab.click("Record Shutdowns on row C")
  tab.type("Value", "3")
  tab.click("Save measurement")
  tab
}

test "a repeat is saved only when it's confirmed, and once, whatever the network does" {
  play(() => {
    team = new_team()
    tab = cy_repeats(team)
    expect tab.texts(css(".repeat")) == ["Ann has already typed in that figure for that day."]
    tab.click("Save measurement")
    expect recorders(team) == ["Ann"]

    tab.click(confirm)
    tab.set_network(each(:ok, :lost_request(1), :lost_reply(1), :repeat(5s)))
    tab.click("Save measurement")
    wait(45s)
    expect recorders(team) == ["Ann", "Cy"] and tab.count(css("dialog")) == 0
  })
}

test "a confirmation that's sent again as a new request adds nothing" {
  play(() => {
    team = new_team()
    anns = record(team.ann, 3, day: 1)
    confirmed = Server.measures.record(shutdowns, march(1), 3, "", Set.of([anns]))
    _ = team.cy.send(confirmed)
    if each(false, true) { withdraw(team.ann, anns) }

    expect team.cy.send(confirmed) fails e and e.code == "repeat"
    expect recorders(team) == ["Ann", "Cy"]
  })
}

test "of two people who confirm together, only one is saved" {
  play(() => {
    team = new_team()
    anns = record(team.ann, 3, day: 1)
    confirmed = Server.measures.record(shutdowns, march(1), 3, "", Set.of([anns]))
    people = [team.bo, team.cy]
    simulate(only: [], () => {
      expect tasks.map_index(2, i => people[i].send(confirmed) succeeds).sorted() == [false, true]
      expect recorders(team).size == 2
    })
  })
}

test "someone is asked again if yet another is saved before they confirm" {
  play(() => {
    team = new_team()
    tab = cy_repeats(team)
    for person in [team.ann, team.bo] {
      known = person.send(Server.measures.repeats(shutdowns, march(1), 3)).map(it => it.id)
      _ = person.send(Server.measures.record(shutdowns, march(1), 3, "", Set.of(known)))
    }

    tab.click(confirm)
    tab.click("Save measurement")
    expect tab.texts(css(".repeat"))
      == ["Ann (2 times) and Bo have already typed in that figure for that day."]
    expect not tab.is_checked(confirm) and recorders(team) == ["Ann", "Ann", "Bo"]
  })
}

test "a confirmation doesn't carry over to another figure or another day" {
  play(() => {
    team = new_team()
    _ = record(team.bo, 4, day: 1)
    _ = team.bo.send(Server.measures.record(shutdowns, march(1).plus_days(-1) else march(1), 3, ""))
    tab = cy_repeats(team)
    tab.click(confirm)
    (field, text) = each(("Value", "4"), ("Date", "2027-02-28"))
    tab.type(field, text)
    expect tab.count(css(".repeat")) == 0
    tab.click("Save measurement")
    expect tab.texts(css(".repeat")) == ["Bo has already typed in that figure for that day."]
    expect not recorders(team).has("Cy")
  })
}
