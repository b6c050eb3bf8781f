// Correcting a measure's name or unit. wordings.tests has what that does to a ballot that's being
// written.
import calls { Edit }
import test_tabs { BrowserTab, css }
import server/scenarios { TestClient, anonymous, checkpoint, day, kill, start, wait }
import ./account { signed_in }
import ./mailboxes { nobody_is_mailed }
import ./main { play }
import ./measures
import ./records { Measure }
import ./team {
  Team, adopt, against, correct, disputed, drop_decision, energy, in_favor, record, reopening,
  team_without_measures, too_little, vote, withdraw, wording_of,
}

with scenarios

const stops = 1
const as_added = Measure { name: "Energy from row D", unit: "MW" }

// It's 12 March, and Ann has just added two measures, each with a slip.
fn team_with_slips() -> Team {
  team = team_without_measures()
  wait(11 * day)
  _ = team.ann.send(Server.measures.add("Shutdwons on row D", "stop"))
  _ = team.ann.send(Server.measures.add(as_added.name, as_added.unit))
  team
}

test "a lead or an admin corrects a measure, and not even the engineer who added it can" {
  play(() => {
    team = team_with_slips()
    corrected = Measure { ..as_added, unit: each("MWh", "MW") }
    call = Server.measures.correct(energy, Edit.of(as_added, corrected))
    expect team.ann.send(call) fails e and e.kind is :forbidden
    expect anonymous().send(call) fails e and e.kind is :signed_out
    expect wording_of(team.bo, energy) == as_added
    expect signed_in(each("admin", "Lea")).send(call) == corrected
    expect wording_of(team.bo, energy) == corrected
  })
}

test "a correction frees the old name, and takes the new one" {
  play(() => {
    team = team_with_slips()
    correct(team.lea, stops, "Shutdowns on row D", "stop")
    expect team.ann.send(Server.measures.add("Shutdwons on row D", "stop")) == 3
    taken = "There's already a measure with that name."
    expect team.ann.send(Server.measures.add("shutdowns on row d", "stop")) fails e
      and e.message == taken
    expect correct(team.lea, stops, " energy  FROM row d", "stop") fails e and e.message == taken
    correct(team.lea, energy, "Energy from Row D", "MW")
    expect team.bo.send(Server.measures.list()).map(it => it.name)
      == ["Shutdowns on row D", "Energy from Row D", "Shutdwons on row D"]
  })
}

test "a correction doesn't make a measure" {
  play(() => {
    call = Server.measures.correct(3, Edit.of(as_added, Measure { ..as_added, name: "Yaw" }))
    expect team_with_slips().lea.send(call) fails e and e.message == "There's no such measure."
  })
}

// ## Measures that a condition is on

const in_use =
  "A dissenter's condition is on this measure, so neither its name nor its unit can change."

type Fate = still_open | turned_down | not_accepted | accepted | reopened | overturned

// Bo attaches a condition on energy to his ballot on decision 1.
fn attach_condition(team: Team, fate: Fate) {
  vote(team.bo, disputed(team), against(too_little))
  match fate {
    :still_open => {}
    :turned_down => drop_decision(team.lea, 1)
    :not_accepted => adopt(team.lea, 1)
    else => adopt(team.lea, 1, ["Bo"])
  }

  if fate is not (:reopened | :overturned) { return }
  wait(day)
  team.bo.send(reopening(team, record(team.ann, 90, day: 13, of: energy)))
  for person in [team.lea, team.ann, team.bo] { vote(person, 1, against()) }
  if fate is :overturned { drop_decision(team.lea, 1) }
}

test "no correction moves a limit, or changes a ballot or a closed vote's record" {
  play(() => {
    team = team_with_slips()
    attach_condition(team, each(Fate.all))
    for lead in [team.lea, signed_in("admin")] {
      expect correct(lead, energy, as_added.name, "kW") fails e and e.message == in_use
      expect correct(lead, energy, as_added.name, "mW") fails e and e.message == in_use
      expect correct(lead, energy, "Energy from row E", "MW") fails e and e.message == in_use
      expect correct(lead, energy, "Energy from  Row D", "MW") fails e and e.message == in_use
      correct(lead, energy, as_added.name, as_added.unit)
    }

    expect wording_of(team.bo, energy) == as_added
    correct(team.lea, stops, "Shutdowns on row D", "stops")
    expect team.bo.send(Server.measures.list()).map(it => "{it.name}: {it.unit}")
      == ["Shutdowns on row D: stops", "Energy from row D: MW"]
  })
}

test "under a condition, Loss in MW doesn't become Loss in mW" {
  play(() => {
    team = team_with_slips()
    correct(team.lea, energy, "Loss in MW", "MW")
    fate = each(Fate.accepted, Fate.still_open, Fate.turned_down)
    attach_condition(team, fate)
    for lead in [team.lea, signed_in("admin")] {
      for name in ["Loss in mW", "Loss  in MW", "Loss inMW"] {
        expect correct(lead, energy, name, "MW") fails e and e.message == in_use
      }

      correct(lead, energy, "Loss in MW", "MW")
    }

    expect wording_of(team.bo, energy).name == "Loss in MW"
    if fate is not :still_open { return }
    vote(team.bo, 1, against())
    correct(team.lea, energy, "Loss in mW", "MW")
    expect wording_of(team.bo, energy).name == "Loss in mW"
  })
}

test "a measure can be corrected once its last condition is taken off an open ballot" {
  play(() => {
    team = team_with_slips()
    attach_condition(team, :still_open)
    vote(team.cy, 1, against(too_little))
    vote(team.bo, 1, against())
    expect correct(team.lea, energy, as_added.name, "MWh") fails e and e.message == in_use
    vote(team.cy, 1, in_favor)
    correct(team.lea, energy, as_added.name, "MWh")
    expect wording_of(team.bo, energy).unit == "MWh"
  })
}

// ## Through the page

fn open_correction(person: TestClient, id: Int) -> BrowserTab {
  tab = person.open_tab("/measures/{id}")
  tab.click("Correct")
  tab
}

fn save(tab: BrowserTab, name: Str, unit: Str) {
  tab.type("What is measured", name)
  tab.type("Unit", unit)
  tab.click("Save")
}

test "a correction shows without a reload, keeps its address, and mails nobody" with test_tabs {
  play(() => {
    (team, since) = (team_with_slips(), checkpoint())
    (bo, ann) = (team.bo.open_tab("/measures"), team.ann.open_tab("/measures/{stops}"))
    lea = open_correction(team.lea, stops)
    expect lea.value("What is measured") == "Shutdwons on row D" and lea.value("Unit") == "stop"
    save(lea, "Shutdowns on row D", "stops")
    wait(3s)
    expect bo.texts(css("tbody a")) == ["Energy from row D", "Shutdowns on row D"]
    heading = css("main > header :is(h1, p)")
    expect lea.texts(heading) == ["Shutdowns on row D", "Unit: stops"]
    expect ann.texts(heading) == ["Shutdowns on row D", "Unit: stops"]
    expect lea.count(css("dialog")) == 0

    kill()
    start([])
    bo.visit("/measures/{stops}")
    expect bo.texts(heading) == ["Shutdowns on row D", "Unit: stops"]
    expect nobody_is_mailed(since)
  })
}

test "a new unit converts no number, and leaves the log as it was" with test_tabs {
  play(() => {
    team = team_with_slips()
    _ = record(team.ann, 96.5, day: 10, of: energy)
    typo = record(team.ann, 101, day: 11, of: energy)
    withdraw(team.ann, typo, of: energy)
    tab = open_correction(team.lea, energy)
    save(tab, as_added.name, "MWh")
    expect tab.texts(css("tbody tr"))
      == ["Mar 11, 2027 101 Ann Withdrawn: A typo", "Mar 10, 2027 96.5 Ann"]
    tab.click("Measures")
    expect tab.texts(css("tbody tr"))[0] == "Energy from row D 96.5 MWh Mar 10, 2027 Record"
    tab.click("Record Energy from row D")
    expect tab.texts(css("dialog .unit")) == ["MWh"]
  })
}

test "a half-typed figure's form takes the new wording" with test_tabs {
  play(() => {
    (team, is_list) = (team_with_slips(), each(true, false))
    tab = team.bo.open_tab(if is_list { "/measures" } else { "/measures/2" })
    tab.click(if is_list { "Record Energy from row D" } else { "Record a measurement" })
    tab.type("Value", "96.5")
    correct(team.lea, energy, "Output of row D", "MWh")
    wait(3s)
    expect tab.texts(css("dialog :is(h2, .unit)")) == ["Output of row D", "MWh"]
    expect tab.value("Value") == "96.5"
  })
}

test "only a lead or an admin is offered Correct" with test_tabs {
  play(() => {
    team = team_with_slips()
    offered = [team.ann, team.lea, signed_in("admin")].map(
      person => person.open_tab("/measures/{stops}").is_visible("Correct")
    )
    expect offered == [false, true, true]
  })
}

test "a name and a unit are checked as for a new measure" with test_tabs {
  play(() => {
    team = team_with_slips()
    tab = open_correction(team.lea, stops)
    refusals: List<(Text, Text, Text)> = [
      (" energy  FROM row d", "stop", "There's already a measure with that name."),
      (" ", "stop", "Enter a name of up to 80 characters."),
      ("å".repeat(81), "stop", "Enter a name of up to 80 characters."),
      ("Shutdowns", " ", "Enter a unit of up to 24 characters."),
      ("Shutdowns", "°".repeat(25), "Enter a unit of up to 24 characters."),
    ]
    for (name, unit, message) in refusals {
      save(tab, name, unit)
      expect tab.texts(css(".field-error")) == [message]
      expect wording_of(team.bo, stops) == Measure { name: "Shutdwons on row D", unit: "stop" }
    }

    save(tab, "å".repeat(80), "°".repeat(24))
    expect wording_of(team.bo, stops) == Measure { name: "å".repeat(80), unit: "°".repeat(24) }
  })
}

test "saving with nothing changed does nothing, not even undo a correction" with test_tabs {
  play(() => {
    team = team_with_slips()
    (tab, unit) = (open_correction(team.lea, energy), each("MW", "MWh"))
    correct(signed_in("admin"), energy, as_added.name, unit)
    wait(3s)
    tab.click("Save")
    expect tab.count(css("dialog")) == 0
    expect wording_of(team.bo, energy) == Measure { ..as_added, unit }
  })
}

test "someone else's correction isn't overwritten unseen" with test_tabs {
  play(() => {
    team = team_with_slips()
    (lea, admin) = (open_correction(team.lea, energy), open_correction(signed_in("admin"), energy))
    lea.type("Unit", "kWh")
    has_her_page_heard = each(true, false)
    if not has_her_page_heard {
      lea.set_network(:late_request(5s))
      lea.click("Save")
    }

    save(admin, as_added.name, "MWh")
    wait(20s)
    if has_her_page_heard { lea.click("Save") }
    expect lea.has_text(css("dialog"), "changed")
    expect wording_of(team.bo, energy).unit == "MWh"
  })
}

test "a correction whose reply is lost isn't taken for someone else's" with test_tabs {
  play(() => {
    team = team_with_slips()
    tab = open_correction(team.lea, energy)
    tab.set_network(each(:lost_request(1), :lost_reply(1), :repeat(5s)))
    save(tab, as_added.name, "MWh")
    wait(45s)
    expect tab.count(css("dialog")) == 0 and tab.is_visible("Unit: MWh")
  })
}

test "the forms say when a measure can be corrected" with test_tabs {
  play(() => {
    team = team_with_slips()
    tab = open_correction(team.lea, energy)
    expect tab.is_visible("Its figures stay as they are. No number is converted.")
    attach_condition(team, :accepted)
    wait(3s)
    expect tab.has_text(css("dialog"), "Neither its name nor its unit can change now")
    save(tab, as_added.name, "kW")
    expect tab.is_visible(in_use) and wording_of(team.bo, energy) == as_added
    save(tab, as_added.name, as_added.unit)
    expect tab.count(css("dialog")) == 0

    tab.click("Measures")
    tab.click("New measure")
    expect tab.texts(css("dialog p"))
      == ["A lead can correct either later, until a dissenter's condition is on this measure."]
  })
}
