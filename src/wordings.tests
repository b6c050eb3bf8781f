// A condition is saved only in the name and unit that its dissenter saw as they wrote it, however
// they began, wherever they've been since, and whenever its measure was corrected.
import test_tabs { BrowserTab, css }
import server/scenarios { day, wait }
import ../share/conditions { Condition }
import ./main { play }
import ./measures { Wording }
import ./team {
  Team, above, against, correct, new_team, page_of, propose, record, reopening, vote, watching,
}

with scenarios, test_tabs

const energy = 2
const as_written = Wording { name: "Energy", unit: "MWh" }
const too_little = Condition { measure_id: energy, direction: :below, threshold: 100 }

// Decision 1 is in its second vote, so its page has a Record button as well as the ballot.
fn reopened() -> Team {
  team = watching()
  team.bo.send(reopening(team, record(team.ann, 6, day: 2)))
  team
}

fn attach(tab: BrowserTab) {
  if tab.is_visible("Change my vote") { tab.click("Change my vote") }
  tab.click("Against")
  if not tab.is_checked("Attach a condition") { tab.click("Attach a condition") }
}

fn fill_in(tab: BrowserTab) {
  tab.type("Direction", "below")
  tab.type("Limit", "100")
}

type Start = first_ballot | new_measure | other_condition | same_measure

// Bo writes his condition, and doesn't cast it yet.
fn begin(team: Team, start: Start) -> BrowserTab {
  if start is not :new_measure { _ = team.ann.send(Server.measures.add("Energy", "MWh")) }
  if start is :other_condition { vote(team.bo, 1, against(above(5))) }
  if start is :same_measure {
    vote(team.bo, 1, against(Condition { ..too_little, threshold: 9 }))
  }

  tab = team.bo.open_tab("/decisions/1")
  attach(tab)
  if start is :new_measure {
    tab.click("Add a new measure")
    tab.type("What is measured", "Energy")
    tab.type("Unit", "MWh")
    tab.click("Add measure")
  } else if start is not :same_measure {
    tab.type("Vote again if", "Energy")
  }

  fill_in(tab)

  // From another device, he takes his saved condition off, which frees its measure.
  if start is :same_measure { vote(team.bo, 1, against()) }
  tab
}

// A question about his other device's ballot says nothing of the measure.
fn cast(tab: BrowserTab) {
  tab.click("Cast my vote")
  if not tab.is_visible("Keep mine") { return }
  tab.click("Keep mine")
  tab.click("Cast my vote")
}

type Trip =
  | staying
  | back
  | link
  | reload
  | closed_tab
  | hidden_tab
  | offline
  | switched_off
  | saving_a_figure

// Returns the tab that he comes back to.
fn take_trip(team: Team, take tab: BrowserTab, trip: Trip, meanwhile: fn()) -> BrowserTab {
  match trip {
    :staying | :reload => {}
    :back | :link => tab.click("Overview")
    :closed_tab => tab.close()
    :hidden_tab => tab.hide()
    :offline => tab.set_network(:offline, optional: true)
    :switched_off => tab.click("For keeping it")
    :saving_a_figure => {
      tab.click("Record Shutdowns on row C")
      tab.type("Value", "{team.bo.send(Server.measures.one(1)).log.size}")
      tab.set_network(:late_request(2s))
      tab.click("Save measurement")
    }
  }

  meanwhile()
  match trip {
    :staying => {}
    :back => tab.back()
    :link => tab.click(css("main a", text: "Raise the cut-out speed"))
    :reload => tab.reload()
    :closed_tab => tab = team.bo.open_tab("/decisions/1")
    :hidden_tab => tab.show()
    :offline | :saving_a_figure => tab.set_network(:ok)
    :switched_off => attach(tab)
  }

  wait(10s)
  tab
}

fn saved_condition(team: Team) -> Condition? { page_of(team.bo, 1).my_choice?.condition }

type When = before | meanwhile | after

fn expect_cast_as_seen(start: Start, trips: [Trip], when: When, corrected: Wording) {
  team = reopened()
  var tab = begin(team, start)
  if when is :before { correct(team.lea, energy, corrected.name, corrected.unit) }
  wait(3s)
  for trip in trips {
    tab = take_trip(team, tab, trip, () => {
      if when is :meanwhile { correct(team.lea, energy, corrected.name, corrected.unit) }
    })
  }

  if when is :after { correct(team.lea, energy, corrected.name, corrected.unit) }
  wait(3s)
  if tab.is_visible("Change my vote") { tab.click("Change my vote") }
  cast(tab)
  expect saved_condition(team)?.measure_id != energy

  // Once he has been stopped, he can cast it in the new wording.
  attach(tab)
  tab.type("Vote again if", corrected.name)
  fill_in(tab)
  cast(tab)
  expect saved_condition(team) == too_little
}

test "no first press casts a condition whose unit has changed since it was written" {
  set_time_limit(5m)
  play(() => {
    in_kwh = Wording { ..as_written, unit: "kWh" }
    expect_cast_as_seen(each(Start.all), [each(Trip.all)], each(When.all), in_kwh)
  })
}

test "nor one whose name has changed, even in case, after any two trips" {
  set_time_limit(5m)
  play(() => {
    trips = [each(Trip.all), each(Trip.back, Trip.reload, Trip.closed_tab)]
    expect_cast_as_seen(:first_ballot, trips, :meanwhile, Wording { ..as_written, name: "ENERGY" })
  })
}

test "a condition whose measure is unchanged is still there to cast after any trip" {
  set_time_limit(5m)
  play(() => {
    team = reopened()
    tab = take_trip(team, begin(team, :first_ballot), each(Trip.all), () => {
      _ = team.ann.send(Server.measures.add("Yaw eror", "degrees"))
      correct(team.lea, 3, "Yaw error", "degrees")
    })

    tab.click("Cast my vote")
    expect saved_condition(team) == too_little
  })
}

test "a condition can be put on a measure with any characters in its name and unit" {
  play(() => {
    team = new_team()
    _ = team.ann.send(Server.measures.add(" 3 \"Række\"  <C>\r\n\u{200b}", " %\t "))
    tab = team.bo.open_tab("/decisions/{propose(team.ann)}")
    attach(tab)
    tab.type(
      "Vote again if",
      tab.attribute(css("option:nth-of-type(3)", showing: "Række"), "value") else "",
    )
    fill_in(tab)
    if each(false, true) { tab.reload() }
    tab.click("Cast my vote")
    expect saved_condition(team) == too_little
  })
}
