// A condition is saved only in the name and unit that its dissenter saw as they wrote it, however
// they began, wherever they've been since, and whenever its measure was corrected.
import calls { Edit, Seen }
import test_tabs { BrowserTab, css }
import server/scenarios { day, wait }
import ../share/conditions { Condition }
import ./main { play }
import ./measures
import ./records { Measure }
import ./team {
  Team, above, add_energy, against, correct, disputed, energy, new_team, page_of, propose, record,
  reopening, too_little, vote, watching, wording_of,
}
import ./votes

with scenarios, test_tabs

const as_written = Measure { name: "Energy", unit: "MWh" }

fn attach(tab: BrowserTab) {
  if tab.is_visible("Change my vote") { tab.click("Change my vote") }
  tab.click("Against")
  if not tab.is_checked("Attach a condition") { tab.click("Attach a condition") }
}

fn fill_in(tab: BrowserTab) {
  tab.type("Direction", "below")
  tab.type("Limit", "100")
}

// Fills in `too_little`, on the measure that has this name or option.
fn write_condition(tab: BrowserTab, measure: Str) {
  attach(tab)
  tab.type("Vote again if", measure)
  fill_in(tab)
}

fn saved_condition(team: Team) -> Condition? { page_of(team.bo, 1).my_choice?.condition }

// Nobody has voted on decision 1 yet.
fn proposed() -> Team {
  team = new_team()
  add_energy(team)
  _ = propose(team.ann)
  team
}

test "a request with a condition has to give its measure's name and unit" {
  play(() => {
    team = proposed()
    asked = Seen.of(page_of(team.bo, 1).question)
    if each(false, true) { correct(team.lea, energy, "Output", "kWh") }
    change = Edit.of(none, some(against(too_little)))
    expect team.bo.send(Server.votes.cast(asked, change)) fails e and e.kind is :invalid
    expect page_of(team.bo, 1).my_choice is none

    seen = Seen.of(some(wording_of(team.bo, energy)))
    expect team.bo.send(Server.votes.cast(asked, change, seen)) == against(too_little)
    expect team.cy.send(Server.votes.cast(asked, Edit.of(none, against()))) == against()
  })
}

// ## While the form is open

test "an open ballot's list of measures takes the new wording" {
  play(() => {
    team = proposed()
    tab = team.bo.open_tab("/decisions/1")
    attach(tab)
    correct(team.lea, energy, "Output", "kWh")
    wait(3s)
    write_condition(tab, "Output")
    tab.click("Cast my vote")
    expect tab.texts(css(".condition")) == ["Output: less than 100 kWh"]
  })
}

test "no condition lands on a wording that its dissenter hasn't seen" {
  play(() => {
    team = proposed()
    tab = team.bo.open_tab("/decisions/1")
    attach(tab)
    tab.type("Vote again if", "Shutdowns on row C")
    write_condition(tab, "Energy")
    has_his_page_heard = each(true, false)
    if not has_his_page_heard {
      tab.set_network(:late_request(5s))
      tab.click("Cast my vote")
    }

    correct(team.lea, energy, "Energy", "kWh")
    wait(20s)
    tab.set_network(:ok)
    if has_his_page_heard { tab.click("Cast my vote") }
    expect tab.has_text(css("form"), "has changed since") and page_of(team.bo, 1).my_choice is none
    tab.click("Cast my vote")
    expect tab.texts(css(".condition")) == ["Energy: less than 100 kWh"]
  })
}

test "a correction of another measure doesn't stop a ballot" {
  play(() => {
    team = new_team()
    add_energy(team)
    tab = team.bo.open_tab("/decisions/{disputed(team)}")
    tab.click("Change my vote")
    tab.type("Limit", "6")
    correct(team.lea, energy, "Energy", "kWh")
    wait(3s)
    tab.click("Cast my vote")
    expect tab.texts(css(".condition")) == ["Shutdowns on row C: more than 6 a week"]
  })
}

// ## Coming back to the form

// Decision 1 is in its second vote, so its page has a Record button as well as the ballot.
fn reopened() -> Team {
  team = watching()
  team.bo.send(reopening(team, record(team.ann, 6, day: 2)))
  team
}

type Start = first_ballot | new_measure | other_condition | same_measure

// Bo writes his condition, and doesn't cast it yet.
fn begin(team: Team, start: Start) -> BrowserTab {
  if start is not :new_measure { add_energy(team) }
  if start is :other_condition { vote(team.bo, 1, against(above(5))) }
  if start is :same_measure {
    vote(team.bo, 1, against(Condition { ..too_little, threshold: 9 }))
  }

  tab = team.bo.open_tab("/decisions/1")
  attach(tab)
  if start is :new_measure {
    tab.click("Add a new measure")
    tab.type("What is measured", "Energy")
    tab.type("Unit", "MWh")
    tab.click("Add measure")
  } else if start is not :same_measure {
    tab.type("Vote again if", "Energy")
  }

  fill_in(tab)

  // From another device, he takes his saved condition off, which frees its measure.
  if start is :same_measure { vote(team.bo, 1, against()) }
  tab
}

// A question about his other device's ballot says nothing of the measure.
fn cast(tab: BrowserTab) {
  tab.click("Cast my vote")
  if not tab.is_visible("Keep mine") { return }
  tab.click("Keep mine")
  tab.click("Cast my vote")
}

type Trip =
  | staying
  | back
  | link
  | reload
  | closed_tab
  | hidden_tab
  | offline
  | switched_off
  | saving_a_figure

// Returns the tab that he comes back to.
fn take_trip(team: Team, take tab: BrowserTab, trip: Trip, meanwhile: fn()) -> BrowserTab {
  match trip {
    :staying | :reload => {}
    :back | :link => tab.click("Overview")
    :closed_tab => tab.close()
    :hidden_tab => tab.hide()
    :offline => tab.set_network(:offline, optional: true)
    :switched_off => tab.click("For keeping it")
    :saving_a_figure => {
      tab.click("Record Shutdowns on row C")
      tab.type("Value", "{team.bo.send(Server.measures.one(1)).log.size}")
      tab.set_network(:late_request(2s))
      tab.click("Save measurement")
    }
  }

  meanwhile()
  match trip {
    :staying => {}
    :back => tab.back()
    :link => tab.click(css("main a", text: "Raise the cut-out speed"))
    :reload => tab.reload()
    :closed_tab => tab = team.bo.open_tab("/decisions/1")
    :hidden_tab => tab.show()
    :offline | :saving_a_figure => tab.set_network(:ok)
    :switched_off => attach(tab)
  }

  wait(10s)
  tab
}

type When = before | meanwhile | after

fn expect_cast_as_seen(start: Start, trips: [Trip], when: When, corrected: Measure) {
  team = reopened()
  var tab = begin(team, start)
  if when is :before { correct(team.lea, energy, corrected.name, corrected.unit) }
  wait(3s)
  for trip in trips {
    tab = take_trip(team, tab, trip, () => {
      if when is :meanwhile { correct(team.lea, energy, corrected.name, corrected.unit) }
    })
  }

  if when is :after { correct(team.lea, energy, corrected.name, corrected.unit) }
  wait(3s)
  if tab.is_visible("Change my vote") { tab.click("Change my vote") }
  cast(tab)
  expect saved_condition(team)?.measure_id != energy

  // Once he has been stopped, he can cast it in the new wording.
  write_condition(tab, corrected.name)
  cast(tab)
  expect saved_condition(team) == too_little
}

test "after Back or a reload, a condition isn't cast in another name or unit" {
  play(() => {
    team = proposed()
    tab = team.bo.open_tab("/decisions/1")
    write_condition(tab, "Energy")
    (trip, (name, unit)) =
      (each(Trip.back, Trip.reload), each(("Energy", "kWh"), ("Output", "MWh")))
    _ = take_trip(team, tab, trip, () => {
      correct(team.lea, energy, name, unit)
      wait(3s)
    })

    tab.click("Cast my vote")
    expect page_of(team.bo, 1).my_choice is none

    write_condition(tab, name)
    tab.click("Cast my vote")
    expect tab.texts(css(".condition")) == ["{name}: less than 100 {unit}"]
  })
}

test "no first press casts a condition whose unit has changed since it was written" {
  set_time_limit(5m)
  play(() => {
    in_kwh = Measure { ..as_written, unit: "kWh" }
    expect_cast_as_seen(each(Start.all), [each(Trip.all)], each(When.all), in_kwh)
  })
}

test "nor one whose name has changed, even in case, after any two trips" {
  set_time_limit(5m)
  play(() => {
    trips = [each(Trip.all), each(Trip.back, Trip.reload, Trip.closed_tab)]
    expect_cast_as_seen(:first_ballot, trips, :meanwhile, Measure { ..as_written, name: "ENERGY" })
  })
}

test "a condition whose measure is unchanged is still there to cast after any trip" {
  set_time_limit(5m)
  play(() => {
    team = reopened()
    tab = take_trip(team, begin(team, :first_ballot), each(Trip.all), () => {
      _ = team.ann.send(Server.measures.add("Yaw eror", "degrees"))
      correct(team.lea, 3, "Yaw error", "degrees")
    })

    tab.click("Cast my vote")
    expect saved_condition(team) == too_little
  })
}

test "a condition can be put on a measure with any characters in its name and unit" {
  play(() => {
    team = new_team()
    _ = team.ann.send(Server.measures.add(" 3 \"Række\"  <C>\r\n\u{200b}", " %\t "))
    tab = team.bo.open_tab("/decisions/{propose(team.ann)}")
    attach(tab)
    option = tab.attribute(css("option:nth-of-type(3)", showing: "Række"), "value") else ""
    write_condition(tab, option)
    if each(false, true) { tab.reload() }
    tab.click("Cast my vote")
    expect saved_condition(team) == too_little
  })
}
