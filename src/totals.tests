// Limits on the total over several days. Each scene's figures are for days in March.
import calls { Seen }
import test_tabs { BrowserTab, css }
import server/scenarios { TestClient, checkpoint, day, kill, start, wait }
import ../share/conditions { Condition, Direction }
import ../share/points { Days }
import ../share/values { Value, written }
import ./mailboxes { deliveries_to, mails_to }
import ./main { play }
import ./measures
import ./screens { bos_tab, dots, open_record_form, read_dots }
import ./team {
  Team, above, add_energy, adopt, adopt_with_limit, against, answer, disputed, drop_decision,
  energy, in_favor, march, may_reopen, new_team, page_of, record, reopening, standing, too_little,
  vote, withdraw,
}
import ./votes
import ./watchlists { Watch }

with scenarios

const row_c = 2

// Lea adopts decision 1 on 1 March, and accepts Bo's condition. It's then 12 March.
fn team_with(direction: Direction, threshold: Value, unit: Str, days: Days) -> Team {
  team = new_team()
  _ = team.ann.send(Server.measures.add("Row C", unit))
  condition = Condition { measure_id: row_c, direction, threshold, kind: :total(days) }
  adopt_with_limit(team, condition)
  wait(11 * day)
  team
}

fn counting_stops() -> Team { team_with(:above, 5, "stops", days: 7) }

fn counting_energy() -> Team { team_with(:below, 100, "MWh", days: 3) }

fn record_all(person: TestClient, figures: [(Value, Int)]) {
  for (value, date) in figures { _ = record(person, value, date, of: row_c) }
}

fn watch_of(team: Team) -> Watch {
  page_of(team.bo, 1).watchlist?.watches[0] else panic("it's adopted")
}

fn totals(team: Team) -> Text { watch_of(team).points.map(it => written(it.value)).join(" ") }

test "a total that crosses is mailed with its period, and is grounds to reopen" {
  play(() => {
    (team, since) = (counting_stops(), checkpoint())
    expect answer(team.bo, reopening(team, record(team.ann, 4, day: 1, of: row_c)))
      == "No figure counts on that day, so it has no total."
    expect answer(team.bo, reopening(team, record(team.ann, 2, day: 2, of: row_c)))
      == "That total is within the limit."
    expect answer(team.bo, reopening(team, record(team.ann, 3, day: 4, of: row_c)))
      == "That total reaches the limit, but doesn't cross it."
    expect totals(team) == "2 5" and not may_reopen(team.bo, 1)

    last = record(team.ann, 1, day: 8, of: row_c)
    [mail] = mails_to("Bo", since) else panic("Bo should get one mail")
    expect mail.contains("Row C came to 6 stops from 2027-03-02 to 2027-03-08.")
    expect mail.contains("The limit is 5 stops in total over 7 days.")
    expect may_reopen(team.bo, 1)
    team.bo.send(reopening(team, last))
  })
}

test "a figure from eight days back isn't in a total over seven" {
  play(() => {
    team = counting_stops()
    record_all(team.ann, [(4, 1), (2, 2), (3, 4)])
    expect answer(team.bo, reopening(team, record(team.ann, 1, day: 9, of: row_c)))
      == "That total is within the limit."
    expect totals(team) == "2 5 4" and watch_of(team).latest?.period?.first == march(3)
    expect not may_reopen(team.bo, 1)
  })
}

test "a single figure past the limit is no grounds if its day's total isn't" {
  play(() => {
    team = counting_stops()
    _ = record(team.ann, -4, day: 2, of: row_c)
    expect answer(team.bo, reopening(team, record(team.ann, 8, day: 3, of: row_c)))
      == "That total is within the limit."
  })
}

test "an unmeasured day never makes a lower limit cross" {
  play(() => {
    team = counting_energy()
    _ = record(team.ann, 10, day: 1, of: row_c)
    withdraw(team.cy, record(team.cy, 1, day: 3, of: row_c), of: row_c)
    for date in [2, 4] {
      expect answer(team.bo, reopening(team, record(team.ann, 30, date, of: row_c)))
        == "That total has days that haven't been measured."
    }
  })
}

test "a reopening adds up its period afresh" {
  play(() => {
    team = counting_stops()
    shown = record(team.ann, 6, day: 8, of: row_c)
    record_all(team.cy, [(9, 3), (1, 8)])
    withdraw(team.ann, shown, of: row_c)
    team.bo.send(reopening(team, shown))
    saved = copy page_of(team.bo, 1).votes[0].reopening else panic("it's reopened")
    expect saved.evidence.value == 10 and saved.evidence.date == march(8) and not saved.is_withdrawn
  })
}

test "one measure can have both kinds of limit" {
  play(() => {
    team = counting_stops()
    adopt_with_limit(team, Condition { measure_id: row_c, direction: :above, threshold: 5 })
    wait(3 * day)
    record_all(team.ann, [(2, 13), (2, 14), (2, 15)])
    expect may_reopen(team.bo, 1) and not may_reopen(team.bo, 2)
  })
}

test "a withdrawal can make a total cross, and only a late figure can undo that" {
  play(() => {
    (team, since) = (counting_energy(), checkpoint())
    cys = record(team.cy, 20, day: 3, of: row_c)
    record_all(team.ann, [(30, 2), (30, 3), (30, 4)])
    expect totals(team) == "30 80 110" and mails_to("Bo", since).is_empty()

    withdraw(team.cy, cys, of: row_c)
    [mail] = mails_to("Bo", since) else panic("Bo should get one mail")
    expect mail.contains("Row C came to 90 MWh from 2027-03-02 to 2027-03-04.")
    _ = record(team.ann, 500, day: 5, of: row_c)
    expect may_reopen(team.bo, 1)
    late = record(team.ann, 10, day: 4, of: row_c)
    expect totals(team) == "30 60 100 570" and not may_reopen(team.bo, 1)
    expect mails_to("Bo", since).size == 1

    withdraw(team.ann, late, of: row_c)
    expect mails_to("Bo", since).size == 2
  })
}

// ## Through the page

// What the card says, once the page has caught up.
fn summary(tab: BrowserTab) -> List<Text> {
  wait(3s)
  tab.texts(css(".summary p"))
}

test "a card gives a limit's days, and charts its totals since the adoption" with test_tabs {
  play(() => {
    team = counting_stops()
    record_all(team.ann, [(4, 1), (2, 2), (3, 4)])
    tab = team.bo.open_tab(each("/", "/decisions/1"))
    expect tab.texts(css(".watch hgroup p"))
      == ["Bo's condition: more than 5 stops in total over 7 days"]
    expect tab.texts(css(".value-tick")) == ["1", "2", "3", "4", "5", "6"]
    expect dots(tab) == [
      "2 stops on Mar 2, 2027, 1 of 7 days measured at 17.14%, 80.00%",
      "5 stops from Mar 2, 2027 to Mar 4, 2027, 2 of 7 days measured, at the limit at 43.43%, 20.00%",
    ]
    expect summary(tab)
      == ["At the limit: 5 stops from Mar 2, 2027 to Mar 4, 2027, 2 of 7 days measured"]
    expect not tab.is_visible("Reopen")

    _ = record(team.ann, 1, day: 8, of: row_c)
    expect summary(tab) == ["Crossed: 6 stops from Mar 2, 2027 to Mar 8, 2027"]
    expect tab.is_visible("Reopen")
    tab.visit("/measures/{row_c}")
    expect tab.texts(css(".list small"))
      == ["Vote again if more than 5 stops in total over 7 days. Crossed on Mar 8, 2027."]
  })
}

// Returns the id of Cy's late figure, which makes the total for 8 March cross.
fn cross_late(team: Team) -> Text {
  record_all(team.ann, [(3, 2), (2, 8), (0, 10)])
  expect totals(team) == "3 5 2"
  late = record(team.cy, 1, day: 5, of: row_c)
  expect totals(team) == "3 4 6 3"
  late
}

test "after a withdrawal, a page that still shows the crossing can't reopen" with test_tabs {
  play(() => {
    team = counting_stops()
    late = cross_late(team)
    tab = team.bo.open_tab("/decisions/1")
    expect summary(tab) == [
      "Crossed: 6 stops from Mar 2, 2027 to Mar 8, 2027",
      "Latest: 3 stops from Mar 4, 2027 to Mar 10, 2027, 3 of 7 days measured",
    ]
    tab.click("Reopen")
    tab.set_network(:late_request(1s))
    tab.click("Start a new vote")
    withdraw(team.cy, late, of: row_c)
    wait(10s)
    expect tab.has_text(css("body"), "That total reaches the limit, but doesn't cross it.")
    expect page_of(team.bo, 1).stage is :in_force
  })
}

test "a reopening's grounds outlast late changes, a restart and a second adoption" with test_tabs {
  play(() => {
    team = counting_stops()
    late = cross_late(team)
    tab = team.bo.open_tab("/")
    tab.click("Reopen")
    tab.click("Start a new vote")
    tab.close()
    withdraw(team.cy, late, of: row_c)
    _ = record(team.ann, 4, day: 3, of: row_c)
    kill()
    start([])
    grounds = "Row C came to 6 stops from Mar 2, 2027 to Mar 8, 2027, which is more than 5 stops in total over 7 days."
    ann = team.ann.open_tab("/decisions/1")
    expect ann.is_visible("Should we keep this decision?")
    expect ann.texts(css(".reopening p")) == [grounds]

    for person in [team.lea, team.ann] { vote(person, 1, in_favor) }
    vote(team.bo, 1, against())
    adopt(team.lea, 1)
    ann.reload()
    expect ann.texts(css(".closed-vote .reopening p")) == [grounds]
    ann.close()
    wait(day)
    record_all(team.ann, [(5, 12), (1, 13)])
    expect totals(team) == "1"
  })
}

test "a repeat is added to the total once it's confirmed, and only once" with test_tabs {
  play(() => {
    team = counting_stops()
    _ = record(team.ann, 3, day: 2, of: row_c)
    tab = team.cy.open_tab("/")
    tab.click("Record Row C")
    tab.type("Value", "3")
    tab.type("Date", "2027-03-02")
    tab.click("Save measurement")
    expect tab.is_visible("Ann has already typed in that figure for that day.")
      and totals(team) == "3"
    tab.click("Mine is another, so save it too")
    tab.set_network(each(:ok, :lost_reply(1)))
    tab.click("Save measurement")
    wait(45s)
    expect summary(tab) == ["Crossed: 6 stops on Mar 2, 2027"] and may_reopen(team.bo, 1)
  })
}

test "a lower limit needs measuring until its latest total is complete" with test_tabs {
  play(() => {
    team = counting_energy()
    record_all(team.ann, [(10, 1), (30, 2), (30, 4)])
    tab = team.bo.open_tab("/")
    expect tab.texts(css(".unmeasured .summary p")) == [
      "Needs measuring: its latest total is incomplete",
      "Latest: 60 MWh from Mar 2, 2027 to Mar 4, 2027, 2 of 3 days measured",
    ]
    expect not tab.is_visible("Reopen")

    if each(true, false) {
      _ = record(team.ann, 0, day: 3, of: row_c)
      expect summary(tab) == ["Crossed: 60 MWh from Mar 2, 2027 to Mar 4, 2027"]
      expect read_dots(tab, "data-tip") == [
        "30 MWh on Mar 2, 2027, 1 of 3 days measured, too few to judge",
        "30 MWh from Mar 2, 2027 to Mar 3, 2027, 2 of 3 days measured, too few to judge",
        "60 MWh from Mar 2, 2027 to Mar 4, 2027, 3 of 3 days measured, past the limit",
      ]
      expect tab.is_visible("Reopen")
    } else {
      _ = record(team.ann, 40, day: 3, of: row_c)
      expect summary(tab)
        == ["At the limit: 100 MWh from Mar 2, 2027 to Mar 4, 2027, 3 of 3 days measured"]
      expect not tab.is_visible("Reopen")
    }
  })
}

const days_missing = "Hollow dots are totals with days missing, and don't count."

// Each dot's total, in brackets if it's hollow.
fn drawn_totals(tab: BrowserTab) -> Text {
  var drawn = List<Text>()
  kinds = read_dots(tab, "class")
  for i, tip in read_dots(tab, "data-tip") {
    total = tip.cut(' ').0
    drawn.push(if kinds[i] == "incomplete" { "({total})" } else { "{total}" })
  }

  drawn.join(" ")
}

test "the words under a chart say why its hollow totals don't count" with test_tabs {
  play(() => {
    direction = each(Direction.below, Direction.above)
    team = team_with(direction, 100, "MWh", days: 3)
    record_all(team.ann, [(40, 2), (40, 3), (40, 4), (40, 6)])
    tab = team.bo.open_tab(each("/", "/decisions/1"))
    if direction is :below {
      expect drawn_totals(tab) == "(40) (80) 120 (80)"
      expect tab.texts(css(".hollow-note")) == [days_missing]
    } else {
      expect drawn_totals(tab) == "40 80 120 80" and tab.count(css(".hollow-note")) == 0
    }

    tab.visit("/measures/{row_c}")
    expect drawn_totals(tab) == "40 40 40 40" and tab.count(css(".hollow-note")) == 0
  })
}

test "whoever types in a figure is told whether it will be added up" with test_tabs {
  play(() => {
    team = counting_stops()
    tab = team.ann.open_tab("/measures")
    alone = "No limit adds these figures up. If yours is for a period, give its last day."
    tab.click("Record Shutdowns on row C")
    expect tab.texts(css(".hint")) == [alone]
    tab.click("Cancel")
    tab.click("Record Row C")
    expect tab.texts(css(".hint")) == [
      "This will be added up with other figures over 7 days, so give only what's new for this one day.",
    ]

    team.bo.send(reopening(team, record(team.cy, 6, day: 2, of: row_c)))
    for person in [team.lea, team.ann, team.bo] { vote(person, 1, against()) }
    drop_decision(team.lea, 1)
    wait(3s)
    expect tab.texts(css(".hint")) == [alone]
  })
}

test "the form for a figure gives each accepted length of total once, shortest first"
    with test_tabs {
  play(() => {
    team = new_team()
    for days in [Days(30), Days(7), Days(7)] {
      adopt_with_limit(team, Condition { ..above(5), kind: :total(days) })
    }

    _ = disputed(team, Condition { ..above(5), kind: :total(14) })
    tab = team.ann.open_tab("/measures")
    open_record_form(tab)
    expect tab.texts(css(".hint")) == [
      "This will be added up with other figures over 7 days and 30 days, so give only what's new for this one day.",
    ]
  })
}

test "a total over one day is mailed and shown with just that day" with test_tabs {
  play(() => {
    team = new_team()
    add_energy(team)
    adopt_with_limit(team, Condition { ..too_little, kind: :total(1) })
    wait(day)
    since = checkpoint()
    _ = record(team.ann, 90, day: 2, of: energy)
    [mail] = mails_to("Bo", since) else panic("Bo should get one mail")
    expect deliveries_to("Bo", since)[0].header("subject") == "You may reopen decision 1"
    expect mail.contains("Energy came to 90 MWh on 2027-03-02.")
    expect mail.contains("The limit is 100 MWh in total over 1 day.")
    expect summary(team.bo.open_tab(each("/", "/decisions/1")))
      == ["Crossed: 90 MWh on Mar 2, 2027"]
  })
}

test "a total is exact" with test_tabs {
  play(() => {
    team = team_with(:above, 0.3, "mm", days: 1)
    record_all(team.ann, [(0.1, 2), (0.2, 2)])
    expect summary(team.bo.open_tab("/"))
      == ["At the limit: 0.3 mm on Mar 2, 2027, 1 of 1 day measured"]
  })
}

test "a total past a billion is shown, charted, mailed and kept" with test_tabs {
  play(() => {
    (team, since) = (team_with(:above, 1_000_000_000, "J", days: 2), checkpoint())
    record_all(team.ann, [(1_000_000_000, 2), (1_000_000_000, 3)])
    expect mails_to("Bo", since)[0].contains("came to 2000000000 J")
    tab = team.bo.open_tab("/decisions/1")
    expect summary(tab) == ["Crossed: 2000000000 J from Mar 2, 2027 to Mar 3, 2027"]
    expect tab.texts(css(".value-tick"))
      == ["500000000", "1000000000", "1500000000", "2000000000", "2500000000"]
    expect dots(tab)[1].starts_with("2000000000 J") and dots(tab)[1].ends_with(", 25.00%")
    tab.click("Reopen")
    tab.click("Start a new vote")
    expect tab.has_text(css(".reopening"), "came to 2000000000 J")
  })
}

// ## The ballot

// Bo begins to change his limit of five on a new decision, from single figures to a total.
fn switch_to_a_total(team: Team, language: Str = "en") -> BrowserTab {
  tab = bos_tab("/decisions/{disputed(team)}", language)
  tab.click("Change my vote")
  tab.type("Kind of limit", "in total over")
  tab
}

test "a total is over a whole number of days, from 1 to 90" with test_tabs {
  play(() => {
    team = new_team()
    tab = switch_to_a_total(team, each("en", "da"))
    for typed in ["", "0", "91", "1.5", "1,5", "-1"] {
      tab.type("Days", typed)
      tab.click("Cast my vote")
      expect tab.count(css(".field-error")) == 1
      expect page_of(team.bo, 1).my_choice?.condition?.kind == :single
    }

    for days in [Days(1), Days(90)] {
      tab.type("Days", "{days}")
      tab.click("Cast my vote")
      expect page_of(team.bo, 1).my_choice?.condition?.kind == :total(days)
      tab.click("Change my vote")
      expect tab.value("Days") == "{days}"
    }

    expect tab.texts(css(".condition strong")) == ["more than 5 a week in total over 90 days"]
    tab.type("Days", "0")
    tab.type("Kind of limit", "in any single figure")
    tab.click("Cast my vote")
    expect tab.texts(css(".condition strong")) == ["more than 5 a week"]
  })
}

test "a lead is asked to look again if only the days have changed" with test_tabs {
  play(() => {
    team = new_team()
    weekly = Condition { measure_id: 1, direction: :above, threshold: 5, kind: :total(7) }
    _ = disputed(team, weekly)
    (tab, seen) = (team.lea.open_tab("/decisions/1"), Seen.of(standing(team.lea, 1)))
    tab.click("Adopt")
    expect tab.has_text(css("dialog"), "in total over 7 days")
    vote(team.bo, 1, against(Condition { ..weekly, kind: :total(8) }))
    expect team.lea.send(Server.votes.adopt(seen, Set(), "")) fails e
      and e.message.starts_with("The vote has changed")
    wait(3s)
    tab.click("Adopt and lock the limits")
    expect page_of(team.bo, 1).stage is :first_vote
      and tab.has_text(css("dialog"), "in total over 8 days")
    wait(3s)
    tab.click("Adopt and lock the limits")
    expect watch_of(team).named.condition.kind == :total(8)
  })
}

test "the preview draws the totals of past figures, for the days chosen" with test_tabs {
  play(() => {
    team = new_team()
    wait(14 * day)
    for date in 1..=14 { _ = record(team.ann, Value(date), date) }

    tab = switch_to_a_total(team)
    tab.type("Limit", each("5", ""))
    tab.type("Days", "4")
    expect read_dots(tab, "data-tip").size == 12
    expect read_dots(tab, "data-tip")[0]
      == "6 a week from Feb 28, 2027 to Mar 3, 2027, 3 of 4 days measured"
    tab.type("Days", "2")
    expect read_dots(tab, "data-tip")[11]
      == "27 a week from Mar 13, 2027 to Mar 14, 2027, 2 of 2 days measured"
    tab.type("Kind of limit", "in any single figure")
    expect read_dots(tab, "data-tip")[11] == "14 a week on Mar 14, 2027"
  })
}

test "the preview draws an incomplete total hollow for less than, as the card does" with test_tabs {
  play(() => {
    team = counting_energy()
    record_all(team.ann, [(40, 2), (40, 3), (40, 4), (40, 6)])
    tab = switch_to_a_total(team)
    tab.type("Vote again if", "Row C")
    tab.type("Days", "3")
    tab.type("Limit", each("100", ""))
    tab.type("Direction", "below")
    expect drawn_totals(tab) == "(40) (80) 120 (80)"
    expect tab.texts(css(".hollow-note")) == [days_missing]
    tab.type("Direction", "above")
    expect drawn_totals(tab) == "40 80 120 80" and tab.count(css(".hollow-note")) == 0
    expect tab.count(css("circle.within")) == 4

    tab.type("Direction", "below")
    tab.type("Kind of limit", "in any single figure")
    expect tab.count(css("circle.within")) == 4 and tab.count(css(".hollow-note")) == 0
  })
}
