import calls
import tasks
import test_tabs { BrowserTab, css }
import server/scenarios { becomes_true, checkpoint, day, kill, start, wait }
import ../share/conditions { Condition }
import ../share/values { Value }
import ./account { signed_in }
import ./mailboxes { nobody_is_mailed }
import ./main { play }
import ./screens { dots }
import ./team {
  Team, above, adopt, against, answer, correct, disputed, disputed_by_two, drop_decision, in_favor,
  march, may_reopen, new_team, page_of, record, reopening, saved, shutdowns, vote, watching,
  withdraw,
}
import ./measures

with scenarios

// Lea adopts decision 1 on 1 March, and accepts Bo's limit of five shutdowns but not Cy's of two.
// It's then 8 March.
fn a_week_after_adoption() -> Team {
  team = new_team()
  adopt(team.lea, disputed_by_two(team, cys_limit: above(2)), ["Bo"])
  wait(7 * day)
  team
}

test "a reopening without good grounds is refused, and says why" {
  play(() => {
    team = a_week_after_adoption()
    expect answer(team.bo, reopening(team, record(team.ann, 4, day: 8)))
      == "That measurement is within the limit."
    expect answer(team.bo, reopening(team, record(team.ann, 5, day: 8)))
      == "That measurement reaches the limit, but doesn't cross it."
    expect answer(team.bo, reopening(team, record(team.ann, 9, day: 1)))
      == "Only a measurement dated after the latest adoption counts."
    expect answer(team.cy, reopening(team, record(team.ann, 3, day: 8), whose: "Cy"))
      == "That isn't one of this decision's accepted limits."

    typo = record(team.ann, 60, day: 8)
    withdraw(team.ann, typo)
    expect answer(team.bo, reopening(team, typo)) == "That measurement has been withdrawn."

    other_measure = team.ann.send(Server.measures.add("Wind", "m/s"))
    wind = record(team.ann, 20, day: 8, of: other_measure)
    expect answer(team.bo, reopening(team, wind))
      == "That isn't a measurement of what this limit is about."
    expect page_of(team.bo, 1).stage is :in_force
  })
}

test "any dissenter can reopen once a limit is crossed, but nobody else can" {
  play(() => {
    team = a_week_after_adoption()
    call = reopening(team, record(team.ann, 6, day: 2))
    _ = record(team.ann, 1, day: 8)  // Better news since then doesn't take the right away.
    for supporter in [team.ann, team.lea] {
      expect answer(supporter, call)
        == "Only someone who voted against this decision can reopen it."
    }

    team.cy.send(call)
    page = page_of(team.bo, 1)
    expect page.stage is :new_vote and page.votes[0].ballots.is_empty()
  })
}

test "two people reopening together start only one new vote" {
  play(() => {
    team = a_week_after_adoption()
    calls_made = [6, 7].map(value => reopening(team, record(team.ann, Value(value), day: 8)))
    dissenters = [team.bo, team.cy]
    simulate(only: [], () => {
      answers = tasks.map_index(2, i => answer(dissenters[i], calls_made[i]))
      expect answers.sorted()
        == ["A vote on this is already open, so there's no need for another.", saved]
      expect page_of(team.ann, 1).votes.size == 2
    })
  })
}

test "a reopening is saved once, even if the server crashes or its disk fails" {
  set_time_limit(3m)
  play(() => {
    team = a_week_after_adoption()
    call = reopening(team, record(team.ann, 6, day: 8))
    same_call = team.bo.with_header("idempotency-key", "reopening")
    _ = simulate(() => same_call.post_call(call))
    same_call.send(call)
    kill()
    start([])
    expect page_of(team.ann, 1).votes.size == 2
  })
}

test "a second adoption keeps the limits, but only newer measurements count against them" {
  play(() => {
    team = a_week_after_adoption()
    old_news = reopening(team, record(team.ann, 6, day: 8))
    team.bo.send(old_news)

    // Old ballots don't count.
    expect adopt(team.lea, 1) fails e and e.message.starts_with("It takes more")
    for person in [team.ann, team.bo, team.cy, team.lea, signed_in("admin")] {
      vote(person, 1, in_favor)
    }

    adopt(team.lea, 1)
    expect answer(team.cy, old_news) == "Only a measurement dated after the latest adoption counts."

    wait(day)
    team.bo.send(reopening(team, record(team.ann, 6, day: 9)))
    expect page_of(team.ann, 1).votes.size == 3
  })
}

// The pages work out whether a decision may be reopened apart from the code that reopens it. This
// compares both with the brief, on each side of the limit and of the day of adoption.
test "Reopen is offered exactly when the server would allow it" with test_tabs {
  play(() => {
    team = a_week_after_adoption()
    (value, date, is_withdrawn) =
      (each(Value(4.999), Value(5), Value(5.001)), each(1, 2), each(false, true))
    id = record(team.ann, value, date)
    if is_withdrawn { withdraw(team.ann, id) }

    should_reopen = value == 5.001 and date == 2 and not is_withdrawn
    expect may_reopen(team.bo, 1) == should_reopen
    for address in ["/", "/decisions/1"] {
      expect team.bo.open_tab(address).is_visible("Reopen") == should_reopen
    }

    expect (team.bo.send(reopening(team, id)) fails _) == not should_reopen
  })
}

test "a figure below zero crosses a limit like any other" with test_tabs {
  play(() => {
    team = watching(Condition { ..above(-0.5), direction: :below })
    _ = record(team.ann, -0.501, day: 2)
    tab = team.bo.open_tab(each("/", "/decisions/1"))
    expect tab.texts(css(".summary")) == ["Crossed: -0.501 a week on Mar 2, 2027"]
    tab.click("Reopen")
    tab.click("Start a new vote")
    expect page_of(team.ann, 1).stage is :new_vote
  })
}

test "a chart has six figures from before the adoption, and names the latest crossing" {
  play(() => {
    team = a_week_after_adoption()
    for value in 10..=17 { _ = record(team.ann, Value(value), day: 1) }
    for date in [5, 2] { _ = record(team.ann, 6, date) }
    watch = page_of(team.bo, 1).watchlist?.watches[0] else panic("it's adopted")
    expect watch.points.map(point => point.value) == [12, 13, 14, 15, 16, 17, 6, 6]
    expect watch.crossing?.date == march(5)
  })
}

// ## Through the page

test "the chart and its summary follow the measurements, until a dissenter reopens" with test_tabs {
  play(() => {
    team = a_week_after_adoption()
    _ = record(team.ann, 7, day: 1)
    (ann, bo) = (team.ann.open_tab("/decisions/1"), team.bo.open_tab("/decisions/1"))
    expect bo.texts(css(".watch hgroup"))
      == ["Shutdowns on row C Bo's condition: more than 5 a week"]
    expect bo.texts(css(".summary"))
      == ["Needs measuring: no figure counts yet Nothing measured after Mar 1, 2027"]
    for (value, date, summary) in [
      ("2", "2027-03-02", "Holding: 2 a week on Mar 2, 2027"),
      ("5", "2027-03-08", "At the limit: 5 a week on Mar 8, 2027"),
      ("6", "2027-03-05", "Crossed: 6 a week on Mar 5, 2027 Latest: 5 a week on Mar 8, 2027"),
    ] {
      expect bo.is_visible("In force") and not bo.is_visible("Reopen")
      ann.click("Record Shutdowns on row C")
      ann.type("Value", value)
      ann.type("Date", date)
      ann.click("Save measurement")
      expect becomes_true(2s, () => bo.texts(css(".summary")) == [summary])
    }

    // The axes go from 0 to 8, and over the 7 days from 1 March.
    expect dots(bo) == [
      "7 a week on Mar 1, 2027, too early to count at 4.00%, 12.50%",
      "2 a week on Mar 2, 2027 at 17.14%, 75.00%",
      "6 a week on Mar 5, 2027, past the limit at 56.57%, 25.00%",
      "5 a week on Mar 8, 2027, at the limit at 96.00%, 37.50%",
    ]
    expect bo.count(css("circle.crossed")) == 1 and bo.attribute(css(".limit"), "y1") == "37.50%"
    expect zone(bo) == "10.57% 0.00% 89.43% 37.50%"
    expect ann.is_visible("A limit has been crossed. Bo or Cy may reopen this decision.")
    expect not ann.is_visible("Reopen")

    wait(1s)
    bo.click("Reopen")
    bo.type("Message to the team (optional)", "As I feared.")
    bo.click("Start a new vote")
    expect becomes_true(2s, () => ann.is_visible("Should we keep this decision?"))
    expect ann.texts(css(".reopening")) == [
      "Reopened by Bo on Mar 8, 2027 Shutdowns on row C came to 6 a week on Mar 5, 2027, which is more than 5 a week. “As I feared.”",
    ]
    expect ann.is_visible("Cast my vote") and not bo.is_visible("Reopen")
  })
}

// The left, top, width and height of the chart's shaded corner.
fn zone(tab: BrowserTab) -> Text {
  ["x", "y", "width", "height"].map(name => tab.attribute(css(".zone"), name) else "").join(" ")
}

test "a lower limit is shaded below, and a crossed limit is shown first" with test_tabs {
  play(() => {
    team = new_team()
    availability = team.cy.send(Server.measures.add("Availability", "%"))
    cys_limit = Condition { measure_id: availability, direction: :below, threshold: 96 }
    adopt(team.lea, disputed_by_two(team, cys_limit), ["Bo", "Cy"])
    wait(day)
    _ = record(team.cy, 95, day: 2, of: availability)
    tab = team.cy.open_tab("/decisions/1")
    expect tab.texts(css(".summary")) == [
      "Crossed: 95 % on Mar 2, 2027",
      "Needs measuring: no figure counts yet Nothing measured after Mar 1, 2027",
    ]
    shaded = css(".is-crossed .zone")
    expect tab.attribute(shaded, "y") == "33.33%" and tab.attribute(shaded, "height") == "66.67%"
    tab.click("Availability")
    expect tab.texts(css(".list small"))
      == ["Vote again if less than 96 %. Crossed on Mar 2, 2027."]
  })
}

test "of two dissenters who press together, the slower is told, and sees the one new vote"
    with test_tabs {
  play(() => {
    team = a_week_after_adoption()
    _ = record(team.ann, 6, day: 8)
    (bo, cy) = (team.bo.open_tab("/decisions/1"), team.cy.open_tab("/decisions/1"))
    for tab in [bo, cy] { tab.click("Reopen") }
    cy.set_network(:late_request(2s))
    for tab in [cy, bo] { tab.click("Start a new vote") }
    wait(10s)
    expect cy.has_text(css("body"), "A vote on this is already open")
    expect cy.is_visible("Reopened by Bo on Mar 8, 2027") and page_of(team.ann, 1).votes.size == 2
  })
}

test "a withdrawn measurement takes Reopen away, but doesn't stop a vote that has begun"
    with test_tabs {
  play(() => {
    team = a_week_after_adoption()
    typo = record(team.ann, 60, day: 8)
    tab = team.bo.open_tab("/decisions/1")
    expect tab.is_visible("Reopen")
    withdraw(team.ann, typo)
    expect becomes_true(2s, () => tab.is_visible("In force") and not tab.is_visible("Reopen"))

    doubtful = record(team.ann, 6, day: 8)
    team.bo.send(reopening(team, doubtful))
    team.ann.send(Server.measures.withdraw(shutdowns, doubtful, "Wrong row"))
    tab.close()  // A scene can take a tab's polling in a wait of days for a loop.
    wait(3 * day)
    lea = team.lea.open_tab("/decisions/1")
    expect lea.has_text(css(".reopening"), "That measurement has since been withdrawn.")
    lea.click("Overturn")
    lea.click("Close it for good")
    expect lea.texts(css(".closed-vote h3")) == ["Overturned by Lea", "Adopted by Lea"]
    expect lea.is_visible("Overturned") and lea.count(css(".watch")) == 0
    expect answer(team.bo, reopening(team, record(team.ann, 9, day: 8)))
      == "This decision isn't in force, so there's nothing to reopen."
  })
}

test "a condition that wasn't accepted gives no card, no Reopen and no mail" with test_tabs {
  play(() => {
    team = new_team()
    adopt(team.lea, disputed(team))
    wait(day)
    since = checkpoint()
    _ = record(team.ann, 60, day: 2)
    expect nobody_is_mailed(since)
    for person in [team.lea, team.ann, team.bo, team.cy] {
      tab = person.open_tab("/decisions/1")
      expect tab.is_visible("In force") and not tab.is_visible("Reopen")
      expect tab.is_visible("No limit was accepted, so this decision can't be reopened.")
      expect tab.count(css(".watch")) == 0
      tab.visit("/")
      expect not tab.is_visible("Reopen")
      tab.visit("/measures/{shutdowns}")
      expect tab.is_visible("Log") and not tab.is_visible("Decisions that depend on this")
    }
  })
}

test "a measure lists a reopened decision until it's overturned, and stays locked" with test_tabs {
  play(() => {
    team = watching()
    team.bo.send(reopening(team, record(team.ann, 6, day: 2)))
    tab = team.lea.open_tab("/measures/{shutdowns}")
    expect tab.is_visible("Decisions that depend on this")
    expect tab.texts(css(".list :is(small, .badge)"))
      == ["Vote again if more than 5 a week. Crossed on Mar 2, 2027.", "Reopened"]

    for person in [team.lea, team.ann, team.bo] { vote(person, 1, against()) }
    drop_decision(team.lea, 1)
    wait(3s)
    expect not tab.is_visible("Decisions that depend on this")
    expect tab.texts(css("tbody tr")) == ["Mar 2, 2027 6 Ann"]
    expect correct(team.lea, shutdowns, "Shutdowns on row C", "stops") fails e
      and e.message.starts_with("A dissenter's condition is on this measure")
  })
}

test "each of three votes keeps its own record, and the charts go by the latest adoption"
    with test_tabs {
  play(() => {
    team = a_week_after_adoption()
    team.bo.send(reopening(team, record(team.ann, 6, day: 8)))
    for person in [team.ann, team.lea, signed_in("admin")] { vote(person, 1, in_favor) }
    vote(team.bo, 1, against(above(3)))
    vote(team.cy, 1, against(above(8)))
    adopt(team.lea, 1, ["Cy"])
    wait(day)
    team.cy.send(reopening(team, record(team.ann, 7, day: 9)))

    tab = team.ann.open_tab("/decisions/1")
    expect tab.is_visible("Measurements count if they're dated after Mar 8, 2027.")
    expect tab.texts(css(".watch hgroup p, .summary")) == [
      "Bo's condition: more than 5 a week",
      "Crossed: 7 a week on Mar 9, 2027",
      "Cy's condition: more than 8 a week",
      "Holding: 7 a week on Mar 9, 2027",
    ]
    expect tab.count(css("circle.crossed")) == 1
    expect tab.texts(css(".closed-vote hgroup")) == [
      "Adopted again by Lea Vote 2, closed on Mar 8, 2027",
      "Adopted by Lea Vote 1, closed on Mar 1, 2027",
    ]
    expect tab.texts(css(".condition strong, .condition .badge")) == [
      "more than 3 a week", "Not accepted", "more than 8 a week", "Accepted",
      "more than 5 a week", "Accepted", "more than 2 a week", "Not accepted",
    ]
  })
}

test "the words under a chart say why a hollow figure doesn't count, once it has one"
    with test_tabs {
  play(() => {
    team = a_week_after_adoption()
    _ = record(team.ann, 3, day: 2)
    tab = team.bo.open_tab(each("/", "/decisions/1"))
    expect tab.count(css(".hollow-note")) == 0
    for value in [Value(7), Value(9)] { _ = record(team.ann, value, day: 1) }
    wait(3s)
    expect tab.count(css("circle.too_early")) == 2
    expect tab.texts(css(".hollow-note"))
      == ["Hollow dots are from the day of adoption or earlier, and don't count."]
  })
}
