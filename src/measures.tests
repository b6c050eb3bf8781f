import test_tabs { css }
import server/scenarios { day, wait }
import ./main { play }
import ./screens { dots, open_record_form }
import ./team {
  Team, against, drop_decision, march, new_team, record, reopening, shutdowns, vote, watching,
  withdraw,
}

with scenarios

test "a measurement can be dated today in Denmark, but no later" {
  play(() => {
    team = new_team()
    wait(13h)  // It's just after 23:00 in Denmark.
    expect record(team.ann, 4, 2) fails e and e.message == "That day hasn't come yet in Denmark."
    wait(1h)  // It's now the 2nd there, though not in UTC.
    expect team.ann.send(Server.measures.today()) == march(2)
    _ = record(team.ann, 4, 2)
  })
}

test "a year with two digits is taken for a slip" {
  play(() => {
    slip = Date.of(27, 3, 1) else panic("that's a date")
    expect new_team().ann.send(Server.measures.record(shutdowns, slip, 4, "")) fails e
      and e.message == "That's too long ago. Check the year."
  })
}

test "a day can have two figures, but not the same one twice unless that's confirmed" {
  play(() => {
    team = new_team()
    first = record(team.ann, 4, 1)
    expect record(team.bo, 4, 1) fails e and e.message.contains("already been typed in")
    _ = record(team.bo, 6, 1)
    team.ann.send(Server.measures.withdraw(shutdowns, first, "Wrong row"))
    _ = record(team.bo, 4, 1)
    expect team.cy.send(Server.measures.one(shutdowns)).log.size == 3
  })
}

test "only its recorder can withdraw a measurement, once, and with a reason" {
  play(() => {
    team = new_team()
    id = record(team.ann, 60, 1)
    withdrawing = Server.measures.withdraw(shutdowns, id, "I meant 6")
    expect team.lea.send(withdrawing) fails e and e.message.starts_with("Only the person who typed")
    expect team.ann.send(Server.measures.withdraw(shutdowns, id, " ")) fails e
      and e.message == "Say what was wrong with it."
    team.ann.send(withdrawing)
    expect team.ann.send(withdrawing) fails e and e.message == "That has already been withdrawn."
  })
}

test "a measure's latest figure goes by date, and leaves out what was withdrawn" {
  play(() => {
    team = new_team()
    wait(3 * day)
    _ = record(team.ann, 2, 3)
    _ = record(team.ann, 9, 1)
    withdraw(team.bo, record(team.bo, 70, 4))
    expect team.cy.send(Server.measures.list())[0].latest?.value == 2
  })
}

test "two measures can't share a name, and a measurement needs one that exists" {
  play(() => {
    team = new_team()
    again = Server.measures.add(" SHUTDOWNS on row c", "a month")
    expect team.bo.send(again) fails e and e.message.contains("already")
    expect team.bo.send(Server.measures.record(2, march(1), 4, "")) fails e
      and e.message == "There's no such measure."
  })
}

test "a second space doesn't make a new measure" {
  play(() => {
    expect new_team().bo.send(Server.measures.add("Shutdowns on  row C", "a week")) fails e
      and e.message == "There's already a measure with that name."
  })
}

// ## Through the page

test "an engineer adds a measure, types in figures, and withdraws a typo" with test_tabs {
  play(() => {
    tab = new_team().bo.open_tab("/measures")
    tab.click("New measure")
    tab.type("What is measured", "Tower vibration")
    tab.type("Unit", "m/s²")
    tab.click("Add measure")
    expect tab.is_visible("Nothing has been typed in yet.")
    for (value, date) in [("12.5", "2027-03-01"), ("0.125", "2027-02-20")] {
      tab.click("Record a measurement")
      expect tab.value("Date") == "2027-03-01"
      tab.type("Value", value)
      tab.type("Date", date)
      tab.click("Save measurement")
    }

    tab.click("Withdraw 12.5 on Mar 1, 2027")
    tab.type("What was wrong with it", "A typo")
    tab.click("Withdraw it")
    expect tab.texts(css("tbody tr"))
      == ["Mar 1, 2027 12.5 Bo Withdrawn: A typo", "Feb 20, 2027 0.125 Bo Withdraw"]

    tab.click("Measures")
    expect tab.texts(css("tbody tr")) == [
      "Shutdowns on row C No figures yet Record",
      "Tower vibration 0.125 m/s² Feb 20, 2027 Record",
    ]
  })
}

test "a future date is explained, and what was typed stays" with test_tabs {
  play(() => {
    tab = new_team().bo.open_tab("/measures")
    tab.click("Record Shutdowns on row C")
    tab.type("Value", "4")
    tab.type("Date", "2027-03-02")
    tab.click("Save measurement")
    expect tab.is_visible("That day hasn't come yet in Denmark.") and tab.value("Value") == "4"
  })
}

test "a measurement is saved once, whatever the network does" with test_tabs {
  play(() => {
    team = new_team()
    tab = team.bo.open_tab("/measures/{shutdowns}")
    tab.click("Record a measurement")
    tab.type("Value", "4")
    tab.set_network(each(:lost_request(1), :lost_reply(1), :repeat(5s)))
    tab.click("Save measurement")
    wait(45s)
    expect tab.texts(css("tbody tr")) == ["Mar 1, 2027 4 Bo Withdraw"]
    expect not tab.is_visible("Save measurement")
    expect team.lea.open_tab("/measures/{shutdowns}").texts(css("tbody tr")) == ["Mar 1, 2027 4 Bo"]
  })
}

// Takes decision 1 through one more step of its life, from its adoption to its being overturned.
fn move_on(team: Team, step: Int) {
  match step {
    0 => _ = record(team.cy, 9, day: 2)
    1 => {
      measurement_id = copy team.bo.send(Server.measures.one(shutdowns)).points[0].id
      team.bo.send(reopening(team, measurement_id))
    }
    else => {
      for person in [team.lea, team.ann, team.bo] { vote(person, 1, against()) }
      drop_decision(team.lea, 1)
    }
  }
}

test "a half-typed figure can be saved on any screen, whatever the team does meanwhile"
    with test_tabs {
  play(() => {
    team = watching()
    (address, steps_before) = (each("/", "/decisions/1", "/measures", "/measures/1"), each(0, 1))
    for step in 0..steps_before { move_on(team, step) }
    tab = team.ann.open_tab(address)
    open_record_form(tab)
    tab.type("Value", "3")
    for step in steps_before..3 {
      move_on(team, step)
      wait(3s)
      expect tab.is_visible("Save measurement")
    }

    tab.click("Save measurement")
    expect team.bo.send(Server.measures.one(shutdowns)).points.map(it => it.value) == [9, 3]
    expect tab.count(css("dialog")) == 0
  })
}

test "the chart has a dot for each figure that counts, in order of date" with test_tabs {
  play(() => {
    team = new_team()
    wait(10 * day)
    for (value, date) in [(7, 11), (2, 1), (4, 6)] { _ = record(team.ann, Value(value), date) }
    withdraw(team.bo, record(team.bo, 70, 4))
    tab = team.cy.open_tab("/measures/{shutdowns}")
    expect tab.texts(css(".value-tick")) == ["0", "2", "4", "6", "8"]
    expect tab.texts(css(".date-tick")) == ["Mar 1", "Mar 5", "Mar 9"]
    expect dots(tab) == [
      "2 a week on Mar 1, 2027 at 4.00%, 75.00%",
      "4 a week on Mar 6, 2027 at 50.00%, 50.00%",
      "7 a week on Mar 11, 2027 at 96.00%, 12.50%",
    ]
  })
}
