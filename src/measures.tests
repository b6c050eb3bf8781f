import server/scenarios { day, hour, wait }
import ./main { play }
import ./team { march, new_team, record, shutdowns }

with scenarios

test "a measurement can be dated today in Denmark, but no later" {
  play(() => {
    team = new_team()
    wait(13h)  // It's just after 23:00 in Denmark.
    expect record(team.ann, 4, 2) fails e and e.message == "That day hasn't come yet in Denmark."
    wait(1h)  // It's now the 2nd there, though not in UTC.
    expect team.ann.send(Server.measures.today()) == march(2)
    _ = record(team.ann, 4, 2)
  })
}

test "a day can have two figures, but not the same one twice" {
  play(() => {
    team = new_team()
    first = record(team.ann, 4, 1)
    expect record(team.bo, 4, 1) fails e and e.message.contains("already been typed in")
    _ = record(team.bo, 6, 1)
    team.ann.send(Server.measures.withdraw(shutdowns, first, "Wrong row"))
    _ = record(team.bo, 4, 1)
    expect team.cy.send(Server.measures.one(shutdowns)).log.size == 3
  })
}

test "only its recorder can withdraw a measurement, once, and with a reason" {
  play(() => {
    team = new_team()
    id = record(team.ann, 60, 1)
    withdrawing = Server.measures.withdraw(shutdowns, id, "I meant 6")
    expect team.lea.send(withdrawing) fails e and e.message.starts_with("Only the person who typed")
    expect team.ann.send(Server.measures.withdraw(shutdowns, id, " ")) fails e
      and e.message == "Say what was wrong with it."
    team.ann.send(withdrawing)
    expect team.ann.send(withdrawing) fails e and e.message == "That has already been withdrawn."
  })
}

test "a measure's latest figure goes by date, and leaves out what was withdrawn" {
  play(() => {
    team = new_team()
    wait(3 * day)
    _ = record(team.ann, 2, 3)
    _ = record(team.ann, 9, 1)
    team.bo.send(Server.measures.withdraw(shutdowns, record(team.bo, 70, 4), "A typo"))
    expect team.cy.send(Server.measures.list())[0].latest?.value == 2
  })
}

test "two measures can't share a name, and a measurement needs one that exists" {
  play(() => {
    team = new_team()
    again = Server.measures.add(" SHUTDOWNS on row c", "a month")
    expect team.bo.send(again) fails e and e.message.contains("already")
    expect team.bo.send(Server.measures.record(2, march(1), 4, "")) fails e
      and e.message == "There's no such measure."
  })
}
