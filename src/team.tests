// What the scenes share: a team, and short ways for its people to act. A scene starts on Monday
// 1 March 2027, just after 10:00 in Denmark.
import time { Date }
import server/scenarios { TestClient }
import ../share/values { Value }
import ./measures
import ./people { invited }

pub data Team { lea: TestClient, ann: TestClient, bo: TestClient, cy: TestClient }

// The number of the measure that `new_team` adds.
pub const shutdowns = 1

// Lea is the lead, and the rest are engineers.
pub fn new_team() -> Team {
  team = Team {
    lea: invited("Lea", :lead).0,
    ann: invited("Ann").0,
    bo: invited("Bo").0,
    cy: invited("Cy").0,
  }

  _ = team.ann.send(Server.measures.add("Shutdowns on row C", "a week"))
  team
}

pub fn march(day: Int) -> Date { Date.of(2027, 3, day) else panic("March has no such day") }

// Types in a number of shutdowns for a day in March, and returns the measurement's id.
pub fn record(person: TestClient, value: Value, day: Int) -> Text {
  person.send(Server.measures.record(shutdowns, march(day), value, ""))
}
