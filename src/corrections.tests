// Correcting a measure's name or unit.
import calls { Edit }
import server/scenarios { anonymous, day, wait }
import ../share/conditions { Condition }
import ./account { signed_in }
import ./limits
import ./main { play }
import ./measures { Wording }
import ./people { id_of, invited }
import ./records { Grounds }
import ./team {
  Team, adopt, against, correct, disputed, drop_decision, in_favor, march, wording_of, vote,
}

with scenarios

const stops = 1
const energy = 2
const as_added = Wording { name: "Energy from row D", unit: "MW" }

// It's 12 March, and Ann has just added two measures, each with a slip.
fn team_with_slips() -> Team {
  team = Team {
    lea: invited("Lea", :lead).0,
    ann: invited("Ann").0,
    bo: invited("Bo").0,
    cy: invited("Cy").0,
  }

  wait(11 * day)
  _ = team.ann.send(Server.measures.add("Shutdwons on row D", "stop"))
  _ = team.ann.send(Server.measures.add(as_added.name, as_added.unit))
  team
}

test "a lead or an admin corrects a measure, and not even the engineer who added it can" {
  play(() => {
    team = team_with_slips()
    corrected = Wording { ..as_added, unit: each("MWh", "MW") }
    call = Server.measures.correct(energy, Edit.of(as_added, corrected))
    expect team.ann.send(call) fails e and e.kind is :forbidden
    expect anonymous().send(call) fails e and e.kind is :signed_out
    expect wording_of(team.bo, energy) == as_added
    expect signed_in(each("admin", "Lea")).send(call) == corrected
    expect wording_of(team.bo, energy) == corrected
  })
}

test "a correction frees the old name, and takes the new one" {
  play(() => {
    team = team_with_slips()
    correct(team.lea, stops, "Shutdowns on row D", "stop")
    expect team.ann.send(Server.measures.add("Shutdwons on row D", "stop")) == 3
    taken = "There's already a measure with that name."
    expect team.ann.send(Server.measures.add("shutdowns on row d", "stop")) fails e
      and e.message == taken
    expect correct(team.lea, stops, " energy  FROM row d", "stop") fails e and e.message == taken
    correct(team.lea, energy, "Energy from Row D", "MW")
    expect team.bo.send(Server.measures.list()).map(it => it.name)
      == ["Shutdowns on row D", "Energy from Row D", "Shutdwons on row D"]
  })
}

test "a correction doesn't make a measure" {
  play(() => {
    call = Server.measures.correct(3, Edit.of(as_added, Wording { ..as_added, name: "Yaw" }))
    expect team_with_slips().lea.send(call) fails e and e.message == "There's no such measure."
  })
}

// ## Measures that a condition is on

const too_little = Condition { measure_id: energy, direction: :below, threshold: 100 }

const in_use =
  "A dissenter's condition is on this measure, so only the case or spacing of its name can change."

type Fate = still_open | turned_down | not_accepted | accepted | reopened | overturned

// Bo attaches a condition on energy to his ballot on decision 1.
fn attach_condition(team: Team, fate: Fate) {
  vote(team.bo, disputed(team), against(too_little))
  match fate {
    :still_open => {}
    :turned_down => drop_decision(team.lea, 1)
    :not_accepted => adopt(team.lea, 1)
    else => adopt(team.lea, 1, ["Bo"])
  }

  if fate is not (:reopened | :overturned) { return }
  wait(day)
  measurement_id = team.ann.send(Server.measures.record(energy, march(13), 90, ""))
  grounds = Grounds { vote: 1, dissenter_id: id_of(team.lea, "Bo"), measurement_id }
  team.bo.send(Server.limits.reopen(1, grounds, ""))
  for person in [team.lea, team.ann, team.bo] { vote(person, 1, against()) }
  if fate is :overturned { drop_decision(team.lea, 1) }
}

test "no correction moves a limit, or changes a ballot or a closed vote's record" {
  play(() => {
    team = team_with_slips()
    attach_condition(team, each(Fate.all))
    for lead in [team.lea, signed_in("admin")] {
      expect correct(lead, energy, as_added.name, "kW") fails e and e.message == in_use
      expect correct(lead, energy, as_added.name, "mW") fails e and e.message == in_use
      expect correct(lead, energy, "Energy from row E", "MW") fails e and e.message == in_use
      correct(lead, energy, as_added.name, as_added.unit)
    }

    expect wording_of(team.bo, energy) == as_added
    correct(team.lea, energy, "Energy from  Row D", "MW")
    correct(team.lea, stops, "Shutdowns on row D", "stops")
    expect team.bo.send(Server.measures.list()).map(it => "{it.name}: {it.unit}")
      == ["Shutdowns on row D: stops", "Energy from  Row D: MW"]
  })
}

test "a measure can be corrected once its last condition is taken off an open ballot" {
  play(() => {
    team = team_with_slips()
    attach_condition(team, :still_open)
    vote(team.cy, 1, against(too_little))
    vote(team.bo, 1, against())
    expect correct(team.lea, energy, as_added.name, "MWh") fails e and e.message == in_use
    vote(team.cy, 1, in_favor)
    correct(team.lea, energy, as_added.name, "MWh")
    expect wording_of(team.bo, energy).unit == "MWh"
  })
}
