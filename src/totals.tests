// Limits on the total over several days. Each scene's figures are for days in March.
import calls { ExportCall }
import server/scenarios { Checkpoint, TestClient, checkpoint, day, wait }
import ../share/conditions { Condition, Direction }
import ../share/points { Days }
import ../share/values { Value, written }
import ./limits { Watch }
import ./main { play }
import ./measures
import ./records { Grounds }
import ./team { Team, adopt, against, disputed, march, may_reopen, new_team, page_of, vote }

with scenarios

const measure_id = 2

// Lea adopts decision 1 on 1 March, and accepts Bo's condition. It's then 12 March.
fn team_with(direction: Direction, threshold: Value, unit: Str, days: Days) -> Team {
  team = new_team()
  _ = team.ann.send(Server.measures.add("Row C", unit))
  condition = Condition { measure_id, direction, threshold, kind: :total(days) }
  vote(team.bo, disputed(team), against(condition))
  adopt(team.lea, 1, ["Bo"])
  wait(11 * day)
  team
}

fn counting_stops() -> Team { team_with(:above, 5, "stops", days: 7) }

fn counting_energy() -> Team { team_with(:below, 100, "MWh", days: 3) }

fn record(person: TestClient, value: Value, on: Int) -> Text {
  person.send(Server.measures.record(measure_id, march(on), value, ""))
}

fn record_all(person: TestClient, figures: [(Value, Int)]) {
  for (value, date) in figures { _ = record(person, value, date) }
}

fn withdraw(person: TestClient, id: Str) {
  person.send(Server.measures.withdraw(measure_id, id, "A typo"))
}

fn watch_of(team: Team) -> Watch {
  page_of(team.bo, 1).watchlist?.watches[0] else panic("it's adopted")
}

fn totals(team: Team) -> Text { watch_of(team).points.map(it => written(it.value)).join(" ") }

fn reopening(team: Team, measurement_id: Str) -> ExportCall<()> {
  grounds = Grounds { vote: 1, dissenter_id: watch_of(team).dissenter_id, measurement_id }
  Server.limits.reopen(1, grounds, "")
}

fn refusal(team: Team, measurement_id: Str) -> Text {
  team.bo.send(reopening(team, measurement_id)) catch error { return error.message }
  "It wasn't refused."
}

fn mails_to_bo(since: Checkpoint) -> List<Text> {
  wait(1m)
  since.outgoing_calls("MAIL bo@example.com").map(mail => mail.body)
}

test "a total that crosses is mailed with its period, and is grounds to reopen" {
  play(() => {
    (team, since) = (counting_stops(), checkpoint())
    expect refusal(team, record(team.ann, 4, on: 1))
      == "No figure counts on that day, so it has no total."
    expect refusal(team, record(team.ann, 2, on: 2)) == "That total is within the limit."
    expect refusal(team, record(team.ann, 3, on: 4))
      == "That total reaches the limit, but doesn't cross it."
    expect totals(team) == "2 5" and not may_reopen(team.bo, 1)

    last = record(team.ann, 1, on: 8)
    [mail] = mails_to_bo(since) else panic("Bo should get one mail")
    expect mail.contains("Row C came to 6 stops from 2027-03-02 to 2027-03-08.")
    expect mail.contains("The limit is 5 stops in total over 7 days.")
    expect may_reopen(team.bo, 1)
    team.bo.send(reopening(team, last))
  })
}

test "a figure from eight days back isn't in a total over seven" {
  play(() => {
    team = counting_stops()
    record_all(team.ann, [(4, 1), (2, 2), (3, 4)])
    expect refusal(team, record(team.ann, 1, on: 9)) == "That total is within the limit."
    expect totals(team) == "2 5 4" and watch_of(team).latest?.period?.first == march(3)
    expect not may_reopen(team.bo, 1)
  })
}

test "a single figure past the limit is no grounds if its day's total isn't" {
  play(() => {
    team = counting_stops()
    _ = record(team.ann, -4, on: 2)
    expect refusal(team, record(team.ann, 8, on: 3)) == "That total is within the limit."
  })
}

test "an unmeasured day never makes a lower limit cross" {
  play(() => {
    team = counting_energy()
    _ = record(team.ann, 10, on: 1)
    withdraw(team.cy, record(team.cy, 1, on: 3))
    for date in [2, 4] {
      expect refusal(team, record(team.ann, 30, date))
        == "That total has days that haven't been measured."
    }
  })
}

test "a reopening adds up its period afresh" {
  play(() => {
    team = counting_stops()
    shown = record(team.ann, 6, on: 8)
    record_all(team.cy, [(9, 3), (1, 8)])
    withdraw(team.ann, shown)
    team.bo.send(reopening(team, shown))
    saved = copy page_of(team.bo, 1).votes[0].reopening else panic("it's reopened")
    expect saved.evidence.value == 10 and saved.evidence.date == march(8) and not saved.is_withdrawn
  })
}

test "one measure can have both kinds of limit" {
  play(() => {
    team = counting_stops()
    vote(
      team.bo,
      disputed(team),
      against(Condition { measure_id, direction: :above, threshold: 5 }),
    )
    adopt(team.lea, 2, ["Bo"])
    wait(3 * day)
    record_all(team.ann, [(2, 13), (2, 14), (2, 15)])
    expect may_reopen(team.bo, 1) and not may_reopen(team.bo, 2)
  })
}

test "a withdrawal can make a total cross, and only a late figure can undo that" {
  play(() => {
    (team, since) = (counting_energy(), checkpoint())
    cys = record(team.cy, 20, on: 3)
    record_all(team.ann, [(30, 2), (30, 3), (30, 4)])
    expect totals(team) == "30 80 110" and mails_to_bo(since).is_empty()

    withdraw(team.cy, cys)
    [mail] = mails_to_bo(since) else panic("Bo should get one mail")
    expect mail.contains("Row C came to 90 MWh from 2027-03-02 to 2027-03-04.")
    _ = record(team.ann, 500, on: 5)
    expect may_reopen(team.bo, 1)
    late = record(team.ann, 10, on: 4)
    expect totals(team) == "30 60 100 570" and not may_reopen(team.bo, 1)
    expect mails_to_bo(since).size == 1

    withdraw(team.ann, late)
    expect mails_to_bo(since).size == 2
  })
}
