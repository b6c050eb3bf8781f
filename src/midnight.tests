// A figure is saved for the date that its recorder was first shown, or the one that they chose.
import test_tabs { BrowserTab, css }
import time { Date }
import server/scenarios { checkpoint, wait }
import ./main { play }
import ./measures
import ./team { Team, adopt, disputed, march, may_reopen, new_team, shutdowns }

with scenarios, test_tabs

// Denmark is an hour ahead of UTC on 1 March.
const midnight = march(2).start_of_day() - 1h

fn wait_until(moment: Moment) { wait(moment - Moment.from_ms(checkpoint().at)) }

// Bo's limit of five was accepted today, and it's now 23:58.
fn late_on_adoption_day() -> Team {
  team = new_team()
  adopt(team.lea, disputed(team), ["Bo"])
  wait_until(midnight - 2m)
  team
}

fn open_form(tab: BrowserTab) {
  is_own_screen = tab.address() == "/measures/{shutdowns}"
  tab.click(if is_own_screen { "Record a measurement" } else { "Record Shutdowns on row C" })
}

fn anns_dates(team: Team) -> List<Date> {
  log = team.bo.send(Server.measures.one(shutdowns)).log
  log.filter(it => it.recorder == "Ann").map(it => it.date)
}

test "a figure that's typed before midnight and saved after it keeps its date" {
  play(() => {
    (team, since) = (late_on_adoption_day(), checkpoint())
    tab = team.ann.open_tab("/decisions/1")
    open_form(tab)
    tab.type("Value", "7")
    wait(3m)
    expect tab.value("Date") == "2027-03-01"
    tab.type("Source or note", "From the log")
    tab.click("Save measurement")
    wait(1m)
    expect anns_dates(team) == [march(1)] and not may_reopen(team.bo, 1)
    expect since.outgoing_calls("MAIL").is_empty()

    open_form(tab)
    expect tab.value("Date") == "2027-03-02"
  })
}

test "after midnight, she can choose the new day herself" {
  play(() => {
    team = late_on_adoption_day()
    tab = team.ann.open_tab("/decisions/1")
    open_form(tab)
    tab.type("Value", "7")
    wait(3m)
    tab.type("Date", "2027-03-02")
    tab.click("Save measurement")
    expect anns_dates(team) == [march(2)] and may_reopen(team.bo, 1)
  })
}
