// A figure is saved for the date that its recorder was first shown, or the one that they chose.
import test_tabs { BrowserTab, css }
import time { Date }
import server/scenarios { checkpoint, kill, start, wait }
import ./account { sign_in_by_form }
import ./mailboxes { nobody_is_mailed }
import ./main { play }
import ./measures
import ./screens { open_record_form }
import ./team {
  Team, adopt_with_limit, march, may_reopen, new_team, record, set_disabled, shutdowns, wait_until,
}

with scenarios, test_tabs

// Denmark is an hour ahead of UTC on 1 March.
const midnight = march(2).start_of_day() - 1h

// Bo's limit of five was accepted today, and it's now 23:58.
fn late_on_adoption_day() -> Team {
  team = new_team()
  adopt_with_limit(team)
  wait_until(midnight - 2m)
  team
}

fn anns_dates(team: Team) -> List<Date> {
  log = team.bo.send(Server.measures.one(shutdowns)).log
  log.filter(it => it.recorder == "Ann").map(it => it.date)
}

test "a figure that's typed before midnight and saved after it keeps its date" {
  play(() => {
    (team, since) = (late_on_adoption_day(), checkpoint())
    tab = team.ann.open_tab("/decisions/1")
    open_record_form(tab)
    tab.type("Value", "7")
    wait(3m)
    expect tab.value("Date") == "2027-03-01"
    tab.type("Source or note", "From the log")
    tab.click("Save measurement")
    wait(1m)
    expect anns_dates(team) == [march(1)] and not may_reopen(team.bo, 1)
    expect nobody_is_mailed(since)

    open_record_form(tab)
    expect tab.value("Date") == "2027-03-02"
  })
}

test "after midnight, she can choose the new day herself" {
  play(() => {
    team = late_on_adoption_day()
    tab = team.ann.open_tab("/decisions/1")
    open_record_form(tab)
    tab.type("Value", "7")
    wait(3m)
    tab.type("Date", "2027-03-02")
    tab.click("Save measurement")
    expect anns_dates(team) == [march(2)] and may_reopen(team.bo, 1)
  })
}

// ## Whenever the form is opened, and whatever happens then

type Meanwhile = nothing | hidden | offline | restart | signed_out | repeated

// Returns at half a minute past midnight.
fn pass_midnight(team: Team, tab: BrowserTab, meanwhile: Meanwhile) {
  match meanwhile {
    :nothing => {}
    :hidden => tab.hide()
    :offline => tab.set_network(:offline)
    :restart => kill()
    :signed_out => for is_disabled in [true, false] { set_disabled(team, "Ann", is_disabled) }
    :repeated => _ = record(team.cy, 7, day: 1)
  }

  wait_until(midnight + 30s)
  match meanwhile {
    :hidden => tab.show()
    :offline => tab.set_network(:ok)
    :restart => start([])
    :signed_out => sign_in_by_form(tab, "ann", "a-password")
    else => {}
  }
}

test "a figure is saved for the date that was first shown or was chosen, on any screen" {
  set_time_limit(5m)
  play(() => {
    team = late_on_adoption_day()
    (address, chosen) = each(
      ("/", none),
      ("/decisions/1", none),
      ("/measures", none),
      ("/measures/1", none),
      ("/measures/1", march(1).plus_days(-2)),
    )
    tab = team.ann.open_tab(address)
    open_record_form(tab)
    tab.type("Value", "7")
    if chosen is some(date) { tab.type("Date", "{date}") }
    pass_midnight(team, tab, each(Meanwhile.all))
    wait(1m)
    expected = chosen else march(1)
    expect tab.value("Date") == "{expected}"

    tab.click("Save measurement")
    if tab.count(css(".repeat")) > 0 {
      tab.click("Mine is another, so save it too")
      tab.click("Save measurement")
    }

    expect anns_dates(team) == [expected]
  })
}

// The screen behind the form also asks what day it is, and its answer can be out of date.
test "a form suggests the day that it's opened on, however near midnight that is" {
  set_time_limit(5m)
  play(() => {
    tab = late_on_adoption_day().ann.open_tab(each("/", "/measures"))
    offset = each(-1s, 1ms, 500ms, 1s, 3s)
    wait_until(midnight + offset)
    open_record_form(tab)
    for _ in 0..2 {
      expect tab.value("Date") == if offset < 0s { "2027-03-01" } else { "2027-03-02" }
      wait(5s)
    }
  })
}

test "a form that's opened after midnight in an outage suggests the new day once it's over" {
  play(() => {
    tab = late_on_adoption_day().ann.open_tab("/")
    tab.set_network(:offline)
    wait(3m)
    open_record_form(tab)
    wait(each(1s, 2m))
    tab.set_network(:ok)
    wait(30s)
    expect tab.value("Date") == "2027-03-02"
  })
}
