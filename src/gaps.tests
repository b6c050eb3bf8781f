// A limit that nobody has measured lately isn't known to hold.
import test_tabs { BrowserTab, css }
import server/scenarios { checkpoint, day, wait }
import ./mailboxes { mails_to }
import ./main { play }
import ./team { march, may_reopen, record, wait_until, watching }

with scenarios, test_tabs

fn counts(overview: BrowserTab) -> List<Text> { copy overview.texts(css(".stats > div"))[3..] }

test "a limit with no figure that counts needs measuring, and is listed above those holding" {
  play(() => {
    team = watching(today: 12)
    _ = record(team.ann, 2, day: 1)
    tab = team.bo.open_tab("/")
    expect counts(tab) == ["Needs measuring 1", "Limits holding 0"]
    expect tab.texts(css("h2")) == ["Open votes", "Needs measuring", "Limits holding"]
    expect tab.texts(css(".unmeasured .summary"))
      == ["Needs measuring: no figure counts yet Nothing measured after Mar 1, 2027"]
    expect tab.count(css(".watch")) == 1 and not tab.is_visible("Reopen")
    tab.click("Shutdowns on row C")
    expect tab.texts(css(".list small"))
      == ["Vote again if more than 5 a week. Needs measuring: no figure counts yet."]
  })
}

test "a figure for 8 March holds until the end of 22 March in Denmark, even on an open screen" {
  play(() => {
    (team, since) = (watching(today: 12), checkpoint())
    for date in 2..=8 { _ = record(team.ann, 2, date) }
    wait_until(march(22).start_of_day() + 22h + 59m)
    (overview, page) = (team.bo.open_tab("/"), team.bo.open_tab("/decisions/1"))
    expect counts(overview) == ["Needs measuring 0", "Limits holding 1"]
    expect page.texts(css(".summary")) == ["Holding: 2 a week on Mar 8, 2027"]

    wait(63s)
    expect counts(overview) == ["Needs measuring 1", "Limits holding 0"]
    expect page.texts(css(".summary p")) == [
      "Needs measuring: its latest figure is more than 14 days old",
      "Latest: 2 a week on Mar 8, 2027",
    ]
    expect not may_reopen(team.bo, 1) and mails_to("Bo", since).is_empty()
  })
}

test "an old figure at the limit needs measuring, but an old crossing is still a crossing" {
  play(() => {
    team = watching(today: 12)
    _ = record(team.ann, 5, day: 2)
    wait(11 * day)
    expect counts(team.bo.open_tab("/")) == ["Needs measuring 1", "Limits holding 0"]

    _ = record(team.ann, 7, day: 2)
    tab = team.bo.open_tab("/")
    expect counts(tab) == ["Needs measuring 0", "Limits holding 0"]
    expect tab.texts(css(".summary")) == ["Crossed: 7 a week on Mar 2, 2027"]
    tab.click("Reopen")
    tab.click("Start a new vote")
    expect tab.is_visible("Should we keep this decision?")
  })
}
