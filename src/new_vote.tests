// Who may call a new vote, and when a lead may close it.
import calls { ExportCall }
import tasks
import test_tabs { css }
import time
import server/scenarios { becomes_true, day, kill, start, wait }
import ../share/values { Value }
import ./account { signed_in }
import ./main { play }
import ./team {
  Team, adopt, against, answer, disputed, drop_decision, in_favor, march, may_reopen, page_of,
  record, reopening, saved, set_disabled, vote, wait_until, watching,
}
import ./votes

with scenarios, test_tabs

// Lea adopts decision 1 on 1 March with Bo's limit of five, and Cy hasn't voted. It's then 2 March,
// and Ann has typed in this figure. Also returns the call that would reopen it by that figure.
fn after_measuring(value: Value) -> (Team, ExportCall<()>) {
  team = watching()
  call = reopening(team, record(team.ann, value, day: 2))
  (team, call)
}

fn after_reopening() -> Team {
  (team, call) = after_measuring(7)
  team.bo.send(call)
  team
}

fn vote_as_before(team: Team) {
  for person in [team.lea, team.ann] { vote(person, 1, in_favor) }
  vote(team.bo, 1, against())
}

// ## The wait

const is_waiting = "This vote is still waiting for people who voted before."

fn at(timestamp: Str) -> Moment { time.parse(timestamp) else panic("not a time") }

fn waits_for(names: Str) -> Text {
  "This vote waits for {names}, or until Mar 5, 2027. From that day it can be closed without them."
}

test "neither a lead nor an admin closes a reopened vote at once, and everyone is told why" {
  play(() => {
    team = after_reopening()
    leads = [team.lea, signed_in("admin")]
    vote(team.lea, 1, in_favor)
    for lead in leads {
      expect adopt(lead, 1) fails e and e.message == is_waiting
      expect lead.open_tab("/decisions/1").is_disabled("Adopt again")
    }

    vote(team.lea, 1, against())
    for lead in leads {
      expect drop_decision(lead, 1) fails e and e.message == is_waiting
      expect lead.open_tab("/decisions/1").is_disabled("Overturn")
    }

    expect team.cy.open_tab("/decisions/1").texts(css(".waiting")) == [waits_for("Ann and Bo")]
  })
}

test "the wait ends once all who voted before have voted, though others haven't" {
  play(() => {
    team = after_reopening()
    tab = team.lea.open_tab("/decisions/1")
    vote_as_before(team)
    wait(3s)
    expect tab.texts(css(".waiting, .missing")) == ["Admin and Cy haven't voted yet."]
    tab.click("Adopt again")
    tab.click("Adopt and lock the limits")
    expect tab.is_visible("Vote 2, closed on Mar 2, 2027") and tab.is_visible("In force")
  })
}

test "someone who has left is waited for, until the third Danish day begins" {
  play(() => {
    team = after_reopening()
    for person in [team.lea, team.cy] { vote(person, 1, in_favor) }
    vote(team.bo, 1, against())
    set_disabled(team, "Ann", true)
    wait_until(at("2027-03-04T23:59:00+01:00"))
    tab = team.lea.open_tab("/decisions/1")
    expect tab.is_disabled("Adopt again") and tab.texts(css(".waiting")) == [waits_for("Ann")]
    wait_until(at("2027-03-04T23:59:59+01:00"))
    expect adopt(team.lea, 1) fails e and e.message == is_waiting
    wait_until(at("2027-03-05T00:00:00+01:00"))
    expect becomes_true(3s, () => tab.is_enabled("Adopt again") and tab.count(css(".waiting")) == 0)
    adopt(team.lea, 1)
  })
}

test "a vote that waits for a leaver doesn't say that everyone has voted" {
  play(() => {
    team = after_reopening()
    for person in [team.lea, team.bo, team.cy, signed_in("admin")] { vote(person, 1, in_favor) }
    set_disabled(team, "Ann", true)
    expect team.cy.open_tab("/decisions/1").texts(css(".waiting, .missing"))
      == [waits_for("Ann"), "Everyone else has voted."]
  })
}

test "a vote with no ballots can be overturned after its wait, which outlasts a restart" {
  play(() => {
    team = after_reopening()
    wait(2 * day)
    kill()
    start([])
    expect drop_decision(team.lea, 1) fails e and e.message == is_waiting
    wait_until(at("2027-03-05T00:00:00+01:00"))
    drop_decision(team.lea, 1)
    expect page_of(team.bo, 1).stage is :overturned
  })
}

// It's still 25 March in UTC as Bo reopens, and summer time begins on the 28th.
test "the wait goes by Danish days, even as the clocks change" {
  play(() => {
    (team, call) = after_measuring(7)
    wait_until(at("2027-03-26T00:30:00+01:00"))
    team.bo.send(call)
    wait_until(at("2027-03-28T23:59:59+02:00"))
    expect drop_decision(team.lea, 1) fails e and e.message == is_waiting
    wait_until(at("2027-03-29T00:00:00+02:00"))
    drop_decision(team.lea, 1)
  })
}

test "a third vote waits for the voters of both earlier ones, and names each once" {
  play(() => {
    (team, call) = after_measuring(7)
    team.bo.send(call)
    for person in [team.lea, team.cy] { vote(person, 1, in_favor) }
    wait(3 * day)
    adopt(team.lea, 1)
    wait(day)
    team.bo.send(reopening(team, record(team.ann, 8, day: 6)))
    expect team.cy.send(Server.votes.waiting(1))
      == votes.ShownWait { names: ["Ann", "Bo", "Cy", "Lea"], ends_on: march(9) }
  })
}

// ## Overturning

const is_kept = "This can't be overturned while more are for it than against."

test "what the team votes to keep can't be overturned, but a tie can" {
  play(() => {
    team = after_reopening()
    vote_as_before(team)
    expect drop_decision(team.lea, 1) fails e and e.message == is_kept
    wait(7 * day)
    for lead in [team.lea, signed_in("admin")] {
      expect drop_decision(lead, 1) fails e and e.message == is_kept
    }

    tab = team.lea.open_tab("/decisions/1")
    expect tab.is_disabled("Overturn") and tab.is_visible(is_kept)
    vote(team.cy, 1, against())
    expect adopt(team.lea, 1) fails e and e.message.starts_with("It takes more votes for")
    expect becomes_true(2s, () => tab.is_disabled("Adopt again") and not tab.is_visible(is_kept))
    wait(1s)
    tab.click("Overturn")
    tab.click("Close it for good")
    expect tab.texts(css(".closed-vote h3")) == ["Overturned by Lea", "Adopted by Lea"]
  })
}

test "a new proposal can be turned down at once, though more are for it" {
  play(() => {
    team = after_reopening()
    id = disputed(team)
    drop_decision(team.lea, id)
    expect page_of(team.bo, id).stage is :turned_down
  })
}

// ## When the dissenters have left

const only_dissenters = "Only someone who voted against this decision can reopen it."

test "once the last dissenter is disabled, everyone is offered Reopen" {
  play(() => {
    (team, call) = after_measuring(7)
    address = each("/", "/decisions/1")
    tabs = [team.cy, team.ann, team.lea].map(person => person.open_tab(address))
    expect not tabs.any(tab => tab.is_visible("Reopen"))
    expect answer(team.cy, call) == only_dissenters

    set_disabled(team, "Bo", true)
    wait(3s)
    for tab in tabs {
      expect tab.is_visible("Reopen")
      expect tab.has_text(
        css("main"),
        "Its dissenters have all left, so anyone may reopen this decision.",
      )
    }

    tabs[0].click("Reopen")
    tabs[0].click("Start a new vote")
    expect tabs[0].is_visible("Reopened by Cy on Mar 2, 2027")
    expect tabs[0].texts(css(".waiting")) == [waits_for("Ann, Bo, and Lea")]
  })
}

test "two who reopen together in a leaver's place start only one new vote" {
  play(() => {
    (team, call) = after_measuring(7)
    set_disabled(team, "Bo", true)
    reopeners = [team.ann, team.cy]
    simulate(only: [], () => {
      answers = tasks.map_index(2, i => answer(reopeners[i], call))
      expect answers.sorted()
        == ["A vote on this is already open, so there's no need for another.", saved]
      expect page_of(team.ann, 1).votes.size == 2
    })
  })
}

test "once a dissenter is enabled again, only dissenters may reopen" {
  play(() => {
    (team, call) = after_measuring(7)
    for is_disabled in [true, false] { set_disabled(team, "Bo", is_disabled) }
    expect not may_reopen(team.cy, 1)
    expect answer(team.cy, call) == only_dissenters
    signed_in("Bo").send(call)
  })
}

test "it still takes a crossing when the dissenters have left" {
  play(() => {
    (team, call) = after_measuring(5)
    set_disabled(team, "Bo", true)
    address = each("/", "/decisions/1")
    for person in [team.ann, team.cy, team.lea, signed_in("admin")] {
      expect not person.open_tab(address).is_visible("Reopen")
      expect answer(person, call) == "That measurement reaches the limit, but doesn't cross it."
    }
  })
}

test "a vote goes on when its dissenter returns, and reopening made nobody a dissenter" {
  play(() => {
    (team, call) = after_measuring(7)
    set_disabled(team, "Bo", true)
    team.cy.send(call)
    set_disabled(team, "Bo", false)
    bo = signed_in("Bo")
    for person in [team.lea, team.ann, bo] { vote(person, 1, in_favor) }
    adopt(team.lea, 1)
    wait(day)
    _ = record(team.ann, 8, day: 3)
    expect may_reopen(bo, 1) and not may_reopen(team.cy, 1)
  })
}
