import test_tabs { css }
import server/scenarios { becomes_true, wait }
import ./account { joined, signed_in }
import ./main { play }
import ./screens { bos_tab, dots }
import ./team {
  above, adopt, against, disputed, in_favor, march, new_team, page_of, propose, record, standing,
  vote,
}
import ./decisions

with scenarios

test "each person has one ballot, which they can change" {
  play(() => {
    team = new_team()
    id = propose(team.ann)
    vote(team.ann, id, in_favor)
    vote(team.bo, id, in_favor)
    vote(team.cy, id, against())
    vote(team.bo, id, against(above(5)))
    shown = copy page_of(team.lea, id).votes[0]
    expect shown.tally == Tally { in_favor: 1, against: 2 }
    expect shown.ballots.map(it => it.named?.condition) == [none, above(5), none]
  })
}

test "a ballot from an old screen doesn't undo a newer one" {
  play(() => {
    team = new_team()
    id = propose(team.ann)
    late = Server.votes.cast(Seen.of(page_of(team.bo, id).question), Edit.of(none, in_favor))
    vote(team.bo, id, against(above(5)))
    expect team.bo.send(late) fails e and e.code == "changed_elsewhere"
    expect page_of(team.bo, id).my_choice == against(above(5))
  })
}

test "nobody votes on words that they haven't seen" {
  play(() => {
    team = new_team()
    id = propose(team.ann)
    seen = page_of(team.bo, id).question
    change = Edit.of(seen.proposal, Proposal { title: "Remove the cut-out", background: "" })
    expect team.lea.send(Server.decisions.reword(id, change)) fails e and e.kind is :forbidden
    _ = team.ann.send(Server.decisions.reword(id, change))
    expect team.bo.send(Server.votes.cast(Seen.of(seen), Edit.of(none, in_favor))) fails e
      and e.code == "changed_elsewhere"

    vote(team.bo, id, in_favor)
    page = page_of(team.ann, id)
    back = Server.decisions.reword(id, Edit.of(page.question.proposal, seen.proposal))
    expect not page.may_reword
    expect team.ann.send(back) fails e and e.message.contains("already been voted on")
  })
}

test "a condition needs a measure that exists" {
  play(() => {
    team = new_team()
    condition = Condition { measure_id: 2, direction: :above, threshold: 5 }
    expect vote(team.bo, propose(team.ann), against(condition)) fails e
      and e.message == "There's no such measure."
  })
}

// ## Closing

test "only a lead closes a vote, and then nobody can vote or close it again" {
  play(() => {
    team = new_team()
    id = disputed(team)
    dropping = Server.votes.drop_decision(Seen.of(standing(team.lea, id)), "")
    expect not page_of(team.ann, id).may_close
    expect adopt(team.ann, id) fails e and e.message == "Only a lead can close a vote."
    expect team.ann.send(dropping) fails e and e.message == "Only a lead can close a vote."

    adopt(team.lea, id, ["Bo"])
    expect page_of(team.cy, id).votes[0].verdict?.day == march(1)
    closed = "This vote has already been closed."
    expect vote(team.bo, id, against(above(4))) fails e and e.message == closed
    expect adopt(team.lea, id) fails e and e.message == closed
    expect team.lea.send(dropping) fails e and e.message == closed
  })
}

test "the lead can't adopt on a tie, or accept a condition that nobody attached" {
  play(() => {
    team = new_team()
    id = disputed(team)
    expect adopt(team.lea, id, ["Ann", "Bo"]) fails e
      and e.message.starts_with("You can only accept")
    vote(team.cy, id, against())
    expect adopt(team.lea, id) fails e and e.message.starts_with("It takes more votes for")
    expect page_of(team.lea, id).votes[0].ballots.all(ballot => not ballot.is_accepted)
  })
}

test "the lead never accepts a limit that changed after they read it" {
  play(() => {
    team = new_team()
    id = disputed(team)
    seen = standing(team.lea, id)
    vote(team.bo, id, against(above(0)))
    adopting = Server.votes.adopt(Seen.of(seen), Set.of([seen.ballots[1].voter_id]), "")
    expect team.lea.send(adopting) fails e and e.message.starts_with("The vote has changed")
  })
}

// ## Through the page

test "a dissenter names a new measure and a limit, and the others see it" with test_tabs {
  set_time_limit(2m)  // Reading the tally's bar needs Chromium.
  play(() => {
    team = new_team()
    id = propose(team.ann)
    vote(team.ann, id, in_favor)
    vote(team.lea, id, in_favor)
    (bo, cy) = (team.bo.open_tab("/decisions/{id}"), team.cy.open_tab("/decisions/{id}"))
    bo.click("Against")
    bo.type("Why (optional)", "It costs output.")
    bo.click("Attach a condition")
    bo.click("Add a new measure")
    bo.type("What is measured", "Availability")
    bo.type("Unit", "%")
    bo.click("Add measure")
    bo.type("Direction", "below")
    bo.type("Limit", "96.5")
    bo.click("Cast my vote")
    expect becomes_true(2s, () => cy.is_visible("2 for, 1 against"))
    expect cy.attribute(css(".bar .in-favor"), "style")?.contains("flex-grow: 2") == true
    expect cy.attribute(css(".bar .against"), "style")?.contains("flex-grow: 1") == true
    expect cy.texts(css(".ballots > li > div"))
      == ["Ann For", "Bo Against It costs output. Availability: less than 96.5 %", "Lea For"]
  })
}

test "a dissenter who changes sides loses their condition" with test_tabs {
  play(() => {
    team = new_team()
    id = propose(team.ann)
    vote(team.bo, id, against(above(5)))
    _ = record(team.ann, 3, day: 1)
    tab = team.bo.open_tab("/decisions/{id}")
    tab.click("Change my vote")
    expect tab.is_checked("Against") and tab.value("Limit") == "5"
    expect dots(tab) == ["3 a week on Mar 1, 2027 at 4.00%, 75.00%"]
    expect tab.attribute(css(".limit"), "y1") == "25.00%"  // The axis goes from 2 to 6.
    tab.click("For")
    tab.click("Cast my vote")
    expect tab.is_visible("1 for, 0 against") and tab.is_visible("You voted for")
    expect page_of(team.bo, id).my_choice == in_favor
  })
}

test "Cancel leaves a ballot as it was, and forgets what was typed" with test_tabs {
  play(() => {
    team = new_team()
    tab = team.bo.open_tab("/decisions/{disputed(team)}")
    tab.click("Change my vote")
    tab.type("Limit", "9")
    tab.click("Cancel")
    expect tab.texts(css(".condition strong")) == ["more than 5 a week"]
    tab.click("Change my vote")
    expect tab.value("Limit") == "5"
  })
}

test "a ballot with no side, or half a condition, isn't counted" with test_tabs {
  play(() => {
    team = new_team()
    tab = team.bo.open_tab("/decisions/{propose(team.ann)}")
    tab.click("Cast my vote")
    expect tab.is_visible("Choose for or against.")
    tab.click("Against")
    tab.click("Attach a condition")
    tab.type("Limit", "five")
    tab.click("Cast my vote")
    expect tab.count(css(".field-error")) == 3 and tab.is_visible("0 for, 0 against")
  })
}

test "a Danish decimal comma is understood, and an unclear number is refused" with test_tabs {
  play(() => {
    team = new_team()
    id = propose(team.ann)
    vote(team.bo, id, against(above(5)))
    tab = bos_tab("/decisions/{id}", "da")
    tab.click("Change my vote")
    tab.type("Limit", "1.500")
    tab.click("Cast my vote")
    expect tab.has_text(css(".field-error"), "That could be two numbers.")
    tab.type("Limit", "12,5")
    tab.click("Cast my vote")
    expect page_of(team.bo, id).my_choice == against(above(12.5))
  })
}

test "only its author is offered Reword" with test_tabs {
  play(() => {
    team = new_team()
    address: Text = "/decisions/{propose(team.ann)}"
    expect not team.lea.open_tab(address).is_visible("Reword")
    tab = team.ann.open_tab(address)
    tab.click("Reword")
    tab.type("Proposal", "Lower the cut-out speed")
    tab.click("Save")
    expect tab.texts(css("h1")) == ["Lower the cut-out speed"]
  })
}

test "the lead accepts one condition and declines another, and the record shows both"
    with test_tabs {
  play(() => {
    team = new_team()
    id = disputed(team)
    vote(team.cy, id, against(above(2)))
    (lea, bo) = (team.lea.open_tab("/decisions/{id}"), team.bo.open_tab("/decisions/{id}"))
    expect lea.is_disabled("Adopt") and not bo.is_visible("Close the vote")
    vote(signed_in("admin"), id, in_favor)
    wait(2s)
    lea.click("Adopt")
    lea.click("Cy: Shutdowns on row C, more than 2 a week")
    lea.type("Note for the record (optional)", "Two is what we have today.")
    lea.click("Adopt and lock the limits")

    expect becomes_true(2s, () => bo.is_visible("Adopted by Lea"))
    expect bo.is_visible("In force") and bo.is_visible("Two is what we have today.")
    expect not bo.is_visible("Change my vote") and bo.is_visible("3 for, 2 against")
    expect bo.texts(css(".condition")) == [
      "Shutdowns on row C: more than 5 a week Accepted",
      "Shutdowns on row C: more than 2 a week Not accepted",
    ]
  })
}

test "every condition that the lead leaves ticked becomes a limit" with test_tabs {
  play(() => {
    team = new_team()
    id = disputed(team)
    vote(team.cy, id, against(above(6)))
    vote(joined("Di"), id, against(above(7)))
    for supporter in [signed_in("admin"), joined("Ed")] { vote(supporter, id, in_favor) }
    tab = team.lea.open_tab("/decisions/{id}")
    tab.click("Adopt")
    tab.click("Adopt and lock the limits")
    expect tab.texts(css(".watch hgroup p")) == [
      "Bo's condition: more than 5 a week",
      "Cy's condition: more than 6 a week",
      "Di's condition: more than 7 a week",
    ]
  })
}

test "a limit that changes while the lead's dialog is open stops the first press" with test_tabs {
  play(() => {
    team = new_team()
    id = disputed(team)
    tab = team.lea.open_tab("/decisions/{id}")
    tab.click("Adopt")
    vote(team.bo, id, against(above(0)))
    wait(2s)
    tab.click("Adopt and lock the limits")
    expect tab.has_text(css("dialog"), "has changed since")
    expect page_of(team.lea, id).stage is :first_vote
    tab.click("Adopt and lock the limits")
    expect tab.texts(css(".condition")) == ["Shutdowns on row C: more than 0 a week Accepted"]
  })
}

test "a proposal that's turned down stays on the record" with test_tabs {
  play(() => {
    team = new_team()
    tab = team.lea.open_tab("/decisions/{disputed(team)}")
    tab.click("Turn down")
    tab.click("Close it for good")
    expect tab.is_visible("Turned down by Lea")
    tab.click("Decisions")
    expect tab.texts(css("tbody tr")) == ["Raise the cut-out speed 1 Turned down Ann Mar 1, 2027"]
  })
}
