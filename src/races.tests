// Two people's calls that touch the same rows, sent together. Whichever is saved first, the other
// has to be judged by what it left.
import calls { Edit, Seen }
import tasks
import server/scenarios { checkpoint, day, wait }
import ../share/values { Value }
import ./account { signed_in }
import ./decisions
import ./mailboxes { mails_to }
import ./main { play }
import ./measures
import ./people { id_of }
import ./records { Measure, Proposal }
import ./team {
  above, against, answer, disputed, in_favor, march, may_reopen, measure_of, new_team, page_of,
  propose, record, reopening, saved, set_disabled, shutdowns, standing, watching, wording_of,
}
import ./votes

with scenarios

// A scene is only run in a few orders, so each call is also held back in turn. That way both
// endings are sure to be tried.
fn race(first: fn() -> Text, second: fn() -> Text) -> (Text, Text) {
  held_back = each(none, some(0), some(1))
  answers = simulate(only: [], () => tasks.map_index(2, i => {
    if held_back == i { wait(1s) }
    if i == 0 { first() } else { second() }
  }))

  (answers[0], answers[1])
}

test "a reopening that races a withdrawal never rests on a measurement that was already withdrawn" {
  play(() => {
    (team, id) = (watching(), 1)
    measurement_id = record(team.ann, 60, day: 2)
    call = reopening(team, measurement_id)
    (reopened, withdrawing) = race(
      () => answer(team.bo, call),
      () => answer(team.ann, Server.measures.withdraw(shutdowns, measurement_id, "A typo")),
    )

    page = page_of(team.bo, id)
    expect withdrawing == saved and not may_reopen(team.bo, id)
    if reopened == saved {
      expect page.stage is :new_vote and page.votes.size == 2
      expect page.votes[0].reopening?.is_withdrawn == true
    } else {
      expect reopened == "That measurement has been withdrawn."
      expect page.stage is :in_force and page.votes.size == 1
    }
  })
}

test "a reopening that races a dissenter's return starts a vote only if it comes first" {
  play(() => {
    (team, id) = (watching(), 1)
    (call, bo_id) = (reopening(team, record(team.ann, 7, day: 2)), id_of(team.lea, "Bo"))
    set_disabled(team, "Bo", true)
    (reopened, enabling) = race(
      () => answer(team.cy, call),
      () => answer(team.lea, Server.people.set_disabled(bo_id, false)),
    )

    expect enabling == saved and not may_reopen(team.cy, id)
    if reopened == saved {
      expect page_of(team.cy, id).stage is :new_vote
    } else {
      expect reopened.starts_with("Only someone who voted against")
        and may_reopen(signed_in("Bo"), id)
    }
  })
}

test "an adoption that races a changed ballot locks what the lead read, or nothing" {
  play(() => {
    team = new_team()
    id = disputed(team)
    (voter, was, now) =
      each((team.bo, against(above(5)), against(above(0))), (team.ann, in_favor, against()))
    seen = standing(team.lea, id)
    accepted = Set.of([id_of(team.lea, "Bo")])
    casting = Server.votes.cast(Seen.of(seen.question), Edit.of(was, now), measure_of(voter, now))
    (adopting, voting) = race(
      () => answer(team.lea, Server.votes.adopt(Seen.of(seen), accepted, "")),
      () => answer(voter, casting),
    )

    page = page_of(voter, id)
    if adopting == saved {
      expect voting == "This vote has already been closed."
      expect page.stage is :in_force and page.my_choice == was
      expect page.watchlist?.watches.map(watch => watch.named.condition) == [above(5)]
    } else {
      expect adopting.starts_with("The vote has changed") and voting == saved
      expect page.stage is :first_vote and page.my_choice == now
      expect page.votes[0].ballots.all(ballot => not ballot.is_accepted)
    }
  })
}

test "of two leads who close a vote together, only one does" {
  play(() => {
    (team, admin) = (new_team(), signed_in("admin"))
    id = disputed(team)
    seen = Seen.of(standing(team.lea, id))
    accepted = Set.of([id_of(team.lea, "Bo")])
    answers = race(
      () => answer(team.lea, Server.votes.adopt(seen, accepted, "")),
      () => answer(admin, Server.votes.drop_decision(seen, "")),
    )

    (page, closed) = (page_of(team.bo, id), "This vote has already been closed.")
    if page.stage is :in_force {
      expect answers == (saved, closed) and page.votes[0].verdict?.lead == "Lea"
    } else {
      expect answers == (closed, saved) and page.votes[0].verdict?.lead == "Admin"
      expect page.stage is :turned_down and page.votes[0].ballots.all(it => not it.is_accepted)
    }
  })
}

test "a first ballot that races a rewording never lands on other words" {
  play(() => {
    team = new_team()
    id = propose(team.ann)
    asked = page_of(team.bo, id).question
    reworded = Proposal { title: "Remove the cut-out", background: "" }
    (voting, rewording) = race(
      () => answer(team.bo, Server.votes.cast(Seen.of(asked), Edit.of(none, in_favor))),
      () => answer(team.ann, Server.decisions.reword(id, Edit.of(asked.proposal, reworded))),
    )

    page = page_of(team.bo, id)
    if voting == saved {
      expect rewording.contains("already been voted on")
      expect page.question == asked and page.my_choice == in_favor
    } else {
      expect rewording == saved and voting.contains("changed")
      expect page.question.proposal == reworded and page.my_choice is none
    }
  })
}

test "of two corrections from the same wording, only one is saved" {
  play(() => {
    (team, admin) = (new_team(), signed_in("admin"))
    was = wording_of(team.lea, shutdowns)
    (leas, admins) = (Measure { ..was, unit: "stops" }, Measure { ..was, unit: "trips" })
    answers = race(
      () => answer(team.lea, Server.measures.correct(shutdowns, Edit.of(was, leas))),
      () => answer(admin, Server.measures.correct(shutdowns, Edit.of(was, admins))),
    )

    if answers.0 == saved {
      expect answers.1.contains("changed") and wording_of(team.bo, shutdowns) == leas
    } else {
      expect answers.0.contains("changed") and answers.1 == saved
      expect wording_of(team.bo, shutdowns) == admins
    }
  })
}

test "a correction that races a new measure never leaves two with one name" {
  play(() => {
    team = new_team()
    was = wording_of(team.lea, shutdowns)
    change = Edit.of(was, Measure { ..was, name: "Trips" })
    (correcting, adding) = race(
      () => answer(team.lea, Server.measures.correct(shutdowns, change)),
      () => answer(team.ann, Server.measures.add("TRIPS", "stops")),
    )

    expect [correcting, adding].sorted() == [saved, "There's already a measure with that name."]
    names = team.bo.send(Server.measures.list()).map(it => it.name)
    expect names.join(", ") == if adding == saved { "Shutdowns on row C, TRIPS" } else { "Trips" }
  })
}

test "a condition that races a correction never lands on another unit" {
  play(() => {
    team = new_team()
    id = propose(team.ann)
    (asked, was) = (page_of(team.bo, id).question, wording_of(team.bo, shutdowns))
    (ballot, monthly) = (against(above(5)), Measure { ..was, unit: "a month" })
    casting = Server.votes.cast(Seen.of(asked), Edit.of(none, ballot), Seen.of(some(was)))
    (voting, correcting) = race(
      () => answer(team.bo, casting),
      () => answer(team.lea, Server.measures.correct(shutdowns, Edit.of(was, monthly))),
    )

    (choice, measure) = (page_of(team.bo, id).my_choice, wording_of(team.bo, shutdowns))
    if voting == saved {
      expect correcting.starts_with("A dissenter's condition is on this measure")
      expect choice == ballot and measure == was
    } else {
      expect voting.starts_with("That measure has changed") and correcting == saved
      expect choice is none and measure == monthly
    }
  })
}

test "two crossings that are typed in together send one mail, and one figure is saved once" {
  play(() => {
    team = watching()
    (since, other) = (checkpoint(), each(Value(6), Value(7)))
    (anns, cys) = race(
      () => answer(team.ann, Server.measures.record(shutdowns, march(2), 6, "")),
      () => answer(team.cy, Server.measures.record(shutdowns, march(2), other, "")),
    )

    repeat = "That figure has already been typed in for that day."
    expect [anns, cys].sorted() == [saved, if other == 6 { repeat } else { saved }]
    expect team.bo.send(Server.measures.one(shutdowns)).log.size == if other == 6 { 1 } else { 2 }
    expect mails_to("Bo", since).size == 1
  })
}
