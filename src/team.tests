// What the scenes share: a team, and short ways for its people to act. A scene starts on Monday
// 1 March 2027, just after 10:00 in Denmark.
import calls { Edit, ExportCall, Seen }
import time { Date }
import server/scenarios { TestClient, checkpoint, wait }
import ../share/conditions { Condition }
import ../share/offers { offer }
import ../share/values { Value }
import ./account { signed_in }
import ./decisions { DecisionPage }
import ./limits
import ./measures
import ./people { id_of, invited }
import ./records { Choice, Grounds, Measure, Proposal, Remark }
import ./votes { Standing }

pub data Team { lea: TestClient, ann: TestClient, bo: TestClient, cy: TestClient }

// The number of the measure that `new_team` adds.
pub const shutdowns = 1

// The number that a scene's second measure gets, which is often "Energy".
pub const energy = 2

// Lea is the lead, and the rest are engineers.
pub fn team_without_measures() -> Team {
  Team {
    lea: invited("Lea", :lead).0,
    ann: invited("Ann").0,
    bo: invited("Bo").0,
    cy: invited("Cy").0,
  }
}

pub fn new_team() -> Team {
  team = team_without_measures()
  _ = team.ann.send(Server.measures.add("Shutdowns on row C", "a week"))
  team
}

pub fn add_energy(team: Team) {
  expect team.ann.send(Server.measures.add("Energy", "MWh")) == energy
}

pub fn march(day: Int) -> Date { Date.of(2027, 3, day) else panic("March has no such day") }

// ## What people do

pub fn wait_until(moment: Moment) { wait(moment - Moment.from_ms(checkpoint().at)) }

pub const saved = "It was saved."

// Returns `saved`, or else why the call was refused.
pub fn answer<T: Owned>(person: TestClient, call: ExportCall<T>) -> Text {
  _ = person.send(call) catch error { return error.message }
  saved
}

pub fn set_disabled(team: Team, name: Str, is_disabled: Bool) {
  team.lea.send(Server.people.set_disabled(id_of(team.lea, name), is_disabled))
}

// Types in a figure for a day in March, and returns the measurement's id. `of` is its measure.
pub fn record(person: TestClient, value: Value, day: Int, of: Int = shutdowns) -> Text {
  person.send(Server.measures.record(of, march(day), value, ""))
}

pub fn withdraw(person: TestClient, id: Str, of: Int = shutdowns) {
  person.send(Server.measures.withdraw(of, id, "A typo"))
}

pub fn wording_of(person: TestClient, id: Int) -> Measure {
  person.send(Server.measures.wording(id))
}

// Corrects a measure from a form that's up to date.
pub fn correct(person: TestClient, id: Int, name: Str, unit: Str) {
  change = Edit.of(wording_of(person, id), Measure { name, unit })
  _ = person.send(Server.measures.correct(id, change))
}

const usual_title = "Raise the cut-out speed"

pub fn propose(person: TestClient, title: Str = usual_title) -> Int {
  person.send(Server.decisions.propose(Proposal { title, background: "" }))
}

pub fn page_of(person: TestClient, id: Int) -> DecisionPage {
  person.send(Server.decisions.one(id))
}

// Goes by the same two answers as a decision's page.
pub fn may_reopen(person: TestClient, id: Int) -> Bool {
  watches = copy page_of(person, id).watchlist?.watches else []
  mine = person.send(Server.limits.mine_to_reopen())
  watches.any(watch => offer(id, watch.grounds, mine) is not none)
}

pub fn above(threshold: Value) -> Condition {
  Condition { measure_id: shutdowns, direction: :above, threshold }
}

pub const too_little = Condition { measure_id: energy, direction: :below, threshold: 100 }

pub const in_favor = Choice { stance: :in_favor, reason: "", condition: none }

pub fn against(condition: Condition? = none) -> Choice {
  Choice { stance: :against, reason: "", condition }
}

// Votes from a screen that's up to date.
pub fn vote(person: TestClient, id: Int, choice: Choice) {
  page = page_of(person, id)
  change = Edit.of(page.my_choice, some(choice))
  _ = person.send(Server.votes.cast(Seen.of(page.question), change, measure_of(person, choice)))
}

// The measure that a choice's condition is on, as a screen that's up to date has it.
pub fn measure_of(person: TestClient, choice: Choice) -> Seen<Measure?> {
  condition = choice.condition else return Seen.of(none)
  listed = person.send(Server.measures.list()).first_where(it => it.id == condition.measure_id)
  Seen.of(listed.map(it => Measure { name: it.name, unit: it.unit }))
}

// What a lead sees as they close the vote.
pub fn standing(person: TestClient, id: Int) -> Standing {
  page = page_of(person, id)
  Standing { question: page.question, ballots: page.votes[0].ballots }
}

// Adopts a decision, and accepts the conditions of the dissenters with these names.
pub fn adopt(person: TestClient, id: Int, accepting: [Str] = []) {
  seen = standing(person, id)
  accepted = seen.ballots.filter(it => accepting.has(it.voter)).map(it => it.voter_id)
  person.send(Server.votes.adopt(Seen.of(seen), Set.of(accepted), ""))
}

// Turns down a proposal, or overturns a decision.
pub fn drop_decision(person: TestClient, id: Int) {
  person.send(Server.votes.drop_decision(Seen.of(standing(person, id)), ""))
}

// The call that reopens a decision, by the condition that someone attached in its first vote.
pub fn reopening(
  team: Team,
  measurement_id: Str,
  whose: Str = "Bo",
  id: Int = 1,
  note: Remark = "",
) -> ExportCall<()> {
  grounds = Grounds { vote: 1, dissenter_id: id_of(team.lea, whose), measurement_id }
  Server.limits.reopen(id, grounds, note)
}

// ## Where scenes begin
// Unless a scene gives another limit, Bo wants a new vote if there are more than five shutdowns.

// Ann proposes a decision, and she and Lea are for it. Bo is against. Returns its number.
pub fn disputed(team: Team, limit: Condition = above(5), title: Str = usual_title) -> Int {
  id = propose(team.ann, title)
  vote(team.ann, id, in_favor)
  vote(team.lea, id, in_favor)
  vote(team.bo, id, against(limit))
  id
}

// The same, but Cy is against too, and the admin's ballot keeps the majority.
pub fn disputed_by_two(team: Team, cys_limit: Condition, title: Str = usual_title) -> Int {
  id = disputed(team, title: title)
  vote(team.cy, id, against(cys_limit))
  vote(signed_in("admin"), id, in_favor)
  id
}

// Lea adopts a decision that Bo disputes, and accepts his limit.
pub fn adopt_with_limit(team: Team, limit: Condition = above(5), title: Str = usual_title) {
  adopt(team.lea, disputed(team, limit, title), ["Bo"])
}

// A new team adopts decision 1 with Bo's limit on 1 March. `today` is the day in March that it is
// then.
pub fn watching(limit: Condition = above(5), today: Int = 2) -> Team {
  team = new_team()
  adopt_with_limit(team, limit)
  wait((today - 1) * 24h)
  team
}
