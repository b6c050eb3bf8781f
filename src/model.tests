// Plays long random stories on the server and on a plain model of NOTES.md, and compares them after
// every step. The model calls none of the program's logic, so that one slip can't change both.
import calls { Seen }
import random
import server/scenarios {
  Checkpoint, PeerResponse, TestClient, checkpoint, day, kill, set_peer, start, wait,
}
import ../share/conditions { Condition }
import ../share/tally { Tally }
import ../share/values { Thousandths, Value, written }
import ./account { signed_in }
import ./decisions
import ./limits
import ./mailboxes { mails_to }
import ./main { play }
import ./measures
import ./overview
import ./people { id_of }
import ./records { Choice, Grounds }
import ./stage { Stage }
import ./team {
  adopt, against, correct, in_favor, march, may_reopen, new_team, page_of, propose, standing, vote,
}
import ./votes

with scenarios

// ## The model

type Person = lea | ann | bo | cy  // Lea is the lead.

// `day` is a day in March.
data Figure {
  id: Text,
  measure_id: Int,
  day: Int,
  value: Value,
  recorder: Person,
  counts: Bool = true,
}

data Accepted { vote: Int, dissenter: Person, condition: Condition }

type Phase = open | adopted(Int) | dropped

data Case {
  votes: List<Map<Person, Choice>>,
  phase: Phase = :open,
  limits: List<Accepted> = [],
  reopened_on: Int = 0,
  grounds: List<(Thousandths, Int)> = [],  // each reopening's figure or total, and its day
}

// `mails` has a person and a decision's number for each mail that has been prompted.
data Model {
  today: Int = 1,
  cases: List<Case> = [],
  figures: List<Figure> = [],
  mails: List<(Person, Int)> = [],
  leavers: List<Person> = [],
  measures: List<(Text, Text)> = [("Shutdowns on row C", "a week"), ("Yaw error", "degrees")],
}

fn count_of(ballots: Map<Person, Choice>) -> Tally {
  yes = ballots.count((_, choice) => choice.stance is :in_favor)
  Tally { in_favor: yes, against: ballots.size - yes }
}

fn Case.has_dissenter(self, person: Person) -> Bool {
  @votes.any(ballots => ballots.get(person)?.stance == :against)
}

fn Case.has_conditions(self) -> Bool {
  @votes.any(ballots => ballots.any((_, choice) => choice.condition is not none))
}

// Whether it could still be voted on, now or later.
fn Case.is_alive(self) -> Bool {
  @phase is :open or (@phase is :adopted(_) and not @limits.is_empty())
}

// What a limit makes of this figure, or of its day's total, if that crosses it.
fn Model.crossing(self, case: Case, limit: Condition, figure: Figure) -> Thousandths? {
  :adopted(adopted_on) = case.phase else return none
  if figure.measure_id != limit.measure_id { return none }
  counted =
    @figures.filter(it => it.counts and it.measure_id == limit.measure_id and it.day > adopted_on)
  var sum = Thousandths(0)
  match limit.kind {
    :single => if counted.has(figure) { sum = figure.value } else { return none }
    :total(days) => for back in 0..days {
      that_day = counted.filter(it => it.day == figure.day - back)
      if that_day.is_empty() and (back == 0 or limit.direction is :below) { return none }
      for it in that_day { sum += it.value }
    }
  }

  excess = (sum - limit.threshold) * if limit.direction is :above { 1 } else { -1 }
  if excess > 0 { sum } else { none }
}

fn Model.crossings(self, case: Case, limit: Condition) -> List<Figure> {
  @figures.filter(it => @crossing(case, limit, it) is not none)
}

fn Model.is_reopenable(self, case: Case) -> Bool {
  case.limits.any(limit => not @crossings(case, limit.condition).is_empty())
}

fn Model.change_figures(edit self, change: fn(edit List<Figure>)) {
  were_reopenable = @cases.map(case => @is_reopenable(case))
  change(edit @figures)
  for at, case in @cases {
    if were_reopenable[at] or not @is_reopenable(case) { continue }
    @mails.append(@team().filter(it => case.has_dissenter(it)).map(it => (it, at + 1)))
  }
}

fn Model.is_in_use(self, measure_id: Int) -> Bool {
  @cases.any(case => {
    case.votes.any(ballots => ballots.any((_, it) => it.condition?.measure_id == measure_id))
  })
}

fn is_same_name(a: Str, b: Str) -> Bool {
  a.lower_ascii().replace(" ", "") == b.lower_ascii().replace(" ", "")
}

fn Model.team(self) -> List<Person> { Person.all.filter(it => not @leavers.has(it)) }

fn Model.is_entitled(self, case: Case, person: Person) -> Bool {
  case.has_dissenter(person) or not @team().any(it => case.has_dissenter(it))
}

// Those without whom a vote can't be closed today.
fn Model.awaited(self, case: Case) -> List<Person> {
  if case.phase is not :open or @today - case.reopened_on > 2 { return [] }
  latest = case.votes[case.votes.size - 1]
  Person.all.filter(it => case.votes.any(ballots => ballots.has(it)) and not latest.has(it))
}

fn Model.stage(self, case: Case) -> Stage {
  match case.phase {
    :open => if case.votes.size == 1 { :first_vote } else { :new_vote }
    :adopted(_) => if @is_reopenable(case) { :reopenable } else { :in_force }
    :dropped => if case.votes.size == 1 { :turned_down } else { :overturned }
  }
}

// ## The steps
// Each asks the server for something, and expects it to work just when the model allows it.

data Story { clients: List<TestClient>, ids: List<Text>, rng: random.Rng, model: Model = Model {} }

fn Story.pick<T: Copy + Owned>(edit self, choices: [T]) -> T {
  copy choices[@rng.below(choices.size)]
}

// So few values make ties common.
fn Story.pick_value(edit self) -> Value { @pick([Value(-1), Value(-0.001), Value(0), Value(1)]) }

fn Story.propose(edit self, person: Person) {
  expect propose(@clients[Int(person)]) == @model.cases.size + 1
  @model.cases.push(Case { votes: [Map()] })
}

fn Story.pick_condition(edit self) -> Condition {
  Condition {
    measure_id: @pick([1, 2]),
    direction: @pick([:above, :below]),
    threshold: @pick([Value(-0.001), Value(0)]),
    kind: @pick([:single, :single, :total(1), :total(2), :total(3)]),
  }
}

fn Story.vote(edit self, person: Person, id: Int) {
  condition = @pick_condition()
  choice = @pick([
    in_favor,
    in_favor,
    in_favor,
    in_favor,
    against(),
    against(condition),
    against(condition),
  ])
  edit case = @model.cases[id - 1]
  is_allowed = case.phase is :open
  expect (vote(@clients[Int(person)], id, choice) succeeds) == is_allowed
  if is_allowed { case.votes[case.votes.size - 1][person] = choice }
}

fn Story.adopt(edit self, person: Person, id: Int) {
  ballots = copy @model.cases[id - 1].votes.last() else panic("it has a vote")
  var chosen = List<Person>()
  for voter in Person.all {
    has_condition = ballots.get(voter)?.condition is not none
    if @rng.below(20) < if has_condition { 17 } else { 1 } { chosen.push(voter) }
  }

  awaited = @model.awaited(@model.cases[id - 1])
  edit case = @model.cases[id - 1]
  is_allowed = person is :lea
    and case.phase is :open
    and awaited.is_empty()
    and count_of(ballots).in_favor > count_of(ballots).against
    and chosen.all(voter => ballots.get(voter)?.condition is not none)
  (client, accepted) = (@clients[Int(person)], Set.of(chosen.map(voter => copy @ids[Int(voter)])))
  expect (client.send(Server.votes.adopt(Seen.of(standing(client, id)), accepted, "")) succeeds)
    == is_allowed
  if not is_allowed { return }
  case.phase = :adopted(@model.today)
  for dissenter in chosen {
    condition = ballots.get(dissenter)?.condition else panic("it was allowed")
    case.limits.push(Accepted { vote: case.votes.size, dissenter, condition })
  }
}

fn Story.drop(edit self, person: Person, id: Int) {
  (client, case) = (@clients[Int(person)], copy @model.cases[id - 1])
  counted = count_of(case.votes[case.votes.size - 1])
  is_allowed = person is :lea
    and case.phase is :open
    and @model.awaited(case).is_empty()
    and (case.votes.size == 1 or counted.against >= counted.in_favor)
  expect (client.send(Server.votes.drop_decision(Seen.of(standing(client, id)), "")) succeeds)
    == is_allowed
  if is_allowed { @model.cases[id - 1].phase = :dropped }
}

fn Story.record(edit self, person: Person) {
  (measure_id, value) = (@pick([1, 2]), @pick_value())
  date = max(1, @model.today + @pick([-1, 0, 0, 0, 1]))
  repeats = @model.figures.filter(
    it => it.counts and (it.measure_id, it.day, it.value) == (measure_id, date, value)
  )
  is_confirmed = @pick([false, true])
  besides = if is_confirmed { Set.of(repeats.map(it => it.id)) } else { Set<Text>() }
  is_allowed = date <= @model.today and (is_confirmed or repeats.is_empty())
  id = @clients[Int(person)].send(
    Server.measures.record(measure_id, march(date), value, "", besides)
  ) catch _ {
    expect not is_allowed
    return
  }

  expect is_allowed
  figure = Figure { id, measure_id, day: date, value, recorder: person }
  @model.change_figures(figures => figures.push(figure))
}

// The place of one of the last few, since those are the likeliest to matter.
fn Story.pick_figure(edit self) -> Int? {
  size = @model.figures.size
  if size == 0 { none } else { size - 1 - @rng.below(min(size, 4)) }
}

fn Story.withdraw(edit self, person: Person) {
  at = @pick_figure() else return
  figure = copy @model.figures[at]
  is_allowed = figure.counts and figure.recorder == person
  call = Server.measures.withdraw(figure.measure_id, figure.id, "A typo")
  expect (@clients[Int(person)].send(call) succeeds) == is_allowed
  if is_allowed {
    @model.change_figures(figures => { figures[at].counts = false })
  }
}

fn Story.reopen(edit self, person: Person, id: Int) {
  at = @pick_figure() else return
  (figure, accepted) = (copy @model.figures[at], copy @model.cases[id - 1].limits)
  if accepted.is_empty() { return }
  limit = @pick(accepted)
  is_entitled = @model.is_entitled(@model.cases[id - 1], person)
  crossing = @model.crossing(@model.cases[id - 1], limit.condition, figure)
  edit case = @model.cases[id - 1]
  is_allowed = is_entitled and crossing is not none
  grounds = Grounds {
    vote: limit.vote,
    dissenter_id: @ids[Int(limit.dissenter)],
    measurement_id: figure.id,
  }

  expect (@clients[Int(person)].send(Server.limits.reopen(id, grounds, "")) succeeds) == is_allowed
  if not is_allowed { return }
  case.votes.push(Map())
  case.phase = :open
  case.reopened_on = @model.today
  case.grounds.push((crossing else panic("it was allowed"), figure.day))
}

// This has draws of its own, since it makes no difference to where a story goes.
fn Story.correct(edit self, edit rng: random.Rng) {
  names: List<Text> = [
    "Shutdowns on row C",
    "shutdowns on  Row C",
    "Yaw error",
    " YAW error",
    "Trips",
  ]
  units: List<Text> = ["a week", "degrees"]
  (at, name, unit) = (rng.below(2), names[rng.below(names.size)], units[rng.below(units.size)])
  person = if rng.below(3) == 0 { @model.team()[rng.below(@model.team().size)] } else { Person.lea }
  is_allowed = person is :lea
    and not is_same_name(name, @model.measures[1 - at].0)
    and (not @model.is_in_use(at + 1) or (name, unit) == @model.measures[at])
  client = @clients[Int(person)]
  expect (correct(client, at + 1, name, unit) succeeds) == is_allowed
  if is_allowed { @model.measures[at] = (name, unit) }
  expect client.send(Server.measures.list()).map(it => (Text(it.name), Text(it.unit)))
    == @model.measures
}

// Lea disables an engineer, or enables them again.
fn Story.come_or_go(edit self, person: Person) {
  wait(10s)  // A mail that hasn't gone yet would be dropped.
  is_leaving = not @model.leavers.has(person)
  @clients[Int(Person.lea)].send(Server.people.set_disabled(@ids[Int(person)], is_leaving))
  if is_leaving {
    @model.leavers.push(person)
  } else {
    @model.leavers.retain(it => it != person)
    @clients[Int(person)] = signed_in(person.name)
  }
}

// Mostly the oldest that's alive.
fn Story.pick_decision(edit self) -> Int {
  size = @model.cases.size
  if @rng.below(8) == 0 { return 1 + @rng.below(size) }
  1 + (@model.cases.find_where(case => case.is_alive()) else size - 1)
}

type Step =
  | propose
  | vote
  | adopt
  | drop
  | record
  | withdraw
  | reopen
  | come_or_go
  | sleep
  | restart

// Most steps suit the decision's phase, so that a story gets as far as its later votes.
fn Story.take_step(edit self, person: Person, id: Int) {
  case = copy @model.cases[id - 1]
  awaited = @model.awaited(case)
  suited: List<Step> = match case.phase {
    :open if not case.has_conditions() => [:vote]
    :open if not awaited.is_empty() => [:vote, :vote, :vote, :vote, :adopt, :drop, :sleep]
    :open => [:vote, :vote, :adopt]
    _ if not case.is_alive() => [:propose]
    _ if @model.is_reopenable(case) => [:reopen, :reopen, :reopen, :reopen, :withdraw, :come_or_go]
    else => [:record, :record, :record, :record, :reopen, :sleep]
  }

  is_stray = @rng.below(8) == 0
  match if is_stray { @pick(Step.all) } else { @pick(suited) } {
    :propose => @propose(person)
    :vote => {
      voter = if is_stray or awaited.is_empty() { person } else { @pick(awaited) }
      if @model.leavers.has(voter) { @come_or_go(voter) } else { @vote(voter, id) }
    }
    :adopt => @adopt(if is_stray { person } else { :lea }, id)
    :drop => @drop(person, id)
    :record => @record(person)
    :withdraw => @withdraw(person)
    :reopen => @reopen(person, id)
    :come_or_go => @come_or_go(@pick([:ann, :bo, :cy]))
    :sleep => if @model.today < 25 {
      wait(day)
      @model.today += 1
    }
    :restart => {
      wait(10s)  // A mail that's cut off by a crash may be sent twice.
      kill()
      start([])
    }
  }
}

// ## The comparison

fn Story.compare(self, person: Person, id: Int) {
  (client, case) = (@clients[Int(person)], @model.cases[id - 1])
  page = page_of(client, id)
  expect page.stage == @model.stage(case)
  expect page.votes.reversed().map(it => it.tally) == case.votes.map(count_of)
  expect page.my_choice == case.votes.last()?.get(person)
  evidence = page.votes.reversed().filter_map(it => it.reopening?.evidence)
  expect evidence.map(it => (it.value, Int(it.date.day))) == case.grounds
  expect may_reopen(client, id) == (@model.is_reopenable(case) and @model.is_entitled(case, person))

  (waiting, awaited) = (client.send(Server.votes.waiting(id)), @model.awaited(case))
  expect (waiting is none) == awaited.is_empty()
  if waiting is some(it) {
    expect it.names.map(name => name.lower_ascii())
      == awaited.map(voter => Text(voter.name)).sorted()
    expect it.ends_on == march(case.reopened_on + 3)
  }

  watches = copy page.watchlist?.watches else []
  expect watches.size == if case.phase is :dropped { 0 } else { case.limits.size }
  for watch in watches {
    limit = case.limits.first_where(
      it => (it.vote, @ids[Int(it.dissenter)]) == (watch.vote, watch.dissenter_id)
    )
    expect limit?.condition == watch.named.condition
    if case.phase is :open { continue }
    latest = copy @model.crossings(case, watch.named.condition).max_by(it => it.day)
    expect watch.crossing?.date == latest.map(it => march(it.day))
    if watch.named.condition.kind is :total(_) and latest is some(it) {
      expect watch.crossing?.value == @model.crossing(case, watch.named.condition, it)
    }
  }

  expect client.send(Server.decisions.list()).reversed().map(it => it.stage)
    == @model.cases.map(it => @model.stage(it))
  in_force = @model.cases.filter(it => it.phase is :adopted(_))
  shown = client.send(Server.overview.get()).in_force.reversed()
  expect shown.map(it => it.watchlist.is_crossed()) == in_force.map(it => @model.is_reopenable(it))
  theirs = client.send(Server.limits.mine_to_reopen())
  for at, it in @model.cases {
    expect theirs.has(at + 1) == (it.phase is :adopted(_) and @model.is_entitled(it, person))
  }
}

fn Story.begin(seed: Int) -> Story {
  team = new_team()
  _ = team.ann.send(Server.measures.add("Yaw error", "degrees"))
  Story {
    clients: [team.lea, team.ann, team.bo, team.cy],
    ids: ["Lea", "Ann", "Bo", "Cy"].map(name => id_of(team.lea, name)),
    rng: random.new(seed),
  }
}

// Returns the model as the story left it.
fn play_story(seed: Int) -> Model {
  var story = Story.begin(seed)
  since = checkpoint()
  var correcting = random.new(seed + 1_000)
  story.propose(:ann)
  for _ in 0..300 {
    (person, id) = (story.pick(story.model.team()), story.pick_decision())
    story.take_step(person, id)
    if correcting.below(4) == 0 { story.correct(edit correcting) }
    story.compare(story.pick(story.model.team()), id)
  }

  for person in Person.all {
    expect mails_to(person.name, since).size == story.model.mails.count(it => it.0 == person)
  }

  story.model
}

// A story takes about a second. Try more seeds after a change to the rules.
test "the server agrees with a plain model" {
  set_time_limit(3m)
  play(() => { _ = play_story(each(2..=30)) })
}

// If the stories stopped at first votes, the test above would pass and show very little.
test "these stories get as far as a fourth vote, and send mail" {
  set_time_limit(3m)
  play(() => {
    model = play_story(each(1, 3, 12))
    expect model.cases.any(case => case.votes.size >= 4) and not model.mails.is_empty()
  })
}

// ## Mail that has to wait

// Lea adopts a new decision today, and accepts a condition from each of Bo and Cy.
fn Story.adopt_with_limits(edit self) {
  (lea, ann) = (copy @clients[Int(Person.lea)], copy @clients[Int(Person.ann)])
  id = propose(ann)
  for supporter in [lea, ann, signed_in("admin")] { vote(supporter, id, in_favor) }
  var case = Case { votes: [Map()], phase: :adopted(@model.today) }
  for dissenter in [Person.bo, Person.cy] {
    condition = @pick_condition()
    vote(@clients[Int(dissenter)], id, against(condition))
    case.votes[0][dissenter] = against(condition)
    case.limits.push(Accepted { vote: 1, dissenter, condition })
  }

  adopt(lea, id, ["Bo", "Cy"])
  @model.cases.push(case)
}

// Whether a mail names a figure or a total that crosses one of these limits, with its value now.
fn Model.is_true_news(self, case: Case, mail: Str) -> Bool {
  case.limits.map(it => it.condition).any(limit => {
    (name, unit) = @measures[limit.measure_id - 1]
    @figures.any(figure => {
      value = @crossing(case, limit, figure) else return false
      mail.contains("{name} came to {written(value)} {unit} ")
        and mail.contains("{march(figure.day)}.\nThe limit is {written(limit.threshold)} {unit}")
    })
  })
}

// However many were prompted, there's one true mail for each dissenter who may still reopen.
fn Model.expect_mails(self, since: Checkpoint) {
  for person in Person.all {
    sent = mails_to(person.name, since)
    for at, case in @cases {
      mails = sent.filter(mail => mail.contains("/decisions/{at + 1}"))
      is_owed = @mails.has((person, at + 1)) and @is_reopenable(case)
      expect mails.size == if is_owed { 1 } else { 0 }
      for mail in mails { expect @is_true_news(case, mail) }
    }
  }
}

fn play_outages(seed: Int) {
  var story = Story.begin(seed)
  for _ in 0..4 {
    story.adopt_with_limits()
    wait(2 * day)
    story.model.today += 2
    set_peer("smtp", story.pick([PeerResponse.down, :status(451)]), optional: true)
    for _ in 0..30 {
      match story.rng.below(20) {
        0 => wait(5m)
        1 => {
          kill()
          start([])
        }
        2..=11 => story.withdraw(:ann)
        else => story.record(:ann)
      }
    }

    wait(1m)
    since = checkpoint()
    set_peer("smtp", :ok)
    wait(1h)
    story.model.expect_mails(since)
    story.model.mails.clear()
  }
}

test "whatever happens while the relay is down, each mail is true as it's sent, and comes once" {
  set_time_limit(3m)
  play(() => play_outages(each(1..=20)))
}
