// These tests break each rule in rules.stet on purpose. The mutations never do, so nothing else
// would notice if a rule were weakened or removed.
import ../share/conditions { Direction }

pub fn empty_state() -> State { State {} }

const proposal = Proposal { title: "Raise the cut-out speed", background: "" }

fn proposed_by(author_id: Str) -> Decision {
  Decision { proposal, author_id, proposed_at: Moment.epoch() }
}

fn march(day: Int) -> Date { Date.of(2027, 3, day) else panic("March has no such day") }

// Every edit is made on 10 March.
const now = march(10).start_of_day() + 12h

const shutdowns = Measure { name: "Shutdowns on row C", unit: "a week" }

fn measured(value: Value, day: Int = 9, recorder_id: Str = "ann") -> Measurement {
  Measurement { date: march(day), value, note: "", recorder_id, recorded_at: now }
}

fn withdrawn(measurement: Measurement) -> Measurement {
  Measurement { ..measurement, withdrawal: Withdrawal { at: now, reason: "A typo" } }
}

const above_five = Condition { measure_id: 1, direction: :above, threshold: 5 }

const in_favor = Ballot {
  choice: Choice { stance: :in_favor, reason: "", condition: none },
  cast_at: now,
}

fn against(condition: Condition?) -> Ballot {
  Ballot { choice: Choice { stance: :against, reason: "", condition }, cast_at: now }
}

// Ann has proposed decision 1, and has typed in one measurement. She and Lea are for it, and Bo is
// against, with a condition.
fn during_vote() -> State {
  var sample = State {}
  sample.measures.put(1, shutdowns)
  sample.measurements.put((1, "first"), measured(3, day: 1))
  sample.decisions.put(1, proposed_by("ann"))
  sample.ballots.put((1, 1, "ann"), in_favor)
  sample.ballots.put((1, 1, "lea"), in_favor)
  sample.ballots.put((1, 1, "bo"), against(above_five))
  sample
}

fn set_status(edit db: State, status: Status, vote: Int = 1) {
  db.decisions.put(1, Decision { ..proposed_by("ann"), vote, status })
}

fn accept(edit db: State, dissenter_id: Str, condition: Condition, vote: Int = 1) {
  db.limits.put((1, vote, dissenter_id), Limit { condition })
}

fn give_verdict(edit db: State, is_adopted: Bool, lead_id: Str = "lea") {
  db.verdicts.put((1, 1), Verdict { is_adopted, lead_id, at: now, note: "" })
}

fn close(edit db: State, status: Status, lead_id: Str = "lea") {
  set_status(edit db, status)
  give_verdict(edit db, is_adopted: status is :adopted(_), lead_id)
}

// Lea adopted decision 1 on 5 March, and accepted Bo's condition.
fn after_adoption() -> State {
  var sample = during_vote()
  close(edit sample, :adopted(march(5)))
  accept(edit sample, "bo", above_five)
  sample
}

// Opens a new vote, on the grounds that a measurement named "news" crosses someone's limit.
fn force_reopening(edit db: State, reopener_id: Str, whose_limit: Str = "bo", vote: Int = 2) {
  grounds = Grounds { vote: 1, dissenter_id: whose_limit, measurement_id: "news" }
  db.reopenings.put((1, vote), Reopening { grounds, reopener_id, at: now, note: "" })
  set_status(edit db, :voting, vote)
}

fn with_news(news: Measurement, measure_id: Int = 1) -> State {
  var sample = after_adoption()
  sample.measurements.put((measure_id, "news"), news)
  sample
}

// Returns whether the rules let someone make this edit. Lea is the lead.
fn is_allowed(before: State, user_id: Str, make_edit: fn(edit State)) -> Bool {
  role: Role = if user_id == "lea" { :lead } else { :engineer }
  var after = copy before, tx = saved_state.fake_tx(user_id, now, role.rank())
  make_edit(edit after)
  saved_state.run_rules(before, after, edit tx)
  tx.broken_rule is none
}

test "only a lead can set someone else's name" {
  expect is_allowed(State {}, each("ann", "lea"), db => db.names.put("ann", "Ann"))
  expect not is_allowed(State {}, "bo", db => db.names.put("ann", "Ann"))
}

test "nobody is given a name that someone else has" {
  var before = State {}
  before.names.put("ann", "Ann")
  expect is_allowed(before, "ann", db => db.names.put("ann", "ANN"))
  expect not is_allowed(before, "lea", db => db.names.put("bo", "ANN"))

  // Two people who already share a name don't stop anyone from choosing another.
  before.names.put("bo", "Ann")
  expect is_allowed(before, "bo", db => db.names.put("bo", "Bo"))
}

test "a decision is in its author's name, and is never deleted" {
  expect is_allowed(during_vote(), "bo", db => db.decisions.put(2, proposed_by("bo")))
  expect not is_allowed(during_vote(), "bo", db => db.decisions.put(2, proposed_by("ann")))
  expect not is_allowed(during_vote(), "bo", db => db.decisions.put(1, proposed_by("bo")))
  expect not is_allowed(during_vote(), each("ann", "lea"), db => db.decisions.remove(1))
}

test "only its author rewords a proposal, before any vote" {
  var unvoted = State {}
  unvoted.decisions.put(1, proposed_by("ann"))
  reworded = Decision {
    ..proposed_by("ann"),
    proposal: Proposal { title: "Other", background: "" },
  }

  expect is_allowed(unvoted, "ann", db => db.decisions.put(1, reworded))
  expect not is_allowed(unvoted, "lea", db => db.decisions.put(1, reworded))
  expect not is_allowed(during_vote(), "ann", db => db.decisions.put(1, reworded))
}

test "only its voter changes a ballot, while its vote is open" {
  expect is_allowed(during_vote(), "bo", db => db.ballots.put((1, 1, "bo"), in_favor))
  expect not is_allowed(during_vote(), "lea", db => db.ballots.put((1, 1, "bo"), in_favor))
  expect not is_allowed(during_vote(), "lea", db => db.ballots.remove((1, 1, "bo")))
  expect not is_allowed(during_vote(), "bo", db => db.ballots.put((1, 2, "bo"), in_favor))

  var closed = during_vote()
  set_status(edit closed, each(Status.adopted(march(5)), Status.dropped))
  expect not is_allowed(closed, "bo", db => db.ballots.put((1, 1, "bo"), in_favor))
}

test "only a lead closes a vote, and always with a verdict" {
  closed = each(Status.adopted(march(10)), Status.dropped)
  expect is_allowed(during_vote(), "lea", db => close(edit db, closed))
  expect not is_allowed(during_vote(), "ann", db => close(edit db, closed, lead_id: "ann"))
  expect not is_allowed(during_vote(), "lea", db => set_status(edit db, closed))
  unvoted = Decision { ..proposed_by("lea"), status: closed }
  expect not is_allowed(during_vote(), "lea", db => db.decisions.put(2, unvoted))
}

test "a tie isn't enough to adopt" {
  var tied = during_vote()
  tied.ballots.put((1, 1, "cy"), against(none))
  expect not is_allowed(tied, "lea", db => close(edit db, :adopted(march(10))))
}

test "only a vote's own ballots count toward its majority" {
  (vote, is_carried) = (each(1, 2, 3, 4), each(false, true))
  var before = State {}
  set_status(edit before, :voting, vote)
  for (id, number) in [(1, 1), (1, 2), (1, 3), (1, 4), (2, vote)] {
    // Every other vote goes the other way.
    is_for = is_carried == (id == 1 and number == vote)
    before.ballots.put((id, number, "ann"), if is_for { in_favor } else { against(none) })
  }

  expect is_carried == is_allowed(before, "lea", db => {
    set_status(edit db, :adopted(march(10)), vote)
    db.verdicts.put((1, vote), Verdict { is_adopted: true, lead_id: "lea", at: now, note: "" })
  })
}

test "no reopened vote is closed before its wait is over" {
  (days_ago, has_ann_voted, is_adopted) = (each(0, 2, 3), each(false, true), each(false, true))
  var before = with_news(measured(6, day: 6))
  force_reopening(edit before, "bo")
  _ = before.reopenings.update((1, 2), reopening => { reopening.at = now - 24h * days_ago })
  voters: List<Text> = ["lea", "bo", if has_ann_voted { "ann" } else { "cy" }]
  for voter in voters {
    before.ballots.put((1, 2, voter), if is_adopted { in_favor } else { against(none) })
  }

  expect (days_ago == 3 or has_ann_voted) == is_allowed(before, "lea", db => {
    set_status(edit db, if is_adopted { :adopted(march(10)) } else { :dropped }, vote: 2)
    db.verdicts.put((1, 2), Verdict { is_adopted, lead_id: "lea", at: now, note: "" })
  })
}

test "no decision is overturned while more are for it than against" {
  (vote, supporters, opponents) = (each(1, 2, 3), each(0, 1, 2), each(0, 1, 2))
  var before = State {}
  set_status(edit before, :voting, vote)
  for i in 0..supporters { before.ballots.put((1, vote, "for {i}"), in_favor) }
  for i in 0..opponents { before.ballots.put((1, vote, "against {i}"), against(none)) }
  expect (vote == 1 or supporters <= opponents) == is_allowed(before, "lea", db => {
    set_status(edit db, :dropped, vote)
    db.verdicts.put((1, vote), Verdict { is_adopted: false, lead_id: "lea", at: now, note: "" })
  })
}

test "the day of adoption can't be chosen or moved, and the lead can't undo an adoption" {
  other_day = Status.adopted(march(each(9, 11)))
  expect not is_allowed(during_vote(), "lea", db => close(edit db, other_day))
  status = each(Status.adopted(march(10)), Status.dropped, Status.voting)
  expect not is_allowed(after_adoption(), "lea", db => set_status(edit db, status))
}

test "a verdict says how its vote closed, and never changes" {
  (is_adopted, lead_id) = (each(true, false), each("lea", "ann"))
  is_true = not is_adopted and lead_id == "lea"
  expect is_true == is_allowed(during_vote(), "lea", db => {
    set_status(edit db, :dropped)
    give_verdict(edit db, is_adopted, lead_id)
  })

  expect not is_allowed(during_vote(), "lea", db => give_verdict(edit db, is_adopted))
  expect not is_allowed(after_adoption(), "lea", db => give_verdict(edit db, is_adopted: false))
  expect not is_allowed(after_adoption(), "lea", db => db.verdicts.remove((1, 1)))
}

// While a later vote is open, the charts take the day of adoption from the verdict.
test "a verdict or a reopening can't be given another time" {
  at = each(now - 24h, now, now + 24h)
  expect (at == now) == is_allowed(during_vote(), "lea", db => {
    close(edit db, :adopted(march(10)))
    _ = db.verdicts.update((1, 1), verdict => { verdict.at = at })
  })

  expect (at == now) == is_allowed(with_news(measured(6)), "bo", db => {
    force_reopening(edit db, "bo")
    _ = db.reopenings.update((1, 2), reopening => { reopening.at = at })
  })
}

test "nobody can move or remove an accepted limit" {
  person = each("lea", "bo")
  moved = each(
    Condition { ..above_five, threshold: 6 },
    Condition { ..above_five, direction: :below },
    Condition { ..above_five, measure_id: 2 },
    Condition { ..above_five, kind: :total(1) },
  )

  expect not is_allowed(after_adoption(), person, db => accept(edit db, "bo", moved))
  expect not is_allowed(after_adoption(), person, db => db.limits.remove((1, 1, "bo")))
}

test "a limit is accepted at an adoption, as its dissenter wrote it" {
  (person, threshold) = (each("bo", "ann"), each(Value(5), Value(6)))
  expect (person == "bo" and threshold == 5) == is_allowed(during_vote(), "lea", db => {
    close(edit db, :adopted(march(10)))
    accept(edit db, person, Condition { ..above_five, threshold })
  })

  var declined = after_adoption()
  declined.limits.remove((1, 1, "bo"))
  expect not is_allowed(
    each(during_vote(), declined),
    "lea",
    db => accept(edit db, "bo", above_five),
  )
}

test "a new vote takes a measurement that's dated after adoption, and strictly crosses a limit" {
  expect is_allowed(with_news(measured(5.001, day: 6)), "bo", db => force_reopening(edit db, "bo"))
  before = each(
    after_adoption(),
    with_news(measured(5)),
    with_news(measured(4)),
    with_news(measured(6, day: 5)),
    with_news(withdrawn(measured(6))),
    with_news(measured(6), measure_id: 2),
  )

  expect not is_allowed(before, "bo", db => force_reopening(edit db, "bo"))
}

test "a lower limit is crossed only from above" {
  value = each(Value(4), Value(5), Value(6))
  var before = with_news(measured(value))
  accept(edit before, "bo", Condition { ..above_five, direction: :below })
  expect (value == 4) == is_allowed(before, "bo", db => force_reopening(edit db, "bo"))
}

// Bo's limit is on the total over two days, and "news" is 3 for 7 March.
fn with_total(direction: Direction, other: Measurement) -> State {
  var sample = with_news(measured(3, day: 7))
  sample.measurements.put((1, "other"), other)
  accept(edit sample, "bo", Condition { ..above_five, direction, kind: :total(2) })
  sample
}

fn may_reopen_on(before: State, total: Point?) -> Bool {
  is_allowed(before, "bo", db => {
    force_reopening(edit db, "bo")
    _ = db.reopenings.update((1, 2), reopening => { reopening.total = total })
  })
}

fn total_of_news(db: State) -> Point {
  db.find_total(1, Grounds { vote: 1, dissenter_id: "bo", measurement_id: "news" })
    else panic("it counts")
}

test "nobody can change an accepted total's kind or days" {
  changed = Condition { ..above_five, kind: each(:single, :total(3)) }
  expect not is_allowed(
    with_total(:above, measured(1)),
    each("lea", "bo"),
    db => accept(edit db, "bo", changed),
  )
}

test "a total starts a new vote only if it strictly crosses, by the figures that count" {
  (direction, other, is_crossed) = each(
    (Direction.above, measured(2.001, day: 6), true),
    (Direction.above, measured(3, day: 7), true),
    (Direction.above, measured(2, day: 6), false),
    (Direction.above, measured(9, day: 5), false),
    (Direction.above, measured(9, day: 8), false),
    (Direction.above, withdrawn(measured(9, day: 6)), false),
    (Direction.below, measured(0, day: 6), true),
    (Direction.below, measured(2, day: 6), false),
    (Direction.below, measured(0, day: 7), false),
    (Direction.below, withdrawn(measured(0, day: 6)), false),
  )
  before = with_total(direction, other)
  expect may_reopen_on(before, total_of_news(before)) == is_crossed
}

test "a reopening keeps its true total, which never changes" {
  var before = with_total(:above, measured(4, day: 6))
  total = total_of_news(before)
  untrue: Point? =
    each(none, some(Point { ..total, value: 8 }), some(Point { ..total, period: none }))
  expect total.value == 7 and not may_reopen_on(before, untrue)

  force_reopening(edit before, "bo")
  _ = before.reopenings.update((1, 2), reopening => { reopening.total = total })
  expect not is_allowed(before, "bo", db => {
    _ = db.reopenings.update((1, 2), reopening => { reopening.total = untrue })
  })
}

test "a new vote takes an accepted limit, and says who called it" {
  var crossed = with_news(measured(6))
  crossed.ballots.put((1, 1, "cy"), against(above_five))
  expect is_allowed(crossed, "cy", db => force_reopening(edit db, "cy"))
  expect not is_allowed(crossed, "cy", db => force_reopening(edit db, "cy", whose_limit: "cy"))
  expect not is_allowed(crossed, "cy", db => force_reopening(edit db, "bo"))
  expect not is_allowed(crossed, "cy", db => set_status(edit db, :voting, vote: 2))
}

test "a new vote takes a dissenter, unless they're all disabled" {
  var before = with_news(measured(6)), tx = saved_state.fake_tx("lea", now, Role.lead.rank())
  before.ballots.remove((1, 1, "bo"))  // He has no account.
  are_disabled = [each(false, true), each(false, true)]
  for i, is_disabled in are_disabled {
    dissenter = members.add_account(edit tx, "{i}@example.com", members.no_password(), database)
    before.ballots.put((1, 1, dissenter.id), against(none))
    if is_disabled {
      members.disable(edit tx, dissenter.id, members.allowed_by_app(), database)
    }
  }

  var after = copy before
  force_reopening(edit after, "lea")
  saved_state.run_rules(before, after, edit tx)
  expect (tx.broken_rule is none) == (are_disabled == [true, true])
}

test "a decision that has been reopened can't be reopened again, or lose its grounds" {
  var reopened = with_news(measured(6))
  force_reopening(edit reopened, "bo")
  expect not is_allowed(reopened, "bo", db => force_reopening(edit db, "bo", vote: 3))
  expect not is_allowed(reopened, "bo", db => db.reopenings.remove((1, 2)))
}

const energy = Measure { name: "Energy", unit: "MW" }

// No condition is on measure 2.
fn with_energy() -> State {
  var sample = during_vote()
  sample.measures.put(2, energy)
  sample
}

test "only a lead corrects a measure, and nobody removes one" {
  expect is_allowed(during_vote(), "bo", db => db.measures.put(2, energy))
  corrected = each(Measure { ..energy, unit: "MWh" }, Measure { ..energy, name: "ENERGY" })
  expect is_allowed(with_energy(), "lea", db => db.measures.put(2, corrected))
  expect not is_allowed(with_energy(), "ann", db => db.measures.put(2, corrected))
  expect not is_allowed(with_energy(), "lea", db => db.measures.remove(each(1, 2)))
}

test "no measure is given a name that another has" {
  twin = Measure { ..energy, name: " shutdowns  on ROW c" }
  expect not is_allowed(with_energy(), "lea", db => db.measures.put(each(2, 3), twin))

  // Two that already share a name don't stop either from being given another.
  var before = with_energy()
  before.measures.put(2, twin)
  expect is_allowed(before, "lea", db => db.measures.put(2, energy))
}

test "a measure keeps its name and unit while a condition or a limit is on it" {
  var turned_down = during_vote(), limit_alone = after_adoption()
  close(edit turned_down, :dropped)
  limit_alone.ballots.remove((1, 1, "bo"))
  before = each(during_vote(), turned_down, after_adoption(), limit_alone)
  (name, unit, is_same) = each(
    ("Shutdowns on row C", "a month", false),
    ("Shutdowns on row C", "A week", false),
    ("Shutdowns on row D", "a week", false),
    ("Shutdowns \u{202e}on row C", "a week", false),
    ("Shutdowns on row c", "a week", false),
    ("Shutdowns on  row C", "a week", false),
    ("Shutdowns on row C ", "a week", false),
    ("Shutdowns on row C", "a week", true),
  )
  expect is_same == is_allowed(before, "lea", db => db.measures.put(1, Measure { name, unit }))
}

test "a measurement is in its recorder's name, and isn't from the future" {
  key: (Int, Text) = (1, "second")
  expect is_allowed(during_vote(), "ann", db => db.measurements.put(key, measured(4, day: 10)))
  expect not is_allowed(during_vote(), "ann", db => db.measurements.put(key, measured(4, day: 11)))
  expect not is_allowed(during_vote(), "bo", db => db.measurements.put(key, measured(4, day: 10)))
}

test "all that can happen to a measurement is that its recorder withdraws it" {
  key: (Int, Text) = (1, "first")
  first = measured(3, day: 1)
  expect is_allowed(during_vote(), "ann", db => db.measurements.put(key, withdrawn(first)))
  expect not is_allowed(during_vote(), "lea", db => db.measurements.put(key, withdrawn(first)))
  expect not is_allowed(during_vote(), "ann", db => db.measurements.remove(key))
  edited = each(measured(6, day: 1), measured(3, day: 2), withdrawn(measured(6, day: 1)))
  expect not is_allowed(during_vote(), "ann", db => db.measurements.put(key, edited))

  var afterward = during_vote()
  afterward.measurements.put(key, withdrawn(first))
  expect not is_allowed(afterward, "ann", db => db.measurements.put(key, first))
}

test "a condition's measure and a reopening's grounds exist" {
  measure_id = each(1, 2)
  ballot = against(Condition { ..above_five, measure_id })
  expect (measure_id == 1)
    == is_allowed(during_vote(), "cy", db => db.ballots.put((1, 1, "cy"), ballot))

  // A start checks every row, by going from an empty State to the saved one.
  var saved = with_news(measured(6))
  force_reopening(edit saved, "bo")
  expect names_known_rows(State {}, saved)
  match each(0, 1, 2) {
    0 => saved.measurements.remove((1, "news"))
    1 => saved.limits.remove((1, 1, "bo"))
    else => accept(edit saved, "cy", Condition { ..above_five, measure_id: 2 })
  }

  expect not names_known_rows(State {}, saved)
}
