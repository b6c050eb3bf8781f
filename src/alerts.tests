import server/saved_state
import server/scenarios {
  Checkpoint, PeerResponse, TestClient, checkpoint, day, kill, listen_at, mail_relay_address,
  set_peer, start, wait, write,
}
import ../share/conditions { Condition }
import ./mailboxes { deliveries_to, mails_to }
import ./main { play, test_settings }
import ./people { id_of }
import ./team {
  Team, above, add_energy, adopt, adopt_with_limit, against, disputed_by_two, drop_decision, energy,
  in_favor, may_reopen, new_team, record, reopening, set_disabled, too_little, vote, watching,
  withdraw,
}

with scenarios

// Bo's limit is five shutdowns and Cy's is six. It's the day after adoption.
fn watching_two_limits() -> Team {
  team = new_team()
  adopt(team.lea, disputed_by_two(team, cys_limit: above(6)), ["Bo", "Cy"])
  wait(day)
  team
}

// How many mails Ann, Bo and Cy have each been sent.
fn mail_counts(since: Checkpoint) -> List<Int> {
  ["Ann", "Bo", "Cy"].map(name => Int(mails_to(name, since).size))
}

test "each dissenter is mailed once, when a decision can first be reopened" {
  play(() => {
    team = watching_two_limits()
    since = checkpoint()
    _ = record(team.ann, 5, day: 2)
    _ = record(team.ann, 9, day: 1)
    expect mail_counts(since) == [0, 0, 0]
    _ = record(team.ann, 7.5, day: 2)
    _ = record(team.ann, 8, day: 2)
    expect mail_counts(since) == [0, 1, 1]

    mail = copy mails_to("Bo", since)[0]
    expect mail.contains("Shutdowns on row C came to 7.5 a week on 2027-03-02.")
    expect mail.contains("https://app.example/decisions/1")
  })
}

test "a crossing below zero is mailed, and so is a new crossing once the first is withdrawn" {
  play(() => {
    team = watching(Condition { ..above(-1), direction: :below })
    since = checkpoint()
    typo = record(team.ann, -20, day: 2)
    expect mail_counts(since) == [0, 1, 0]
    withdraw(team.ann, typo)
    _ = record(team.ann, -2, day: 2)
    expect mail_counts(since) == [0, 2, 0]
    mail = copy mails_to("Bo", since)[1]
    expect mail.contains("came to -2 a week") and mail.contains("The limit is -1 a week.")
  })
}

test "a dissenter who has left isn't mailed" {
  play(() => {
    team = watching_two_limits()
    set_disabled(team, "Bo", true)
    since = checkpoint()
    _ = record(team.ann, 6, day: 2)
    expect mail_counts(since) == [0, 0, 1]
  })
}

test "nobody else is mailed when the dissenters have all left" {
  play(() => {
    team = watching_two_limits()
    for name in ["Bo", "Cy"] { set_disabled(team, name, true) }

    since = checkpoint()
    _ = record(team.ann, 6, day: 2)
    expect may_reopen(team.ann, 1) and mail_counts(since) == [0, 0, 0]
  })
}

test "nobody is mailed while a new vote is open" {
  play(() => {
    team = watching_two_limits()
    team.bo.send(reopening(team, record(team.ann, 6, day: 2)))
    wait(1m)
    since = checkpoint()
    _ = record(team.ann, 7, day: 2)
    expect mail_counts(since) == [0, 0, 0]
  })
}

// ## When the relay fails

test "a typo that's withdrawn while the relay is down is never mailed" {
  play(() => {
    team = watching_two_limits()
    set_peer("smtp", :down)
    withdraw(team.ann, record(team.ann, 60, day: 2))
    wait(day)
    since = checkpoint()
    set_peer("smtp", :ok)
    wait(1h)
    expect mail_counts(since) == [0, 0, 0]
  })
}

// The sentence that gives the figure or the total, from each mail to Bo.
fn news_for_bo(since: Checkpoint) -> List<Text> {
  wait(1h)
  mails_to("Bo", since).map(mail => Text(mail.lines()[2]))
}

fn came_to(figure: Str) -> Text { "Shutdowns on row C came to {figure} a week on 2027-03-02." }

test "a typo that's mended while the relay is down gives one mail, with the true figure" {
  play(() => {
    (team, since) = (watching_two_limits(), checkpoint())
    set_peer("smtp", :down)
    withdraw(team.ann, record(team.ann, 60, day: 2))
    _ = record(team.ann, 6, day: 2)
    if each(false, true) {
      kill()
      start([])
    }

    set_peer("smtp", :ok)
    expect news_for_bo(since) == [came_to("6")]
  })
}

test "with the relay up, a typo and the true figure are each mailed" {
  play(() => {
    (team, since) = (watching_two_limits(), checkpoint())
    typo = record(team.ann, 60, day: 2)
    wait(1m)
    withdraw(team.ann, typo)
    wait(1m)
    _ = record(team.ann, 6, day: 2)
    expect news_for_bo(since) == [came_to("60"), came_to("6")]
  })
}

// Bo alone dissents, with a limit of five over seven days. It's the day after adoption.
fn watching_a_total() -> Team { watching(Condition { ..above(5), kind: :total(7) }) }

type Afterward = nothing | one_more | all_withdrawn

test "a mail that has waited gives the total as it stands" {
  play(() => {
    team = watching_a_total()
    (since, afterward) = (checkpoint(), each(Afterward.all))
    set_peer("smtp", :down)
    typo = record(team.ann, 60, day: 2)
    mended = record(team.ann, 6, day: 2)
    withdraw(team.ann, typo)
    if afterward is :one_more { _ = record(team.ann, 1, day: 2) }
    if afterward is :all_withdrawn { withdraw(team.ann, mended) }
    set_peer("smtp", :ok)
    expect news_for_bo(since) == match afterward {
      :nothing => [came_to("6")]
      :one_more => [came_to("7")]
      :all_withdrawn => []
    }
  })
}

test "a mail that has waited names the latest crossing of the earliest vote's limit" {
  play(() => {
    team = new_team()
    add_energy(team)
    adopt_with_limit(team)
    wait(day)
    team.bo.send(reopening(team, record(team.ann, 6, day: 2)))
    for person in [team.lea, team.ann, team.bo] { vote(person, 1, in_favor) }
    vote(team.cy, 1, against(too_little))
    adopt(team.lea, 1, ["Cy"])
    wait(3 * day)

    since = checkpoint()
    set_peer("smtp", :down)
    _ = record(team.ann, 90, day: 5, of: energy)
    _ = record(team.ann, 7, day: 4)
    _ = record(team.ann, 9, day: 3)
    set_peer("smtp", :ok)
    wait(1h)
    expect mail_counts(since) == [0, 1, 1]
    for name in ["Bo", "Cy"] {
      mail = copy mails_to(name, since)[0]
      expect mail.contains("Shutdowns on row C came to 7 a week on 2027-03-04.")
      expect mail.contains("The limit is 5 a week.")
    }
  })
}

test "a crossing is still mailed after the relay has been down over Easter" {
  play(() => {
    team = watching_two_limits()
    set_peer("smtp", :down)
    _ = record(team.ann, 6, day: 2)
    wait(5 * day)
    since = checkpoint()
    set_peer("smtp", :ok)
    wait(1h)
    expect mail_counts(since) == [0, 1, 1]
  })
}

// 451 asks for another try. 552 and 554 don't, but may only mean a full mailbox or a wrong setting.
test "a crossing is mailed once, however the relay has failed and for however long" {
  set_time_limit(3m)
  play(() => {
    team = watching_two_limits()
    set_peer("smtp", each(PeerResponse.down, :status(451), :status(552), :status(554)))
    _ = record(team.ann, 6, day: 2)
    wait(each(1h, 4 * day, 40 * day))
    since = checkpoint()
    set_peer("smtp", :ok)
    wait(1h)
    expect mail_counts(since) == [0, 1, 1]
  })
}

type Meanwhile = nothing | withdrawn | outlasted | reopened | adopted_again | overturned | disabled

// Crosses Bo's limit, and then has this happen.
fn cross_and_then(team: Team, meanwhile: Meanwhile) {
  measurement_id = record(team.ann, 6, day: 2)
  if meanwhile is :outlasted { _ = record(team.ann, 7, day: 2) }
  if meanwhile is :withdrawn | :outlasted { withdraw(team.ann, measurement_id) }

  if meanwhile is :reopened | :adopted_again | :overturned {
    team.cy.send(reopening(team, measurement_id))
    vote(team.ann, 1, if meanwhile is :overturned { against() } else { in_favor })
    if meanwhile is not :reopened { wait(3 * day) }
  }

  match meanwhile {
    :adopted_again => adopt(team.lea, 1)
    :overturned => drop_decision(team.lea, 1)
    :disabled => set_disabled(team, "Bo", true)
    else => {}
  }
}

fn is_offered_reopen(person: TestClient) -> Bool {
  may_reopen(person, 1) catch error {
    expect error.kind is :signed_out
    false
  }
}

test "once the relay is back, just those who are offered Reopen are mailed" {
  play(() => {
    team = watching_two_limits()
    set_peer("smtp", :down)
    cross_and_then(team, Meanwhile.all[each(0..Meanwhile.all.size)])
    wait(day)
    since = checkpoint()
    set_peer("smtp", :ok)
    wait(1h)
    offered = [team.ann, team.bo, team.cy].map(is_offered_reopen)
    expect mail_counts(since) == offered.map(it => if it { 1 } else { 0 })
  })
}

// Answers the server as a relay would, from its greeting on. Returns the mail if it's completed.
fn take_mail() -> Text? {
  for reply in ["220 Hello", "250 OK", "250 OK", "250 OK"] { _ = write("relay", "{reply}\r\n", 2s) }
  mail = write("relay", "354 Go on\r\n", 2s).map(it => it.body).join("")
  if not mail.ends_with("\r\n.\r\n") { return none }
  _ = write("relay", "250 OK\r\n", 2s)
  mail
}

type Delay = nothing | next_day | one_more | crossed_afresh

test "a mail is held back if it becomes untrue or is replaced while the relay is slow to answer" {
  play(() => {
    team = watching_a_total()
    wait(day)
    kill()
    listen_at("relay", 2525)
    start(["SMTP=127.0.0.1:2525"])
    _ = record(team.ann, 6, day: 2)
    _ = write("relay", "", 2s)

    delay = each(Delay.all)
    match delay {
      :nothing => {}
      :next_day => _ = record(team.ann, 1, day: 3)
      :one_more => _ = record(team.ann, 1, day: 2)
      :crossed_afresh => withdraw(team.ann, record(team.ann, -1, day: 2))
    }

    is_sent = take_mail()?.contains("came to 6 a week") == true
    expect is_sent == (delay is :nothing | :next_day)

    kill()
    since = checkpoint()
    start(["SMTP={mail_relay_address("smtp")}"])
    expect news_for_bo(since)
      == if is_sent {
        []
      } else {
        [came_to(if delay is :one_more { "7" } else { "6" })]
      }
  })
}

test "a mail that's tried again keeps its Message-ID only if it says the same" {
  play(() => {
    (team, since) = (watching_a_total(), checkpoint())
    set_peer("smtp", :drop)
    _ = record(team.ann, 6, day: 2)
    wait(1m)
    _ = record(team.ann, 1, day: 2)
    wait(5m)
    tries = deliveries_to("Bo", since).map(it => (it.header("message-id"), it.body))
    expect tries.size > 2 and Set.of(tries).size == 2 and Set.of(tries.map(it => it.0)).size == 2
  })
}

test "a typo that's mended just as its mail goes leaves Bo with one for the true figure" {
  play(() => {
    (team, since) = (watching_a_total(), checkpoint())
    simulate(only: [], () => {
      typo = record(team.ann, 60, day: 2)
      withdraw(team.ann, typo)
      _ = record(team.ann, 6, day: 2)
      news = news_for_bo(since)
      expect news == [came_to("6")] or news == [came_to("60"), came_to("6")]
    })
  })
}

// ## Mail that an earlier release left waiting

data EarlierAlerts {}

EarlierAlerts is jobs.Queue { name = "alerts" }

fn leave_alerts_for(id: Str) {
  with saved_state.Store = database.open(state.store_options) {
    database.change(rules.no_caller(), (edit _db, edit tx) => {
      for news in ["It came to 60.", "It came to 50."] {
        alert = json.fill(`{"recipient_id": ?, "decision_id": 1, "news": ?}`, id, news)
        EarlierAlerts {}.add(edit tx, id, alert)
      }
    })
  }
}

fn main_after_upgrade() -> u8 {
  if Env.get("LEFT_FOR") is some(id) {
    leave_alerts_for(id) catch error { panic("{error}") }
  }

  main.main()
}

test "alerts that were waiting at an upgrade give one true mail" {
  scenarios.run(main_after_upgrade, settings: test_settings().map(it => it[..]), () => {
    team = watching_a_total()
    (bo_id, has_new_alert) = (id_of(team.lea, "Bo"), each(false, true))
    if has_new_alert { set_peer("smtp", :down) }
    _ = record(team.ann, 6, day: 2)
    wait(1m)
    kill()
    since = checkpoint()
    set_peer("smtp", :ok)
    start(["LEFT_FOR={bo_id}"])
    expect news_for_bo(since) == [came_to("6")]
  })
}
