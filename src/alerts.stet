// Mail that tells dissenters when they may reopen a decision. Months may have passed since the
// vote, and they may not be looking.
import json { Json }
import smtp
import server/backend { Tx, User }
import server/jobs
import server/mail
import server/rules
import ../share/values { written }
import ./account_mail
import ./mail_settings { Mailer }
import ./measure_limits { LimitInUse, limits_in_use }
import ./state { database, News, State }

// It may wait for days, so what it says is only looked up as it's sent.
data Alert { recipient_id: Text, decision_id: Int }

Alert is Json {
  is_saved = true
  removed = ["news"]
}

// The name that it's queued under.
fn Alert.owner(self) -> Text { "{@recipient_id} {@decision_id}" }

data Alerts {}

Alerts is jobs.Queue {
  name = "alerts"
  Value = Alert
}

// ## Queuing

// Call this in the change that adds or withdraws a measurement, with the limits on its measure as
// they were before. A decision that could already be reopened isn't announced again.
pub fn announce_crossings(
  user: User,
  db: State,
  edit tx: Tx,
  measure_id: Int,
  earlier: [LimitInUse],
) {
  claim never uses queue except [tell_dissenters]
  claim before tell_dissenters(_, _, _, id) {
    db.is_reopenable(id) and not was_reopenable(earlier, id)
  }

  claim if succeeds {
    every id: Int {
      if db.is_reopenable_by(id, measure_id) and not was_reopenable(earlier, id) {
        tell_dissenters(_, _, _, id) called
      }
    }
  }

  fresh = newly_reopenable(earlier, limits_in_use(user, db, measure_id))
  prove every id: Int {
    if db.is_reopenable_by(id, measure_id) and not was_reopenable(earlier, id) { fresh.has(id) }
  }

  for id in fresh {
    invariant every done in fresh { _rest.has(done) or tell_dissenters(_, _, _, done) called }

    tell_dissenters(user, db, edit tx, id)
  }
}

fn tell_dissenters(user: User, db: State, edit tx: Tx, id: Int) {
  claim before queue(_, recipient_id, decision_id) {
    decision_id == id and db.is_dissenter(id, recipient_id)
  }

  claim every recipient_id: Text {
    if db.is_dissenter(id, recipient_id) { queue(_, recipient_id, id) called }
  }

  recipients = db.dissenters(user, id)
  for recipient_id in recipients {
    invariant every done in recipients { _rest.has(done) or queue(_, done, id) called }

    queue(edit tx, recipient_id, id)
  }
}

// This takes the place of any alert that's still waiting to tell them about that decision.
fn queue(edit tx: Tx, recipient_id: Text, decision_id: Int) {
  alert = Alert { recipient_id, decision_id }
  Alerts {}.remove_for(edit tx, alert.owner())
  Alerts {}.add(edit tx, alert.owner(), alert)
}

// It's a set, so that a decision with two crossed limits is announced once.
fn newly_reopenable(earlier: [LimitInUse], latest: [LimitInUse]) -> Set<Int> {
  claim every id: Int {
    result.has(id)
      == (not was_reopenable(earlier, id) and any it in latest {
        it.decision_id == id and it.stage is :reopenable and it.crossing is not none
      })
  }

  crossed = latest.filter(it => it.stage is :reopenable and it.crossing is not none)
  Set.of(crossed.map(it => it.decision_id).filter(id => not was_reopenable(earlier, id)))
}

fn was_reopenable(earlier: [LimitInUse], id: Int) -> Bool {
  earlier.any(it => it.decision_id == id and it.stage is :reopenable)
}

// ## Sending

fn in_words(news: News) -> Text {
  News { title, measure, limit, crossing } = news
  var when = "on {crossing.date}", over = ""
  if crossing.period is some(period) {
    if period.first != crossing.date { when = "from {period.first} to {crossing.date}" }
    over = " in total over {period.days.with_noun("day", "days")}"
  }

  """
    You voted against “{title}”, and one of its limits has now been crossed.

    {measure.name} came to {written(crossing.value)} {measure.unit} {when}.
    The limit is {written(limit.threshold)} {measure.unit}{over}.
    """
}

// Runs until the server stops. account_mail.stet logs what's wrong with the settings.
pub fn send_all() {
  (mailer, site_url) = account_mail.read_settings() catch _ { return }

  // A crossing is only announced once, so its mail is tried for as long as it's true.
  options = jobs.Options { give_up: :not_ever }
  Alerts {}.run_calls(database, :one_peer, job => send(mailer, site_url, job), options: options)
}

// If this fails, it's called again later.
fn send(mailer: Mailer, site_url: Href, job: jobs.Job<Alert>) {
  alert = job.value

  // If the decision can be reopened again later, that queues another.
  news = database.state().news_of(alert.decision_id) else return
  member = database.members().get(alert.recipient_id) else return
  if member.disabled { return }
  address = smtp.Address.parse_international(member.name) else return
  link: Href = "{site_url}/decisions/{alert.decision_id}"
  message = smtp.Mail {
    sender: smtp.Mailbox { name: "", address: mailer.sender },
    to: [smtp.Mailbox { name: "", address }],
    subject: "You may reopen decision {alert.decision_id}",
    text: "{in_words(news)}\n\nSee the chart, and call a new vote if you want one:\n{link}\n",
  }

  // A mailbox hides a second mail with the same key, so a try with other news needs another key.
  key = "{job.idempotency_key} {message.text}"
  sent = mail.try_send_smtp_if(mailer.relay, key, message, () => {
    // This runs at the last moment, and in a change, since only that can look in the queue.
    database.change(rules.no_caller(), (edit db, edit tx) => {
      upgrade_old_alerts(edit tx, alert.recipient_id)
      is_still_due(db, tx, job, news)
    })
  })

  jobs.require_sent(sent)
}

// A slow relay gives a figure time to be withdrawn, or another alert time to take this one's place.
fn is_still_due(db: State, tx: Tx, job: jobs.Job<Alert>, news: News) -> Bool {
  first_under(tx, job.value.owner())?.idempotency_key == job.idempotency_key
    and db.still_crosses(job.value.decision_id, news)
}

fn first_under(tx: Tx, owner: Str) -> jobs.Job<Alert>? { Alerts {}.first_for(tx, owner) }

// ## Alerts that earlier releases left

// Those releases queued alerts under their recipient alone, and could leave several for a decision.
// This queues each again as it would be today, which leaves one for each decision. If the alert
// that's being sent is an old one, it's then no longer due, and its replacement is sent instead.
fn upgrade_old_alerts(edit tx: Tx, recipient_id: Text) {
  claim before queue(_, recipient, decision_id) {
    any first_under(_, _) returned some(job) {
      job.value == Alert { recipient_id: recipient, decision_id }
    }
  }

  while first_under(tx, recipient_id) is some(job) {
    Alerts {}.cancel(edit tx, job)
    queue(edit tx, job.value.recipient_id, job.value.decision_id)
  }
}
