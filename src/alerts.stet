// Mail that tells dissenters when they may reopen a decision. Months may have passed since the
// vote, and they may not be looking.
import json { Json }
import smtp
import server/backend { Tx, User }
import server/jobs
import server/mail
import ../share/values { written }
import ./account_mail
import ./limits { LimitInUse, limits_in_use }
import ./mail_settings { Mailer }
import ./state { database, State }

data Alert { recipient_id: Text, decision_id: Int, news: Text }

Alert is Json { is_saved = true }

data Alerts {}

Alerts is jobs.Queue {
  name = "alerts"
  Value = Alert
}

// Call this in the change that adds or withdraws a measurement, with the limits on its measure as
// they were before. A decision that could already be reopened isn't announced again.
pub fn announce_crossings(
  user: User,
  db: State,
  edit tx: Tx,
  measure_id: Int,
  earlier: [LimitInUse],
) {
  claim never uses queue except [tell_dissenters]
  claim before tell_dissenters(_, _, _, id, _) {
    db.is_reopenable(id) and not was_reopenable(earlier, id)
  }

  claim if succeeds {
    every id: Int {
      if db.is_reopenable_by(id, measure_id) and not was_reopenable(earlier, id) {
        tell_dissenters(_, _, _, id, _) called
      }
    }
  }

  fresh = fresh_news(earlier, limits_in_use(user, db, measure_id))
  prove every id: Int {
    if db.is_reopenable_by(id, measure_id) and not was_reopenable(earlier, id) { fresh.has(id) }
  }

  for id, news in fresh {
    invariant every done, _ in fresh { _rest.has(done) or tell_dissenters(_, _, _, done, _) called }

    tell_dissenters(user, db, edit tx, id, news)
  }
}

fn tell_dissenters(user: User, db: State, edit tx: Tx, id: Int, news: Text) {
  claim before queue(_, recipient_id, decision_id, _) {
    decision_id == id and db.is_dissenter(id, recipient_id)
  }

  claim every recipient_id: Text {
    if db.is_dissenter(id, recipient_id) { queue(_, recipient_id, id, _) called }
  }

  recipients = db.dissenters(user, id)
  for recipient_id in recipients {
    invariant every done in recipients { _rest.has(done) or queue(_, done, id, _) called }

    queue(edit tx, recipient_id, id, news)
  }
}

fn queue(edit tx: Tx, recipient_id: Text, decision_id: Int, news: Text) {
  Alerts {}.add(edit tx, recipient_id, Alert { recipient_id, decision_id, news })
}

// By decision, so that one with two crossed limits is announced once.
fn fresh_news(earlier: [LimitInUse], latest: [LimitInUse]) -> Map<Int, Text> {
  claim every id: Int {
    result.has(id)
      == (not was_reopenable(earlier, id) and any it in latest {
        it.decision_id == id and it.stage is :reopenable and it.crossing is not none
      })
  }

  var fresh = Map<Int, Text>()
  for limit in latest {
    news = news_of(limit) else continue
    if not fresh.has(limit.decision_id) and not was_reopenable(earlier, limit.decision_id) {
      fresh[limit.decision_id] = news
    }
  }

  fresh
}

fn was_reopenable(earlier: [LimitInUse], id: Int) -> Bool {
  earlier.any(it => it.decision_id == id and it.stage is :reopenable)
}

// It's none unless this limit lets its decision be reopened.
fn news_of(limit: LimitInUse) -> Text? {
  if limit.stage is not :reopenable { return none }
  crossing = try limit.crossing
  named = limit.named
  var when = "on {crossing.date}", over = ""
  if crossing.period is some(period) {
    if period.first != crossing.date { when = "from {period.first} to {crossing.date}" }
    over = " in total over {period.days.with_noun("day", "days")}"
  }

  """
    You voted against “{limit.title}”, and one of its limits has now been crossed.

    {named.measure} came to {written(crossing.value)} {named.unit} {when}.
    The limit is {written(named.condition.threshold)} {named.unit}{over}.
    """
}

// Runs until the server stops. account_mail.stet logs what's wrong with the settings.
pub fn send_all() {
  (mailer, site_url) = account_mail.read_settings() catch _ { return }

  // A crossing is only announced once, so its mail is tried for as long as it's true.
  options = jobs.Options { give_up: :not_ever }
  Alerts {}.run_calls(database, :one_peer, job => send(mailer, site_url, job), options: options)
}

// If this fails, it's called again later.
fn send(mailer: Mailer, site_url: Href, job: jobs.Job<Alert>) {
  alert = job.value

  // It may have waited for days. If the decision can be reopened again later, that queues another.
  if not database.state().has_grounds_to_reopen(alert.decision_id) { return }
  member = database.members().get(alert.recipient_id) else return
  if member.disabled { return }
  address = smtp.Address.parse_international(member.name) else return
  link: Href = "{site_url}/decisions/{alert.decision_id}"
  message = smtp.Mail {
    sender: smtp.Mailbox { name: "", address: mailer.sender },
    to: [smtp.Mailbox { name: "", address }],
    subject: "You may reopen decision {alert.decision_id}",
    text: "{alert.news}\n\nSee the chart, and call a new vote if you want one:\n{link}\n",
  }

  jobs.require_sent(mail.try_send_smtp(mailer.relay, job.idempotency_key, message))
}
