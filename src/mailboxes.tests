// How the scenes read the mail that the server has sent since a checkpoint.
import server/scenarios { Checkpoint, OutgoingCall, wait }

// Each time so far that the relay has been given a mail for someone, with its headers.
pub fn deliveries_to(name: Str, since: Checkpoint) -> List<OutgoingCall> {
  since.outgoing_calls("MAIL {name.lower_ascii()}@example.com")
}

// The text of each mail to someone, once any that's queued has had a minute to go.
pub fn mails_to(name: Str, since: Checkpoint) -> List<Text> {
  wait(1m)
  deliveries_to(name, since).map(mail => mail.body)
}

pub fn nobody_is_mailed(since: Checkpoint) -> Bool {
  wait(1m)
  since.outgoing_calls("MAIL").is_empty()
}
