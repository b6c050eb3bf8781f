// What the server saves. The tables are private to this module, so a query reads them only through
// access.stet, and a mutation writes them only through changes/. Every write has to pass
// rules.stet.
part access
part lookups/crossings
part lookups/measuring
part lookups/namesakes
part lookups/news
part lookups/voting
part meanings
part reopening_lemmas
part rules
part rules/limit_rules
part rules/measure_rules
part rules/reference_rules
part rules/vote_rules
part changes/closing
part changes/measuring
part changes/proposing
part changes/reopening
part changes/voting

import calls
import time { Date }
import server/backend { User }
import server/members { Members }
import server/saved_state { Tx }
import server/store
import ../share/conditions { Condition }
import ../share/points { Days, Point }
import ../share/tally { Stance, Tally }
import ../share/totals { totals_of }
import ../share/values { Thousandths, Value }
import ./calendar
import ./names { key_of }
import ./records {
  Ballot, Choice, Decision, Grounds, Limit, Measure, Measurement, Proposal, Remark, Reopening,
  Status, UserName, Verdict, Withdrawal,
}
import ./roles { Role }

// A decision's number, the number of one of its votes, and a voter's id.
pub type BallotKey = (Int, Int, Text)

pub type State {
  // By user id. Show these to others, and not email addresses.
  pub names: store.Table<Text, UserName> = store.Table(),
  decisions: store.Table<Int, Decision> = store.Table(),  // numbered from 1
  ballots: store.Table<BallotKey, Ballot> = store.Table(),
  verdicts: store.Table<(Int, Int), Verdict> = store.Table(),  // by decision, and then vote
  limits: store.Table<BallotKey, Limit> = store.Table(),
  reopenings: store.Table<(Int, Int), Reopening> = store.Table(),  // by decision, and then new vote
  measures: store.Table<Int, Measure> = store.Table(),  // numbered from 1
  measurements: store.Table<(Int, Text), Measurement> = store.Table(),  // by measure, and then id
}

pub State is store.Tables

pub const database = saved_state.Database<State>.new()

// Users sign in with an email address that they've shown is theirs. Their session is in a cookie.
pub const store_options: saved_state.Options = saved_state.Options {
  members: members.Options {
    token_transport: :cookie,
    names: :confirmed_emails,
    top_role: Role.admin.rank(),  // so that an admin who leaves can be removed by another
  },
}
