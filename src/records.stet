// The rows that the server saves. A form shows the message that follows each `where`.
import json { Json }
import time { Date }
import ../share/conditions { Condition }
import ../share/points { Point }
import ../share/tally { Stance }
import ../share/values { Value }

pub type UserName = Text
  where not it.is_blank() and it.char_count() <= 100, "Enter a name of up to 100 characters."

pub type Remark = Text where it.char_count() <= 1_000, "Keep this to 1,000 characters."

// ## Decisions

pub type Title = Text
  where not it.is_blank() and it.char_count() <= 140, "Enter a proposal of up to 140 characters."

pub type Background = Text where it.char_count() <= 5_000, "Keep this to 5,000 characters."

pub data Proposal { title: Title, background: Background }

// `adopted` has the day of the latest adoption.
pub type Status = voting | adopted(Date) | dropped

// A decision's votes are numbered from 1, and `vote` is the one that's open or was closed last.
pub data Decision {
  proposal: Proposal,
  author_id: Text,
  proposed_at: Moment,
  vote: Int = 1,
  status: Status = :voting,
}

// ## Votes

pub data Choice { stance: Stance, reason: Remark, condition: Condition? }
  where stance is :against or condition is none, "Only a vote against can have a condition."

pub data Ballot { choice: Choice, cast_at: Moment }

// How a lead closed a vote.
pub data Verdict { is_adopted: Bool, lead_id: Text, at: Moment, note: Remark }

// A condition that the lead accepted. It's saved under the key of the ballot that it came from.
pub data Limit { condition: Condition }

// Which limit was crossed, by the vote and the dissenter that it came from, and by what. A total is
// named by any measurement from its period's last day.
pub data Grounds { vote: Int, dissenter_id: Text, measurement_id: Text }

// `total` is what the grounds came to at the time, since a late figure or a withdrawal can change
// that. It's none for a limit on single figures.
pub data Reopening {
  grounds: Grounds,
  reopener_id: Text,
  at: Moment,
  note: Remark,
  total: Point? = none,
}

// ## Measurements

pub type MeasureName = Text
  where not it.is_blank() and it.char_count() <= 80, "Enter a name of up to 80 characters."

pub type Unit = Text
  where not it.is_blank() and it.char_count() <= 24, "Enter a unit of up to 24 characters."

// Something that the team measures, such as shutdowns on row C, in stops. Any number of
// decisions can depend on one, so that each figure is only typed in once.
pub data Measure { name: MeasureName, unit: Unit }

// The team sees the whole row, and a correction replaces it. So anything else about a measure, such
// as who added it, would need another table.
pub Measure is Json

pub data Withdrawal { at: Moment, reason: Remark }

// One figure for a measure. `date` is the day that it's about, which may be long before it's typed.
pub data Measurement {
  date: Date,
  value: Value,
  note: Remark,
  recorder_id: Text,
  recorded_at: Moment,
  withdrawal: Withdrawal? = none,
}

// `id` is the one that it's saved under.
pub fn Measurement.as_point(self, id: Str) -> Point { Point { id, date: @date, value: @value } }
