// The rows that the server saves. A form shows the message that follows each `where`.
import time { Date }

pub type UserName = Text
  where not it.is_blank() and it.char_count() <= 100, "Enter a name of up to 100 characters."

// ## Decisions

pub type Title = Text
  where not it.is_blank() and it.char_count() <= 140, "Enter a proposal of up to 140 characters."

pub type Background = Text where it.char_count() <= 5_000, "Keep this to 5,000 characters."

pub data Proposal { title: Title, background: Background }

// `adopted` has the day of the latest adoption.
pub type Status = voting | adopted(Date) | dropped

// A decision's votes are numbered from 1, and `vote` is the one that's open or was closed last.
pub data Decision {
  proposal: Proposal,
  author_id: Text,
  proposed_at: Moment,
  vote: Int = 1,
  status: Status = :voting,
}
