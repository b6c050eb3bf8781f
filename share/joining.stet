// Whether people can create their own accounts. They can't, since everyone who has an account gets
// a vote and sees the team's measurements. A lead invites each of them.
pub const anyone_may_join = false
