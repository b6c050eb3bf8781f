# Notes

## Open questions
None.

## Rules that must always hold
### Who may see and do what
- A visitor sees nothing but the sign-in form. People join only by invitation.
- Everyone on the team sees every decision, vote, limit and measurement. Votes aren't secret.
- An engineer proposes, votes, adds measures and types in measurements, always in their own name.
- A lead does all that, closes votes, and invites or disables engineers.
- An admin does all that, and gives out roles.
- Only leads and admins see people's email addresses.
- Nobody is given a name that someone else has, since a ballot shows only a name.

### Voting
- Each person has one ballot in a vote. Only they can change it, and only while that vote is open.
- Only a ballot against can have a condition, and it's on a measure that exists.
- Only its author can reword a proposal, and only before anyone has voted on it.
- Only a lead closes a vote, and adopts only with more votes for than against.
- Nobody, not even an admin, closes a reopened vote before its wait is over. That's when everyone
  with a ballot in any earlier vote on the decision has one in this vote, even someone who has left,
  or when the third Danish day after the day of the reopening begins. A first vote has no wait.
- No decision is overturned while more are for it than against. A tie allows it, even at 0 to 0, and
  a new proposal can be turned down whatever its count.
- A limit is accepted only at an adoption, and is exactly what its dissenter wrote.
- Every condition that the lead accepts becomes a limit.
- Nobody, including the lead, can move or remove an accepted limit, or change what it measures.
  Limits outlast a second vote, even the one that was crossed.
- A decision is never deleted, and the record of a closed vote never changes.

### Measuring
- A measurement can't be dated in the future.
- A measurement is never edited or deleted. Only the person who typed it in can withdraw it, so the
  lead can't hide someone else's, and nobody can withdraw a leaver's.

### Reopening
- A decision is reopened only when a measurement dated after its latest adoption strictly crosses
  one of its accepted limits. Reaching the limit isn't enough. A withdrawn measurement doesn't
  count, and nor does one from the day of adoption. Days are Danish days.
- Its dissenters are those who voted against it in any of its votes, and any of them can then reopen
  it, whoever's limit was crossed. Reopening doesn't make someone a dissenter.
- While all of its dissenters are disabled, anyone on the team can reopen it on the same grounds.
  While one remains, only a dissenter can.
- The screens say "May be reopened" exactly when such a measurement is saved.
- Two people reopening together start only one new vote.

### Figures
- Any figure that the app shows can be typed into a field as it's written, and gives the same number.

## Other rules that people will notice
- Leads decide who has a vote, by inviting and disabling engineers, even while a vote is open. Every
  ballot is shown with its name.
- A dissenter attaches at most one condition in each vote, and needn't attach any.
- A measure is shared, so one figure counts for every decision that has a limit on it.
- A figure for a period, such as a week, is dated by its last day, even if it began before adoption.
- Figures have up to three decimals, lie between minus and plus a billion, and are dated 1970 or
  later. A day can have several, but not the same one twice, whoever types it in.
- Nothing caps the number of figures or limits.
- A figure or a limit is written in one way, in any browser and in mail: with no thousands separator,
  a point before any decimals, and no trailing zeros. But one with three decimals whose whole part
  isn't 0 gets a fourth, as in 1.1250.
- Better figures after a crossing don't take away the right to reopen.
- A withdrawal needs a reason, and stays in the log. It doesn't stop a vote that has already begun.
- A new vote starts with no ballots, and asks whether to keep the decision. The decision stands
  meanwhile, but the overview lists it as an open vote.
- While a vote waits, the closing buttons are off, and its page tells everyone whose ballots it
  waits for, and from which date it can be closed without them.
- If a dissenter is enabled again, a vote that someone else began meanwhile goes on.
- Turning down or overturning a decision is final.
- If a ballot changes while a lead is closing the vote, they're asked to look again.
- Dissenters are mailed when a decision becomes one that they may reopen, and not at each further
  crossing. A mail that the relay doesn't take is tried again until it does, the decision can no
  longer be reopened, or its dissenter is disabled. It names the figure that first crossed. Nobody
  else is mailed, even if the dissenters have all left.
- A limit's chart has the last six figures from before the latest adoption, and all since. On the
  overview it has only the latest 26, unless it has to go further back to show the crossing.
- Someone who leaves keeps their ballots, even in a vote that's still open.
- An admin whom ADMIN_EMAIL adds is called Admin, or if that's taken, Admin 2 and so on.
- Two people, or two measures, have the same name if it differs only in case, spacing or invisible
  characters. Letters that look alike, such as a Latin and a Cyrillic o, count as different.
