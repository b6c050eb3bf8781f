# Notes

## Open questions
None.

## Rules that must always hold
### Who may see and do what
- A visitor sees nothing but the sign-in form. People join only by invitation.
- Everyone on the team sees every decision, vote, limit and measurement. Votes aren't secret.
- An engineer proposes, votes, adds measures and types in measurements, always in their own name.
- A lead does all that, closes votes, corrects measures, and invites or disables engineers.
- An admin does all that, and gives out roles.
- Only leads and admins see people's email addresses.
- Nobody is given a name that someone else has, since a ballot shows only a name.

### Voting
- Each person has one ballot in a vote. Only they can change it, and only while that vote is open.
- Only a ballot against can have a condition, and it's on a measure that exists.
- Only its author can reword a proposal, and only before anyone has voted on it.
- Only a lead closes a vote, and adopts only with more votes for than against.
- Nobody, not even an admin, closes a reopened vote before its wait is over. That's when everyone
  with a ballot in any earlier vote on the decision has one in this vote, even someone who has left,
  or when the third Danish day after the day of the reopening begins. A first vote has no wait.
- No decision is overturned while more are for it than against. A tie allows it, even at 0 to 0, and
  a new proposal can be turned down whatever its count.
- A limit is accepted only at an adoption, and is exactly what its dissenter wrote, in the name and
  unit that they saw. A ballot with a condition is refused unless it gives those, as they are now.
- Every condition that the lead accepts becomes a limit.
- Nobody, including the lead, can move or remove an accepted limit, or change what it measures, its
  kind or its days. Limits outlast a second vote, even the one that was crossed.
- A decision is never deleted, and the record of a closed vote never changes.

### Measuring
- Only a lead or an admin corrects a measure's name or unit. A measure is never removed.
- No two measures have the same name.
- While a limit or any ballot's condition is on a measure, neither its name nor its unit changes at
  all, even in case or spacing. That includes a closed vote's ballots, even if it was turned down.
- A correction never changes a figure's number, date or recorder, or whether it's withdrawn.
- A measurement can't be dated in the future.
- A figure is saved for the date that its recorder was first shown, or the one that they chose.
- A measurement is never edited or deleted. Only the person who typed it in can withdraw it, so the
  lead can't hide someone else's, and nobody can withdraw a leaver's.
- A figure that its day already has is saved only once whoever types it in has confirmed that theirs
  is another. Resending after a lost reply never adds one more.

### Reopening
- A figure counts if it's dated after the decision's latest adoption, and isn't withdrawn. One from
  the day of adoption doesn't. Days are Danish days.
- A limit is on any single figure, or on the total over 1 to 90 days. Each day with a figure that
  counts has a total: the exact sum of those that count in the period ending that day, each once.
- A decision is reopened only when such a figure or total strictly crosses one of its accepted
  limits of that kind. Reaching the limit isn't enough.
- A total crosses "less than" only if it's complete, with a figure that counts on every day of its
  full period. 0 is a figure. "More than" is crossed even with days missing.
- What a reopening gives as its grounds never changes.
- Its dissenters are those who voted against it in any of its votes, and any of them can then reopen
  it, whoever's limit was crossed. Reopening doesn't make someone a dissenter.
- While all of its dissenters are disabled, anyone on the team can reopen it on the same grounds.
  While one remains, only a dissenter can.
- The screens say "May be reopened" exactly when the saved figures give such grounds, and offer a
  reader Reopen exactly when the server would let them.
- Two people reopening together start only one new vote.

### Mail
- No mail gives a figure or a total that was already untrue when it was sent. It names one that
  crosses as things then stand, with its value then.
- However many mails were waiting for the relay, a dissenter gets one for each decision, and one who
  may still reopen isn't left with none.

### Figures
- Any figure that the app shows can be typed into a field as it's written, and gives the same number.
  The exception is a total past a billion and its chart's axis, which are written in the same way.

## Other rules that people will notice
- Leads decide who has a vote, by inviting and disabling engineers, even while a vote is open. Every
  ballot is shown with its name.
- A dissenter attaches at most one condition in each vote, and needn't attach any.
- A measure is shared, so one figure counts for every decision that has a limit on it.
- A corrected measure keeps its address and its log, and its old name becomes free. No number is
  converted, nobody is mailed, and saving with nothing changed does nothing.
- If someone else has corrected a measure since its form was opened, the lead is told before theirs
  is saved. If it's corrected while a dissenter is writing a condition on it, they're asked to look
  again. If they come back to the form, as by Back or a reload, they enter the condition afresh.
- A dissenter who takes the last condition off a measure, in an open vote, frees it to be corrected.
- Whoever types in a figure is told that it will be added up, and asked for one day's alone, if a
  decision that stands has a total as a limit on its measure. Otherwise a figure for a period is
  dated by its last day, even if it began before adoption.
- The form for a figure suggests the Danish day on which it's opened, and keeps that past midnight.
- Figures have up to three decimals, lie between minus and plus a billion, and are dated 1970 or
  later. A day can have several.
- Someone who repeats a day's figure, even their own, is told who typed it in. A withdrawn one isn't
  repeated. If yet another is saved before they confirm, they're told of that one and asked again.
- Nothing caps the number of figures or limits.
- A figure or a limit is written in one way, in any browser and in mail: with no thousands separator,
  a point before any decimals, and no trailing zeros. But one with three decimals whose whole part
  isn't 0 gets a fourth, as in 1.1250.
- Figures for days after a crossing don't take away the right to reopen. A late figure or a
  withdrawal within a total's period can give it or take it away.
- A reopening is on the period that its screen named, added up afresh, and its record keeps that
  total. If that one no longer crosses it's refused, and the screen then offers any other that does.
- A period's first day is never given as earlier than the day after adoption, but its days measured
  are out of the full period, as in "1 of 7 days measured".
- An uncrossed limit says "Needs measuring", and why, if no figure counts yet, if its latest is dated
  more than 14 days ago, or if it's "less than" and its latest total is incomplete. That goes before
  "At the limit", and is also said on its measure's screen. The overview counts and lists these apart
  from those holding. They give no right to reopen, and send no mail.
- A withdrawal needs a reason, and stays in the log. It doesn't stop a vote that has already begun.
- A new vote starts with no ballots, and asks whether to keep the decision. The decision stands
  meanwhile, but the overview lists it as an open vote.
- While a vote waits, the closing buttons are off, and its page tells everyone whose ballots it
  waits for, and from which date it can be closed without them.
- If a dissenter is enabled again, a vote that someone else began meanwhile goes on.
- Turning down or overturning a decision is final.
- If a ballot changes while a lead is closing the vote, they're asked to look again.
- Dissenters are mailed when a figure or a withdrawal makes a decision one that they may reopen, and
  not at each further crossing. A mail that the relay doesn't take is tried again until it does, the
  decision can no longer be reopened, or its dissenter is disabled. Nobody else is mailed, even
  if the dissenters have all left.
- A mail names the latest crossing of one limit. If several are crossed by the time that it's sent,
  that limit is one from the earliest vote.
- A limit's chart has the last six figures from before the latest adoption, and all since. A total's
  has just the totals since. On the overview it has only the latest 26, unless it has to go further
  back to show the crossing. A ballot's preview has the latest 12 figures or totals.
- A dot is hollow if it's too early to count, or is an incomplete total against "less than", and the
  words under its chart say which. A ballot's preview does that as soon as "less than" is chosen.
- Dots that overlap merge into a run of their own color. A crossing is drawn over a solid dot, a
  solid dot over a hollow one, and the limit's line over them all.
- Someone who leaves keeps their ballots, even in a vote that's still open.
- An admin whom ADMIN_EMAIL adds is called Admin, or if that's taken, Admin 2 and so on.
- Two people, or two measures, have the same name if it differs only in case, spacing or invisible
  characters. Letters that look alike, such as a Latin and a Cyrillic o, count as different.
