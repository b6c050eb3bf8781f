# Notes

## Rules that must always hold
### Who may see and do what
- A visitor sees nothing but the sign-in form. People join only by invitation.
- Everyone on the team sees every decision, ballot, limit and measurement, and whose it is. Only
  leads and admins see email addresses.
- An engineer proposes, votes, adds measures and types in measurements, always in their own name.
  Only a lead also closes votes, corrects measures, and invites or disables engineers. An admin can
  do all that a lead can, and only they give out roles.
- No two people have the same name, and no two measures do.

### Voting
- Only its author can reword a proposal, and only before anyone has voted on it.
- Each person has one ballot in a vote. Only they can change it, and only while that vote is open.
- Only a ballot against can have a condition. It's on a measure that exists, and is refused unless
  it gives the name and unit that its dissenter saw, and the measure still has those.
- Adoption takes more votes for than against, and no decision is overturned while it has that. A
  tie allows overturning, even at 0 to 0. A new proposal can be turned down whatever its count.
- Nobody, not even an admin, closes a reopened vote before its wait is over. That's when everyone
  with a ballot in any earlier vote on the decision has one in this vote, even someone who has left,
  or when the third Danish day after the day of the reopening begins.
- The limits are just the conditions that a lead accepted at an adoption, exactly as their
  dissenters wrote them.
- Nobody, including the lead, can move or remove an accepted limit, or change what it measures, its
  kind or its days. Limits outlast a second vote, even the one that was crossed.
- A decision is never deleted. The record of a closed vote never changes, and nor does what a
  reopening gave as its grounds.

### Measuring
- A measure is never removed. Its name and unit can be corrected only while no limit and no ballot's
  condition is on it. That goes even for case or spacing, and for a proposal that was turned down.
  A correction never changes a figure's number, date or recorder, or whether it's withdrawn.
- A figure is saved for the date that its recorder was first shown, or the one that they chose, and
  never for a day in the future.
- A measurement is never edited or deleted. Only the person who typed it in can withdraw it.
- A day can have several figures. One that repeats another that isn't withdrawn, even their own, is
  saved only once its recorder has been told who typed in each, and has confirmed that theirs is
  another. Resending after a lost reply never adds one more.
- Any figure that the app shows can be typed into a field as it's written, and gives the same
  number. The exception is a total past a billion, and its chart's axis.

### Reopening
- A figure counts if it's dated after the decision's latest adoption, and isn't withdrawn. One from
  the day of adoption doesn't. Days are Danish days.
- A limit is on any single figure, or on the total over 1 to 90 days. Each day with a figure that
  counts has a total: the exact sum of those that count in the period ending that day, each once.
- A decision is reopened only when such a figure or total strictly crosses one of its accepted
  limits of that kind. Reaching the limit isn't enough.
- A total crosses "less than" only if it's complete, with a figure that counts on every day of its
  full period. 0 is a figure. "More than" is crossed even with days missing.
- A decision's dissenters are just those who voted against it in any of its votes. Any of them can
  reopen it, whoever's limit was crossed. Nobody else can, unless all of them are disabled, and then
  anyone on the team can.
- The screens say "May be reopened" exactly when the saved figures give such grounds, and offer a
  reader Reopen exactly when the server would let them.
- Two people reopening together start only one new vote.

### Mail
- A decision's dissenters, and nobody else, are mailed when a figure or a withdrawal makes it one
  that may be reopened, and not at each further crossing. A mail is tried until the relay takes it,
  the decision can no longer be reopened, or its dissenter is disabled. However many were waiting, a
  dissenter gets one for each decision.
- No mail gives a figure or a total that was already untrue when it was sent. It names a limit's
  latest crossing as things then stand. If several limits are crossed, it's one from the earliest
  vote.

## Other rules that people will notice
### People and votes
- A lead can invite or disable engineers even while a vote is open. Someone who leaves keeps their
  ballots, even in that vote.
- An admin whom ADMIN_EMAIL adds is called Admin, or if that's taken, Admin 2 and so on.
- Two names are the same if they differ only in case, in the spaces between their words or in
  invisible characters.
- A dissenter attaches at most one condition in each vote, and needn't attach any.
- If a ballot changes while a lead is closing the vote, they're asked to look again.
- Turning down or overturning a decision is final.
- A new vote starts with no ballots, and asks whether to keep the decision. The decision stands
  meanwhile, but the overview lists it as an open vote. The vote goes on even if its grounds are
  withdrawn, or a disabled dissenter returns.
- While a vote waits, the closing buttons are off, and its page tells everyone whose ballots it
  waits for, and from which date it can be closed without them.

### Measures and figures
- A measure is shared, so one figure counts for every decision that has a limit on it.
- A corrected measure keeps its address and its log, and its old name becomes free. Nobody is
  mailed, and saving with nothing changed does nothing. Taking the last condition off a measure, in
  an open vote, frees it to be corrected.
- If a measure is corrected while a lead is correcting it too, or while a dissenter is writing a
  condition on it, they're asked to look again. A dissenter who comes back to the form after that,
  as by Back or a reload, enters the condition afresh.
- The form for a figure suggests the Danish day on which it's opened. It says that the figure will
  be added up, and asks for one day's alone, if a decision that stands has a total as a limit on
  that measure. Otherwise a figure for a period is dated by its last day, even if it began before
  adoption.
- Figures have up to three decimals, lie between minus and plus a billion, and are dated 1970 or
  later.
- A figure, a total or a limit is written in one way, in any browser and in mail: with no thousands
  separator, a point before any decimals, and no trailing zeros. But one with three decimals whose
  whole part isn't 0 gets a fourth, as in 1.1250.
- A withdrawal needs a reason, and stays in the log.

### Limits and charts
- Figures for days after a crossing don't take away the right to reopen. A late figure or a
  withdrawal within a total's period can give it or take it away.
- A reopening is on the period that its screen named, added up afresh, and its record keeps that
  total. If that one no longer crosses it's refused, and the screen then offers any other that does.
- A period's first day is never given as earlier than the day after adoption, but its days measured
  are out of the full period, as in "1 of 7 days measured".
- An uncrossed limit says "Needs measuring", and why, if no figure counts yet, if its latest is
  dated more than 14 days ago, or if it's "less than" and its latest total is incomplete. That goes
  before "At the limit", and is also said on its measure's screen. The overview counts and lists
  these apart from those holding.
- A limit's chart has the last six figures from before the latest adoption, and all since. A total's
  has just the totals since. On the overview it has only the latest 26, unless it has to go further
  back to show the crossing. A ballot's preview has the latest 12 figures or totals.
- A dot is hollow if it's too early to count, or is an incomplete total against "less than", and the
  words under its chart say which. A ballot's preview does that as soon as "less than" is chosen.
- Dots that overlap merge into a run of their own color. A crossing is drawn over a solid dot, a
  solid dot over a hollow one, and the limit's line over them all.
