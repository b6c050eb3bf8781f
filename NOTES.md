# Notes

## Open questions
The brief is silent on these. Each says what the app does today.

### Settle these before a release
Each lets a lead blunt a limit or a vote, though the limit itself stays as it was.

- **Can the lead close a reopened vote before anyone else has voted?** Yes. There's no quorum and no
  shortest time, so their own ballot adopts it again, 1 to 0. Every crossing so far then stops
  counting, and the dissenters need a new one. The alternative is a quorum, or a few days in which
  a vote can't be closed.
- **Can the lead overturn a decision that the team has voted to keep?** Yes, and they can turn down
  any proposal. It's final, and its limits are no longer watched. The alternative is to make it
  take a majority, as adopting does.
- **What if all of a decision's dissenters have left?** Then nobody can reopen it, though the
  overview still shows the crossing, and anyone can make a new proposal. A lead can bring that
  about by disabling their accounts. The alternative is to let anyone reopen it then.
- **Should a lead decide who has a vote?** They do. A lead can invite more addresses of their own,
  and vote from each, even in a vote that's already open. The alternative is to leave inviting and
  disabling to admins.
- **Can two people type in the same figure for one day?** No, the second is refused. So a lead who
  types in a crossing first can withdraw it later, and it doesn't count until someone types it in
  again. The log shows the withdrawal. The alternative is to refuse only someone's own repeat.

### Others
- **Do limits outlast a second vote?** Yes. When a reopened decision is adopted again, every limit
  accepted before still stands, even the one that was crossed. Otherwise a second vote would be a way
  to remove a limit. Only measurements dated after the new adoption count.
- **Who may reopen?** Anyone who voted against the decision in any of its votes, whoever's limit
  was crossed. So a limit still has force after the person who named it has left.
- **Does a measurement from the day of adoption count?** No. Measurements have a date and no time,
  so it could have been taken before the vote closed. Days are Danish days.
- **Can the lead adopt against the vote?** No: it takes more votes for than against, so a tie isn't
  enough.
- **Who corrects the typo of someone who has left?** Nobody can, so a false crossing stands until
  the decision is adopted again. The alternative is to let an admin withdraw it.
- **Should figures be written in the Danish way?** They're in English, like the rest of the page, so
  a limit of 1500 is shown as 1,500, which a Dane may read as one and a half. A field refuses such
  an entry as unclear. The alternative is to use Danish numbers and dates throughout.

## Rules that must always hold
### Who may see and do what
- A visitor sees nothing but the sign-in form. People join only by invitation.
- Everyone on the team sees every decision, vote, limit and measurement. Votes aren't secret.
- An engineer proposes, votes, adds measures and types in measurements, always in their own name.
- A lead does all that, closes votes, and invites or disables engineers.
- An admin does all that, and gives out roles.
- Only leads and admins see people's email addresses.
- Nobody is given a name that someone else has, since a ballot shows only a name.

### Voting
- Each person has one ballot in a vote. Only they can change it, and only while that vote is open.
- Only a ballot against can have a condition, and it's on a measure that exists.
- Only its author can reword a proposal, and only before anyone has voted on it.
- Only a lead closes a vote, and adopts only with more votes for than against.
- A limit is accepted only at an adoption, and is exactly what its dissenter wrote.
- Every condition that the lead accepts becomes a limit.
- Nobody, including the lead, can move or remove an accepted limit, or change what it measures.
- A decision is never deleted, and the record of a closed vote never changes.

### Measuring
- A measurement can't be dated in the future.
- A measurement is never edited or deleted. Only the person who typed it in can withdraw it, so the
  lead can't hide someone else's.

### Reopening
- A decision is reopened only when a measurement dated after its latest adoption strictly crosses
  one of its accepted limits. Reaching the limit isn't enough, and a withdrawn measurement doesn't
  count.
- Only one of its dissenters can reopen it, and then they always can.
- The screens say "May be reopened" exactly when such a measurement is saved.
- Two people reopening together start only one new vote.

## Other rules that people will notice
- A dissenter attaches at most one condition in each vote, and needn't attach any.
- A measure is shared, so one figure counts for every decision that has a limit on it.
- A figure for a period, such as a week, is dated by its last day, even if it began before adoption.
- Figures have up to three decimals, lie between minus and plus a billion, and are dated 1970 or
  later. A day can have several, but not the same one twice.
- Better figures after a crossing don't take away the right to reopen.
- A withdrawal needs a reason, and stays in the log. It doesn't stop a vote that has already begun.
- A new vote starts with no ballots, and asks whether to keep the decision. The decision stands
  meanwhile, but the overview lists it as an open vote.
- Turning down or overturning a decision is final.
- If a ballot changes while a lead is closing the vote, they're asked to look again.
- Dissenters are mailed when a decision becomes one that they may reopen, and not at each further
  crossing. A mail that the relay doesn't take is tried again until it does, the decision can no
  longer be reopened, or its dissenter is disabled. It names the figure that first crossed.
- A limit's chart has the last six figures from before the latest adoption, and all since. On the
  overview it has only the latest 26, unless it has to go further back to show the crossing.
- Someone who leaves keeps their ballots, even in a vote that's still open.
- An admin whom ADMIN_EMAIL adds is called Admin, or if that's taken, Admin 2 and so on.
- Two people, or two measures, have the same name if it differs only in case, spacing or invisible
  characters. Letters that look alike, such as a Latin and a Cyrillic o, count as different.
