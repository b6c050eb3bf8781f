# What Would Change Our Minds

A web app for an engineering team that has to decide before the evidence is complete. Engineers vote on a proposal, and dissenters name the measurement that would change their minds, such as more than five shutdowns in total over seven days. The lead adopts the decision and accepts conditions, which become limits that nobody can move. Engineers type in measurements, and the app charts them or their totals against each limit, and says which limits need measuring. When one is crossed, the dissenters get an email and may call a new vote, which waits for those who voted before. A lead can correct a slip in a measure's name or unit, until a dissenter's condition is on it. Once that condition's vote has closed, the slip stays for good, even if the proposal was turned down.

NOTES.md has the rules.

## Trying it
It's written in Stet, and its tests and `stet run` need Node 22.15 or later.

    ADMIN_EMAIL=you@example.com ADMIN_PASSWORD=… stet run --watch

Open http://127.0.0.1:8081 and sign in. Invite the team under People, where you also choose its lead. `stet run` prints each invitation's link in place of mailing it. An admin can do all that a lead can, and can demote or disable any other admin.

    stet prove    # proves the rules
    stet test     # runs the tests, and with --scripts those in test/ too

## What's proved
### What can never be saved
These hold for every change that the server can make, and are also checked on every write (src/rules.stet).

- An accepted limit is never moved or removed, nor given another kind or other days.
- While a limit or any ballot's condition is on a measure, neither its name nor its unit changes at all, even in case or spacing.
- Only a lead or an admin corrects a measure, and none is removed. No measure is given a name that another has.
- A limit is added only as its decision is adopted, and is just what was on its dissenter's ballot.
- A decision is reopened only by someone who voted against it, unless all who did are disabled.
- It's reopened only on a figure or a total that strictly crosses one of its accepted limits of that kind. A figure counts only if it's dated after the latest adoption, and isn't withdrawn.
- That total is the exact sum of the figures that count in its period, each once. It crosses "less than" only if every day of the full period has one. The reopening keeps the total and its period as they were at that moment.
- A new vote starts only on a decision that's in force, so a second reopening can't start another while the first is open.
- Only a lead or an admin closes a vote. Adoption takes more ballots for than against in that very vote, and is dated the day that it's made.
- A reopened vote isn't closed until everyone with a ballot in any of the decision's earlier votes has one in it, or the third Danish day after the day of the reopening has begun.
- A decision isn't overturned while its vote has more ballots for than against.
- Only its voter changes a ballot, and only while that vote is open. A verdict or a reopening has its true author and time and is never changed, and a decision is never deleted.
- Only its author rewords a proposal, and only before anyone has voted.
- A measurement is in its recorder's name and isn't dated in the future. It's never edited or deleted, and only they can withdraw it.
- Only a lead or an admin sets someone else's name, and nobody is given a name that someone else has.
- A condition's measure exists, and so do the limit and the measurement that a reopening names.

### What's accepted
A server that refused everything would keep those rules. So these are proved too. src/meanings.stet says what makes each request valid.

- A valid ballot from a screen that's up to date is accepted, and saved as it was sent, in the vote and on the words that its voter saw.
- A ballot with a condition is refused unless it gives the present name and unit of that condition's measure. That the page gives those that the dissenter saw as they wrote it, however they come back to the form, is only tested.
- A lead whose screen is up to date can turn down any new proposal. Unless the vote is waiting, they can adopt whatever has more for than against, and overturn whatever hasn't. No vote is closed from a screen that's out of date.
- Every condition that the lead accepts becomes a limit, no other does, and each is one that their screen had.
- A valid measurement is accepted and saved as it was sent, and its recorder can withdraw it by giving a reason. A figure that its day already has is accepted only if its recorder confirms that it's in addition to each of those.
- A lead's valid correction is accepted and saved as it was sent, but only from a form that had the saved wording. It changes nothing else in the team's tables, so every figure keeps its number, date, recorder and withdrawal.
- A dissenter with good grounds is never refused a reopening, and nor is anyone else while the dissenters are all disabled. So if a decision may be reopened, someone on the team can do it.
- A valid proposal, rewording or new measure is accepted by the code that saves it. Passing the request to that code is only tested.

### What people are told
- The server says that a decision may be reopened exactly when the saved measurements make it so. That holds for the overview, the list of decisions and a decision's page, and it refuses none of them, except for a decision that doesn't exist.
- On the overview and on a decision's page, a reader is offered Reopen exactly when the server would let them reopen, and on grounds that it accepts, as long as their screen is up to date. Drawing the button is only tested, and so is the sentence that names who may reopen.
- The server says that a vote is waiting exactly when it is, and finds the right people and the right date.
- For a decision in force, the overview and its page have each accepted limit, with a saved figure or a true total that crosses it if there is one.
- Each count of votes for and against is that of the vote's saved ballots.
- When a measurement or a withdrawal makes a decision one that may be reopened, a mail is queued for each of its dissenters. No such mail is queued for anyone else, or about a decision that can't be reopened, except that one which an earlier release left waiting is queued again.
- What's looked up for a mail is a saved figure or a true total that crosses one of its decision's accepted limits at that moment, and there's one exactly when the decision may be reopened. The last check before sending passes only if it's still true and still crosses. Putting it into words, and holding back a mail that fails that check, are only tested.

### Where the proofs stop
- They trust the store to read rows rightly and to save changes one at a time. They trust the server library to say who is calling, what their role is and who is disabled.
- They begin with the request that reaches the server, and end with its answer, with asking for a mail to be queued, or with what's looked up for that mail. That the page sends the number that someone entered, and the date that they were first shown or chose, is only tested.
- "What's accepted" and "What people are told" don't cover a request that panics, or that's turned away first, as for a full disk.
- "Saved as it was sent" doesn't prove that nothing else was saved, except for a correction. That a figure is saved only once, and that a withdrawal takes out no other figure of its recorder's, is only tested.
- In the server's answers, these are only tested: people's names, the measure's name and unit beside a limit, each ballot's side and reason, whether its condition is marked as accepted, a limit's latest figure and a measure's log.
- A lead's screen counts as up to date if it has the ballots that the server would list now. Only the conditions and the counts in that list are proved.
- Which day it is in Denmark is only tested, at every midnight from 2026 to 2099.
- Which names count as the same is only tested. Two names that count as different can still look alike.
- The rules are about changes, so they say nothing of rows that another release saved. A new release checks only that the measures, limits and measurements that those rows name exist.

## What's only tested
- That visitors and people who have left see nothing, that only leads and admins see email addresses, and who may invite, disable or give a role. The team's decisions and measurements are in tables that code can only read on behalf of a signed-in user, apart from the job that sends mail.
- Everything on the page, including the overview's counts, which limits need measuring, the hints, who is named for a repeat, who is offered Correct, that a correction shows without a reload, where each dot and limit is drawn, and which dots are hollow. So are which figures a chart gets, which crossing it names, and the charts while a new vote is open.
- That a chart's dots and its limit's line show however close the dots lie. test/charts.mjs reads the pixels of Chromium's pictures, at a phone's width and a desktop's, in light and in dark. No other browser is tried.
- That a figure is written in one way, and can be typed back in. Listed and drawn figures are read from every screen, axis, tooltip and mail, in a Danish and an English browser. package.stet also bans the function that would add separators.
- The words and the delivery of the mail, that it's dropped once its decision can't be reopened, that a crossing is only announced once, that several which were waiting become one, and that a correction sends none. If the server stops or loses the relay's answer just as a mail is taken, it's sent again.
- Lost replies, crashes, restarts and a ballot that would undo a newer one.
- Calls that race: two reopenings, a reopening and a withdrawal, a reopening and a dissenter's return, an adoption and a changed ballot, two leads closing, a ballot and a rewording, two measurements, two confirmed repeats, and a correction and another, a new measure or a condition. Each pair is run in only a few task orders.

src/model.tests also plays 30 random stories of 300 steps on the server and on a plain model of the rules, and compares them after each step. In 20 more, figures come and go while the relay is down, and each mail is then compared with the model.

With 150 decisions, 300 limits and 15,000 measurements, the server took about 25 ms to answer for the overview and used 25 MB, in one run by hand. With every limit a 90-day total it took 30 to 37 ms. That time grows with a measure's figures times the limits on it, and nothing caps either. With all 300 limits on one measure, typing in a figure took 0.13 s when it had 1,800, and 4 s when it had 10,000 with the longest notes. If they're totals, the first is 0.2 s, and a withdrawal takes as long as typing in. Other writes wait meanwhile, and a request is stopped after 10 s. After an outage, 300 waiting mails about a measure with 10,000 figures were looked up and logged in about 4 s. With 1,000 measures of the longest names and 3,000 ballots, adding or correcting a measure took about 11 ms.

## Finding your way
- src/records.stet and src/state.stet have the saved data. src/rules/ spells out the rules, src/meanings.stet defines the claims' terms, src/access.stet says who may do what, and src/changes/ has the writes.
- The other files in src/ export what the page calls, and their .tests files play scenes with several people.
- share/conditions.stet decides whether a figure or a total crosses a limit, and share/totals.stet adds them up, for both the server and the charts. share/values.stet writes each figure, for the page and for mail.
- site/src/ is the page, which starts in app.stet.

The page uses Stet's look, data tables, dialogs, menus, toasts, tooltips, icons and avatars. Stet has no part for charts, so site/src/chart.stet draws them. It leaves out two parts that might have fitted. A measure is picked with a plain select and not the combobox, since a team has few enough to read through. The charts aren't in extra/zoomable, which would enlarge their labels along with their dots.

## Putting it online
Stet's pages are experimental, and `stet doc KNOWN.pages` lists their known bugs.

For a hosting service, run `stet release --verify --target x86_64-linux-gnu` and then `stet deploy docker`, which adds a Dockerfile and out/backup. Ship everything in out/, and give it these settings. `stet doc DEPLOY BACKUPS` has the rest.
- HOST=0.0.0.0 serves other machines, and PORT is 8080 by default. HOSTS lists the names that people call it by, separated by commas, such as notes.example.com or a router's nas.lan or nas.fritz.box. The server refuses any other, apart from an address or a local name such as localhost.
- STET_BEHIND_PROXY=https says that a proxy in front of it handles TLS. With no proxy, as on a local network, set it to `none`. Passwords and cookies then travel unencrypted.
- DATA is the folder that it saves in, which has to be on a disk that lasts. After the first start, set DATA_THERE=1, so that it won't start empty if that disk is missing. Back it up with `out/backup --from FOLDER --to NEW_FOLDER`, and never with cp.
- ADMIN_EMAIL and ADMIN_PASSWORD add an admin. Set them at the first start, since everyone else is invited. Use an address that's yours, since its mail can reset the password. If no admin can sign in, a new address adds another.
- SMTP is the mail relay's HOST:PORT, and SMTP_LOGIN is user:password@HOST if it needs a login. MAIL_FROM is the sender's address, and SITE_URL is where a mail's links lead. Without these the server runs, but nobody can be invited or alerted.
