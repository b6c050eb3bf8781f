# What Would Change Our Minds

This is a web app for an engineering team that has to decide before the evidence is complete. The team votes on a proposal, and each dissenter can name the measurement that would change their mind. If the lead accepts that condition, it becomes a limit that nobody can move. When a later measurement crosses the limit, the dissenters may call a new vote.

SPEC.md is the owner's brief, and NOTES.md has the rules in full.

## Trying it
The app is written in Stet, and needs Node 22.15 or later to run this way. Start it from the project's folder:

    ADMIN_EMAIL=lea@example.com ADMIN_PASSWORD=north-sea-wind-27 stet run

Then take one decision all the way round. It takes three people, so give each a browser profile of their own, or sign out between them.

1. Open http://127.0.0.1:8080, and sign in with that address and password. You're an admin, who can do all that a lead can.
2. Under **People**, invite Ann at ann@example.com and Bo at bo@example.com. The terminal prints each mail in place of sending it. Open each link, set a password and sign in with it.
3. As Ann, press **Propose a decision**, type "Raise the cut-out speed" and press **Open the vote**. As Ann and then as the admin, choose **For** and press **Cast my vote**.
4. As Bo, open the decision, and choose **Against** and **Attach a condition**. Use **Add a new measure** to add "Shutdowns on row C", with the unit "a week". Choose "is more than", type 5 and cast his vote.
5. As the admin, press **Adopt**, leave Bo's condition ticked, and press **Adopt and lock the limits**.
6. Come back tomorrow. **A figure only counts from the day after adoption,** by the Danish calendar, and it can't be dated in the future. One that's dated today is drawn hollow, and crosses nothing. You can stop the server meanwhile, since the same command starts it with its data.
7. As Ann, press **Record** on the limit's card, type 6 and press **Save measurement**. The decision now says "May be reopened", and the terminal prints a mail to Bo.
8. As Bo, press **Reopen** and then **Start a new vote**.

To play those steps without waiting a day, run `stet test src/first_use.tests`.

## What's proved and what's tested
`stet prove` proves the claims, and `stet test --scripts` runs the tests.

The brief's three rules are proved for every change that the server can make, and are also checked on every write.

1. **A decision is reopened only when an accepted limit is strictly crossed** by a figure that's dated after its latest adoption and isn't withdrawn, or by the exact total of such figures.
2. **Nobody can move or remove an accepted limit,** not even the lead, or change its measure's name or unit.
3. **Two people who reopen together start only one new vote,** since a new vote starts only on a decision that's in force.

These are proved as well.

- The other rules in src/rules.stet always hold. For example, only a lead or an admin closes a vote, adoption takes more votes for than against, and only a dissenter reopens unless they're all disabled.
- The server accepts any valid ballot, adoption, figure, withdrawal, correction or reopening from a screen that's up to date. src/meanings.stet says which are valid. A ballot, a figure or a correction is saved as it was sent, and the conditions that the lead accepts become the limits.
- The server says that a decision may be reopened exactly when the saved figures make it so. Its answers offer Reopen to just those whom it would let reopen, and count the votes rightly.
- When a figure or a withdrawal makes a decision one that may be reopened, a mail is queued for each dissenter. What's looked up for that mail is a true crossing.

The proofs trust Stet's store to read rows rightly and to save changes one at a time, and its server library to say who is calling, what their role is and who is disabled. They don't cover a request that panics or is turned away first, as for a full disk, or whether rows that another release saved obeyed the rules. Except for a correction, they don't show that a request saves nothing besides what was sent.

Take anything else as only tested. That includes all that the page draws and sends, who may see what, accounts and invitations, the words and the delivery of mail, which day it is in Denmark and which names count as the same. The tests also lose replies, crash the server, race pairs of calls in a few orders, and compare long random stories with a plain model of the rules. Chromium is the only real browser that they try.

## Known limits
There are two known bugs.

- Someone can appear under a teammate's name, or under none, by using a right-to-left override, a Braille blank or just a soft hyphen in theirs.
- If a dissenter is editing a condition and changes their vote to For in another tab, the first tab's ballot is refused for a condition that it no longer shows. Their saved ballot is unharmed.

The app trusts the team, and above all its lead.

- A lead can adopt alone at 1 to 0, or invite more addresses of their own. They can also cancel a crossing by disabling its dissenters, reopening the decision and adopting it again.
- A lead who dissented can reopen on a figure of their own, and overturn the decision at 0 to 0 as little as two days later. Nobody is mailed about a new vote.
- Anyone can cancel a total's crossing with a negative figure. Only its recorder can withdraw a figure, so a leaver's typo goes on counting.

These gaps may surprise people.

- Adopting again wipes out any crossing that came during the vote, even one that nobody voted on.
- Once any decision has a total on a measure, people are asked for one day's figures. That can blunt another decision's limit on single weekly figures.
- A correction relabels a measure's figures and leaves no trace. But once a closed vote has a condition on that measure, a slip in its name or unit stays for good.
- A closed vote shows people's present names. Letters that look alike, such as a Latin and a Cyrillic o, make different names.
- An open Reopen dialog switches to another crossing with no notice if its own is withdrawn. A condition that the lead has unticked comes back ticked if its dissenter takes it off and puts it back.
- A dissenter who is disabled at the moment of a crossing is never mailed about it. A mail can come twice if the relay's answer is lost, or the server stops just then. A lead isn't told if an invitation couldn't be mailed.
- Searching the measures doesn't find a unit.

## Finding your way
- src/state.stet and src/records.stet have the saved data. src/access.stet says who may see and do what, src/lookups/ finds rows, src/changes/ writes them, and src/rules.stet checks each write. src/meanings.stet defines the claims' terms.
- src/decisions.stet, votes.stet, measures.stet, limits.stet and overview.stet export what the page calls, and src/routes.stet lists the rest. src/watchlists.stet works out a decision's cards, src/measure_limits.stet the limits on a measure, and src/alerts.stet sends the mail.
- share/ has what both the server and the page use. It decides whether a limit is crossed, adds up totals and writes figures.
- site/src/ is the page, which starts in app.stet.
- Most .tests files in src/ play scenes with several people. AGENTS.md says how to add to them.

The page uses Stet's look, data tables, dialogs, menus, toasts, tooltips, icons and avatars. Stet has no part for charts, so site/src/chart.stet draws them. It leaves out two parts that might have fitted. A measure is picked with a plain select and not the combobox, since a team has few enough to read through. The charts aren't in extra/zoomable, which would enlarge their labels along with their dots.

## Putting it online
Stet's pages are still experimental.

For a hosting service, run `stet release --verify --target x86_64-linux-gnu` and then `stet deploy docker`, which adds a Dockerfile and out/backup. Ship everything in out/, and give it these settings. `stet doc DEPLOY BACKUPS` has the rest.
- HOST=0.0.0.0 serves other machines, and PORT is 8080 by default. HOSTS lists the names that people call it by, separated by commas, such as notes.example.com or a router's nas.lan or nas.fritz.box. The server refuses any other, apart from an address or a local name such as localhost.
- STET_BEHIND_PROXY=https says that a proxy in front of it handles TLS. With no proxy, as on a local network, set it to `none`. Passwords and cookies then travel unencrypted.
- DATA is the folder that it saves in, which has to be on a disk that lasts. After the first start, set DATA_THERE=1, so that it won't start empty if that disk is missing. Back it up with `out/backup --from FOLDER --to NEW_FOLDER`, and never with cp.
- ADMIN_EMAIL and ADMIN_PASSWORD add an admin. Set them at the first start, since everyone else is invited. Use an address that's yours, since its mail can reset the password. If no admin can sign in, a new address adds another.
- SMTP is the mail relay's HOST:PORT, and SMTP_LOGIN is user:password@HOST if it needs a login. MAIL_FROM is the sender's address, and SITE_URL is where a mail's links lead. Without these the server runs, but nobody can be invited or alerted.

With 150 decisions, 300 limits and 15,000 measurements, the server used 25 MB and answered for the overview in under 40 ms. The time grows with a measure's figures times the limits on it, and nothing caps either. With 300 limits on one measure of 10,000 figures, saving a figure takes about 5 s. Other writes wait meanwhile, and a request is stopped after 10 s.
