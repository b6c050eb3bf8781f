# Reviews

Bugs 1 to 4 and 6 below have since been fixed, and 5 and 7 are open. Of the gaps, a change of case under a limit and a ballot that gives no wording are now refused, and the owner has decided that a slip stays for good.

## 9 January 2027, at 3c9fcf2
I read the server, the page and the claims, and then tried these.
- **In scenes:** forms left open across a correction, a rewording, a changed ballot, a changed role, a reload, Back and midnight. Also lost replies, a relay that's down, 24 ways to write a number in a Danish and an English browser, odd characters in names and titles, and addresses that lead nowhere. I looked at the hollow dots in Chromium, on a card and in a phone's preview.
- **On the built server:** a stranger, eight callers adding the same measure or figure at once, a measure with 10,000 figures with the longest notes (0.14 s to fetch), and a kill and restart. All were right.

I found five bugs, and no way round a proved claim. Below, Lea is the lead, and Ann, Bo and Cy are engineers.

### Bugs, worst first
**1. After Back or a reload, a condition is cast in another unit with no warning.**
- Input: there's a measure "Energy", in MWh. On a proposal, Bo chooses Against and fills in the condition Energy, less than 100. He clicks Overview. Lea corrects the unit to kWh. Bo presses Back, and then Cast my vote. Staying on the page and reloading it after her correction does the same.
- Right: he's asked to look again, as he is if he neither leaves nor reloads. NOTES.md says "If it's corrected while a dissenter is writing a condition on it, they're asked to look again."
- Seen: the form comes back filled in, with kWh beside his 100 and no notice. The first press saves "Energy: less than 100 kWh", a thousandth of what he wrote. If Lea accepts that, nobody can move it.

**2. A figure's date changes by itself at midnight.**
- Input: a decision is adopted on 1 March with Bo's limit of more than 5. At 23:58 that day, Danish time, Ann opens Record a measurement. It shows 1 March, which she leaves, and she types 7. At 00:01 she adds a note and saves.
- Right: the figure is dated 1 March, as it was when she typed it, or she's told that the date has changed. A figure for the day of adoption can't reopen the decision (SPEC.md).
- Seen: the date field turns to 2 March with no notice, and the figure is saved for that day. The decision says "May be reopened", Bo is offered Reopen, and he's mailed. A date that she has typed herself stays as it is.

**3. A withdrawn typo is mailed as a crossing.**
- Input: with the same limit, the relay is down on 2 March. Ann types in 60, withdraws it as a typo, and types in 6. A minute later the relay is back.
- Right: Bo gets one mail, about the 6. README.md says that a mail which is no longer true is dropped, and NOTES.md that it's only tried until the decision can no longer be reopened.
- Seen: he gets two, "Shutdowns on row C came to 60 a week on 2027-03-02" and then the same with 6. With a limit on a 7-day total, and the 6 typed in before the 60 is withdrawn, his only mail says 60.

**4. A correction of just the spacing is refused, in words that say it's allowed.**
- Input: Bo's ballot has a condition on "Energy rowD". Lea corrects the name to "Energy row D".
- Right: it's saved. The form, README.md and NOTES.md all say that the spacing of such a name can change.
- Seen: "A dissenter's condition is on this measure, so only the case or spacing of its name can change." Ann can add "Energy row D" as a second measure, though by NOTES.md a name that differs only in spacing is the same name. src/names.tests expects such names to differ, and "row 1 2" isn't "row 12", so it may be the words that are wrong.

**5. An engineer can appear under a teammate's name, or under none.**
- Input: Ann changes her name to U+202E (right-to-left override) followed by "oB". Cy changes his to "Bo" followed by U+2800 (a blank). Lea changes hers to just U+00AD (a soft hyphen). All three vote for a proposal that Bo is against.
- Right: those names are refused. NOTES.md says that nobody is given a name that someone else has, that invisible characters don't make a name different, and that every ballot is shown with its name.
- Seen: Chromium draws the ballots as "Bo Against", "Bo For", a nameless "For" and "Bo For". Ann's proposal reads "proposed by 7202 ,1 raM no Bo".

### For the owner to decide
These may be deliberate, but could hurt someone. I tried each.
- **A lead alone can cancel a crossing.** Lea disables Bo, the only dissenter, reopens the decision herself, waits three days and adopts it again at 1 to 0. When Bo is enabled again he can't reopen it. Only the others' voting could have stopped her, and nobody is mailed about a new vote.
- **A lead alone can adopt.** She can close a first vote at once at 1 to 0, or invite two more addresses of her own and outvote the team.
- **A slip in a measure stays for good** once a closed vote has a condition on it, even if that proposal was turned down. This is NOTES.md's open question.
- **A change of case can change a limit's meaning.** Under an accepted limit, Lea renamed "Loss in MW" to "Loss in mW".
- **A correction relabels other people's figures, and leaves no trace.** Ann sent 96 for row D in MWh just as Lea made the measure row E in kWh. It was saved as 96 kWh for row E, in Ann's name, and she wasn't asked to look again as a dissenter would be.
- **A ballot that doesn't say which wording it saw is accepted** after a correction. Today's page does say, so this takes a script or a page from an older release.
- **A closed vote shows today's names.** Bo became "Zed", and Ann then took "Bo". The record now says that Bo voted for the decision, and Zed against.
- **Letters that look alike make twins.** "Bo" with a Cyrillic o and "Shutdowns on row C" with a Cyrillic C were both accepted beside the originals.
- **Nobody can withdraw a leaver's typo,** not even an admin, so a 600 typed for 6 goes on counting.

## 9 January 2027, again, at b754e4f
The code is the same as above, and I didn't try those five bugs again. I looked elsewhere.
- **Charts,** in Chromium at 1280 px and on a phone, with up to a year of daily figures since the adoption, and with negative, large and sparse ones.
- **In scenes:** the closing and Reopen dialogs while ballots and figures change, one person's ballot in two tabs, a form that's edited after a lost reply, a session that ends in mid-form, an expired invitation, and sorting and searching the tables.
- **On the built server, with Chromium:** Escape during a slow save, a double tap on Turn down, a held Enter on Adopt, a 45 s outage under an open form, nine tabs, signing out in another tab, plain http by a local name, and a measure's screen with 10,000 figures (under 1 s). All were right.
- **With a real SMTP connection:** Danish letters, control characters and line breaks in titles, and twelve mails that the relay refused, which held up no others. Data from before totals (104c719) also upgraded rightly. To get adoptions in the past, I made that data with scratch builds whose calendar was 100 days behind.

I found two more bugs, and no way round a proved claim.

### Bugs, worst first
**6. After some months of daily figures, a chart's dots and its limit line disappear.**
- Input: a decision is adopted on 1 March with Bo's limit of less than 8900 MWh in total over 90 days. Ann types in 100 for each of the next 364 days, but 50 for 29 June, 30 June and 1 July. So 88 totals cross. Bo opens the decision on a screen 390 px wide.
- Right: he sees the totals against the limit, with those 88 in red. SPEC.md says that the app charts each measurement against its limit, and NOTES.md that a total's chart has the totals since the adoption. A total needs a figure every day, so this is ordinary use.
- Seen: from the end of May on there's a blank white band, which also wipes out the limit's dashed line. All that shows of the 275 complete totals is one red sliver and the last blue dot. Only the hollow ones, which don't count, are plain to see. After 182 days it's already almost blank. The words under the chart are right.
- It also happens on a desktop's overview. With a year of daily figures whose 7-day total stays at 2, against more than 5, the card shows one dot of its 26, as if nothing else had been measured since the adoption. The decision's own page could still be read at 1280 px. A year of daily zeros against a single figure of more than 0 leaves one dot and no limit line on a phone.

**7. A ballot is refused for a condition that its form doesn't show.**
- Input: Bo has voted against, with a limit of 5. He presses Change my vote and types 9. In another tab he changes his vote to For. Back in the first, he presses Cast my vote.
- Right: he's told that his ballot has changed and asked which to keep, or the For that the form now shows is accepted.
- Seen: the form has turned to For, with no condition in sight, and each press gives "Condition: Only a vote against can have a condition." Clicking For doesn't help. His saved ballot is unharmed, and a notice quotes the 9.

### For the owner to decide
These may be deliberate, but could hurt someone. I tried each.
- **A second decision can blunt the first one's limit.** Bo's limit is a single figure of more than 5 "a week". Once another decision has a 30-day total on that measure, the Record form asks for "only what's new for this one day". Ann types in 2 on each of seven days, which is 14 in the week, and Bo's card says "Holding: 2 a week".
- **Anyone, including the lead, can cancel a total's crossing.** Ann's 9 shutdowns crossed Bo's 7-day limit of 5. Lea typed in -9 for that day. The card went to "Holding: 0", Bo lost Reopen, and even the admin couldn't withdraw her figure. It does show in the log.
- **A lead who dissented can overturn a decision alone, over a weekend.** It was adopted at 3 to 1 with Lea's own limit. Late on Friday she typed in a crossing, reopened, and withdrew the figure. Just after midnight on Monday, 49 hours later, she overturned it for good at 0 to 0. None of its three supporters was mailed.
- **Adopting again can wipe out a crossing that nobody voted on.** Everyone had voted to keep a decision that Bo's limit reopened, and Lea had Adopt again open. Ann then typed in 10 against Cy's limit of less than 100. Lea wasn't asked to look again, Cy was never mailed, and he can't reopen on that figure.
- **A dissenter who is disabled at the moment of a crossing is never mailed.** Bo was enabled a minute later, and got nothing for that 6 or for the next day's 60.
- **An open Reopen dialog changes its grounds with no notice.** Bo wrote "Sixty!" about a 60, which Ann withdrew a second before he pressed. The dialog switched to an earlier 6, and the record has his message under that for good.
- **A condition that the lead has unticked can come back ticked.** While her dialog was open, Bo took his condition off and put the same one back. She was told only that something had changed, and her next press locked it.
- **A lead isn't told that an invitation couldn't be mailed.** One to søren@example.com, sent by a script, was accepted and listed, but its mail was given up at once, as the relay took only ASCII addresses. Only the server's log said so.
- **Searching Measures for "MWh" finds nothing,** though a row shows "96.5 MWh".
