# Reviews

## 2027-01-09, of 30948a9
I ran the built server with a mail relay and Chromium 156, and used scenes for what needs a moved clock. I tried a stranger and a member on the counselors' queries, a repeated request, two visits confirmed at once (40 times), two admins disabling each other, and a restart in the middle of a visit. I also tried stale dialogs, repeated taps, a page left open as times begin and end, 596 time zones on three dates each, impossible dates, control characters and emoji in mail, a sheet of 100 times, and 300 visits with 3,000 invited people. Nobody got two appointments, I saw no leak or panic, and nothing was slow.

### Bugs, worst first
Tower is Cara's confirmed visit, where Ann has the first time and Bo the second.

**1. On a phone, a second tap on Missed can mark the next member, or clear the mark.** Open the rounds on a touch screen of 390 by 800, once both times have begun. Tap Missed on Ann's row, and tap the same spot 0.6 seconds later.
- Right: Ann is Missed, and nothing else changes. A mark ends an appointment, and rounds.tests itself says "A second tap on Missed mustn't land on Clear."
- Seen, if Ann's profile has the trade "Ironworker", the phone "555-0100" and the topic "Adding my daughter to the health plan, and what my pension will be if I retire at 62. I also have a question about a bill.": Bo is marked Missed too, with no question.
- Seen, if her profile has only that phone: the second tap is on Clear, and she's left unmarked. Likewise, a second tap on the right of Clear marks her Missed again. Taps 0.3 seconds apart did no harm there, and 0.5 to 0.8 did.

**2. The page and the mail can give an appointment times that are an hour apart.** Propose a visit for 2027-01-20 at 11:00 AM in America/Havana, with a minimum of 1, and have Ann sign up.
- Right: 11:00 AM everywhere. NOTES.md says that times are shown as the job site's clocks show them, whatever the reader's device is set to.
- Seen in Chromium 156: her mail and the counselor's say 11:00 AM, but the board, her ticket and the rounds say 10:00 AM, with no warning.
- In this browser, only Havana (also called Cuba) differed, and only on the January date. I had no older browser to try, but would expect the same on an old phone wherever the clock rules have changed since.

**3. On the night that the clocks go back, two members are told the same time.** Propose a visit for 2027-11-07 at 1:00 AM in America/Chicago, with six times of 20 minutes and a minimum of 4. Ann, Bo, Cy and Di sign up in that order.
- Right: Di can tell that hers is the second 1:00 AM, an hour after Ann's. No time is given twice, and night visits are allowed.
- Seen: both mails say "Your appointment: Sunday, November 7 at 1:00 AM". Di's ticket says just 1:00 AM too, and the sheet has two rows of that. The form said that it "would run from 1:00 AM to 3:00 AM", and the board then says "1:00 AM to 2:00 AM".

**4. An update can say that a member came off a site that they never chose.** Cy's is the only name on Bridge. He takes an appointment at Tower, and leaves the update unread. Cara then changes Bridge's job site to Mill, which is allowed as it has no names.
- Right: "your name came off Bridge". NOTES.md says that an update is only kept while it's true.
- Seen: "You're booked at Tower on Mar 2, so your name came off Mill."

**5. A space after a member's name can hide them from a search for that name.** Invite "Lee ", with the space that a phone's keyboard adds after a word, at an address without "lee" in it. Invite "Ashlee 0" to "Ashlee 7" too, and once all have accepted, search for a member to book by "Lee".
- Right: Lee comes first, as NOTES.md says of an exact match. The space can't be seen.
- Seen: the eight Ashlees, and no Lee.

### For the owner to decide
These follow README.md or NOTES.md, but could hurt someone. I tried each.
- **Clearing can silently cost a member their other choices.** Bo is marked Missed, puts his name down for Mill, and the mark is cleared. He's off Mill with no update or mail, and Mill stays a name short when Di signs up. Should he be told?
- **A wrong mark can't be cleared once the member is booked again,** though the ticket allows Clear for as long as the mark could be switched. Bo is marked Missed by mistake, and Cara books him into the next time. Clear is refused until the visit is over. The history then counts him as two booked times, and if the visit is canceled instead, he stays Missed for good. Should a counselor be able to take back the second booking?
- **A member who is wrongly marked isn't told of a cancellation.** Ann gets no update or mail, and the visit and her mark are gone from her board.
- **A member can erase their own no-show.** Bo gives up his unmarked 11:20 at 12:55, and the record and the history no longer have him.
- **A member can change the name on a closed record.** Eight days after Tower, Bo renames himself Ann, and its sheet has "Ann Seen" and "Ann Missed". Should the record keep the name as it was?
- **One person can hold two times.** ann@example.com and ann+2@example.com are two members, and each got an appointment. So did a guest called Ann, beside the member. While anyone may join, one person with several addresses could also make up a minimum.
- **Disabling a member by mistake loses their appointment.** Enabling them doesn't bring it back, and they get no update or mail, so they may still turn up.

## 2027-01-09, of 53653da
The code is the same as in the review above, so I looked elsewhere, with the built server, a mail relay and Chromium 156. I tried:
- **Members' screens:** repeated taps, several dates at one site, five browser languages, a screen 320 wide, and plain HTTP on a local name.
- **Counselors' screens:** an edit form while others sign up or edit, reloading a half-typed proposal, searches for zones and for names with accents or curly apostrophes, printing from dark mode, and a history of 5,000 visits.
- **Accounts:** joining with a taken or invited address, changing an invitation of a higher rank, ADMIN_EMAIL set to a member's, and pages left open through a sign-out, a demotion, a disabling and someone else's sign-in.
- **Mail and data:** a relay that refuses seven of twelve members in different ways, with a restart meanwhile. Also upgrading from 6a3c1eb and f1bdc8f, each killed with mail on its way, a second server on the same folder, and data files cut short.

I saw no leak or panic, the upgrades lost nothing that I looked for, and nothing was slow. I didn't try `stet release` or out/backup.

### Bugs, worst first
**1. On a member's phone, a second tap undoes their sign-up or moves their appointment.** These are like the first bug above, on other screens. Use a touch screen of 390 by 800.
- Mill needs 3 names. Tap "Put my name down", on the board or on Mill's page, and tap the same spot 0.6 or 0.9 seconds later.
  - Right: the name is down. Someone who taps again to be sure hasn't asked to come off.
  - Seen: the second tap is on "Take my name off", and the name comes off with no question. So Mill is a name short, and they won't be booked.
- Tower is confirmed, with eight times of 20 minutes from 11:00 AM and no directions. Ann has 11:00, Bo has 11:20, and she has no update. On her board, tap "Change time", and tap the same spot 0.5 or 0.8 seconds later.
  - Right: she keeps 11:00 until she chooses a time.
  - Seen: she's moved to 1:00 PM, and 11:00 is free for anyone. Her ticket changes, but there's no question, message or mail, so her only mail still says 11:00. This depends on the layout, and didn't happen at 390 by 664 or 360 by 740.
- Taps 0.3 seconds apart did no harm in either case.

**2. The edit form can throw away a new date and address, and then save without them.** Tower is on January 20 at 1 Tower Road, and has no names. Cara opens Edit, and enters January 27, "99 New Road" and the directions "Gate 9". While the form is open, Ann puts her name down and takes it off again. Cara then presses "Save changes".
- Right: the visit moves, as it has no names, or else Cara is told that her date and address were dropped.
- Seen: the save succeeds, with "Gate 9" at 1 Tower Road on January 20. The form only explains that the visit can't move while Ann's name is down. After that the fields are back with their old values, and nothing says so.

**3. An update says that a member is booked at a site, and so came off that same site.** Propose Tower for January 20, 21 and 22, as "Propose another date" invites, each with a minimum of 2. Ann puts her name down for all three, and Bo for the 20th.
- Right: she can tell which visits she came off, which are those on the 21st and the 22nd. Backing several dates at one's own site is an ordinary use of the spec.
- Seen: "You're booked at Tower on Jan 20, so your name came off Tower and Tower."

**4. Two spaces inside a member's name hide them from a search for it.** Invite `José  Núñez`, with two spaces, at j@example.com. Once he has accepted, search for a member to book by "Jose Nunez".
- Right: he's found, since a page draws the two spaces as one. Accents aren't the trouble, as "nunez" finds him.
- Seen: no match, at which the dialog suggests booking a guest. The fifth bug above is similar, but needs eight other matches.

**5. The rounds can say that nothing is confirmed when something is.** Cara's Tower is confirmed, and Dev has no confirmed visit. Dev opens the rounds, and turns on "Only mine".
- Right: it says that none of Dev's is confirmed.
- Seen: "Nothing is confirmed yet. A visit comes here once it has enough names."

### For the owner to decide
These break no written rule, but could hurt someone. I tried each.
- **A counselor isn't told when a colleague edits their visit.** Dev changed the directions of Cara's confirmed visit from Gate 1 to Gate 9, and its limit from 12 to 20. The members were mailed, but Cara got no update or mail, so she could wait at the wrong gate. Nor was she told when Dev moved her proposal by a week.
- **Typing "pacific" as a time zone offers Canada/Pacific, and no US zone.** "mountain" and "central" also put Canada first. In January 2027, this release has each of those an hour ahead of the US zone of that name. So an 11:00 AM visit in Los Angeles is shown as 11:00, but starts at 10:00 there, which is when it would lapse. Only the form shows a visit's zone, and it stops doing so once a name is down.
- **A disabled admin's invitations still work.** Al invites his own second address as an admin, and is then disabled. He opens the link, which lasts a week, and is an admin again. Should disabling someone withdraw the invitations that they sent?
- **A member whose mailbox is full may never get their booking's mail.** A relay's 552 ends it after one try, as does a 550 for an unknown address. That's only in the server's log, so no counselor knows to phone them. The other five refusals were sent five minutes later.
- **Changing one's time sends no mail.** So the last mail that a member has gives a time that's no longer theirs.
