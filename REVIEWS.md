# Reviews

## 2027-01-09, of 30948a9
I ran the built server with a mail relay and Chromium 156, and used scenes for what needs a moved clock. I tried a stranger and a member on the counselors' queries, a repeated request, two visits confirmed at once (40 times), two admins disabling each other, and a restart in the middle of a visit. I also tried stale dialogs, repeated taps, a page left open as times begin and end, 596 time zones on three dates each, impossible dates, control characters and emoji in mail, a sheet of 100 times, and 300 visits with 3,000 invited people. Nobody got two appointments, I saw no leak or panic, and nothing was slow.

### Bugs, worst first
Tower is Cara's confirmed visit, where Ann has the first time and Bo the second.

**1. On a phone, a second tap on Missed can mark the next member, or clear the mark.** Open the rounds on a touch screen of 390 by 800, once both times have begun. Tap Missed on Ann's row, and tap the same spot 0.6 seconds later.
- Right: Ann is Missed, and nothing else changes. A mark ends an appointment, and rounds.tests itself says "A second tap on Missed mustn't land on Clear."
- Seen, if Ann's profile has the trade "Ironworker", the phone "555-0100" and the topic "Adding my daughter to the health plan, and what my pension will be if I retire at 62. I also have a question about a bill.": Bo is marked Missed too, with no question.
- Seen, if her profile has only that phone: the second tap is on Clear, and she's left unmarked. Likewise, a second tap on the right of Clear marks her Missed again. Taps 0.3 seconds apart did no harm there, and 0.5 to 0.8 did.

**2. The page and the mail can give an appointment times that are an hour apart.** Propose a visit for 2027-01-20 at 11:00 AM in America/Havana, with a minimum of 1, and have Ann sign up.
- Right: 11:00 AM everywhere. NOTES.md says that times are shown as the job site's clocks show them, whatever the reader's device is set to.
- Seen in Chromium 156: her mail and the counselor's say 11:00 AM, but the board, her ticket and the rounds say 10:00 AM, with no warning.
- In this browser, only Havana (also called Cuba) differed, and only on the January date. I had no older browser to try, but would expect the same on an old phone wherever the clock rules have changed since.

**3. On the night that the clocks go back, two members are told the same time.** Propose a visit for 2027-11-07 at 1:00 AM in America/Chicago, with six times of 20 minutes and a minimum of 4. Ann, Bo, Cy and Di sign up in that order.
- Right: Di can tell that hers is the second 1:00 AM, an hour after Ann's. No time is given twice, and night visits are allowed.
- Seen: both mails say "Your appointment: Sunday, November 7 at 1:00 AM". Di's ticket says just 1:00 AM too, and the sheet has two rows of that. The form said that it "would run from 1:00 AM to 3:00 AM", and the board then says "1:00 AM to 2:00 AM".

**4. An update can say that a member came off a site that they never chose.** Cy's is the only name on Bridge. He takes an appointment at Tower, and leaves the update unread. Cara then changes Bridge's job site to Mill, which is allowed as it has no names.
- Right: "your name came off Bridge". NOTES.md says that an update is only kept while it's true.
- Seen: "You're booked at Tower on Mar 2, so your name came off Mill."

**5. A space after a member's name can hide them from a search for that name.** Invite "Lee ", with the space that a phone's keyboard adds after a word, at an address without "lee" in it. Invite "Ashlee 0" to "Ashlee 7" too, and once all have accepted, search for a member to book by "Lee".
- Right: Lee comes first, as NOTES.md says of an exact match. The space can't be seen.
- Seen: the eight Ashlees, and no Lee.

### For the owner to decide
These follow README.md or NOTES.md, but could hurt someone. I tried each.
- **Clearing can silently cost a member their other choices.** Bo is marked Missed, puts his name down for Mill, and the mark is cleared. He's off Mill with no update or mail, and Mill stays a name short when Di signs up. Should he be told?
- **A wrong mark can't be cleared once the member is booked again,** though the ticket allows Clear for as long as the mark could be switched. Bo is marked Missed by mistake, and Cara books him into the next time. Clear is refused until the visit is over. The history then counts him as two booked times, and if the visit is canceled instead, he stays Missed for good. Should a counselor be able to take back the second booking?
- **A member who is wrongly marked isn't told of a cancellation.** Ann gets no update or mail, and the visit and her mark are gone from her board.
- **A member can erase their own no-show.** Bo gives up his unmarked 11:20 at 12:55, and the record and the history no longer have him.
- **A member can change the name on a closed record.** Eight days after Tower, Bo renames himself Ann, and its sheet has "Ann Seen" and "Ann Missed". Should the record keep the name as it was?
- **One person can hold two times.** ann@example.com and ann+2@example.com are two members, and each got an appointment. So did a guest called Ann, beside the member. While anyone may join, one person with several addresses could also make up a minimum.
- **Disabling a member by mistake loses their appointment.** Enabling them doesn't bring it back, and they get no update or mail, so they may still turn up.
