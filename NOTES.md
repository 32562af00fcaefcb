# Notes

## Open questions about the spec
- **Should a member still be told which visits they came off, if their time is marked before they've read of it?** A mark takes away unread news of that appointment, and its mail if that's still waiting, since a member gets no news of a marked time. That can happen to a walk-up who is booked and marked Seen at once. Their board still shows that their name is down nowhere.

## Rules that always hold

### Who may see and do what
- A **visitor** can join and sign in, and sees nothing else.
- A **member** sees every visit, how many names it has, and their own choices, appointment, marks and updates. Of other people they see only counts, and never a guest's name or anyone else's mark.
- A **counselor** proposes, edits, hands over and cancels visits, sees whose names are on each, books members and guests, marks who came, clears marks, and invites and disables members. Counselors can't put their own names down.
- An **admin** is a counselor who also gives out roles.
- A member's phone number and what they'd like to talk about are shown only to them, and to counselors on the row of the appointment that they hold. A marked row doesn't show them.

### Names and appointments
A time **begins** at its own start, and **ends** its minutes later. It's **booked** if a member's appointment, a guest or a mark has it, and otherwise **free**.
- No member holds two appointments, even if two visits reach their minimum at the same moment, or a counselor's booking or clearing meets a sign-up, a move or a confirmation.
- Nobody who has an appointment has their name down anywhere else.
- A visit is confirmed as soon as it has its minimum, and never with fewer.
- When a visit is confirmed, everyone whose name was on it gets an appointment there.
- Only you can put your name on a visit that's gathering them. You only get an appointment at a visit that you chose, or that a counselor books you into, or back again when your mark is cleared.
- Only a current member's name counts toward a minimum or holds a time. That goes for a sign-up that's still on its way when they're disabled or made a counselor.
- You keep your place. Nobody else can take your name off, or move or end your appointment, except that a counselor can cancel that visit, mark your time or end your membership. Your names come off when you get an appointment, whoever books it or gives it back.
- Only a counselor, or the server as it starts, can take a former member off a visit that's still on.
- No visit has more booked times than its limit. Each is one of the visit's times, and no time is given twice.
- A confirmed visit stays on, however many people withdraw. Only a counselor can call it off.
- No name goes down for a visit that has started, and a member never takes or moves to a time that has begun.
- A counselor only books a free time that hasn't ended, at a live confirmed visit.

### Guests and marks
- Only a counselor books or removes a guest, and only while the visit is live. A marked guest can't be removed.
- Only a counselor marks a time, and only a booked one that has begun. Marking stops 168 hours after the visit ends, or when it's canceled. Nothing is marked automatically.
- A mark can be switched or cleared. Whoever is marked stays on that visit's record at that time, even if they're disabled or the visit is canceled.
- A mark ends that appointment and no other. The time stays booked.
- Only a counselor clears a mark, and only while it could be switched.
- Clearing leaves the same name at that time, and doesn't change how many times that visit has booked. While the visit is live, the time is that person's unmarked appointment again, like any other. Once it's over, only its record changes.

### Visits
A visit is **live** while it's gathering names or confirmed, and isn't over. A **current counselor** is a counselor or an admin who has accepted their invitation and isn't disabled.
- Only a counselor proposes, edits or hands over a visit.
- No change leaves a live visit without a current counselor, even if a proposal or a handover arrives just as they're disabled.
- A handover costs nobody their place, and never gives a counselor two visits at once.
- A visit's place and time don't change while anyone's name is on it.
- One counselor's visits can't overlap, even as proposals, since both might be confirmed.
- A visit that's canceled or over stays that way, and so does the record of who was on it. Only its marks can change.

### Times
- Every page gives the day and the hour that the mail gives, whatever clock rules the reader's device has.
- No two times of a visit read alike. One that the site's clocks show twice has a label that says which, wherever it's shown, printed or mailed. No other time has one.

### Updates and mail
- Everyone on a visit gets an update when it's confirmed, is canceled or lapses.
- A member who comes off visits by getting an appointment is told which, however they get it. The update gives each one's site, day and starting time as they were then. One that an earlier release saved gives just the sites, as they are now.
- A member whom a counselor books gets an update that names that counselor.
- A member gets no news of an appointment while it's marked. Marking sends no update and no mail. Nor does clearing, unless it takes the member off other visits. They then get both, which give their appointment and name those visits.
- A counselor gets an update when someone else cancels their visit, hands it away or hands them one.
- A counselor gets one update and one mail whenever someone else's edit changes their visit, even if it also confirms it. Both say that it's theirs and whether it's confirmed, and give its site, day, hours, address and directions as they are by then. So they may replace unread news of that visit. A later confirmation is added to unread news of an edit, and doesn't replace it.
- Each member with an appointment gets an update when its directions change, and unread news of their booking isn't lost by it.
- Nobody misses the mail about a cancellation, new directions, a clearing, or a booking that someone else's action gave them, because of the cap on mail.
- An update is only kept while it's true, and nobody else can dismiss it.

## Other rules that a user would notice
- A second tap or click within a second of the last, and within 22 pixels of it, does nothing, on any screen. That goes for a third one too, until they pause. Fields and a table's sorting and paging still take it, and scrolling or typing in between makes it a new tap.
- Anyone who can confirm an email address may join, and counts toward a minimum. If `anyone_may_join` in share/joining.stet is false, counselors invite everyone instead.
- Lowering a minimum to the names that are down confirms the visit, just as a sign-up would.
- Appointments run back to back from the visit's start. When it's confirmed, times go in the order that names were put down. A latecomer gets the earliest free time that hasn't begun, even while the visit is under way, and is refused if there's none. The board offers just those places.
- A member can move to any free time that hasn't begun, even if their own has passed. So they can tell which of those times are taken, but not by whom.
- A counselor finds a member by part of a name or an address, among the first 8 matches with any exact one first, and is told how many other visits they'll come off. If that number has changed by the time they press, they're asked again. A member who already has an appointment is refused, and the refusal names that visit.
- Someone who is invited and hasn't accepted can only be booked as a guest. A counselor's booking shows the member's phone and topic, as any appointment does.
- A guest has a name of up to 80 characters that isn't blank, and gets no mail, even of a cancellation.
- Marking a row, clearing it or removing its guest is refused if someone else has that time by then.
- While the visit is live, clearing a member's mark is refused, with the reason, if they have another appointment by then or are no longer a member. It can be cleared once the visit is over.
- Clearing a time that has no mark is refused. A cleared time can be marked again. Unread news that the mark took away doesn't come back.
- If clearing would take a member off other visits, the counselor is asked first, and told how many and that the member will be told. It's refused if by then it would take them off a different number, other than none.
- "Open times" in the rounds counts the free times that haven't ended. The row of a free time says "Unused" once it has ended, and "Open" until then, even at a canceled visit.
- A member sees their marks on that visit's page, and on the board while it's there.
- The history gives booked, seen, missed and unmarked times for held visits only. A canceled visit's marks are on its page.
- A confirmed visit takes more people up to its limit. There's no waiting list.
- A member holds their appointment until it's marked or the whole visit is over, and has to give it up before choosing another visit. After that they may sign up again at once, even at the same visit.
- Names don't go back on their other choices when an appointment is given up or canceled.
- An unmarked appointment that's given up before its visit is over leaves the history and its count, even if its own time has passed.
- Taking a name off a visit that has just been confirmed is refused, so that nobody loses an appointment that they haven't seen.
- A visit that's short of names when it would have started lapses.
- Times are shown as the job site's clocks show them, whatever the reader's device is set to. An appointment that falls after midnight is shown with its own day.
- A repeated time's label is the zone's own, such as CDT or CST. If the zone has no such names, it's the offset, such as UTC-03:00. A visit that's proposed for a repeated time starts at the first of the two.
- The form's preview gives the hours that the board will. Until it has a date and a zone that has that time, it assumes that the clocks don't change.
- EST and MST ignore summer time, so they aren't offered, and are refused for a visit that's proposed or moved. Any change to its place, time or minutes each is a move. A visit that's saved in one keeps its zone and times, but a proposal that's copied from it starts with no zone. Typing EST, CST, MST or PST offers America/New_York, America/Chicago, America/Denver or America/Los_Angeles first.
- A visit is at most a year ahead and 12 hours long, with up to 100 appointments of 5 to 120 minutes.
- Any counselor can edit or cancel any visit. They can hand a live one, even if it's under way, to any current counselor, themselves included, unless it overlaps one of that person's. The board, the rounds, later mail and the history then follow the new counselor. Members aren't told. Handing a visit to the counselor who has it changes nothing.
- Disabling someone, or making them a member, is refused while they have a live visit, and the refusal names those visits.
- A saved live visit whose counselor has left shows "Needs a counselor" to counselors, until it's handed over or closes, or that counselor is back. It goes on taking names.
- A visit can't be edited once it has started. A confirmed visit's minimum is fixed, and a limit can't be lowered past anyone's place, a guest's included.
- The edit form keeps what was typed while names come and go. While a name or a confirmation rules out a new place, time or minimum, the form names those changes, and saving keeps just the rest. It also says when a new limit is too low, and that one has to be raised before anything is saved.
- A member who is disabled or made a counselor comes off every visit, apart from their marked times, and isn't told.
- Members are emailed when they get an appointment, when its directions change, and when a visit that they're on is canceled. Those whose names are only down aren't told of new directions. A counselor is emailed when their visit is confirmed, and when someone else edits it, cancels it or hands it to them or from them. Their own edit is only news if it confirms the visit, and a save that changes nothing is never news. A lapse is only shown on the page. Mail that's still waiting isn't sent once its news has been dismissed or is out of date, which later news of that visit makes it. The mail about new directions says all that a booking's does, including which counselor booked it while that news is unread, so nothing is lost if it takes that one's place. A person is sent one mail at a time, so a cancellation doesn't overtake its booking.
- A member is sent at most 10 mails in any 24 hours for appointments that their own sign-up gave them on the spot, including a sign-up that confirms the visit. Past that, the booking stands and its mail is dropped. Only mail that was sent counts, and the count starts again at a restart.
- A disabled account gets no mail about visits, and a counselor who has been demoted gets no news of their rounds.
- Counselors can see who was booked at a past visit, but not those members' profiles.
