# Notes

There are no open questions about the spec. README.md explains the words that are used here, such as *live* and *update*.

## Rules that always hold

### Who may see and do what
- A **visitor** can join and sign in, and sees nothing else.
- A **member** sees every visit, how many names it has, and their own choices, appointment, marks and updates. Of other people they see only counts, and never a guest's name or anyone else's mark.
- A **counselor** sees whose names are on each visit, and invites and disables members. Only a counselor proposes, edits, hands over or cancels a visit, books someone else, removes a guest, or makes or clears a mark. Counselors can't put their own names down.
- An **admin** is a counselor who also gives out roles.
- A member's phone number and what they'd like to talk about are shown only to them, and to counselors on the row of the appointment that they hold. A marked row or a past visit shows just their name.

### Names and appointments
- No member holds two appointments, or an appointment and a name that's down elsewhere, whatever sign-ups, moves, confirmations, bookings and clearings arrive at the same moment.
- A visit is confirmed as soon as it has its minimum, and never with fewer. Everyone whose name was on it then gets an appointment there.
- Only you can put your name down. You only get an appointment at a visit that you chose, or that a counselor books you into, or back again when your mark is cleared.
- You keep your place. Nobody else can take your name off, or move or end your appointment, except that a counselor can cancel that visit, mark your time or end your membership.
- Only a current member's name counts toward a minimum or holds an appointment, even if their sign-up is on its way when they're disabled or made a counselor. Only a counselor, or the server as it starts, takes a former member off a visit that's still on.
- Every booked time is one of its visit's times, and none is given twice, so no visit is over its limit.
- No name goes down for a visit that has started, and a member never takes or moves to a time that has begun. A counselor only books a free time that hasn't ended, at a live confirmed visit.

### Guests and marks
- A guest is only removed while they're unmarked and the visit is live.
- Only a booked time that has begun is marked, and never automatically. A mark can be made, switched or cleared until 168 hours after the visit ends, unless it's canceled.
- A mark ends that appointment and no other. Whoever is marked keeps that time on the visit's record, even if they're disabled or the visit is canceled.
- Clearing leaves the same name at that time, and as many times booked. While the visit is live, the time is that person's appointment again. Once it's over, only its record changes.

### Visits
- A confirmed visit stays on, however many people withdraw, unless a counselor cancels it.
- No change leaves a live visit without a current counselor, even if a proposal or a handover arrives just as they're disabled.
- One counselor's visits never overlap, even as proposals or after a handover, since both might be confirmed.
- A handover costs nobody their place.
- A visit's place and time don't change while anyone's name is on it, or once it's confirmed.
- A visit that has closed stays that way, and so does the record of who was on it. Only its marks can change.

### Times
- Every page and every mail gives the day and the hour on the job site's clocks, whatever the reader's device is set to and whatever clock rules it has.
- No two times of a visit read alike. One that the site's clocks show twice has a label that says which, wherever it's shown, printed or mailed. No other time has one.

### Updates and mail
- Everyone on a visit gets an update when it's confirmed, is canceled or lapses. One who is booked by a counselor gets an update that names that counselor.
- A member who comes off visits by getting an appointment is told which, however they get it. The update gives each one's site, day and starting time as they were then. One that an earlier release saved gives just the sites, as they are now.
- Each member with an appointment gets an update when its directions change, which keeps all that an unread update said of their booking.
- A member hears nothing of an appointment while it's marked. A mark takes away its unread update and any mail of it that's waiting, and clearing doesn't bring those back. So a walk-up who is booked and marked at once may never read which visits they came off.
- Clearing only sends an update and a mail if it takes the member off other visits. Both then give their appointment and name those visits.
- A counselor gets an update when someone else cancels their visit, hands it away or hands them one.
- A counselor gets one update and one mail whenever someone else's edit changes their visit, even if it also confirms it. Both say that it's theirs and whether it's confirmed, and give its site, day, hours, address and directions as they are by then. So they may replace an unread update about that visit. A later confirmation is added to an unread update about an edit, and doesn't replace it.
- The cap on mail never costs anyone the mail about a cancellation, new directions, a clearing, or a booking that someone else's action gave them.
- An update is only kept while it's true, and nobody else can dismiss it.

## Other rules that a user would notice

### Signing up
- Anyone who can confirm an email address may join, and counts toward a minimum. If `anyone_may_join` in share/joining.stet is false, counselors invite everyone instead.
- Appointments run back to back from the visit's start. When it's confirmed, times go in the order that names were put down. There's no waiting list.
- A member can move even if their own time has passed. They can tell which of the times to come are taken, but not by whom.
- A member holds their appointment until it's marked, they give it up or the whole visit is over. They may then sign up again at once, even at the same visit, but their name doesn't go back on their other choices.
- Taking a name off a visit that has just been confirmed is refused, so that nobody loses an appointment that they haven't seen.
- A member who is disabled or made a counselor isn't told that they've come off their visits.

### The sheet
- A counselor finds a member by part of a name or an address, among the first 8 matches with any exact one first. Someone who hasn't accepted their invitation can only be booked as a guest. Booking a member who has an appointment is refused, and the refusal names that visit.
- Before booking a member, or a clearing that would take them off other visits, the counselor is told how many they'll come off, and that they'll be told. If that number has changed by the time they press, it's refused until they press again, unless a clearing now takes them off none.
- Marking a row, clearing it or removing its guest is refused if someone else has that time by then.
- A guest has a name of up to 80 characters that isn't blank, and gets no mail, even of a cancellation.
- "Open times" in the rounds counts the free times that haven't ended. The row of a free time says "Unused" once it has ended, and "Open" until then, even at a canceled visit.
- A member sees their marks on that visit's page, and on the board while it's there.
- The history gives booked, seen, missed and unmarked times for held visits only, and a canceled visit's marks are on its page. An unmarked appointment that's given up before its visit is over isn't in the history, even if its own time had passed.

### Proposing, editing and handing over
- A visit is at most a year ahead and 12 hours long, with up to 100 appointments of 5 to 120 minutes.
- Any counselor can edit, cancel or hand over any visit, and may hand it to themselves. The board, the rounds, later mail and the history then follow the new counselor, and members aren't told. Handing a visit to the counselor who has it changes nothing.
- A visit can't be edited once it has started. A confirmed visit's minimum is fixed, and a limit can't be lowered past anyone's place, a guest's included.
- The edit form keeps what was typed while names come and go. While a name or a confirmation rules out a new place, time or minimum, the form names those changes, and saving keeps just the rest. It also says when a new limit is too low, and that one has to be raised before anything is saved.
- The refusal to disable or demote someone who has live visits names those visits. A saved live visit whose counselor has left still takes names, and shows "Needs a counselor" to counselors until it's handed over or closes, or that counselor is back.

### Hours and time zones
- An appointment that falls after midnight is shown with its own day.
- A repeated time's label is the zone's own, such as CDT or CST. If the zone has no such names, it's the offset, such as UTC-03:00. A visit that's proposed for a repeated time starts at the first of the two.
- The form's preview gives the hours that the board will. Until it has a date and a zone that has that time, it assumes that the clocks don't change.
- EST and MST ignore summer time, so they aren't offered, and are refused for a visit that's proposed or moved. Any change to its place, time or minutes each is a move. A visit that's saved in one keeps its zone and times, but a proposal that's copied from it starts with no zone. Typing EST, CST, MST or PST offers America/New_York, America/Chicago, America/Denver or America/Los_Angeles first.

### Mail
- Members are emailed when they get an appointment, when its directions change, and when a visit that they're on is canceled. Those whose names are only down aren't told of new directions. A lapse is only shown on the page.
- A counselor is emailed each of their updates. A disabled account gets no mail about visits, and a counselor who has been demoted gets no update or mail about their rounds.
- Mail that's still waiting isn't sent once its update has been dismissed or replaced, or is no longer true. The mail about new directions says all that a booking's does, including which counselor booked it while that's unread, so nothing is lost if it takes that one's place.
- A person is sent one mail at a time, so a cancellation doesn't overtake its booking.
- A member is sent at most 10 mails in any 24 hours for appointments that their own sign-up gave them on the spot, including a sign-up that confirms the visit. Past that cap, the booking stands and its mail is dropped. Only mail that was sent counts, and the count starts again at a restart.

### Taps
- A second tap or click within a second of the last, and within 22 pixels of it, does nothing, on any screen. That goes for a third one too, until they pause. Fields and a table's sorting and paging are exceptions, and scrolling or typing in between makes it a new tap.
