# Notes

## Open questions about the spec
- **Should a saved visit that needs a counselor go on taking names?** It does, and can be confirmed, since the ticket only asks for the mark. So its members could still wait for nobody, if no counselor acts on the mark. Only data that an earlier release saved can have such a visit.

## Rules that always hold

### Who may see and do what
- A **visitor** can join and sign in, and sees nothing else.
- A **member** sees every visit, how many names it has, and their own choices, appointment and updates. Of other members they see only counts.
- A **counselor** proposes, edits, hands over and cancels visits, sees whose names are on each, and invites and disables members. Counselors can't put their own names down.
- An **admin** is a counselor who also gives out roles.
- A member's phone number and what they'd like to talk about are shown only to them, and to counselors while that member has an appointment.

### Names and appointments
- Nobody holds two appointments at one time, even if two visits reach their minimum at the same moment.
- Nobody who has an appointment has their name down anywhere else.
- A visit is confirmed as soon as it has its minimum, and never with fewer.
- When a visit is confirmed, everyone whose name was on it gets an appointment there.
- Only you can put your name down, and you only get an appointment at a visit that you chose.
- Only a current member's name counts toward a minimum or holds a time. That goes for a sign-up that's still on its way when they're disabled or made a counselor.
- You keep your place. Nobody else can take your name off, or move or end your appointment, except that a counselor can cancel that visit or end your membership.
- Only a counselor, or the server as it starts, can take a former member off a visit that's still on.
- No visit has more appointments than its limit. Each is at one of the visit's times, and no two people have the same time.
- A confirmed visit stays on, however many people withdraw. Only a counselor can call it off.
- Nobody signs up for a visit that has started.

### Visits
A visit is **live** while it's gathering names or confirmed, and isn't over. A **current counselor** is a counselor or an admin who has accepted their invitation and isn't disabled.
- Only a counselor proposes, edits or hands over a visit.
- No change leaves a live visit without a current counselor, even if a proposal or a handover arrives just as they're disabled.
- A handover costs nobody their place, and never gives a counselor two visits at once.
- A visit's place and time don't change while anyone's name is on it.
- One counselor's visits can't overlap, even as proposals, since both might be confirmed.
- A visit that's canceled or over stays that way, and so does the record of who was on it.

### Updates and mail
- Everyone on a visit gets an update when it's confirmed, is canceled or lapses.
- A counselor gets an update when someone else cancels their visit, hands it away or hands them one.
- Each member with an appointment gets an update when its directions change, and unread news of their booking isn't lost by it.
- Nobody misses the mail about a cancellation, new directions, or a booking that someone else's action gave them, because of the cap on mail.
- An update is only kept while it's true, and nobody else can dismiss it.

## Other rules that a user would notice
- Anyone who can confirm an email address may join, and counts toward a minimum. If `anyone_may_join` in share/joining.stet is false, counselors invite everyone instead.
- Lowering a minimum to the names that are down confirms the visit, just as a sign-up would.
- Appointments run back to back from the visit's start. When it's confirmed, times go in the order that names were put down. A latecomer gets the earliest free time.
- A member can move to any free time until the visit starts. So they can tell which times are taken, but not by whom.
- A confirmed visit takes more people up to its limit. There's no waiting list.
- A member holds their appointment until the whole visit is over, and has to give it up before choosing another visit. Once it's over, they may put their name down again.
- Names don't go back on their other choices when an appointment is given up or canceled.
- An appointment that's given up before its visit is over leaves the history and its count, even if its own time has passed.
- Taking a name off a visit that has just been confirmed is refused, so that nobody loses an appointment that they haven't seen.
- A visit that's short of names when it would have started lapses.
- Times are shown as the job site's clocks show them, whatever the reader's device is set to. An appointment that falls after midnight is shown with its own day.
- EST and MST ignore summer time, so they aren't offered, and are refused for a visit that's proposed or moved. Any change to its place, time or minutes each is a move. A visit that's saved in one keeps its zone and times, but a proposal that's copied from it starts with no zone. Typing EST, CST, MST or PST offers America/New_York, America/Chicago, America/Denver or America/Los_Angeles first.
- A visit is at most a year ahead and 12 hours long, with up to 100 appointments of 5 to 120 minutes.
- Any counselor can edit or cancel any visit. They can hand a live one, even if it's under way, to any current counselor, themselves included, unless it overlaps one of that person's. The board, the rounds, later mail and the history then follow the new counselor. Members aren't told. Handing a visit to the counselor who has it changes nothing.
- Disabling someone, or making them a member, is refused while they have a live visit, and the refusal names those visits.
- A saved live visit whose counselor has left shows "Needs a counselor" to counselors, until it's handed over or closes, or that counselor is back.
- A visit can't be edited once it has started. A confirmed visit's minimum is fixed, and a limit can't be lowered past anyone's place.
- A member who is disabled or made a counselor comes off every visit, and isn't told.
- Members are emailed when they get an appointment, when its directions change, and when a visit that they're on is canceled. Those whose names are only down aren't told of new directions. A counselor is emailed when their visit is confirmed, and when someone else cancels it or hands it to them or from them. A lapse is only shown on the page. Mail that's still waiting isn't sent once its news has been dismissed or is out of date, which later news of that visit makes it. The mail about new directions says all that a booking's does, so nothing is lost if it takes that one's place. A person is sent one mail at a time, so a cancellation doesn't overtake its booking.
- A member is sent at most 10 mails in any 24 hours for appointments that their own sign-up gave them on the spot, including a sign-up that confirms the visit. Past that, the booking stands and its mail is dropped. Only mail that was sent counts, and the count starts again at a restart.
- A disabled account gets no mail about visits, and a counselor who has been demoted gets no news of their rounds.
- Counselors can see who was booked at a past visit, but not those members' profiles.
