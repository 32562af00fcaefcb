# Notes

## Open questions about the spec
- **Does "never holds two confirmed appointments" mean for life?** We took it to mean at one time. Once a member's visit is over, they may put their name down again.
- **Who counts as a union member?** Anyone who can confirm an email address may join, and counts toward a minimum. Counselors see the names and can disable an account. To have counselors invite everyone instead, set `anyone_may_join` to false in share/joining.stet.
- **May a counselor lower a minimum to the names already down?** We allow it, and the visit is then confirmed just as a sign-up would have confirmed it.
- **Do names go back on their other choices if an appointment is given up or canceled?** No. The member may no longer be free then, so they choose again.
- **Who goes to a visit whose counselor has left?** It stays in their name, and can still be confirmed. No counselor is then told, and it can't be handed over, so members could wait for nobody unless someone reads the rounds. The alternatives are to refuse to disable or demote a counselor who has visits, or to let another take them over.
- **Should a counselor be told when a colleague cancels their visit?** They aren't, so one who has the mail or the printout could still go. They could be sent the cancellation too.
- **Should members be told when the directions change?** The page has the new ones, but their mail has the old gate, and no other is sent.
- **Should an appointment stay on the record once its time has come?** A member who has been seen can still give theirs up until the whole visit is over, as they must in order to choose another. They then drop out of its history and its count.
- **Should one member's mail be limited?** Each booking sends one, so a script that books and gives up can have thousands sent to its own address in a minute, and use up the relay's allowance for everyone. A counselor can disable that account. A daily cap would stop it, but could hold back a real booking's mail.

## Rules that always hold

### Who may see and do what
- A **visitor** can join and sign in, and sees nothing else.
- A **member** sees every visit, how many names it has, and their own choices, appointment and updates. Of other members they see only counts.
- A **counselor** proposes, edits and cancels visits, sees whose names are on each, and invites and disables members. Counselors can't put their own names down.
- An **admin** is a counselor who also gives out roles.
- A member's phone number and what they'd like to talk about are shown only to them, and to counselors while that member has an appointment.

### Names and appointments
- Nobody holds two appointments, even if two visits reach their minimum at the same moment.
- Nobody who has an appointment has their name down anywhere else.
- A visit is confirmed as soon as it has its minimum, and never with fewer.
- When a visit is confirmed, everyone whose name was on it gets an appointment there.
- Only you can put your name down, and you only get an appointment at a visit that you chose.
- Only a current member's name counts toward a minimum or holds a time. That goes for a sign-up that's still on its way when they're disabled or made a counselor.
- You keep your place. Nobody else can take your name off, or move or end your appointment, except that a counselor can cancel that visit or end your membership.
- No visit has more appointments than its limit. Each is at one of the visit's times, and no two people have the same time.
- A confirmed visit stays on, however many people withdraw. Only a counselor can call it off.
- Nobody signs up for a visit that has started.

### Visits
- Only a counselor proposes or edits a visit.
- A visit's place and time don't change while anyone's name is on it.
- One counselor's visits can't overlap, even as proposals, since both might be confirmed.
- A visit that's canceled or over stays that way, and so does the record of who was on it.

### Updates
- Everyone on a visit gets an update when it's confirmed, is canceled or lapses.
- An update is only kept while it's true, and nobody else can dismiss it.

## Other rules that a user would notice
- Appointments run back to back from the visit's start. When it's confirmed, times go in the order that names were put down. A latecomer gets the earliest free time.
- A member can move to any free time until the visit starts. So they can tell which times are taken, but not by whom.
- A confirmed visit takes more people up to its limit. There's no waiting list.
- A member holds their appointment until the whole visit is over, and has to give it up before choosing another visit.
- Taking a name off a visit that has just been confirmed is refused, so that nobody loses an appointment that they haven't seen.
- A visit that's short of names when it would have started lapses.
- Times are shown as the job site's clocks show them, whatever the reader's device is set to. An appointment that falls after midnight is shown with its own day.
- A visit is at most a year ahead and 12 hours long, with up to 100 appointments of 5 to 120 minutes.
- Any counselor can edit or cancel any visit. It stays in the name of whoever proposed it, even if they leave.
- A visit can't be edited once it has started. A confirmed visit's minimum is fixed, and a limit can't be lowered past anyone's place.
- A member who is disabled or made a counselor comes off every visit, and isn't told.
- Members are emailed when they get an appointment, and when a visit that they're on is canceled. A counselor is emailed when their visit is confirmed. A lapse is only shown on the page. Mail that's still waiting isn't sent once its news has been dismissed or is out of date. A person is sent one mail at a time, so a cancellation doesn't overtake its booking.
- A disabled account gets no mail about visits, and a counselor who has been demoted isn't told that their visit is confirmed.
- Counselors can see who was booked at a past visit, but not those members' profiles.
