# Enough Names for a Visit

A union benefits office's job site sign-up. A counselor proposes visits, each with a minimum turnout and a limit on appointments. Members put their names down for every visit that they could make. The first to reach its minimum is confirmed, everyone on it gets a time and an email, and their names come off the rest. Counselors can hand visits to each other, and get their confirmed rounds to print, and a history of which visits drew people and who came.

On the day, members can still take any free time that hasn't begun. From a sheet's rows, a counselor books a member or a guest, marks each time Seen or Missed, and clears a mark that was a mistake. **A guest's name isn't matched against members or other guests.** So someone who is booked as a guest can also hold a member's appointment, or another time as a guest.

    ADMIN_EMAIL=you@example.com ADMIN_PASSWORD=a-long-password stet run --watch

Open http://127.0.0.1:8081, sign in as that admin, and propose a visit. In another browser, create a member's account with the code that's printed in place of a mail. The admin invites counselors on the People screen. It needs Node 22.15 or later.

NOTES.md has the rules and the open questions. The server is in src/, where plan.stet, booking.stet and confirming.stet are the heart of it, entry.stet, walk_ups.stet and marking.stet run the day, and rules.stet, valid_state.stet and access.stet guard it. The page is in site/src/. To check a change, run `stet prove --thorough` and `stet test --thorough --scripts`, which needs Chromium.

## What's proved, and what's tested
**No member can hold two appointments, or an appointment and other choices.** A member has one saved row, which is either their choices or one appointment, so there's no way to write it.

**Proved for every mutation and job,** taking Stet's store and sign-in on trust:
- A visit is confirmed in the change that brings it to its minimum, whether that's a sign-up or an edit, and never with fewer. No name is left waiting on one that's confirmed or closed.
- An appointment is only held at a confirmed visit, and is never swapped for one at another. Each appointment, guest and marked time is at one of that visit's times, and no time is given twice, so no visit is over its limit.
- A confirmed visit stays on until it ends, unless a counselor cancels it. One that's gathering names stays open until it starts, unless it's confirmed or a counselor cancels it. A closed visit stays closed.
- Only you can put your name down, and only as a current member and before the visit starts. You never take or move to a time that has begun.
- Only a counselor can book you at a visit that you didn't choose, and only at a confirmed one, into a time that hasn't ended. The same goes for booking a guest. A counselor can also give a current member their own marked time back while the visit is live, even if that time has ended. Only a counselor removes a guest, and only an unmarked one while the visit is live.
- Only a counselor marks a time, and the mark is of whoever has it. Only a counselor clears one. It's never made, switched or cleared before that time begins, once the visit is canceled, or from 168 hours after the visit ends. Switching or clearing leaves the same person at that time, and clearing a member's mark at a live visit makes it their appointment.
- Only you can change your time. Nobody else can end your appointment, unless it's marked, that visit is canceled or over, or you're no longer a member. In that last case, only a counselor or the server's start can.
- Nobody else can take your name off, unless you get an appointment, that visit is canceled or lapses, or you're no longer a member. Again, only a counselor or the server's start can then.
- Only a counselor proposes, edits or hands over a visit. It begins in its proposer's name, and only changes hands while it's live. Its place and time are fixed while it has a name or is confirmed. One counselor's visits that haven't closed never overlap.
- A live visit is only ever given to a current counselor, whether by a proposal or a handover.
- A closed visit has a record of its count, and of who had each time. That's true at the close, and only its marks change afterwards.
- An update is saved for each member who gets an appointment (unless it's given back by clearing a mark), loses a place to a cancellation or a lapse, or is booked at a visit whose directions change. If a counselor booked them, it records which, and is exempt from the cap on mail. Later news doesn't replace unread news of a booking that still stands.
- An update is saved for a counselor when their visit is confirmed, or someone else cancels it. One is saved for both counselors at a handover, except for whoever made it, or one who is booked there as a member.
- An update only goes to someone on that visit, or its old or new counselor. Its kind of news is true for as long as it's kept, and while it's true nobody else can remove it, though later news may replace it.
- Only you can change your profile, and only you or a counselor can set your name.

Those rules go by who makes a change, and not by what they asked for. So it's proved separately that saving a profile or dismissing an update costs you no place and changes no visit, that disabling someone or changing their role changes no visit, that an edit cancels nothing, that a cancellation changes no other visit, and that no proposal, edit or cancellation hands a visit over. None of those, nor a handover or a member's booking by a counselor, changes a guest or a mark. Booking, marking and clearing change no visit. Booking a member changes nobody else's place, a guest's booking or removal changes no member's, and a mark ends just the appointment at that time. Clearing leaves that visit's count of booked times as it was, costs nobody an appointment, changes nobody else's place or mark, and saves no update. Once the visit is over, it changes nobody's place at all. A handover changes that visit's counselor, and no other part of any visit, and nobody's place. A new mutation isn't covered in that way until it has such a claim.

**Nobody is disabled or made a member while they have a live visit.** That's proved of the two mutations that do it, and the compiler checks that no other code disables, deletes or demotes an account. The one exception is an invitation, which sets a role, and it's only tested that one is refused for someone who has already accepted.

The proofs start from an empty store. Rows that another release saved aren't covered, but a start tests their counts, times, guests' and marks' times, overlaps, outcomes and updates.

**Proved to be accepted,** since a server that refused everything would keep those rules. These are about the functions that the mutations call. The mutations' own refusals, such as of a screen that's out of date, are only tested, except for a handover's.
- A member with no appointment can put their name on any visit that's gathering names and hasn't started. At a confirmed one, they get the earliest free time that hasn't begun, and are only refused if there's none. Confirming gives everyone on the visit an appointment there.
- A member can move to any free time that hasn't begun.
- A counselor can book a guest, or a current member who has accepted any invitation and has no appointment, into any free time that hasn't ended at a confirmed visit. They can remove an unmarked guest while it's live, and mark any booked time from when it begins until marking stops.
- A counselor can clear any mark for as long as it could be switched, and never a time that has none. The one exception is at a live visit, for a member who has another appointment by then, or is no longer a member.
- A member can always give up an appointment, which frees that time and leaves the visit on. They can take their name off any visit at which they aren't booked, which leaves their other choices.
- A counselor can lower the minimum of a visit that's gathering names and hasn't started.
- A handover is accepted just if the visit is live, the person is a current counselor, and it overlaps none of their visits that haven't closed.
- The cap on mail only holds back news of a booking that the member's own change made, and only once 10 mails have been counted in the last 24 hours. Counting each as it's sent is only tested.

**Proved of what's shown:**
- The count that's sent for a visit is exactly its names while it's gathering them, and its booked times once it's confirmed, including guests and marked times. The places left at a confirmed visit are exactly its free times that haven't begun. Turning those into "Needs 2 more names" or "3 places left" is only tested.
- What a member is sent about a visit, alone or in the list, depends on other people only by its count and its places left, so it has no guest's name and no mark. That includes a refusal, and a visit that has closed. It doesn't cover the other queries, the mutations' replies, which visits are listed and in what order, or how long a reply takes.
- The marks that a member is sent for a visit are all of their own there, and no others.
- The sheet of a confirmed visit has the name of every member with an appointment, at their time. Any visit's sheet has each guest and each mark at its time. The names on those rows, a closed visit's unmarked members, which buttons a row gets, picking the visits for the rounds, and drawing them, are only tested.
- Just two functions can read a saved profile. One gives you your own, and the other gives a counselor that of a member who has an unmarked appointment at the very time in question. What's done with it afterwards is only tested.

**Checked on every change, and not proved:** that someone who is disabled or made a counselor is left on no visit. That check wouldn't notice a job that changed an account, so package.stet forbids the permission that one would need. Each start takes off any such name that's in the saved rows, and is proved to leave every current member's place as it is.

**Only tested:** that nothing else gives away who signed up, withdrew or was at a closed visit, a guest's name, or another member's marks, updates, profile or address. Those tests compare what an outsider is sent in two runs that differ in a secret, and read a member's mail word for word. Also who counts as a current member, races, crashes, lost replies, the order of times at a confirmation, the other choices that an update lists, working out when a visit starts, which time zones are offered and refused, closing a visit on time, which visits a refusal names or are marked as needing a counselor, sending mail (who gets it, what it says, that it isn't doubled, its order, and that it keeps to the cap), which updates are shown, finding a member, counting the visits that a booking or a clearing would take them off, the history's counts of marks, which free times are counted as open or called unused, and everything on the page.

## Page parts
The page uses Stet's look, data_table, dialog, toasts, menus, tabs, combobox, avatar and icons. The board has no tabs, so that a member sees all the visits together. It leaves out relative_time, since people plan around a visit's date and not "in 3 days". A handover's list of counselors is a plain select, since an office has too few to need combobox's search.

## Putting it online
Stet's pages are experimental, and `stet doc KNOWN.pages` lists their known bugs.

For a hosting service, run `stet release --verify --target x86_64-linux-gnu` and then `stet deploy docker`, which adds a Dockerfile and out/backup. Ship everything in out/, and give it these settings. `stet doc DEPLOY BACKUPS` has the rest.
- HOST=0.0.0.0 serves other machines, and PORT is 8080 by default. HOSTS lists the names that people call it by, separated by commas, such as visits.example.org. The server refuses any other, apart from an address or a local name such as localhost.
- STET_BEHIND_PROXY=https says that a proxy in front of it handles TLS. With no proxy, as on a local network, set it to `none`. Passwords and cookies then travel unencrypted.
- DATA is the folder that it saves in, which has to be on a disk that lasts. After the first start, set DATA_THERE=1, so that it won't start empty if that disk is missing. Back it up with `out/backup --from FOLDER --to NEW_FOLDER`, and never with cp.
- ADMIN_EMAIL and ADMIN_PASSWORD add an admin. Use an address that's yours, since its mail can reset the password. If no admin can sign in, a new address adds another. Any admin can demote or disable the others.
- SMTP is the mail relay's HOST:PORT, and SMTP_LOGIN is user:password@HOST if it needs a login. MAIL_FROM is the sender's address, and SITE_URL is where a mail's links lead. Without these the server starts, but nobody can join or be mailed. SMTP=log prints the mail instead.
