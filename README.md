# Enough Names for a Visit

This is a web app for a union benefits office whose counselors visit construction sites. It finds out which visits enough members would come to, and gives those members their appointments.

A counselor proposes visits, each with a minimum turnout and a limit on appointments. Members put their names down for every visit that they could make. The first visit to reach its minimum is confirmed. Everyone on it gets a time and an email, and their names come off the rest.

The counselors' *rounds* list the confirmed visits, each with a sheet to print. From a sheet, a counselor books a member or a guest who walks up, marks each time Seen or Missed, and clears a mark that was a mistake. Counselors can also hand visits to each other, and see a history of which visits drew people.

## Try it
You need Stet, and Node 22.15 or later. Start the server from this folder:

    ADMIN_EMAIL=you@example.com ADMIN_PASSWORD=a-long-password stet run

It saves its data in the folder data/, and prints each mail in the terminal instead of sending it.

1. Open http://127.0.0.1:8080, and sign in as `you@example.com` with the password `a-long-password`. You're the admin, who is also a counselor.
2. Press **Propose a visit**. Enter `Tower` as the job site, `1 Tower Road` as the address, any day next week as the date, and 11:00 AM as the first appointment. Enter `America/Chicago` as the time zone and `1` as the minimum turnout, and press **Propose this visit**. The board says that Tower "Needs 1 more name".
3. Open the same address in a private window, and press **Create an account**. Enter `ann@example.com`, the name `Ann` and the password `another-password`, and press **Join**. Enter the code from the mail in the terminal, and press **Join** again.
4. As Ann, press **Put my name down**. Her name brings Tower to its minimum, so the page says "You're booked at Tower for 11:00 AM."
5. Back in the first window, press **Rounds**. Tower is there with "1 of 8 booked", and its sheet has Ann at 11:00 AM.

Press Ctrl-C to stop the server. In a real office, the admin would next invite the other counselors on the People screen.

## The words that it uses
- A visit is *gathering names* until it's confirmed. It *lapses* if it reaches its start short of names. It *closes* when it ends, lapses or is canceled, and it's *live* until then.
- A *time* is one of a visit's appointments in order: its first, its second and so on. It *begins* at its own start, and *ends* its minutes later. It's *booked* if a member, a guest or a mark has it, and otherwise it's *free*.
- A *current* member or counselor is one who has that role and isn't disabled. A current counselor, who may be an admin, has also accepted their invitation.
- An *update* is a message on someone's board, and is what their mail is written from.

## What's proved, and what's only tested
The compiler proves these of the server, whatever requests arrive and in whatever order. [All that's proved](#all-thats-proved) is listed at the end of this page.
- **No member holds two appointments,** or an appointment and other choices. Each account has one saved row, which is either its choices or one appointment.
- **A visit is confirmed as soon as it has its minimum,** and never with fewer. Everyone on it gets an appointment.
- **A confirmed visit stays on** until it ends or a counselor cancels it, however many people withdraw.
- **No time is given twice,** no visit is over its limit, and no counselor has two live visits that overlap.
- **A member keeps their appointment.** Nobody else can move it. Nobody else can end it either, unless it's marked, the visit closes or they stop being a member.
- **A visit's listing tells a member only counts** of the other people on it.

The proofs take Stet's store and sign-in on trust, and start from an empty store. They don't cover rows that another release saved, but the server tests those rows' counts, times, overlaps, records and updates as it starts.

One rule is checked on every change, and isn't proved. It's that someone who is disabled or made a counselor is left with no appointment or choice. That check wouldn't notice a background job that changed an account, so package.stet forbids the permission that one would need. The server also takes off any such name as it starts, which is proved to leave every current member's place alone.

The rest is only tested:
- **The page** is tested, including that a second tap saves nothing more, and that the edit form keeps what was typed or says what won't be saved.
- **The mail** is tested for who gets it, what it says, its order, that it isn't doubled, and how it's counted toward the cap on mail.
- **The hour that people are shown** is tested through every zone's changes of the clocks in three years, and on the form, the pages and the mail for eight zones. Those tests check that all three agree, and that no two times of a visit read alike. The compiler checks that the page calls none of Stet's functions that go by the device's clock rules.
- **The rest of privacy** is tested by comparing what an outsider is sent in two runs that differ in a secret, and by reading a member's mail word for word. That covers who signed up, withdrew or was at a closed visit, a guest's name, and another member's marks, updates, profile and address.
- **Races, crashes and lost replies** are simulated.
- **Scheduling** is tested for accepting a good proposal or cancellation, which time zones are offered and refused, when a visit starts, the order of times at a confirmation, and closing a visit on time.
- **Accounts** are tested for who counts as a current member, finding one, withdrawing an invitation, and which visits a refusal names or are marked as needing a counselor.
- **Lists and figures** are tested. Those are which updates are shown, which visits are in the rounds, the history's counts, which free times are open or unused, and how many visits a booking or a clearing would take a member off.

## Known limits
- A member is an account, so a person with two email addresses can be two members. A guest's name isn't matched against members or other guests, so one person can hold a time as each.
- The invitations that an admin sent still work after that admin is disabled or demoted. Withdraw any that you don't want on the People screen.
- Typing "pacific", "mountain" or "central" as a time zone offers a Canadian zone first. Typing PST, MST or CST offers the US one.
- A stray space in a member's name can hide them from a search. Search by their email address instead.
- With "Only mine" on in the rounds, "Nothing is confirmed yet" is only about your own visits.
- If the mail relay refuses a mail for good, that's only in the server's log, so no counselor is told.
- Changing your own time sends no mail, so your last mail still gives the old time.
- A member who has been marked isn't told if that visit is canceled.
- Enabling a disabled member doesn't bring their appointment back.

## Putting it online
Stet's support for web pages is experimental, so try the app in the browsers that your members use.

Run `stet release`, which proves and tests the program and writes it to out/. Add `--target x86_64-linux-gnu` if the server is that kind of machine and yours isn't. Copy all of out/ to the server, and run out/main there with these environment variables:
- HOST=0.0.0.0 serves other machines, and PORT is 8080 by default. HOSTS lists the names that people call it by, separated by commas, such as visits.example.org. The server refuses any other, apart from an address or a local name such as localhost.
- STET_BEHIND_PROXY=https says that a proxy in front of it handles TLS. With no proxy, as on a local network, set it to `none`. Passwords and cookies then travel unencrypted.
- DATA is the folder that it saves in, which has to be on a disk that lasts. After the first start, set DATA_THERE=1, so that it won't start empty if that disk is missing.
- ADMIN_EMAIL and ADMIN_PASSWORD add an admin. Use an address that's yours, since its mail can reset the password. If no admin can sign in, a new address adds another. Any admin can demote or disable the others.
- SMTP is the mail relay's HOST:PORT, and SMTP_LOGIN is user:password@HOST if it needs a login. MAIL_FROM is the sender's address, and SITE_URL is where a mail's links lead. Without these the server starts, but nobody can join or be mailed. SMTP=log prints the mail instead.

To make a backup, stop the server, copy the whole DATA folder, and start it again. Never copy that folder while the server is running. To restore a backup, stop the server and put the copy in the folder's place. Make one before each upgrade, since an earlier release may refuse data that a later one has saved.

## Changing it
NOTES.md has the rules that the program has to keep, and AGENTS.md says where things are. The server is in src/, and the page is in site/src/. `stet run --watch` serves the app at http://127.0.0.1:8081 and takes each edit as you make it. To check a change, run `stet prove --thorough` and then `stet test --thorough --scripts`, which needs Chromium.

The page uses Stet's look, data_table, dialog, toasts, menus, tabs, combobox, avatar and icons. The board has no tabs, so that a member sees all the visits together. It leaves out relative_time, since people plan around a visit's date and not "in 3 days". A handover's list of counselors is a plain select, since an office has too few to need combobox's search.

## All that's proved
These are about what the server saves and sends, within the limits that are given [above](#whats-proved-and-whats-only-tested).

### Proved of every change
**Visits**
- A visit is confirmed by the sign-up or edit that brings it to its minimum, and never with fewer. No name is left waiting on one that's confirmed or closed.
- Unless a counselor cancels it, a visit gathers names until it's confirmed or starts, and a confirmed one stays on until it ends. A closed visit stays closed.
- Only a counselor proposes, edits or hands over a visit. It begins in its proposer's name, only changes hands while it's live, and only goes to a current counselor.
- A visit's place and time are fixed while it has a name or is confirmed.
- One counselor's visits that haven't closed never overlap.
- A closed visit keeps a true record of its count, and of who had each time. Only its marks change afterwards. The record has each member's account and not their name, so it shows whatever they call themselves now.

**Names and appointments**
- Only you can put your name down, and only as a current member and before the visit starts.
- An appointment is only held at a confirmed visit, and is never swapped for one at another.
- Every appointment, guest and mark is at one of the visit's times, and no time is given twice. So no visit is over its limit.
- Only you can change your time. You never take or move to one that has begun.
- Only a counselor can book a guest, or book you at a visit that you didn't choose. The visit has to be confirmed, and the time can't have ended, unless it's your own that comes back when its mark is cleared.
- Nobody else can end your appointment, unless it's marked or the visit closes.
- Nobody else can take your name off a visit, unless you get an appointment or that visit closes.
- Those last two have one exception. Once you're no longer a member, a counselor can take you off, and so can the server as it starts.
- Only you can change your profile, and only you or a counselor can set your name.

**Guests and marks**
- Only a counselor removes a guest, and only an unmarked one while the visit is live.
- Only a counselor makes, switches or clears a mark. They can only do so from when that time begins until 168 hours after the visit ends, and not once it's canceled.
- A mark is of whoever has that time, and switching or clearing it leaves the same person there.
- Clearing a member's mark at a live visit makes that time their appointment again, even if it has ended. It's only given back to a current member.

**Updates**
- A member gets an update when they get an appointment, unless it comes back by clearing a mark. If a counselor booked them, it records which, and the cap on mail doesn't apply to it.
- If getting an appointment takes a member off other visits, they get an update, even when it comes back by clearing a mark. It records each of those visits' site and start at that moment, and no other visit.
- A member gets an update when they lose a place to a cancellation or a lapse, or when the directions for their appointment change. An unread update about a booking that still stands isn't lost to a later one.
- A counselor has an update when their visit is confirmed, or someone else cancels it. That a confirmation replaces an unread update about a handover isn't proved.
- A counselor gets a new update whenever someone else changes their visit's details. While it's unread, only one about another edit replaces it, until the visit closes or changes hands. Both leave out a former counselor who is booked there as a member.
- Both counselors get an update at a handover, except for whoever made it, or one who is booked there as a member.
- An update only goes to someone on that visit, or its old or new counselor.
- An update's kind, such as "booked" or "canceled", is true for as long as it's kept. While it's true, nobody else can remove it, though a later one may replace it. The words that are shown for it are only tested.

### Proved of each action
The rules above say who may make a change, and not which button makes it. So these are proved one by one, and a new action has no such proof until it's given one. Most are about the function that does the work. That each request calls it rightly, and refuses a screen that's out of date, is only tested.

**These requests are accepted.** That's proved too, since a server that refused everything would keep every rule.
- A member with no appointment can put their name on any visit that's gathering names and hasn't started. Confirming it gives everyone on it an appointment there.
- At a confirmed visit, such a member gets the earliest free time that hasn't begun, and is only refused if there's none.
- A member can move to any free time at their visit that hasn't begun.
- A member can always give up an appointment, which frees that time and leaves the visit on. They can take their name off any visit at which they aren't booked, which leaves their other choices.
- A counselor can book any free time that hasn't ended at a confirmed visit. It can be for a guest, or for a current member who has accepted any invitation and has no appointment.
- A counselor can remove an unmarked guest while the visit is live.
- While marks can be changed, a counselor can mark any booked time and clear any mark. The exception is clearing at a live visit, which is refused if that member has another appointment by then, or is no longer a member. Clearing a time that has no mark is refused.
- A counselor can lower the minimum of a visit that's gathering names and hasn't started.
- A handover is accepted exactly when the visit is live, the person is a current counselor, and it overlaps none of their visits that haven't closed.
- The cap on mail only holds back the mail of a booking that the member made themselves, and only once 10 mails have been counted in the last 24 hours.

**These things are left alone.**
- Saving a profile or dismissing an update changes no visit, and nobody's place.
- Disabling someone or changing their role changes no visit.
- An edit cancels nothing, and a cancellation changes no other visit. Neither hands a visit over, and nor does a proposal.
- Unless it confirms the visit, a counselor's own edit gives them no update about it, and nor does a save that changes nothing.
- A handover changes just that visit's counselor, and nobody's place.
- Booking a member changes no visit, and nobody else's place.
- None of the above changes a guest or a mark.
- Booking or removing a guest changes no visit, and no member's place.
- A mark changes no visit, and ends just the appointment at that time.
- Clearing changes no visit, no count of booked times, and nobody else's place or mark. It costs nobody an appointment. At a live visit it does take that member's name off other visits, but once the visit is over it changes nobody's place. It only saves an update for a member who comes off other visits, and the cap on mail doesn't apply to that.

**Nobody is disabled or made a member while they have a live visit.** That's proved of both actions, and the compiler checks that no other code disables, deletes or demotes an account. The one exception is an invitation, which sets a role. It's only tested that someone who has accepted can't be invited again.

### Proved of what's sent
- A visit's count is exactly its names while it's gathering them, and its booked times once it's confirmed, including guests and marked times. A confirmed visit's places left are exactly its free times that haven't begun.
- A visit's details, alone or on the board, tell a member nothing about other members or guests but that count and the places left. That holds for a refusal, and for a closed visit. It doesn't cover anything else that they're sent, which visits are listed and in what order, or how long a reply takes.
- The marks that a member is sent for a visit are all of their own there, and no others.
- A confirmed visit's sheet has the name of every member with an appointment, at their time. Any visit's sheet has each guest and each mark at its time. The rest of the sheet is only tested: that free times are empty, the names on guests' and marked rows, a closed visit's unmarked members, and each row's buttons.
- Just two functions can read a saved profile. One gives you your own. The other gives a counselor that of the member who has an unmarked appointment at the time in question. What's done with it afterwards is only tested.
