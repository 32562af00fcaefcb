# Enough Names for a Visit

A union benefits office's job site sign-up. A counselor proposes visits, each with a minimum turnout and a limit on appointments. Members put their names down for every visit that they could make. The first to reach its minimum is confirmed, everyone on it gets a time and an email, and their names come off the rest. Counselors get their confirmed rounds to print, and a history of which visits drew people.

    ADMIN_EMAIL=you@example.com ADMIN_PASSWORD=a-long-password stet run --watch

Open http://127.0.0.1:8081, sign in as that admin, and propose a visit. In another browser, create a member's account with the code that's printed in place of a mail. The admin invites counselors on the People screen. It needs Node 22.15 or later.

NOTES.md has the rules and the open questions. The server is in src/, where plan.stet, booking.stet and confirming.stet are the heart of it, and rules.stet and access.stet guard it. The page is in site/src/. To check a change, run `stet prove --thorough` and `stet test --thorough --scripts`.

## What's proved, and what's tested
**Nobody can hold two appointments, or an appointment and other choices.** A member has one saved row, which is either their choices or one appointment, so there's no way to write it.

**Proved for every mutation and job,** taking Stet's store on trust:
- A visit isn't confirmed with fewer than its minimum, and no name is left waiting on one that's confirmed or closed.
- An appointment is only held at a confirmed visit, and is never swapped for one at another.
- A confirmed visit stays on until it ends, unless a counselor cancels it. One that's gathering names stays open until it starts, unless it's confirmed or a counselor cancels it. A closed visit stays closed.
- Only you can put your name on a visit, and only before it starts.
- Only you can change your time. Only you, a counselor or the visit's end can take your appointment.
- Your name stays down until you or a counselor take it off, you get an appointment, or the visit lapses.
- Only a counselor proposes or edits a visit, and its place and time are fixed while it has a name or is confirmed.
- Only you can change your profile, and only you or a counselor can set your name.

**Proved of the sign-up itself:** a member with no appointment is never refused by a visit that's gathering names and hasn't started, and their name is only left waiting if it's still short of its minimum. Confirming gives everyone on the visit an appointment there. Before that, the server refuses a member who was shown another place or time, which is only tested.

**Checked on every change, and not proved:** no visit has more appointments than its limit, no two members have the same time, and no visit is left unconfirmed at its minimum.

**Only tested:** that members see only counts, and that profiles stay hidden, by comparing what an outsider is sent in two runs that differ in a secret. Also races, crashes, lost replies, the order of appointment times, working out when a visit starts and ends, closing it on time, mail, and everything on the page.

## Page parts
The page uses Stet's look, data_table, dialog, toasts, menus, combobox, avatar and icons. It leaves out tabs, so that a member sees all the visits together, and relative_time, since people plan around a visit's date and not "in 3 days".

## Putting it online
Stet's pages are experimental, and `stet doc KNOWN.pages` lists their known bugs.

For a hosting service, run `stet release --verify --target x86_64-linux-gnu` and then `stet deploy docker`, which adds a Dockerfile and out/backup. Ship everything in out/, and give it these settings. `stet doc DEPLOY BACKUPS` has the rest.
- HOST=0.0.0.0 serves other machines, and PORT is 8080 by default. HOSTS lists the names that people call it by, separated by commas, such as visits.example.org. The server refuses any other, apart from an address or a local name such as localhost.
- STET_BEHIND_PROXY=https says that a proxy in front of it handles TLS. With no proxy, as on a local network, set it to `none`. Passwords and cookies then travel unencrypted.
- DATA is the folder that it saves in, which has to be on a disk that lasts. After the first start, set DATA_THERE=1, so that it won't start empty if that disk is missing. Back it up with `out/backup --from FOLDER --to NEW_FOLDER`, and never with cp.
- ADMIN_EMAIL and ADMIN_PASSWORD add an admin. Use an address that's yours, since its mail can reset the password. If no admin can sign in, a new address adds another. Any admin can demote or disable the others.
- SMTP is the mail relay's HOST:PORT, and SMTP_LOGIN is user:password@HOST if it needs a login. MAIL_FROM is the sender's address, and SITE_URL is where a mail's links lead. Without these the server starts, but nobody can join or be mailed. SMTP=log prints the mail instead.
