import calls { Seen }
import server/access_test { Customer }
import server/request_search
import server/scenarios { TestClient, anonymous, checkpoint, move_clock, wait }
import server/two_worlds
import ./account { email_of, joined, mailed_code, signed_in }
import ./main { play }
import ./office {
  booking, clearing, counselor, details_for, dismiss_updates, letters_to, marking, propose, revise,
  revising, seen_by, sent_to, sign_up, signing_up, subjects, write_profile, writing_profile,
}
import ./people { invited }
import ./roles { Role }
import ./scheduling
import ./sign_ups
import ./updates
import ./visit { Status }
import ./reset
import ./sheet
import ./rounds

with scenarios

// This fails if a user can see or change what's another's, or use what's only for counselors. It
// finds each export by itself, and the list has what everyone is meant to share. One member's
// sign-up is meant to book the others, so the store's rules and the tests below cover those routes.
test "each route keeps users apart" {
  set_time_limit(5m)
  access_test.run(play, set_up_users, [
    :shared("/_calls/account/join"),
    :shared("/_calls/reset/*"),
    :shared("/_calls/visits/*"),
    :shared("/_calls/sign_ups/*"),
  ])
}

// The tests below play a scene twice, changing only a secret, and fail if any route then sends an
// outsider something different.

test "a member can't tell who else has signed up" {
  set_time_limit(5m)
  minimum = each(1, 2, 3)  // The other name is booked at once, booked along with Bo's, or waiting.
  two_worlds.run(play, worlds => {
    (carmen, ann, bo, cy) = (counselor(), joined("ann"), joined("bo"), joined("cy"))
    pier = propose(carmen, "Pier", minimum, 4)
    try_a_time(bo, carmen)
    call = signing_up(bo, pier)
    _ = worlds.secretly_either(
      owner: carmen,
      outsiders: [copy bo, anonymous()],
      () => ann.post_call(call),
      () => cy.post_call(call),
    )

    pry(bo, pier)
  })
}

test "a member can't tell who withdrew" {
  set_time_limit(5m)
  minimum = each(1, 4)  // It's an appointment that's given up, or a name that's taken off.
  two_worlds.run(play, worlds => {
    (carmen, ann, bo, cy) = (counselor(), joined("ann"), joined("bo"), joined("cy"))
    pier = propose(carmen, "Pier", minimum, 4)
    try_a_time(bo, carmen)
    sign_up(bo, [pier])
    leaving = if minimum == 1 {
      Server.sign_ups.give_up(pier)
    } else {
      Server.sign_ups.take_name_off(pier)
    }

    _ = worlds.secretly_either(
      owner: carmen,
      outsiders: [copy bo, anonymous()],
      () => {
        for member in [copy ann, copy cy] { sign_up(member, [pier]) }
        ann.post_call(leaving)
      },
      () => {
        for member in [copy cy, copy ann] { sign_up(member, [pier]) }
        cy.post_call(leaving)
      },
    )

    expect seen_by(bo, pier).count == 2
    pry(bo, pier)
  })
}

test "a member can't tell who was at a visit that's canceled or over" {
  set_time_limit(5m)
  (minimum, ending) =
    each((2, Status.finished), (2, Status.canceled), (3, Status.canceled), (3, Status.lapsed))
  two_worlds.run(play, worlds => {
    (carmen, ann, bo, cy) = (counselor(), joined("ann"), joined("bo"), joined("cy"))
    pier = propose(carmen, "Pier", minimum, 4, day: 1)
    try_a_time(bo, carmen)
    sign_up(bo, [pier])
    call = signing_up(bo, pier)
    _ = worlds.secretly_either(
      owner: if minimum == 2 { copy carmen } else { copy ann },  // Only appointments are recorded.
      outsiders: [copy bo, anonymous()],
      () => ann.post_call(call),
      () => cy.post_call(call),
    )

    end_visit(carmen, pier, ending)

    // By now, two_worlds needs these examples too.
    _ = bo.post_call(Server.account.change_password("a-wrong-one", "another-password"))
    joined("di").send(Server.account.change_password("a-password", "another-password"))
    pry(bo, pier)
  })
}

test "a member can't tell what another's updates say, or whether they've been read" {
  set_time_limit(5m)
  two_worlds.run(play, worlds => {
    (carmen, ann, bo) = (counselor(), joined("ann"), joined("bo"))
    (pier, mill) = (propose(carmen, "Pier", 2, 4), propose(carmen, "Mill", 3, 4, day: 4))
    yard = propose(carmen, "Yard", 3, 4, day: 5)
    sign_up(bo, [mill, pier])

    // Her sign-up books them both. She dismisses her update, or else it names the yard.
    _ = worlds.secretly_either(
      owner: ann,
      outsiders: [copy bo, anonymous()],
      () => {
        sign_up(ann, [mill, pier])
        ann.post_call(Server.updates.dismiss(pier, ann.send(Server.updates.mine())[0].at))
      },
      () => {
        sign_up(ann, [yard, pier])
        ann.post_call(Server.updates.mine())
      },
    )

    pry(bo, pier)
  })
}

test "a member can't tell a guest's name, while the visit is on or afterwards" {
  set_time_limit(5m)
  ending = each(Status.confirmed, :canceled)
  two_worlds.run(play, worlds => {
    (carmen, bo) = (counselor(), joined("bo"))
    pier = propose(carmen, "Pier", 1, 4)
    try_a_time(bo, carmen)
    sign_up(bo, [pier])
    _ = worlds.secretly_either(
      owner: carmen,
      outsiders: [copy bo, anonymous()],
      () => carmen.post_call(Server.sheet.book_guest(pier, 2, "Gus")),
      () => carmen.post_call(Server.sheet.book_guest(pier, 2, "Hal")),
    )

    if ending is :canceled { end_visit(carmen, pier, ending) }
    pry(bo, pier)
  })
}

test "a member can't tell whether another was marked, or how" {
  set_time_limit(5m)

  // In the other world, Ann is marked Missed or isn't marked.
  (is_missed, ending) = each(
    (true, Status.confirmed),
    (false, Status.confirmed),
    (false, Status.canceled),
    (false, Status.finished),
  )
  two_worlds.run(play, worlds => {
    (carmen, ann, bo) = (counselor(), joined("ann"), joined("bo"))
    pier = propose(carmen, "Pier", 1, 4, day: 1)
    try_a_time(bo, carmen)
    for member in [ann, copy bo] { sign_up(member, [pier]) }
    move_clock(7h)
    seeing = marking(carmen, pier, 0, :seen)
    missing = marking(carmen, pier, 0, :missed)
    _ = worlds.secretly_either(
      owner: carmen,
      outsiders: [copy bo, anonymous()],
      () => carmen.post_call(seeing),
      () => if is_missed {
        carmen.post_call(missing)
      } else {
        carmen.post_call(Server.rounds.roster(pier))
      },
    )

    if ending is not :confirmed { end_visit(carmen, pier, ending) }
    pry(bo, pier)
  })
}

// two_worlds doesn't compare mail, so this says all that Bo is sent, whoever else is on his visit.
test "a member's mail says nothing of anyone else" {
  (name, other_choices) = each(("annika", 0), ("cyrus", 1))
  play(() => {
    (carmen, bo, other) = (counselor(), joined("bo"), joined(name))
    (pier, mill) = (propose(carmen, "Pier", 2, 4), propose(carmen, "Mill", 3, 4, day: 4))
    write_profile(other, it => { it.topic = "My knee" })
    since = checkpoint()
    sign_up(other, [mill][..other_choices])
    for member in [bo, other] { sign_up(member, [pier]) }
    wait(1m)
    end_visit(carmen, pier, :canceled)
    wait(1m)
    sent = sent_to("bo", since)
    expect sent.map(it => it.header("To")) == ["bo@example.com", "bo@example.com"]
    expect subjects(sent) == [
      "Your benefits appointment is on Wednesday, March 3",
      "The benefits visit on Wednesday, March 3 is canceled",
    ]

    expect letters_to("bo", since) == [
      [
        "The visit to Pier has enough names, and it's on.",
        "Your appointment: Wednesday, March 3 at 11:00 AM",
        "Where: 1 Pier Road",
        "Your name is off any other visits. To change your time, or if you can't make it, go here:",
        "https://app.example/visits/{pier}",
      ],
      [
        "The visit to Pier on Wednesday, March 3 has been canceled, so your appointment is off.",
        "Rain.",
        "You can put your name down for other visits.",
        "https://app.example/visits/{pier}",
      ],
    ]

    // That covers the other headers too. The topic is in nobody's mail.
    expect sent.all(it => not it.contains(name))
    expect since.outgoing_calls("MAIL").all(it => not it.contains("knee"))
  })
}

fn end_visit(staff: TestClient, id: Str, ending: Status) {
  if ending is :canceled {
    staff.send(Server.scheduling.cancel(id, Seen.of(seen_by(staff, id).status), "Rain."))
  } else {
    wait(10h)
  }

  expect seen_by(staff, id).status == ending
}

test "a profile is hidden from other members, and from counselors until there's an appointment" {
  set_time_limit(5m)
  two_worlds.run(play, worlds => {
    (carmen, ann, bo) = (counselor(), joined("ann"), joined("bo"))
    pier = propose(carmen, "Pier", 3, 4)
    try_a_time(bo, carmen)
    sign_up(ann, [pier])
    _ = worlds.secretly_either(
      owner: ann,
      outsiders: [copy bo, copy carmen, anonymous()],
      () => ann.post_call(writing_profile(ann, it => { it.topic = "My knee" })),
      () => ann.post_call(writing_profile(ann, it => { it.topic = "My back" })),
    )

    for outsider in [bo, carmen] { pry(outsider, pier) }
  })
}

test "only counselors can tell what a member's email address is" {
  set_time_limit(5m)
  two_worlds.run(play, worlds => {
    (admin, (bo, _)) = (signed_in("admin"), invited("bo"))
    _ = worlds.secretly_either(
      owner: admin,
      outsiders: [copy bo, anonymous()],
      () => admin.post_call(Server.people.invite("Ann", "ann@example.com", :member)),
      () => admin.post_call(Server.people.invite("Ann", "amy@example.com", :member)),
    )

    pry(bo, propose(admin, "Pier", 1, 4))
  })
}

// Gives two_worlds a change of time, bookings, a mark, a clearing, a handover and a cancellation
// that work, to copy. The member, who is Bo, is left with no appointment.
fn try_a_time(member: TestClient, staff: TestClient) {
  depot = staff.send(Server.scheduling.propose(details_for("Depot", 1, 4, day: 1, hour: 4)))
  sign_up(member, [depot])
  member.send(Server.sign_ups.change_time(depot, 2))
  member.send(Server.sign_ups.give_up(depot))
  staff.send(booking(staff, "bo", depot, 0))
  move_clock(1h)
  staff.send(marking(staff, depot, 0, :missed))
  staff.send(clearing(staff, depot, 0))
  staff.send(marking(staff, depot, 0, :seen))
  staff.send(Server.sheet.book_guest(depot, 1, "Ike"))
  staff.send(Server.sheet.remove_guest(depot, 1, Seen.of(:guest("Ike"))))
  successor = copy staff.send(Server.scheduling.successors(depot))[0]
  staff.send(Server.scheduling.hand_over(depot, successor.id))
  end_visit(staff, depot, :canceled)
}

// Makes the calls that two_worlds can't make up by itself. Some are refused, which it compares too.
fn pry(outsider: TestClient, visit_id: Str) {
  _ = outsider.post_call(signing_up(outsider, visit_id))
  for slot in [0, 3] {
    _ = outsider.post_call(Server.sign_ups.change_time(visit_id, slot))
  }

  _ = outsider.post_call(revising(outsider, visit_id, _ => {}))
  _ = outsider.post_call(Server.scheduling.propose(details_for("Mill", 2, 4, day: 9)))
  _ = outsider.post_call(Server.scheduling.hand_over(visit_id, "nobody"))
  _ = outsider.post_call(Server.sheet.book_member(visit_id, 3, "nobody", Seen.of(0)))
  _ = outsider.post_call(Server.sheet.book_guest(visit_id, 2, "Gus"))
  _ = outsider.post_call(Server.sheet.mark(visit_id, 2, Seen.of(:guest("Gus")), :seen))
  _ = outsider.post_call(Server.sheet.clear_mark(visit_id, 2, Seen.of(:guest("Gus")), Seen.of(0)))
  _ = outsider.post_call(Server.sheet.remove_guest(visit_id, 2, Seen.of(:guest("Gus"))))
}

// This sends generated requests, moves the clock and restarts the server.
test "no request breaks a rule or gets a 500" (seed: request_search.Seed) {
  set_time_limit(5m)
  request_search.run(play, seed, set_up_users)
}

// List what a lower role may use after `except`, so that a route that's added later is refused too.
const only_for_admins = """
  /_calls/people/* except /_calls/people/list /_calls/people/invite /_calls/people/withdraw
  /_calls/people/set_disabled
  """

const not_for_visitors =
  "/_calls/* except /_calls/account/join /_calls/account/sign_in /_calls/reset/* /_calls/sign_out"

// This is called for each of two users, on one server. If the test can't make an export work, it
// prints a line to add here, and a release waits for that.
fn set_up_users(name: Str) -> Customer {
  (user, signed_out, admin) = (joined(name), joined("old-{name}"), signed_in("admin"))
  expect signed_out.post("/_calls/sign_out", "").status() == 204
  (clerk, clerk_id) = invited("clerk-{name}", :counselor)

  // The test has a leaver use each route first, and a counselor who proposes a visit can't leave.
  (leaver, leaver_id) = invited("left-{name}")
  (retired, retired_id) = invited("retired-{name}", :counselor)
  admin.send(Server.people.set_disabled(retired_id, true))
  change_people(admin, clerk, name)
  add_visits(clerk, user, name)
  add_mark(clerk, joined("early-{name}"))
  clerk.send(Server.scheduling.hand_over(propose(admin, "Depot", 2, 3, day: 6), clerk_id))
  Customer {
    people: [user],
    staff: [copy admin, copy clerk],  // They may see every user's data.
    staff_only: [
      "/_calls/history/*", "/_calls/people/*", "/_calls/rounds/*", "/_calls/scheduling/*",
      "/_calls/sheet/*",
    ],
    refused: [
      (signed_out, "/_calls/account/my_name"),
      (clerk, only_for_admins),
      (retired, not_for_visitors),
    ],
    leavers: [(leaver, admin.new_call(Server.people.set_disabled(leaver_id, true)))],
  }
}

// This uses each of a visit's mutations, so that the search has a working request to vary. The
// member ends with a topic, an update and an appointment, and one visit is left gathering names.
fn add_visits(clerk: TestClient, member: TestClient, name: Str) {
  write_profile(member, it => { it.topic = "{name}'s pension" })
  (pier, mill) = (propose(clerk, "Pier", 3, 3), propose(clerk, "Mill", 2, 3, day: 4))
  sign_up(member, [pier, mill])
  member.send(Server.sign_ups.take_name_off(pier))
  clerk.send(Server.scheduling.cancel(mill, Seen.of(:gathering), "Rain"))

  yard = propose(clerk, "Yard of {name}", 1, 2, day: 5)
  sign_up(member, [yard])
  member.send(Server.sign_ups.change_time(yard, 1))
  member.send(Server.sign_ups.give_up(yard))
  clerk.send(Server.sheet.book_guest(yard, 1, "Guest of {name}"))
  clerk.send(Server.sheet.remove_guest(yard, 1, Seen.of(:guest("Guest of {name}"))))
  clerk.send(booking(clerk, name, yard, 1))
  dismiss_updates(member)
  member.send(Server.sign_ups.give_up(yard))
  sign_up(member, [yard])
  revise(clerk, pier, it => { it.minimum = 2 })
}

// The visit starts on the next hour, which is 6 earlier on its site's clocks than in UTC.
fn add_mark(clerk: TestClient, member: TestClient) {
  hour = checkpoint().at / 1h.ms() % 24 + 1 - 6
  shaft = clerk.send(Server.scheduling.propose(details_for("Shaft", 1, 3, day: 1, hour: hour)))
  sign_up(member, [shaft])
  move_clock(1h)
  clerk.send(marking(clerk, shaft, 0, :missed))
  clerk.send(clearing(clerk, shaft, 0))
  clerk.send(marking(clerk, shaft, 0, :seen))
}

// This uses each of the mutations that change an account. The search can't read mail, so one code
// is sent with a password that's refused, which leaves it a code that still works.
fn change_people(admin: TestClient, clerk: TestClient, name: Str) {
  (_, riser_id) = invited("riser-{name}")
  for role in [Role.counselor, :member] { admin.send(Server.people.set_role(riser_id, role)) }

  for (guest, password) in [("guest-{name}", "a-password"), ("late-{name}", "short")] {
    since = checkpoint()
    _ = clerk.send(Server.people.invite(guest, email_of(guest), :member))
    _ = clerk.post_call(Server.reset.set_password(mailed_code(guest, since), password))
  }

  mistake_id = clerk.send(Server.people.invite("Mistake", email_of("mistake-{name}"), :member))
  clerk.send(Server.people.withdraw(mistake_id))
}
