import test_tabs { css, open_blank_tab }
import time
import server/scenarios { anonymous, becomes_true, kill, move_clock, start, wait }
import ./account { joined, sign_in_by_form }
import ./main { play }
import ./office {
  counselor, details_for, propose, refusal, revise, revising, seen_by, sign_up, signing_up,
}
import ./visits
import ./sign_ups
import ./rounds

with scenarios

test "a counselor proposes a visit, at the time on the site's clocks" with test_tabs {
  play(() => {
    carmen = counselor()
    tab = open_blank_tab()
    tab.set_time_zone("America/Chicago")
    tab.visit("/")
    sign_in_by_form(tab, "Carmen", "a-password")
    tab.click("Propose a visit")
    tab.type("Job site", "Pier 9")
    tab.type("Address", "9 Dock Street")
    tab.type("Date", "2027-03-04")
    tab.type("First appointment", "11:30")
    tab.type("Minimum turnout", "7")
    tab.type("Limit on appointments", "6")
    expect tab.is_visible("6 appointments would run from 11:30 AM to 1:30 PM.")
    tab.click("Propose this visit")
    expect tab.has_text(css("form"), "The minimum turnout can't be more than the limit")

    tab.type("Minimum turnout", "3")
    tab.click("Propose this visit")
    listed = carmen.send(Server.visits.upcoming())
    expect listed.map(it => (it.details.minimum, it.details.limit)) == [(3, 6)]
    expect listed[0].starts == time.parse("2027-03-04T17:30:00Z")
    expect tab.has_text(css("main"), "11:30 AM to 1:30 PM")
  })
}

test "a counselor proposes the same visit for another date" with test_tabs {
  play(() => {
    carmen = counselor()
    tab = carmen.open_tab("/visits/{propose(carmen, "Pier", 2, 3)}")
    tab.click("Propose another date")
    expect tab.value("Date") == ""
    tab.type("Date", "2027-03-15")
    tab.click("Propose this visit")
    expect tab.texts(css("h3")) == ["Pier", "Pier"]
    expect tab.texts(css(".turnout small")) == ["0 of 2 so far", "0 of 2 so far"]

    // The clocks go forward between the two.
    expect tab.texts(css(".about p:first-of-type"))
      == ["11:00 AM to 12:00 PM", "11:00 AM to 12:00 PM"]
  })
}

test "only a counselor can propose a visit" with test_tabs {
  play(() => {
    (ann, proposing) = (joined("ann"), Server.scheduling.propose(details_for("Pier", 2, 3)))
    expect not ann.open_tab("/").is_visible("Propose a visit")
    expect ann.send(proposing) fails e and e.kind is :forbidden
    expect anonymous().send(proposing) fails e and e.kind is :signed_out
  })
}

test "a visit's time has to be a real one, in the coming year" {
  play(() => {
    carmen = counselor()
    var (distant, lost) = (details_for("Pier", 2, 3), details_for("Pier", 2, 3))
    distant.occasion.date.year = 2072
    lost.occasion.zone = "Mars/Olympus"
    for (wrong, reason) in [
      (details_for("Pier", 2, 3, day: 1, hour: 3), "That date and time have already passed."),
      (distant, "Choose a date within the next year."),
      (lost, "Choose a time zone from the list."),
      (details_for("Pier", 2, 37), "That many appointments would take over 12 hours."),
      (
        details_for("Pier", 2, 3, day: 14, hour: 2),
        "The clocks go forward then, so there's no such time that day.",
      ),
    ] {
      expect refusal(carmen, Server.scheduling.propose(wrong)) == reason
    }

    expect carmen.send(Server.visits.upcoming()).is_empty()
  })
}

test "one counselor's visits can't overlap, but may be back to back" {
  play(() => {
    (carmen, dev) = (counselor(), counselor("Dev"))
    _ = propose(carmen, "Pier", 2, 3)
    overlapping = Server.scheduling.propose(details_for("Mill", 2, 4, hour: 10))
    expect refusal(carmen, overlapping)
      == "That overlaps the visit to Pier, and a counselor can't be at both."
    _ = dev.send(overlapping)
    _ = carmen.send(Server.scheduling.propose(details_for("Depot", 2, 3, hour: 12)))
    _ = carmen.send(Server.scheduling.propose(details_for("Yard", 2, 3, hour: 10)))
    expect carmen.send(Server.visits.upcoming()).map(it => it.details.occasion.site)
      == ["Mill", "Yard", "Pier", "Depot"]
  })
}

test "a visit can be moved until it has a name, and nobody signs up for a move they haven't seen" {
  play(() => {
    (carmen, ann) = (counselor(), joined("ann"))
    pier = propose(carmen, "Pier", 2, 3)
    out_of_date = signing_up(ann, pier)
    revise(carmen, pier, it => { it.occasion.date.day = 9 })
    expect seen_by(ann, pier).starts == time.parse("2027-03-09T17:00:00Z")
    expect refusal(ann, out_of_date).contains("That visit's place or time has changed.")
    too_early = details_for("Pier", 2, 3, day: 1, hour: 1)
    expect refusal(carmen, revising(carmen, pier, it => { it = too_early }))
      == "That date and time have already passed."

    sign_up(ann, [pier])
    moving_back = revising(carmen, pier, it => { it.occasion.date.day = 3 })
    expect refusal(carmen, moving_back).contains("Members have signed up for this place and time")
    expect ann.send(moving_back) fails e and e.kind is :forbidden
  })
}

test "a limit can't be lowered under the people who have signed up" {
  play(() => {
    (carmen, ann, bo) = (counselor(), joined("ann"), joined("bo"))
    pier = propose(carmen, "Pier", 3, 5)
    for member in [ann, copy bo] { sign_up(member, [pier]) }
    expect refusal(carmen, revising(carmen, pier, it => { it = details_for("Pier", 1, 1) }))
      == "The limit has to be at least 2, to keep everyone's place."

    revise(carmen, pier, it => { it.minimum = 2 })
    bo.send(Server.sign_ups.change_time(pier, 3))
    expect refusal(carmen, revising(carmen, pier, it => { it.limit = 3 }))
      == "The limit has to be at least 4, to keep everyone's place."
    expect refusal(carmen, revising(carmen, pier, it => { it = details_for("Pier", 4, 4) }))
      == "The visit has been confirmed, so its minimum can't change."
    expect refusal(carmen, revising(carmen, pier, it => { it.limit = 4 })) == ""
  })
}

test "lowering the minimum to the names that are down confirms the visit" with test_tabs {
  play(() => {
    (carmen, ann) = (counselor(), joined("ann"))
    (pier, mill) = (propose(carmen, "Pier", 3, 5), propose(carmen, "Mill", 3, 5, day: 4))
    tab = carmen.open_tab("/visits/{pier}")
    tab.click("Edit")
    tab.type("Date", "2027-03-10")

    // Her name locks the date, so the one that was typed isn't saved.
    sign_up(ann, [pier, mill])
    expect becomes_true(15s, () => not tab.is_visible("Date"))
    tab.click("Minimum turnout")
    tab.type("Minimum turnout", "1")
    tab.type("Directions on site (optional)", "Gate B")
    expect tab.is_visible("It has that many names already, so saving will confirm it.")
    tab.click("Save changes")
    expect tab.is_visible("Confirmed, 4 places left") and tab.is_visible("Gate B")
    expect seen_by(ann, pier).mine == :booked(0) and seen_by(ann, mill).count == 0
  })
}

test "an edit can't stretch a visit into the counselor's next, or overwrite another edit" {
  play(() => {
    carmen = counselor()
    pier = propose(carmen, "Pier", 2, 3)
    _ = carmen.send(Server.scheduling.propose(details_for("Mill", 2, 3, hour: 12)))
    expect refusal(carmen, revising(carmen, pier, it => { it.limit = 4 }))
      .contains("That overlaps the visit to Mill")

    out_of_date = revising(carmen, pier, it => { it.minimum = 1 })
    revise(carmen, pier, it => { it.minimum = 3 })
    expect carmen.send(out_of_date) fails e and e.code == "changed_elsewhere"
    expect seen_by(carmen, pier).details == details_for("Pier", 3, 3)
  })
}

// ## How a visit ends

test "canceling a confirmed visit frees its members, and says why" with test_tabs {
  play(() => {
    (carmen, ann) = (counselor(), joined("ann"))
    (pier, mill) = (propose(carmen, "Pier", 1, 5), propose(carmen, "Mill", 3, 5, day: 4))
    sign_up(ann, [mill, pier])
    tab = carmen.open_tab("/visits/{pier}")
    tab.click("Cancel visit")
    expect tab.is_visible("1 member will lose an appointment. This can't be undone.")
    tab.type("Reason, for members to read (optional)", "The site is flooded.")
    tab.click("Call it off")
    expect tab.is_visible("Canceled") and not tab.is_visible("Cancel visit")

    expect ann.open_tab("/visits/{pier}").is_visible("The site is flooded.")
    expect ann.send(Server.visits.upcoming()).map(it => (it.id, it.mine)) == [(mill, :not_down)]
    expect refusal(ann, signing_up(ann, pier)) == "The visit to Pier has been canceled."
    expect refusal(carmen, revising(carmen, pier, it => { it.limit = 6 })).contains("canceled")
    expect refusal(carmen, Server.scheduling.cancel(pier, Seen.of(:canceled), ""))
      .contains("nothing to cancel")
  })
}

test "a visit isn't canceled by a member, or by a counselor who hasn't seen it confirmed" {
  play(() => {
    (carmen, ann) = (counselor(), joined("ann"))
    pier = propose(carmen, "Pier", 1, 5)
    canceling = Server.scheduling.cancel(pier, Seen.of(:gathering), "")
    expect ann.send(canceling) fails e and e.kind is :forbidden
    sign_up(ann, [pier])
    expect refusal(carmen, canceling).contains("has just been confirmed")
    expect seen_by(ann, pier).mine == :booked(0)
  })
}

test "a visit that's short of names lapses at its start, even if the server was down then" {
  play(() => {
    (carmen, ann) = (counselor(), joined("ann"))
    (pier, mill) = (propose(carmen, "Pier", 2, 5, day: 1), propose(carmen, "Mill", 2, 5))
    sign_up(ann, [pier, mill])
    wait(7h + 58m)
    expect seen_by(ann, pier).is_open
    kill()
    wait(5m)
    start([])
    expect refusal(ann, signing_up(ann, pier))
      == "The visit to Pier didn't get enough names in time."
    expect becomes_true(1m, () => seen_by(ann, pier).status is :lapsed)
    expect seen_by(ann, pier).mine is :not_down and seen_by(ann, pier).count == 1
    expect seen_by(ann, mill).mine is :name_down
  })
}

test "an appointment is held until its visit is over, and then the member may sign up again" {
  play(() => {
    (carmen, ann, bo) = (counselor(), joined("ann"), joined("bo"))
    (pier, mill) = (propose(carmen, "Pier", 1, 3, day: 1), propose(carmen, "Mill", 1, 3))
    sign_up(ann, [pier])
    wait(8h + 55m)
    expect refusal(bo, signing_up(bo, pier))
      == "Sorry, the last appointment at Pier has begun or been taken."
    expect refusal(ann, Server.sign_ups.change_time(pier, 2)).contains("already begun")
    expect refusal(carmen, revising(carmen, pier, it => { it.limit = 4 }))
      == "The visit to Pier has already started."
    expect refusal(ann, signing_up(ann, mill)).contains("You already have an appointment")

    wait(10m)
    expect refusal(bo, signing_up(bo, pier)) == "The visit to Pier is over."
    expect ann.send(signing_up(ann, mill)) == :booked(0)
    expect carmen.send(Server.rounds.roster(pier)).sittings.map(it => it.attendee?.name else "")
      == ["ann", "", ""]
  })
}

test "a visit whose time has passed takes no names and can't be canceled, even before it's closed" {
  play(() => {
    (carmen, ann) = (counselor(), joined("ann"))
    pier = propose(carmen, "Pier", 1, 3, day: 1)
    call = signing_up(ann, pier)
    move_clock(8h)
    expect refusal(ann, call) == "The visit to Pier didn't get enough names in time."
    expect refusal(carmen, Server.scheduling.cancel(pier, Seen.of(:gathering), ""))
      .contains("nothing to cancel")
  })
}
