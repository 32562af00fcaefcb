import test_tabs { css, open_blank_tab }
import time
import server/scenarios { anonymous }
import ./account { joined, sign_in_by_form }
import ./main { play }
import ./office { counselor, details_for, propose, refusal }
import ./visits

with scenarios

test "a counselor proposes a visit, at the time on the site's clocks" with test_tabs {
  play(() => {
    carmen = counselor()
    tab = open_blank_tab()
    tab.set_time_zone("America/Chicago")
    tab.visit("/")
    sign_in_by_form(tab, "Carmen", "a-password")
    tab.click("Propose a visit")
    tab.type("Job site", "Pier 9")
    tab.type("Address", "9 Dock Street")
    tab.type("Date", "2027-03-04")
    tab.type("First appointment", "11:30")
    tab.type("Minimum turnout", "7")
    tab.type("Limit on appointments", "6")
    expect tab.is_visible("6 appointments would run from 11:30 AM to 1:30 PM.")
    tab.click("Propose this visit")
    expect tab.has_text(css("form"), "The minimum turnout can't be more than the limit")

    tab.type("Minimum turnout", "3")
    tab.click("Propose this visit")
    listed = carmen.send(Server.visits.upcoming())
    expect listed.map(it => (it.details.minimum, it.details.limit)) == [(3, 6)]
    expect listed[0].starts == time.parse("2027-03-04T17:30:00Z")
    expect tab.has_text(css("main"), "11:30 AM to 1:30 PM")
  })
}

test "only a counselor can propose a visit" with test_tabs {
  play(() => {
    (ann, proposing) = (joined("ann"), Server.scheduling.propose(details_for("Pier", 2, 3)))
    expect not ann.open_tab("/").is_visible("Propose a visit")
    expect ann.send(proposing) fails e and e.kind is :forbidden
    expect anonymous().send(proposing) fails e and e.kind is :signed_out
  })
}

test "a visit's time has to be a real one, in the coming year" {
  play(() => {
    carmen = counselor()
    var (distant, lost) = (details_for("Pier", 2, 3), details_for("Pier", 2, 3))
    distant.occasion.date.year = 2072
    lost.occasion.zone = "Mars/Olympus"
    for (wrong, reason) in [
      (details_for("Pier", 2, 3, day: 1, hour: 3), "That date and time have already passed."),
      (distant, "Choose a date within the next year."),
      (lost, "Choose a time zone from the list."),
      (details_for("Pier", 2, 37), "That many appointments would take over 12 hours."),
      (
        details_for("Pier", 2, 3, day: 14, hour: 2),
        "The clocks go forward then, so there's no such time that day.",
      ),
    ] {
      expect refusal(carmen, Server.scheduling.propose(wrong)) == reason
    }

    expect carmen.send(Server.visits.upcoming()).is_empty()
  })
}

test "one counselor's visits can't overlap, but may be back to back" {
  play(() => {
    (carmen, dev) = (counselor(), counselor("Dev"))
    _ = propose(carmen, "Pier", 2, 3)
    overlapping = Server.scheduling.propose(details_for("Mill", 2, 4, hour: 10))
    expect refusal(carmen, overlapping)
      == "That overlaps the visit to Pier, and a counselor can't be at both."
    _ = dev.send(overlapping)
    _ = carmen.send(Server.scheduling.propose(details_for("Depot", 2, 3, hour: 12)))
    _ = carmen.send(Server.scheduling.propose(details_for("Yard", 2, 3, hour: 10)))
    expect carmen.send(Server.visits.upcoming()).map(it => it.details.occasion.site)
      == ["Mill", "Yard", "Pier", "Depot"]
  })
}
