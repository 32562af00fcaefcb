// Which time zones a counselor is offered, and which are refused.
import test_tabs { css }
import time
import tzdata
import server/scenarios
import ./earlier_data { restart_after }
import ./main { play }
import ./office { counselor, details_for, propose, refusal, revising, seen_by }
import ./people { invited }
import ./visits

with scenarios

test "a counselor can look up a site's time zone, and is told if it isn't one" with test_tabs {
  play(() => {
    carmen = counselor()
    tab = carmen.open_tab("/propose?like={propose(carmen, "Pier", 2, 3)}")
    tab.type("Date", "2027-03-04")
    tab.type("Time zone", "Gotham")
    tab.click("Propose this visit")
    expect tab.is_visible("Choose a time zone from the list.")

    tab.type("Time zone", "new yo")
    tab.click("America/New_York")
    tab.click("Propose this visit")
    expect carmen.send(Server.visits.upcoming())[1].starts == time.parse("2027-03-04T16:00:00Z")
  })
}

test "typing est offers New York and not EST, which is refused at its field" with test_tabs {
  play(() => {
    carmen = counselor()
    tab = carmen.open_tab("/propose?like={propose(carmen, "Pier", 2, 3)}")
    tab.type("Date", "2027-07-14")
    tab.type("Time zone", "est")
    offered = tab.texts(css("[role=option]"))
    expect offered[0] == "America/New_York" and not offered.has("EST")

    tab.type("Time zone", "EST")
    tab.click("Propose this visit")
    expect tab.attribute("Time zone", "aria-invalid") == "true"
    expect tab.is_visible("EST ignores summer time. Choose a city, such as America/New_York.")

    tab.type("Time zone", "est")
    tab.click("America/New_York")
    tab.click("Propose this visit")
    expect carmen.send(Server.visits.upcoming())[1].starts == time.parse("2027-07-14T15:00:00Z")
  })
}

// The hour in UTC is that of 11:00 AM there in January, and it's one less in July.
const american_zones: List<(Text, Text, Int)> = [
  ("EST", "America/New_York", 16),
  ("CST", "America/Chicago", 17),
  ("MST", "America/Denver", 18),
  ("PST", "America/Los_Angeles", 19),
]

test "any zone that's called by an American abbreviation keeps that city's time all year" {
  (abbreviation, city, winter_hour) = each(american_zones)
  names = tzdata.names().filter(it => it.starts_with(abbreviation)) + [copy city]
  play(() => {
    carmen = counselor()
    for typed in [copy abbreviation, " {abbreviation.lower_ascii()} "] {
      expect carmen.send(Server.scheduling.find_zones(typed)).first() == city
    }

    // Each of them is either offered and right, or neither offered nor accepted.
    for day, name in names {
      is_offered = carmen.send(Server.scheduling.find_zones(name)).has(name)
      for (year, month, hour) in [(2027, 7, winter_hour - 1), (2028, 1, winter_hour)] {
        var wanted = details_for("Pier", 2, 3)
        wanted.occasion.date = time.Date { year, month, day: day + 1 }
        wanted.occasion.zone = name
        if is_offered {
          id = carmen.send(Server.scheduling.propose(wanted))
          expect seen_by(carmen, id).starts == time.parse("{wanted.occasion.date}T{hour}:00:00Z")
        } else {
          moved = propose(carmen, "Mill", 2, 3, day: month + 1)
          expect refusal(carmen, Server.scheduling.propose(wanted)).contains("ignores summer time")
          expect refusal(carmen, revising(carmen, moved, it => { it = copy wanted }))
            .contains("ignores summer time")
        }
      }
    }
  })
}

test "a visit that was saved in EST keeps its time when it's edited, but isn't moved or copied in it"
    with test_tabs {
  play(() => {
    (carmen, counselor_id) = invited("Carmen", :counselor)
    var details = details_for("Pier", 2, 3)
    details.occasion.date = time.Date { year: 2027, month: 7, day: 14 }
    details.occasion.zone = "EST"
    starts = time.parse("2027-07-14T16:00:00Z") else panic("that's a time")
    saved = Visit { details, counselor_id, starts }
    restart_after((db, _) => db.add_visit("pier", saved), counselor_id: counselor_id)

    tab = carmen.open_tab("/visits/pier/edit")
    tab.type("Directions on site (optional)", "Use gate 4")
    tab.click("Save changes")
    expect tab.is_visible("Use gate 4") and tab.has_text(css(".facts"), "11:00 AM to 12:00 PM")
    shown = seen_by(carmen, "pier")
    expect shown.starts == starts and shown.details.occasion == details.occasion

    moving = revising(carmen, "pier", it => { it.occasion.date.day = 15 })
    expect refusal(carmen, moving).contains("EST ignores summer time.")
    tab.click("Propose another date")
    expect tab.value("Job site") == "Pier" and tab.value("Time zone") == ""
  })
}
