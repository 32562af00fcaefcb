// The day and the hour that people are given, on the page and in their mail.
import test_tabs { css }
import time
import tzdata
import zone { LocalTime, Zone }
import server/scenarios { checkpoint, wait }
import ../share/details { Occasion }
import ./account { joined }
import ./main { play }
import ./office {
  Day, booking, counselor, details_for, mail_to, propose, quiet_day, seen_by, sign_up,
}
import ./people { invited }
import ./scheduling
import ./sign_ups
import ./visit { Visit }
import ./visits

with scenarios, test_tabs

// Chromium 156 has Havana an hour behind the server until March 14, 2027.
test "the page gives the hour that the mail does, though the browser has other clock rules" {
  set_time_limit(2m)
  var details = details_for("Port", 1, 6, day: 5)
  details.occasion.zone = "America/Havana"
  play(() => {
    Day { cara, cy, .. } = quiet_day()
    (port, since) = (cara.send(Server.scheduling.propose(details)), checkpoint())
    tab = cy.open_tab("/")
    tab.click("Put my name down for Port")
    expect mail_to("Cy", since) is [sent] and sent.contains("Friday, March 5 at 11:00 AM")
    expect tab.texts(css(".ticket .time > *"))[1..3] == ["11:00 AM", "Friday, March 5, 2027"]
    expect tab.is_visible("11:00 AM to 1:00 PM")
    expect cara.open_tab("/rounds").texts(css("td:nth-child(1)"))[8] == "11:00 AM"
    expect cy.open_tab("/visits/{port}").has_text(css(".facts"), "11:00 AM to 1:00 PM")
  })
}

test "on the night that the clocks go back, each time that comes twice says which it is" {
  set_time_limit(2m)
  play(() => {
    Day { tower, cara, ann, bo, cy, di, .. } = quiet_day()
    form = cara.open_tab("/propose?like={tower}")
    for (label, text) in [
      ("Job site", "Night"),
      ("Date", "2027-11-07"),
      ("First appointment", "01:00"),
      ("Minimum turnout", "4"),
      ("Limit on appointments", "6"),
    ] {
      form.type(label, text)
    }

    expect form.is_visible("6 appointments would run from 1:00 AM CDT to 2:00 AM.")
    form.click("Propose this visit")
    expect form.is_visible("1:00 AM CDT to 2:00 AM")

    (night, since) = (cara.send(Server.visits.upcoming())[2].id, checkpoint())
    for member in [copy ann, copy bo] { member.send(Server.sign_ups.give_up(tower)) }
    for member in [copy ann, bo, cy, copy di] { sign_up(member, [night]) }
    for (name, member, hour) in [("Ann", ann, "1:00 AM CDT"), ("Di", di, "1:00 AM CST")] {
      expect mail_to(name, since) is [sent] and sent.contains("Sunday, November 7 at {hour}\n")
      expect member.open_tab("/").texts(css(".ticket strong")) == [hour]
    }

    expect mail_to("Cara", since) is [sent] and sent.contains("November 7 at 1:00 AM CDT.")
    times = cara.open_tab("/rounds").texts(css("td:nth-child(1)"))
    expect times[..2] == ["11:00 AM", "11:20 AM"]
    expect times[8..]
      == ["1:00 AM CDT", "1:20 AM CDT", "1:40 AM CDT", "1:00 AM CST", "1:20 AM CST", "1:40 AM CST"]
  })
}

test "a label isn't cut off on the sheet, or among the times to change to" {
  set_time_limit(2m)
  var details = details_for("Night", 1, 12, hour: 23)
  (details.occasion.zone, details.occasion.date) = each(
    ("America/Chicago", time.Date { year: 2027, month: 11, day: 6 }),
    ("Australia/Lord_Howe", time.Date { year: 2027, month: 4, day: 3 }),
  )
  play(() => {
    (cara, ann) = (counselor("Cara"), invited("Ann").0)
    sign_up(ann, [cara.send(Server.scheduling.propose(details))])
    (sheet, picker) = (cara.open_tab("/rounds"), ann.open_tab("/"))
    picker.click("Change time")
    for width in [1280, 900, 320] {
      for (tab, times) in [(sheet, css("td:nth-child(1)")), (picker, css(".times button"))] {
        tab.resize(width, 800)
        expect tab.texts(times).any(it => it is "Sun 1:40 AM CDT" | "Sun 1:40 AM UTC+11:00")
        expect not tab.overflows_horizontally(times)
      }
    }
  })
}

// ## Past midnight

test "an appointment after midnight has the next day's date on its ticket" {
  play(() => {
    (ann, night_shift) = (joined("ann"), details_for("Pier", 1, 6, hour: 23))
    pier = counselor().send(Server.scheduling.propose(night_shift))
    sign_up(ann, [pier])
    ann.send(Server.sign_ups.change_time(pier, 4))
    expect ann.open_tab("/").texts(css(".ticket .time > *"))[1..3]
      == ["12:20 AM", "Thursday, March 4, 2027"]
  })
}

type HourOfDay = Int where 0 <= it <= 23
type HourOfVisit = Int where 0 <= it <= 11

// The zones are either side of UTC, so that a date that's taken from there is wrong in one of them.
test "wherever an appointment is shown, it's on the day that the site's clocks have then" (
  first_hour: HourOfDay,
  slot: HourOfVisit,
  is_east: Bool,
) {
  set_time_limit(2m)
  var details = details_for("Pier", 1, 12, hour: first_hour)
  details.occasion.minutes_each = 60
  if is_east { details.occasion.zone = "Pacific/Guam" }
  hour = (first_hour + slot) % 24
  clock = "{(hour + 11) % 12 + 1}:00 {if hour < 12 { "AM" } else { "PM" }}"
  (weekday, day, label) = if first_hour + slot < 24 {
    ("Wednesday", 3, clock)
  } else {
    ("Thursday", 4, "Thu {clock}")
  }

  play(() => {
    (carmen, ann, bo) = (counselor(), joined("ann"), joined("bo"))
    pier = carmen.send(Server.scheduling.propose(details))
    sign_up(ann, [propose(carmen, "Mill", 2, 2, day: 9), pier])
    ann.send(Server.sign_ups.change_time(pier, slot))
    tab = ann.open_tab("/")
    expect tab.texts(css(".ticket .time > *"))[1..3] == [clock, "{weekday}, March {day}, 2027"]
    expect tab.texts(css(".yours")) == ["Booked for {label}"]
    expect tab.has_text(css(".update"), "You're booked at Pier on Mar {day},")
    expect carmen.open_tab("/rounds").texts(css("td:nth-child(1)"))[slot] == label

    // Bo is offered that time once she has given it up, unless he's given it as the earliest.
    ann.send(Server.sign_ups.give_up(pier))
    sign_up(bo, [pier])
    picker = bo.open_tab("/")
    picker.press_in("Change time", "enter")  // A click would move all these runs to Chromium.
    expect slot == 0 or picker.texts(css(".times button"))[slot - 1] == label
  })
}

// ## Any zone

// What a clock on the site's wall shows. If it shows the same within two hours either way, this has
// the name of the time that it's keeping, or its offset from UTC if that has no name.
fn wall_clock(site: Zone, at: Moment) -> Text {
  shown = site.format("%-I:%M %p", at)
  if [-2h, -1h, -30m, 30m, 1h, 2h].all(gap => site.format("%-I:%M %p", at + gap) != shown) {
    return shown
  }

  name = site.format("%Z", at)
  "{shown} {if name[0] is '+' | '-' { site.format("UTC%:z", at) } else { name }}"
}

// Their clocks change at midnight, by half an hour or two, in either half of the year, and to times
// that have no name.
table Place | zone: Str {
  chicago   | "America/Chicago"
  havana    | "America/Havana"
  santiago  | "America/Santiago"
  nuuk      | "America/Nuuk"
  dublin    | "Europe/Dublin"
  cairo     | "Africa/Cairo"
  lord_howe | "Australia/Lord_Howe"
  troll     | "Antarctica/Troll"
}

type QuarterHours = Int where 0 <= it <= 16
type Limit = Int where 1 <= it <= 12
type Length = Int where 5 <= it <= 60

test "around any change of the clocks, the form, the pages and the mail give the site's own times" (
  place: Place,
  is_last_change: Bool,
  early_by: QuarterHours,
  limit: Limit,
  minutes_each: Length,
  pick: u8,
) {
  set_time_limit(5m)
  site = tzdata.load(place.zone) else panic("that's a zone")
  (march, december) =
    (time.Date { year: 2027, month: 3, day: 2 }, time.Date { year: 2027, month: 12, day: 31 })
  change = if is_last_change {
    site.previous_change(december.start_of_day())
  } else {
    site.next_change(march.start_of_day())
  }

  LocalTime { date, time: first_time } =
    site.to_local((change else panic("it has summer time")) - 15m * early_by)
  var details = details_for("Pier", 1, limit)
  details.occasion = Occasion {
    ..details.occasion,
    date,
    first_time,
    zone: place.zone,
    minutes_each,
  }

  slot = Int(pick) % limit
  play(() => {
    (cara, ann) = (counselor("Cara"), invited("Ann").0)
    pier = cara.send(Server.scheduling.propose(details))
    starts = seen_by(cara, pier).starts
    at = List.filled_by(limit + 1, number => starts + 1m * minutes_each * number)
    hours = "{wall_clock(site, starts)} to {wall_clock(site, at[limit])}"
    expect cara.open_tab("/visits/{pier}/edit").has_text(css("form"), " would run from {hours}.")

    sign_up(ann, [pier])
    ann.send(Server.sign_ups.give_up(pier))
    wait(5s)
    since = checkpoint()
    cara.send(booking(cara, "Ann", pier, slot))
    (day, hour) = (site.format("%A, %B %-d", at[slot]), wall_clock(site, at[slot]))
    expect mail_to("Ann", since) is [sent] and sent.contains("Your appointment: {day} at {hour}\n")
    board = ann.open_tab("/")
    expect board.texts(css(".ticket .time > *"))[1..3] == [hour, "{day}, 2027"]
    expect board.is_visible(hours)

    sheet = cara.open_tab("/rounds").texts(css("td:nth-child(1)"))
    expect Set.of(sheet).size == limit
    for number, shown in sheet {
      weekday = site.format("%a ", at[number])
      prefix = if weekday == site.format("%a ", starts) { "" } else { weekday }
      expect shown == "{prefix}{wall_clock(site, at[number])}"
    }
  })
}

// This goes back to 2014, when Moscow's clocks went back and its time kept its name.
test "in every zone, a visit's timetable has what its mail would say, and no two times alike" {
  set_time_limit(2m)
  (year, early_by) = (each(2014, 2027, 2028), each(-30m, 3h, 6h + 30m))
  for name in tzdata.names() {
    site = tzdata.load(name) else panic("it's listed")
    var change = time.Date { year, month: 1, day: 1 }.start_of_day()
    while site.next_change(change) is some(next) and time.date(next).year == year {
      change = next
      var details = details_for("Pier", 1, 12)
      (details.occasion.zone, details.occasion.minutes_each) = (name, 30)
      saved = Visit { details, counselor_id: "", starts: change - early_by }
      times = saved.timetable()
      shown = List.filled_by(13, slot => times.at(slot))
      expect shown == List.filled_by(13, slot => saved.clock_at(slot))
      expect Set.of(shown.map(it => "{it.time} {it.label else ""}")).size == 13
    }
  }
}
