// The day and the hour that people are given, on the page and in their mail.
import test_tabs { css }
import server/scenarios { checkpoint }
import ./main { play }
import ./office { QuietDay, details_for, mail_to, quiet_day, sign_up }
import ./scheduling
import ./sign_ups
import ./visits

with scenarios, test_tabs

// Chromium 156 has Havana an hour behind the server until March 14, 2027.
test "the page gives the hour that the mail does, though the browser has other clock rules" {
  set_time_limit(2m)
  var details = details_for("Port", 1, 6, day: 5)
  details.occasion.zone = "America/Havana"
  play(() => {
    QuietDay { cara, cy, .. } = quiet_day()
    (port, since) = (cara.send(Server.scheduling.propose(details)), checkpoint())
    tab = cy.open_tab("/")
    tab.click("Put my name down for Port")
    expect mail_to("Cy", since) is [sent] and sent.contains("Friday, March 5 at 11:00 AM")
    expect tab.texts(css(".ticket .time > *"))[1..3] == ["11:00 AM", "Friday, March 5, 2027"]
    expect tab.is_visible("11:00 AM to 1:00 PM")
    expect cara.open_tab("/rounds").texts(css("td:nth-child(1)"))[8] == "11:00 AM"
    expect cy.open_tab("/visits/{port}").has_text(css(".facts"), "11:00 AM to 1:00 PM")
  })
}

test "on the night that the clocks go back, each time that comes twice says which it is" {
  set_time_limit(2m)
  play(() => {
    QuietDay { tower, cara, ann, bo, cy, di, .. } = quiet_day()
    form = cara.open_tab("/propose?like={tower}")
    for (label, text) in [
      ("Job site", "Night"),
      ("Date", "2027-11-07"),
      ("First appointment", "01:00"),
      ("Minimum turnout", "4"),
      ("Limit on appointments", "6"),
    ] {
      form.type(label, text)
    }

    expect form.is_visible("6 appointments would run from 1:00 AM CDT to 2:00 AM.")
    form.click("Propose this visit")
    expect form.is_visible("1:00 AM CDT to 2:00 AM")

    (night, since) = (cara.send(Server.visits.upcoming())[2].id, checkpoint())
    for member in [copy ann, copy bo] { member.send(Server.sign_ups.give_up(tower)) }
    for member in [copy ann, bo, cy, copy di] { sign_up(member, [night]) }
    for (name, member, hour) in [("Ann", ann, "1:00 AM CDT"), ("Di", di, "1:00 AM CST")] {
      expect mail_to(name, since) is [sent] and sent.contains("Sunday, November 7 at {hour}\n")
      expect member.open_tab("/").texts(css(".ticket strong")) == [hour]
    }

    expect mail_to("Cara", since) is [sent] and sent.contains("November 7 at 1:00 AM CDT.")
    times = cara.open_tab("/rounds").texts(css("td:nth-child(1)"))
    expect times[..2] == ["11:00 AM", "11:20 AM"]
    expect times[8..]
      == ["1:00 AM CDT", "1:20 AM CDT", "1:40 AM CDT", "1:00 AM CST", "1:20 AM CST", "1:40 AM CST"]
  })
}
