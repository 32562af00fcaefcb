// Scenes run the real main on a simulated network, disk and clock.
import test_tabs { css, open_tab }
import server/scenarios
import ./account { join_by_form, joined, sign_in_by_form }  // `joined` is so that stet eval has it.

// Starts the server and runs a scene. Put any settings that the server needs here, as in "LIMIT=5".
pub fn play(scene: fn()) {
  settings: [Str] = [
    "ADMIN_EMAIL=admin@example.com",
    "ADMIN_PASSWORD=a-password",
    "SMTP={scenarios.mail_relay_address("smtp")}",
    "MAIL_FROM=app@example.com",
    "SITE_URL=https://app.example",
  ]

  scenarios.run(main, settings: settings, scene)
}

test "README.md's example ends with a confirmed visit in the rounds" with scenarios, test_tabs {
  set_time_limit(2m)
  play(() => {
    office = open_tab("/")
    sign_in_by_form(office, "admin", "a-password")
    office.click("Propose a visit")
    for (label, text) in [
      ("Job site", "Tower"),
      ("Address", "1 Tower Road"),
      ("Date", "2027-03-09"),
      ("First appointment", "11:00"),
      ("Time zone", "America/Chicago"),
      ("Minimum turnout", "1"),
    ] {
      office.type(label, text)
    }

    office.click("Propose this visit")
    expect office.is_visible("Needs 1 more name")

    ann = open_tab("/", browser: "private")
    join_by_form(ann, "Ann")
    ann.click("Put my name down for Tower")
    expect ann.is_visible("You're booked at Tower for 11:00 AM.")

    office.click("Rounds")
    expect office.is_visible("1 of 8 booked")
    expect office.texts(css("tbody td"))[..2] == ["11:00 AM", "Ann"]
  })
}
