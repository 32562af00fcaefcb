// The edit form, while members put their names down and take them off.
import calls { Seen }
import test_tabs { BrowserTab, css }
import server/scenarios { TestClient, wait }
import ../share/details { Details }
import ./main { play }
import ./office { Day, details_for, quiet_day, revise, seen_by, sign_up }
import ./scheduling
import ./sheet
import ./sign_ups

with scenarios, test_tabs

const directions_label = "Directions on site (optional)"

fn warnings(tab: BrowserTab) -> List<Text> { tab.texts(css(".unsaved")) }

// A key, since a click would move the test to Chromium.
fn save(tab: BrowserTab) { tab.press_in("Save changes", "enter") }

test "a new date and address are said not to be saved while a name is down, and are once it's off" {
  comes_off = each(true, false)
  play(() => {
    Day { proposal: mill, cara, di, .. } = quiet_day()
    tab = cara.open_tab("/visits/{mill}/edit")
    tab.type("Date", "2027-03-10")
    tab.type("Address", "99 New Road")
    tab.type(directions_label, "Gate 9")
    sign_up(di, [mill])
    wait(5s)
    if comes_off {
      di.send(Server.sign_ups.take_name_off(mill))
      wait(5s)
      expect (tab.value("Date"), tab.value("Address")) == ("2027-03-10", "99 New Road")
      expect warnings(tab).is_empty()
    } else {
      expect warnings(tab) == ["The new address and date won't be saved."]
    }

    save(tab)
    saved = seen_by(cara, mill).details
    expect tab.address() == "/visits/{mill}" and saved.directions == "Gate 9"
    expect ("{saved.occasion.date}", saved.occasion.address)
      == if comes_off { ("2027-03-10", "99 New Road") } else { ("2027-03-09", "1 Mill Road") }
  })
}

test "a save that's refused while a name is down loses nothing that was typed" {
  limit = each("2", "40")  // The page refuses the first, and the server the second.
  play(() => {
    Day { proposal: mill, cara, di, .. } = quiet_day()
    tab = cara.open_tab("/visits/{mill}/edit")
    tab.type("Date", "2027-03-10")
    tab.type("Limit on appointments", limit)
    sign_up(di, [mill])
    wait(5s)
    save(tab)
    expect tab.address() == "/visits/{mill}/edit"
    expect warnings(tab) == ["The new date won't be saved."]

    di.send(Server.sign_ups.take_name_off(mill))
    wait(5s)
    tab.type("Limit on appointments", "6")
    save(tab)
    expect seen_by(cara, mill).details == details_for("Mill", 3, 6, day: 10)
  })
}

test "the form says when a booking has ruled out a lower limit" {
  play(() => {
    Day { tower, cara, bo, .. } = quiet_day()
    tab = cara.open_tab("/visits/{tower}/edit")
    tab.type("Limit on appointments", "4")
    bo.send(Server.sign_ups.change_time(tower, 3))
    wait(5s)
    expect warnings(tab).is_empty()
    bo.send(Server.sign_ups.change_time(tower, 4))
    wait(5s)
    expect warnings(tab)
      == ["The new limit won't be saved. Raise it to at least 5 to save the rest."]
    save(tab)
    expect tab.is_visible("The limit has to be at least 5, to keep everyone's place.")
    expect tab.attribute("Limit on appointments", "aria-invalid") == "true"
  })
}

test "a guest rules out a lower limit, until they're removed" {
  play(() => {
    Day { tower, cara, dev, .. } = quiet_day()
    cara.send(Server.sheet.book_guest(tower, 5, "Gus"))
    tab = cara.open_tab("/visits/{tower}/edit")
    tab.type("Limit on appointments", "5")
    expect warnings(tab)
      == ["The new limit won't be saved. Raise it to at least 6 to save the rest."]
    save(tab)
    expect tab.address() == "/visits/{tower}/edit"

    dev.send(Server.sheet.remove_guest(tower, 5, Seen.of(:guest("Gus"))))
    wait(5s)
    expect warnings(tab).is_empty()
    save(tab)
    expect tab.address() == "/visits/{tower}" and seen_by(cara, tower).details.limit == 5
  })
}

test "a form that outlasts its visit goes on warning of the places that the visit had" {
  is_confirmed = each(true, false)
  play(() => {
    Day { tower, proposal: mill, cara, dev, bo, cy, di, .. } = quiet_day()
    bo.send(Server.sign_ups.change_time(tower, 4))
    for member in [cy, di] { sign_up(member, [mill]) }
    (id, least) = if is_confirmed { (tower, 5) } else { (mill, 2) }
    tab = cara.open_tab("/visits/{id}/edit")
    tab.type("Limit on appointments", "1")
    dev.send(Server.scheduling.cancel(id, Seen.of(seen_by(dev, id).status), ""))
    wait(5s)
    expect not tab.is_visible("Date")
    expect warnings(tab)
      == ["The new limit won't be saved. Raise it to at least {least} to save the rest."]
  })
}

test "a locked field that's half typed doesn't stop the rest, or change the preview" {
  play(() => {
    Day { proposal: mill, cara, di, .. } = quiet_day()
    tab = cara.open_tab("/visits/{mill}/edit")
    tab.type("Address", "")
    tab.type("First appointment", "09:00")
    tab.type("Time zone", "America/Den")
    tab.type("Limit on appointments", "6")
    sign_up(di, [mill])
    wait(5s)
    expect warnings(tab) == ["The new address, starting time, and time zone won't be saved."]
    expect tab.is_visible("6 appointments would run from 11:00 AM to 1:00 PM.")
    save(tab)
    expect seen_by(cara, mill).details == details_for("Mill", 3, 6, day: 9)
  })
}

test "a colleague's move isn't taken for her own change, or undone by her save" {
  comes_off = each(true, false)
  play(() => {
    Day { proposal: mill, cara, dev, di, .. } = quiet_day()
    tab = cara.open_tab("/visits/{mill}/edit")
    tab.type("Address", "99 New Road")
    tab.type(directions_label, "Gate 9")
    revise(dev, mill, it => { it.occasion.date.day = 11 })
    sign_up(di, [mill])
    wait(5s)
    expect warnings(tab) == ["The new address won't be saved."]
    if comes_off { di.send(Server.sign_ups.take_name_off(mill)) }

    // The first press is stopped, to show her his change.
    for _ in 0..2 {
      wait(5s)
      save(tab)
    }

    saved = seen_by(cara, mill).details
    expect (saved.occasion.date.day, saved.directions) == (11, "Gate 9")
    expect saved.occasion.address == if comes_off { "99 New Road" } else { "1 Mill Road" }
  })
}

test "a colleague's move that overtakes her save isn't undone when she saves again" {
  play(() => {
    Day { proposal: mill, cara, dev, .. } = quiet_day()
    tab = cara.open_tab("/visits/{mill}/edit")
    tab.type(directions_label, "Gate 9")
    tab.set_network(:late_request(1s))
    save(tab)
    revise(dev, mill, it => { it.occasion.date.day = 11 })
    wait(5s)
    expect tab.value("Date") == "2027-03-11"
    save(tab)
    saved = seen_by(cara, mill).details
    expect (saved.occasion.date.day, saved.directions) == (11, "Gate 9")
  })
}

// ## Any order

// `word` is what a warning calls it.
table Part     | label: Str                      | word: Str            | typed: Str {
  site         | "Job site"                      | "job site"           | "Dock"
  address      | "Address"                       | "address"            | "99 New Road"
  date         | "Date"                          | "date"               | "2027-03-10"
  first_time   | "First appointment"             | "starting time"      | "09:00"
  minutes_each | "Minutes each"                  | "appointment length" | "30"
  directions   | "Directions on site (optional)" | "directions"         | "Gate 9"
  minimum      | "Minimum turnout"               | "minimum"            | "4"
  limit        | "Limit on appointments"         | "limit"              | "6"
}

fn text_of(part: Part, details: Details) -> Text {
  match part {
    :site => details.occasion.site
    :address => details.occasion.address
    :date => "{details.occasion.date}"
    :first_time => "{details.occasion.first_time}".first_bytes(5)
    :minutes_each => "{details.occasion.minutes_each}"
    :directions => details.directions
    :minimum => "{details.minimum}"
    :limit => "{details.limit}"
  }
}

// Mill is confirmed if both members' names are down at once.
type Step = enter(Part) | toggle_cy | toggle_di

test "whatever names come and go, each change is saved unless the form said that it wouldn't be" (
  first: [Part; 3],
  steps: [Step; 6],
) {
  set_time_limit(5m)
  play(() => {
    Day { proposal: mill, cara, cy, di, .. } = quiet_day()
    revise(cara, mill, it => { it.minimum = 2 })
    (tab, before) = (cara.open_tab("/visits/{mill}/edit"), seen_by(cara, mill).details)
    var entered = Set<Part>()
    for step in first.map(it => Step.enter(it)) + steps {
      match step {
        :enter(part) => if tab.is_visible(part.label) and tab.is_enabled(part.label) {
          tab.type(part.label, part.typed)
          entered.add(part)
        }
        :toggle_cy => toggle(cy, mill)
        :toggle_di => toggle(di, mill)
      }

      wait(3s)
    }

    (visit, said) = (seen_by(cara, mill), warnings(tab).join(" "))
    save(tab)
    expect tab.address() == "/visits/{mill}"
    after = seen_by(cara, mill).details
    for part in Part.all {
      can_change = match part {
        :directions | :limit => true
        :minimum => visit.status is :gathering
        else => visit.status is :gathering and visit.count == 0
      }

      expect said.contains(part.word) == (entered.has(part) and not can_change)
      expect text_of(part, after)
        == if entered.has(part) and can_change { part.typed } else { text_of(part, before) }
    }
  })
}

fn toggle(member: TestClient, id: Str) {
  match seen_by(member, id).mine {
    :name_down => member.send(Server.sign_ups.take_name_off(id))
    :booked(_) => member.send(Server.sign_ups.give_up(id))
    else => sign_up(member, [id])
  }
}
