import test_tabs { BrowserTab, css }
import server/scenarios { becomes_true, wait }
import ./account { email_of, joined }
import ./main { play }
import ./office {
  Day, counselor, details_for, marking, propose, revise, seen_by, set_clock, sign_up, tower_day,
  write_profile,
}
import ./profiles { AboutMe }
import ./sheet
import ./sign_ups
import ./scheduling

with scenarios, test_tabs

test "the rounds have each confirmed visit in order, with who is coming when" {
  play(() => {
    (carmen, dev) = (counselor(), counselor("Dev"))
    (ann, bo, cy, di) = (joined("ann"), joined("bo"), joined("cy"), joined("di"))
    expect carmen.open_tab("/rounds").has_text(css(".empty"), "Nothing is confirmed yet.")

    (mill, pier) = (propose(dev, "Mill", 1, 4, day: 5), propose(carmen, "Pier", 2, 3))
    yard = propose(carmen, "Yard", 3, 3, day: 4)
    sign_up(di, [yard])
    sign_up(cy, [mill])
    for member in [copy bo, copy ann] { sign_up(member, [pier]) }
    bo.send(Server.sign_ups.change_time(pier, 2))

    tab = carmen.open_tab("/")
    tab.click("Rounds")
    expect tab.texts(css("h2")) == ["Pier", "Mill"]
    expect tab.texts(css(".stats dd")) == ["2", "3", "4"]
    expect tab.texts(css(".badge")) == ["2 of 3 booked", "1 of 4 booked"]
    tab.click("Only mine")
    expect tab.texts(css(".stats dd")) == ["1", "2", "1"]
    expect tab.texts(css("td:nth-child(1)")) == ["11:00 AM", "11:20 AM", "11:40 AM"]
    expect tab.texts(css("td:nth-child(2)")) == ["Open", "ann", "bo"]

    ann.send(Server.sign_ups.give_up(pier))
    tab.reload()
    expect tab.texts(css(".badge")) == ["Under its minimum of 2, and still on", "1 of 3 booked"]
  })
}

test "a counselor sees whose names are down, and a member doesn't" {
  play(() => {
    (carmen, ann, bo) = (counselor(), joined("ann"), joined("bo"))
    pier = propose(carmen, "Pier", 3, 3)
    for member in [bo, copy ann] { sign_up(member, [pier]) }
    expect carmen.open_tab("/visits/{pier}").texts(css(".name")) == ["bo", "ann"]

    tab = ann.open_tab("/visits/{pier}")
    expect not tab.is_visible("Names down") and not tab.is_visible("Rounds")
    expect ann.send(Server.rounds.roster(pier)) fails e and e.kind is :forbidden
    expect ann.send(Server.rounds.confirmed()) fails e and e.kind is :forbidden
  })
}

test "the largest visit's times are all on one sheet" {
  play(() => {
    carmen = counselor()
    var largest = details_for("Pier", 1, 100, hour: 6)
    largest.occasion.minutes_each = 5
    sign_up(joined("ann"), [carmen.send(Server.scheduling.propose(largest))])
    times = carmen.open_tab("/rounds").texts(css("td:nth-child(1)"))
    expect times.size == 100 and times[99] == "2:15 PM"
  })
}

test "nothing about a member is cut off on the sheet" {
  set_time_limit(2m)
  about = AboutMe {
    name: "Maria Guadalupe Hernandez-Villanueva",
    trade: "Heat and frost insulator",
    phone: "+1 (312) 555-0100 ext. 2044",
    topic: "Adding my daughter to the health plan. ".repeat(7),
  }

  play(() => {
    (carmen, ann) = (counselor(), joined("ann"))
    write_profile(ann, it => { it = about })
    sign_up(ann, [carmen.send(Server.scheduling.propose(details_for("Pier", 1, 6, hour: 23)))])
    tab = carmen.open_tab("/rounds")
    for width in [1280, 900, 390] {
      tab.resize(width, 800)
      expect tab.is_visible(about.phone) and not tab.overflows_horizontally(css("td"))
    }
  })
}

// ## From the sheet's rows

fn names_on(tab: BrowserTab) -> List<Text> { tab.texts(css("td:nth-child(2)")) }
fn marks_on(tab: BrowserTab) -> List<Text> { tab.texts(css("td [aria-pressed=true]")) }

fn pick_member(tab: BrowserTab, typed: Str, name: Str) {
  tab.type("Name or email address", typed)
  tab.click(css("[role=option]", text: "{name} {email_of(name)}"))
}

test "a free time is open until it ends, and is then unused" {
  play(() => {
    Day { cara, .. } = tower_day()
    set_clock(11, 59)
    tab = cara.open_tab("/rounds")
    expect tab.texts(css(".stats dd")) == ["1", "2", "4"]
    expect names_on(tab) == ["Ann", "Bo", "Open", "Open", "Open", "Open"]

    set_clock(12, 0)
    tab.reload()
    expect tab.texts(css(".stats dd")) == ["1", "2", "3"]
    expect names_on(tab) == ["Ann", "Bo", "Unused", "Open", "Open", "Open"]

    set_clock(12, 20)
    expect becomes_true(5s, () => tab.texts(css(".stats dd")) == ["1", "2", "2"])
  })
}

test "a counselor finds a member, is told what they'll come off, and books them" {
  is_in_rounds = each(true, false)
  play(() => {
    Day { tower, proposal: bridge, dev, cy, .. } = tower_day()
    tab = dev.open_tab(if is_in_rounds { "/rounds" } else { "/visits/{tower}" })
    tab.click("Book 12:20 PM at Tower")
    pick_member(tab, "an", "Ann")
    tab.click("Book this member")
    expect tab.is_visible(
      "They already have an appointment at Tower on March 2, and can only hold one."
    )

    tab.click("Back")
    pick_member(tab, "cy@", "Cy")
    expect tab.has_text(css("dialog"), "They'll come off 1 other visit,")
    expect seen_by(cy, bridge).mine is :name_down
    tab.click("Book this member")
    expect names_on(tab) == ["Ann", "Bo", "Open", "Open", "Cy", "Open"]
      and tab.count(css("dialog")) == 0
    expect cy.open_tab("/").texts(css(".turnout strong"))
      == ["Needs 2 more names", "Confirmed, 3 places left"]
  })
}

test "a counselor books a guest into a time that hasn't ended, by a name that isn't blank" {
  play(() => {
    Day { tower, cara, .. } = tower_day()
    set_clock(12, 10)
    tab = cara.open_tab("/rounds")
    expect not tab.is_visible("Book 11:40 AM at Tower")
    tab.click("Book 12:00 PM at Tower")
    tab.click("A guest")
    for name in ["  ", "W".repeat(81)] {
      tab.type("Guest's name", name)
      tab.click("Book this guest")
      expect tab.is_visible("Enter a name of up to 80 characters.")
    }

    // A name isn't matched against anyone's.
    tab.type("Guest's name", "Ann")
    tab.click("Book this guest")
    expect names_on(tab) == ["Ann", "Bo", "Unused", "Ann Guest", "Open", "Open"]
    expect tab.is_visible("3 of 6 booked") and seen_by(cara, tower).count == 3
  })
}

test "a counselor marks the times that have begun, and removes an unmarked guest" {
  is_in_rounds = each(true, false)
  play(() => {
    Day { tower, cara, ann, .. } = tower_day()
    for slot in [2, 5] { cara.send(Server.sheet.book_guest(tower, slot, "Gus")) }
    set_clock(11, 19)
    tab = cara.open_tab(if is_in_rounds { "/rounds" } else { "/visits/{tower}" })
    expect names_on(tab) == ["Ann", "Bo", "Gus Guest", "Open", "Open", "Gus Guest"]
    expect not tab.is_visible("Mark Bo at 11:20 AM Seen")
    tab.click("Mark Ann at 11:00 AM Seen")
    expect marks_on(tab) == ["Seen"] and seen_by(ann, tower).mine is :not_down
    tab.click("Mark Ann at 11:00 AM Missed")
    expect marks_on(tab) == ["Missed"]

    set_clock(11, 40)
    expect becomes_true(5s, () => tab.is_visible("Mark Gus at 11:40 AM Seen"))
    wait(1s)
    tab.click("Mark Gus at 11:40 AM Seen")
    expect marks_on(tab) == ["Missed", "Seen"] and not tab.is_visible("Remove Gus at 11:40 AM")
    tab.click("Remove Gus at 12:40 PM")
    tab.click("Remove the guest")
    expect names_on(tab) == ["Ann", "Bo", "Gus Guest", "Open", "Open", "Open"]
  })
}

test "a counselor clears a marked row, and the member's page has the appointment again" {
  is_in_rounds = each(true, false)
  play(() => {
    Day { tower, cara, bo, .. } = tower_day()
    write_profile(bo, it => { it.phone = "555-0100" })
    set_clock(11, 25)
    tab = cara.open_tab(if is_in_rounds { "/rounds" } else { "/visits/{tower}" })
    expect not tab.is_visible("Clear")
    tab.click("Mark Bo at 11:20 AM Missed")
    expect not tab.is_visible("555-0100") and not tab.is_visible("Clear Ann at 11:00 AM")
    his = bo.open_tab("/visits/{tower}")
    expect his.count(css(".my-mark")) == 1 and his.count(css(".ticket")) == 0

    tab.click("Clear Bo at 11:20 AM")
    expect marks_on(tab).is_empty() and not tab.is_visible("Clear") and tab.is_visible("555-0100")
    expect becomes_true(5s, () => his.texts(css(".ticket strong")) == ["11:20 AM"])
    expect his.count(css(".my-mark")) == 0 and his.is_visible("2 of 6 booked")
    wait(1s)
    tab.click("Mark Bo at 11:20 AM Seen")
    expect marks_on(tab) == ["Seen"]
  })
}

test "a counselor is asked before a clearing that would take the member off other visits" {
  play(() => {
    Day { tower, cara, bo, .. } = tower_day()
    set_clock(11, 25)
    cara.send(marking(cara, tower, 1, :missed))
    mill = propose(cara, "Mill", 2, 4)
    sign_up(bo, [mill])
    tab = cara.open_tab("/rounds")
    tab.click("Clear Bo at 11:20 AM")
    expect tab.has_text(css("dialog"), "they'll come off 1 other visit. They'll be told.")
    tab.click("Cancel")
    expect marks_on(tab) == ["Missed"] and seen_by(bo, mill).mine is :name_down

    tab.click("Clear Bo at 11:20 AM")
    tab.click("Clear the mark")
    expect marks_on(tab).is_empty() and seen_by(bo, mill).mine is :booked_elsewhere
  })
}

test "a held visit's page takes marks for 168 hours, and then only shows them" {
  play(() => {
    Day { tower, cara, .. } = tower_day()
    cara.send(Server.sheet.book_guest(tower, 2, "Gus"))
    set_clock(12, 58, days_later: 7)
    wait(5s)
    tab = cara.open_tab("/visits/{tower}")
    tab.click("Mark Bo at 11:20 AM Missed")
    expect tab.count(css("td button")) == 7 and tab.is_visible("Clear Bo at 11:20 AM")
    set_clock(13, 0, days_later: 7)
    expect becomes_true(5s, () => tab.count(css("td button")) == 0)
    expect tab.texts(css(".came .badge")) == ["Unmarked", "Missed", "Unmarked"]
  })
}

test "a cancellation says who would lose a time, and leaves the record of who came" {
  play(() => {
    Day { tower, cara, .. } = tower_day()
    for slot in [2, 3] { cara.send(Server.sheet.book_guest(tower, slot, "Gus")) }
    set_clock(11, 10)
    cara.send(marking(cara, tower, 0, :seen))
    tab = cara.open_tab("/visits/{tower}")
    tab.click("Cancel visit")
    expect tab.texts(css("dialog p")) == [
      "1 member will lose an appointment. So will 2 guests, who won't be told. This can't be undone.",
    ]

    tab.click("Call it off")
    expect tab.texts(css(".came .badge")) == ["Seen", "Unmarked", "Unmarked", "Unmarked"]
    expect tab.count(css("td button")) == 0

    // Nobody can book these, but they haven't ended.
    expect names_on(tab)[4..] == ["Open", "Open"]
  })
}

test "the buttons are in reach on a phone, and paper has the directions and boxes to tick" {
  set_time_limit(2m)
  play(() => {
    Day { tower, cara, .. } = tower_day()
    revise(cara, tower, it => { it.directions = "Use gate 4" })
    cara.send(Server.sheet.book_guest(tower, 2, "W".repeat(80)))
    set_clock(11, 45)
    cara.send(marking(cara, tower, 1, :missed))
    tab = cara.open_tab("/rounds")
    expect tab.is_visible("Clear Bo at 11:20 AM")
    for width in [320, 390, 844] {
      tab.resize(width, 800)
      for box in tab.bounding_boxes(css("td button")) {
        expect box.height >= 44.0 and box.width >= 44.0 and box.x + box.width <= F64(width)
      }

      // A second tap on Missed mustn't land on Clear.
      (missed, clear) =
        (tab.bounding_boxes(css(".missed"))[1], tab.bounding_boxes(css(".clear"))[0])
      expect clear.y >= missed.y + missed.height
    }

    expect not tab.is_visible(css(".ticks"))
    tab.resize(700, 900)
    tab.set_printing(true)
    expect tab.is_visible("Use gate 4") and tab.is_visible(css(".ticks"))
    expect not tab.is_visible(css("td button"))
    expect tab.texts(css(".ticks span")).join(" ") == "Seen Missed ".repeat(6).trim()
    expect tab.bounding_boxes(css(".ticks")).all(box => box.x + box.width <= 700.0)
  })
}
