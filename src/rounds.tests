import calls { Edit }
import test_tabs { css }
import server/scenarios
import ./account { joined }
import ./main { play }
import ./office { counselor, details_for, propose, sign_up }
import ./profiles { AboutMe }
import ./sign_ups
import ./scheduling

with scenarios, test_tabs

test "the rounds have each confirmed visit in order, with who is coming when" {
  play(() => {
    (carmen, dev) = (counselor(), counselor("Dev"))
    (ann, bo, cy, di) = (joined("ann"), joined("bo"), joined("cy"), joined("di"))
    expect carmen.open_tab("/rounds").has_text(css(".empty"), "Nothing is confirmed yet.")

    (mill, pier) = (propose(dev, "Mill", 1, 4, day: 5), propose(carmen, "Pier", 2, 3))
    yard = propose(carmen, "Yard", 3, 3, day: 4)
    sign_up(di, [yard])
    sign_up(cy, [mill])
    for member in [copy bo, copy ann] { sign_up(member, [pier]) }
    bo.send(Server.sign_ups.change_time(pier, 2))

    tab = carmen.open_tab("/")
    tab.click("Rounds")
    expect tab.texts(css("h2")) == ["Pier", "Mill"]
    expect tab.texts(css(".stats dd")) == ["2", "3", "4"]
    expect tab.texts(css(".badge")) == ["2 of 3 booked", "1 of 4 booked"]
    tab.click("Only mine")
    expect tab.texts(css(".stats dd")) == ["1", "2", "1"]
    expect tab.texts(css("td:nth-child(1)")) == ["11:00 AM", "11:20 AM", "11:40 AM"]
    expect tab.texts(css("td:nth-child(2)")) == ["Open", "ann", "bo"]

    ann.send(Server.sign_ups.give_up(pier))
    tab.reload()
    expect tab.texts(css(".badge")) == ["Under its minimum of 2, and still on", "1 of 3 booked"]
  })
}

test "a counselor sees whose names are down, and a member doesn't" {
  play(() => {
    (carmen, ann, bo) = (counselor(), joined("ann"), joined("bo"))
    pier = propose(carmen, "Pier", 3, 3)
    for member in [bo, copy ann] { sign_up(member, [pier]) }
    expect carmen.open_tab("/visits/{pier}").texts(css(".name")) == ["bo", "ann"]

    tab = ann.open_tab("/visits/{pier}")
    expect not tab.is_visible("Names down") and not tab.is_visible("Rounds")
    expect ann.send(Server.rounds.roster(pier)) fails e and e.kind is :forbidden
    expect ann.send(Server.rounds.confirmed()) fails e and e.kind is :forbidden
  })
}

test "the largest visit's times are all on one sheet" {
  play(() => {
    carmen = counselor()
    var largest = details_for("Pier", 1, 100, hour: 6)
    largest.occasion.minutes_each = 5
    sign_up(joined("ann"), [carmen.send(Server.scheduling.propose(largest))])
    times = carmen.open_tab("/rounds").texts(css("td:nth-child(1)"))
    expect times.size == 100 and times[99] == "2:15 PM"
  })
}

test "nothing about a member is cut off on the sheet" {
  set_time_limit(2m)
  about = AboutMe {
    name: "Maria Guadalupe Hernandez-Villanueva",
    trade: "Heat and frost insulator",
    phone: "+1 (312) 555-0100 ext. 2044",
    topic: "Adding my daughter to the health plan. ".repeat(7),
  }

  play(() => {
    (carmen, ann) = (counselor(), joined("ann"))
    _ = ann.send(Server.profiles.update(Edit.of(ann.send(Server.profiles.mine()), about)))
    sign_up(ann, [carmen.send(Server.scheduling.propose(details_for("Pier", 1, 6, hour: 23)))])
    tab = carmen.open_tab("/rounds")
    for width in [1280, 900, 390] {
      tab.resize(width, 800)
      expect tab.is_visible(about.phone) and not tab.overflows_horizontally(css("td"))
    }
  })
}
