// These scenes read what the list of visits shows.
import test_tabs { BrowserTab, css }
import server/scenarios { becomes_true, wait }
import ./account { joined }
import ./main { play }
import ./office {
  Day, counselor, marking, propose, refusal, seen_by, set_clock, sign_up, signing_up, tower_day,
}
import ./sign_ups

with scenarios, test_tabs

fn turnouts(tab: BrowserTab) -> List<Text> { tab.texts(css(".turnout strong")) }

test "a member sees how many more names each visit needs, as others sign up" {
  play(() => {
    (carmen, ann, bo) = (counselor(), joined("ann"), joined("bo"))
    tab = ann.open_tab("/")
    expect tab.has_text(css(".empty"), "There are no visits coming up.")

    (mill, pier) = (propose(carmen, "Mill", 5, 6, day: 4), propose(carmen, "Pier", 3, 8))
    sign_up(bo, [mill, pier])
    expect becomes_true(15s, () => turnouts(tab) == ["Needs 2 more names", "Needs 4 more names"])
    expect tab.texts(css("h3")) == ["Pier", "Mill"]
    expect tab.attribute(css("li:first-child time"), "datetime") == "2027-03-03"
    expect tab.is_visible("11:00 AM to 1:40 PM") and tab.is_visible("11:00 AM to 1:00 PM")

    tab.click("Put my name down for Pier")
    tab.click("Put my name down for Mill")
    expect turnouts(tab) == ["Needs 1 more name", "Needs 3 more names"]
    expect tab.texts(css(".turnout small")) == ["2 of 3 so far", "2 of 5 so far"]
    expect [".hat", ".hat.taken", ".hat.mine"].map(it => tab.count(css(it))) == [8, 4, 2]
    expect tab.has_text(css("hgroup"), "Your name is down for 2 visits.")

    tab.click("Take my name off Pier")
    expect turnouts(tab) == ["Needs 2 more names", "Needs 3 more names"]
    expect tab.has_text(css("hgroup"), "Your name is down for 1 visit.")
  })
}

test "the last name confirms a visit on everyone's screen" {
  play(() => {
    (carmen, ann, bo) = (counselor(), joined("ann"), joined("bo"))
    (pier, mill) = (propose(carmen, "Pier", 2, 5), propose(carmen, "Mill", 3, 5, day: 4))
    sign_up(ann, [pier, mill])
    (waiting, last, office) = (ann.open_tab("/"), bo.open_tab("/"), carmen.open_tab("/"))
    expect last.count(css("small", text: "Your name would confirm it.")) == 1
    last.click("Put my name down for Pier")
    expect last.is_visible("You're booked at Pier for 11:20 AM.")

    expect becomes_true(15s, () => waiting.is_visible("Booked for 11:00 AM"))
    expect turnouts(waiting) == ["Needs 3 more names", "Confirmed, 3 places left"]
    expect waiting.texts(css(".turnout small")) == ["0 of 3 so far", "2 of 5 booked"]
    expect not waiting.is_visible("Put my name down for Mill")
    expect becomes_true(15s, () => office.is_visible("1 gathering names, and 1 confirmed."))
    expect office.count(css(".sign-up")) == 0
  })
}

test "a member is asked before taking a place at a confirmed visit, until it's full" {
  play(() => {
    (carmen, ann, bo, cy) = (counselor(), joined("ann"), joined("bo"), joined("cy"))
    pier = propose(carmen, "Pier", 1, 2)
    sign_up(ann, [pier])
    tab = bo.open_tab("/")
    tab.click("Take an appointment at Pier")
    tab.click("Cancel")
    expect seen_by(bo, pier).mine is :not_down
    tab.click("Take an appointment at Pier")
    tab.click("Book me in")
    expect tab.is_visible("Booked for 11:20 AM")

    late = cy.open_tab("/")
    expect turnouts(late) == ["Confirmed, full"]
      and not late.is_visible("Take an appointment at Pier")
  })
}

test "a large minimum is drawn as a bar" {
  play(() => {
    ann = joined("ann")
    sign_up(ann, [propose(counselor(), "Pier", 20, 30)])
    tab = ann.open_tab("/")
    expect turnouts(tab) == ["Needs 19 more names"] and tab.count(css(".hat")) == 0
    expect tab.attribute(css(".bar > div"), "style")?.contains("width: 5%") == true
  })
}

test "a member sees their appointment, moves it, and gives it up" {
  play(() => {
    (carmen, ann, bo) = (counselor(), joined("ann"), joined("bo"))
    pier = propose(carmen, "Pier", 2, 4)
    for member in [bo, copy ann] { sign_up(member, [pier]) }
    tab = ann.open_tab("/")
    expect tab.texts(css(".ticket strong, .ticket h3, .ticket p"))
      == ["11:20 AM", "Wednesday, March 3, 2027", "20 minutes with Carmen", "Pier", "1 Pier Road"]

    tab.click("Change time")
    expect tab.texts(css(".times button")) == ["11:40 AM", "12:00 PM"]
    tab.click("12:00 PM")
    expect tab.texts(css(".ticket strong")) == ["12:00 PM"] and not tab.is_visible("Keep my time")

    tab.click("I can't make it")
    tab.click("Keep it")
    expect seen_by(ann, pier).mine == :booked(3)
    tab.click("I can't make it")
    tab.click("Give it up")
    expect tab.count(css(".ticket")) == 0 and turnouts(tab) == ["Confirmed, 3 places left"]
  })
}

test "a visit has an address to pass around, where a member can sign up" {
  play(() => {
    pier = propose(counselor(), "Pier", 3, 6)
    tab = joined("ann").open_tab("/")
    tab.click("Pier")
    expect tab.texts(css("dd")) == [
      "Wednesday, March 3, 2027, 11:00 AM to 1:00 PM",
      "1 Pier Road",
      "Up to 6, of 20 minutes each",
    ]

    tab.click("Put my name down for Pier")
    tab.click("Ask your crew to Pier")
    message = tab.copied() else ""
    expect message.contains("Pier on Wednesday, March 3, 2027 if we get 2 more names.")
    expect message.contains(": http") and message.ends_with("/visits/{pier}")

    tab.visit("/visits/nonesuch")
    expect tab.is_visible("There's no such visit.")
  })
}

// ## On a bad connection

test "a name is counted once, whatever the network does" {
  play(() => {
    _ = propose(counselor(), "Pier", 2, 5)
    tab = joined("ann").open_tab("/")
    tab.set_network(each(:lost_request(1), :lost_reply(1), :repeat(5s)))
    tab.click("Put my name down for Pier")
    wait(45s)
    expect turnouts(tab) == ["Needs 1 more name"] and tab.is_visible("Your name is down")
  })
}

test "a member whose tap arrives after they've been booked elsewhere is told why it's refused" {
  play(() => {
    (carmen, ann, bo) = (counselor(), joined("ann"), joined("bo"))
    (pier, _) = (propose(carmen, "Pier", 2, 5), propose(carmen, "Mill", 1, 5, day: 4))
    sign_up(ann, [pier])
    tab = ann.open_tab("/")
    tab.set_network(:late_request(2s))
    tab.click("Put my name down for Mill")
    sign_up(bo, [pier])
    wait(10s)
    expect tab.is_visible("You already have an appointment at Pier, and can only hold one.")
    expect tab.texts(css(".ticket h3")) == ["Pier"]
    expect turnouts(tab) == ["Needs 1 more name", "Confirmed, 3 places left"]
  })
}

test "a visit whose last time has begun offers no appointment, and no change of time" {
  play(() => {
    (ann, bo) = (joined("ann"), joined("bo"))
    sign_up(ann, [propose(counselor(), "Pier", 1, 5, day: 1)])
    wait(9h + 20m)
    (booked, late) = (ann.open_tab("/"), bo.open_tab("/"))
    expect turnouts(late) == ["Confirmed, under way"]
    expect not late.is_visible("Take an appointment at Pier")
    expect booked.is_visible("I can't make it") and not booked.is_visible("Change time")
  })
}

test "a visit that's under way offers just the free times that haven't begun" {
  play(() => {
    Day { tower, proposal: bridge, bo, cy, di, .. } = tower_day()
    set_clock(11, 40)
    tab = cy.open_tab("/")
    expect turnouts(tab) == ["Needs 1 more name", "Confirmed, under way, 3 places left"]
    expect tab.count(css(".hat")) == 2 + 5
    tab.click("Take an appointment at Tower")
    tab.click("Book me in")
    expect tab.is_visible("Booked for 12:00 PM") and seen_by(cy, bridge).count == 0

    expect refusal(cy, Server.sign_ups.change_time(tower, 2))
      == "That time has already begun. Please choose a later one."
    tab.click("Change time")
    expect tab.texts(css(".times button")) == ["12:20 PM", "12:40 PM"]
    tab.click("12:40 PM")
    expect tab.is_visible("Booked for 12:40 PM")

    // Bo's own time has passed.
    bo.send(Server.sign_ups.change_time(tower, 3))
    expect seen_by(bo, tower).mine == :booked(3)

    // Nobody changes anything, and the last place still goes from a board that's open.
    late = di.open_tab("/")
    expect turnouts(late)[1] == "Confirmed, under way, 1 place left"
    set_clock(12, 20)
    expect refusal(di, signing_up(di, tower))
      == "Sorry, the last appointment at Tower has begun or been taken."
    expect becomes_true(5s, () => turnouts(late)[1] == "Confirmed, under way")
    expect not late.is_visible("Take an appointment at Tower")
  })
}

test "a member sees their own marks in place of their ticket, and nobody else's" {
  play(() => {
    Day { tower, cara, ann, bo, .. } = tower_day()
    set_clock(11, 30)
    (his, hers) = (bo.open_tab("/"), ann.open_tab("/"))
    cara.send(marking(cara, tower, 1, :missed))
    expect becomes_true(
      5s,
      () => his.texts(css(".my-mark")) == ["Your 11:20 AM appointment: Missed"],
    )
    expect his.count(css(".ticket")) == 0 and hers.count(css(".my-mark")) == 0
    expect ann.send(Server.visits.my_marks(tower)).is_empty()

    his.click("Take an appointment at Tower")
    his.click("Book me in")
    expect his.texts(css(".ticket strong")) == ["11:40 AM"] and his.count(css(".my-mark")) == 1
    set_clock(11, 45)
    cara.send(marking(cara, tower, 2, :seen))
    set_clock(13, 0)
    wait(5s)
    his.visit("/visits/{tower}")
    expect his.texts(css(".my-mark"))
      == ["Your 11:20 AM appointment: Missed", "Your 11:40 AM appointment: Seen"]
  })
}
