import calls { Seen }
import test_tabs { css }
import server/scenarios { checkpoint, kill, set_peer, start, wait }
import ./account { joined, signed_in }
import ./main { play }
import ./office {
  Day, booking, clearing, counselor, details_for, letters_to, mail_to, marking, news_of, propose,
  quiet_day, revise, seen_by, sent_to, set_clock, sign_up, subjects, tower_day, updates_of,
  updates_on,
}
import ./people { invited }
import ./scheduling
import ./sign_ups
import ./visit { Status }

with scenarios, test_tabs

test "everyone on a visit is told when it's confirmed, and which choices they've come off" {
  play(() => {
    (carmen, ann, bo, cy) = (counselor(), joined("ann"), joined("bo"), joined("cy"))
    (pier, mill) = (propose(carmen, "Pier", 2, 5), propose(carmen, "Mill", 3, 5, day: 4))
    yard = propose(carmen, "Yard", 3, 5, day: 5)
    since = checkpoint()
    sign_up(cy, [mill])
    sign_up(ann, [mill, pier, yard])
    sign_up(bo, [pier])
    expect mail_to("ann", since) is [to_ann]
      and to_ann.contains("Wednesday, March 3 at 11:00 AM")
      and to_ann.contains("https://app.example/visits/{pier}")
    expect mail_to("bo", since) is [to_bo] and to_bo.contains("Wednesday, March 3 at 11:20 AM")
    expect mail_to("cy", since).is_empty() and news_of(cy).is_empty()

    tab = ann.open_tab("/")
    expect updates_on(tab) == [
      "You're booked at Pier on Mar 3, so your name came off Mill on Mar 4 at 11:00 AM and Yard on Mar 5 at 11:00 AM.",
    ]
    tab.click("Dismiss the update about Pier")
    tab.reload()
    expect tab.count(css(".update")) == 0 and tab.count(css(".ticket")) == 1
  })
}

test "a cancellation replaces the news of a booking, and isn't dismissed along with it" {
  play(() => {
    (carmen, ann) = (counselor(), joined("ann"))
    pier = propose(carmen, "Pier", 1, 5)
    sign_up(ann, [pier])
    booked_at = ann.send(Server.updates.mine())[0].at
    wait(1m)
    since = checkpoint()
    carmen.send(Server.scheduling.cancel(pier, Seen.of(:confirmed), "Flooded."))
    ann.send(Server.updates.dismiss(pier, booked_at))
    expect mail_to("ann", since) is [sent] and sent.contains("your appointment is off.\n\nFlooded.")
    expect updates_of(ann)
      == ["The visit to Pier on Mar 3 was canceled, so your appointment is off. Flooded."]
  })
}

test "a member is told of each choice that's canceled or lapses, newest first" {
  play(() => {
    (carmen, ann) = (counselor(), joined("ann"))
    (pier, mill) = (propose(carmen, "Pier", 2, 5, day: 1), propose(carmen, "Mill", 2, 5))
    sign_up(ann, [pier, mill])
    since = checkpoint()
    carmen.send(Server.scheduling.cancel(mill, Seen.of(:gathering), "Rain."))
    wait(9h)
    expect mail_to("ann", since) is [sent] and sent.contains("your name is off its list")
    expect updates_of(ann) == [
      "The visit to Pier on Mar 1 didn't get enough names in time.",
      "The visit to Mill on Mar 3 was canceled, so your name came off it. Rain.",
    ]
  })
}

test "mail waits out a broken relay, and isn't sent for an appointment that's been given up" {
  play(() => {
    (carmen, ann, bo) = (counselor(), joined("ann"), joined("bo"))
    pier = propose(carmen, "Pier", 2, 5)
    set_peer("smtp", :down)
    for member in [copy ann, bo] { sign_up(member, [pier]) }
    ann.send(Server.sign_ups.give_up(pier))
    wait(1m)
    since = checkpoint()
    set_peer("smtp", :ok)
    wait(15m)
    expect mail_to("bo", since).size == 1 and mail_to("ann", since).is_empty()
    expect news_of(ann).is_empty()
  })
}

test "a counselor is told when their own visit is confirmed" {
  play(() => {
    (carmen, dev, ann) = (counselor(), counselor("Dev"), joined("ann"))
    (pier, since) = (propose(carmen, "Pier", 1, 5), checkpoint())
    sign_up(ann, [pier])
    expect mail_to("Carmen", since) is [sent] and sent.contains("Wednesday, March 3 at 11:00 AM")
    expect mail_to("Dev", since).is_empty() and news_of(dev).is_empty()
    expect updates_of(carmen)
      == ["Your visit to Pier on Mar 3 has enough names, and is now on your rounds."]

    dev.send(Server.scheduling.cancel(pier, Seen.of(:confirmed), ""))
    expect news_of(carmen) == [:canceled_by_colleague]
  })
}

test "a counselor is told why a colleague canceled their visit, but not of their own cancellation" {
  status = each(Status.gathering, :confirmed)
  play(() => {
    (cara, dev, ann) = (counselor("Cara"), counselor("Dev"), joined("ann"))
    (tower, mill) = (propose(dev, "Tower", 1, 4), propose(dev, "Mill", 1, 4, day: 4))
    if status is :confirmed { sign_up(ann, [tower]) }
    wait(30s)
    since = checkpoint()
    cara.send(Server.scheduling.cancel(tower, Seen.of(status), "Site closed"))
    dev.send(Server.scheduling.cancel(mill, Seen.of(:gathering), "Rain"))
    expect mail_to("Dev", since) is [sent]
      and sent.contains("Tower on Wednesday, March 3")
      and sent.contains("Site closed")
    expect updates_of(dev)
      == ["Your visit to Tower on Mar 3 was canceled, so you don't need to go. Site closed"]
    expect mail_to("Cara", since).is_empty() and news_of(cara).is_empty()
  })
}

test "a booked member is told of new directions, and still of their booking" {
  play(() => {
    (cara, ann, bo) = (counselor("Cara"), joined("ann"), joined("bo"))
    (tower, mill) = (propose(cara, "Tower", 2, 4), propose(cara, "Mill", 2, 4, day: 4))
    revise(cara, tower, it => { it.directions = "Use gate 1" })
    sign_up(bo, [tower])
    sign_up(ann, [mill, tower])
    wait(30s)
    since = checkpoint()
    revise(cara, tower, it => { it.directions = "Use gate 4" })
    expect mail_to("ann", since) is [sent]
      and sent.contains("Wednesday, March 3 at 11:20 AM")
      and sent.contains("Use gate 4")
      and not sent.contains("Use gate 1")
    expect mail_to("bo", since) is [to_bo] and to_bo.contains("Wednesday, March 3 at 11:00 AM")
    expect updates_of(ann) == [
      "You're booked at Tower on Mar 3, so your name came off Mill on Mar 4 at 11:00 AM. Its directions have changed: Use gate 4",
    ]

    (told, later) = (ann.send(Server.updates.mine()), checkpoint())
    revise(cara, tower, it => { it.limit = 5 })
    expect ["ann", "bo", "Cara"].all(name => mail_to(name, later).is_empty())
    expect ann.send(Server.updates.mine()) == told
  })
}

test "news of new directions still names the counselor whose booking is unread" {
  play(() => {
    Day { tower, cara, dev, di, .. } = tower_day()
    since = checkpoint()
    set_peer("smtp", :down)
    dev.send(booking(dev, "Di", tower, 4))
    tab = di.open_tab("/")
    expect updates_on(tab) == ["Dev booked you at Tower on Mar 2."]
    wait(1s)
    revise(cara, tower, it => { it.directions = "Use gate 4" })
    set_peer("smtp", :ok)
    wait(2m)
    expect mail_to("Di", since) is [sent]
      and sent.starts_with("Dev has booked you an appointment. The visit to Tower is on, and")
    expect updates_on(tab)
      == ["Dev booked you at Tower on Mar 2. Its directions have changed: Use gate 4"]
  })
}

test "each change of directions is news, even once the last has been read, or if they're removed" {
  play(() => {
    (cara, ann) = (counselor("Cara"), joined("ann"))
    tower = propose(cara, "Tower", 1, 4)
    sign_up(ann, [tower])
    for gate in [3, 4] {
      revise(cara, tower, it => { it.directions = "Use gate {gate}" })
    }

    tab = ann.open_tab("/")
    expect updates_on(tab)
      == ["You're booked at Tower on Mar 3. Its directions have changed: Use gate 4"]
    tab.click("Dismiss the update about Tower")
    wait(30s)

    since = checkpoint()
    revise(cara, tower, it => { it.directions = "" })
    expect mail_to("ann", since) is [sent] and sent.contains("its directions have been removed.")
    expect updates_on(tab) == ["The directions for Tower on Mar 3 have been removed."]
    ann.send(Server.sign_ups.give_up(tower))
    expect news_of(ann).is_empty()
  })
}

test "a name that's only down isn't told of new directions, until its booking has them" {
  play(() => {
    (cara, ann) = (counselor("Cara"), joined("ann"))
    (tower, since) = (propose(cara, "Tower", 2, 4), checkpoint())
    sign_up(ann, [tower])
    revise(cara, tower, it => { it.directions = "Use gate 3" })
    expect mail_to("ann", since).is_empty() and news_of(ann).is_empty()

    revise(cara, tower, it => {
      it.directions = "Use gate 4"
      it.minimum = 1
    })

    expect mail_to("ann", since) is [sent] and sent.contains("Use gate 4")
    expect news_of(ann) == [:booked([])]
  })
}

test "news of a booking goes once the visit is over, or the member is made a counselor" {
  play(() => {
    (carmen, ann, (bo, bo_id)) = (counselor(), joined("ann"), invited("bo"))
    pier = propose(carmen, "Pier", 1, 2, day: 1)
    for member in [copy ann, copy bo] { sign_up(member, [pier]) }
    signed_in("admin").send(Server.people.set_role(bo_id, :counselor))
    expect news_of(bo).is_empty() and news_of(ann).size == 1
    wait(9h)
    expect news_of(ann).is_empty()
  })
}

// ## Which visits a member came off

test "an update names each visit that a member came off by its day and hour, as they were" {
  play(() => {
    Day { cara, cy, di, .. } = quiet_day()
    yards = [(16, 11), (16, 18), (17, 11)].map(((day, hour)) => {
      cara.send(Server.scheduling.propose(details_for("Yard", 2, 6, day: day, hour: hour)))
    })

    sign_up(cy, yards)
    sign_up(di, yards[..1])
    told = "You're booked at Yard on Mar 16, so your name came off Yard on Mar 16 at 6:00 PM and Yard on Mar 17 at 11:00 AM."
    expect updates_of(cy) == [told]

    revise(cara, yards[2], it => {
      it.occasion = details_for("Pier", 2, 6, day: 18, hour: 9).occasion
    })

    expect updates_of(cy) == [told]
    kill()
    start([])
    expect updates_of(cy) == [told]
  })
}

test "a clearing names every visit that the member came off, in the order that they chose them" {
  play(() => {
    Day { tower, proposal: mill, cara, bo, .. } = quiet_day()
    yard = propose(cara, "Yard", 3, 8, day: 16)
    set_clock(11, 25)
    cara.send(marking(cara, tower, 1, :missed))
    since = checkpoint()
    sign_up(bo, [yard, mill])
    cara.send(clearing(cara, tower, 1))
    expect updates_of(bo) == [
      "You have your appointment at Tower on Mar 2 at 11:20 AM again, so your name came off Yard on Mar 16 at 11:00 AM and Mill on Mar 9 at 11:00 AM.",
    ]

    expect letters_to("Bo", since).map(it => it[0]) == [
      "You have your appointment at Tower again, so your name came off Yard on March 16 at 11:00 AM, and Mill on March 9 at 11:00 AM.",
    ]

    expect subjects(sent_to("Bo", since))
      == ["You have your benefits appointment on Tuesday, March 2 again"]
  })
}

test "a mark takes away a walk-up's unread update, and clearing doesn't bring it back" {
  play(() => {
    Day { tower, proposal: mill, cara, cy, .. } = quiet_day()
    sign_up(cy, [mill])
    set_clock(11, 45)
    cara.send(booking(cara, "Cy", tower, 2))
    expect updates_of(cy)
      == ["Cara booked you at Tower on Mar 2, so your name came off Mill on Mar 9 at 11:00 AM."]
    wait(30s)

    since = checkpoint()
    cara.send(marking(cara, tower, 2, :seen))
    expect news_of(cy).is_empty()
    cara.send(clearing(cara, tower, 2))
    expect news_of(cy).is_empty() and mail_to("Cy", since).is_empty()
    expect seen_by(cy, tower).mine == :booked(2) and seen_by(cy, mill).count == 0
  })
}
