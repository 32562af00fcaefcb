// What a counselor is told when a colleague edits their visit.
import calls { Seen }
import tasks
import test_tabs
import server/scenarios { checkpoint, set_peer, wait }
import ./earlier_data { restart_with_accounts }
import ./main { play }
import ./office {
  Day, dismiss_updates, letters_to, mail_to, news_of, quiet_day, revise, revising, sent_to, sign_up,
  signing_up, subjects, updates_of,
}
import ./people { id_of }
import ./scheduling
import ./updates

with scenarios, test_tabs

test "a counselor is told of a colleague's new directions, as the members are" {
  play(() => {
    Day { tower, cara, dev, ann, bo, .. } = quiet_day()
    since = checkpoint()
    revise(dev, tower, it => { it.directions = "Gate 9" })
    expect updates_of(cara) == [
      "A colleague has edited your visit to Tower. It's confirmed for Mar 2 from 11:00 AM to 1:40 PM, at 1 Tower Road. Directions: Gate 9",
    ]

    expect letters_to("Cara", since) == [
      [
        "A colleague has edited your visit to Tower. It's confirmed.",
        "When: Tuesday, March 2 from 11:00 AM to 1:40 PM",
        "Where: 1 Tower Road",
        "Gate 9",
        "Here's who has signed up:",
        "https://app.example/visits/{tower}",
      ],
    ]

    expect mail_to("Dev", since).is_empty() and updates_of(dev).is_empty()
    for (name, member) in [("Ann", ann), ("Bo", bo)] {
      expect updates_of(member) == ["The directions for Tower on Mar 2 have changed: Gate 9"]
      expect mail_to(name, since) is [sent] and sent.contains("Gate 9")
    }
  })
}

test "a counselor is told of a colleague's move, but not of her own or of a save with no change" {
  play(() => {
    Day { proposal: mill, cara, dev, .. } = quiet_day()
    since = checkpoint()
    revise(dev, mill, it => { it.occasion.date.day = 10 })
    expect updates_of(cara) == [
      "A colleague has edited your visit to Mill. It's still gathering names for Mar 10 from 11:00 AM to 1:40 PM, at 1 Mill Road. It has no directions.",
    ]

    expect letters_to("Cara", since) is [sent]
      and sent[..2] == [
        "A colleague has edited your visit to Mill. It's still gathering names.",
        "When: Wednesday, March 10 from 11:00 AM to 1:40 PM",
      ]

    (told_at, later) = (cara.send(Server.updates.mine())[0].at, checkpoint())
    revise(dev, mill, _ => {})
    revise(cara, mill, it => { it.directions = "Gate 3" })
    expect mail_to("Cara", later).is_empty()
    expect cara.send(Server.updates.mine()).map(it => it.at) == [told_at]
  })
}

test "an edit that confirms the visit is one update and one mail, which have both" {
  play(() => {
    Day { proposal: mill, cara, dev, cy, .. } = quiet_day()
    sign_up(cy, [mill])
    since = checkpoint()
    revise(dev, mill, it => { (it.minimum, it.directions) = (1, "Gate 2") })
    expect updates_of(cara) == [
      "A colleague has edited your visit to Mill. It's confirmed for Mar 9 from 11:00 AM to 1:40 PM, at 1 Mill Road. Directions: Gate 2",
    ]

    expect letters_to("Cara", since) is [sent]
      and sent[0].ends_with("It's confirmed.")
      and sent.has("Gate 2")
  })
}

test "a sign-up that confirms the visit doesn't bury an edit that she hasn't read or been mailed" {
  play(() => {
    Day { proposal: mill, cara, dev, cy, di, .. } = quiet_day()
    since = checkpoint()
    set_peer("smtp", :down)
    revise(dev, mill, it => { (it.minimum, it.directions) = (2, "Gate 2") })
    wait(1s)
    for member in [cy, di] { sign_up(member, [mill]) }
    set_peer("smtp", :ok)
    wait(15m)
    expect updates_of(cara) is [shown]
      and shown.contains("It's confirmed")
      and shown.contains("Gate 2")
    expect letters_to("Cara", since) is [sent] and sent.has("Gate 2")
    expect subjects(sent_to("Cara", since)) == ["Your visit on Tuesday, March 9 is confirmed"]
  })
}

test "her own edit that confirms the visit is added to a colleague's, just if that's unread" {
  is_dismissed = each(false, true)
  play(() => {
    Day { proposal: mill, cara, dev, cy, .. } = quiet_day()
    sign_up(cy, [mill])
    first = checkpoint()
    revise(dev, mill, it => { it.directions = "Gate 2" })
    expect mail_to("Cara", first).size == 1
    if is_dismissed { dismiss_updates(cara) }

    since = checkpoint()
    revise(cara, mill, it => { it.minimum = 1 })
    (shown, letters) = (updates_of(cara), letters_to("Cara", since))
    expect subjects(sent_to("Cara", since)) == ["Your visit on Tuesday, March 9 is confirmed"]
    if is_dismissed {
      expect shown == ["Your visit to Mill on Mar 9 has enough names, and is now on your rounds."]
      expect letters[0][0].starts_with("The visit to Mill has enough names.")
    } else {
      expect shown == [
        "A colleague has edited your visit to Mill. It's confirmed for Mar 9 from 11:00 AM to 1:40 PM, at 1 Mill Road. Directions: Gate 2",
      ]

      expect letters[0].has("Gate 2")
    }
  })
}

test "a cancellation replaces the unread updates about an edit" {
  play(() => {
    Day { tower, cara, dev, ann, .. } = quiet_day()
    revise(dev, tower, it => { it.directions = "Gate 9" })
    dev.send(Server.scheduling.cancel(tower, Seen.of(:confirmed), "Rain"))
    expect updates_of(cara)
      == ["Your visit to Tower on Mar 2 was canceled, so you don't need to go. Rain"]
    expect updates_of(ann)
      == ["The visit to Tower on Mar 2 was canceled, so your appointment is off. Rain"]
  })
}

test "a counselor is told of an edit, in whichever order it and the last name arrive" {
  play(() => {
    Day { proposal: mill, cara, dev, cy, di, .. } = quiet_day()
    revise(cara, mill, it => { it.minimum = 2 })
    sign_up(cy, [mill])
    sent = [
      dev.new_call(revising(dev, mill, it => { it.directions = "Gate 2" })),
      di.new_call(signing_up(di, mill)),
    ]
    simulate(only: [], () => {
      expect tasks.map_index(2, i => sent[i].send().status()) == [200, 200]
      expect news_of(cara) is [:edited(shown)]
        and shown.is_confirmed
        and shown.directions == "Gate 2"
    })
  })
}

test "news of an edit replaces that of a handover, and goes when the visit does" {
  play(() => {
    Day { tower, proposal: mill, cara, dev, .. } = quiet_day()
    for id in [copy tower, copy mill] {
      revise(dev, id, it => { it.limit = 7 })
    }

    cara.send(Server.scheduling.cancel(tower, Seen.of(:confirmed), ""))
    cara.send(Server.scheduling.hand_over(mill, id_of(cara, "Dev")))
    expect updates_of(cara).is_empty()
    revise(cara, mill, it => { it.limit = 6 })
    expect updates_of(dev) is [shown] and shown.contains("your visit to Mill")
  })
}

test "a former counselor who is booked at their own visit keeps the news of their booking" {
  play(() => {
    Day { tower, cara, dev, .. } = quiet_day()
    restart_with_accounts(demoted: [id_of(dev, "Cara")])
    sign_up(cara, [tower])
    revise(dev, tower, it => { it.limit = 7 })
    expect news_of(cara) == [:booked([])]
  })
}
