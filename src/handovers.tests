// These scenes hand visits from one counselor to another.
import calls { Seen }
import tasks
import test_tabs { css }
import server/scenarios { becomes_true, checkpoint, move_clock, wait }
import ./account { email_of, joined, signed_in }
import ./earlier_data { restart_with_accounts }
import ./history
import ./main { play }
import ./office {
  counselor, details_for, dismiss_updates, mail_to, news_of, propose, refusal, revise, seen_by,
  sign_up, updates_of,
}
import ./people { invited }
import ./rounds
import ./scheduling

with scenarios, test_tabs

test "a visit that's handed over keeps its names, and its old counselor can then leave" {
  play(() => {
    (admin, ann, bo) = (signed_in("admin"), joined("ann"), joined("bo"))
    ((cara, cara_id), (dev, dev_id)) = (invited("Cara", :counselor), invited("Dev", :counselor))
    tower = propose(cara, "Tower", 2, 4)
    sign_up(ann, [tower])
    disabling = Server.people.set_disabled(cara_id, true)
    expect refusal(admin, disabling).contains("Tower")

    since = checkpoint()
    admin.send(Server.scheduling.hand_over(tower, dev_id))
    expect mail_to("Cara", since) is [to_cara]
      and to_cara.contains("Tower on Wednesday, March 3 has been handed over to Dev")
    expect mail_to("Dev", since) is [to_dev]
      and to_dev.contains("Tower has been handed over to you. It's still gathering names.")
      and to_dev.contains("When: Wednesday, March 3 at 11:00 AM")
    expect updates_of(cara) == ["Your visit to Tower on Mar 3 has been handed over to Dev."]
    expect updates_of(dev) == ["The visit to Tower on Mar 3 has been handed over to you."]
    expect mail_to("ann", since).is_empty() and mail_to("admin", since).is_empty()

    admin.send(disabling)
    sign_up(bo, [tower])
    expect (seen_by(ann, tower).mine, seen_by(bo, tower).mine) == (:booked(0), :booked(1))
    expect seen_by(ann, tower).counselor == "Dev"
    expect mail_to("Dev", since) is [_, sent] and sent.contains("Tower has enough names")
    expect mail_to("Cara", since).size == 1
  })
}

test "a counselor takes a visit once it doesn't overlap their own, and only the other is told" {
  play(() => {
    (cara, (dev, dev_id), ann) = (counselor("Cara"), invited("Dev", :counselor), joined("ann"))
    (tower, noon) = (propose(cara, "Tower", 1, 4), details_for("Mill", 2, 4, hour: 12))
    sign_up(ann, [tower])
    mill = dev.send(Server.scheduling.propose(noon))
    wait(30s)
    (taking, since) = (Server.scheduling.hand_over(tower, dev_id), checkpoint())
    expect refusal(dev, taking)
      == "That overlaps the visit to Mill, and a counselor can't be at both."
    expect seen_by(ann, tower).counselor == "Cara" and news_of(cara) == [:confirmed]

    revise(dev, mill, it => { it.occasion.first_time.minute = 20 })
    dev.send(taking)
    expect seen_by(ann, tower).mine == :booked(0)
    expect dev.send(Server.rounds.confirmed()).map(it => (it.visit.id, it.is_mine))
      == [(tower, true)]
    expect not cara.send(Server.rounds.roster(tower)).is_mine
    expect news_of(cara) == [:handed_away("Dev")] and news_of(dev).is_empty()
    expect ["Cara", "Dev", "ann"].map(name => mail_to(name, since).size) == [1, 0, 0]

    wait(60h)
    expect cara.send(Server.history.list()).map(it => (it.site, it.counselor))
      == [("Tower", "Dev"), ("Mill", "Dev")]
  })
}

test "only a counselor hands over a visit, only a live one, and only to a current counselor" {
  play(() => {
    (admin, cara, (ann, ann_id)) = (signed_in("admin"), counselor("Cara"), invited("ann"))
    ((_, dev_id), (_, gone_id)) = (invited("Dev", :counselor), invited("Eva", :counselor))
    admin.send(Server.people.set_disabled(gone_id, true))
    awaited_id = admin.send(Server.people.invite("Flo", email_of("Flo"), :counselor))
    (tower, mill) = (propose(cara, "Tower", 2, 4, day: 1), propose(cara, "Mill", 2, 4))
    for id in [ann_id, gone_id, awaited_id, "", "nobody"] {
      expect refusal(cara, Server.scheduling.hand_over(tower, id))
        == "Choose a counselor who has accepted their invitation, and isn't disabled."
    }

    expect ann.send(Server.scheduling.hand_over(tower, dev_id)) fails e and e.kind is :forbidden
    cara.send(Server.scheduling.cancel(mill, Seen.of(:gathering), ""))
    move_clock(8h)
    for id in [tower, mill] {
      expect refusal(cara, Server.scheduling.hand_over(id, dev_id)).contains("nothing to hand over")
      expect seen_by(ann, id).counselor == "Cara"
    }
  })
}

test "a visit can be handed back while it's under way, and no old news of it is left" {
  play(() => {
    ((cara, cara_id), (dev, dev_id)) = (invited("Cara", :counselor), invited("Dev", :counselor))
    tower = propose(cara, "Tower", 1, 4, day: 1)
    sign_up(joined("ann"), [tower])
    wait(8h + 30m)
    since = checkpoint()
    dev.send(Server.scheduling.hand_over(tower, cara_id))
    expect news_of(cara) == [:confirmed] and mail_to("Cara", since).is_empty()

    cara.send(Server.scheduling.hand_over(tower, dev_id))
    expect news_of(cara).is_empty() and news_of(dev) == [:handed_to_you]
    expect mail_to("Dev", since) is [sent] and sent.contains("It's confirmed.")
    cara.send(Server.scheduling.hand_over(tower, cara_id))
    expect news_of(cara).is_empty() and news_of(dev) == [:handed_away("Cara")]
  })
}

test "a former counselor who is booked at their own visit is only told of it as a member" {
  is_read = each(false, true)
  play(() => {
    ((cara, cara_id), (dev, dev_id)) = (invited("Cara", :counselor), invited("Dev", :counselor))
    tower = propose(cara, "Tower", 1, 4, day: 1)
    restart_with_accounts(demoted: [cara_id])
    sign_up(cara, [tower])
    if is_read { dismiss_updates(cara) }
    dev.send(Server.scheduling.hand_over(tower, dev_id))
    expect news_of(cara) == if is_read { [] } else { [:booked([])] }
    expect seen_by(cara, tower).mine == :booked(0)
    wait(10h)
    expect seen_by(cara, tower).status is :finished
  })
}

// ## On the page

test "a counselor picks from the other current counselors, and is told of an overlap" {
  play(() => {
    (admin, cara, dev, ann) =
      (signed_in("admin"), counselor("Cara"), counselor("Dev"), joined("ann"))
    admin.send(Server.people.set_disabled(invited("Eva", :counselor).1, true))
    _ = admin.send(Server.people.invite("Flo", email_of("Flo"), :counselor))
    (tower, _) = (propose(cara, "Tower", 2, 4), propose(admin, "Mill", 2, 4))
    expect not ann.open_tab("/visits/{tower}").is_visible("Hand over")

    tab = dev.open_tab("/visits/{tower}")
    tab.click("Hand over")
    expect tab.texts(css("option"))
      == ["Choose…", "Admin (admin@example.com)", "Dev (dev@example.com)"]
    tab.type("New counselor", "Admin (admin@example.com)")
    tab.click("Hand it over")
    expect tab.has_text(css("form"), "That overlaps the visit to Mill")

    tab.type("New counselor", "Dev (dev@example.com)")
    tab.click("Hand it over")
    expect tab.is_visible("A benefits visit with Dev") and not tab.is_visible("Hand it over")
    tab.click("Visits")
    expect tab.texts(css(".visit > p")) == ["With Dev", "With Admin"]
  })
}

test "a saved visit whose counselor has left needs one, until it's handed over or closes" {
  is_disabled = each(true, false)
  play(() => {
    ((cara, cara_id), dev) = (invited("Cara", :counselor), counselor("Dev"))
    (ann, bo) = (joined("ann"), joined("bo"))
    (tower, mill) = (propose(cara, "Tower", 2, 4), propose(cara, "Mill", 1, 4, day: 4))
    _ = propose(dev, "Pier", 2, 4, day: 5)
    sign_up(ann, [tower])
    sign_up(bo, [mill])
    if is_disabled {
      restart_with_accounts(disabled: [cara_id])
    } else {
      restart_with_accounts(demoted: [cara_id])
    }

    for path in ["/", "/visits/{tower}"] {
      expect not ann.open_tab(path).screen().contains("Needs a counselor")
    }

    (board, sheet) = (dev.open_tab("/"), dev.open_tab("/rounds"))
    expect board.texts(css(".visit > p"))
      == ["With Cara Needs a counselor", "With Dev", "With Cara Needs a counselor"]
    expect sheet.texts(css(".badge")) == ["Needs a counselor", "1 of 4 booked"]

    tab = dev.open_tab("/visits/{tower}")
    expect tab.is_visible("Needs a counselor") and tab.texts(css(".name")) == ["ann"]
    tab.click("Hand over")
    tab.type("New counselor", "Dev (dev@example.com)")
    tab.click("Hand it over")
    expect not tab.is_visible("Needs a counselor") and tab.texts(css(".name")) == ["ann"]
    expect becomes_true(15s, () => board.count(css(".badge")) == 1)

    dev.send(Server.scheduling.cancel(mill, Seen.of(:confirmed), ""))
    expect not dev.open_tab("/visits/{mill}").is_visible("Needs a counselor")
  })
}

test "a saved visit no longer needs a counselor once its own is back" {
  play(() => {
    (admin, (cara, cara_id)) = (signed_in("admin"), invited("Cara", :counselor))
    tower = propose(cara, "Tower", 2, 4)
    restart_with_accounts(disabled: [cara_id])
    expect admin.send(Server.scheduling.needing_a_counselor()) == [tower]
    admin.send(Server.people.set_disabled(cara_id, false))
    expect admin.send(Server.scheduling.needing_a_counselor()).is_empty()
  })
}

// ## Between people

test "of a handover and its new counselor's removal that arrive at once, just one is accepted" {
  play(() => {
    (admin, cara, (_, dev_id)) = (signed_in("admin"), counselor("Cara"), invited("Dev", :counselor))
    tower = propose(cara, "Tower", 2, 4)
    removal =
      each(Server.people.set_disabled(dev_id, true), Server.people.set_role(dev_id, :member))
    sent = [admin.new_call(removal), cara.new_call(Server.scheduling.hand_over(tower, dev_id))]
    simulate(only: [], () => {
      statuses = tasks.map_index(2, i => sent[i].send().status())
      expect (statuses, seen_by(cara, tower).counselor) is ([200, 400], "Cara")
        | ([400, 200], "Dev")
    })
  })
}

test "of two visits at the same time that are handed to one counselor at once, they get one" {
  play(() => {
    (givers, (_, dev_id)) = ([counselor("Cara"), counselor("Eva")], invited("Dev", :counselor))
    ids = givers.map(giver => propose(giver, "Tower", 2, 4))
    simulate(only: [], () => {
      refusals =
        tasks.map_index(2, i => refusal(givers[i], Server.scheduling.hand_over(ids[i], dev_id)))
      expect refusals.count(it => it.contains("overlaps")) == 1
      expect ids.count(id => seen_by(givers[0], id).counselor == "Dev") == 1
    })
  })
}
