// These scenes call the server directly. Tower's slots are 0 at 11:00, 1 at 11:20, and so on.
import calls { Seen }
import tasks
import test_tabs { css }
import server/scenarios { TestClient, checkpoint, wait }
import ./account { email_of, signed_in }
import ./main { play }
import ./office {
  Day, booking, counselor, propose, refusal, revise, seen_by, set_clock, sign_up, signing_up,
  tower_day, write_profile,
}
import ./people { id_of, invited }
import ./rounds
import ./sign_ups

with scenarios, test_tabs

const not_free = "That time is no longer free. Please choose another."

// ## Booking a member

test "only a counselor books, and only a current member with no appointment, into a free time" {
  play(() => {
    Day { tower, proposal: bridge, cara, dev, ann, di, .. } = tower_day()
    dev.send(booking(dev, "Cy", tower, 4))
    for slot in [4, 6] {
      expect refusal(dev, booking(dev, "Di", tower, slot)) == not_free
    }

    expect refusal(dev, booking(dev, "Ann", tower, 5))
      == "They already have an appointment at Tower on March 2, and can only hold one."
    expect refusal(dev, booking(dev, "Di", bridge, 1))
      == "The visit to Bridge is still gathering names, which only members can put down."
    expect ann.send(booking(dev, "Di", tower, 5)) fails e and e.kind is :forbidden

    (_, gone_id) = invited("Ed")
    cara.send(Server.people.set_disabled(gone_id, true))
    awaited_id = cara.send(Server.people.invite("Flo", email_of("Flo"), :member))
    for id in [gone_id, awaited_id, id_of(cara, "Cara"), "nobody"] {
      expect refusal(dev, Server.sheet.book_member(tower, 5, id, Seen.of(0)))
        == "Choose a member who has accepted any invitation, and isn't disabled."
    }

    expect seen_by(di, tower).count == 3 and seen_by(di, bridge).count == 0
  })
}

test "a counselor can book a time that has begun, until it ends or the visit does" {
  play(() => {
    Day { tower, dev, cy, .. } = tower_day()
    set_clock(12, 0)
    expect refusal(dev, booking(dev, "Cy", tower, 2))
      == "That time has ended. Please choose a later one."
    set_clock(12, 19)
    dev.send(booking(dev, "Cy", tower, 3))
    expect seen_by(cy, tower).mine == :booked(3)
    set_clock(13, 0)
    expect refusal(dev, booking(dev, "Di", tower, 5)) == "The visit to Tower is over."
  })
}

test "a booking is asked about again if the member's name has gone down elsewhere since" {
  play(() => {
    Day { tower, proposal: bridge, cara, cy, .. } = tower_day()
    stale = booking(cara, "Cy", tower, 2)
    sign_up(cy, [propose(cara, "Mill", 2, 4)])
    expect refusal(cara, stale)
      == "Their name is now down for 2 other visits. Do you still want to book them?"
    expect seen_by(cy, bridge).mine is :name_down
  })
}

fn found_by(staff: TestClient, typed: Str) -> List<Text> {
  staff.send(Server.sheet.find_members(typed)).map(it => it.name)
}

test "a counselor finds current members by part of a name or an address, an exact match first" {
  play(() => {
    (admin, (_, gone_id)) = (signed_in("admin"), invited("Zoe"))
    admin.send(Server.people.set_disabled(gone_id, true))
    _ = admin.send(Server.people.invite("Zora", email_of("Zora"), :member))
    _ = counselor("Zoltan")
    for name in ["Al", "Bo", "Cy", "Di", "Ed", "Jo", "Lo", "Mo"] { _ = invited("{name}zo") }
    (zo, _) = invited("Zo")
    expect found_by(admin, " zo@example.com")
      == ["Zo", "Alzo", "Bozo", "Cyzo", "Dizo", "Edzo", "Jozo", "Lozo"]

    write_profile(zo, it => { it.name = "José Núñez" })
    expect found_by(admin, "NUNE") == ["José Núñez"]
    for typed in ["Zoe", "Zora", "Zoltan", " "] { expect found_by(admin, typed).is_empty() }
  })
}

// ## Guests

// Who is at each of the visit's times.
fn sheet_at(staff: TestClient, id: Str) -> List<Text> {
  staff.send(Server.rounds.roster(id)).sittings.map(it => it.attendee?.name else "")
}

fn removing(id: Str, slot: Size, name: GuestName) -> calls.ExportCall<()> {
  Server.sheet.remove_guest(id, slot, Seen.of(:guest(name)))
}

test "a guest holds a time and counts as booked, and can be removed while the visit is live" {
  play(() => {
    Day { tower, proposal: bridge, cara, dev, ann, di, .. } = tower_day()
    since = checkpoint()
    cara.send(Server.sheet.book_guest(tower, 5, "Gus"))
    tab = ann.open_tab("/visits/{tower}")
    expect tab.texts(css(".turnout strong, .turnout small"))
      == ["Confirmed, 3 places left", "3 of 6 booked"]
    expect not tab.received_text().contains("Gus")
    tab.close()
    expect refusal(ann, Server.sign_ups.change_time(tower, 5)) == not_free
    expect revise(cara, tower, it => { it.limit = 5 }) fails e
      and e.message == "The limit has to be at least 6, to keep everyone's place."
    expect refusal(cara, Server.sheet.book_guest(bridge, 0, "Gus"))
      .contains("still gathering names")

    set_clock(11, 59)
    cara.send(Server.sheet.book_guest(tower, 2, "Gus"))
    expect seen_by(ann, tower).count == 4
    expect sheet_at(dev, tower) == ["Ann", "Bo", "Gus", "", "", "Gus"]

    set_clock(12, 0)
    cara.send(removing(tower, 2, "Gus"))
    expect seen_by(ann, tower).count == 3 and seen_by(di, tower).places_left == 1
    for call in [Server.sheet.book_guest(tower, 2, "Gus"), booking(cara, "Di", tower, 2)] {
      expect refusal(cara, call) == "That time has ended. Please choose a later one."
    }

    set_clock(13, 0)
    expect refusal(dev, removing(tower, 5, "Gus")) == "The visit to Tower is over."
    wait(5s)
    expect (seen_by(ann, tower).status, seen_by(ann, tower).count) == (:finished, 3)
    expect sheet_at(dev, tower) == ["Ann", "Bo", "", "", "", "Gus"]
    expect since.outgoing_calls("MAIL").is_empty()
  })
}

test "a guest's name isn't blank, and has up to 80 characters" {
  for name in ["", " \t", "\u{a0}\u{3000}", "é".repeat(81)] { expect GuestName.of(name) is none }
  expect GuestName.of("é".repeat(80)) is not none
}

test "only a counselor books or removes a guest, and only the guest whom they saw" {
  play(() => {
    Day { tower, cara, dev, ann, .. } = tower_day()
    cara.send(Server.sheet.book_guest(tower, 2, "Gus"))
    for call in [Server.sheet.book_guest(tower, 3, "Hal"), removing(tower, 2, "Gus")] {
      expect ann.send(call) fails e and e.kind is :forbidden
    }

    dev.send(removing(tower, 2, "Gus"))
    expect refusal(cara, removing(tower, 2, "Gus")) == "Nobody has that time."
    dev.send(Server.sheet.book_guest(tower, 2, "Hal"))
    expect refusal(cara, removing(tower, 2, "Gus"))
      == "Someone else has that time now. Check the sheet."
    as_guest = Server.sheet.remove_guest(tower, 0, Seen.of(:member(id_of(cara, "Ann"))))
    expect refusal(cara, as_guest) == "No guest has that time."
    expect sheet_at(cara, tower) == ["Ann", "Bo", "Hal", "", "", ""]
  })
}

// ## Between people

test "of a member, a guest, a sign-up and a move that race for the last time, just one gets it" {
  play(() => {
    Day { tower, cara, dev, bo, di, .. } = tower_day()
    set_clock(12, 30)
    sent = [
      cara.new_call(booking(cara, "Cy", tower, 5)),
      dev.new_call(Server.sheet.book_guest(tower, 5, "Gus")),
      di.new_call(signing_up(di, tower)),
      bo.new_call(Server.sign_ups.change_time(tower, 5)),
    ]

    simulate(only: [], () => {
      statuses = tasks.map_index(4, i => sent[i].send().status())
      expect statuses.sorted() == [200, 400, 400, 400]
      winner = ["Cy", "Gus", "Di", "Bo"][statuses.find(200) else panic("one did")]
      expect sheet_at(cara, tower)
        == ["Ann", if winner == "Bo" { "" } else { "Bo" }, "", "", "", winner]
    })
  })
}

test "a member who signs up just as two counselors book them gets one appointment" {
  play(() => {
    Day { tower, cara, dev, di, .. } = tower_day()
    mill = propose(dev, "Mill", 1, 4)
    sent = [
      cara.new_call(booking(cara, "Di", tower, 4)),
      dev.new_call(booking(dev, "Di", tower, 5)),
      di.new_call(signing_up(di, mill)),
    ]

    simulate(only: [], () => {
      expect tasks.map_index(3, i => sent[i].send().status()).sorted() == [200, 400, 400]
      expect (sheet_at(cara, tower) + sheet_at(cara, mill)).count(name => name == "Di") == 1
    })
  })
}

test "of a counselor's booking and another visit's confirmation at once, just one gets the member" {
  play(() => {
    Day { tower, proposal: bridge, cara, cy, di, .. } = tower_day()
    sent = [cara.new_call(booking(cara, "Cy", tower, 2)), di.new_call(signing_up(di, bridge))]
    simulate(only: [], () => {
      replies = tasks.map_index(2, i => sent[i].send())
      at_bridge = seen_by(di, bridge)
      outcome = (seen_by(cy, tower).mine, at_bridge.status, at_bridge.count, at_bridge.mine)
      if replies[0].status() == 200 {
        expect outcome == (:booked(2), :gathering, 1, :name_down)
      } else {
        expect replies[0].contains("already have an appointment at Bridge")
        expect outcome == (:booked_elsewhere, :confirmed, 2, :booked(1))
      }
    })
  })
}
