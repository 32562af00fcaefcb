// Who came. Tower's slots are 0 at 11:00, 1 at 11:20, and so on.
import calls { Seen }
import tasks
import server/scenarios { TestClient, checkpoint, kill, set_peer, start, wait }
import ./account { signed_in }
import ./history { Attendance }
import ./main { play }
import ./office {
  Day, booking, clearing, mail_to, marking, news_of, propose, refusal, seen_by, set_clock, sign_up,
  signing_up, tower_day, write_profile,
}
import ./people { id_of }
import ./profiles { AboutMe }
import ./rounds
import ./scheduling
import ./sheet
import ./sign_ups
import ./updates
import ./visits

with scenarios

// Each booked time's slot, name, and any mark, phone and topic.
fn record_of(staff: TestClient, id: Str) -> List<Text> {
  staff.send(Server.rounds.roster(id)).sittings.filter_map(sitting => {
    it = try sitting.attendee
    "{sitting.slot} {it.name} {it.mark?.name else "unmarked"} {it.phone} {it.topic}".trim()
  })
}

fn add_phone_and_topic(edit about: AboutMe) { (about.phone, about.topic) = ("555-0100", "Pension") }

test "a mark ends an appointment and keeps its time, and switching it ends no later one" {
  play(() => {
    Day { tower, proposal: bridge, cara, dev, ann, cy, .. } = tower_day()
    write_profile(ann, add_phone_and_topic)
    set_clock(11, 19)
    expect record_of(cara, tower) == ["0 Ann unmarked 555-0100 Pension", "1 Bo unmarked"]
    expect ann.send(marking(cara, tower, 0, :seen)) fails e and e.kind is :forbidden
    cara.send(marking(cara, tower, 0, :seen))
    expect refusal(cara, marking(cara, tower, 1, :seen)) == "That time hasn't begun yet."
    expect refusal(cara, Server.sheet.book_guest(tower, 0, "Gus")).contains("no longer free")

    expect refusal(ann, Server.sign_ups.change_time(tower, 3))
      == "You don't have an appointment at that visit."
    ann.send(Server.sign_ups.give_up(tower))
    expect ann.send(signing_up(ann, bridge)) == :booked(1)
      and seen_by(cy, bridge).mine == :booked(0)
    expect seen_by(ann, tower).count == 2
    expect record_of(cara, tower) == ["0 Ann seen", "1 Bo unmarked"]

    dev.send(marking(dev, tower, 0, :missed))
    kill()
    start([])
    expect record_of(cara, tower) == ["0 Ann missed", "1 Bo unmarked"]
    expect seen_by(ann, bridge).mine == :booked(1)
  })
}

test "a member who is marked can sign up there again, and only that row has their profile" {
  play(() => {
    Day { tower, cara, ann, bo, .. } = tower_day()
    write_profile(bo, add_phone_and_topic)
    set_clock(11, 30)
    (shown, since) = (ann.send(Server.visits.upcoming()), checkpoint())
    cara.send(marking(cara, tower, 1, :missed))
    expect ann.send(Server.visits.upcoming()) == shown
    expect mail_to("Bo", since).is_empty() and news_of(bo).is_empty()

    expect bo.send(signing_up(bo, tower)) == :booked(2)
    cara.send(marking(cara, tower, 1, :seen))
    expect record_of(cara, tower)[1..] == ["1 Bo seen", "2 Bo unmarked 555-0100 Pension"]
    expect news_of(bo) == [:booked([])]
  })
}

test "marking goes on until 168 hours after the visit, and leaves a later appointment alone" {
  play(() => {
    Day { tower, proposal: bridge, cara, ann, .. } = tower_day()
    set_clock(13, 0)
    wait(5s)
    sign_up(ann, [bridge])
    set_clock(12, 59, days_later: 7)
    cara.send(marking(cara, tower, 0, :seen))
    set_clock(13, 0, days_later: 7)
    for slot in [0, 1] {
      expect refusal(cara, marking(cara, tower, slot, :missed))
        == "Marks can't be changed once a visit has been over for 7 days."
    }

    expect record_of(cara, tower) == ["0 Ann seen", "1 Bo unmarked"]
    expect seen_by(ann, tower).count == 2 and seen_by(ann, bridge).mine == :booked(1)
  })
}

test "a cancellation isn't news to someone who is marked, keeps their mark, and stops marking" {
  play(() => {
    Day { tower, cara, ann, bo, .. } = tower_day()
    set_clock(11, 10)
    since = checkpoint()
    cara.send(marking(cara, tower, 0, :seen))
    set_clock(11, 15)
    cara.send(Server.scheduling.cancel(tower, Seen.of(:confirmed), ""))
    expect mail_to("Bo", since).size == 1 and mail_to("Ann", since).is_empty()
    expect news_of(bo) == [:canceled(true)]
    expect news_of(ann).is_empty()

    set_clock(11, 30)
    for slot in [0, 1] {
      expect refusal(cara, marking(cara, tower, slot, :missed))
        == "The visit to Tower has been canceled."
    }

    expect record_of(cara, tower) == ["0 Ann seen", "1 Bo unmarked"]
  })
}

test "a member who is marked and then disabled stays on the record" {
  play(() => {
    Day { tower, cara, .. } = tower_day()
    set_clock(11, 10)
    cara.send(marking(cara, tower, 0, :seen))
    set_clock(11, 15)
    cara.send(Server.people.set_disabled(id_of(cara, "Ann"), true))
    kill()
    start([])
    expect (seen_by(cara, tower).status, seen_by(cara, tower).count) == (:confirmed, 2)
    expect record_of(cara, tower) == ["0 Ann seen", "1 Bo unmarked"]
  })
}

test "mail of a booking that's still waiting isn't sent once it's marked" {
  play(() => {
    Day { tower, cara, .. } = tower_day()
    set_clock(11, 45)
    since = checkpoint()
    set_peer("smtp", :down)
    cara.send(booking(cara, "Di", tower, 2))
    wait(1s)
    cara.send(marking(cara, tower, 2, :seen))
    set_peer("smtp", :ok)
    wait(5m)
    expect mail_to("Di", since).is_empty()
  })
}

test "a mark from a sheet that's out of date isn't put on someone else, and a marked guest stays" {
  play(() => {
    Day { tower, cara, dev, bo, .. } = tower_day()
    set_clock(11, 25)
    stale = marking(cara, tower, 1, :missed)
    bo.send(Server.sign_ups.change_time(tower, 4))
    expect refusal(cara, stale) == "Nobody has that time."
    dev.send(Server.sheet.book_guest(tower, 1, "Gus"))
    expect refusal(cara, stale) == "Someone else has that time now. Check the sheet."

    dev.send(marking(dev, tower, 1, :seen))
    expect refusal(cara, Server.sheet.remove_guest(tower, 1, Seen.of(:guest("Gus"))))
      == "That time has been marked, so it stays on the record."
    expect record_of(cara, tower) == ["0 Ann unmarked", "1 Gus seen", "4 Bo unmarked"]
  })
}

test "of a mark and that member's move at once, just one is accepted" {
  play(() => {
    Day { tower, cara, bo, .. } = tower_day()
    set_clock(11, 30)
    sent = [
      cara.new_call(marking(cara, tower, 1, :missed)),
      bo.new_call(Server.sign_ups.change_time(tower, 4)),
    ]
    simulate(only: [], () => {
      statuses = tasks.map_index(2, i => sent[i].send().status())
      expect (statuses, record_of(cara, tower)[1..]) is ([200, 400], ["1 Bo missed"])
        | ([400, 200], ["4 Bo unmarked"])
    })
  })
}

// ## Clearing a mark

test "clearing a mark gives the appointment back with no news, and the member can move it" {
  play(() => {
    Day { tower, cara, bo, .. } = tower_day()
    write_profile(bo, add_phone_and_topic)
    set_clock(11, 25)
    since = checkpoint()
    cara.send(marking(cara, tower, 1, :missed))
    cara.send(clearing(cara, tower, 1))
    expect mail_to("Bo", since).is_empty() and news_of(bo).is_empty()
    kill()
    start([])
    expect record_of(cara, tower) == ["0 Ann unmarked", "1 Bo unmarked 555-0100 Pension"]
    expect (seen_by(bo, tower).count, seen_by(bo, tower).mine) == (2, :booked(1))
    expect bo.send(Server.visits.my_marks(tower)).is_empty()

    bo.send(Server.sign_ups.change_time(tower, 3))
    expect record_of(cara, tower) == ["0 Ann unmarked", "3 Bo unmarked 555-0100 Pension"]
    cara.send(Server.sheet.book_guest(tower, 1, "Gus"))
  })
}

test "a cancellation is news to someone whose mark was cleared, and stops clearing" {
  is_cleared = each(true, false)
  play(() => {
    Day { tower, cara, dev, ann, bo, .. } = tower_day()
    set_clock(11, 10)
    since = checkpoint()
    cara.send(marking(cara, tower, 0, :seen))
    if is_cleared { dev.send(clearing(dev, tower, 0)) }
    set_clock(11, 15)
    cara.send(Server.scheduling.cancel(tower, Seen.of(:confirmed), ""))
    if is_cleared {
      for (name, member) in [("Ann", ann), ("Bo", bo)] {
        expect mail_to(name, since) is [sent] and sent.contains("your appointment is off")
        expect news_of(member) == [:canceled(true)]
      }

      expect record_of(cara, tower) == ["0 Ann unmarked", "1 Bo unmarked"]
    } else {
      set_clock(11, 30)
      expect refusal(dev, clearing(dev, tower, 0)) == "The visit to Tower has been canceled."
      expect record_of(cara, tower) == ["0 Ann seen", "1 Bo unmarked"]
    }
  })
}

test "a guest whose mark is cleared still has the time, and can be removed again" {
  play(() => {
    Day { tower, cara, .. } = tower_day()
    cara.send(Server.sheet.book_guest(tower, 2, "Gus"))
    set_clock(11, 45)
    cara.send(marking(cara, tower, 2, :seen))
    removing = Server.sheet.remove_guest(tower, 2, Seen.of(:guest("Gus")))
    expect refusal(cara, removing) == "That time has been marked, so it stays on the record."
    cara.send(clearing(cara, tower, 2))
    expect seen_by(cara, tower).count == 3 and record_of(cara, tower)[2] == "2 Gus unmarked"
    cara.send(removing)
    expect seen_by(cara, tower).count == 2
  })
}

fn attendance_of(staff: TestClient) -> Attendance? {
  staff.send(Server.history.list())[0].attendance
}

test "once the visit is over, clearing changes just its record, for 168 hours" {
  play(() => {
    Day { tower, cara, bo, .. } = tower_day()
    write_profile(bo, add_phone_and_topic)
    set_clock(11, 30)
    cara.send(marking(cara, tower, 0, :seen))
    cara.send(marking(cara, tower, 1, :missed))
    set_clock(13, 30)
    wait(5s)
    cara.send(clearing(cara, tower, 1))
    expect attendance_of(cara) == Attendance { booked: 2, seen: 1, missed: 0, unmarked: 1 }
    expect record_of(cara, tower) == ["0 Ann seen", "1 Bo unmarked"]
    expect seen_by(bo, tower).mine is :not_down
    expect bo.send(Server.visits.my_marks(tower)).is_empty()
    expect refusal(cara, clearing(cara, tower, 1)) == "That time has no mark."

    cara.send(marking(cara, tower, 1, :seen))
    expect attendance_of(cara) == Attendance { booked: 2, seen: 2, missed: 0, unmarked: 0 }
    set_clock(12, 59, days_later: 7)
    cara.send(clearing(cara, tower, 0))
    expect attendance_of(cara) == Attendance { booked: 2, seen: 1, missed: 0, unmarked: 1 }
    set_clock(13, 0, days_later: 7)
    expect refusal(cara, clearing(cara, tower, 1))
      == "Marks can't be changed once a visit has been over for 7 days."
    expect record_of(cara, tower) == ["0 Ann unmarked", "1 Bo seen"]
  })
}

test "only a counselor clears, only a time that has a mark, and other members can't tell" {
  play(() => {
    Day { tower, cara, dev, ann, di, .. } = tower_day()
    set_clock(11, 30)
    cara.send(marking(cara, tower, 0, :seen))
    expect ann.send(clearing(cara, tower, 0)) fails e and e.kind is :forbidden
    expect refusal(cara, clearing(cara, tower, 1)) == "That time has no mark."
    for (slot, why) in [
      (2, "Nobody has that time."),
      (0, "Someone else has that time now. Check the sheet."),
    ] {
      expect refusal(cara, Server.sheet.clear_mark(tower, slot, Seen.of(:guest("Gus")), Seen.of(0)))
        == why
    }

    asking = [
      di.new_call(Server.visits.upcoming()),
      di.new_call(Server.visits.one(tower)),
      di.new_call(Server.visits.my_marks(tower)),
      di.new_call(Server.sign_ups.free_slots(tower)),
      di.new_call(Server.updates.mine()),
    ]
    shown = asking.map(call => call.send().body)
    dev.send(clearing(dev, tower, 0))
    expect asking.map(call => call.send().body) == shown
    expect seen_by(ann, tower).mine == :booked(0)
  })
}

// ## Clearing, when the member has moved on

test "a member who has another appointment keeps it, and their mark until the visit is over" {
  is_at_tower = each(true, false)
  play(() => {
    Day { tower, proposal: bridge, cara, bo, .. } = tower_day()
    set_clock(11, 25)
    cara.send(marking(cara, tower, 1, :missed))
    sign_up(bo, [if is_at_tower { copy tower } else { copy bridge }])
    at = if is_at_tower { "Tower on March 2" } else { "Bridge on March 16" }
    expect refusal(cara, clearing(cara, tower, 1))
      == "They now have another appointment, at {at}, and can only hold one. You can clear the mark once this visit is over."
    expect record_of(cara, tower)[1] == "1 Bo missed"

    set_clock(13, 0)
    cara.send(clearing(cara, tower, 1))
    wait(5s)
    expect record_of(cara, tower)[1] == "1 Bo unmarked"
    expect seen_by(bo, tower).count == if is_at_tower { 3 } else { 2 }
    expect seen_by(bo, bridge).mine == if is_at_tower { :not_down } else { :booked(1) }
  })
}

test "someone who is no longer a member keeps their mark until the visit is over" {
  is_disabled = each(true, false)
  play(() => {
    Day { tower, cara, .. } = tower_day()
    set_clock(11, 25)
    cara.send(marking(cara, tower, 1, :missed))
    id = id_of(cara, "Bo")
    signed_in("admin").send(
      if is_disabled {
        Server.people.set_disabled(id, true)
      } else {
        Server.people.set_role(id, :counselor)
      }
    )
    expect refusal(cara, clearing(cara, tower, 1))
      == "They're no longer a member, so they can't have the appointment back. You can clear the mark once the visit is over."

    set_clock(13, 0)
    cara.send(clearing(cara, tower, 1))
    kill()
    start([])
    expect record_of(cara, tower) == ["0 Ann unmarked", "1 Bo unmarked"]
  })
}

test "clearing takes a member off other visits only at a live visit, and if the counselor knew" {
  is_over = each(false, true)
  play(() => {
    Day { tower, cara, bo, .. } = tower_day()
    set_clock(11, 25)
    cara.send(marking(cara, tower, 1, :missed))
    (stale, mill) = (clearing(cara, tower, 1), propose(cara, "Mill", 2, 4))
    sign_up(bo, [mill])
    expect refusal(cara, stale)
      == "Their name is now down for 1 other visit. Press Clear again if you still want to."
    expect record_of(cara, tower)[1] == "1 Bo missed" and seen_by(bo, mill).mine is :name_down

    (knowing, since) = (clearing(cara, tower, 1), checkpoint())
    if is_over { set_clock(13, 0) }
    cara.send(knowing)
    expect (seen_by(bo, mill).mine, seen_by(bo, mill).count)
      == if is_over { (:name_down, 1) } else { (:booked_elsewhere, 0) }
    expect (mail_to("Bo", since).size, news_of(bo).size) == if is_over { (0, 0) } else { (1, 1) }
  })
}

test "a member who gets their appointment back isn't left with news that they needn't go" {
  play(() => {
    Day { tower, cara, bo, .. } = tower_day()
    set_clock(11, 25)
    cara.send(marking(cara, tower, 1, :missed))
    (admin, id) = (signed_in("admin"), id_of(cara, "Bo"))
    admin.send(Server.people.set_role(id, :counselor))
    for name in ["Bo", "Cara"] {
      cara.send(Server.scheduling.hand_over(tower, id_of(cara, name)))
    }

    expect news_of(bo) == [:handed_away("Cara")]
    admin.send(Server.people.set_role(id, :member))
    cara.send(clearing(cara, tower, 1))
    expect seen_by(bo, tower).mine == :booked(1)

    admin.send(Server.people.set_role(id, :counselor))
    expect news_of(bo).is_empty()
  })
}

test "of two clearings and that member's sign-up elsewhere at once, just one is accepted" {
  play(() => {
    Day { tower, proposal: bridge, cara, dev, bo, .. } = tower_day()
    set_clock(11, 25)
    cara.send(marking(cara, tower, 1, :missed))
    sent = [
      cara.new_call(clearing(cara, tower, 1)),
      dev.new_call(clearing(dev, tower, 1)),
      bo.new_call(signing_up(bo, bridge)),
    ]
    simulate(only: [], () => {
      statuses = tasks.map_index(3, i => sent[i].send().status())
      expect statuses.sorted() == [200, 400, 400] and seen_by(bo, tower).count == 2
      expect (record_of(cara, tower)[1], seen_by(bo, bridge).mine)
        == if statuses[2] == 200 {
          ("1 Bo missed", :booked(1))
        } else {
          ("1 Bo unmarked", :booked_elsewhere)
        }
    })
  })
}
