// The cap on mail of a member's own bookings, and all the mail that it leaves alone.
import calls { Seen }
import tasks
import test_tabs { css }
import server/scenarios { TestClient, checkpoint, move_clock, set_disk_fault, set_peer, wait }
import ./account { joined }
import ./main { play }
import ./office {
  Day, booking, counselor, letters_to, mail_to, marking, news_of, propose, quiet_day, revise,
  seen_by, sent_to, set_clock, sign_up, signing_up, subjects, tower_day, updates_of,
}
import ./scheduling
import ./sign_ups
import ./visit_mail { booked, canceled }

with scenarios, test_tabs

// Gives up any appointment there, books, and waits for the mail.
fn book_again(member: TestClient, id: Str) {
  member.send(Server.sign_ups.give_up(id))
  expect member.send(signing_up(member, id)) is :booked(_)
  wait(2s)
}

test "a member who books 12 times in an hour gets 10 mails, and still that of a cancellation" {
  play(() => {
    (cara, ann, bo) = (counselor("Cara"), joined("ann"), joined("bo"))
    tower = propose(cara, "Tower", 1, 4)
    sign_up(ann, [tower])
    since = checkpoint()
    for _ in 0..12 { book_again(bo, tower) }
    expect mail_to("bo", since).size == 10
    expect news_of(bo) == [:booked([])]

    cara.send(Server.scheduling.cancel(tower, Seen.of(:confirmed), ""))
    wait(1m)
    expect subjects(sent_to("bo", since))[10..] == [canceled("Wednesday, March 3")]
  })
}

test "only mail that's sent counts toward the cap, from when it's sent, and for that member" {
  play(() => {
    (cara, ann, bo) = (counselor("Cara"), joined("ann"), joined("bo"))
    (tower, since) = (propose(cara, "Tower", 1, 4, day: 20), checkpoint())
    set_peer("smtp", :down)
    for _ in 0..12 { book_again(bo, tower) }
    move_clock(20h)
    set_peer("smtp", :ok)
    wait(15m)
    expect sent_to("bo", since).size == 1

    move_clock(5h)
    for _ in 0..12 { book_again(bo, tower) }
    book_again(ann, tower)
    expect mail_to("bo", since).size == 10 and mail_to("ann", since).size == 1
  })
}

test "a member who books faster than mail is sent or counted still gets only 10" {
  is_disk_slow = each(false, true)
  play(() => {
    (cara, bo) = (counselor("Cara"), joined("bo"))
    (tower, since) = (propose(cara, "Tower", 1, 4), checkpoint())
    if is_disk_slow { set_disk_fault(:slow(500ms)) } else { set_peer("smtp", :slow(3s)) }
    booking = signing_up(bo, tower)
    _ = tasks.map_index(2, _ => {
      for _ in 0..25 {
        bo.send(Server.sign_ups.give_up(tower))
        _ = bo.send(booking)
        if not is_disk_slow { wait(2s) }
      }
    })

    expect mail_to("bo", since).size == 10
  })
}

type Bookings = Int where 1 <= it <= 6
type Hours = Int where 1 <= it <= 25

// What happens to a member after a run of their own bookings, which leaves them with one.
type Sequel = nothing | new_directions | cancellation | booked_by_another | booked_by_confirming

data Round { hours_later: Hours, bookings: Bookings, sequel: Sequel }

// The subjects that a member should be sent, and the hour of each mail that counts toward the cap.
data Mailbag { subjects: List<Text> = [], counted: List<Int> = [] }

fn Mailbag.add_own_booking(edit self, hour: Int, day: Str) {
  if @counted.count(earlier => earlier + 24 > hour) == 10 { return }
  @counted.push(hour)
  @subjects.push(booked(day))
}

test "a member gets 10 mails of their own bookings in any 24 hours, and all their other mail" (
  drawn: [Round; 4],
) {
  set_time_limit(2m)
  (usual_day, other_day) = ("Saturday, March 20", "Sunday, March 21")
  play(() => {
    (cara, ann, bo) = (counselor("Cara"), joined("ann"), joined("bo"))
    var tower = propose(cara, "Tower", 1, 4, day: 20), expected = Mailbag {}, hour = 0
    since = checkpoint()

    // The run begins near the cap, where few drawn ones would get to.
    var rounds: List<Round> = [Round { hours_later: 1, bookings: 6, sequel: :nothing }]
    rounds.extend(drawn)
    for round in rounds {
      move_clock(1h * round.hours_later)
      hour += round.hours_later
      for _ in 0..round.bookings {
        book_again(bo, tower)
        expected.add_own_booking(hour, usual_day)
      }

      match round.sequel {
        :nothing => {}
        :new_directions => {
          revise(cara, tower, it => { it.directions = "Use gate {hour}" })
          expected.subjects.push("New directions for your benefits appointment on {usual_day}")
        }
        :cancellation => {
          cara.send(Server.scheduling.cancel(tower, Seen.of(:confirmed), ""))
          expected.subjects.push(canceled(usual_day))
          tower = propose(cara, "Tower", 1, 4, day: 20)
        }
        :booked_by_another | :booked_by_confirming => {
          bo.send(Server.sign_ups.give_up(tower))
          mill = propose(cara, "Mill", 2, 4, day: 21)
          if round.sequel is :booked_by_another {
            for member in [copy bo, copy ann] { sign_up(member, [mill]) }
            expected.subjects.push(booked(other_day))
          } else {
            for member in [copy ann, copy bo] { sign_up(member, [mill]) }
            expected.add_own_booking(hour, other_day)
          }

          wait(2s)
          cara.send(Server.scheduling.cancel(mill, Seen.of(:confirmed), ""))
          expected.subjects.push(canceled(other_day))
        }
      }

      wait(2s)
    }

    expect subjects(sent_to("bo", since)) == expected.subjects
  })
}

// ## A counselor's bookings and clearings

test "a member whom a counselor books comes off other visits, and is told by whom, even at the cap" {
  play(() => {
    Day { tower, proposal: bridge, dev, cy, .. } = tower_day()
    since = checkpoint()
    for _ in 0..11 {
      sign_up(cy, [tower])
      wait(2s)
      cy.send(Server.sign_ups.give_up(tower))
    }

    expect mail_to("Cy", since).size == 10
    sign_up(cy, [bridge])
    later = checkpoint()
    dev.send(booking(dev, "Cy", tower, 4))
    expect seen_by(cy, tower).mine == :booked(4) and seen_by(cy, bridge).count == 0
    expect letters_to("Cy", later) is [sent]
      and sent[..2] == [
        "Dev has booked you an appointment at Tower.",
        "Your appointment: Tuesday, March 2 at 12:20 PM",
      ]

    expect updates_of(cy)
      == ["Dev booked you at Tower on Mar 2, so your name came off Bridge on Mar 16 at 11:00 AM."]

    // It's his like any other.
    cy.send(Server.sign_ups.change_time(tower, 5))
    cy.send(Server.sign_ups.give_up(tower))
    expect seen_by(cy, tower).count == 2
  })
}

test "a counselor's bookings don't count toward the cap" {
  play(() => {
    Day { tower, dev, di, .. } = tower_day()
    since = checkpoint()
    for _ in 0..11 {
      dev.send(booking(dev, "Di", tower, 4))
      wait(2s)
      di.send(Server.sign_ups.give_up(tower))
    }

    sign_up(di, [tower])
    expect mail_to("Di", since).size == 12
  })
}

test "a member is told of a clearing just if it takes them off other visits, whatever the cap" {
  set_time_limit(2m)
  is_down_for_mill = each(true, false)
  play(() => {
    Day { tower, proposal: mill, cara, bo, .. } = quiet_day()
    set_clock(10, 0)
    for _ in 0..11 {
      bo.send(Server.sign_ups.give_up(tower))
      sign_up(bo, [tower])
      wait(2s)
    }

    set_clock(11, 25)
    cara.send(marking(cara, tower, 1, :missed))
    if is_down_for_mill { sign_up(bo, [mill]) }
    (tab, since) = (cara.open_tab("/rounds"), checkpoint())
    tab.click("Clear Bo at 11:20 AM")
    if is_down_for_mill {
      expect tab.has_text(css("dialog"), "they'll come off 1 other visit. They'll be told.")
      tab.click("Clear the mark")
    }

    sent = letters_to("Bo", since)
    shown = updates_of(bo)
    expect seen_by(bo, tower).mine == :booked(1) and seen_by(bo, mill).count == 0
    if not is_down_for_mill {
      expect sent.is_empty() and shown.is_empty()
      return
    }

    expect shown == [
      "You have your appointment at Tower on Mar 2 at 11:20 AM again, so your name came off Mill on Mar 9 at 11:00 AM.",
    ]

    expect sent == [
      [
        "You have your appointment at Tower again, so your name came off Mill on March 9 at 11:00 AM.",
        "Your appointment: Tuesday, March 2 at 11:20 AM",
        "Where: 1 Tower Road",
        "Your name is off any other visits. To change your time, or if you can't make it, go here:",
        "https://app.example/visits/{tower}",
      ],
    ]
  })
}
