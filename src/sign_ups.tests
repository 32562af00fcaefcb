// These scenes call the server directly, as anyone could.
import tasks
import server/scenarios { anonymous, kill, start }
import ./account { joined, signed_in }
import ./main { play }
import ./office { counselor, propose, refusal, seen_by, sign_up, signing_up }
import ./people { invited }
import ./rounds

with scenarios

test "the name that reaches the minimum confirms a visit, and takes those names off the others" {
  play(() => {
    (carmen, ann, bo, cy, di) =
      (counselor(), joined("ann"), joined("bo"), joined("cy"), joined("di"))
    (pier, mill) = (propose(carmen, "Pier", 3, 5), propose(carmen, "Mill", 4, 5, day: 4))
    sign_up(di, [mill])
    sign_up(bo, [mill, pier])
    sign_up(ann, [pier, mill, pier])
    sign_up(bo, [pier])
    expect seen_by(ann, pier).status is :gathering and seen_by(ann, pier).count == 2
    expect seen_by(ann, mill).count == 3

    expect cy.send(signing_up(cy, pier)) == :booked(2)
    expect seen_by(di, pier).status is :confirmed and seen_by(di, pier).count == 3
    expect (seen_by(bo, pier).mine, seen_by(ann, pier).mine) == (:booked(0), :booked(1))
    for member in [ann, bo] { expect seen_by(member, mill).mine is :booked_elsewhere }
    expect seen_by(di, mill).count == 1 and seen_by(di, mill).mine is :name_down
  })
}

test "a member who has an appointment can't put their name down anywhere else" {
  play(() => {
    (carmen, ann) = (counselor(), joined("ann"))
    (pier, mill) = (propose(carmen, "Pier", 1, 5), propose(carmen, "Mill", 1, 5, day: 4))
    sign_up(ann, [pier, pier])
    expect refusal(ann, signing_up(ann, mill))
      == "You already have an appointment at Pier, and can only hold one."

    ann.send(Server.sign_ups.give_up(mill))
    expect seen_by(ann, pier).mine == :booked(0) and seen_by(ann, mill).count == 0
  })
}

test "a confirmed visit stays on when people withdraw, and takes others up to its limit" {
  play(() => {
    (carmen, ann, bo, cy) = (counselor(), joined("ann"), joined("bo"), joined("cy"))
    (pier, mill) = (propose(carmen, "Pier", 2, 2), propose(carmen, "Mill", 2, 5, day: 4))
    sign_up(cy, [mill])
    for member in [copy ann, copy bo] { sign_up(member, [pier]) }
    expect refusal(cy, signing_up(cy, pier))
      == "Sorry, the last appointment at Pier has been taken."
    expect seen_by(cy, mill).mine is :name_down

    for member in [ann, bo] { member.send(Server.sign_ups.give_up(pier)) }
    expect seen_by(cy, pier).status is :confirmed and seen_by(cy, pier).count == 0
    expect cy.send(signing_up(cy, pier)) == :booked(0)
    expect seen_by(cy, mill).count == 0
  })
}

test "taking a name off leaves the member's other choices, and never gives up an appointment" {
  play(() => {
    (carmen, ann, bo) = (counselor(), joined("ann"), joined("bo"))
    (pier, mill) = (propose(carmen, "Pier", 2, 5), propose(carmen, "Mill", 2, 5, day: 4))
    sign_up(ann, [pier, mill])
    ann.send(Server.sign_ups.take_name_off(pier))
    expect seen_by(ann, pier).count == 0 and seen_by(ann, mill).mine is :name_down

    sign_up(bo, [mill])
    expect refusal(ann, Server.sign_ups.take_name_off(mill)).contains("has just been confirmed")
    expect seen_by(ann, mill).mine == :booked(0)
  })
}

test "a member can move only to a time that's free" {
  play(() => {
    (carmen, ann, bo, cy) = (counselor(), joined("ann"), joined("bo"), joined("cy"))
    pier = propose(carmen, "Pier", 2, 3)
    for member in [copy ann, copy bo] { sign_up(member, [pier]) }
    for slot in [1, 3] {
      expect refusal(ann, Server.sign_ups.change_time(pier, slot))
        == "That time is no longer free. Please choose another."
    }

    expect refusal(cy, Server.sign_ups.change_time(pier, 2))
      == "You don't have an appointment at that visit."
    ann.send(Server.sign_ups.change_time(pier, 2))
    expect seen_by(ann, pier).mine == :booked(2)
    expect cy.send(signing_up(cy, pier)) == :booked(0)
  })
}

test "neither a counselor nor a visitor can put a name down" {
  play(() => {
    carmen = counselor()
    call = signing_up(carmen, propose(carmen, "Pier", 1, 3))
    expect refusal(carmen, call) == "Only union members can put their names down."
    expect anonymous().send(call) fails e and e.kind is :signed_out
  })
}

// ## Between people

test "two visits that reach their minimum at once never both book the member that they share" {
  play(() => {
    (carmen, ann) = (counselor(), joined("ann"))
    ids = [propose(carmen, "Pier", 2, 5), propose(carmen, "Mill", 2, 5, day: 4)]
    sign_up(ann, ids)
    racers = [joined("bo"), joined("cy")]
    sent = [signing_up(racers[0], ids[0]), signing_up(racers[1], ids[1])]
    simulate(only: [], () => {
      expect tasks.map_index(2, i => racers[i].post_call(sent[i]).status()) == [200, 200]

      // The loser's name stays down, and their visit still needs one more.
      ends = ids.map(id => seen_by(ann, id)).sorted_by(it => it.count)
      expect ends.map(it => (it.status, it.count, it.mine))
        == [(:gathering, 1, :booked_elsewhere), (:confirmed, 2, :booked(0))]
    })
  })
}

test "a member who is the last name for two visits at once gets one appointment" {
  play(() => {
    (carmen, ann) = (counselor(), joined("ann"))
    ids = [propose(carmen, "Pier", 1, 5), propose(carmen, "Mill", 1, 5, day: 4)]
    sent = ids.map(id => signing_up(ann, id))
    simulate(only: [], () => {
      replies = tasks.map_index(2, i => ann.post_call(sent[i]))
      expect replies.count(reply => reply.contains("You already have an appointment")) == 1
      expect carmen.send(Server.rounds.confirmed()).map(it => it.visit.count) == [1]
    })
  })
}

test "five members race for three appointments, and each winner gets a different time" {
  play(() => {
    carmen = counselor()
    pier = propose(carmen, "Pier", 2, 3)
    racers = ["ann", "bo", "cy", "di", "ed"].map(name => joined(name))
    call = signing_up(carmen, pier)
    simulate(only: [], () => {
      replies = tasks.map_index(racers.size, i => racers[i].post_call(call))
      expect replies.count(reply => reply.contains("has been taken")) == 2
      standings = racers.map(racer => seen_by(racer, pier).mine)
      for slot in 0..3 { expect standings.count(it => it == :booked(slot)) == 1 }
    })
  })
}

test "a member who is removed as their visit reaches its minimum is never left holding a time" {
  play(() => {
    (admin, (ann, ann_id), bo) = (signed_in("admin"), invited("ann"), joined("bo"))
    pier = propose(admin, "Pier", 2, 3)
    sign_up(ann, [pier])
    removal =
      each(Server.people.set_disabled(ann_id, true), Server.people.set_role(ann_id, :counselor))
    sent = [admin.new_call(removal), bo.new_call(signing_up(bo, pier))]
    simulate(only: [], () => {
      expect tasks.map_index(2, i => sent[i].send().status()) == [200, 200]
      shown = seen_by(bo, pier)
      expect (shown.status, shown.count, shown.mine) is (:gathering, 1, :name_down)
        | (:confirmed, 1, :booked(1))
    })
  })
}

test "of two members who move to the same time at once, one gets it and the other keeps their own" {
  play(() => {
    racers = [joined("ann"), joined("bo")]
    pier = propose(counselor(), "Pier", 2, 3)
    for racer in racers { sign_up(racer, [pier]) }
    simulate(only: [], () => {
      refusals = tasks.map_index(2, i => refusal(racers[i], Server.sign_ups.change_time(pier, 2)))
      loser = refusals.find("That time is no longer free. Please choose another.")
        else panic("both moved")
      expect refusals[1 - loser] == "" and seen_by(racers[1 - loser], pier).mine == :booked(2)
      expect seen_by(racers[loser], pier).mine == :booked(loser)
    })
  })
}

test "a confirmation is saved whole or not at all, even if the server crashes or its disk fails" {
  play(() => {
    (carmen, ann, bo) = (counselor(), joined("ann"), joined("bo"))
    (pier, mill) = (propose(carmen, "Pier", 2, 5), propose(carmen, "Mill", 3, 5, day: 4))
    sign_up(ann, [pier, mill])
    (same_call, call) = (bo.with_header("idempotency-key", "last-name"), signing_up(bo, pier))
    _ = simulate(() => same_call.post_call(call))
    shown = ann.send(Server.visits.upcoming()).map(it => (it.count, it.mine))
    expect shown == [(1, :name_down), (1, :name_down)]
      or shown == [(2, :booked(0)), (0, :booked_elsewhere)]

    expect same_call.send(call) == :booked(1)
    kill()
    start([])
    expect ann.send(Server.visits.upcoming()).map(it => (it.count, it.mine))
      == [(2, :booked(0)), (0, :booked_elsewhere)]
  })
}
