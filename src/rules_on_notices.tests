// These break the rules about notices on purpose. state.tests has their sample.
import ./fake_accounts { disable, id_of, tx_of }
import ./state {
  appoint, book_cy, book_in, broken_by, broken_in, choose, confirm_pier, counselor, edit_yard,
  end_pier, end_yard, give_back_to, hand_to_flo, sample_state, start, state_with_marks, tell,
  with_cy, with_flo,
}
import ./visit { Heading }

const naming_rule = "a member who comes off visits by getting an appointment is told which"

fn as_lost(ids: List<Text>) -> List<LostChoice> {
  ids.map(id => LostChoice { visit_id: id, heading: sample_state().visit(id).heading() })
}

test "a notice is only kept while it's true" {
  rule = "a notice is only kept while it's true"
  event = each(
    Event.confirmed,
    :booked([]),
    :given_back([]),
    :canceled(false),
    :lapsed,
    :handed_to_you,
    :edited(false),
    :canceled_by_colleague,
  )
  expect broken_by("ann", db => tell(edit db, "ann", "pier", event)) == rule
  expect broken_by("bo", db => tell(edit db, "bo", "yard", event))
    == if event is :booked(_) | :given_back(_) { none } else { some(rule) }
  expect broken_by(counselor, db => tell(edit db, counselor, "pier", :handed_away)) == rule
}

test "news of an appointment or a confirmation doesn't outlast it" {
  rule = "a notice is only kept while it's true"
  var before = sample_state()
  tell(edit before, "bo", "yard", :booked([]))
  expect broken_in(before, tx_of("bo", Moment.epoch()), db => db.plans.remove(id_of("bo"))) == rule

  before = sample_state()
  before.notices.put(("eva", "yard"), Notice { event: :confirmed, at: Moment.epoch() })
  expect broken_in(before, tx_of("", start + 1h), db => end_yard(edit db, :finished)) == rule
}

test "a notice goes to someone on its visit, and nobody else can dismiss it" {
  rule = "a notice goes to someone on its visit, and nobody else can dismiss it"
  expect broken_by(counselor, db => tell(edit db, "cy", "shaft", :canceled(false))) == rule

  var before = sample_state()
  tell(edit before, "bo", "yard", :booked([]))
  name = each("bo", "ann", counselor, "")
  expect broken_in(
    before,
    tx_of(name, Moment.epoch()),
    db => db.notices.remove((id_of("bo"), "yard")),
  ) == if name == "bo" { none } else { some(rule) }
}

test "only its owner can remove an update that's still true, whatever their account" {
  (name, by) = (each("bo", counselor), each("ann", "bo", counselor, "flo", ""))
  var before = sample_state(), tx = tx_of(by, Moment.epoch())
  tell(
    edit before,
    name,
    "shaft",
    if name == "bo" { :canceled(false) } else { :canceled_by_colleague },
  )
  if each(false, true) { disable(edit tx, id_of(name)) }
  before.plans.remove(id_of("bo"))
  expect broken_in(before, tx, db => db.notices.remove((id_of(name), "shaft")))
    == if by == name {
      none
    } else {
      some("a notice goes to someone on its visit, and nobody else can dismiss it")
    }
}

test "everyone on a visit is told when it's confirmed, is canceled or lapses" {
  rule = "everyone on a visit is told when it's confirmed, is canceled or lapses"
  for untold in ["ann", "cy", counselor] {
    expect broken_by("cy", db => {
      confirm_pier(edit db)
      book_in(edit db, "cy", "pier", 1)
      db.notices.remove((id_of(untold), "pier"))
    }) == rule
  }

  for status in [Status.canceled, :lapsed] {
    expect broken_by(counselor, now: start, db => {
      end_pier(edit db, status)
      db.notices.remove((id_of("ann"), "pier"))
    }) == rule
  }

  expect broken_by(counselor, db => {
    end_yard(edit db, :canceled)
    db.notices.remove(("eva", "yard"))
  }) == rule

  // He has to be told that it's an appointment that he has lost.
  expect broken_by(counselor, db => {
    end_yard(edit db, :canceled)
    tell(edit db, "bo", "yard", :canceled(false))
  }) == rule
}

// ## Members

test "a member is told which counselor booked them, and later news keeps that" {
  wrong = each<Text?>(none, some("flo"))
  expect broken_in(sample_state(), with_cy(counselor), db => book_cy(edit db, by: wrong))
    == "a member is told which counselor booked them, whatever the cap"

  var before = sample_state()
  book_cy(edit before)
  expect broken_in(before, with_cy(counselor), db => book_cy(edit db, by: wrong))
    == "later news doesn't replace unread news of a booking"
}

test "a member who comes off visits by getting an appointment is told which" {
  named = each<List<Text>>([], ["pier"], ["pier", "mill"], ["pier", "mill", "shaft"])
  expect broken_by("ann", db => {
    appoint(edit db, "ann", "yard", 1)
    tell(edit db, "ann", "yard", :booked(as_lost(named)))
  }) == if named.size == 2 { none } else { some(naming_rule) }

  pier = sample_state().visit("pier").heading()
  for heading in [
    none,
    some(Heading { ..pier, site: "Dock" }),
    some(Heading { ..pier, starts: start + 1h }),
  ] {
    expect broken_by("ann", db => {
      appoint(edit db, "ann", "yard", 1)
      named_wrongly = as_lost(["mill"]) + [LostChoice { visit_id: "pier", heading }]
      tell(edit db, "ann", "yard", :booked(named_wrongly))
    }) == naming_rule
  }

  var before = state_with_marks()
  choose(edit before, "ann", ["pier"])
  choose(edit before, "bo", ["mill"])
  expect broken_in(before, tx_of(counselor, start), db => give_back_to(edit db, "bo"))
    == naming_rule
  expect broken_in(before, tx_of(counselor, start), db => {
    give_back_to(edit db, "bo")
    tell(edit db, "bo", "yard", :given_back(as_lost(["mill"])))
  }) is none
}

test "everyone who is booked is told of new directions, and keeps unread news of their booking" {
  var before = sample_state()
  tell(edit before, "bo", "yard", :booked(as_lost(["mill"])))
  now = Moment.epoch() + 1s
  (event, rule) = each<(Event?, Text?)>(
    (some(Event.new_directions(as_lost(["mill"]))), none),
    (none, some("everyone who is booked is told of new directions")),
    (some(Event.new_directions(none)), some("later news doesn't replace unread news of a booking")),
  )

  expect broken_in(before, tx_of(counselor, now), db => {
    edit_yard(edit db, it => { it.directions = "Use gate 4" }, now: now)
    if event is some(told) {
      db.notices.put((id_of("bo"), "yard"), Notice { event: told, at: now })
    }
  }) == rule
}

// ## Counselors

test "both counselors are told of a handover, unless they made it" {
  (id, untold) = each(("yard", "eva"), ("yard", id_of("flo")), ("pier", id_of(counselor)))
  expect broken_in(sample_state(), with_flo(), db => {
    hand_to_flo(edit db, id)
    db.notices.remove((untold, id))
  })
    == if id == "pier" {
      none
    } else {
      some("both counselors are told of a handover, unless they made it")
    }
}

test "a counselor is told whenever someone else edits their visit" {
  now = Moment.epoch() + 1s
  (event, at) = (each(Event.edited(false), :handed_to_you), each(now, Moment.epoch()))
  expect broken_by(counselor, now: now, db => {
    _ = db.visits.update("mill", it => { it.details.limit = 4 })
    db.notices.put(("dev", "mill"), Notice { event, at })
  })
    == if event is :edited(_) and at == now {
      none
    } else {
      some("a counselor is told whenever someone else edits their visit")
    }
}

test "later news doesn't replace unread news of an edit" {
  var before = sample_state()
  tell(edit before, counselor, "pier", :edited(false))
  event = each(Event.confirmed, :edited(true))
  expect broken_in(before, tx_of("cy", Moment.epoch()), db => {
    confirm_pier(edit db)
    book_in(edit db, "cy", "pier", 1)
    tell(edit db, counselor, "pier", event)
  })
    == if event is :edited(_) {
      none
    } else {
      some("later news doesn't replace unread news of an edit")
    }
}
