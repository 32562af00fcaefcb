// Compares sign-ups, bookings and marks with a plain model of paper sheets, over generated runs of
// steps. The model keeps names and times for each visit, where the real code keeps a plan for each
// member, an entry for each guest or mark, and an outcome once a visit has closed.
import ./fake_accounts { accepted_accounts, id_in, member_names, tx_among }
import ./office { details_for }

type MemberNumber = Int where 0 <= it <= 4
type VisitNumber = Int where 0 <= it <= 2
type SlotNumber = Int where 0 <= it <= 3

type Step =
  | put_down(MemberNumber, VisitNumber)
  | put_down_everywhere(MemberNumber)
  | take_off(MemberNumber, VisitNumber)
  | give_up(MemberNumber, VisitNumber)
  | move(MemberNumber, VisitNumber, SlotNumber)

type DayStep =
  | by_member(Step)
  | book_member(MemberNumber, VisitNumber, SlotNumber)
  | book_guest(VisitNumber, SlotNumber)
  | remove_guest(VisitNumber, SlotNumber)
  | mark(VisitNumber, SlotNumber, Mark)
  | clear(VisitNumber, SlotNumber)
  | wait_ten_minutes
  | close_those_due

// A guest's has no member. A member's `is_only_record` if it was cleared once the visit was over.
data Line { member: Int?, mark: Mark? = none, is_only_record: Bool = false }

// Each time is 20 minutes long. `starts` and every `now` are in minutes.
data Sheet {
  starts: Int,
  minimum: Int,
  names: List<Int> = [],
  times: List<Line?>,
  is_confirmed: Bool = false,
  is_closed: Bool = false,
}

fn Sheet.new(starts: Int, minimum: Int, limit: Int) -> Sheet {
  Sheet { starts, minimum, times: List.filled(limit, none) }
}

fn Sheet.begins(self, slot: Int) -> Int { @starts + 20 * slot }
fn Sheet.ends(self) -> Int { @begins(@times.size) }
fn Sheet.is_free(self, slot: Int) -> Bool { slot < @times.size and @times[slot] is none }

fn Sheet.appointment_of(self, member: Int) -> Size? {
  if @is_closed { none } else { @times.find(some(Line { member })) }
}

fn Sheet.offered(self, now: Int) -> List<Int> {
  var slots = List<Int>()
  for slot in 0..@times.size {
    if @is_free(slot) and now < @begins(slot) { slots.push(slot) }
  }

  slots
}

fn Sheet.takes_walk_up(self, slot: Int, now: Int) -> Bool {
  @is_confirmed and @is_free(slot) and now < @begins(slot) + 20
}

fn has_appointment(sheets: [Sheet], member: Int) -> Bool {
  sheets.any(sheet => sheet.appointment_of(member) is not none)
}

fn model_put_down(edit sheets: List<Sheet>, member: Int, visit: Int, now: Int) {
  if has_appointment(sheets, member) { return }
  if sheets[visit].is_confirmed {
    slot = sheets[visit].offered(now).first() else return
    return model_book(edit sheets, member, visit, copy slot)
  }

  if now >= sheets[visit].starts { return }
  if not sheets[visit].names.has(member) { sheets[visit].names.push(member) }
  if sheets[visit].names.size == sheets[visit].minimum {
    sheets[visit].is_confirmed = true
    for slot, name in copy sheets[visit].names { model_book(edit sheets, name, visit, slot) }
  }
}

fn model_book(edit sheets: List<Sheet>, member: Int, visit: Int, slot: Int) {
  sheets[visit].times[slot] = Line { member }
  for edit sheet in sheets { sheet.names.retain(name => name != member) }
}

fn model_step(edit sheets: List<Sheet>, step: Step, now: Int) {
  match step {
    :put_down(member, visit) => model_put_down(edit sheets, member, visit, now)
    :put_down_everywhere(member) => for visit in 0..3 {
      model_put_down(edit sheets, member, visit, now)
    }
    :take_off(member, visit) => sheets[visit].names.retain(name => name != member)
    :give_up(member, visit) => if sheets[visit].appointment_of(member) is some(held) {
      sheets[visit].times[held] = none
    }
    :move(member, visit, slot) => {
      held = sheets[visit].appointment_of(member) else return
      if sheets[visit].offered(now).has(slot) { sheets[visit].times.swap(held, slot) }
    }
  }
}

fn model_clear(edit sheets: List<Sheet>, visit: Int, slot: Int, now: Int) {
  ends = sheets[visit].ends()
  if slot >= sheets[visit].times.size or now >= ends + 168 * 60 { return }
  line = copy sheets[visit].times[slot] else return
  if line.mark is none { return }
  if line.member is some(member) and now < ends {
    if not has_appointment(sheets, member) { model_book(edit sheets, member, visit, slot) }
  } else {
    sheets[visit].times[slot] = Line {
      member: line.member,
      is_only_record: line.member is not none,
    }
  }
}

fn model_day_step(edit sheets: List<Sheet>, step: DayStep, edit now: Int) {
  match step {
    :by_member(own) => model_step(edit sheets, own, now)
    :book_member(member, visit, slot) => if sheets[visit].takes_walk_up(slot, now)
        and not has_appointment(sheets, member) {
      model_book(edit sheets, member, visit, slot)
    }
    :book_guest(visit, slot) => if sheets[visit].takes_walk_up(slot, now) {
      sheets[visit].times[slot] = Line { member: none }
    }
    :remove_guest(visit, slot) => {
      edit sheet = sheets[visit]
      if now < sheet.ends()
          and slot < sheet.times.size
          and sheet.times[slot] == Line { member: none } {
        sheet.times[slot] = none
      }
    }
    :mark(visit, slot, mark) => {
      edit sheet = sheets[visit]
      if slot < sheet.times.size and sheet.begins(slot) <= now < sheet.ends() + 168 * 60 {
        if edit sheet.times[slot] is some(line) { line.mark = mark }
      }
    }
    :clear(visit, slot) => model_clear(edit sheets, visit, slot, now)
    :wait_ten_minutes => now += 10
    :close_those_due => for edit sheet in sheets {
      if now >= if sheet.is_confirmed { sheet.ends() } else { sheet.starts } {
        sheet.is_closed = true
        sheet.names.clear()
      }
    }
  }
}

// The real code's side.
type Office { db: State = State {}, accounts: members.Members, now: Moment = Moment.epoch() }

// Makes a change as the store would, so one that's refused leaves nothing behind.
fn Office.change(
  edit self,
  name: Str,
  work: fn(edit State, edit Tx) fails calls.CallError,
  delay: Duration = 0s,
) {
  var after = copy @db, tx = tx_among(@accounts, name, @now + delay)
  work(edit after, edit tx) catch _ { return }
  saved_state.run_rules(@db, after, edit tx)
  expect tx.broken_rule is none
  @db = after
}

// Names go in the order that they were put down, so each is a little after the last. Every other
// step is exactly on its minute.
fn Office.put_down(edit self, member: Int, id: Str, count: Int) {
  delay = if @db.has_status(id, :gathering) { 1ms * count } else { 0s }
  @change(member_names[member], (it, tx) => it.sign_up(edit tx, id), delay: delay)
}

fn Office.step(edit self, step: Step, count: Int) {
  match step {
    :put_down(member, visit) => @put_down(member, "{visit}", count)
    :put_down_everywhere(member) => for visit in 0..3 { @put_down(member, "{visit}", count) }
    :take_off(member, visit) =>
      @change(member_names[member], (it, tx) => it.take_name_off(tx, "{visit}"))
    :give_up(member, visit) =>
      @change(member_names[member], (it, tx) => it.give_up_appointment(tx, "{visit}"))
    :move(member, visit, slot) => @change(member_names[member], (it, tx) => {
      it.change_time(tx, Appointment { visit_id: "{visit}", slot })
    })
  }
}

fn Office.day_step(edit self, step: DayStep, count: Int) {
  match step {
    :by_member(own) => @step(own, count)
    :book_member(member, visit, slot) => {
      (id, wanted) =
        (id_in(@accounts, member_names[member]), Appointment { visit_id: "{visit}", slot })
      @change("carmen", (it, tx) => it.book_member(edit tx, id, wanted))
    }
    :book_guest(visit, slot) =>
      @change("carmen", (it, tx) => it.book_guest(tx, "{visit}", slot, "Gus"))
    :remove_guest(visit, slot) =>
      @change("carmen", (it, tx) => it.remove_guest(tx, "{visit}", slot))
    :mark(visit, slot, mark) => @change("carmen", (it, tx) => it.mark(tx, "{visit}", slot, mark))
    :clear(visit, slot) => @change("carmen", (it, tx) => it.clear_mark(edit tx, "{visit}", slot))
    :wait_ten_minutes => {}
    :close_those_due => for visit in 0..3 {
      @change("", (it, tx) => close_if_due(edit it, edit tx, "{visit}"))
    }
  }
}

// The visits run from minute 10 to 90, from 20 to 60, and from 30 to 90. `first` is taken at minute
// 0, and `rest` from `minute` on.
fn compare(first: [Step], minute: Int, rest: [DayStep]) {
  var sheets: List<Sheet> = [Sheet(10, 3, 4), Sheet(20, 2, 2), Sheet(30, 2, 3)], now = 0
  var office = Office { accounts: accepted_accounts() }
  for number, sheet in sheets {
    office.db.add_visit("{number}", Visit {
      details: details_for("Site", sheet.minimum, sheet.times.size),
      counselor_id: "counselor {number}",
      starts: Moment.epoch() + 1m * sheet.starts,
    })
  }

  ids = member_names.map(name => id_in(office.accounts, name))
  for count, step in first.map(it => DayStep.by_member(it)) + rest {
    if count == first.size { now = minute }
    model_day_step(edit sheets, step, edit now)
    office.now = Moment.epoch() + 1m * now
    office.day_step(step, count)
    for number, sheet in sheets { expect_alike(office.db, "{number}", sheet, ids, now) }
  }
}

fn expect_alike(db: State, id: Str, sheet: Sheet, ids: [Text], now: Int) {
  (status, booked) = (db.visit(id).status, db.sheet_of(id))
  expect (status is :confirmed | :finished) == sheet.is_confirmed
  expect (status is :finished | :lapsed) == sheet.is_closed
  expect db.names_in_order(id) == sheet.names.map(name => ids[name])
  if status is :lapsed { return }

  expect db.headcount(id) == sheet.names.size + sheet.times.count(it => it is not none)
  expect db.offered_slots(id, Moment.epoch() + 1m * now).map(it => Int(it)) == sheet.offered(now)
  for slot, line in sheet.times {
    expect booked.get(slot) == line.map(it => Entry {
      holder: if it.member is some(member) { :member(ids[member]) } else { :guest("Gus") },
      mark: it.mark,
    })
  }

  for member, member_id in ids {
    expect db.plan_of(member_id).has_appointment(id) == (sheet.appointment_of(member) is not none)
  }
}

test "sign-ups come out as they would on paper" (steps: List<Step>) { compare(steps, 0, []) }

// Two visits are confirmed and the third has a name, which few drawn runs would get to.
const busy_morning: List<Step> = [
  :put_down(0, 0), :put_down(1, 0), :put_down(2, 0), :give_up(2, 0),
  :put_down(2, 2), :put_down(3, 2), :put_down(4, 1),
]

test "late sign-ups, walk-ups and marks come out as they would on paper" (steps: List<DayStep>) {
  set_time_limit(2m)
  compare(busy_morning, each(0, 30, 70, 90 + 168 * 60 - 20), steps)
}

test "each step is taken or refused to the minute, as each time begins and ends" {
  set_time_limit(2m)
  (minute, slot) = (
    each(9, 10, 29, 30, 49, 50, 69, 70, 89, 90, 90 + 168 * 60 - 1, 90 + 168 * 60),
    each(0, 1, 2, 3),
  )
  step = each(
    DayStep.by_member(:put_down(4, 0)),
    :by_member(:move(0, 0, slot)),
    :book_member(4, 0, slot),
    :book_guest(0, slot),
    :mark(0, slot, :seen),
  )

  compare(busy_morning, minute, [
    step,
    :remove_guest(0, slot),
    :close_those_due,
    :mark(0, slot, :missed),
  ])
}

test "clearings come out as they would on paper" (steps: List<DayStep>) {
  set_time_limit(2m)

  // Every time that has begun is marked first, since few drawn runs would clear one otherwise.
  marks: List<DayStep> = [
    :mark(0, 0, :seen), :mark(0, 1, :missed), :mark(2, 0, :seen), :mark(2, 1, :missed),
  ]
  compare(busy_morning, each(30, 50, 80, 90 + 168 * 60 - 20), marks + steps)
}

test "a mark is cleared to the minute, whatever its member has done since" {
  set_time_limit(2m)

  // The clearing comes ten minutes later, and the visit ends at minute 90.
  minute = each(9, 10, 79, 80, 80 + 168 * 60 - 1, 80 + 168 * 60)
  since = each(
    DayStep.by_member(:put_down(0, 0)),
    :by_member(:put_down(0, 1)),
    :by_member(:put_down(0, 2)),
    :book_member(0, 2, 2),
    :close_those_due,
  )

  compare(busy_morning, minute, [
    :mark(0, 0, :missed),
    since,
    :wait_ten_minutes,
    :clear(0, 0),
    :close_those_due,
    :mark(0, 0, :seen),
    :clear(0, 0),
  ])
}
