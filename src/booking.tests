// Compares sign-ups with a plain model of paper sheets, over generated runs of steps. The model
// keeps a list of names for each visit, where the real code keeps a plan for each member.
import ./fake_accounts { id_of, member_names, tx_of }
import ./office { details_for }

type MemberNumber = Int where 0 <= it <= 4
type VisitNumber = Int where 0 <= it <= 2
type SlotNumber = Int where 0 <= it <= 3

type Step =
  | put_down(MemberNumber, VisitNumber)
  | put_down_everywhere(MemberNumber)
  | take_off(MemberNumber, VisitNumber)
  | give_up(MemberNumber, VisitNumber)
  | move(MemberNumber, VisitNumber, SlotNumber)

data Sheet { minimum: Int, names: List<Int> = [], times: List<Int?>, is_confirmed: Bool = false }

fn Sheet.new(minimum: Int, limit: Int) -> Sheet {
  Sheet { minimum, times: List.filled(limit, none) }
}

fn model_put_down(edit sheets: List<Sheet>, member: Int, visit: Int) {
  if sheets.any(sheet => sheet.times.has(member)) { return }
  if sheets[visit].is_confirmed { return model_book(edit sheets, member, visit) }
  if not sheets[visit].names.has(member) { sheets[visit].names.push(member) }
  if sheets[visit].names.size == sheets[visit].minimum {
    sheets[visit].is_confirmed = true
    for name in copy sheets[visit].names { model_book(edit sheets, name, visit) }
  }
}

fn model_book(edit sheets: List<Sheet>, member: Int, visit: Int) {
  free = sheets[visit].times.find(none) else return
  sheets[visit].times[free] = member
  for edit sheet in sheets { sheet.names.retain(name => name != member) }
}

fn model_step(edit sheets: List<Sheet>, step: Step) {
  match step {
    :put_down(member, visit) => model_put_down(edit sheets, member, visit)
    :put_down_everywhere(member) => for visit in 0..3 { model_put_down(edit sheets, member, visit) }
    :take_off(member, visit) => sheets[visit].names.retain(name => name != member)
    :give_up(member, visit) => if sheets[visit].times.find(member) is some(held) {
      sheets[visit].times[held] = none
    }
    :move(member, visit, slot) => {
      edit times = sheets[visit].times
      held = times.find(member) else return
      if slot < times.size and times[slot] is none { times.swap(held, slot) }
    }
  }
}

// Makes a change as the store would, so one that's refused leaves nothing behind.
fn change(
  edit db: State,
  member: Int,
  now: Moment,
  work: fn(edit State, edit Tx) fails calls.CallError,
) {
  var after = copy db, tx = tx_of(member_names[member], now)
  work(edit after, edit tx) catch _ { return }
  saved_state.run_rules(db, after, edit tx)
  expect tx.broken_rule is none
  db = after
}

fn real_step(edit db: State, step: Step, now: Moment) {
  match step {
    :put_down(member, visit) =>
      change(edit db, member, now, (it, tx) => it.sign_up(edit tx, "{visit}"))
    :put_down_everywhere(member) => for visit in 0..3 {
      change(edit db, member, now, (it, tx) => it.sign_up(edit tx, "{visit}"))
    }
    :take_off(member, visit) =>
      change(edit db, member, now, (it, tx) => it.take_name_off(tx, "{visit}"))
    :give_up(member, visit) =>
      change(edit db, member, now, (it, tx) => it.give_up_appointment(tx, "{visit}"))
    :move(member, visit, slot) => change(edit db, member, now, (it, tx) => {
      it.change_time(tx, Appointment { visit_id: "{visit}", slot })
    })
  }
}

test "sign-ups come out as they would on paper" (steps: List<Step>) {
  var sheets: List<Sheet> = [Sheet(3, 4), Sheet(2, 2), Sheet(2, 3)], db = State {}
  for number, sheet in sheets {
    details = details_for("Site", sheet.minimum, sheet.times.size)
    db.add_visit("{number}", Visit {
      details,
      counselor_id: "carmen",
      starts: Moment.epoch() + 24h * (number + 1),
    })
  }

  ids = member_names.map(name => id_of(name))
  for count, step in steps {
    model_step(edit sheets, step)
    real_step(edit db, step, Moment.epoch() + 1s * count)
    for number, sheet in sheets {
      (id, booked) = ("{number}", db.members_by_slot("{number}"))
      expect (db.visit(id).status is :confirmed) == sheet.is_confirmed
      expect db.names_in_order(id) == sheet.names.map(name => ids[name])
      expect db.headcount(id) == sheet.names.size + sheet.times.count(it => it is not none)
      for slot, name in sheet.times { expect booked.get(slot) == name.map(it => ids[it]) }
    }
  }
}
