// Where a member's name is. Each member has one Plan, which is either their choices or their one
// appointment. So there's no way to save two appointments, or an appointment beside other choices.
import server/store

pub data Appointment { visit_id: Text, slot: Size }

// The choices have the id of each visit, and when the name was put down for it.
pub type Plan = choices(Map<Text, Moment>) | appointment(Appointment)

pub fn Plan.has_choice(self, visit_id: Str) -> Bool {
  self is :choices(chosen) and chosen.has(visit_id)
}

pub fn Plan.has_appointment(self, visit_id: Str) -> Bool {
  self is :appointment(held) and held.visit_id == visit_id
}

// Whether the member's name is on this visit, as a choice or as an appointment.
pub fn Plan.is_on(self, visit_id: Str) -> Bool {
  @has_choice(visit_id) or @has_appointment(visit_id)
}

pub fn Plan.choice_ids(self) -> List<Text> {
  if self is :choices(chosen) { chosen.keys() } else { [] }
}

pub fn Plan.chosen_at(self, visit_id: Str) -> Moment? {
  if self is :choices(chosen) { chosen.get(visit_id) } else { none }
}

pub fn Plan.appointment_held(self) -> Appointment? {
  if self is :appointment(held) { held } else { none }
}

// `choice` and `appointment` find the members on a visit, by its id. `slot` is unique, so the store
// refuses to give two members the same time.
pub data PlanIndexes {
  choice: store.Index<Text>,
  appointment: store.Index<Text>,
  slot: store.Index<(Text, Int)>,
}

pub PlanIndexes is store.Indexes<Text, Plan> {
  fn add_keys(edit self, _member_id: Text, plan: Plan) {
    claim every id: Text {
      @choice.has(id) == (old @choice.has(id) or plan.has_choice(id))
    }

    claim every id: Text {
      @appointment.has(id) == (old @appointment.has(id) or plan.has_appointment(id))
    }

    claim every time: (Text, Int) {
      @slot.has(time)
        == (old @slot.has(time)
          or (plan is :appointment(held) and time == (held.visit_id, held.slot)))
    }

    match plan {
      :choices(chosen) => for visit_id, _ in chosen { @choice.add(visit_id) }
      :appointment(held) => {
        @appointment.add(held.visit_id)
        @slot.add_unique((held.visit_id, held.slot))
      }
    }
  }
}
