// The visits that have closed, from which counselors can tell which sites and times draw people.
import fields
import time
import server/backend { Staff }
import ./account
import ./state { State }

pub type Ending = held | lapsed | canceled

// How many of a held visit's times were booked, and what became of those.
pub data Attendance { booked: Int, seen: Int, missed: Int, unmarked: Int }

pub Attendance is fields.Fields

pub data PastVisit {
  key id: Text,
  site: Text,
  date: time.Date,
  counselor: Text,
  ending: Ending,
  count: Int,
  minimum: Int,
  attendance: Attendance?,  // only if it was held
}

pub PastVisit is fields.Fields

export query list(staff: Staff, db: State) -> List<PastVisit> {
  db.closed_visit_ids().map(id => {
    saved = db.visit(id)
    PastVisit {
      id,
      site: saved.site(),
      date: saved.details.occasion.date,
      counselor: account.name_of(db, saved.counselor_id),
      ending: match saved.status {
        :finished => :held
        :lapsed => :lapsed
        :canceled => :canceled
        :gathering | :confirmed => panic("that visit hasn't closed")
      },
      count: db.headcount(id),
      minimum: saved.details.minimum,
      attendance: if saved.status is :finished { attendance_at(db, staff, id) } else { none },
    }
  })
}

fn attendance_at(db: State, staff: Staff, id: Str) -> Attendance {
  booked = db.headcount(id)
  (seen, missed) = (db.mark_count(staff, id, :seen), db.mark_count(staff, id, :missed))
  Attendance { booked, seen, missed, unmarked: booked - seen - missed }
}
