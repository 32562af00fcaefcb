// The visits that have closed, from which counselors can tell which sites and times draw people.
import fields
import time
import server/backend { Staff }
import ./account
import ./state { State }

pub type Ending = held | lapsed | canceled

pub data PastVisit {
  key id: Text,
  site: Text,
  date: time.Date,
  counselor: Text,
  ending: Ending,
  count: Int,
  minimum: Int,
}

pub PastVisit is fields.Fields

export query list(_staff: Staff, db: State) -> List<PastVisit> {
  db.closed_visit_ids().map(id => {
    saved = db.visit(id)
    PastVisit {
      id,
      site: saved.site(),
      date: saved.details.occasion.date,
      counselor: account.name_of(db, saved.counselor_id),
      ending: match saved.status {
        :finished => :held
        :lapsed => :lapsed
        :canceled => :canceled
        :gathering | :confirmed => panic("that visit hasn't closed")
      },
      count: db.headcount(id),
      minimum: saved.details.minimum,
    }
  })
}
