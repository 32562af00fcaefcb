// The visits as everyone sees them, which is with counts and no names.
import server/backend { User }
import ../share/details { Details }
import ./account
import ./state { State }
import ./visit { Status }

pub data Listing {
  key id: Text,
  details: Details,
  counselor: Text,
  starts: Moment,
  ends: Moment,
  status: Status,
}

pub fn listing(db: State, id: Str) -> Listing {
  saved = db.visit(id)
  Listing {
    id,
    details: saved.details,
    counselor: account.name_of(db, saved.counselor_id),
    starts: saved.starts,
    ends: saved.ends(),
    status: saved.status,
  }
}

export query upcoming(_user: User, db: State) -> List<Listing> {
  db.active_visit_ids().map(id => listing(db, id))
}
