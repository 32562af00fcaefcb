// A visit as it's saved. Who is going is in plan.stet.
import calls
import server/store
import ../share/details { Details, time_before_slot }

// A visit gathers names until it's confirmed. It has lapsed if its time comes first.
pub type Status = gathering | confirmed | finished | lapsed | canceled

// `starts` is the instant at which the site's clocks show the details' date and time.
pub data Visit { details: Details, counselor_id: Text, starts: Moment, status: Status = :gathering }

pub fn Visit.site(self) -> Text { @details.occasion.site }

pub fn Visit.time_of(self, slot: Int) -> Moment {
  @starts + time_before_slot(slot, @details.occasion.minutes_each)
}

pub fn Visit.ends(self) -> Moment { @time_of(@details.limit) }

pub fn Visit.is_active(self) -> Bool { @status is :gathering | :confirmed }

// Sign-ups close when a visit starts. This goes by the clock, since the job that closes a visit can
// run late.
pub fn Visit.check_is_open(self, now: Moment) {
  claim succeeds == (@status is :gathering | :confirmed and now < @starts)

  match @status {
    :canceled => fail calls.invalid("The visit to {@site()} has been canceled.")
    :finished => fail calls.invalid("The visit to {@site()} is over.")
    :gathering if now < @starts => {}
    :gathering | :lapsed =>
      fail calls.invalid("The visit to {@site()} didn't get enough names in time.")
    :confirmed if now < @starts => {}
    :confirmed => fail calls.invalid("The visit to {@site()} has already started.")
  }
}

// The active visits by when they start.
pub data VisitIndexes { active: store.Index<Moment> }

pub VisitIndexes is store.Indexes<Text, Visit> {
  fn add_keys(edit self, _id: Text, visit: Visit) {
    if visit.is_active() { @active.add(visit.starts) }
  }
}
