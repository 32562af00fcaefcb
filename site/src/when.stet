// Dates and times as the job site's clocks show them, whatever the reader's device is set to.
import locale
import ../../share/details { time_before_slot }
import ../../src/visits { Listing }

pub fn day(visit: Listing) -> Text { locale.date(visit.details.occasion.date, :full) }

fn clock(visit: Listing, at: Moment) -> Text {
  locale.moment_time(at, zone: visit.details.occasion.zone)
}

fn weekday(visit: Listing, at: Moment) -> Text {
  locale.moment_date(at, :short_weekday, zone: visit.details.occasion.zone)
}

pub fn hours(visit: Listing) -> Text {
  "{clock(visit, visit.starts)} to {clock(visit, visit.ends)}"
}

fn start_of_slot(visit: Listing, number: Int) -> Moment {
  visit.starts + time_before_slot(number, visit.details.occasion.minutes_each)
}

// An appointment's day and its time, to show together. A visit may run past midnight.
pub fn slot_in_full(visit: Listing, number: Int) -> (Text, Text) {
  at = start_of_slot(visit, number)
  (locale.moment_date(at, :full, zone: visit.details.occasion.zone), clock(visit, at))
}

// An appointment's time, with its weekday if that isn't the visit's.
pub fn slot(visit: Listing, number: Int) -> Text {
  at = start_of_slot(visit, number)
  if weekday(visit, at) == weekday(visit, visit.starts) { return clock(visit, at) }
  "{weekday(visit, at)} {clock(visit, at)}"
}
