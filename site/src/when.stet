// Dates and times as the job site's clocks show them, whatever the reader's device is set to.
import locale
import ../../src/visits { Listing }

pub fn day(visit: Listing) -> Text { locale.date(visit.details.occasion.date, :full) }

pub fn clock(visit: Listing, at: Moment) -> Text {
  locale.moment_time(at, zone: visit.details.occasion.zone)
}

pub fn hours(visit: Listing) -> Text {
  "{clock(visit, visit.starts)} to {clock(visit, visit.ends)}"
}
