// Dates and times as the job site's clocks show them, whatever the reader's device is set to.
import locale
import ../../share/details { time_before_slot }
import ../../src/visits { Listing }

pub fn day(visit: Listing) -> Text { locale.date(visit.details.occasion.date, :full) }

fn clock(visit: Listing, at: Moment) -> Text {
  locale.moment_time(at, zone: visit.details.occasion.zone)
}

pub fn hours(visit: Listing) -> Text {
  "{clock(visit, visit.starts)} to {clock(visit, visit.ends)}"
}

pub fn slot(visit: Listing, number: Int) -> Text {
  clock(visit, visit.starts + time_before_slot(number, visit.details.occasion.minutes_each))
}
