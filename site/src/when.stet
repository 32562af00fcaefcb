// Dates and times as the job site's clocks show them, whatever the reader's device is set to.
import locale
import ../../share/timetable { ClockTime, Hours }
import ../../src/visits { Listing }

pub fn day(visit: Listing) -> Text { locale.date(visit.timetable.first.date, :full) }

fn clock(at: ClockTime) -> Text {
  if at.label is some(label) { "{locale.time(at.time)} {label}" } else { locale.time(at.time) }
}

pub fn day_and_hour(at: ClockTime) -> Text {
  "{locale.date(at.date, :month_and_day)} at {clock(at)}"
}

pub fn span(shown: Hours) -> Text { "{clock(shown.starts)} to {clock(shown.ends)}" }

pub fn hours(visit: Listing) -> Text {
  span(Hours { starts: visit.timetable.first, ends: visit.timetable.at(visit.details.limit) })
}

// An appointment's day and its time, to show together. A visit may run past midnight.
pub fn slot_in_full(visit: Listing, number: Int) -> (Text, Text) {
  at = visit.timetable.at(number)
  (locale.date(at.date, :full), clock(at))
}

// An appointment's time, with its weekday if that isn't the visit's.
pub fn slot(visit: Listing, number: Int) -> Text {
  at = visit.timetable.at(number)
  if at.date == visit.timetable.first.date { return clock(at) }
  "{locale.date(at.date, :short_weekday)} {clock(at)}"
}
