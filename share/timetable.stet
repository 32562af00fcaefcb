// Days and hours as a job site's clocks show them. The server works these out for the page, since
// a device's clock rules may not be the ones that the mail is written by.
import time
import ./details { Minutes, time_before_slot }

// If the clocks show this time twice, as they do when they go back, `label` says which it is.
pub data ClockTime { date: time.Date, time: time.TimeOfDay, label: Text? = none }

pub data Hours { starts: ClockTime, ends: ClockTime }

// When each of a visit's slots begins. Most are just `minutes_each` after the one before, so
// `changes` has only those at which the clocks or the label have changed, in order.
pub data Timetable { first: ClockTime, minutes_each: Minutes, changes: List<(Int, ClockTime)> = [] }

// The slot after a visit's last begins when the visit ends.
pub fn Timetable.at(self, slot: Int) -> ClockTime {
  (known_slot, known) = @changes.last_where(it => it.0 <= slot) else (0, @first)
  shown = known.date.at(known.time) + time_before_slot(slot - known_slot, @minutes_each)
  ClockTime { date: time.date(shown), time: time.time_of_day(shown), label: known.label }
}
