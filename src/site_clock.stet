// Between an instant and what a job site's clocks show then.
import time
import zone { LocalTime, Zone }
import ../share/timetable { ClockTime }

pub fn read(site: Zone, at: Moment) -> ClockTime {
  shown = site.to_local(at)
  label = if site.to_moment(shown) is :ambiguous(first, second) {
    some(site.format(if has_two_names(site, first, second) { "%Z" } else { "UTC%:z" }, at))
  } else {
    none
  }

  ClockTime { date: shown.date, time: shown.time, label }
}

// In place of a name such as CDT, some zones have a bare offset such as -03.
fn has_two_names(site: Zone, first: Moment, second: Moment) -> Bool {
  names = [site.offset_at(first).name, site.offset_at(second).name]
  names[0] != names[1] and not names.any(it => it.starts_with("+") or it.starts_with("-"))
}

// The first instant at which they show this, or none if they skip it.
pub fn first_showing(site: Zone, date: time.Date, of_day: time.TimeOfDay) -> Moment? {
  match site.to_moment(LocalTime { date, time: of_day }) {
    :unique(at) | :ambiguous(at, _) => at
    :skipped(_, _) => none
  }
}
