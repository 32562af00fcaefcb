// How a counselor finds a site's time zone, and previews a visit's hours there.
part of scheduling

// The first few time zones that have these words in their names, after the city that they stand
// for.
export query find_zones(_staff: Staff, typed: Text) -> List<Text> {
  wanted = typed.trim().lower_ascii().replace(" ", "_")
  var found = tzdata.names()
    .filter(name => name.lower_ascii().contains(wanted) and not zones.is_abbreviation(name))
  if zones.city_for(wanted.upper_ascii()) is some(city) { found.insert(0, city) }
  found.truncate(8)
  found
}

// The parts of a visit's form that its hours depend on.
pub data Timing {
  date: time.Date,
  first_time: time.TimeOfDay,
  zone: Text,
  minutes_each: Minutes,
  limit: Headcount,
}

// The hours that the board would give, or none if there's no such zone, or no such time there.
export query preview_hours(_staff: Staff, timing: Timing) -> Hours? {
  site_zone = try tzdata.load(timing.zone)
  starts = try site_clock.first_showing(site_zone, timing.date, timing.first_time)
  ends = starts + time_before_slot(timing.limit, timing.minutes_each)
  Hours { starts: site_clock.read(site_zone, starts), ends: site_clock.read(site_zone, ends) }
}
