// The abbreviations that people type for a time zone.

pub table city_for(abbreviation: Str) -> Str? {
  "EST" => "America/New_York"
  "CST" => "America/Chicago"
  "MST" => "America/Denver"
  "PST" => "America/Los_Angeles"
  else  => none
}

// The time zone data has zones that are called EST and MST, but they ignore summer time.
pub fn is_abbreviation(zone: Str) -> Bool { city_for(zone) is not none }
