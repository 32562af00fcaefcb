// What a counselor says about a visit. A form shows the message that follows each `where`.
import time

pub type SiteName = Text
  where not it.is_blank() and it.char_count() <= 80, "Name the job site, in up to 80 characters."

pub type Address = Text
  where not it.is_blank() and it.char_count() <= 160, "Enter an address of up to 160 characters."

pub type Directions = Text where it.char_count() <= 500, "Keep the directions to 500 characters."

pub const most_appointments = 100

pub type Headcount = Int where 1 <= it <= most_appointments, "Choose a number from 1 to 100."
pub type Minutes = Int where 5 <= it <= 120, "Choose from 5 to 120 minutes."

// Where and when a visit is, which is what a member agrees to by putting their name down. The date
// and the time are those on the site's clocks, in the time zone that `zone` names.
pub data Occasion {
  site: SiteName,
  address: Address,
  date: time.Date,
  first_time: time.TimeOfDay,
  zone: Text,
  minutes_each: Minutes = 20,
}

pub data Details {
  occasion: Occasion,
  directions: Directions = "",
  minimum: Headcount = 4,
  limit: Headcount = 8,
} where @minimum <= @limit, "The minimum turnout can't be more than the limit on appointments."

// Appointments run back to back, in slots that are numbered from 0. This is how long after the
// visit's start one begins.
pub fn time_before_slot(slot: Int, minutes_each: Minutes) -> Duration { 1m * minutes_each * slot }
