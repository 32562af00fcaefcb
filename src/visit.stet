// A visit as it's saved. Who is going is in plan.stet.
import calls
import tzdata
import zone { Zone }
import server/store
import ../share/details { Details, time_before_slot }
import ../share/timetable { ClockTime, Timetable }
import ./site_clock

// How long after a visit ends its times can be marked.
const marking_period = 168h

// A visit gathers names until it's confirmed. It has lapsed if its time comes first.
pub type Status = gathering | confirmed | finished | lapsed | canceled

// `starts` is the instant at which the site's clocks show the details' date and time.
pub data Visit { details: Details, counselor_id: Text, starts: Moment, status: Status = :gathering }

pub fn Visit.site(self) -> Text { @details.occasion.site }

pub fn Visit.site_zone(self) -> Zone { zone_named(@details.occasion.zone) }

fn zone_named(name: Str) -> Zone { tzdata.load(name) else panic("proposing checks the zone") }

// What a member tells one visit from another by.
pub data Heading { site: Text, zone: Text, starts: Moment }

pub fn Visit.heading(self) -> Heading {
  claim result.site == @details.occasion.site
    and result.zone == @details.occasion.zone
    and result.starts == @starts

  Heading { site: @site(), zone: @details.occasion.zone, starts: @starts }
}

pub fn Heading.clock_at_start(self) -> ClockTime { site_clock.read(zone_named(@zone), @starts) }

// How a refusal names it, since a site may have several.
pub fn Visit.site_and_day(self) -> Text { "{@site()} on {@site_zone().format("%B %-d", @starts)}" }

// When this time begins, which is also when the one before it ends.
pub fn Visit.time_of(self, slot: Int) -> Moment {
  // The code and the rules both call this. A Moment stops at 2^59 microseconds.
  spec offset = slot * @details.occasion.minutes_each * 60_000_000
  claim if 0 <= slot <= @details.limit {
    result.micros() == min(@starts.micros() + offset, 1 << 59)
  }

  @starts + time_before_slot(slot, @details.occasion.minutes_each)
}

pub fn Visit.ends(self) -> Moment {
  // The code and the rules both call this. A Moment stops at 2^59 microseconds.
  spec length = @details.limit * @details.occasion.minutes_each * 60_000_000
  claim result.micros() == min(@starts.micros() + length, 1 << 59)

  @time_of(@details.limit)
}

// What the site's clocks show when this time begins.
pub fn Visit.clock_at(self, slot: Int) -> ClockTime {
  site_clock.read(@site_zone(), @time_of(slot))
}

pub fn Visit.timetable(self) -> Timetable {
  site = @site_zone()
  var times = Timetable {
    first: site_clock.read(site, @starts),
    minutes_each: @details.occasion.minutes_each,
  }

  // Every board lists every visit, and most are more than a day from any change of the clocks.
  is_near_change = site.next_change(@starts - 24h) is some(change) and change <= @ends() + 24h
  if not is_near_change { return times }

  for slot in 1..=@details.limit {
    shown = site_clock.read(site, @time_of(slot))
    if shown != times.at(slot) { times.changes.push((slot, shown)) }
  }

  times
}

// When it lapses for want of names, or if it's confirmed, when it's over.
pub fn Visit.closes(self) -> Moment {
  if @status is :gathering { @starts } else { @ends() }
}

// ## Active, live and open
// Each of these is narrower than the one before. For a visit that's gathering names, live and open
// are the same.

// It hasn't been closed. This goes by the status alone, as the indexes have to.
pub fn Visit.is_active(self) -> Bool { @status is :gathering | :confirmed }

// It's active, and isn't over by the clock either, since the job that closes it can run late.
pub fn Visit.is_live(self, now: Moment) -> Bool {
  claim result
    == ((@status is :gathering and now < @starts) or (@status is :confirmed and now < @ends()))

  @is_active() and now < @closes()
}

// It's live and hasn't started, so it can still be edited.
pub fn Visit.is_open(self, now: Moment) -> Bool { @is_active() and now < @starts }

pub fn Visit.check_is_live(self, now: Moment) {
  claim succeeds == @is_live(now)

  if @is_live(now) { return }
  match @status {
    :canceled => fail calls.invalid("The visit to {@site()} has been canceled.")
    :confirmed | :finished => fail calls.invalid("The visit to {@site()} is over.")
    :gathering | :lapsed =>
      fail calls.invalid("The visit to {@site()} didn't get enough names in time.")
  }
}

pub fn Visit.check_is_open(self, now: Moment) {
  claim succeeds == (@status is :gathering | :confirmed and now < @starts)

  @check_is_live(now)
  if not @is_open(now) {
    fail calls.invalid("The visit to {@site()} has already started.")
  }
}

// ## Booking and marking

// Whether a counselor may book someone into this time, if it's free.
pub fn Visit.can_book(self, slot: Size, now: Moment) -> Bool {
  @status is :confirmed and slot < @details.limit and now < @time_of(slot + 1)
}

// Whether a counselor may mark this time, if it's booked, or clear its mark.
pub fn Visit.can_mark(self, slot: Size, now: Moment) -> Bool {
  @status is :confirmed | :finished
    and slot < @details.limit
    and @time_of(slot) <= now < @ends() + marking_period
}

pub fn Visit.check_can_mark(self, slot: Size, now: Moment) {
  if @can_mark(slot, now) { return }
  fail calls.invalid(
    if @status is :canceled {
      "The visit to {@site()} has been canceled."
    } else if now < @time_of(slot) {
      "That time hasn't begun yet."
    } else {
      "Marks can't be changed once a visit has been over for 7 days."
    }
  )
}

// ## Indexes and outcomes

// `active` and `closed` have their visits in the order that they start.
pub data VisitIndexes {
  active: store.Index<Moment>,
  closed: store.Index<Moment>,
  closes: store.Due,
}

pub VisitIndexes is store.Indexes<Text, Visit> {
  fn add_keys(edit self, _id: Text, visit: Visit) {
    if visit.is_active() {
      @active.add(visit.starts)
      @closes.add(visit.closes())
    } else {
      @closed.add(visit.starts)
    }
  }
}

pub type Reason = Text where it.char_count() <= 200, "Keep the reason to 200 characters."

// What's kept of a visit's sign-ups once it has closed. `count` includes its entries, `booked`
// has the member whose appointment was at each slot, and `reason` is the counselor's, if they
// canceled it.
pub data Outcome { count: Int, booked: Map<Size, Text>, reason: Reason }
