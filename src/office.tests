// What the scenes share. A scene starts on Monday, March 1, 2027, at 09:00 UTC, which is 3 AM in
// Chicago, where these visits are.
import calls { Edit, ExportCall, Seen }
import test_tabs { BrowserTab, css }
import time
import server/scenarios {
  Checkpoint, OutgoingCall, TestClient, checkpoint, last_as_reply, move_clock, wait,
}
import ../share/details { Details, Occasion }
import ./account { email_of }
import ./entry { Mark }
import ./people { invited }
import ./profiles { AboutMe }
import ./rounds
import ./scheduling
import ./sheet
import ./sign_ups
import ./updates { News }
import ./visits { Listing, Standing }

pub fn counselor(name: Str = "Carmen") -> TestClient { invited(name, :counselor).0 }

// A visit in March, with appointments of 20 minutes from `hour` o'clock.
pub fn details_for(site: Str, minimum: Int, limit: Int, day: Int = 3, hour: Int = 11) -> Details {
  occasion = Occasion {
    site,
    address: "1 {site} Road",
    date: time.Date { year: 2027, month: 3, day },
    first_time: time.TimeOfDay { hour, minute: 0, second: 0, ms: 0 },
    zone: "America/Chicago",
  }

  Details { occasion, minimum, limit }
}

// Returns the visit's id.
pub fn propose(by: TestClient, site: Str, minimum: Int, limit: Int, day: Int = 3) -> Text {
  by.send(Server.scheduling.propose(details_for(site, minimum, limit, day: day)))
}

// Returns what the person is told when the call is refused, or "" if it's accepted.
pub fn refusal<T: Owned>(client: TestClient, call: ExportCall<T>) -> Text {
  _ = client.send(call) catch error { return error.message }
  ""
}

pub fn seen_by(client: TestClient, id: Str) -> Listing { client.send(Server.visits.one(id)) }

// The call that a counselor's page would send, were they to edit the visit as it is now.
pub fn revising(staff: TestClient, id: Str, change: fn(edit Details)) -> ExportCall<Details> {
  saved = seen_by(staff, id).details
  var changed = copy saved
  change(edit changed)
  Server.scheduling.update(id, Edit.of(saved, changed))
}

pub fn revise(staff: TestClient, id: Str, change: fn(edit Details)) {
  _ = staff.send(revising(staff, id, change))
}

// The call that a member's page would send, were they to edit their profile as it is now.
pub fn writing_profile(member: TestClient, change: fn(edit AboutMe)) -> ExportCall<AboutMe> {
  saved = member.send(Server.profiles.mine())
  var changed = copy saved
  change(edit changed)
  Server.profiles.update(Edit.of(saved, changed))
}

pub fn write_profile(member: TestClient, change: fn(edit AboutMe)) {
  _ = member.send(writing_profile(member, change))
}

// The call that a member's page would send, were they to look at the visit now.
pub fn signing_up(member: TestClient, id: Str) -> ExportCall<Standing> {
  Server.sign_ups.put_name_down(id, Seen.of(seen_by(member, id).details.occasion))
}

pub fn sign_up(member: TestClient, ids: [Text]) {
  for id in ids { _ = member.send(signing_up(member, id)) }
}

// The call that a counselor's page would send, were they to look this member up now.
pub fn booking(staff: TestClient, name: Str, id: Str, slot: Size) -> ExportCall<()> {
  found = staff.send(Server.sheet.find_members(email_of(name)))
  Server.sheet.book_member(id, slot, found[0].id, Seen.of(found[0].choices))
}

// The call that a counselor's page would send, were they to look at the sheet now.
pub fn marking(staff: TestClient, id: Str, slot: Size, mark: Mark) -> ExportCall<()> {
  sittings = staff.send(Server.rounds.roster(id)).sittings
  holder = sittings[slot].attendee?.holder else panic("that time is open")
  Server.sheet.mark(id, slot, Seen.of(holder), mark)
}

pub fn clearing(staff: TestClient, id: Str, slot: Size) -> ExportCall<()> {
  sittings = staff.send(Server.rounds.roster(id)).sittings
  shown = sittings[slot].attendee else panic("that time is open")
  Server.sheet.clear_mark(id, slot, Seen.of(shown.holder), Seen.of(shown.cost_of_clearing))
}

// ## Updates and mail

// The words of each update on a board that's open.
pub fn updates_on(tab: BrowserTab) -> List<Text> { tab.texts(css(".update p")) }

// The same, on a board that's opened now.
pub fn updates_of(person: TestClient) -> List<Text> { updates_on(person.open_tab("/")) }

// What the server sends for each update, even one that the board wouldn't show.
pub fn news_of(person: TestClient) -> List<News> {
  person.send(Server.updates.mine()).map(it => it.news)
}

pub fn dismiss_updates(person: TestClient) {
  for update in person.send(Server.updates.mine()) {
    person.send(Server.updates.dismiss(update.visit_id, update.at))
  }
}

// Each mail that the relay has been given for this person so far.
pub fn sent_to(name: Str, since: Checkpoint) -> List<OutgoingCall> {
  since.outgoing_calls("MAIL {email_of(name)}")
}

pub fn subjects(sent: [OutgoingCall]) -> List<Text> { sent.map(it => it.header("Subject")) }

// Waits for any mail that's on its way, and returns the text of each that this person was sent.
pub fn mail_to(name: Str, since: Checkpoint) -> List<Text> {
  wait(30s)
  sent_to(name, since).map(call => last_as_reply([call]).body)
}

// The same, as each mail's paragraphs, of which the last is its link.
pub fn letters_to(name: Str, since: Checkpoint) -> List<List<Text>> {
  mail_to(name, since).map(it => it.lines().filter(line => line != "").map(line => copy line))
}

// ## Tower's day
// Tower is Cara's confirmed visit on March 2, with times of 20 minutes from 11:00 AM. Ann has 11:00
// and Bo has 11:20. `proposal` is a later visit of Cara's, which is gathering names. A scene begins
// on the day before, and the mail so far has been sent.

pub data Day {
  tower: Text,
  proposal: Text,
  cara: TestClient,
  dev: TestClient,
  ann: TestClient,
  bo: TestClient,
  cy: TestClient,
  di: TestClient,
}

fn day_with(times_at_tower: Int, later: Details) -> Day {
  (cara, dev) = (counselor("Cara"), counselor("Dev"))
  (ann, bo, cy, di) = (invited("Ann").0, invited("Bo").0, invited("Cy").0, invited("Di").0)
  tower = propose(cara, "Tower", 2, times_at_tower, day: 2)
  proposal = cara.send(Server.scheduling.propose(later))
  for member in [copy ann, copy bo] { sign_up(member, [tower]) }
  wait(5s)
  Day { tower, proposal, cara, dev, ann, bo, cy, di }
}

// Tower has six times. The proposal is Bridge, on March 16, which needs 2 names and has Cy's.
pub fn tower_day() -> Day {
  day = day_with(6, details_for("Bridge", 2, 6, day: 16))
  sign_up(day.cy, [day.proposal])
  day
}

// Tower has eight times, and every update has been dismissed. The proposal is Mill, on March 9,
// which needs 3 names and has none.
pub fn quiet_day() -> Day {
  day = day_with(8, details_for("Mill", 3, 8, day: 9))
  for person in [copy day.cara, copy day.ann, copy day.bo] { dismiss_updates(person) }
  day
}

// Moves to this time on the site's clocks, on Tower's day or some days after.
pub fn set_clock(hour: Int, minute: Int, days_later: Int = 0) {
  midnight = time.parse("2027-03-02T06:00:00Z") else panic("that's a time")
  move_clock(
    midnight + 24h * days_later + 1h * hour + 1m * minute - Moment.from_ms(checkpoint().at)
  )
}
