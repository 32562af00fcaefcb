// Someone taps a button, and taps the same spot again to be sure. These scenes need Chromium, since
// what's under their finger by then depends on the layout.
import calls { Seen }
import test_tabs { BrowserTab, css, open_blank_tab }
import server/scenarios { checkpoint, wait }
import ./account { email_of, sign_in_by_form }
import ./main { play }
import ./office { Day, counselor, propose, quiet_day, seen_by, set_clock, sign_up, write_profile }
import ./people
import ./profiles { AboutMe }
import ./rounds
import ./scheduling
import ./updates

with scenarios, test_tabs

fn phone_of(name: Str, address: Str) -> BrowserTab {
  tab = open_blank_tab(browser: name)
  tab.add_touch_screen()
  tab.resize(390, 800)
  tab.visit(address)
  sign_in_by_form(tab, name, "a-password")
  wait(2s)
  tab
}

// In pixels from the window's corner.
data Spot { x: F64, y: F64 }

// Scrolls to the target first, if it's out of sight.
fn middle_of(tab: BrowserTab, target: Str) -> Spot {
  tab.hover(target)
  box = tab.bounding_box(target)
  Spot { x: box.x + box.width / 2.0, y: box.y + box.height / 2.0 }
}

// The selector of all that can be tapped, which is just a dialog while one is open.
fn front_of(tab: BrowserTab) -> Str {
  if tab.count(css("dialog")) > 0 { "dialog" } else { "html" }
}

// Taps whatever is there.
fn tap_at(tab: BrowserTab, spot: Spot) {
  front = css(front_of(tab))
  box = tab.bounding_box(front)
  tab.finger_down(front, spot.x - box.x, spot.y - box.y)
  tab.finger_up()
}

fn tap_twice(tab: BrowserTab, target: Str, gap: Duration) {
  spot = middle_of(tab, target)
  tap_at(tab, spot)
  wait(gap)
  tap_at(tab, spot)
}

test "a second tap leaves a name down, and a later one takes it off" {
  set_time_limit(2m)
  (gap, is_on_board) = (each(600ms, 900ms), each(true, false))
  play(() => {
    Day { proposal: mill, di, .. } = quiet_day()
    tab = phone_of("Di", if is_on_board { "/" } else { "/visits/{mill}" })
    tap_twice(tab, "Put my name down for Mill", gap)
    expect (seen_by(di, mill).mine, seen_by(di, mill).count) == (:name_down, 1)
    wait(2s)
    tab.tap("Take my name off Mill")
    expect seen_by(di, mill).count == 0
  })
}

test "a second tap on Change time doesn't choose one" {
  set_time_limit(2m)
  gap = each(600ms, 900ms)
  play(() => {
    Day { tower, ann, .. } = quiet_day()
    tab = phone_of("Ann", "/")
    tap_twice(tab, "Change time", gap)
    expect seen_by(ann, tower).mine == :booked(0) and tab.is_visible("Keep my time")
  })
}

const long_topic = "Adding my daughter to the health plan, and what my pension will be if I retire at 62. I also have a question about a bill."

test "a second tap on Missed doesn't clear the mark, or mark the next member" {
  set_time_limit(2m)
  (gap, (trade, topic)) = (each(600ms, 900ms), each(("", ""), ("Ironworker", long_topic)))
  play(() => {
    Day { tower, cara, ann, .. } = quiet_day()
    write_profile(ann, it => { it = AboutMe { ..it, trade, phone: "555-0100", topic } })
    set_clock(11, 30)
    tap_twice(phone_of("Cara", "/rounds"), "Mark Ann at 11:00 AM Missed", gap)
    expect cara.send(Server.rounds.roster(tower)).sittings[..2].map(it => it.attendee?.mark)
      == [some(:missed), none]
  })
}

test "a second tap is dropped even if the page has loaded afresh, as it does at a sign-in" {
  set_time_limit(2m)
  play(() => {
    Day { proposal: mill, di, .. } = quiet_day()
    tab = phone_of("Di", "/visits/{mill}")
    spot = middle_of(tab, "Put my name down for Mill")
    tap_at(tab, spot)
    tab.reload()
    wait(600ms)
    tap_at(tab, spot)
    expect seen_by(di, mill).mine is :name_down
  })
}

test "a second click is dropped too, but not a key" {
  set_time_limit(2m)
  play(() => {
    Day { proposal: mill, di, .. } = quiet_day()
    tab = di.open_tab("/")
    tab.resize(390, 800)
    tab.click("Put my name down for Mill")
    wait(600ms)
    tab.pointer_down()
    tab.pointer_up()
    expect seen_by(di, mill).mine is :name_down
    tab.press_in("Take my name off Mill", "enter")
    expect seen_by(di, mill).mine is :not_down
  })
}

test "a quick tap on the next button counts, and so does one after a scroll" {
  set_time_limit(2m)
  play(() => {
    Day { tower, cara, .. } = quiet_day()
    set_clock(11, 30)
    tab = phone_of("Cara", "/rounds")
    for mark in ["Seen", "Missed"] {
      tab.tap("Mark Ann at 11:00 AM {mark}")
      wait(600ms)
    }

    expect tab.texts(css("td [aria-pressed=true]")) == ["Missed"]
    spot = middle_of(tab, "Clear Ann at 11:00 AM")
    tap_at(tab, spot)
    next = tab.bounding_box("Mark Bo at 11:20 AM Seen")
    tab.scroll_by(css("html"), 0.0, next.y + next.height / 2.0 - spot.y)
    wait(600ms)
    tap_at(tab, Spot { x: spot.x - 15.0, y: spot.y })
    expect cara.send(Server.rounds.roster(tower)).sittings[..2].map(it => it.attendee?.mark)
      == [none, some(:seen)]
  })
}

test "a switch and a table's sorting and paging take quick presses" {
  set_time_limit(2m)
  play(() => {
    cara = counselor("Cara")
    for number in 10..70 {
      _ = cara.send(Server.people.invite("M{number}", email_of("m{number}"), :member))
    }

    tab = cara.open_tab("/rounds")
    for is_on in [true, false] {
      tab.click("Only mine")
      expect tab.is_checked("Only mine") == is_on
    }

    tab.click("People")
    for _ in 0..2 { tab.click("Email") }
    expect tab.texts(css("td .name"))[0] == "M69"
    for _ in 0..2 { tab.click("Next page") }
    expect tab.texts(css("td .name"))[0] == "M19"
  })
}

// ## Any button

// All that a tap could save.
fn everything(day: Day) -> List<Text> {
  asking = [
    day.dev.new_call(Server.rounds.roster(day.tower)),
    day.dev.new_call(Server.rounds.roster(day.proposal)),
    day.dev.new_call(Server.people.list()),
    day.ann.new_call(Server.updates.mine()),
    day.cara.new_call(Server.updates.mine()),
    day.cy.new_call(Server.updates.mine()),
  ]
  asking.map(call => call.send().body)
}

// Scrolls to one of the buttons, if there are any.
fn pick_button(tab: BrowserTab, number: Int) -> Spot? {
  buttons = css(if front_of(tab) == "dialog" { "dialog button" } else { "main button" })
  if tab.count(buttons) == 0 { return none }
  boxes = tab.bounding_boxes(buttons)
  place = number % boxes.size
  tab.scroll_by(css(front_of(tab)), 0.0, boxes[place].y - 300.0)
  wait(2s)
  box = tab.bounding_boxes(buttons)[place]
  Spot { x: box.x + box.width / 2.0, y: box.y + box.height / 2.0 }
}

test "on any screen and at any size, a second tap within a second saves nothing more" {
  set_time_limit(5m)
  (width, height) = each((320, 568), (390, 800), (1280, 800))
  (name, address) = each(("Ann", "/"), ("Cy", "/"), ("Cara", "/rounds"), ("Cara", "/people"))
  play(() => {
    day = quiet_day()
    for gone in [4, 5] {
      id = propose(day.cara, "Pier", 2, 4, day: gone)
      sign_up(day.cy, [id])
      day.dev.send(Server.scheduling.cancel(id, Seen.of(:gathering), ""))
    }

    set_clock(11, 30)
    tab = phone_of(name, address)
    tab.resize(width, height)
    for number in 0..10 {
      spot = pick_button(tab, number * 3 / 2) else break
      again_at = checkpoint().at + [550, 750, 950][number % 3]
      tap_at(tab, spot)
      wait(300ms)
      saved = everything(day)
      wait(1ms * (again_at - checkpoint().at))

      // A finger doesn't land on just the same pixel twice.
      slip = F64(2 * number - 9)
      tap_at(tab, Spot { x: spot.x + slip, y: spot.y - slip })
      wait(2s)
      expect everything(day) == saved
    }
  })
}
