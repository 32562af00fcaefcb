// People tap again to be sure, by when another button may be under their finger. Stet drops such a
// tap for half a second, and this does so for a whole one, on every screen.
import browser
import json { Json }

const second_tap_time = 1s

// In pixels. This is half a button's height, so the middle of the next one is another spot.
const spot_radius = 22.0

// Fields, and a table's sorting and paging, save nothing and are meant to be pressed quickly.
const harmless = "input, textarea, select, label, thead button, nav button"

data Tap { x: F64, y: F64, at: Moment }

Tap is Json

fn Tap.repeats(self, last: Tap) -> Bool {
  (across, down) = (@x - last.x, @y - last.y)
  0s <= @at - last.at <= second_tap_time and (across * across + down * down).sqrt() <= spot_radius
}

fn tap_of(event: browser.PointerEvent) -> Tap {
  Tap { x: event.client_x, y: event.client_y, at: Clock.now() }
}

// The last tap is in the tab's storage too, since signing in loads the page afresh.
const storage_key = "last-tap"

fn stored_tap() -> Tap? {
  json.decode<Tap>(try Storage.get(:tab, storage_key)) catch _ { none }
}

var last_tap = stored_tap()
var is_second_tap = false

fn set_last_tap(tap: Tap?) {
  @last_tap = tap
  _ = Storage.set(:tab, storage_key, tap.map(it => json.encode(it)))
}

fn begin_tap(event: browser.PointerEvent) {
  @is_second_tap = @last_tap is some(last) and tap_of(event).repeats(last)
}

// A click that comes from the keyboard has a `detail` of 0.
fn drop_if_second(click: browser.PointerEvent) {
  if @is_second_tap and click.detail > 0 and click.target_element?.closest(harmless) is none {
    click.prevent_default()
    click.stop_immediate_propagation()
  }
}

task watch_taps {
  window.on_pointerdown(event => begin_tap(event), capture: true)
  window.on_pointerup(event => set_last_tap(tap_of(event)), capture: true)
  window.on_click(event => drop_if_second(event), capture: true)

  // Once they've scrolled or typed, a tap in the same place is a new one.
  window.on_pointercancel(_ => set_last_tap(none), capture: true)
  window.on_wheel(_ => set_last_tap(none), capture: true, passive: true)
  window.on_input(_ => set_last_tap(none), capture: true)
  await until false
}
