// The edit form, while members put their names down and take them off.
import test_tabs { BrowserTab, css }
import server/scenarios { wait }
import ./main { play }
import ./office { QuietDay, quiet_day, seen_by, sign_up }
import ./sign_ups

with scenarios, test_tabs

const directions_label = "Directions on site (optional)"

fn warnings(tab: BrowserTab) -> List<Text> { tab.texts(css(".unsaved")) }

// A key, since a click would move the test to Chromium.
fn save(tab: BrowserTab) { tab.press_in("Save changes", "enter") }

test "a new date and address are said not to be saved while a name is down, and are once it's off" {
  comes_off = each(true, false)
  play(() => {
    QuietDay { mill, cara, di, .. } = quiet_day()
    tab = cara.open_tab("/visits/{mill}/edit")
    tab.type("Date", "2027-03-10")
    tab.type("Address", "99 New Road")
    tab.type(directions_label, "Gate 9")
    sign_up(di, [mill])
    wait(5s)
    if comes_off {
      di.send(Server.sign_ups.take_name_off(mill))
      wait(5s)
      expect (tab.value("Date"), tab.value("Address")) == ("2027-03-10", "99 New Road")
      expect warnings(tab).is_empty()
    } else {
      expect warnings(tab) == ["The new address and date won't be saved."]
    }

    save(tab)
    saved = seen_by(cara, mill).details
    expect tab.address() == "/visits/{mill}" and saved.directions == "Gate 9"
    expect ("{saved.occasion.date}", saved.occasion.address)
      == if comes_off { ("2027-03-10", "99 New Road") } else { ("2027-03-09", "1 Mill Road") }
  })
}
