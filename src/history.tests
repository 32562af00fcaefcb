import calls { Seen }
import test_tabs { BrowserTab, css }
import server/scenarios { kill, start, wait }
import ./account { joined }
import ./main { play }
import ./office { Day, counselor, marking, propose, set_clock, sign_up, tower_day }
import ./scheduling

with scenarios, test_tabs

fn rows_of(tab: BrowserTab) -> List<Text> {
  tab.texts(css("tbody td")).chunks(10).map(row => row.join(" | "))
}

test "the history has each closed visit, latest first, with how it ended and its turnout" {
  play(() => {
    (carmen, ann, bo, cy) = (counselor(), joined("ann"), joined("bo"), joined("cy"))
    early = carmen.open_tab("/history")
    expect early.has_text(css("main"), "No visit has closed yet.")
    early.close()  // It would follow changes for both days, which is slow to simulate.
    (pier, mill) = (propose(carmen, "Pier", 1, 3, day: 1), propose(carmen, "Mill", 4, 5, day: 2))
    (yard, _) = (propose(carmen, "Yard", 5, 5, day: 8), propose(carmen, "Depot", 2, 5, day: 9))
    for member in [copy ann, bo] { sign_up(member, [pier]) }
    sign_up(cy, [mill])
    carmen.send(Server.scheduling.cancel(yard, Seen.of(:gathering), ""))
    wait(48h)

    tab = carmen.open_tab("/history")
    expect rows_of(tab) == [
      "Yard | Mar 8, 2027 | Carmen | Canceled | 0 | 5 |  |  |  | ",
      "Mill | Mar 2, 2027 | Carmen | Too few names | 1 | 4 |  |  |  | ",
      "Pier | Mar 1, 2027 | Carmen | Held | 2 | 1 | 2 | 0 | 0 | 2",
    ]

    tab.click("Pier")
    expect tab.texts(css("td:nth-child(2)")) == ["ann", "bo", "Unused"]
    expect ann.send(Server.history.list()) fails e and e.kind is :forbidden
  })
}

test "the history counts a held visit's times, and follows the marks that are made afterwards" {
  play(() => {
    Day { tower, cara, bo, .. } = tower_day()
    set_clock(11, 30)
    cara.send(marking(cara, tower, 1, :missed))
    sign_up(bo, [tower])
    set_clock(11, 45)
    cara.send(marking(cara, tower, 2, :seen))
    set_clock(13, 0)
    wait(5s)
    tab = cara.open_tab("/history")
    expect tab.texts(css("th"))[6..] == ["Booked", "Seen", "Missed", "Unmarked"]
    expect rows_of(tab) == ["Tower | Mar 2, 2027 | Cara | Held | 3 | 2 | 3 | 1 | 1 | 1"]

    set_clock(12, 59, days_later: 7)
    cara.send(marking(cara, tower, 0, :seen))
    tab.reload()
    expect rows_of(tab) == ["Tower | Mar 2, 2027 | Cara | Held | 3 | 2 | 3 | 2 | 1 | 0"]
  })
}

// With no guest and no mark, a visit has just the rows that an earlier release would have saved.
test "a saved visit that was held with no marks has everyone's time, and all are unmarked" {
  play(() => {
    Day { tower, cara, cy, .. } = tower_day()
    sign_up(cy, [tower])
    set_clock(13, 0)
    wait(5s)
    kill()
    start([])
    tab = cara.open_tab("/history")
    expect rows_of(tab) == ["Tower | Mar 2, 2027 | Cara | Held | 3 | 2 | 3 | 0 | 0 | 3"]
    tab.click("Tower")
    expect tab.texts(css("td:nth-child(2)")) == ["Ann", "Bo", "Cy", "Unused", "Unused", "Unused"]
  })
}
