import test_tabs { css }
import server/scenarios
import ./account { joined }
import ./main { play }
import ./office { counselor, propose, sign_up }
import ./sign_ups
import ./rounds

test "a counselor sees a member's profile only while they have an appointment"
    with scenarios, test_tabs {
  play(() => {
    (carmen, ann, bo) = (counselor(), joined("ann"), joined("bo"))
    tab = ann.open_tab("/account")
    tab.type("Name", "Ann Lee")
    tab.type("Trade", "Ironworker")
    tab.type("Phone", "555-0100")
    tab.type("What you'd like to talk about", "My bad knee")
    tab.click("Save")
    expect tab.is_visible("Saved.")

    pier = propose(carmen, "Pier", 2, 2)
    sign_up(ann, [pier])
    expect not carmen.post_call(Server.rounds.roster(pier)).contains("knee")
    sign_up(bo, [pier])
    expect carmen.open_tab("/rounds").texts(css("tbody tr:first-child td"))
      == ["11:00 AM", "Ann Lee", "Ironworker", "555-0100", "My bad knee", ""]

    ann.send(Server.sign_ups.give_up(pier))
    expect not carmen.post_call(Server.rounds.roster(pier)).contains("knee")
    expect bo.send(Server.profiles.mine())
      == AboutMe { name: "bo", trade: "", phone: "", topic: "" }
  })
}
