import calls { Seen }
import tasks
import test_tabs { css }
import server/scenarios { TestClient, anonymous, becomes_true, checkpoint, move_clock, start, wait }
import ./account { email_of, joined, mailed_code, signed_in }
import ./earlier_data { restart_with_accounts }
import ./main { play }
import ./office { counselor, details_for, propose, refusal, seen_by, sign_up, signing_up }
import ./people
import ./reset
import ./roles { Role }
import ./scheduling
import ./visits

// Returns someone whom the admin has invited, and their account's id.
pub fn invited(name: Str, role: Role = :member) -> (TestClient, Text) {
  (admin, since) = (signed_in("admin"), checkpoint())
  id = admin.send(Server.people.invite(name, email_of(name), role))
  anonymous().send(Server.reset.set_password(mailed_code(name, since), "a-password"))
  (signed_in(name), id)
}

pub fn id_of(staff: TestClient, name: Str) -> Text {
  everyone = staff.send(Server.people.list())
  copy (everyone.first_where(it => it.email == email_of(name)) else panic("not listed")).id
}

test "an admin invites someone as a counselor, demotes them, and disables them"
    with scenarios, test_tabs {
  play(() => {
    (office, since) = (signed_in("admin").open_tab("/account"), checkpoint())
    office.click("People")
    office.click("Invite someone")
    office.type("Their name", "ann")
    office.type("Their email", "ann@example.com")
    office.type("Their role", "Counselor")
    office.click("Send the invitation")
    anonymous().send(Server.reset.set_password(mailed_code("ann", since), "a-password"))

    ann = signed_in("ann")
    expect ann.send(Server.people.list()).size == 2
    office.click("Change ann@example.com")
    office.click("Make member")
    expect ann.send(Server.people.list()) fails e and e.kind is :forbidden
    office.click("Change ann@example.com")
    office.click("Disable")
    office.click("Disable the account")
    expect ann.send(Server.people.list()) fails e and e.kind is :signed_out
  })
}

test "an invitation can be withdrawn until it's accepted, which ends its link and frees its address"
    with scenarios {
  play(() => {
    (cara, (_, ann_id), since) = (counselor("Cara"), invited("Ann"), checkpoint())
    inviting = Server.people.invite("Flo", email_of("Flo"), :member)
    flo_id = cara.send(inviting)
    choosing = Server.reset.set_password(mailed_code("Flo", since), "a-password")
    cara.send(Server.people.withdraw(flo_id))
    expect cara.send(Server.people.list()).map(it => it.name).sorted() == ["Admin", "Ann", "Cara"]
    expect refusal(anonymous(), choosing) == "This link has been used or has expired."
    expect refusal(cara, inviting) == ""
    expect refusal(cara, Server.people.withdraw(ann_id))
      == "That account may be in use, so it can't be withdrawn."
  })
}

test "staff can't give a role, or change their equals or an admin" with scenarios {
  play(() => {
    ((ann, _), _) = (invited("ann", :counselor), invited("bo", :counselor))
    inviting = Server.people.invite("cy", "cy@example.com", :counselor)
    expect ann.send(inviting) fails e and e.kind is :forbidden
    for person in ann.send(Server.people.list()) {
      expect ann.send(Server.people.set_disabled(person.id, true)) fails e and e.kind is :forbidden
    }
  })
}

test "an admin can disable another, even the first, but not themselves" with scenarios {
  play(() => {
    ((ann, ann_id), first) = (invited("ann", :admin), signed_in("admin"))
    ann.send(Server.people.set_disabled(id_of(ann, "admin"), true))
    expect first.send(Server.people.list()) fails e and e.kind is :signed_out
    expect ann.send(Server.people.set_disabled(ann_id, true)) fails e and e.kind is :forbidden
  })
}

test "someone who is disabled or made a counselor no longer counts, or holds a time"
    with scenarios {
  play(() => {
    (admin, carmen) = (signed_in("admin"), counselor())
    ((ann, ann_id), (bo, bo_id)) = (invited("ann"), invited("bo"))
    (pier, mill) = (propose(carmen, "Pier", 2, 3), propose(carmen, "Mill", 1, 3, day: 4))
    sign_up(ann, [pier])
    sign_up(bo, [mill])
    for id in [ann_id, bo_id] {
      admin.send(each(Server.people.set_disabled(id, true), Server.people.set_role(id, :counselor)))
    }

    expect seen_by(carmen, pier).count == 0
    expect seen_by(carmen, mill).count == 0 and seen_by(carmen, mill).status is :confirmed
  })
}

test "a counselor who has a live visit can't be disabled or made a member" with scenarios {
  play(() => {
    (admin, (cara, cara_id), ann) = (signed_in("admin"), invited("Cara", :counselor), joined("ann"))
    sign_up(ann, [propose(cara, "Tower", 2, 4)])
    removal =
      each(Server.people.set_disabled(cara_id, true), Server.people.set_role(cara_id, :member))
    expect refusal(admin, removal).contains("Tower")
    expect cara.send(Server.account.is_counselor())
  })
}

test "the refusal names just that counselor's live visits, and ends once they've closed"
    with scenarios, test_tabs {
  play(() => {
    (admin, (cara, cara_id), ann) = (signed_in("admin"), invited("Cara", :counselor), joined("ann"))
    (mill, yard) = (propose(cara, "Mill", 2, 4, day: 4), propose(cara, "Yard", 2, 4, day: 5))
    sign_up(ann, [propose(cara, "Tower", 1, 4, day: 1)])
    _ = propose(admin, "Pier", 2, 4)
    cara.send(Server.scheduling.cancel(yard, Seen.of(:gathering), ""))
    tab = admin.open_tab("/people")
    tab.click("Change cara@example.com")
    tab.click("Make member")
    expect tab.screen()
      .contains("Hand over or cancel their visits first: Tower on March 1; Mill on March 4.")
    tab.close()

    // An invitation is no way round it.
    expect refusal(admin, Server.people.invite("Cara", email_of("Cara"), :member)) != ""
    for role in [Role.admin, :counselor] { admin.send(Server.people.set_role(cara_id, role)) }

    // The tower's visit runs from 11:00 to 12:20.
    cara.send(Server.scheduling.cancel(mill, Seen.of(:gathering), ""))
    wait(9h + 15m)
    expect refusal(admin, Server.people.set_disabled(cara_id, true))
      == "Hand over or cancel their visits first: Tower on March 1."
    move_clock(5m)
    admin.send(Server.people.set_disabled(cara_id, true))
  })
}

test "of a proposal and its counselor's removal that arrive at once, just one is accepted"
    with scenarios {
  play(() => {
    (admin, (cara, cara_id)) = (signed_in("admin"), invited("Cara", :counselor))
    removal =
      each(Server.people.set_disabled(cara_id, true), Server.people.set_role(cara_id, :member))
    proposing = Server.scheduling.propose(details_for("Tower", 2, 4))
    sent = [admin.new_call(removal), cara.new_call(proposing)]
    simulate(only: [], () => {
      statuses = tasks.map_index(2, i => sent[i].send().status())
      expect statuses is [400, 200] | [200, 401 | 403 | 503]
      expect admin.send(Server.visits.upcoming()).size == if statuses[0] == 200 { 0 } else { 1 }
    })
  })
}

test "a counselor sees everyone's role, and can change only members" with scenarios, test_tabs {
  play(() => {
    (carmen, (_, ann_id)) = (counselor(), invited("ann"))
    carmen.send(Server.people.set_disabled(ann_id, true))
    _ = carmen.send(Server.people.invite("bo", "bo@example.com", :member))
    tab = carmen.open_tab("/people")
    expect tab.texts(css("tbody .name")) == ["Admin", "ann", "bo", "Carmen"]
    expect tab.texts(css("tbody .badge"))
      == ["Admin", "Member", "Disabled", "Member", "Invited", "Counselor"]
    expect tab.is_visible("Change bo@example.com")
      and not tab.is_visible("Change admin@example.com")
  })
}

test "a sign-up that's on its way when its member is disabled or made a counselor doesn't count"
    with scenarios {
  play(() => {
    (admin, carmen, (ann, ann_id)) = (signed_in("admin"), counselor(), invited("ann"))
    pier = propose(carmen, "Pier", 1, 3)
    (removal, refused_with) = each(
      (Server.people.set_disabled(ann_id, true), 503),  // The library asks for a retry.
      (Server.people.set_role(ann_id, :counselor), 403),
    )

    call = signing_up(ann, pier)
    statuses = tasks.map_index(2, i => {
      if i == 0 { return ann.with_slow_body(4s).post_call(call).status() }
      wait(2s)
      admin.post_call(removal).status()
    })

    expect statuses == [refused_with, 200]
    expect seen_by(carmen, pier).status is :gathering and seen_by(carmen, pier).count == 0
  })
}

test "counselors can still work on data that has two counselors' names on a visit" with scenarios {
  play(() => {
    (carmen, (ann, ann_id), (bo, bo_id)) = (counselor(), invited("ann"), invited("bo"))
    pier = propose(carmen, "Pier", 3, 3)
    for member in [ann, bo] { sign_up(member, [pier]) }
    restart_with_accounts(promoted: [ann_id, bo_id])
    _ = propose(carmen, "Mill", 3, 3, day: 4)
    expect seen_by(carmen, pier).count == 0
  })
}

type Membership = current | promoted | disabled

test "after a start, just the current members have their places, and visits go on as usual"
    with scenarios {
  set_time_limit(2m)
  memberships = [each(Membership.all), each(Membership.all), each(Membership.all)]
  play(() => {
    (carmen, latecomer) = (counselor(), joined("di"))
    everyone = ["ann", "bo", "cy"].map(name => invited(name))
    waiting = memberships[..2].count(it => it is :current)
    is_booked = memberships[2] is :current
    (pier, mill) = (propose(carmen, "Pier", 3, 3, day: 1), propose(carmen, "Mill", 3, 3))
    yard = propose(carmen, "Yard", 1, 3, day: 4)
    for (member, _) in everyone[..2] { sign_up(member, [pier, mill]) }
    sign_up(everyone[2].0, [yard])

    var promoted = List<Text>(), disabled = List<Text>()
    for i, (_, id) in everyone {
      if memberships[i] is :promoted { promoted.push(id) }
      if memberships[i] is :disabled { disabled.push(id) }
    }

    restart_with_accounts(promoted: promoted, disabled: disabled)
    expect carmen.send(Server.visits.upcoming()).map(it => (it.status, it.count))
      == [(:gathering, waiting), (:gathering, waiting), (:confirmed, if is_booked { 1 } else { 0 })]

    // Each kind of caller can still make a change: a job, a member and a counselor.
    move_clock(9h)
    expect becomes_true(10s, () => seen_by(carmen, pier).status is :lapsed)
    expect latecomer.send(signing_up(latecomer, mill))
      == if waiting == 2 { :booked(2) } else { :name_down }
    _ = propose(carmen, "Depot", 3, 3, day: 5)
  })
}
