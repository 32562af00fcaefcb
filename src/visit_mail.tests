// These scenes read what the relay is given to send, and when.
import calls { Seen }
import server/scenarios { OutgoingCall, TestClient, checkpoint, set_peer, wait }
import ./account { joined, signed_in }
import ./earlier_data { restart_with_accounts }
import ./main { play }
import ./office {
  counselor, letters_to, news_of, propose, revise, sent_to, sign_up, signing_up, subjects,
}
import ./people { invited }
import ./scheduling
import ./sign_ups

with scenarios

pub fn booked(day: Str) -> Text { "Your benefits appointment is on {day}" }
pub fn canceled(day: Str) -> Text { "The benefits visit on {day} is canceled" }

const slow_relay = 8s

// Whether a slow relay had finished with each mail before it was given the next. If not, it could
// deliver them in either order.
fn are_in_turn(sent: [OutgoingCall]) -> Bool {
  for i in 1..sent.size {
    if sent[i].at - sent[i - 1].at < slow_relay.ms() { return false }
  }

  true
}

test "a booking that's canceled while the relay is down leaves one mail to send" {
  play(() => {
    (carmen, ann) = (counselor(), joined("ann"))
    (pier, since) = (propose(carmen, "Pier", 1, 5), checkpoint())
    set_peer("smtp", :down)
    sign_up(ann, [pier])
    wait(1s)
    carmen.send(Server.scheduling.cancel(pier, Seen.of(:confirmed), ""))
    set_peer("smtp", :ok)
    wait(15m)
    expect subjects(sent_to("ann", since)) == [canceled("Wednesday, March 3")]
  })
}

test "a cancellation can't overtake a booking that the relay is slow to take" {
  play(() => {
    (carmen, ann) = (counselor(), joined("ann"))
    (pier, since) = (propose(carmen, "Pier", 1, 5), checkpoint())
    set_peer("smtp", :slow(slow_relay))
    sign_up(ann, [pier])
    wait(1s)
    carmen.send(Server.scheduling.cancel(pier, Seen.of(:confirmed), ""))
    wait(1m)
    sent = sent_to("ann", since)
    expect subjects(sent) == [booked("Wednesday, March 3"), canceled("Wednesday, March 3")]
    expect are_in_turn(sent)
  })
}

test "directions that change while the relay is down leave one mail, with all that a booking's has" {
  play(() => {
    (carmen, ann, bo) = (counselor(), joined("ann"), joined("bo"))
    (pier, since) = (propose(carmen, "Pier", 2, 5), checkpoint())
    set_peer("smtp", :down)
    for member in [copy ann, bo] { sign_up(member, [pier]) }
    for gate in [3, 4] {
      wait(1s)
      revise(carmen, pier, it => { it.directions = "Use gate {gate}" })
    }

    ann.send(Server.sign_ups.change_time(pier, 2))
    set_peer("smtp", :ok)
    wait(15m)
    expect subjects(sent_to("ann", since))
      == ["New directions for your benefits appointment on Wednesday, March 3"]
    expect letters_to("ann", since)[0] == [
      "The visit to Pier is on, and its directions have changed.",
      "Your appointment: Wednesday, March 3 at 11:40 AM",
      "Where: 1 Pier Road",
      "Use gate 4",
      "Your name is off any other visits. To change your time, or if you can't make it, go here:",
      "https://app.example/visits/{pier}",
    ]
  })
}

test "a counselor who has been disabled isn't mailed when their visit is confirmed" {
  play(() => {
    ((carmen, carmen_id), ann) = (invited("carmen", :counselor), joined("ann"))
    (pier, since) = (propose(carmen, "Pier", 1, 5), checkpoint())
    restart_with_accounts(disabled: [carmen_id])
    sign_up(ann, [pier])
    wait(1m)
    expect sent_to("ann", since).size == 1 and sent_to("carmen", since).is_empty()
  })
}

type AccountChange = unchanged | disabled | disabled_and_enabled | demoted

fn change_account(id: Str, change: AccountChange) {
  admin = signed_in("admin")
  if change is :demoted { admin.send(Server.people.set_role(id, :member)) }
  if change is :disabled | :disabled_and_enabled {
    admin.send(Server.people.set_disabled(id, true))
  }

  if change is :disabled_and_enabled { admin.send(Server.people.set_disabled(id, false)) }
}

// Only an earlier release would do this to a counselor who has a live visit.
fn change_saved_account(id: Text, change: AccountChange) {
  if change is :demoted { restart_with_accounts(demoted: [id]) }
  if change is :disabled | :disabled_and_enabled { restart_with_accounts(disabled: [id]) }
  if change is :disabled_and_enabled {
    signed_in("admin").send(Server.people.set_disabled(id, false))
  }
}

test "news only reaches an account that's in use, and news of rounds only a counselor's" {
  (change, is_mail_waiting) = (each(AccountChange.all), each(false, true))
  play(() => {
    ((carmen, carmen_id), (ann, ann_id)) = (invited("carmen", :counselor), invited("ann"))
    (admin, bo) = (signed_in("admin"), joined("bo"))
    (pier, mill) = (propose(carmen, "Pier", 1, 5), propose(admin, "Mill", 2, 5, day: 4))
    sign_up(ann, [mill])
    since = checkpoint()
    set_peer("smtp", :down)
    admin.send(Server.scheduling.cancel(mill, Seen.of(:gathering), ""))
    if is_mail_waiting { sign_up(bo, [pier]) }
    change_saved_account(carmen_id, change)
    change_account(ann_id, change)
    if not is_mail_waiting { sign_up(bo, [pier]) }
    wait(1s)
    set_peer("smtp", :ok)
    wait(3m)

    is_counselor = change is :unchanged | :disabled_and_enabled
    expect sent_to("bo", since).size == 1
    expect sent_to("ann", since).size == if change is :disabled { 0 } else { 1 }
    expect sent_to("carmen", since).size == if is_counselor { 1 } else { 0 }
    if change is not :disabled {
      expect news_of(signed_in("carmen")).size == if is_counselor { 1 } else { 0 }
    }
  })
}

test "a former counselor who confirms their own visit as a member gets one mail, of their time" {
  play(() => {
    (carmen, carmen_id) = invited("carmen", :counselor)
    (pier, since) = (propose(carmen, "Pier", 1, 5), checkpoint())
    change_saved_account(carmen_id, :demoted)
    sign_up(carmen, [pier])
    wait(1m)
    expect subjects(sent_to("carmen", since)) == [booked("Wednesday, March 3")]
  })
}

test "a former counselor who is on their own visit is told of its cancellation as a member" {
  minimum = each(1, 2)
  play(() => {
    (carmen, carmen_id) = invited("carmen", :counselor)
    pier = propose(carmen, "Pier", minimum, 5)
    change_saved_account(carmen_id, :demoted)
    sign_up(carmen, [pier])
    wait(1m)
    since = checkpoint()
    signed_in("admin").send(Server.scheduling.cancel(pier, Seen.of(:confirmed), ""))
    wait(1m)
    expect subjects(sent_to("carmen", since)) == [canceled("Wednesday, March 3")]
  })
}

type Relay = working | slow | down_until_the_end
type VisitNumber = Int where 0 <= it <= 2
type Step = book(VisitNumber) | rebook(VisitNumber) | give_up | cancel(VisitNumber)

const days: List<Text> = ["Wednesday, March 3", "Thursday, March 4", "Friday, March 5"]

// What has happened to one member, worked out by hand. `news` has the subject of each thing that
// they could be told, and `cancellations` those of it that stay true.
data Story {
  held: Int? = none,
  called_off: List<Int> = [],
  news: List<Text> = [],
  cancellations: List<Text> = [],
}

fn Story.still_true(self) -> List<Text> {
  if @held is some(number) { @cancellations + [booked(days[number])] } else { @cancellations }
}

fn Story.add(edit self, step: Step) {
  match step {
    :book(number) => if @held is none and not @called_off.has(number) {
      @held = number
      @news.push(booked(days[number]))
    }
    :rebook(number) => {
      @held = none
      @add(:book(number))
    }
    :give_up => @held = none
    :cancel(number) => {
      @called_off.push(number)
      if @held != number { return }
      @held = none
      @news.push(canceled(days[number]))
      @cancellations.push(canceled(days[number]))
    }
  }
}

// Any of these may be refused, as the story expects.
fn take_step(staff: TestClient, member: TestClient, ids: [Text], step: Step) {
  if step is :give_up | :rebook(_) {
    for id in ids { member.send(Server.sign_ups.give_up(id)) }
  }

  match step {
    :book(number) | :rebook(number) => _ = member.post_call(signing_up(member, ids[number]))
    :cancel(number) =>
      _ = staff.post_call(Server.scheduling.cancel(ids[number], Seen.of(:confirmed), ""))
    :give_up => {}
  }
}

// Whether `part` is `whole` with some left out.
fn is_in_order(part: [Text], whole: [Text]) -> Bool {
  var matched = 0
  for subject in whole {
    if part.get(matched) == subject { matched += 1 }
  }

  matched == part.size
}

test "a member is mailed their news once and in order, and misses none that's still true" (
  steps: [Step; 8],
) {
  set_time_limit(2m)
  relay = each(Relay.working, :slow, :down_until_the_end)
  play(() => {
    (carmen, ann) = (counselor(), joined("ann"))
    ids = [3, 4, 5].map(day => propose(carmen, "Pier", 1, 5, day: day))
    since = checkpoint()
    if relay is :slow { set_peer("smtp", :slow(slow_relay), optional: true) }
    if relay is :down_until_the_end { set_peer("smtp", :down, optional: true) }
    var story = Story {}
    for step in steps {
      story.add(step)
      take_step(carmen, ann, ids, step)
      wait(1s)
    }

    if relay is :down_until_the_end { set_peer("smtp", :ok) }
    wait(3m)
    sent = sent_to("ann", since)
    match relay {
      :working => expect subjects(sent) == story.news
      :slow => {
        expect are_in_turn(sent) and is_in_order(subjects(sent), story.news)
        expect is_in_order(story.still_true(), subjects(sent))
      }
      // Each of these is about a different visit, so their order doesn't matter.
      :down_until_the_end => expect subjects(sent).sorted() == story.still_true().sorted()
    }
  })
}
