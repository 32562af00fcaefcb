// These scenes read what the relay is given to send, and when.
import calls { Seen }
import server/scenarios { Checkpoint, OutgoingCall, checkpoint, set_peer, wait }
import ./account { email_of, joined }
import ./main { play }
import ./office { counselor, propose, sign_up }
import ./scheduling

with scenarios

fn sent_to(name: Str, since: Checkpoint) -> List<OutgoingCall> {
  since.outgoing_calls("MAIL {email_of(name)}")
}

fn subjects(sent: [OutgoingCall]) -> List<Text> { sent.map(it => it.header("Subject")) }

fn booked(day: Str) -> Text { "Your benefits appointment is on {day}" }
fn canceled(day: Str) -> Text { "The benefits visit on {day} is canceled" }

const slow_relay = 8s

// Whether a slow relay had finished with each mail before it was given the next. If not, it could
// deliver them in either order.
fn are_in_turn(sent: [OutgoingCall]) -> Bool {
  for i in 1..sent.size {
    if sent[i].at - sent[i - 1].at < slow_relay.ms() { return false }
  }

  true
}

test "a booking that's canceled while the relay is down leaves one mail to send" {
  play(() => {
    (carmen, ann) = (counselor(), joined("ann"))
    (pier, since) = (propose(carmen, "Pier", 1, 5), checkpoint())
    set_peer("smtp", :down)
    sign_up(ann, [pier])
    wait(1s)
    carmen.send(Server.scheduling.cancel(pier, Seen.of(:confirmed), ""))
    set_peer("smtp", :ok)
    wait(15m)
    expect subjects(sent_to("ann", since)) == [canceled("Wednesday, March 3")]
  })
}

test "a cancellation can't overtake a booking that the relay is slow to take" {
  play(() => {
    (carmen, ann) = (counselor(), joined("ann"))
    (pier, since) = (propose(carmen, "Pier", 1, 5), checkpoint())
    set_peer("smtp", :slow(slow_relay))
    sign_up(ann, [pier])
    wait(1s)
    carmen.send(Server.scheduling.cancel(pier, Seen.of(:confirmed), ""))
    wait(1m)
    sent = sent_to("ann", since)
    expect subjects(sent) == [booked("Wednesday, March 3"), canceled("Wednesday, March 3")]
    expect are_in_turn(sent)
  })
}
