// Keeps a member who books over and over from using up the relay's allowance for everyone.
part of state

const most_capped_mails = 10
const cap_period = 24h

// The cap is only on mail of an appointment that the member's own sign-up gave them on the spot.
fn is_own_booking(tx: Tx, person_id: Str, event: Event) -> Bool {
  event is :booked(_) and person_id == tx.user_id
}

// When this member was sent each mail that still counts toward the cap.
fn State.recent_capped_mail(self, member_id: Str, now: Moment) -> List<Moment> {
  (@capped_mail.get(member_id) else []).filter(at => now - at < cap_period)
}

fn State.is_at_mail_cap(self, member_id: Str, now: Moment) -> Bool {
  claim result == ((@capped_mail.row(member_id) else []).count(at => now - at < 24h) >= 10)

  @recent_capped_mail(member_id, now).size >= most_capped_mails
}

// A mail counts from when it's sent, so one that was held up can't add to the next day's, and one
// that was never sent costs nothing.
pub fn State.count_capped_mail(edit self, member_id: Str, now: Moment) {
  var sent = @recent_capped_mail(member_id, now)
  sent.push(now)
  @capped_mail.put(member_id, sent)
}
