// The rules that the store tests after every change, whichever mutation, job or sign-up made it. If
// one is broken, nothing is saved. All but one are also proved never to be.
part of state

pub State is saved_state.Stored {
  keeps_members = true
  keeps_jobs = true
  staff_role = Role.counselor.rank()  // The lowest rank for an export that takes `Staff`.

  fn rules(before: State, after: State, edit tx: Tx) {
    // A new table won't compile until it's listed here, as a reminder to give it rules.
    State {
      names: _,
      visits: _,
      outcomes: _,
      plans: _,
      notices: _,
      profiles: _,
      entries: _,
      capped_mail: _,
      started: _,
    } = after

    kept_started = tx.keeps_rule(
      "the server only starts once",
      after.started.all_old_rows(before.started, _ => false),
    )
    proved require kept_started

    rules_on_profiles(before, after, edit tx)
    rules_on_visits(before, after, edit tx)
    rules_on_plans(before, after, edit tx)

    // This is the one rule that's only checked, since a proof can't see what the library does to an
    // account.
    tx.guard_rule(
      "only a current member's name is on a visit",
      plans_are_of_members(before, after, tx),
    )

    rules_on_entries(before, after, edit tx)
    rules_on_outcomes(before, after, edit tx)
    rules_on_notices(before, after, edit tx)

    // Each change keeps what valid_state.stet says of the rows, which is true of an empty store. So
    // the proofs that assume it cover every state that this program gets to.
    if not tx.skips_proof {
      proved require if before.is_valid() { after.is_valid() }
      proved require if before.has_no_overlaps() { after.has_no_overlaps() }
      proved require if before.is_valid() and before.has_true_notices() { after.has_true_notices() }
    }
  }

  // These are also tested on all the saved rows when a new release starts.
  fn invariants(before: State, after: State, edit checks: saved_state.Checks) {
    checks.guard_rule(
      "a visit's names and appointments fit its status, minimum and limit",
      counts_fit(before, after),
    )

    checks.guard_rule(
      "a booked time is one of its visit's times",
      times_fit(before, after) and entries_fit(before, after),
    )
    checks.guard_rule("no time is given twice", times_are_given_once(before, after))
    checks.guard_rule("one counselor's visits don't overlap", rounds_fit(before, after))
    checks.guard_rule("a visit has an outcome just if it has closed", outcomes_fit(before, after))
    checks.guard_rule("a notice is only kept while it's true", notices_fit(before, after))
  }
}

// ## The rules, by table
// The functions that a group calls are in the file of its name. Every rule here is proved, by the
// line that follows it. `keeps_rule` is for one that holds from any rows at all. One that needs
// more is a `guard_rule`, whose line says what it assumes of the rows before the change:
// - `is_valid`, if it needs the tables to agree. Canceling a confirmed visit only tells everyone on
//   it, for example, if no name was left waiting there.
// - `has_true_notices`, if it's also about the notices that were there already, since a change is
//   free to remove or replace a false one.
//
// `skips_proof` leaves out the tests that break a rule on purpose, as `keeps_rule` does by itself.

fn rules_on_profiles(before: State, after: State, edit tx: Tx) {
  only_own_name = after.names.all_changes(before.names, (id, _, _) => id == tx.user_id)
  kept_names =
    tx.keeps_rule("only a counselor can set someone else's name", only_own_name or is_counselor(tx))
  proved require kept_names

  only_own_profile = after.profiles.all_changes(before.profiles, (id, _, _) => id == tx.user_id)
  kept_profiles = tx.keeps_rule("only you can change your profile", only_own_profile)
  proved require kept_profiles
}

fn rules_on_visits(before: State, after: State, edit tx: Tx) {
  kept_editors = tx.keeps_rule(
    "only a counselor proposes or edits a visit",
    is_counselor(tx) or only_statuses_change(before, after),
  )
  proved require kept_editors

  kept_counselors = tx.keeps_rule(
    "a visit begins in its proposer's name, and only changes hands while it's live",
    visits_change_hands_while_live(before, after, tx),
  )
  proved require kept_counselors

  // The rules can't see whose account has changed, so people.stet has the claims about leaving.
  kept_staffed = tx.keeps_rule(
    "a live visit is only given to a current counselor",
    visits_go_to_current_counselors(before, after, tx),
  )
  proved require kept_staffed

  kept_places = tx.keeps_rule(
    "a visit isn't moved once it's confirmed or has a name on it",
    agreed_visits_stay_put(before, after),
  )
  proved require kept_places

  kept_on = tx.keeps_rule(
    "a confirmed visit stays on unless a counselor cancels it",
    confirmed_visits_stay_on(before, after, tx),
  )
  proved require kept_on

  kept_closed = tx.keeps_rule(
    "a visit that's canceled or over stays that way",
    closed_visits_stay_closed(before, after),
  )
  proved require kept_closed

  kept_open = tx.keeps_rule(
    "a visit only lapses at its start, and only a counselor cancels it before",
    gathering_visits_get_their_time(before, after, tx),
  )
  proved require kept_open

  kept_minimum = tx.keeps_rule(
    "a visit isn't confirmed with fewer than its minimum",
    confirmations_have_minimum(before, after),
  )
  proved require kept_minimum
}

fn rules_on_plans(before: State, after: State, edit tx: Tx) {
  kept_consent = tx.keeps_rule(
    "only you can put your name down, and only you or a counselor can book you, in time",
    sign_ups_are_own_and_in_time(before, after, tx),
  )
  proved require kept_consent

  kept_appointments = tx.keeps_rule(
    "nobody else can take your unmarked appointment while you're a member and its visit is on",
    appointments_are_kept(before, after, tx),
  )
  proved require kept_appointments

  kept_choices = tx.keeps_rule(
    "nobody else can take your name off an open visit, except by getting you an appointment",
    choices_are_kept(before, after, tx),
  )
  proved require kept_choices
}

fn rules_on_entries(before: State, after: State, edit tx: Tx) {
  kept_guests = tx.keeps_rule(
    "only a counselor books a guest, until the time ends, or removes one, until the visit does",
    guests_come_and_go_in_time(before, after, tx),
  )
  proved require kept_guests

  kept_mark_times = tx.keeps_rule(
    "only a counselor marks whoever has a time, from when it begins until marking stops",
    marks_are_made_in_time(before, after, tx),
  )
  proved require kept_mark_times

  kept_clearing_times = tx.keeps_rule(
    "only a counselor clears a mark, and only while it could be switched",
    marks_are_cleared_in_time(before, after, tx),
  )
  proved require kept_clearing_times

  kept_marks = tx.keeps_rule(
    "whoever is marked keeps that time, as an appointment if it's cleared at a live visit",
    marked_times_are_kept(before, after, tx),
  )
  proved require kept_marks
}

fn rules_on_outcomes(before: State, after: State, edit tx: Tx) {
  has_true_outcomes = outcomes_are_true(before, after)
  tx.guard_rule(
    "an outcome has who was on its visit at the close, and never changes",
    has_true_outcomes,
  )
  proved require if not tx.skips_proof and before.is_valid() { has_true_outcomes }
}

fn rules_on_notices(before: State, after: State, edit tx: Tx) {
  is_told = members_are_told(before, after) and counselors_are_told(before, after, tx)
  tx.guard_rule("everyone on a visit is told when it's confirmed, is canceled or lapses", is_told)
  proved require if not tx.skips_proof and before.is_valid() { is_told }

  has_named_bookers = bookings_name_their_counselor(before, after, tx)
  tx.guard_rule("a member is told which counselor booked them, whatever the cap", has_named_bookers)
  proved require if not tx.skips_proof and before.is_valid() { has_named_bookers }

  has_named_choices = lost_choices_are_named(before, after)
  tx.guard_rule(
    "a member who comes off visits by getting an appointment is told which",
    has_named_choices,
  )
  proved require if not tx.skips_proof and before.is_valid() and before.has_true_notices() {
    has_named_choices
  }

  kept_handovers = tx.keeps_rule(
    "both counselors are told of a handover, unless they made it",
    handovers_are_told(before, after, tx),
  )
  proved require kept_handovers

  kept_edits = tx.keeps_rule(
    "a counselor is told whenever someone else edits their visit",
    edits_are_told(before, after, tx),
  )
  proved require kept_edits

  has_told_directions = new_directions_are_told(before, after, tx)
  tx.guard_rule("everyone who is booked is told of new directions", has_told_directions)
  proved require if not tx.skips_proof and before.is_valid() { has_told_directions }

  has_kept_bookings = unread_bookings_are_kept(before, after)
  tx.guard_rule("later news doesn't replace unread news of a booking", has_kept_bookings)
  proved require if not tx.skips_proof and before.is_valid() and before.has_true_notices() {
    has_kept_bookings
  }

  has_kept_edits = unread_edits_are_kept(before, after)
  tx.guard_rule("later news doesn't replace unread news of an edit", has_kept_edits)
  proved require if not tx.skips_proof and before.is_valid() and before.has_true_notices() {
    has_kept_edits
  }

  has_own_notices = notices_stay_with_their_people(before, after, tx)
  tx.guard_rule(
    "a notice goes to someone on its visit, and nobody else can dismiss it",
    has_own_notices,
  )
  proved require if not tx.skips_proof and before.is_valid() and before.has_true_notices() {
    has_own_notices
  }
}

fn is_counselor(tx: Tx) -> Bool { tx.role >= Role.counselor.rank() }
