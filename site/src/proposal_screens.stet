// The screens where a counselor proposes a visit or edits one.
import calls { Edit }
import editing { Draft }
import locale
import router
import ../../share/details { Details }
import ../../share/zones
import ../../src/scheduling
import ../../src/rounds { Roster }
import ../../src/visits { Listing }
import ./layout { Shell }
import ./visit_fields { HoursPreview, OccasionFields, TurnoutFields }
import ./when

view ProposeScreen(like: Text? = none) at "/propose" in Shell {
  live template = await Server.scheduling.template(like)

  <title>"Propose a visit"</title>
  <h1>"Propose a visit"</h1>
  <ProposalForm template={@template} key={like else ""}/>
}

// Copies all of another visit but its date, which the counselor has to choose.
fn fill_in(edit draft: Draft<Details>, template: Details?) {
  zone = template?.occasion.zone else locale.zone_name() else "UTC"
  if not zones.is_abbreviation(zone) { draft.occasion.zone.set(zone) }

  Details { occasion, directions, minimum, limit } = template else return
  draft.occasion.site.set(occasion.site)
  draft.occasion.address.set(occasion.address)
  draft.occasion.first_time.set(occasion.first_time)
  draft.occasion.minutes_each.set(occasion.minutes_each)
  draft.directions.set(directions)
  draft.minimum.set(minimum)
  draft.limit.set(limit)
}

view ProposalForm(template: Details?) {
  var draft = Draft<Details>.blank().preset((edit new) => fill_in(edit new, template))

  <form
    class="card visit-form"
    edits={edit @draft}
    key={1}
    on.submit={
      _ = await Server.scheduling.propose(form)
      form.reset()
      router.push("/")
    }
  >
    <OccasionFields occasion={edit @draft.occasion}/>
    <TurnoutFields details={edit @draft}/>
    <HoursPreview occasion={@draft.occasion} limit={@draft.limit.value()}/>
    <footer>
      <button
        type="button"
        on.click={
          form.reset()
          router.push("/")
        }
      >
        "Cancel"
      </button>
      <button class="primary">"Propose this visit"</button>
    </footer>
  </form>
}

view EditScreen(id: Text) at "/visits/{id}/edit" in Shell {
  live roster = await Server.rounds.roster(id)

  <title>"Edit a visit"</title>
  <h1>"Edit the visit to {@roster.visit.details.occasion.site}"</h1>
  <EditForm visit={@roster.visit} least_limit={least_limit(@roster)}/>
}

// A lower limit drops the last times, so it has to reach the latest one that's booked.
fn least_limit(roster: Roster) -> Int {
  last = roster.sittings.last_where(it => it.attendee is not none) else return roster.visit.count
  last.slot + 1
}

view EditForm(visit: Listing, least_limit: Int) {
  var draft = Draft.of(visit.details)
  live is_confirmed = visit.status is :confirmed
  live is_agreed = @is_confirmed or visit.count > 0
  live unsaved = ruled_out(@draft, visit.details, @is_agreed, @is_confirmed)
  var set_aside: Draft<Details>? = none

  // What was typed in a locked part stays in the draft, since the name may come off again. So it's
  // only left out for the moment in which the form is read.
  fn leave_out_locked_parts() {
    @set_aside = @draft
    if @is_agreed { @draft.occasion.set(visit.details.occasion) }
    if @is_confirmed { @draft.minimum.set(visit.details.minimum) }
  }

  fn put_back() {
    typed = @set_aside.take() else return
    @draft.occasion = typed.occasion
    @draft.minimum = typed.minimum
  }

  fn save(change: Edit<Details>) {
    put_back()
    await Server.scheduling.update(visit.id, change)
  }

  <form
    class="card visit-form"
    edits={edit @draft}
    key={visit.id}
    on.submit={
      // `save` isn't reached if a field doesn't fit.
      _in_any_case = on_exit(() => put_back())
      leave_out_locked_parts()
      await save(form)
      form.reset()
      router.push("/visits/{visit.id}")
    }
  >
    if @is_agreed {
      <h2>"{when.day(visit)}, at {visit.details.occasion.address}"</h2>
      <p class="muted">
        "Members have signed up for this place and time. To move the visit, cancel it and propose another."
      </p>
    } else {
      <OccasionFields occasion={edit @draft.occasion}/>
    }
    <TurnoutFields details={edit @draft} is_confirmed={@is_confirmed}/>
    <HoursPreview
      occasion={if @is_agreed { Draft.of(visit.details.occasion) } else { @draft.occasion }}
      limit={@draft.limit.value()}
    />
    if not @unsaved.is_empty() {
      <p class="alert warning unsaved" role="alert">
        "The new {locale.list(@unsaved)} won't be saved."
      </p>
    }
    if @draft.limit.value() is some(limit) and limit < least_limit {
      <p class="alert warning unsaved" role="alert">
        "The new limit won't be saved. Raise it to at least {least_limit} to save the rest."
      </p>
    }
    if not @is_confirmed and @draft.minimum.value() is some(minimum) and minimum <= visit.count {
      <p class="alert warning">"It has that many names already, so saving will confirm it."</p>
    }
    <footer>
      <button
        type="button"
        on.click={
          form.reset()
          router.push("/visits/{visit.id}")
        }
      >
        "Cancel"
      </button>
      <button class="primary">"Save changes"</button>
    </footer>
  </form>
}

// What to call each part that has been changed and is now locked.
fn ruled_out(
  draft: Draft<Details>,
  saved: Details,
  is_agreed: Bool,
  is_confirmed: Bool,
) -> List<Text> {
  (typed, agreed) = (draft.occasion, saved.occasion)
  parts: List<(Text, Bool)> = [
    ("job site", is_agreed and typed.site.value() != agreed.site),
    ("address", is_agreed and typed.address.value() != agreed.address),
    ("date", is_agreed and typed.date.value() != agreed.date),
    ("starting time", is_agreed and typed.first_time.value() != agreed.first_time),
    ("appointment length", is_agreed and typed.minutes_each.value() != agreed.minutes_each),
    ("time zone", is_agreed and typed.zone.value() != agreed.zone),
    ("minimum", is_confirmed and draft.minimum.value() != saved.minimum),
  ]
  parts.filter(it => it.1).map(it => it.0)
}
