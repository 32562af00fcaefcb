// The screens where a counselor proposes a visit or edits one.
import editing { Draft }
import locale
import router
import ../../share/details { Details }
import ../../share/zones
import ../../src/scheduling
import ../../src/rounds
import ../../src/visits { Listing }
import ./layout { Shell }
import ./visit_fields { OccasionFields, TurnoutFields }
import ./when

view ProposeScreen(like: Text? = none) at "/propose" in Shell {
  live template = await Server.scheduling.template(like)

  <title>"Propose a visit"</title>
  <h1>"Propose a visit"</h1>
  <ProposalForm template={@template} key={like else ""}/>
}

// Copies all of another visit but its date, which the counselor has to choose.
fn fill_in(edit draft: Draft<Details>, template: Details?) {
  zone = template?.occasion.zone else locale.zone_name() else "UTC"
  if not zones.is_abbreviation(zone) { draft.occasion.zone.set(zone) }

  Details { occasion, directions, minimum, limit } = template else return
  draft.occasion.site.set(occasion.site)
  draft.occasion.address.set(occasion.address)
  draft.occasion.first_time.set(occasion.first_time)
  draft.occasion.minutes_each.set(occasion.minutes_each)
  draft.directions.set(directions)
  draft.minimum.set(minimum)
  draft.limit.set(limit)
}

view ProposalForm(template: Details?) {
  var draft = Draft<Details>.blank().preset((edit new) => fill_in(edit new, template))

  <form
    class="card visit-form"
    edits={edit @draft}
    key={1}
    on.submit={
      _ = await Server.scheduling.propose(form)
      form.reset()
      router.push("/")
    }
  >
    <OccasionFields occasion={edit @draft.occasion}/>
    <TurnoutFields details={edit @draft}/>
    <footer>
      <button
        type="button"
        on.click={
          form.reset()
          router.push("/")
        }
      >
        "Cancel"
      </button>
      <button class="primary">"Propose this visit"</button>
    </footer>
  </form>
}

view EditScreen(id: Text) at "/visits/{id}/edit" in Shell {
  live roster = await Server.rounds.roster(id)

  <title>"Edit a visit"</title>
  <h1>"Edit the visit to {@roster.visit.details.occasion.site}"</h1>
  <EditForm visit={@roster.visit}/>
}

view EditForm(visit: Listing) {
  var draft = Draft.of(visit.details)
  live is_confirmed = visit.status is :confirmed
  live is_agreed = @is_confirmed or visit.count > 0

  // A name may go down while this is open, and what was typed in a locked field can't be saved.
  task drop_locked_changes {
    restart on @is_agreed, @is_confirmed

    if @is_agreed { @draft.occasion.set(visit.details.occasion) }
    if @is_confirmed { @draft.minimum.set(visit.details.minimum) }
  }

  <form
    class="card visit-form"
    edits={edit @draft}
    key={visit.id}
    on.submit={
      await Server.scheduling.update(visit.id, form)
      router.push("/visits/{visit.id}")
    }
  >
    if @is_agreed {
      <h2>"{when.day(visit)}, at {visit.details.occasion.address}"</h2>
      <p class="muted">
        "Members have signed up for this place and time. To move the visit, cancel it and propose another."
      </p>
    } else {
      <OccasionFields occasion={edit @draft.occasion}/>
    }
    <TurnoutFields details={edit @draft} is_confirmed={@is_confirmed}/>
    if not @is_confirmed and @draft.minimum.value() is some(minimum) and minimum <= visit.count {
      <p class="alert warning">"It has that many names already, so saving will confirm it."</p>
    }
    <footer>
      <button
        type="button"
        on.click={
          form.reset()
          router.push("/visits/{visit.id}")
        }
      >
        "Cancel"
      </button>
      <button class="primary">"Save changes"</button>
    </footer>
  </form>
}
