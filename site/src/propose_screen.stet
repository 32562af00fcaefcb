// The screen where a counselor proposes a visit.
import editing { Draft }
import locale
import router
import ../../share/details { Details }
import ../../share/zones
import ../../src/scheduling
import ./layout { Shell }
import ./visit_fields { DirectionsField, HoursPreview, OccasionFields, TurnoutFields }

view ProposeScreen(like: Text? = none) at "/propose" in Shell {
  live template = await Server.scheduling.template(like)

  <title>"Propose a visit"</title>
  <h1>"Propose a visit"</h1>
  <ProposalForm template={@template} key={like else ""}/>
}

// Copies all of another visit but its date, which the counselor has to choose.
fn fill_in(edit draft: Draft<Details>, template: Details?) {
  zone = template?.occasion.zone else locale.zone_name() else "UTC"
  if not zones.is_abbreviation(zone) { draft.occasion.zone.set(zone) }

  Details { occasion, directions, minimum, limit } = template else return
  draft.occasion.site.set(occasion.site)
  draft.occasion.address.set(occasion.address)
  draft.occasion.first_time.set(occasion.first_time)
  draft.occasion.minutes_each.set(occasion.minutes_each)
  draft.directions.set(directions)
  draft.minimum.set(minimum)
  draft.limit.set(limit)
}

view ProposalForm(template: Details?) {
  var draft = Draft<Details>.blank().preset((edit new) => fill_in(edit new, template))

  <form
    class="card visit-form"
    edits={edit @draft}
    key={1}
    on.submit={
      _ = await Server.scheduling.propose(form)
      form.reset()
      router.push("/")
    }
  >
    <OccasionFields occasion={edit @draft.occasion}/>
    <DirectionsField directions={edit @draft.directions}/>
    <TurnoutFields details={edit @draft}/>
    <HoursPreview occasion={@draft.occasion} limit={@draft.limit.value()}/>
    <footer>
      <button
        type="button"
        on.click={
          form.reset()
          router.push("/")
        }
      >
        "Cancel"
      </button>
      <button class="primary">"Propose this visit"</button>
    </footer>
  </form>
}
