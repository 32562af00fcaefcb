// The screens where a counselor proposes a visit or edits one.
import editing { Draft }
import locale
import router
import ../../share/details { Details }
import ../../src/account
import ../../src/scheduling
import ../../src/rounds
import ../../src/visits { Listing }
import ./layout { Shell }
import ./visit_fields { OccasionFields, TurnoutFields }
import ./when

view ProposeScreen() at "/propose" in Shell {
  live is_counselor = await Server.account.is_counselor()

  <title>"Propose a visit"</title>
  <h1>"Propose a visit"</h1>
  if @is_counselor { <ProposalForm/> } else { <p>"Only a counselor can propose a visit."</p> }
}

view ProposalForm() {
  var draft = Draft<Details>.blank()
    .preset((edit new) => { new.occasion.zone.set(locale.zone_name() else "UTC") })

  <form
    class="card visit-form"
    edits={edit @draft}
    key={1}
    on.submit={
      _ = await Server.scheduling.propose(form)
      form.reset()
      router.push("/")
    }
  >
    <OccasionFields occasion={edit @draft.occasion}/>
    <TurnoutFields details={edit @draft}/>
    <footer>
      <button
        type="button"
        on.click={
          form.reset()
          router.push("/")
        }
      >
        "Cancel"
      </button>
      <button class="primary">"Propose this visit"</button>
    </footer>
  </form>
}

view EditScreen(id: Text) at "/visits/{id}/edit" in Shell {
  live roster = await Server.rounds.roster(id)

  <title>"Edit a visit"</title>
  <h1>"Edit the visit to {@roster.visit.details.occasion.site}"</h1>
  <EditForm visit={@roster.visit}/>
}

view EditForm(visit: Listing) {
  var draft = Draft.of(visit.details)
  live is_confirmed = visit.status is :confirmed
  live is_agreed = @is_confirmed or visit.count > 0

  // A name may go down while this is open, and what was typed in a locked field can't be saved.
  task drop_locked_changes {
    restart on @is_agreed, @is_confirmed

    if @is_agreed { @draft.occasion.set(visit.details.occasion) }
    if @is_confirmed { @draft.minimum.set(visit.details.minimum) }
  }

  <form
    class="card visit-form"
    edits={edit @draft}
    key={visit.id}
    on.submit={
      await Server.scheduling.update(visit.id, form)
      router.push("/visits/{visit.id}")
    }
  >
    if @is_agreed {
      <h2>"{when.day(visit)}, at {visit.details.occasion.address}"</h2>
      <p class="muted">
        "Members have signed up for this place and time. To move the visit, cancel it and propose another."
      </p>
    } else {
      <OccasionFields occasion={edit @draft.occasion}/>
    }
    <TurnoutFields details={edit @draft} is_confirmed={@is_confirmed}/>
    if not @is_confirmed and @draft.minimum.value() is some(minimum) and minimum <= visit.count {
      <p class="alert warning">"It has that many names already, so saving will confirm it."</p>
    }
    <footer>
      <button
        type="button"
        on.click={
          form.reset()
          router.push("/visits/{visit.id}")
        }
      >
        "Cancel"
      </button>
      <button class="primary">"Save changes"</button>
    </footer>
  </form>
}
