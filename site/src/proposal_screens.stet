// The screens where a counselor proposes a visit.
import editing { Draft }
import locale
import router
import ../../share/details { Details }
import ../../src/account
import ../../src/scheduling
import ./layout { Shell }
import ./visit_fields { OccasionFields, TurnoutFields }

view ProposeScreen() at "/propose" in Shell {
  live is_counselor = await Server.account.is_counselor()

  <title>"Propose a visit"</title>
  <h1>"Propose a visit"</h1>
  if @is_counselor { <ProposalForm/> } else { <p>"Only a counselor can propose a visit."</p> }
}

view ProposalForm() {
  var draft = Draft<Details>.blank()
    .preset((edit new) => { new.occasion.zone.set(locale.zone_name() else "UTC") })

  <form
    class="card visit-form"
    edits={edit @draft}
    key={1}
    on.submit={
      _ = await Server.scheduling.propose(form)
      form.reset()
      router.push("/")
    }
  >
    <OccasionFields occasion={edit @draft.occasion}/>
    <TurnoutFields details={edit @draft}/>
    <footer>
      <button
        type="button"
        on.click={
          form.reset()
          router.push("/")
        }
      >
        "Cancel"
      </button>
      <button class="primary">"Propose this visit"</button>
    </footer>
  </form>
}
