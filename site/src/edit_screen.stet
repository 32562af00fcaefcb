// The screen where a counselor edits a visit. A name can go down or come off while it's open, which
// locks or frees parts of the visit. The draft keeps what was typed in those all the while.
import calls { Edit }
import editing { Draft }
import locale
import router
import ../../share/details { Details }
import ../../src/scheduling
import ../../src/visits { Listing }
import ./layout { Shell }
import ./visit_fields { DirectionsField, HoursPreview, OccasionFields, TurnoutFields }
import ./when

view EditScreen(id: Text) at "/visits/{id}/edit" in Shell {
  live editable = await Server.scheduling.editable(id)

  <title>"Edit a visit"</title>
  <h1>"Edit the visit to {@editable.visit.details.occasion.site}"</h1>
  <EditForm visit={@editable.visit} least_limit={@editable.least_limit}/>
}

// Which parts of a visit can't be changed for now.
data Locks { occasion: Bool, minimum: Bool }

fn locks_of(visit: Listing) -> Locks {
  is_confirmed = visit.status is :confirmed
  Locks { occasion: is_confirmed or visit.count > 0, minimum: is_confirmed }
}

// What a save would send, which is what was typed, with each locked part as it's saved.
fn savable(typed: Draft<Details>, saved: Details, locks: Locks) -> Draft<Details> {
  var draft = copy typed
  if locks.occasion { draft.occasion.set(saved.occasion) }
  if locks.minimum { draft.minimum.set(saved.minimum) }
  draft
}

// What to call each part that was typed and wouldn't be sent.
fn left_out(typed: Draft<Details>, sent: Draft<Details>) -> List<Text> {
  parts: List<(Text, Bool)> = [
    ("job site", typed.occasion.site.value() != sent.occasion.site.value()),
    ("address", typed.occasion.address.value() != sent.occasion.address.value()),
    ("date", typed.occasion.date.value() != sent.occasion.date.value()),
    ("starting time", typed.occasion.first_time.value() != sent.occasion.first_time.value()),
    (
      "appointment length",
      typed.occasion.minutes_each.value() != sent.occasion.minutes_each.value(),
    ),
    ("time zone", typed.occasion.zone.value() != sent.occasion.zone.value()),
    ("minimum", typed.minimum.value() != sent.minimum.value()),
  ]
  parts.filter(it => it.1).map(it => it.0)
}

// `form` is only read by passing it to a call.
fn as_edit(change: Edit<Details>) -> Edit<Details> { change }

view EditForm(visit: Listing, least_limit: Int) {
  var draft = Draft.of(visit.details)
  live locks = locks_of(visit)
  live to_save = savable(@draft, visit.details, @locks)
  live unsaved = left_out(@draft, @to_save)

  <form
    class="card visit-form"
    edits={edit @draft}
    key={visit.id}
    on.submit={
      // `form` always reads the whole of `draft`, and ends the handler if any part doesn't fit. So
      // `to_save` stands in for it until this block is left, either way.
      change = {
        typed = replace(edit @draft, copy @to_save)
        _until_read = on_exit(() => { @draft = typed })
        as_edit(form)
      }

      await Server.scheduling.update(visit.id, change)
      form.reset()
      router.push("/visits/{visit.id}")
    }
  >
    if @locks.occasion {
      <h2>"{when.day(visit)}, at {visit.details.occasion.address}"</h2>
      <p class="muted">
        "Members have signed up for this place and time. To move the visit, cancel it and propose another."
      </p>
    } else {
      <OccasionFields occasion={edit @draft.occasion}/>
    }
    <DirectionsField directions={edit @draft.directions}/>
    <TurnoutFields details={edit @draft} is_minimum_locked={@locks.minimum}/>
    <HoursPreview occasion={@to_save.occasion} limit={@to_save.limit.value()}/>
    if not @unsaved.is_empty() {
      <p class="alert warning unsaved" role="alert">
        "The new {locale.list(@unsaved)} won't be saved."
      </p>
    }
    if @draft.limit.value() is some(limit) and limit < least_limit {
      <p class="alert warning unsaved" role="alert">
        "The new limit won't be saved. Raise it to at least {least_limit} to save the rest."
      </p>
    }
    if not @locks.minimum and @draft.minimum.value() is some(minimum) and minimum <= visit.count {
      <p class="alert warning">"It has that many names already, so saving will confirm it."</p>
    }
    <footer>
      <button
        type="button"
        on.click={
          form.reset()
          router.push("/visits/{visit.id}")
        }
      >
        "Cancel"
      </button>
      <button class="primary">"Save changes"</button>
    </footer>
  </form>
}
