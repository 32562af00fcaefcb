// A member's appointment, with what they need in order to get there, move it or give it up.
import icons { Icon }
import widgets/dialog
import widgets/toasts
import ../../src/sign_ups
import ../../src/visits { Listing }
import ./when

pub view Ticket(visit: Listing, slot: Size) {
  live occasion = visit.details.occasion
  var is_moving = false

  fn give_up() {
    is_sure = await dialog.confirm(
      "Give up your appointment at {@occasion.site}?",
      detail: "The visit stays on for everyone else. You can then put your name down for others.",
      accept: "Give it up",
      decline: "Keep it",
      is_destructive: true,
    )

    if not is_sure { return }
    await Server.sign_ups.give_up(visit.id)
    toasts.show("You've given up your appointment.")
  }

  <section class="ticket dark" aria-label="Your appointment">
    <div class="time">
      <h2><Icon name={icons.circle_check}/>"Your appointment"</h2>
      (day, clock) = when.slot_in_full(visit, slot)
      <strong>{clock}</strong>
      <p>{day}</p>
      <p class="muted">"{@occasion.minutes_each} minutes with {visit.counselor}"</p>
    </div>
    <div class="place">
      <h3>{@occasion.site}</h3>
      <p>{@occasion.address}</p>
      if not visit.details.directions.is_blank() {
        <p class="muted directions">{visit.details.directions}</p>
      }
      <div class="row">
        if visit.is_open or visit.places_left > 0 {
          <button on.click={@is_moving = true}>"Change time"</button>
        }
        <button on.click={await give_up()}>"I can't make it"</button>
        <a href="/account">"Say what it's about"</a>
      </div>
    </div>
  </section>
  if @is_moving {
    <TimePicker visit={visit} on.close={@is_moving = false}/>
  }
}

view TimePicker(visit: Listing, on.close) {
  live free_slots = Server.sign_ups.free_slots(visit.id)

  <dialog.Dialog aria-label="Choose another time" on.close={on.close()}>
    <div class="stack">
      <h2>"Choose another time"</h2>
      if @free_slots is some(free) {
        if free.is_empty() {
          <p>"All the other times are taken{if visit.is_open { "" } else { " or have begun" }}."</p>
        }
        <div class="times">
          for slot in free {
            <button
              on.click={
                await Server.sign_ups.change_time(visit.id, slot)
                await on.close()
              }
            >
              {when.slot(visit, slot)}
            </button>
          }
        </div>
      }
      <button class="ghost" on.click={on.close()}>"Keep my time"</button>
    </div>
  </dialog.Dialog>
}
