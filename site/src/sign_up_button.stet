// The one thing that a member can do next about a visit.
import calls
import icons { Icon }
import widgets/dialog
import widgets/toasts
import ../../src/sign_ups
import ../../src/visits { Listing }
import ./marks { MyMarks }
import ./turnout { names_needed }
import ./when

pub view SignUpButton(visit: Listing) {
  live site = visit.details.occasion.site
  live decision = calls.deciding_on(visit.details.occasion)

  fn sign_up() {
    match await Server.sign_ups.put_name_down(visit.id, @decision.seen) {
      :booked(slot) =>
        toasts.show("You're booked at {@site} for {when.slot(visit, slot)}.", kind: :success)
      else => {}
    }
  }

  <div class="sign-up">
    if not visit.is_open { <MyMarks visit={visit}/> }
    match visit.mine {
      :booked(slot) => <p class="yours">
        <Icon name={icons.check}/>"Booked for {when.slot(visit, slot)}"
      </p>
      :name_down => {
        <p class="yours"><Icon name={icons.check}/>"Your name is down"</p>
        <button
          aria-label="Take my name off {@site}"
          on.click={await Server.sign_ups.take_name_off(visit.id)}
        >
          "Take my name off"
        </button>
      }
      _ if not visit.is_open and visit.places_left == 0 => {}
      :booked_elsewhere => <small>"You already have an appointment."</small>
      :not_down if visit.status is :gathering => {
        <button
          class="primary"
          aria-label="Put my name down for {@site}"
          on.click={await sign_up()}
        >
          "Put my name down"
        </button>
        if names_needed(visit) == 1 { <small>"Your name would confirm it."</small> }
      }
      :not_down if visit.places_left > 0 => <button
        class="primary"
        aria-label="Take an appointment at {@site}"
        on.click={if await is_sure_of_appointment(@site) { await sign_up() }}
      >
        "Take an appointment"
      </button>
      :not_down => <small>"A place opens up if someone withdraws."</small>
    }
  </div>
}

fn is_sure_of_appointment(site: Str) -> Bool {
  await dialog.confirm(
    "Take an appointment at {site}?",
    detail: "You can hold one at a time, so your name will come off any other visits.",
    accept: "Book me in",
  )
}
