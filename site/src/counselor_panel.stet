// The parts of a visit's screen that only counselors get.
import avatar { Avatar }
import icons { Icon }
import ../../src/rounds
import ../../src/visits { Listing }
import ./appointment_sheet { AppointmentSheet }

pub view CounselorButtons(visit: Listing) {
  <div class="row screen-only">
    if visit.is_open {
      <a class="button" href="/visits/{visit.id}/edit"><Icon name={icons.pencil}/>"Edit"</a>
    }
  </div>
}

pub view CounselorPanel(id: Str) {
  live loaded = Server.rounds.roster(id)

  roster = @loaded else return

  if roster.visit.status is :gathering {
    <section>
      <h2>"Names down"</h2>
      if roster.names_down.is_empty() { <p class="empty">"Nobody has put their name down yet."</p> }
      <ul class="list">
        for place, name in roster.names_down key place {
          <li><Avatar name={name}/><div class="name">{name}</div></li>
        }
      </ul>
    </section>
  }
  if not roster.sittings.is_empty() {
    <section><h2>"Appointments"</h2><AppointmentSheet roster={roster}/></section>
  }
}
