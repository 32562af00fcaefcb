// How a counselor hands a visit over, and sees which visits have to be.
import widgets/dialog
import ../../src/scheduling
import ../../src/visits { Listing }

// Only draw this for a counselor, since the query refuses anyone else. The visits on a screen share
// one request.
pub view NeedsCounselor(id: Str) {
  live ids = Server.scheduling.needing_a_counselor()

  if @ids?.has(id) == true { <span class="badge danger">"Needs a counselor"</span> }
}

pub view HandoverDialog(visit: Listing, on.close) {
  live successors = Server.scheduling.successors(visit.id)

  <dialog.Dialog aria-label="Hand this visit over" on.close={on.close()}>
    <form
      on.submit={
        await Server.scheduling.hand_over(visit.id, form)
        await on.close()
      }
    >
      <h2>"Hand this visit over"</h2>
      <p>"It's with {visit.counselor} now. Everyone on it keeps their name or time."</p>
      <div>
        <label>
          "New counselor"
          <select name="counselor_id" required>
            <option value="">"Choose…"</option>
            for person in @successors else [] {
              <option value={person.id}>"{person.name} ({person.email})"</option>
            }
          </select>
        </label>
      </div>
      if @successors?.is_empty() == true {
        <p class="muted">
          "There's no other counselor. An admin can invite one on the People screen."
        </p>
      }
      <footer>
        <button type="button" on.click={on.close()}>"Cancel"</button>
        <button class="primary">"Hand it over"</button>
      </footer>
    </form>
  </dialog.Dialog>
}
