// How a counselor books a member or a guest into one of a sheet's open times.
import calls
import widgets/combobox { Combobox }
import widgets/dialog
import widgets/tabs
import ../../src/sheet { Candidate }
import ../../src/visits { Listing }
import ./layout { Field }
import ./when

type Kind = member | guest

pub view BookingDialog(visit: Listing, slot: Size, on.close) {
  var kind = Kind.member
  live title = "Book {when.slot(visit, slot)} at {visit.details.occasion.site}"

  <dialog.Dialog aria-label={@title} on.close={on.close()}>
    <div class="stack booking">
      <h2>{@title}</h2>
      <tabs.Tabs
        id="booking"
        aria-label="Who it's for"
        items={Kind.all}
        selected={@kind}
        on.select={@kind = value}
      >
        view label(choice) { "A {choice.name}" }
      </tabs.Tabs>
      <tabs.Panel id="booking" class="stack">
        match @kind {
          :member => <MemberPicker id={visit.id} slot={slot} on.close={on.close()}/>
          :guest => <GuestForm id={visit.id} slot={slot} on.close={on.close()}/>
        }
      </tabs.Panel>
    </div>
  </dialog.Dialog>
}

view MemberPicker(id: Str, slot: Size, on.close) {
  var typed = ""
  var picked_id: Text? = none
  live matches = Server.sheet.find_members(@typed)

  // This is looked up in the matches, so that the question follows any change to their choices.
  live picked = (@matches else []).first_where(it => it.id == @picked_id)

  if @picked is some(member) {
    <MemberQuestion
      id={id}
      slot={slot}
      member={member}
      on.back={@picked_id = none}
      on.booked={on.close()}
    />
  } else {
    <div class="finder">
      <Combobox
        aria-label="Name or email address"
        placeholder="Name or email address"
        text={@typed}
        options={@matches else []}
        mode={:always_open}
        no_options={
          if @matches is none { "" } else { "No member matches. You can book them as a guest." }
        }
        option_class="candidate"
        autofocus
        data-never-store=""
        on.input={(@typed, @picked_id) = (value, none)}
        on.pick={@picked_id = value.id}
      >
        view row(member) {
          <span class="name">"{member.name} "<small class="muted">{member.email}</small></span>
        }
      </Combobox>
    </div>
    <button class="ghost" on.click={on.close()}>"Cancel"</button>
  }
}

view MemberQuestion(id: Str, slot: Size, member: Candidate, on.back, on.booked) {
  live decision = calls.deciding_on(member.choices)

  <form
    on.submit={
      await Server.sheet.book_member(id, slot, member.id, @decision.seen)
      await on.booked()
    }
  >
    <p class="name"><strong>"Book {member.name}?"</strong>" {member.email}"</p>
    <p>
      "They'll come off {member.choices.with_noun("other visit", "other visits")}, and get an email that says that you booked them."
    </p>
    <footer>
      <button type="button" on.click={on.back()}>"Back"</button>
      <button class="primary">"Book this member"</button>
    </footer>
  </form>
}

view GuestForm(id: Str, slot: Size, on.close) {
  <form
    data-never-store=""
    on.submit={
      await Server.sheet.book_guest(id, slot, form)
      await on.close()
    }
  >
    <Field
      label="Guest's name"
      hint="For someone with no account. They get no mail, and the name isn't checked against anyone's."
      name="name"
      required
      autocomplete="off"
    />
    <footer>
      <button type="button" on.click={on.close()}>"Cancel"</button>
      <button class="primary">"Book this guest"</button>
    </footer>
  </form>
}
