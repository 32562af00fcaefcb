// A user's own account.
import editing { Draft }
import widgets/toasts
import ../../src/account
import ../../src/profiles { AboutMe }
import ./layout { Field, Shell }

view AccountScreen() at "/account" in Shell {
  live about = await Server.profiles.mine()
  live is_counselor = await Server.account.is_counselor()

  <title>"Your account"</title>
  <h1>"Your account"</h1>
  <div class="columns account">
    <AboutForm about={@about} is_counselor={@is_counselor}/>
    <PasswordForm/>
  </div>
}

// Phones get shared around a crew, so what's typed here isn't kept on the device.
view AboutForm(about: AboutMe, is_counselor: Bool) {
  var draft = Draft.of(about)

  <form
    class="card wide"
    data-never-store=""
    edits={edit @draft}
    key={1}
    on.submit={
      await Server.profiles.update(form)
      toasts.show("Saved.", kind: :success)
    }
  >
    <h2>"About you"</h2>
    <Field label="Name" value={edit @draft.name} required autocomplete="name"/>
    if not is_counselor {
      <p class="muted">
        "The rest is optional. Counselors see it only while you have an appointment, and other members never do."
      </p>
      <div class="columns short-fields">
        <Field label="Trade" value={edit @draft.trade}/>
        <Field label="Phone" type="tel" value={edit @draft.phone} autocomplete="tel"/>
      </div>
      <div>
        <label>
          "What you'd like to talk about"
          <textarea
            value={edit @draft.topic}
            placeholder="Such as your pension, or adding someone to your health plan"
          ></textarea>
        </label>
      </div>
    }
    <footer><button class="primary">"Save"</button></footer>
  </form>
}

view PasswordForm() {
  var is_changed = false

  <form
    class="card"
    on.submit={
      @is_changed = false
      await Server.account.change_password(form)
      form.reset()
      @is_changed = true
    }
  >
    <h2>"Password"</h2>
    <Field
      label="Current password"
      name="old_password"
      type="password"
      required
      autocomplete="current-password"
    />
    <Field
      label="New password"
      name="new_password"
      type="password"
      required
      autocomplete="new-password"
    />
    <button>"Change password"</button>
    <p role="status">
      if @is_changed { "Your password has been changed." }
    </p>
  </form>
}
