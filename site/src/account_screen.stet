// A user's own account.
import editing { Draft }
import widgets/toasts
import ../../src/account
import ../../src/phones { PhoneNumber }
import ./form_controls { Field }
import ./layout { Shell }

view AccountScreen() at "/account" in Shell {
  live me = await Server.account.me()
  live phone = await Server.phones.mine()

  <title>"Your account"</title>
  <hgroup><h1>"Your account"</h1><p>"{@me.name} · {@me.title}"</p></hgroup>
  <div class="halves"><PhoneForm phone={@phone}/> <PasswordForm/></div>
}

view PhoneForm(phone: PhoneNumber?) {
  var draft = Draft.of(phone)

  <form
    class="card"
    edits={edit @draft}
    key={1}
    on.submit={
      await Server.phones.set(form)
      toasts.show("Saved.", kind: :success)
    }
  >
    <Field label="Mobile number" type="tel" autocomplete="tel" value={edit @draft}/>
    <p class="muted">"Engineers and admins can see it. If you accept a crew, so can the towns."</p>
    <button class="primary">"Save number"</button>
  </form>
}

view PasswordForm() {
  var is_changed = false

  <form
    class="card"
    on.submit={
      @is_changed = false
      await Server.account.change_password(form)
      form.reset()
      @is_changed = true
    }
  >
    <Field
      label="Current password"
      name="old_password"
      type="password"
      required
      autocomplete="current-password"
    />
    <Field
      label="New password"
      name="new_password"
      type="password"
      required
      autocomplete="new-password"
    />
    <button class="primary">"Change password"</button>
    <p role="status">
      if @is_changed { "Your password has been changed." }
    </p>
  </form>
}
