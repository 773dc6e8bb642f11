// A user's own account.
import editing { Draft }
import widgets/toasts
import ../../src/account
import ../../src/state { UserName }
import ./layout { Field, HomeShell }

view AccountScreen() at "/account" in HomeShell {
  live is_staff = await Server.account.is_staff()
  live name = await Server.account.my_name()
  var is_changed = false

  <title>"Your account"</title>
  <header>
    <h1>"Your account"</h1>
    if @is_staff { <a class="button" href="/people">"People"</a> }
  </header>
  <NameForm name={@name}/>
  <form
    class="card"
    on.submit={
      @is_changed = false
      await Server.account.change_password(form)
      form.reset()
      @is_changed = true
    }
  >
    <Field
      label="Current password"
      name="old_password"
      type="password"
      required
      autocomplete="current-password"
    />
    <Field
      label="New password"
      name="new_password"
      type="password"
      required
      autocomplete="new-password"
    />
    <button class="primary">"Change password"</button>
    <p role="status">
      if @is_changed { "Your password has been changed." }
    </p>
  </form>
}

view NameForm(name: UserName) {
  var draft = Draft.of(name)

  <form
    class="card"
    edits={edit @draft}
    key={1}
    on.submit={
      await Server.account.rename(form)
      toasts.show("Your name is saved.", kind: :success)
    }
  >
    <Field label="The name that other players see" value={edit @draft} required/>
    <button>"Save name"</button>
  </form>
}
