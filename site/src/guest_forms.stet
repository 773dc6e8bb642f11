// The forms on Players in which a guest types a PIN.
import ../../src/guests
import ./layout { Field }

// It's typed on someone else's phone, so the browser is told that it's no password to remember.
pub view PinField(label: Str) {
  <Field
    label={label}
    name="pin"
    type="password"
    inputmode="numeric"
    autocomplete="one-time-code"
    required
  />
}

pub view AddGuestCard(mixer_id: Text) {
  <form
    class="card"
    data-never-store=""
    on.submit={
      await Server.guests.add(mixer_id, form)
      form.reset()
      Window.focus("guest-name")
    }
  >
    <hgroup>
      <h2>"Add a guest"</h2>
      <p>"They need no account. Hand them the phone to choose a PIN, which they'll score with."</p>
    </hgroup>
    <Field label="Guest's name" id="guest-name" name="name" autocomplete="off" required/>
    <PinField label="Their four-digit PIN"/>
    <button class="primary">"Add guest"</button>
  </form>
}
