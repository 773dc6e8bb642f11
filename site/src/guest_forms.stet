// The forms on Players in which a guest types a PIN.
import calls { CallError }
import widgets/dialog
import ../../share/refusals
import ../../src/guest { Pin }
import ../../src/guests { RemovedGuest }
import ../../src/mixers
import ../../src/pins
import ../../src/roster { Player }
import ../../src/state { UserName }
import ../../src/takeover
import ./layout { Field }
import ./pin_entry { PinField, answer_lost, send_pin }

// `refusal` is what the form says if they aren't the same person.
data Namesake { removed: RemovedGuest, refusal: CallError }

pub view AddGuestCard(mixer_id: Text) {
  var asking: Namesake? = none

  // Returns whether anyone was added. Stet takes a form for unsaved if any call of its last submit
  // was refused, so the answer about a namesake has to be a submit of its own.
  fn add(name: UserName, pin: Pin, is_same_person: Bool?) -> Bool {
    if @asking.take() is some(namesake) {
      if is_same_person != true {
        Window.focus("guest-name")
        fail namesake.refusal
      }

      await Server.guests.bring_back(mixer_id, namesake.removed.id, pin)
      return true
    }

    await Server.guests.add(mixer_id, name, pin) catch refusal {
      if refusal.code != refusals.removed_guests_name { fail refusal }
      @asking = Namesake { removed: await Server.guests.removed(mixer_id, name), refusal }
      return false
    }

    true
  }

  <form
    class="card"
    data-never-store=""
    on.submit={
      if await add(form) {
        form.reset()
        Window.focus("guest-name")
      }
    }
  >
    <hgroup>
      <h2>"Add a guest"</h2>
      <p>"They need no account. Hand them the phone to choose a PIN, which they'll score with."</p>
    </hgroup>
    <Field label="Guest's name" id="guest-name" name="name" autocomplete="off" required/>
    <PinField label="Their four-digit PIN"/>
    <button class="primary">"Add guest"</button>
    if @asking is some(Namesake { removed, .. }) {
      games = removed.games.with_noun("confirmed game", "confirmed games")
      <dialog
        role="alertdialog"
        aria-labelledby="namesake-question"
        aria-describedby="namesake-detail"
        on.cancel={form.submit()}
      >
        <h2 id="namesake-question">"Is this the {removed.name} who has {games}?"</h2>
        <p id="namesake-detail">
          "A guest of that name was removed. If it's the same person, they come back with their games and this PIN."
        </p>
        <footer>
          <button name="is_same_person" value="false">"No, someone else"</button>
          <button name="is_same_person" value="true" class="primary">"Yes, same person"</button>
        </footer>
      </dialog>
    }
  </form>
}

// This goes under a guest's name.
pub view GuestDetails(mixer_id: Text, guest: Player, may_take_over: Bool) {
  var is_choosing_pin = false
  var is_taking_over = false

  <div class="row guest-details">
    if guest.is_pin_locked { <span class="badge danger">"PIN locked"</span> }
    if guest.pin_changes == 1 {
      <span class="badge warning">"PIN changed"</span>
    } else if guest.pin_changes > 1 {
      <span class="badge warning">"PIN changed {guest.pin_changes} times"</span>
    }
    if guest.may_set_pin {
      <button class="link" aria-label="New PIN for {guest.name}" on.click={@is_choosing_pin = true}>
        "New PIN"
      </button>
    }
    if may_take_over {
      <button class="link" aria-label="This is me, {guest.name}" on.click={@is_taking_over = true}>
        "This is me"
      </button>
    }
  </div>
  if @is_taking_over {
    <TakeOverDialog mixer_id={mixer_id} guest={guest} on.close={@is_taking_over = false}/>
  }
  if @is_choosing_pin {
    <NewPinDialog mixer_id={mixer_id} guest={guest} on.close={@is_choosing_pin = false}/>
  }
}

view NewPinDialog(mixer_id: Text, guest: Player, on.close) {
  <dialog.Dialog aria-label="Choose a new PIN" on.close={on.close()}>
    <form
      on.submit={
        await Server.pins.set_pin(mixer_id, guest.id, form)
        on.close()
      }
    >
      <h2>"Hand the phone to {guest.name}"</h2>
      <p>"The old PIN will stop working, and everyone will see that it was changed."</p>
      <PinField label="New four-digit PIN"/>
      <footer>
        <button class="primary">"Save PIN"</button>
        <button type="button" on.click={on.close()}>"Cancel"</button>
      </footer>
    </form>
  </dialog.Dialog>
}

// Once it has worked there's no such guest, so the dialog goes by itself.
view TakeOverDialog(mixer_id: Text, guest: Player, on.close) {
  var tries = 0

  fn take_over(pin: Pin) {
    @tries += 1
    answer = await send_pin(() => await Server.takeover.take_over(mixer_id, guest.id, pin))
    if answer is :taken { return }

    // The answer was lost, but if it worked, they have the guest's id now.
    if (await Server.mixers.one(mixer_id)).my_id != guest.id { fail calls.invalid(answer_lost) }
  }

  <dialog.Dialog aria-label="Take over a guest" on.close={on.close()}>
    <form on.submit={await take_over(form)}>
      <h2>"Have you been playing as {guest.name}?"</h2>
      <p>
        "Those games will be yours, under your own name, and the PIN will stop working. This can't be undone."
      </p>
      <PinField key={@tries} label="Your PIN" autofocus/>
      <footer>
        <button class="primary">"Take over"</button>
        <button type="button" on.click={on.close()}>"Cancel"</button>
      </footer>
    </form>
  </dialog.Dialog>
}
