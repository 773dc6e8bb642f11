// Typing a PIN, and sending it to be tried.
import calls { CallError }
import ../../src/pins { Refused }
import ./layout { Field }

// It's typed on someone else's phone, so the browser is told that it's no password to remember.
pub view PinField(label: Str, autofocus: Bool = false) {
  <Field
    label={label}
    name="pin"
    type="password"
    inputmode="numeric"
    autocomplete="one-time-code"
    autofocus={autofocus}
    required
  />
}

// The server doesn't repeat its answer to a PIN, so one that's `lost` could have been a yes or a
// no. The usual "That was saved" would be untrue of a wrong PIN.
pub type PinAnswer = taken | lost

pub const answer_lost = "The answer was lost. If nothing has changed, type your PIN again."

// Makes a call that tries a PIN, and fails if it's refused.
pub fn send_pin(call: fn() -> Refused? fails CallError) -> PinAnswer {
  answer = await call() catch failure {
    if failure.kind is not :uncertain { fail failure }
    return :lost
  }

  if answer is some(refused) { fail calls.invalid(refused.message) }
  :taken
}
