// What the page has to know of the server's refusals.

// The code of the refusal after which the page asks whether a removed guest has come back.
pub const removed_guests_name = "removed-guests-name"

// The page says these two in advance, so that nobody types a PIN for nothing.
pub const too_late_to_take_over =
  "You've been in one of this mixer's rounds, so you can't take over a guest."

pub fn opponents_phone(guest_name: Str) -> Text {
  "{guest_name} can't score on an opponent's phone. Borrow someone else's."
}
