// The code of the refusal after which the page asks whether a removed guest has come back.
pub const removed_guests_name = "removed-guests-name"
