// A guest plays in one mixer with no account, and has a PIN in place of a password.
import sha256
import ./state { UserName }

pub type Pin = Text
  where it.size == 4 and it.bytes.all(byte => byte is '0'..='9'), "Enter a PIN of four digits."

// What's saved in place of a PIN. It differs between two guests who chose the same one.
pub type PinHash = [u8; 32]

pub fn hash(guest_id: Str, pin: Pin) -> PinHash { sha256.hmac_bytes(guest_id, pin) }

pub const wrong_tries_to_lock = 5

pub data Guest {
  name: UserName,
  pin_changes: Size = 0,
  right_tries: Size = 0,
  wrong_in_a_row: Size = 0,
  taken_over_by: Text? = none,
}

pub fn Guest.is_locked(self) -> Bool { @wrong_in_a_row >= wrong_tries_to_lock }

pub fn Guest.with_new_pin(self) -> Guest {
  Guest { ..self, pin_changes: @pin_changes + 1, wrong_in_a_row: 0 }
}

// What has become of whoever has a player's id. Someone who was `taken_over` has an account now, so
// they aren't a guest any more, whether or not they're still in the mixer.
pub type GuestStatus = never_a_guest | current(Guest) | removed(Guest) | taken_over(Takeover)

pub data Takeover { guest_name: Text, user_id: Text, user_name: Text }

// This begins a refusal to someone who still takes them for a guest.
pub fn Takeover.news(self) -> Text { "{@guest_name} is now {@user_name}, who has an account" }
