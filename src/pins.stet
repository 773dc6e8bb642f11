// Giving a guest a PIN, and trying one.
import server/backend { User }
import server/private_rows { Private }
import ./access
import ./guest { Guest, Pin, wrong_tries_to_lock }
import ./state { State }

// This unlocks the PIN. It's taken even if it's the old one, since a refusal would give that away.
export mutation set_pin(user: User, edit db: State, mixer_id: Text, guest_id: Text, pin: Pin) {
  claim if succeeds { has_only_pin(db, mixer_id, guest_id, pin) }

  found = access.current_guest(db, access.organizer(db, user, mixer_id), guest_id)
  put_guest(edit db, mixer_id, guest_id, found.with_new_pin(), pin)
}

pub fn put_guest(edit db: State, mixer_id: Str, guest_id: Str, take row: Guest, pin: Pin) {
  db.guests.put((mixer_id, guest_id), row)
  db.pins.put((mixer_id, guest_id), Private(guest_id, guest.hash(guest_id, pin)))
}

// A mutation that fails saves nothing, not even a try. So once one has tried a PIN, it returns its
// refusal as this, and returns none if it did what was asked.
pub data Refused { message: Text }

const is_locked = "Five wrong tries have locked this PIN. Ask the organizer for a new one."

// Counts the try, and returns none if the PIN is right. A locked one isn't looked at.
pub fn try_pin(edit db: State, mixer_id: Str, guest_id: Str, pin: Pin) -> Refused? {
  key: (Text, Text) = (mixer_id, guest_id)
  was = db.guests.get(key) else panic("the caller has found this guest")
  if was.is_locked() { return Refused { message: is_locked } }
  if db.pins.get(key) == Private(guest_id, guest.hash(guest_id, pin)) {
    db.guests.put(key, Guest { ..was, right_tries: was.right_tries + 1, wrong_in_a_row: 0 })
    return none
  }

  now = Guest { ..was, wrong_in_a_row: was.wrong_in_a_row + 1 }
  db.guests.put(key, now)
  if now.is_locked() { return Refused { message: is_locked } }
  left = wrong_tries_to_lock - now.wrong_in_a_row
  Refused { message: "That PIN is wrong. You have {left.with_noun("try", "tries")} left." }
}

// ## What the claims mean

// Whether this is a guest's current PIN, and it isn't locked.
pub spec fn opens(db: State, mixer_id: Str, guest_id: Str, pin: Pin) -> Bool {
  db.guests.row((mixer_id, guest_id)) is some(found)
    and found.wrong_in_a_row < 5
    and db.pins.row((mixer_id, guest_id)) == Private(guest_id, guest.hash(guest_id, pin))
}

pub spec fn has_only_pin(db: State, mixer_id: Str, guest_id: Str, pin: Pin) -> Bool {
  every typed: Pin {
    opens(db, mixer_id, guest_id, typed)
      == (guest.hash(guest_id, typed) == guest.hash(guest_id, pin))
  }
}

pub spec fn has_counted_try(
  before: State,
  after: State,
  mixer_id: Str,
  guest_id: Str,
  is_right: Bool,
) -> Bool {
  was = before.guests.row((mixer_id, guest_id)) else return false
  now = after.guests.row((mixer_id, guest_id)) else return false
  now.wrong_in_a_row == if is_right { 0 } else { was.wrong_in_a_row + Int(was.wrong_in_a_row < 5) }
}
