// Letting people play without an account.
import calls { Seen }
import unicode
import server/backend { Tx, User }
import server/private_rows { Private }
import ./access
import ./guest { Guest, Pin, wrong_tries_to_lock }
import ./roster
import ./round { GameId }
import ./scores
import ./scoring { Score }
import ./state { State, UserName }

// A removed guest's name brings that guest back, with the new PIN.
export mutation add(
  user: User,
  edit db: State,
  edit tx: Tx,
  mixer_id: Text,
  name: UserName,
  pin: Pin,
) {
  viewer = access.organizer(db, user, mixer_id).while_running()
  name_key = unicode.name_key(name)
  if access.players(db, viewer)
      .any((id, _) => unicode.name_key(db.player_name(mixer_id, id)) == name_key) {
    fail calls.invalid("There's already a player with that name.", field: "name")
  }

  roster.check_has_room(db, mixer_id)
  id = guest_named(db, mixer_id, name_key) else tx.new_id()
  saved = db.guests.get((mixer_id, id))?.with_new_pin() else Guest { name: unicode.trim(name) }
  put_guest(edit db, mixer_id, id, saved, pin)
  db.players.put((mixer_id, id), :present)
}

// This unlocks the PIN. It's taken even if it's the old one, since a refusal would give that away.
export mutation set_pin(user: User, edit db: State, mixer_id: Text, guest_id: Text, pin: Pin) {
  found = access.current_guest(db, access.organizer(db, user, mixer_id), guest_id)
  put_guest(edit db, mixer_id, guest_id, found.with_new_pin(), pin)
}

fn put_guest(edit db: State, mixer_id: Str, guest_id: Str, take row: Guest, pin: Pin) {
  db.guests.put((mixer_id, guest_id), row)
  db.pins.put((mixer_id, guest_id), Private(guest_id, guest.hash(guest_id, pin)))
}

fn guest_named(db: State, mixer_id: Str, name_key: Str) -> Text? {
  for row in db.guests.all().under(mixer_id) {
    found = row.value()
    if found.taken_over_by is none and unicode.name_key(found.name) == name_key {
      return row.key().1
    }
  }

  none
}

// ## Using a PIN
// A mutation that fails saves nothing, not even a try. So once one of these has looked at a PIN, it
// returns its refusal, and returns none if it did what was asked.

pub data Refused { message: Text }

// This is `scores.report`, for a guest who has borrowed the user's phone.
export mutation report(
  user: User,
  edit db: State,
  id: GameId,
  guest_id: Text,
  replacing: Score?,
  score: Score,
  pin: Pin,
) -> Refused? {
  game =
    access.game_for_guest(db, access.viewer(db, user, id.mixer_id).while_running(), id, guest_id)
  if try_pin(edit db, id.mixer_id, guest_id, pin) is some(refused) { return refused }
  next = scores.after_report(
    game,
    db.outcome_of(id),
    guest_id,
    user.id,
    replacing,
    score,
  ) catch refusal {
    return Refused { message: refusal.message }
  }

  db.outcomes.put(id.key(), next)
  none
}

export mutation confirm(
  user: User,
  edit db: State,
  id: GameId,
  guest_id: Text,
  seen: Seen<Score>,
  pin: Pin,
) -> Refused? {
  game =
    access.game_for_guest(db, access.viewer(db, user, id.mixer_id).while_running(), id, guest_id)
  if try_pin(edit db, id.mixer_id, guest_id, pin) is some(refused) { return refused }
  next = scores.after_confirmation(game, db.outcome_of(id), guest_id, user.id, seen) catch refusal {
    return Refused { message: refusal.message }
  }

  db.outcomes.put(id.key(), next)
  none
}

// The user and the guest become one player, who has the guest's id and the user's name and status.
export mutation take_over(
  user: User,
  edit db: State,
  mixer_id: Text,
  guest_id: Text,
  pin: Pin,
) -> Refused? {
  viewer = access.viewer(db, user, mixer_id)
  if access.takeover_obstacle(db, viewer) is some(reason) { fail calls.invalid(reason) }
  _ = access.current_guest(db, viewer, guest_id)
  if try_pin(edit db, mixer_id, guest_id, pin) is some(refused) { return refused }

  own_key: (Text, Text) = (mixer_id, user.id)
  guest_key: (Text, Text) = (mixer_id, guest_id)
  attendance = db.players.get(own_key) else panic("only a player takes over a guest")
  db.players.put(guest_key, attendance)
  db.players.remove(own_key)
  db.codes_given.remove(own_key)
  db.takeovers.put(own_key, guest_id)
  _ = db.guests.update(guest_key, row => { row.taken_over_by = user.id })
  db.pins.remove(guest_key)
  none
}

const is_locked = "Five wrong tries have locked this PIN. Ask the organizer for a new one."

// Counts the try, and returns none if the PIN is right. A locked one isn't looked at.
fn try_pin(edit db: State, mixer_id: Str, guest_id: Str, pin: Pin) -> Refused? {
  key: (Text, Text) = (mixer_id, guest_id)
  was = db.guests.get(key) else panic("the caller has found this guest")
  if was.is_locked() { return Refused { message: is_locked } }
  if db.pins.get(key) == Private(guest_id, guest.hash(guest_id, pin)) {
    db.guests.put(key, Guest { ..was, right_tries: was.right_tries + 1, wrong_in_a_row: 0 })
    return none
  }

  now = Guest { ..was, wrong_in_a_row: was.wrong_in_a_row + 1 }
  db.guests.put(key, now)
  if now.is_locked() { return Refused { message: is_locked } }
  left = wrong_tries_to_lock - now.wrong_in_a_row
  Refused { message: "That PIN is wrong. You have {left.with_noun("try", "tries")} left." }
}
