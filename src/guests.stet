// Letting people play without an account.
import calls { Seen }
import unicode
import server/backend { Tx, User }
import server/private_rows { Private }
import ../share/refusals
import ./access { Viewer }
import ./guest { Guest, Pin, wrong_tries_to_lock }
import ./mixer { Attendance }
import ./ranking
import ./requests
import ./roster
import ./round { Game, GameId }
import ./scores
import ./scoring { Score }
import ./state { State, UserName }

// A name can't say who someone is, so a removed guest's is refused. They return by `bring_back`.
export mutation add(
  user: User,
  edit db: State,
  edit tx: Tx,
  mixer_id: Text,
  name: UserName,
  pin: Pin,
) {
  // Games go by a player's id, so whoever is added has none of an earlier guest's.
  claim every key, _ in old db.guests.contents() { db.players.row(key) == old db.players.row(key) }

  check_has_place(db, access.organizer(db, user, mixer_id).while_running(), name)
  if guest_named(db, mixer_id, name) is not none {
    message = "A removed guest has that name. Enter one that tells the two apart."
    fail calls.invalid(message, field: "name").with_code(refusals.removed_guests_name)
  }

  id = tx.new_id()
  if db.guests.has((mixer_id, id)) { panic("an id is never given twice") }
  put_guest(edit db, mixer_id, id, Guest { name: unicode.trim(name) }, pin)
  db.players.put((mixer_id, id), :present)
}

// `games` counts their confirmed ones.
pub data RemovedGuest { id: Text, name: Text, games: Int }

export query removed(user: User, db: State, mixer_id: Text, name: UserName) -> RemovedGuest {
  viewer = access.organizer(db, user, mixer_id)
  id = guest_named(db, mixer_id, name) else fail calls.not_found("No guest has that name any more.")
  found = access.removed_guest(db, viewer, id)
  tally = ranking.tallies([id], access.rounds(db, viewer)).first_where(it => it.player_id == id)
    else panic("each player who is asked for has a tally")
  RemovedGuest { id, name: found.name, games: tally.games }
}

// The organizer has said that this is the same person. They get their games, and the new PIN.
export mutation bring_back(user: User, edit db: State, mixer_id: Text, guest_id: Text, pin: Pin) {
  claim if succeeds {
    db.mixer_row(mixer_id)?.organizer_id == user.id
      and db.is_guest(mixer_id, guest_id)
      and db.is_present(mixer_id, guest_id)
      and has_only_pin(db, mixer_id, guest_id, pin)
  }

  claim db.players.differs_only_at(old db.players, (mixer_id, guest_id))

  viewer = access.organizer(db, user, mixer_id).while_running()
  found = access.removed_guest(db, viewer, guest_id)
  check_has_place(db, viewer, found.name)
  put_guest(edit db, mixer_id, guest_id, found.with_new_pin(), pin)
  db.players.put((mixer_id, guest_id), :present)
}

fn check_has_place(db: State, viewer: Viewer, name: Str) {
  name_key = unicode.name_key(name)
  if access.players(db, viewer)
      .any((id, _) => unicode.name_key(db.player_name(viewer.mixer_id, id)) == name_key) {
    fail calls.invalid("There's already a player with that name.", field: "name")
  }

  roster.check_has_room(db, viewer.mixer_id)
}

// This unlocks the PIN. It's taken even if it's the old one, since a refusal would give that away.
export mutation set_pin(user: User, edit db: State, mixer_id: Text, guest_id: Text, pin: Pin) {
  claim if succeeds { has_only_pin(db, mixer_id, guest_id, pin) }

  found = access.current_guest(db, access.organizer(db, user, mixer_id), guest_id)
  put_guest(edit db, mixer_id, guest_id, found.with_new_pin(), pin)
}

fn put_guest(edit db: State, mixer_id: Str, guest_id: Str, take row: Guest, pin: Pin) {
  db.guests.put((mixer_id, guest_id), row)
  db.pins.put((mixer_id, guest_id), Private(guest_id, guest.hash(guest_id, pin)))
}

// Returns the id of the current or removed guest who has that name. A takeover frees it.
fn guest_named(db: State, mixer_id: Str, name: Str) -> Text? {
  name_key = unicode.name_key(name)
  for row in db.guests.all().under(mixer_id) {
    if unicode.name_key(row.value().name) == name_key
        and db.guest_status(mixer_id, row.key().1) is :current(_) | :removed(_) {
      return row.key().1
    }
  }

  none
}

// ## Using a PIN
// A mutation that fails saves nothing, not even a try. So once one of these has looked at a PIN, it
// returns its refusal, and returns none if it did what was asked.

pub data Refused { message: Text }

// This is `scores.report`, for a guest who has borrowed the user's phone.
export mutation report(
  user: User,
  edit db: State,
  id: GameId,
  guest_id: Text,
  replacing: Score?,
  score: Score,
  pin: Pin,
) -> Refused? {
  spec was = old db.outcome_of(id)
  spec is_right = old opens(db, id.mixer_id, guest_id, pin)
  claim succeeds == (old game_on_phone(db, user.id, id, guest_id) is not none)
  claim if succeeds and old game_on_phone(db, user.id, id, guest_id) is some(game) {
    if is_right
        and scoring.may_report(game, was, guest_id, score)
        and scores.has_seen(was, replacing, score) {
      result is none
        and scoring.follows_report(game, was, guest_id, user.id, score, db.outcome_of(id))
    } else {
      result is not none and db.outcome_of(id) == was
    }
  }

  claim if succeeds { has_counted_try(old db, db, id.mixer_id, guest_id, is_right) }
  claim db.outcomes.differs_only_at(old db.outcomes, id.key())

  game =
    access.game_for_guest(db, access.viewer(db, user, id.mixer_id).while_running(), id, guest_id)
  if try_pin(edit db, id.mixer_id, guest_id, pin) is some(refused) { return refused }
  next = scores.after_report(
    game,
    db.outcome_of(id),
    guest_id,
    user.id,
    replacing,
    score,
  ) catch refusal {
    return Refused { message: refusal.message }
  }

  db.outcomes.put(id.key(), next)
  none
}

export mutation confirm(
  user: User,
  edit db: State,
  id: GameId,
  guest_id: Text,
  seen: Seen<Score>,
  pin: Pin,
) -> Refused? {
  spec was = old db.outcome_of(id)
  spec is_right = old opens(db, id.mixer_id, guest_id, pin)
  claim succeeds == (old game_on_phone(db, user.id, id, guest_id) is not none)
  claim if succeeds and old game_on_phone(db, user.id, id, guest_id) is some(game) {
    if is_right and scoring.score_to_confirm(game, was, guest_id) == seen.value {
      result is none and scoring.follows_confirmation(was, guest_id, user.id, db.outcome_of(id))
    } else {
      result is not none and db.outcome_of(id) == was
    }
  }

  claim if succeeds { has_counted_try(old db, db, id.mixer_id, guest_id, is_right) }
  claim db.outcomes.differs_only_at(old db.outcomes, id.key())

  game =
    access.game_for_guest(db, access.viewer(db, user, id.mixer_id).while_running(), id, guest_id)
  if try_pin(edit db, id.mixer_id, guest_id, pin) is some(refused) { return refused }
  next = scores.after_confirmation(game, db.outcome_of(id), guest_id, user.id, seen) catch refusal {
    return Refused { message: refusal.message }
  }

  db.outcomes.put(id.key(), next)
  none
}

// The user and the guest become one player, who has the guest's id and the user's name.
export mutation take_over(
  user: User,
  edit db: State,
  mixer_id: Text,
  guest_id: Text,
  pin: Pin,
) -> Refused? {
  spec is_right = old opens(db, mixer_id, guest_id, pin)
  claim succeeds == old may_try_takeover(db, user.id, mixer_id, guest_id)
  claim if succeeds {
    (result is none) == is_right
      and db.takeovers.row((mixer_id, user.id)) == (if is_right { some(guest_id) } else { none })
  }

  claim if succeeds { has_counted_try(old db, db, mixer_id, guest_id, is_right) }
  claim if succeeds and is_right {
    every typed: Pin { not opens(db, mixer_id, guest_id, typed) }
  }

  // Someone who was in line for a game, under either name, still is, and only once. No guest
  // is given an account's id, but the prover can't know that.
  spec was_present = old db.is_present(mixer_id, user.id) or old db.is_present(mixer_id, guest_id)
  claim if succeeds and is_right and guest_id != user.id {
    db.players.row((mixer_id, guest_id))
        == (if was_present { Attendance.present } else { Attendance.resting })
      and not db.players.has((mixer_id, user.id))
  }

  viewer = access.viewer(db, user, mixer_id)
  if access.takeover_obstacle(db, viewer) is some(obstacle) { fail calls.invalid(obstacle.message) }
  _ = access.current_guest(db, viewer, guest_id)
  if try_pin(edit db, mixer_id, guest_id, pin) is some(refused) { return refused }

  own_key: (Text, Text) = (mixer_id, user.id)
  guest_key: (Text, Text) = (mixer_id, guest_id)
  attendance = db.players.get(own_key) else panic("only a player takes over a guest")
  if attendance is :present { db.players.put(guest_key, :present) }
  db.players.remove(own_key)
  db.codes_given.remove(own_key)
  db.takeovers.put(own_key, guest_id)
  _ = db.guests.update(guest_key, row => { row.taken_over_by = user.id })
  db.pins.remove(guest_key)
  requests.follow_takeover(edit db, mixer_id, user.id, guest_id)
  none
}

const is_locked = "Five wrong tries have locked this PIN. Ask the organizer for a new one."

// Counts the try, and returns none if the PIN is right. A locked one isn't looked at.
fn try_pin(edit db: State, mixer_id: Str, guest_id: Str, pin: Pin) -> Refused? {
  key: (Text, Text) = (mixer_id, guest_id)
  was = db.guests.get(key) else panic("the caller has found this guest")
  if was.is_locked() { return Refused { message: is_locked } }
  if db.pins.get(key) == Private(guest_id, guest.hash(guest_id, pin)) {
    db.guests.put(key, Guest { ..was, right_tries: was.right_tries + 1, wrong_in_a_row: 0 })
    return none
  }

  now = Guest { ..was, wrong_in_a_row: was.wrong_in_a_row + 1 }
  db.guests.put(key, now)
  if now.is_locked() { return Refused { message: is_locked } }
  left = wrong_tries_to_lock - now.wrong_in_a_row
  Refused { message: "That PIN is wrong. You have {left.with_noun("try", "tries")} left." }
}

// ## What the claims mean

spec fn is_playing_guest(db: State, mixer_id: Str, guest_id: Str) -> Bool {
  db.players.has((mixer_id, guest_id))
    and db.guests.row((mixer_id, guest_id)) is some(found)
    and found.taken_over_by is none
}

// Whether this is a guest's current PIN, and it isn't locked.
spec fn opens(db: State, mixer_id: Str, guest_id: Str, pin: Pin) -> Bool {
  db.guests.row((mixer_id, guest_id)) is some(found)
    and found.wrong_in_a_row < 5
    and db.pins.row((mixer_id, guest_id)) == Private(guest_id, guest.hash(guest_id, pin))
}

spec fn has_only_pin(db: State, mixer_id: Str, guest_id: Str, pin: Pin) -> Bool {
  every typed: Pin {
    opens(db, mixer_id, guest_id, typed)
      == (guest.hash(guest_id, typed) == guest.hash(guest_id, pin))
  }
}

// The game with that id, if this guest is in it and the user may lend them a phone for it. That
// doesn't depend on any PIN.
spec fn game_on_phone(db: State, user_id: Str, id: GameId, guest_id: Str) -> Game? {
  game = try scores.game_to_score(db, user_id, id)
  lender = db.takeovers.row((id.mixer_id, user_id)) else user_id
  may_lend = is_playing_guest(db, id.mixer_id, guest_id)
    and game.players().has(guest_id)
    and not game.opposes(guest_id, lender)
  if may_lend { game } else { none }
}

spec fn has_counted_try(
  before: State,
  after: State,
  mixer_id: Str,
  guest_id: Str,
  is_right: Bool,
) -> Bool {
  was = before.guests.row((mixer_id, guest_id)) else return false
  now = after.guests.row((mixer_id, guest_id)) else return false
  now.wrong_in_a_row == if is_right { 0 } else { was.wrong_in_a_row + Int(was.wrong_in_a_row < 5) }
}

spec fn may_try_takeover(db: State, user_id: Str, mixer_id: Str, guest_id: Str) -> Bool {
  db.mixer_row(mixer_id) is some(found)
    and not found.is_finished
    and is_playing_guest(db, mixer_id, guest_id)
    and db.players.has((mixer_id, user_id))
    and not db.takeovers.has((mixer_id, user_id))
    and db.never_drew(mixer_id, user_id)
}
