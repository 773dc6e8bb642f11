// Adding a guest, who plays without an account, and bringing back one who was removed.
import calls
import unicode
import server/backend { Tx, User }
import ../share/refusals
import ./access { Viewer }
import ./guest { Guest, Pin }
import ./pins { has_only_pin, put_guest }
import ./ranking
import ./roster
import ./state { State, UserName }

// A name can't say who someone is, so a removed guest's is refused. They return by `bring_back`.
export mutation add(
  user: User,
  edit db: State,
  edit tx: Tx,
  mixer_id: Text,
  name: UserName,
  pin: Pin,
) {
  // Games go by a player's id, so whoever is added has none of an earlier guest's.
  claim every key, _ in old db.guests.contents() { db.players.row(key) == old db.players.row(key) }

  check_has_place(db, access.organizer(db, user, mixer_id).while_running(), name)
  if guest_named(db, mixer_id, name) is not none {
    message = "A removed guest has that name. Enter one that tells the two apart."
    fail calls.invalid(message, field: "name").with_code(refusals.removed_guests_name)
  }

  id = tx.new_id()
  if db.guests.has((mixer_id, id)) { panic("an id is never given twice") }
  trimmed = UserName.of(unicode.trim(name)) else panic("trimming takes only blanks from a name")
  put_guest(edit db, mixer_id, id, Guest { name: trimmed }, pin)
  db.players.put((mixer_id, id), :present)
}

// `games` counts their confirmed ones.
pub data RemovedGuest { id: Text, name: Text, games: Int }

export query removed(user: User, db: State, mixer_id: Text, name: UserName) -> RemovedGuest {
  viewer = access.organizer(db, user, mixer_id)
  id = guest_named(db, mixer_id, name) else fail calls.not_found("No guest has that name any more.")
  found = access.removed_guest(db, viewer, id)
  tally = ranking.tallies([id], access.rounds(db, viewer)).first_where(it => it.player_id == id)
    else panic("each player who is asked for has a tally")
  RemovedGuest { id, name: found.name, games: tally.games }
}

// The organizer has said that this is the same person. They get their games, and the new PIN.
export mutation bring_back(user: User, edit db: State, mixer_id: Text, guest_id: Text, pin: Pin) {
  claim if succeeds {
    db.mixer_row(mixer_id)?.organizer_id == user.id
      and db.is_guest(mixer_id, guest_id)
      and db.is_present(mixer_id, guest_id)
      and has_only_pin(db, mixer_id, guest_id, pin)
  }

  claim db.players.differs_only_at(old db.players, (mixer_id, guest_id))

  viewer = access.organizer(db, user, mixer_id).while_running()
  found = access.removed_guest(db, viewer, guest_id)
  check_has_place(db, viewer, found.name)
  put_guest(edit db, mixer_id, guest_id, found.with_new_pin(), pin)
  db.players.put((mixer_id, guest_id), :present)
}

fn check_has_place(db: State, viewer: Viewer, name: Str) {
  name_key = unicode.name_key(name)
  if access.players(db, viewer)
      .any((id, _) => unicode.name_key(db.player_name(viewer.mixer_id, id)) == name_key) {
    fail calls.invalid("There's already a player with that name.", field: "name")
  }

  roster.check_has_room(db, viewer.mixer_id)
}

// Returns the id of the current or removed guest who has that name. A takeover frees it.
fn guest_named(db: State, mixer_id: Str, name: Str) -> Text? {
  name_key = unicode.name_key(name)
  for row in db.guests.all().under(mixer_id) {
    if unicode.name_key(row.value().name) == name_key
        and db.guest_status(mixer_id, row.key().1) is :current(_) | :removed(_) {
      return row.key().1
    }
  }

  none
}
