// Letting people play without an account.
import calls
import unicode
import server/backend { Tx, User }
import server/private_rows { Private }
import ./access
import ./guest { Guest, Pin }
import ./roster
import ./state { State, UserName }

// A removed guest's name brings that guest back, with the new PIN.
export mutation add(
  user: User,
  edit db: State,
  edit tx: Tx,
  mixer_id: Text,
  name: UserName,
  pin: Pin,
) {
  viewer = access.organizer(db, user, mixer_id).while_running()
  name_key = unicode.name_key(name)
  if access.players(db, viewer)
      .any((id, _) => unicode.name_key(db.player_name(mixer_id, id)) == name_key) {
    fail calls.invalid("There's already a player with that name.", field: "name")
  }

  roster.check_has_room(db, mixer_id)
  id = guest_named(db, mixer_id, name_key) else tx.new_id()
  saved = db.guests.get((mixer_id, id))?.with_new_pin() else Guest { name: unicode.trim(name) }
  db.guests.put((mixer_id, id), saved)
  db.pins.put((mixer_id, id), Private(id, guest.hash(id, pin)))
  db.players.put((mixer_id, id), :present)
}

fn guest_named(db: State, mixer_id: Str, name_key: Str) -> Text? {
  for row in db.guests.all().under(mixer_id) {
    if unicode.name_key(row.value().name) == name_key { return row.key().1 }
  }

  none
}
