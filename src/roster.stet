// Joining a mixer, and saying whether one is ready to play.
import calls
import server/backend { User }
import ./access { Invitation }
import ./mixer { Attendance, max_players }
import ./state { State }

export query invitation(user: User, db: State, code: Text) -> Invitation {
  access.invitation(db, user, code)
}

// Someone who has already joined stays as they are. It returns the mixer's id.
export mutation join(user: User, edit db: State, code: Text, attendance: Attendance) -> Text {
  found = access.invitation(db, user, code)
  if found.has_joined { return found.mixer_id }
  if db.players.count_under(found.mixer_id) >= max_players {
    fail calls.invalid("This mixer is full, with {max_players} players.")
  }

  db.players.put((found.mixer_id, user.id), attendance)
  found.mixer_id
}

// This takes effect at the next draw, so someone who is on a court stays there.
export mutation mark(
  user: User,
  edit db: State,
  mixer_id: Text,
  player_id: Text,
  attendance: Attendance,
) {
  key = access.player_to_change(db, access.viewer(db, user, mixer_id), player_id)
  db.players.put(key, attendance)
}
