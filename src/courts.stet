// The organizer's list of courts. A change takes effect at the next draw, and the games that have
// been drawn keep their courts' names.
import calls
import unicode
import server/backend { User }
import ../share/limits { max_courts }
import ./access
import ./mixer { Court, CourtName }
import ./state { State }

export mutation add(user: User, edit db: State, mixer_id: Text, name: CourtName) {
  var saved = access.organizer(db, user, mixer_id).while_running().mixer
  if saved.courts.any(court => unicode.name_key(court.name) == unicode.name_key(name)) {
    fail calls.invalid("There's already a court with that name.", field: "name")
  }

  if saved.courts.size >= max_courts {
    fail calls.invalid("A mixer can have up to {max_courts} courts.")
  }

  saved.courts.push(Court { name: unicode.trim(name) })
  db.put_mixer(mixer_id, saved)
}

export mutation set_open(user: User, edit db: State, mixer_id: Text, name: Text, is_open: Bool) {
  var saved = access.organizer(db, user, mixer_id).while_running().mixer
  position = saved.courts.find_where(court => court.name == name)
    else fail calls.not_found("That court has been removed.")
  saved.courts[position].is_open = is_open
  db.put_mixer(mixer_id, saved)
}

export mutation remove(user: User, edit db: State, mixer_id: Text, name: Text) {
  var saved = access.organizer(db, user, mixer_id).while_running().mixer
  saved.courts.retain(court => court.name != name)
  db.put_mixer(mixer_id, saved)
}
