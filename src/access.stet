// Who may see and do what. Queries and mutations get their rows from these functions, and don't
// test the user themselves.
import calls
import server/backend { User }
import server/private_rows
import ./mixer { Mixer }
import ./state { State }

// Someone who belongs to a mixer. Only this module can make one, so a query can't skip the check.
pub check Viewer { pub readonly id: Text, pub readonly mixer_id: Text, pub readonly mixer: Mixer }

// A stranger can't tell a mixer that they aren't in from one that doesn't exist.
const no_such_mixer = "That mixer doesn't exist, or you aren't in it."

pub fn viewer(db: State, user: User, mixer_id: Str) -> Viewer {
  claim if succeeds { result.mixer.organizer_id == user.id }

  stored = db.mixers.get(mixer_id) else fail calls.not_found(no_such_mixer)
  found = stored.read(private_rows.read_as(mixer_id)) else panic("a mixer owns its own row")
  if found.organizer_id != user.id { fail calls.not_found(no_such_mixer) }
  Viewer { id: user.id, mixer_id, mixer: found }
}

pub fn Viewer.is_organizer(self) -> Bool { @mixer.organizer_id == @id }

// Returns a Viewer for each mixer that the user belongs to.
pub fn memberships(db: State, user: User) -> List<Viewer> {
  ids = db.mixers.all_with_key(it => it.organizer, user.id).keys()
  ids.map(id => viewer(db, user, id))
}
