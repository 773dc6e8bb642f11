// Hosting a mixer, and finding one's own.
import server/backend { Tx, User }
import server/private_rows { Private }
import ./access { Viewer }
import ./account
import ./mixer { Details, Mixer }
import ./state { State }

// A mixer as one of its people sees it.
pub data Overview { key id: Text, details: Details, organizer: Text, is_organizer: Bool }

fn overview(db: State, viewer: Viewer) -> Overview {
  Overview {
    id: viewer.mixer_id,
    details: viewer.mixer.details,
    organizer: account.name_of(db, viewer.mixer.organizer_id),
    is_organizer: viewer.is_organizer(),
  }
}

// The latest day comes first.
export query mine(user: User, db: State) -> List<Overview> {
  overviews = access.memberships(db, user).map(viewer => overview(db, viewer))
  overviews.sorted_by(it => it.details.day).reversed()
}

export mutation host(user: User, edit db: State, edit tx: Tx, details: Details) -> Text {
  id = tx.new_id()
  db.mixers.insert(id, Private(id, Mixer { organizer_id: user.id, details }))
  id
}
