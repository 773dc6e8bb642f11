// Hosting a mixer, and finding one's own.
import server/backend { After, Tx, User }
import server/private_rows { Private }
import ./access { Viewer }
import ./account
import ./join_code
import ./mixer { Attendance, Details, Mixer }
import ./state { State }

// A mixer as one of its people sees it.
pub data Overview {
  key id: Text,
  details: Details,
  code: Text,
  organizer: Text,
  is_organizer: Bool,
  my_id: Text,
  my_attendance: Attendance?,  // This is none for an organizer who isn't playing.
}

fn overview(db: State, viewer: Viewer) -> Overview {
  Overview {
    id: viewer.mixer_id,
    details: viewer.mixer.details,
    code: viewer.mixer.code,
    organizer: account.name_of(db, viewer.mixer.organizer_id),
    is_organizer: viewer.is_organizer(),
    my_id: viewer.id,
    my_attendance: access.players(db, viewer).get(viewer.id),
  }
}

// The latest day comes first.
export query mine(user: User, db: State) -> List<Overview> {
  overviews = access.memberships(db, user).map(viewer => overview(db, viewer))
  overviews.sorted_by(it => it.details.day).reversed()
}

export query one(user: User, db: State, mixer_id: Text) -> Overview {
  overview(db, access.viewer(db, user, mixer_id))
}

// A transaction can't make a random code, so Hosting's `save` is the transaction. It returns the
// new mixer's id.
export mutation host(_user: User, details: Details) -> After<Hosting, Text> {
  After(Hosting { details, code: join_code.random() })
}

data Hosting { details: Details, code: Text }

Hosting is backend.Change {
  fn save(self, user: User, edit db: State, edit tx: Tx) -> Text {
    id = tx.new_id()
    hosted = Mixer { organizer_id: user.id, code: @code, details: @details }
    db.mixers.insert(id, Private(id, hosted))
    id
  }
}

// The old code stops working, and those who have joined stay.
export mutation replace_code(_user: User, mixer_id: Text) -> After<NewCode, ()> {
  After(NewCode { mixer_id, code: join_code.random() })
}

data NewCode { mixer_id: Text, code: Text }

NewCode is backend.Change {
  fn save(self, user: User, edit db: State, edit _tx: Tx) {
    viewer = access.organizer(db, user, @mixer_id)
    db.put_mixer(@mixer_id, Mixer { ..viewer.mixer, code: @code })
  }
}
