// Hosting a mixer, and finding one's own.
import calls { Edit }
import server/backend { After, Tx, User }
import server/private_rows { Private }
import ./access { Viewer }
import ./account
import ./join_code
import ./mixer { Attendance, Court, Details, Mixer, max_hosted }
import ./state { State }

// A mixer as one of its people sees it.
pub data Overview {
  key id: Text,
  details: Details,
  code: Text,
  courts: List<Court>,
  organizer: Text,
  is_finished: Bool,
  is_organizer: Bool,
  my_id: Text,
  my_attendance: Attendance?,  // This is none for an organizer who isn't playing.
}

fn overview(db: State, viewer: Viewer) -> Overview {
  claim result.id == viewer.mixer_id

  Overview {
    id: viewer.mixer_id,
    details: viewer.mixer.details,
    code: viewer.mixer.code,
    courts: viewer.mixer.courts,
    organizer: account.name_of(db, viewer.mixer.organizer_id),
    is_finished: viewer.mixer.is_finished,
    is_organizer: viewer.is_organizer(),
    my_id: viewer.player_id,
    my_attendance: access.players(db, viewer).get(viewer.player_id),
  }
}

// The latest day comes first.
export query mine(user: User, db: State) -> List<Overview> {
  claim if succeeds {
    every shown in result { access.belongs(db, user.id, shown.id) }
  }

  overviews = access.memberships(db, user).map(viewer => overview(db, viewer))
  overviews.sorted_by(it => it.details.day).reversed()
}

export query one(user: User, db: State, mixer_id: Text) -> Overview {
  overview(db, access.viewer(db, user, mixer_id))
}

pub type CourtCount = Int where 1 <= it <= 24, "Choose a number from 1 to 24."

// A transaction can't make a random code, so Hosting's `save` is the transaction. It returns the
// new mixer's id.
export mutation host(
  _user: User,
  details: Details,
  court_count: CourtCount,
) -> After<Hosting, Text> {
  courts = List.filled_by(court_count, i => Court { name: "Court {i + 1}" })
  After(Hosting { details, courts, code: join_code.random() })
}

data Hosting { details: Details, courts: List<Court>, code: Text }

Hosting is backend.Change {
  fn save(self, user: User, edit db: State, edit tx: Tx) -> Text {
    if db.mixers.count_by(it => it.organizer, user.id) >= max_hosted {
      fail calls.invalid("An account can host up to {max_hosted.with_commas()} mixers.")
    }

    id = tx.new_id()
    hosted = Mixer { organizer_id: user.id, code: @code, details: @details, courts: @courts }
    db.mixers.insert(id, Private(id, hosted))
    id
  }
}

export mutation update(
  user: User,
  edit db: State,
  mixer_id: Text,
  change: Edit<Details>,
) -> Details {
  var saved = access.organizer(db, user, mixer_id).while_running().mixer
  saved.details = change.over(saved.details)
  db.put_mixer(mixer_id, saved)
  saved.details
}

export mutation set_finished(user: User, edit db: State, mixer_id: Text, is_finished: Bool) {
  // The store's rule would hold if nobody could finish, so this says exactly when they can.
  claim succeeds
    == (old db.mixer_row(mixer_id) is some(found)
      and found.organizer_id == user.id
      and (found.is_finished or not is_finished or old db.nothing_waits(mixer_id)))

  viewer = access.organizer(db, user, mixer_id)
  if is_finished and not viewer.mixer.is_finished and db.has_waiting_report(mixer_id) {
    fail calls.invalid("The mixer can't finish while a score is waiting to be confirmed.")
  }

  db.put_mixer(mixer_id, Mixer { ..viewer.mixer, is_finished })
}

export mutation delete(user: User, edit db: State, mixer_id: Text) {
  _ = access.organizer(db, user, mixer_id).while_running()
  if db.rounds.count_under(mixer_id) > 0 {
    fail calls.invalid("Play has begun, so this mixer can't be deleted. Finish it instead.")
  }

  db.mixers.remove(mixer_id)
  db.requests.remove(mixer_id)
  _ = db.players.remove_range(:under(mixer_id))
  _ = db.codes_given.remove_range(:under(mixer_id))
  _ = db.guests.remove_range(:under(mixer_id))
  _ = db.pins.remove_range(:under(mixer_id))
  _ = db.takeovers.remove_range(:under(mixer_id))
}

// The old code stops working, and those who have joined stay.
export mutation replace_code(_user: User, mixer_id: Text) -> After<NewCode, ()> {
  After(NewCode { mixer_id, code: join_code.random() })
}

pub data NewCode { mixer_id: Text, code: Text }

pub NewCode is backend.Change {
  fn save(self, user: User, edit db: State, edit _tx: Tx) {
    viewer = access.organizer(db, user, @mixer_id)
    db.put_mixer(@mixer_id, Mixer { ..viewer.mixer, code: @code })
  }
}
