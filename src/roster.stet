// Joining a mixer, and saying whether one is ready to play.
import calls
import fields
import server/backend { After, Request, Tx, User }
import server/private_rows { Private }
import ../share/limits { max_players }
import ./access { Invitation, Viewer }
import ./guest { Guest, Takeover }
import ./join_code
import ./mixer { Attendance }
import ./state { database, State }

pub data Player {
  key id: Text,
  name: Text,
  attendance: Attendance,
  is_me: Bool,
  is_guest: Bool,
  former_name: Text?,  // This is the name of the guest whom they took over.
  former_id: Text?,    // This is the id that they had until then. Only the organizer is sent it.
  is_pin_locked: Bool,
  pin_changes: Int,
  may_mark: Bool,
  may_remove: Bool,
  may_set_pin: Bool,
}

pub Player is fields.Fields

// Whether the viewer may take over a guest. It's `too_late` if only being in a round stops them.
pub type TakeoverOffer = open | too_late | closed

pub data Roster { players: List<Player>, takeover_offer: TakeoverOffer }

export query list(user: User, db: State, mixer_id: Text) -> Roster {
  viewer = access.viewer(db, user, mixer_id)
  players =
    access.players(db, viewer).map((id, attendance) => shown_player(db, viewer, id, attendance))

  // With no guest there's nobody to take over, which saves looking through every round.
  if not players.any(it => it.is_guest) { return Roster { players, takeover_offer: :closed } }
  takeover_offer: TakeoverOffer = match access.takeover_obstacle(db, viewer) {
    none => :open
    some(:drawn) => :too_late
    some(_) => :closed
  }

  Roster { players, takeover_offer }
}

fn shown_player(db: State, viewer: Viewer, id: Str, attendance: Attendance) -> Player {
  status = db.guest_status(viewer.mixer_id, id)
  as_guest: Guest? = if status is :current(found) { found } else { none }
  takeover: Takeover? = if status is :taken_over(found) { found } else { none }
  Player {
    id,
    name: db.player_name(viewer.mixer_id, id),
    attendance,
    is_me: id == viewer.player_id,
    is_guest: as_guest is not none,
    former_name: takeover?.guest_name,
    former_id: if viewer.is_organizer() { takeover?.user_id } else { none },
    is_pin_locked: as_guest?.is_locked() else false,
    pin_changes: as_guest?.pin_changes else 0,
    may_mark: viewer.speaks_for(id) and not viewer.mixer.is_finished,
    may_remove: viewer.speaks_for(id),
    may_set_pin: as_guest is not none and viewer.is_organizer(),
  }
}

export query invitation(user: User, request: Request, code: Text) -> Invitation {
  attempt = join_code.attempt(user, code)
  database.read(request, db => access.invitation(db, user, attempt))
}

// Someone who has already joined stays as they are. It returns the mixer's id.
export mutation join(user: User, code: Text, attendance: Attendance) -> After<Joining, Text> {
  After(Joining { attempt: join_code.attempt(user, code), attendance })
}

data Joining { attempt: join_code.Attempt, attendance: Attendance }

Joining is backend.Change {
  fn save(self, user: User, edit db: State, edit _tx: Tx) -> Text {
    found = access.invitation(db, user, @attempt)
    if found.has_joined { return found.mixer_id }
    if found.is_finished { fail calls.invalid(access.has_finished) }
    check_has_room(db, found.mixer_id)
    id = db.player_id_of(found.mixer_id, user.id)
    db.players.put((found.mixer_id, id), @attendance)
    db.codes_given.put((found.mixer_id, id), Private(id, join_code.plain(@attempt.code)))
    found.mixer_id
  }
}

pub fn check_has_room(db: State, mixer_id: Str) {
  if db.players.count_under(mixer_id) >= max_players {
    fail calls.invalid("This mixer is full, with {max_players} players.")
  }
}

// This takes effect at the next draw, so someone who is on a court stays there.
export mutation mark(
  user: User,
  edit db: State,
  mixer_id: Text,
  player_id: Text,
  attendance: Attendance,
) {
  key = access.player_to_change(db, access.viewer(db, user, mixer_id).while_running(), player_id)
  db.players.put(key, attendance)
}

pub type PlayerKind = account | guest

// The games that they've played stay, since those are their partners' and opponents' too. An
// account that takes over a guest gets their id, so the caller also says which they agreed to.
export mutation remove(
  user: User,
  edit db: State,
  mixer_id: Text,
  player_id: Text,
  agreed_to: PlayerKind,
) {
  // Agreeing to remove a guest never removes an account.
  claim if agreed_to is :guest {
    every key, _ in old db.players.contents() {
      db.players.has(key) or (old db.guests.row(key) is some(found) and found.taken_over_by is none)
    }
  }

  // Nothing else stops the organizer from removing a player.
  claim if old db.mixer_row(mixer_id)?.organizer_id == user.id
      and old db.players.has((mixer_id, player_id))
      and (agreed_to is :account or old db.is_guest(mixer_id, player_id)) {
    succeeds and not db.players.has((mixer_id, player_id))
  }

  key = access.player_to_change(db, access.viewer(db, user, mixer_id), player_id)
  if agreed_to is :guest {
    match db.guest_status(mixer_id, player_id) {
      :current(_) | :removed(_) => {}
      :never_a_guest => fail calls.invalid("That player isn't a guest.")
      :taken_over(takeover) => fail calls.invalid("{takeover.news()}, so nobody was removed.")
    }
  }

  db.players.remove(key)
  db.codes_given.remove(key)
  if db.requests.get(mixer_id) is some(found) and found.team.has(player_id) {
    db.requests.remove(mixer_id)
  }
}
