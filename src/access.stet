// Who may see and do what. A query or a mutation about a mixer first asks here for a Viewer, which
// refuses anyone who doesn't belong. It may then read that mixer's other tables for itself.
import calls
import server/backend { User }
import server/private_rows
import ../share/refusals
import ./account
import ./guest { Guest, Takeover }
import ./history { SavedRound }
import ./join_code { Attempt }
import ./mixer { Attendance, Details, Mixer }
import ./round { Game, GameId }
import ./scoring { Refusal }
import ./state { State }

// Someone who belongs to a mixer. Only this module can make one, so a query can't skip the check
// and still read the mixer's own row. It could read its players, rounds and scores, which
// privacy.tests looks for.
pub check Viewer {
  pub readonly id: Text,
  pub readonly player_id: Text,
  pub readonly mixer_id: Text,
  pub readonly mixer: Mixer,
}

// A stranger can't tell a mixer that they aren't in from one that doesn't exist.
const no_such_mixer = "That mixer doesn't exist, or you aren't in it."

// Whether the user is a mixer's organizer or one of its players.
pub spec fn belongs(db: State, user_id: Str, mixer_id: Str) -> Bool {
  db.mixer_row(mixer_id) is some(found)
    and (found.organizer_id == user_id
      or db.players.has((mixer_id, db.takeovers.row((mixer_id, user_id)) else user_id)))
}

pub fn viewer(db: State, user: User, mixer_id: Str) -> Viewer {
  claim succeeds == belongs(db, user.id, mixer_id)
  claim if succeeds {
    result.id == user.id
      and result.player_id == db.player_id_of(mixer_id, user.id)
      and result.mixer_id == mixer_id
      and db.mixer_row(mixer_id) == result.mixer
  }

  stored = db.mixers.get(mixer_id) else fail calls.not_found(no_such_mixer)
  found = stored.read(private_rows.read_as(mixer_id)) else panic("a mixer owns its own row")
  if found.organizer_id != user.id and not db.has_joined(mixer_id, user.id) {
    fail calls.not_found(no_such_mixer)
  }

  Viewer { id: user.id, player_id: db.player_id_of(mixer_id, user.id), mixer_id, mixer: found }
}

pub fn Viewer.is_organizer(self) -> Bool { @mixer.organizer_id == @id }

pub fn organizer(db: State, user: User, mixer_id: Str) -> Viewer {
  found = viewer(db, user, mixer_id)
  if not found.is_organizer() { fail calls.forbidden("Only the organizer can do that.") }
  found
}

pub fn Viewer.while_running(take self) -> Viewer {
  if @mixer.is_finished { fail calls.invalid(has_finished) }
  self
}

pub const has_finished = "This mixer has finished. Only its organizer can reopen it."

// Returns a Viewer for each mixer that the user belongs to.
pub fn memberships(db: State, user: User) -> List<Viewer> {
  claim if succeeds {
    every found in result { belongs(db, user.id, found.mixer_id) }
  }

  var ids = db.players.all_with_key(it => it.user, user.id).keys().map(key => key.0)
  for (id, _) in db.takeovers.all_with_key(it => it.user, user.id).keys() {
    if db.has_joined(id, user.id) { ids.push(id) }
  }

  for id in db.mixers.all_with_key(it => it.organizer, user.id).keys() {
    if not db.has_joined(id, user.id) { ids.push(id) }
  }

  ids.sorted().map(id => viewer(db, user, id))
}

// ## Joining

// All that a mixer's code shows to someone who isn't in it.
pub data Invitation {
  mixer_id: Text,
  details: Details,
  organizer: Text,
  has_joined: Bool,
  is_finished: Bool,
}

pub fn invitation(db: State, user: User, attempt: Attempt) -> Invitation {
  claim if succeeds {
    db.mixer_row(result.mixer_id) is some(invited_to)
      and join_code.plain(invited_to.code) == join_code.plain(attempt.code)
  }

  (mixer_id, stored) = db.mixers.find(it => it.code, join_code.plain(attempt.code))
    else fail calls.not_found("No mixer has that code. Check it with your organizer.")
  found = stored.read(private_rows.read_as(mixer_id)) else panic("a mixer owns its own row")
  Invitation {
    mixer_id,
    details: found.details,
    organizer: account.name_of(db, found.organizer_id),
    is_finished: found.is_finished,
    has_joined: db.has_joined(mixer_id, user.id),
  }
}

// ## Players

// Everyone who has joined, by player id.
pub fn players(db: State, viewer: Viewer) -> Map<Text, Attendance> {
  db.players_of(viewer.mixer_id)
}

pub fn present(db: State, viewer: Viewer) -> List<Text> { db.present_at(viewer.mixer_id) }

pub fn Viewer.speaks_for(self, player_id: Str) -> Bool {
  player_id == @player_id or @is_organizer()
}

// Returns the key of a player whom the viewer may mark, remove or name in a request.
pub fn player_to_change(db: State, viewer: Viewer, player_id: Str) -> (Text, Text) {
  if not viewer.speaks_for(player_id) {
    fail calls.forbidden("Only the organizer can do that for another player.")
  }

  key: (Text, Text) = (viewer.mixer_id, player_id)
  if db.players.has(key) { return key }
  if not db.has_joined(viewer.mixer_id, player_id) {
    fail calls.not_found("That player isn't in this mixer any more.")
  }

  // They now play under a guest's id. Only the organizer speaks for their old one.
  guest_id = db.player_id_of(viewer.mixer_id, player_id)
  :taken_over(Takeover { guest_name, user_name, .. }) =
    db.guest_status(viewer.mixer_id, guest_id) else panic("a takeover keeps its guest's row")
  fail calls.invalid(
    "{user_name} has taken over {guest_name}, so nothing was changed. You can try again."
  )
}

// ## Guests

pub fn current_guest(db: State, viewer: Viewer, guest_id: Str) -> Guest {
  status = db.guest_status(viewer.mixer_id, guest_id)
  if status is :current(found) { return found }

  // Only the organizer is told more, and only of someone who is still a player.
  if not viewer.is_organizer() or not db.has_joined(viewer.mixer_id, guest_id) {
    fail calls.not_found("That guest isn't in this mixer any more.")
  }

  :taken_over(takeover) = status else fail calls.not_found("That player isn't a guest.")
  fail calls.invalid("{takeover.news()}, so nothing was changed.")
}

pub fn removed_guest(db: State, viewer: Viewer, guest_id: Str) -> Guest {
  :removed(found) = db.guest_status(viewer.mixer_id, guest_id)
    else fail calls.not_found("That guest has already been brought back.")
  found
}

pub fn Viewer.faces(self, played: Game, player_id: Str) -> Bool {
  played.opposes(player_id, @player_id)
}

// Returns a game that a guest may score on the viewer's account, once they've given their PIN.
pub fn game_for_guest(db: State, viewer: Viewer, id: GameId, guest_id: Str) -> Game {
  require id.mixer_id == viewer.mixer_id

  found = game(db, viewer, id)
  name = current_guest(db, viewer, guest_id).name
  if not found.has(guest_id) { fail calls.invalid(Refusal.not_in_game.message) }
  if viewer.faces(found, guest_id) { fail calls.forbidden(refusals.opponents_phone(name)) }

  found
}

pub table TakeoverObstacle | message: Str {
  finished                 | has_finished
  taken_one                | "You've already taken over one of this mixer's guests."
  not_a_player             | "Join as a player before you take over a guest."
  drawn                    | refusals.too_late_to_take_over
}

// Returns what keeps the viewer from taking over a guest, if anything does. It's `drawn` only if
// nothing else would.
pub fn takeover_obstacle(db: State, viewer: Viewer) -> TakeoverObstacle? {
  key: (Text, Text) = (viewer.mixer_id, viewer.id)
  if viewer.mixer.is_finished { return :finished }
  if db.takeovers.has(key) { return :taken_one }
  if not db.players.has(key) { return :not_a_player }
  if db.has_drawn(viewer.mixer_id, viewer.id) { return :drawn }
  none
}

// ## Rounds

pub fn rounds(db: State, viewer: Viewer) -> List<SavedRound> { db.rounds_of(viewer.mixer_id) }

// This counts the draws that were taken back too.
pub fn draws_made(db: State, viewer: Viewer) -> Int {
  db.rounds.count_under(viewer.mixer_id) + viewer.mixer.rounds_taken_back
}

pub fn game(db: State, viewer: Viewer, id: GameId) -> Game {
  require id.mixer_id == viewer.mixer_id

  if db.rounds.get((id.mixer_id, id.round_id)) is some(drawn)
      and drawn.games.get(id.position) is some(found) {
    return found
  }

  fail calls.not_found("That game isn't on the schedule any more. Its round may have been redrawn.")
}
