// Asking for two players to have a game together.
import calls { Seen }
import server/backend { User }
import ./access { Viewer }
import ./round { Team, TeamRequest }
import ./schedule { Person }
import ./state { State }

pub data ShownRequest { first: Person, second: Person }

export query waiting(user: User, db: State, mixer_id: Text) -> ShownRequest? {
  shown(db, access.viewer(db, user, mixer_id))
}

fn shown(db: State, viewer: Viewer) -> ShownRequest? {
  team = try db.requested_team(viewer.mixer_id)
  ShownRequest {
    first: schedule.person(db, viewer, team.first),
    second: schedule.person(db, viewer, team.second),
  }
}

// This replaces any earlier request.
export mutation ask(user: User, edit db: State, mixer_id: Text, first: Text, second: Text) {
  claim succeeds == old may_ask(db, user.id, mixer_id, first, second)
  claim if succeeds { db.requested_team(mixer_id) == Team { first, second } }
  claim changes_only_request(old db, db, mixer_id)

  viewer = access.organizer(db, user, mixer_id).while_running()
  for id in [first, second] { _ = access.player_to_change(db, viewer, id) }
  if first == second { fail calls.invalid("Choose two different players.") }
  db.requests.put(mixer_id, TeamRequest { team: Team { first, second } })
}

export mutation withdraw(user: User, edit db: State, mixer_id: Text, seen: Seen<ShownRequest>) {
  claim if succeeds { not db.requests.has(mixer_id) }
  claim changes_only_request(old db, db, mixer_id)

  current = shown(db, access.organizer(db, user, mixer_id))
    else fail calls.invalid("That request isn't waiting any more.")
  seen.check_unchanged(current)
  db.requests.remove(mixer_id)
}

// A player who takes over a guest goes on under the guest's id.
pub fn follow_takeover(edit db: State, mixer_id: Str, user_id: Str, guest_id: Str) {
  found = db.requests.get(mixer_id) else return
  var team = found.team
  if not team.has(user_id) { return }
  if team.has(guest_id) {
    db.requests.remove(mixer_id)
    return
  }

  if team.first == user_id { team.first = guest_id } else { team.second = guest_id }
  db.requests.put(mixer_id, TeamRequest { ..found, team })
}

// ## What the claims mean

spec fn may_ask(db: State, user_id: Str, mixer_id: Str, first: Str, second: Str) -> Bool {
  db.mixer_row(mixer_id) is some(found)
    and found.organizer_id == user_id
    and not found.is_finished
    and first != second
    and db.players.has((mixer_id, first))
    and db.players.has((mixer_id, second))
}

spec fn changes_only_request(before: State, after: State, mixer_id: Text) -> Bool {
  identical(after, State { ..before, requests: after.requests })
    and after.requests.differs_only_at(before.requests, mixer_id)
}
