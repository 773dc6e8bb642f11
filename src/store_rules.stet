// The tests behind `State.rules`. Each is given the State before and after a change, and says
// whether the change kept one rule.
import server/private_rows { Private }
import ./mixer { Mixer }
import ./state { State }

pub fn names_are_own(before: State, after: State, user_id: Str) -> Bool {
  after.names.all_changes(before.names, (id, _, _) => id == user_id)
}

pub fn organizer_edits_mixers(before: State, after: State, user_id: Str) -> Bool {
  after.mixers.all_changes(before.mixers, (id, old_row, new_row) => {
    (old_row is none or organizes(before, id, user_id))
      and (new_row is none or organizes(after, id, user_id))
  })
}

pub fn players_speak_for_themselves(before: State, after: State, user_id: Str) -> Bool {
  after.players.all_changes(before.players, ((mixer_id, player_id), old_row, _) => {
    player_id == user_id or (old_row is not none and organizes(before, mixer_id, user_id))
  })
}

fn organizes(db: State, mixer_id: Str, user_id: Str) -> Bool {
  saved_mixer(db, mixer_id) is some(found) and found.organizer_id == user_id
}

fn saved_mixer(db: State, id: Str) -> Mixer? {
  stored = try db.mixers.get(id)
  stored.read(private_rows.read_as(id))
}
