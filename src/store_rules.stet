// The tests behind `State.rules`. Each is given the State before and after a change, and says
// whether the change kept one rule.
import server/private_rows { Private }
import ./mixer { Mixer }
import ./round { Game }
import ./seating
import ./state { State }

pub fn names_are_own(before: State, after: State, user_id: Str) -> Bool {
  after.names.all_changes(before.names, (id, _, _) => id == user_id)
}

pub fn organizer_edits_mixers(before: State, after: State, user_id: Str) -> Bool {
  after.mixers.all_changes(before.mixers, (id, old_row, new_row) => {
    (old_row is none or organizes(before, id, user_id))
      and (new_row is none or organizes(after, id, user_id))
  })
}

pub fn players_speak_for_themselves(before: State, after: State, user_id: Str) -> Bool {
  after.players.all_changes(before.players, ((mixer_id, player_id), old_row, _) => {
    player_id == user_id or (old_row is not none and organizes(before, mixer_id, user_id))
  })
}

// ## Rounds

pub fn organizer_draws_rounds(before: State, after: State, user_id: Str) -> Bool {
  after.rounds.all_changes(before.rounds, ((mixer_id, _), old_row, new_row) => {
    organizes(before, mixer_id, user_id) and (old_row is none or new_row is none)
  })
}

pub fn nobody_is_seated_twice(before: State, after: State) -> Bool {
  after.rounds.all_changes(before.rounds, (_, _, new_row) => {
    drawn = new_row else return true
    seating.seats_nobody_twice(drawn)
  })
}

pub fn least_played_are_seated(before: State, after: State) -> Bool {
  after.rounds.all_changes(before.rounds, ((mixer_id, _), _, new_row) => {
    drawn = new_row else return true
    seating.seats_least_played(drawn, games_played(before, mixer_id))
  })
}

pub fn courts_are_filled(before: State, after: State) -> Bool {
  after.rounds.all_changes(before.rounds, ((mixer_id, _), _, new_row) => {
    drawn = new_row else return true
    found = saved_mixer(before, mixer_id) else return false
    played = games_played(before, mixer_id)
    seating.seats_only_present(drawn, played)
      and seating.fills_courts(drawn, played, found.open_courts())
  })
}

pub fn partners_change(before: State, after: State) -> Bool {
  after.rounds.all_changes(before.rounds, ((mixer_id, _), _, new_row) => {
    drawn = new_row else return true
    earlier = before.rounds_of(mixer_id)
    last_teams = earlier.last()?.drawn.teams() else return true
    drawn.teams()
      .all(team => not last_teams.any(last => last.has(team.first) and last.has(team.second)))
  })
}

// Each present player's number of games. The draw has a count of its own, which this checks.
fn games_played(db: State, mixer_id: Str) -> Map<Text, Int> {
  var played = Map.of(db.present_at(mixer_id), id => (id, 0))
  for saved in db.rounds_of(mixer_id) {
    for seat, id in saved.drawn.seated() {
      if saved.outcomes[seat / 4] is :called_off { continue }
      if edit played.get(id) is some(games) { games += 1 }
    }
  }

  played
}

// ## Scores

pub fn players_report(before: State, after: State, user_id: Str) -> Bool {
  after.outcomes.all_changes(before.outcomes, (key, _, new_row) => {
    some(:reported(report)) = new_row else return true
    report.reporter == user_id and game_at(before, key) is some(game) and game.has(user_id)
  })
}

// What's confirmed is just what had been reported, and the caller is across the net from whoever
// reported it.
pub fn opponents_confirm(before: State, after: State, user_id: Str) -> Bool {
  after.outcomes.all_changes(before.outcomes, (key, old_row, new_row) => {
    some(:confirmed(report, confirmer)) = new_row else return true
    some(:reported(earlier)) = old_row else return false
    game = game_at(before, key) else return false
    report == earlier and confirmer == user_id and game.opposes(report.reporter, confirmer)
  })
}

pub fn organizer_overrules(before: State, after: State, user_id: Str) -> Bool {
  after.outcomes.all_changes(before.outcomes, ((mixer_id, _, _), old_row, new_row) => {
    was_settled = old_row is some(:confirmed(_, _)) | some(:called_off)
    has_score = new_row is some(:reported(_)) | some(:confirmed(_, _))
    (has_score and not was_settled) or organizes(before, mixer_id, user_id)
  })
}

pub fn scored_rounds_stay(before: State, after: State) -> Bool {
  after.rounds.all_changes(before.rounds, (key, _, new_row) => {
    new_row is not none
      or before.outcomes.all().under(key).values().all(outcome => outcome is :in_play | :called_off)
  })
}

// ## Finishing

pub fn finished_results_stand(before: State, after: State) -> Bool {
  after.rounds.all_changes(before.rounds, (key, _, _) => not is_finished(before, key.0))
    and after.outcomes.all_changes(before.outcomes, (key, _, _) => not is_finished(before, key.0))
    and after.mixers.all_changes(before.mixers, (id, _, _) => {
      not is_finished(before, id) or minimum_games(before, id) == minimum_games(after, id)
    })
}

fn is_finished(db: State, mixer_id: Str) -> Bool {
  saved_mixer(db, mixer_id) is some(found) and found.is_finished
}

fn minimum_games(db: State, mixer_id: Str) -> Int? {
  saved_mixer(db, mixer_id)?.details.minimum_games
}

// ## Helpers

fn game_at(db: State, key: (Text, Text, Int)) -> Game? {
  (mixer_id, round_id, position) = key
  drawn = try db.rounds.get((mixer_id, round_id))
  drawn.games.get(position)
}

fn organizes(db: State, mixer_id: Str, user_id: Str) -> Bool {
  saved_mixer(db, mixer_id) is some(found) and found.organizer_id == user_id
}

fn saved_mixer(db: State, id: Str) -> Mixer? {
  stored = try db.mixers.get(id)
  stored.read(private_rows.read_as(id))
}
