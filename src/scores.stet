// Reporting and confirming scores. scoring.stet says who may.
import calls { Seen }
import server/backend { User }
import ./access { Viewer }
import ./round { Game, GameId }
import ./schedule { Status }
import ./scoring { Outcome, Score }
import ./state { State }

// The game with that id, if the user belongs to its mixer and that hasn't finished.
pub spec fn game_to_score(db: State, user_id: Str, id: GameId) -> Game? {
  found = try db.mixer_row(id.mixer_id)
  if found.is_finished or not access.belongs(db, user_id, id.mixer_id) { return none }
  drawn = try db.rounds.row((id.mixer_id, id.round_id))
  drawn.games.get(id.position)
}

// `replacing` is the score that the player was shown, if there was one. Nobody overwrites a report
// that they haven't seen.
export mutation report(user: User, edit db: State, id: GameId, replacing: Score?, score: Score) {
  spec was = old db.outcome_of(id)
  spec player_id = old db.player_id_of(id.mixer_id, user.id)
  claim succeeds
    == (old game_to_score(db, user.id, id) is some(game)
      and scoring.may_report(game, was, player_id, score)
      and has_seen(was, replacing, score))
  claim if succeeds and old game_to_score(db, user.id, id) is some(game) {
    scoring.follows_report(game, was, player_id, none, score, db.outcome_of(id))
  }

  claim db.outcomes.differs_only_at(old db.outcomes, id.key())

  viewer = access.viewer(db, user, id.mixer_id).while_running()
  game = access.game(db, viewer, id)
  db.put_outcome(
    id,
    after_report(game, db.outcome_of(id), viewer.player_id, none, replacing, score),
  )
}

pub spec fn has_seen(was: Outcome, replacing: Score?, score: Score) -> Bool {
  was is not :reported(earlier) | :correcting(_, some(earlier))
    or earlier.score == score
    or replacing == earlier.score
}

pub fn after_report(
  game: Game,
  outcome: Outcome,
  player_id: Str,
  phone: Text?,
  replacing: Score?,
  score: Score,
) -> Outcome {
  next = scoring.report(game, outcome, player_id, phone, score) catch refusal {
    fail calls.invalid(refusal.message)
  }

  if outcome.waiting_report() is some(latest)
      and latest.score != score
      and replacing != latest.score {
    fail calls.invalid("Someone has just reported a different score. Check theirs first.")
  }

  next
}

// `seen` is the score that the player was shown, so they can't confirm another that has replaced
// it.
export mutation confirm(user: User, edit db: State, id: GameId, seen: Seen<Score>) {
  spec was = old db.outcome_of(id)
  spec player_id = old db.player_id_of(id.mixer_id, user.id)
  claim succeeds
    == (old game_to_score(db, user.id, id) is some(game)
      and scoring.score_to_confirm(game, was, player_id) == seen.value)
  claim if succeeds {
    scoring.follows_confirmation(was, player_id, none, db.outcome_of(id))
  }

  claim db.outcomes.differs_only_at(old db.outcomes, id.key())

  viewer = access.viewer(db, user, id.mixer_id).while_running()
  game = access.game(db, viewer, id)
  db.put_outcome(id, after_confirmation(game, db.outcome_of(id), viewer.player_id, none, seen))
}

pub fn after_confirmation(
  game: Game,
  outcome: Outcome,
  player_id: Str,
  phone: Text?,
  seen: Seen<Score>,
) -> Outcome {
  next = scoring.confirm(game, outcome, player_id, phone) catch refusal {
    fail calls.invalid(refusal.message)
  }

  if next.agreement() is some(agreed) { seen.check_unchanged(agreed.report.score) }
  next
}

// This is for a game that can't be finished. It then counts for nobody, but keeps any report.
export mutation call_off(user: User, edit db: State, id: GameId, seen: Seen<Status>) {
  claim db.outcomes.differs_only_at(old db.outcomes, id.key())

  viewer = access.organizer(db, user, id.mixer_id).while_running()
  outcome = outcome_as_seen(db, viewer, id, seen)
  if outcome.agreement() is not none {
    fail calls.invalid("That game has a confirmed score, so it can't be called off.")
  }

  // Calling it off again mustn't give it a new chance to be reopened.
  if outcome.is_called_off() { return }
  db.put_outcome(id, :called_off(access.draws_made(db, viewer), outcome.waiting_report()))
}

// The organizer can't set a score or clear one. A confirmed score stands until the game's players
// have reported and confirmed another.
export mutation reopen(user: User, edit db: State, id: GameId, seen: Seen<Status>) {
  claim db.outcomes.differs_only_at(old db.outcomes, id.key())

  viewer = access.organizer(db, user, id.mixer_id).while_running()
  outcome = outcome_as_seen(db, viewer, id, seen)
  if outcome.is_open() { fail calls.invalid("That game is already open.") }
  round_number = db.round_number(id.mixer_id, id.round_id)
  if outcome.is_off_for_good(round_number, access.draws_made(db, viewer)) {
    fail calls.invalid(
      "There's been a draw since that game was called off, so it can't be reopened."
    )
  }

  match outcome {
    :confirmed(standing) => db.put_outcome(id, :correcting(standing, none))
    :called_off(_, some(kept)) => db.put_outcome(id, :reported(kept))
    else => db.outcomes.remove(id.key())
  }
}

// This drops any new report, and leaves the game as it was before it was reopened.
export mutation cancel_correction(user: User, edit db: State, id: GameId, seen: Seen<Status>) {
  claim db.outcomes.differs_only_at(old db.outcomes, id.key())

  viewer = access.organizer(db, user, id.mixer_id).while_running()
  outcome = outcome_as_seen(db, viewer, id, seen)
  :correcting(standing, _) = outcome else fail calls.invalid("That game isn't open for correction.")
  db.put_outcome(id, :confirmed(standing))
}

fn outcome_as_seen(db: State, viewer: Viewer, id: GameId, seen: Seen<Status>) -> Outcome {
  require id.mixer_id == viewer.mixer_id

  _ = access.game(db, viewer, id)
  outcome = db.outcome_of(id)
  seen.check_unchanged(schedule.status(db, id.mixer_id, outcome))
  outcome
}
