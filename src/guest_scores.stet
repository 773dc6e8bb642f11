// A guest reports or confirms a score on a borrowed phone, with their PIN.
import calls { Seen }
import server/backend { User }
import ./access
import ./guest { Pin }
import ./pins { Refused, has_counted_try, opens, try_pin }
import ./round { Game, GameId }
import ./scores
import ./scoring { Score }
import ./state { State }

// This is `scores.report`, for a guest who has borrowed the user's phone.
export mutation report(
  user: User,
  edit db: State,
  id: GameId,
  guest_id: Text,
  replacing: Score?,
  score: Score,
  pin: Pin,
) -> Refused? {
  spec was = old db.outcome_of(id)
  spec is_right = old opens(db, id.mixer_id, guest_id, pin)
  claim succeeds == (old game_on_phone(db, user.id, id, guest_id) is not none)
  claim if succeeds and old game_on_phone(db, user.id, id, guest_id) is some(game) {
    if is_right
        and scoring.may_report(game, was, guest_id, score)
        and scores.has_seen(was, replacing, score) {
      result is none
        and scoring.follows_report(game, was, guest_id, user.id, score, db.outcome_of(id))
    } else {
      result is not none and db.outcome_of(id) == was
    }
  }

  claim if succeeds { has_counted_try(old db, db, id.mixer_id, guest_id, is_right) }
  claim db.outcomes.differs_only_at(old db.outcomes, id.key())

  game =
    access.game_for_guest(db, access.viewer(db, user, id.mixer_id).while_running(), id, guest_id)
  if try_pin(edit db, id.mixer_id, guest_id, pin) is some(refused) { return refused }
  next = scores.after_report(
    game,
    db.outcome_of(id),
    guest_id,
    user.id,
    replacing,
    score,
  ) catch refusal {
    return Refused { message: refusal.message }
  }

  db.put_outcome(id, next)
  none
}

export mutation confirm(
  user: User,
  edit db: State,
  id: GameId,
  guest_id: Text,
  seen: Seen<Score>,
  pin: Pin,
) -> Refused? {
  spec was = old db.outcome_of(id)
  spec is_right = old opens(db, id.mixer_id, guest_id, pin)
  claim succeeds == (old game_on_phone(db, user.id, id, guest_id) is not none)
  claim if succeeds and old game_on_phone(db, user.id, id, guest_id) is some(game) {
    if is_right and scoring.score_to_confirm(game, was, guest_id) == seen.value {
      result is none and scoring.follows_confirmation(was, guest_id, user.id, db.outcome_of(id))
    } else {
      result is not none and db.outcome_of(id) == was
    }
  }

  claim if succeeds { has_counted_try(old db, db, id.mixer_id, guest_id, is_right) }
  claim db.outcomes.differs_only_at(old db.outcomes, id.key())

  game =
    access.game_for_guest(db, access.viewer(db, user, id.mixer_id).while_running(), id, guest_id)
  if try_pin(edit db, id.mixer_id, guest_id, pin) is some(refused) { return refused }
  next = scores.after_confirmation(game, db.outcome_of(id), guest_id, user.id, seen) catch refusal {
    return Refused { message: refusal.message }
  }

  db.put_outcome(id, next)
  none
}

// ## What the claims mean

// The game with that id, if this guest is in it and the user may lend them a phone for it. That
// doesn't depend on any PIN.
spec fn game_on_phone(db: State, user_id: Str, id: GameId, guest_id: Str) -> Game? {
  game = try scores.game_to_score(db, user_id, id)
  lender = db.takeovers.row((id.mixer_id, user_id)) else user_id
  may_lend = db.is_current_guest(id.mixer_id, guest_id)
    and game.players().has(guest_id)
    and not game.opposes(guest_id, lender)
  if may_lend { game } else { none }
}
