// Reporting and confirming scores. scoring.stet says who may.
import calls
import server/backend { User }
import ./access
import ./round { GameId }
import ./scoring { Score }
import ./state { State }

// `replacing` is the score that the player was shown, if there was one. Nobody overwrites a report
// that they haven't seen.
export mutation report(user: User, edit db: State, id: GameId, replacing: Score?, score: Score) {
  game = access.game(db, access.viewer(db, user, id.mixer_id), id)
  outcome = db.outcome_of(id)
  next = scoring.report(game, outcome, user.id, score) catch refusal {
    fail calls.invalid(refusal.message)
  }

  if outcome.latest_report() is some(latest)
      and latest.score != score
      and replacing != latest.score {
    fail calls.invalid("Someone has just reported a different score. Check theirs first.")
  }

  db.outcomes.put(id.key(), next)
}

// `score` is the one that the player was shown, so they can't confirm another that has replaced it.
export mutation confirm(user: User, edit db: State, id: GameId, score: Score) {
  game = access.game(db, access.viewer(db, user, id.mixer_id), id)
  next = scoring.confirm(game, db.outcome_of(id), user.id) catch refusal {
    fail calls.invalid(refusal.message)
  }

  if next.latest_report()?.score != score {
    fail calls.invalid("The score has changed since you saw it. Check the new one.")
  }

  db.outcomes.put(id.key(), next)
}
