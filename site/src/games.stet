// What the views ask about a game, and how they put its score in words.
import ../../src/schedule { Current, Person, ShownGame, ShownReport, Status }
import ../../src/scoring { Score }

// The earlier rounds' unsettled games, and then all of the latest round's.
pub fn current_games(current: Current) -> List<ShownGame> {
  current.unsettled + (current.latest?.games else [])
}

// The score that's drawn on the court: the confirmed one if there is one, or else the reported one.
pub fn score_of(status: Status) -> Score? {
  match status {
    :reported(score, _) | :confirmed(score, _, _) | :correcting(score, _, _, _) => score
    :in_play | :called_off(_) => none
  }
}

pub fn waiting_report(status: Status) -> ShownReport? {
  match status {
    :reported(score, reporter) => ShownReport { score, reporter }
    :correcting(_, _, _, report) => report
    else => none
  }
}

pub fn waiting_score(status: Status) -> Score? { waiting_report(status)?.score }

// This is also one that was kept when its game was called off.
pub fn unconfirmed_report(status: Status) -> ShownReport? {
  if status is :called_off(kept) { kept } else { waiting_report(status) }
}

// ## In words

pub fn team_name(team: [Person]) -> Text { team.map(player => player.name).join(" & ") }

pub fn describe_report(game: ShownGame, report: ShownReport) -> Text {
  (home, away) = (report.score.home, report.score.away)
  winners = team_name(if home > away { game.home } else { game.away })
  "{report.reporter} reported that {winners} won {max(home, away)}–{min(home, away)}"
}

pub fn describe_loss(game: ShownGame, score: Score) -> Text {
  losers = team_name(if score.home < score.away { game.home } else { game.away })
  "{min(score.home, score.away)}–{max(score.home, score.away)}, a loss for {losers}"
}

// Says who won in words, since two bare numbers are easy to read the wrong way round.
pub fn describe_result(score: Score, is_home: Bool) -> Text {
  (ours, theirs) = if is_home { (score.home, score.away) } else { (score.away, score.home) }
  if ours > theirs { "you won {ours}–{theirs}" } else { "you lost {ours}–{theirs}" }
}
