// How a game gets its score: one side reports it, and the other confirms it.
import ./round { Game }

pub type Points = Int where 0 <= it <= 99, "Enter a score from 0 to 99."

pub data Score { home: Points, away: Points }
pub data Report { score: Score, reporter: Text } where score.home != score.away

pub type Outcome =
  | in_play
  | reported(Report)
  | confirmed(report: Report, confirmer: Text)
  | called_off

pub table Refusal   | message: Str {
  not_in_game       | "Only this game's players can report or confirm its score."
  tied              | "A game can't end in a tie. Play one more point."
  not_reported      | "There's no score to confirm yet."
  own_side          | "Your side reported this score, so one of your opponents has to confirm it."
  already_confirmed | "That score is already confirmed. If it's wrong, ask the organizer to reopen it."
  called_off        | "The organizer has called that game off."
}

// A new report replaces one that hasn't been confirmed, which is also how a side disputes a score.
// If both sides report the same score, the second has confirmed it.
pub fn report(game: Game, outcome: Outcome, player_id: Str, score: Score) -> Outcome {
  claim succeeds == may_report(game, outcome, player_id, score)
  claim if succeeds { follows_report(game, outcome, player_id, score, result) }

  // Nobody is held to a score that they didn't give, and one side can't settle a game by itself.
  claim if succeeds and result is :confirmed(agreed, _) {
    agreed.score == score and game.opposes(agreed.reporter, player_id)
  }

  if not game.has(player_id) { fail Refusal.not_in_game }
  if score.home == score.away { fail Refusal.tied }
  match outcome {
    :reported(earlier) if earlier.score == score and game.opposes(earlier.reporter, player_id) =>
      :confirmed(earlier, player_id)
    :in_play | :reported(_) => :reported(Report { score, reporter: player_id })
    :confirmed(_, _) => fail Refusal.already_confirmed
    :called_off => fail Refusal.called_off
  }
}

pub spec fn may_report(game: Game, outcome: Outcome, player_id: Str, score: Score) -> Bool {
  game.players().has(player_id) and score.home != score.away and outcome is :in_play | :reported(_)
}

// Whether `next` is what a player's report should make of `outcome`.
pub spec fn follows_report(
  game: Game,
  outcome: Outcome,
  player_id: Str,
  score: Score,
  next: Outcome,
) -> Bool {
  if outcome is :reported(earlier)
      and earlier.score == score
      and game.opposes(earlier.reporter, player_id) {
    next == :confirmed(earlier, player_id)
  } else {
    next is :reported(latest) and latest.score == score and latest.reporter == player_id
  }
}

pub fn confirm(game: Game, outcome: Outcome, player_id: Str) -> Outcome {
  // The store's rules would hold if nobody could confirm, so this says exactly who can.
  claim succeeds == (outcome is :reported(earlier) and game.opposes(earlier.reporter, player_id))
  claim if succeeds {
    outcome is :reported(earlier) and result == :confirmed(earlier, player_id)
  }

  if not game.has(player_id) { fail Refusal.not_in_game }
  match outcome {
    :reported(earlier) if game.opposes(earlier.reporter, player_id) =>
      :confirmed(earlier, player_id)
    :reported(_) => fail Refusal.own_side
    :in_play => fail Refusal.not_reported
    :confirmed(_, _) => fail Refusal.already_confirmed
    :called_off => fail Refusal.called_off
  }
}

// The latest report, whether or not it has been confirmed.
pub fn Outcome.latest_report(self) -> Report? {
  match self {
    :reported(latest) | :confirmed(latest, _) => latest
    :in_play | :called_off => none
  }
}

// What a game's score needs from someone. They `wait` while their own side's report is unconfirmed.
pub type Part = report | wait | confirm | nothing

pub fn part_of(game: Game, outcome: Outcome, player_id: Str) -> Part {
  // The page offers Confirm to just those whose confirmation would be taken.
  claim (result is :confirm)
    == (outcome is :reported(latest) and game.opposes(latest.reporter, player_id))

  if not game.has(player_id) { return :nothing }
  match outcome {
    :in_play => :report
    :reported(latest) => if game.opposes(latest.reporter, player_id) { :confirm } else { :wait }
    :confirmed(_, _) | :called_off => :nothing
  }
}
