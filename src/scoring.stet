// How a game gets its score: one side reports it, and the other confirms it.
import ./round { Game }

pub type Points = Int where 0 <= it <= 99, "Enter a score from 0 to 99."

pub data Score { home: Points, away: Points }

// A guest reports or confirms on someone else's account, which is the `phone`.
pub data Report { score: Score, reporter: Text, phone: Text? = none } where score.home != score.away

// A report that an opponent has confirmed. If it was a correction, it `replaced` another.
pub data Agreement { report: Report, confirmer: Text, replaced: Report?, phone: Text? = none }

pub type Outcome =
  | in_play
  | reported(Report)
  | confirmed(Agreement)
  | correcting(standing: Agreement, report: Report?)
  // `draws_made` is the mixer's count at the time, or none if that wasn't recorded.
  | called_off(draws_made: Int?, report: Report?)

// The score that counts.
pub fn Outcome.agreement(self) -> Agreement? {
  if self is :confirmed(agreed) | :correcting(agreed, _) { agreed } else { none }
}

// The report that an opponent has yet to confirm.
pub fn Outcome.waiting_report(self) -> Report? {
  if self is :reported(waiting) | :correcting(_, some(waiting)) { waiting } else { none }
}

// This is also one that was kept when its game was called off.
pub fn Outcome.unconfirmed_report(self) -> Report? {
  if self is :called_off(_, kept) { kept } else { @waiting_report() }
}

// Whether the game takes reports.
pub fn Outcome.is_open(self) -> Bool { self is :in_play | :reported(_) | :correcting(_, _) }

// Whether anything has been reported, even if it doesn't count.
pub fn Outcome.has_score(self) -> Bool { self is not :in_play | :called_off(_, none) }

pub fn Outcome.is_called_off(self) -> Bool { self is :called_off(_, _) }

// Whether a draw has seated people as if this game hadn't been played. With no count, it's taken to
// have been called off just after its own round's draw.
pub fn Outcome.is_off_for_good(self, round_number: Int, draws_made: Int) -> Bool {
  self is :called_off(draws_then, _) and (draws_then else round_number) < draws_made
}

pub table Refusal   | message: Str {
  not_in_game       | "Only this game's players can report or confirm its score."
  tied              | "A game can't end in a tie. Play one more point."
  not_reported      | "There's no score to confirm yet."
  own_side          | "Your side reported this score, so one of your opponents has to confirm it."
  already_confirmed | "That score is already confirmed. If it's wrong, ask the organizer to reopen it."
  called_off        | "The organizer has called that game off."
}

// A new report replaces one that hasn't been confirmed, which is also how a side disputes a score.
// If both sides report the same score, the second has confirmed it.
pub fn report(game: Game, outcome: Outcome, player_id: Str, phone: Text?, score: Score) -> Outcome {
  claim succeeds == may_report(game, outcome, player_id, score)
  claim if succeeds {
    follows_report(game, outcome, player_id, phone, score, result)
  }

  // Nobody is held to a score that they didn't give, and one side can't settle a game by itself.
  claim if succeeds and result.agreement() != outcome.agreement() {
    result.agreement() is some(agreed)
      and agreed.report.score == score
      and game.opposes(agreed.report.reporter, player_id)
  }

  if not game.has(player_id) { fail Refusal.not_in_game }
  if score.home == score.away { fail Refusal.tied }
  if outcome.waiting_report() is some(earlier)
      and earlier.score == score
      and game.opposes(earlier.reporter, player_id) {
    return confirm(game, outcome, player_id, phone)
  }

  latest = Report { score, reporter: player_id, phone }
  match outcome {
    :in_play | :reported(_) => :reported(latest)
    :correcting(standing, _) => :correcting(standing, latest)
    :confirmed(_) => fail Refusal.already_confirmed
    :called_off(_, _) => fail Refusal.called_off
  }
}

pub spec fn may_report(game: Game, outcome: Outcome, player_id: Str, score: Score) -> Bool {
  game.players().has(player_id)
    and score.home != score.away
    and outcome is :in_play | :reported(_) | :correcting(_, _)
}

// Whether `next` is what a player's report should make of `outcome`.
pub spec fn follows_report(
  game: Game,
  outcome: Outcome,
  player_id: Str,
  phone: Text?,
  score: Score,
  next: Outcome,
) -> Bool {
  if score_to_confirm(game, outcome, player_id) == score {
    return follows_confirmation(outcome, player_id, phone, next)
  }

  match (outcome, next) {
    (:in_play | :reported(_), :reported(latest)) =>
      latest.score == score and latest.reporter == player_id and latest.phone == phone
    (:correcting(standing, _), :correcting(kept, some(latest))) => kept == standing
      and latest.score == score
      and latest.reporter == player_id
      and latest.phone == phone
    else => false
  }
}

// The score that an opponent of this player has reported, if it's still waiting.
pub spec fn score_to_confirm(game: Game, outcome: Outcome, player_id: Str) -> Score? {
  if outcome is :reported(earlier) | :correcting(_, some(earlier))
      and game.opposes(earlier.reporter, player_id) {
    earlier.score
  } else {
    none
  }
}

pub spec fn follows_confirmation(
  outcome: Outcome,
  player_id: Str,
  phone: Text?,
  next: Outcome,
) -> Bool {
  next is :confirmed(agreed)
    and agreed.confirmer == player_id
    and agreed.phone == phone
    and match outcome {
      :reported(earlier) => agreed.report == earlier and agreed.replaced is none
      :correcting(standing, some(earlier)) =>
        agreed.report == earlier and agreed.replaced == standing.report
      else => false
    }
}

pub fn confirm(game: Game, outcome: Outcome, player_id: Str, phone: Text?) -> Outcome {
  // The store's rules would hold if nobody could confirm, so this says exactly who can.
  claim succeeds == (score_to_confirm(game, outcome, player_id) is not none)
  claim if succeeds { follows_confirmation(outcome, player_id, phone, result) }

  if not game.has(player_id) { fail Refusal.not_in_game }
  match outcome {
    :reported(earlier) | :correcting(_, some(earlier)) => {
      if not game.opposes(earlier.reporter, player_id) { fail Refusal.own_side }
      replaced = outcome.agreement()?.report
      :confirmed(Agreement { report: earlier, confirmer: player_id, replaced, phone })
    }
    :in_play | :correcting(_, none) => fail Refusal.not_reported
    :confirmed(_) => fail Refusal.already_confirmed
    :called_off(_, _) => fail Refusal.called_off
  }
}

// The players across the net from a waiting report, either of whom can confirm it.
pub fn confirmers(game: Game, outcome: Outcome) -> List<Text> {
  claim every id: Text {
    result.has(id) == (score_to_confirm(game, outcome, id) is not none)
  }

  waiting = outcome.waiting_report() else return []
  game.players().filter(id => game.opposes(waiting.reporter, id))
}

// What a game's score needs from someone. They `wait` while their own side's report is unconfirmed.
pub type Part = report | wait | confirm | nothing

pub fn part_of(game: Game, outcome: Outcome, player_id: Str) -> Part {
  // The page offers Confirm to just those whose confirmation would be taken.
  claim (result is :confirm) == (score_to_confirm(game, outcome, player_id) is not none)

  if not game.has(player_id) or not outcome.is_open() { return :nothing }
  waiting = outcome.waiting_report() else return :report
  if game.opposes(waiting.reporter, player_id) { :confirm } else { :wait }
}
