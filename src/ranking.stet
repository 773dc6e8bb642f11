// Adds up the confirmed scores, and works out the order and the title.
import ./history { SavedRound }
import ./round { Team }

pub data Tally {
  player_id: Text,
  games: Size = 0,
  wins: Size = 0,
  scored: Size = 0,
  conceded: Size = 0,
}

pub fn Tally.margin(self) -> Int { @scored - @conceded }

// There's one for each of `players`, and for anyone who has left after a confirmed game.
pub fn tallies(players: [Text], rounds: [SavedRound]) -> List<Tally> {
  var by_player = Map.of(players, id => (id, Tally { player_id: id }))
  for saved in rounds {
    for position, game in saved.drawn.games {
      :confirmed(report, _) = saved.outcomes[position] else continue
      add_game(edit by_player, game.home, scored: report.score.home, conceded: report.score.away)
      add_game(edit by_player, game.away, scored: report.score.away, conceded: report.score.home)
    }
  }

  by_player.values()
}

fn add_game(edit by_player: Map<Text, Tally>, team: Team, scored: Size, conceded: Size) {
  for id in team.players() {
    edit tally = by_player.get_or_insert(id, Tally { player_id: id })
    tally.games += 1
    tally.wins += Int(scored > conceded)
    tally.scored += scored
    tally.conceded += conceded
  }
}

// The better average margin is ahead, then the greater share of wins, and then more games. The
// averages are compared by cross-multiplying, so rounding never decides a place. Against someone
// who has no games, all of the products are 0, which puts them last.
pub fn Tally.is_ahead_of(self, other: Tally) -> Bool {
  (@margin() * other.games, @wins * other.games, @games)
    > (other.margin() * @games, other.wins * @games, other.games)
}

// Players who are level share a place.
pub fn place_of(tally: Tally, everyone: [Tally]) -> Int {
  1 + everyone.count(other => other.is_ahead_of(tally))
}

// Whoever would take the title now. That's several people if they're level, and nobody until
// someone has played enough games.
pub fn title_holders(everyone: [Tally], minimum_games: Int) -> List<Tally> {
  claim every holder in result { everyone.has(holder) and holder.games >= minimum_games }

  // Nobody who has qualified is passed over for someone with a worse average margin.
  claim every holder in result {
    every rival in everyone {
      if rival.games >= minimum_games {
        (holder.scored - holder.conceded) * rival.games
          >= (rival.scored - rival.conceded) * holder.games
      }
    }
  }

  qualified = everyone.filter(tally => tally.games >= minimum_games)
  qualified.filter(tally => not qualified.any(rival => rival.is_ahead_of(tally)))
}
