// Adds up the confirmed scores, and works out the order and the title.
part proofs/ranking

import ./history { SavedRound }
import ./round { Game, Team }
import ./scoring { Outcome }

pub data Tally {
  player_id: Text,
  games: Size = 0,
  wins: Size = 0,
  scored: Size = 0,
  conceded: Size = 0,
} where games > 0 or (wins == 0 and scored == 0 and conceded == 0)

pub fn Tally.margin(self) -> Int { @scored - @conceded }

// There's one for each of `players`, and for anyone who has left after a confirmed game.
pub fn tallies(players: [Text], rounds: [SavedRound]) -> List<Tally> {
  claim every tally in result { adds_up(tally, results(rounds)) }
  claim result.all_distinct(tally => tally.player_id)
  claim every id in players {
    any tally in result { tally.player_id == id }
  }

  claim every one in results(rounds) {
    any tally in result { tally.player_id == one.player_id }
  }

  claim every tally in result { players.has(tally.player_id) or tally.games > 0 }

  var by_player = Map.of(players, id => (id, Tally { player_id: id }))
  for done, saved in rounds {
    invariant has_added(by_player, players, results(rounds[..done]))

    for position, game in saved.drawn.games {
      invariant has_added(
        by_player,
        players,
        results(rounds[..done]) + results_before(saved, position),
      )

      prove results_before(saved, position + 1)
        == results_before(saved, position) + results_in(game, saved.outcomes[position])
      score = saved.outcomes[position].agreement()?.report.score else continue
      (home, away) = (score.home, score.away)
      spec added = results(rounds[..done]) + results_before(saved, position)
      spec at_start = by_player
      add_game(edit by_player, game.home, scored: home, conceded: away)
      spec halfway = by_player
      add_game(edit by_player, game.away, scored: away, conceded: home)
      proof game_is_added(at_start, halfway, players, added, game.home, home, away)
      proof game_is_added(
        halfway,
        by_player,
        players,
        added + results_for(game.home, home, away),
        game.away,
        away,
        home,
      )
    }
  }

  prove every id, tally in by_player { by_player.values().has(tally) and tally.player_id == id }
  by_player.values()
}

fn add_game(edit by_player: Map<Text, Tally>, team: Team, scored: Size, conceded: Size) {
  claim has_one_more_game(old by_player, by_player, team, scored, conceded)

  for id in team.players() {
    edit tally = by_player.get_or_insert(id, Tally { player_id: id })
    tally.games += 1
    tally.wins += Int(scored > conceded)
    tally.scored += scored
    tally.conceded += conceded
  }
}

// The better average margin is ahead, then the greater share of wins, and then more games. The
// averages are compared by cross-multiplying, so rounding never decides a place. Against someone
// who has no games, all of the products are 0, which puts them last.
pub fn Tally.is_ahead_of(self, other: Tally) -> Bool {
  claim result == outranks(self, other)

  (@margin() * other.games, @wins * other.games, @games)
    > (other.margin() * @games, other.wins * @games, other.games)
}

// Players who are level share a place.
pub fn place_of(tally: Tally, everyone: [Tally]) -> Int {
  claim result == place_among(tally, everyone)

  1 + everyone.count(other => other.is_ahead_of(tally))
}

// A smaller place always means a better record, and a better record a smaller place.
pub proof fn places_follow_rank(one: Tally, other: Tally, everyone: [Tally]) {
  require everyone.has(one)
  claim outranks(one, other) == (place_among(one, everyone) < place_among(other, everyone))

  compare_places(one, other, everyone)
}

// Whoever would take the title now. That's several people if they're level, and nobody until
// someone has played enough games.
pub fn title_holders(everyone: [Tally], minimum_games: Int) -> List<Tally> {
  claim every holder in result { everyone.has(holder) and holder.games >= minimum_games }

  claim every tally in everyone {
    result.has(tally) == earns_title(tally, everyone, minimum_games)
  }

  // There's a winner as soon as anyone has qualified.
  claim if everyone.any(tally => tally.games >= minimum_games) { result.size > 0 }

  // Nobody who has qualified is passed over for someone with a worse average margin.
  claim every holder in result {
    every rival in everyone {
      if rival.games >= minimum_games {
        (holder.scored - holder.conceded) * rival.games
          >= (rival.scored - rival.conceded) * holder.games
      }
    }
  }

  qualified = everyone.filter(tally => tally.games >= minimum_games)
  prove if qualified.size > 0 { qualified.has(best_of(qualified)) }
  qualified.filter(tally => not qualified.any(rival => rival.is_ahead_of(tally)))
}

// ## What the claims mean
// These share nothing with the code above, so that a slip in one shows up against the other.

// How one confirmed game went for one of its players.
pub spec data Result { player_id: Text, scored: Int, conceded: Int }

// Four for each confirmed game, even while it's under correction, and none for any other.
pub spec fn results(rounds: [SavedRound]) -> [Result] {
  rounds.flat_map(saved => results_before(saved, saved.drawn.games.size))
}

spec fn results_before(saved: SavedRound, end: Int) -> [Result] {
  range_list(0, end).flat_map(i => results_in(saved.drawn.games[i], saved.outcomes[i]))
}

spec fn results_in(game: Game, outcome: Outcome) -> [Result] {
  score = match outcome {
    :confirmed(agreed) | :correcting(agreed, _) => agreed.report.score
    else => return []
  }

  (home, away) = (score.home, score.away)
  results_for(game.home, home, away) + results_for(game.away, away, home)
}

spec fn results_for(team: Team, scored: Int, conceded: Int) -> [Result] {
  [
    Result { player_id: team.first, scored, conceded },
    Result { player_id: team.second, scored, conceded },
  ]
}

pub spec fn adds_up(tally: Tally, all: [Result]) -> Bool {
  id = tally.player_id
  tally.games == all.count(one => one.player_id == id)
    and tally.wins == all.count(one => one.player_id == id and one.scored > one.conceded)
    and tally.scored == all.sum(one => if one.player_id == id { one.scored } else { 0 })
    and tally.conceded == all.sum(one => if one.player_id == id { one.conceded } else { 0 })
}

pub spec fn outranks(one: Tally, other: Tally) -> Bool {
  if one.games == 0 or other.games == 0 { return one.games > 0 }
  by_margin = lead(one.scored - one.conceded, one.games, other.scored - other.conceded, other.games)
  by_wins = lead(one.wins, one.games, other.wins, other.games)
  if by_margin != 0 { return by_margin > 0 }
  if by_wins != 0 { return by_wins > 0 }
  one.games > other.games
}

// This has the sign of `total / games - other_total / other_games`, with no rounding.
spec fn lead(total: Int, games: Int, other_total: Int, other_games: Int) -> Int {
  total * other_games - other_total * games
}

pub spec fn place_among(tally: Tally, everyone: [Tally]) -> Int {
  1 + everyone.count(other => outranks(other, tally))
}

pub spec fn earns_title(tally: Tally, everyone: [Tally], minimum_games: Int) -> Bool {
  tally.games >= minimum_games
    and every rival in everyone { rival.games < minimum_games or not outranks(rival, tally) }
}
