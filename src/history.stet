// Who has played, with whom and against whom, which is all that a draw needs to know of the past.
import ./round { Game, Round, Team }
import ./scoring { Outcome }

pub data SavedRound { id: Text, number: Int, drawn: Round, outcomes: List<Outcome> }
  where outcomes.size == drawn.games.size

pub fn SavedRound.has_score(self) -> Bool { @outcomes.any(it => it.has_score()) }

// A game counts from when it's drawn, so holding back a score gains nobody a seat.
fn SavedRound.played_games(self) -> List<Game> {
  claim result == games_not_called_off(self, @drawn.games.size)

  var played = List<Game>()
  for i, game in @drawn.games {
    invariant played == games_not_called_off(self, i)

    if not @outcomes[i].is_called_off() { played.push(game) }
  }

  played
}

// Those of the round's first `count` games that weren't called off.
pub spec fn games_not_called_off(saved: SavedRound, count: Int) -> [Game] {
  range_list(0, count)
    .flat_map(i => if saved.outcomes[i] is :called_off(_, _) { [] } else { [saved.drawn.games[i]] })
}

pub spec fn seats_in(games: [Game], id: Text) -> Int {
  games.sum(
    game => [game.home.first, game.home.second, game.away.first, game.away.second].count(
      it => it == id
    )
  )
}

// How many games someone has played, as a draw has to count them.
pub spec fn turns_in(rounds: [SavedRound], id: Text) -> Int {
  rounds.sum(saved => seats_in(games_not_called_off(saved, saved.drawn.games.size), id))
}

pub type History {
  pub readonly rounds: Int = 0,
  games: Map<Text, Int> = Map(),
  last_round: Map<Text, Int> = Map(),
  partners: Map<(Text, Text), Int> = Map(),
  opponents: Map<(Text, Text), Int> = Map(),
  latest_teams: List<Team> = [],
}

pub fn History.new(rounds: [SavedRound] = []) -> History {
  claim result.rounds == rounds.size
  claim every id: Text { result.games_of(id) == turns_in(rounds, id) }

  var past = History {}
  for done, saved in rounds {
    invariant past.rounds == done
    invariant every id: Text { past.games_of(id) == turns_in(rounds[..done], id) }

    past.add_round(saved.drawn, saved.played_games())
  }

  past
}

// Only the games that were `played` add to the counts, but the next round splits up every team.
pub fn History.add_round(edit self, drawn: Round, played: [Game]) {
  claim @rounds == old @rounds + 1
  claim every id: Text {
    @games_of(id) == (old self).games_of(id) + seats_in(played, id)
  }

  @rounds += 1
  @latest_teams = drawn.teams()
  for done, game in played {
    invariant every id: Text {
      @games_of(id) == (old self).games_of(id) + seats_in(played[..done], id)
    }

    for seat, id in game.players() {
      invariant every other: Text {
        @games_of(other)
          == (old self).games_of(other)
            + seats_in(played[..done], other)
            + game.players()[..seat].count(it => it == other)
      }

      @games.get_or_insert(id, 0) += 1
      @last_round[id] = @rounds
    }

    for team in [game.home, game.away] {
      @partners.get_or_insert(couple(team.first, team.second), 0) += 1
    }

    for one in game.home.players() {
      for other in game.away.players() { @opponents.get_or_insert(couple(one, other), 0) += 1 }
    }
  }
}

fn couple(a: Str, b: Str) -> (Text, Text) {
  if a < b { (a, b) } else { (b, a) }
}

pub fn History.games_of(self, id: Str) -> Int { @games.get(id) else 0 }

// It's 0 for someone who hasn't played yet.
pub fn History.last_round_of(self, id: Str) -> Int { @last_round.get(id) else 0 }

pub fn History.times_partnered(self, a: Str, b: Str) -> Int { @partners.get(couple(a, b)) else 0 }
pub fn History.times_opposed(self, a: Str, b: Str) -> Int { @opponents.get(couple(a, b)) else 0 }

pub fn History.just_partnered(self, a: Str, b: Str) -> Bool {
  @latest_teams.any(team => team.has(a) and team.has(b))
}

// Each of these players' number of games.
pub fn History.games_by(self, players: [Text]) -> Map<Text, Int> {
  claim every id: Text { result.has(id) == players.has(id) }
  claim every id, games in result { games == @games_of(id) }

  Map.of(players, id => (id, @games_of(id)))
}
