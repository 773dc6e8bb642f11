// Who has played, with whom and against whom, which is all that a draw needs to know of the past.
import ./round { Game, Round, Team }
import ./scoring { Outcome }

pub data SavedRound { id: Text, number: Int, drawn: Round, outcomes: List<Outcome> }
  where outcomes.size == drawn.games.size

pub fn SavedRound.has_score(self) -> Bool { @outcomes.any(it => it.latest_report() is not none) }

// A game counts from when it's drawn, so holding back a score gains nobody a seat.
fn SavedRound.played_games(self) -> List<Game> {
  var played = List<Game>()
  for i, game in @drawn.games {
    if @outcomes[i] is not :called_off { played.push(game) }
  }

  played
}

pub type History {
  pub readonly rounds: Int = 0,
  games: Map<Text, Int> = Map(),
  last_round: Map<Text, Int> = Map(),
  partners: Map<(Text, Text), Int> = Map(),
  opponents: Map<(Text, Text), Int> = Map(),
  latest_teams: List<Team> = [],
}

pub fn History.new(rounds: [SavedRound] = []) -> History {
  var past = History {}
  for saved in rounds { past.add_round(saved.drawn, saved.played_games()) }
  past
}

// Only the games that were `played` add to the counts, but the next round splits up every team.
pub fn History.add_round(edit self, drawn: Round, played: [Game]) {
  @rounds += 1
  @latest_teams = drawn.teams()
  for game in played {
    for id in game.players() {
      @games.get_or_insert(id, 0) += 1
      @last_round[id] = @rounds
    }

    for team in [game.home, game.away] {
      @partners.get_or_insert(couple(team.first, team.second), 0) += 1
    }

    for one in game.home.players() {
      for other in game.away.players() { @opponents.get_or_insert(couple(one, other), 0) += 1 }
    }
  }
}

fn couple(a: Str, b: Str) -> (Text, Text) {
  if a < b { (a, b) } else { (b, a) }
}

pub fn History.games_of(self, id: Str) -> Int { @games.get(id) else 0 }

// It's 0 for someone who hasn't played yet.
pub fn History.last_round_of(self, id: Str) -> Int { @last_round.get(id) else 0 }

pub fn History.times_partnered(self, a: Str, b: Str) -> Int { @partners.get(couple(a, b)) else 0 }
pub fn History.times_opposed(self, a: Str, b: Str) -> Int { @opponents.get(couple(a, b)) else 0 }

pub fn History.just_partnered(self, a: Str, b: Str) -> Bool {
  @latest_teams.any(team => team.has(a) and team.has(b))
}

// Each of these players' number of games.
pub fn History.games_by(self, players: [Text]) -> Map<Text, Int> {
  Map.of(players, id => (id, @games_of(id)))
}
