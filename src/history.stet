// Who has played, with whom and against whom, which is all that a draw needs to know of the past.
import ./round { Game, Round, Team }
import ./scoring { Outcome }

// It has an outcome for each of its games.
pub data SavedRound { id: Text, number: Int, drawn: Round, outcomes: List<Outcome> }

pub fn SavedRound.has_score(self) -> Bool { @outcomes.any(it => it.latest_report() is not none) }

pub type History {
  pub readonly rounds: Int = 0,
  games: Map<Text, Int> = Map(),
  last_round: Map<Text, Int> = Map(),
  partners: Map<(Text, Text), Int> = Map(),
  opponents: Map<(Text, Text), Int> = Map(),
  latest_teams: List<Team> = [],
}

pub fn History.new(rounds: [SavedRound] = []) -> History {
  var past = History {}
  for saved in rounds { past.add_round(saved.drawn.games) }
  past
}

// A game that was called off wasn't played, so it adds to no count. Its teams are still split up in
// the next round.
pub fn History.add_round(edit self, played: [Game], called_off: [Game] = []) {
  @rounds += 1
  @latest_teams = (played.list() + called_off).flat_map(game => [game.home, game.away])
  for game in played {
    for id in game.players() {
      @games.get_or_insert(id, 0) += 1
      @last_round[id] = @rounds
    }

    for team in [game.home, game.away] {
      @partners.get_or_insert(couple(team.first, team.second), 0) += 1
    }

    for one in game.home.players() {
      for other in game.away.players() { @opponents.get_or_insert(couple(one, other), 0) += 1 }
    }
  }
}

fn couple(a: Str, b: Str) -> (Text, Text) {
  if a < b { (a, b) } else { (b, a) }
}

pub fn History.games_of(self, id: Str) -> Int { @games.get(id) else 0 }

// It's 0 for someone who hasn't played yet.
pub fn History.last_round_of(self, id: Str) -> Int { @last_round.get(id) else 0 }

pub fn History.times_partnered(self, a: Str, b: Str) -> Int { @partners.get(couple(a, b)) else 0 }
pub fn History.times_opposed(self, a: Str, b: Str) -> Int { @opponents.get(couple(a, b)) else 0 }

pub fn History.just_partnered(self, a: Str, b: Str) -> Bool {
  @latest_teams.any(team => team.has(a) and team.has(b))
}

// Each of these players' number of games.
pub fn History.games_by(self, players: [Text]) -> Map<Text, Int> {
  Map.of(players, id => (id, @games_of(id)))
}
