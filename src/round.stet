// A round as it was drawn. Players go by their ids as users or guests, and scores are kept apart
// from it.

pub data Team { first: Text, second: Text }

pub fn Team.has(self, player_id: Str) -> Bool { @first == player_id or @second == player_id }
pub fn Team.players(self) -> List<Text> { [@first, @second] }

// The organizer has asked for these two to be a team. `met_in` is the id of the round that made
// them one, and it's kept in case that round is taken back.
pub data TeamRequest { team: Team, met_in: Text? = none } where team.first != team.second

pub data Game { court: Text, home: Team, away: Team }

pub fn Game.players(self) -> List<Text> { [@home.first, @home.second, @away.first, @away.second] }

pub fn Game.has(self, player_id: Str) -> Bool { @home.has(player_id) or @away.has(player_id) }

pub fn Game.opposes(self, one: Str, other: Str) -> Bool {
  // The store's rules and the mutations both call this, so only these claims would notice if it
  // shut out an opponent, or let through a bystander, the same player or their partner.
  claim if @home.players().has(one) and @away.players().has(other) { result }
  claim if @away.players().has(one) and @home.players().has(other) { result }
  claim if result { @players().has(one) and @players().has(other) }
  claim if result and @players().all_distinct(id => id) {
    one != other and every team in [@home, @away] {
      not (team.first == one and team.second == other)
        and not (team.first == other and team.second == one)
    }
  }

  (@home.has(one) and @away.has(other)) or (@away.has(one) and @home.has(other))
}

// `bench` has those who were present and got no seat.
pub data Round { games: List<Game>, bench: List<Text> }

pub fn Round.teams(self) -> List<Team> { @games.flat_map(game => [game.home, game.away]) }

pub fn Round.has_team(self, wanted: Team) -> Bool {
  // The draw and the store's rule both call this, so only this claim would notice a slip.
  claim if wanted.first != wanted.second {
    spec swapped = Team { first: wanted.second, second: wanted.first }
    result == any game in @games {
      [game.home, game.away].has(wanted) or [game.home, game.away].has(swapped)
    }
  }

  @games.any(
    game => [game.home, game.away].any(team => team.has(wanted.first) and team.has(wanted.second))
  )
}

pub fn Round.seated(self) -> List<Text> {
  // Every rule about seats goes by this list, so it mustn't miss one.
  claim result.size == 4 * @games.size
  claim result == @games.flat_map(game => [
    game.home.first,
    game.home.second,
    game.away.first,
    game.away.second,
  ])

  prove every count in 0..=@games.size {
    @games[..count].flat_map(game => game.players()).size == 4 * count
  }

  @games.flat_map(game => game.players())
}

// `position` is the game's index in its round. A round's id is never used again, so nothing that's
// meant for a round that was taken back can land on the one that replaced it.
pub data GameId { mixer_id: Text, round_id: Text, position: Int }

pub fn GameId.key(self) -> (Text, Text, Int) { (@mixer_id, @round_id, @position) }
