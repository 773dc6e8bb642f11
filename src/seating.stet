// Who gets a seat in a round. In this file, `played` has each present player's number of games.
import ./round { Game, Round, Team }

// Seats those who have played least, four to a court. `proposal` lists players in the order that
// would make the best teams. It only breaks ties and orders the seats, so the round is fair
// whatever is proposed.
pub fn seat(played: Map<Text, Int>, courts: [Text], proposal: [Text]) -> Round {
  claim seats_nobody_twice(result)
  claim seats_only_present(result, played)
  claim seats_least_played(result, played)
  claim fills_courts(result, played, courts)
  claim every id: Text {
    result.bench.has(id) == (played.has(id) and not result.seated().has(id))
  }

  line = played.keys().sorted_by(id => (played.get(id) else 0, place_in(proposal, id)))
  seats = 4 * game_count(played.size, courts.size)
  seated = line[..seats].sorted_by(id => place_in(proposal, id))
  proof permutation_distinct(line, played.keys(), id => id)
  proof permutation_distinct(seated, line[..seats], id => id)
  proof permutation_has_same_items(line, played.keys())
  proof permutation_has_same_items(seated, line[..seats])
  prove seated.all_distinct(id => id)
  prove every id, _ in played { seated.has(id) or line[seats..].has(id) }
  prove every waiting in line[seats..] {
    every id in seated { (played.get(id) else 0) <= (played.get(waiting) else 0) }
  }

  Round { games: in_fours(seated, courts), bench: line[seats..].list() }
}

pub fn game_count(players: Size, courts: Size) -> Size { min(players / 4, courts) }

fn place_in(proposal: [Text], id: Text) -> Int { proposal.find(id) else proposal.size }

fn in_fours(seated: [Text], courts: [Text]) -> List<Game> {
  require seated.size % 4 == 0 and seated.size / 4 <= courts.size
  claim result.flat_map(game => game.players()) == seated
  claim result.size == seated.size / 4
  claim every i in 0..result.size { result[i].court == courts[i] }

  var games = List<Game>()
  for i in 0..seated.size / 4 {
    home = Team { first: seated[4 * i], second: seated[4 * i + 1] }
    away = Team { first: seated[4 * i + 2], second: seated[4 * i + 3] }
    games.push(Game { court: courts[i], home, away })
  }

  games
}

// ## What makes a round fair
// `State.rules` holds every new round to these too.

pub fn seats_nobody_twice(drawn: Round) -> Bool {
  claim result == drawn.seated().all_distinct(id => id)

  seated = drawn.seated()
  for i, id in seated {
    invariant seated[..i].all_distinct(other => other)

    if seated[..i].has(id) { return false }
  }

  true
}

pub fn seats_only_present(drawn: Round, played: Map<Text, Int>) -> Bool {
  drawn.seated().all(id => played.has(id))
}

// Nobody who is present goes without a seat while someone who has played more has one.
pub fn seats_least_played(drawn: Round, played: Map<Text, Int>) -> Bool {
  seated = drawn.seated()
  played.all((id, games) => {
    seated.has(id) or seated.all(other => played.get(other) is some(theirs) and theirs <= games)
  })
}

// It takes the courts in order, and leaves one empty only if fewer than four are left to play.
pub fn fills_courts(drawn: Round, played: Map<Text, Int>, courts: [Text]) -> Bool {
  courts.starts_with(drawn.games.map(game => game.court))
    and (drawn.games.size == courts.size or played.size - 4 * drawn.games.size < 4)
}
