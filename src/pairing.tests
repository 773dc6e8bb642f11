import codec
import random
import sha256
import ./history { SavedRound }
import ./round { Round }
import ./scoring { Outcome }

fn names(count: Int) -> List<Text> { List.filled_by(count, i => "p{i}") }

fn play_round(present: [Text], courts: Size, edit past: History) -> Round {
  drawn = seating.seat(past.games_by(present), names(courts), propose(present, courts, past))
  past.add_round(drawn, drawn.games)
  drawn
}

fn evening(players: Int, courts: Size, rounds: Int) -> List<Round> {
  var past = History(), drawn = List<Round>()
  for _ in 0..rounds { drawn.push(play_round(names(players), courts, edit past)) }
  drawn
}

fn teams_in(rounds: [Round]) -> List<Team> { rounds.flat_map(drawn => drawn.teams()) }

fn repeats(rounds: [Round]) -> Int {
  teams = teams_in(rounds)
  teams.size - Set.of(teams.map(team => team.players().sorted())).size
}

test "a steady group partners everyone once before anyone twice" {
  courts = each(1..=4)
  expect repeats(evening(4 * courts, courts, 4 * courts - 1)) == 0
  expect repeats(evening(4 * courts + 1, courts, 4 * courts + 1)) == 0
}

test "an ordinary evening of eight rounds repeats no partner" {
  expect repeats(evening(each(10..=22), each(2..=4), 8)) == 0
}

test "eight players on one court don't stay in the same two fours" {
  expect repeats(evening(8, 1, 10)) == 0
}

test "of five players, nobody sits out again until everyone has" {
  benched = evening(5, 1, 15).map(drawn => drawn.bench[0])
  for turn in benched.chunks(5) { expect Set.of(turn).size == 5 }
  for i in 1..benched.size { expect benched[i] != benched[i - 1] }
}

test "teams face new opponents when they can" {
  [first, second] = evening(16, 4, 2) else never
  var past = History()
  past.add_round(first, first.games)
  for game in second.games { expect times_met(game.home, game.away, past) == 0 }
  expect times_met(first.games[0].home, first.games[0].away, past) == 4
}

// A slow model: the fewest earlier partnerships among all the ways to pair these players that split
// up the latest round's teams.
fn fewest_repeats(players: [Text], earlier: [Team], latest: [Team]) -> Int? {
  first = players.first() else return 0
  totals = players[1..].filter_map(second => {
    if latest.any(team => team.has(first) and team.has(second)) { return none }
    rest = try fewest_repeats(players[1..].filter(id => id != second), earlier, latest)
    some(rest + earlier.count(team => team.has(first) and team.has(second)))
  })

  totals.min()
}

test "as people come and go, partners always change, and are the least frequent" (seed: Int) {
  var rng = random.new(seed), past = History(), rounds = List<Round>()
  for _ in 0..12 {
    present = rng.sample(names(10), 4 + rng.below(7))
    drawn = play_round(present, 1 + rng.below(2), edit past)
    (earlier, latest) = (teams_in(rounds), teams_in(rounds.last_items(1)))
    var total = 0
    for team in teams_in([drawn]) {
      total += fewest_repeats(team.players(), earlier, latest) else panic("they kept a partner")
    }

    expect fewest_repeats(drawn.seated(), earlier, latest) == total
    rounds.push(drawn)
  }
}

test "someone who has played more isn't proposed, even as the only new partner" {
  var past = History()
  for _ in 0..3 { _ = play_round(["a", "b", "c", "d"], 1, edit past) }
  for _ in 0..4 { _ = play_round(["e", "f", "g", "h"], 1, edit past) }
  expect propose(["a", "b", "c", "d", "e"], 1, past).sorted() == ["a", "b", "c", "d"]
}

// ## A model of the whole draw
// This one chooses the seats too, and does its own counting. Players go by their place in
// `present`.

// `repeats` is none for two who were partners in the latest round. Anyone with fewer games than
// `cutoff` has to play, and anyone with more has to sit out.
data Model {
  games: List<Int>,
  cutoff: Int,
  repeats: List<List<Int?>>,
  known: Map<Int, Int?> = Map(),
}

fn model_of(present: [Text], seats: Int, rounds: [SavedRound]) -> Model {
  var played = List<Team>()
  for saved in rounds {
    for i, game in saved.drawn.games {
      if saved.outcomes[i] is not :called_off(_, _) { played.extend([game.home, game.away]) }
    }
  }

  latest = teams_in(rounds.last_items(1).map(saved => saved.drawn))
  games = present.map(id => played.count(team => team.has(id)))
  times = present.map(a => {
    own = played.filter(team => team.has(a))
    present.map(b => if latest.any(team => team.has(a) and team.has(b)) {
      none
    } else {
      some(own.count(team => team.has(b)))
    })
  })

  Model { games, cutoff: games.sorted()[seats - 1], repeats: times }
}

// The fewest earlier partnerships in any fair choice of `teams` teams from the players in the bits
// of `free`.
fn Model.fewest(edit self, free: Int, teams: Int) -> Int? {
  if free == 0 {
    return if teams == 0 { 0 } else { none }
  }

  key = free * 100 + teams
  if @known.get(key) is some(answer) { return answer }

  var first = 0
  while (free >> first) & 1 == 0 { first += 1 }
  others = free - (1 << first)
  var best = if @games[first] >= @cutoff { @fewest(others, teams) } else { none }
  for second in first + 1..@games.size {
    if teams == 0 or (others >> second) & 1 == 0 or max(@games[first], @games[second]) > @cutoff {
      continue
    }

    here = @repeats[first][second] else continue
    rest = @fewest(others - (1 << second), teams - 1) else continue
    best = min(here + rest, best else Int.max_value())
  }

  @known[key] = best
  best
}

// The same for the rest of a round that has this team. It's none if no fair round has it.
fn Model.fewest_beside(edit self, team: Team, present: [Text], teams: Int) -> Int? {
  (a, b) = (try present.find(team.first), try present.find(team.second))
  if max(@games[a], @games[b]) > @cutoff or @repeats[a][b] is none { return none }
  @fewest((1 << present.size) - 1 - (1 << a) - (1 << b), teams - 1)
}

// The round has to have any `requested` team, and only the rest of it has to be the best.
fn check_against_model(
  drawn: Round,
  present: [Text],
  courts: Int,
  earlier: [SavedRound],
  requested: Team? = none,
) {
  all_teams = 2 * min(courts, present.size / 4)
  var model = model_of(present, 2 * all_teams, earlier)
  set_aside = requested?.players() else []
  chosen = drawn.teams().filter(team => team.players().sorted() != set_aside.sorted())
  teams = all_teams - set_aside.size / 2
  expect chosen.size == teams
  total = chosen.sum(team => {
    (a, b) = (present.find(team.first) else never, present.find(team.second) else never)
    model.repeats[a][b] else panic("they kept a partner")
  })

  free = (1 << present.size) - 1 - set_aside.sum(id => bit_of(id, present))
  expect model.fewest(free, teams) == total

  // Giving a seat to someone who has waited longer and has as many games would add a repeat.
  seated_ids = chosen.flat_map(team => team.players())
  seated = seated_ids.sum(id => bit_of(id, present))
  for waiting in drawn.bench {
    for id in seated_ids {
      ((games, since), (rival_games, rival_since)) =
        (record_of(waiting, earlier), record_of(id, earlier))
      if games != rival_games or since >= rival_since { continue }
      expect model.fewest(seated - bit_of(id, present) + bit_of(waiting, present), teams) != total
    }
  }
}

fn bit_of(id: Text, present: [Text]) -> Int { 1 << (present.find(id) else never) }

// A player's number of games, and the round of their latest.
fn record_of(id: Str, rounds: [SavedRound]) -> (Int, Int) {
  own = rounds.filter(saved => {
    saved.drawn.games.find_where(game => game.has(id)) is some(i)
      and saved.outcomes[i] is not :called_off(_, _)
  })

  (own.size, own.last()?.number else 0)
}

// Up to two people rest in each round, and some games are called off. The model is slow for a large
// group, so it starts at the round numbered `check_from`.
fn check_evening(players: Int, courts: Size, rounds: Int, seed: Int, check_from: Int = 1) {
  var rng = random.new(seed), earlier = List<SavedRound>()
  for number in 1..=rounds {
    resting = rng.sample(names(players), rng.below(3))
    present = names(players).filter(id => not resting.has(id))
    past = History(earlier)
    drawn = seating.seat(past.games_by(present), names(courts), propose(present, courts, past))
    if number >= check_from { check_against_model(drawn, present, courts, earlier) }
    outcomes = drawn.games.map(_ => if rng.chance(0.1) {
      Outcome.called_off(number, none)
    } else {
      :in_play
    })

    earlier.push(SavedRound { id: "", number, drawn, outcomes })
  }
}

type Players = Int where 6 <= it <= 14
type Courts = Int where 1 <= it <= 3

test "no fair choice of seats and partners has fewer repeats" (
  players: Players,
  courts: Courts,
  seed: Int,
) {
  set_time_limit(2m)
  check_evening(players, courts, 20, seed)
}

// The best is hard to find in the last round of each of these.
test "late in a long evening of up to 24 players, the draw is still the best" {
  set_time_limit(2m)
  (players, rounds, seed) = each((17, 22, 16), (20, 23, 9), (24, 23, 5), (24, 26, 3))
  check_evening(players, players / 4, rounds, seed, check_from: rounds - 1)
}

test "with far more players than seats, the draw picks those who make the fewest repeats" {
  set_time_limit(2m)
  check_evening(each(19, 24), each(2, 4), 60, seed: 1, check_from: 55)
}

test "of 48 players, nobody repeats a partner while all could have a new one" {
  robin = evening(48, 12, 47)
  expect repeats(robin) == 0

  // Any of the three rounds that are left out would do.
  var past = History(), present = names(48), rng = random.new(each(1..=8))
  for drawn in robin[3..] { past.add_round(drawn, drawn.games) }

  rng.shuffle(edit present)  // so that the draw can't just carry on round its circle
  for team in propose(present, 12, past).chunks(2) {
    expect past.times_partnered(team[0], team[1]) == 0
  }
}

test "of two players who would make equally new teams, the one who has waited longer plays" {
  // Only "a" and "b" are sure of a seat. "c" and "d" have been partners, and "e" played last.
  var past = History()
  for lineup in ["c d w x", "e y w z"] {
    players = lineup.split(' ').map(id => Text(id))
    drawn = seating.seat(past.games_by(players), ["Court"], players)
    past.add_round(drawn, drawn.games)
  }

  var present: List<Text> = ["a", "b", "c", "d", "e"], rng = random.new(each(1..=20))
  rng.shuffle(edit present)
  expect propose(present, 1, past).sorted() == ["a", "b", "c", "d"]
}

fn fingerprint(players: Int, courts: Size) -> Text {
  var rng = random.new(players), past = History(), lineups = ""
  for _ in 0..20 {
    resting = rng.sample(names(players), rng.below(3))
    drawn = play_round(names(players).filter(id => not resting.has(id)), courts, edit past)
    lineups.add("{drawn.seated().join(" ")}, {drawn.bench.join(" ")}\n")
  }

  codec.hex(sha256.sha256(lineups)[..6])
}

// These were recorded before the draw knew of requests for a game together.
test "with no request, the teams, courts and benches are just what they always were" {
  expect fingerprint(6, 1) == "1880434d1079"
  expect fingerprint(9, 2) == "0ca6d030971a"
  expect fingerprint(14, 2) == "6e5f877a39d8"
  expect fingerprint(23, 6) == "54f2e897687a"
  expect fingerprint(50, 12) == "d211f093f8fe"
}

// ## A game together

fn draw_with(requested: Team?, present: [Text], courts: Size, past: History) -> Round {
  seating.seat(
    past.games_by(present),
    names(courts),
    propose(present, courts, past, requested: requested),
  )
}

fn team_of(first: Str, second: Str) -> Team { Team { first, second } }

test "a request is met just when a fair round allows, and the rest is still the best" (
  players: Players,
  courts: Courts,
  seed: Int,
) {
  set_time_limit(2m)
  var rng = random.new(seed), earlier = List<SavedRound>()
  for number in 1..=15 {
    resting = rng.sample(names(players), rng.below(3))
    present = names(players).filter(id => not resting.has(id))
    [first, second] = rng.sample(names(players), 2) else never
    (team, past, teams) =
      (team_of(first, second), History(earlier), 2 * min(courts, present.size / 4))
    drawn = draw_with(team, present, courts, past)
    var model = model_of(present, 2 * teams, earlier)
    if model.fewest_beside(team, present, teams) is none {
      expect drawn == draw_with(none, present, courts, past)
    } else {
      check_against_model(drawn, present, courts, earlier, requested: team)
    }

    outcomes = drawn.games.map(_ => if rng.chance(0.1) {
      Outcome.called_off(number, none)
    } else {
      :in_play
    })

    earlier.push(SavedRound { id: "", number, drawn, outcomes })
  }
}

// Each lineup is a round of one game, in which the first two are partners.
fn after_rounds(lineups: [Str]) -> History {
  var past = History()
  for lineup in lineups {
    players = lineup.split(' ').map(id => Text(id))
    drawn = seating.seat(past.games_by(players), ["Court"], players)
    past.add_round(drawn, drawn.games)
  }

  past
}

test "a request waits rather than seat anyone ahead of someone who has played less" {
  // Of "a" and "c", who are level, there's a seat for only one.
  (past, present) =
    (after_rounds(["a b c d"]), ["a", "b", "c", "d", "e", "f", "g"].map(id => Text(id)))
  expect propose(present, 1, past, requested: team_of("a", "c")) == propose(present, 1, past)
  expect propose(present, 1, past, requested: team_of("d", "g"))[..2] == ["d", "g"]
}

test "a request waits rather than leave its two, or the other two, with their last partner" {
  (past, present) = (after_rounds(["a b c d"]), ["a", "b", "e", "f"].map(id => Text(id)))
  team = each(team_of("b", "a"), team_of("e", "f"))
  expect propose(present, 1, past, requested: team) == propose(present, 1, past)
  expect propose(present, 1, after_rounds(["a b c d", "c w x y"]), requested: team)[..2]
    == team.players()
}
