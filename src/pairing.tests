import random
import ./round { Round }

fn names(count: Int) -> List<Text> { List.filled_by(count, i => "p{i}") }

fn play_round(present: [Text], courts: Size, edit past: History) -> Round {
  drawn = seating.seat(past.games_by(present), names(courts), propose(present, courts, past))
  past.add_round(drawn, drawn.games)
  drawn
}

fn evening(players: Int, courts: Size, rounds: Int) -> List<Round> {
  var past = History(), drawn = List<Round>()
  for _ in 0..rounds { drawn.push(play_round(names(players), courts, edit past)) }
  drawn
}

fn teams_in(rounds: [Round]) -> List<Team> { rounds.flat_map(drawn => drawn.teams()) }

fn repeats(rounds: [Round]) -> Int {
  teams = teams_in(rounds)
  teams.size - Set.of(teams.map(team => team.players().sorted())).size
}

test "a steady group partners everyone once before anyone twice" {
  courts = each(1..=4)
  expect repeats(evening(4 * courts, courts, 4 * courts - 1)) == 0
  expect repeats(evening(4 * courts + 1, courts, 4 * courts + 1)) == 0
}

test "an ordinary evening of eight rounds repeats no partner" {
  expect repeats(evening(each(10..=22), each(2..=4), 8)) == 0
}

test "eight players on one court don't stay in the same two fours" {
  expect repeats(evening(8, 1, 10)) == 0
}

test "of five players, nobody sits out again until everyone has" {
  benched = evening(5, 1, 15).map(drawn => drawn.bench[0])
  for turn in benched.chunks(5) { expect Set.of(turn).size == 5 }
  for i in 1..benched.size { expect benched[i] != benched[i - 1] }
}

test "teams face new opponents when they can" {
  [first, second] = evening(16, 4, 2) else never
  var past = History()
  past.add_round(first, first.games)
  for game in second.games { expect times_met(game.home, game.away, past) == 0 }
  expect times_met(first.games[0].home, first.games[0].away, past) == 4
}

// A slow model: the fewest earlier partnerships among all the ways to pair these players that split
// up the latest round's teams.
fn fewest_repeats(players: [Text], earlier: [Team], latest: [Team]) -> Int? {
  first = players.first() else return 0
  totals = players[1..].filter_map(second => {
    if latest.any(team => team.has(first) and team.has(second)) { return none }
    rest = try fewest_repeats(players[1..].filter(id => id != second), earlier, latest)
    some(rest + earlier.count(team => team.has(first) and team.has(second)))
  })

  totals.min()
}

test "as people come and go, partners always change, and are the least frequent" (seed: Int) {
  var rng = random.new(seed), past = History(), rounds = List<Round>()
  for _ in 0..12 {
    present = rng.sample(names(10), 4 + rng.below(7))
    drawn = play_round(present, 1 + rng.below(2), edit past)
    (earlier, latest) = (teams_in(rounds), teams_in(rounds.last_items(1)))
    var total = 0
    for team in teams_in([drawn]) {
      total += fewest_repeats(team.players(), earlier, latest) else panic("they kept a partner")
    }

    expect fewest_repeats(drawn.seated(), earlier, latest) == total
    rounds.push(drawn)
  }
}

test "someone who has played more isn't proposed, even as the only new partner" {
  var past = History()
  for _ in 0..3 { _ = play_round(["a", "b", "c", "d"], 1, edit past) }
  for _ in 0..4 { _ = play_round(["e", "f", "g", "h"], 1, edit past) }
  expect propose(["a", "b", "c", "d", "e"], 1, past).sorted() == ["a", "b", "c", "d"]
}
