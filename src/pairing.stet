// Who plays with whom. This only proposes, and seating.stet decides.
import ./blossom { Pair }
import ./history { History }
import ./matching
import ./round { Team }
import ./seating

// This outweighs any number of older repeats, so nobody keeps their partner.
const cost_of_same_partner = 1_000_000

// Returns the players to seat, with each two being a team and each four a game. The same history
// and request always give the same answer, so drawing again is no way to fish for a better partner.
pub fn propose(
  present: [Text],
  court_count: Size,
  past: History,
  requested: Team? = none,
) -> List<Text> {
  game_count = seating.game_count(present.size, court_count)
  if game_count == 0 { return [] }

  seats = 4 * game_count
  teams = teams_around(requested, present, seats, past) else choose_teams(present, seats, past)
  costs = teams.map(one => teams.map(other => times_met(one, other, past)))
  games = matching.improve(List.filled_by(game_count, i => (2 * i, 2 * i + 1)), costs, teams.size)
  games.flat_map(((home, away)) => teams[home].players() + teams[away].players())
}

// Those who have played least come first, and of those, whoever has waited longest.
pub fn waiting_line(present: [Text], past: History) -> List<Text> {
  present.sorted_by(id => (past.games_of(id), past.last_round_of(id)))
}

// How many at the front of the line are sure of a seat. Anyone who is level with the first person
// left over isn't, since choosing among those keeps the same group from always playing together.
pub fn sure_seats(line: [Text], seats: Size, past: History) -> Int {
  left_over = line.get(seats) else return seats
  line.count(id => past.games_of(id) < past.games_of(left_over))
}

// How many at the front of the line have any chance of a seat.
pub fn contenders(line: [Text], seats: Size, past: History) -> Int {
  last_in = line.get(seats - 1) else return 0
  line.count(id => past.games_of(id) <= past.games_of(last_in))
}

// The requested team, and the best choice for the other seats. It's none if the request has to
// wait, which it does rather than take the seat of someone who has played less, or leave anyone
// with their last partner.
fn teams_around(requested: Team?, present: [Text], seats: Size, past: History) -> List<Team>? {
  team = try requested
  if not present.has(team.first) or not present.has(team.second) { return none }
  others = present.filter(id => not team.has(id))
  if waiting_line(others, past).get(seats - 2) is some(left_over)
      and team.players().any(id => past.games_of(id) > past.games_of(left_over)) {
    return none
  }

  var teams = choose_teams(others, seats - 2, past)
  teams.insert(0, team)
  if teams.any(it => past.just_partnered(it.first, it.second)) { none } else { teams }
}

fn choose_teams(present: [Text], seats: Size, past: History) -> List<Team> {
  line = waiting_line(present, past)
  candidates = line[..contenders(line, seats, past)]
  costs = candidates.map(a => candidates.map(b => partner_cost(a, b, past)))
  start = round_robin(present, line, seats, past.rounds)
  pairs = matching.improve(start, costs, sure_seats(line, seats, past))
  pairs.map(((a, b)) => Team { first: line[a], second: line[b] })
}

fn partner_cost(a: Str, b: Str, past: History) -> Int {
  if past.just_partnered(a, b) { cost_of_same_partner } else { past.times_partnered(a, b) }
}

fn times_met(one: Team, other: Team, past: History) -> Int {
  one.players().sum(a => other.players().sum(b => past.times_opposed(a, b)))
}

// Pairs the front of the line by the circle method: everyone stands in a circle, and partners are
// equally far from a pivot, on either side of it. Choosing well for each round alone can force a
// repeat later on, but this lets a steady group partner everyone once before anyone twice.
fn round_robin(present: [Text], line: [Text], seats: Size, round_count: Int) -> List<Pair> {
  spots = line.map(id => present.find(id) else never)

  // With nobody left over, the last player stands outside the circle, and partners the pivot.
  circle = if line.size == seats { seats - 1 } else { line.size }
  pivot = spots.get(seats) else (round_count % circle)
  nearest_first = List.filled_by(seats, i => i).sorted_by(i => {
    gap = (spots[i] - pivot).abs()
    if spots[i] == circle { 0 } else { min(gap, circle - gap) }
  })

  List.filled_by(seats / 2, i => (nearest_first[2 * i], nearest_first[2 * i + 1]))
}
