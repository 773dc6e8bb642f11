import random

fn random_costs(size: Int, seed: Int) -> List<List<Int>> {
  var rng = random.new(seed), costs = List.filled(size, List.filled(size, 0))
  for a in 0..size {
    for b in 0..a {
      costs[a][b] = rng.below(4)
      costs[b][a] = costs[a][b]
    }
  }

  costs
}

fn neighbors(count: Int) -> List<Pair> { List.filled_by(count, i => (2 * i, 2 * i + 1)) }

// A slow model, which works out the cheapest way to pair up every subset of the items.
fn least_cost(costs: [List<Int>], pair_count: Int, required: Int) -> Int {
  var cheapest = Map<Int, Int>()
  cheapest[0] = 0
  for _ in 0..pair_count {
    var next = Map<Int, Int>()
    for used, cost in cheapest {
      for a in 0..costs.size {
        for b in 0..a {
          both = (1 << a) | (1 << b)
          if (used & both) != 0 { continue }
          edit least = next.get_or_insert(used | both, Int.max_value())
          least = min(least, cost + costs[a][b])
        }
      }
    }

    cheapest = next
  }

  needed = (1 << required) - 1
  cheapest.filter((used, _) => (used & needed) == needed).values().min() else never
}

type Small = Int where 0 <= it <= 10

test "it finds the cheapest pairs" (
  size: Small,
  pairs_wanted: Small,
  required_wanted: Small,
  seed: Int,
) {
  costs = random_costs(size, seed)
  pair_count = min(pairs_wanted, size / 2)
  required = min(required_wanted, 2 * pair_count)
  pairs = improve(neighbors(pair_count), costs, required)

  paired = Set.of(pairs.flat_map(((a, b)) => [a, b]))
  expect pairs.size == pair_count and paired.size == 2 * pair_count
  for item in 0..required { expect paired.has(item) }
  expect pairs.sum(((a, b)) => costs[a][b]) == least_cost(costs, pair_count, required)
}

test "it finds the cheapest pairs when some items cost more, whoever they go with" (
  required: Small,
  seed: Int,
) {
  var rng = random.new(seed)
  (extra, base) = (List.filled_by(10, _ => rng.below(4)), random_costs(10, seed))
  costs = List.filled_by(10, a => List.filled_by(10, b => base[a][b] + extra[a] + extra[b]))
  pair_count = max(3, required.ceil_div(2))
  pairs = improve(neighbors(pair_count), costs, required)
  expect pairs.sum(((a, b)) => costs[a][b]) == least_cost(costs, pair_count, required)
}

// Points that lie close together make odd rings, which have to be formed and later opened.
test "it finds the closest pairs of points" (pairs_wanted: Small, seed: Int) {
  var rng = random.new(seed)
  points = List.filled_by(11, _ => (rng.below(100), rng.below(100)))
  costs = points.map(a => points.map(b => (a.0 - b.0).pow(2) + (a.1 - b.1).pow(2)))
  pair_count = min(pairs_wanted, 5)
  required = rng.below(2 * pair_count + 1)
  pairs = improve(neighbors(pair_count), costs, required)
  expect Set.of(pairs.flat_map(((a, b)) => [a, b])).size == 2 * pair_count
  expect pairs.sum(((a, b)) => costs[a][b]) == least_cost(costs, pair_count, required)
}

type ClubCount = Int where 1 <= it <= 15

// The items are dealt into clubs of eight, and a pair from two clubs costs too much to be chosen.
// So the slow model can work out the answer one club at a time.
test "it finds the cheapest pairs among up to 120 items" (club_count: ClubCount, seed: Int) {
  set_time_limit(3m)
  size = 8 * club_count
  var rng = random.new(seed), dealt = List.filled_by(size, item => item)
  rng.shuffle(edit dealt)
  required = rng.below(size + 1)

  // `cheapest` has the least that each number of pairs can cost, in the clubs so far.
  var costs = List.filled(size, List.filled(size, 1000)), cheapest = Map.of([0], _ => (0, 0))
  for hand in dealt.chunks(8) {
    (club, own_costs) = (hand.sorted(), random_costs(8, rng.below(1_000_000)))
    for i, a in club {
      for j, b in club { costs[a][b] = own_costs[i][j] }
    }

    cheapest = add_club(cheapest, own_costs, club.count(item => item < required))
  }

  pair_count = cheapest.keys()[rng.below(cheapest.size)]
  pairs = improve(neighbors(pair_count), costs, required)
  paired = Set.of(pairs.flat_map(((a, b)) => [a, b]))
  expect pairs.size == pair_count and paired.size == 2 * pair_count
  for item in 0..required { expect paired.has(item) }
  expect cheapest.get(pair_count) == pairs.sum(((a, b)) => costs[a][b])
}

fn add_club(cheapest: Map<Int, Int>, costs: [List<Int>], required: Int) -> Map<Int, Int> {
  var next = Map<Int, Int>()
  for own_count in required.ceil_div(2)..=costs.size / 2 {
    own_cost = least_cost(costs, own_count, required)
    for count, cost in cheapest {
      edit least = next.get_or_insert(count + own_count, Int.max_value())
      least = min(least, cost + own_cost)
    }
  }

  next
}

test "it keeps the start when nothing is cheaper" {
  expect improve([(0, 3), (2, 1)], List.filled(5, List.filled(5, 1)), 0) == [(0, 3), (2, 1)]
}

test "it saves partners for the last items" {
  // The last 40 items are costly only with each other.
  costs = List.filled_by(96, a => List.filled_by(96, b => Int(a >= 56 and b >= 56)))
  pairs = improve(neighbors(48), costs, 96)
  expect total_cost(pairs, costs) == 0
  expect Set.of(pairs.flat_map(((a, b)) => [a, b])).size == 96
}
