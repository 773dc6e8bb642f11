// Pairs up items as cheaply as possible. Items are numbered from 0, and `costs[a][b]`, which equals
// `costs[b][a]` and isn't negative, is what it costs to pair two of them.
import ./blossom { Pair }

// Returns the cheapest way to make as many pairs as `start` has. The items below `required` have to
// be paired, as they are in `start`. Of equally cheap ways, it takes one with the earliest items,
// and it keeps `start` unless something is better.
pub fn improve(start: [Pair], costs: [List<Int>], required: Int) -> List<Pair> {
  // One unit of cost outweighs all of the items' numbers, and leaving out a required item outweighs
  // all of the costs.
  unit = costs.size * costs.size
  surcharge = unit * (1 + start.size * (costs.filter_map(row => row.max()).max() else 0))
  fees = List.filled_by(costs.size, item => if item < required { item } else { item + surcharge })
  weights = List.filled_by(costs.size, a => {
    List.filled_by(costs.size, b => unit * costs[a][b] + fees[a] + fees[b])
  })

  best = blossom.cheapest_pairs(weights, start.size)
  if total_cost(best, weights) < total_cost(start, weights) { best } else { start.list() }
}

fn total_cost(pairs: [Pair], costs: [List<Int>]) -> Int { pairs.sum(((a, b)) => costs[a][b]) }
