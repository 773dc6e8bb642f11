// Pairs up items as cheaply as it can. Items are numbered from 0, and `costs[a][b]`, which equals
// `costs[b][a]` and isn't negative, is what it costs to pair two of them.

pub type Pair = (Int, Int)

// Up to this many items, which covers an ordinary night, the search always runs to its end.
const max_exact_items = 24

// With more items, it stops after this many steps, which take a few milliseconds.
const max_steps = 100_000

// Returns as many pairs as `start` has, and keeps `start` unless something is cheaper. The items
// below `required` have to be paired, as they are in `start`. Of the others, it tries the earlier
// ones first.
//
// For up to `max_exact_items`, the answer is the cheapest there is. With more, the search may run
// out of steps, but no two pairs could then save anything by trading members.
pub fn improve(start: [Pair], costs: [List<Int>], required: Int) -> List<Pair> {
  avoidable = avoidable_costs(costs, required)
  var search = Search {
    choices: List.filled_by(costs.size, item => choices_for(item, avoidable)),
    required,
    is_taken: List.filled(costs.size, false),
    best: start.list(),
    best_cost: total_cost(start, avoidable),
  }

  search.extend(0, cost: 0, room: 2 * start.size - required)

  var pairs = take search.best

  // Each trade lowers the total, so this ends.
  while trade_members(edit pairs, costs) {}
  pairs
}

pub fn total_cost(pairs: [Pair], costs: [List<Int>]) -> Int { pairs.sum(((a, b)) => costs[a][b]) }

// Takes off what every answer has to pay, so that the search can drop a poor one sooner. That's the
// cheapest pair's cost for each pair, and then the least that's left for each required item.
fn avoidable_costs(costs: [List<Int>], required: Int) -> List<List<Int>> {
  floor = List.filled_by(costs.size, item => least_for(item, costs)).min() else 0
  var left = costs.map(row => row.map(cost => cost - floor))
  for item in 0..required {
    least = least_for(item, left)
    for other in 0..left.size {
      left[item][other] -= least
      left[other][item] -= least
    }
  }

  left
}

fn least_for(item: Int, costs: [List<Int>]) -> Int {
  (costs[item][..item] + costs[item][item + 1..]).min() else 0
}

data Choice { item: Int, cost: Int }

// The later items that `item` could go with, cheapest first.
fn choices_for(item: Int, costs: [List<Int>]) -> List<Choice> {
  var choices = List<Choice>()
  for other in item + 1..costs.size {
    choices.push(Choice { item: other, cost: costs[item][other] })
  }

  choices.sorted_by(choice => choice.cost)
}

type Search {
  choices: List<List<Choice>>,
  required: Int,
  is_taken: List<Bool>,
  pairs: List<Pair> = [],
  best: List<Pair>,
  best_cost: Int,
  steps: Int = 0,
  cheapest_to: Map<Position, Int> = Map(),
}

// All that the rest of a search depends on. `left` has a bit for each item that's still free.
data Position { left: Int, room: Int }

// Tries each way of going on from `item`, and drops a way once it costs as much as the best one so
// far. `room` is how many more items may be paired that aren't required.
// allow(may-not-terminate): each call moves on by one item, and stops after the last.
fn Search.extend(edit self, item: Int, cost: Int, room: Int) {
  if @pairs.size == @best.size {
    (@best, @best_cost) = (@pairs, cost)
    return
  }

  if item == @choices.size or @steps == max_steps { return }
  if @is_taken[item] { return @extend(item + 1, cost, room) }
  if @choices.size > max_exact_items {
    @steps += 1
  } else if not @record_if_cheapest(item, cost, room) {
    return
  }

  for position in 0..@choices[item].size {
    choice = @choices[item][position]
    if cost + choice.cost >= @best_cost { break }
    room_left = room - Int(item >= @required) - Int(choice.item >= @required)
    if @is_taken[choice.item] or room_left < 0 { continue }

    @is_taken[choice.item] = true
    @pairs.push((item, choice.item))
    @extend(item + 1, cost + choice.cost, room_left)
    _ = @pairs.pop()
    @is_taken[choice.item] = false
  }

  if item >= @required and cost < @best_cost { @extend(item + 1, cost, room) }
}

// Many ways of pairing the earlier items leave the same ones free. This returns false if the search
// has already gone on from here at no greater cost.
fn Search.record_if_cheapest(edit self, item: Int, cost: Int, room: Int) -> Bool {
  var left = 0
  for later in item..@is_taken.size {
    if not @is_taken[later] { left |= 1 << later }
  }

  edit cheapest = @cheapest_to.get_or_insert(Position { left, room }, Int.max_value())
  if cheapest <= cost { return false }
  cheapest = cost
  true
}

// Makes each trade between two pairs that saves something, and returns whether there was one.
fn trade_members(edit pairs: [Pair], costs: [List<Int>]) -> Bool {
  var has_traded = false
  for i in 0..pairs.size {
    for j in 0..i {
      ((a, b), (c, d)) = (pairs[i], pairs[j])
      for trade in [[(a, c), (b, d)], [(a, d), (b, c)]] {
        if total_cost(trade, costs) < total_cost([pairs[i], pairs[j]], costs) {
          (pairs[i], pairs[j]) = (trade[0], trade[1])
          has_traded = true
        }
      }
    }
  }

  has_traded
}
