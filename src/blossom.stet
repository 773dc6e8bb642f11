// Finds the cheapest pairs by Edmonds's blossom algorithm. Items are numbered from 0, and
// `costs[a][b]`, which equals `costs[b][a]` and isn't negative, is what it costs to pair two.
//
// Each item bids for a partner, and a link between two is *tight* once their bids cover its cost.
// Only tight links become pairs, and no link between groups is ever overbid, which is what makes
// the answer the cheapest. Bids are counted in halves, so that they stay whole numbers.

pub type Pair = (Int, Int)

// Each pair has its lower item first, and they're in order.
pub fn cheapest_pairs(costs: [List<Int>], count: Int) -> List<Pair> {
  require 2 * count <= costs.size

  var market = Market {
    costs,
    bids: List.filled(costs.size, 0),
    groups: List.filled_by(costs.size, item => Group { items: [item] }),
    group_of: List.filled_by(costs.size, item => item),
  }

  for _ in 0..count {
    while not market.add_pair() { market.change_bids() }
  }

  market.finish()
}

// One item, or a *blossom*: an odd ring of smaller groups, joined by tight links. Whichever of its
// items is paired outside it, the rest can pair up along the ring, so it acts as one item.
data Group {
  items: List<Int>,
  parts: List<Int> = [],
  ring: List<Pair> = [],  // from each part to the next
  bid: Int = 0,           // what a blossom's items have added to their bids since it formed

  // In these, the group's own item comes first.
  paired_by: Pair? = none,
  reached_by: Pair? = none,  // to its parent in its tree

  side: Side = :unreached,
}

// Each unpaired group is the root of a tree of tight links, whose levels are outer and inner by
// turns. An inner group's only child is its partner. `direction` is the way that its bids move.
table Side  | direction: Int {
  outer     | 1
  inner     | -1
  unreached | 0
}

// `group_of` has each item's outermost group, as a position in `groups`.
type Market { costs: [List<Int>], bids: List<Int>, groups: List<Group>, group_of: List<Int> }

fn Market.group(self, item: Int) -> read Group { @groups[@group_of[item]] }

fn Market.slack(self, a: Int, b: Int) -> Int { 2 * @costs[a][b] - @bids[a] - @bids[b] }

fn Market.pair_up(edit self, link: Pair) {
  @groups[@group_of[link.0]].paired_by = link
  @groups[@group_of[link.1]].paired_by = flipped(link)
}

fn flipped(link: Pair) -> Pair { (link.1, link.0) }

// Grows the trees afresh until two of them meet. It returns false if they run out of tight links.
fn Market.add_pair(edit self) -> Bool {
  for position in @group_of {
    edit group = @groups[position]
    group.side = if group.paired_by is none { :outer } else { :unreached }
    group.reached_by = none
  }

  var outer = List.filled_by(@bids.size, item => item).filter(item => @group(item).side is :outer)
  while outer.pop() is some(a) {
    for b in 0..@bids.size {
      if @slack(a, b) != 0 or @group_of[a] == @group_of[b] { continue }
      match @group(b).side {
        :inner => {}
        :unreached => outer.extend(@grow_tree(a, b))
        :outer => {
          path = @path_through(a, b)
          if @group_of[path[0].0] != @group_of[path[path.size - 1].1] {
            // It goes from one root to another, so swapping its pairs for its other links adds one.
            for i in 0..path.size by 2 { @pair_up(path[i]) }
            return true
          }

          outer.extend(@form_blossom(path))
        }
      }
    }
  }

  false
}

// Puts `b` and its partner under `a`, and returns the items that are now outer.
fn Market.grow_tree(edit self, a: Int, b: Int) -> List<Int> {
  link = @group(b).paired_by else panic("an unpaired group is a root")
  for (up, side) in [((b, a), Side.inner), (flipped(link), Side.outer)] {
    edit group = @groups[@group_of[up.0]]
    (group.reached_by, group.side) = (up, side)
  }

  @group(link.1).items
}

// The links down to `a`, across to `b` and up again, leaving out any that both ways share.
fn Market.path_through(self, a: Int, b: Int) -> List<Pair> {
  var from_a = @path_to_root(a), from_b = @path_to_root(b)
  while not from_a.is_empty() and from_a.last() == from_b.last() {
    (_, _) = (from_a.pop(), from_b.pop())
  }

  from_a.reversed().map(flipped) + [(a, b)] + from_b
}

fn Market.path_to_root(self, item: Int) -> List<Pair> {
  var path = List<Pair>(), at = item
  while @group(at).reached_by is some(link) {
    path.push(link)
    at = link.1
  }

  path
}

// The blossom takes its first part's place in the tree. This returns the items that are now outer.
fn Market.form_blossom(edit self, ring: [Pair]) -> List<Int> {
  parts = ring.map(link => @group_of[link.0])
  inner = parts.filter(part => @groups[part].side is :inner).flat_map(part => @groups[part].items)
  items = parts.flat_map(part => @groups[part].items)
  for item in items { @group_of[item] = @groups.size }
  @groups.push(Group { ..@groups[parts[0]], items, parts, ring: ring.list(), bid: 0 })
  inner
}

// Moves the bids until another link is tight, or an inner blossom has no bid left and is opened.
// The trees' own links stay tight, so each call lets them grow further.
fn Market.change_bids(edit self) {
  directions = @group_of.map(position => @groups[position].side.direction)
  var step = Int.max_value()
  for a in 0..@bids.size {
    if @is_in_inner_blossom(a) { step = min(step, @group(a).bid) }
    for b in 0..a {
      speed = directions[a] + directions[b]
      if speed > 0 and @group_of[a] != @group_of[b] { step = min(step, @slack(a, b) / speed) }
    }
  }

  for item, direction in directions { @bids[item] += step * direction }
  for position in Set.of(@group_of) {
    edit group = @groups[position]
    group.bid += step * group.side.direction
  }

  for item in 0..@bids.size {
    if @is_in_inner_blossom(item) and @group(item).bid == 0 { @open_blossom(item) }
  }
}

fn Market.is_in_inner_blossom(self, item: Int) -> Bool {
  @group(item).side is :inner and @group(item).items.size > 1
}

// Replaces the outermost blossom round `item` with its parts, and pairs those along its ring.
fn Market.open_blossom(edit self, item: Int) {
  blossom = copy @group(item)
  for part in blossom.parts {
    @groups[part].side = :unreached
    for member in @groups[part].items { @group_of[member] = part }
  }

  // With no partner outside, it's cheapest to leave out the item that has had to bid most.
  base = blossom.paired_by?.0 else (blossom.items.max_by(member => @bids[member]) else never)
  first = blossom.parts.find(@group_of[base]) else never
  @groups[@group_of[base]].paired_by = blossom.paired_by
  for i in 1..blossom.ring.size by 2 { @pair_up(blossom.ring[(first + i) % blossom.ring.size]) }
}

fn Market.finish(edit self) -> List<Pair> {
  var pairs = List<Pair>()
  for item in 0..@bids.size {
    while @group(item).items.size > 1 { @open_blossom(item) }
    if @group(item).paired_by is some(pair) and item < pair.1 { pairs.push(pair) }
  }

  pairs
}
