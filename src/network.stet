// A network of ways that salt can go, and what can be concluded from it.
//
// Each edge carries an unknown amount within its range, and at each node as much salt leaves as
// arrives. So the same is true of any region of nodes, and every figure comes from that fact.
import ./amounts { Pounds, Range }

// The node that stands for everywhere but the sheds and trucks.
pub const outside = 0

pub data Edge { from: Size, to: Size, range: Range }

pub data Network { node_count: Size, edges: List<Edge> }
  where every edge in edges { edge.from < node_count and edge.to < node_count }

// Whether these amounts, one for each edge, could be what really happened.
pub spec fn is_possible(network: Network, amounts: [Pounds]) -> Bool {
  amounts.size == network.edges.size
    and every i, edge in network.edges { edge.range.low <= amounts[i] <= edge.range.high }
    and every node in 0..network.node_count {
      gain(network.edges, amounts, node, amounts.size) == 0
    }
}

// What the first `count` edges bring to a node, less what they take from it.
pub spec fn gain(edges: [Edge], amounts: [Pounds], node: Int, count: Int) -> Int {
  if not (0 < count <= edges.size and count <= amounts.size) { return 0 }
  edge = edges[count - 1]
  arriving = if edge.to == node { amounts[count - 1] } else { 0 }
  leaving = if edge.from == node { amounts[count - 1] } else { 0 }
  gain(edges, amounts, node, count - 1) + arriving - leaving
}

// What the chosen edges carry, among the first `count`.
pub spec fn total(amounts: [Pounds], chosen: [Bool], count: Int) -> Int {
  if not (0 < count <= amounts.size and count <= chosen.size) { return 0 }
  total(amounts, chosen, count - 1) + if chosen[count - 1] { amounts[count - 1] } else { 0 }
}

// Returns the total on the chosen edges, or none if the amounts aren't possible.
pub fn Network.checked_total(self, amounts: [Pounds], chosen: [Bool]) -> Pounds? {
  require amounts.size == @edges.size, chosen.size == @edges.size
  claim (result is not none) == is_possible(self, amounts)
  claim if result is some(sum) { sum == total(amounts, chosen, amounts.size) }

  var gains = List.filled(@node_count, Pounds(0)), sum: Pounds = 0
  for at, edge in @edges {
    invariant every node in 0..@node_count { gains[node] == gain(@edges, amounts, node, at) }

    if not edge.range.has(amounts[at]) { return none }
    gains[edge.to] += amounts[at]
    gains[edge.from] -= amounts[at]
    if chosen[at] { sum += amounts[at] }
  }

  if gains.all(gained => gained == 0) { sum } else { none }
}

// Bounds the total on the chosen edges, by adding what enters the region and subtracting what
// leaves it. Those cancel, so any region gives a true answer, and a good one gives a narrow answer.
pub fn Network.bound(self, chosen: [Bool], region: [Bool]) -> Range {
  require chosen.size == @edges.size, region.size == @node_count
  claim every amounts: List<Pounds> {
    if is_possible(self, amounts) {
      result.low <= total(amounts, chosen, amounts.size) <= result.high
    }
  }

  var sum = Range.exactly(0)
  for at, edge in @edges {
    invariant every amounts: List<Pounds> {
      if is_possible(self, amounts) {
        sum.low <= total(amounts, chosen, at) + region_gain(@edges, amounts, region, at) <= sum.high
      }
    }

    is_entering = region[edge.to] and not region[edge.from]
    is_leaving = region[edge.from] and not region[edge.to]
    if chosen[at] and not is_leaving { sum = sum.plus(edge.range) }
    if is_entering { sum = sum.plus(edge.range) }
    if is_leaving and not chosen[at] { sum = sum.minus(edge.range) }
  }

  prove every amounts: List<Pounds> {
    if is_possible(self, amounts) { region_gain(@edges, amounts, region, amounts.size) == 0 }
  } by {
    region_balances(self, amounts, region)
  }

  sum
}

// What the first `count` edges bring into a region, less what they take out of it.
spec fn region_gain(edges: [Edge], amounts: [Pounds], region: [Bool], count: Int) -> Int {
  if not (0 < count <= edges.size and count <= amounts.size) { return 0 }
  edge = edges[count - 1]
  arriving = if region.get(edge.to) == true { amounts[count - 1] } else { 0 }
  leaving = if region.get(edge.from) == true { amounts[count - 1] } else { 0 }
  region_gain(edges, amounts, region, count - 1) + arriving - leaving
}

proof fn region_balances(network: Network, amounts: [Pounds], region: [Bool]) {
  require is_possible(network, amounts), region.size <= network.node_count
  claim region_gain(network.edges, amounts, region, amounts.size) == 0
  decreases region.size

  if region.size > 0 {
    region_balances(network, amounts, region[..region.size - 1])
    last_node_adds_its_gain(network.edges, amounts, region, amounts.size)
  }
}

proof fn last_node_adds_its_gain(edges: [Edge], amounts: [Pounds], region: [Bool], count: Int) {
  require region.size > 0
  claim region_gain(edges, amounts, region, count)
    == region_gain(edges, amounts, region[..region.size - 1], count)
      + if region[region.size - 1] { gain(edges, amounts, region.size - 1, count) } else { 0 }

  if count > 0 { last_node_adds_its_gain(edges, amounts, region, count - 1) }
}

// What leaves one node arrives at another, so the outside balances once all the others do.
pub proof fn outside_balances(network: Network, amounts: [Pounds]) {
  require network.node_count > 0
  require every node in 1..network.node_count {
    gain(network.edges, amounts, node, amounts.size) == 0
  }

  claim gain(network.edges, amounts, outside, amounts.size) == 0

  everywhere = range_list(0, network.node_count).map(_ => true)
  only_outside_gains(network, amounts, everywhere)
}

proof fn only_outside_gains(network: Network, amounts: [Pounds], region: [Bool]) {
  require every node in 1..region.size { gain(network.edges, amounts, node, amounts.size) == 0 }
  require region.size > 0, region[0]
  claim region_gain(network.edges, amounts, region, amounts.size)
    == gain(network.edges, amounts, outside, amounts.size)
  decreases region.size

  if region.size > 1 {
    only_outside_gains(network, amounts, region[..region.size - 1])
    last_node_adds_its_gain(network.edges, amounts, region, amounts.size)
  }
}
