type Node = Int where 0 <= it <= 3
type Small = Int where 0 <= it <= 2
data SmallEdge { from: Node, to: Node, low: Small, slack: Small, is_chosen: Bool }
type SmallEdges = List<SmallEdge> where it.size <= 7

fn network_of(edges: [SmallEdge]) -> Network {
  Network {
    node_count: 4,
    edges: edges.map(edge => Edge {
      from: edge.from,
      to: edge.to,
      range: Range { low: edge.low, high: edge.low + edge.slack },
    }),
  }
}

// Tries every amount on every edge, and lists the chosen edges' total wherever the nodes balance.
fn possible_totals(edges: [SmallEdge], chosen: [Bool]) -> List<Int> {
  var totals = List<Int>()
  for combination in 0..3.pow(edges.size) {
    var gains = [0; 4], sum = 0, digits = combination
    for i, edge in edges {
      amount = edge.low + min(digits % 3, edge.slack)
      digits /= 3
      gains[edge.from] -= amount
      gains[edge.to] += amount
      if chosen[i] { sum += amount }
    }

    if gains == [0; 4] { totals.push(sum) }
  }

  totals
}

test "a network's answers are the same as by trying every amount" (edges: SmallEdges) {
  network = network_of(edges)
  chosen = edges.map(edge => edge.is_chosen and edge.to == outside)
  totals = possible_totals(edges, chosen)
  if (totals.min(), totals.max()) is (some(low), some(high)) {
    expect balance(network) is :balanced(flow)
      and range_of(network, flow, chosen) == Range { low, high }
  } else {
    expect balance(network) is :impossible(_)
  }
}

test "what comes back from a round trip cancels what went out" {
  edges = [
    Edge { from: outside, to: 1, range: Range.exactly(100) },
    Edge { from: 1, to: 2, range: Range { low: 10, high: 30 } },
    Edge { from: 1, to: 3, range: Range { low: 0, high: 500 } },
    Edge { from: 2, to: outside, range: Range { low: 5, high: 6 } },
    Edge { from: 2, to: 3, range: Range { low: 0, high: 500 } },
    Edge { from: 3, to: outside, range: Range { low: 0, high: 500 } },
  ]
  network = Network { node_count: 4, edges }
  what_is_left = [false, false, false, false, false, true]
  expect balance(network) is :balanced(flow)
    and range_of(network, flow, what_is_left) == Range { low: 94, high: 95 }
}

test "each conflict along a chain names its own two edges" {
  edges = [
    Edge { from: outside, to: 1, range: Range.exactly(100) },
    Edge { from: 1, to: 2, range: Range.exactly(300) },
    Edge { from: 2, to: outside, range: Range.exactly(250) },
  ]
  expect balance(Network { node_count: 3, edges }) is :impossible(conflicts)
    and conflicts == [
      Conflict { too_high: [1], too_low: [2], gap: 50 },
      Conflict { too_high: [1], too_low: [0], gap: 200 },
    ]
}
