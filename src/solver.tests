type Node = Int where 0 <= it <= 3
type Small = Int where 0 <= it <= 2
data SmallEdge { from: Node, to: Node, low: Small, slack: Small, is_chosen: Bool }
type SmallEdges = List<SmallEdge> where it.size <= 7

fn network_of(edges: [SmallEdge]) -> Network {
  Network {
    node_count: 4,
    edges: edges.map(edge => Edge {
      from: edge.from,
      to: edge.to,
      range: Range { low: edge.low, high: edge.low + edge.slack },
    }),
  }
}

// Tries every amount on every edge, and lists the chosen edges' total wherever the nodes balance.
fn possible_totals(edges: [SmallEdge], chosen: [Bool]) -> List<Int> {
  var totals = List<Int>()
  for combination in 0..3.pow(edges.size) {
    var gains = [0; 4], sum = 0, digits = combination
    for i, edge in edges {
      amount = edge.low + min(digits % 3, edge.slack)
      digits /= 3
      gains[edge.from] -= amount
      gains[edge.to] += amount
      if chosen[i] { sum += amount }
    }

    if gains == [0; 4] { totals.push(sum) }
  }

  totals
}

test "the range is the same as by trying every amount" (edges: SmallEdges) {
  network = network_of(edges)
  chosen = edges.map(edge => edge.is_chosen and edge.to == outside)
  totals = possible_totals(edges, chosen)
  (some(low), some(high)) = (totals.min(), totals.max()) else return
  expect range_of(network, balance(network), chosen) == Range { low, high }
}

test "what comes back from a round trip cancels what went out" {
  edges = [
    Edge { from: outside, to: 1, range: Range.exactly(100) },
    Edge { from: 1, to: 2, range: Range { low: 10, high: 30 } },
    Edge { from: 1, to: 3, range: Range { low: 0, high: 500 } },
    Edge { from: 2, to: outside, range: Range { low: 5, high: 6 } },
    Edge { from: 2, to: 3, range: Range { low: 0, high: 500 } },
    Edge { from: 3, to: outside, range: Range { low: 0, high: 500 } },
  ]
  network = Network { node_count: 4, edges }
  what_is_left = [false, false, false, false, false, true]
  expect range_of(network, balance(network), what_is_left) == Range { low: 94, high: 95 }
}
