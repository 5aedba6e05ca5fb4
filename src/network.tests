fn edge(from: Size, to: Size, low: Pounds, high: Pounds) -> Edge {
  Edge { from, to, range: Range { low, high } }
}

// A pile of 90 to 110 pounds, from which 20 to 30 are taken. The last edge is what's left.
fn pile() -> Network {
  Network { node_count: 2, edges: [edge(0, 1, 90, 110), edge(1, 0, 20, 30), edge(1, 0, 0, 500)] }
}

const what_is_left = [false, false, true]

test "a region around the pile bounds what's left" {
  expect pile().bound(what_is_left, [false, true]) == Range { low: 60, high: 90 }
}

test "an empty region gives the edge's own range" {
  expect pile().bound(what_is_left, [false, false]) == Range { low: 0, high: 500 }
}

test "amounts have to be in range, and to balance" {
  expect pile().checked_total([100, 25, 75], what_is_left) == 75
  expect pile().checked_total([100, 35, 65], what_is_left) is none
  expect pile().checked_total([100, 25, 76], what_is_left) is none
}
