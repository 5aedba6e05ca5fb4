// A working guess at the amount on each edge, and the search that improves it.
//
// Nothing here is proved. It proposes amounts and regions, and the network checks them.
import graph
import ./amounts { Pounds }
import ./network { Network, outside }

// Edge e has two arcs. Arc 2e goes along it and raises its amount, and arc 2e + 1 goes against it
// and lowers its amount. So the amounts stay in range, though the nodes may not balance.
pub type Flow {
  arcs_from: Frozen<List<List<Size>>>,
  heads: Frozen<List<Size>>,
  room: List<Pounds>,     // how much more each arc can take
  surplus: List<Pounds>,  // what each node gets, less what it gives
}

// Starts with every edge at its lowest.
pub fn Flow.new(network: Network) -> Flow {
  var arcs_from = List.filled(network.node_count, List<Size>()), heads = List<Size>()
  var room = List<Pounds>(), surplus = List.filled(network.node_count, Pounds(0))
  for index, edge in network.edges {
    arcs_from[edge.from].push(2 * index)
    arcs_from[edge.to].push(2 * index + 1)
    heads.extend([edge.to, edge.from])
    room.extend([edge.range.high - edge.range.low, 0])
    surplus[edge.from] -= edge.range.low
    surplus[edge.to] += edge.range.low
  }

  Flow { arcs_from: Frozen.of(arcs_from), heads: Frozen.of(heads), room, surplus }
}

pub fn Flow.amounts(self, network: Network) -> List<Pounds> {
  List.filled_by(network.edges.size, edge => network.edges[edge].range.low + @room[2 * edge + 1])
}

// Turns raising into lowering and surplus into shortage, so that one search serves for both.
// The amounts only mean something after an even number of calls.
pub fn Flow.mirror(edit self) {
  for arc in 0..@room.size by 2 { @room.swap(arc, arc + 1) }
  for edit surplus in @surplus { surplus = -surplus }
}

// Passes on as much surplus as it can, to nodes that are short or to the outside.
//
// This is the push-relabel method. A shed's history is a long chain with a little slack at each
// link, and a search by whole paths, such as the graph library's, takes a pass for each link.
pub fn Flow.drain(edit self) {
  loop {
    var heights = @distances_to_relief(), active = Deque<Size>()
    for node, height in heights {
      if @has_surplus(node) and height < heights.size { active.push_back(node) }
    }

    if active.is_empty() { return }

    // Heights drift from the true distances as arcs fill up, so they're soon measured again.
    for _ in 0..heights.size {
      node = active.pop_front() else break
      @discharge(node, edit heights, edit active)
    }
  }
}

// Lowers the chosen edges as far as the others allow, and returns the region that holds them up.
// The nodes have to balance already, and the chosen edges have to lead to the outside.
pub fn Flow.lower(edit self, chosen: [Bool]) -> List<Bool> {
  var closed = Map<Size, Pounds>()
  for edge, is_chosen in chosen {
    if not is_chosen { continue }
    @shift(2 * edge + 1, @room[2 * edge + 1])
    closed[2 * edge] = replace(edit @room[2 * edge], 0)
  }

  @drain()
  region = @open_arcs().descendants(@nodes_with_surplus())

  // What's left has no way out but the chosen edges.
  for arc, room in closed { @room[arc] = room }
  @drain()
  region
}

// After a drain, returns the nodes of each region whose surplus has no way out. One that takes in a
// smaller such region is left out, since it would only tell of the same trouble with more records.
pub fn Flow.stuck_regions(self) -> List<List<u32>> {
  open = @open_arcs()
  leads_to_surplus = open.ancestors(@nodes_with_surplus())
  components = open.strongly_connected_components()
  var regions = List<List<u32>>()
  for members in components.to_lists() {
    stuck = members.first_where(node => @has_surplus(node)) else continue
    label = components.labels[stuck]
    holds_another = members.any(node => {
      open.successors(node).any(next => components.labels[next] != label and leads_to_surplus[next])
    })

    if not holds_another { regions.push(open.reachable([stuck])) }
  }

  regions
}

// How many open arcs lead from each node to the outside or to a node that's short. If none do, it's
// the number of nodes.
fn Flow.distances_to_relief(self) -> List<Size> {
  unreachable = @surplus.size
  var distances: List<Size> = List.filled(@surplus.size, unreachable), queue = Deque<Size>()
  for node, surplus in @surplus {
    if node == outside or surplus < 0 {
      distances[node] = 0
      queue.push_back(node)
    }
  }

  while queue.pop_front() is some(node) {
    for arc in @arcs_from[node] {
      neighbor = @heads[arc]
      if distances[neighbor] == unreachable and @room[opposite(arc)] > 0 {
        distances[neighbor] = distances[node] + 1
        queue.push_back(neighbor)
      }
    }
  }

  distances
}

// Pushes a node's surplus downhill. If some is left, it raises the node for another turn.
fn Flow.discharge(edit self, node: Size, edit heights: [Size], edit active: Deque<Size>) {
  var lowest_open = heights.size
  for index in 0..@arcs_from[node].size {
    arc = @arcs_from[node][index]
    if @room[arc] == 0 { continue }
    head = @heads[arc]
    if heights[head] >= heights[node] {
      lowest_open = min(lowest_open, heights[head])
      continue
    }

    was_active = @has_surplus(head)
    @shift(arc, min(@surplus[node], @room[arc]))
    if @has_surplus(head) and not was_active { active.push_back(head) }
    if @surplus[node] == 0 { return }
  }

  heights[node] = min(lowest_open + 1, heights.size)
  if heights[node] < heights.size { active.push_back(node) }
}

fn opposite(arc: Size) -> Size { arc ^ 1 }

fn Flow.shift(edit self, arc: Size, amount: Pounds) {
  @room[arc] -= amount
  @room[opposite(arc)] += amount
  @surplus[@heads[opposite(arc)]] -= amount
  @surplus[@heads[arc]] += amount
}

// The outside balances by itself once all the other nodes do.
fn Flow.has_surplus(self, node: Size) -> Bool { node != outside and @surplus[node] > 0 }

fn Flow.nodes_with_surplus(self) -> List<Bool> {
  List.filled_by(@surplus.size, node => @has_surplus(node))
}

// The arcs that could still take some salt.
fn Flow.open_arcs(self) -> graph.Graph {
  graph.Graph.of(
    @arcs_from,
    (edit open, arcs) => for arc in arcs {
      if @room[arc] > 0 { open.add(@heads[arc]) }
    },
  )
}
