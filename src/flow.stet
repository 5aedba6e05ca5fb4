// A working guess at the amount on each edge, and the search that improves it.
//
// Nothing here is proved. It proposes amounts and regions, and the network checks them.
import graph
import ./amounts { Pounds }
import ./network { Network, outside }

// Edge e has two arcs. Arc 2e goes along it and raises its amount, and arc 2e + 1 goes against it
// and lowers its amount. So the amounts stay in range, though the nodes may not balance.
pub type Flow {
  arcs_from: Frozen<List<List<Size>>>,
  heads: Frozen<List<Size>>,
  room: List<Pounds>,     // how much more each arc can take
  surplus: List<Pounds>,  // what each node gets, less what it gives
}

// A step along the path that a search is on.
data Push { arc: Size, amount: Pounds }

// Starts with every edge at its lowest.
pub fn Flow.new(network: Network) -> Flow {
  var arcs_from = List.filled(network.node_count, List<Size>()), heads = List<Size>()
  var room = List<Pounds>(), surplus = List.filled(network.node_count, Pounds(0))
  for index, edge in network.edges {
    arcs_from[edge.from].push(2 * index)
    arcs_from[edge.to].push(2 * index + 1)
    heads.extend([edge.to, edge.from])
    room.extend([edge.range.high - edge.range.low, 0])
    surplus[edge.from] -= edge.range.low
    surplus[edge.to] += edge.range.low
  }

  Flow { arcs_from: Frozen.of(arcs_from), heads: Frozen.of(heads), room, surplus }
}

pub fn Flow.amounts(self, network: Network) -> List<Pounds> {
  List.filled_by(network.edges.size, edge => network.edges[edge].range.low + @room[2 * edge + 1])
}

// Turns raising into lowering and surplus into shortage, so that one search serves for both.
// The amounts only mean something after an even number of calls.
pub fn Flow.mirror(edit self) {
  for arc in 0..@room.size by 2 { @room.swap(arc, arc + 1) }
  for edit surplus in @surplus { surplus = -surplus }
}

// Passes on as much surplus as it can, to nodes that are short or to the outside.
pub fn Flow.drain(edit self) {
  loop {
    before = @total_surplus()
    if before == 0 { return }
    var next_arc: List<Size> = List.filled(@surplus.size, 0)
    var is_on_path = List.filled(@surplus.size, false)
    for node in 0..@surplus.size {
      if @has_surplus(node) { @drain_node(node, edit next_arc, edit is_on_path) }
    }

    if @total_surplus() == before { return }
  }
}

// Lowers the chosen edges as far as the others allow, and returns the region that holds them up.
// The nodes have to balance already, and the chosen edges have to lead to the outside.
pub fn Flow.lower(edit self, chosen: [Bool]) -> List<Bool> {
  var closed = List<Push>()
  for edge, is_chosen in chosen {
    if not is_chosen { continue }
    @shift(2 * edge + 1, @room[2 * edge + 1])
    closed.push(Push { arc: 2 * edge, amount: replace(edit @room[2 * edge], 0) })
  }

  @drain()
  region = @open_arcs().descendants(@nodes_with_surplus())

  // What's left has no way out but the chosen edges.
  for push in closed { @room[push.arc] = push.amount }
  @drain()
  region
}

// After a drain, returns regions whose surplus has no way out. One that takes in a smaller such
// region is left out, since it would only tell of the same trouble with more records.
pub fn Flow.stuck_regions(self) -> List<List<Bool>> {
  open = @open_arcs()
  leads_to_surplus = open.ancestors(@nodes_with_surplus())
  components = open.strongly_connected_components()
  var regions = List<List<Bool>>()
  for members in components.to_lists() {
    stuck = members.first_where(node => @has_surplus(node)) else continue
    label = components.labels[stuck]
    holds_another = members.any(node => open.successors(node)
      .any(next => { components.labels[next] != label and leads_to_surplus[next] }))
    if not holds_another { regions.push(open.reached([stuck])) }
  }

  regions
}

// A depth-first search that carries the surplus with it, and brings back what it couldn't place.
// A shed's history is a long chain with a little slack at each link. This uses all of that slack in
// one pass, where the graph library's search by shortest paths would take a pass for each link.
fn Flow.drain_node(edit self, start: Size, edit next_arc: [Size], edit is_on_path: [Bool]) {
  var path = List<Push>(), node = start
  is_on_path[start] = true
  loop {
    if @surplus[node] > 0 and @arcs_from[node].get(next_arc[node]) is some(arc) {
      head = @heads[arc]
      if @room[arc] == 0 or is_on_path[head] {
        next_arc[node] += 1
        continue
      }

      amount = min(@surplus[node], @room[arc])
      @shift(arc, amount)
      if head == outside { continue }
      path.push(Push { arc, amount })
      is_on_path[head] = true
      node = head
    } else {
      is_on_path[node] = false
      push = path.pop() else return
      back = opposite(push.arc)
      unplaced = @surplus[node].clamp(0, push.amount)
      @shift(back, unplaced)
      node = @heads[back]
      if unplaced > 0 { next_arc[node] += 1 }
    }
  }
}

fn opposite(arc: Size) -> Size { arc ^ 1 }

fn Flow.shift(edit self, arc: Size, amount: Pounds) {
  @room[arc] -= amount
  @room[opposite(arc)] += amount
  @surplus[@heads[opposite(arc)]] -= amount
  @surplus[@heads[arc]] += amount
}

// The outside balances by itself once all the other nodes do.
fn Flow.has_surplus(self, node: Size) -> Bool { node != outside and @surplus[node] > 0 }

fn Flow.nodes_with_surplus(self) -> List<Bool> {
  List.filled_by(@surplus.size, node => @has_surplus(node))
}

fn Flow.total_surplus(self) -> Pounds {
  var sum: Pounds = 0
  for node, surplus in @surplus {
    if @has_surplus(node) { sum += surplus }
  }

  sum
}

// The arcs that could still take some salt.
fn Flow.open_arcs(self) -> graph.Graph {
  graph.Graph.of(
    @arcs_from,
    (edit open, arcs) => for arc in arcs {
      if @room[arc] > 0 { open.add(@heads[arc]) }
    },
  )
}
