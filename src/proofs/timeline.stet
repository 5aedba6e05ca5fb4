// Why a timeline allows just what its records do.
//
// While it's being built, a network doesn't balance: what each place holds is waiting at the end of
// its chain. Each step of the builder changes the stocks that can be waiting there, in the same way
// as its record changes the stocks that the county could hold.
part of timeline

spec fn is_in(range: Range, pounds: Int) -> Bool { range.low <= pounds <= range.high }

// A stock at the ends of the chains, but with so many pounds of it taken from one node to another.
spec data Waiting { owners: Owners, stock: Stock, from: Int = 0, to: Int = 0, pounds: Int = 0 }

spec fn pile(owners: Owners, stock: Stock, node: Size) -> Int {
  if owners.get(node) is some(name) { stock.at(name) } else { 0 }
}

spec fn shift(from: Int, to: Int, pounds: Int, node: Int) -> Int {
  (if node == to { pounds } else { 0 }) - (if node == from { pounds } else { 0 })
}

spec fn Waiting.at(self, node: Size) -> Int {
  pile(@owners, @stock, node) + shift(@from, @to, @pounds, node)
}

spec fn Builder.leaves(self, amounts: [Pounds], waiting: Waiting) -> Bool {
  amounts.size == @edges.size
    and every i, edge in @edges { is_in(edge.range, amounts[i]) }
    and every node: Size {
      node == outside or gain(@edges, amounts, node, amounts.size) == waiting.at(node)
    }
    and total(amounts, picks(@roles, :on_roads), amounts.size) == waiting.stock.on_roads
}

spec fn Builder.can_leave(self, waiting: Waiting) -> Bool {
  opaque
  any amounts: List<Pounds> { @leaves(amounts, waiting) }
}

spec fn Builder.can_hold(self, stock: Stock) -> Bool {
  @can_leave(Waiting { owners: @owners, stock })
}

spec fn Builder.room(self, name: Text) -> Range? {
  if @chains.get(name) is some(chain) { chain.room.range } else { none }
}

spec fn Builder.end(self, name: Text) -> Size? {
  if @chains.get(name) is some(chain) { chain.end } else { none }
}

spec fn Builder.is_tidy(self) -> Bool {
  @roles.size == @edges.size
    and every role in @roles { role is not :remains_in(_) }
    and every edge in @edges { edge.from < @node_count and edge.to < @node_count }
    and every name: Text {
      if @end(name) is some(node) { node < @node_count and @owners.get(node) == name }
    }
    and every node: Size {
      if @owners.get(node) is some(name) { @end(name) == node }
    }
}

spec fn Builder.has_same_rooms(self, before: Builder) -> Bool {
  every name: Text { @room(name) == before.room(name) }
}

// One more edge.

spec fn Builder.has_one_more(self, before: Builder, edge: Edge, role: Role) -> Bool {
  before.roles.size == before.edges.size
    and @edges == before.edges + [edge]
    and @roles == before.roles + [role]
}

// Whether so many pounds along an edge make the difference between what waits before and after.
spec fn accounts_for(edge: Edge, role: Role, pounds: Int, before: Waiting, after: Waiting) -> Bool {
  after.stock.on_roads == before.stock.on_roads + (if role is :spread { pounds } else { 0 })
    and every node: Size {
      node == outside or after.at(node) == before.at(node) + shift(edge.from, edge.to, pounds, node)
    }
}

proof fn last_amount(
  before: Builder,
  after: Builder,
  edge: Edge,
  role: Role,
  amounts: [Pounds],
  was: Waiting,
  now: Waiting,
) {
  require after.has_one_more(before, edge, role), amounts.size == after.edges.size
  require accounts_for(edge, role, amounts[amounts.size - 1], was, now)
  claim after.leaves(amounts, now)
    == (is_in(edge.range, amounts[amounts.size - 1])
      and before.leaves(amounts[..amounts.size - 1], was))

  count = before.edges.size
  prove every node: Size {
    gain(after.edges, amounts, node, count + 1)
      == gain(before.edges, amounts[..count], node, count)
        + shift(edge.from, edge.to, amounts[count], node)
  } by {
    gain_of_start(after.edges, amounts, before.edges, node, count)
  }

  total_of_start(amounts, after.roles, before.roles, :on_roads, count)
}

proof fn gain_of_start(edges: [Edge], amounts: [Pounds], start: [Edge], node: Int, count: Int) {
  require 0 <= count <= start.size <= edges.size, start.size <= amounts.size
  require edges[..start.size] == start
  claim gain(edges, amounts, node, count) == gain(start, amounts[..start.size], node, count)

  if count > 0 { gain_of_start(edges, amounts, start, node, count - 1) }
}

proof fn total_of_start(
  amounts: [Pounds],
  roles: [Role],
  start: [Role],
  question: Question,
  count: Int,
) {
  require 0 <= count <= start.size <= roles.size, start.size <= amounts.size
  require roles[..start.size] == start
  claim total(amounts, picks(roles, question), count)
    == total(amounts[..start.size], picks(start, question), count)

  if count > 0 { total_of_start(amounts, roles, start, question, count - 1) }
}

proof fn untouched(edges: [Edge], amounts: [Pounds], node: Int, count: Int) {
  require every edge in edges { edge.from != node and edge.to != node }
  claim gain(edges, amounts, node, count) == 0

  if count > 0 { untouched(edges, amounts, node, count - 1) }
}

proof fn can_go_along(
  before: Builder,
  after: Builder,
  edge: Edge,
  role: Role,
  pounds: Pounds,
  was: Waiting,
  now: Waiting,
) {
  require after.has_one_more(before, edge, role), accounts_for(edge, role, pounds, was, now)
  require is_in(edge.range, pounds), before.can_leave(was)
  claim after.can_leave(now)

  unfold before.can_leave(was)
  prove every amounts: List<Pounds> {
    if before.leaves(amounts, was) { after.can_leave(now) }
  } by {
    prove (amounts + [pounds])[..amounts.size] == amounts
    last_amount(before, after, edge, role, amounts + [pounds], was, now)
    witnesses(after, amounts + [pounds], now)
  }
}

proof fn witnesses(builder: Builder, amounts: [Pounds], waiting: Waiting) {
  require builder.leaves(amounts, waiting)
  claim builder.can_leave(waiting) by { unfold builder.can_leave(waiting) }
}

// An edge to a new node has to carry all that waits there.
proof fn leads_to_new_node(
  before: Builder,
  after: Builder,
  edge: Edge,
  was: Waiting,
  now: Waiting,
) {
  require before.is_tidy(), after.has_one_more(before, edge, :other)
  require edge.from < edge.to, edge.to == before.node_count
  require accounts_for(edge, :other, now.at(edge.to), was, now)
  claim after.can_leave(now) == (before.can_leave(was) and is_in(edge.range, now.at(edge.to)))

  if before.can_leave(was) and is_in(edge.range, now.at(edge.to)) {
    can_go_along(before, after, edge, :other, now.at(edge.to), was, now)
  }

  count = before.edges.size
  prove every amounts: List<Pounds> {
    if after.leaves(amounts, now) { before.can_leave(was) and is_in(edge.range, now.at(edge.to)) }
  } by {
    gain_of_start(after.edges, amounts, before.edges, edge.to, count)
    untouched(before.edges, amounts[..count], edge.to, count)
    prove amounts[count] == now.at(edge.to)
    last_amount(before, after, edge, :other, amounts, was, now)
    witnesses(before, amounts[..count], was)
  }

  unfold after.can_leave(now)
}

proof fn adds_to_chain(before: Builder, after: Builder, place: Text, stock: Stock) {
  require before.is_tidy(), after.edges.size == before.edges.size + 1

  spec edge = after.edges[before.edges.size]

  require after.has_one_more(before, edge, :other)
  require edge.from == (before.end(place) else outside), edge.to == before.node_count
  require every node: Size {
    after.owners.get(node)
      == if node == edge.to {
        some(place)
      } else if node == edge.from {
        none
      } else {
        before.owners.get(node)
      }
  }

  claim after.can_hold(stock) == (before.can_hold(stock) and is_in(edge.range, stock.at(place)))

  was = Waiting { owners: before.owners, stock }
  leads_to_new_node(before, after, edge, was, Waiting { owners: after.owners, stock })
}
