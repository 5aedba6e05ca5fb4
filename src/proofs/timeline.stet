// Why a timeline allows just what its records do.
//
// While it's being built, a network doesn't balance: what each place holds is waiting at the end of
// its chain. Each step of the builder changes the stocks that can be waiting there, in the same way
// as its record changes the stocks that the county could hold.
part of timeline

spec fn is_in(range: Range, pounds: Int) -> Bool { range.low <= pounds <= range.high }

spec fn all_have(readings: [Reading], pounds: Int) -> Bool {
  every reading in readings { is_in(reading.range, pounds) }
}

// A stock at the ends of the chains, but with so many pounds of it taken from one node to another.
spec data Waiting { owners: Owners, stock: Stock, from: Int = 0, to: Int = 0, pounds: Int = 0 }

spec fn pile(owners: Owners, stock: Stock, node: Size) -> Int {
  if owners.get(node) is some(name) { stock.at(name) } else { 0 }
}

spec fn shift(from: Int, to: Int, pounds: Int, node: Int) -> Int {
  (if node == to { pounds } else { 0 }) - (if node == from { pounds } else { 0 })
}

spec fn Waiting.at(self, node: Size) -> Int {
  pile(@owners, @stock, node) + shift(@from, @to, @pounds, node)
}

spec fn Builder.leaves(self, amounts: [Pounds], waiting: Waiting) -> Bool {
  amounts.size == @edges.size
    and every i, edge in @edges { is_in(edge.range, amounts[i]) }
    and every node: Size {
      node == outside or gain(@edges, amounts, node, amounts.size) == waiting.at(node)
    }
    and total(amounts, picks(@roles, :on_roads), amounts.size) == waiting.stock.on_roads
}

spec fn Builder.can_leave(self, waiting: Waiting) -> Bool {
  opaque
  any amounts: List<Pounds> { @leaves(amounts, waiting) }
}

spec fn Builder.can_hold(self, stock: Stock) -> Bool {
  @can_leave(Waiting { owners: @owners, stock })
}

spec fn Builder.room(self, name: Text) -> Range? {
  if @chains.get(name) is some(chain) { chain.room.range } else { none }
}

spec fn Builder.end(self, name: Text) -> Size? {
  if @chains.get(name) is some(chain) { chain.end } else { none }
}

spec fn Builder.is_tidy(self) -> Bool {
  @roles.size == @edges.size
    and every role in @roles { role is not :remains_in(_) }
    and every edge in @edges { edge.from < @node_count and edge.to < @node_count }
    and every name: Text {
      if @end(name) is some(node) { node < @node_count and @owners.get(node) == name }
    }
    and every node: Size {
      if @owners.get(node) is some(name) { @end(name) == node }
    }
}

spec fn Builder.has_same_rooms(self, before: Builder) -> Bool {
  every name: Text { @room(name) == before.room(name) }
}

spec fn Builder.has_same_ends(self, before: Builder) -> Bool {
  identical(@chains, before.chains)
    and identical(@owners, before.owners)
    and @node_count >= before.node_count
}

// Whether the chains are those of the named places, with room for their capacities.
spec fn Builder.has_rooms(self, places: Map<Text, Place>, named: [Text]) -> Bool {
  every name: Text {
    if named.has(name) {
      @room(name) is some(room)
        and places.get(name) is some(place)
        and room.low == 0
        and room.high == place.capacity
    } else {
      @room(name) is none
    }
  }
}

proof fn starts_empty(builder: Builder) {
  require builder.edges.is_empty(), builder.roles.is_empty(), builder.owners.is_empty()
  claim every stock: Stock { builder.can_hold(stock) == (stock.on_roads == 0) }
}

// One more edge.

spec fn Builder.has_one_more(self, before: Builder, edge: Edge, role: Role) -> Bool {
  before.roles.size == before.edges.size
    and @edges == before.edges + [edge]
    and @roles == before.roles + [role]
}

// Whether so many pounds along an edge make the difference between what waits before and after.
spec fn accounts_for(edge: Edge, role: Role, pounds: Int, before: Waiting, after: Waiting) -> Bool {
  after.stock.on_roads == before.stock.on_roads + (if role is :spread { pounds } else { 0 })
    and every node: Size {
      node == outside or after.at(node) == before.at(node) + shift(edge.from, edge.to, pounds, node)
    }
}

proof fn last_amount(
  before: Builder,
  after: Builder,
  edge: Edge,
  role: Role,
  amounts: [Pounds],
  was: Waiting,
  now: Waiting,
) {
  require after.has_one_more(before, edge, role), amounts.size == after.edges.size
  require accounts_for(edge, role, amounts[amounts.size - 1], was, now)
  claim after.leaves(amounts, now)
    == (is_in(edge.range, amounts[amounts.size - 1])
      and before.leaves(amounts[..amounts.size - 1], was))

  count = before.edges.size
  prove every node: Size {
    gain(after.edges, amounts, node, count + 1)
      == gain(before.edges, amounts[..count], node, count)
        + shift(edge.from, edge.to, amounts[count], node)
  }

  total_of_start(amounts, after.roles, before.roles, :on_roads, count)
}

proof fn total_of_start(
  amounts: [Pounds],
  roles: [Role],
  start: [Role],
  question: Question,
  count: Int,
) {
  require 0 <= count <= start.size <= roles.size, start.size <= amounts.size
  require roles[..start.size] == start
  claim total(amounts, picks(roles, question), count)
    == total(amounts[..start.size], picks(start, question), count)

  if count > 0 { total_of_start(amounts, roles, start, question, count - 1) }
}

proof fn can_go_along(
  before: Builder,
  after: Builder,
  edge: Edge,
  role: Role,
  pounds: Pounds,
  was: Waiting,
  now: Waiting,
) {
  require after.has_one_more(before, edge, role), accounts_for(edge, role, pounds, was, now)
  require is_in(edge.range, pounds), before.can_leave(was)
  claim after.can_leave(now)

  prove every amounts: List<Pounds> {
    if before.leaves(amounts, was) { after.can_leave(now) }
  } by {
    last_amount(before, after, edge, role, amounts + [pounds], was, now)
  }
}

// An edge to a new node has to carry all that waits there.
proof fn leads_to_new_node(
  before: Builder,
  after: Builder,
  edge: Edge,
  was: Waiting,
  now: Waiting,
) {
  require before.is_tidy(), after.has_one_more(before, edge, :other)
  require edge.from < edge.to, edge.to == before.node_count
  require accounts_for(edge, :other, now.at(edge.to), was, now)
  claim after.can_leave(now) == (before.can_leave(was) and is_in(edge.range, now.at(edge.to)))

  if before.can_leave(was) and is_in(edge.range, now.at(edge.to)) {
    can_go_along(before, after, edge, :other, now.at(edge.to), was, now)
  }

  prove every amounts: List<Pounds> {
    if after.leaves(amounts, now) { before.can_leave(was) and is_in(edge.range, now.at(edge.to)) }
  } by {
    last_amount(before, after, edge, :other, amounts, was, now)
  }
}

proof fn adds_to_chain(before: Builder, after: Builder, place: Text, stock: Stock) {
  require before.is_tidy(), after.edges.size == before.edges.size + 1

  spec edge = after.edges[before.edges.size]

  require after.has_one_more(before, edge, :other)
  require edge.from == (before.end(place) else outside), edge.to == before.node_count
  require every node: Size {
    after.owners.get(node)
      == if node == edge.to {
        some(place)
      } else if node == edge.from {
        none
      } else {
        before.owners.get(node)
      }
  }

  claim after.can_hold(stock) == (before.can_hold(stock) and is_in(edge.range, stock.at(place)))

  was = Waiting { owners: before.owners, stock }
  leads_to_new_node(before, after, edge, was, Waiting { owners: after.owners, stock })
}

// A move's path.

// Whether salt has got from one node to another, by edges that have these readings.
spec fn Builder.is_under_way(
  self,
  start: Builder,
  from: Size,
  reached: Size,
  readings: [Reading],
) -> Bool {
  every stock: Stock {
    every pounds: Pounds {
      @can_leave(Waiting { owners: start.owners, stock, from, to: reached, pounds })
        == (start.can_hold(stock) and all_have(readings, pounds))
    }
  }
}

proof fn sets_out(start: Builder, from: Size, readings: [Reading]) {
  require readings.is_empty()
  claim start.is_under_way(start, from, from, readings)
}

proof fn goes_further(
  start: Builder,
  before: Builder,
  after: Builder,
  from: Size,
  reached: Size,
  readings: [Reading],
) {
  require not readings.is_empty(), before.is_tidy(), before.has_same_ends(start)
  require from < before.node_count, reached < before.node_count
  require before.is_under_way(start, from, reached, readings[..readings.size - 1])

  spec edge = Edge {
    from: reached,
    to: before.node_count,
    range: readings[readings.size - 1].range,
  }

  require after.has_one_more(before, edge, :other)

  claim after.is_under_way(start, from, before.node_count, readings)

  prove every stock: Stock {
    every pounds: Pounds {
      after.can_leave(Waiting { owners: start.owners, stock, from, to: edge.to, pounds })
        == (start.can_hold(stock) and all_have(readings, pounds))
    }
  } by {
    was = Waiting { owners: start.owners, stock, from, to: reached, pounds }
    now = Waiting { owners: start.owners, stock, from, to: edge.to, pounds }
    leads_to_new_node(before, after, edge, was, now)
  }
}

// Whether a move is from the end of one chain, or the outside, to another.
spec fn Builder.has_ends(self, move: Move, from: Size, to: Size) -> Bool {
  (if move.from is :place(giver) {
    @end(giver) == from and from != outside
  } else {
    from == outside
  })
    and (if move.to is :place(taker) { @end(taker) == to and to != outside } else { to == outside })
}

spec fn Builder.is_carried(self, start: Builder, move: Move, readings: [Reading]) -> Bool {
  every stock: Stock {
    @can_hold(stock) == any pounds: Pounds {
      all_have(readings, pounds) and start.can_hold(stock.before(move, pounds))
    }
  }
}

proof fn arrives(
  start: Builder,
  before: Builder,
  after: Builder,
  move: Move,
  from: Size,
  edge: Edge,
  readings: [Reading],
  stock: Stock,
) {
  require not readings.is_empty(), start.is_tidy(), start.has_ends(move, from, edge.to)
  require before.is_under_way(start, from, edge.from, readings[..readings.size - 1])
  require edge.range == readings[readings.size - 1].range, identical(after.owners, start.owners)

  spec role = if move.to is :roads { Role.spread } else { Role.other }

  require after.has_one_more(before, edge, role)

  claim after.can_hold(stock) == any pounds: Pounds {
    all_have(readings, pounds) and start.can_hold(stock.before(move, pounds))
  }

  now = Waiting { owners: start.owners, stock }
  prove every pounds: Pounds {
    if all_have(readings, pounds) and start.can_hold(stock.before(move, pounds)) {
      after.can_hold(stock)
    }
  } by {
    was = Waiting {
      owners: start.owners,
      stock: stock.before(move, pounds),
      from,
      to: edge.from,
      pounds,
    }

    can_go_along(before, after, edge, role, pounds, was, now)
  }

  prove every amounts: List<Pounds> {
    if after.leaves(amounts, now) {
      all_have(readings, amounts[amounts.size - 1])
        and start.can_hold(stock.before(move, amounts[amounts.size - 1]))
    }
  } by {
    pounds = amounts[amounts.size - 1]
    was = Waiting {
      owners: start.owners,
      stock: stock.before(move, pounds),
      from,
      to: edge.from,
      pounds,
    }

    last_amount(before, after, edge, role, amounts, was, now)
  }
}

// Whole records.

spec fn Builder.has_room_at(self, place: Text, stock: Stock) -> Bool {
  @room(place) is some(room) and is_in(room, stock.at(place))
}

spec fn Builder.is_surveyed(self, before: Builder, place: Text, held: Range) -> Bool {
  @has_same_rooms(before) and before.room(place) is not none and every stock: Stock {
    @can_hold(stock)
      == (before.can_hold(stock)
        and before.has_room_at(place, stock)
        and is_in(held, stock.at(place)))
  }
}

// Whether it can hold this stock, with room at both ends of a move.
spec fn Builder.can_start(self, move: Move, stock: Stock) -> Bool {
  @can_hold(stock)
    and (if move.from is :place(giver) { @has_room_at(giver, stock) } else { true })
    and (if move.to is :place(taker) { @has_room_at(taker, stock) } else { true })
}

spec fn Builder.is_moved(self, before: Builder, move: Move, readings: [Reading]) -> Bool {
  @has_same_rooms(before)
    and (if move.from is :place(giver) { before.room(giver) is not none } else { true })
    and (if move.to is :place(taker) { before.room(taker) is not none } else { true })
    and every stock: Stock {
      @can_hold(stock) == any pounds: Pounds {
        all_have(readings, pounds) and before.can_start(move, stock.before(move, pounds))
      }
    }
}

// Whether some readings allow the same amounts as a move's measurements, of those that fit.
spec fn stand_for(
  readings: [Reading],
  places: Map<Text, Place>,
  buckets: Map<Text, Bucket>,
  move: Move,
) -> Bool {
  every pounds: Pounds {
    (if all_have(readings, pounds) { allows(buckets, move, pounds) } else { true })
      and (if allows(buckets, move, pounds)
          and places.get(move.place()) is some(place)
          and pounds <= place.capacity {
            all_have(readings, pounds)
          } else {
            true
          })
  }
}

// A place's room is only laid out when something next happens there.
spec fn Builder.follows(self, county: County, events: [Event]) -> Bool {
  @has_rooms(county.places, county.named) and every stock: Stock {
    county.could_hold(events, stock) == (@can_hold(stock) and county.has_room(stock))
  }
}

proof fn follows_survey(
  before: Builder,
  after: Builder,
  county: County,
  events: [Event],
  place: Text,
  held: Range,
) {
  require events.last() is some(last) and last.action == :survey(place, held)
  require before.follows(county, events[..events.size - 1]), after.is_surveyed(before, place, held)
  claim after.follows(county, events)
}

proof fn follows_move(
  before: Builder,
  moved: Builder,
  after: Builder,
  county: County,
  events: [Event],
  move: Move,
  readings: [Reading],
) {
  require events.last() is some(last) and last.action == :move(move)
  require before.follows(county, events[..events.size - 1]), moved.is_moved(before, move, readings)
  require stand_for(readings, county.places, county.buckets, move)
  require if move.empties and move.from is :place(giver) {
    after.is_surveyed(moved, giver, Range { low: 0, high: 0 })
  } else {
    identical(after, moved)
  }

  claim after.follows(county, events)

  earlier = events[..events.size - 1]
  prove every stock: Stock {
    county.could_hold(events, stock) == (after.can_hold(stock) and county.has_room(stock))
  } by {
    if county.has_room(stock) {
      prove every pounds: Pounds {
        (all_have(readings, pounds) and before.can_start(move, stock.before(move, pounds)))
          == (allows(county.buckets, move, pounds)
            and county.could_hold(earlier, stock.before(move, pounds)))
      } by {
        same_moves(before, county, earlier, move, readings, stock, pounds)
      }
    }
  }
}

proof fn same_moves(
  before: Builder,
  county: County,
  earlier: [Event],
  move: Move,
  readings: [Reading],
  stock: Stock,
  pounds: Pounds,
) {
  require before.follows(county, earlier), county.has_room(stock)
  require stand_for(readings, county.places, county.buckets, move)
  require if move.from is :place(giver) { county.named.has(giver) }
  require if move.to is :place(taker) { county.named.has(taker) }
  claim (all_have(readings, pounds) and before.can_start(move, stock.before(move, pounds)))
    == (allows(county.buckets, move, pounds)
      and county.could_hold(earlier, stock.before(move, pounds)))
}

// The edges by which the chains end.

spec fn Builder.is_closed_by(self, edges: [Edge], roles: [Role], named: [Text]) -> Bool {
  edges.size == @edges.size + named.size
    and roles.size == edges.size
    and edges[..@edges.size] == @edges
    and roles[..@edges.size] == @roles
    and every i, name in named {
      edge = edges[@edges.size + i]
      @end(name) == edge.from
        and edge.to == outside
        and @room(name) == edge.range
        and roles[@edges.size + i] == :remains_in(name)
    }
}

spec fn is_ready(open: Builder, timeline: Timeline, county: County) -> Bool {
  open.is_tidy()
    and open.has_rooms(county.places, county.named)
    and county.named.all_distinct(name => name)
    and timeline.network.node_count == open.node_count
    and open.is_closed_by(timeline.network.edges, timeline.roles, county.named)
}

// Whether the last amounts are what the named places hold.
spec fn ends_with(amounts: [Pounds], named: [Text], stock: Stock) -> Bool {
  amounts.size >= named.size
    and every i, name in named { amounts[amounts.size - named.size + i] == stock.at(name) }
}

proof fn closing_drains(
  open: Builder,
  timeline: Timeline,
  county: County,
  amounts: [Pounds],
  stock: Stock,
  node: Size,
  closed: Int,
) {
  require is_ready(open, timeline, county), 0 <= closed <= county.named.size, node != outside
  require amounts.size == timeline.network.edges.size, ends_with(amounts, county.named, stock)
  claim gain(timeline.network.edges, amounts, node, open.edges.size + closed)
    == gain(timeline.network.edges, amounts, node, open.edges.size)
      - if open.owners.get(node) is some(name) and county.named[..closed].has(name) {
        stock.at(name)
      } else {
        0
      }

  decreases closed

  if closed > 0 {
    closing_drains(open, timeline, county, amounts, stock, node, closed - 1)
  }
}

proof fn closing_answers(
  open: Builder,
  timeline: Timeline,
  county: County,
  amounts: [Pounds],
  stock: Stock,
  question: Question,
  closed: Int,
) {
  require is_ready(open, timeline, county), 0 <= closed <= county.named.size
  require amounts.size == timeline.network.edges.size, ends_with(amounts, county.named, stock)
  claim total(amounts, picks(timeline.roles, question), open.edges.size + closed)
    == total(amounts, picks(timeline.roles, question), open.edges.size)
      + if question is :on_roads { 0 } else { answer(question, county.named[..closed], stock) }
  decreases closed

  if closed > 0 {
    closing_answers(open, timeline, county, amounts, stock, question, closed - 1)
  }
}

proof fn nothing_remains_yet(open: Builder, amounts: [Pounds], question: Question, count: Int) {
  require open.is_tidy(), question is not :on_roads
  claim total(amounts, picks(open.roles, question), count) == 0

  if count > 0 { nothing_remains_yet(open, amounts, question, count - 1) }
}

// The closed network agrees with a stock just when the open one leaves it waiting, and it fits.
proof fn closing_agrees(
  open: Builder,
  timeline: Timeline,
  county: County,
  amounts: [Pounds],
  stock: Stock,
) {
  require is_ready(open, timeline, county)
  require amounts.size == timeline.network.edges.size, ends_with(amounts, county.named, stock)

  spec start = amounts[..open.edges.size]
  spec is_left =
    open.leaves(start, Waiting { owners: open.owners, stock }) and county.has_room(stock)
  claim if is_left { timeline.agrees(amounts, county.named, stock) }
  claim if is_possible(timeline.network, amounts)
      and stock.on_roads == total(start, picks(open.roles, :on_roads), start.size) {
    is_left
  }

  edges = timeline.network.edges
  prove every node: Size {
    node == outside
      or gain(edges, amounts, node, amounts.size)
        == gain(open.edges, start, node, start.size) - pile(open.owners, stock, node)
  } by {
    closing_drains(open, timeline, county, amounts, stock, node, county.named.size)
  }

  if is_left {
    outside_balances(timeline.network, amounts)
    prove every i, edge in edges { is_in(edge.range, amounts[i]) } by {
      if i >= start.size { prove county.fits(county.named[i - start.size], amounts[i]) }
    }

    prove every question: Question {
      total(amounts, picks(timeline.roles, question), amounts.size)
        == answer(question, county.named, stock)
    } by {
      closing_answers(open, timeline, county, amounts, stock, question, county.named.size)
      total_of_start(amounts, timeline.roles, open.roles, question, start.size)
      if question is not :on_roads { nothing_remains_yet(open, start, question, start.size) }
    }
  }
}

// The stock in which the named places hold these amounts.
spec fn stock_of(named: [Text], amounts: [Pounds], on_roads: Int) -> Stock {
  claim result.on_roads == on_roads
  claim if named.size == amounts.size and named.all_distinct(name => name) {
    every i, name in named { result.at(name) == amounts[i] }
  }

  if named.is_empty() or amounts.is_empty() { return Stock { on_roads } }
  stock_of(named[..named.size - 1], amounts[..amounts.size - 1], on_roads)
    .holding(named[named.size - 1], amounts[amounts.size - 1])
}

// What the named places hold, if it's no more than they have room for.
spec fn amounts_of(named: [Text], stock: Stock) -> [Pounds] {
  named.map(name => if 0 <= stock.at(name) <= Pounds.max_value() { stock.at(name) } else { 0 })
}

proof fn closing_is_faithful(open: Builder, timeline: Timeline, county: County, events: [Event]) {
  require is_ready(open, timeline, county), open.follows(county, events)
  claim timeline.is_faithful(county, events)

  prove every stock: Stock {
    if county.could_hold(events, stock) {
      any amounts: List<Pounds> { timeline.agrees(amounts, county.named, stock) }
    }
  } by {
    waiting = Waiting { owners: open.owners, stock }
    prove every start: List<Pounds> {
      if open.leaves(start, waiting) {
        any amounts: List<Pounds> { timeline.agrees(amounts, county.named, stock) }
      }
    } by {
      whole = start + amounts_of(county.named, stock)
      closing_agrees(open, timeline, county, whole, stock)
    }
  }

  prove every amounts: List<Pounds> {
    if is_possible(timeline.network, amounts) {
      any stock: Stock {
        county.could_hold(events, stock) and timeline.agrees(amounts, county.named, stock)
      }
    }
  } by {
    start = amounts[..open.edges.size]
    on_roads = total(start, picks(open.roles, :on_roads), start.size)
    left = stock_of(county.named, amounts[start.size..], on_roads)
    closing_agrees(open, timeline, county, amounts, left)
  }
}
