// Lays a ledger out as a network.
//
// Each shed and truck is a chain of nodes through time, whose edges carry what it holds. A move
// joins two chains, or a chain and the outside. Every measurement is an edge of its own, and those
// of the same salt are put end to end, so that it has to satisfy them all.
import ./amounts { Pounds, Range }
import ./buckets { Bucket }
import ./groups { Group }
import ./ledger { Event, Ledger, LineId, Move, Place, Reading }
import ./network { Edge, Network, gain, is_possible, outside, outside_balances, total }
import ./stock { County, Question, Stock, allows, answer, is_emptied }

part proofs/timeline

// What an edge that leads to the outside stands for, if a report asks about it.
pub type Role = remains_in(Text) | spread | other

// `readings` and `roles` have an item for each edge.
pub data Timeline { network: Network, readings: List<Reading>, roles: List<Role> }

fn Role.answers(self, question: Question) -> Bool {
  match question {
    :held_in(place) => self is :remains_in(name) and name == place
    :in_county => self is :remains_in(_)
    :on_roads => self is :spread
  }
}

pub spec fn picks(roles: [Role], question: Question) -> [Bool] {
  roles.map(role => role.answers(question))
}

// The edges that add up to a question's answer.
pub fn Timeline.chosen(self, question: Question) -> List<Bool> {
  claim result == picks(@roles, question)

  @roles.map(role => role.answers(question))
}

// Whether these amounts are possible, and give the same answers as the stock does.
pub spec fn Timeline.agrees(self, amounts: [Pounds], named: [Text], stock: Stock) -> Bool {
  is_possible(@network, amounts) and every question: Question {
    total(amounts, picks(@roles, question), amounts.size) == answer(question, named, stock)
  }
}

// Whether the network allows all that the records do, and nothing else.
pub spec fn Timeline.is_faithful(self, county: County, events: [Event]) -> Bool {
  every stock: Stock {
    if county.could_hold(events, stock) {
      any amounts: List<Pounds> { @agrees(amounts, county.named, stock) }
    }
  }
    and every amounts: List<Pounds> {
      if is_possible(@network, amounts) {
        any stock: Stock {
          county.could_hold(events, stock) and @agrees(amounts, county.named, stock)
        }
      }
    }
}

pub fn Timeline.of(ledger: Ledger, buckets: Map<Text, Bucket>, group: Group) -> Timeline {
  spec county = County { places: ledger.places, buckets, named: group.places }
  proved require group.is_of(ledger)
  claim result.is_faithful(county, group.events)

  var builder = Builder.of(ledger, buckets, group)
  spec open = builder
  for at, name in group.places {
    invariant open.is_closed_by(builder.edges, builder.roles, group.places[..at])

    builder.close(name)
  }

  network = Network { node_count: builder.node_count, edges: builder.edges }
  timeline = Timeline { network, readings: builder.readings, roles: builder.roles }
  proof closing_is_faithful(open, timeline, county, group.events)
  timeline
}

fn readings_of(
  ledger: Ledger,
  buckets: Map<Text, Bucket>,
  move: Move,
  line: LineId,
) -> List<Reading> {
  claim stand_for(result, ledger.places, buckets, move)

  readings = move.weights.map(weight => Reading.of(weight, line))
    + move.counts.map(count => buckets[count.loader].weigh(count, line))
  if not readings.is_empty() { return readings }

  // Nobody measured it, but it did fit in a shed or a truck.
  var unmeasured = room_in(ledger.places[move.place()])
  unmeasured.high_from.push(line)
  [unmeasured]
}

fn room_in(place: Place) -> Reading {
  Reading.of(Range { low: 0, high: place.capacity }, place.line)
}

// Any node but the outside.
type Inside = Size where it > outside

// The place whose chain ends at each node.
type Owners = SpecMap<Size, Text>

data Chain { room: Reading, end: Inside }

type Builder {
  node_count: Inside = outside + 1,
  edges: List<Edge> = [],
  readings: List<Reading> = [],
  roles: List<Role> = [],
  chains: Map<Text, Chain> = Map(),
  owners: ProofOnly<Owners> = proof_only(SpecMap<Size, Text>()),
}

// Lays out all but the edges by which the chains end.
fn Builder.of(ledger: Ledger, buckets: Map<Text, Bucket>, group: Group) -> Builder {
  spec county = County { places: ledger.places, buckets, named: group.places }
  proved require group.is_of(ledger)
  claim result.is_tidy(), result.follows(county, group.events)

  var builder = Builder {}

  // With no places yet, all that's known is that nothing is on the roads.
  proof starts_empty(builder)
  for at, name in group.places {
    invariant builder.is_tidy(), builder.has_rooms(ledger.places, group.places[..at])
    invariant every stock: Stock {
      builder.can_hold(stock)
        == (stock.on_roads == 0
          and every earlier in group.places[..at] { county.fits(earlier, stock.at(earlier)) })
    }

    builder.open(name, ledger.places[name])
  }

  for at, event in group.events {
    // The network so far allows the same stocks as the records so far.
    invariant builder.is_tidy(), builder.follows(county, group.events[..at])

    spec before = builder
    match event.action {
      :survey(place, held) => {
        builder.survey(place, Reading.of(held, event.line))
        proof follows_survey(before, builder, county, group.events[..at + 1], place, held)
      }
      :move(move) => {
        readings = readings_of(ledger, buckets, move, event.line)
        builder.move(move, readings)
        spec moved = builder
        if move.empties and move.from is :place(place) {
          builder.survey(place, Reading.of(Range.exactly(0), event.line))
        }

        proof follows_move(before, moved, builder, county, group.events[..at + 1], move, readings)
      }
    }
  }

  builder
}

// A place begins with any amount that fits in it.
fn Builder.open(edit self, name: Str, place: Place) {
  proved require @is_tidy() and not @chains.has(name)
  claim @is_tidy()
  claim @room(name) is some(room) and room.low == 0 and room.high == place.capacity
  claim every other: Text { other == name or @room(other) == (old self).room(other) }
  claim every stock: Stock {
    @can_hold(stock) == ((old self).can_hold(stock) and 0 <= stock.at(name) <= place.capacity)
  } by {
    adds_to_chain(old self, self, name, stock)
  }

  chain = Chain { room: room_in(place), end: @new_node() }
  @join(outside, chain.end, chain.room)
  @owners = proof_only(@owners.with_entry(chain.end, name))
  @chains[name] = chain
}

fn Builder.close(edit self, place: Str) {
  chain = @chains[place]
  @join(chain.end, outside, chain.room, :remains_in(place))
}

fn Builder.survey(edit self, place: Str, held: Reading) {
  proved require @is_tidy()
  claim @is_tidy(), @is_surveyed(old self, place, held.range)

  _ = @extend(place, @chains[place].room)
  _ = @extend(place, held)
}

fn Builder.move(edit self, move: Move, readings: [Reading]) {
  require not readings.is_empty()
  proved require @is_tidy()
  claim @is_tidy(), @is_moved(old self, move, readings)

  // Between a shed and a truck, no salt comes into the county and none leaves it.
  claim if move.from is :place(_) and move.to is :place(_) {
    every edge in @edges[old @edges.size..] { edge.from != outside and edge.to != outside }
  }

  from: Size = if move.from is :place(giver) {
    @extend(giver, @chains[giver].room)
  } else {
    outside
  }

  to: Size = if move.to is :place(taker) { @extend(taker, @chains[taker].room) } else { outside }
  @carry(move, from, to, readings)
}

// Joins a move's two ends by a path that has an edge for each reading.
fn Builder.carry(edit self, move: Move, from: Size, to: Size, readings: [Reading]) {
  require not readings.is_empty()
  proved require @is_tidy() and @has_ends(move, from, to)
  claim @is_tidy(), @has_same_ends(old self), @is_carried(old self, move, readings)
  claim @edges.size > old @edges.size, @edges[..old @edges.size] == old @edges
  claim from == outside
    or to == outside
    or every edge in @edges[old @edges.size..] { edge.from != outside and edge.to != outside }

  var reached = from

  // Before the first reading, any amount can set out.
  proof sets_out(self, from, readings[..0])
  for at, reading in readings[..readings.size - 1] {
    // Any amount that the readings so far allow can have got this far.
    invariant @is_under_way(old self, from, reached, readings[..at])

    spec before = self
    between = @new_node()
    @join(reached, between, reading)
    proof goes_further(old self, before, self, from, reached, readings[..at + 1])
    reached = between
  }

  spec before = self
  @join(reached, to, readings[readings.size - 1], if move.to is :roads { :spread } else { :other })
  prove @is_carried(old self, move, readings) by {
    prove every stock: Stock {
      @can_hold(stock) == any pounds: Pounds {
        all_have(readings, pounds) and (old self).can_hold(stock.before(move, pounds))
      }
    } by {
      arrives(old self, before, self, move, from, @edges[@edges.size - 1], readings, stock)
    }
  }
}

// Adds an edge to a place's chain, and returns the chain's new end.
fn Builder.extend(edit self, place: Str, held: Reading) -> Inside {
  proved require @is_tidy()
  claim @is_tidy(), @has_same_rooms(old self), @end(place) == result
  claim every other: Text { other == place or @end(other) == (old self).end(other) }
  claim @edges.size == old @edges.size + 1, @edges[..old @edges.size] == old @edges
  claim @edges[old @edges.size].from != outside, @edges[old @edges.size].to != outside
  claim every stock: Stock {
    @can_hold(stock) == ((old self).can_hold(stock) and is_in(held.range, stock.at(place)))
  } by {
    adds_to_chain(old self, self, place, stock)
  }

  end = @new_node()
  last = replace(edit @chains[place].end, end)
  @join(last, end, held)
  @owners = proof_only(@owners.without(last).with_entry(end, place))
  end
}

fn Builder.new_node(edit self) -> Inside {
  @node_count += 1
  @node_count - 1
}

fn Builder.join(edit self, from: Size, to: Size, reading: Reading, role: Role = :other) {
  @edges.push(Edge { from, to, range: reading.range })
  @readings.push(reading)
  @roles.push(role)
}
