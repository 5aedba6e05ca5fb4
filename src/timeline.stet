// Lays a ledger out as a network.
//
// Each shed and truck is a chain of nodes through time, whose edges carry what it holds. A move
// joins two chains, or a chain and the outside. Every measurement is an edge of its own, and those
// of the same salt are put end to end, so that it has to satisfy them all.
import ./amounts { Pounds, Range }
import ./buckets { Bucket }
import ./groups { Part }
import ./ledger { Ledger, LineId, Move, Place, Reading }
import ./network { Edge, Network, gain, outside, total }
import ./stock { Question, Stock }

part proofs/timeline

// What an edge that leads to the outside stands for, if a report asks about it.
pub type Role = remains_in(Text) | spread | other

// `readings` and `roles` have an item for each edge.
pub data Timeline { network: Network, readings: List<Reading>, roles: List<Role> }

fn Role.answers(self, question: Question) -> Bool {
  match question {
    :held_in(place) => self is :remains_in(name) and name == place
    :in_county => self is :remains_in(_)
    :on_roads => self is :spread
  }
}

pub spec fn picks(roles: [Role], question: Question) -> [Bool] {
  roles.map(role => role.answers(question))
}

// The edges that add up to a question's answer.
pub fn Timeline.chosen(self, question: Question) -> List<Bool> {
  claim result == picks(@roles, question)

  @roles.map(role => role.answers(question))
}

pub fn Timeline.of(ledger: Ledger, buckets: Map<Text, Bucket>, part: Part) -> Timeline {
  var builder = Builder {}
  for name in part.places { builder.open(name, ledger.places[name]) }
  for event in part.events {
    match event.action {
      :survey(place, held) => builder.survey(place, Reading.of(held, event.line))
      :move(move) => {
        builder.move(move, readings_of(ledger, buckets, move, event.line))
        if move.empties and move.from is :place(place) {
          builder.survey(place, Reading.of(Range.exactly(0), event.line))
        }
      }
    }
  }

  for name in part.places { builder.close(name) }
  network = Network { node_count: builder.node_count, edges: builder.edges }
  Timeline { network, readings: builder.readings, roles: builder.roles }
}

fn readings_of(
  ledger: Ledger,
  buckets: Map<Text, Bucket>,
  move: Move,
  line: LineId,
) -> List<Reading> {
  readings = move.weights.map(weight => Reading.of(weight, line))
    + move.counts.map(count => buckets[count.loader].weigh(count, line))
  if not readings.is_empty() { return readings }

  // Nobody measured it, but it did fit in a shed or a truck.
  var unmeasured = room_in(ledger.places[move.place()])
  unmeasured.high_from.push(line)
  [unmeasured]
}

fn room_in(place: Place) -> Reading {
  Reading.of(Range { low: 0, high: place.capacity }, place.line)
}

// Any node but the outside.
type Inside = Size where it > outside

// The place whose chain ends at each node.
type Owners = SpecMap<Size, Text>

data Chain { room: Reading, end: Inside }

type Builder {
  node_count: Inside = outside + 1,
  edges: List<Edge> = [],
  readings: List<Reading> = [],
  roles: List<Role> = [],
  chains: Map<Text, Chain> = Map(),
  owners: ProofOnly<Owners> = proof_only(SpecMap<Size, Text>()),
}

// A place begins with any amount that fits in it.
fn Builder.open(edit self, name: Str, place: Place) {
  spec is_ready = (old self).is_tidy() and not (old @chains).has(name)
  claim if is_ready { @is_tidy() }
  claim @room(name) is some(room) and room.low == 0 and room.high == place.capacity
  claim every other: Text { other == name or @room(other) == (old self).room(other) }
  claim every stock: Stock {
    if is_ready {
      @can_hold(stock) == ((old self).can_hold(stock) and 0 <= stock.at(name) <= place.capacity)
    }
  } by {
    adds_to_chain(old self, self, name, stock)
  }

  chain = Chain { room: room_in(place), end: @new_node() }
  @join(outside, chain.end, chain.room)
  @owners = proof_only(@owners.with_entry(chain.end, name))
  @chains[name] = chain
}

fn Builder.close(edit self, place: Str) {
  chain = @chains[place]
  @join(chain.end, outside, chain.room, :remains_in(place))
}

fn Builder.survey(edit self, place: Str, held: Reading) {
  _ = @extend(place, @chains[place].room)
  _ = @extend(place, held)
}

fn Builder.move(edit self, move: Move, readings: [Reading]) {
  require not readings.is_empty()

  // Between a shed and a truck, no salt comes into the county and none leaves it.
  claim if move.from is :place(_) and move.to is :place(_) {
    every edge in @edges[old @edges.size..] { edge.from != outside and edge.to != outside }
  }

  var from: Size = if move.from is :place(giver) {
    @extend(giver, @chains[giver].room)
  } else {
    outside
  }

  to: Size = if move.to is :place(taker) { @extend(taker, @chains[taker].room) } else { outside }
  for reading in readings[..readings.size - 1] {
    between = @new_node()
    @join(from, between, reading)
    from = between
  }

  @join(from, to, readings[readings.size - 1], if move.to is :roads { :spread } else { :other })
}

// Adds an edge to a place's chain, and returns the chain's new end.
fn Builder.extend(edit self, place: Str, held: Reading) -> Inside {
  claim if (old self).is_tidy() { @is_tidy() }
  claim @has_same_rooms(old self), @end(place) == result
  claim every other: Text { other == place or @end(other) == (old self).end(other) }
  claim @edges.size == old @edges.size + 1, @edges[..old @edges.size] == old @edges
  claim @edges[old @edges.size].from != outside, @edges[old @edges.size].to != outside
  claim every stock: Stock {
    if (old self).is_tidy() {
      @can_hold(stock) == ((old self).can_hold(stock) and is_in(held.range, stock.at(place)))
    }
  } by {
    adds_to_chain(old self, self, place, stock)
  }

  end = @new_node()
  last = replace(edit @chains[place].end, end)
  @join(last, end, held)
  @owners = proof_only(@owners.without(last).with_entry(end, place))
  end
}

fn Builder.new_node(edit self) -> Inside {
  @node_count += 1
  @node_count - 1
}

fn Builder.join(edit self, from: Size, to: Size, reading: Reading, role: Role = :other) {
  @edges.push(Edge { from, to, range: reading.range })
  @readings.push(reading)
  @roles.push(role)
}
