// Splits a county into groups that have no bearing on each other, so that a contradiction in one
// leaves the others' figures standing.
import graph
import ./amounts { Pounds, Range }
import ./ledger { Event, Ledger, Move }
import ./stock { County, Question, Stock, allows, answer }

part proofs/groups

// Some sheds and trucks that no record links to the others, and what happened at them.
pub data Group { places: List<Text>, events: List<Event> }

// The loaders that counted its loads, which no other group uses.
pub fn Group.loaders(self) -> Set<Text> {
  var loaders = Set<Text>()
  for event in @events {
    :move(move) = event.action else continue
    for count in move.counts { loaders.add(count.loader) }
  }

  loaders
}

type Member = place(Text) | loader(Text)

// Whether no salt moves between these places and the others.
pub spec fn is_closed(places: [Text], events: [Event]) -> Bool {
  every event in events {
    if event.action is :move(move) and move.from is :place(giver) and move.to is :place(taker) {
      places.has(giver) == places.has(taker)
    }
  }
}

pub spec fn Group.is_of(self, ledger: Ledger) -> Bool {
  opaque
  @places.all_distinct(name => name)
    and every name in @places { ledger.places.has(name) }
    and is_closed(@places, ledger.events)
    and identical(@events, ledger.events.filter(event => event.is_among(@places)))
}

// Two sheds are in one group if any chain of trucks and loaders links them.
pub fn split(ledger: Ledger) -> List<Group> {
  claim every group in result { group.is_of(ledger) }
  claim is_closed(ledger.places.keys(), ledger.events)
  claim every event in ledger.events { event.is_among(ledger.places.keys()) }

  // Each place is in exactly one group.
  claim every name, _ in ledger.places {
    any group in result { group.places.has(name) }
  }

  claim every i, group in result {
    every earlier in result[..i] {
      every name in group.places { not earlier.places.has(name) }
    }
  }

  labels = label_places(ledger)
  if not ledger.events.all(event => has_one_label(event, labels)) {
    panic("a move joins two groups")
  }

  places = ledger.places.keys().group_by(name => labels.get(name))
  events = ledger.events.group_by(event => labels.get(event.place()))
  prove every label, names in places {
    Group { places: names, events: events.get(label) else [] }.is_of(ledger)
  } by {
    if not events.has(label) {
      filter_none(ledger.events, event => labels.get(event.place()) == label)
    }

    one_label_makes_a_group(ledger, labels, label, Group {
      places: names,
      events: events.get(label) else [],
    })
  }

  places.map((label, names) => Group { places: names, events: events.get(label) else [] })
}

proof fn one_label_makes_a_group(
  ledger: Ledger,
  labels: Map<Text, Size>,
  label: Size?,
  group: Group,
) {
  require every name: Text { labels.has(name) == ledger.places.has(name) }
  require every event in ledger.events { has_one_label(event, labels) }
  require group.places == ledger.places.keys().filter(name => labels.get(name) == label)
  require identical(group.events, ledger.events.filter(event => labels.get(event.place()) == label))
  claim group.is_of(ledger)

  prove every name: Text {
    group.places.has(name) == (labels.has(name) and labels.get(name) == label)
  }

  filter_same(
    ledger.events,
    event => event.is_among(group.places),
    event => labels.get(event.place()) == label,
  )
}

fn has_one_label(event: Event, labels: Map<Text, Size>) -> Bool {
  label = labels.get(event.place()) else return false
  :move(Move { to: :place(taker), .. }) = event.action else return true
  labels.get(taker) == label
}

// Gives places the same number if they're linked.
fn label_places(ledger: Ledger) -> Map<Text, Size> {
  claim every name: Text { result.has(name) == ledger.places.has(name) }

  var numbers = Map<Member, Size>()
  for name, _ in ledger.places { numbers[:place(name)] = numbers.size }
  for name, _ in ledger.loaders { numbers[:loader(name)] = numbers.size }

  var links = graph.UnionFind.new()
  for event in ledger.events {
    first = numbers[:place(event.place())]
    for member in members_of(event) { _ = links.union(first, numbers[member]) }
  }

  labels = links.labels(numbers.size)
  var by_place = Map<Text, Size>()
  for name, _ in ledger.places { by_place[name] = labels[numbers[:place(name)]] }
  by_place
}

fn members_of(event: Event) -> List<Member> {
  match event.action {
    :survey(place, _) => [:place(place)]
    :move(move) => {
      var members = move.counts.map(count => Member.loader(count.loader))
      if move.from is :place(name) { members.push(:place(name)) }
      if move.to is :place(name) { members.push(:place(name)) }
      members
    }
  }
}
