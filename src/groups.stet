// Splits a county into parts that have no bearing on each other, so that a contradiction in one
// leaves the others' figures standing.
import graph
import ./ledger { Event, Ledger }

type Member = place(Text) | loader(Text)

// Two sheds are in one part if any chain of trucks and loaders links them. Routes are left out.
pub fn split(ledger: Ledger) -> List<Ledger> {
  var numbers = Map<Member, Size>()
  for name, _ in ledger.places { numbers[:place(name)] = numbers.size }
  for name, _ in ledger.loaders { numbers[:loader(name)] = numbers.size }

  var links = graph.UnionFind.new()
  for event in ledger.events {
    first = numbers[:place(event.place())]
    for member in members_of(event) { _ = links.union(first, numbers[member]) }
  }

  labels = links.labels(numbers.size)
  var parts = Map<Size, Ledger>()
  for member, number in numbers {
    edit part = parts.get_or_insert(labels[number], Ledger { lines: ledger.lines })
    match member {
      :place(name) => part.places[name] = ledger.places[name]
      :loader(name) => part.loaders[name] = ledger.loaders[name]
    }
  }

  for event in ledger.events {
    parts[labels[numbers[:place(event.place())]]].events.push(event)
  }

  parts.values()
}

fn members_of(event: Event) -> List<Member> {
  match event.action {
    :survey(place, _) => [:place(place)]
    :move(move) => {
      var members = move.counts.map(count => Member.loader(count.loader))
      if move.from is :place(name) { members.push(:place(name)) }
      if move.to is :place(name) { members.push(:place(name)) }
      members
    }
  }
}
