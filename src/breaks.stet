// Finds the times at which a group's records stop agreeing.
import ./assessment { Contradiction, assess, is_consistent }
import ./groups { Part }
import ./ledger { Event, Ledger }

// The end of a stretch of records, and the contradictions that the stretch has by itself.
pub data Break { at: Moment, contradictions: List<Contradiction> }

// A group's breaks, from the earliest. Its records after the last one agree.
pub fn find(ledger: Ledger, group: Part) -> List<Break> {
  declared = declarations_of(ledger, group)
  var found = List<Break>(), start = 0
  while first_clash(declared, group.events[start..]) is some(index) {
    at = group.events[start + index].at
    end = group.events.partition_point(event => event.at <= at)
    stretch = declared.with_events(group.events[start..end])
    found.push(Break { at, contradictions: assess(stretch).contradictions })
    start = end
  }

  found
}

// Leaves out the rest of the county, so that its size doesn't slow the search.
fn declarations_of(ledger: Ledger, group: Part) -> Ledger {
  Ledger {
    lines: ledger.lines,
    places: Map.of(group.places, name => (name, ledger.places[name])),
    loaders: Map.of(group.loaders().keys(), name => (name, ledger.loaders[name])),
  }
}

// The position of the first event that can't be true along with those before it.
//
// More records never mend a contradiction, so it can be found by halving. The search doubles its
// reach first, so that an early clash costs little however many events follow it.
fn first_clash(declared: Ledger, events: [Event]) -> Size? {
  var agreeing = 0, reach = min(1, events.size)
  while is_consistent(declared.with_events(events[..reach])) {
    if reach == events.size { return none }
    agreeing = reach
    reach = min(2 * reach, events.size)
  }

  while reach - agreeing > 1 {
    middle = (agreeing + reach) / 2
    if is_consistent(declared.with_events(events[..middle])) {
      agreeing = middle
    } else {
      reach = middle
    }
  }

  agreeing
}
