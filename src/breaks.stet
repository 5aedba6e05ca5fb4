// Finds the times at which a group's records stop agreeing.
import ./assessment { Contradiction, assess, is_consistent }
import ./buckets { Bucket, Weighing, calibrate, heeds, is_weighed }
import ./groups { Group }
import ./ledger { Event, Ledger }
import ./stock { County, Stock, adds_nothing, measuring_rules_out, no_load_clashes }

part proofs/breaks

// The end of a stretch of records, and the contradictions that the stretch has by itself.
pub data Break { at: Moment, contradictions: List<Contradiction> }

// Whether these sizes are within the declared ones, and no weighed load rules any of them out.
spec fn are_allowed(sizes: Map<Text, Bucket>, declared: Ledger, events: [Event]) -> Bool {
  every name, bucket in sizes {
    declared.loaders.get(name) is some(stated)
      and bucket.size.range.is_within(stated.bucket)
      and every load: Weighing {
        if is_weighed(events, load) and load.count.loader == name {
          heeds(bucket.size.range, load.count.buckets, load.weight)
        }
      }
  }
}

// Whether the events fit the declarations and each other, with no help from any other record.
spec fn can_be_true(declared: Ledger, events: [Event]) -> Bool {
  opaque
  events.is_empty() or any sizes: Map<Text, Bucket> {
    are_allowed(sizes, declared, events) and County.of(declared, sizes).is_consistent(events)
  }
}

// Whether the records so far can be true at every time before `at`, and at none from then on.
spec fn is_break(declared: Ledger, events: [Event], at: Moment) -> Bool {
  opaque
  every now: Moment {
    can_be_true(declared, events.filter(event => event.at <= now)) == (now < at)
  }
}

spec fn left_by(breaks: [Break], events: [Event]) -> [Event] {
  last = breaks.last() else return events
  events.filter(event => event.at > last.at)
}

// A group's breaks, from the earliest. Its records after the last one agree.
pub fn find(ledger: Ledger, group: Group) -> List<Break> {
  require every i in 1..group.events.size { group.events[i - 1].at <= group.events[i].at }
  proved require group.is_of(ledger)
  claim every i, each in result {
    is_break(declarations_of(ledger, group), left_by(result[..i], group.events), each.at)
  }

  claim can_be_true(declarations_of(ledger, group), left_by(result, group.events))
  claim every each in result {
    any event in group.events { event.at == each.at }
  }

  declared = declarations_of(ledger, group)
  var found = List<Break>(), start = 0
  while first_contradiction(declared, group.events[start..]) is some(index) {
    invariant left_by(found, group.events) == group.events[start..]

    at = group.events[start + index].at
    end = group.events.partition_point(event => event.at <= at)
    proof first_contradiction_is_break(declared, group.events[start..], index)
    proof splits_at(group.events, at, end)
    stretch = declared.with_events(group.events[start..end])
    found.push(Break { at, contradictions: assess(stretch).contradictions })
    start = end
  }

  found
}

// Leaves out the rest of the county, so that its size doesn't slow the search.
fn declarations_of(ledger: Ledger, group: Group) -> Ledger {
  claim if group.is_of(ledger) { result.has_places_of(group.events) }

  Ledger {
    lines: ledger.lines,
    places: Map.of(group.places, name => (name, ledger.places[name])),
    loaders: Map.of(group.loaders().keys(), name => (name, ledger.loaders[name])),
  }
}

// The position of the first event that can't be true along with those before it.
//
// More records never mend a contradiction, so it can be found by halving. The search doubles its
// reach first, so that an early break costs little however many events follow it.
fn first_contradiction(declared: Ledger, events: [Event]) -> Size? {
  proved require declared.has_places_of(events)
  claim match result {
    some(index) => is_first_contradiction(declared, events, index)
    none => can_be_true(declared, events)
  }

  var agreeing = 0, reach = min(1, events.size)
  while agree(declared, events[..reach]) {
    invariant 0 <= agreeing <= reach <= events.size, agreeing < reach or events.is_empty()

    if reach == events.size { return none }
    agreeing = reach
    reach = min(2 * reach, events.size)
  }

  while reach - agreeing > 1 {
    invariant can_be_true(declared, events[..agreeing]), not can_be_true(declared, events[..reach])

    middle = (agreeing + reach) / 2
    if agree(declared, events[..middle]) { agreeing = middle } else { reach = middle }
  }

  agreeing
}

fn agree(declared: Ledger, events: [Event]) -> Bool {
  proved require declared.has_places_of(events)
  claim result == can_be_true(declared, events)

  if events.is_empty() { return true }
  alone = declared.with_events(events)
  fits = is_consistent(alone)
  proof calibrated_sizes_decide(declared, alone)
  fits
}
