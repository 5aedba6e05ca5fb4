// Why the first event that makes a contradiction gives the time of the break.
part of breaks

spec fn is_first_contradiction(declared: Ledger, events: [Event], index: Int) -> Bool {
  0 <= index < events.size
    and can_be_true(declared, events[..index])
    and not can_be_true(declared, events[..index + 1])
}

spec fn is_in_order(events: [Event]) -> Bool {
  every i in 1..events.size { events[i - 1].at <= events[i].at }
}

// If any sizes that are allowed fit the records, the calibrated ones do, since they're the widest.
proof fn calibrated_sizes_decide(declared: Ledger, alone: Ledger) {
  require identical(alone.places, declared.places), identical(alone.loaders, declared.loaders)
  require not alone.events.is_empty(), declared.has_places_of(alone.events)
  require calibrate(alone) returns _

  spec county = County.of(alone, calibrate(alone))

  claim can_be_true(declared, alone.events) == county.is_consistent(alone.events)

  no_load_clashes(county, alone.events)
  prove if county.is_consistent(alone.events) {
    are_allowed(county.buckets, declared, alone.events)
  }

  adds_nothing(alone.events)
  prove every sizes: Map<Text, Bucket> {
    every stock: Stock {
      if are_allowed(sizes, declared, alone.events)
          and County.of(declared, sizes).could_hold(alone.events, stock) {
        county.could_hold(alone.events, stock)
      }
    }
  } by {
    measuring_rules_out(county, alone.events, County.of(declared, sizes), alone.events, stock)
  }
}

// More records never mend a contradiction.
proof fn fewer_can_be_true(declared: Ledger, events: [Event], count: Int) {
  require 0 <= count <= events.size, can_be_true(declared, events)
  claim can_be_true(declared, events[..count])

  prove every sizes: Map<Text, Bucket> {
    every stock: Stock {
      if are_allowed(sizes, declared, events)
          and County.of(declared, sizes).could_hold(events, stock) {
        are_allowed(sizes, declared, events[..count])
          and County.of(declared, sizes).is_consistent(events[..count])
      }
    }
  } by {
    fewer_are_consistent(County.of(declared, sizes), events, count)
  }
}

proof fn fewer_are_consistent(county: County, events: [Event], count: Int) {
  require 0 <= count <= events.size, county.is_consistent(events)
  claim county.is_consistent(events[..count])
  decreases events.size

  if count < events.size {
    fewer_are_consistent(county, events[..events.size - 1], count)
  }
}

proof fn first_contradiction_is_break(declared: Ledger, events: [Event], index: Int) {
  require is_in_order(events), is_first_contradiction(declared, events, index)
  claim is_break(declared, events, events[index].at)

  prove every now: Moment {
    can_be_true(declared, events.filter(event => event.at <= now)) == (now < events[index].at)
  } by {
    end = events.find_where(event => event.at > now) else events.size
    splits_at(events, now, end)
    if end <= index {
      fewer_can_be_true(declared, events[..index], end)
    } else if can_be_true(declared, events[..end]) {
      fewer_can_be_true(declared, events[..end], index + 1)
    }
  }
}

proof fn splits_at(events: [Event], now: Moment, end: Int) {
  require is_in_order(events), 0 <= end <= events.size
  require end == 0 or events[end - 1].at <= now, end == events.size or events[end].at > now
  claim every i, event in events { (event.at <= now) == (i < end) }
  claim events.filter(event => event.at <= now) == events[..end]
  claim events.filter(event => event.at > now) == events[end..]
  decreases events.size

  if events.size > 0 {
    splits_at(events[..events.size - 1], now, min(end, events.size - 1))
  }
}
