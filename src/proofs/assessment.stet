// How the networks' answers come to be the county's.
part of assessment

spec fn is_exact_for_network(timeline: Timeline, question: Question, range: Range) -> Bool {
  chosen = picks(timeline.roles, question)
  can_total(timeline.network, chosen, range.low)
    and can_total(timeline.network, chosen, range.high)
    and every amounts: List<Pounds> {
      if is_possible(timeline.network, amounts) {
        range.low <= total(amounts, chosen, amounts.size) <= range.high
      }
    }
}

proof fn exact_for_records(
  timeline: Timeline,
  county: County,
  events: [Event],
  question: Question,
  range: Range,
) {
  require timeline.is_faithful(county, events), is_exact_for_network(timeline, question, range)
  claim county.is_exact(events, question, range)
}

proof fn is_faithful_to_ledger(ledger: Ledger, own: County, group: Group, timeline: Timeline) {
  require group.is_of(ledger), own.named == group.places, timeline.is_faithful(own, group.events)
  claim timeline.is_faithful(own, ledger.events)

  prove every stock: Stock {
    own.could_hold(group.events, stock) == own.could_hold(ledger.events, stock)
  } by {
    groups.others_are_passed_over(own, ledger.events, stock)
  }
}

proof fn group_contradicts(
  ledger: Ledger,
  sizes: Map<Text, Bucket>,
  group: Group,
  timeline: Timeline,
) {
  spec own = County { places: ledger.places, buckets: sizes, named: group.places }

  require group.is_of(ledger), timeline.is_faithful(own, ledger.events)
  require is_closed(ledger.places.keys(), ledger.events)
  require every amounts: List<Pounds> { not is_possible(timeline.network, amounts) }

  claim not County.of(ledger, sizes).is_consistent(ledger.events)

  if County.of(ledger, sizes).is_consistent(ledger.events) {
    groups.part_speaks_for_county(County.of(ledger, sizes), own, ledger.events, "", Range {
      low: 0,
      high: 0,
    })
  }
}

// Whether `done` is the part of a county that these groups make up.
spec fn is_done(done: County, county: County, events: [Event], assessed: [Group]) -> Bool {
  identical(done, County { ..county, named: done.named })
    and has_no_repeats(done)
    and is_closed(done.named, events)
    and every name in done.named {
      county.named.has(name) and any group in assessed { group.places.has(name) }
    }
    and every group in assessed {
      every name in group.places { done.named.has(name) }
    }
}

proof fn does_one_more(ledger: Ledger, sizes: Map<Text, Bucket>, done: County, assessed: [Group]) {
  require not assessed.is_empty()

  spec county = County.of(ledger, sizes)
  spec group = assessed[assessed.size - 1]
  spec own = County { ..county, named: group.places }
  spec next = County { ..county, named: done.named + group.places }

  require is_done(done, county, ledger.events, assessed[..assessed.size - 1]), group.is_of(ledger)
  require every earlier in assessed[..assessed.size - 1] {
    every name in group.places { not earlier.places.has(name) }
  }

  claim is_done(next, county, ledger.events, assessed)
  claim groups.is_split(next, done, own, ledger.events), has_no_repeats(own)
}

spec fn Totals.is_sum_of(self, one: Totals, other: Totals) -> Bool {
  @in_county.low == one.in_county.low + other.in_county.low
    and @in_county.high == one.in_county.high + other.in_county.high
    and @on_roads.low == one.on_roads.low + other.on_roads.low
    and @on_roads.high == one.on_roads.high + other.on_roads.high
}

proof fn totals_add_up(
  whole: County,
  first: County,
  second: County,
  events: [Event],
  one: Totals,
  other: Totals,
  sum: Totals,
) {
  require groups.is_split(whole, first, second, events)
  require has_no_repeats(whole), has_no_repeats(first), has_no_repeats(second)
  require second.is_exact(events, :in_county, other.in_county),
    second.is_exact(events, :on_roads, other.on_roads)
  require sum.is_sum_of(one, other)
  claim if one.is_exact(first, events) { sum.is_exact(whole, events) }

  if one.is_exact(first, events) {
    groups.ranges_add_up(
      whole, first, second, events, :in_county, one.in_county, other.in_county, sum.in_county,
    )
    groups.ranges_add_up(
      whole, first, second, events, :on_roads, one.on_roads, other.on_roads, sum.on_roads,
    )
  }
}

proof fn all_done(
  ledger: Ledger,
  sizes: Map<Text, Bucket>,
  done: County,
  assessed: [Group],
  found: Assessment,
) {
  spec county = County.of(ledger, sizes)

  require is_done(done, county, ledger.events, assessed), is_closed(county.named, ledger.events)
  require every name, _ in ledger.places {
    any group in assessed { group.places.has(name) }
  }

  require every name, range in found.held { is_exact_in_group(ledger, sizes, name, range) }
  require if found.contradictions.is_empty() {
    found.totals is some(totals)
      and totals.is_exact(done, ledger.events)
      and identical(found.buckets, sizes)
      and every name in done.named { found.held.has(name) }
  } else {
    found.totals is none and not county.is_consistent(ledger.events)
  }

  claim found.is_right(ledger, sizes)

  totals = found.totals else return

  // The places are those of the county, in another order.
  prove every name in county.named { done.named.has(name) }
  nowhere = County { ..county, named: [] }
  nothing = Totals { in_county: Range { low: 0, high: 0 }, on_roads: Range { low: 0, high: 0 } }
  groups.nowhere_holds_nothing(nowhere, ledger.events)
  totals_add_up(county, done, nowhere, ledger.events, totals, nothing, totals)
  prove every name in county.named {
    found.held.get(name) is some(range) and county.is_exact(ledger.events, :held_in(name), range)
  } by {
    exact_in_county(ledger, sizes, name, found.held[name])
  }
}

proof fn exact_in_county(ledger: Ledger, sizes: Map<Text, Bucket>, name: Text, range: Range) {
  spec county = County.of(ledger, sizes)

  require is_exact_in_group(ledger, sizes, name, range)
  require is_closed(county.named, ledger.events), county.is_consistent(ledger.events)

  claim county.is_exact(ledger.events, :held_in(name), range)

  prove every group: Group {
    if group.is_of(ledger)
        and group.places.has(name)
        and County { ..county, named: group.places }.is_exact(
          ledger.events,
          :held_in(name),
          range,
        ) {
      county.is_exact(ledger.events, :held_in(name), range)
    }
  } by {
    groups.part_speaks_for_county(
      county,
      County { ..county, named: group.places },
      ledger.events,
      name,
      range,
    )
  }
}
