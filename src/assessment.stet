// Works out all that can be guaranteed from a ledger.
import ./amounts { Pounds, Range }
import ./buckets { Bucket }
import ./flow { Flow }
import ./groups { Group, has_no_repeats, is_closed }
import ./ledger { Event, Ledger, LineId }
import ./network { is_possible, total }
import ./solver { Conflict, can_total }
import ./stock { County, Question, Stock, answer }
import ./timeline { Timeline, picks }

part proofs/assessment

// Records that can't all be true, unless one is missing. They're at least `gap` apart.
pub data Contradiction { lines: List<LineId>, gap: Pounds }

pub data Totals { in_county: Range, on_roads: Range }

// A figure is missing if it would rest on records that contradict each other.
pub data Assessment {
  held: Map<Text, Range> = Map(),      // by shed or truck
  buckets: Map<Text, Bucket> = Map(),  // by loader
  totals: Totals? = none,
  contradictions: List<Contradiction> = [],
}

// Whether there are figures for everything, and each is just the range that the records allow.
pub spec fn Assessment.is_exact(self, county: County, events: [Event]) -> Bool {
  @totals is some(totals)
    and totals.is_exact(county, events)
    and identical(@buckets, county.buckets)
    and every name in county.named {
      @held.get(name) is some(range) and county.is_exact(events, :held_in(name), range)
    }
}

pub spec fn Totals.is_exact(self, county: County, events: [Event]) -> Bool {
  county.is_exact(events, :in_county, @in_county) and county.is_exact(events, :on_roads, @on_roads)
}

// Whether a place's range is exact for its own group, whose records are consistent.
spec fn is_exact_in_group(
  ledger: Ledger,
  sizes: Map<Text, Bucket>,
  name: Text,
  range: Range,
) -> Bool {
  opaque
  any group: Group {
    group.is_of(ledger)
      and group.places.has(name)
      and County { places: ledger.places, buckets: sizes, named: group.places }.is_exact(
        ledger.events,
        :held_in(name),
        range,
      )
  }
}

// Whether it reports a contradiction just when no stock fits the records, and all its figures are
// exact.
pub spec fn Assessment.is_right(self, ledger: Ledger, sizes: Map<Text, Bucket>) -> Bool {
  county = County.of(ledger, sizes)
  if county.is_consistent(ledger.events) {
    @contradictions.is_empty() and @is_exact(county, ledger.events)
  } else {
    not @contradictions.is_empty()
      and @totals is none
      and every name, range in @held { is_exact_in_group(ledger, sizes, name, range) }
  }
}

pub fn assess(ledger: Ledger) -> Assessment {
  claim result.is_right(ledger, buckets.calibrate(ledger))

  // It only returns if every event is at declared places, so that claim passes over none.
  claim every event in ledger.events { event.is_among(ledger.places.keys()) }
  claim is_closed(ledger.places.keys(), ledger.events)

  sizes = buckets.calibrate(ledger)
  spec county = County.of(ledger, sizes)
  var found = Assessment { buckets: sizes }
  var totals = Totals { in_county: Range.exactly(0), on_roads: Range.exactly(0) }
  all_groups = groups.split(ledger)
  spec var done = County { ..county, named: [] }
  proof groups.nowhere_holds_nothing(done, ledger.events)
  for at, group in all_groups {
    // The totals so far are those of a smaller county, made of the groups that are done.
    invariant is_done(done, county, ledger.events, all_groups[..at])
    invariant if found.contradictions.is_empty() {
      totals.is_exact(done, ledger.events)
        and identical(found.buckets, sizes)
        and every name in done.named { found.held.has(name) }
    } else {
      not county.is_consistent(ledger.events)
    }

    spec own = County { ..county, named: group.places }
    spec next = County { ..county, named: done.named + group.places }
    proof does_one_more(ledger, sizes, done, all_groups[..at + 1])
    match assess_group(ledger, sizes, group) {
      :disputed(contradictions) => {
        found.contradictions.append(contradictions)
        for loader in group.loaders() { found.buckets.swap_remove(loader) }
      }
      :bounded(held, share) => {
        put_all(edit found.held, held)
        spec before = totals
        totals.add(share)
        proof totals_add_up(next, done, own, ledger.events, before, share, totals)
      }
    }

    spec done = next
  }

  // The same records may conflict at several points of a network. The widest gap stands for all.
  found.contradictions.sort_by(contradiction => (contradiction.lines[..], -contradiction.gap))
  found.contradictions.dedup_by(contradiction => contradiction.lines[..])
  if found.contradictions.is_empty() { found.totals = totals }
  proof all_done(ledger, sizes, done, all_groups, found)
  found
}

// Whether the records can all be true. That's much quicker to find than their figures.
pub fn is_consistent(ledger: Ledger) -> Bool {
  proved require ledger.has_places_of(ledger.events)
  claim result == County.of(ledger, buckets.calibrate(ledger)).is_consistent(ledger.events)

  // No figures have to be kept apart, so the whole ledger is taken as one group.
  whole = Group { places: ledger.places.keys(), events: ledger.events }
  timeline = Timeline.of(ledger, buckets.calibrate(ledger), whole)
  solver.balance(timeline.network) is :balanced(_)
}

fn put_all(edit held: Map<Text, Range>, more: Map<Text, Range>) {
  claim every name: Text { held.get(name) == (more.get(name) else (old held).get(name)) }

  for name, range in more { held[name] = range }
}

fn Totals.add(edit self, other: Totals) {
  claim @is_sum_of(old self, other)

  @in_county = @in_county.plus(other.in_county)
  @on_roads = @on_roads.plus(other.on_roads)
}

type Finding = bounded(held: Map<Text, Range>, Totals) | disputed(List<Contradiction>)

fn assess_group(ledger: Ledger, sizes: Map<Text, Bucket>, group: Group) -> Finding {
  spec own = County { places: ledger.places, buckets: sizes, named: group.places }
  proved require group.is_of(ledger) and is_closed(ledger.places.keys(), ledger.events)
  claim match result {
    :bounded(held, totals) => totals.is_exact(own, ledger.events)
      and every name in group.places { held.has(name) }
      and every name, range in held { is_exact_in_group(ledger, sizes, name, range) }
    :disputed(contradictions) =>
      not contradictions.is_empty() and not County.of(ledger, sizes).is_consistent(ledger.events)
  }

  timeline = Timeline.of(ledger, sizes, group)
  proof is_faithful_to_ledger(ledger, own, group, timeline)
  match solver.balance(timeline.network) {
    :impossible(conflicts) => {
      proof group_contradicts(ledger, sizes, group, timeline)
      :disputed(conflicts.map(conflict => explain(timeline, conflict)))
    }
    :balanced(flow) => {
      var held = Map<Text, Range>()
      for name in group.places {
        invariant every earlier, range in held { is_exact_in_group(ledger, sizes, earlier, range) }

        range = range_for(timeline, flow, :held_in(name))
        proof exact_for_records(timeline, own, ledger.events, :held_in(name), range)
        held[name] = range
      }

      // A group's total is bounded as a whole. Adding up its places' ranges would count the doubt
      // about a load twice, once in the shed and once in the truck.
      in_county = range_for(timeline, flow, :in_county)
      on_roads = range_for(timeline, flow, :on_roads)
      :bounded(held, Totals { in_county, on_roads })
    }
  }
}

fn range_for(timeline: Timeline, flow: Flow, question: Question) -> Range {
  claim is_exact_for_network(timeline, question, result)

  solver.range_of(timeline.network, flow, timeline.chosen(question))
}

fn explain(timeline: Timeline, conflict: Conflict) -> Contradiction {
  var lines = Set<LineId>()
  for edge in conflict.too_low { lines.extend(timeline.readings[edge].high_from) }
  for edge in conflict.too_high {
    // It takes no record to know that an amount is at least zero.
    reading = timeline.readings[edge]
    if reading.range.low > 0 { lines.extend(reading.low_from) }
  }

  Contradiction { lines: lines.keys().sorted(), gap: conflict.gap }
}
