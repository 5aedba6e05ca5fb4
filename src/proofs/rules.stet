// Lemmas for the rules.
part of rules

proof fn keeps_weighings(rough: [Event], precise: [Event]) {
  require adds_measurements(rough, precise)
  claim every load: Weighing {
    if is_weighed(rough, load) { is_weighed(precise, load) }
  }
}

proof fn knows_more(rough: Ledger, precise: Ledger) {
  require calibrate(rough) returns _, calibrate(precise) returns _
  require declares_the_same(rough, precise)
  require every load: Weighing {
    if is_weighed(rough.events, load) { is_weighed(precise.events, load) }
  }

  spec county = County.of(precise, calibrate(precise))

  require county.is_consistent(precise.events)
  require every event in precise.events { event.is_among(county.named) }

  claim knows_as_much(County.of(rough, calibrate(rough)), county)

  no_load_clashes(county, precise.events)
  prove every name, bucket in county.buckets {
    calibrate(rough).get(name) is some(vague)
      and vague.size.range.low >= 0
      and bucket.size.range.is_within(vague.size.range)
  }
}

proof fn all_narrow(
  rough: Ledger,
  rough_sizes: Map<Text, Bucket>,
  before: Assessment,
  precise: Ledger,
  sizes: Map<Text, Bucket>,
  after: Assessment,
) {
  spec vague = County.of(rough, rough_sizes)
  spec county = County.of(precise, sizes)

  require knows_as_much(vague, county), adds_measurements(rough.events, precise.events)
  require before.is_right(rough, rough_sizes), after.is_exact(county, precise.events)
  require every name, _ in precise.loaders { sizes.has(name) }

  claim is_no_wider(after, before, precise)

  prove every stock: Stock {
    if county.could_hold(precise.events, stock) { vague.could_hold(rough.events, stock) }
  } by {
    measuring_rules_out(vague, rough.events, county, precise.events, stock)
  }
}

proof fn keeps_later(rough: [Event], precise: [Event], later: [Event]) {
  require adds_measurements(rough, precise)
  claim adds_measurements(rough + later, precise + later)

  if later.size > 0 { keeps_later(rough, precise, later[..later.size - 1]) }
}

spec fn has_same_totals(named: [Text], first: Stock, second: Stock) -> Bool {
  answer(:in_county, named, first) == answer(:in_county, named, second)
    and first.on_roads == second.on_roads
}

proof fn keeps_totals(still: Ledger, moved: Ledger, move: Move, stock: Stock, pounds: Int) {
  require ends_with_move(moved, still, move)
  claim has_same_totals(moved.places.keys(), stock.before(move, pounds), stock)

  if move.from is :place(giver) and move.to is :place(taker) {
    // What one place loses, the other gains.
    moving_keeps_the_total(moved.places.keys(), stock, move, pounds)
  }
}

proof fn totals_narrow(
  still: Ledger,
  old_sizes: Map<Text, Bucket>,
  before: Assessment,
  moved: Ledger,
  sizes: Map<Text, Bucket>,
  after: Assessment,
  move: Move,
) {
  spec was = County.of(still, old_sizes)
  spec now = County.of(moved, sizes)

  require ends_with_move(moved, still, move), knows_as_much(was, now)
  require before.is_right(still, old_sizes), after.is_exact(now, moved.events)

  claim has_no_wider_totals(after, before)

  adds_nothing(still.events)
  prove every stock: Stock {
    if now.could_hold(moved.events, stock) {
      any earlier: Stock {
        was.could_hold(still.events, earlier) and has_same_totals(now.named, earlier, stock)
      }
    }
  } by {
    prove every pounds: Pounds {
      if now.could_hold(still.events, stock.before(move, pounds)) {
        was.could_hold(still.events, stock.before(move, pounds))
          and has_same_totals(now.named, stock.before(move, pounds), stock)
      }
    } by {
      measuring_rules_out(was, still.events, now, still.events, stock.before(move, pounds))
      keeps_totals(still, moved, move, stock, pounds)
    }
  }
}

proof fn sizes_no_bucket(still: Ledger, moved: Ledger, move: Move) {
  require calibrate(still) returns _, calibrate(moved) returns _
  require ends_with_move(moved, still, move), declares_the_same(moved, still)
  require move.counts.is_empty() or move.weights.is_empty()
  require County.of(still, calibrate(still)).is_consistent(still.events)
  require every event in still.events { event.is_among(still.places.keys()) }
  claim knows_as_much(County.of(moved, calibrate(moved)), County.of(still, calibrate(still)))

  knows_more(moved, still)
}

proof fn totals_stay(
  still: Ledger,
  old_sizes: Map<Text, Bucket>,
  before: Assessment,
  moved: Ledger,
  sizes: Map<Text, Bucket>,
  after: Assessment,
  move: Move,
  pounds: Pounds,
) {
  spec was = County.of(still, old_sizes)
  spec now = County.of(moved, sizes)

  require ends_with_move(moved, still, move), knows_as_much(now, was), not move.empties
  require allows(old_sizes, move, pounds), certainly_fits(still, before, move, pounds)
  require is_closed(was.named, still.events)
  require before.is_exact(was, still.events), after.is_right(moved, sizes)

  claim after.contradictions.is_empty(), has_no_wider_totals(before, after)

  adds_nothing(moved.events)
  prove every earlier: Stock {
    if was.could_hold(still.events, earlier) {
      any stock: Stock {
        now.could_hold(moved.events, stock) and has_same_totals(now.named, stock, earlier)
      }
    }
  } by {
    later = earlier.before(move, -pounds)
    can_move(was, moved.events, before, still, earlier, move, pounds)
    measuring_rules_out(now, moved.events, was, moved.events, later)
    keeps_totals(still, moved, move, earlier, -pounds)
  }

  prove after.is_exact(now, moved.events)
}

proof fn can_move(
  county: County,
  events: [Event],
  found: Assessment,
  still: Ledger,
  stock: Stock,
  move: Move,
  pounds: Pounds,
) {
  require identical(county.places, still.places), county.named == still.places.keys()
  require events.last() is some(last)
    and last.action == :move(move)
    and events[..events.size - 1] == still.events
  require move.from is :place(giver) and county.named.has(giver)
  require is_closed(county.named, still.events)
  require county.could_hold(still.events, stock), found.is_exact(county, still.events)
  require not move.empties,
    allows(county.buckets, move, pounds),
    certainly_fits(still, found, move, pounds)
  claim county.could_hold(events, stock.before(move, -pounds))

  later = stock.before(move, -pounds)
  groups.only_named_places_matter(county, still.events, stock, later.before(move, pounds))

  prove county.has_room(later)
}

proof fn last_two_swap(
  county: County,
  earlier: [Event],
  first: Event,
  second: Event,
  stock: Stock,
) {
  require may_tie(first.action, second.action)
  require is_closed(county.named, earlier + [first, second])
  claim if county.could_hold(earlier + [first, second], stock) {
    county.could_hold(earlier + [second, first], stock)
  }

  prove every late: Pounds {
    if can_end_with(county, second, late, stock)
        and county.could_hold(earlier + [first], undone(county, second, late, stock)) {
      county.could_hold(earlier + [second, first], stock)
    }
  } by {
    between = undone(county, second, late, stock)

    // The first record can be undone too, by some amount.
    steps_back(county, earlier, first, between)
    prove every early: Pounds {
      if can_end_with(county, second, late, stock)
          and can_end_with(county, first, early, between)
          and county.could_hold(earlier, undone(county, first, early, between)) {
        county.could_hold(earlier + [second, first], stock)
      }
    } by {
      amounts_swap(county, earlier, first, early, second, late, stock)
    }
  }
}

// The same amounts do for the other order. At each place, what's held between the two records lies
// between what's held before and after them, so it fits.
proof fn amounts_swap(
  county: County,
  earlier: [Event],
  first: Event,
  early: Pounds,
  second: Event,
  late: Pounds,
  stock: Stock,
) {
  spec between = undone(county, second, late, stock)
  spec start = undone(county, first, early, between)

  require may_tie(first.action, second.action), is_closed(county.named, earlier)
  require can_end_with(county, second, late, stock), can_end_with(county, first, early, between)
  require county.could_hold(earlier, start)

  claim county.could_hold(earlier + [second, first], stock)

  swapped = undone(county, first, early, stock)
  same_start = undone(county, second, late, swapped)
  prove county.has_room(swapped)
  prove can_end_with(county, first, early, stock)
  prove can_end_with(county, second, late, swapped)
  groups.only_named_places_matter(county, earlier, start, same_start)
}

// `could_hold`, one record at a time, in the same terms for a survey and a move.
proof fn steps_back(county: County, earlier: [Event], last: Event, stock: Stock) {
  claim county.could_hold(earlier + [last], stock) == any pounds: Pounds {
    can_end_with(county, last, pounds, stock)
      and county.could_hold(earlier, undone(county, last, pounds, stock))
  }
}

spec fn can_end_with(county: County, last: Event, pounds: Int, stock: Stock) -> Bool {
  county.has_room(stock)
    and if last.is_among(county.named) {
      match last.action {
        :survey(place, held) => held.low <= stock.at(place) <= held.high
        :move(move) => is_emptied(move, stock) and allows(county.buckets, move, pounds)
      }
    }
}

spec fn undone(county: County, last: Event, pounds: Int, stock: Stock) -> Stock {
  if last.is_among(county.named) and last.action is :move(move) {
    stock.before(move, pounds)
  } else {
    stock
  }
}

// A truck loses no more than its routes need, and a shed no more than their shares.
proof fn nothing_runs_out(
  ledger: Ledger,
  truth: Stock,
  judged: [Route],
  held: Map<Text, Range>,
  coverage: [Coverage],
) {
  require every name, _ in ledger.places {
    truth.at(name) >= 0 and if held.get(name) is some(range) { range.low <= truth.at(name) }
  }

  require every route in judged {
    ledger.places.get(route.shed)?.kind == :shed
      and if route.truck is some(truck) { ledger.places.get(truck)?.kind == :truck }
  }

  require judged.size <= coverage.size
  require every i, route in judged { coverage[i].is_right(route, judged[..i], held) }
  claim every name, place in ledger.places {
    left = after_covered(truth, judged, coverage).at(name)
    lost = if place.kind is :truck {
      most_needed(name, judged)
    } else {
      most_from(name, judged, held)
    }

    left >= 0 and left >= truth.at(name) - lost
  }

  decreases judged.size

  if not judged.is_empty() {
    nothing_runs_out(ledger, truth, judged[..judged.size - 1], held, coverage)
  }
}
