// Lemmas for the rules.
part of rules

proof fn keeps_weighings(rough: [Event], precise: [Event]) {
  require adds_measurements(rough, precise)
  claim every load: Weighing {
    if is_weighed(rough, load) { is_weighed(precise, load) }
  } by {
    keeps_weighing(rough, precise, load)
  }
}

proof fn keeps_weighing(rough: [Event], precise: [Event], load: Weighing) {
  require adds_measurements(rough, precise), is_weighed(rough, load)
  claim is_weighed(precise, load)
  decreases precise.size

  last = precise.last() else return
  earlier = precise[..precise.size - 1]
  if last.action is :survey(_, _) and adds_measurements(rough, earlier) {
    keeps_weighing(rough, earlier, load)
  } else if is_weighed(rough[..rough.size - 1], load) {
    keeps_weighing(rough[..rough.size - 1], earlier, load)
  } else {
    prove last.action is :move(move)
      and move.counts.has(load.count)
      and move.weights.has(load.weight)
  }
}

// A load whose count and weight clash leaves no stock possible.
proof fn no_load_clashes(county: County, events: [Event], stock: Stock, load: Weighing) {
  require county.could_hold(events, stock), is_weighed(events, load)
  require every event in events { event.is_among(county.named) }
  claim county.buckets.get(load.count.loader) is some(bucket)
    and not clashes(bucket.size.range, load.count.buckets, load.weight)
  decreases events.size

  last = events.last() else return
  earlier = events[..events.size - 1]
  if last.action is :move(move) {
    prove every pounds: Pounds {
      if allows(county.buckets, move, pounds)
          and county.could_hold(earlier, stock.before(move, pounds)) {
        county.buckets.get(load.count.loader) is some(bucket)
          and not clashes(bucket.size.range, load.count.buckets, load.weight)
      }
    } by {
      if is_weighed(earlier, load) {
        no_load_clashes(county, earlier, stock.before(move, pounds), load)
      } else {
        prove move.counts.has(load.count) and move.weights.has(load.weight)
      }
    }
  } else {
    no_load_clashes(county, earlier, stock, load)
  }
}

proof fn knows_more(rough: Ledger, precise: Ledger) {
  require calibrate(rough) returns _, calibrate(precise) returns _
  require declares_the_same(rough, precise)
  require every load: Weighing {
    if is_weighed(rough.events, load) { is_weighed(precise.events, load) }
  }

  spec county = County.of(precise, calibrate(precise))

  require county.is_consistent(precise.events)
  require every event in precise.events { event.is_among(county.named) }

  claim knows_as_much(County.of(rough, calibrate(rough)), county)

  prove every stock: Stock {
    every load: Weighing {
      if county.could_hold(precise.events, stock) and is_weighed(precise.events, load) {
        county.buckets.get(load.count.loader) is some(bucket)
          and not clashes(bucket.size.range, load.count.buckets, load.weight)
      }
    }
  } by {
    no_load_clashes(county, precise.events, stock, load)
  }

  prove every name, bucket in county.buckets {
    calibrate(rough).get(name) is some(vague)
      and vague.size.range.low >= 0
      and bucket.size.range.is_within(vague.size.range)
  } by {
    prove all_weighed(
      precise,
      name,
      (count, weight) => not clashes(bucket.size.range, count, weight),
    )
    buckets.more_loads_never_widen(rough, precise, name)
  }
}

proof fn all_narrow(
  rough: Ledger,
  rough_sizes: Map<Text, Bucket>,
  before: Assessment,
  precise: Ledger,
  sizes: Map<Text, Bucket>,
  after: Assessment,
) {
  spec vague = County.of(rough, rough_sizes)
  spec county = County.of(precise, sizes)

  require knows_as_much(vague, county), adds_measurements(rough.events, precise.events)
  require before.is_right(rough, rough_sizes), after.is_exact(county, precise.events)
  require every name, _ in precise.loaders { sizes.has(name) }

  claim is_no_wider(after, before, precise)

  prove every stock: Stock {
    if county.could_hold(precise.events, stock) { vague.could_hold(rough.events, stock) }
  } by {
    measuring_rules_out(vague, rough.events, county, precise.events, stock)
  }

  prove before.is_exact(vague, rough.events)
  prove has_no_wider_totals(after, before)
  prove every name in county.named {
    after.held.get(name) is some(now) and before.held.get(name) is some(was) and now.is_within(was)
  }
}

proof fn adds_nothing(events: [Event]) {
  claim adds_measurements(events, events)

  if events.size > 0 { adds_nothing(events[..events.size - 1]) }
}

proof fn keeps_later(rough: [Event], precise: [Event], later: [Event]) {
  require adds_measurements(rough, precise)
  claim adds_measurements(rough + later, precise + later)

  if later.size > 0 {
    keeps_later(rough, precise, later[..later.size - 1])
    prove (rough + later)[..rough.size + later.size - 1] == rough + later[..later.size - 1]
    prove (precise + later)[..precise.size + later.size - 1] == precise + later[..later.size - 1]
  }
}
