// The rules in NOTES.md, from a ledger to the figures that are worked out for it.
import ./amounts { Pounds, Range }
import ./assessment { Assessment, assess }
import ./buckets { Bucket, Weighing, all_weighed, calibrate, could_be_size, is_weighed, may_weigh }
import ./groups { is_closed }
import ./ledger { Count, Event, Ledger, Move, Route }
import ./recovery { Outcome }
import ./routes { Coverage, most_from, most_needed, most_share }
import ./stock {
  County, Stock, adds_measurements, adds_nothing, allows, answer, is_emptied, knows_as_much,
  measuring_rules_out, moving_keeps_the_total, no_load_clashes,
}
import ./ties { may_tie }

part proofs/rules

// If the records are true, no contradiction is reported, and the salt is between the two figures.
pub proof fn the_truth_is_in_range(ledger: Ledger, truth: Stock) {
  claim if calibrate(ledger) returns sizes {
    if assess(ledger) returns found {
      if County.of(ledger, sizes).could_hold(ledger.events, truth) {
        found.contradictions.is_empty()
          and every name, _ in ledger.places {
            found.held.get(name) is some(range) and range.low <= truth.at(name) <= range.high
          }
          and found.totals is some(totals)
          and totals.in_county.low
            <= ledger.places.keys().sum(name => truth.at(name))
            <= totals.in_county.high
          and totals.on_roads.low <= truth.on_roads <= totals.on_roads.high
      }
    }
  }
}

// After starting again, only the remaining records have to be true, whatever was set aside.
pub proof fn the_truth_is_in_range_after_starting_again(
  ledger: Ledger,
  recover: Bool,
  truth: Stock,
) {
  claim if Outcome.of(ledger, recover) returns outcome {
    if calibrate(outcome.remaining) returns sizes {
      if County.of(ledger, sizes).could_hold(outcome.remaining.events, truth) {
        every name, _ in ledger.places {
          outcome.found.held.get(name) is some(range) and range.low <= truth.at(name) <= range.high
        }
          and outcome.found.totals is some(totals)
          and totals.in_county.low
            <= ledger.places.keys().sum(name => truth.at(name))
            <= totals.in_county.high
      }
    }
  }
}

// Those records may count a load in buckets, whose true size is `top / bottom` pounds.
pub proof fn a_true_count_is_allowed(
  ledger: Ledger,
  count: Count,
  top: Int,
  bottom: Int,
  pounds: Pounds,
) {
  require Int.min_value() <= top <= Int.max_value(), 0 < bottom <= Int.max_value()
  require could_be_size(ledger, count.loader, top, bottom)
  require top * count.buckets.low <= pounds * 1000 * bottom <= top * count.buckets.high
  claim if calibrate(ledger) returns sizes {
    may_weigh(sizes[count.loader].size.range, count.buckets, pounds)
  }
}

// A shed really has the shares of a covered route and all those before it, unless the route
// takes nothing from it. That's in the order that they're judged, whichever that is. It adds to
// `covered_routes_can_all_go_out` that there's also salt for the earlier ones that aren't covered.
pub proof fn covered_routes_have_their_salt(ledger: Ledger, judged: [Route], truth: Stock) {
  require every route in judged { ledger.places.has(route.shed) }
  claim if calibrate(ledger) returns sizes {
    if assess(ledger) returns found {
      if routes.cover(judged, found.held) returns coverage {
        if County.of(ledger, sizes).could_hold(ledger.events, truth) {
          every i, route in judged {
            if coverage[i].verdict is :covered {
              most_from(route.shed, judged[..i + 1], found.held) <= truth.at(route.shed)
                or (route.truck is not none and most_share(route, judged[..i], found.held) == 0)
            }
          }
        }
      }
    }
  }

  the_truth_is_in_range(ledger, truth)
}

// No ton is promised twice: if all the covered routes go out in the order that they're judged,
// whichever that is, no shed or truck runs out.
pub proof fn covered_routes_can_all_go_out(ledger: Ledger, judged: [Route], truth: Stock) {
  require every route in judged {
    ledger.places.get(route.shed)?.kind == :shed
      and if route.truck is some(truck) { ledger.places.get(truck)?.kind == :truck }
  }

  claim if calibrate(ledger) returns sizes {
    if assess(ledger) returns found {
      if routes.cover(judged, found.held) returns coverage {
        if County.of(ledger, sizes).could_hold(ledger.events, truth) {
          every name, _ in ledger.places { after_covered(truth, judged, coverage).at(name) >= 0 }
        }
      }
    }
  }

  the_truth_is_in_range(ledger, truth)
  if calibrate(ledger) returns sizes {
    if assess(ledger) returns found {
      if routes.cover(judged, found.held) returns coverage {
        if County.of(ledger, sizes).could_hold(ledger.events, truth) {
          nothing_runs_out(ledger, truth, judged, found.held, coverage)
        }
      }
    }
  }
}

// What's left once each covered route in turn has taken the most that it needs: all that it can
// from its truck, and the rest from its shed, whether or not that's there.
spec fn after_covered(stock: Stock, judged: [Route], coverage: [Coverage]) -> Stock {
  route = judged.last() else return stock
  before = after_covered(stock, judged[..judged.size - 1], coverage)
  if coverage.get(judged.size - 1)?.verdict != :covered { return before }
  truck =
    route.truck else return before.holding(route.shed, before.at(route.shed) - route.need.high)
  used = min(route.need.high, before.at(truck))
  before
    .holding(truck, before.at(truck) - used)
    .holding(route.shed, before.at(route.shed) - (route.need.high - used))
}

// Whether two ledgers have the same sheds, trucks and loaders, on whatever lines.
spec fn declares_the_same(first: Ledger, second: Ledger) -> Bool {
  first.places.keys() == second.places.keys()
    and every name, place in first.places {
      second.places.get(name) is some(same) and same.capacity == place.capacity
    }
    and every name, loader in second.loaders {
      first.loaders.get(name) is some(same) and same.bucket == loader.bucket
    }
}

// Whether both have all their figures, and none is wider in `after`.
spec fn is_no_wider(after: Assessment, before: Assessment, ledger: Ledger) -> Bool {
  has_no_wider_totals(after, before)
    and every name, _ in ledger.places {
      after.held.get(name) is some(now)
        and before.held.get(name) is some(was)
        and now.is_within(was)
    }
    and every name, _ in ledger.loaders {
      after.buckets.get(name) is some(now)
        and before.buckets.get(name) is some(was)
        and now.size.range.is_within(was.size.range)
    }
}

spec fn has_no_wider_totals(after: Assessment, before: Assessment) -> Bool {
  after.totals is some(now)
    and before.totals is some(was)
    and now.in_county.is_within(was.in_county)
    and now.on_roads.is_within(was.on_roads)
}

// Adding measurements never widens a range, unless they're reported as a contradiction.
pub proof fn measuring_never_widens(rough: Ledger, precise: Ledger) {
  require declares_the_same(rough, precise), adds_measurements(rough.events, precise.events)
  require calibrate(rough) returns _, calibrate(precise) returns _  // as `assess` needs them to
  claim if assess(rough) returns before {
    if assess(precise) returns after {
      if after.contradictions.is_empty() { is_no_wider(after, before, precise) }
    }
  }

  if assess(rough) returns before {
    if assess(precise) returns after {
      if after.contradictions.is_empty() {
        keeps_weighings(rough.events, precise.events)
        knows_more(rough, precise)
        all_narrow(rough, calibrate(rough), before, precise, calibrate(precise), after)
      }
    }
  }
}

// The ordinary ways to add one: a survey at any point, and more words on any move.
pub proof fn a_survey_is_a_measurement(earlier: [Event], survey: Event, later: [Event]) {
  require survey.action is :survey(_, _)
  claim adds_measurements(earlier + later, earlier + [survey] + later)

  adds_nothing(earlier)
  keeps_later(earlier, earlier + [survey], later)
}

pub proof fn so_is_a_weight_or_a_count(
  earlier: [Event],
  rough: Event,
  precise: Event,
  later: [Event],
) {
  require rough.action is :move(vague)
    and precise.action is :move(move)
    and move.from == vague.from
    and move.to == vague.to
    and vague.weights.is_prefix_of(move.weights)
    and vague.counts.is_prefix_of(move.counts)
    and (move.empties or not vague.empties)
  claim adds_measurements(earlier + [rough] + later, earlier + [precise] + later)

  keeps_later(earlier + [rough], earlier + [precise], later)
}

// Whether `moved` is `still` with one more record: a move from one of its places to another.
spec fn ends_with_move(moved: Ledger, still: Ledger, move: Move) -> Bool {
  declares_the_same(still, moved)
    and moved.events.last() is some(last)
    and last.action == :move(move)
    and moved.events[..moved.events.size - 1] == still.events
    and move.from is :place(giver)
    and moved.places.has(giver)
    and move.to is :place(taker)
    and moved.places.has(taker)
}

// However a load or an unload is measured, it allows no total that wasn't allowed before. It may
// rule some out, by showing that the salt or the room was there, or by sizing a bucket.
pub proof fn moving_adds_no_total(still: Ledger, moved: Ledger, move: Move) {
  require ends_with_move(moved, still, move)
  require calibrate(still) returns _, calibrate(moved) returns _
  claim if assess(still) returns before {
    if assess(moved) returns after {
      if after.contradictions.is_empty() { has_no_wider_totals(after, before) }
    }
  }

  if assess(still) returns before {
    if assess(moved) returns after {
      if after.contradictions.is_empty() {
        knows_more(still, moved)
        totals_narrow(still, calibrate(still), before, moved, calibrate(moved), after, move)
      }
    }
  }
}

// If it shows nothing new, the totals stay just as they were. That's so if it sizes no bucket, and
// may have been of an amount for which there's certainly both the salt and the room.
pub proof fn moving_what_fits_changes_no_total(
  still: Ledger,
  moved: Ledger,
  move: Move,
  pounds: Pounds,
) {
  require ends_with_move(moved, still, move), declares_the_same(moved, still)
  require calibrate(still) returns _, calibrate(moved) returns _
  require not move.empties, move.counts.is_empty() or move.weights.is_empty()
  require allows(calibrate(still), move, pounds)
  claim if assess(still) returns before {
    if assess(moved) returns after {
      if before.contradictions.is_empty() and certainly_fits(still, before, move, pounds) {
        after.totals == before.totals
      }
    }
  }

  if assess(still) returns before {
    if assess(moved) returns after {
      if before.contradictions.is_empty() and certainly_fits(still, before, move, pounds) {
        sizes_no_bucket(still, moved, move)
        totals_stay(still, calibrate(still), before, moved, calibrate(moved), after, move, pounds)
        moving_adds_no_total(still, moved, move)
      }
    }
  }
}

spec fn certainly_fits(ledger: Ledger, found: Assessment, move: Move, pounds: Int) -> Bool {
  move.from is :place(giver)
    and move.to is :place(taker)
    and found.held.get(giver) is some(salt)
    and pounds <= salt.low
    and found.held.get(taker) is some(taken)
    and ledger.places.get(taker) is some(place)
    and taken.high + pounds <= place.capacity
}

// Two records that may tie allow just the same salt whichever comes first, wherever they are.
pub proof fn a_tie_can_go_either_way(
  county: County,
  earlier: [Event],
  first: Event,
  second: Event,
  later: [Event],
  stock: Stock,
) {
  require may_tie(first.action, second.action)
  require is_closed(county.named, earlier + [first, second])
  claim county.could_hold(earlier + [first, second] + later, stock)
    == county.could_hold(earlier + [second, first] + later, stock)
  decreases later.size

  last = later.last() else {
    last_two_swap(county, earlier, first, second, stock)
    last_two_swap(county, earlier, second, first, stock)
    return
  }

  between = later[..later.size - 1]
  a_tie_can_go_either_way(county, earlier, first, second, between, stock)
  if last.action is :move(move) {
    prove every pounds: Pounds {
      county.could_hold(earlier + [first, second] + between, stock.before(move, pounds))
        == county.could_hold(earlier + [second, first] + between, stock.before(move, pounds))
    } by {
      a_tie_can_go_either_way(county, earlier, first, second, between, stock.before(move, pounds))
    }
  }
}
